#!/bin/sh
# Adds the package to a new program, and runs README.md's examples there. `stet add` doesn't copy
# proofs/found/, so this fails if a proof that it needs can't be found again without that.
set -eu

package=$PWD
scratch=$(mktemp -d)
trap 'rm -rf "$scratch"' EXIT

stet new "$scratch/app" tool empty
cd "$scratch/app"
stet add "$package" local/palmrest

# Runs the example with this number, which has to print what's on standard input.
check_example() {
  awk -v wanted="$1" '/^```/ { inside = /stet/ && ++count == wanted; next } inside' \
    "$package/README.md" > src/main.stet
  stet run < /dev/null > ../printed
  diff - ../printed
}

check_example 1 <<END
start stroke 0
ink at 150, 90
erase stroke 0
END

check_example 2 <<END
[lifted(0)]
[released(0)] at 260ms
END

check_example 3 <<END
[released(0)]
END
