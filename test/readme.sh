#!/bin/sh
# Adds the package to a new program, and runs README.md's examples there. `stet add` doesn't copy
# proofs/found/, so this fails if a proof that it needs can't be found again without that.
set -eu

package=$PWD
scratch=$(mktemp -d)
trap 'rm -rf "$scratch"' EXIT

stet new "$scratch/app" tool empty
cd "$scratch/app"
stet add "$package" local/palmrest

# Prints the block of README.md that has this language, and this number among those that do.
block() {
  awk -v language="$1" -v wanted="$2" \
    '/^```/ { inside = $0 ~ language && ++count == wanted; next } inside' "$package/README.md"
}

for example in 1 2 3; do
  block stet "$example" > src/main.stet
  stet run < /dev/null > ../printed
  block text "$example" | diff - ../printed
done
