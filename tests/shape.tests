// What a contact's own size, growth and movement say about it.

import palmrest { Sorter, Verdict }
import ./helpers { contact, first }

// The verdict on a contact that lands at one size, and then spreads and slides.
fn verdict_after(from_size: F64, to_size: F64, slide: F64) -> Verdict? {
  var sorter = Sorter()
  _ = sorter.touch(0s, contact(1, 50.0, 50.0, from_size))
  _ = sorter.touch(80ms, contact(1, 50.0 + slide, 50.0, to_size))
  sorter.verdict(1)
}

test "a patch that spreads is a palm, where a steady one of that size is a thumb" {
  expect verdict_after(10.0, 24.0, slide: 0.0) == :palm
  expect verdict_after(24.0, 24.0, slide: 0.0) == :provisional(first)
}

test "a finger or a thumb may press hard" {
  expect verdict_after(0.0, 15.0, slide: 0.0) == :provisional(first)
  expect verdict_after(1.0, 15.0, slide: 0.0) == :provisional(first)
  expect verdict_after(12.0, 21.0, slide: 0.0) == :provisional(first)
}

test "a thumb that spreads as it swipes is kept" {
  expect verdict_after(10.0, 24.0, slide: 30.0) == :provisional(first)
}

test "the shift of a spreading palm's middle isn't a swipe" {
  expect verdict_after(10.0, 24.0, slide: 12.0) == :palm
}

test "no movement excuses a contact as large as a palm" {
  expect verdict_after(29.0, 30.0, slide: 100.0) == :palm
}

test "a stroke that comes back to its start has still moved" {
  var sorter = Sorter()
  _ = sorter.touch(0s, contact(1, 50.0, 50.0, 10.0))
  _ = sorter.touch(100ms, contact(1, 50.0, 90.0, 10.0))
  _ = sorter.touch(200ms, contact(1, 50.0, 50.0, 24.0))
  expect sorter.verdict(1) == :provisional(first)
}
