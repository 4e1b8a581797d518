import ./helpers { lasting }

test "a wording lasts as long as its segments together" {
  expect lasting([1s, 250ms, 1us]).length == 1_250_001us
  expect Wording.single("Stop", 400ms).length == 400ms
}

test "a wording needs segments that take time" {
  expect lasting([]) fails :no_segments
  expect lasting([1s, each(0s, -1us)]) fails :length_not_positive(1)
}

test "a length that can't be held exactly is refused" {
  longest = MonotonicTime.distant_future() - MonotonicTime.distant_past()
  expect lasting([longest - 1us, 1us]).length == longest
  expect lasting([longest, 1us]) fails :too_long
}

test "a refusal says what's wrong" {
  expect "{InvalidWording.no_segments}" == "a wording needs at least one segment"
  expect "{InvalidWording.length_not_positive(3)}" == "segment 3 needs a length above zero"
  expect "{InvalidWording.too_long}" == "the segments add up to more than a Duration can hold"
}
