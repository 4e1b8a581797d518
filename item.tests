import ./helpers { at, words }

test "the longest wording that fits is chosen, wherever it's listed" {
  item = Item { wordings: [words("a b"), words("a b c"), words("a")], finish_by: at(10s) }
  expect item.longest_fitting(at(0s)) == 1
  expect item.longest_fitting(at(7s)) == 1
  expect item.longest_fitting(at(7s + 1us)) == 0
  expect item.longest_fitting(at(9s)) == 2
  expect item.longest_fitting(at(9s + 1us)) is none
}

test "of two equally long wordings, the first is chosen" {
  expect Item { wordings: [words("a"), words("b c"), words("d e")] }.longest_fitting(at(0s)) == 1
}

test "time before the window opens can't be used" {
  item = Item { wordings: [words("a b c"), words("a b")], not_before: at(8s), finish_by: at(10s) }
  expect item.longest_fitting(at(0s)) == 1
  expect not item.has_opened(at(8s - 1us)) and item.has_opened(at(8s))
}

test "nothing fits a backward window, or an item with no wordings" {
  backward = Item { wordings: [words("a")], not_before: at(9s), finish_by: at(5s) }
  expect backward.longest_fitting(at(0s)) is none
  expect Item { wordings: [] }.longest_fitting(at(0s)) is none
}
