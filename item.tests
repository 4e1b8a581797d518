import ./helpers { at, words }

test "the longest wording that fits is chosen, wherever it's listed" {
  item = Item { wordings: [words("a b"), words("a b c"), words("a")], finish_by: at(10s) }
  expect item.longest_fitting(at(0s)) == 1
  expect item.longest_fitting(at(7s)) == 1
  expect item.longest_fitting(at(7s + 1us)) == 0
  expect item.longest_fitting(at(9s)) == 2
  expect item.longest_fitting(at(9s + 1us)) is none
}

test "of two equally long wordings, the first is chosen" {
  expect Item { wordings: [words("a"), words("b c"), words("d e")] }.longest_fitting(at(0s)) == 1
}

test "time before the window opens can't be used" {
  item = Item { wordings: [words("a b c"), words("a b")], not_before: at(8s), finish_by: at(10s) }
  expect item.longest_fitting(at(0s)) == 1
  expect not item.has_opened(at(8s - 1us)) and item.has_opened(at(8s))
}

test "nothing fits a backward window, or an item with no wordings" {
  backward = Item { wordings: [words("a")], not_before: at(9s), finish_by: at(5s) }
  expect backward.longest_fitting(at(0s)) is none
  expect Item { wordings: [] }.longest_fitting(at(0s)) is none
}

fn reserving(finish_by: Duration) -> Item {
  wordings: List<Wording> = [words("a"), words("a b c")]
  Item { wordings, not_before: at(10s), finish_by: at(finish_by), reserves: true }
}

test "the clear-by time leaves room for the longest wording that fits, and for the tolerance" {
  (finish_by, clear_by) = each((15s, 11.95s), (13.06s, 10.01s), (13s, 10s), (12.5s, 11.45s))
  expect reserving(finish_by).clear_by(none, 50ms) == at(clear_by)
  expect reserving(finish_by).clear_by(none, 1_000_000h) == at(10s)
  expect reserving(15s).clear_by(none, 0s) == at(12s)
}

test "the clear-by time lets that same wording finish by when the next window opens" {
  (next_opens, clear_by) = each((30s, 16.95s), (20s, 16.95s), (15s, 11.95s), (12s, 10s), (10s, 10s))
  expect reserving(20s).clear_by(at(next_opens), 50ms) == at(clear_by)
}
