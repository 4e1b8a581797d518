import ./helpers { at, turn, words }
import ./item { Item }

// Each item is given as its urgency and its clear-by time in seconds. Ids count from 0.
fn standing(items: [(Int, Int)]) -> ReservationIndex {
  var waiting = List<Entry>()
  for id, (urgency, seconds) in items {
    not_before = at(seconds * 1s)
    item = Item {
      wordings: [words("a")],
      urgency,
      not_before,
      finish_by: not_before + 1s,
      reserves: true,
    }

    waiting.push(Entry(Id(id), Id(id), item))
  }

  ReservationIndex(waiting, at(-1s), 0s)
}

test "a stretch is in the way if it ends after the clear-by time of a more urgent item" {
  reservations = standing([(2, 10)])
  expect reservations.first_blocked(1, at(10s)) is none
  expect reservations.first_blocked(1, at(10s + 1us)) == Id(0)
  expect reservations.first_blocked(2, at(10s + 1us)) is none
}

test "a reservation stands while its item can finish, and needs the line once its window opens" {
  (reserves, closes, now, end, is_in_the_way) = each(
    (true, 15s, 10s - 1us, 12s, false),
    (true, 15s, 10s - 1us, 12s + 1us, true),
    (true, 15s, 10s, 10s + 1us, true),
    (true, 15s, 14s, 14s + 1us, true),
    (true, 15s, 14s + 1us, 20s, false),
    (true, 10.5s, 0s, 20s, false),
    (false, 15s, 0s, 20s, false),
    (false, 15s, 10s, 20s, false),
  )

  item = Item { ..turn(10s, closes), reserves }
  reservations = ReservationIndex([Entry(Id(0), Id(0), item)], at(now), 0s)
  expect (reservations.first_blocked(0, at(end)) is not none) == is_in_the_way
}

test "of several, the most urgent is named, and of equals the first in the queue" {
  reservations = standing([(1, 5), (2, 20), (2, 10), (2, 10), (Int.max_value(), 30)])
  (end, id) = each((6s, 0), (11s, 2), (21s, 1), (31s, 4))
  expect reservations.first_blocked(Int.min_value(), at(end)) == Id(id)
}

test "the search finds what a look at every reservation does" (
  items: List<(i8, u8)>,
  urgency: i8,
  end: u8,
) {
  var expected: Int? = none
  for id, item in items {
    if item.0 <= urgency or end <= item.1 { continue }
    if expected is some(other) and items[other].0 >= item.0 { continue }
    expected = id
  }

  reservations = standing(items.map(item => (Int(item.0), Int(item.1))))
  expect reservations.first_blocked(urgency, at(end * 1s)) == expected.map(id => Id(id))
}
