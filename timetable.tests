import ./helpers { at, turn }
import ./item { Item }
import ./update { Id }

// Returns the first item's clear-by time, before any window has opened.
fn first_clear_by(items: [Item], tolerance: Duration) -> MonotonicTime {
  waiting = List.filled_by(items.size, id => Entry(Id(id), Id(id), items[id]))
  Timetable(waiting, at(0s), tolerance).clear_by(waiting[0])
}

test "the clear-by time leaves room for the longest wording that fits, and for the tolerance" {
  (finish_by, clear_by) = each((15s, 11.95s), (13.06s, 10.01s), (13s, 10s), (12.5s, 11.45s))
  expect first_clear_by([turn(10s, finish_by)], 50ms) == at(clear_by)
  expect first_clear_by([turn(10s, finish_by)], 1_000_000h) == at(10s)
  expect first_clear_by([turn(10s, 15s)], 0s) == at(12s)
}

test "the clear-by time lets that same wording finish by when the next window opens" {
  (next_opens, clear_by) = each((30s, 16.95s), (20s, 16.95s), (15s, 11.95s), (12s, 10s), (10s, 10s))
  expect first_clear_by([turn(10s, 20s), turn(next_opens, 60s)], 50ms) == at(clear_by)
}
