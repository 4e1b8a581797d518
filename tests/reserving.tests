// Reserving the line, as a caller who's always on time sees it.

import announcer { Id, Item, Wording }
import ../helpers { Caller, at, bulletin, lasting, talk, turn }

// A turn of 3 s, with no shorter wording and no subject.
fn plain_turn(opens: Duration, closes: Duration) -> Item {
  Item { ..talk([3s], 2), not_before: at(opens), finish_by: at(closes), reserves: true }
}

// Starts the item, which is 0, and submits the turn at 1 s.
fn turn_during(item: Item) -> Caller {
  var caller = Caller([item])
  caller.submit_at(1s, turn())
  caller
}

// The first turn has to be over by 15 s, so its clear-by time is 11.95 s.
fn close_turns(news: Duration) -> Caller {
  Caller([plain_turn(10s, 20s), plain_turn(15s, 21s), talk([news])])
}

// The turn's long wording would be in the alarm's way, so it's held from 10 s to 11 s.
fn held_turn_with(news: Item) -> Caller {
  var caller = Caller([
    Item { ..plain_turn(10s, 19s), wordings: [lasting([8s]), lasting([3s])] },
    Item { ..talk([1s], 3), not_before: at(17s), finish_by: at(18.5s), reserves: true },
  ])

  caller.submit_at(9s, news)
  caller
}

// A waiting item is held while its first stretch would be in the way.

test "an item that would be in the way is held until the reserving item has played" {
  expect Caller([turn(), talk([20s])]).finish()
    == ["0:", "10: start 0", "13: stop 0 finished; start 1", "33: stop 1 finished"]
}

test "nothing is held for an item that doesn't reserve, or is no more urgent" {
  (reserves, urgency) = each((false, 0), (true, 2))
  expect Caller([Item { ..turn(), reserves }, talk([20s], urgency)]).finish()
    == ["0: start 1", "10:", "14.000001: drop 0 stale", "20: stop 1 finished"]
}

test "an item that wouldn't resume is judged whole, and a less urgent one can go ahead of it" {
  whole = Item { ..bulletin(), urgency: 1, when_interrupted: each(:restart, :drop) }
  expect Caller([turn(), whole, talk([2s])]).finish() == [
    "0: start 2",
    "2: stop 2 finished",
    "10: start 0",
    "13: stop 0 finished; start 1",
    "29: stop 1 finished",
  ]
}

test "a held item is only shortened once its own window forces that" {
  news = Item { wordings: [lasting([14s]), lasting([2s])], finish_by: at(20s) }
  expect Caller([turn(), news]).finish() == [
    "0:",
    "6.000001: start 1 in wording 1",
    "8.000001: stop 1 finished",
    "10: start 0",
    "13: stop 0 finished",
  ]
}

test "a held item goes stale like any other" {
  expect Caller([turn(), Item { ..talk([14s]), finish_by: at(20s) }]).finish()
    == ["0:", "6.000001: drop 1 stale", "10: start 0", "13: stop 0 finished"]
}

test "a held item that doesn't reserve can lose the line to a less urgent one" {
  var caller = Caller([
    Item { ..plain_turn(10s, 19s), wordings: [lasting([8s]), lasting([3s])], reserves: false },
    Item { ..talk([1s], 3), not_before: at(17s), finish_by: at(18.5s), reserves: true },
  ])

  caller.submit_at(10s, talk([7s]))
  expect caller.finish() == [
    "0:",
    "10: start 2",
    "11.000001:",
    "16.000001: drop 0 stale",
    "17: stop 2 finished; start 1",
    "18: stop 1 finished",
  ]
}

test "a held item doesn't interrupt, and the caller isn't woken at boundaries for it" {
  var caller = Caller([turn(), talk([2s, 2s, 2s])])
  caller.submit_at(1s, talk([12s], 1))
  expect caller.finish() == [
    "0: start 1",
    "1:",
    "6: stop 1 finished",
    "10: start 0",
    "13: stop 0 finished; start 2",
    "25: stop 2 finished",
  ]
}

test "an item that's released just after a boundary interrupts there" {
  news = Item { wordings: [lasting([14s]), lasting([1s])], urgency: 1, finish_by: at(16.02s) }
  expect Caller([turn(), talk([2s, 2s]), news]).finish()[..3] == [
    "0: start 1",
    "2.020001: stop 1 interrupted(2); start 2 in wording 1",
    "3.020001: stop 2 finished; resume 1 from segment 1",
  ]
}

// The playing item stops before a stretch that's in the way.

test "the playing item stops at the boundary before a stretch that's in the way" {
  expect turn_during(bulletin()).finish() == [
    "0: start 0",
    "1:",
    "8: stop 0 interrupted(1)",
    "10: start 1",
    "13: stop 1 finished; resume 0 from segment 2",
    "21: stop 0 finished",
  ]
}

test "tied segments are one stretch" {
  var segments = copy bulletin().wordings[0].segments
  segments[1].can_interrupt_after = false
  expect turn_during(Item { wordings: [Wording(segments)] }).finish()[2..] == [
    "4: stop 0 interrupted(1)",
    "10: start 1",
    "13: stop 1 finished; resume 0 from segment 1",
    "25: stop 0 finished",
  ]
}

test "an item that's stopped for a reservation is dropped or restarts, if it asked to" {
  expect turn_during(Item { ..bulletin(), when_interrupted: :drop }).finish()[2..]
    == ["8: stop 0 interrupted(1); drop 0 interrupted(1)", "10: start 1", "13: stop 1 finished"]

  expect turn_during(Item { ..bulletin(), when_interrupted: :restart }).finish()[2..] == [
    "8: stop 0 interrupted(1)",
    "10: start 1",
    "13: stop 1 finished; restart 0",
    "29: stop 0 finished",
  ]
}

test "what isn't held starts as the line is cleared, and is only named if it's more urgent" {
  var caller = turn_during(bulletin())
  (urgency, by) = each((1, 2), (0, 1), (-1, 1))
  caller.submit_at(7s, talk([1s], urgency))
  expect caller.finish()[2..] == [
    "7:",
    "8: stop 0 interrupted({by}); start 2",
    "9: stop 2 finished",
    "10: start 1",
    "13: stop 1 finished; resume 0 from segment 2",
    "21: stop 0 finished",
  ]
}

test "an item can restart as it's stopped, in a shorter wording that isn't in the way" {
  wordings = bulletin().wordings + [lasting([2s])]
  expect turn_during(Item { wordings, finish_by: at(20s), when_interrupted: :restart })
      .finish()[2..]
    == [
      "8: stop 0 interrupted(1); restart 0 in wording 1",
      "10: stop 0 finished; start 1",
      "13: stop 1 finished",
    ]
}

test "the stop names the most urgent reservation, which can hold another reserving item" {
  var caller = turn_during(bulletin())
  alarm = Item { ..talk([1s], 3), not_before: at(12s), finish_by: at(14s), reserves: true }
  caller.submit_at(1s, alarm)
  expect caller.finish()[2..] == [
    "8: stop 0 interrupted(2)",
    "10:",
    "12: start 2",
    "13: stop 2 finished; start 1 in wording 1",
    "14: stop 1 finished; resume 0 from segment 2",
    "22: stop 0 finished",
  ]
}

test "of equally urgent reservations, it names the first in the queue, whichever opens first" {
  var caller = Caller([talk([4s, 4s, 10s])])
  caller.submit_at(1s, plain_turn(14s, 20s))
  caller.submit_at(1s, plain_turn(10s, 20s))
  expect caller.finish() == [
    "0: start 0",
    "1:",
    "8: stop 0 interrupted(1)",
    "10: start 2",
    "13: stop 2 finished",
    "14: start 1",
    "17: stop 1 finished; resume 0 from segment 2",
    "27: stop 0 finished",
  ]
}

test "for a late caller, the next stretch is timed from the boundary, while that's usable" {
  (now, next, expected) =
    each((8.05s, 3.95s, ""), (8.05s, 3.95s + 1us, "stop 0 interrupted(1)"), (8.05s + 1us, 6s, ""))

  var caller = turn_during(talk([8s, next, 2s]))
  expect caller.update_at(now) == expected
}

test "a reservation can't cut short a stretch that's under way" {
  expect turn_during(talk([20s, 1s])).finish()
    == ["0: start 0", "1:", "10:", "14.000001: drop 1 stale", "21: stop 0 finished"]
}

// A stretch is in the way if it ends after the clear-by time.

test "a stretch may end exactly at the clear-by time, and no later" {
  expect Caller([turn(), talk([11.95s])]).finish()
    == ["0: start 1", "10:", "11.95: stop 1 finished; start 0", "14.95: stop 0 finished"]

  expect Caller([turn(), talk([11.95s + 1us])]).finish()
    == ["0:", "10: start 0", "13: stop 0 finished; start 1", "24.950001: stop 1 finished"]
}

test "the line needn't be clear before the window opens" {
  expect Caller([turn(10s, 13s), talk([10s])]).finish()
    == ["0: start 1", "10: stop 1 finished; start 0", "13: stop 0 finished"]
}

// That time leaves room for the next window of the same urgency.

test "a reservation leaves room for the next one that's as urgent" {
  (news, end) = each((16s, "34"), (11.95s + 1us, "29.950001"))
  expect close_turns(news).finish() == [
    "0:",
    "10: start 0",
    "13: stop 0 finished",
    "15: start 1",
    "18: stop 1 finished; start 2",
    "{end}: stop 2 finished",
  ]
}

test "a stretch that leaves just enough room for both turns isn't held" {
  expect close_turns(11.95s).finish() == [
    "0: start 2",
    "10:",
    "11.95: stop 2 finished; start 0",
    "14.95: stop 0 finished",
    "15: start 1",
    "18: stop 1 finished",
  ]
}

test "no room is left for a turn that has been withdrawn" {
  var caller = close_turns(16s)
  caller.run_until(0.5s)
  caller.line.withdraw(Id(1))
  expect caller.finish() == [
    "0:",
    "0.5: drop 1 withdrawn; start 2",
    "10:",
    "16.5: stop 2 finished; start 0",
    "19.5: stop 0 finished",
  ]
}

test "the room is for the earliest window, wherever that turn is in the queue" {
  turns = [plain_turn(15s, 21s), plain_turn(40s, 50s), plain_turn(10s, 20s)]
  (news, first) = each((11.95s, "0: start 3"), (11.95s + 1us, "0:"))
  expect Caller(turns + [talk([news])]).finish()[0] == first
}

test "no room is left for an item of another urgency, or one that reserves nothing" {
  second = plain_turn(15s, 21s)
  other = each(
    Item { ..second, urgency: 1 },
    Item { ..second, urgency: 3 },
    Item { ..second, reserves: false },
    plain_turn(15s, 16s),
  )

  expect Caller([plain_turn(10s, 20s), other, talk([16s])]).finish()[0].ends_with("start 2")
}

test "so news can delay a turn until it's lost to a more urgent one" {
  urgent_turn = Item { ..plain_turn(15s, 21s), urgency: 3 }
  expect Caller([plain_turn(10s, 20s), urgent_turn, talk([16s])]).finish() == [
    "0: start 2",
    "10:",
    "15:",
    "16: stop 2 finished; start 1",
    "17.000001: drop 0 stale",
    "19: stop 1 finished",
  ]
}

test "turns whose windows open together need the line as they open" {
  expect Caller([plain_turn(10s, 20s), plain_turn(10s, 20s), talk([4s, 4s, 3s, 2s])]).finish() == [
    "0: start 2",
    "8: stop 2 interrupted(0)",
    "10: start 0",
    "13: stop 0 finished; start 1",
    "16: stop 1 finished; resume 2 from segment 2",
    "21: stop 2 finished",
  ]
}

// Once a reserving item's window is open, every less urgent stretch is in its way.

test "a reserving item that's held once its window opens keeps less urgent items off the line" {
  expect held_turn_with(talk([7s])).finish() == [
    "0:",
    "9:",
    "10:",
    "11.000001: start 0 in wording 1",
    "14.000001: stop 0 finished",
    "17: start 1",
    "18: stop 1 finished; start 2",
    "25: stop 2 finished",
  ]
}

test "a less urgent item that's playing stops for it at the next boundary" {
  expect held_turn_with(talk([1.5s, 6s])).finish() == [
    "0:",
    "9: start 2",
    "10:",
    "10.5: stop 2 interrupted(0)",
    "11.000001: start 0 in wording 1",
    "14.000001: stop 0 finished",
    "17: start 1",
    "18: stop 1 finished; resume 2 from segment 1",
    "24: stop 2 finished",
  ]
}

test "it stops there even if the rest would be over by the clear-by time" {
  expect held_turn_with(talk([1.5s, 0.1s])).finish() == [
    "0:",
    "9: start 2",
    "10:",
    "10.5: stop 2 interrupted(0)",
    "11.000001: start 0 in wording 1",
    "14.000001: stop 0 finished; resume 2 from segment 1",
    "14.100001: stop 2 finished",
    "17: start 1",
    "18: stop 1 finished",
  ]
}

// A reservation stands for as long as its item is waiting, and can still finish.

test "withdrawing the reserving item releases what it held" {
  var caller = Caller([turn(), talk([20s])])
  caller.run_until(3s)
  caller.line.withdraw(Id(0))
  expect caller.finish() == ["0:", "3: drop 0 withdrawn; start 1", "23: stop 1 finished"]
}

test "a replacement has its own reservation, or none" {
  var caller = Caller([turn(), talk([20s])])
  (replacement, rest) = each(
    (turn(30s, 35s), "23: stop 1 finished, 30: start 2, 33: stop 2 finished"),
    (Item { ..turn(), reserves: false }, "10:, 14.000001: drop 2 stale, 23: stop 1 finished"),
  )

  caller.submit_at(3s, replacement)
  expect caller.finish().join(", ") == "0:, 3: drop 0 replaced(2); start 1, {rest}"
}

test "an item that could never fit reserves nothing" {
  expect Caller([turn(10s, 10.5s), talk([20s])]).finish()
    == ["0: drop 0 window_too_short; start 1", "20: stop 1 finished"]
}

test "a reservation stands again as its item is interrupted, unless that's the end of it" {
  story = Item { ..bulletin(), urgency: 1, reserves: true }
  (item, rest) = each(
    (story, ""),
    (Item { ..story, when_interrupted: :restart }, ""),
    (Item { ..story, when_interrupted: :drop }, "; drop 0 interrupted(1); start 2"),
    (Item { ..story, when_interrupted: :restart, finish_by: at(16s) }, "; drop 0 stale; start 2"),
    (Item { ..story, reserves: false }, "; start 2"),
  )

  var caller = turn_during(item)
  caller.submit_at(1s, talk([1s]))
  expect caller.finish()[2] == "8: stop 0 interrupted(1){rest}"
}

test "a reservation whose window is open ends when its item goes stale" {
  news = Item { ..talk([14s], 1), finish_by: at(20s), reserves: true }
  expect Caller([turn(), news, talk([1s])]).finish()[..2]
    == ["0:", "6.000001: drop 1 stale; start 2"]
}
