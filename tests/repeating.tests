// Repeating the last announcement, as a caller who's always on time sees it.

import announcer { Announcer, Id, Item, Recovery, Segment, Wording }
import random
import ../helpers { Caller, about, at, bulletin, lasting, talk }

fn due_by_six() -> Item {
  Item { wordings: [lasting([3s]), lasting([1s])], finish_by: at(6s) }
}

// At 11 s, 2 is playing and 3 is waiting. Both repeat 1, which repeated 0.
fn repeats_of_a_repeat() -> Caller {
  var caller = Caller([talk([2s, 2s])])
  expect caller.repeat_at(5s) == Id(1)
  expect caller.repeat_at(10s) == Id(2)
  expect caller.repeat_at(10s) == Id(3)
  caller.run_until(11s)
  expect caller.log[3..] == ["9: stop 1 finished", "10: start 2"]
  caller
}

// At 5 s, a 10 s item is playing, and 2 is waiting to repeat 0.
fn asked_once(original_by: Duration, repeat_by: Duration) -> Caller {
  var caller =
    Caller([Item { ..about("arrival", talk([2s])), finish_by: at(original_by) }, talk([10s])])
  expect caller.repeat_at(4s, repeat_by) == Id(2)
  caller
}

// Returns when the announcement was next begun, and in which wording. The longest comes first.
fn next_hearing(take caller: Caller, id: Id) -> (Duration, Size)? {
  caller.run_until(24h)
  (time, update) = try caller.updates.first_where(((_, update)) => update.start?.id == id)
  (time, try update.start?.wording)
}

// Only the last announcement is repeated.

test "nothing is repeated until something has finished, and then a repeat can be repeated" {
  var caller = Caller([])
  expect caller.repeat_at(0s) is none
  expect caller.line.submit(talk([2s])) == Id(0)
  expect caller.repeat_at(1s) is none
  expect caller.repeat_at(5s) == Id(1)
  expect caller.repeat_at(10s) == Id(2)
  expect caller.finish() == [
    "0: start 0",
    "1:",
    "2: stop 0 finished",
    "5: start 1",
    "7: stop 1 finished",
    "10: start 2",
    "12: stop 2 finished",
  ]
}

test "an item whose time is up isn't the last announcement until an update says so" {
  var caller = Caller([talk([2s])])
  expect caller.repeat_at(2s) is none
  expect caller.finish() == ["0: start 0", "2: stop 0 finished"]
}

test "an item that was dropped isn't the last announcement" {
  var caller = Caller([talk([2s]), Item { ..bulletin(), when_interrupted: :drop }])
  caller.submit_at(3s, talk([3s], 1))
  expect caller.repeat_at(7s) == Id(3)
  expect caller.finish()[3..] == [
    "6: stop 1 interrupted(2); drop 1 interrupted(2); start 2",
    "7:",
    "9: stop 2 finished; start 3",
    "11: stop 3 finished",
  ]
}

// A repeat is a new item, which begins afresh and is treated like any other.

test "a repeat has the long wording again, though the original was shortened" {
  var caller = Caller([talk([4s]), due_by_six()])
  expect caller.repeat_at(7s, finish_by: 10s) == Id(2)
  expect caller.finish()[1..] == [
    "4: stop 0 finished; start 1 in wording 1",
    "5: stop 1 finished",
    "7: start 2",
    "10: stop 2 finished",
  ]
}

test "a repeat can interrupt, and begins afresh though the original resumed" {
  var caller = Caller([bulletin()])
  caller.submit_at(1s, talk([1s], 1))
  expect caller.repeat_at(6s) == Id(2)
  expect caller.repeat_at(20s) == Id(3)
  expect caller.finish()[2..] == [
    "4: stop 0 interrupted(1); start 1",
    "5: stop 1 finished; resume 0 from segment 1",
    "6:",
    "9: stop 0 interrupted(2); start 2",
    "10: stop 2 finished; resume 0 from segment 2",
    "18: stop 0 finished",
    "20: start 3",
    "36: stop 3 finished",
  ]
}

test "a repeat that's interrupted does what the original asked for" {
  (when_interrupted, rest) = each<(Recovery, Str)>(
    (:resume, ", 8: stop 2 finished; resume 1 from segment 1, 10: stop 1 finished"),
    (:restart, ", 8: stop 2 finished; restart 1, 12: stop 1 finished"),
    (:drop, ", 8: stop 2 finished"),
  )

  var caller = Caller([Item { ..talk([2s, 2s]), when_interrupted }])
  expect caller.repeat_at(5s) == Id(1)
  caller.submit_at(6s, talk([1s], 1))
  drop = if when_interrupted is :drop { "drop 1 interrupted(2); " } else { "" }
  expect caller.finish()[4..].join(", ") == "7: stop 1 interrupted(2); {drop}start 2{rest}"
}

test "each call queues another repeat, behind its equals" {
  var caller = Caller([talk([1s]), talk([2s]), talk([3s])])
  expect caller.repeat_at(2s) == Id(3)
  expect caller.repeat_at(2s) == Id(4)
  expect caller.finish()[2..] == [
    "2:",
    "3: stop 1 finished; start 2",
    "6: stop 2 finished; start 3",
    "7: stop 3 finished; start 4",
    "8: stop 4 finished",
  ]
}

test "a repeat is held for a reservation" {
  turn = Item { ..talk([3s], 2), not_before: at(10s), finish_by: at(15s), reserves: true }
  var caller = Caller([talk([8s]), turn])
  expect caller.repeat_at(9s) == Id(2)
  expect caller.finish() == [
    "0: start 0",
    "8: stop 0 finished",
    "9:",
    "10: start 1",
    "13: stop 1 finished; start 2",
    "21: stop 2 finished",
  ]
}

// A repeat has the original's time to finish by, unless it's given another.

test "a repeat is shortened to fit the original's window" {
  var caller = Caller([due_by_six()])
  expect caller.repeat_at(4s) == Id(1)
  expect caller.finish()
    == ["0: start 0", "3: stop 0 finished", "4: start 1 in wording 1", "5: stop 1 finished"]
}

test "a repeat goes stale unless it's given more time, which the next repeat inherits" {
  var caller = Caller([due_by_six()])
  expect caller.repeat_at(5.5s) == Id(1)
  expect caller.repeat_at(7s, finish_by: 20s) == Id(2)
  expect caller.repeat_at(12s) == Id(3)
  expect caller.finish()[2..] == [
    "5.5: drop 1 stale",
    "7: start 2",
    "10: stop 2 finished",
    "12: start 3",
    "15: stop 3 finished",
  ]
}

test "the new time may be earlier, and is forgotten if that repeat is dropped" {
  var caller = Caller([Item { ..talk([2s]), not_before: at(1s) }])
  (finish_by, reason) = each((5s, "stale"), (2s, "window_too_short"), (0s, "window_too_short"))
  expect caller.repeat_at(4s, finish_by) == Id(1)
  expect caller.repeat_at(6s) == Id(2)
  expect caller.finish()[3..] == ["4: drop 1 {reason}", "6: start 2", "8: stop 2 finished"]
}

// Asking again doesn't take time away.

test "a repeat that replaces a waiting one takes the later of its time and the original's" {
  (original_by, repeat_by) = each((3s, 30s), (3s, 14s), (14s, 8s))
  var caller = asked_once(original_by, repeat_by)
  expect caller.repeat_at(5s) == Id(3)
  expect caller.finish()[3..]
    == ["5: drop 2 replaced(3)", "12: stop 1 finished; start 3", "14: stop 3 finished"]
}

test "it gets no more time than that" {
  (original_by, repeat_by) = each((3s, 13s), (13s, 8s))
  var caller = asked_once(original_by, repeat_by)
  expect caller.repeat_at(5s) == Id(3)
  expect caller.finish()[3..]
    == ["5: drop 2 replaced(3)", "11.000001: drop 3 stale", "12: stop 1 finished"]
}

test "a time that's given is used, though the repeat that it replaces had longer" {
  var caller = asked_once(3s, 30s)
  expect caller.repeat_at(5s, finish_by: 6s) == Id(3)
  expect caller.finish()[3..] == ["5: drop 2 replaced(3); drop 3 stale", "12: stop 1 finished"]
}

test "a repeat that's waiting to resume passes its time on too" {
  var caller = Caller([Item { ..talk([1s, 1s]), subject: "arrival", finish_by: at(3s) }])
  expect caller.repeat_at(4s, finish_by: 30s) == Id(1)
  caller.submit_at(4.5s, talk([3s], 1))
  expect caller.repeat_at(6s) == Id(3)
  expect caller.finish()[5..]
    == ["6: drop 1 replaced(3)", "8: stop 2 finished; start 3", "10: stop 3 finished"]
}

test "no time is taken from a repeat that has no subject, is playing or was withdrawn" {
  (subject, second_ask, is_withdrawn) =
    each<(Text?, Duration, Bool)>((none, 4s, false), ("arrival", 5s, false), ("arrival", 4s, true))

  var caller = Caller([Item { ..talk([2s]), subject, finish_by: at(3s) }])
  expect caller.repeat_at(4s, finish_by: 30s) == Id(1)
  if is_withdrawn { caller.line.withdraw(Id(1)) }
  expect caller.repeat_at(second_ask) == Id(2)
  expect caller.finish()[2..].any(line => line.contains("drop 2 stale"))
}

test "pressing again never costs a repeat that's still to come its place or its wording" (
  seed: u32,
) {
  var rng = random.new(seed)
  original = Item {
    wordings: [lasting([3s]), lasting([2s]), lasting([1s])],
    finish_by: at((1 + rng.below(25)) * 1s),
    subject: "arrival",
  }

  // Nothing else finishes until 11 s, so every press is for the same announcement.
  var caller = Caller([original, talk([10s])])
  first = caller.repeat_at(4s, (12 + rng.below(15)) * 1s) else panic("it has finished")
  for _ in 0..rng.below(4) {
    caller.submit_at(4s, talk([(1 + rng.below(3)) * 1s], rng.below(2)))
  }

  var impatient = copy caller, latest = first
  for _ in 0..1 + rng.below(3) {
    latest = impatient.repeat_at(impatient.now + rng.below(3) * 1s) else panic("it can be repeated")
  }

  if next_hearing(caller, first) is some((time, wording)) {
    expect next_hearing(impatient, latest) is some(heard) and heard.0 == time and heard.1 <= wording
  }
}

// But it can cut short a repeat that has already begun.

test "a repeat that's playing passes on no time, and is replaced if it's then interrupted" {
  var caller = Caller([Item { ..about("arrival", talk([1s, 1s])), finish_by: at(3s) }])
  expect caller.repeat_at(4s, finish_by: 30s) == Id(1)
  expect caller.repeat_at(4.5s) == Id(2)

  var left_alone = copy caller
  expect left_alone.finish()
    == ["0: start 0", "2: stop 0 finished", "4: start 1", "4.5: drop 2 stale", "6: stop 1 finished"]

  caller.submit_at(4.75s, talk([1s], 1))
  expect caller.finish()[3..] == [
    "4.5: drop 2 stale",
    "4.75:",
    "5: stop 1 interrupted(3); drop 1 replaced(2); start 3",
    "6: stop 3 finished",
  ]
}

test "a repeat that's waiting to resume passes on its time, but not its progress" {
  var caller = Caller([Item { ..about("arrival", talk([2s, 2s])), finish_by: at(4s) }])
  expect caller.repeat_at(5s, finish_by: 12s) == Id(1)
  caller.submit_at(6s, talk([3s], 1))

  var left_alone = copy caller
  expect left_alone.finish() == [
    "0: start 0",
    "4: stop 0 finished",
    "5: start 1",
    "6:",
    "7: stop 1 interrupted(2); start 2",
    "10: stop 2 finished; resume 1 from segment 1",
    "12: stop 1 finished",
  ]

  expect caller.repeat_at(7.5s) == Id(3)
  expect caller.finish()[5..]
    == ["7.5: drop 1 replaced(3)", "8.000001: drop 3 stale", "10: stop 2 finished"]
}

// Old news isn't repeated.

test "a repeat is replaced by newer word on its subject" {
  var caller = Caller([about("arrival", talk([2s])), talk([10s])])
  expect caller.repeat_at(3s) == Id(2)
  caller.submit_at(4s, about("arrival", talk([1s])))
  expect caller.finish()[2..]
    == ["3:", "4: drop 2 replaced(3)", "12: stop 1 finished; start 3", "13: stop 3 finished"]
}

test "older word isn't repeated, and the newer word is still heard" {
  // The newer word comes as the older one plays, or after it has finished.
  var caller = Caller([about("arrival", talk([2s])), talk([10s])])
  caller.submit_at(each(1s, 3s), about("arrival", talk([1s])))
  expect caller.repeat_at(4s, finish_by: each(none, 60s)) is none
  expect caller.repeat_at(12.5s) == Id(3)
  expect caller.finish()[4..] == [
    "12: stop 1 finished; start 2",
    "12.5:",
    "13: stop 2 finished; start 3",
    "23: stop 3 finished",
  ]
}

test "older word isn't repeated as the newer word plays, or once that has been withdrawn" {
  var caller = Caller([about("arrival", talk([2s]))])
  caller.submit_at(3s, about("arrival", talk([2s])))
  if each(false, true) { caller.line.withdraw(Id(1)) }
  expect caller.repeat_at(4s) is none
  expect caller.line.submit(talk([1s])) == Id(2)
}

test "older word isn't repeated even before the newer word's window opens" {
  var caller = Caller([about("turn", talk([2s]))])
  caller.submit_at(3s, Item { ..about("turn", talk([2s])), not_before: at(60s) })
  expect caller.repeat_at(4s) is none
  expect caller.repeat_at(63s) == Id(2)
  expect caller.finish() == [
    "0: start 0",
    "2: stop 0 finished",
    "3:",
    "4:",
    "60: start 1",
    "62: stop 1 finished",
    "63: start 2",
    "65: stop 2 finished",
  ]
}

test "other subjects and other withdrawals don't keep an announcement from being repeated" {
  var caller = Caller([about("arrival", talk([2s]))])
  caller.submit_at(each(1s, 3s), about("traffic", talk([10s])))
  caller.line.withdraw(Id(1))
  expect caller.repeat_at(4s) == Id(2)
}

test "a repeat replaces an earlier one on its subject, but isn't newer word" {
  var caller = Caller([about("arrival", talk([2s]))])
  expect caller.repeat_at(3s) == Id(1)
  expect caller.repeat_at(3s) == Id(2)
  expect caller.repeat_at(4s) == Id(3)

  // By now 2 is the last announcement, though 3 replaced it as it played.
  expect caller.repeat_at(6s) == Id(4)
  expect caller.finish()[2..] == [
    "3: drop 1 replaced(2); start 2",
    "4:",
    "5: stop 2 finished; start 3",
    "6:",
    "7: stop 3 finished; start 4",
    "9: stop 4 finished",
  ]
}

// Withdrawing an item withdraws its repeats.

test "a withdrawn announcement isn't repeated, and nor is the one before it" {
  // It's withdrawn as it plays, or after it has finished.
  var caller = Caller([talk([1s]), talk([2s])])
  caller.run_until(each(2s, 4s))
  caller.line.withdraw(Id(1))
  expect caller.repeat_at(5s) is none
}

test "withdrawing the original withdraws a repeat that's already queued" {
  var caller = Caller([talk([2s])])
  expect caller.repeat_at(3s) == Id(1)
  caller.line.withdraw(Id(0))
  expect caller.finish()[2..] == ["3: drop 1 withdrawn"]
}

test "withdrawing the original takes each of its repeats from the queue, and leaves the rest" {
  var caller = Caller([talk([1s]), talk([10s])])
  expect caller.repeat_at(2s) == Id(2)
  caller.submit_at(3s, talk([1s]))
  expect caller.repeat_at(4s) == Id(4)
  caller.submit_at(5s, talk([1s]))
  caller.run_until(6s)
  caller.line.withdraw(Id(0))
  expect caller.finish() == [
    "0: start 0",
    "1: stop 0 finished; start 1",
    "2:",
    "3:",
    "4:",
    "5:",
    "6: drop 2 withdrawn; drop 4 withdrawn",
    "11: stop 1 finished; start 3",
    "12: stop 3 finished; start 5",
    "13: stop 5 finished",
  ]
}

test "once the original is withdrawn, a repeat that has finished can't be repeated" {
  var caller = Caller([talk([2s])])
  expect caller.repeat_at(3s) == Id(1)
  caller.run_until(6s)
  caller.line.withdraw(Id(0))
  expect caller.repeat_at(7s) is none
  expect caller.finish()[2..] == ["3: start 1", "5: stop 1 finished", "6:", "7:"]
}

test "withdrawing the original withdraws the repeats of its repeats" {
  var caller = repeats_of_a_repeat()
  caller.line.withdraw(Id(0))
  expect caller.repeat_at(15s) is none
  expect caller.finish()[5..] == ["11: drop 3 withdrawn", "14: stop 2 finished", "15:"]
}

test "a repeat whose original is withdrawn doesn't come back from an interruption" {
  var caller = repeats_of_a_repeat()
  caller.line.withdraw(Id(0))
  caller.submit_at(11s, talk([1s], 1))
  expect caller.finish()[5..] == [
    "11: drop 3 withdrawn",
    "12: stop 2 interrupted(4); drop 2 withdrawn; start 4",
    "13: stop 4 finished",
  ]
}

test "words that have been withdrawn never start again, under any id" (seed: u32) {
  var rng = random.new(seed), line = Announcer(), now = at(0s)
  var submitted = List<(Id, Text)>(), withdrawn = Set<Text>()
  for step in 0..200 {
    match rng.below(12) {
      0 => {
        text = "item {step}"
        id = line.submit(Item {
          wordings: [Wording(List.filled(1 + rng.below(3), Segment { text, length: 1s }))],
          urgency: rng.below(3),
          when_interrupted: Recovery.all[rng.below(3)],
          subject: if rng.below(3) == 0 { "subject {rng.below(3)}" } else { none },
        })

        submitted.push((id, text))
      }
      1 => if rng.choice(submitted.last_items(3)) is some((id, text)) {
        line.withdraw(id)
        withdrawn.add(text)
      }
      2..=4 => _ = line.repeat_last()
      else => {
        now += 1s
        if line.advance(now).start is some(start) {
          expect not withdrawn.has(start.segments[0].text)
        }
      }
    }
  }
}

// Withdrawing a repeat affects that repeat alone.

test "a repeat can be withdrawn, and the original can then be repeated again" {
  var caller = Caller([about("arrival", talk([2s]))])
  expect caller.repeat_at(3s) == Id(1)
  caller.line.withdraw(Id(1))
  expect caller.repeat_at(4s) == Id(2)
  expect caller.finish()[2..] == ["3: drop 1 withdrawn", "4: start 2", "6: stop 2 finished"]
}

test "withdrawing a repeat affects no other, even one that came from it" {
  var caller = repeats_of_a_repeat()
  caller.line.withdraw(each(Id(2), Id(1)))
  expect caller.finish()[5..] == ["11:", "14: stop 2 finished; start 3", "18: stop 3 finished"]
}

test "a repeat that's withdrawn as it plays stays withdrawn, though another then replaces it" {
  var caller = Caller([about("arrival", talk([2s]))])
  expect caller.repeat_at(3s) == Id(1)
  caller.run_until(4s)
  caller.line.withdraw(Id(1))
  expect caller.repeat_at(4s) == Id(2)
  expect caller.repeat_at(6s) is none
}
