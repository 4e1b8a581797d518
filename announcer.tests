import ./helpers { Caller, about, at, saying, talk, words }

// Starts the item, which is 0, and has item 1 interrupt it from 1 s to 4 s.
fn interrupted(item: Item) -> Caller {
  var caller = Caller([item, Item { ..saying("mind the gap", 1), not_before: at(1s) }])
  expect caller.advance(0s).start?.id == Id(0)
  expect caller.update_at(1s) == "stop 0 interrupted(1); start 1: mind the gap"
  caller
}

// Items start in order of urgency, inside their windows.

test "an item starts once, and stops when its time is up" {
  var caller = Caller([saying("turn left")])
  expect caller.update_at(0s) == "start 0: turn left"
  expect caller.update_at(2s - 1us) == ""
  expect caller.update_at(2s) == "stop 0 finished"
  expect caller.update_at(3s) == ""
}

test "the most urgent goes first, and equals go in order of arrival" {
  var caller = Caller([saying("a", -1), saying("b", 5), saying("c", 5)])
  expect caller.update_at(0s) == "start 1: b"
  expect caller.update_at(1s) == "stop 1 finished; start 2: c"
  expect caller.update_at(2s) == "stop 2 finished; start 0: a"
}

test "a long queue keeps that order" {
  var caller = Caller(List.filled_by(600, index => saying("a", index % 3)))
  for second in 0..600 {
    urgency = 2 - second / 200
    expect caller.advance(second * 1s).start?.id == Id(second % 200 * 3 + urgency)
  }

  expect caller.wake_after(600s) is none
}

test "an item waits for its window without holding up the others" {
  var caller = Caller([Item { ..saying("later", 9), not_before: at(5s) }, saying("now")])
  expect caller.update_at(0s) == "start 1: now"
  expect caller.update_at(5s - 1us) == "stop 1 finished"
  expect caller.update_at(5s) == "start 0: later"
}

test "the wording is chosen when the item starts, and not when it's queued" {
  turn = Item { wordings: [words("please turn left"), words("turn left")], finish_by: at(4s) }
  var caller = Caller([saying("good morning"), turn])
  expect caller.update_at(0s) == "start 0: good morning"
  start = caller.advance(2s).start else panic("the turn should start")
  expect start.wording == 1 and start.segments == words("turn left").segments
}

test "an item goes stale as soon as it can't finish" {
  var caller = Caller([saying("a b c"), Item { ..saying("d"), finish_by: at(2s) }])
  expect caller.update_at(0s) == "start 0: a b c"
  expect caller.update_at(1s) == ""
  expect caller.update_at(1s + 1us) == "drop 1 stale"
  expect caller.update_at(3s) == "stop 0 finished"
}

test "an item that could never fit is dropped without waiting for its window" {
  cramped = Item { ..saying("a b"), not_before: at(60s), finish_by: at(61s) }
  var caller = Caller([cramped, Item { wordings: [] }])
  expect caller.update_at(0s) == "drop 0 window_too_short; drop 1 window_too_short"
}

test "a late call starts nothing in the past" {
  var caller = Caller([saying("a"), Item { ..saying("b"), finish_by: at(9s) }, saying("c")])
  expect caller.update_at(0s) == "start 0: a"
  expect caller.update_at(60s) == "stop 0 finished; drop 1 stale; start 2: c"
  expect caller.update_at(61s - 1us) == ""
}

test "time doesn't go back" {
  var caller = Caller([])
  expect caller.update_at(10s) == ""
  _ = caller.line.submit(Item { ..saying("a"), finish_by: at(9s) })
  expect caller.update_at(0s) == "drop 0 stale"
}

// A more urgent item interrupts at a usable boundary.

test "a more urgent item interrupts at the next boundary" {
  var caller = Caller([saying("a b c")])
  expect caller.update_at(0s) == "start 0: a b c"
  _ = caller.line.submit(saying("stop", 1))
  expect caller.update_at(0s) == ""
  expect caller.update_at(1s - 1us) == ""
  expect caller.update_at(1s) == "stop 0 interrupted(1); start 1: stop"
}

test "an item that's no more urgent waits for the end" {
  var caller = Caller([saying("a b")])
  expect caller.update_at(0s) == "start 0: a b"
  _ = caller.line.submit(saying("c", each(0, -1)))
  expect caller.update_at(1s) == ""
  expect caller.update_at(2s) == "stop 0 finished; start 1: c"
}

test "a boundary that isn't permitted is passed by" {
  negation = Segment { text: "don't", length: 1s, can_interrupt_after: false }
  var caller = Caller([Item { wordings: [Wording([negation] + words("cross yet").segments)] }])
  expect caller.update_at(0s) == "start 0: don't cross yet"
  _ = caller.line.submit(saying("tram", Int.max_value()))
  expect caller.update_at(1s) == ""
  expect caller.update_at(2s) == "stop 0 interrupted(1); start 1: tram"
}

test "the tolerance doesn't part a short segment from the one that it's tied to" {
  (tolerance, length) = each((50ms, 40ms), (50ms, 50ms), (250ms, 200ms), (5s, 1s))
  cross = Segment { text: "cross", length, can_interrupt_after: false }
  warning = Wording(words("tram").segments + [cross] + words("later please").segments)
  var caller = Caller([Item { wordings: [warning] }], Announcer(tolerance))
  expect caller.update_at(0s) == "start 0: tram cross later please"
  _ = caller.line.submit(Item { ..saying("beep", 1), not_before: at(1s + length) })
  expect caller.update_at(1s + length) == ""
  expect caller.update_at(2s + length - 1us) == ""
  expect caller.update_at(2s + length) == "stop 0 interrupted(1); start 1: beep"
  expect caller.update_at(3s + length) == "stop 1 finished; resume 0 from segment 3: please"
}

test "a boundary can be used until a short tied segment after it is over" {
  click = Segment { text: "click", length: 40ms, can_interrupt_after: false }
  wording = Wording(words("a").segments + [click] + words("b").segments)
  var caller = Caller([Item { wordings: [wording] }])
  expect caller.update_at(0s) == "start 0: a click b"
  _ = caller.line.submit(saying("stop", 1))
  expect caller.update_at(1.04s - 1us) == "stop 0 interrupted(1); start 1: stop"
  expect caller.update_at(2.04s) == "stop 1 finished; resume 0 from segment 1: click b"
}

test "a boundary can be used for as long as the tolerance, and no longer" {
  tolerance = each(0s, 50ms, 400ms)
  var caller = Caller([saying("a b c")], Announcer(tolerance))
  expect caller.update_at(0s) == "start 0: a b c"
  _ = caller.line.submit(saying("stop", 1))
  expect caller.update_at(1s + tolerance + 1us) == ""
  expect caller.update_at(2s + tolerance) == "stop 0 interrupted(1); start 1: stop"
}

test "the tolerance is 50 ms by default" {
  var caller = Caller([saying("a b c")])
  expect caller.update_at(0s) == "start 0: a b c"
  _ = caller.line.submit(saying("stop", 1))
  expect caller.update_at(1.05s + 1us) == ""
  expect caller.update_at(2.05s) == "stop 0 interrupted(1); start 1: stop"
}

test "a caller whose timer is always late still interrupts at the first boundary" {
  lateness = each(1us, 1ms, 16ms, 50ms)
  var caller = Caller([saying("a b c"), Item { ..saying("stop", 1), not_before: at(0.5s) }])
  var heard = List<Text>(), now = at(0s)
  loop {
    update = caller.line.advance(now)
    if update.start is some(start) {
      heard.push(start.segments.map(segment => segment.text).join(" "))
    }

    now = (update.wake_at else break) + lateness
  }

  expect heard == ["a b c", "stop", "b c"]
}

test "a tolerance that covers several boundaries resumes from the last of them" {
  var caller = Caller([saying("a b c d")], Announcer(5s))
  expect caller.update_at(0s) == "start 0: a b c d"
  _ = caller.line.submit(saying("stop", 1))
  expect caller.update_at(2.5s) == "stop 0 interrupted(1); start 1: stop"
  expect caller.update_at(3.5s) == "stop 1 finished; resume 0 from segment 2: c d"
}

test "nothing is interrupted for an item that can't start" {
  var caller = Caller([saying("a b c")])
  expect caller.update_at(0s) == "start 0: a b c"
  _ = caller.line.submit(Item { ..saying("too late", 1), finish_by: at(2.5s) })
  _ = caller.line.submit(Item { ..saying("too early", 1), not_before: at(1.5s) })
  expect caller.update_at(1s) == "drop 1 stale"
  expect caller.update_at(2s) == "stop 0 interrupted(2); start 2: too early"
}

// An interrupted item resumes, restarts or is dropped.

test "an interrupted item comes back ahead of its equals" {
  var caller = Caller([Item { ..saying("a"), not_before: at(1s) }, saying("b b")])
  expect caller.update_at(0s) == "start 1: b b"
  _ = caller.line.submit(saying("stop", 1))
  expect caller.update_at(1s) == "stop 1 interrupted(2); start 2: stop"
  expect caller.update_at(2s) == "stop 2 finished; resume 1 from segment 1: b"
}

test "an item resumes from its boundary, as often as it's interrupted" {
  var caller = interrupted(saying("a b c d"))
  expect caller.update_at(4s) == "stop 1 finished; resume 0 from segment 1: b c d"
  _ = caller.line.submit(saying("stop", 1))
  expect caller.update_at(4s) == ""
  expect caller.update_at(6s) == "stop 0 interrupted(2); start 2: stop"
  expect caller.advance(7s).start?.first_segment == 3
  expect caller.update_at(8s) == "stop 0 finished"
}

test "a long item that's interrupted at every boundary has each segment heard once" {
  story = List.filled_by(100, index => "word{index}")
  var caller = Caller([saying(story.join(" "))]), heard = List<Text>()
  for round in 0..100 {
    start = caller.advance(round * 2s).start else panic("the story should carry on")
    heard.push(start.segments[0].text)
    beep = caller.line.submit(saying("beep", 1))
    expect caller.advance(round * 2s + 1s).start?.id == beep
  }

  expect heard == story
  expect caller.wake_after(200s) is none
}

test "an item resumes if the rest fits, shortens if it doesn't, and otherwise goes stale" {
  (finish_by, expected) = each(
    (7s, "resume 0 from segment 1: b c d"),
    (7s - 1us, "restart 0 in wording 1: x y"),
    (6s - 1us, "drop 0 stale"),
  )

  var caller =
    interrupted(Item { wordings: [words("a b c d"), words("x y")], finish_by: at(finish_by) })
  expect caller.update_at(4s) == "stop 1 finished; {expected}"
}

test "an item that asks to restart uses the longest wording that fits by then" {
  (finish_by, expected) = each((8s, "restart 0: a b c d"), (7s, "restart 0 in wording 1: x y"))
  wordings: List<Wording> = [words("a b c d"), words("x y")]
  var caller = interrupted(Item { wordings, finish_by: at(finish_by), when_interrupted: :restart })
  expect caller.update_at(4s) == "stop 1 finished; {expected}"
}

test "an item that asks to be dropped isn't heard again" {
  var caller = Caller([Item { ..saying("a b"), when_interrupted: :drop }])
  expect caller.update_at(0s) == "start 0: a b"
  _ = caller.line.submit(saying("stop", 1))
  expect caller.update_at(1s) == "stop 0 interrupted(1); drop 0 interrupted(1); start 1: stop"
  expect caller.update_at(2s) == "stop 1 finished"
}

test "nested interruptions unwind in order" {
  var caller = interrupted(saying("a b"))
  _ = caller.line.submit(saying("fire", 2))
  expect caller.update_at(2s) == "stop 1 interrupted(2); start 2: fire"
  expect caller.update_at(3s) == "stop 2 finished; resume 1 from segment 1: the gap"
  expect caller.update_at(5s) == "stop 1 finished; resume 0 from segment 1: b"
}

// A newer item replaces an older one on its subject.

test "a newer item on a subject takes the queued one's place" {
  var caller =
    Caller([about("eta", saying("5pm")), about("speed", saying("50")), about("eta", saying("6pm"))])
  expect caller.update_at(0s) == "drop 0 replaced(2); start 2: 6pm"
  expect caller.update_at(1s) == "stop 2 finished; start 1: 50"
}

test "a replacement keeps that place at another urgency, ahead of equals that came before it" {
  var caller = Caller([talk([5s], 2), about("eta", talk([1s])), talk([1s], 1)])
  caller.submit_at(1s, about("eta", talk([1s], 1)))
  expect caller.finish() == [
    "0: start 0",
    "1: drop 1 replaced(3)",
    "5: stop 0 finished; start 3",
    "6: stop 3 finished; start 2",
    "7: stop 2 finished",
  ]
}

test "a newer item replaces even a more urgent one, and even if it can't play itself" {
  hopeless = Item { ..about("platform", saying("four")), finish_by: at(0s) }
  var caller = Caller([about("platform", saying("three", 9)), hopeless])
  expect caller.update_at(0s) == "drop 0 replaced(1); drop 1 stale"
}

test "subjects are compared exactly, and empty text is one too" {
  var caller = Caller(["eta", "ETA", "eta ", "", ""].map(subject => about(subject, saying("a"))))
  expect caller.update_at(0s) == "drop 3 replaced(4); start 0: a"
}

test "an item that's playing is left to finish" {
  var caller = Caller([about("eta", saying("at 5pm"))])
  expect caller.update_at(0s) == "start 0: at 5pm"
  _ = caller.line.submit(about("eta", saying("6pm")))
  expect caller.update_at(1s) == ""
  expect caller.update_at(2s) == "stop 0 finished; start 1: 6pm"
}

test "an item that was replaced as it played doesn't come back" {
  var caller = Caller([about("turn", saying("left in 200m"))])
  expect caller.update_at(0s) == "start 0: left in 200m"
  _ = caller.line.submit(about("turn", saying("left", 1)))
  expect caller.update_at(1s) == "stop 0 interrupted(1); drop 0 replaced(1); start 1: left"
  expect caller.update_at(2s) == "stop 1 finished"
}

test "an item that's waiting to resume is replaced, and the new one starts at its beginning" {
  var caller = interrupted(about("eta", saying("at 5pm")))
  _ = caller.line.submit(about("eta", saying("at 6pm")))
  expect caller.update_at(4s) == "stop 1 finished; drop 0 replaced(2); start 2: at 6pm"
}

// The caller is woken when there's something to report.

test "the caller is woken for a window, an end, and then no more" {
  var caller = Caller([Item { ..saying("a b"), not_before: at(5s) }])
  expect caller.wake_after(0s) == 5s
  expect caller.wake_after(5s) == 7s
  expect caller.wake_after(7s) is none
}

test "the caller isn't woken during a long wait or a long item" {
  hum = Item { wordings: [Wording.single("hum", 24h)], not_before: at(8760h) }
  var caller = Caller([hum])
  expect caller.wake_after(0s) == 8760h
  expect caller.wake_after(8760h) == 8784h
}

test "the caller is only woken for a boundary if something could interrupt there" {
  var caller = Caller([saying("a b c"), saying("d")])
  expect caller.wake_after(0s) == 3s
  _ = caller.line.submit(saying("stop", 1))
  expect caller.wake_after(0.5s) == 1s
  expect caller.wake_after(1.5s) == 2s
  expect caller.wake_after(2.5s) == 3s
}

test "the caller is woken when an item goes stale, counting only what's left of it" {
  var caller = interrupted(Item { ..saying("a b c"), finish_by: at(5s) })
  expect caller.wake_after(1s) == 3s + 1us
  expect caller.update_at(3s) == ""
  expect caller.update_at(3s + 1us) == "drop 0 stale"
}

test "the ends of time are handled exactly" {
  (first, last) = (MonotonicTime.distant_past(), MonotonicTime.distant_future())
  forever = Item { wordings: [Wording.single("hum", last - first)] }
  var caller = Caller([forever, forever])
  expect caller.line.advance(first).wake_at == first + 1us
  expect caller.line.advance(first + 1us).dropped == [Drop { id: Id(1), reason: :stale }]
  end = caller.line.advance(last)
  expect end.stop == Stop { id: Id(0), reason: :finished } and end.wake_at is none
}

// An item can be withdrawn.

test "a withdrawn item is dropped once" {
  var caller = Caller([saying("a"), saying("b")])
  caller.line.withdraw(Id(0))
  caller.line.withdraw(Id(0))
  expect caller.update_at(0s) == "drop 0 withdrawn; start 1: b"
  caller.line.withdraw(each(Id(0), Id(7)))
  expect caller.update_at(1s) == "stop 1 finished"
}

test "an item that's withdrawn as it plays carries on, but doesn't come back" {
  var caller = Caller([saying("a b c")])
  expect caller.update_at(0s) == "start 0: a b c"
  caller.line.withdraw(Id(0))
  expect caller.update_at(1s) == ""
  _ = caller.line.submit(saying("stop", 1))
  expect caller.update_at(2s) == "stop 0 interrupted(1); drop 0 withdrawn; start 1: stop"
}

test "an item that's both replaced and withdrawn as it plays is dropped for the later reason" {
  var caller = Caller([about("eta", saying("at 5pm"))])
  expect caller.update_at(0s) == "start 0: at 5pm"
  caller.line.withdraw(Id(0))
  _ = caller.line.submit(about("eta", saying("6pm", 1)))
  (is_withdrawn_again, reason) = each((false, "replaced(1)"), (true, "withdrawn"))
  if is_withdrawn_again { caller.line.withdraw(Id(0)) }
  expect caller.update_at(1s) == "stop 0 interrupted(1); drop 0 {reason}; start 1: 6pm"
}
