import ./helpers { at, words }

fn saying(text: Str, urgency: Int = 0) -> Item { Item { wordings: [words(text)], urgency } }

fn announcer_with(given: [Item]) -> Announcer {
  var announcer = Announcer()
  for item in given { _ = announcer.submit(item) }
  announcer
}

// Advances to a time, and describes the Update. Items are named by their ids.
fn Announcer.step(edit self, offset: Duration) -> Text {
  result = @advance(at(offset))
  var parts = List<Text>()
  if result.stop is some(stop) { parts.push("stop {stop.id} {stop.reason}") }
  for drop in result.dropped { parts.push("drop {drop.id} {drop.reason}") }
  if result.start is some(start) {
    verb = match start.kind {
      :first => "start"
      :resumed => "resume"
      :restarted => "restart"
    }

    parts.push("{verb} {start.id}: {start.segments.map(segment => segment.text).join(" ")}")
  }

  parts.join("; ")
}

test "an item starts once, and stops when its time is up" {
  var line = announcer_with([saying("turn left")])
  expect line.step(0s) == "start 0: turn left"
  expect line.step(2s - 1us) == ""
  expect line.step(2s) == "stop 0 finished"
  expect line.step(3s) == ""
}

test "the most urgent goes first, and equals go in order of arrival" {
  var line = announcer_with([saying("a", -1), saying("b", 5), saying("c", 5)])
  expect line.step(0s) == "start 1: b"
  expect line.step(1s) == "stop 1 finished; start 2: c"
  expect line.step(2s) == "stop 2 finished; start 0: a"
}

test "a long queue keeps that order" {
  var line = announcer_with(List.filled_by(600, index => saying("a", index % 3)))
  for second in 0..600 {
    urgency = 2 - second / 200
    expect line.advance(at(second * 1s)).start?.id == Id(second % 200 * 3 + urgency)
  }

  expect line.wake_after(600s) is none
}

test "an item waits for its window without holding up the others" {
  var line = announcer_with([Item { ..saying("later", 9), not_before: at(5s) }, saying("now")])
  expect line.step(0s) == "start 1: now"
  expect line.step(5s - 1us) == "stop 1 finished"
  expect line.step(5s) == "start 0: later"
}

test "the wording is chosen when the item starts, and not when it's queued" {
  turn = Item { wordings: [words("please turn left"), words("turn left")], finish_by: at(4s) }
  var line = announcer_with([saying("good morning"), turn])
  expect line.step(0s) == "start 0: good morning"
  start = line.advance(at(2s)).start else panic("the turn should start")
  expect start.wording == 1 and start.segments == words("turn left").segments
}

test "an item goes stale as soon as it can't finish" {
  var line = announcer_with([saying("a b c"), Item { ..saying("d"), finish_by: at(2s) }])
  expect line.step(0s) == "start 0: a b c"
  expect line.step(1s) == ""
  expect line.step(1s + 1us) == "drop 1 stale"
  expect line.step(3s) == "stop 0 finished"
}

test "an item that could never fit is dropped without waiting for its window" {
  cramped = Item { ..saying("a b"), not_before: at(60s), finish_by: at(61s) }
  var line = announcer_with([cramped, Item { wordings: [] }])
  expect line.step(0s) == "drop 0 window_too_short; drop 1 window_too_short"
}

test "a late call starts nothing in the past" {
  var line = announcer_with([saying("a"), Item { ..saying("b"), finish_by: at(9s) }, saying("c")])
  expect line.step(0s) == "start 0: a"
  expect line.step(60s) == "stop 0 finished; drop 1 stale; start 2: c"
  expect line.step(61s - 1us) == ""
}

test "time doesn't go back" {
  var line = Announcer()
  expect line.step(10s) == ""
  _ = line.submit(Item { ..saying("a"), finish_by: at(9s) })
  expect line.step(0s) == "drop 0 stale"
}

test "a more urgent item interrupts at the next boundary" {
  var line = announcer_with([saying("a b c")])
  expect line.step(0s) == "start 0: a b c"
  _ = line.submit(saying("stop", 1))
  expect line.step(0s) == ""
  expect line.step(1s - 1us) == ""
  expect line.step(1s) == "stop 0 interrupted(1); start 1: stop"
}

test "an item that's no more urgent waits for the end" {
  var line = announcer_with([saying("a b")])
  expect line.step(0s) == "start 0: a b"
  _ = line.submit(saying("c", each(0, -1)))
  expect line.step(1s) == ""
  expect line.step(2s) == "stop 0 finished; start 1: c"
}

test "a boundary that isn't permitted is passed by" {
  negation = Segment { text: "don't", length: 1s, can_interrupt_after: false }
  var line =
    announcer_with([Item { wordings: [Wording([negation] + words("cross yet").segments)] }])
  expect line.step(0s) == "start 0: don't cross yet"
  _ = line.submit(saying("tram", Int.max_value()))
  expect line.step(1s) == ""
  expect line.step(2s) == "stop 0 interrupted(1); start 1: tram"
}

test "the tolerance doesn't part a short segment from the one that it's tied to" {
  (tolerance, length) = each((50ms, 40ms), (50ms, 50ms), (250ms, 200ms), (5s, 1s))
  cross = Segment { text: "cross", length, can_interrupt_after: false }
  var line = Announcer(tolerance)
  warning = Wording(words("tram").segments + [cross] + words("later please").segments)
  _ = line.submit(Item { wordings: [warning] })
  expect line.step(0s) == "start 0: tram cross later please"
  _ = line.submit(Item { ..saying("beep", 1), not_before: at(1s + length) })
  expect line.step(1s + length) == ""
  expect line.step(2s + length - 1us) == ""
  expect line.step(2s + length) == "stop 0 interrupted(1); start 1: beep"
  expect line.step(3s + length) == "stop 1 finished; resume 0: please"
}

test "a boundary can be used until a short tied segment after it is over" {
  click = Segment { text: "click", length: 40ms, can_interrupt_after: false }
  wording = Wording(words("a").segments + [click] + words("b").segments)
  var line = announcer_with([Item { wordings: [wording] }])
  expect line.step(0s) == "start 0: a click b"
  _ = line.submit(saying("stop", 1))
  expect line.step(1.04s - 1us) == "stop 0 interrupted(1); start 1: stop"
  expect line.step(2.04s) == "stop 1 finished; resume 0: click b"
}

test "a boundary can be used for as long as the tolerance, and no longer" {
  tolerance = each(0s, 50ms, 400ms)
  var line = Announcer(tolerance)
  _ = line.submit(saying("a b c"))
  expect line.step(0s) == "start 0: a b c"
  _ = line.submit(saying("stop", 1))
  expect line.step(1s + tolerance + 1us) == ""
  expect line.step(2s + tolerance) == "stop 0 interrupted(1); start 1: stop"
}

test "the tolerance is 50 ms by default" {
  var line = announcer_with([saying("a b c")])
  expect line.step(0s) == "start 0: a b c"
  _ = line.submit(saying("stop", 1))
  expect line.step(1.05s + 1us) == ""
  expect line.step(2.05s) == "stop 0 interrupted(1); start 1: stop"
}

test "a caller whose timer is always late still interrupts at the first boundary" {
  lateness = each(1us, 1ms, 16ms, 50ms)
  var line = announcer_with([saying("a b c"), Item { ..saying("stop", 1), not_before: at(0.5s) }])
  var heard = List<Text>(), now = at(0s)
  loop {
    update = line.advance(now)
    if update.start is some(start) {
      heard.push(start.segments.map(segment => segment.text).join(" "))
    }

    now = (update.wake_at else break) + lateness
  }

  expect heard == ["a b c", "stop", "b c"]
}

test "a tolerance that covers several boundaries resumes from the last of them" {
  var line = Announcer(5s)
  _ = line.submit(saying("a b c d"))
  expect line.step(0s) == "start 0: a b c d"
  _ = line.submit(saying("stop", 1))
  expect line.step(2.5s) == "stop 0 interrupted(1); start 1: stop"
  expect line.step(3.5s) == "stop 1 finished; resume 0: c d"
}

test "nothing is interrupted for an item that can't start" {
  var line = announcer_with([saying("a b c")])
  expect line.step(0s) == "start 0: a b c"
  _ = line.submit(Item { ..saying("too late", 1), finish_by: at(2.5s) })
  _ = line.submit(Item { ..saying("too early", 1), not_before: at(1.5s) })
  expect line.step(1s) == "drop 1 stale"
  expect line.step(2s) == "stop 0 interrupted(2); start 2: too early"
}

test "an interrupted item comes back ahead of its equals" {
  var line = announcer_with([Item { ..saying("a"), not_before: at(1s) }, saying("b b")])
  expect line.step(0s) == "start 1: b b"
  _ = line.submit(saying("stop", 1))
  expect line.step(1s) == "stop 1 interrupted(2); start 2: stop"
  expect line.step(2s) == "stop 2 finished; resume 1: b"
}

// Starts the item, which is 0, and has item 1 interrupt it from 1 s to 4 s.
fn interrupted(item: Item) -> Announcer {
  var line = announcer_with([item, Item { ..saying("mind the gap", 1), not_before: at(1s) }])
  expect line.advance(at(0s)).start?.id == Id(0)
  expect line.step(1s) == "stop 0 interrupted(1); start 1: mind the gap"
  line
}

test "an item resumes from its boundary, as often as it's interrupted" {
  var line = interrupted(saying("a b c d"))
  expect line.step(4s) == "stop 1 finished; resume 0: b c d"
  _ = line.submit(saying("stop", 1))
  expect line.step(4s) == ""
  expect line.step(6s) == "stop 0 interrupted(2); start 2: stop"
  expect line.advance(at(7s)).start?.first_segment == 3
  expect line.step(8s) == "stop 0 finished"
}

test "a long item that's interrupted at every boundary has each segment heard once" {
  story = List.filled_by(100, index => "word{index}")
  var line = announcer_with([saying(story.join(" "))]), heard = List<Text>()
  for round in 0..100 {
    start = line.advance(at(round * 2s)).start else panic("the story should carry on")
    heard.push(start.segments[0].text)
    beep = line.submit(saying("beep", 1))
    expect line.advance(at(round * 2s + 1s)).start?.id == beep
  }

  expect heard == story
  expect line.wake_after(200s) is none
}

test "an item resumes if the rest fits, shortens if it doesn't, and otherwise goes stale" {
  (finish_by, expected) =
    each((7s, "resume 0: b c d"), (7s - 1us, "restart 0: x y"), (6s - 1us, "drop 0 stale"))

  var line =
    interrupted(Item { wordings: [words("a b c d"), words("x y")], finish_by: at(finish_by) })
  expect line.step(4s) == "stop 1 finished; {expected}"
}

test "an item that asks to restart uses the longest wording that fits by then" {
  (finish_by, expected) = each((8s, "a b c d"), (7s, "x y"))
  wordings: List<Wording> = [words("a b c d"), words("x y")]
  var line = interrupted(Item { wordings, finish_by: at(finish_by), when_interrupted: :restart })
  expect line.step(4s) == "stop 1 finished; restart 0: {expected}"
}

test "an item that asks to be dropped isn't heard again" {
  var line = announcer_with([Item { ..saying("a b"), when_interrupted: :drop }])
  expect line.step(0s) == "start 0: a b"
  _ = line.submit(saying("stop", 1))
  expect line.step(1s) == "stop 0 interrupted(1); drop 0 interrupted(1); start 1: stop"
  expect line.step(2s) == "stop 1 finished"
}

test "nested interruptions unwind in order" {
  var line = interrupted(saying("a b"))
  _ = line.submit(saying("fire", 2))
  expect line.step(2s) == "stop 1 interrupted(2); start 2: fire"
  expect line.step(3s) == "stop 2 finished; resume 1: the gap"
  expect line.step(5s) == "stop 1 finished; resume 0: b"
}

fn about(subject: Str, text: Str, urgency: Int = 0) -> Item {
  Item { ..saying(text, urgency), subject }
}

test "a newer item on a subject takes the queued one's place" {
  var line = announcer_with([about("eta", "5pm"), about("speed", "50"), about("eta", "6pm")])
  expect line.step(0s) == "drop 0 replaced(2); start 2: 6pm"
  expect line.step(1s) == "stop 2 finished; start 1: 50"
}

test "a newer item replaces even a more urgent one, and even if it can't play itself" {
  hopeless = Item { ..about("platform", "four"), finish_by: at(0s) }
  var line = announcer_with([about("platform", "three", 9), hopeless])
  expect line.step(0s) == "drop 0 replaced(1); drop 1 stale"
}

test "subjects are compared exactly, and empty text is one too" {
  var line = announcer_with(["eta", "ETA", "eta ", "", ""].map(subject => about(subject, "a")))
  expect line.step(0s) == "drop 3 replaced(4); start 0: a"
}

test "an item that's playing is left to finish" {
  var line = announcer_with([about("eta", "at 5pm")])
  expect line.step(0s) == "start 0: at 5pm"
  _ = line.submit(about("eta", "6pm"))
  expect line.step(1s) == ""
  expect line.step(2s) == "stop 0 finished; start 1: 6pm"
}

test "an item that was replaced as it played doesn't come back" {
  var line = announcer_with([about("turn", "left in 200m")])
  expect line.step(0s) == "start 0: left in 200m"
  _ = line.submit(about("turn", "left", 1))
  expect line.step(1s) == "stop 0 interrupted(1); drop 0 replaced(1); start 1: left"
  expect line.step(2s) == "stop 1 finished"
}

test "an item that's waiting to resume is replaced, and the new one starts at its beginning" {
  var line = interrupted(about("eta", "at 5pm"))
  _ = line.submit(about("eta", "at 6pm"))
  expect line.step(4s) == "stop 1 finished; drop 0 replaced(2); start 2: at 6pm"
}

fn Announcer.wake_after(edit self, offset: Duration) -> Duration? {
  @advance(at(offset)).wake_at.map(time => time - at(0s))
}

test "the caller is woken for a window, an end, and then no more" {
  var line = announcer_with([Item { ..saying("a b"), not_before: at(5s) }])
  expect line.wake_after(0s) == 5s
  expect line.wake_after(5s) == 7s
  expect line.wake_after(7s) is none
}

test "the caller isn't woken during a long wait or a long item" {
  hum = Item { wordings: [Wording.single("hum", 24h)], not_before: at(8760h) }
  var line = announcer_with([hum])
  expect line.wake_after(0s) == 8760h
  expect line.wake_after(8760h) == 8784h
}

test "the caller is only woken for a boundary if something could interrupt there" {
  var line = announcer_with([saying("a b c"), saying("d")])
  expect line.wake_after(0s) == 3s
  _ = line.submit(saying("stop", 1))
  expect line.wake_after(0.5s) == 1s
  expect line.wake_after(1.5s) == 2s
  expect line.wake_after(2.5s) == 3s
}

test "the caller is woken when an item goes stale, counting only what's left of it" {
  var line = interrupted(Item { ..saying("a b c"), finish_by: at(5s) })
  expect line.wake_after(1s) == 3s + 1us
  expect line.step(3s) == ""
  expect line.step(3s + 1us) == "drop 0 stale"
}

test "the ends of time are handled exactly" {
  (first, last) = (MonotonicTime.distant_past(), MonotonicTime.distant_future())
  forever = Item { wordings: [Wording.single("hum", last - first)] }
  var line = announcer_with([forever, forever])
  expect line.advance(first).wake_at == first + 1us
  expect line.advance(first + 1us).dropped == [Drop { id: Id(1), reason: :stale }]
  end = line.advance(last)
  expect end.stop == Stop { id: Id(0), reason: :finished } and end.wake_at is none
}

test "a withdrawn item is dropped once" {
  var line = announcer_with([saying("a"), saying("b")])
  line.withdraw(Id(0))
  line.withdraw(Id(0))
  expect line.step(0s) == "drop 0 withdrawn; start 1: b"
  line.withdraw(each(Id(0), Id(7)))
  expect line.step(1s) == "stop 1 finished"
}

test "an item that's withdrawn as it plays carries on, but doesn't come back" {
  var line = announcer_with([saying("a b c")])
  expect line.step(0s) == "start 0: a b c"
  line.withdraw(Id(0))
  expect line.step(1s) == ""
  _ = line.submit(saying("stop", 1))
  expect line.step(2s) == "stop 0 interrupted(1); drop 0 withdrawn; start 1: stop"
}

test "an item that's both replaced and withdrawn as it plays is dropped for the later reason" {
  var line = announcer_with([about("eta", "at 5pm")])
  expect line.step(0s) == "start 0: at 5pm"
  line.withdraw(Id(0))
  _ = line.submit(about("eta", "6pm", 1))
  (is_withdrawn_again, reason) = each((false, "replaced(1)"), (true, "withdrawn"))
  if is_withdrawn_again { line.withdraw(Id(0)) }
  expect line.step(1s) == "stop 0 interrupted(1); drop 0 {reason}; start 1: 6pm"
}
