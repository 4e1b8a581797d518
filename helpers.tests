// What the tests share: items to submit, a caller to submit them, and a way to write an update.

import ./announcer { Announcer, Id, Item, Segment, Start, Update, Wording }

// Returns the time that's this long after the start of a test.
pub fn at(offset: Duration) -> MonotonicTime { MonotonicTime.distant_past() + 1000h + offset }

// Makes a wording with a segment of one second for each word.
pub fn words(text: Str) -> Wording {
  Wording(text.words().map(word => Segment { text: word, length: 1s }))
}

// Makes a wording whose segments have these lengths, and no text.
pub fn lasting(lengths: [Duration]) -> Wording {
  Wording(lengths.map(length => Segment { text: "", length }))
}

// These make an item with one wording, from its words or from its lengths.
pub fn saying(text: Str, urgency: Int = 0) -> Item { Item { wordings: [words(text)], urgency } }

pub fn talk(lengths: [Duration], urgency: Int = 0) -> Item {
  Item { wordings: [lasting(lengths)], urgency }
}

pub fn bulletin() -> Item { talk([4s, 4s, 6s, 2s]) }

// A driving instruction that reserves the line. With this window, its clear-by time is 11.95 s.
pub fn turn(opens: Duration = 10s, closes: Duration = 15s) -> Item {
  Item {
    wordings: [lasting([3s]), lasting([1s])],
    urgency: 2,
    not_before: at(opens),
    finish_by: at(closes),
    subject: "turn",
    reserves: true,
  }
}

pub fn about(subject: Str, item: Item) -> Item { Item { ..item, subject } }

// Writes an update as in "stop 1 finished; drop 2 stale; resume 0 from segment 2: the gap".
// Items are named by their ids.
fn described(update: Update) -> Text {
  var parts = List<Text>()
  if update.stop is some(stop) { parts.push("stop {stop.id} {stop.reason}") }
  for drop in update.dropped { parts.push("drop {drop.id} {drop.reason}") }
  if update.start is some(start) { parts.push(described_start(start)) }
  parts.join("; ")
}

// Wordings and segments count from 0, which is left unsaid.
fn described_start(start: Start) -> Text {
  var text = match start.kind {
    :first => "start {start.id}"
    :resumed => "resume {start.id}"
    :restarted => "restart {start.id}"
  }

  if start.wording > 0 { text.add(" in wording {start.wording}") }
  if start.first_segment > 0 { text.add(" from segment {start.first_segment}") }
  spoken = start.segments.map(segment => segment.text).join(" ")
  if spoken.is_blank() { text } else { "{text}: {spoken}" }
}

// It has a line in its log for each time that it advanced, even if there was nothing to do.
pub data Caller {
  line: Announcer,
  now: Duration = 0s,
  log: List<Text> = [],
  updates: List<(Duration, Update)> = [],
}

pub fn Caller.new(items: [Item], take line: Announcer = Announcer()) -> Caller {
  for item in items { _ = line.submit(item) }
  Caller { line }
}

// Advances once, whether that's early, late or on time.
pub fn Caller.advance(edit self, time: Duration) -> Update {
  update = @line.advance(at(time))
  @now = time
  @log.push("{time.float_seconds()}: {described(update)}".trim_end())
  @updates.push((time, update))
  update
}

pub fn Caller.update_at(edit self, time: Duration) -> Text { described(@advance(time)) }

pub fn Caller.wake_after(edit self, time: Duration) -> Duration? {
  @advance(time).wake_at.map(wake_at => wake_at - at(0s))
}

// With the methods from here on, the caller is always on time. This one advances now, and at each
// wake time before the end.
pub fn Caller.run_until(edit self, end: Duration) {
  while @now < end {
    wake_at = @wake_after(@now) else end
    @now = min(end, wake_at)
  }
}

pub fn Caller.submit_at(edit self, time: Duration, item: Item) {
  @run_until(time)
  _ = @line.submit(item)
}

pub fn Caller.repeat_at(edit self, time: Duration, finish_by: Duration? = none) -> Id? {
  @run_until(time)
  @line.repeat_last(finish_by.map(offset => at(offset)))
}

pub fn Caller.finish(take self) -> List<Text> {
  @run_until(24h)
  @log
}
