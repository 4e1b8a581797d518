// A caller who's always on time, and some items for it to submit.

import announcer { Announcer, Id, Item, Segment, Start, Update, Wording }
import ../helpers { at }

pub fn lasting(lengths: [Duration]) -> Wording {
  Wording(lengths.map(length => Segment { text: "", length }))
}

pub fn talk(lengths: [Duration], urgency: Int = 0) -> Item {
  Item { wordings: [lasting(lengths)], urgency }
}

pub fn bulletin() -> Item { talk([4s, 4s, 6s, 2s]) }

// Writes an update as in "stop 1 finished; drop 2 stale; resume 0 from segment 2: the gap".
// Items are named by their ids.
pub fn described(update: Update) -> Text {
  var parts = List<Text>()
  if update.stop is some(stop) { parts.push("stop {stop.id} {stop.reason}") }
  for drop in update.dropped { parts.push("drop {drop.id} {drop.reason}") }
  if update.start is some(start) { parts.push(described_start(start)) }
  parts.join("; ")
}

// Wordings and segments count from 0, which is left unsaid.
fn described_start(start: Start) -> Text {
  var text = match start.kind {
    :first => "start {start.id}"
    :resumed => "resume {start.id}"
    :restarted => "restart {start.id}"
  }

  if start.wording > 0 { text.add(" in wording {start.wording}") }
  if start.first_segment > 0 { text.add(" from segment {start.first_segment}") }
  spoken = start.segments.map(segment => segment.text).join(" ")
  if spoken.is_blank() { text } else { "{text}: {spoken}" }
}

// It has a line in its log for each time that it advanced, even if there was nothing to do.
pub data Caller {
  line: Announcer = Announcer(),
  now: Duration = 0s,
  log: List<Text> = [],
  updates: List<(Duration, Update)> = [],
}

pub fn Caller.new(items: [Item]) -> Caller {
  var caller = Caller {}
  for item in items { _ = caller.line.submit(item) }
  caller
}

// Advances now, and at each wake time before this one.
pub fn Caller.run_until(edit self, end: Duration) {
  while @now < end {
    update = @line.advance(at(@now))
    @log.push("{@now.float_seconds()}: {described(update)}".trim_end())
    @updates.push((@now, update))
    @now = min(end, (update.wake_at else at(end)) - at(0s))
  }
}

pub fn Caller.submit_at(edit self, time: Duration, item: Item) {
  @run_until(time)
  _ = @line.submit(item)
}

pub fn Caller.repeat_at(edit self, time: Duration, finish_by: Duration? = none) -> Id? {
  @run_until(time)
  @line.repeat_last(finish_by.map(offset => at(offset)))
}

pub fn Caller.finish(take self) -> List<Text> {
  @run_until(24h)
  @log
}
