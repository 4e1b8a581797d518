// With 10,000 items queued and half of them reserving, an update has to take under 10 ms.

import announcer { Announcer, Item, Segment, Wording }
import random

const half = 5000

table Held     | percent: Int {
  none_of_them | 0
  half_of_them | 50
  all_of_them  | 100
}

// Makes a wording that's one stretch of 100 tied segments.
fn tied(length: Duration) -> Wording {
  Wording(List.filled(100, Segment {
    text: "word",
    length: length / 100,
    can_interrupt_after: false,
  }))
}

// The more urgent a reservation is, the later it needs the line, so none can stand in for another.
// The other items' urgencies are mixed in among theirs, and the more urgent ones are held.
fn crowd(held: Held, began: MonotonicTime) -> List<Item> {
  var items = List<Item>()
  for rank in 0..half {
    not_before = began + 1h + rank * 1s
    wordings: List<Wording> = [tied(1s), tied(3s)]
    items.push(Item {
      wordings,
      urgency: rank + 1,
      not_before,
      finish_by: not_before + 5s,
      reserves: true,
    })

    length = if (half - rank) * 100 <= held.percent * half { 10h } else { 1s }
    items.push(Item { wordings: [tied(length / 2), tied(length)], urgency: rank })
  }

  var rng = random.new(1)
  rng.shuffle(edit items)
  items
}

fn timed_update(edit line: Announcer, now: MonotonicTime) -> Duration {
  before = Clock.monotonic()
  _ = line.advance(now)
  Clock.monotonic() - before
}

// The median is used, so that a busy machine doesn't fail the test.
fn is_quick(name: Str, times: [Duration]) -> Bool {
  median = times.sorted()[times.size / 2]
  Console.print("{name}: {median}")
  median < 10ms
}

fn crowded_updates(held: Held) -> List<Duration> {
  began = Clock.monotonic()
  var line = Announcer()

  // Each update finds this at a boundary, until something that isn't held interrupts it.
  music = Wording(List.filled(100, Segment { text: "bar", length: 1s }))
  _ = line.submit(Item { wordings: [music], urgency: -1 })
  _ = line.advance(began)

  for item in crowd(held, began) { _ = line.submit(item) }
  List.filled_by(199, index => timed_update(edit line, began + (index + 1) * 1s))
}

// Each of 5,000 items interrupts the one before, 190 s into its 200. Then they're all held.
fn updates_after_late_interruptions() -> List<Duration> {
  var line = Announcer(), now = Clock.monotonic()
  story = Wording(List.filled(200, Segment { text: "word", length: 1s }))
  for urgency in 0..half {
    _ = line.submit(Item { wordings: [story], urgency })
    _ = line.advance(now)
    now += 190s
  }

  for rank in 0..half {
    not_before = now + 0.5s + rank * 10s
    _ = line.submit(Item {
      wordings: [Wording.single("turn", 3s)],
      urgency: half,
      not_before,
      finish_by: not_before + 3.1s,
      reserves: true,
    })
  }

  update = line.advance(now)
  if line.playing_id() is not none or not update.dropped.is_empty() { panic("all should be held") }
  List.filled_by(51, _ => timed_update(edit line, now))
}

fn main() -> u8 {
  var results = Held.all.map(held => is_quick("{held.name} held", crowded_updates(held)))
  results.push(is_quick("interrupted late", updates_after_late_interruptions()))
  if results.has(false) { 1 } else { 0 }
}
