// With 10,000 items queued and half of them reserving, an update has to take under 10 ms. That
// covers items of up to 10 wordings and 200 segments in all, and updates that drop up to 500.

import announcer { Announcer, Item, Segment, Wording }
import random

const half = 5000

table Held     | percent: Int {
  none_of_them | 0
  half_of_them | 50
  all_of_them  | 100
}

// Makes a wording that's one stretch of 100 tied segments.
fn tied(length: Duration) -> Wording {
  Wording(List.filled(100, Segment {
    text: "word",
    length: length / 100,
    can_interrupt_after: false,
  }))
}

// The more urgent a reservation is, the later it needs the line, so none can stand in for another.
// The other items' urgencies are mixed in among theirs, and the more urgent ones are held.
fn crowd(held: Held, began: MonotonicTime) -> List<Item> {
  var items = List<Item>()
  for rank in 0..half {
    not_before = began + 1h + rank * 1s
    wordings: List<Wording> = [tied(1s), tied(3s)]
    items.push(Item {
      wordings,
      urgency: rank + 1,
      not_before,
      finish_by: not_before + 5s,
      reserves: true,
    })

    length = if (half - rank) * 100 <= held.percent * half { 10h } else { 1s }
    items.push(Item { wordings: [tied(length / 2), tied(length)], urgency: rank })
  }

  var rng = random.new(1)
  rng.shuffle(edit items)
  items
}

fn timed_update(edit line: Announcer, now: MonotonicTime, drops: Int = 0) -> Duration {
  before = Clock.monotonic()
  update = line.advance(now)
  time = Clock.monotonic() - before
  if update.dropped.size != drops { panic("the wrong number of items was dropped") }
  time
}

// The median is used, so that a busy machine doesn't fail the test.
fn is_quick(name: Str, times: [Duration]) -> Bool {
  median = times.sorted()[times.size / 2]
  Console.print("{name}: {median}")
  median < 10ms
}

fn crowded_updates(held: Held) -> List<Duration> {
  began = Clock.monotonic()
  var line = Announcer()

  // Each update finds this at a boundary, until something that isn't held interrupts it.
  music = Wording(List.filled(100, Segment { text: "bar", length: 1s }))
  _ = line.submit(Item { wordings: [music], urgency: -1 })
  _ = line.advance(began)

  for item in crowd(held, began) { _ = line.submit(item) }
  List.filled_by(199, index => timed_update(edit line, began + (index + 1) * 1s))
}

// Each of 5,000 items interrupts the one before, 190 s into its 200. Then they're all held.
fn updates_after_late_interruptions() -> List<Duration> {
  var line = Announcer(), now = Clock.monotonic()
  story = Wording(List.filled(200, Segment { text: "word", length: 1s }))
  for urgency in 0..half {
    _ = line.submit(Item { wordings: [story], urgency })
    _ = line.advance(now)
    now += 190s
  }

  for rank in 0..half {
    not_before = now + 0.5s + rank * 10s
    _ = line.submit(Item {
      wordings: [Wording.single("turn", 3s)],
      urgency: half,
      not_before,
      finish_by: not_before + 3.1s,
      reserves: true,
    })
  }

  update = line.advance(now)
  if line.playing_id() is not none or not update.dropped.is_empty() { panic("all should be held") }
  List.filled_by(51, _ => timed_update(edit line, now))
}

// Makes an item that's as large as the promise covers. Its longest wording only has one permitted
// boundary, so what's before it and the stretch after it are both as long as they can be.
fn largest(cut: Int) -> Item {
  long = Wording(List.filled_by(191, index => Segment {
    text: "word",
    length: 1m,
    can_interrupt_after: index + 1 == cut,
  }))

  Item { wordings: List.filled_by(9, index => Wording.single("word", 1m + index * 1s)) + [long] }
}

// Every item is that large, and held. Half have been interrupted, and half of each kind reserve.
// Returns the times of updates that drop nothing, and of updates that each drop 500 items.
fn updates_at_the_limits(cut: Int) -> (List<Duration>, List<Duration>) {
  began = Clock.monotonic()
  now = began + half * cut * 1m
  item = largest(cut)
  var line = Announcer(), rng = random.new(1)
  for rank in 0..half {
    // At each of the five seconds after `now`, 500 of them go stale.
    finish_by = now + if rank < 2500 { 1m + rank / 500 * 1s } else { 24h }
    _ = line.submit(Item { ..item, urgency: rank, finish_by, reserves: rank % 2 == 0 })
    _ = line.advance(began + rank * cut * 1m)
  }

  for rank in 0..half {
    not_before = now + if rank % 2 == 0 { 10s + rng.below(10_000) * 1ms } else { 0s }
    urgency = if rank % 2 == 0 { half + rng.below(2) } else { half - 1 }
    _ = line.submit(Item { ..item, urgency, not_before, reserves: rank % 2 == 0 })
  }

  _ = line.advance(now)
  quiet = List.filled_by(51, _ => timed_update(edit line, now))
  dropping = List.filled_by(5, round => {
    time = timed_update(edit line, now + (round + 1) * 1s, drops: 500)
    for rank in 0..500 { _ = line.submit(Item { ..item, reserves: rank % 2 == 0 }) }
    time
  })

  if line.playing_id() is not none { panic("all should be held") }
  (quiet, dropping)
}

fn main() -> u8 {
  var results = Held.all.map(held => is_quick("{held.name} held", crowded_updates(held)))
  results.push(is_quick("interrupted late", updates_after_late_interruptions()))
  for cut in [1, 95, 190] {
    (quiet, dropping) = updates_at_the_limits(cut)
    results.push(is_quick("the largest, cut at {cut}", quiet))
    results.push(is_quick("the largest, cut at {cut}, dropping 500", dropping))
  }

  if results.has(false) { 1 } else { 0 }
}
