// With 10,000 items queued and half of them reserving, an update has to take under 10 ms.

import announcer { Announcer, Item, Segment, Wording }
import random

const half = 5000

table Held     | percent: Int {
  none_of_them | 0
  half_of_them | 50
  all_of_them  | 100
}

// Makes a wording that's one stretch of 100 tied segments.
fn tied(length: Duration) -> Wording {
  Wording(List.filled(100, Segment {
    text: "word",
    length: length / 100,
    can_interrupt_after: false,
  }))
}

// The more urgent a reservation is, the later it needs the line, so none can stand in for another.
// The other items' urgencies are mixed in among theirs, and the more urgent ones are held.
fn crowd(held: Held, began: MonotonicTime) -> List<Item> {
  var items = List<Item>()
  for rank in 0..half {
    not_before = began + 1h + rank * 1s
    wordings: List<Wording> = [tied(1s), tied(3s)]
    items.push(Item {
      wordings,
      urgency: rank + 1,
      not_before,
      finish_by: not_before + 5s,
      reserves: true,
    })

    length = if (half - rank) * 100 <= held.percent * half { 10h } else { 1s }
    items.push(Item { wordings: [tied(length / 2), tied(length)], urgency: rank })
  }

  var rng = random.new(1)
  rng.shuffle(edit items)
  items
}

// Returns the median time for an update, so that a busy machine doesn't fail the test.
fn update_time(held: Held) -> Duration {
  began = Clock.monotonic()
  var line = Announcer(), times = List<Duration>()

  // Each update finds this at a boundary, until something that isn't held interrupts it.
  music = Wording(List.filled(100, Segment { text: "bar", length: 1s }))
  _ = line.submit(Item { wordings: [music], urgency: -1 })
  _ = line.advance(began)

  for item in crowd(held, began) { _ = line.submit(item) }
  for second in 1..200 {
    before = Clock.monotonic()
    _ = line.advance(began + second * 1s)
    times.push(Clock.monotonic() - before)
  }

  times.sorted()[times.size / 2]
}

fn main() -> u8 {
  for held in Held.all {
    time = update_time(held)
    Console.print("{held.name} held: {time}")
    if time >= 10ms { return 1 }
  }

  0
}
