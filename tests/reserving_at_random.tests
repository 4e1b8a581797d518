// What reserving is for, tried on random queues. These tests don't go by the rules for stretches.

import announcer { Announcer, Id, Item, Recovery, Segment, Stop, Update, Wording }
import random
import ../helpers { Caller, at, talk, turn }

// Times are multiples of 50 ms, give or take 1 µs, so that exact fits and near misses are common.
fn random_time(edit rng: random.Rng, longest: Duration) -> Duration {
  (1 + rng.below(longest.ms() / 50)) * 50ms + [0us, 0us, 1us, -1us][rng.below(4)]
}

// Makes an item whose window opens in the first minute.
fn random_talk(edit rng: random.Rng, longest_segment: Duration, urgency: Int) -> Item {
  var wordings = List<Wording>()
  for _ in 0..1 + rng.below(3) {
    var segments = List<Segment>()
    for _ in 0..1 + rng.below(3) {
      length = random_time(edit rng, longest_segment)
      segments.push(Segment { text: "words", length, can_interrupt_after: rng.below(4) > 0 })
    }

    wordings.push(Wording(segments))
  }

  not_before = at(rng.below(60) * 1s)
  Item {
    wordings,
    urgency,
    not_before,
    finish_by: not_before + random_time(edit rng, longest_segment * 8),
    when_interrupted: Recovery.all[rng.below(3)],
  }
}

// Says how each of the first few items started and ended, but not when.
fn fates(updates: [(Duration, Update)], count: Int) -> List<Text> {
  var fates: List<Text> = List.filled(count, "")
  for (_, update) in updates {
    if update.stop is some(stop) and Int(stop.id) < count {
      fates[Int(stop.id)].add("{stop.reason} ")
    }

    for drop in update.dropped {
      if Int(drop.id) < count { fates[Int(drop.id)].add("{drop.reason} ") }
    }

    if update.start is some(start) and Int(start.id) < count {
      fates[Int(start.id)].add("{start.kind} in wording {start.wording} ")
    }
  }

  fates
}

// Lists when each stretch that was heard began, and whose it was.
fn stretches(updates: [(Duration, Update)]) -> List<(Duration, Id)> {
  var heard = List<(Duration, Id)>()
  for (now, update) in updates {
    if update.stop is not none { heard.retain(((began, _)) => began < now) }
    start = update.start else continue

    var time = now, is_new_stretch = true
    for segment in start.segments {
      if is_new_stretch { heard.push((time, start.id)) }
      time += segment.length
      is_new_stretch = segment.can_interrupt_after
    }
  }

  heard
}

fn has_ended(update: Update, id: Id) -> Bool {
  update.stop == Stop { id, reason: :finished } or update.dropped.any(drop => drop.id == id)
}

test "a turn that's queued 20 s ahead is heard in full, whatever the news and the timer" (
  seed: u32,
) {
  var rng = random.new(seed), line = Announcer(), now = at(0s)
  for _ in 0..20 {
    for _ in 0..rng.below(4) {
      sentences = List.filled_by(1 + rng.below(5), _ => (1 + rng.below(15_000)) * 1ms)
      _ = line.submit(Item {
        ..talk(sentences, rng.below(2)),
        when_interrupted: Recovery.all[rng.below(3)],
      })
    }

    opens = now + 20s - at(0s)
    id = line.submit(turn(opens, opens + 5s))
    loop {
      update = line.advance(now)
      expect update.dropped.all(drop => drop.id != id)
      if update.start is some(start) and start.id == id { expect start.wording == 0 }
      if update.stop?.id == id { break }
      now = (update.wake_at else panic("the turn is still to come")) + rng.below(51) * 1ms
    }
  }
}

test "equally urgent turns are heard just as fully among less urgent items as alone" (seed: u32) {
  var rng = random.new(seed), turns = List<Item>()
  for _ in 0..1 + rng.below(8) {
    turns.push(Item { ..random_talk(edit rng, 2s, 2), reserves: true })
  }

  var alone = Caller(turns), crowded = Caller(turns)
  for _ in 0..12 {
    var news = random_talk(edit rng, 8s, rng.below(2))
    news.reserves = rng.below(4) == 0
    if rng.below(2) == 0 { news.not_before = MonotonicTime.distant_past() }
    crowded.submit_at(crowded.now + rng.below(5) * 1s, news)
  }

  alone.run_until(24h)
  crowded.run_until(24h)
  expect fates(crowded.updates, turns.size) == fates(alone.updates, turns.size)
}

test "from when a reserving item is due until it's over, nothing less urgent is begun" (seed: u32) {
  var rng = random.new(seed), items = List<Item>()
  for _ in 0..16 {
    item = random_talk(edit rng, [2s, 8s][rng.below(2)], rng.below(4))
    items.push(Item { ..item, reserves: rng.below(2) == 0 })
  }

  var caller = Caller(items)
  caller.run_until(24h)
  heard = stretches(caller.updates)
  for id, item in items {
    if not item.reserves { continue }
    (over_at, _) = caller.updates.first_where(((_, update)) => has_ended(update, Id(id)))
      else panic("every item ends")

    for (began, other) in heard {
      if item.not_before <= at(began) < at(over_at) {
        expect items[Int(other)].urgency >= item.urgency
      }
    }
  }
}
