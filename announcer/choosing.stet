// Which waiting item goes next.

part of announcer

// Returns the index of the first of the most urgent entries that could start now, and aren't held.
fn next_in_line(waiting: [Entry], reservations: ReservationIndex, now: MonotonicTime) -> Int? {
  claim if result is some(index) {
    0 <= index < waiting.size and first_choice(waiting, reservations.all, now) == waiting[index]
  } else {
    first_choice(waiting, reservations.all, now) is none
  }

  var best: Int? = none
  for index, entry in waiting {
    // `best` is the choice among the entries that have been passed.
    invariant if best is some(other) {
      0 <= other < index and first_choice(waiting[..index], reservations.all, now) == waiting[other]
    } else {
      first_choice(waiting[..index], reservations.all, now) is none
    }

    if best is some(other) and waiting[other].item.urgency >= entry.item.urgency { continue }
    if entry.can_start(now) and not reservations.holds(entry, now) { best = index }
  }

  best
}

// The entry that would start if the line were free.
spec fn Announcer.next_up(self) -> Entry? { first_choice(@waiting, @reserving_at(@now), @now) }

// The first of the most urgent entries that could start, and aren't held.
spec fn first_choice(waiting: [Entry], reserving: ReservingEntries, now: MonotonicTime) -> Entry? {
  opaque

  claim if result is some(chosen) {
    waiting.has(chosen) and is_free_to_start(chosen, reserving, now)
  }

  claim every entry in waiting {
    if is_free_to_start(entry, reserving, now) {
      result is some(chosen) and entry.item.urgency <= chosen.item.urgency
    }
  }

  last = waiting.last() else return none
  best = first_choice(waiting[..waiting.size - 1], reserving, now)
  is_beaten = best is some(other) and other.item.urgency >= last.item.urgency
  if is_beaten or not is_free_to_start(last, reserving, now) { best } else { last }
}

spec fn is_free_to_start(entry: Entry, reserving: ReservingEntries, now: MonotonicTime) -> Bool {
  rules.is_ready(entry.item, entry.interrupted_at(), now) and not reserving.holds(entry, now)
}

// An entry that's put first in the queue doesn't get ahead of one that's more urgent, or hold it.
proof fn choice_after_insert(
  first: Entry,
  waiting: [Entry],
  before: ReservingEntries,
  after: ReservingEntries,
  now: MonotonicTime,
) {
  require before.agrees_above(after, first.item.urgency)
  claim if first_choice(waiting, before, now) is some(chosen)
      and chosen.item.urgency > first.item.urgency {
    first_choice([first] + waiting, after, now) == chosen
  }

  if waiting.size > 0 {
    choice_after_insert(first, waiting[..waiting.size - 1], before, after, now)
  }
}
