// Which reservations stand, and what's in their way, as the claims put it. None of this is
// compiled. timetable.stet and reservations.stet are proved to give the same answers.

import ./entry { Entry }
import ./rules
import ./update { Id }

// All the entries whose reservations stand at one moment, in the order of the queue.
internal spec data ReservingEntries {
  entries: List<Entry>,
  now: MonotonicTime,
  tolerance: Duration,
}

internal spec fn reserving_entries(
  waiting: [Entry],
  now: MonotonicTime,
  tolerance: Duration,
) -> ReservingEntries {
  opaque

  claim result.now == now and result.tolerance == tolerance
  claim every entry in result.entries { waiting.has(entry) and stands(entry, now) }
  claim every entry in waiting { result.entries.has(entry) or not stands(entry, now) }

  ReservingEntries { entries: waiting.filter(entry => stands(entry, now)), now, tolerance }
}

internal spec fn stands(entry: Entry, now: MonotonicTime) -> Bool {
  rules.has_reservation(entry.item, entry.interrupted_at(), now)
}

// Whether this is the earliest window to open, of the others that an entry leaves room for.
internal spec fn is_next_opening(time: MonotonicTime?, entry: Entry, others: [Entry]) -> Bool {
  (time is none or any other in others {
    is_followed_by(entry, other) and other.item.not_before == time
  })
    and every other in others {
      if is_followed_by(entry, other) { time is some(opens) and opens <= other.item.not_before }
    }
}

spec fn is_followed_by(entry: Entry, other: Entry) -> Bool {
  other.id != entry.id and rules.leaves_room_for(entry.item, other.item)
}

internal spec fn next_opening_among(others: [Entry], entry: Entry) -> MonotonicTime? {
  opaque

  claim is_next_opening(result, entry, others)

  last = others.last() else return none
  earliest = next_opening_among(others[..others.size - 1], entry)
  if not is_followed_by(entry, last) { return earliest }
  min(last.item.not_before, earliest else last.item.not_before)
}

// Returns the time after which a less urgent stretch is in an entry's way.
internal spec fn ReservingEntries.clear_by(self, entry: Entry) -> Int {
  opaque

  claim result >= rules.micros(entry.item.not_before)

  if entry.item.not_before <= @now { return rules.micros(entry.item.not_before) }
  rules.clear_by(entry.item, next_opening_among(@entries, entry), @tolerance)
}

internal spec fn ReservingEntries.is_in_way_of(self, entry: Entry, urgency: Int, end: Int) -> Bool {
  entry.item.urgency > urgency and end > @clear_by(entry)
}

internal spec fn ReservingEntries.is_in_the_way(self, urgency: Int, end: Int) -> Bool {
  opaque

  any entry in @entries { @is_in_way_of(entry, urgency, end) }
}

// Whether a stretch is in the way of this item, and of none that's more urgent.
internal spec fn ReservingEntries.is_most_urgent_blocked(
  self,
  id: Id,
  urgency: Int,
  end: Int,
) -> Bool {
  opaque

  any entry in @entries {
    entry.id == id
      and @is_in_way_of(entry, urgency, end)
      and not @is_in_the_way(entry.item.urgency, end)
  }
}

// Whether both have the same reservations above this urgency, with the same clear-by times.
internal spec fn ReservingEntries.agrees_above(self, other: ReservingEntries, lowest: Int) -> Bool {
  opaque

  (every entry in @entries {
    entry.item.urgency <= lowest
      or (other.entries.has(entry) and @clear_by(entry) == other.clear_by(entry))
  }) and every entry in other.entries { entry.item.urgency <= lowest or @entries.has(entry) }
}

internal spec fn ReservingEntries.holds(self, entry: Entry, now: MonotonicTime) -> Bool {
  @is_in_the_way(
    entry.item.urgency,
    rules.first_stretch_end(entry.item, entry.interrupted_at(), now),
  )
}

// Clear-by times only change as an equally urgent reservation comes or goes, or a window opens.
internal proof fn same_clear_by_times(a: ReservingEntries, b: ReservingEntries, lowest: Int) {
  require a.tolerance == b.tolerance
  require every entry in a.entries {
    if entry.item.urgency > lowest {
      b.entries.has(entry) and (entry.item.not_before <= a.now) == (entry.item.not_before <= b.now)
    }
  }

  require every entry in b.entries { entry.item.urgency <= lowest or a.entries.has(entry) }
  claim a.agrees_above(b, lowest)
}

// Only the more urgent reservations matter to a stretch.
internal proof fn same_in_the_way(
  a: ReservingEntries,
  b: ReservingEntries,
  lowest: Int,
  urgency: Int,
  end: Int,
) {
  about a.agrees_above(b, lowest), a.is_in_the_way(urgency, end)
  claim if a.agrees_above(b, lowest) and urgency >= lowest {
    a.is_in_the_way(urgency, end) == b.is_in_the_way(urgency, end)
  }
}

// An item that's stale reserves nothing.
internal proof fn same_without_stale(waiting: [Entry], now: MonotonicTime, tolerance: Duration) {
  claim reserving_entries(waiting.filter(entry => not entry.is_stale(now)), now, tolerance)
    == reserving_entries(waiting, now, tolerance)

  // The search only sometimes finds this induction by itself.
  if waiting.last() is some(last) {
    same_without_stale(waiting[..waiting.size - 1], now, tolerance)
    prove not (last.is_stale(now) and stands(last, now))
  }
}
