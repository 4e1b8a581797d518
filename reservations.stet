// The reservations that stand at one moment, and which of them a stretch would be in the way of.

import ./entry { Entry, Playing, boundaries_end_stretches }
import ./rules
import ./update { Id }

data Reservation { id: Id, urgency: Int, clear_by: MonotonicTime }

// Every waiting item may have to be checked against these, so they're arranged for a binary search.
internal type ReservationIndex {
  // These are in order of urgency, and then of the queue. One is left out unless it needs the line
  // sooner than all those before it, since whatever is in its way is in the way of one of them too.
  ranked: List<Reservation>,

  pub readonly all: ProofOnly<ReservingEntries>,
}
  claim is_ranked(@ranked) and is_drawn_from(@ranked, @all) and covers(@ranked, @all)

internal fn ReservationIndex.new(
  waiting: [Entry],
  now: MonotonicTime,
  tolerance: Duration,
) -> ReservationIndex {
  proved require tolerance >= 0s
  claim result.all == reserving_entries(waiting, now, tolerance)

  // These are borrowed, since `filter` would copy every wording.
  var standing = List<read Entry>()
  for index, entry in waiting {
    invariant every passed in waiting[..index] { standing.has(passed) or not stands(passed, now) }

    if entry.has_reservation(now) { standing.push(entry) }
  }

  standing.sort_with((a, b) => a.item.urgency > b.item.urgency)
  var timetable = copy standing
  timetable.sort_with(is_listed_before)

  spec all = reserving_entries(waiting, now, tolerance)
  prove lists_all(standing, all) and lists_all(timetable, all)

  var ranked = List<Reservation>()
  for index, entry in standing {
    invariant is_ranked(ranked) and is_drawn_from(ranked, all)
    invariant every kept in ranked, later in standing[index..] {
      kept.urgency >= later.item.urgency
    }

    invariant every passed in standing[..index] {
      any kept in ranked {
        kept.urgency >= passed.item.urgency and rules.micros(kept.clear_by) <= all.clear_by(passed)
      }
    }

    // A clear-by time is never before the window opens, so most needn't be worked out.
    if ranked.last() is some(last) and last.clear_by <= entry.item.not_before { continue }

    // Once the window is open, the line is already needed, so every stretch ends too late.
    clear_by = if entry.item.has_opened(now) {
      entry.item.not_before
    } else {
      prove rules.has_time(entry.item, entry.interrupted_at(), now)
      next_opens = next_opening(timetable, entry)
      prove next_opens == next_opening_among(all.entries, entry)
      entry.item.clear_by(next_opens, tolerance)
    }

    prove all.entries.has(entry) and rules.micros(clear_by) == all.clear_by(entry)
    if ranked.last() is some(last) and last.clear_by <= clear_by { continue }
    ranked.push(Reservation { id: entry.id, urgency: entry.item.urgency, clear_by })
  }

  ReservationIndex { ranked, all: proof_only(all) }
}

// A timetable is in order of urgency, and then of when the windows open.
fn is_listed_before(a: Entry, b: Entry) -> Bool {
  a.item.urgency > b.item.urgency
    or (a.item.urgency == b.item.urgency and a.item.not_before < b.item.not_before)
}

// Returns the earliest that an equally urgent entry's window opens, at or after this one's.
fn next_opening(timetable: [read Entry], entry: Entry) -> MonotonicTime? {
  proved require timetable.sorted(is_listed_before)
  claim is_next_opening(result, entry, timetable)

  rest = timetable[timetable.partition_point(other => is_listed_before(other, entry))..]
  next = try rest.first_where(other => other.id != entry.id)
  if next.item.urgency == entry.item.urgency { next.item.not_before } else { none }
}

// Returns the item that a stretch of this urgency is in the way of, if it ends at this time. Of
// several, it's the most urgent, and of equals the first in the queue.
internal fn ReservationIndex.first_blocked(self, urgency: Int, end: MonotonicTime) -> Id? {
  claim (result is not none) == @all.is_in_the_way(urgency, rules.micros(end))
  claim if result is some(id) { @all.is_most_urgent_blocked(id, urgency, rules.micros(end)) }

  first = try @ranked.get(@ranked.partition_point(reservation => end <= reservation.clear_by))
  if first.urgency > urgency { first.id } else { none }
}

// Whether an entry could start now, but for its first stretch being in the way.
internal fn ReservationIndex.holds(self, entry: Entry, now: MonotonicTime) -> Bool {
  claim result
    == (rules.is_ready(entry.item, entry.interrupted_at(), now) and @all.holds(entry, now))

  not @ranked.is_empty()
    and entry.can_start(now)
    and @first_blocked(entry.item.urgency, entry.first_stretch_end(now)) is not none
}

// Returns the last boundary that the playing item can reach without being in the way, if it can't
// reach its end. That's where it has to stop, unless the boundary has already gone by.
internal fn ReservationIndex.last_chance(self, playing: Playing) -> MonotonicTime? {
  claim if result is some(time) {
    playing.playback().has_event_at(time)
      and @all.is_in_the_way(playing.entry.item.urgency, rules.micros(playing.ends_at))
  }

  // No other boundary needs a stop, unless it takes a stretch that's in the way to reach it.
  claim every segment: Int, now: MonotonicTime, tolerance: Duration {
    spec urgency = playing.entry.item.urgency
    if playing.playback().is_at_boundary(segment, now, tolerance)
        and @all.is_in_the_way(urgency, playing.playback().stretch_end(segment)) {
      (result is some(time)
          and time <= now
          and playing.playback().is_at_boundary(segment, time, 0s))
        or @all.is_in_the_way(urgency, rules.micros(now))
    }
  }

  proof boundaries_end_stretches(playing)

  urgency = playing.entry.item.urgency
  if @first_blocked(urgency, playing.ends_at) is none { return none }
  playing.boundaries.last_where(boundary => @first_blocked(urgency, boundary.at) is none)?.at
}

// The claims are written in terms of these definitions, which are never compiled.

// All the entries whose reservations stand at one moment, in the order of the queue.
internal spec data ReservingEntries {
  entries: List<Entry>,
  now: MonotonicTime,
  tolerance: Duration,
}

internal spec fn reserving_entries(
  waiting: [Entry],
  now: MonotonicTime,
  tolerance: Duration,
) -> ReservingEntries {
  opaque

  claim result.now == now and result.tolerance == tolerance
  claim every entry in result.entries { waiting.has(entry) and stands(entry, now) }
  claim every entry in waiting { result.entries.has(entry) or not stands(entry, now) }

  ReservingEntries { entries: waiting.filter(entry => stands(entry, now)), now, tolerance }
}

spec fn stands(entry: Entry, now: MonotonicTime) -> Bool {
  rules.has_reservation(entry.item, entry.interrupted_at(), now)
}

// Whether this is the earliest window to open, of the others that an entry leaves room for.
spec fn is_next_opening(time: MonotonicTime?, entry: Entry, others: [Entry]) -> Bool {
  (time is none or any other in others {
    is_followed_by(entry, other) and other.item.not_before == time
  })
    and every other in others {
      if is_followed_by(entry, other) { time is some(opens) and opens <= other.item.not_before }
    }
}

spec fn is_followed_by(entry: Entry, other: Entry) -> Bool {
  other.id != entry.id and rules.leaves_room_for(entry.item, other.item)
}

spec fn next_opening_among(others: [Entry], entry: Entry) -> MonotonicTime? {
  opaque

  claim is_next_opening(result, entry, others)

  last = others.last() else return none
  earliest = next_opening_among(others[..others.size - 1], entry)
  if not is_followed_by(entry, last) { return earliest }
  min(last.item.not_before, earliest else last.item.not_before)
}

// Returns the time after which a less urgent stretch is in an entry's way.
internal spec fn ReservingEntries.clear_by(self, entry: Entry) -> Int {
  opaque

  claim result >= rules.micros(entry.item.not_before)

  if entry.item.not_before <= @now { return rules.micros(entry.item.not_before) }
  rules.clear_by(entry.item, next_opening_among(@entries, entry), @tolerance)
}

internal spec fn ReservingEntries.is_in_way_of(self, entry: Entry, urgency: Int, end: Int) -> Bool {
  entry.item.urgency > urgency and end > @clear_by(entry)
}

internal spec fn ReservingEntries.is_in_the_way(self, urgency: Int, end: Int) -> Bool {
  opaque

  any entry in @entries { @is_in_way_of(entry, urgency, end) }
}

// Whether a stretch is in the way of this item, and of none that's more urgent.
internal spec fn ReservingEntries.is_most_urgent_blocked(
  self,
  id: Id,
  urgency: Int,
  end: Int,
) -> Bool {
  opaque

  any entry in @entries {
    entry.id == id
      and @is_in_way_of(entry, urgency, end)
      and not @is_in_the_way(entry.item.urgency, end)
  }
}

// Whether both have the same reservations above this urgency, with the same clear-by times.
internal spec fn ReservingEntries.agrees_above(self, other: ReservingEntries, lowest: Int) -> Bool {
  opaque

  (every entry in @entries {
    entry.item.urgency <= lowest
      or (other.entries.has(entry) and @clear_by(entry) == other.clear_by(entry))
  }) and every entry in other.entries { entry.item.urgency <= lowest or @entries.has(entry) }
}

internal spec fn ReservingEntries.holds(self, entry: Entry, now: MonotonicTime) -> Bool {
  @is_in_the_way(
    entry.item.urgency,
    rules.first_stretch_end(entry.item, entry.interrupted_at(), now),
  )
}

// Clear-by times only change as an equally urgent reservation comes or goes, or a window opens.
internal proof fn same_clear_by_times(a: ReservingEntries, b: ReservingEntries, lowest: Int) {
  require a.tolerance == b.tolerance
  require every entry in a.entries {
    if entry.item.urgency > lowest {
      b.entries.has(entry) and (entry.item.not_before <= a.now) == (entry.item.not_before <= b.now)
    }
  }

  require every entry in b.entries { entry.item.urgency <= lowest or a.entries.has(entry) }
  claim a.agrees_above(b, lowest)
}

// Only the more urgent reservations matter to a stretch.
internal proof fn same_in_the_way(
  a: ReservingEntries,
  b: ReservingEntries,
  lowest: Int,
  urgency: Int,
  end: Int,
) {
  about a.agrees_above(b, lowest), a.is_in_the_way(urgency, end)
  claim if a.agrees_above(b, lowest) and urgency >= lowest {
    a.is_in_the_way(urgency, end) == b.is_in_the_way(urgency, end)
  }
}

// An item that's stale reserves nothing.
internal proof fn same_without_stale(waiting: [Entry], now: MonotonicTime, tolerance: Duration) {
  claim reserving_entries(waiting.filter(entry => not entry.is_stale(now)), now, tolerance)
    == reserving_entries(waiting, now, tolerance)

  // The search only sometimes finds this induction by itself.
  if waiting.last() is some(last) {
    same_without_stale(waiting[..waiting.size - 1], now, tolerance)
    prove not (last.is_stale(now) and stands(last, now))
  }
}

spec fn lists_all(entries: [Entry], all: ReservingEntries) -> Bool {
  (every entry in entries { all.entries.has(entry) })
    and every entry in all.entries { entries.has(entry) }
}

spec fn is_ranked(ranked: [Reservation]) -> Bool {
  opaque

  every later in 0..ranked.size, earlier in 0..later {
    ranked[earlier].urgency >= ranked[later].urgency
      and ranked[earlier].clear_by > ranked[later].clear_by
  }
}

// Whether each of these reservations is one that stands.
spec fn is_drawn_from(reservations: [Reservation], all: ReservingEntries) -> Bool {
  opaque

  every reservation in reservations {
    any entry in all.entries {
      entry.id == reservation.id
        and entry.item.urgency == reservation.urgency
        and all.clear_by(entry) == rules.micros(reservation.clear_by)
    }
  }
}

// Whether each one that stands is matched by one of these, in both urgency and clear-by time.
spec fn covers(reservations: [Reservation], all: ReservingEntries) -> Bool {
  opaque

  every entry in all.entries {
    any reservation in reservations {
      reservation.urgency >= entry.item.urgency
        and rules.micros(reservation.clear_by) <= all.clear_by(entry)
    }
  }
}
