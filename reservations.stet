// The reservations that stand at one moment, and which of them a stretch would be in the way of.

import ./entry { Entry, Playing, boundaries_end_stretches }
import ./rules
import ./update { Id }

data Reservation { id: Id, urgency: Int, clear_by: MonotonicTime }

// Every waiting item may have to be checked against these, so they're arranged for a binary search.
internal type Reservations {
  // These are in order of urgency, and then of the queue. One is left out unless it needs the line
  // sooner than all those before it, since whatever is in its way is in the way of one of them too.
  ranked: List<Reservation>,

  pub readonly all: ProofOnly<Reserved>,
}
  claim is_ranked(@ranked) and is_drawn_from(@ranked, @all) and covers(@ranked, @all)

internal fn Reservations.new(
  waiting: [Entry],
  now: MonotonicTime,
  tolerance: Duration,
) -> Reservations {
  proved require tolerance >= 0s
  claim result.all == reserved_by(waiting, now, tolerance)

  var standing = List<read Entry>()
  for entry in waiting {
    if entry.has_reservation(now) { standing.push(entry) }
  }

  standing.sort_with((a, b) => a.item.urgency > b.item.urgency)
  var timetable = copy standing
  timetable.sort_with(is_listed_before)

  var ranked = List<Reservation>()
  for entry in standing {
    // A clear-by time is never before the window opens, so most needn't be worked out.
    if ranked.last() is some(last) and last.clear_by <= entry.item.not_before { continue }

    // Once the window is open, the line is already needed, so every stretch ends too late.
    clear_by = if entry.item.has_opened(now) {
      entry.item.not_before
    } else {
      entry.item.clear_by(next_opening(timetable, entry), tolerance)
    }

    if ranked.last() is some(last) and last.clear_by <= clear_by { continue }
    ranked.push(Reservation { id: entry.id, urgency: entry.item.urgency, clear_by })
  }

  Reservations { ranked, all: proof_only(reserved_by(waiting, now, tolerance)) }
}

// A timetable is in order of urgency, and then of when the windows open.
fn is_listed_before(a: Entry, b: Entry) -> Bool {
  a.item.urgency > b.item.urgency
    or (a.item.urgency == b.item.urgency and a.item.not_before < b.item.not_before)
}

// Returns the earliest that an equally urgent entry's window opens, at or after this one's.
fn next_opening(timetable: [read Entry], entry: Entry) -> MonotonicTime? {
  rest = timetable[timetable.partition_point(other => is_listed_before(other, entry))..]
  next = try rest.first_where(other => other.id != entry.id)
  if next.item.urgency == entry.item.urgency { next.item.not_before } else { none }
}

// Returns the item that a stretch of this urgency is in the way of, if it ends at this time. Of
// several, it's the most urgent, and of equals the first in the queue.
internal fn Reservations.first_blocked(self, urgency: Int, end: MonotonicTime) -> Id? {
  claim (result is not none) == @all.is_in_the_way(urgency, rules.micros(end))
  claim if result is some(id) { @all.is_most_urgent_blocked(id, urgency, rules.micros(end)) }

  first = try @ranked.get(@ranked.partition_point(reservation => end <= reservation.clear_by))
  if first.urgency > urgency { first.id } else { none }
}

// Whether an entry could start now, but for its first stretch being in the way.
internal fn Reservations.holds(self, entry: Entry, now: MonotonicTime) -> Bool {
  claim result == (rules.is_ready(entry.item, entry.interrupted_at, now) and @all.holds(entry, now))

  not @ranked.is_empty()
    and entry.can_start(now)
    and @first_blocked(entry.item.urgency, entry.first_stretch_end(now)) is not none
}

// Returns the last boundary that the playing item can reach without being in the way, if it can't
// reach its end. That's where it has to stop, unless the boundary has already gone by.
internal fn Reservations.last_chance(self, playing: Playing) -> MonotonicTime? {
  claim if result is some(time) {
    playing.turn().has_event_at(time)
      and @all.is_in_the_way(playing.entry.item.urgency, rules.micros(playing.ends_at))
  }

  // No other boundary needs a stop, unless it takes a stretch that's in the way to reach it.
  claim every segment: Int, now: MonotonicTime, tolerance: Duration {
    spec urgency = playing.entry.item.urgency
    if playing.turn().is_at_boundary(segment, now, tolerance)
        and @all.is_in_the_way(urgency, playing.turn().stretch_end(segment)) {
      (result is some(time) and time <= now and playing.turn().is_at_boundary(segment, time, 0s))
        or @all.is_in_the_way(urgency, rules.micros(now))
    }
  }

  proof boundaries_end_stretches(playing)

  urgency = playing.entry.item.urgency
  if @first_blocked(urgency, playing.ends_at) is none { return none }
  playing.boundaries.last_where(boundary => @first_blocked(urgency, boundary.at) is none)?.at
}

// The claims are written in terms of these definitions, which are never compiled.

// All the entries whose reservations stand, in the order of the queue.
internal spec data Reserved { entries: List<Entry>, tolerance: Duration }

internal spec fn reserved_by(
  waiting: [Entry],
  now: MonotonicTime,
  tolerance: Duration,
) -> Reserved {
  opaque

  Reserved { entries: waiting.filter(entry => rules.has_reservation(entry.item, now)), tolerance }
}

internal spec fn Reserved.is_in_the_way(self, urgency: Int, end: Int) -> Bool {
  opaque

  any entry in @entries { rules.is_in_way_of(entry.item, urgency, end, @tolerance) }
}

// Whether a stretch is in the way of this item, and of none that's more urgent.
internal spec fn Reserved.is_most_urgent_blocked(self, id: Id, urgency: Int, end: Int) -> Bool {
  opaque

  any entry in @entries {
    entry.id == id
      and rules.is_in_way_of(entry.item, urgency, end, @tolerance)
      and not @is_in_the_way(entry.item.urgency, end)
  }
}

internal spec fn Reserved.holds(self, entry: Entry, now: MonotonicTime) -> Bool {
  @is_in_the_way(entry.item.urgency, rules.first_stretch_end(entry.item, entry.interrupted_at, now))
}

// Until a window opens, the same reservations stand, and none of their clear-by times has passed.
internal proof fn same_until_one_opens(
  waiting: [Entry],
  now: MonotonicTime,
  later: MonotonicTime,
  tolerance: Duration,
) {
  require now <= later
    and every entry in waiting { entry.item.has_opened(later) == entry.item.has_opened(now) }
  claim reserved_by(waiting, later, tolerance) == reserved_by(waiting, now, tolerance)
  claim every urgency: Int {
    not reserved_by(waiting, now, tolerance).is_in_the_way(urgency, rules.micros(later))
  }
}

// Only an item that could never fit goes stale before its window opens, and it reserves nothing.
internal proof fn same_without_stale(waiting: [Entry], now: MonotonicTime, tolerance: Duration) {
  claim reserved_by(waiting.filter(entry => not entry.is_stale(now)), now, tolerance)
    == reserved_by(waiting, now, tolerance)

  // The search only sometimes finds this induction by itself.
  if waiting.last() is some(last) {
    same_without_stale(waiting[..waiting.size - 1], now, tolerance)
    prove not (last.is_stale(now) and rules.has_reservation(last.item, now))
  }
}

spec fn is_ranked(ranked: [Reservation]) -> Bool {
  opaque

  every later in 0..ranked.size, earlier in 0..later {
    ranked[earlier].urgency >= ranked[later].urgency
      and ranked[earlier].clear_by > ranked[later].clear_by
  }
}

// Whether each of these reservations is one that stands.
spec fn is_drawn_from(reservations: [Reservation], all: Reserved) -> Bool {
  opaque

  every reservation in reservations {
    any entry in all.entries {
      entry.id == reservation.id
        and entry.item.urgency == reservation.urgency
        and rules.clear_by(entry.item, all.tolerance) == rules.micros(reservation.clear_by)
    }
  }
}

// Whether each one that stands is matched by one of these, in both urgency and clear-by time.
spec fn covers(reservations: [Reservation], all: Reserved) -> Bool {
  opaque

  every entry in all.entries {
    any reservation in reservations {
      reservation.urgency >= entry.item.urgency
        and rules.micros(reservation.clear_by) <= rules.clear_by(entry.item, all.tolerance)
    }
  }
}
