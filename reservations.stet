// The reservations that stand at one moment, and which of them a stretch would be in the way of.

import ./entry { Entry, Playing, boundaries_end_stretches }
import ./reserving_entries { ReservingEntries, reserving_entries }
import ./rules
import ./timetable { Timetable }
import ./update { Id }

data Reservation { id: Id, urgency: Int, clear_by: MonotonicTime }

// Every waiting item may have to be checked against these, so they're arranged for a binary search.
internal type ReservationIndex {
  // These are in order of urgency, and then of the queue. One is left out unless it needs the line
  // sooner than all those before it, since whatever is in its way is in the way of one of them too.
  ranked: List<Reservation>,

  pub readonly all: ProofOnly<ReservingEntries>,
}
  claim is_ranked(@ranked) and is_drawn_from(@ranked, @all) and covers(@ranked, @all)

internal fn ReservationIndex.new(
  waiting: [Entry],
  now: MonotonicTime,
  tolerance: Duration,
) -> ReservationIndex {
  proved require tolerance >= 0s
  claim result.all == reserving_entries(waiting, now, tolerance)

  timetable = Timetable(waiting, now, tolerance)
  ReservationIndex { ranked: rank(timetable), all: timetable.all }
}

// Keeps each reservation that needs the line sooner than all those before it.
fn rank(timetable: Timetable) -> List<Reservation> {
  spec all = timetable.all
  claim is_ranked(result) and is_drawn_from(result, all) and covers(result, all)

  standing = timetable.by_urgency
  var ranked = List<Reservation>()
  for index, entry in standing {
    // What's been kept is in order, and stands in for all that's been passed.
    invariant is_ranked(ranked) and is_drawn_from(ranked, all)
    invariant every kept in ranked, later in standing[index..] {
      kept.urgency >= later.item.urgency
    }

    invariant every passed in standing[..index] {
      any kept in ranked {
        kept.urgency >= passed.item.urgency and rules.micros(kept.clear_by) <= all.clear_by(passed)
      }
    }

    // A clear-by time is never before the window opens, so most needn't be worked out.
    if ranked.last() is some(last) and last.clear_by <= entry.item.not_before { continue }

    clear_by = timetable.clear_by(entry)
    if ranked.last() is some(last) and last.clear_by <= clear_by { continue }
    ranked.push(Reservation { id: entry.id, urgency: entry.item.urgency, clear_by })
  }

  ranked
}

// Returns the item that a stretch of this urgency is in the way of, if it ends at this time. Of
// several, it's the most urgent, and of equals the first in the queue.
internal fn ReservationIndex.first_blocked(self, urgency: Int, end: MonotonicTime) -> Id? {
  claim (result is not none) == @all.is_in_the_way(urgency, rules.micros(end))
  claim if result is some(id) { @all.is_most_urgent_blocked(id, urgency, rules.micros(end)) }

  first = try @ranked.get(@ranked.partition_point(reservation => end <= reservation.clear_by))
  if first.urgency > urgency { first.id } else { none }
}

// Whether an entry could start now, but for its first stretch being in the way.
internal fn ReservationIndex.holds(self, entry: Entry, now: MonotonicTime) -> Bool {
  claim result
    == (rules.is_ready(entry.item, entry.interrupted_at(), now) and @all.holds(entry, now))

  not @ranked.is_empty()
    and entry.can_start(now)
    and @first_blocked(entry.item.urgency, entry.first_stretch_end(now)) is not none
}

// Returns the last boundary that the playing item can reach without being in the way, if it can't
// reach its end. That's where it has to stop, unless the boundary has already gone by.
internal fn ReservationIndex.last_chance(self, playing: Playing) -> MonotonicTime? {
  claim if result is some(time) {
    playing.playback().has_event_at(time)
      and @all.is_in_the_way(playing.entry.item.urgency, rules.micros(playing.ends_at))
  }

  // No other boundary needs a stop, unless it takes a stretch that's in the way to reach it.
  claim every segment: Int, now: MonotonicTime, tolerance: Duration {
    spec urgency = playing.entry.item.urgency
    if playing.playback().is_at_boundary(segment, now, tolerance)
        and @all.is_in_the_way(urgency, playing.playback().stretch_end(segment)) {
      (result is some(time)
          and time <= now
          and playing.playback().is_at_boundary(segment, time, 0s))
        or @all.is_in_the_way(urgency, rules.micros(now))
    }
  }

  proof boundaries_end_stretches(playing)

  urgency = playing.entry.item.urgency
  if @first_blocked(urgency, playing.ends_at) is none { return none }
  playing.boundaries.last_where(boundary => @first_blocked(urgency, boundary.at) is none)?.at
}

spec fn is_ranked(ranked: [Reservation]) -> Bool {
  opaque

  every later in 0..ranked.size, earlier in 0..later {
    ranked[earlier].urgency >= ranked[later].urgency
      and ranked[earlier].clear_by > ranked[later].clear_by
  }
}

// Whether each of these reservations is one that stands.
spec fn is_drawn_from(reservations: [Reservation], all: ReservingEntries) -> Bool {
  opaque

  every reservation in reservations {
    any entry in all.entries {
      entry.id == reservation.id
        and entry.item.urgency == reservation.urgency
        and all.clear_by(entry) == rules.micros(reservation.clear_by)
    }
  }
}

// Whether each one that stands is matched by one of these, in both urgency and clear-by time.
spec fn covers(reservations: [Reservation], all: ReservingEntries) -> Bool {
  opaque

  every entry in all.entries {
    any reservation in reservations {
      reservation.urgency >= entry.item.urgency
        and rules.micros(reservation.clear_by) <= all.clear_by(entry)
    }
  }
}
