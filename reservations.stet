// The reservations that stand at one moment, and which of them a stretch would be in the way of.

import ./entry { Entry, Playing }
import ./update { Id }

data Reservation { id: Id, urgency: Int, clear_by: MonotonicTime }

// Every waiting item may have to be checked against these, so they're arranged for a binary search.
internal type Reservations {
  // These are in order of urgency, and then of the queue. One is left out unless it needs the line
  // sooner than all those before it, since whatever is in its way is in the way of one of them too.
  ranked: List<Reservation>,
}

internal fn Reservations.new(
  waiting: [Entry],
  now: MonotonicTime,
  tolerance: Duration,
) -> Reservations {
  var standing = waiting.filter_map(entry => {
    clear_by = try entry.item.clear_by(now, tolerance)
    Reservation { id: entry.id, urgency: entry.item.urgency, clear_by }
  })

  standing.sort_with((a, b) => a.urgency > b.urgency)

  var ranked = List<Reservation>()
  for reservation in standing {
    if ranked.last() is some(last) and last.clear_by <= reservation.clear_by { continue }
    ranked.push(reservation)
  }

  Reservations { ranked }
}

// Returns the item that a stretch of this urgency is in the way of, if it ends at this time. Of
// several, it's the most urgent, and of equals the first in the queue.
internal fn Reservations.first_blocked(self, urgency: Int, end: MonotonicTime) -> Id? {
  first = try @ranked.get(@ranked.partition_point(reservation => end <= reservation.clear_by))
  if first.urgency > urgency { first.id } else { none }
}

// Whether an entry could start now, but for its first stretch being in the way.
internal fn Reservations.holds(self, entry: Entry, now: MonotonicTime) -> Bool {
  not @ranked.is_empty()
    and entry.can_start(now)
    and @first_blocked(entry.item.urgency, entry.first_stretch_end(now)) is not none
}

// Returns the last boundary that the playing item can reach without being in the way, if it can't
// reach its end. That's where it has to stop, unless the boundary has already gone by.
internal fn Reservations.last_chance(self, playing: Playing) -> MonotonicTime? {
  urgency = playing.entry.item.urgency
  if @first_blocked(urgency, playing.ends_at) is none { return none }
  playing.boundaries.last_where(boundary => @first_blocked(urgency, boundary.at) is none)?.at
}
