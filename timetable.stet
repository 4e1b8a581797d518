// Finds the reservations that stand at one moment, and works out when each needs the line.

import ./entry { Entry }
import ./reserving_entries {
  ReservingEntries, is_next_opening, next_opening_among, reserving_entries, stands,
}
import ./rules

// Both lists have the same entries, with the most urgent first. They differ in the order of equals.
internal type Timetable {
  // Equals are in the order of the queue, which decides the one that a stop names.
  pub readonly by_urgency: List<read Entry>,

  // Equals are in the order that their windows open, so that the next window is quick to find.
  by_opening: List<read Entry>,

  now: MonotonicTime,
  tolerance: Duration,
  pub readonly all: ProofOnly<ReservingEntries>,
}
  claim @by_urgency.sorted(is_more_urgent) and lists_all(@by_urgency, @all)
  claim @by_opening.sorted(is_listed_before) and lists_all(@by_opening, @all)
  claim @all.now == @now and @all.tolerance == @tolerance and @tolerance >= 0s
  claim every entry in @all.entries { stands(entry, @now) }

internal fn Timetable.new(waiting: [Entry], now: MonotonicTime, tolerance: Duration) -> Timetable {
  proved require tolerance >= 0s
  claim result.all == reserving_entries(waiting, now, tolerance)

  var by_urgency = standing_entries(waiting, now)
  by_urgency.sort_with(is_more_urgent)
  var by_opening = copy by_urgency
  by_opening.sort_with(is_listed_before)

  spec all = reserving_entries(waiting, now, tolerance)
  Timetable { by_urgency, by_opening, now, tolerance, all: proof_only(all) }
}

// Returns the entries whose reservations stand. They're borrowed, since `filter` would copy every
// wording.
fn standing_entries(waiting: [Entry], now: MonotonicTime) -> List<read Entry> {
  claim every entry in result { waiting.has(entry) and stands(entry, now) }
  claim every entry in waiting { result.has(entry) or not stands(entry, now) }

  var standing = List<read Entry>()
  for entry in waiting {
    if entry.has_reservation(now) { standing.push(entry) }
  }

  standing
}

fn is_more_urgent(a: Entry, b: Entry) -> Bool { a.item.urgency > b.item.urgency }

fn is_listed_before(a: Entry, b: Entry) -> Bool {
  is_more_urgent(a, b)
    or (a.item.urgency == b.item.urgency and a.item.not_before < b.item.not_before)
}

// Returns the time after which a less urgent stretch is in an entry's way.
internal fn Timetable.clear_by(self, entry: Entry) -> MonotonicTime {
  proved require @all.entries.has(entry)
  claim rules.micros(result) == @all.clear_by(entry)

  // Once the window is open, the line is already needed, so every stretch ends too late.
  item = entry.item
  if item.has_opened(@now) { return item.not_before }

  // Until then, its longest wording has to be over in time, and by the next window too.
  prove rules.has_time(item, entry.interrupted_at(), @now)
  longest = item.longest_fitting(item.not_before) else panic("only an item that could fit reserves")
  end = min(item.finish_by, @next_opening(entry) else item.finish_by)
  max(item.not_before, end - item.wordings[longest].length - @tolerance)
}

// Returns the earliest that an equally urgent entry's window opens, at or after this one's.
fn Timetable.next_opening(self, entry: Entry) -> MonotonicTime? {
  claim is_next_opening(result, entry, @by_opening)

  rest = @by_opening[@by_opening.partition_point(other => is_listed_before(other, entry))..]
  next = try rest.first_where(other => other.id != entry.id)
  if next.item.urgency == entry.item.urgency { next.item.not_before } else { none }
}

spec fn lists_all(entries: [Entry], all: ReservingEntries) -> Bool {
  (every entry in entries { all.entries.has(entry) })
    and every entry in all.entries { entries.has(entry) }
}
