// The spec's rules, in the terms that a caller sees. They're only used by claims, and call none of
// the code that they judge. Times are in whole microseconds, so nothing here is clamped.

import ./item { Item, Position }
import ./update { DropReason, Id, Start, Update }
import ./wording { Segment, after_stretch, playing_time, time_only_grows }

// Whether these segments stay inside the item's window, if they start now.
internal spec fn fits(item: Item, segments: [Segment], now: MonotonicTime) -> Bool {
  item.not_before <= now and playing_time(segments) <= (item.finish_by - now).micros()
}

// Whether the item asked to resume, and the rest of it would fit. Here and below, `cut` is where
// the item was last interrupted, or none if it hasn't been.
internal spec fn can_resume(item: Item, cut: Position?, now: MonotonicTime) -> Bool {
  item.when_interrupted is :resume
    and cut is some(position)
    and item.wordings.get(position.wording) is some(wording)
    and position.segment < wording.segments.size
    and fits(item, wording.segments[position.segment..], max(now, item.not_before))
}

// Whether the item could still finish, if it started as soon as the window allows.
internal spec fn has_time(item: Item, cut: Position?, now: MonotonicTime) -> Bool {
  can_resume(item, cut, now)
    or any wording in item.wordings { fits(item, wording.segments, max(now, item.not_before)) }
}

// Whether the item could start now.
internal spec fn is_ready(item: Item, cut: Position?, now: MonotonicTime) -> Bool {
  item.not_before <= now and has_time(item, cut, now)
}

// Returns the index of the first of the longest wordings that fit, if they start now.
internal spec fn longest_fit(item: Item, now: MonotonicTime) -> Int? {
  opaque

  item.wordings.find_where(wording => {
    fits(item, wording.segments, now) and every other in item.wordings {
      not fits(item, other.segments, now)
        or playing_time(other.segments) <= playing_time(wording.segments)
    }
  })
}

// Whether a wording would fit, if the item had its whole window.
internal spec fn could_fit(item: Item) -> Bool {
  opaque

  any wording in item.wordings { fits(item, wording.segments, item.not_before) }
}

// Returns where the item would start from, or none if it's out of time.
internal spec fn start_point(item: Item, cut: Position?, now: MonotonicTime) -> Position? {
  opaque

  if can_resume(item, cut, now) { return cut }
  Position { wording: try longest_fit(item, max(now, item.not_before)), segment: 0 }
}

// Returns a time as a number, so that a playing time can be added to it.
internal spec fn micros(time: MonotonicTime) -> Int {
  (time - MonotonicTime.distant_past()).micros()
}

// Whether a waiting item's reservation stands.
internal spec fn has_reservation(item: Item, cut: Position?, now: MonotonicTime) -> Bool {
  opaque

  item.reserves and has_time(item, cut, now)
}

// Whether an item leaves room for this other one, if both of their reservations stand.
internal spec fn leaves_room_for(item: Item, other: Item) -> Bool {
  other.urgency == item.urgency and other.not_before >= item.not_before
}

// Returns a reserving item's clear-by time, if it's to be over by when that window opens.
internal spec fn clear_by(item: Item, next_opens: MonotonicTime?, tolerance: Duration) -> Int {
  opaque

  claim result >= micros(item.not_before)

  opens = micros(item.not_before)
  index = longest_fit(item, item.not_before) else return opens
  longest = item.wordings.get(index) else return opens
  over_by = if next_opens is some(time) { min(item.finish_by, time) } else { item.finish_by }
  max(opens, micros(over_by) - playing_time(longest.segments) - tolerance.micros())
}

// Returns how long the stretch is that an item is judged by, if it starts from there.
internal spec fn first_stretch(item: Item, from: Position?) -> Int {
  opaque

  position = from else return 0
  wording = item.wordings.get(position.wording) else return 0
  if item.when_interrupted is not :resume { return playing_time(wording.segments) }
  if position.segment >= wording.segments.size { return 0 }
  playing_time(
    wording.segments[position.segment..after_stretch(wording.segments, position.segment)]
  )
}

// Returns when that stretch would end, if the item started now.
internal spec fn first_stretch_end(item: Item, cut: Position?, now: MonotonicTime) -> Int {
  micros(now) + first_stretch(item, start_point(item, cut, now))
}

// Whether this is exactly when an item's window forces it to give up the wording that it had.
internal spec fn is_reworded_at(item: Item, cut: Position?, time: MonotonicTime) -> Bool {
  start_point(item, cut, time - 1us) != start_point(item, cut, time)
}

// Whether this is exactly when a waiting item's window opens, or its time runs out.
internal spec fn opens_or_lapses_at(item: Item, cut: Position?, time: MonotonicTime) -> Bool {
  time == item.not_before or (has_time(item, cut, time - 1us) and not has_time(item, cut, time))
}

// Returns why an item is dropped for lack of time, or none if it still has some.
internal spec fn lapse(item: Item, cut: Position?, now: MonotonicTime) -> DropReason? {
  if has_time(item, cut, now) { return none }
  if has_time(item, none, item.not_before) { :stale } else { :window_too_short }
}

// Returns why an item that has just been interrupted is dropped, or none if it waits to come back.
// `outdated` says whether it was replaced or withdrawn as it played.
internal spec fn reason_not_to_return(
  item: Item,
  outdated: DropReason?,
  by: Id,
  cut: Position?,
  now: MonotonicTime,
) -> DropReason? {
  if outdated is not none { return outdated }
  if item.when_interrupted is :drop { :interrupted(by) } else { lapse(item, cut, now) }
}

// Whether a start resumes if it can, exactly where the item was cut, and otherwise begins afresh.
internal spec fn picks_up_right(
  start: Start,
  item: Item,
  cut: Position?,
  now: MonotonicTime,
) -> Bool {
  position = cut else return start.kind is :first
  if not can_resume(item, cut, now) { return start.kind is :restarted }
  start.kind is :resumed
    and start.wording == position.wording
    and start.first_segment == position.segment
}

// Whether a start plays one of the item's wordings to its end, inside the window. Unless it
// resumes, it has the whole of a wording, and no longer one fits.
internal spec fn is_right_start(start: Start, item: Item, now: MonotonicTime) -> Bool {
  wording = item.wordings.get(start.wording) else return false
  start.first_segment < wording.segments.size
    and start.segments == wording.segments[start.first_segment..]
    and fits(item, start.segments, now)
    and if start.kind is :resumed {
      item.when_interrupted is :resume
    } else {
      start.first_segment == 0 and every other in item.wordings {
        if fits(item, other.segments, now) {
          playing_time(other.segments) <= playing_time(start.segments)
        }
      }
    }
}

// One item's time on the line, from its start to its stop.
internal spec data Playback { id: Id, item: Item, from: Position, began: MonotonicTime }

// Returns all the segments of the wording that's playing.
spec fn Playback.segments(self) -> [Segment] {
  wording = @item.wordings.get(@from.wording) else return []
  wording.segments
}

// Returns how long the item still has to play. That's zero or less once its time is up.
internal spec fn Playback.micros_left(self, now: MonotonicTime) -> Int {
  first = min(@from.segment, @segments().size)
  playing_time(@segments()[first..]) - (now - @began).micros()
}

// Whether the item is playing this segment, having reached it by a permitted boundary no more than
// `tolerance` ago.
internal spec fn Playback.is_at_boundary(
  self,
  segment: Int,
  now: MonotonicTime,
  tolerance: Duration,
) -> Bool {
  @from.segment < segment < @segments().size
    and @segments()[segment - 1].can_interrupt_after
    and 0
      <= (now - @began).micros() - playing_time(@segments()[@from.segment..segment])
      <= tolerance.micros()
    and (now - @began).micros() < playing_time(@segments()[@from.segment..segment + 1])
}

// Returns that boundary, which is where an interruption would cut the item.
internal spec fn Playback.cut_point(self, now: MonotonicTime, tolerance: Duration) -> Position? {
  claim if result is some(cut) {
    cut.wording == @from.wording and @is_at_boundary(cut.segment, now, tolerance)
  }

  claim every segment: Int {
    if @is_at_boundary(segment, now, tolerance) { result is some(cut) and segment <= cut.segment }
  }

  segments = range_list(0, @segments().size)
  segment = try segments.find_last_where(segment => @is_at_boundary(segment, now, tolerance))
  Position { wording: @from.wording, segment }
}

// Returns when the stretch that begins with this segment ends.
internal spec fn Playback.stretch_end(self, segment: Int) -> Int {
  opaque

  if not (@from.segment <= segment < @segments().size) { return micros(@began) }
  micros(@began) + playing_time(@segments()[@from.segment..after_stretch(@segments(), segment)])
}

// Whether this is exactly when the item ends, or reaches a permitted boundary.
internal spec fn Playback.has_event_at(self, time: MonotonicTime) -> Bool {
  @micros_left(time) == 0 or any segment: Int { @is_at_boundary(segment, time, 0s) }
}

// Whether a tied segment has been heard to its end, and the one that it's tied to hasn't. This
// doesn't depend on the tolerance, or on which boundaries count as usable.
internal spec fn Playback.is_inside_tie(self, now: MonotonicTime) -> Bool {
  any second in @from.segment + 1..@segments().size {
    not @segments()[second - 1].can_interrupt_after
      and playing_time(@segments()[@from.segment..second])
        <= (now - @began).micros()
        < playing_time(@segments()[@from.segment..second + 1])
  }
}

// Neither a usable boundary nor the end is inside a tie.
internal proof fn stops_are_outside_ties(
  playing: Playback?,
  now: MonotonicTime,
  tolerance: Duration,
) {
  claim if playing is some(playback) and playback.is_inside_tie(now) {
    playback.cut_point(now, tolerance) is none and playback.micros_left(now) > 0
  }

  if playing is some(playback)
      and playback.item.wordings.get(playback.from.wording) is some(wording) {
    time_only_grows(wording, playback.from.segment)
  }
}

// How many times an Update says that this item is over, as finished or as dropped.
internal spec fn endings(update: Update, id: Id) -> Int {
  has_finished = update.stop is some(stop) and stop.id == id and stop.reason is :finished
  update.dropped.count(drop => drop.id == id) + Int(has_finished)
}

// A limit of none is never reached.
internal spec fn is_before(time: MonotonicTime, limit: MonotonicTime?) -> Bool {
  if limit is some(end) { time < end } else { true }
}

internal spec fn same_subject(a: Item, b: Item) -> Bool {
  a.subject is some(subject) and b.subject == subject
}

// Whether an item has been submitted under this id, and no later one has its subject.
internal spec fn is_current(items: [Item], id: Id) -> Bool {
  0 <= Int(id) < items.size
    and every later in Int(id) + 1..items.size { not same_subject(items[Int(id)], items[later]) }
}
