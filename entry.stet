// An item's progress after it's submitted. It's an Entry while it waits, and a Playing as it plays.

import ./item { Item, Position }
import ./rules { Playback }
import ./update { DropReason, Id, Start, StartKind }
import ./wording {
  Boundary, has_every_boundary, is_in_order, is_permitted, playing_time, time_only_grows,
}

internal type Entry {
  pub readonly id: Id,

  // The id that the caller submitted these words under. It's the entry's own, unless it's a repeat.
  pub readonly origin: Id,

  pub readonly item: Item,

  // What's left to play, if it has been interrupted. An update may need its lengths for every item
  // that's waiting, so they're only added up once.
  rest: Plan? = none,
}
  claim if @rest is some(rest) {
    rest.is_right_for(@item) and rest.from.segment > 0 and rules.could_fit(@item)
  }

// Where an item would start, and how long it would take to reach its end and its first boundary.
data Plan { from: Position, length: Duration, first_stretch: Duration }

spec fn Plan.is_right_for(self, item: Item) -> Bool {
  is_inside(@from, item)
    and @length == item.wordings[@from.wording].length_from(@from.segment)
    and @first_stretch == item.wordings[@from.wording].stretch_from(@from.segment)
}

internal fn Entry.new(id: Id, origin: Id, take item: Item) -> Entry { Entry { id, origin, item } }

internal spec fn Entry.interrupted_at(self) -> Position? { @rest?.from }

// Whether withdrawing this id withdraws the entry.
internal fn Entry.answers_to(self, id: Id) -> Bool { @id == id or @origin == id }

internal fn Entry.is_stale(self, now: MonotonicTime) -> Bool {
  claim result == not rules.has_time(@item, @interrupted_at(), now)

  time_left = @item.time_left(now)
  @rest_within(time_left) is none and @item.wordings.all(wording => wording.length > time_left)
}

internal fn Entry.can_start(self, now: MonotonicTime) -> Bool {
  claim result == rules.is_ready(@item, @interrupted_at(), now)

  @item.has_opened(now) and not @is_stale(now)
}

internal fn Entry.has_reservation(self, now: MonotonicTime) -> Bool {
  claim result == rules.has_reservation(@item, @interrupted_at(), now)

  @item.reserves and not @is_stale(now)
}

// Returns when the window opens, or if it has opened, when the entry goes stale.
internal fn Entry.opening_or_lapse(self, now: MonotonicTime) -> MonotonicTime {
  proved require not @is_stale(now)
  claim result > now and rules.opens_or_lapses_at(@item, @interrupted_at(), result)
  claim every later: MonotonicTime {
    if now <= later < result {
      not @is_stale(later) and @item.has_opened(later) == @item.has_opened(now)
    }
  }

  if not @item.has_opened(now) { return @item.not_before }

  var shortest = @item.wordings.min_by(wording => wording.length)?.length
    else panic("an item with no wordings is dropped at once")

  if @rest_within(shortest) is some(rest) { shortest = rest.length }
  @item.finish_by - shortest + 1us
}

// Returns when its first stretch would end, if it started now. An item that wouldn't resume has to
// be able to play right through, or starting it would be wasted.
internal fn Entry.first_stretch_end(self, now: MonotonicTime) -> MonotonicTime {
  proved require @can_start(now)
  claim rules.micros(result) == rules.first_stretch_end(@item, @interrupted_at(), now)

  plan = @plan(now) else panic("an entry that can start has a plan")
  now + if @item.when_interrupted is :resume { plan.first_stretch } else { plan.length }
}

// Returns when what it would play now no longer fits, so that it changes wording or goes stale.
internal fn Entry.plan_expiry(self, now: MonotonicTime) -> MonotonicTime {
  proved require @can_start(now)
  claim result > now and rules.is_reworded_at(@item, @interrupted_at(), result)
  claim every later: MonotonicTime {
    if now <= later < result {
      rules.has_time(@item, @interrupted_at(), later)
        and rules.start_point(@item, @interrupted_at(), later)
          == rules.start_point(@item, @interrupted_at(), now)
    }
  }

  plan = @plan(now) else panic("an entry that can start has a plan")
  @item.finish_by - plan.length + 1us
}

// Returns what the item would play, or none if it can no longer finish in its window.
fn Entry.plan(self, now: MonotonicTime) -> Plan? {
  claim result?.from == rules.start_point(@item, @interrupted_at(), now)
  claim if result is some(plan) { plan.is_right_for(@item) }

  if @rest_within(@item.time_left(now)) is some(rest) { return rest }

  index = try @item.longest_fitting(now)
  wording = @item.wordings[index]
  from = Position { wording: index, segment: 0 }
  Plan { from, length: wording.length, first_stretch: wording.first_stretch }
}

// Returns the rest of an interrupted item, if it asked to resume and the rest fits in this time.
fn Entry.rest_within(self, time: Duration) -> Plan? {
  rest = try @rest
  if @item.when_interrupted is :resume and rest.length <= time { rest } else { none }
}

internal type Playing {
  pub readonly entry: Entry,
  pub readonly from: Position,
  pub readonly started_at: ProofOnly<MonotonicTime>,
  pub readonly ends_at: MonotonicTime,
  pub readonly boundaries: List<Boundary>,
  status: Status = :wanted,
}
  claim is_inside(@from, @entry.item) and @entry.item.not_before <= @started_at
  claim rules.could_fit(@entry.item)
  claim (@ends_at - @started_at).micros()
    == playing_time(@entry.item.wordings[@from.wording].segments[@from.segment..])
  claim every boundary in @boundaries {
    is_permitted(boundary, @entry.item.wordings[@from.wording].segments, @from.segment, @started_at)
  }
  claim is_in_order(@boundaries)
  claim has_every_boundary(@boundaries, @entry.item.wordings[@from.wording].segments, @from.segment)

// Being replaced or withdrawn doesn't stop an item, but it limits what can happen to it next.
type Status =
  | wanted                  // It can come back from an interruption, and be repeated.
  | replaced_by_repeat(Id)  // It won't come back, but its words still stand and can be repeated.
  | retired(DropReason)     // It can do neither, since it was withdrawn or there's newer word.

internal fn Playing.new(take entry: Entry, now: MonotonicTime) -> Playing {
  proved require entry.can_start(now)

  Plan { from, length, .. } = entry.plan(now) else panic("only an entry that can start is played")
  boundaries = entry.item.wordings[from.wording].boundaries(from.segment, now)
  Playing { entry, from, started_at: proof_only(now), ends_at: now + length, boundaries }
}

internal fn Playing.start_instruction(self) -> Start {
  Start {
    id: @entry.id,
    kind: @start_kind(),
    segments: @entry.item.wordings[@from.wording].segments[@from.segment..],
    wording: @from.wording,
    first_segment: @from.segment,
  }
}

fn Playing.start_kind(self) -> StartKind {
  if @from.segment > 0 { return :resumed }
  if @entry.rest is none { :first } else { :restarted }
}

internal fn Playing.replace_with(edit self, newer: Id, is_repeat: Bool) {
  @status = if is_repeat and @is_repeatable() {
    :replaced_by_repeat(newer)
  } else {
    :retired(:replaced(newer))
  }
}

internal fn Playing.withdraw(edit self) { @status = :retired(:withdrawn) }

// Returns why the item won't come back from an interruption, if it was replaced or withdrawn.
internal fn Playing.outdated(self) -> DropReason? {
  match @status {
    :wanted => none
    :replaced_by_repeat(id) => :replaced(id)
    :retired(reason) => reason
  }
}

internal fn Playing.is_repeatable(self) -> Bool { @status is not :retired(_) }

internal fn Playing.yields_to(self, rival: Entry) -> Bool {
  rival.item.urgency > @entry.item.urgency
}

// Returns the segment that's playing, if it began at a permitted boundary within the tolerance.
internal fn Playing.cut_point(self, now: MonotonicTime, tolerance: Duration) -> Size? {
  claim if result is some(segment) { @playback().is_at_boundary(segment, now, tolerance) }
  claim every segment: Int {
    if @playback().is_at_boundary(segment, now, tolerance) {
      result is some(last) and segment <= last
    }
  }

  claim result == @playback().cut_point(now, tolerance)?.segment

  proof time_only_grows(@entry.item.wordings[@from.wording], @from.segment)

  boundary = try @boundaries.last_where(boundary => boundary.at <= now)
  lateness = now - boundary.at

  // If the next segment is over too, it's tied to the one that's playing, and they can't be parted.
  next = @entry.item.wordings[@from.wording].segments[boundary.next_segment]
  if lateness <= tolerance and lateness < next.length { boundary.next_segment } else { none }
}

internal fn Playing.next_boundary(self, now: MonotonicTime) -> MonotonicTime? {
  claim if result is some(time) { time > now and @playback().has_event_at(time) }
  claim every later: MonotonicTime, segment: Int, tolerance: Duration {
    if now <= later
        and rules.is_before(later, result)
        and @playback().is_at_boundary(segment, later, tolerance) {
      @playback().is_at_boundary(segment, now, tolerance)
    }
  }

  @boundaries.first_where(boundary => boundary.at > now)?.at
}

// Returns when the stretch that's under way ends. At a boundary, that's the one that follows it.
internal fn Playing.stretch_end(self, now: MonotonicTime) -> MonotonicTime {
  claim result <= @ends_at and @playback().has_event_at(result)
  claim every segment: Int, tolerance: Duration {
    if @playback().is_at_boundary(segment, now, tolerance) {
      rules.micros(result) == @playback().stretch_end(segment)
    }
  }

  proof time_only_grows(@entry.item.wordings[@from.wording], @from.segment)

  @next_boundary(now) else @ends_at
}

internal fn Playing.into_entry(take self) -> Entry { take @entry }

internal fn Playing.interrupted_before(take self, segment: Size) -> Entry {
  proved require @has_segment_after_first(segment)

  wording = @entry.item.wordings[@from.wording]
  rest = Plan {
    from: Position { wording: @from.wording, segment },
    length: wording.length_from(segment),
    first_stretch: wording.stretch_from(segment),
  }

  Entry { ..take @entry, rest }
}

internal spec fn Playing.has_segment_after_first(self, segment: Int) -> Bool {
  0 < segment < @entry.item.wordings[@from.wording].segments.size
}

// The boundaries that are listed are those of the playback, and no stretch runs past a later one.
internal proof fn boundaries_end_stretches(playing: Playing) {
  claim every boundary in playing.boundaries {
    playing.playback().is_at_boundary(boundary.next_segment, boundary.at, 0s)
  }

  claim every segment: Int, now: MonotonicTime, tolerance: Duration {
    if playing.playback().is_at_boundary(segment, now, tolerance) {
      playing.playback().stretch_end(segment) <= rules.micros(playing.ends_at)
        and (any boundary in playing.boundaries {
          boundary.next_segment == segment and boundary.at <= now
        })
        and every boundary in playing.boundaries {
          boundary.next_segment <= segment
            or playing.playback().stretch_end(segment) <= rules.micros(boundary.at)
        }
    }
  }

  time_only_grows(playing.entry.item.wordings[playing.from.wording], playing.from.segment)
}

spec fn is_inside(position: Position, item: Item) -> Bool {
  item.wordings.get(position.wording) is some(wording) and position.segment < wording.segments.size
}

internal spec fn Playing.playback(self) -> Playback {
  claim every now: MonotonicTime { result.micros_left(now) == (@ends_at - now).micros() }

  Playback { id: @entry.id, item: @entry.item, from: @from, began: @started_at }
}
