// How items get the line, and how they give it up.

part of announcer

// Stops the playing item if it has finished, or if it has to give way at a boundary.
fn Announcer.stop_if_due(edit self, reservations: ReservationIndex) -> Stop? {
  proved require reservations.all == @reserving_at(@now)
  claim @now == old @now and @tolerance == old @tolerance and @submitted == old @submitted
  claim if result?.reason is some(:interrupted(_)) and old @playing is some(stopped) {
    reservations.all.agrees_above(@reserving_at(@now), stopped.entry.item.urgency)
  } else {
    @waiting == old @waiting
  }

  // Only an item that finishes leaves, and only one that's interrupted joins the queue.
  claim every id: Id {
    (old self).copies(id) == @copies(id) + Int(result == Stop { id, reason: :finished })
  }

  claim @last == if result?.reason == :finished { (old self).next_to_repeat() } else { old @last }
  claim every subject: Text { @live_on(subject) <= (old self).live_on(subject) }
  claim every drop in old @dropped { @dropped.has(drop) }
  claim every entry in old @waiting { @waiting.has(entry) }
  claim every entry in @waiting {
    (old @waiting).has(entry) or (old self).is_requeued_as(entry, result, @now)
  }

  // There's a stop if one is due, and it's for the playing item.
  claim if result is none {
    identical(self, old self)
      and rules.is_before(@now, @playing?.ends_at)
      and not @must_clear_at(@now)
      and (@playing is none or not (@next_up() is some(rival) and @is_open_to(rival.item, @now)))
  }

  claim if result is some(stop) {
    @playing is none
      and old @playing is some(stopped)
      and stop.id == stopped.entry.id
      and (stop.reason is :finished) == (stopped.ends_at <= @now)
  }

  // An interruption is at a boundary, for the item that's next up or else for a reservation.
  claim if result?.reason is some(:interrupted(by)) and old @playing is some(stopped) {
    spec urgency = stopped.entry.item.urgency
    stopped.playback().cut_point(@now, @tolerance) is some(cut)
      and if @next_up() is some(rival) and rival.item.urgency > urgency {
        rival.id == by and (old @waiting).has(rival)
      } else {
        reservations.all.is_most_urgent_blocked(
          by,
          urgency,
          stopped.playback().stretch_end(cut.segment),
        )
      }
  }

  // The interrupted item is dropped, or waits to carry on from that boundary.
  claim if result?.reason is some(:interrupted(by)) and old @playing is some(stopped) {
    spec id = stopped.entry.id
    if stopped.outdated() is some(reason) {
      @dropped.has(Drop { id, reason })
    } else if stopped.entry.item.when_interrupted is :drop {
      @dropped.has(Drop { id, reason: :interrupted(by) })
    } else {
      @is_waiting(id, stopped.entry.item, stopped.playback().cut_point(@now, @tolerance))
    }
  }

  playing = try @playing
  if @now >= playing.ends_at { return @finish() }

  segment = try playing.cut_point(@now, @tolerance)
  if next_in_line(@waiting, reservations, @now) is some(index)
      and playing.yields_to(@waiting[index]) {
    return @interrupt(segment, @waiting[index].id)
  }

  @interrupt(
    segment,
    try reservations.first_blocked(playing.entry.item.urgency, playing.stretch_end(@now)),
  )
}

// Whether the playing item is at a usable boundary, and its next stretch is in the way.
internal spec fn Announcer.must_clear_at(self, time: MonotonicTime) -> Bool {
  playback = @playback() else return false
  any segment: Int {
    playback.is_at_boundary(segment, time, @tolerance)
      and @reserving_at(time).is_in_the_way(playback.item.urgency, playback.stretch_end(segment))
  }
}

// Whether the line is free, or at a boundary where this item is urgent enough to interrupt.
spec fn Announcer.is_open_to(self, item: Item, time: MonotonicTime) -> Bool {
  playing = @playing else return true
  item.urgency > playing.entry.item.urgency
    and any segment: Int { playing.playback().is_at_boundary(segment, time, @tolerance) }
}

// Whether this stop interrupts the playing item, and leaves it waiting as this entry.
internal spec fn Announcer.is_requeued_as(
  self,
  entry: Entry,
  stop: Stop?,
  time: MonotonicTime,
) -> Bool {
  stop?.reason is some(:interrupted(_))
    and @returning() is some(stopped)
    and stopped.item.when_interrupted is not :drop
    and entry.id == stopped.id
    and entry.origin == stopped.origin
    and entry.item == stopped.item
    and entry.interrupted_at() == @playback()?.cut_point(time, @tolerance)
}

// Stops the playing item at its end, and keeps it if it can be repeated.
fn Announcer.finish(edit self) -> Stop {
  proved require @playing is not none

  playing = @playing.take() else panic("only a playing item can finish")
  stop = Stop { id: playing.entry.id, reason: :finished }
  @last = if playing.is_repeatable() { playing.into_entry() } else { none }
  stop
}

// Stops the playing item before this segment, and drops it or queues it ahead of its equals.
fn Announcer.interrupt(edit self, segment: Size, by: Id) -> Stop {
  proved require @playing is some(playing)
    and playing.has_segment_after_first(segment)
    and playing.entry.item.has_opened(@now)
  claim every id: Id { @copies(id) == (old self).copies(id) }
  claim if old @playing is some(stopped) {
    (old self).reserving_at(@now).agrees_above(@reserving_at(@now), stopped.entry.item.urgency)
  }

  claim if (old self).next_up() is some(rival)
      and old @playing is some(stopped)
      and stopped.yields_to(rival) {
    @next_up() == rival
  }

  playing = @playing.take() else panic("only a playing item has a cut point")
  id = playing.entry.id
  spec urgency = playing.entry.item.urgency
  spec before = (old self).reserving_at(@now)
  if playing.outdated() is some(reason) {
    @dropped.push(Drop { id, reason })
  } else if playing.entry.item.when_interrupted is :drop {
    @dropped.push(Drop { id, reason: :interrupted(by) })
  } else {
    @waiting.insert(0, playing.interrupted_before(segment))
    proof same_clear_by_times(before, @reserving_at(@now), urgency)
    proof choice_after_insert(@waiting[0], old @waiting, before, @reserving_at(@now), @now)
  }

  Stop { id, reason: :interrupted(by) }
}

// Starts the entry that's next up, if there is one and nothing is playing.
fn Announcer.start_if_free(edit self, reservations: ReservationIndex) -> Start? {
  proved require reservations.all == @reserving_at(@now)
  claim identical(self, Announcer { ..old self, playing: @playing, waiting: @waiting })
  claim if @playing is some(playing) {
    reservations.all.agrees_above(@reserving_at(@now), playing.entry.item.urgency)
  }

  claim every id: Id { @copies(id) == (old self).copies(id) }
  claim every subject: Text { @live_on(subject) == (old self).live_on(subject) }
  claim every entry in @waiting { (old @waiting).has(entry) }
  claim every entry in old @waiting {
    @waiting.has(entry) or (result is not none and @returning() == entry)
  }

  claim (result is not none) == (old @playing is none and (old self).next_up() is not none)
  claim if result is none { identical(self, old self) }
  claim if result is some(start) {
    @playing is some(playing)
      and playing.outdated() is none
      and playing.is_repeatable()
      and (old self).next_up() == playing.entry
      and start.id == playing.entry.id
      and rules.is_right_start(start, playing.entry.item, @now)
      and rules.picks_up_right(start, playing.entry.item, playing.entry.interrupted_at(), @now)
      and playing.started_at == @now
      and playing.from == Position { wording: start.wording, segment: start.first_segment }
      and playing.from
        == rules.start_point(playing.entry.item, playing.entry.interrupted_at(), @now)
      and (playing.ends_at - @now).micros() == wording.playing_time(start.segments)
  }

  if @playing is not none { return none }
  index = try next_in_line(@waiting, reservations, @now)
  playing = Playing(@waiting.remove(index), @now)
  start = playing.start_instruction()
  proof same_clear_by_times(reservations.all, @reserving_at(@now), playing.entry.item.urgency)
  @playing = playing
  start
}
