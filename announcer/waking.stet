// When the caller has to advance again.

part of announcer

// Returns the earliest time at which there could be something to report.
fn Announcer.wake_at(self, reservations: ReservationIndex) -> MonotonicTime? {
  proved require every entry in @waiting { not entry.is_stale(@now) }
  proved require @can_go_by(reservations.all) and @is_quiet_at(@now)
  claim rules.is_before(@now, result)
  claim if result is some(time) { @has_event_at(time) }
  claim if result is none { @playing is none and @waiting.is_empty() }
  claim every later: MonotonicTime {
    if @now <= later and rules.is_before(later, result) { @is_quiet_at(later) }
  } by {
    stays_quiet(self, later)
  }

  var times = @waiting.map(entry => @wake_time_for(entry, reservations))
  if @playing is some(playing) { times.push(@next_stop(playing, reservations)) }
  times.min()
}

// Returns when an entry's window opens or it goes stale. If it's held, a change of wording may
// release it sooner. So may another entry's window, but that entry asks for its own wake time.
fn Announcer.wake_time_for(self, entry: Entry, reservations: ReservationIndex) -> MonotonicTime {
  proved require not entry.is_stale(@now) and @can_go_by(reservations.all)
  claim result > @now and @is_wake_time_for(entry, result)
  claim every later: MonotonicTime {
    if @now <= later < result { @is_unchanged_at(entry, later) }
  }

  is_held = @is_contender(entry) and reservations.holds(entry, @now)
  if is_held { entry.plan_expiry(@now) } else { entry.opening_or_lapse(@now) }
}

// Returns when the playing item ends, or the first boundary at which it might have to stop.
fn Announcer.next_stop(self, playing: Playing, reservations: ReservationIndex) -> MonotonicTime {
  proved require @playing == playing and @can_go_by(reservations.all)
  claim result <= playing.ends_at and playing.playback().has_event_at(result)
  claim if @now < playing.ends_at { @now < result }
  claim every later: MonotonicTime {
    if @now <= later < result { @is_playing_on_at(later) }
  }

  // A contender that reserves takes the next boundary even if it's held.
  has_rival = @waiting.any(entry => {
    @is_contender(entry) and (entry.item.reserves or not reservations.holds(entry, @now))
  })

  if has_rival { return playing.stretch_end(@now) }
  if reservations.last_chance(playing) is some(at) and at > @now { at } else { playing.ends_at }
}

// Whether an entry's window is open, and it's more urgent than anything that's playing.
fn Announcer.is_contender(self, entry: Entry) -> Bool {
  entry.item.has_opened(@now)
    and if @playing is some(playing) { playing.yields_to(entry) } else { true }
}

// Whether these match the standing reservations, for the playing item and anything more urgent.
spec fn Announcer.can_go_by(self, reserving: ReservingEntries) -> Bool {
  playing = @playing else return reserving == @reserving_at(@now)
  reserving.agrees_above(@reserving_at(@now), playing.entry.item.urgency)
}

// Nothing falls due before the wake time.

// Whether there would be nothing to stop, start or drop at this time.
internal spec fn Announcer.is_quiet_at(self, time: MonotonicTime) -> Bool {
  @dropped.is_empty()
    and rules.is_before(time, @playing?.ends_at)
    and not @must_clear_at(time)
    and every entry in @waiting {
      rules.has_time(entry.item, entry.interrupted_at(), time)
        and not (entry.item.not_before <= time
          and @is_open_to(entry.item, time)
          and not @reserving_at(time).holds(entry, time))
    }
}

// Whether an entry won't have opened or gone stale by then, or changed wording if that matters.
spec fn Announcer.is_unchanged_at(self, entry: Entry, later: MonotonicTime) -> Bool {
  opaque

  rules.has_time(entry.item, entry.interrupted_at(), later)
    and entry.item.has_opened(later) == entry.item.has_opened(@now)
    and if @is_contender(entry) and @reserving_at(@now).holds(entry, @now) {
      rules.start_point(entry.item, entry.interrupted_at(), later)
        == rules.start_point(entry.item, entry.interrupted_at(), @now)
    } else {
      true
    }
}

// Whether the playing item won't have ended by then, or reached a new boundary that matters.
spec fn Announcer.is_playing_on_at(self, later: MonotonicTime) -> Bool {
  opaque

  playing = @playing else return true
  playback = playing.playback()
  reserving = @reserving_at(@now)
  later < playing.ends_at and every segment: Int {
    if playback.is_at_boundary(segment, later, @tolerance)
        and not playback.is_at_boundary(segment, @now, @tolerance) {
      (every entry in @waiting {
        if @is_contender(entry) { reserving.holds(entry, @now) and not entry.item.reserves }
      })
        and (not reserving.is_in_the_way(playback.item.urgency, playback.stretch_end(segment))
          or reserving.is_in_the_way(playback.item.urgency, rules.micros(later)))
    }
  }
}

proof fn stays_quiet(line: Announcer, later: MonotonicTime) {
  require line.is_quiet_at(line.now) and line.now <= later and line.is_playing_on_at(later)
  require every entry in line.waiting { line.is_unchanged_at(entry, later) }
  claim line.is_quiet_at(later)

  before = line.reserving_at(line.now)
  after = line.reserving_at(later)
  same_clear_by_times(before, after, Int.min_value())
  same_clear_by_times(after, before, Int.min_value())
}

// Something does happen at the wake time.

// Whether this is exactly when the playing item ends or reaches a permitted boundary, or a waiting
// item's window opens or its time runs out, or a held item's window forces another wording.
spec fn Announcer.has_event_at(self, time: MonotonicTime) -> Bool {
  (@playback() is some(playback) and playback.has_event_at(time))
    or any entry in @waiting { @is_wake_time_for(entry, time) }
}

// Whether this is exactly one of those times, for this entry.
spec fn Announcer.is_wake_time_for(self, entry: Entry, time: MonotonicTime) -> Bool {
  rules.opens_or_lapses_at(entry.item, entry.interrupted_at(), time)
    or (@reserving_at(@now).holds(entry, @now)
      and rules.is_reworded_at(entry.item, entry.interrupted_at(), time))
}
