// What `advance` promises of each update, given the announcer before and after it. The update's
// time is `after.now`. None of this is compiled.

part of announcer

// Stopping.

// A stop is for the item that was playing, and nothing starts on top of that item.
internal spec fn pairs_starts_and_stops(
  before: Announcer,
  after: Announcer,
  update: Update,
) -> Bool {
  if update.stop is some(stop) and before.playing_id() != stop.id { return false }
  if update.stop is none and before.playing_id() is not none {
    update.start is none and after.playing_id() == before.playing_id()
  } else {
    after.playing_id() == update.start?.id
  }
}

// An item finishes exactly if its time is up. It stops early only at a permitted boundary, for a
// strictly more urgent one. That starts, or else it's the most urgent of those whose reservations
// the next stretch is in the way of.
internal spec fn stops_for_a_reason(before: Announcer, after: Announcer, update: Update) -> Bool {
  stopped = before.playing else return true
  stop = update.stop else return after.now < stopped.ends_at
  :interrupted(by) = stop.reason else return stopped.ends_at <= after.now

  urgency = stopped.entry.item.urgency
  after.now < stopped.ends_at
    and stopped.playback().cut_point(after.now, after.tolerance) is some(cut)
    and if after.playing is some(playing) and playing.entry.item.urgency > urgency {
      update.start?.id == by
    } else {
      end = stopped.playback().stretch_end(cut.segment)
      before.reserving_at(after.now).is_most_urgent_blocked(by, urgency, end)
    }
}

// At a permitted boundary, the playing item does stop if its next stretch is in the way. It also
// stops there for a more urgent item that could start, and isn't held.
internal spec fn gives_way(before: Announcer, after: Announcer, update: Update) -> Bool {
  if before.must_clear_at(after.now) and update.stop is none { return false }
  playing = before.playing else return true
  every rival in before.waiting, segment: Int {
    if rules.is_ready(rival.item, rival.interrupted_at(), after.now)
        and not before.reserving_at(after.now).holds(rival, after.now)
        and rival.item.urgency > playing.entry.item.urgency
        and playing.playback().is_at_boundary(segment, after.now, after.tolerance) {
      update.stop is not none and update.start is not none
    }
  }
}

// An interrupted item waits, from that boundary, unless there's a reason to drop it.
internal spec fn requeues_or_drops(before: Announcer, after: Announcer, update: Update) -> Bool {
  stopped = before.playing else return true
  some(:interrupted(by)) = update.stop?.reason else return true

  (id, item) = (stopped.entry.id, stopped.entry.item)
  cut = stopped.playback().cut_point(after.now, after.tolerance)
  if rules.reason_not_to_return(item, stopped.outdated(), by, cut, after.now) is some(reason) {
    update.dropped.has(Drop { id, reason })
  } else {
    after.is_waiting(id, item, cut) or update.start?.id == id
  }
}

// Starting.

// What starts was queued under that id, and was waiting or has just been interrupted. It resumes
// from where it was cut if it can, and otherwise restarts.
internal spec fn starts_from_the_queue(
  before: Announcer,
  after: Announcer,
  update: Update,
) -> Bool {
  start = update.start else return true
  after.returning() is some(entry)
    and before.may_start(start.id, entry.item)
    and (before.waiting.has(entry) or before.is_requeued_as(entry, update.stop, after.now))
    and rules.picks_up_right(start, entry.item, entry.interrupted_at(), after.now)
}

// What starts suits its window, and is timed from now.
internal spec fn starts_in_time(after: Announcer, update: Update) -> Bool {
  start = update.start else return true
  after.playing is some(playing)
    and rules.is_right_start(start, playing.entry.item, after.now)
    and playing.started_at == after.now
    and playing.from == Position { wording: start.wording, segment: start.first_segment }
    and (playing.ends_at - after.now).micros() == wording.playing_time(start.segments)
}

// What starts isn't held, and is judged from the place where it does start.
internal spec fn starts_nothing_held(after: Announcer, update: Update) -> Bool {
  if update.start is none { return true }
  playing = after.playing else return true
  end = rules.micros(after.now) + rules.first_stretch(playing.entry.item, playing.from)
  not after.reserving_at(after.now).is_in_the_way(playing.entry.item.urgency, end)
}

// The line isn't silent while something could start, and nothing more urgent was passed over,
// unless it's held.
internal spec fn starts_the_most_urgent(after: Announcer, update: Update) -> Bool {
  if after.playing is not none and update.start is none { return true }
  every entry in after.waiting {
    if entry.item.not_before <= after.now
        and not after.reserving_at(after.now).holds(entry, after.now) {
      after.playing is some(playing) and entry.item.urgency <= playing.entry.item.urgency
    }
  }
}

// Dropping.

// What was replaced or withdrawn since the last call is reported now. A waiting item is dropped
// once it can't finish, and until then it keeps its progress.
internal spec fn drops_what_is_due(before: Announcer, after: Announcer, update: Update) -> Bool {
  after.dropped.is_empty()
    and (every drop in before.dropped { update.dropped.has(drop) })
    and every entry in before.waiting {
      if rules.lapse(entry.item, entry.interrupted_at(), after.now) is some(reason) {
        update.dropped.has(Drop { id: entry.id, reason })
      } else {
        after.waiting.has(entry) or (update.start is not none and after.returning() == entry)
      }
    }
}

// An item only leaves by being reported.
internal spec fn loses_nothing(before: Announcer, after: Announcer, update: Update) -> Bool {
  every id: Id {
    before.copies(id) == after.copies(id) + rules.endings(update, id)
  }
}

// Nothing that was ruled out comes back, and no item's origin changes.
internal spec fn revives_nothing(before: Announcer, after: Announcer) -> Bool {
  (every id: Id, item: Item {
    if after.may_start(id, item) { before.may_start(id, item) }
  })
    and every id: Id, origin: Id {
      if after.has_origin(id, origin) { before.has_origin(id, origin) }
    }
}

// What carries over.

// What finishes becomes the last announcement, and nothing else changes that. What starts can be
// repeated once it finishes.
internal spec fn remembers_the_last(before: Announcer, after: Announcer, update: Update) -> Bool {
  last = if update.stop?.reason == :finished { before.next_to_repeat() } else { before.last }
  after.last == last and (update.start is none or after.next_to_repeat() == after.returning())
}

// Unless an item stops or starts, what's playing isn't touched, and nor are the reservations.
internal spec fn otherwise_carries_on(before: Announcer, after: Announcer, update: Update) -> Bool {
  if update.stop is not none or update.start is not none { return true }
  after.playback() == before.playback()
    and after.outdated() == before.outdated()
    and after.next_to_repeat() == before.next_to_repeat()
    and after.reserving_at(after.now) == before.reserving_at(after.now)
}

// Waking.

// There's nothing to report unless something was due.
internal spec fn is_empty_if_quiet(before: Announcer, after: Announcer, update: Update) -> Bool {
  not before.is_quiet_at(after.now)
    or (update.stop is none and update.start is none and update.dropped.is_empty())
}

// The wake time is in the future, and nothing falls due before it.
internal spec fn misses_nothing(after: Announcer, update: Update) -> Bool {
  rules.is_before(after.now, update.wake_at) and every later: MonotonicTime {
    if after.now <= later and rules.is_before(later, update.wake_at) { after.is_quiet_at(later) }
  }
}

// The caller is asked back while any item is left, and no later than the end of what's playing.
// It's only asked back for a reason, so never by an announcer that's empty.
internal spec fn wakes_for_a_reason(after: Announcer, update: Update) -> Bool {
  time = update.wake_at else return after.playing is none and every id: Id { after.copies(id) == 0 }
  after.has_event_at(time)
    and if after.playing is some(playing) { time <= playing.ends_at } else { true }
}
