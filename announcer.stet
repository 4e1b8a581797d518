// A queue for a single voice or display line. It decides which announcements interrupt, wait,
// resume, shorten or go stale.
//
// It has no clock and makes no sound. Give it items with `submit`, call `advance` with the time,
// and carry out the Update that comes back.

pub module

must only panic explicitly

import ./entry { Entry, Playing }
import ./item as items { Position }
import ./reservations { ReservationIndex }
import ./reserving_entries {
  ReservingEntries, reserving_entries, same_clear_by_times, same_without_stale,
}
import ./rules { Playback }
import ./update
import ./wording

part announcer/queue, announcer/line, announcer/choosing, announcer/waking, announcer/terms

pub type Item = items.Item
pub type Recovery = items.Recovery
pub type Segment = wording.Segment
pub type Wording = wording.Wording
pub type InvalidWording = wording.InvalidWording
pub type Id = update.Id
pub type Update = update.Update
pub type Start = update.Start
pub type StartKind = update.StartKind
pub type Stop = update.Stop
pub type StopReason = update.StopReason
pub type Drop = update.Drop
pub type DropReason = update.DropReason

// How long after a permitted boundary an item may still be interrupted. No timer is exact, so with
// none at all, a caller on a real clock would miss every boundary. However long it is, a boundary
// can't be used once the segment after it is over.
pub type Tolerance = Duration where it >= 0s

pub type Announcer {
  internal readonly tolerance: Tolerance,
  internal readonly now: MonotonicTime = MonotonicTime.distant_past(),
  internal readonly submitted: Int = 0,
  playing: Playing? = none,

  // Equally urgent items play in this order.
  waiting: List<Entry> = [],

  // The next Update reports these.
  dropped: List<Drop> = [],

  // The last announcement, which is the one that an Update most recently reported as finished. It's
  // forgotten once it's withdrawn or there's newer word on its subject, so that it isn't repeated.
  internal readonly last: Entry? = none,
}
  claim every pub method { @tolerance == old @tolerance }
  claim every pub method {
    if (old self).has_one_per_subject() { @has_one_per_subject() }
  }
  claim every pub method {
    if (old self).has_distinct_ids() { @has_distinct_ids() }
  }
  claim every pub method {
    if (old self).has_distinct_ids() and (old self).only_repeats_what_is_over() {
      @only_repeats_what_is_over()
    }
  }

pub fn Announcer.new(tolerance: Tolerance = 50ms) -> Announcer { Announcer { tolerance } }

// Returns the item that has been started and not yet stopped.
pub fn Announcer.playing_id(self) -> Id? { @playing?.entry.id }

// Queues an item. Nothing starts until `advance`, so items that arrive together compete fairly.
pub fn Announcer.submit(edit self, take item: Item) -> Id {
  claim never panics except [out_of_ids]

  // The claims on `enqueue` say what happens to the other items.
  claim result == Id(old @submitted) and @is_waiting(result, old item, none)
  claim @has_origin(result, result)

  @enqueue(item, origin: Id(@submitted))
}

// Queues the last announcement again, as a new item. A time to finish by takes the place of the
// original's. Without one, it has at least as long as a waiting repeat that it replaces. Returns
// none if nothing has finished, or if the last announcement has been withdrawn or there's newer
// word on its subject.
pub fn Announcer.repeat_last(edit self, finish_by: MonotonicTime? = none) -> Id? {
  claim never panics except [out_of_ids]
  claim (result is none) == (old @last is none)
  claim if result is none { identical(self, old self) }
  claim if result is some(id) and old @last is some(last) {
    spec time = finish_by else (old self).time_to_repeat(last.item)
    id == Id(old @submitted)
      and @is_waiting(id, Item { ..last.item, finish_by: time }, none)
      and @has_origin(id, last.origin)
  }

  last = try @last
  prove @has_origin(last.id, last.origin)

  @enqueue(Item { ..last.item, finish_by: finish_by else @time_to_repeat(last.item) }, last.origin)
}

// Takes back an item that's no longer wanted. If it's playing, it carries on, but won't come back
// from an interruption or be repeated. If it has already finished, it can no longer be repeated.
// Withdrawing an item that was submitted also withdraws every repeat that came from it.
pub fn Announcer.withdraw(edit self, id: Id) {
  claim never panics
  claim @playing_id() == (old self).playing_id() and @playback() == (old self).playback()
  claim every other: Id { @copies(other) == (old self).copies(other) }
  claim every other: Id, item: Item {
    if @may_start(other, item) { (old self).may_start(other, item) }
  }

  claim every other: Id, origin: Id {
    if @has_origin(other, origin) { (old self).has_origin(other, origin) }
  }

  // That item can't start any more, or be repeated, and nor can its repeats.
  claim if (old self).has_sound_ids() {
    (every entry in @waiting { not entry.answers_to(id) })
      and every item: Item { not @may_start(id, item) }
  }

  claim @last == if old @last is some(last) and last.answers_to(id) { none } else { old @last }

  // Each is dropped as withdrawn. If it's playing, that waits for an interruption.
  claim every drop in old @dropped { @dropped.has(drop) }
  claim if (old self).has_sound_ids() {
    every entry in old @waiting {
      if entry.answers_to(id) { @dropped.has(Drop { id: entry.id, reason: :withdrawn }) }
    }
  }

  claim if old @playing is some(playing) and playing.entry.answers_to(id) {
    @outdated() == :withdrawn and @next_to_repeat() is none
  } else {
    @playing == old @playing
  }

  // Other items are left alone.
  claim every entry in @waiting { (old @waiting).has(entry) }
  claim every entry in old @waiting { entry.answers_to(id) or @waiting.has(entry) }

  if @last is some(last) and last.answers_to(id) { @last = none }
  if edit @playing is some(playing) and playing.entry.answers_to(id) { playing.withdraw() }

  index = @waiting.find_where(entry => entry.answers_to(id)) else return
  if @waiting[index].id == id {
    // This case is only here for speed, since `drop_where` takes ten times as long in a long queue.
    // An item has no repeats until it has finished, so if it's still waiting, nothing else matches.
    proof only_answer(old self, index)

    @waiting.remove(index)
    @dropped.push(Drop { id, reason: :withdrawn })
  } else {
    @drop_where(entry => entry.answers_to(id), _ => :withdrawn)
  }
}

// Decides what happens now. A time earlier than one already given counts as that later time, since
// two tasks can read the clock in one order and call this in the other.
pub fn Announcer.advance(edit self, now: MonotonicTime) -> Update {
  claim never panics
  claim terminates

  // A stop is for the item that was playing, and nothing starts on top of that item.
  claim if result.stop is some(stop) { (old self).playing_id() == stop.id }
  claim if result.stop is none and (old self).playing_id() is not none {
    result.start is none and @playing_id() == (old self).playing_id()
  } else {
    @playing_id() == result.start?.id
  }

  // What carries on playing isn't touched.
  claim if result.stop is none and result.start is none {
    @playback() == (old self).playback() and @outdated() == (old self).outdated()
  }

  // The caller is asked back no later than the end of what's playing, and gets its stop then.
  claim if @playing is some(playing) { result.wake_at is some(time) and time <= playing.ends_at }
  claim if old @playing is some(playing) and now >= playing.ends_at { result.stop is not none }

  // The wake time is in the future, and nothing falls due before it.
  claim rules.is_before(@now, result.wake_at)
  claim every later: MonotonicTime {
    if @now <= later and rules.is_before(later, result.wake_at) { @is_quiet_at(later) }
  }

  // The caller is only asked back for a reason, so never by an announcer that's empty.
  claim if result.wake_at is some(time) { @has_event_at(time) }

  claim if (old self).is_quiet_at(@now) {
    result.stop is none and result.start is none and result.dropped.is_empty()
  }

  // What starts suits its window, and is timed from now.
  claim @now == max(old @now, now)
  claim if result.start is some(start) {
    @playing is some(playing)
      and rules.is_right_start(start, playing.entry.item, @now)
      and playing.started_at == @now
      and playing.from == Position { wording: start.wording, segment: start.first_segment }
      and (playing.ends_at - @now).micros() == wording.playing_time(start.segments)
  }

  // What starts was waiting, or has just been interrupted. It resumes from where it was cut if it
  // can, and otherwise restarts.
  claim if result.start is some(start) {
    @returning() is some(entry)
      and ((old @waiting).has(entry) or (old self).is_requeued_as(entry, result.stop, @now))
      and rules.picks_up_right(start, entry.item, entry.interrupted_at(), @now)
  }

  // What starts isn't held, and is judged from the place where it does start.
  claim if result.start is not none and @playing is some(playing) {
    spec end = rules.micros(@now) + rules.first_stretch(playing.entry.item, playing.from)
    not @reserving_at(@now).is_in_the_way(playing.entry.item.urgency, end)
  }

  // The reservations only change as an item stops or starts.
  claim if result.stop is none and result.start is none {
    @reserving_at(@now) == (old self).reserving_at(@now)
  }

  // An item stops early only at a permitted boundary, for a strictly more urgent one. That starts,
  // or else it's the most urgent of those whose reservations the next stretch is in the way of.
  claim if result.stop is some(stop) and old @playing is some(stopped) {
    match stop.reason {
      :finished => stopped.ends_at <= @now
      :interrupted(by) => @now < stopped.ends_at
        and stopped.playback().cut_point(@now, @tolerance) is some(cut)
        and if @playing is some(playing)
            and playing.entry.item.urgency > stopped.entry.item.urgency {
              result.start?.id == by
            } else {
              (old self).reserving_at(@now).is_most_urgent_blocked(
                by,
                stopped.entry.item.urgency,
                stopped.playback().stretch_end(cut.segment),
              )
            }
    }
  }

  // At a permitted boundary, the playing item does stop if its next stretch is in the way.
  claim if (old self).must_clear_at(@now) { result.stop is not none }

  // It also stops there for a more urgent item that could start, and isn't held.
  claim if old @playing is some(playing) {
    every rival in old @waiting, segment: Int {
      if rules.is_ready(rival.item, rival.interrupted_at(), @now)
          and not (old self).reserving_at(@now).holds(rival, @now)
          and rival.item.urgency > playing.entry.item.urgency
          and playing.playback().is_at_boundary(segment, @now, @tolerance) {
        result.stop is not none and result.start is not none
      }
    }
  }

  // An interrupted item waits, from that boundary, unless there's a reason to drop it.
  claim if result.stop?.reason is some(:interrupted(by)) and old @playing is some(stopped) {
    spec id = stopped.entry.id
    spec item = stopped.entry.item
    spec cut = stopped.playback().cut_point(@now, @tolerance)
    if rules.reason_not_to_return(item, stopped.outdated(), by, cut, @now) is some(reason) {
      result.dropped.has(Drop { id, reason })
    } else {
      @is_waiting(id, item, cut) or result.start?.id == id
    }
  }

  // The line isn't silent while something could start, and nothing more urgent was passed over,
  // unless it's held.
  claim if @playing is none or result.start is not none {
    every entry in @waiting {
      if entry.item.not_before <= @now and not @reserving_at(@now).holds(entry, @now) {
        @playing is some(playing) and entry.item.urgency <= playing.entry.item.urgency
      }
    }
  }

  // An item only leaves by being reported, and the caller is asked back while any are left.
  claim every id: Id {
    (old self).copies(id) == @copies(id) + rules.endings(result, id)
  }

  claim if result.wake_at is none {
    every id: Id { @copies(id) == 0 }
  }

  // What was replaced or withdrawn since the last call is reported now.
  claim @dropped.is_empty() and every drop in old @dropped { result.dropped.has(drop) }

  // A waiting item is dropped once it can't finish. Until then it keeps its progress.
  claim every entry in old @waiting {
    if rules.lapse(entry.item, entry.interrupted_at(), @now) is some(reason) {
      result.dropped.has(Drop { id: entry.id, reason })
    } else {
      @waiting.has(entry) or (result.start is not none and @returning() == entry)
    }
  }

  // What finishes becomes the last announcement, and nothing else changes that.
  claim @last
    == if result.stop?.reason == :finished { (old self).next_to_repeat() } else { old @last }
  claim if result.start is not none {
    @next_to_repeat() == @returning()
  } else if result.stop is none {
    @next_to_repeat() == (old self).next_to_repeat()
  }

  // What starts was queued under that id, and nothing that was ruled out comes back.
  claim if result.start is some(start) and @playing is some(playing) {
    (old self).may_start(start.id, playing.entry.item)
  }

  claim every id: Id, item: Item {
    if @may_start(id, item) { (old self).may_start(id, item) }
  }

  claim every id: Id, origin: Id {
    if @has_origin(id, origin) { (old self).has_origin(id, origin) }
  }

  @now = max(@now, now)
  var reservations = ReservationIndex(@waiting, @now, @tolerance)
  stop = @stop_if_due(reservations)
  prove every entry in @waiting {
    (old @waiting).has(entry) or (old self).is_requeued_as(entry, stop, @now)
  }

  // An interrupted item's reservation stands again. That of an item that starts can be left in,
  // since it only holds items that couldn't interrupt it anyway.
  if stop?.reason is some(:interrupted(_)) {
    reservations = ReservationIndex(@waiting, @now, @tolerance)
  }

  start = @start_if_free(reservations)

  prove if start is not none {
    @returning() is some(entry)
      and ((old @waiting).has(entry) or (old self).is_requeued_as(entry, stop, @now))
  }

  // Only an item that finished has left so far. The proof is slow without this step.
  prove every id: Id {
    (old self).copies(id) == @copies(id) + Int(stop == Stop { id, reason: :finished })
  }

  // If nothing was due, nothing has changed but the time. This too makes the proof quicker.
  prove if (old self).is_quiet_at(@now) {
    stop is none and start is none and @waiting == old @waiting and @dropped.is_empty()
  }

  // This comes last, since an item that was just interrupted may already be stale.
  @drop_stale()
  dropped = replace(edit @dropped, [])
  prove @is_quiet_at(@now)
  Update { stop, start, dropped, wake_at: @wake_at(reservations) }
}
