// A queue for a single voice or display line. It decides which announcements interrupt, wait,
// resume, shorten or go stale.
//
// It has no clock and makes no sound. Give it items with `submit`, call `advance` with the time,
// and carry out the Update that comes back.

pub module

must only panic explicitly

import ./entry { Entry, Playing }
import ./item as items { Position }
import ./reservations { ReservationIndex }
import ./reserving_entries {
  ReservingEntries, reserving_entries, same_clear_by_times, same_without_stale,
}
import ./rules { Playback }
import ./update
import ./wording

pub type Item = items.Item
pub type Recovery = items.Recovery
pub type Segment = wording.Segment
pub type Wording = wording.Wording
pub type InvalidWording = wording.InvalidWording
pub type Id = update.Id
pub type Update = update.Update
pub type Start = update.Start
pub type StartKind = update.StartKind
pub type Stop = update.Stop
pub type StopReason = update.StopReason
pub type Drop = update.Drop
pub type DropReason = update.DropReason

// How long after a permitted boundary an item may still be interrupted. No timer is exact, so with
// none at all, a caller on a real clock would miss every boundary. However long it is, a boundary
// can't be used once the segment after it is over.
pub type Tolerance = Duration where it >= 0s

pub type Announcer {
  internal readonly tolerance: Tolerance,
  internal readonly now: MonotonicTime = MonotonicTime.distant_past(),
  internal readonly submitted: Int = 0,
  playing: Playing? = none,

  // Equally urgent items play in this order.
  waiting: List<Entry> = [],

  // The next Update reports these.
  dropped: List<Drop> = [],

  // The last announcement, which is the one that an Update most recently reported as finished. It's
  // forgotten once it's withdrawn or there's newer word on its subject, so that it isn't repeated.
  internal readonly last: Entry? = none,
}
  claim every pub method { @tolerance == old @tolerance }
  claim every pub method {
    if (old self).has_one_per_subject() { @has_one_per_subject() }
  }
  claim every pub method {
    if (old self).has_distinct_ids() { @has_distinct_ids() }
  }
  claim every pub method {
    if (old self).has_distinct_ids() and (old self).only_repeats_what_is_over() {
      @only_repeats_what_is_over()
    }
  }

pub fn Announcer.new(tolerance: Tolerance = 50ms) -> Announcer { Announcer { tolerance } }

// Returns the item that has been started and not yet stopped.
pub fn Announcer.playing_id(self) -> Id? { @playing?.entry.id }

// Queues an item. Nothing starts until `advance`, so items that arrive together compete fairly.
pub fn Announcer.submit(edit self, take item: Item) -> Id {
  claim never panics except [out_of_ids]

  // The claims on `enqueue` say what happens to the other items.
  claim result == Id(old @submitted) and @is_waiting(result, old item, none)
  claim @has_origin(result, result)

  @enqueue(item, origin: Id(@submitted))
}

// Queues the last announcement again, as a new item. A time to finish by takes the place of the
// original's. Without one, it has at least as long as a waiting repeat that it replaces. Returns
// none if nothing has finished, or if the last announcement has been withdrawn or there's newer
// word on its subject.
pub fn Announcer.repeat_last(edit self, finish_by: MonotonicTime? = none) -> Id? {
  claim never panics except [out_of_ids]
  claim (result is none) == (old @last is none)
  claim if result is none { identical(self, old self) }
  claim if result is some(id) and old @last is some(last) {
    spec time = finish_by else (old self).time_to_repeat(last.item)
    id == Id(old @submitted)
      and @is_waiting(id, Item { ..last.item, finish_by: time }, none)
      and @has_origin(id, last.origin)
  }

  last = try @last
  prove @has_origin(last.id, last.origin)

  @enqueue(Item { ..last.item, finish_by: finish_by else @time_to_repeat(last.item) }, last.origin)
}

// Returns when a repeat has to finish by, if the caller doesn't say. One that replaces a waiting
// repeat has at least as long as that did, or asking twice could give less than asking once.
internal fn Announcer.time_to_repeat(self, last: Item) -> MonotonicTime {
  claim if any entry in @waiting { rules.same_subject(entry.item, last) } {
    any entry in @waiting {
      rules.same_subject(entry.item, last) and result == max(last.finish_by, entry.item.finish_by)
    }
  } else {
    result == last.finish_by
  }

  // Anything else on the subject would be newer word, and there would be nothing to repeat.
  repeat = @waiting.first_where(entry => entry.item.shares_subject(last)) else return last.finish_by
  max(last.finish_by, repeat.item.finish_by)
}

// Gives an item the next id and a place in the queue, and replaces any older one on its subject.
// The origin is that same id, unless the item is a repeat.
fn Announcer.enqueue(edit self, take item: Item, origin: Id) -> Id {
  claim never panics except [out_of_ids]
  claim @playing_id() == (old self).playing_id() and @playback() == (old self).playback()
  claim result == Id(old @submitted) and @submitted == old @submitted + 1
  claim every id: Id {
    @copies(id) == (old self).copies(id) + if id == result { 1 } else { 0 }
  }

  claim @has_origin(result, origin)
  claim every id: Id, from: Id {
    if @has_origin(id, from) {
      (old self).has_origin(id, from) or (id == result and from == origin)
    }
  }

  // The new item is queued, and nothing older on its subject can start any more.
  claim @is_waiting(result, old item, none)
  claim if (old self).has_one_per_subject() {
    every id: Id, other: Item {
      if @may_start(id, other) {
        (id == result and other == old item)
          or ((old self).may_start(id, other) and not rules.same_subject(other, old item))
      }
    }
  }

  // The older item is dropped as replaced. If it's playing, that waits for an interruption.
  claim every drop in old @dropped { @dropped.has(drop) }
  claim if (old self).has_one_per_subject() {
    every entry in old @waiting {
      if rules.same_subject(entry.item, old item) {
        @dropped.has(Drop { id: entry.id, reason: :replaced(result) })
      }
    }
  }

  claim if old @playing is some(playing) {
    spec is_replaced = rules.same_subject(playing.entry.item, old item)
    @outdated() == if is_replaced { :replaced(result) } else { playing.outdated() }
  }

  // Newer word keeps the older from being repeated. A repeat isn't newer word.
  claim @last == left_to_repeat(old @last, old item, is_repeat: origin != result)
  claim @next_to_repeat()
    == left_to_repeat((old self).next_to_repeat(), old item, is_repeat: origin != result)

  // Items on other subjects are left alone.
  claim every entry in old @waiting {
    rules.same_subject(entry.item, old item) or @waiting.has(entry)
  }

  claim every id: Id, other: Item {
    if (old self).may_start(id, other) and not rules.same_subject(other, old item) {
      @may_start(id, other)
    }
  }

  id = Id(@submitted)
  @submitted = @submitted.checked_add(1) else out_of_ids()
  newer = Entry(id, origin, item)
  if @last is some(last) and last.is_replaced_by(newer) and not newer.is_repeat() { @last = none }
  if edit @playing is some(playing) and playing.entry.is_replaced_by(newer) {
    playing.replace_with(newer)
  }

  // A replacement keeps the old item's place, or a subject that's often updated might never play.
  if @waiting.find_where(entry => entry.is_replaced_by(newer)) is some(index) {
    proof only_match(@waiting, index, newer.item.subject else "")

    @dropped.push(Drop { id: @waiting[index].id, reason: :replaced(id) })
    @waiting[index] = newer
  } else {
    @waiting.push(newer)
  }

  id
}

// What can still be repeated of this entry, once that item has been queued.
spec fn left_to_repeat(entry: Entry?, queued: Item, is_repeat: Bool) -> Entry? {
  older = try entry
  if is_repeat or not rules.same_subject(older.item, queued) { older } else { none }
}

fn out_of_ids() -> never { panic("every Id has been used") }

// Takes back an item that's no longer wanted. If it's playing, it carries on, but won't come back
// from an interruption or be repeated. If it has already finished, it can no longer be repeated.
// Withdrawing an item that was submitted also withdraws every repeat that came from it.
pub fn Announcer.withdraw(edit self, id: Id) {
  claim never panics
  claim @playing_id() == (old self).playing_id() and @playback() == (old self).playback()
  claim every other: Id { @copies(other) == (old self).copies(other) }
  claim every other: Id, item: Item {
    if @may_start(other, item) { (old self).may_start(other, item) }
  }

  claim every other: Id, origin: Id {
    if @has_origin(other, origin) { (old self).has_origin(other, origin) }
  }

  // That item can't start any more, or be repeated, and nor can its repeats.
  claim if (old self).has_sound_ids() {
    (every entry in @waiting { not entry.answers_to(id) })
      and every item: Item { not @may_start(id, item) }
  }

  claim @last == if old @last is some(last) and last.answers_to(id) { none } else { old @last }

  // Each is dropped as withdrawn. If it's playing, that waits for an interruption.
  claim every drop in old @dropped { @dropped.has(drop) }
  claim if (old self).has_sound_ids() {
    every entry in old @waiting {
      if entry.answers_to(id) { @dropped.has(Drop { id: entry.id, reason: :withdrawn }) }
    }
  }

  claim if old @playing is some(playing) and playing.entry.answers_to(id) {
    @outdated() == :withdrawn and @next_to_repeat() is none
  } else {
    @playing == old @playing
  }

  // Other items are left alone.
  claim every entry in @waiting { (old @waiting).has(entry) }
  claim every entry in old @waiting { entry.answers_to(id) or @waiting.has(entry) }

  if @last is some(last) and last.answers_to(id) { @last = none }
  if edit @playing is some(playing) and playing.entry.answers_to(id) { playing.withdraw() }

  index = @waiting.find_where(entry => entry.answers_to(id)) else return
  if @waiting[index].id == id {
    // This case is only here for speed, since `drop_where` takes ten times as long in a long queue.
    // An item has no repeats until it has finished, so if it's still waiting, nothing else matches.
    proof only_answer(old self, index)

    @waiting.remove(index)
    @dropped.push(Drop { id, reason: :withdrawn })
  } else {
    @drop_where(entry => entry.answers_to(id), _ => :withdrawn)
  }
}

proof fn only_answer(line: Announcer, index: Int) {
  require 0 <= index < line.waiting.size

  spec id = line.waiting[index].id
  claim every other in 0..line.waiting.size {
    if line.has_sound_ids() and other != index { not line.waiting[other].answers_to(id) }
  } by {
    prove line.copies(id) >= 1
    prove line.has_origin(line.waiting[other].id, line.waiting[other].origin)
  }
}

// Takes some entries out of the queue, for the next Update to report.
fn Announcer.drop_where(
  edit self,
  is_leaving: pure fn(Entry) -> Bool,
  reason_for: pure fn(Entry) -> DropReason,
) {
  claim identical(self, Announcer { ..old self, waiting: @waiting, dropped: @dropped })
  claim @waiting == (old @waiting).filter(entry => not is_leaving(entry))
  claim every subject: Text { @waiting_on(subject) <= (old self).waiting_on(subject) }
  claim every id: Id { @copies(id) == (old self).copies(id) }
  claim every drop in old @dropped { @dropped.has(drop) }
  claim @dropped == old @dropped or any entry in old @waiting { is_leaving(entry) }
  claim every entry in @waiting { (old @waiting).has(entry) and not is_leaving(entry) }
  claim every entry in old @waiting {
    if is_leaving(entry) {
      @dropped.has(Drop { id: entry.id, reason: reason_for(entry) })
    } else {
      @waiting.has(entry)
    }
  }

  for at, entry in @waiting {
    invariant every id: Id {
      @dropped.count(drop => drop.id == id)
        == (old @dropped).count(drop => drop.id == id)
          + @waiting[..at].count(passed => passed.id == id and is_leaving(passed))
    }

    if is_leaving(entry) {
      @dropped.push(Drop { id: entry.id, reason: reason_for(entry) })
    }
  }

  @waiting.retain(entry => not is_leaving(entry))
}

// Decides what happens now. A time earlier than one already given counts as that later time, since
// two tasks can read the clock in one order and call this in the other.
pub fn Announcer.advance(edit self, now: MonotonicTime) -> Update {
  claim never panics
  claim terminates

  // A stop is for the item that was playing, and nothing starts on top of that item.
  claim if result.stop is some(stop) { (old self).playing_id() == stop.id }
  claim if result.stop is none and (old self).playing_id() is not none {
    result.start is none and @playing_id() == (old self).playing_id()
  } else {
    @playing_id() == result.start?.id
  }

  // What carries on playing isn't touched.
  claim if result.stop is none and result.start is none {
    @playback() == (old self).playback() and @outdated() == (old self).outdated()
  }

  // The caller is asked back no later than the end of what's playing, and gets its stop then.
  claim if @playing is some(playing) { result.wake_at is some(time) and time <= playing.ends_at }
  claim if old @playing is some(playing) and now >= playing.ends_at { result.stop is not none }

  // The wake time is in the future, and nothing falls due before it.
  claim rules.is_before(@now, result.wake_at)
  claim every later: MonotonicTime {
    if @now <= later and rules.is_before(later, result.wake_at) { @is_quiet_at(later) }
  }

  // The caller is only asked back for a reason, so never by an announcer that's empty.
  claim if result.wake_at is some(time) { @has_event_at(time) }

  claim if (old self).is_quiet_at(@now) {
    result.stop is none and result.start is none and result.dropped.is_empty()
  }

  // What starts suits its window, and is timed from now.
  claim @now == max(old @now, now)
  claim if result.start is some(start) {
    @playing is some(playing)
      and rules.is_right_start(start, playing.entry.item, @now)
      and playing.started_at == @now
      and playing.from == Position { wording: start.wording, segment: start.first_segment }
      and (playing.ends_at - @now).micros() == wording.playing_time(start.segments)
  }

  // What starts was waiting, or has just been interrupted. It resumes from where it was cut if it
  // can, and otherwise restarts.
  claim if result.start is some(start) {
    @returning() is some(entry)
      and ((old @waiting).has(entry) or (old self).is_requeued_as(entry, result.stop, @now))
      and rules.picks_up_right(start, entry.item, entry.interrupted_at(), @now)
  }

  // What starts isn't held, and is judged from the place where it does start.
  claim if result.start is not none and @playing is some(playing) {
    spec end = rules.micros(@now) + rules.first_stretch(playing.entry.item, playing.from)
    not @reserving_at(@now).is_in_the_way(playing.entry.item.urgency, end)
  }

  // The reservations only change as an item stops or starts.
  claim if result.stop is none and result.start is none {
    @reserving_at(@now) == (old self).reserving_at(@now)
  }

  // An item stops early only at a permitted boundary, for a strictly more urgent one. That starts,
  // or else it's the most urgent of those whose reservations the next stretch is in the way of.
  claim if result.stop is some(stop) and old @playing is some(stopped) {
    match stop.reason {
      :finished => stopped.ends_at <= @now
      :interrupted(by) => @now < stopped.ends_at
        and stopped.playback().cut_point(@now, @tolerance) is some(cut)
        and if @playing is some(playing)
            and playing.entry.item.urgency > stopped.entry.item.urgency {
              result.start?.id == by
            } else {
              (old self).reserving_at(@now).is_most_urgent_blocked(
                by,
                stopped.entry.item.urgency,
                stopped.playback().stretch_end(cut.segment),
              )
            }
    }
  }

  // At a permitted boundary, the playing item does stop if its next stretch is in the way.
  claim if (old self).must_clear_at(@now) { result.stop is not none }

  // It also stops there for a more urgent item that could start, and isn't held.
  claim if old @playing is some(playing) {
    every rival in old @waiting, segment: Int {
      if rules.is_ready(rival.item, rival.interrupted_at(), @now)
          and not (old self).reserving_at(@now).holds(rival, @now)
          and rival.item.urgency > playing.entry.item.urgency
          and playing.playback().is_at_boundary(segment, @now, @tolerance) {
        result.stop is not none and result.start is not none
      }
    }
  }

  // An interrupted item waits, from that boundary, unless there's a reason to drop it.
  claim if result.stop?.reason is some(:interrupted(by)) and old @playing is some(stopped) {
    spec id = stopped.entry.id
    spec item = stopped.entry.item
    spec cut = stopped.playback().cut_point(@now, @tolerance)
    if rules.reason_not_to_return(item, stopped.outdated(), by, cut, @now) is some(reason) {
      result.dropped.has(Drop { id, reason })
    } else {
      @is_waiting(id, item, cut) or result.start?.id == id
    }
  }

  // The line isn't silent while something could start, and nothing more urgent was passed over,
  // unless it's held.
  claim if @playing is none or result.start is not none {
    every entry in @waiting {
      if entry.item.not_before <= @now and not @reserving_at(@now).holds(entry, @now) {
        @playing is some(playing) and entry.item.urgency <= playing.entry.item.urgency
      }
    }
  }

  // An item only leaves by being reported, and the caller is asked back while any are left.
  claim every id: Id {
    (old self).copies(id) == @copies(id) + rules.endings(result, id)
  }

  claim if result.wake_at is none {
    every id: Id { @copies(id) == 0 }
  }

  // What was replaced or withdrawn since the last call is reported now.
  claim @dropped.is_empty() and every drop in old @dropped { result.dropped.has(drop) }

  // A waiting item is dropped once it can't finish. Until then it keeps its progress.
  claim every entry in old @waiting {
    if rules.lapse(entry.item, entry.interrupted_at(), @now) is some(reason) {
      result.dropped.has(Drop { id: entry.id, reason })
    } else {
      @waiting.has(entry) or (result.start is not none and @returning() == entry)
    }
  }

  // What finishes becomes the last announcement, and nothing else changes that.
  claim @last
    == if result.stop?.reason == :finished { (old self).next_to_repeat() } else { old @last }
  claim if result.start is not none {
    @next_to_repeat() == @returning()
  } else if result.stop is none {
    @next_to_repeat() == (old self).next_to_repeat()
  }

  // What starts was queued under that id, and nothing that was ruled out comes back.
  claim if result.start is some(start) and @playing is some(playing) {
    (old self).may_start(start.id, playing.entry.item)
  }

  claim every id: Id, item: Item {
    if @may_start(id, item) { (old self).may_start(id, item) }
  }

  claim every id: Id, origin: Id {
    if @has_origin(id, origin) { (old self).has_origin(id, origin) }
  }

  @now = max(@now, now)
  var reservations = ReservationIndex(@waiting, @now, @tolerance)
  stop = @stop_if_due(reservations)
  prove every entry in @waiting {
    (old @waiting).has(entry) or (old self).is_requeued_as(entry, stop, @now)
  }

  // An interrupted item's reservation stands again. That of an item that starts can be left in,
  // since it only holds items that couldn't interrupt it anyway.
  if stop?.reason is some(:interrupted(_)) {
    reservations = ReservationIndex(@waiting, @now, @tolerance)
  }

  start = @start_if_free(reservations)

  prove if start is not none {
    @returning() is some(entry)
      and ((old @waiting).has(entry) or (old self).is_requeued_as(entry, stop, @now))
  }

  // Only an item that finished has left so far. The proof is slow without this step.
  prove every id: Id {
    (old self).copies(id) == @copies(id) + Int(stop == Stop { id, reason: :finished })
  }

  // If nothing was due, nothing has changed but the time. This too makes the proof quicker.
  prove if (old self).is_quiet_at(@now) {
    stop is none and start is none and @waiting == old @waiting and @dropped.is_empty()
  }

  // This comes last, since an item that was just interrupted may already be stale.
  @drop_stale()
  dropped = replace(edit @dropped, [])
  prove @is_quiet_at(@now)
  Update { stop, start, dropped, wake_at: @wake_at(reservations) }
}

// Stops the playing item if it has finished, or if it has to give way at a boundary.
fn Announcer.stop_if_due(edit self, reservations: ReservationIndex) -> Stop? {
  proved require reservations.all == @reserving_at(@now)
  claim @now == old @now and @tolerance == old @tolerance and @submitted == old @submitted
  claim if result?.reason is some(:interrupted(_)) and old @playing is some(stopped) {
    reservations.all.agrees_above(@reserving_at(@now), stopped.entry.item.urgency)
  } else {
    @waiting == old @waiting
  }

  claim every id: Id {
    (old self).copies(id) == @copies(id) + Int(result == Stop { id, reason: :finished })
  }

  claim @last == if result?.reason == :finished { (old self).next_to_repeat() } else { old @last }
  claim every subject: Text { @live_on(subject) <= (old self).live_on(subject) }
  claim every drop in old @dropped { @dropped.has(drop) }
  claim every entry in old @waiting { @waiting.has(entry) }
  claim every entry in @waiting {
    (old @waiting).has(entry) or (old self).is_requeued_as(entry, result, @now)
  }

  claim if result is none {
    identical(self, old self)
      and rules.is_before(@now, @playing?.ends_at)
      and not @must_clear_at(@now)
      and (@playing is none or not (@next_up() is some(rival) and @is_open_to(rival.item, @now)))
  }

  claim if result is some(stop) {
    @playing is none
      and old @playing is some(stopped)
      and stop.id == stopped.entry.id
      and (stop.reason is :finished) == (stopped.ends_at <= @now)
  }

  claim if result?.reason is some(:interrupted(by)) and old @playing is some(stopped) {
    spec urgency = stopped.entry.item.urgency
    stopped.playback().cut_point(@now, @tolerance) is some(cut)
      and if @next_up() is some(rival) and rival.item.urgency > urgency {
        rival.id == by and (old @waiting).has(rival)
      } else {
        reservations.all.is_most_urgent_blocked(
          by,
          urgency,
          stopped.playback().stretch_end(cut.segment),
        )
      }
  }

  claim if result?.reason is some(:interrupted(by)) and old @playing is some(stopped) {
    spec id = stopped.entry.id
    if stopped.outdated() is some(reason) {
      @dropped.has(Drop { id, reason })
    } else if stopped.entry.item.when_interrupted is :drop {
      @dropped.has(Drop { id, reason: :interrupted(by) })
    } else {
      @is_waiting(id, stopped.entry.item, stopped.playback().cut_point(@now, @tolerance))
    }
  }

  playing = try @playing
  if @now >= playing.ends_at { return @finish() }

  segment = try playing.cut_point(@now, @tolerance)
  if next_in_line(@waiting, reservations, @now) is some(index)
      and playing.yields_to(@waiting[index]) {
    return @interrupt(segment, @waiting[index].id)
  }

  @interrupt(
    segment,
    try reservations.first_blocked(playing.entry.item.urgency, playing.stretch_end(@now)),
  )
}

// Stops the playing item at its end, and keeps it if it can be repeated.
fn Announcer.finish(edit self) -> Stop {
  proved require @playing is not none

  playing = @playing.take() else panic("only a playing item can finish")
  stop = Stop { id: playing.entry.id, reason: :finished }
  @last = if playing.is_repeatable() { playing.into_entry() } else { none }
  stop
}

// Stops the playing item before this segment, and drops it or queues it ahead of its equals.
fn Announcer.interrupt(edit self, segment: Size, by: Id) -> Stop {
  proved require @playing is some(playing)
    and playing.has_segment_after_first(segment)
    and playing.entry.item.has_opened(@now)
  claim every id: Id { @copies(id) == (old self).copies(id) }
  claim if old @playing is some(stopped) {
    (old self).reserving_at(@now).agrees_above(@reserving_at(@now), stopped.entry.item.urgency)
  }

  claim if (old self).next_up() is some(rival)
      and old @playing is some(stopped)
      and stopped.yields_to(rival) {
    @next_up() == rival
  }

  playing = @playing.take() else panic("only a playing item has a cut point")
  id = playing.entry.id
  spec urgency = playing.entry.item.urgency
  spec before = (old self).reserving_at(@now)
  if playing.outdated() is some(reason) {
    @dropped.push(Drop { id, reason })
  } else if playing.entry.item.when_interrupted is :drop {
    @dropped.push(Drop { id, reason: :interrupted(by) })
  } else {
    @waiting.insert(0, playing.interrupted_before(segment))
    proof same_clear_by_times(before, @reserving_at(@now), urgency)
    proof choice_after_insert(@waiting[0], old @waiting, before, @reserving_at(@now), @now)
  }

  Stop { id, reason: :interrupted(by) }
}

fn Announcer.start_if_free(edit self, reservations: ReservationIndex) -> Start? {
  proved require reservations.all == @reserving_at(@now)
  claim identical(self, Announcer { ..old self, playing: @playing, waiting: @waiting })
  claim if @playing is some(playing) {
    reservations.all.agrees_above(@reserving_at(@now), playing.entry.item.urgency)
  }

  claim every id: Id { @copies(id) == (old self).copies(id) }
  claim every subject: Text { @live_on(subject) == (old self).live_on(subject) }
  claim every entry in @waiting { (old @waiting).has(entry) }
  claim every entry in old @waiting {
    @waiting.has(entry) or (result is not none and @returning() == entry)
  }

  claim (result is not none) == (old @playing is none and (old self).next_up() is not none)
  claim if result is none { identical(self, old self) }
  claim if result is some(start) {
    @playing is some(playing)
      and playing.outdated() is none
      and playing.is_repeatable()
      and (old self).next_up() == playing.entry
      and start.id == playing.entry.id
      and rules.is_right_start(start, playing.entry.item, @now)
      and rules.picks_up_right(start, playing.entry.item, playing.entry.interrupted_at(), @now)
      and playing.started_at == @now
      and playing.from == Position { wording: start.wording, segment: start.first_segment }
      and playing.from
        == rules.start_point(playing.entry.item, playing.entry.interrupted_at(), @now)
      and (playing.ends_at - @now).micros() == wording.playing_time(start.segments)
  }

  if @playing is not none { return none }
  index = try next_in_line(@waiting, reservations, @now)
  playing = Playing(@waiting.remove(index), @now)
  start = playing.start_instruction()
  proof same_clear_by_times(reservations.all, @reserving_at(@now), playing.entry.item.urgency)
  @playing = playing
  start
}

fn Announcer.drop_stale(edit self) {
  claim identical(self, Announcer { ..old self, waiting: @waiting, dropped: @dropped })
  claim every entry in @waiting { (old @waiting).has(entry) and not entry.is_stale(@now) }
  claim every entry in old @waiting { entry.is_stale(@now) or @waiting.has(entry) }
  claim @reserving_at(@now) == (old self).reserving_at(@now)
  claim every entry in old @waiting {
    if rules.lapse(entry.item, entry.interrupted_at(), @now) is some(reason) {
      @dropped.has(Drop { id: entry.id, reason })
    }
  }

  now = @now
  proof same_without_stale(@waiting, now, @tolerance)
  @drop_where(
    entry => entry.is_stale(now),
    entry => if entry.item.could_ever_fit() { :stale } else { :window_too_short },
  )
}

// Returns the earliest time at which there could be something to report.
fn Announcer.wake_at(self, reservations: ReservationIndex) -> MonotonicTime? {
  proved require every entry in @waiting { not entry.is_stale(@now) }
  proved require @can_go_by(reservations.all)
  claim if @is_quiet_at(@now) { rules.is_before(@now, result) }
  claim if result is some(time) { @has_event_at(time) }
  claim if result is none { @playing is none and @waiting.is_empty() }
  claim every later: MonotonicTime {
    if @is_quiet_at(@now) and @now <= later and rules.is_before(later, result) {
      @is_quiet_at(later)
    }
  }

  var times = @waiting.map(entry => @wake_time_for(entry, reservations))
  if @playing is some(playing) { times.push(@next_stop(playing, reservations)) }
  earliest = times.min()

  prove every later: MonotonicTime {
    if @is_quiet_at(@now) and @now <= later and rules.is_before(later, earliest) {
      @is_quiet_at(later)
    }
  } by {
    stays_quiet(self, later)
  }

  earliest
}

// Returns when an entry's window opens or it goes stale. If it's held, a change of wording may
// release it sooner. So may another entry's window, but that entry asks for its own wake time.
fn Announcer.wake_time_for(self, entry: Entry, reservations: ReservationIndex) -> MonotonicTime {
  proved require not entry.is_stale(@now) and @can_go_by(reservations.all)
  claim result > @now and @is_wake_time_for(entry, result)
  claim every later: MonotonicTime {
    if @now <= later < result { @is_unchanged_at(entry, later) }
  }

  is_held = @is_contender(entry) and reservations.holds(entry, @now)
  if is_held { entry.plan_expiry(@now) } else { entry.opening_or_lapse(@now) }
}

// Returns when the playing item ends, or the first boundary at which it might have to stop.
fn Announcer.next_stop(self, playing: Playing, reservations: ReservationIndex) -> MonotonicTime {
  proved require @playing == playing and @can_go_by(reservations.all)
  claim result <= playing.ends_at and playing.playback().has_event_at(result)
  claim if @now < playing.ends_at { @now < result }
  claim every later: MonotonicTime {
    if @now <= later < result { @is_playing_on_at(later) }
  }

  // A contender that reserves takes the next boundary even if it's held.
  has_rival = @waiting.any(entry => {
    @is_contender(entry) and (entry.item.reserves or not reservations.holds(entry, @now))
  })

  if has_rival { return playing.stretch_end(@now) }
  if reservations.last_chance(playing) is some(at) and at > @now { at } else { playing.ends_at }
}

// Whether an entry's window is open, and it's more urgent than anything that's playing.
fn Announcer.is_contender(self, entry: Entry) -> Bool {
  entry.item.has_opened(@now)
    and if @playing is some(playing) { playing.yields_to(entry) } else { true }
}

// Returns the index of the first of the most urgent entries that could start now, and aren't held.
fn next_in_line(waiting: [Entry], reservations: ReservationIndex, now: MonotonicTime) -> Int? {
  claim if result is some(index) {
    0 <= index < waiting.size and first_choice(waiting, reservations.all, now) == waiting[index]
  } else {
    first_choice(waiting, reservations.all, now) is none
  }

  var best: Int? = none
  for index, entry in waiting {
    // `best` is the choice among the entries that have been passed.
    invariant if best is some(other) {
      0 <= other < index and first_choice(waiting[..index], reservations.all, now) == waiting[other]
    } else {
      first_choice(waiting[..index], reservations.all, now) is none
    }

    if best is some(other) and waiting[other].item.urgency >= entry.item.urgency { continue }
    if entry.can_start(now) and not reservations.holds(entry, now) { best = index }
  }

  best
}

// The claims above are written in terms of these definitions, which are never compiled.

internal spec fn Announcer.queue(self) -> [Entry] { @waiting }

internal spec fn Announcer.playing_entry(self) -> Entry? { @playing?.entry }

// How many times the announcer holds this id, as playing, waiting, or dropped but not yet reported.
internal spec fn Announcer.copies(self, id: Id) -> Int {
  @waiting.count(entry => entry.id == id)
    + @dropped.count(drop => drop.id == id)
    + if @playing_id() == id { 1 } else { 0 }
}

// Whether no id is held twice, and no item is held along with a repeat of it. A new announcer is
// like this, and the claims on the type say that every method keeps it so.
internal spec fn Announcer.has_sound_ids(self) -> Bool {
  @has_distinct_ids() and @only_repeats_what_is_over()
}

// Whether each id is held at most once, and only if it has been given out.
internal spec fn Announcer.has_distinct_ids(self) -> Bool {
  @submitted >= 0 and every id: Id { @copies(id) <= Int(0 <= Int(id) < @submitted) }
}

// Whether this item is held under this id, and could yet start, resume or restart.
internal spec fn Announcer.may_start(self, id: Id, item: Item) -> Bool {
  (any entry in @waiting { entry.id == id and entry.item == item })
    or (@returning() is some(entry) and entry.id == id and entry.item == item)
}

// Whether this item is held under this id, and could be repeated, now or once it finishes.
internal spec fn Announcer.may_repeat(self, id: Id, item: Item) -> Bool {
  (@last is some(entry) and entry.id == id and entry.item == item)
    or (@next_to_repeat() is some(entry) and entry.id == id and entry.item == item)
}

// Whether an item that's waiting, playing or the last announcement has this id and this origin.
internal spec fn Announcer.has_origin(self, id: Id, origin: Id) -> Bool {
  (any entry in @waiting { entry.id == id and entry.origin == origin })
    or (@playing is some(playing) and playing.entry.id == id and playing.entry.origin == origin)
    or (@last is some(last) and last.id == id and last.origin == origin)
}

// Whether the last announcement, and whatever a repeat came from, have been reported as over.
internal spec fn Announcer.only_repeats_what_is_over(self) -> Bool {
  (if @last is some(last) { @is_over(last.id) } else { true }) and every id: Id, origin: Id {
    if @has_origin(id, origin) { origin == id or @is_over(origin) }
  }
}

spec fn Announcer.is_over(self, id: Id) -> Bool { 0 <= Int(id) < @submitted and @copies(id) == 0 }

// Whether this item is in the queue, having been cut there.
internal spec fn Announcer.is_waiting(self, id: Id, item: Item, cut: Position?) -> Bool {
  any entry in @waiting {
    entry.id == id and entry.item == item and entry.interrupted_at() == cut
  }
}

// Whether the next Update will report this drop.
internal spec fn Announcer.is_leaving(self, id: Id, reason: DropReason) -> Bool {
  @dropped.has(Drop { id, reason })
}

// Whether there would be nothing to stop, start or drop at this time.
internal spec fn Announcer.is_quiet_at(self, time: MonotonicTime) -> Bool {
  @dropped.is_empty()
    and rules.is_before(time, @playing?.ends_at)
    and not @must_clear_at(time)
    and every entry in @waiting {
      rules.has_time(entry.item, entry.interrupted_at(), time)
        and not (entry.item.not_before <= time
          and @is_open_to(entry.item, time)
          and not @reserving_at(time).holds(entry, time))
    }
}

internal spec fn Announcer.reserving_at(self, time: MonotonicTime) -> ReservingEntries {
  reserving_entries(@waiting, time, @tolerance)
}

// Whether these match the standing reservations, for the playing item and anything more urgent.
spec fn Announcer.can_go_by(self, reserving: ReservingEntries) -> Bool {
  playing = @playing else return reserving == @reserving_at(@now)
  reserving.agrees_above(@reserving_at(@now), playing.entry.item.urgency)
}

// Whether the playing item is at a usable boundary, and its next stretch is in the way.
internal spec fn Announcer.must_clear_at(self, time: MonotonicTime) -> Bool {
  playback = @playback() else return false
  any segment: Int {
    playback.is_at_boundary(segment, time, @tolerance)
      and @reserving_at(time).is_in_the_way(playback.item.urgency, playback.stretch_end(segment))
  }
}

// Whether this stop interrupts the playing item, and leaves it waiting as this entry.
internal spec fn Announcer.is_requeued_as(
  self,
  entry: Entry,
  stop: Stop?,
  time: MonotonicTime,
) -> Bool {
  stop?.reason is some(:interrupted(_))
    and @returning() is some(stopped)
    and stopped.item.when_interrupted is not :drop
    and entry.id == stopped.id
    and entry.origin == stopped.origin
    and entry.item == stopped.item
    and entry.interrupted_at() == @playback()?.cut_point(time, @tolerance)
}

// Whether this is exactly when the playing item ends or reaches a permitted boundary, or a waiting
// item's window opens or its time runs out, or a held item's window forces another wording.
spec fn Announcer.has_event_at(self, time: MonotonicTime) -> Bool {
  (@playback() is some(playback) and playback.has_event_at(time))
    or any entry in @waiting { @is_wake_time_for(entry, time) }
}

spec fn Announcer.is_wake_time_for(self, entry: Entry, time: MonotonicTime) -> Bool {
  rules.opens_or_lapses_at(entry.item, entry.interrupted_at(), time)
    or (@reserving_at(@now).holds(entry, @now)
      and rules.is_reworded_at(entry.item, entry.interrupted_at(), time))
}

// Whether an entry won't have opened or gone stale by then, or changed wording if that matters.
spec fn Announcer.is_unchanged_at(self, entry: Entry, later: MonotonicTime) -> Bool {
  opaque

  rules.has_time(entry.item, entry.interrupted_at(), later)
    and entry.item.has_opened(later) == entry.item.has_opened(@now)
    and if @is_contender(entry) and @reserving_at(@now).holds(entry, @now) {
      rules.start_point(entry.item, entry.interrupted_at(), later)
        == rules.start_point(entry.item, entry.interrupted_at(), @now)
    } else {
      true
    }
}

// Whether the playing item won't have ended by then, or reached a new boundary that matters.
spec fn Announcer.is_playing_on_at(self, later: MonotonicTime) -> Bool {
  opaque

  playing = @playing else return true
  playback = playing.playback()
  reserving = @reserving_at(@now)
  later < playing.ends_at and every segment: Int {
    if playback.is_at_boundary(segment, later, @tolerance)
        and not playback.is_at_boundary(segment, @now, @tolerance) {
      (every entry in @waiting {
        if @is_contender(entry) { reserving.holds(entry, @now) and not entry.item.reserves }
      })
        and (not reserving.is_in_the_way(playback.item.urgency, playback.stretch_end(segment))
          or reserving.is_in_the_way(playback.item.urgency, rules.micros(later)))
    }
  }
}

proof fn stays_quiet(line: Announcer, later: MonotonicTime) {
  require line.is_quiet_at(line.now) and line.now <= later and line.is_playing_on_at(later)
  require every entry in line.waiting { line.is_unchanged_at(entry, later) }
  claim line.is_quiet_at(later)

  before = line.reserving_at(line.now)
  after = line.reserving_at(later)
  same_clear_by_times(before, after, Int.min_value())
  same_clear_by_times(after, before, Int.min_value())
}

// Whether the line is free, or at a boundary where this item is urgent enough to interrupt.
spec fn Announcer.is_open_to(self, item: Item, time: MonotonicTime) -> Bool {
  playing = @playing else return true
  item.urgency > playing.entry.item.urgency
    and any segment: Int { playing.playback().is_at_boundary(segment, time, @tolerance) }
}

// Whether each subject has at most one item that could yet start, resume or restart.
internal spec fn Announcer.has_one_per_subject(self) -> Bool {
  every subject: Text { @live_on(subject) <= 1 }
}

spec fn Announcer.live_on(self, subject: Text) -> Int {
  @waiting_on(subject) + Int(@returning()?.item.subject == subject)
}

// The entry that would start if the line were free.
spec fn Announcer.next_up(self) -> Entry? { first_choice(@waiting, @reserving_at(@now), @now) }

// The first of the most urgent entries that could start, and aren't held.
spec fn first_choice(waiting: [Entry], reserving: ReservingEntries, now: MonotonicTime) -> Entry? {
  opaque

  claim if result is some(chosen) {
    waiting.has(chosen) and is_free_to_start(chosen, reserving, now)
  }

  claim every entry in waiting {
    if is_free_to_start(entry, reserving, now) {
      result is some(chosen) and entry.item.urgency <= chosen.item.urgency
    }
  }

  last = waiting.last() else return none
  best = first_choice(waiting[..waiting.size - 1], reserving, now)
  is_beaten = best is some(other) and other.item.urgency >= last.item.urgency
  if is_beaten or not is_free_to_start(last, reserving, now) { best } else { last }
}

spec fn is_free_to_start(entry: Entry, reserving: ReservingEntries, now: MonotonicTime) -> Bool {
  rules.is_ready(entry.item, entry.interrupted_at(), now) and not reserving.holds(entry, now)
}

// An entry that's put first in the queue doesn't get ahead of one that's more urgent, or hold it.
proof fn choice_after_insert(
  first: Entry,
  waiting: [Entry],
  before: ReservingEntries,
  after: ReservingEntries,
  now: MonotonicTime,
) {
  require before.agrees_above(after, first.item.urgency)
  claim if first_choice(waiting, before, now) is some(chosen)
      and chosen.item.urgency > first.item.urgency {
    first_choice([first] + waiting, after, now) == chosen
  }

  if waiting.size > 0 {
    choice_after_insert(first, waiting[..waiting.size - 1], before, after, now)
  }
}

// The playing entry, unless it has been replaced or withdrawn.
spec fn Announcer.returning(self) -> Entry? {
  playing = try @playing
  if playing.outdated() is none { playing.entry } else { none }
}

// The playing entry, if it could be repeated once it finishes.
internal spec fn Announcer.next_to_repeat(self) -> Entry? {
  playing = try @playing
  if playing.is_repeatable() { playing.entry } else { none }
}

internal spec fn Announcer.playback(self) -> Playback? { (try @playing).playback() }

// Why the playing item won't come back from an interruption, if it was replaced or withdrawn.
internal spec fn Announcer.outdated(self) -> DropReason? { (try @playing).outdated() }

spec fn Announcer.waiting_on(self, subject: Text) -> Int {
  @waiting.count(entry => entry.item.subject == subject)
}

// An item that's in the queue is nowhere else.
internal proof fn waits_in_one_place(line: Announcer, id: Id) {
  require line.has_distinct_ids()
  claim every entry in line.waiting {
    if entry.id == id {
      line.copies(id) == 1
        and line.playing_id() != id
        and (every drop in line.dropped { drop.id != id })
        and every other in line.waiting { other.id != id or other == entry }
    }
  }
}

proof fn only_match(waiting: [Entry], index: Int, subject: Text) {
  require 0 <= index < waiting.size and waiting[index].item.subject == subject
  claim if waiting.count(entry => entry.item.subject == subject) <= 1 {
    every other in 0..waiting.size { other == index or waiting[other].item.subject != subject }
  }
}
