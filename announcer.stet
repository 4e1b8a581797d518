// A queue for a single voice or display line. It decides which announcements interrupt, wait,
// resume, shorten or go stale.
//
// It has no clock and makes no sound. Give it items with `submit`, call `advance` with the time,
// and carry out the Update that comes back.

pub module

must only panic explicitly

import ./entry { Entry, Playing }
import ./item as items { Position }
import ./reservations { ReservationIndex }
import ./reserving_entries {
  ReservingEntries, reserving_entries, same_clear_by_times, same_without_stale,
}
import ./rules { Playback }
import ./update
import ./wording

// The first two parts are only for claims. The others have the helpers that these methods call.
part announcer/promises, announcer/terms
part announcer/queue, announcer/line, announcer/choosing, announcer/waking

pub type Item = items.Item
pub type Recovery = items.Recovery
pub type Segment = wording.Segment
pub type Wording = wording.Wording
pub type InvalidWording = wording.InvalidWording
pub type Id = update.Id
pub type Update = update.Update
pub type Start = update.Start
pub type StartKind = update.StartKind
pub type Stop = update.Stop
pub type StopReason = update.StopReason
pub type Drop = update.Drop
pub type DropReason = update.DropReason

// How long after a permitted boundary an item may still be interrupted. No timer is exact, so with
// none at all, a caller on a real clock would miss every boundary. However long it is, a boundary
// can't be used once the segment after it is over.
pub type Tolerance = Duration where it >= 0s

pub type Announcer {
  internal readonly tolerance: Tolerance,
  internal readonly now: MonotonicTime = MonotonicTime.distant_past(),
  internal readonly submitted: Int = 0,
  playing: Playing? = none,

  // Equally urgent items play in this order.
  waiting: List<Entry> = [],

  // The next Update reports these.
  dropped: List<Drop> = [],

  // The last announcement, which is the one that an Update most recently reported as finished. It's
  // forgotten once it's withdrawn or there's newer word on its subject, so that it isn't repeated.
  internal readonly last: Entry? = none,
}
  claim every pub method { @tolerance == old @tolerance }
  claim every pub method {
    if (old self).has_one_per_subject() { @has_one_per_subject() }
  }
  claim every pub method {
    if (old self).has_distinct_ids() { @has_distinct_ids() }
  }
  claim every pub method {
    if (old self).has_distinct_ids() and (old self).only_repeats_what_is_over() {
      @only_repeats_what_is_over()
    }
  }

pub fn Announcer.new(tolerance: Tolerance = 50ms) -> Announcer { Announcer { tolerance } }

// Returns the item that has been started and not yet stopped.
pub fn Announcer.playing_id(self) -> Id? { @playing?.entry.id }

// Queues an item. Nothing starts until `advance`, so items that arrive together compete fairly.
pub fn Announcer.submit(edit self, take item: Item) -> Id {
  claim never panics except [out_of_ids]

  // The claims on `enqueue` say what happens to the other items.
  claim result == Id(old @submitted) and @is_waiting(result, old item, none)
  claim @has_origin(result, result)

  @enqueue(item, origin: Id(@submitted))
}

// Queues the last announcement again, as a new item. A time to finish by takes the place of the
// original's. Without one, it has at least as long as a waiting repeat that it replaces. Returns
// none if nothing has finished, or if the last announcement has been withdrawn or there's newer
// word on its subject.
pub fn Announcer.repeat_last(edit self, finish_by: MonotonicTime? = none) -> Id? {
  claim never panics except [out_of_ids]
  claim (result is none) == (old @last is none)
  claim if result is none { identical(self, old self) }
  claim if result is some(id) and old @last is some(last) {
    spec time = finish_by else (old self).time_to_repeat(last.item)
    id == Id(old @submitted)
      and @is_waiting(id, Item { ..last.item, finish_by: time }, none)
      and @has_origin(id, last.origin)
  }

  last = try @last
  prove @has_origin(last.id, last.origin)

  @enqueue(Item { ..last.item, finish_by: finish_by else @time_to_repeat(last.item) }, last.origin)
}

// Takes back an item that's no longer wanted. If it's playing, it carries on, but won't come back
// from an interruption or be repeated. If it has already finished, it can no longer be repeated.
// Withdrawing an item that was submitted also withdraws every repeat that came from it.
pub fn Announcer.withdraw(edit self, id: Id) {
  claim never panics
  claim @playing_id() == (old self).playing_id() and @playback() == (old self).playback()
  claim every other: Id { @copies(other) == (old self).copies(other) }
  claim every other: Id, item: Item {
    if @may_start(other, item) { (old self).may_start(other, item) }
  }

  claim every other: Id, origin: Id {
    if @has_origin(other, origin) { (old self).has_origin(other, origin) }
  }

  // That item can't start any more, or be repeated, and nor can its repeats.
  claim if (old self).has_sound_ids() {
    (every entry in @waiting { not entry.answers_to(id) })
      and every item: Item { not @may_start(id, item) }
  }

  claim @last == if old @last is some(last) and last.answers_to(id) { none } else { old @last }

  // Each is dropped as withdrawn. If it's playing, that waits for an interruption.
  claim every drop in old @dropped { @dropped.has(drop) }
  claim if (old self).has_sound_ids() {
    every entry in old @waiting {
      if entry.answers_to(id) { @dropped.has(Drop { id: entry.id, reason: :withdrawn }) }
    }
  }

  claim if old @playing is some(playing) and playing.entry.answers_to(id) {
    @outdated() == :withdrawn and @next_to_repeat() is none
  } else {
    @playing == old @playing
  }

  // Other items are left alone.
  claim every entry in @waiting { (old @waiting).has(entry) }
  claim every entry in old @waiting { entry.answers_to(id) or @waiting.has(entry) }

  if @last is some(last) and last.answers_to(id) { @last = none }
  if edit @playing is some(playing) and playing.entry.answers_to(id) { playing.withdraw() }

  index = @waiting.find_where(entry => entry.answers_to(id)) else return
  if @waiting[index].id == id {
    // This case is only here for speed, since `drop_where` is much slower in a long queue.
    // An item has no repeats until it has finished, so if it's still waiting, nothing else matches.
    proof only_answer(old self, index)

    @waiting.remove(index)
    @dropped.push(Drop { id, reason: :withdrawn })
  } else {
    @drop_where(entry => entry.answers_to(id), _ => :withdrawn)
  }
}

// Decides what happens now. A time earlier than one already given counts as that later time, since
// two tasks can read the clock in one order and call this in the other.
pub fn Announcer.advance(edit self, now: MonotonicTime) -> Update {
  claim never panics
  claim terminates
  claim @now == max(old @now, now)

  // announcer/promises.stet spells out each of these.
  claim pairs_starts_and_stops(old self, self, result)
  claim stops_for_a_reason(old self, self, result)
  claim gives_way(old self, self, result)
  claim requeues_or_drops(old self, self, result)

  claim starts_from_the_queue(old self, self, result)
  claim starts_in_time(self, result)
  claim starts_nothing_held(self, result)
  claim starts_the_most_urgent(self, result)

  claim drops_what_is_due(old self, self, result)
  claim loses_nothing(old self, self, result)
  claim revives_nothing(old self, self)

  claim remembers_the_last(old self, self, result)
  claim otherwise_carries_on(old self, self, result)

  claim is_empty_if_quiet(old self, self, result)
  claim misses_nothing(self, result)
  claim wakes_for_a_reason(self, result)

  @now = max(@now, now)
  var reservations = ReservationIndex(@waiting, @now, @tolerance)
  stop = @stop_if_due(reservations)

  // An interrupted item's reservation stands again. That of an item that starts can be left in,
  // since it only holds items that couldn't interrupt it anyway.
  if stop?.reason is some(:interrupted(_)) {
    reservations = ReservationIndex(@waiting, @now, @tolerance)
  }

  start = @start_if_free(reservations)

  // This comes last, since an item that was just interrupted may already be stale.
  @drop_stale()
  dropped = replace(edit @dropped, [])
  Update { stop, start, dropped, wake_at: @wake_at(reservations) }
}
