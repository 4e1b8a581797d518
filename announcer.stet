// A queue for a single voice or display line. It decides which announcements interrupt, wait,
// resume, shorten or go stale.
//
// It has no clock and makes no sound. Give it items with `submit`, call `advance` with the time,
// and carry out the Update that comes back.

pub module

import ./item as items
import ./update
import ./wording { Boundary }

pub type Item = items.Item
pub type Segment = wording.Segment
pub type Wording = wording.Wording
pub type InvalidWording = wording.InvalidWording
pub type Id = update.Id
pub type Update = update.Update
pub type Start = update.Start
pub type Stop = update.Stop
pub type StopReason = update.StopReason
pub type Drop = update.Drop
pub type DropReason = update.DropReason

type Entry { id: Id, item: Item }
type Playing { entry: Entry, boundaries: List<Boundary>, ends_at: MonotonicTime }

// How long after a permitted boundary an item may still be interrupted. No timer is exact, so with
// none at all, a caller on a real clock would miss every boundary.
pub type Tolerance = Duration where it >= 0s

pub type Announcer {
  tolerance: Tolerance,
  now: MonotonicTime = MonotonicTime.distant_past(),
  submitted: Int = 0,
  playing: Playing? = none,

  // Equally urgent items play in this order.
  waiting: List<Entry> = [],

  // The next Update reports these.
  dropped: List<Drop> = [],
}

pub fn Announcer.new(tolerance: Tolerance = 50ms) -> Announcer { Announcer { tolerance } }

// Queues an item. Nothing starts until `advance`, so items that arrive together compete fairly.
pub fn Announcer.submit(edit self, take item: Item) -> Id {
  id = Id(@submitted)
  @submitted += 1
  @waiting.push(Entry { id, item })
  id
}

// Decides what happens now. A time earlier than one already given counts as that later time, since
// two tasks can read the clock in one order and call this in the other.
pub fn Announcer.advance(edit self, now: MonotonicTime) -> Update {
  @now = max(@now, now)
  stop = @stop_if_due()
  @drop_stale()
  start = if @playing is none { @start_next() } else { none }
  Update { stop, start, dropped: replace(edit @dropped, []) }
}

fn Announcer.stop_if_due(edit self) -> Stop? {
  reason = try @stop_reason(try @playing)
  playing = try @playing.take()
  stop = Stop { id: playing.entry.id, reason }
  match reason {
    :finished => {}
    :interrupted(_) => @waiting.insert(0, playing.entry)
  }

  stop
}

fn Announcer.stop_reason(self, playing: Playing) -> StopReason? {
  if @now >= playing.ends_at { return :finished }

  boundary = try playing.boundaries.last_where(boundary => boundary.at <= @now)
  if @now - boundary.at > @tolerance { return none }
  rival = @waiting[try next_in_line(@waiting, @now)]
  if rival.item.urgency > playing.entry.item.urgency { :interrupted(rival.id) } else { none }
}

fn Announcer.drop_stale(edit self) {
  now = @now
  for entry in @waiting {
    if entry.item.longest_fitting(now) is not none { continue }
    reason: DropReason = if entry.item.could_ever_fit() { :stale } else { :window_too_short }
    @dropped.push(Drop { id: entry.id, reason })
  }

  @waiting.retain(entry => entry.item.longest_fitting(now) is not none)
}

fn Announcer.start_next(edit self) -> Start? {
  entry = @waiting.remove(try next_in_line(@waiting, @now))
  index = entry.item.longest_fitting(@now) else panic("the next in line can start")
  chosen = entry.item.wordings[index]
  start = Start { id: entry.id, wording: index, segments: chosen.segments }
  ends_at = @now + chosen.length
  @playing = Playing { entry, boundaries: chosen.boundaries(@now), ends_at }
  start
}

// Returns the index of the first of the most urgent entries that could start now.
fn next_in_line(waiting: [Entry], now: MonotonicTime) -> Int? {
  var best: Int? = none
  for index, entry in waiting {
    if not entry.item.has_opened(now) or entry.item.longest_fitting(now) is none { continue }
    if best is some(other) and waiting[other].item.urgency >= entry.item.urgency { continue }
    best = index
  }

  best
}
