// A queue for a single voice or display line. It decides which announcements interrupt, wait,
// resume, shorten or go stale.
//
// It has no clock and makes no sound. Give it items with `submit`, call `advance` with the time,
// and carry out the Update that comes back.

pub module

import ./item as items
import ./update
import ./wording

pub type Item = items.Item
pub type Segment = wording.Segment
pub type Wording = wording.Wording
pub type InvalidWording = wording.InvalidWording
pub type Id = update.Id
pub type Update = update.Update
pub type Start = update.Start
pub type Stop = update.Stop
pub type StopReason = update.StopReason
pub type Drop = update.Drop
pub type DropReason = update.DropReason

type Entry { id: Id, item: Item }
type Playing { entry: Entry, ends_at: MonotonicTime }

pub type Announcer {
  now: MonotonicTime = MonotonicTime.distant_past(),
  submitted: Int = 0,
  playing: Playing? = none,

  // Equally urgent items play in this order.
  waiting: List<Entry> = [],

  // The next Update reports these.
  dropped: List<Drop> = [],
}

pub fn Announcer.new() -> Announcer { Announcer {} }

// Queues an item. Nothing starts until `advance`, so items that arrive together compete fairly.
pub fn Announcer.submit(edit self, take item: Item) -> Id {
  id = Id(@submitted)
  @submitted += 1
  @waiting.push(Entry { id, item })
  id
}

// Decides what happens now. A time earlier than one already given counts as that later time, since
// two tasks can read the clock in one order and call this in the other.
pub fn Announcer.advance(edit self, now: MonotonicTime) -> Update {
  @now = max(@now, now)
  @drop_stale()
  stop = @stop_if_due()
  start = if @playing is none { @start_next() } else { none }
  Update { stop, start, dropped: replace(edit @dropped, []) }
}

fn Announcer.drop_stale(edit self) {
  now = @now
  for entry in @waiting {
    if entry.item.longest_fitting(now) is not none { continue }
    reason: DropReason = if entry.item.could_ever_fit() { :stale } else { :window_too_short }
    @dropped.push(Drop { id: entry.id, reason })
  }

  @waiting.retain(entry => entry.item.longest_fitting(now) is not none)
}

fn Announcer.stop_if_due(edit self) -> Stop? {
  playing = try @playing
  if @now < playing.ends_at { return none }
  stop = Stop { id: playing.entry.id, reason: :finished }
  @playing = none
  stop
}

fn Announcer.start_next(edit self) -> Start? {
  entry = @waiting.remove(try next_in_line(@waiting, @now))
  index = entry.item.longest_fitting(@now) else panic("stale items have been dropped")
  chosen = entry.item.wordings[index]
  start = Start { id: entry.id, wording: index, segments: chosen.segments }
  ends_at = @now + chosen.length
  @playing = Playing { entry, ends_at }
  start
}

// Returns the index of the first of the most urgent entries whose windows have opened.
fn next_in_line(waiting: [Entry], now: MonotonicTime) -> Int? {
  var best: Int? = none
  for index, entry in waiting {
    if not entry.item.has_opened(now) { continue }
    if best is some(other) and waiting[other].item.urgency >= entry.item.urgency { continue }
    best = index
  }

  best
}
