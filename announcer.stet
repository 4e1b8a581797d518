// A queue for a single voice or display line. It decides which announcements interrupt, wait,
// resume, shorten or go stale.
//
// It has no clock and makes no sound. Give it items with `submit`, call `advance` with the time,
// and carry out the Update that comes back.

pub module

import ./item as items { Position }
import ./update
import ./wording { Boundary }

pub type Item = items.Item
pub type Recovery = items.Recovery
pub type Segment = wording.Segment
pub type Wording = wording.Wording
pub type InvalidWording = wording.InvalidWording
pub type Id = update.Id
pub type Update = update.Update
pub type Start = update.Start
pub type StartKind = update.StartKind
pub type Stop = update.Stop
pub type StopReason = update.StopReason
pub type Drop = update.Drop
pub type DropReason = update.DropReason

type Entry { id: Id, item: Item, interrupted_at: Position? = none }

type Playing {
  entry: Entry,
  wording: Size,
  boundaries: List<Boundary>,
  ends_at: MonotonicTime,

  // Being replaced or withdrawn doesn't stop an item, but does keep it from coming back.
  outdated: DropReason? = none,
}

// How long after a permitted boundary an item may still be interrupted. No timer is exact, so with
// none at all, a caller on a real clock would miss every boundary.
pub type Tolerance = Duration where it >= 0s

pub type Announcer {
  tolerance: Tolerance,
  now: MonotonicTime = MonotonicTime.distant_past(),
  submitted: Int = 0,
  playing: Playing? = none,

  // Equally urgent items play in this order.
  waiting: List<Entry> = [],

  // The next Update reports these.
  dropped: List<Drop> = [],
}

pub fn Announcer.new(tolerance: Tolerance = 50ms) -> Announcer { Announcer { tolerance } }

// Queues an item. Nothing starts until `advance`, so items that arrive together compete fairly.
pub fn Announcer.submit(edit self, take item: Item) -> Id {
  id = Id(@submitted)
  @submitted += 1
  if edit @playing is some(playing) and playing.entry.item.shares_subject(item) {
    playing.outdated = :replaced(id)
  }

  // A replacement keeps the old item's turn, or a subject that's often updated might never get one.
  if @waiting.find_where(entry => entry.item.shares_subject(item)) is some(index) {
    @dropped.push(Drop { id: @waiting[index].id, reason: :replaced(id) })
    @waiting[index] = Entry { id, item }
  } else {
    @waiting.push(Entry { id, item })
  }

  id
}

// Takes back an item that's no longer wanted. If it's playing, it carries on, but won't come back
// from an interruption. If it has already finished or been dropped, this does nothing.
pub fn Announcer.withdraw(edit self, id: Id) {
  if edit @playing is some(playing) and playing.entry.id == id { playing.outdated = :withdrawn }
  if @waiting.find_where(entry => entry.id == id) is some(index) {
    @waiting.remove(index)
    @dropped.push(Drop { id, reason: :withdrawn })
  }
}

// Decides what happens now. A time earlier than one already given counts as that later time, since
// two tasks can read the clock in one order and call this in the other.
pub fn Announcer.advance(edit self, now: MonotonicTime) -> Update {
  @now = max(@now, now)
  stop = @stop_if_due()
  @drop_stale()
  start = if @playing is none { @start_next() } else { none }
  Update { stop, start, dropped: replace(edit @dropped, []), wake_at: @wake_at() }
}

fn Announcer.stop_if_due(edit self) -> Stop? {
  playing = try @playing
  id = playing.entry.id
  if @now >= playing.ends_at {
    @playing = none
    return Stop { id, reason: :finished }
  }

  boundary = try playing.usable_boundary(@now, @tolerance)
  by = try @rival(playing)
  @set_aside(try @playing.take(), boundary, by)
  Stop { id, reason: :interrupted(by) }
}

// Queues an interrupted item to play again, or drops it.
fn Announcer.set_aside(edit self, take playing: Playing, boundary: Boundary, by: Id) {
  var entry = take playing.entry
  if playing.outdated is some(reason) {
    @dropped.push(Drop { id: entry.id, reason })
  } else if entry.item.when_interrupted is :drop {
    @dropped.push(Drop { id: entry.id, reason: :interrupted(by) })
  } else {
    entry.interrupted_at = Position { wording: playing.wording, segment: boundary.next_segment }
    @waiting.insert(0, entry)
  }
}

fn Announcer.drop_stale(edit self) {
  now = @now
  for entry in @waiting {
    if entry.plan(now) is not none { continue }
    reason: DropReason = if entry.item.could_ever_fit() { :stale } else { :window_too_short }
    @dropped.push(Drop { id: entry.id, reason })
  }

  @waiting.retain(entry => entry.plan(now) is not none)
}

fn Announcer.start_next(edit self) -> Start? {
  entry = @waiting.remove(try next_in_line(@waiting, @now))
  position = entry.plan(@now) else panic("the next in line can start")
  chosen = entry.item.wordings[position.wording]
  start = Start {
    id: entry.id,
    kind: entry.start_kind(position),
    segments: chosen.segments[position.segment..],
    wording: position.wording,
    first_segment: position.segment,
  }

  boundaries = chosen.boundaries(position.segment, @now)
  ends_at = @now + chosen.length_from(position.segment)
  @playing = Playing { entry, wording: position.wording, boundaries, ends_at }
  start
}

// Returns the earliest time at which there could be something to report.
fn Announcer.wake_at(self) -> MonotonicTime? {
  var times = @waiting.map(entry => entry.next_change(@now))
  if @playing is some(playing) {
    times.push(playing.ends_at)
    if @rival(playing) is not none {
      if playing.boundaries.first_where(boundary => boundary.at > @now) is some(boundary) {
        times.push(boundary.at)
      }
    }
  }

  times.min()
}

// Returns the item that would interrupt the playing one, if that were at a boundary.
fn Announcer.rival(self, playing: Playing) -> Id? {
  next = @waiting[try next_in_line(@waiting, @now)]
  if next.item.urgency > playing.entry.item.urgency { next.id } else { none }
}

// Returns when the entry's window opens, or if it has opened, when the entry goes stale.
fn Entry.next_change(self, now: MonotonicTime) -> MonotonicTime {
  if @item.has_opened(now) { @item.stale_at(@interrupted_at) } else { @item.not_before }
}

fn Entry.plan(self, now: MonotonicTime) -> Position? { @item.plan(@interrupted_at, now) }

fn Entry.start_kind(self, position: Position) -> StartKind {
  if @interrupted_at is none {
    :first
  } else if position.segment > 0 {
    :resumed
  } else {
    :restarted
  }
}

// Returns the boundary that was reached last, unless that was too long ago.
fn Playing.usable_boundary(self, now: MonotonicTime, tolerance: Tolerance) -> Boundary? {
  boundary = try @boundaries.last_where(boundary => boundary.at <= now)
  if now - boundary.at <= tolerance { boundary } else { none }
}

// Returns the index of the first of the most urgent entries that could start now.
fn next_in_line(waiting: [Entry], now: MonotonicTime) -> Int? {
  var best: Int? = none
  for index, entry in waiting {
    if not entry.item.has_opened(now) or entry.plan(now) is none { continue }
    if best is some(other) and waiting[other].item.urgency >= entry.item.urgency { continue }
    best = index
  }

  best
}
