// What the announcer tells its caller to do.

import ./wording { Segment }

// An announcer numbers the items that it's given from 0, and never reuses a number.
pub type Id = distinct Int

// Carry out the stop before the start.
pub data Update {
  stop: Stop?,
  start: Start?,

  // These items won't be heard again, and didn't finish.
  dropped: List<Drop>,
}

// Play these segments from now on, one straight after another.
pub data Start {
  id: Id,
  wording: Size,  // This is an index into the item's wordings.
  segments: List<Segment>,
}

pub data Stop { id: Id, reason: StopReason }

pub type StopReason =
  | finished
  | interrupted(Id)  // This more urgent item starts in the same Update.

pub data Drop { id: Id, reason: DropReason }

pub type DropReason =
  | stale             // It's too late for any wording to finish.
  | window_too_short  // No wording would have fitted, even with the whole window to itself.
