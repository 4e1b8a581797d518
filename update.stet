// What the announcer tells its caller to do.

import ./wording { Segment }

// An announcer numbers the items that it's given from 0, and never reuses a number.
pub type Id = distinct Int

// Carry out the stop before the start.
pub data Update {
  stop: Stop?,
  start: Start?,

  // These items won't be heard again, and didn't finish.
  dropped: List<Drop>,

  // Advance again at this time, or sooner if you submit, repeat or withdraw something. It's none if
  // the line is silent and nothing is waiting.
  wake_at: MonotonicTime?,
}

// Play these segments from now on, one straight after another.
pub data Start {
  id: Id,
  kind: StartKind,
  segments: List<Segment>,

  // Where those segments come from, as indexes into the item's wordings and that one's segments.
  wording: Size,
  first_segment: Size,
}

pub type StartKind = first | resumed | restarted

pub data Stop { id: Id, reason: StopReason }

pub type StopReason =
  | finished
  | interrupted(Id)  // This more urgent item starts in the same Update, or has reserved the line.

pub data Drop { id: Id, reason: DropReason }

pub type DropReason =
  | stale             // It's too late for any wording to finish.
  | window_too_short  // No wording would have fitted, even with the whole window to itself.
  | interrupted(Id)   // This item interrupted it, and it had asked to be dropped if one did.
  | replaced(Id)      // This newer item has the same subject.
  | withdrawn
