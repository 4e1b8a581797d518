// Rules about any series of calls. This file is only here for its proofs.

import ./announcer { Announcer, Id, Item, Tolerance }

pub type Call = submit(Item) | withdraw(Id) | advance(MonotonicTime)

// A speaker that carries out every Update is never told to start while it's sounding, or to stop
// anything but what it's sounding. So starts and stops alternate, in matching pairs.
pub fn starts_and_stops_pair_up(tolerance: Tolerance, calls: [Call]) -> Bool {
  claim result

  var line = Announcer(tolerance), sounding: Id? = none
  for call in calls {
    invariant sounding == line.playing_id()

    match call {
      :submit(item) => _ = line.submit(item)
      :withdraw(id) => line.withdraw(id)
      :advance(now) => {
        update = line.advance(now)
        if update.stop is some(stop) {
          if sounding != stop.id { return false }
          sounding = none
        }

        if update.start is some(start) {
          if sounding is not none { return false }
          sounding = start.id
        }

        // A caller who keeps waking when asked to is never left with a start that has no stop.
        if update.wake_at is none and sounding is not none { return false }
      }
    }
  }

  true
}
