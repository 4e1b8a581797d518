// What a caller submits, and the rules that concern one item alone.

import ./rules
import ./wording { Wording }

pub data Item {
  // The ways to say it, in any order. The longest one that fits the window is used.
  wordings: List<Wording>,

  // A higher number is more urgent.
  urgency: Int = 0,

  // The window of usefulness. Both ends are included, and either can be left open.
  not_before: MonotonicTime = MonotonicTime.distant_past(),
  finish_by: MonotonicTime = MonotonicTime.distant_future(),

  when_interrupted: Recovery = :resume,

  // A newer item with exactly the same subject replaces this one.
  subject: Text? = none,

  // While it waits, less urgent items are kept from playing anything that would still be going when
  // it needs the line. Once its window is open, that's anything at all.
  reserves: Bool = false,
}

pub type Recovery =
  | resume  // Carry on from the boundary. If the rest no longer fits, restart in a shorter wording.
  | restart  // Begin again, in the longest wording that fits by then.
  | drop

// Where playing begins, as indexes into an item's wordings and that wording's segments.
internal data Position { wording: Size, segment: Size }

internal fn Item.shares_subject(self, other: Item) -> Bool {
  @subject is not none and @subject == other.subject
}

internal fn Item.has_opened(self, now: MonotonicTime) -> Bool { @not_before <= now }

// Returns how long the item could play for, if it started as soon as its window lets it.
internal fn Item.time_left(self, now: MonotonicTime) -> Duration {
  @finish_by - max(now, @not_before)
}

// Returns the index of the longest wording that can still finish in the window. If several are
// equally long, it's the first of them.
internal fn Item.longest_fitting(self, now: MonotonicTime) -> Int? {
  claim (result is none) == @wordings.all(wording => wording.length > @time_left(now))
  claim if result is some(index) {
    0 <= index < @wordings.size
      and @wordings[index].length <= @time_left(now)
      and every other in @wordings {
        other.length <= @wordings[index].length or other.length > @time_left(now)
      }
  }

  claim result == rules.longest_fit(self, max(now, @not_before))

  time_left = @time_left(now)
  var best: Int? = none
  for index, wording in @wordings {
    invariant if best is some(other) {
      0 <= other < index
        and every earlier in @wordings[..other] { earlier.length != @wordings[other].length }
    }

    if wording.length > time_left { continue }
    if best is some(other) and @wordings[other].length >= wording.length { continue }
    best = index
  }

  best
}

internal fn Item.could_ever_fit(self) -> Bool { @longest_fitting(@not_before) is not none }
