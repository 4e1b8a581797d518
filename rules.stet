// The spec's rules, in the terms that a caller sees. They're only used by claims, and call none of
// the code that they judge. Times are in whole microseconds, so nothing here is clamped.

import ./item { Item }
import ./update { Id, Start, Update }
import ./wording { Segment, playing_time }

// Whether these segments stay inside the item's window, if they start now.
internal spec fn fits(item: Item, segments: [Segment], now: MonotonicTime) -> Bool {
  item.not_before <= now and playing_time(segments) <= (item.finish_by - now).micros()
}

// Whether some wording would fit, if it started as soon as the window allows.
internal spec fn has_time(item: Item, now: MonotonicTime) -> Bool {
  any wording in item.wordings { fits(item, wording.segments, max(now, item.not_before)) }
}

// Whether a start plays one of the item's wordings to its end, inside the window. Unless it
// resumes, it has the whole of a wording, and no longer one fits.
internal spec fn is_right_start(start: Start, item: Item, now: MonotonicTime) -> Bool {
  wording = item.wordings.get(start.wording) else return false
  start.first_segment < wording.segments.size
    and start.segments == wording.segments[start.first_segment..]
    and fits(item, start.segments, now)
    and if start.kind is :resumed {
      item.when_interrupted is :resume
    } else {
      start.first_segment == 0 and every other in item.wordings {
        if fits(item, other.segments, now) {
          playing_time(other.segments) <= playing_time(start.segments)
        }
      }
    }
}

// How many times an Update says that this item is over, as finished or as dropped.
internal spec fn endings(update: Update, id: Id) -> Int {
  has_finished = update.stop is some(stop) and stop.id == id and stop.reason is :finished
  update.dropped.count(drop => drop.id == id) + Int(has_finished)
}

internal spec fn same_subject(a: Item, b: Item) -> Bool {
  a.subject is some(subject) and b.subject == subject
}
