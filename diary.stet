// What a caller knows from its own calls and the Updates that it got, without looking inside the
// announcer. The claims in proved.stet judge each Update against it. None of this is compiled.

import ./item { Item, Position }
import ./rules { Turn }
import ./update { Update }

internal spec data Diary {
  tolerance: Duration,
  now: MonotonicTime = MonotonicTime.distant_past(),
  items: List<Item> = [],  // An item's index is its id.
  turn: Turn? = none,
}

internal spec fn Diary.after_submit(self, item: Item) -> Diary {
  Diary { ..self, items: @items + [item] }
}

internal spec fn Diary.at(self, time: MonotonicTime) -> Diary {
  Diary { ..self, now: max(@now, time) }
}

internal spec fn Diary.after_update(self, update: Update) -> Diary {
  Diary { ..self, turn: @turn_after(update) }
}

spec fn Diary.turn_after(self, update: Update) -> Turn? {
  start = update.start else return if update.stop is none { @turn } else { none }
  from = Position { wording: start.wording, segment: start.first_segment }
  Turn { id: start.id, item: try @items.get(Int(start.id)), from, began: @now }
}

// Whether the playing item finishes exactly if its time is up, and otherwise stops only at a
// permitted boundary, for a strictly more urgent item that starts.
internal spec fn Diary.is_right_stop(self, update: Update) -> Bool {
  turn = @turn else return update.stop is none
  stop = update.stop else return update.start is none and turn.micros_left(@now) > 0
  stop.id == turn.id and match stop.reason {
    :finished => turn.micros_left(@now) <= 0
    :interrupted(by) => turn.micros_left(@now) > 0
      and turn.cut_point(@now, @tolerance) is not none
      and update.start?.id == by
      and @items.get(Int(by)) is some(rival)
      and rival.urgency > turn.item.urgency
  }
}

// Whether the caller is asked back after now, and no later than the end of what's playing.
internal spec fn Diary.is_right_wake(self, wake_at: MonotonicTime?) -> Bool {
  time = wake_at else return @turn is none
  time > @now and if @turn is some(turn) { turn.micros_left(time) >= 0 } else { true }
}
