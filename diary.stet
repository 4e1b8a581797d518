// What a caller knows from its own calls and the Updates that it got, without looking inside the
// announcer. The claims in proved.stet judge each Update against it. None of this is compiled.

import ./item { Item, Position }
import ./rules { Turn }
import ./update { Drop, DropReason, Id, Update }

internal spec data Diary {
  tolerance: Duration,
  now: MonotonicTime = MonotonicTime.distant_past(),
  items: List<Item> = [],  // An item's index is its id.
  withdrawn: List<Id> = [],
  repeats: List<Int> = [],  // The indexes of the items that are repeats.
  turn: Turn? = none,
  last_finished: Id? = none,

  // The diary follows one item closely. The claims hold whichever item that is.
  watched: Id,
  standing: Standing = :absent,
}

internal spec type Standing =
  | absent                // It hasn't been submitted, or it has been reported as over.
  | waiting(Position?)    // This is where it was last interrupted.
  | playing(DropReason?)  // This says whether it has been replaced or withdrawn since it started.
  | leaving(DropReason)   // It was replaced or withdrawn as it waited, which isn't reported yet.

internal spec fn Diary.item(self) -> Item? { @items.get(Int(@watched)) }

internal spec fn Diary.after_submit(self, item: Item) -> Diary {
  is_replaced = @item() is some(older) and rules.same_subject(older, item)
  id = Id(min(@items.size, Int.max_value()))  // A proof's lists have no limit, but ids do.
  var standing = @standing
  if Int(@watched) == @items.size { standing = :waiting(none) }
  if is_replaced { standing = standing.outdated(:replaced(id)) }
  Diary { ..self, items: @items + [item], standing }
}

// A repeat is treated like an item that was submitted at that moment.
internal spec fn Diary.after_repeat(self, finish_by: MonotonicTime?) -> Diary {
  original = @item_to_repeat() else return self
  Diary { ..@after_submit(rules.repeat_of(original, finish_by)), repeats: @repeats + [@items.size] }
}

internal spec fn Diary.item_to_repeat(self) -> Item? {
  id = try @last_finished
  if @is_repeatable(id) { @items.get(Int(id)) } else { none }
}

// Whether this item hasn't been withdrawn, and all that's come since on its subject is repeats.
internal spec fn Diary.is_repeatable(self, id: Id) -> Bool {
  0 <= Int(id) < @items.size
    and not @withdrawn.has(id)
    and every later in Int(id) + 1..@items.size {
      @repeats.has(later) or not rules.same_subject(@items[Int(id)], @items[later])
    }
}

// Whether asking for a repeat returns the next id exactly if there's something to repeat.
internal spec fn Diary.is_right_repeat(self, answer: Id?) -> Bool {
  id = answer else return @item_to_repeat() is none
  @item_to_repeat() is not none and Int(id) == @items.size
}

internal spec fn Diary.after_withdraw(self, id: Id) -> Diary {
  withdrawn = if 0 <= Int(id) < @items.size { @withdrawn + [id] } else { @withdrawn }
  standing = if id == @watched { @standing.outdated(:withdrawn) } else { @standing }
  Diary { ..self, withdrawn, standing }
}

spec fn Standing.outdated(self, reason: DropReason) -> Standing {
  match self {
    :waiting(_) => :leaving(reason)
    :playing(_) => :playing(reason)
    :absent | :leaving(_) => self
  }
}

internal spec fn Diary.at(self, time: MonotonicTime) -> Diary {
  Diary { ..self, now: max(@now, time) }
}

internal spec fn Diary.after_update(self, update: Update) -> Diary {
  last_finished = if update.stop?.reason == :finished { update.stop?.id } else { @last_finished }
  Diary { ..self, turn: @turn_after(update), last_finished, standing: @standing_after(update) }
}

spec fn Diary.standing_after(self, update: Update) -> Standing {
  if rules.endings(update, @watched) > 0 { return :absent }
  if update.start?.id == @watched { return :playing(none) }
  if update.stop?.id == @watched { :waiting(@cut_point()) } else { @standing }
}

spec fn Diary.cut_point(self) -> Position? { (try @turn).cut_point(@now, @tolerance) }

spec fn Diary.turn_after(self, update: Update) -> Turn? {
  start = update.start else return if update.stop is none { @turn } else { none }
  from = Position { wording: start.wording, segment: start.first_segment }
  Turn { id: start.id, item: try @items.get(Int(start.id)), from, began: @now }
}

// Whether this item has been submitted, and neither withdrawn nor replaced.
internal spec fn Diary.is_wanted(self, id: Id) -> Bool {
  rules.is_current(@items, id) and not @withdrawn.has(id)
}

// Whether this item's reservation stands, and a stretch that ends then is in its way.
internal spec fn Diary.is_in_way_of(self, id: Id, urgency: Int, end: Int) -> Bool {
  item = @items.get(Int(id)) else return false
  @is_wanted(id)
    and rules.has_reservation(item, @now)
    and rules.is_in_way_of(item, urgency, end, @tolerance)
}

// Whether the playing item finishes exactly if its time is up, and otherwise stops only at a
// permitted boundary, for a strictly more urgent item. That starts, or has a reservation that the
// next stretch is in the way of.
internal spec fn Diary.is_right_stop(self, update: Update) -> Bool {
  turn = @turn else return update.stop is none
  stop = update.stop else return update.start is none and turn.micros_left(@now) > 0
  stop.id == turn.id and match stop.reason {
    :finished => turn.micros_left(@now) <= 0
    :interrupted(by) => turn.micros_left(@now) > 0
      and @cut_point() is some(cut)
      and (update.start?.id == by
        or @is_in_way_of(by, turn.item.urgency, turn.stretch_end(cut.segment)))
      and @items.get(Int(by)) is some(rival)
      and rival.urgency > turn.item.urgency
  }
}

// Whether a listener who has heard the first of two tied segments gets to hear the second.
internal spec fn Diary.keeps_ties(self, update: Update) -> Bool {
  turn = @turn else return true
  update.stop is none or not turn.is_inside_tie(@now)
}

// Whether the item only starts if it's waiting, or has just been stopped for a reservation, and
// from the right place in the right wording.
internal spec fn Diary.is_right_start(self, update: Update) -> Bool {
  start = update.start else return true
  was_cleared = @standing is :playing(none) and update.stop?.reason is some(:interrupted(_))
  standing: Standing = if was_cleared { :waiting(@cut_point()) } else { @standing }
  start.id != @watched
    or (standing is :waiting(cut)
      and @item() is some(item)
      and rules.is_right_start(start, item, @now)
      and rules.picks_up_right(start, item, cut, @now))
}

// Whether the item's reservation is respected. Nothing starts with a stretch that's in its way, or
// carries on into one from a usable boundary.
internal spec fn Diary.keeps_reservation(self, update: Update) -> Bool {
  :waiting(_) = @standing else return true
  item = @item() else return false
  turn = @turn_after(update) else return true
  end = if update.start is not none {
    rules.micros(@now) + rules.first_stretch(turn.item, turn.from)
  } else if @cut_point() is some(cut) {
    turn.stretch_end(cut.segment)
  } else {
    rules.micros(@now)
  }

  not (rules.has_reservation(item, @now)
    and rules.is_in_way_of(item, turn.item.urgency, end, @tolerance))
}

// Whether the item gets the line when it's due to. If it's ready and isn't held, and the line is
// free or at a boundary that it may use, then it starts, or else one that's at least as urgent
// does.
internal spec fn Diary.is_not_passed_over(self, update: Update) -> Bool {
  :waiting(cut) = @standing else return true
  item = @item() else return false
  has_chance = if @turn is some(turn) {
    update.stop is not none
      or turn.micros_left(@now) <= 0
      or (item.urgency > turn.item.urgency and @cut_point() is not none)
  } else {
    true
  }

  if not (has_chance and rules.is_ready(item, cut, @now)) { return true }
  end = rules.first_stretch_end(item, cut, @now)
  if any id: Id { @is_in_way_of(id, item.urgency, end) } { return true }
  update.start is some(start)
    and @items.get(Int(start.id)) is some(chosen)
    and chosen.urgency >= item.urgency
}

// Whether the item is dropped exactly if there's a reason to, and is given that reason.
internal spec fn Diary.is_right_drop(self, update: Update) -> Bool {
  if @reason_to_drop(update) is some(reason) {
    update.dropped.has(Drop { id: @watched, reason })
  } else {
    update.dropped.count(drop => drop.id == @watched) == 0
  }
}

spec fn Diary.reason_to_drop(self, update: Update) -> DropReason? {
  match @standing {
    :absent => none
    :leaving(reason) => reason
    :waiting(cut) => rules.lapse(try @item(), cut, @now)
    :playing(outdated) => {
      :interrupted(by) = try update.stop?.reason else return none
      rules.reason_not_to_return(try @item(), outdated, by, @cut_point(), @now)
    }
  }
}

// Whether the caller is asked back after now, and no later than the end of what's playing.
internal spec fn Diary.is_right_wake(self, wake_at: MonotonicTime?) -> Bool {
  time = wake_at else return @turn is none
  time > @now and if @turn is some(turn) { turn.micros_left(time) >= 0 } else { true }
}
