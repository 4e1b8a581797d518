// What a caller knows from its own calls and the Updates that it got, without looking inside the
// announcer. The claims in proved.stet judge each Update against it. None of this is compiled.

import ./item { Item, Position }
import ./rules { Playback }
import ./update { Drop, DropReason, Id, Update }

internal spec data Diary {
  tolerance: Duration,
  now: MonotonicTime = MonotonicTime.distant_past(),
  items: List<Item> = [],  // An item's index is its id.
  origins: List<Id> = [],  // For a repeat, this is the submitted item that it came from.
  standings: List<Standing> = [],
  withdrawn: List<Id> = [],
  playback: Playback? = none,
  last_finished: Id? = none,
}

internal spec type Standing =
  | absent                // It hasn't been submitted, or it has been reported as over.
  | waiting(Position?)    // This is where it was last interrupted.
  | playing(DropReason?)  // This says whether it has been replaced or withdrawn since it started.
  | leaving(DropReason)   // It was replaced or withdrawn as it waited, which isn't reported yet.

// Returns the id that has this index. A proof's lists have no limit, but ids do.
spec fn id_at(index: Int) -> Id { Id(max(0, min(index, Int.max_value()))) }

internal spec fn Diary.ids(self) -> [Id] {
  opaque

  claim result.size == @items.size
  claim every index, id in result { id == id_at(index) }

  range_list(0, @items.size).map(index => id_at(index))
}

internal spec fn Diary.item(self, id: Id) -> Item? { @items.get(Int(id)) }

internal spec fn Diary.origin(self, id: Id) -> Id { @origins.get(Int(id)) else id }

internal spec fn Diary.standing(self, id: Id) -> Standing {
  if @item(id) is none { :absent } else { @standings.get(Int(id)) else :absent }
}

internal spec fn Diary.after_submit(self, item: Item) -> Diary {
  @after_queuing(item, id_at(@items.size))
}

// A repeat is treated like an item that was submitted at that moment.
internal spec fn Diary.after_repeat(self, finish_by: MonotonicTime?) -> Diary {
  last = @last_finished else return self
  original = @item_to_repeat() else return self
  repeat = Item { ..original, finish_by: finish_by else @time_to_repeat(original) }
  @after_queuing(repeat, @origin(last))
}

// A repeat that replaces a waiting repeat takes the later of that one's time and the original's.
internal spec fn Diary.time_to_repeat(self, original: Item) -> MonotonicTime {
  index = @ids().find_where(id => @is_waiting_repeat(id, original)) else return original.finish_by
  max(original.finish_by, @items[index].finish_by)
}

spec fn Diary.is_waiting_repeat(self, id: Id, original: Item) -> Bool {
  @standing(id) is :waiting(_)
    and @origin(id) != id
    and @item(id) is some(item)
    and rules.same_subject(item, original)
}

spec fn Diary.after_queuing(self, item: Item, origin: Id) -> Diary {
  Diary {
    ..self,
    items: @items + [item],
    origins: @origins + [origin],
    standings: @ids().map(id => @standing_after_queuing(id, item)) + [:waiting(none)],
  }
}

spec fn Diary.standing_after_queuing(self, id: Id, newer: Item) -> Standing {
  is_replaced = @item(id) is some(item) and rules.same_subject(item, newer)
  if is_replaced { @standing(id).outdated(:replaced(id_at(@items.size))) } else { @standing(id) }
}

internal spec fn Diary.item_to_repeat(self) -> Item? {
  id = try @last_finished
  if @is_repeatable(id) { @item(id) } else { none }
}

// Whether this item hasn't been withdrawn, and all that's come since on its subject is repeats.
internal spec fn Diary.is_repeatable(self, id: Id) -> Bool {
  0 <= Int(id) < @items.size
    and not @withdrawn.has(id)
    and every later in Int(id) + 1..@items.size {
      @origins.get(later) != id_at(later) or not rules.same_subject(@items[Int(id)], @items[later])
    }
}

// Whether asking for a repeat returns the next id exactly if there's something to repeat.
internal spec fn Diary.is_right_repeat(self, answer: Id?) -> Bool {
  id = answer else return @item_to_repeat() is none
  @item_to_repeat() is not none and Int(id) == @items.size
}

internal spec fn Diary.after_withdraw(self, id: Id) -> Diary {
  Diary {
    ..self,
    withdrawn: @withdrawn + @ids().filter(other => @is_withdrawn_by(other, id)),
    standings: @ids().map(other => @standing_after_withdraw(other, id)),
  }
}

// Whether an item has this id, or is a repeat that came from the submitted item that has.
internal spec fn Diary.is_withdrawn_by(self, other: Id, id: Id) -> Bool {
  other == id or @origin(other) == id
}

internal spec fn Diary.standing_after_withdraw(self, other: Id, id: Id) -> Standing {
  if @is_withdrawn_by(other, id) { @standing(other).outdated(:withdrawn) } else { @standing(other) }
}

spec fn Standing.outdated(self, reason: DropReason) -> Standing {
  match self {
    :waiting(_) => :leaving(reason)
    :playing(_) => :playing(reason)
    :absent | :leaving(_) => self
  }
}

internal spec fn Diary.at(self, time: MonotonicTime) -> Diary {
  Diary { ..self, now: max(@now, time) }
}

internal spec fn Diary.after_update(self, update: Update) -> Diary {
  last_finished = if update.stop?.reason == :finished { update.stop?.id } else { @last_finished }
  standings = @ids().map(id => @standing_after(id, update))
  Diary { ..self, playback: @playback_after(update), last_finished, standings }
}

internal spec fn Diary.standing_after(self, id: Id, update: Update) -> Standing {
  if rules.endings(update, id) > 0 { return :absent }
  if update.start?.id == id { return :playing(none) }
  if update.stop?.id == id { :waiting(@cut_point()) } else { @standing(id) }
}

spec fn Diary.cut_point(self) -> Position? { (try @playback).cut_point(@now, @tolerance) }

spec fn Diary.playback_after(self, update: Update) -> Playback? {
  start = update.start else return if update.stop is none { @playback } else { none }
  from = Position { wording: start.wording, segment: start.first_segment }
  Playback { id: start.id, item: try @items.get(Int(start.id)), from, began: @now }
}

// Whether this item has been submitted, and neither withdrawn nor replaced.
internal spec fn Diary.is_wanted(self, id: Id) -> Bool {
  rules.is_current(@items, id) and not @withdrawn.has(id)
}

// Returns this item, if its reservation stands.
internal spec fn Diary.reserving(self, id: Id) -> Item? {
  :waiting(cut) = @standing(id) else return none
  item = try @item(id)
  if rules.has_reservation(item, cut, @now) { item } else { none }
}

// Whether this item's reservation stands, and a stretch that ends then is in its way.
internal spec fn Diary.is_in_way_of(self, id: Id, urgency: Int, end: Int) -> Bool {
  opaque

  item = @reserving(id) else return false
  item.urgency > urgency
    and (item.not_before <= @now or end > rules.clear_by(item, none, @tolerance) or any other: Id {
      other != id
        and @reserving(other) is some(next)
        and rules.leaves_room_for(item, next)
        and end > rules.clear_by(item, next.not_before, @tolerance)
    })
}

// Whether the playing item finishes exactly if its time is up, and otherwise stops only at a
// permitted boundary, for a strictly more urgent item. That starts, or has a reservation that the
// next stretch is in the way of.
internal spec fn Diary.is_right_stop(self, update: Update) -> Bool {
  playback = @playback else return update.stop is none
  stop = update.stop else return update.start is none and playback.micros_left(@now) > 0
  stop.id == playback.id and match stop.reason {
    :finished => playback.micros_left(@now) <= 0
    :interrupted(by) => playback.micros_left(@now) > 0
      and @cut_point() is some(cut)
      and (update.start?.id == by
        or @is_in_way_of(by, playback.item.urgency, playback.stretch_end(cut.segment)))
      and @items.get(Int(by)) is some(rival)
      and rival.urgency > playback.item.urgency
  }
}

// Whether a listener who has heard the first of two tied segments gets to hear the second.
internal spec fn Diary.keeps_ties(self, update: Update) -> Bool {
  playback = @playback else return true
  update.stop is none or not playback.is_inside_tie(@now)
}

// Whether the item only starts if it's waiting, or has just been interrupted, and from the right
// place in the right wording.
internal spec fn Diary.is_right_start(self, id: Id, update: Update) -> Bool {
  start = update.start else return true
  was_interrupted = @standing(id) is :playing(none) and update.stop?.reason is some(:interrupted(_))
  standing: Standing = if was_interrupted { :waiting(@cut_point()) } else { @standing(id) }
  start.id != id
    or (standing is :waiting(cut)
      and @item(id) is some(item)
      and rules.is_right_start(start, item, @now)
      and rules.picks_up_right(start, item, cut, @now))
}

// Whether what starts hasn't been withdrawn, and no later item has its subject.
internal spec fn Diary.starts_what_is_wanted(self, update: Update) -> Bool {
  start = update.start else return true
  @is_wanted(start.id)
}

// Whether the item's reservation is respected, even if this Update has just interrupted it. Nothing
// starts with a stretch that's in its way, or carries on into one from a usable boundary.
internal spec fn Diary.keeps_reservation(self, id: Id, update: Update) -> Bool {
  playback = @playback_after(update) else return true
  end = if update.start is not none {
    rules.micros(@now) + rules.first_stretch(playback.item, playback.from)
  } else if @cut_point() is some(cut) {
    playback.stretch_end(cut.segment)
  } else {
    return true
  }

  not @after_update(update).is_in_way_of(id, playback.item.urgency, end)
}

// Whether the item gets the line when it's due to. If it's ready and isn't held, and the line is
// free or at a boundary that it may use, then it starts, or else one that's at least as urgent
// does.
internal spec fn Diary.is_not_passed_over(self, id: Id, update: Update) -> Bool {
  :waiting(cut) = @standing(id) else return true
  item = @item(id) else return false
  has_chance = if @playback is some(playback) {
    update.stop is not none
      or playback.micros_left(@now) <= 0
      or (item.urgency > playback.item.urgency and @cut_point() is not none)
  } else {
    true
  }

  if not (has_chance and rules.is_ready(item, cut, @now)) { return true }
  end = rules.first_stretch_end(item, cut, @now)
  if any other: Id { @after_update(update).is_in_way_of(other, item.urgency, end) } { return true }
  update.start is some(start) and @item(start.id) is some(chosen) and chosen.urgency >= item.urgency
}

// Whether the item is dropped exactly if there's a reason to, and is given that reason.
internal spec fn Diary.is_right_drop(self, id: Id, update: Update) -> Bool {
  if @reason_to_drop(id, update) is some(reason) {
    update.dropped.has(Drop { id, reason })
  } else {
    update.dropped.count(drop => drop.id == id) == 0
  }
}

spec fn Diary.reason_to_drop(self, id: Id, update: Update) -> DropReason? {
  match @standing(id) {
    :absent => none
    :leaving(reason) => reason
    :waiting(cut) => rules.lapse(try @item(id), cut, @now)
    :playing(outdated) => {
      :interrupted(by) = try update.stop?.reason else return none
      rules.reason_not_to_return(try @item(id), outdated, by, @cut_point(), @now)
    }
  }
}

// Whether the caller is asked back after now, and no later than the end of what's playing.
internal spec fn Diary.is_right_wake(self, wake_at: MonotonicTime?) -> Bool {
  time = wake_at else return @playback is none
  time > @now and if @playback is some(playback) { playback.micros_left(time) >= 0 } else { true }
}
