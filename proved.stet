// Rules about any series of calls. This file is only here for its proofs.

import ./announcer {
  Announcer, Drop, Id, Item, Start, Tolerance, Update, Wording, waits_in_one_place,
}
import ./diary { Diary }
import ./entry { Entry }
import ./rules

pub type Call = submit(Item) | repeat_last(MonotonicTime?) | withdraw(Id) | advance(MonotonicTime)

// A speaker that carries out every Update is never told to start while it's sounding, or to stop
// anything but what it's sounding. So starts and stops alternate, in matching pairs.
pub fn starts_and_stops_pair_up(tolerance: Tolerance, calls: [Call]) -> Bool {
  claim result

  var line = Announcer(tolerance), sounding: Id? = none
  for call in calls {
    invariant sounding == line.playing_id()

    match call {
      :submit(item) => _ = line.submit(item)
      :repeat_last(finish_by) => _ = line.repeat_last(finish_by)
      :withdraw(id) => line.withdraw(id)
      :advance(now) => {
        update = line.advance(now)
        if update.stop is some(stop) {
          if sounding != stop.id { return false }
          sounding = none
        }

        if update.start is some(start) {
          if sounding is not none { return false }
          sounding = start.id
        }

        // A caller who keeps waking when asked to is never left with a start that has no stop.
        if update.wake_at is none and sounding is not none { return false }
      }
    }
  }

  true
}

// No item is reported as over twice, or unless it was submitted. Once the announcer no longer asks
// to be woken, every item has been reported.
pub fn each_item_ends_once(tolerance: Tolerance, calls: [Call], id: Id) -> Bool {
  claim result

  var line = Announcer(tolerance), endings = 0
  for call in calls {
    invariant line.submitted >= 0 and endings >= 0
    invariant endings + line.copies(id) == if 0 <= Int(id) < line.submitted { 1 } else { 0 }

    match call {
      :submit(item) => _ = line.submit(item)
      :repeat_last(finish_by) => _ = line.repeat_last(finish_by)
      :withdraw(other) => line.withdraw(other)
      :advance(now) => {
        update = line.advance(now)
        endings += update.dropped.count(drop => drop.id == id)
        if update.stop is some(stop) and stop.id == id and stop.reason is :finished { endings += 1 }

        expected = if 0 <= Int(id) < line.submitted { 1 } else { 0 }
        if endings > expected or (update.wake_at is none and endings < expected) { return false }
      }
    }
  }

  true
}

// The items that were submitted or repeated, in order, the wordings that were last submitted on one
// subject, and then the time and the start of one more `advance`.
pub data Outcome {
  items: List<Item>,
  latest_word: List<Wording>,
  now: MonotonicTime,
  start: Start?,
}

// Whatever came before, a start is right for the item that was submitted under its id, and no later
// item has that item's subject.
pub fn starts_are_right_and_current(
  tolerance: Tolerance,
  calls: [Call],
  now: MonotonicTime,
  subject: Text,
) -> Outcome {
  claim if result.start is some(start) {
    rules.is_current(result.items, start.id)
      and rules.is_right_start(start, result.items[Int(start.id)], result.now)
  }

  // Repeats never bring back old news. What starts on a subject has the latest word on it.
  claim if result.start is some(start) and result.items.get(Int(start.id)) is some(item) {
    item.subject != subject or item.wordings == result.latest_word
  }

  var line = Announcer(tolerance), items = List<Item>(), latest = MonotonicTime.distant_past()
  var latest_word = List<Wording>(), last_finished: Id? = none
  for call in calls {
    invariant line.submitted == items.size and line.now == latest and line.has_one_per_subject()
    invariant every id: Id, item: Item {
      if line.may_start(id, item) { rules.is_current(items, id) and items[Int(id)] == item }
    }

    invariant line.last is none or line.last?.id == last_finished
    invariant every id: Id, item: Item {
      if line.may_start(id, item) or line.may_repeat(id, item) {
        items.get(Int(id)) == item and (item.subject != subject or item.wordings == latest_word)
      }
    }

    match call {
      :submit(item) => {
        _ = line.submit(item)
        items.push(item)
        if item.subject == subject { latest_word = item.wordings }
      }
      :repeat_last(finish_by) => {
        prove if line.last is some(last) { line.may_repeat(last.id, last.item) }
        spec before = line
        if line.repeat_last(finish_by) is none { continue }

        original = items[Int(last_finished else panic("a repeat has an original"))]
        item = Item { ..original, finish_by: finish_by else original.finish_by }
        prove before.last?.item == original
        prove every id: Id, other: Item {
          if line.may_start(id, other) {
            (Int(id) == items.size and other == item)
              or (before.may_start(id, other) and not rules.same_subject(other, item))
          }
        }

        items.push(item)
      }
      :withdraw(id) => line.withdraw(id)
      :advance(time) => {
        if line.advance(time).stop is some(stop) and stop.reason is :finished {
          last_finished = stop.id
        }

        latest = max(latest, time)
      }
    }
  }

  Outcome { items, latest_word, now: max(latest, now), start: line.advance(now).start }
}

// Once an item has been withdrawn, it never starts, resumes or restarts.
pub fn withdrawn_items_stay_silent(tolerance: Tolerance, calls: [Call], id: Id) -> Bool {
  claim result

  var line = Announcer(tolerance), is_submitted = false, is_withdrawn = false
  for call in calls {
    invariant line.has_distinct_ids() and is_submitted == (0 <= Int(id) < line.submitted)
    invariant if is_withdrawn {
      is_submitted and every item: Item { not line.may_start(id, item) }
    }

    match call {
      :submit(item) => if line.submit(item) == id { is_submitted = true }
      :repeat_last(finish_by) => if line.repeat_last(finish_by) == id { is_submitted = true }
      :withdraw(other) => {
        line.withdraw(other)
        if other == id and is_submitted { is_withdrawn = true }
      }
      :advance(now) => if line.advance(now).start?.id == id and is_withdrawn { return false }
    }
  }

  true
}

// Whatever state the announcer is in, the wake time is later than now. A call before that time
// would have had nothing to report, so a caller who sleeps misses nothing.
pub fn sleeping_misses_nothing(
  take line: Announcer,
  now: MonotonicTime,
  later: MonotonicTime,
) -> Bool {
  claim result

  if line.advance(now).wake_at is some(wake_at) {
    if wake_at <= now { return false }
    if later >= wake_at { return true }
  }

  update = line.advance(later)
  update.stop is none and update.start is none and update.dropped.is_empty()
}

// A reservation keeps what would cost its item a wording off the line, and nothing else. This goes
// by what the item could say once a less urgent stretch has ended, and not by its clear-by time.
pub proof fn reservations_protect_every_wording(
  item: Item,
  urgency: Int,
  end: MonotonicTime,
  tolerance: Tolerance,
) {
  require rules.has_reservation(item, MonotonicTime.distant_past()) and urgency < item.urgency

  // The timer may be late by the whole tolerance, unless the line is free when the window opens.
  spec start = if end <= item.not_before { item.not_before } else { end + tolerance }
  claim rules.is_in_way_of(item, urgency, rules.micros(end), tolerance)
    == any wording in item.wordings {
      rules.fits(item, wording.segments, item.not_before)
        and not rules.fits(item, wording.segments, start)
    }
}

// An Update, what the caller knew when it asked for it, and what it would have got if it had asked
// for a repeat instead.
pub spec data Scene { diary: Diary, update: Update, repeat: Id? }

// Whatever came before, one more Update follows the rules, going only by what the caller has seen.
// So does one more request for a repeat.
pub fn updates_follow_the_rules(
  tolerance: Tolerance,
  calls: [Call],
  now: MonotonicTime,
  watched: Id,
  new_finish_by: MonotonicTime?,
) -> ProofOnly<Scene> {
  claim result.diary.is_right_start(result.update)
  claim result.diary.is_not_passed_over(result.update)
  claim result.diary.keeps_reservation(result.update)
  claim result.diary.is_right_drop(result.update)
  claim result.diary.is_right_stop(result.update)
  claim result.diary.keeps_ties(result.update)
  claim result.diary.after_update(result.update).is_right_wake(result.update.wake_at)
  claim result.diary.is_right_repeat(result.repeat)

  var line = Announcer(tolerance)
  spec var diary = Diary { tolerance, watched }
  for call in calls {
    invariant diary.watched == watched and agrees(line, diary) and agrees_on_watched(line, diary)
    invariant agrees_on_repeats(line, diary)

    match call {
      :submit(item) => {
        _ = line.submit(item)
        spec diary = diary.after_submit(item)
        prove agrees_on_watched(line, diary) and agrees_on_repeats(line, diary)
      }
      :repeat_last(finish_by) => {
        prove line.last?.item == diary.item_to_repeat()
        _ = line.repeat_last(finish_by)
        spec diary = diary.after_repeat(finish_by)
        prove agrees_on_watched(line, diary) and agrees_on_repeats(line, diary)
      }
      :withdraw(id) => {
        line.withdraw(id)
        spec diary = diary.after_withdraw(id)
        prove agrees_on_watched(line, diary) and agrees_on_repeats(line, diary)
      }
      :advance(time) => {
        update = line.advance(time)
        spec diary = diary.at(time).after_update(update)
        prove agrees_on_watched(line, diary) and agrees_on_repeats(line, diary)
      }
    }
  }

  var asked = copy line
  repeat = asked.repeat_last(new_finish_by)

  proof waits_in_one_place(line, watched)
  prove line.copies(watched) <= 1
  spec before = line
  spec seen = diary.at(now)
  update = line.advance(now)
  proof waits_in_one_place(line, watched)

  // An item only starts if it was waiting, or has just been interrupted. The search only sometimes
  // finds this by itself.
  prove if update.start?.id == watched {
    diary.standing is :waiting(_)
      or (diary.standing is :playing(none) and update.stop?.reason is some(:interrupted(_)))
  } by {
    prove line.copies(watched) >= 1
    prove line.turn() is some(turn) and before.may_start(watched, turn.item)
    prove before.copies(watched) == 1 and rules.endings(update, watched) == 0
    prove if diary.standing is :leaving(reason) { update.dropped.has(Drop { id: watched, reason }) }
    prove diary.standing is :waiting(_) | :playing(_)
    waits_in_one_place(before, watched)
  }

  proof if diary.standing is :waiting(cut) and diary.item() is some(item) {
    reservations_agree(
      before,
      diary,
      now,
      item.urgency,
      rules.first_stretch_end(item, cut, seen.now),
    )
  }

  proof if diary.turn is some(turn) and turn.cut_point(seen.now, tolerance) is some(cut) {
    reservations_agree(before, diary, now, turn.item.urgency, turn.stretch_end(cut.segment))
  }

  proof if line.turn() is some(turn) {
    reservations_agree(
      before,
      diary,
      now,
      turn.item.urgency,
      rules.micros(seen.now) + rules.first_stretch(turn.item, turn.from),
    )
  }

  proof rules.stops_are_outside_ties(diary.turn, line.now, tolerance)
  proof_only(Scene { diary: diary.at(now), update, repeat })
}

// Whether the announcer's state is what the diary says.
spec fn agrees(line: Announcer, diary: Diary) -> Bool {
  line.tolerance == diary.tolerance
    and line.now == diary.now
    and line.submitted == diary.items.size
    and line.turn() == diary.turn
    and line.has_one_per_subject()
    and line.has_distinct_ids()
    and (every id in diary.withdrawn { 0 <= Int(id) < diary.items.size })
    and every id: Id, item: Item {
      if line.may_start(id, item) { diary.items.get(Int(id)) == item and diary.is_wanted(id) }
    }
}

spec fn agrees_on_watched(line: Announcer, diary: Diary) -> Bool {
  id = diary.watched
  match diary.standing {
    :absent => line.copies(id) == 0
    :waiting(cut) => diary.item() is some(item) and line.is_waiting(id, item, cut)
    :playing(outdated) => line.turn() is some(turn)
      and turn.id == id
      and diary.item() == turn.item
      and line.outdated() == outdated
    :leaving(reason) => line.is_leaving(id, reason)
  }
}

// Whether the announcer holds on to the last announcement and the playing item, for a repeat,
// exactly if the diary says that they can be repeated.
spec fn agrees_on_repeats(line: Announcer, diary: Diary) -> Bool {
  (every index in diary.repeats { index < diary.items.size })
    and is_kept(line.last, diary.last_finished, diary)
    and is_kept(line.next_to_repeat(), line.playing_id(), diary)
}

spec fn is_kept(kept: Entry?, expected: Id?, diary: Diary) -> Bool {
  id = expected else return kept is none
  item = diary.items.get(Int(id)) else return false
  if diary.is_repeatable(id) { kept?.id == id and kept?.item == item } else { kept is none }
}

// The announcer and the diary agree on which reservations a stretch is in the way of.
proof fn reservations_agree(
  line: Announcer,
  diary: Diary,
  now: MonotonicTime,
  urgency: Int,
  end: Int,
) {
  require agrees(line, diary) and agrees_on_watched(line, diary)

  spec seen = diary.at(now)
  spec reserved = line.reserved_at(seen.now)
  claim if reserved.is_in_the_way(urgency, end) {
    any id: Id { seen.is_in_way_of(id, urgency, end) }
  }

  claim every id: Id {
    if reserved.is_most_urgent_blocked(id, urgency, end) { seen.is_in_way_of(id, urgency, end) }
  }

  claim if diary.standing is :waiting(_) and diary.item() is some(item) {
    if rules.has_reservation(item, seen.now)
        and rules.is_in_way_of(item, urgency, end, diary.tolerance) {
      reserved.is_in_the_way(urgency, end)
    }
  }

  prove every entry in reserved.entries { line.may_start(entry.id, entry.item) }
}
