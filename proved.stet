// The laws that hold for any series of calls. This file is only here to be proved, and the longer
// proofs are in proofs/.

import ./announcer {
  Announcer, Drop, Id, Item, Start, Tolerance, Update, Wording, waits_in_one_place,
}
import ./diary { Diary }
import ./entry { Entry }
import ./rules

part proofs/agreement, proofs/calls, proofs/updates

pub type Call = submit(Item) | repeat_last(MonotonicTime?) | withdraw(Id) | advance(MonotonicTime)

// A speaker that carries out every Update is never told to start while it's sounding, or to stop
// anything but what it's sounding. So starts and stops alternate, in matching pairs.
pub fn starts_and_stops_pair_up(tolerance: Tolerance, calls: [Call]) -> Bool {
  claim result

  var line = Announcer(tolerance), sounding: Id? = none
  for call in calls {
    invariant sounding == line.playing_id()

    match call {
      :submit(item) => _ = line.submit(item)
      :repeat_last(finish_by) => _ = line.repeat_last(finish_by)
      :withdraw(id) => line.withdraw(id)
      :advance(now) => {
        update = line.advance(now)
        if update.stop is some(stop) {
          if sounding != stop.id { return false }
          sounding = none
        }

        if update.start is some(start) {
          if sounding is not none { return false }
          sounding = start.id
        }

        // A caller who keeps waking when asked to is never left with a start that has no stop.
        if update.wake_at is none and sounding is not none { return false }
      }
    }
  }

  true
}

// No item is reported as over twice, or unless it was submitted. Once the announcer no longer asks
// to be woken, every item has been reported.
pub fn each_item_ends_once(tolerance: Tolerance, calls: [Call], id: Id) -> Bool {
  claim result

  var line = Announcer(tolerance), endings = 0
  for call in calls {
    invariant line.submitted >= 0 and endings >= 0
    invariant endings + line.copies(id) == if 0 <= Int(id) < line.submitted { 1 } else { 0 }

    match call {
      :submit(item) => _ = line.submit(item)
      :repeat_last(finish_by) => _ = line.repeat_last(finish_by)
      :withdraw(other) => line.withdraw(other)
      :advance(now) => {
        update = line.advance(now)
        endings += update.dropped.count(drop => drop.id == id)
        if update.stop is some(stop) and stop.id == id and stop.reason is :finished { endings += 1 }

        expected = if 0 <= Int(id) < line.submitted { 1 } else { 0 }
        if endings > expected or (update.wake_at is none and endings < expected) { return false }
      }
    }
  }

  true
}

// The items that were submitted or repeated, in order, the wordings that were last submitted on one
// subject, and then the time and the start of one more `advance`.
pub data Outcome {
  items: List<Item>,
  latest_word: List<Wording>,
  now: MonotonicTime,
  start: Start?,
}

// Whatever came before, a start is right for the item that was submitted under its id, and no later
// item has that item's subject.
pub fn starts_are_right_and_current(
  tolerance: Tolerance,
  calls: [Call],
  now: MonotonicTime,
  subject: Text,
) -> Outcome {
  claim if result.start is some(start) {
    rules.is_current(result.items, start.id)
      and rules.is_right_start(start, result.items[Int(start.id)], result.now)
  }

  // Repeats never bring back old news. What starts on a subject has the latest word on it.
  claim if result.start is some(start) and result.items.get(Int(start.id)) is some(item) {
    item.subject != subject or item.wordings == result.latest_word
  }

  var line = Announcer(tolerance), items = List<Item>(), latest = MonotonicTime.distant_past()
  var latest_word = List<Wording>(), last_finished: Id? = none
  for call in calls {
    invariant line.submitted == items.size and line.now == latest and line.has_one_per_subject()
    invariant every id: Id, item: Item {
      if line.may_start(id, item) { rules.is_current(items, id) and items[Int(id)] == item }
    }

    invariant line.last is none or line.last?.id == last_finished
    invariant every id: Id, item: Item {
      if line.may_start(id, item) or line.may_repeat(id, item) {
        items.get(Int(id)) == item and (item.subject != subject or item.wordings == latest_word)
      }
    }

    match call {
      :submit(item) => {
        _ = line.submit(item)
        items.push(item)
        if item.subject == subject { latest_word = item.wordings }
      }
      :repeat_last(finish_by) => {
        prove if line.last is some(last) { line.may_repeat(last.id, last.item) }
        before = copy line
        if line.repeat_last(finish_by) is none { continue }

        // Only the time is taken from the announcer. `updates_follow_the_rules` judges that.
        original = items[Int(last_finished else panic("a repeat has an original"))]
        item = Item { ..original, finish_by: finish_by else before.time_to_repeat(original) }
        prove before.last?.item == original
        prove every id: Id, other: Item {
          if line.may_start(id, other) {
            (Int(id) == items.size and other == item)
              or (before.may_start(id, other) and not rules.same_subject(other, item))
          }
        }

        items.push(item)
      }
      :withdraw(id) => line.withdraw(id)
      :advance(time) => {
        if line.advance(time).stop is some(stop) and stop.reason is :finished {
          last_finished = stop.id
        }

        latest = max(latest, time)
      }
    }
  }

  Outcome { items, latest_word, now: max(latest, now), start: line.advance(now).start }
}

// Once an item has been withdrawn, it never starts, resumes or restarts.
pub fn withdrawn_items_stay_silent(tolerance: Tolerance, calls: [Call], id: Id) -> Bool {
  claim result

  var line = Announcer(tolerance), is_submitted = false, is_withdrawn = false
  for call in calls {
    invariant line.has_sound_ids()
    invariant is_submitted == (0 <= Int(id) < line.submitted)
    invariant if is_withdrawn {
      is_submitted and every item: Item { not line.may_start(id, item) }
    }

    match call {
      :submit(item) => if line.submit(item) == id { is_submitted = true }
      :repeat_last(finish_by) => if line.repeat_last(finish_by) == id { is_submitted = true }
      :withdraw(other) => {
        line.withdraw(other)
        if other == id and is_submitted { is_withdrawn = true }
      }
      :advance(now) => if line.advance(now).start?.id == id and is_withdrawn { return false }
    }
  }

  true
}

// Once a submitted item has been withdrawn, its words never start, resume or restart under any id.
// This works out which repeats came from it as a caller would, from what was last said to finish.
pub fn withdrawn_words_stay_silent(tolerance: Tolerance, calls: [Call], id: Id) -> Bool {
  claim result

  var line = Announcer(tolerance), last_finished: Id? = none
  var family = List<Id>(), is_withdrawn = false
  for call in calls {
    invariant line.has_sound_ids()
    invariant line.last is none or line.last?.id == last_finished
    invariant every member in family { Int(member) < line.submitted }
    invariant if is_withdrawn or family.size > 0 { Int(id) < line.submitted }
    invariant every other: Id, origin: Id {
      if line.has_origin(other, origin) and family.has(other) { origin == id }
    }

    invariant if is_withdrawn { is_silenced(line, family) }

    match call {
      :submit(item) => {
        if line.submit(item) == id { family.push(id) }
        prove if is_withdrawn { is_silenced(line, family) }
      }
      :repeat_last(finish_by) => {
        prove if line.last is some(last) {
          line.may_repeat(last.id, last.item) and line.has_origin(last.id, last.origin)
        }

        repeat = line.repeat_last(finish_by) else continue
        if last_finished is some(original) and family.has(original) { family.push(repeat) }
        prove if is_withdrawn { is_silenced(line, family) }
      }
      :withdraw(other) => {
        spec before = line
        line.withdraw(other)
        if other == id and family.has(id) { is_withdrawn = true }
        prove every entry in line.queue() { before.has_origin(entry.id, entry.origin) }
        prove if before.playing_entry() is some(entry) { before.has_origin(entry.id, entry.origin) }
        prove if before.last is some(entry) { before.has_origin(entry.id, entry.origin) }
      }
      :advance(now) => {
        update = line.advance(now)
        if is_withdrawn and update.start is some(start) and family.has(start.id) { return false }
        if update.stop is some(stop) and stop.reason is :finished { last_finished = stop.id }
      }
    }
  }

  true
}

spec fn is_silenced(line: Announcer, ids: [Id]) -> Bool {
  every id: Id, item: Item {
    if line.may_start(id, item) or line.may_repeat(id, item) { not ids.has(id) }
  }
}

// Whatever state the announcer is in, the wake time is later than now. A call before that time
// would have had nothing to report, so a caller who sleeps misses nothing.
pub fn sleeping_misses_nothing(
  take line: Announcer,
  now: MonotonicTime,
  later: MonotonicTime,
) -> Bool {
  claim result

  if line.advance(now).wake_at is some(wake_at) {
    if wake_at <= now { return false }
    if later >= wake_at { return true }
  }

  update = line.advance(later)
  update.stop is none and update.start is none and update.dropped.is_empty()
}

// Before its window opens, a reservation keeps what would cost its item a wording off the line, or
// make it run into the next window, and nothing else. This goes by what the item could say once a
// less urgent stretch has ended, and not by its clear-by time.
pub proof fn reservations_protect_every_wording(
  item: Item,
  next_opens: MonotonicTime?,
  end: MonotonicTime,
  tolerance: Tolerance,
) {
  require rules.has_reservation(item, none, MonotonicTime.distant_past())

  // The timer may be late by the whole tolerance, unless the line is free when the window opens.
  spec start = end + tolerance
  claim (rules.micros(end) > rules.clear_by(item, next_opens, tolerance))
    == (end > item.not_before and any wording in item.wordings {
      rules.fits(item, wording.segments, item.not_before)
        and (not rules.fits(item, wording.segments, start)
          or (next_opens is some(time) and wording.length > time - start))
    })

  // The longest wording that fits is the one that would suffer first.
  prove item.longest_fitting(item.not_before) is some(index)
    and rules.fits(item, item.wordings[index].segments, item.not_before)
}

// An Update, what the caller knew when it asked for it, and what it would have got if it had asked
// for a repeat instead.
pub spec data Scene { diary: Diary, update: Update, repeat: Id? }

// Whatever came before, one more Update follows the rules, going only by what the caller has seen.
// So does one more request for a repeat.
pub fn updates_follow_the_rules(
  tolerance: Tolerance,
  calls: [Call],
  now: MonotonicTime,
  watched: Id,
  new_finish_by: MonotonicTime?,
) -> ProofOnly<Scene> {
  claim result.diary.is_right_start(watched, result.update)
  claim result.diary.is_not_passed_over(watched, result.update)
  claim result.diary.keeps_reservation(watched, result.update)
  claim result.diary.is_right_drop(watched, result.update)
  claim result.diary.is_right_stop(result.update)
  claim result.diary.keeps_ties(result.update)
  claim result.diary.after_update(result.update).is_right_wake(result.update.wake_at)
  claim result.diary.is_right_repeat(result.repeat)

  var line = Announcer(tolerance)
  spec var diary = Diary { tolerance }
  for call in calls {
    // The diary keeps up with the announcer, whatever the calls are.
    invariant agrees(line, diary)

    match call {
      :submit(item) => {
        submit_with_diary(edit line, item, proof_only(diary))
        spec diary = diary.after_submit(item)
      }
      :repeat_last(finish_by) => {
        _ = repeat_last_with_diary(edit line, finish_by, proof_only(diary))
        spec diary = diary.after_repeat(finish_by)
      }
      :withdraw(id) => {
        withdraw_with_diary(edit line, id, proof_only(diary))
        spec diary = diary.after_withdraw(id)
      }
      :advance(time) => {
        update = advance_with_diary(edit line, time, watched, proof_only(diary))
        spec diary = diary.at(time).after_update(update)
      }
    }
  }

  var asked = copy line
  repeat = repeat_last_with_diary(edit asked, new_finish_by, proof_only(diary))

  update = advance_with_diary(edit line, now, watched, proof_only(diary))
  proof_only(Scene { diary: diary.at(now), update, repeat })
}
