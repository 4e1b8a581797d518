// The laws that hold for any series of calls. This file is only here to be proved, and the longer
// proofs are in proofs/.

import ./announcer { Announcer, Drop, Id, Item, Tolerance, Update, Wording, waits_in_one_place }
import ./diary { Diary }
import ./entry { Entry }
import ./rules

part proofs/agreement, proofs/calls, proofs/updates

pub type Call = submit(Item) | repeat_last(MonotonicTime?) | withdraw(Id) | advance(MonotonicTime)

// An Update, what the caller knew when it asked for it, and what it would have got if it had asked
// for a repeat instead.
pub spec data Scene { diary: Diary, update: Update, repeat: Id? }

// Whatever came before, one more Update follows the rules, going only by what the caller has seen.
// So does one more request for a repeat.
pub fn updates_follow_the_rules(
  tolerance: Tolerance,
  calls: [Call],
  now: MonotonicTime,
  watched: Id,
  new_finish_by: MonotonicTime?,
) -> ProofOnly<Scene> {
  claim result.diary.is_right_start(watched, result.update)
  claim result.diary.starts_what_is_wanted(result.update)
  claim result.diary.is_not_passed_over(watched, result.update)
  claim result.diary.keeps_reservation(watched, result.update)
  claim result.diary.is_right_drop(watched, result.update)
  claim result.diary.is_right_stop(result.update)
  claim result.diary.keeps_ties(result.update)
  claim result.diary.after_update(result.update).is_right_wake(result.update.wake_at)
  claim result.diary.is_right_repeat(result.repeat)

  var line = Announcer(tolerance)
  spec var diary = Diary { tolerance }
  for call in calls {
    // The diary keeps up with the announcer, whatever the calls are.
    invariant agrees(line, diary)

    match call {
      :submit(item) => {
        submit_with_diary(edit line, item, proof_only(diary))
        spec diary = diary.after_submit(item)
      }
      :repeat_last(finish_by) => {
        _ = repeat_last_with_diary(edit line, finish_by, proof_only(diary))
        spec diary = diary.after_repeat(finish_by)
      }
      :withdraw(id) => {
        withdraw_with_diary(edit line, id, proof_only(diary))
        spec diary = diary.after_withdraw(id)
      }
      :advance(time) => {
        update = advance_with_diary(edit line, time, watched, proof_only(diary))
        spec diary = diary.at(time).after_update(update)
      }
    }
  }

  var asked = copy line
  repeat = repeat_last_with_diary(edit asked, new_finish_by, proof_only(diary))

  update = advance_with_diary(edit line, now, watched, proof_only(diary))
  proof_only(Scene { diary: diary.at(now), update, repeat })
}

// A speaker that carries out every Update is never told to start while it's sounding, or to stop
// anything but what it's sounding. So starts and stops alternate, in matching pairs.
pub fn starts_and_stops_pair_up(tolerance: Tolerance, calls: [Call]) -> Bool {
  claim result

  var line = Announcer(tolerance), sounding: Id? = none
  for call in calls {
    invariant sounding == line.playing_id()

    match call {
      :submit(item) => _ = line.submit(item)
      :repeat_last(finish_by) => _ = line.repeat_last(finish_by)
      :withdraw(id) => line.withdraw(id)
      :advance(now) => {
        update = line.advance(now)
        if update.stop is some(stop) {
          if sounding != stop.id { return false }
          sounding = none
        }

        if update.start is some(start) {
          if sounding is not none { return false }
          sounding = start.id
        }

        // A caller who keeps waking when asked to is never left with a start that has no stop.
        if update.wake_at is none and sounding is not none { return false }
      }
    }
  }

  true
}

// No item is reported as over twice, or unless it was submitted. Once the announcer no longer asks
// to be woken, every item has been reported.
pub fn each_item_ends_once(tolerance: Tolerance, calls: [Call], id: Id) -> Bool {
  claim result

  var line = Announcer(tolerance), endings = 0
  for call in calls {
    invariant line.submitted >= 0 and endings >= 0
    invariant endings + line.copies(id) == if 0 <= Int(id) < line.submitted { 1 } else { 0 }

    match call {
      :submit(item) => _ = line.submit(item)
      :repeat_last(finish_by) => _ = line.repeat_last(finish_by)
      :withdraw(other) => line.withdraw(other)
      :advance(now) => {
        update = line.advance(now)
        endings += update.dropped.count(drop => drop.id == id)
        if update.stop is some(stop) and stop.id == id and stop.reason is :finished { endings += 1 }

        expected = if 0 <= Int(id) < line.submitted { 1 } else { 0 }
        if endings > expected or (update.wake_at is none and endings < expected) { return false }
      }
    }
  }

  true
}

// Repeats never bring back old news. Whatever starts on a subject has the wordings that were last
// submitted on it.
pub fn starts_have_the_latest_word(tolerance: Tolerance, calls: [Call], subject: Text) -> Bool {
  claim result

  // An item's index is its id. A repeat is listed as its original, since its time doesn't matter.
  var line = Announcer(tolerance), items = List<Item>()
  var latest_word = List<Wording>(), last_finished: Id? = none
  for call in calls {
    invariant line.submitted == items.size
    invariant line.last is none or line.last?.id == last_finished
    invariant every id: Id, item: Item {
      if line.may_start(id, item) or line.may_repeat(id, item) {
        items.get(Int(id)) is some(listed)
          and listed.subject == item.subject
          and listed.wordings == item.wordings
          and (item.subject != subject or item.wordings == latest_word)
      }
    }

    invariant line.has_one_per_subject()

    match call {
      :submit(item) => {
        _ = line.submit(item)
        items.push(item)
        if item.subject == subject { latest_word = item.wordings }
      }
      :repeat_last(finish_by) => {
        prove if line.last is some(last) { line.may_repeat(last.id, last.item) }
        if line.repeat_last(finish_by) is none { continue }
        original = items.get(Int(last_finished else return false)) else return false
        items.push(original)
      }
      :withdraw(id) => line.withdraw(id)
      :advance(now) => {
        update = line.advance(now)
        if update.stop is some(stop) and stop.reason is :finished { last_finished = stop.id }
        if update.start is some(start) {
          item = items.get(Int(start.id)) else return false
          if item.subject == subject and item.wordings != latest_word { return false }
        }
      }
    }
  }

  true
}

// Once an id has been withdrawn, it never starts, resumes or restarts. It may be a repeat's id.
pub fn withdrawn_id_never_starts(tolerance: Tolerance, calls: [Call], id: Id) -> Bool {
  claim result

  var line = Announcer(tolerance), is_submitted = false, is_withdrawn = false
  for call in calls {
    invariant line.has_sound_ids()
    invariant is_submitted == (0 <= Int(id) < line.submitted)
    invariant if is_withdrawn {
      is_submitted and every item: Item { not line.may_start(id, item) }
    }

    match call {
      :submit(item) => if line.submit(item) == id { is_submitted = true }
      :repeat_last(finish_by) => if line.repeat_last(finish_by) == id { is_submitted = true }
      :withdraw(other) => {
        line.withdraw(other)
        if other == id and is_submitted { is_withdrawn = true }
      }
      :advance(now) => if line.advance(now).start?.id == id and is_withdrawn { return false }
    }
  }

  true
}

// Once a submitted item has been withdrawn, neither it nor any repeat of it starts again.
// This works out which repeats came from it as a caller would, from what was last said to finish.
pub fn repeats_of_a_withdrawn_item_never_start(
  tolerance: Tolerance,
  calls: [Call],
  id: Id,
) -> Bool {
  claim result

  var line = Announcer(tolerance), last_finished: Id? = none
  var family = List<Id>(), is_withdrawn = false
  for call in calls {
    invariant line.has_sound_ids()
    invariant line.last is none or line.last?.id == last_finished
    invariant every member in family { Int(member) < line.submitted }
    invariant if is_withdrawn or family.size > 0 { Int(id) < line.submitted }
    invariant every other: Id, origin: Id {
      if line.has_origin(other, origin) and family.has(other) { origin == id }
    }

    invariant if is_withdrawn { is_silenced(line, family) }

    // The next id isn't in use yet. The proof is slow without this step.
    prove every other: Id, origin: Id {
      if line.has_origin(other, origin) { Int(other) < line.submitted }
    }

    match call {
      :submit(item) => {
        if line.submit(item) == id { family.push(id) }
        prove if is_withdrawn { is_silenced(line, family) }
      }
      :repeat_last(finish_by) => {
        prove if line.last is some(last) {
          line.may_repeat(last.id, last.item) and line.has_origin(last.id, last.origin)
        }

        repeat = line.repeat_last(finish_by) else continue
        if last_finished is some(original) and family.has(original) { family.push(repeat) }
        prove if is_withdrawn { is_silenced(line, family) }
      }
      :withdraw(other) => {
        spec before = line
        line.withdraw(other)
        if other == id and family.has(id) { is_withdrawn = true }
        prove every entry in line.queue() { before.has_origin(entry.id, entry.origin) }
        prove if before.playing_entry() is some(entry) { before.has_origin(entry.id, entry.origin) }
        prove if before.last is some(entry) { before.has_origin(entry.id, entry.origin) }
      }
      :advance(now) => {
        update = line.advance(now)
        if is_withdrawn and update.start is some(start) and family.has(start.id) { return false }
        if update.stop is some(stop) and stop.reason is :finished { last_finished = stop.id }
      }
    }
  }

  true
}

// Whether none of these ids could start, or be repeated.
spec fn is_silenced(line: Announcer, ids: [Id]) -> Bool {
  every id: Id, item: Item {
    if line.may_start(id, item) or line.may_repeat(id, item) { not ids.has(id) }
  }
}

// Whatever state the announcer is in, the wake time is later than now. A call before that time
// would have had nothing to report, so a caller who sleeps misses nothing.
pub fn sleeping_misses_nothing(
  take line: Announcer,
  now: MonotonicTime,
  later: MonotonicTime,
) -> Bool {
  claim result

  if line.advance(now).wake_at is some(wake_at) {
    if wake_at <= now { return false }
    if later >= wake_at { return true }
  }

  update = line.advance(later)
  update.stop is none and update.start is none and update.dropped.is_empty()
}

// Before its window opens, a reservation keeps what would cost its item a wording off the line, or
// make it run into the next window, and nothing else. This goes by what the item could say once a
// less urgent stretch has ended, and not by its clear-by time.
pub proof fn reservations_protect_every_wording(
  item: Item,
  next_opens: MonotonicTime?,
  end: MonotonicTime,
  tolerance: Tolerance,
) {
  require rules.has_reservation(item, none, MonotonicTime.distant_past())

  // The timer may be late by the whole tolerance, unless the line is free when the window opens.
  spec start = end + tolerance
  claim (rules.micros(end) > rules.clear_by(item, next_opens, tolerance))
    == (end > item.not_before and any wording in item.wordings {
      rules.fits(item, wording.segments, item.not_before)
        and (not rules.fits(item, wording.segments, start)
          or (next_opens is some(time) and wording.length > time - start))
    })

  // The longest wording that fits is the one that would suffer first.
  prove item.longest_fitting(item.not_before) is some(index)
    and rules.fits(item, item.wordings[index].segments, item.not_before)
}
