// Rules about any series of calls. This file is only here for its proofs.

import ./announcer {
  Announcer, Drop, Id, Item, Start, Tolerance, Update, Wording, waits_in_one_place,
}
import ./diary { Diary }
import ./entry { Entry }
import ./rules

pub type Call = submit(Item) | repeat_last(MonotonicTime?) | withdraw(Id) | advance(MonotonicTime)

// A speaker that carries out every Update is never told to start while it's sounding, or to stop
// anything but what it's sounding. So starts and stops alternate, in matching pairs.
pub fn starts_and_stops_pair_up(tolerance: Tolerance, calls: [Call]) -> Bool {
  claim result

  var line = Announcer(tolerance), sounding: Id? = none
  for call in calls {
    invariant sounding == line.playing_id()

    match call {
      :submit(item) => _ = line.submit(item)
      :repeat_last(finish_by) => _ = line.repeat_last(finish_by)
      :withdraw(id) => line.withdraw(id)
      :advance(now) => {
        update = line.advance(now)
        if update.stop is some(stop) {
          if sounding != stop.id { return false }
          sounding = none
        }

        if update.start is some(start) {
          if sounding is not none { return false }
          sounding = start.id
        }

        // A caller who keeps waking when asked to is never left with a start that has no stop.
        if update.wake_at is none and sounding is not none { return false }
      }
    }
  }

  true
}

// No item is reported as over twice, or unless it was submitted. Once the announcer no longer asks
// to be woken, every item has been reported.
pub fn each_item_ends_once(tolerance: Tolerance, calls: [Call], id: Id) -> Bool {
  claim result

  var line = Announcer(tolerance), endings = 0
  for call in calls {
    invariant line.submitted >= 0 and endings >= 0
    invariant endings + line.copies(id) == if 0 <= Int(id) < line.submitted { 1 } else { 0 }

    match call {
      :submit(item) => _ = line.submit(item)
      :repeat_last(finish_by) => _ = line.repeat_last(finish_by)
      :withdraw(other) => line.withdraw(other)
      :advance(now) => {
        update = line.advance(now)
        endings += update.dropped.count(drop => drop.id == id)
        if update.stop is some(stop) and stop.id == id and stop.reason is :finished { endings += 1 }

        expected = if 0 <= Int(id) < line.submitted { 1 } else { 0 }
        if endings > expected or (update.wake_at is none and endings < expected) { return false }
      }
    }
  }

  true
}

// The items that were submitted or repeated, in order, the wordings that were last submitted on one
// subject, and then the time and the start of one more `advance`.
pub data Outcome {
  items: List<Item>,
  latest_word: List<Wording>,
  now: MonotonicTime,
  start: Start?,
}

// Whatever came before, a start is right for the item that was submitted under its id, and no later
// item has that item's subject.
pub fn starts_are_right_and_current(
  tolerance: Tolerance,
  calls: [Call],
  now: MonotonicTime,
  subject: Text,
) -> Outcome {
  claim if result.start is some(start) {
    rules.is_current(result.items, start.id)
      and rules.is_right_start(start, result.items[Int(start.id)], result.now)
  }

  // Repeats never bring back old news. What starts on a subject has the latest word on it.
  claim if result.start is some(start) and result.items.get(Int(start.id)) is some(item) {
    item.subject != subject or item.wordings == result.latest_word
  }

  var line = Announcer(tolerance), items = List<Item>(), latest = MonotonicTime.distant_past()
  var latest_word = List<Wording>(), last_finished: Id? = none
  for call in calls {
    invariant line.submitted == items.size and line.now == latest and line.has_one_per_subject()
    invariant every id: Id, item: Item {
      if line.may_start(id, item) { rules.is_current(items, id) and items[Int(id)] == item }
    }

    invariant line.last is none or line.last?.id == last_finished
    invariant every id: Id, item: Item {
      if line.may_start(id, item) or line.may_repeat(id, item) {
        items.get(Int(id)) == item and (item.subject != subject or item.wordings == latest_word)
      }
    }

    match call {
      :submit(item) => {
        _ = line.submit(item)
        items.push(item)
        if item.subject == subject { latest_word = item.wordings }
      }
      :repeat_last(finish_by) => {
        prove if line.last is some(last) { line.may_repeat(last.id, last.item) }
        before = copy line
        if line.repeat_last(finish_by) is none { continue }

        // Only the time is taken from the announcer. `updates_follow_the_rules` judges that.
        original = items[Int(last_finished else panic("a repeat has an original"))]
        item = Item { ..original, finish_by: finish_by else before.time_to_repeat(original) }
        prove before.last?.item == original
        prove every id: Id, other: Item {
          if line.may_start(id, other) {
            (Int(id) == items.size and other == item)
              or (before.may_start(id, other) and not rules.same_subject(other, item))
          }
        }

        items.push(item)
      }
      :withdraw(id) => line.withdraw(id)
      :advance(time) => {
        if line.advance(time).stop is some(stop) and stop.reason is :finished {
          last_finished = stop.id
        }

        latest = max(latest, time)
      }
    }
  }

  Outcome { items, latest_word, now: max(latest, now), start: line.advance(now).start }
}

// Once an item has been withdrawn, it never starts, resumes or restarts.
pub fn withdrawn_items_stay_silent(tolerance: Tolerance, calls: [Call], id: Id) -> Bool {
  claim result

  var line = Announcer(tolerance), is_submitted = false, is_withdrawn = false
  for call in calls {
    invariant line.has_sound_ids()
    invariant is_submitted == (0 <= Int(id) < line.submitted)
    invariant if is_withdrawn {
      is_submitted and every item: Item { not line.may_start(id, item) }
    }

    match call {
      :submit(item) => if line.submit(item) == id { is_submitted = true }
      :repeat_last(finish_by) => if line.repeat_last(finish_by) == id { is_submitted = true }
      :withdraw(other) => {
        line.withdraw(other)
        if other == id and is_submitted { is_withdrawn = true }
      }
      :advance(now) => if line.advance(now).start?.id == id and is_withdrawn { return false }
    }
  }

  true
}

// Once a submitted item has been withdrawn, its words never start, resume or restart under any id.
// This works out which repeats came from it as a caller would, from what was last said to finish.
pub fn withdrawn_words_stay_silent(tolerance: Tolerance, calls: [Call], id: Id) -> Bool {
  claim result

  var line = Announcer(tolerance), last_finished: Id? = none
  var family = List<Id>(), is_withdrawn = false
  for call in calls {
    invariant line.has_sound_ids()
    invariant line.last is none or line.last?.id == last_finished
    invariant every member in family { Int(member) < line.submitted }
    invariant if is_withdrawn or family.size > 0 { Int(id) < line.submitted }
    invariant every other: Id, origin: Id {
      if line.has_origin(other, origin) and family.has(other) { origin == id }
    }

    invariant if is_withdrawn { is_silenced(line, family) }

    match call {
      :submit(item) => {
        if line.submit(item) == id { family.push(id) }
        prove if is_withdrawn { is_silenced(line, family) }
      }
      :repeat_last(finish_by) => {
        prove if line.last is some(last) {
          line.may_repeat(last.id, last.item) and line.has_origin(last.id, last.origin)
        }

        repeat = line.repeat_last(finish_by) else continue
        if last_finished is some(original) and family.has(original) { family.push(repeat) }
        prove if is_withdrawn { is_silenced(line, family) }
      }
      :withdraw(other) => {
        spec before = line
        line.withdraw(other)
        if other == id and family.has(id) { is_withdrawn = true }
        prove every entry in line.queue() { before.has_origin(entry.id, entry.origin) }
        prove if before.playing_entry() is some(entry) { before.has_origin(entry.id, entry.origin) }
        prove if before.last is some(entry) { before.has_origin(entry.id, entry.origin) }
      }
      :advance(now) => {
        update = line.advance(now)
        if is_withdrawn and update.start is some(start) and family.has(start.id) { return false }
        if update.stop is some(stop) and stop.reason is :finished { last_finished = stop.id }
      }
    }
  }

  true
}

spec fn is_silenced(line: Announcer, ids: [Id]) -> Bool {
  every id: Id, item: Item {
    if line.may_start(id, item) or line.may_repeat(id, item) { not ids.has(id) }
  }
}

// Whatever state the announcer is in, the wake time is later than now. A call before that time
// would have had nothing to report, so a caller who sleeps misses nothing.
pub fn sleeping_misses_nothing(
  take line: Announcer,
  now: MonotonicTime,
  later: MonotonicTime,
) -> Bool {
  claim result

  if line.advance(now).wake_at is some(wake_at) {
    if wake_at <= now { return false }
    if later >= wake_at { return true }
  }

  update = line.advance(later)
  update.stop is none and update.start is none and update.dropped.is_empty()
}

// Before its window opens, a reservation keeps what would cost its item a wording off the line, or
// make it run into the next window, and nothing else. This goes by what the item could say once a
// less urgent stretch has ended, and not by its clear-by time.
pub proof fn reservations_protect_every_wording(
  item: Item,
  next_opens: MonotonicTime?,
  end: MonotonicTime,
  tolerance: Tolerance,
) {
  require rules.has_reservation(item, none, MonotonicTime.distant_past())

  // The timer may be late by the whole tolerance, unless the line is free when the window opens.
  spec start = end + tolerance
  claim (rules.micros(end) > rules.clear_by(item, next_opens, tolerance))
    == (end > item.not_before and any wording in item.wordings {
      rules.fits(item, wording.segments, item.not_before)
        and (not rules.fits(item, wording.segments, start)
          or (next_opens is some(time) and wording.length > time - start))
    })

  // The longest wording that fits is the one that would suffer first.
  prove item.longest_fitting(item.not_before) is some(index)
    and rules.fits(item, item.wordings[index].segments, item.not_before)
}

// An Update, what the caller knew when it asked for it, and what it would have got if it had asked
// for a repeat instead.
pub spec data Scene { diary: Diary, update: Update, repeat: Id? }

// Whatever came before, one more Update follows the rules, going only by what the caller has seen.
// So does one more request for a repeat.
pub fn updates_follow_the_rules(
  tolerance: Tolerance,
  calls: [Call],
  now: MonotonicTime,
  watched: Id,
  new_finish_by: MonotonicTime?,
) -> ProofOnly<Scene> {
  claim result.diary.is_right_start(watched, result.update)
  claim result.diary.is_not_passed_over(watched, result.update)
  claim result.diary.keeps_reservation(watched, result.update)
  claim result.diary.is_right_drop(watched, result.update)
  claim result.diary.is_right_stop(result.update)
  claim result.diary.keeps_ties(result.update)
  claim result.diary.after_update(result.update).is_right_wake(result.update.wake_at)
  claim result.diary.is_right_repeat(result.repeat)

  var line = Announcer(tolerance)
  spec var diary = Diary { tolerance }
  for call in calls {
    // The diary keeps up with the announcer, whatever the calls are.
    invariant agrees(line, diary)

    match call {
      :submit(item) => {
        submit(edit line, item, proof_only(diary))
        spec diary = diary.after_submit(item)
      }
      :repeat_last(finish_by) => {
        _ = repeat_last(edit line, finish_by, proof_only(diary))
        spec diary = diary.after_repeat(finish_by)
      }
      :withdraw(id) => {
        withdraw(edit line, id, proof_only(diary))
        spec diary = diary.after_withdraw(id)
      }
      :advance(time) => {
        update = advance(edit line, time, watched, proof_only(diary))
        spec diary = diary.at(time).after_update(update)
      }
    }
  }

  var asked = copy line
  repeat = repeat_last(edit asked, new_finish_by, proof_only(diary))

  update = advance(edit line, now, watched, proof_only(diary))
  proof_only(Scene { diary: diary.at(now), update, repeat })
}

// Each of these makes one call, and shows that the diary keeps up and agrees with any answer.

fn submit(edit line: Announcer, item: Item, diary: ProofOnly<Diary>) {
  proved require agrees(line, diary)
  claim agrees(line, diary.after_submit(item))

  _ = line.submit(item)
  spec after = diary.after_submit(item)
  prove agrees_on_items(line, after)
  prove agrees_on_repeats(line, after)
  prove every id: Id { agrees_on(line, after, id) } by { prove agrees_on(old line, diary, id) }
}

fn repeat_last(edit line: Announcer, finish_by: MonotonicTime?, diary: ProofOnly<Diary>) -> Id? {
  proved require agrees(line, diary)
  claim agrees(line, diary.after_repeat(finish_by)) and diary.is_right_repeat(result)

  prove line.last?.item == diary.item_to_repeat()
  prove if line.last is some(last) {
    line.time_to_repeat(last.item) == diary.time_to_repeat(last.item)
      and line.has_origin(last.id, last.origin)
  } by {
    queues_agree(line, diary)
  }

  repeat = line.repeat_last(finish_by)
  spec after = diary.after_repeat(finish_by)
  prove agrees_on_items(line, after)
  prove agrees_on_repeats(line, after)
  prove every id: Id { agrees_on(line, after, id) } by { prove agrees_on(old line, diary, id) }
  repeat
}

fn withdraw(edit line: Announcer, withdrawn: Id, diary: ProofOnly<Diary>) {
  proved require agrees(line, diary)
  claim agrees(line, diary.after_withdraw(withdrawn))

  line.withdraw(withdrawn)
  spec after = diary.after_withdraw(withdrawn)
  prove every id: Id {
    after.withdrawn.has(id)
      == (diary.withdrawn.has(id)
        or (diary.item(id) is not none and diary.is_withdrawn_by(id, withdrawn)))
  } by {
    prove diary.ids().get(Int(id)) == if diary.item(id) is none { none } else { id }
  }

  proof origins_agree(old line, diary)
  prove agrees_on_items(line, after)
  prove agrees_on_repeats(line, after)
  prove every id: Id { agrees_on(line, after, id) } by {
    prove agrees_on(old line, diary, id)
    prove after.standing(id) == diary.standing_after_withdraw(id, withdrawn)
    cases diary.standing(id)
  }
}

fn advance(
  edit line: Announcer,
  now: MonotonicTime,
  watched: Id,
  diary: ProofOnly<Diary>,
) -> Update {
  proved require agrees(line, diary)

  spec seen = diary.at(now)
  claim agrees(line, seen.after_update(result))
  claim seen.is_right_start(watched, result)
  claim seen.is_not_passed_over(watched, result)
  claim seen.keeps_reservation(watched, result)
  claim seen.is_right_drop(watched, result)
  claim seen.is_right_stop(result)
  claim seen.keeps_ties(result)
  claim seen.after_update(result).is_right_wake(result.wake_at)

  proof waits_in_one_place(line, watched)
  prove agrees_on(line, diary, watched) and line.copies(watched) <= 1
  spec before = line
  update = line.advance(now)
  spec after = seen.after_update(update)
  prove agrees_on_items(line, after)
  prove agrees_on_repeats(line, after)
  prove every id: Id { agrees_on(line, after, id) } by {
    prove agrees_on(before, diary, id)
    prove after.standing(id) == seen.standing_after(id, update)
    prove before.copies(id) <= 1
      and before.copies(id) == line.copies(id) + rules.endings(update, id)
    waits_in_one_place(before, id)
    waits_in_one_place(line, id)
    prove if after.standing(id) is :absent { line.copies(id) == 0 }
    if diary.standing(id) is :leaving(reason) {
      prove before.is_leaving(id, reason) by { unfold agrees_on(before, diary, id) }
      prove update.dropped.has(Drop { id, reason })
      prove rules.endings(update, id) > 0
    }

    prove after.standing(id) is not :leaving(_)
    prove if after.standing(id) is :waiting(cut) {
      after.item(id) is some(item) and line.is_waiting(id, item, cut)
    } by {
      cases update.stop?.id == id
    }

    prove if after.standing(id) is :playing(outdated) {
      line.playback() is some(playback)
        and playback.id == id
        and after.item(id) == playback.item
        and line.outdated() == outdated
    }
  }

  proof waits_in_one_place(line, watched)

  // An item only starts if it was waiting, or has just been interrupted. The search only sometimes
  // finds this by itself.
  spec standing = diary.standing(watched)
  prove if update.start?.id == watched {
    standing is :waiting(_)
      or (standing is :playing(none) and update.stop?.reason is some(:interrupted(_)))
  } by {
    prove line.playback() is some(playback) and before.may_start(watched, playback.item)
    queues_agree(before, diary)
    playing_agrees(before, diary)
  }

  prove after.at(now) == after and line.now == seen.now
  spec reserving = line.reserving_at(seen.now)

  prove seen.is_not_passed_over(watched, update) by {
    if standing is :waiting(cut) and diary.item(watched) is some(item) {
      end = rules.first_stretch_end(item, cut, seen.now)
      reservations_agree(line, after, now, item.urgency, end)
      prove before.is_waiting(watched, item, cut)
      if rules.is_ready(item, cut, seen.now) and not reserving.is_in_the_way(item.urgency, end) {
        prove update.start?.id == watched or line.is_waiting(watched, item, cut)
        prove if line.playback() is none or update.start is not none {
          update.start is some(start)
            and line.playback() is some(playback)
            and playback.item.urgency >= item.urgency
            and seen.item(start.id) == playback.item
        }

        prove if update.stop is none and update.start is none and diary.playback is some(playback) {
          item.urgency <= playback.item.urgency
            or playback.cut_point(seen.now, line.tolerance) is none
        }
      }
    }
  }

  prove seen.keeps_reservation(watched, update) by {
    if line.playback() is some(playback) {
      if update.start is not none {
        end = rules.micros(seen.now) + rules.first_stretch(playback.item, playback.from)
        prove end > rules.micros(seen.now)
        prove not reserving.is_in_the_way(playback.item.urgency, end)
        reservations_agree(line, after, now, playback.item.urgency, end)
        prove not after.is_in_way_of(watched, playback.item.urgency, end)
      } else if playback.cut_point(seen.now, line.tolerance) is some(cut) {
        end = playback.stretch_end(cut.segment)
        prove end > rules.micros(seen.now)
        prove not reserving.is_in_the_way(playback.item.urgency, end)
        reservations_agree(line, after, now, playback.item.urgency, end)
        prove not after.is_in_way_of(watched, playback.item.urgency, end)
      }
    }
  }

  prove seen.is_right_stop(update) by {
    if diary.playback is some(playback)
        and playback.cut_point(seen.now, line.tolerance) is some(cut) {
      reservations_agree(
        before,
        diary,
        now,
        playback.item.urgency,
        playback.stretch_end(cut.segment),
      )
      prove if update.stop?.reason is some(:interrupted(by)) {
        seen.item(by) is some(rival) and rival.urgency > playback.item.urgency
      }
    }
  }

  proof rules.stops_are_outside_ties(diary.playback, line.now, line.tolerance)
  update
}

// Whether the announcer's state is what the diary says.
spec fn agrees(line: Announcer, diary: Diary) -> Bool {
  agrees_on_items(line, diary)
    and agrees_on_repeats(line, diary)
    and every id: Id { agrees_on(line, diary, id) }
}

spec fn agrees_on_items(line: Announcer, diary: Diary) -> Bool {
  line.tolerance == diary.tolerance
    and line.now == diary.now
    and line.submitted == diary.items.size
    and line.playback() == diary.playback
    and line.has_one_per_subject()
    and line.has_distinct_ids()
    and (every id in diary.withdrawn { 0 <= Int(id) < diary.items.size })
    and every id: Id, item: Item {
      if line.may_start(id, item) { diary.item(id) == item and diary.is_wanted(id) }
    }
}

spec fn agrees_on(line: Announcer, diary: Diary, id: Id) -> Bool {
  opaque

  match diary.standing(id) {
    :absent => line.copies(id) == 0
    :waiting(cut) => diary.item(id) is some(item) and line.is_waiting(id, item, cut)
    :playing(outdated) => line.playback() is some(playback)
      and playback.id == id
      and diary.item(id) == playback.item
      and line.outdated() == outdated
    :leaving(reason) => line.is_leaving(id, reason)
  }
}

// Whether the announcer knows where each repeat came from, and holds on to the last announcement
// and the playing item, for a repeat, exactly if the diary says that they can be repeated.
spec fn agrees_on_repeats(line: Announcer, diary: Diary) -> Bool {
  diary.origins.size == diary.items.size
    and (every index, origin in diary.origins { Int(origin) <= index })
    and line.only_repeats_what_is_over()
    and (every id: Id, origin: Id {
      if line.has_origin(id, origin) { diary.origins.get(Int(id)) == origin }
    })
    and is_kept(line.last, diary.last_finished, diary)
    and is_kept(line.next_to_repeat(), line.playing_id(), diary)
}

spec fn is_kept(kept: Entry?, expected: Id?, diary: Diary) -> Bool {
  id = expected else return kept is none
  item = diary.items.get(Int(id)) else return false
  if diary.is_repeatable(id) { kept?.id == id and kept?.item == item } else { kept is none }
}

proof fn origins_agree(line: Announcer, diary: Diary) {
  require every id: Id, origin: Id {
    if line.has_origin(id, origin) { diary.origins.get(Int(id)) == origin }
  }

  claim every entry in line.queue() { diary.origin(entry.id) == entry.origin } by {
    prove line.has_origin(entry.id, entry.origin)
  }

  claim if line.playing_entry() is some(entry) { diary.origin(entry.id) == entry.origin }
  claim if line.last is some(entry) { diary.origin(entry.id) == entry.origin }

  prove if line.playing_entry() is some(entry) { line.has_origin(entry.id, entry.origin) }
  prove if line.last is some(entry) { line.has_origin(entry.id, entry.origin) }
}

// Whatever is in the announcer's queue is waiting in the diary too.
proof fn queues_agree(line: Announcer, diary: Diary) {
  require agrees(line, diary)
  claim every entry in line.queue() {
    diary.standing(entry.id) == :waiting(entry.interrupted_at())
      and diary.item(entry.id) == entry.item
      and diary.is_wanted(entry.id)
  } by {
    waits_in_one_place(line, entry.id)
    prove agrees_on(line, diary, entry.id) and line.may_start(entry.id, entry.item)
  }
}

proof fn playing_agrees(line: Announcer, diary: Diary) {
  require agrees(line, diary)
  claim if line.playing_id() is some(id) { diary.standing(id) == :playing(line.outdated()) }

  if line.playing_id() is some(id) { prove agrees_on(line, diary, id) and line.copies(id) == 1 }
}

// The announcer and the diary agree on which reservations a stretch is in the way of.
proof fn reservations_agree(
  line: Announcer,
  diary: Diary,
  now: MonotonicTime,
  urgency: Int,
  end: Int,
) {
  require agrees(line, diary)

  spec seen = diary.at(now)
  spec reserving = line.reserving_at(seen.now)
  claim if reserving.is_in_the_way(urgency, end) {
    any id: Id { seen.is_in_way_of(id, urgency, end) }
  }

  claim every id: Id {
    if reserving.is_most_urgent_blocked(id, urgency, end) { seen.is_in_way_of(id, urgency, end) }
  }

  claim every id: Id {
    if end > rules.micros(seen.now) and seen.is_in_way_of(id, urgency, end) {
      reserving.is_in_the_way(urgency, end)
    }
  }

  queues_agree(line, diary)
  prove every entry in reserving.entries { seen.reserving(entry.id) == entry.item }
  prove every id: Id {
    if seen.reserving(id) is some(item) {
      any entry in reserving.entries { entry.id == id and entry.item == item }
    }
  } by {
    prove agrees_on(line, diary, id)
  }

  prove every entry in reserving.entries {
    if reserving.is_in_way_of(entry, urgency, end) { seen.is_in_way_of(entry.id, urgency, end) }
  }

  prove every entry in reserving.entries {
    if end > rules.micros(seen.now) and seen.is_in_way_of(entry.id, urgency, end) {
      reserving.is_in_way_of(entry, urgency, end)
    }
  }
}
