// The steps of `updates_follow_the_rules`. Each makes one call, and shows that the diary keeps up
// and agrees with any answer.

part of proved

fn submit_with_diary(edit line: Announcer, item: Item, diary: ProofOnly<Diary>) {
  proved require agrees(line, diary)
  claim agrees(line, diary.after_submit(item))

  _ = line.submit(item)
  spec after = diary.after_submit(item)
  prove agrees_on_items(line, after)
  prove agrees_on_repeats(line, after)
  prove every id: Id { agrees_on(line, after, id) } by { prove agrees_on(old line, diary, id) }
}

fn repeat_last_with_diary(
  edit line: Announcer,
  finish_by: MonotonicTime?,
  diary: ProofOnly<Diary>,
) -> Id? {
  proved require agrees(line, diary)
  claim agrees(line, diary.after_repeat(finish_by)) and diary.is_right_repeat(result)

  prove line.last?.item == diary.item_to_repeat()
  prove if line.last is some(last) {
    line.time_to_repeat(last.item) == diary.time_to_repeat(last.item)
      and line.has_origin(last.id, last.origin)
  } by {
    queues_agree(line, diary)
  }

  repeat = line.repeat_last(finish_by)
  spec after = diary.after_repeat(finish_by)
  prove agrees_on_items(line, after)
  prove agrees_on_repeats(line, after)
  prove every id: Id { agrees_on(line, after, id) } by { prove agrees_on(old line, diary, id) }
  repeat
}

fn withdraw_with_diary(edit line: Announcer, withdrawn: Id, diary: ProofOnly<Diary>) {
  proved require agrees(line, diary)
  claim agrees(line, diary.after_withdraw(withdrawn))

  line.withdraw(withdrawn)
  spec after = diary.after_withdraw(withdrawn)
  prove every id: Id {
    after.withdrawn.has(id)
      == (diary.withdrawn.has(id)
        or (diary.item(id) is not none and diary.is_withdrawn_by(id, withdrawn)))
  } by {
    prove diary.ids().get(Int(id)) == if diary.item(id) is none { none } else { id }
  }

  proof origins_agree(old line, diary)
  prove agrees_on_items(line, after)
  prove agrees_on_repeats(line, after)
  prove every id: Id { agrees_on(line, after, id) } by {
    prove agrees_on(old line, diary, id)
    prove after.standing(id) == diary.standing_after_withdraw(id, withdrawn)
    cases diary.standing(id)
  }
}

fn advance_with_diary(
  edit line: Announcer,
  now: MonotonicTime,
  watched: Id,
  diary: ProofOnly<Diary>,
) -> Update {
  proved require agrees(line, diary)

  spec seen = diary.at(now)
  claim agrees(line, seen.after_update(result))
  claim seen.is_right_start(watched, result)
  claim seen.starts_what_is_wanted(result)
  claim seen.is_not_passed_over(watched, result)
  claim seen.keeps_reservation(watched, result)
  claim seen.is_right_drop(watched, result)
  claim seen.is_right_stop(result)
  claim seen.keeps_ties(result)
  claim seen.after_update(result).is_right_wake(result.wake_at)

  spec before = line
  update = line.advance(now)
  proof {
    diary_keeps_up(before, line, update, diary)
    start_is_right(before, line, update, diary, watched)
    nothing_is_passed_over(before, line, update, diary, watched)
    reservation_is_kept(before, line, update, diary, watched)
    drop_is_right(before, line, update, diary, watched)
    stop_is_right(before, line, update, diary)
  }

  update
}
