// Each lemma takes some of what `advance` promises, and shows what that means to a caller who only
// has its diary. `diary` is as it was before the update, and `seen` has the update's time too.

part of proved

spec fn agrees_throughout(
  before: Announcer,
  after: Announcer,
  update: Update,
  diary: Diary,
) -> Bool {
  before.now <= after.now
    and agrees(before, diary)
    and agrees(after, diary.at(after.now).after_update(update))
}

proof fn diary_keeps_up(before: Announcer, after: Announcer, update: Update, diary: Diary) {
  require agrees(before, diary) and before.now <= after.now
  require after.tolerance == before.tolerance and after.submitted == before.submitted
  require after.has_one_per_subject() and after.has_sound_ids()
  require announcer.pairs_starts_and_stops(before, after, update)
  require announcer.requeues_or_drops(before, after, update)
  require announcer.starts_from_the_queue(before, after, update)
  require announcer.starts_in_time(after, update)
  require announcer.drops_what_is_due(before, after, update)
  require announcer.loses_nothing(before, after, update)
  require announcer.revives_nothing(before, after)
  require announcer.remembers_the_last(before, after, update)
  require announcer.otherwise_carries_on(before, after, update)
  claim agrees_throughout(before, after, update, diary)

  seen = diary.at(after.now)
  next = seen.after_update(update)
  prove agrees_on_items(after, next)
  prove agrees_on_repeats(after, next)
  prove every id: Id { agrees_on(after, next, id) } by {
    prove agrees_on(before, diary, id)
    prove next.standing(id) == seen.standing_after(id, update)
    prove before.copies(id) <= 1
      and before.copies(id) == after.copies(id) + rules.endings(update, id)
    waits_in_one_place(before, id)
    waits_in_one_place(after, id)
    prove if next.standing(id) is :absent { after.copies(id) == 0 }
    if diary.standing(id) is :leaving(reason) {
      prove before.is_leaving(id, reason) by { unfold agrees_on(before, diary, id) }
      prove update.dropped.has(Drop { id, reason })
      prove rules.endings(update, id) > 0
    }

    prove if next.standing(id) is :waiting(cut) {
      next.item(id) is some(item) and after.is_waiting(id, item, cut)
    }
  }
}

proof fn start_is_right(before: Announcer, after: Announcer, update: Update, diary: Diary, id: Id) {
  require agrees_throughout(before, after, update, diary)
  require announcer.pairs_starts_and_stops(before, after, update)
  require announcer.starts_from_the_queue(before, after, update)
  require announcer.starts_in_time(after, update)
  claim diary.at(after.now).is_right_start(id, update)
  claim diary.starts_what_is_wanted(update)

  queues_agree(before, diary)
  playing_agrees(before, diary)
}

proof fn nothing_is_passed_over(
  before: Announcer,
  after: Announcer,
  update: Update,
  diary: Diary,
  id: Id,
) {
  require agrees_throughout(before, after, update, diary)
  require announcer.pairs_starts_and_stops(before, after, update)
  require announcer.stops_for_a_reason(before, after, update)
  require announcer.gives_way(before, after, update)
  require announcer.starts_from_the_queue(before, after, update)
  require announcer.starts_the_most_urgent(after, update)
  require announcer.drops_what_is_due(before, after, update)
  require announcer.otherwise_carries_on(before, after, update)
  claim diary.at(after.now).is_not_passed_over(id, update)

  seen = diary.at(after.now)
  next = seen.after_update(update)
  prove next.at(after.now) == next and agrees_on(before, diary, id)
  if diary.standing(id) is :waiting(cut) and diary.item(id) is some(item) {
    end = rules.first_stretch_end(item, cut, after.now)
    reservations_agree(after, next, after.now, item.urgency, end)
    prove before.is_waiting(id, item, cut)
    if rules.is_ready(item, cut, after.now)
        and not after.reserving_at(after.now).is_in_the_way(item.urgency, end) {
      prove update.start?.id == id or after.is_waiting(id, item, cut)
      prove if after.playback() is none or update.start is not none {
        update.start is some(start)
          and after.playback() is some(playback)
          and playback.item.urgency >= item.urgency
          and seen.item(start.id) == playback.item
      }
    }
  }
}

proof fn reservation_is_kept(
  before: Announcer,
  after: Announcer,
  update: Update,
  diary: Diary,
  id: Id,
) {
  require agrees_throughout(before, after, update, diary)
  require announcer.gives_way(before, after, update)
  require announcer.starts_nothing_held(after, update)
  require announcer.otherwise_carries_on(before, after, update)
  claim diary.at(after.now).keeps_reservation(id, update)

  next = diary.at(after.now).after_update(update)
  reserving = after.reserving_at(after.now)
  prove next.at(after.now) == next
  if after.playback() is some(playback) {
    urgency = playback.item.urgency
    if update.start is not none {
      end = rules.micros(after.now) + rules.first_stretch(playback.item, playback.from)
      prove end > rules.micros(after.now)
      prove not reserving.is_in_the_way(urgency, end)
      reservations_agree(after, next, after.now, urgency, end)
      prove not next.is_in_way_of(id, urgency, end)
    } else if playback.cut_point(after.now, after.tolerance) is some(cut) {
      end = playback.stretch_end(cut.segment)
      prove end > rules.micros(after.now)
      prove not reserving.is_in_the_way(urgency, end)
      reservations_agree(after, next, after.now, urgency, end)
      prove not next.is_in_way_of(id, urgency, end)
    }
  }
}

proof fn drop_is_right(before: Announcer, after: Announcer, update: Update, diary: Diary, id: Id) {
  require agrees_throughout(before, after, update, diary)
  require announcer.pairs_starts_and_stops(before, after, update)
  require announcer.requeues_or_drops(before, after, update)
  require announcer.drops_what_is_due(before, after, update)
  require announcer.loses_nothing(before, after, update)
  claim diary.at(after.now).is_right_drop(id, update)

  waits_in_one_place(after, id)
  prove agrees_on(before, diary, id) and before.copies(id) <= 1
}

proof fn stop_is_right(before: Announcer, after: Announcer, update: Update, diary: Diary) {
  require agrees_throughout(before, after, update, diary)
  require announcer.pairs_starts_and_stops(before, after, update)
  require announcer.stops_for_a_reason(before, after, update)
  require announcer.starts_from_the_queue(before, after, update)

  spec seen = diary.at(after.now)
  claim seen.is_right_stop(update) and seen.keeps_ties(update)

  if diary.playback is some(playback)
      and playback.cut_point(after.now, after.tolerance) is some(cut) {
    urgency = playback.item.urgency
    reservations_agree(before, diary, after.now, urgency, playback.stretch_end(cut.segment))
    prove if update.stop?.reason is some(:interrupted(by)) {
      seen.item(by) is some(rival) and rival.urgency > urgency
    }
  }

  rules.stops_are_outside_ties(diary.playback, after.now, after.tolerance)
}
