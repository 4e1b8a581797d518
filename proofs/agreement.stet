// What it means for an announcer to agree with a caller's diary, and what follows if it does.

part of proved

// Whether the announcer's state is what the diary says.
spec fn agrees(line: Announcer, diary: Diary) -> Bool {
  agrees_on_items(line, diary)
    and agrees_on_repeats(line, diary)
    and every id: Id { agrees_on(line, diary, id) }
}

spec fn agrees_on_items(line: Announcer, diary: Diary) -> Bool {
  line.tolerance == diary.tolerance
    and line.now == diary.now
    and line.submitted == diary.items.size
    and line.playback() == diary.playback
    and line.has_one_per_subject()
    and line.has_distinct_ids()
    and (every id in diary.withdrawn { 0 <= Int(id) < diary.items.size })
    and every id: Id, item: Item {
      if line.may_start(id, item) { diary.item(id) == item and diary.is_wanted(id) }
    }
}

spec fn agrees_on(line: Announcer, diary: Diary, id: Id) -> Bool {
  opaque

  match diary.standing(id) {
    :absent => line.copies(id) == 0
    :waiting(cut) => diary.item(id) is some(item) and line.is_waiting(id, item, cut)
    :playing(outdated) => line.playback() is some(playback)
      and playback.id == id
      and diary.item(id) == playback.item
      and line.outdated() == outdated
    :leaving(reason) => line.is_leaving(id, reason)
  }
}

// Whether the announcer knows where each repeat came from, and holds on to the last announcement
// and the playing item, for a repeat, exactly if the diary says that they can be repeated.
spec fn agrees_on_repeats(line: Announcer, diary: Diary) -> Bool {
  diary.origins.size == diary.items.size
    and (every index, origin in diary.origins { Int(origin) <= index })
    and line.only_repeats_what_is_over()
    and (every id: Id, origin: Id {
      if line.has_origin(id, origin) { diary.origins.get(Int(id)) == origin }
    })
    and is_kept(line.last, diary.last_finished, diary)
    and is_kept(line.next_to_repeat(), line.playing_id(), diary)
}

spec fn is_kept(kept: Entry?, expected: Id?, diary: Diary) -> Bool {
  id = expected else return kept is none
  item = diary.items.get(Int(id)) else return false
  if diary.is_repeatable(id) { kept?.id == id and kept?.item == item } else { kept is none }
}

proof fn origins_agree(line: Announcer, diary: Diary) {
  require every id: Id, origin: Id {
    if line.has_origin(id, origin) { diary.origins.get(Int(id)) == origin }
  }

  claim every entry in line.queue() { diary.origin(entry.id) == entry.origin } by {
    prove line.has_origin(entry.id, entry.origin)
  }

  claim if line.playing_entry() is some(entry) { diary.origin(entry.id) == entry.origin }
  claim if line.last is some(entry) { diary.origin(entry.id) == entry.origin }

  prove if line.playing_entry() is some(entry) { line.has_origin(entry.id, entry.origin) }
  prove if line.last is some(entry) { line.has_origin(entry.id, entry.origin) }
}

// Whatever is in the announcer's queue is waiting in the diary too.
proof fn queues_agree(line: Announcer, diary: Diary) {
  require agrees(line, diary)
  claim every entry in line.queue() {
    diary.standing(entry.id) == :waiting(entry.interrupted_at())
      and diary.item(entry.id) == entry.item
      and diary.is_wanted(entry.id)
  } by {
    waits_in_one_place(line, entry.id)
    prove agrees_on(line, diary, entry.id) and line.may_start(entry.id, entry.item)
  }
}

proof fn playing_agrees(line: Announcer, diary: Diary) {
  require agrees(line, diary)
  claim if line.playing_id() is some(id) { diary.standing(id) == :playing(line.outdated()) }

  if line.playing_id() is some(id) { prove agrees_on(line, diary, id) and line.copies(id) == 1 }
}

// The announcer and the diary agree on which reservations a stretch is in the way of.
proof fn reservations_agree(
  line: Announcer,
  diary: Diary,
  now: MonotonicTime,
  urgency: Int,
  end: Int,
) {
  require agrees(line, diary)

  spec seen = diary.at(now)
  spec reserving = line.reserving_at(seen.now)
  claim if reserving.is_in_the_way(urgency, end) {
    any id: Id { seen.is_in_way_of(id, urgency, end) }
  }

  claim every id: Id {
    if reserving.is_most_urgent_blocked(id, urgency, end) { seen.is_in_way_of(id, urgency, end) }
  }

  claim every id: Id {
    if end > rules.micros(seen.now) and seen.is_in_way_of(id, urgency, end) {
      reserving.is_in_the_way(urgency, end)
    }
  }

  queues_agree(line, diary)
  prove every entry in reserving.entries { seen.reserving(entry.id) == entry.item }
  prove every id: Id {
    if seen.reserving(id) is some(item) {
      any entry in reserving.entries { entry.id == id and entry.item == item }
    }
  } by {
    prove agrees_on(line, diary, id)
  }

  prove every entry in reserving.entries {
    if reserving.is_in_way_of(entry, urgency, end) { seen.is_in_way_of(entry.id, urgency, end) }
  }

  prove every entry in reserving.entries {
    if end > rules.micros(seen.now) and seen.is_in_way_of(entry.id, urgency, end) {
      reserving.is_in_way_of(entry, urgency, end)
    }
  }
}
