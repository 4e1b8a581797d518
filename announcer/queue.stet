// How items join the queue, and how they leave it without playing.

part of announcer

// Gives an item the next id and a place in the queue, and replaces any older one on its subject.
// The origin is that same id, unless the item is a repeat.
fn Announcer.enqueue(edit self, take item: Item, origin: Id) -> Id {
  claim never panics except [out_of_ids]
  claim @playing_id() == (old self).playing_id() and @playback() == (old self).playback()
  claim result == Id(old @submitted) and @submitted == old @submitted + 1
  claim every id: Id {
    @copies(id) == (old self).copies(id) + if id == result { 1 } else { 0 }
  }

  claim @has_origin(result, origin)
  claim every id: Id, from: Id {
    if @has_origin(id, from) {
      (old self).has_origin(id, from) or (id == result and from == origin)
    }
  }

  // The new item is queued, and nothing older on its subject can start any more.
  claim @is_waiting(result, old item, none)
  claim if (old self).has_one_per_subject() {
    every id: Id, other: Item {
      if @may_start(id, other) {
        (id == result and other == old item)
          or ((old self).may_start(id, other) and not rules.same_subject(other, old item))
      }
    }
  }

  // The older item is dropped as replaced. If it's playing, that waits for an interruption.
  claim every drop in old @dropped { @dropped.has(drop) }
  claim if (old self).has_one_per_subject() {
    every entry in old @waiting {
      if rules.same_subject(entry.item, old item) {
        @dropped.has(Drop { id: entry.id, reason: :replaced(result) })
      }
    }
  }

  claim if old @playing is some(playing) {
    spec is_replaced = rules.same_subject(playing.entry.item, old item)
    @outdated() == if is_replaced { :replaced(result) } else { playing.outdated() }
  }

  // Newer word keeps the older from being repeated. A repeat isn't newer word.
  claim @last == left_to_repeat(old @last, old item, is_repeat: origin != result)
  claim @next_to_repeat()
    == left_to_repeat((old self).next_to_repeat(), old item, is_repeat: origin != result)

  // Items on other subjects are left alone.
  claim every entry in old @waiting {
    rules.same_subject(entry.item, old item) or @waiting.has(entry)
  }

  claim every id: Id, other: Item {
    if (old self).may_start(id, other) and not rules.same_subject(other, old item) {
      @may_start(id, other)
    }
  }

  id = Id(@submitted)
  @submitted = @submitted.checked_add(1) else out_of_ids()
  is_repeat = origin != id
  if not is_repeat and @last is some(last) and last.item.shares_subject(item) { @last = none }
  if edit @playing is some(playing) and playing.entry.item.shares_subject(item) {
    playing.replace_with(id, is_repeat)
  }

  // A replacement keeps the old item's place, or a subject that's often updated might never play.
  if @waiting.find_where(entry => entry.item.shares_subject(item)) is some(index) {
    proof only_match(@waiting, index, item.subject else "")

    @dropped.push(Drop { id: @waiting[index].id, reason: :replaced(id) })
    @waiting[index] = Entry(id, origin, item)
  } else {
    @waiting.push(Entry(id, origin, item))
  }

  id
}

fn out_of_ids() -> never { panic("every Id has been used") }

// What can still be repeated of this entry, once that item has been queued.
spec fn left_to_repeat(entry: Entry?, queued: Item, is_repeat: Bool) -> Entry? {
  older = try entry
  if is_repeat or not rules.same_subject(older.item, queued) { older } else { none }
}

// If at most one entry has this subject, the one that was found is the only one.
proof fn only_match(waiting: [Entry], index: Int, subject: Text) {
  require 0 <= index < waiting.size and waiting[index].item.subject == subject
  claim if waiting.count(entry => entry.item.subject == subject) <= 1 {
    every other in 0..waiting.size { other == index or waiting[other].item.subject != subject }
  }
}

// Returns when a repeat has to finish by, if the caller doesn't say. One that replaces a waiting
// repeat has at least as long as that did, or asking twice could give less than asking once.
internal fn Announcer.time_to_repeat(self, last: Item) -> MonotonicTime {
  claim if any entry in @waiting { rules.same_subject(entry.item, last) } {
    any entry in @waiting {
      rules.same_subject(entry.item, last) and result == max(last.finish_by, entry.item.finish_by)
    }
  } else {
    result == last.finish_by
  }

  // Anything else on the subject would be newer word, and there would be nothing to repeat.
  repeat = @waiting.first_where(entry => entry.item.shares_subject(last)) else return last.finish_by
  max(last.finish_by, repeat.item.finish_by)
}

// Takes some entries out of the queue, for the next Update to report.
fn Announcer.drop_where(
  edit self,
  is_leaving: pure fn(Entry) -> Bool,
  reason_for: pure fn(Entry) -> DropReason,
) {
  claim identical(self, Announcer { ..old self, waiting: @waiting, dropped: @dropped })
  claim @waiting == (old @waiting).filter(entry => not is_leaving(entry))
  claim every subject: Text { @waiting_on(subject) <= (old self).waiting_on(subject) }
  claim every id: Id { @copies(id) == (old self).copies(id) }
  claim every drop in old @dropped { @dropped.has(drop) }
  claim @dropped == old @dropped or any entry in old @waiting { is_leaving(entry) }
  claim every entry in @waiting { (old @waiting).has(entry) and not is_leaving(entry) }
  claim every entry in old @waiting {
    if is_leaving(entry) {
      @dropped.has(Drop { id: entry.id, reason: reason_for(entry) })
    } else {
      @waiting.has(entry)
    }
  }

  for at, entry in @waiting {
    invariant every id: Id {
      @dropped.count(drop => drop.id == id)
        == (old @dropped).count(drop => drop.id == id)
          + @waiting[..at].count(passed => passed.id == id and is_leaving(passed))
    }

    if is_leaving(entry) {
      @dropped.push(Drop { id: entry.id, reason: reason_for(entry) })
    }
  }

  @waiting.retain(entry => not is_leaving(entry))
}

// Drops each waiting entry that can no longer finish in its window.
fn Announcer.drop_stale(edit self) {
  claim identical(self, Announcer { ..old self, waiting: @waiting, dropped: @dropped })
  claim every entry in @waiting { (old @waiting).has(entry) and not entry.is_stale(@now) }
  claim every entry in old @waiting { entry.is_stale(@now) or @waiting.has(entry) }
  claim every subject: Text { @waiting_on(subject) <= (old self).waiting_on(subject) }
  claim @reserving_at(@now) == (old self).reserving_at(@now)
  claim every entry in old @waiting {
    if rules.lapse(entry.item, entry.interrupted_at(), @now) is some(reason) {
      @dropped.has(Drop { id: entry.id, reason })
    }
  }

  now = @now
  proof same_without_stale(@waiting, now, @tolerance)
  @drop_where(
    entry => entry.is_stale(now),
    entry => if entry.item.could_ever_fit() { :stale } else { :window_too_short },
  )
}

// Withdrawing a waiting entry by its own id withdraws no other that's waiting.
proof fn only_answer(line: Announcer, index: Int) {
  require 0 <= index < line.waiting.size

  spec id = line.waiting[index].id
  claim every other in 0..line.waiting.size {
    if line.has_sound_ids() and other != index { not line.waiting[other].answers_to(id) }
  } by {
    prove line.copies(id) >= 1
    prove line.has_origin(line.waiting[other].id, line.waiting[other].origin)
  }
}
