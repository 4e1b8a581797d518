// The terms in which the claims describe what an announcer holds. None of this is compiled.

part of announcer

// What's waiting.

internal spec fn Announcer.queue(self) -> [Entry] { @waiting }

// Whether this item is in the queue, having been cut there.
internal spec fn Announcer.is_waiting(self, id: Id, item: Item, cut: Position?) -> Bool {
  any entry in @waiting {
    entry.id == id and entry.item == item and entry.interrupted_at() == cut
  }
}

// Whether the next Update will report this drop.
internal spec fn Announcer.is_leaving(self, id: Id, reason: DropReason) -> Bool {
  @dropped.has(Drop { id, reason })
}

internal spec fn Announcer.reserving_at(self, time: MonotonicTime) -> ReservingEntries {
  reserving_entries(@waiting, time, @tolerance)
}

// What's playing.

internal spec fn Announcer.playing_entry(self) -> Entry? { @playing?.entry }

internal spec fn Announcer.playback(self) -> Playback? { (try @playing).playback() }

// Why the playing item won't come back from an interruption, if it was replaced or withdrawn.
internal spec fn Announcer.outdated(self) -> DropReason? { (try @playing).outdated() }

// The playing entry, unless it has been replaced or withdrawn.
spec fn Announcer.returning(self) -> Entry? {
  playing = try @playing
  if playing.outdated() is none { playing.entry } else { none }
}

// The playing entry, if it could be repeated once it finishes.
internal spec fn Announcer.next_to_repeat(self) -> Entry? {
  playing = try @playing
  if playing.is_repeatable() { playing.entry } else { none }
}

// What could still be heard.

// Whether this item is held under this id, and could yet start, resume or restart.
internal spec fn Announcer.may_start(self, id: Id, item: Item) -> Bool {
  (any entry in @waiting { entry.id == id and entry.item == item })
    or (@returning() is some(entry) and entry.id == id and entry.item == item)
}

// Whether this item is held under this id, and could be repeated, now or once it finishes.
internal spec fn Announcer.may_repeat(self, id: Id, item: Item) -> Bool {
  (@last is some(entry) and entry.id == id and entry.item == item)
    or (@next_to_repeat() is some(entry) and entry.id == id and entry.item == item)
}

// Whether each subject has at most one item that could yet start, resume or restart.
internal spec fn Announcer.has_one_per_subject(self) -> Bool {
  every subject: Text { @live_on(subject) <= 1 }
}

spec fn Announcer.live_on(self, subject: Text) -> Int {
  @waiting_on(subject) + Int(@returning()?.item.subject == subject)
}

spec fn Announcer.waiting_on(self, subject: Text) -> Int {
  @waiting.count(entry => entry.item.subject == subject)
}

// Which ids are held, and where they came from.

// Whether no id is held twice, and whatever a repeat came from is over. A new announcer is like
// this, and the claims on the type say that every method keeps it so.
internal spec fn Announcer.has_sound_ids(self) -> Bool {
  @has_distinct_ids() and @only_repeats_what_is_over()
}

// Whether each id is held at most once, and only if it has been given out.
internal spec fn Announcer.has_distinct_ids(self) -> Bool {
  @submitted >= 0 and every id: Id { @copies(id) <= Int(0 <= Int(id) < @submitted) }
}

// How many times the announcer holds this id, as playing, waiting, or dropped but not yet reported.
internal spec fn Announcer.copies(self, id: Id) -> Int {
  @waiting.count(entry => entry.id == id)
    + @dropped.count(drop => drop.id == id)
    + if @playing_id() == id { 1 } else { 0 }
}

// Whether the last announcement, and whatever a repeat came from, have been reported as over.
internal spec fn Announcer.only_repeats_what_is_over(self) -> Bool {
  (if @last is some(last) { @is_over(last.id) } else { true }) and every id: Id, origin: Id {
    if @has_origin(id, origin) { origin == id or @is_over(origin) }
  }
}

// Whether an item that's waiting, playing or the last announcement has this id and this origin.
internal spec fn Announcer.has_origin(self, id: Id, origin: Id) -> Bool {
  (any entry in @waiting { entry.id == id and entry.origin == origin })
    or (@playing is some(playing) and playing.entry.id == id and playing.entry.origin == origin)
    or (@last is some(last) and last.id == id and last.origin == origin)
}

spec fn Announcer.is_over(self, id: Id) -> Bool { 0 <= Int(id) < @submitted and @copies(id) == 0 }

// An item that's in the queue is nowhere else.
internal proof fn waits_in_one_place(line: Announcer, id: Id) {
  require line.has_distinct_ids()
  claim every entry in line.waiting {
    if entry.id == id {
      line.copies(id) == 1
        and line.playing_id() != id
        and (every drop in line.dropped { drop.id != id })
        and every other in line.waiting { other.id != id or other == entry }
    }
  }
}
