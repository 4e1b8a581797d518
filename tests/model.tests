// Compares the announcer with a model that plays one microsecond at a time, like a tape. The model
// has no end times, no lists of boundaries and no wake times, and calls none of the package's
// rules.

import announcer { Announcer, Drop, DropReason, Id, Item, Recovery, Segment, Start, StartKind }
import announcer { Stop, Update, Wording }
import random
import ../helpers { at }

data Job {
  id: Id,
  item: Item,
  origin: Int,  // The id under which the caller submitted these words.
  place: Int,   // Among equally urgent jobs, the lowest goes first.
  has_started: Bool = false,
  wording: Size = 0,
  next_segment: Size = 0,
  outdated: DropReason? = none,
}

// A microsecond of sound from this segment, and whether a permitted boundary comes just before it.
data Tick { segment: Size, follows_boundary: Bool }

data Model {
  tolerance: Int,
  clock: Int = 0,
  submitted: Int = 0,
  jobs: List<Job> = [],
  drops: List<Drop> = [],
  current: Job? = none,
  tape: List<Tick> = [],
  played: Int = 0,
  finished: List<Job> = [],
  withdrawn: List<Id> = [],
  repeats: List<(Id, Int)> = [],        // Every repeat that there has been, and its origin.
  latest_word: Map<Text, Int> = Map(),  // The id that was last submitted on each subject.
}

fn tape_of(wording: Wording, first: Int) -> List<Tick> {
  var tape = List<Tick>()
  for index in first..wording.segments.size {
    is_permitted = index > first and wording.segments[index - 1].can_interrupt_after
    for tick in 0..wording.segments[index].length.micros() {
      tape.push(Tick { segment: index, follows_boundary: tick == 0 and is_permitted })
    }
  }

  tape
}

// Lists each (wording, first segment) that could finish from this time on, with the best first.
fn Job.options(self, time: MonotonicTime) -> List<(Size, Size)> {
  var options = List<(Size, Size)>()
  for index, _ in @item.wordings { options.push((index, 0)) }
  options.sort_by(option => -tape_of(@item.wordings[option.0], 0).size)
  if @has_started and @item.when_interrupted is :resume {
    options.insert(0, (@wording, @next_segment))
  }

  options.filter(((wording, first)) => {
    max(time, @item.not_before) + tape_of(@item.wordings[wording], first).size * 1us
      <= @item.finish_by
  })
}

fn Model.now(self) -> MonotonicTime { at(@clock * 1us) }

fn Model.submit(edit self, item: Item) -> Id {
  if item.subject is some(subject) { @latest_word[subject] = @submitted }
  @queue(item, @submitted)
}

fn Model.queue(edit self, item: Item, origin: Int) -> Id {
  id = Id(@submitted)
  var place = @submitted
  @submitted += 1
  if item.subject is not none {
    for job in copy @jobs {
      if job.item.subject == item.subject {
        place = job.place
        @drop(job.id, :replaced(id))
      }
    }

    if edit @current is some(job) and job.item.subject == item.subject {
      job.outdated = :replaced(id)
    }
  }

  @jobs.push(Job { id, item, origin, place })
  id
}

fn Model.repeat_last(edit self, finish_by: MonotonicTime?) -> Id? {
  last = try @finished.last()
  if @withdrawn.has(last.id) { return none }
  if last.item.subject is some(subject) and @latest_word.get(subject) != last.origin { return none }

  var item = copy last.item
  for job in @jobs {
    is_replaced = item.subject is not none and job.item.subject == item.subject
    if is_replaced and job.origin != Int(job.id) {
      item.finish_by = max(item.finish_by, job.item.finish_by)
    }
  }

  if finish_by is some(time) { item.finish_by = time }
  id = @queue(item, last.origin)
  @repeats.push((id, last.origin))
  id
}

fn Model.withdraw(edit self, id: Id) {
  @withdraw_alone(id)
  for (repeat, origin) in copy @repeats {
    if origin == Int(id) { @withdraw_alone(repeat) }
  }
}

fn Model.withdraw_alone(edit self, id: Id) {
  if Int(id) < @submitted { @withdrawn.push(id) }
  if @jobs.any(job => job.id == id) { @drop(id, :withdrawn) }
  if edit @current is some(job) and job.id == id { job.outdated = :withdrawn }
}

fn Model.drop(edit self, id: Id, reason: DropReason) {
  @jobs.retain(job => job.id != id)
  @drops.push(Drop { id, reason })
}

fn Model.tick(edit self) {
  @clock += 1
  @played += 1
}

// Returns how much of a tape is played from this tick until a permitted boundary, or the end.
fn stretch_size(tape: [Tick], from: Int) -> Int {
  var end = from + 1
  while end < tape.size and not tape[end].follows_boundary { end += 1 }
  end - from
}

fn Model.standing(self) -> List<Job> {
  @jobs.filter(job => job.item.reserves and not job.options(@now()).is_empty())
}

// Lists the jobs whose reservations a stretch is in the way of, with the one to name first.
fn Model.obstructed(self, urgency: Int, end: MonotonicTime) -> List<Job> {
  standing = @standing()
  found = standing.filter(job => {
    opens = job.item.not_before
    if job.item.urgency <= urgency { return false }
    if opens <= @now() { return true }
    if end <= opens { return false }

    (longest, _) = job.options(opens)[0]
    over_at = end + (@tolerance + tape_of(job.item.wordings[longest], 0).size) * 1us
    over_at > job.item.finish_by or standing.any(other => {
      other.id != job.id
        and other.item.urgency == job.item.urgency
        and opens <= other.item.not_before < over_at
    })
  })

  found.sorted_by(job => (-job.item.urgency, job.place))
}

fn Model.is_held(self, job: Job) -> Bool {
  (wording, first) = job.options(@now())[0]
  tape = tape_of(job.item.wordings[wording], first)
  size = if job.item.when_interrupted is :resume { stretch_size(tape, 0) } else { tape.size }
  not @obstructed(job.item.urgency, @now() + size * 1us).is_empty()
}

fn Model.favorite(self) -> Job? {
  ready = @jobs.filter(job => job.item.not_before <= @now() and not job.options(@now()).is_empty())
  ready.filter(job => not @is_held(job)).sorted_by(job => (-job.item.urgency, job.place)).first()
}

// Returns the job that the current one would stop for, if it's at a boundary.
fn Model.rival(self, current: Job) -> Job? {
  if @favorite() is some(job) and job.item.urgency > current.item.urgency { return job }
  @obstructed(current.item.urgency, @now() + stretch_size(@tape, @played) * 1us).first()
}

fn Model.stop(edit self) -> Stop? {
  var job = copy try @current
  if @played >= @tape.size {
    @current = none
    @finished.push(job)
    return Stop { id: job.id, reason: :finished }
  }

  rival = try @rival(job)
  recent = @tape[max(0, @played - @tolerance)..@played + 1]
  segment = @tape[@played].segment
  if not recent.has(Tick { segment, follows_boundary: true }) { return none }
  job.next_segment = segment
  job.place = -@clock
  @current = none
  @jobs.push(job)
  if job.item.when_interrupted is :drop or job.outdated is not none {
    @drop(job.id, job.outdated else :interrupted(rival.id))
  }

  Stop { id: job.id, reason: :interrupted(rival.id) }
}

fn Model.start(edit self) -> Start? {
  if @current is not none { return none }
  job = try @favorite()
  (wording, first) = job.options(@now())[0]
  @jobs.retain(other => other.id != job.id)
  @current = Job { ..job, has_started: true, wording }
  @tape = tape_of(job.item.wordings[wording], first)
  @played = 0
  kind: StartKind = if first > 0 { :resumed } else if job.has_started { :restarted } else { :first }
  segments = job.item.wordings[wording].segments[first..]
  Start { id: job.id, kind, segments, wording, first_segment: first }
}

fn Model.advance(edit self) -> Update {
  stop = @stop()
  for job in copy @jobs {
    if not job.options(@now()).is_empty() { continue }
    never_fits = Job { ..job, has_started: false }.options(MonotonicTime.distant_past()).is_empty()
    @drop(job.id, if never_fits { :window_too_short } else { :stale })
  }

  start = @start()
  Update { stop, start, dropped: replace(edit @drops, []), wake_at: none }
}

// The model has no wake time, and the order of drops isn't promised.
fn comparable(update: Update) -> Update {
  Update { ..update, dropped: update.dropped.sorted_by(drop => Int(drop.id)), wake_at: none }
}

// Everything is a few microseconds long, so that ties and near misses are common.
fn random_item(edit rng: random.Rng, now: MonotonicTime) -> Item {
  var item = Item {
    wordings: [],
    urgency: rng.below(4),
    when_interrupted: Recovery.all[rng.below(3)],
  }

  for wording in 0..[0, 1, 1, 2, 2, 3, 3, 3][rng.below(8)] {
    var segments = List<Segment>()
    for index in 0..1 + rng.below(5) {
      length = (1 + rng.below(3)) * 1us
      segments.push(Segment {
        text: "{wording}.{index}",
        length,
        can_interrupt_after: rng.below(4) > 0,
      })
    }

    item.wordings.push(Wording(segments))
  }

  if rng.below(3) == 0 { item.not_before = now + (rng.below(15) - 3) * 1us }
  if rng.below(4) > 0 { item.finish_by = now + (rng.below(30) - 2) * 1us }
  if rng.below(2) == 0 { item.subject = "subject {rng.below(3)}" }
  item
}

// Makes an item reserve the line, usually for a narrow window that's still to come.
fn reserving(edit rng: random.Rng, item: Item, now: MonotonicTime) -> Item {
  if rng.below(5) == 0 { return Item { ..item, reserves: true } }
  not_before = now + rng.below(20) * 1us
  Item { ..item, not_before, finish_by: not_before + rng.below(14) * 1us, reserves: true }
}

// How many calls in a hundred ask for a repeat, and how many items in a hundred reserve the line.
data Mix { repeating: Int, reserving: Int }

fn each_mix() -> Mix { Mix { repeating: each(0, 30), reserving: each(0, 40) } }

// Returns whether any call was made.
fn random_calls(
  edit rng: random.Rng,
  edit line: Announcer,
  edit model: Model,
  rarity: Int,
  mix: Mix,
) -> Bool {
  var has_changed = false
  while rng.below(rarity) == 0 {
    has_changed = true
    if rng.below(100) < mix.repeating {
      var finish_by: MonotonicTime? = none
      if rng.below(2) == 0 { finish_by = model.now() + (rng.below(30) - 2) * 1us }
      expect line.repeat_last(finish_by) == model.repeat_last(finish_by)
    } else if rng.below(6) == 0 {
      id = Id(model.submitted - rng.below([4, 4, 12][rng.below(3)]))
      line.withdraw(id)
      model.withdraw(id)
    } else {
      var item = random_item(edit rng, model.now())
      if rng.below(100) < mix.reserving { item = reserving(edit rng, item, model.now()) }
      expect line.submit(item) == model.submit(item)
    }
  }

  has_changed
}

test "a caller who advances at any times sees what the model does" (seed: u32) {
  mix = each_mix()
  var rng = random.new(seed), model = Model { tolerance: rng.below(3) }
  var line = Announcer(model.tolerance * 1us)
  rarity = 2 + rng.below(5)
  for _ in 0..80 {
    _ = random_calls(edit rng, edit line, edit model, rarity, mix)
    expect comparable(line.advance(model.now())) == comparable(model.advance())
    for _ in 0..[0, 1, 1, 1, 1, 2, 3, 9][rng.below(8)] { model.tick() }
  }
}

test "a time that's out of order counts as the latest one, in a long and crowded run" (seed: u32) {
  mix = each_mix()
  var rng = random.new(seed), model = Model { tolerance: rng.below(12) }
  var line = Announcer(model.tolerance * 1us)
  for _ in 0..150 {
    expect comparable(line.advance(model.now())) == comparable(model.advance())
    _ = random_calls(edit rng, edit line, edit model, 2, mix)
    earlier = model.now() - rng.below(20) * 1us
    expect comparable(line.advance(earlier)) == comparable(model.advance())
    model.tick()
  }
}

test "a caller who sleeps until the wake time misses nothing, and every item ends once" (
  seed: u32,
) {
  mix = each_mix()
  var rng = random.new(seed), model = Model { tolerance: rng.below(3) }
  var line = Announcer(model.tolerance * 1us), wake_at: MonotonicTime? = none, ended = List<Int>()
  rarity = 3 + rng.below(8)
  while model.clock < 80 or wake_at is not none {
    has_changed = model.clock < 80 and random_calls(edit rng, edit line, edit model, rarity, mix)
    var seen = Update { stop: none, start: none, dropped: [], wake_at }
    if has_changed or wake_at == model.now() { seen = line.advance(model.now()) }
    expect comparable(seen) == comparable(model.advance())

    wake_at = seen.wake_at
    if wake_at is some(time) { expect time > model.now() }
    if seen.stop is some(stop) and stop.reason is :finished { ended.push(Int(stop.id)) }
    for drop in seen.dropped { ended.push(Int(drop.id)) }
    model.tick()
  }

  expect ended.sorted() == List.filled_by(model.submitted, id => id)
}
