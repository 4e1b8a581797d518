# announcer

Directions, warnings and news often have to share one voice or one display line. This package is the queue for that line. You submit announcements, and it decides which of them interrupt, wait, resume, shorten or go stale. It has no clock and makes no sound: you pass in the time, and it tells you what to start and stop.

## A first program

Add it to a Stet project with `stet add DIR local/announcer`, where DIR is this folder. This program queues some traffic news and a more urgent instruction to turn. Then it asks for updates, and sleeps between them, until nothing is left.

```stet
import local/announcer { Announcer, Item, Segment, Wording }
import tasks

fn main() {
  began = Clock.monotonic()
  var voice = Announcer()

  traffic = Wording([
    Segment { text: "Traffic is slow.", length: 1s },
    Segment { text: "Expect a delay.", length: 1s },
  ])

  _ = voice.submit(Item { wordings: [traffic], subject: "traffic" })
  _ = voice.submit(Item {
    wordings: [Wording.single("At the lights, turn left.", 2s), Wording.single("Turn left.", 0.5s)],
    urgency: 1,
    not_before: began + 0.5s,
    finish_by: began + 2s,
  })

  loop {
    update = voice.advance(Clock.monotonic())
    if update.stop is some(stop) { Console.print("stop {stop.id}: {stop.reason}") }
    for drop in update.dropped { Console.print("drop {drop.id}: {drop.reason}") }
    if update.start is some(start) {
      Console.print("start {start.id}: {start.segments.map(segment => segment.text).join(" ")}")
    }

    wake_at = update.wake_at else return
    if tasks.sleep(wake_at - Clock.monotonic()) is not :woke { return }
  }
}
```

The turn waits for the end of the first sentence, by when only its short wording fits:

    start 0: Traffic is slow. Expect a delay.
    stop 0: interrupted(1)
    start 1: Turn left.
    stop 1: finished
    start 0: Expect a delay.
    stop 0: finished

demo/main.stet is a longer example, in which items arrive while others play, and the listener asks for a repeat. Run it with `stet run demo/main.stet`.

## The calls

| Call | What it does |
|-|-|
| `Announcer(tolerance)` | Makes an empty queue. The tolerance is how late your timer may be, and is 50 ms if you leave it out. See [Interruptions](#interruptions). |
| `submit(item)` | Queues an item, and returns its `Id`. |
| `repeat_last(finish_by)` | Queues the last announcement again, and returns the repeat's `Id`, or none if there's nothing that can be repeated. `finish_by` is optional. See [Saying that again](#saying-that-again). |
| `withdraw(id)` | Drops a waiting item. One that's playing carries on, but won't come back from an interruption. One that's playing or has finished can no longer be repeated. An item that you submitted takes its repeats with it. |
| `advance(now)` | Returns an `Update`: a `stop`, a `start`, the `dropped` items and `wake_at`. Carry out the stop before the start. |
| `playing_id()` | Returns the item that has been started and not yet stopped. |

**Only `advance` starts, stops or reports anything.** Call it after you submit, repeat or withdraw, and again at `wake_at`.

## Items

An announcement is an `Item`. It has one or more **wordings**, and each wording is a series of timed **segments**, such as sentences. Only `wordings` is required.

| Field | Default | Meaning |
|-|-|-|
| `wordings` | | These are the ways to say it, in any order. It starts in the longest one that can finish within its window. |
| `urgency` | 0 | The item with the highest goes first. Equals play in order of arrival, except that an interrupted item goes ahead of them. |
| `not_before`, `finish_by` | open | These are the ends of its **window**. Leave some slack, since the tolerance doesn't apply to them, and an item that fits exactly is lost to a timer that's 1 µs late. |
| `when_interrupted` | `:resume` | `:resume` carries on from where it stopped, or restarts in a shorter wording if the rest no longer fits. `:restart` begins again, and `:drop` gives up. |
| `subject` | none | A newer item with the same subject replaces it. If it's playing, it carries on, but won't come back from an interruption. |
| `reserves` | false | While it waits, less urgent items are kept out of its way. See [Reserving the line](#reserving-the-line). |

Making a `Wording` fails if it has no segments, if one's length isn't above zero, or if their total doesn't fit in a `Duration`.

Every item either finishes, or is dropped for one of these reasons:

- `:stale` means that it's too late for the item to finish. It isn't dropped any sooner because the line looks busy.
- `:window_too_short` means that it could never have fitted its window.
- `:interrupted(by)` means that it was interrupted, and had asked to be dropped if so.
- `:replaced(by)` means that a newer item has its subject.
- `:withdrawn` means that you withdrew it.

## Interruptions

Only a strictly more urgent item can interrupt, and it has to wait for a **permitted boundary** between two segments. Every such boundary is permitted, unless the first segment has `can_interrupt_after: false`, which **ties** it to the next one.

No timer is exact, so a permitted boundary is **usable** from when it's reached until the tolerance runs out, or until the next segment ends if that's sooner. The playing item stops at the first `advance` that finds it at a usable boundary while a more urgent item can start and isn't held for a reservation. So that much of the next segment may be heard before the stop, even if you're on time.

Set the tolerance above your timer's usual lateness. A call that comes too late has to wait for the next boundary, and a timer that's always too late never interrupts.

## Saying that again

When a listener presses the button, call `repeat_last`, and then `advance` as usual:

```stet
now = Clock.monotonic()
if voice.repeat_last(finish_by: now + 10s) is none { Console.print("Nothing to repeat.") }
update = voice.advance(now)
```

It repeats **the last announcement**, which is the item that an update most recently reported as finished. That may itself be a repeat. An item that's playing, waiting or was dropped doesn't count.

- **The repeat is a new item,** with the next id and everything else that the original had. It's just as urgent, so it can cost a new announcement its only hearing. It begins afresh, in the longest wording that fits, even if the original had resumed or was shortened.
- **`finish_by` takes the place of the original's.** Leave it out to keep the old one, so the repeat may be shortened, or dropped as stale. Do that for words that are wrong once their time has passed, such as "Turn left."
- **It joins the queue** like an item that was submitted at that moment. Each call queues another repeat, and if they have a subject, each replaces the one before, so asking twice before either starts gives one hearing.
- **Asking again doesn't take time away.** If you leave out `finish_by`, a repeat that replaces a waiting repeat takes the later of that one's time and the last announcement's. A time that you give is always used as given.
- **But it can cut short a repeat that has already begun,** because the new repeat replaces that one and may then go stale. A repeat that's playing passes on no time, and is dropped as replaced if it's then interrupted. One that's waiting to resume passes on its time but not its progress, so a whole wording may not fit where its rest would have.

**Withdrawing an item that you submitted withdraws its repeats too,** whether they came from it directly or through other repeats, and however long ago it finished. Each is treated as if you'd withdrawn it by its own id. Withdrawing a repeat's id affects that repeat alone.

**Old news isn't repeated.** The call returns none, changes nothing and uses up no id if nothing has finished yet, or the last announcement has been withdrawn, or you've submitted a newer item on its subject. So a repeat of "Arriving at 5:10" can't push "Arriving at 5:25" out of the queue.

## Reserving the line

An urgent item has to wait for a permitted boundary, so a turn that's only useful for a few seconds can be lost behind one long sentence. If you know about it ahead of time, submit it early and have it reserve the line:

```stet
_ = voice.submit(Item {
  wordings: [Wording.single("At the lights, turn left.", 3s), Wording.single("Turn left.", 1s)],
  urgency: 2,
  not_before: began + 10s,
  finish_by: began + 15s,
  reserves: true,
})
```

Less urgent items then don't begin anything that would still be playing when the turn needs the line. News that starts at 0, with sentences of 4, 4, 6 and 2 s, stops at 8 s, because its third sentence would run on until 14 s. The turn plays from 10 s to 13 s, and then the news resumes.

To get the most from a reservation:

- **Submit the item well ahead,** by more than the longest that anything plays without a permitted boundary. A reservation can't cut short what's already under way.
- **Give it both ends of a window.** Without `not_before` it needs the line at once, and without `finish_by` it can wait as long as the next reservation's window lets it.
- **Give a series of turns the same urgency.** Reservations of different urgencies leave no room for each other. News can delay one of them until it clashes with the other, and the less urgent may then be shortened or lost, though both would have fitted.

### What happens to the other items

Items are judged a **stretch** at a time. That's what an item plays without a chance to stop: from its start or a permitted boundary, to the next one or its end. A stretch is **in the way** if it would end after a strictly more urgent item needs the line for its reservation.

- **A waiting item is held** while its first stretch would be in the way. If it asked to restart or be dropped, its whole wording counts. It neither starts nor interrupts, and whatever isn't held goes ahead of it. It's never shortened to squeeze in, so the line may be silent, and the item may go stale.
- **The playing item stops** at the boundary before a stretch that's in the way, as `:interrupted` by the reserving item. That one still waits for its window, and may be held itself, so the update may have no start, or a start for something else. The stopped item resumes, restarts or is dropped as usual.

A reservation never holds an item that's as urgent as its own, and a more urgent reservation can hold or stop a reserving item like any other.

### When a reservation needs the line

A reservation **stands** whenever its item is waiting and can still finish, even after an interruption. Until the item's window opens, it needs the line by its **clear-by time**. That's the last moment at which it could start in the longest wording that fits its window, less the tolerance, but no earlier than the window opens. For the turn above, it's 11.95 s.

The clear-by time also leaves room for **the next window**, which is the earliest to open, at or after the item's own, among the other standing reservations of the same urgency. It lets the item finish by then, in the same wording and with the tolerance to spare, though it's still no earlier than the item's own window opens. If another turn's window opened at 14 s, this one's clear-by time would be 10.95 s.

Once the item's window is open, every less urgent stretch is in its way, however short. So if it's held itself for a more urgent one, nothing less urgent plays until it has finished or been dropped, even if there would have been time.

## Speed

Each call looks through the whole queue. **With 10,000 items queued and half of them reserving, `advance` takes under 10 ms.** That covers items of up to 10 wordings and 200 segments in all, wherever they were interrupted, and updates that drop at most 500 items. Beyond that, everything still works, but may take longer. A typical update with such a queue takes about 1 ms, or 0.2 ms if nothing reserves.

## What's proved

In short, these are proved for any items, any tolerance and any series of calls:

- One item plays at a time, and each start is stopped before the next.
- An item only starts if it can finish within its window, and the most urgent one that could start and isn't held goes first.
- An item only stops early at a usable boundary, and for a more urgent one.
- Nothing starts once it has been withdrawn or replaced, and a repeat is only ever of the latest word on its subject.
- No item vanishes or is reported twice, and you miss nothing by sleeping until `wake_at`.

The order among equally urgent items, that a reserving item is heard, and the speed are [only tested](#whats-only-tested).

The rest of this section gives the exact statements. In them, a repeat counts as an item that was submitted when you asked for it.

**Starting**

- Starts and stops alternate, and each stop is for the item that was started.
- What starts can finish inside the item's window. Unless it's resuming, it's the whole of the longest wording that can.
- No item starts ahead of a more urgent one that could start and isn't held.
- After `advance`, the line is only silent if every item that could start is held.
- An item never starts, resumes or restarts after it has been withdrawn, or after a newer one on its subject has been submitted.
- Once you withdraw an item that you submitted, no repeat that came from it does either.

**Stopping**

- The playing item is stopped as finished by the first `advance` at or after its end, and no sooner.
- An item only stops early at a usable boundary, and only for a strictly more urgent item. Either that one starts in the same update, or the next stretch is in the way of its reservation. Of several such reservations, the stop names the most urgent.
- If you advance at a usable boundary, and a more urgent item could start and isn't held, the playing item does stop.
- Once a tied segment has played to its end, the item doesn't stop until the next one has too, however wide the tolerance is.
- If an interrupted item gets the line again, it resumes from the boundary where it stopped, provided that it asked to and the rest still fits. Otherwise it begins again. One that asked to be dropped is dropped at once.

**Reserving**

- No item starts with a stretch that's in the way, even of an item that the same update has just interrupted.
- If the playing item reaches a permitted boundary and its next stretch is in the way, you're woken then. It stops there if you advance while that boundary is usable.
- Before a reserving item's window opens, a less urgent stretch is only in its way if waiting for it, and then for the tolerance, would cost the item a wording or make it run into the next window. Every such stretch is in the way, unless it ends by the time the item's own window opens.
- Once that window is open, every less urgent stretch is in the way, for as long as the item is waiting and can still finish.
- Only a reservation that still stands holds anything.

**Repeating**

- `repeat_last` returns none, and changes nothing, in just three cases: nothing has been reported as finished, the last announcement has been withdrawn, or you've given `submit` a newer item on its subject.
- Otherwise it queues the last announcement under the next id, with the new time to finish by if you gave one. If you didn't, it has the last announcement's time, or that of a waiting repeat that it replaces if that's later. The repeat begins as a first start.
- Withdrawing an item that you submitted counts as withdrawing each repeat that came from it. Withdrawing a repeat affects no other item.
- Whatever starts on a subject, even a repeat, has the wordings that were last given to `submit` on that subject.

**Dropping**

- A waiting item is dropped by the first `advance` after it's replaced, withdrawn or can no longer finish.
- The playing item is only dropped as it's interrupted, for one of those reasons or because it asked to be.
- Nothing else is dropped, and each drop gives the right reason.
- No item is reported as finished or dropped twice, and once `wake_at` is none, every item has been reported.

**Waking**

- Sleeping misses nothing. Unless you submit, repeat or withdraw something, an `advance` before `wake_at` has nothing to report.
- `wake_at` is always later than the time that you gave, and no later than the end of what's playing. It's none once the queue is empty and the line is silent.
- You're only woken when the playing item ends or reaches a permitted boundary, a waiting item's window opens or its time runs out, or a held item's window forces another wording.

**Failing**

- Making a `Wording` succeeds exactly if it has segments, each is longer than zero, and their total fits in a `Duration`.
- `submit`, `repeat_last`, `withdraw` and `advance` never panic, short of running out of memory or of ids (there are 2^63).

## Where the proofs stop

- They cover what `advance` returns for the time that you give it. If you call once a boundary is no longer usable, the stop waits for another one, and an item may go stale meanwhile. If the next segment is very short and tied, even a call within the tolerance can be too late.
- They don't say that a reserving item is heard. It can still lose the line to such a late call, to a stretch that was under way, or to an item that's at least as urgent.
- They don't say that old news is never heard. An item that's withdrawn or replaced as it plays carries on. And a repeat with a new time to finish by can play long after the original's window has closed.
- They rest on the segments' lengths. The package can't know if your speech runs longer than you said.

## What's only tested

These are checked by examples, or by random runs where they say so. The first three are also compared with a model that plays random queues a microsecond at a time.

- The order among equally urgent items: by arrival, with an interrupted item first, a replacement in the old item's place and a repeat arriving when it's asked for.
- Which of two equally long wordings is used.
- Which of two equally urgent reservations a stop names.
- That you're only woken for a boundary if a more urgent item that isn't held is waiting, or the next stretch is in the way.
- That a turn which reserves 20 s ahead is heard in full, among random news that has no tied segments, and with a timer that's up to 50 ms late.
- That if you call on time, equally urgent reserving items that you submit first are heard just as fully among random less urgent items as they are alone.
- That asking again, with no new time, doesn't cost a repeat that hasn't begun its place or its wording, in random queues with no reservations.
- The defaults, including the tolerance of 50 ms, and that a caller whose timer is up to that late still interrupts at the first boundary, if the next segment isn't over by then.
- Which `InvalidWording` a refusal gives, and its message.

The speeds that are given above were measured by hand. test/speed.stet checks that the median update takes under 10 ms with 10,000 items, half of them reserving, up to the limits on their size and on how many are dropped.

## Where things are

| Files | What they hold |
|-|-|
| announcer.stet | It has the public calls. Start with `advance`. |
| announcer/ | These are its helpers, a file for each job. promises.stet says what's promised of each update. |
| item.stet, wording.stet, update.stet | These are the types that you pass in and get back. |
| entry.stet | It follows one item as it waits and plays. |
| timetable.stet, reservations.stet | They work out the clear-by times, and what's in their way. reserving_entries.stet defines both for the claims. |
| proved.stet, proofs/ | These are the laws about any series of calls, and their proofs. |
| rules.stet, diary.stet | They word the rules, and record what a caller has seen, for the laws to judge by. rules.stet calls none of the code that it judges. |
| helpers.tests, tests/ | The first has the shorthand that all the tests use. tests/model.tests is the slow model. |

NOTES.md lists the rules that must always hold, and a few finer points that aren't given here.
