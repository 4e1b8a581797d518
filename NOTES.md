# Notes

## Rules that must always hold
1. Two announcements never play at once, and every start has one matching stop.
2. An announcement only stops early at a boundary that it permits, and for a strictly more urgent one: one that starts then, or one whose reservation its next stretch is in the way of. Whoever hears the whole of a tied segment hears the next one too.
3. An announcement starts in the longest wording that can finish within its window, and never starts too early or too late for that window.
4. Nothing vanishes. Each announcement either finishes or is dropped with a reason, once. A repeat is reported under its own id, and its original isn't reported again.
5. The line is only silent when everything that could start is held, and the most urgent announcement that isn't held goes first.
6. Once there's newer word on a subject, the older word never starts or resumes. Nor does an announcement that has been withdrawn, or any repeat of a submitted item that has been. None of them can be repeated.
7. An announcement that resumes skips nothing, and none is dropped while it has time, unless it's replaced, withdrawn, or asked to be dropped if it's interrupted.
8. A caller who sleeps until `wake_at` misses nothing, and never spins: `wake_at` is always later than the time that it gave, and is only set while something is playing or waiting.
9. If the caller is on time, no announcement ever begins a stretch that's in the way of a reservation.
10. With 10,000 items queued and half of them reserving, an update takes under 10 ms, whichever are held. That covers items of up to 10 wordings and 200 segments in all, wherever they were interrupted, and updates that drop at most 500 items.
11. A repeat is of the announcement that was last reported as finished. It starts from the beginning of the longest wording that can finish within its window, or is dropped with a reason. If there's nothing that can be repeated, asking changes nothing.
12. If the caller is on time, equally urgent reserving items that are submitted first are heard just as fully among less urgent items as they are alone.
13. While a reserving item is waiting with its window open, and can still finish, nothing less urgent starts, or plays on from a usable boundary.

README.md says when a reservation stands, and what it means to be held, or in the way.

## Other rules that a user would notice
- An interrupted item goes ahead of the waiting items that are as urgent as it is.
- An urgent item interrupts at the first usable boundary, even if it has time to spare and the interrupted item then goes stale.
- A boundary is usable for the tolerance, or until the next segment ends if that's sooner. So a stop can come that far into a segment, even for a caller who's on time, and a timer that's always later than that never interrupts.
- So a timer that's within the tolerance can still miss a boundary, if a very short tied segment follows it. That can cost even a reserving item its turn.
- The place that an item resumes from isn't a usable boundary, so a more urgent item that arrives just after it resumes waits for the next one.
- An item that asks to restart does so however often it's interrupted, and its equals wait behind it.
- The tolerance doesn't apply to windows, so an item that fits its window exactly is dropped as stale if the timer is 1 µs late.
- A newer item always replaces an older one on its subject, even if it's less urgent, or its window opens later, or it's then dropped itself.
- A replacement takes the old item's place in the queue, even if its urgency is different, so a subject that's often updated still gets a turn. It can then go ahead of equals that arrived before it.
- Replacing or withdrawing an item that's playing doesn't stop it. If it's then interrupted, it's dropped as replaced or withdrawn. If it's replaced or withdrawn more than once as it plays, the last of those is the reason.
- Subjects are compared exactly, and empty text is a subject like any other.
- A segment that had just begun, within the tolerance, is played in full when its item resumes.
- Of two equally long wordings, the one that's listed first is used.
- An item with no wordings is dropped as `:window_too_short`.
- A waiting item is dropped when it can no longer finish, and not earlier because the line looks busy.
- A late `advance` doesn't catch up. Whatever starts is timed from that call.
- A time earlier than one already given to `advance` counts as that later time.
- A replacement only reserves the line if it says so itself. An item that could never fit its window reserves nothing.
- A held item keeps its place in the queue. It's judged in the wording, and from the place, that it would have with no reservations, so it can be released when its own window forces another wording.
- A held item that doesn't reserve holds nothing back. However briefly it's held, a less urgent item can take the line, and it may go stale.
- At a boundary, the next stretch is timed from the boundary, however late the call is. If it's in the way of several reservations, the stop names the most urgent, and of equals the first in the queue. But if a more urgent item that isn't held can start, the stop names that one.
- An item that's stopped for a reservation can restart in the same update, if by then its window forces a wording that isn't in the way.
- Newer word on its subject keeps an announcement from being repeated, even if that word's window hasn't opened yet.
- If the last announcement can't be repeated, the one before it isn't repeated in its place. It stays that way even if the newer word is then withdrawn or dropped.
- A repeat isn't newer word, so it never keeps anything from being repeated. It does replace an earlier repeat on its subject, like any item, so asking twice before either starts gives one hearing.
- A repeat is as urgent as its original, so it can cost a new announcement its only hearing.
- Withdrawing a repeat that's waiting leaves the original to be repeated.
- A later repeat only inherits a new time to finish by if the repeat that was given it finishes, or is waiting and is replaced by that later one. An interrupted repeat counts as waiting, and one that's playing doesn't.
