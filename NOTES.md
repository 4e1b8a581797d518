# Notes

## Rules that must always hold
README.md says what it means for a boundary to be usable, for a stretch to be in the way, and for an item to be held.

1. Two items never play at once, and every start has one matching stop.
2. An item only stops early at a boundary that it permits, and for a strictly more urgent item: one that starts then, or one whose reservation its next stretch is in the way of. Whoever hears the whole of a tied segment hears the next one too.
3. An item never starts too early or too late for its window. If it resumes, it skips nothing. Otherwise it starts from the beginning of the longest wording that can finish in time.
4. Nothing vanishes. Each item either finishes or is dropped with a reason, once. None is dropped while it has time, unless it's replaced, withdrawn, or asked to be dropped if it's interrupted.
5. The line is only silent when everything that could start is held, and the most urgent item that isn't held goes first.
6. Once there's newer word on a subject, the older word never starts or resumes. Nor does an item that has been withdrawn, or any repeat of a submitted item that has been. None of them can be repeated.
7. A repeat is of the item that was last reported as finished. It's a new item with its own id, and its original isn't reported again. If there's nothing that can be repeated, asking changes nothing.
8. If the caller is on time, no item begins a stretch that's in the way of a reservation. While a reserving item is waiting with its window open, and can still finish, nothing less urgent starts, or plays on from a usable boundary, however late the caller is.
9. If the caller is on time, equally urgent reserving items that are submitted first are heard just as fully among less urgent items as they are alone.
10. A caller who sleeps until `wake_at` misses nothing, and never spins: `wake_at` is always later than the time that it gave, and is only set while something is playing or waiting.
11. With 10,000 items queued and half of them reserving, an update takes under 10 ms, whichever are held. That covers items of up to 10 wordings and 200 segments in all, wherever they were interrupted, and updates that drop at most 500 items.

## Other rules that a user would notice
- **Time.** A late `advance` doesn't catch up, so whatever starts is timed from that call. A time earlier than one already given counts as that later time.
- **Wordings.** Of two equally long wordings, the one that's listed first is used. An item with none is dropped as `:window_too_short`.
- **The tolerance** only applies to a boundary that an item has played up to, and not to the place that it resumes from. So a more urgent item that arrives just after it resumes waits for the next boundary. A segment that had begun, within the tolerance, is played in full when its item resumes.
- **Interruptions.** A more urgent item interrupts even if it has time to spare and the interrupted item then goes stale. An item that asks to restart does so however often it's interrupted, and its equals wait behind it.
- **Replacement.** Subjects are compared exactly, and empty text is one too. The newer item always replaces the older, even if it's less urgent, its window opens later, or it's then dropped itself. It takes the older one's place in the queue whatever its urgency, so it can go ahead of equals that arrived before it. It only reserves the line if it says so itself.
- **An item that's replaced or withdrawn more than once as it plays** is dropped for the last of those reasons, if it's interrupted.
- **A held item** keeps its place in the queue. It's judged in the wording, and from the place, that it would have with no reservations, so it can be released when its own window forces another wording. Unless it reserves, it holds nothing back: however briefly it's held, a less urgent item can take the line.
- **A stop for a reservation.** The next stretch is timed from the boundary, however late the call is. Of equally urgent reservations, the stop names the first in the queue, but if a more urgent item that isn't held can start, it names that one. The stopped item can restart in the same update, if by then its window forces a wording that isn't in the way.
- **What can be repeated.** Newer word keeps the last announcement from being repeated even if its own window hasn't opened, or it's then withdrawn or dropped. The announcement before isn't repeated instead. A repeat isn't newer word, and withdrawing one that's waiting leaves the original to be repeated.
- **A repeat's new time to finish by** only passes to a later repeat if the one that was given it finishes, or is waiting when the later one replaces it.
