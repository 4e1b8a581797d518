# Notes

## Open questions about the spec
- **Does a newer item always replace an older one on its subject?** Here it does, even if it's less urgent, or its window opens later, or it's then dropped itself. Saying "platform 3" after it has become platform 4 seemed worse than saying nothing. So two reminders that should both be heard need different subjects, and an item with no wordings can cancel an emergency. The alternative is to keep the older item if the newer one can never play.
- **Should the line be kept free for an urgent item whose window is about to open?** Here it isn't. Whatever is ready starts, and the urgent item waits for a permitted boundary, so it can go stale behind a 30 s segment that began 1 ms before its window opened. The alternative is to hold back what would block it, which leaves the line silent.
- **How exact is a boundary?** No timer fires exactly on time, so a boundary stays usable for a tolerance that the caller sets, 50 ms by default, or until the next segment ends if that's sooner. After that, the interruption waits for the next one. So a stop can come that far into a segment, even for a caller who's on time. And a timer that's always later than the tolerance, or than the tied segment after each boundary, never interrupts, however urgent the item. The alternative is for the caller to report each boundary as its speech reaches it.
- **Should the tolerance apply to windows too?** Here it doesn't, so an item that fits its window exactly is dropped as stale if the timer is 1 µs late. The alternative lets it overrun `finish_by` by up to the tolerance.
- **Should an urgent item that has time to spare wait?** Here it interrupts at the first usable boundary, even if the interrupted item then goes stale, and both could have been heard in turn.
- **Should withdrawing or replacing the playing item stop it?** Here it plays to its end unless something more urgent interrupts, so word that's known to be wrong is still heard. The alternative is to stop it at its next permitted boundary.
- **Should a replacement keep the old item's place if its urgency is different?** Here it does, so it can go ahead of an item of its new urgency that arrived before it. The alternative is to put it last among its new equals.

## Rules that must always hold
1. Two announcements never play at once, and every start has one matching stop.
2. An announcement is only interrupted by a strictly more urgent one, which then starts, and only at a boundary that it permits. Whoever hears the whole of a tied segment hears the next one too.
3. An announcement starts in the longest wording that can finish within its window, and never starts too early or too late for that window.
4. Nothing vanishes. Each announcement either finishes or is dropped with a reason, once.
5. The line is never silent while something could play, and the most urgent announcement goes first.
6. Once there's newer word on a subject, the older word never starts or resumes. Nor does an announcement that has been withdrawn.
7. An announcement that resumes skips nothing, and none is dropped while it has time, unless it's replaced, withdrawn, or asked to be dropped if it's interrupted.
8. A caller who sleeps until `wake_at` misses nothing, and never spins: `wake_at` is always later than the time that it gave, and is only set while something is playing or waiting.

## Other rules that a user would notice
- An interrupted item goes ahead of the waiting items that are as urgent as it is.
- A replacement takes the old item's place among its equals, so a subject that's often updated still gets a turn.
- Replacing an item that's playing doesn't stop it. If it's then interrupted, it's dropped as replaced. If it's replaced or withdrawn more than once as it plays, the last of those is the reason.
- Subjects are compared exactly, and empty text is a subject like any other.
- A segment that had just begun, within the tolerance, is played in full when its item resumes.
- Of two equally long wordings, the one that's listed first is used.
- An item with no wordings is dropped as `:window_too_short`.
- A waiting item is dropped when it can no longer finish, and not earlier because the line looks busy.
- A late `advance` doesn't catch up. Whatever starts is timed from that call.
- A time earlier than one already given to `advance` counts as that later time.
