# Reviews

Nothing below is still open. The ticket "Lost turns, and repeats that go wrong" had the first review's bug fixed, and put the second's three outside the promise of speed. It changed the rules behind the first review's questions 1 and 3, and the second's 1 and, for items that reserve, 2. It settled the rest as the package behaved, and NOTES.md has them as rules.

## 2027-01-07, at 705ebc3

One minor bug, in speed. No wrong answer, lost item or panic was found.

### What was tried
All of it was through callers that aren't committed.
- README.md's first example, in a new project that adds the package, and the demo.
- Repeats meeting withdrawals, newer word, reservations, interruptions and other repeats. New times to finish by that fit exactly, miss by 1 µs, come before the window opens, or are at either end of time.
- Timers that are 1 µs to 51 ms late, the lowest and highest urgencies, odd subjects, and ids that were never given out.
- 10,000 equally urgent items, repeats and replacements, whose order was known beforehand. They played in that order.
- 300,000 random updates with no repeats, here and at 5ac17d1, before repeats were added. The answers were the same.
- Speed, with 10,000 subjects, with 20 wordings to an item, with an item of 100,000 segments that's interrupted 1,000 times, and with queues of interrupted items.

### Bugs
1. **An update can take 20 ms with 10,000 items queued, if the held ones were interrupted late in a long wording.** Few callers will have such a queue.
   - **Input:** For each n in `0..5000`, submit an item with urgency n and one wording of 200 segments of 1 s, advance, and let 190 s pass. So each interrupts the one before. Call the time then T. For each n in `0..5000`, submit an item that reserves, with urgency 5000, one segment of 3 s, and a window of 3.1 s that opens at T + 0.5 s + n × 10 s. Advance at T, which leaves the line silent and 10,000 items queued. Time 51 more calls of `advance(T)`, in a program from `stet build`.
   - **Right answer:** Under 10 ms, "whichever are held", by rule 10 in NOTES.md. README.md says 1 to 2 ms.
   - **What it did:** The median was 19, 20 and 21 ms in three runs. With 100 s in place of 190 s it was 10 to 11 ms, and with 50 s about 3 ms. The same items took 0.2 ms if none had started, and test/speed.stet gave 0.3 to 0.6 ms on the same machine.

### For the owner to decide
Each of these follows README.md or NOTES.md, but could hurt a listener. Times are in seconds, and items are submitted at 0 unless a time is given. "The turn" is the one under "Reserving the line" in README.md.

1. **Should withdrawing an announcement also withdraw its repeats?** A 2 s item, id 0, finishes, and is repeated from 3 to 5. It turns out to be wrong, and `withdraw(0)` is called at 6. Asking at 7 still plays the same words. A repeat that was already queued plays too. To take the words back, the caller has to track which repeats came from which item.
2. **Should a timer that's within the tolerance be able to cost a reserving item its turn?** Submit the turn, and news with segments of 8 s, 20 ms and 10 s, whose second is tied to its third. With a timer that's 19 ms late, the news stops and the turn is heard in full. At 20 ms late, well within the tolerance of 50 ms, the news carries on and the turn is dropped as stale.
3. **Should a second press be able to cancel the first?** A 2 s item with a subject must finish by 3, and a 10 s item follows it. Asking at 4, to finish by 30, returns 2. Asking at 5, with no new time, returns 3. Then 2 is dropped as replaced and 3 as stale, so nothing is repeated.
4. **Should newer word that isn't due yet prevent a repeat?** This bears on the open question in NOTES.md. An instruction on the subject "turn" plays from 0 to 2. At 1, the turn is submitted on that subject, early, as README.md advises. Asking at 3 returns none, though the line is silent until 10.
5. **Should a repeat be able to cost a new announcement its only hearing?** It keeps its urgency, as the ticket asks. Submit the turn, and an 8 s item that's as urgent. Asking at 9 plays the repeat until 17, and the turn is dropped as stale. Likewise, a repeat of an urgent item ends a less urgent one that asked to be dropped if it's interrupted.

These lose an announcement too, or leave a wrong one playing. They were tried, and do what the owner settled in the ticket "Let an item reserve the line":
- An item that fits its window exactly is lost to a timer that's 1 µs late, even if it reserves.
- The turn is lost to a timer that's 51 ms late at a boundary, or to a 20 s stretch that was already under way.
- A held item goes stale while the line is silent.
- An item with no wordings replaces an urgent one on its subject, and neither is heard.
- An urgent item with time to spare interrupts another, which then goes stale.
- A 16 s item that's withdrawn after 1 s plays to its end.

## 2027-01-07, a second review, at 6da6084

Three more minor bugs, all in speed. No wrong answer, lost item or panic was found. The code hasn't changed since the review above, so its bug and its questions still stand.

### What was tried
All of it was through a project that adds the package, and isn't committed.
- 835,000 random updates, against a new model of the tickets and NOTES.md. They mixed reservations, repeats, withdrawals and newer word, with up to 59 items waiting, tolerances from none to the longest Duration, and clocks at both ends of time. Every answer agreed, and nothing fell due before `wake_at`.
- Reservations that meet each other, items that are held for only a moment, an urgent item that arrives as another resumes, and an item that keeps restarting.
- 20 tasks that share one announcer and give it times out of order, a copy of an announcer, each `InvalidWording`, the longest wording that's allowed, and which of 10,000 reservations a stop names when many are equal.
- Speed, when thousands of items are dropped, replaced or withdrawn together, with subjects of 1,000 bytes, with up to 100 wordings to an item, with a very long item playing, and in playing out 40,000 items.

### Bugs
Each has 10,000 items queued, half of them reserving. So **the right answer** is an update in under 10 ms, by rule 10 in NOTES.md. Few callers will have such queues. The times are from three runs of a program from `stet build`, on a machine where test/speed.stet gave about 1 ms.

1. **An update can take 30 ms or more if thousands of long items go stale in it.**
   - **Input:** Every item has two wordings of 100 segments, as in test/speed.stet, lasting 300 s and 150 s. Submit this pair 5,000 times: one that reserves, with urgency 1 and a window from 60 s to 361 s, and one that asks to restart and must finish by 150.5 s. Advance at 0, where those 5,000 are held. Time the advance at 1 s, which drops them.
   - **What it did:** It took 27, 33 and 44 ms. With 30 segments to a wording it took 11 to 20 ms, and with one, under 2 ms. An update at 0 took about 0.5 ms.
2. **A typical update takes 20 ms if the items have 50 wordings each.**
   - **Input:** Every item has 50 wordings of one segment, lasting 100 s, 101 s and so on. Submit this pair 5,000 times: one that reserves, with urgency 1 and a window from 60 s to 165 s, and one with the defaults, which is held. Time 51 advances at 0.
   - **What it did:** The median was 17, 20 and 24 ms. With 20 wordings it was about 3 ms.
3. **A typical update takes 15 ms or more while an item of a million segments plays.**
   - **Input:** Start an item of 1,000,000 segments of 1 s, at 0. For each n in `0..5000`, submit a 3 s item that reserves, with urgency n + 1 and a window of 5 s that opens at 60 s + n × 10 s, and a 1 s item with the defaults. Time 51 advances at 1 s.
   - **What it did:** The median was 15, 15 and 21 ms. With 100,000 segments it was 1 to 2 ms.

### For the owner to decide
Each of these follows the rules as they're written, but could hurt a listener, even with a caller who's on time. Times are in seconds. Unless a case says otherwise, an item is submitted at 0, has the defaults, and has one segment to a wording.

1. **Should a reservation leave room for the one that follows it?** Two 3 s turns reserve, with urgency 2, and windows from 10 to 20 and from 15 to 21. Alone, both are heard. Submit 16 s of news after them, and it isn't held, since each clear-by time ignores the other turn. The first turn then plays from 16 to 19, and the second is dropped as stale. Two turns that close are common in a town.
2. **Should a less urgent item be able to take the line from one that's only held for a moment?** Submit the turn from README.md, and a warning with urgency 1 and wordings of 14 s and 2 s, which must finish by 15. The warning is held for a second, and then plays in its short wording. Add 11 s of news, and that starts at 0, the turn follows it, and the warning is dropped as stale.
   - An item that reserves can be lost this way too, which README.md doesn't warn of. A turn with urgency 2, wordings of 8 s and 3 s and a window from 10 to 19 reserves. So does a 1 s alarm with urgency 3 and a window from 17 to 18.5. Both are heard. But 7 s of news that's submitted at 9 starts at 10, just as the turn's window opens, and the turn is dropped as stale.
3. **Should the boundary that an item resumes from be usable?** News with segments of 4 s and 20 s is interrupted at 4, and resumes at 5. A 1 s alarm with urgency 9, which must finish by 10, is submitted at 5.01. It's dropped as stale. Had the news played through a boundary at 5, the alarm would have interrupted it at once, within the tolerance.
4. **Should an item be able to restart without limit?** A bulletin with segments of 4, 4, 6 and 2 s asks to restart, and a 1 s item waits behind it. A 1 s item with urgency 1 arrives every 10 s, from 10 to 60. The listener hears the bulletin begin seven times, and the item behind it waits until 82.
5. **Should a replacement that's more urgent than the old item go ahead of its new equals?** A 10 s item is playing. A 1 s item on a subject is submitted at 1, and at 2, a 1 s alarm with urgency 5 that must finish by 11.5. At 3, a 2 s item with urgency 5 replaces the one on the subject. It takes that one's place, so it plays at 10, and the alarm, which arrived before it, is dropped as stale.
