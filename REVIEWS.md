# Reviews

## 2027-01-07, at 705ebc3

One minor bug, in speed. No wrong answer, lost item or panic was found.

### What was tried
All of it was through callers that aren't committed.
- README.md's first example, in a new project that adds the package, and the demo.
- Repeats meeting withdrawals, newer word, reservations, interruptions and other repeats. New times to finish by that fit exactly, miss by 1 µs, come before the window opens, or are at either end of time.
- Timers that are 1 µs to 51 ms late, the lowest and highest urgencies, odd subjects, and ids that were never given out.
- 10,000 equally urgent items, repeats and replacements, whose order was known beforehand. They played in that order.
- 300,000 random updates with no repeats, here and at 5ac17d1, before repeats were added. The answers were the same.
- Speed, with 10,000 subjects, with 20 wordings to an item, with an item of 100,000 segments that's interrupted 1,000 times, and with queues of interrupted items.

### Bugs
1. **An update can take 20 ms with 10,000 items queued, if the held ones were interrupted late in a long wording.** Few callers will have such a queue.
   - **Input:** For each n in `0..5000`, submit an item with urgency n and one wording of 200 segments of 1 s, advance, and let 190 s pass. So each interrupts the one before. Call the time then T. For each n in `0..5000`, submit an item that reserves, with urgency 5000, one segment of 3 s, and a window of 3.1 s that opens at T + 0.5 s + n × 10 s. Advance at T, which leaves the line silent and 10,000 items queued. Time 51 more calls of `advance(T)`, in a program from `stet build`.
   - **Right answer:** Under 10 ms, "whichever are held", by rule 10 in NOTES.md. README.md says 1 to 2 ms.
   - **What it did:** The median was 19, 20 and 21 ms in three runs. With 100 s in place of 190 s it was 10 to 11 ms, and with 50 s about 3 ms. The same items took 0.2 ms if none had started, and test/speed.stet gave 0.3 to 0.6 ms on the same machine.

### For the owner to decide
Each of these follows README.md or NOTES.md, but could hurt a listener. Times are in seconds, and items are submitted at 0 unless a time is given. "The turn" is the one under "Reserving the line" in README.md.

1. **Should withdrawing an announcement also withdraw its repeats?** A 2 s item, id 0, finishes, and is repeated from 3 to 5. It turns out to be wrong, and `withdraw(0)` is called at 6. Asking at 7 still plays the same words. A repeat that was already queued plays too. To take the words back, the caller has to track which repeats came from which item.
2. **Should a timer that's within the tolerance be able to cost a reserving item its turn?** Submit the turn, and news with segments of 8 s, 20 ms and 10 s, whose second is tied to its third. With a timer that's 19 ms late, the news stops and the turn is heard in full. At 20 ms late, well within the tolerance of 50 ms, the news carries on and the turn is dropped as stale.
3. **Should a second press be able to cancel the first?** A 2 s item with a subject must finish by 3, and a 10 s item follows it. Asking at 4, to finish by 30, returns 2. Asking at 5, with no new time, returns 3. Then 2 is dropped as replaced and 3 as stale, so nothing is repeated.
4. **Should newer word that isn't due yet prevent a repeat?** This bears on the open question in NOTES.md. An instruction on the subject "turn" plays from 0 to 2. At 1, the turn is submitted on that subject, early, as README.md advises. Asking at 3 returns none, though the line is silent until 10.
5. **Should a repeat be able to cost a new announcement its only hearing?** It keeps its urgency, as the ticket asks. Submit the turn, and an 8 s item that's as urgent. Asking at 9 plays the repeat until 17, and the turn is dropped as stale. Likewise, a repeat of an urgent item ends a less urgent one that asked to be dropped if it's interrupted.

These lose an announcement too, or leave a wrong one playing. They were tried, and do what the owner settled in the ticket "Let an item reserve the line":
- An item that fits its window exactly is lost to a timer that's 1 µs late, even if it reserves.
- The turn is lost to a timer that's 51 ms late at a boundary, or to a 20 s stretch that was already under way.
- A held item goes stale while the line is silent.
- An item with no wordings replaces an urgent one on its subject, and neither is heard.
- An urgent item with time to spare interrupts another, which then goes stale.
- A 16 s item that's withdrawn after 1 s plays to its end.
