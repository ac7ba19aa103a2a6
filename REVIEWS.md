# Reviews

## 2027-01-06
**Tried,** on the built server: each gap that README.md and NOTES.md name, a stray level or serial
number around a change, counters that fall, spike and drop out, clocks that run ahead, the extreme
ratings and lead times, odd bodies, paths and cursors, strangers and repeats. Some 6,000 random steps,
half on the first build and half from eight callers at once on its data, with kills between, kept
every promise and order right. `stet test --for 2m` passed, and no input reached a guard.

Unless it says otherwise, a case has one black printer with no serial numbers, rated for 3,000 pages,
that checks in every 15 minutes. A number in brackets is its counter, or the pages printed.

### Bugs, both since fixed
1. **A counter that falls twice before it rises can use up a good cartridge.** At level 90, the counter
   reads 4000, 4294967295, 4000, 0, 4000. Nothing was printed, and NOTES.md says that a rise back to
   where the counter fell from isn't counted. The program counted 4,000 pages, promised a spare and
   said `out_of_toner`. So too for 4000, 3999, 0, 3999, and it counted 2,000 for 50000, 2000, 0, 2000.
2. **A jam cancels economy mode.** With no spare and no neighbor, a printer reads 5, 5 and is told
   `economy`. It then reports `down`. NOTES.md says that it economizes unless it's only down, but it
   was told `normal`.

### Put to the owner, and since settled
Each of these followed the rules as they were then written, and could hurt a user. The owner changed
the rules for the first seven rows, and kept everything else as it is. NOTES.md has today's rules.

| What happens | Seen with | The alternative |
|-|-|-|
| One stray level just before a change hides it. The cupboard lists a spare that's gone, and the new cartridge shows 40% | 100, 100, 100 (1800), 10, 10, 20, 100, 100. Without the 20 it's recorded | Don't let a reading that looks like a new cartridge take a fall back |
| The same stray lists an empty cartridge as discarded with 50% left | 60, 60, 60 (300), 0, 0, 10, 100, 100 | The same |
| A printer that isn't low is given the only spare, which is promised to another. That one keeps its promise, and gets no order | 5, 5 on one printer, then 30, 30, 100, 100 on the other | If none is free, take a promised spare off the books and order again |
| One wrong serial number records two changes, takes two spares and lists two early discards | Serials A, A, "unknown", A at level 50 | Wait for two readings, or undo a change when the old number returns |
| A new cartridge's serial number is given to an old one that had none, so the change is missed and it stays at 5% | 5, 5, then serial B with no level or with 5, then B with 100, 100 | Let the gauge overrule a number that's only just been seen |
| A garbled counter empties a cartridge at level 90, until the gauge next falls | Counters 5000, 9000, 5010. Also 4000, 0, 3999 and 4000, 0, 1, 4010 | Believe a large rise only after two readings, or lower the limit of 5 pages a second |
| A printer is sent work for up to 30 minutes after it says that it's down, if that check-in isn't recorded | Its 25th change of the day (429), or a clock that's put back 4 minutes | Keep the status of such a check-in |
| A cartridge that's out of the printer for two readings is never an early discard | 60, 60, 0, 0, 100, 100 is listed at 0% | Judge it by its old level |
| A second change in a day can't be recorded until the next | 5, 5, 100, 100, then a dud: 0, 0, 100, 100. Staff get 409 | Let staff insist |
| A change is missed around a printer's very first reading | 100 (stray), 5, 5, 100, 100, and 5, 100, 100 | None that doesn't risk a false change |
| A gauge that flaps adds a withdrawn order each time, without limit | 50, 50, 0, 0, five times, with no spare | Reuse or remove withdrawn drafts |

The gaps that the author named all happen as README.md and NOTES.md say. They follow from the rules
that the owner set for readings, and the owner has kept them.

| What happens | Seen with |
|-|-|
| A false change takes a spare off the books | 40, 40, 80, 80, and 90, 90, 80 (150), 80, 90, 90, 0, 0, 90, 90, and 100, 100, 0, 0, 95, 95, 0, 0, 100, 100 |
| A real change is missed | 75, 75, 100, 100, and 5, 5, 75, 75, and 100, 100, 0, 0, 100, 100 |
| Shaking an empty cartridge frees its spare, and so does a dip at 15% | 50, 50, 0, 0, 40, 40, and 15, 15, 0, 0, 15, 15 |
| A false fall leaves a printer `out_of_toner` | 9, 9, 0, 0, 9, 9 |
| A fall doubles the forecast, from 5 days to 10 | 30, 30, 30 (200, ten days later), 20, 20, rated for 1,000 |
| A jump down leaves 450 pages at 60% | 100, 100, 90 (300), 90, 60 (330), 60 |
