# Reviews

## 2027-01-07, second review
The code was as in the review below, whose four bugs aren't repeated here. The owner has since kept all
that these two reviews put to them as it is, and README.md lists those limits.

**Tried,** on the built server, where that review didn't look:
- 160 color printers with true gauges, for 88 days each, against what was really in them. The gauges had
  steps of 1 to 25, the cartridges gave half to twice their rating, and there were 1,312 changes.
- Readings that come late, staff and an agent reporting one change at once (200 races, each recorded
  once), printers that share only some models, an id that's used again, and odd times and levels.
- Data files cut short, damaged, removed, linked, replaced while in use and unable to grow, and two
  servers on one folder. Nothing was lost without an error or a warning in the log.
- 1,000 reserves of 100, 200 purchases of 1,000 lines and 12,000 small ones. Listing the large ones took
  1.2 s, and a restart 1.8 s. Nothing panicked.

Unless it says otherwise, a case has `lead_days` 5 and one black printer that takes K, rated for 3,000
pages. XL is rated for 10,000. A number in brackets is the pages printed so far.

### Bug, since fixed
1. **Staff can record a change that has only just been recorded, if its readings are over a day old.**
   - *Input:* the cupboard has three spares. An agent sends 5, 5, 100, 100, each with a `read_at` about
     two days ago, as when its clock is behind or it's catching up. That records a change. A second
     later, staff send `POST /printers/:id/replacements` with `{"colorant": "black"}`.
   - *Right:* 409 `already_replaced`, and two spares left. NOTES.md says that staff get 409 "if a change
     was recorded in the last 24 hours and that cartridge is still 80% full". They do get it if the
     readings are 22 hours old.
   - *Seen:* 201, and one spare left on the books. The new cartridge is listed as discarded early, with
     100% left and no pages printed. So too with readings 25 hours old, and with serial numbers.

### For the owner to decide
These could hurt a user, though they break no rule in NOTES.md. README.md doesn't warn of them plainly.

| What happens | Seen with | The alternative |
|-|-|-|
| With a true gauge and heavy pages, an early change is taken for the end of a dip. It isn't listed, and the cupboard keeps a spare that's gone | 100, 100, 80 (300), 80, 60 (600), 60, 100, 100 leaves the new one at 80%. With twice the pages it's recorded | Don't take back falls that came step by step with use |
| Starting the estimate again, as README.md advises, can hide the next real change in the same way | Staff record `"is_from_cupboard": false`, and then 9, 9, 9 (200), 100, 100 records nothing | Let staff start the estimate again without a change |
| It also forgets which model is fitted | A printer takes `["XL", "K"]`, and has a K at 60%. Its 1,800 pages left become 6,000 | The same, or let staff name the model |
| With a coarse gauge and light pages, a good cartridge is `out_of_toner`. Its work is sent away, so the gauge may never fall to put that right | 100 throughout, and 3,000 pages. Also a true gauge in steps of 20, with 20% left of a cartridge that gives 6,000 | Make it low by its pages, but only empty when the gauge agrees |
| One printer goes without, though the cupboard could serve both | A K and an XL are in stock. A printer at 10% that takes `["K", "XL"]` gets the K. One at 2% that takes only K then gets a draft and `economy`, while the XL is free | Swap the first one's promise for another spare that fits |
| A cartridge that's refilled, or replaced by one with the same serial number, stays empty until staff record it | 5 A, 5 A, 100 A, 100 A, and 300 pages later it reads 90 and is `out_of_toner` | Flag a gauge that stays far above the estimate |
| A printer whose agent has gone silent looks fine, but for its `read_at` | After 40 days of silence it shows 25 days left, isn't low and has no order | Count the days from now, or flag it to staff |
| If a cartridge lasts less than `lead_days`, the next is ordered too late unless there's a reserve | With `lead_days` 20 and 200 pages a day, nothing is drafted until the spare is fitted, and that lasts 15 days | Draft enough to cover the wait |
| With `lead_days` 0, an order is overdue as soon as it's placed | A printer with 28 days left goes from `normal` to `economy` | Allow until the end of the day |

These follow from the rules for readings, as README.md and NOTES.md give them.

| What happens | Seen with |
|-|-|
| An agent that's slow to drop the old serial number makes one change into two, with two spares and an early discard at 100% | 5 A, 5 A, a change that staff record, and 100 A, 100 A, 100 B, 100 B |
| A stray first level leaves a cartridge low, with a draft and `economy` | 0, 20, 20, 20. Without the 0 it isn't low |

## 2027-01-07
**Tried,** on the built server: moves, reserves and purchases with odd bodies, references, dates and
cursors, strangers, repeats across a kill, and the largest building and purchase (1.3 s at worst). Also
silent agents, slow clocks, and the gaps that README.md and NOTES.md name. In 6,000 random steps, 5,000
of them from eight callers at once with kills between rounds, every cupboard, reserve and purchase added
up. Of nine moves at once for a building's last place, one got it. Nothing panicked.

Unless it says otherwise, a case has `lead_days` 5 and one black printer that takes K, rated for 3,000
pages. A number in brackets is its counter.

### Bugs, worst first, all since fixed
1. **After a change that staff record, the old cartridge's unreported pages use up the new one.**
   - *Input:* a printer reads 90, 90 (10000), and its agent is then silent for 14 days while the toner
     runs out. Staff fit a spare and send `POST /printers/:id/replacements` with `{"colorant": "black"}`.
     Within a second, the agent reads 100 (13000) four times.
   - *Right:* the new cartridge is full, and needs nothing. NOTES.md says that it's at 100 when it's
     fitted, less the pages printed since, and it can't have printed 3,000 in a second.
   - *Seen:* `reported_level` 100, `percent_left` 0, `out_of_toner` and a draft order. The old cartridge
     is listed as discarded early, with 90% left. With 600 pages in a silence of 4 days, the new one
     starts at 80%.
2. **After a long silence, the pace isn't that of the last two weeks, so the order comes too late.**
   - *Input:* a printer reads 100 (1000), is switched off for 60 days, and reads 100 (1000) again. It
     then prints 190 pages a day, and checks in every 15 minutes with a true gauge in steps of 10.
   - *Right:* NOTES.md goes by the last two weeks. On day 13 that's 2,470 pages in 14 days, so 176 a day
     and 3 days left, and it's been low since day 10. A twin that checked in daily while idle shows that.
   - *Seen:* on day 13, `pages_per_day` 33, `days_left` 15, not low and `normal`. It first gets an order
     on day 14, with 1 day left, and runs dry on day 16.
3. **A new cartridge is left low because the one before it was.**
   - *Input:* a printer prints 200 pages a day, and its cupboard has one spare. Its levels and serial
     numbers are 5 A, 5 A, 5 B, 5 B, 100 B, 100 B, as when the gauge is slow to notice a change.
   - *Right:* with 100% and 15 days left, it isn't low. NOTES.md says that once a fall is taken back, a
     cartridge only stays low past the limits if it was low before the fall, and B never was. It isn't
     low if B reads 100, 100, or 100, 100, 5, 5, 100, 100.
   - *Seen:* 100%, 15 days left, `is_low` true, and a draft for another cartridge.
4. **A printer that takes two models doesn't await the oldest placed order.**
   - *Input:* staff buy one XL, expected tomorrow, and then one K, expected in 30 days. A printer with
     the models `["K", "XL"]` reads 10 (1000), and two days later 10 (1060), so it has 8 days left.
   - *Right:* NOTES.md says that it "awaits the oldest placed order that's free". That's the XL, so it's
     told `normal`. If the first model is meant to come first, it's NOTES.md that's wrong.
   - *Seen:* it awaits the K, and is told `economy` for `supplies_late`.

### For the owner to decide
These could hurt a user, though they break no written rule.

| What happens | Seen with | The alternative |
|-|-|-|
| A moved printer leaves its spare or placed order behind, so a second cartridge is drafted. This was the open question in NOTES.md | A printer at 5 with a spare, moved to an empty cupboard, is told `economy` | Let staff say that the spare goes with it |
| A change that's recorded after a move leaves both cupboards wrong | 5, 5, 100, a move, 100. The old building lists a spare that's gone, and a low printer in the new one loses its own | Take the spare from where the first high reading was |
| A printer whose days left are unknown is served last, however empty it is | The only spare went to one at 10% with 58 days left, and not to a new one at 1% | Rank it by its level |
| A printer that never gives a level is never low, and gets no order | No level, and 4,000 pages printed | Go by its pages, or flag it to staff |
| After a change that staff record, an agent whose clock is behind has its levels ignored until it passes that time | With a clock 30 days behind, 100, 100, 50, 50, 0, 0 are each `is_recorded`, and the cartridge stays at 100% | Refuse a clock that's so far behind, or say that the level was ignored |

These gaps happen as README.md says. The first is settled by the last ticket, and the rest follow from
the owner's rules for readings, as do those in the last table below.

| What happens | Seen with |
|-|-|
| A printer economizes though another purchase is due in time | 8 days left, and purchases of K due in 30 days and then in 1 |
| A gauge that flicks high leaves a good cartridge `out_of_toner` | 60, 60, 0, 0, 100, 60, 100, 60, 100, 60 |
| So does a garbled counter | 60, 60 (5000), 60 (7000), 60 (5010) |
| A wrong serial number that's read twice takes two spares, and lists two early discards | A, A, "unknown", none, "unknown", A, A at 50 |
| A new cartridge's number goes to the old one, which stays at 5% | 5, 5, 5 B, 5 B, 100 B, 100 B |
| A `down` that's sent again keeps work from a printer that's shown as `ready` | `down`, `ready`, and the first check-in again |
| A cartridge from elsewhere takes another printer's spare off the books | 5, 5 on one printer, and 30, 30, 100, 100 on the other |
| A change takes the first model's spare, whichever was fitted | 5, 5, 100, 100, with a K and an XL in the cupboard |

## 2027-01-06
**Tried,** on the built server: each gap that README.md and NOTES.md name, a stray level or serial
number around a change, counters that fall, spike and drop out, clocks that run ahead, the extreme
ratings and lead times, odd bodies, paths and cursors, strangers and repeats. Some 6,000 random steps,
half on the first build and half from eight callers at once on its data, with kills between, kept
every promise and order right. `stet test --for 2m` passed, and no input reached a guard.

Unless it says otherwise, a case has one black printer with no serial numbers, rated for 3,000 pages,
that checks in every 15 minutes. A number in brackets is its counter, or the pages printed.

### Bugs, both since fixed
1. **A counter that falls twice before it rises can use up a good cartridge.** At level 90, the counter
   reads 4000, 4294967295, 4000, 0, 4000. Nothing was printed, and NOTES.md says that a rise back to
   where the counter fell from isn't counted. The program counted 4,000 pages, promised a spare and
   said `out_of_toner`. So too for 4000, 3999, 0, 3999, and it counted 2,000 for 50000, 2000, 0, 2000.
2. **A jam cancels economy mode.** With no spare and no neighbor, a printer reads 5, 5 and is told
   `economy`. It then reports `down`. NOTES.md says that it economizes unless it's only down, but it
   was told `normal`.

### Put to the owner, and since settled
Each of these followed the rules as they were then written, and could hurt a user. The owner changed
the rules for the first seven rows, and kept everything else as it is. NOTES.md has today's rules.

| What happens | Seen with | The alternative |
|-|-|-|
| One stray level just before a change hides it. The cupboard lists a spare that's gone, and the new cartridge shows 40% | 100, 100, 100 (1800), 10, 10, 20, 100, 100. Without the 20 it's recorded | Don't let a reading that looks like a new cartridge take a fall back |
| The same stray lists an empty cartridge as discarded with 50% left | 60, 60, 60 (300), 0, 0, 10, 100, 100 | The same |
| A printer that isn't low is given the only spare, which is promised to another. That one keeps its promise, and gets no order | 5, 5 on one printer, then 30, 30, 100, 100 on the other | If none is free, take a promised spare off the books and order again |
| One wrong serial number records two changes, takes two spares and lists two early discards | Serials A, A, "unknown", A at level 50 | Wait for two readings, or undo a change when the old number returns |
| A new cartridge's serial number is given to an old one that had none, so the change is missed and it stays at 5% | 5, 5, then serial B with no level or with 5, then B with 100, 100 | Let the gauge overrule a number that's only just been seen |
| A garbled counter empties a cartridge at level 90, until the gauge next falls | Counters 5000, 9000, 5010. Also 4000, 0, 3999 and 4000, 0, 1, 4010 | Believe a large rise only after two readings, or lower the limit of 5 pages a second |
| A printer is sent work for up to 30 minutes after it says that it's down, if that check-in isn't recorded | Its 25th change of the day (429), or a clock that's put back 4 minutes | Keep the status of such a check-in |
| A cartridge that's out of the printer for two readings is never an early discard | 60, 60, 0, 0, 100, 100 is listed at 0% | Judge it by its old level |
| A second change in a day can't be recorded until the next | 5, 5, 100, 100, then a dud: 0, 0, 100, 100. Staff get 409 | Let staff insist |
| A change is missed around a printer's very first reading | 100 (stray), 5, 5, 100, 100, and 5, 100, 100 | None that doesn't risk a false change |
| A gauge that flaps adds a withdrawn order each time, without limit | 50, 50, 0, 0, five times, with no spare | Reuse or remove withdrawn drafts |

The gaps that the author named all happen as README.md and NOTES.md say. They follow from the rules
that the owner set for readings, and the owner has kept them.

| What happens | Seen with |
|-|-|
| A false change takes a spare off the books | 40, 40, 80, 80, and 90, 90, 80 (150), 80, 90, 90, 0, 0, 90, 90, and 100, 100, 0, 0, 95, 95, 0, 0, 100, 100 |
| A real change is missed | 75, 75, 100, 100, and 5, 5, 75, 75, and 100, 100, 0, 0, 100, 100 |
| Shaking an empty cartridge frees its spare, and so does a dip at 15% | 50, 50, 0, 0, 40, 40, and 15, 15, 0, 0, 15, 15 |
| A false fall leaves a printer `out_of_toner` | 9, 9, 0, 0, 9, 9 |
| A fall doubles the forecast, from 5 days to 10 | 30, 30, 30 (200, ten days later), 20, 20, rated for 1,000 |
| A jump down leaves 450 pages at 60% | 100, 100, 90 (300), 90, 60 (330), 60 |
