# Notes

## Open questions
None.

## Rules that must always hold
1. One spare cartridge is never promised to two printers, or to one that it doesn't fit or that's in
   another building.
2. Every low cartridge has a spare or one order, however many low readings it gives. It only has an order
   if no free spare fits, and only a draft if no free placed order fits.
3. A reserve's drafts always equal its shortfall, and it never keeps a spare or a placed order from a
   low printer.
4. A delivery never counts twice, whether it's of one order or under a delivery note. A purchase puts
   exactly as many spares in the cupboard as it shows delivered.
5. On each line of a purchase, `ordered` never changes, and equals `delivered` plus `canceled` plus
   `outstanding`.
6. A counter reset never produces negative usage.
7. One stray toner reading, or one wrong serial number, never records a change or takes a spare.
8. Taking a fall back never leaves a cartridge above its old level.
9. If nothing has been printed since its old level was first read, a gauge that falls suddenly and
   comes back no higher than that never records a change or takes a spare.
10. After a change from the cupboard, the cupboard has one spare fewer if it had any that fits.
11. Staff can never record a second change within 24 hours of one being recorded, while that cartridge
    is still 80% full.
12. A change that staff record never charges the new cartridge with pages from before it.
13. Work is redirected only to a working printer that supports the same paper and color needs. One that
    has said `down` gets no work until it's recorded as `ready`.
14. A move never loses what's known of a printer's cartridges or pages, and never records a cartridge
    change.
15. A printer is listed in exactly one building, and no building ever has more than 1,000.
16. A request that's refused changes nothing, except that a check-in's `down` is still noted.

## Other rules
These are the ones that neither SPEC.md nor README.md gives.

### Check-ins
- A reading whose `read_at` isn't later than the last one's is answered, but not recorded.
- `read_at` may be up to 90 days old, or 5 minutes ahead. Anything else gets 400 `bad_clock`, which comes
  before a wrong list of cartridges.
- A refusal that has noted a `down` has the header `x-partly-done`.
- When a counter falls, the pages since the reading before count as none. If it rises back to anywhere
  that it has fallen or leapt from since it last counted pages, only the pages beyond the highest of
  those count. The first such place is remembered, and the latest 15.

### Levels
- A printer's very first level is used at once, but can't be the start of a change until it's borne out.
- A new cartridge is believed to be at 100 when it's fitted, so a used one starts with a fall from 100.
- Several sudden falls count as one, and keep the first one's old level. It's forgotten at a later fall
  that isn't sudden, if pages were printed since the fall before.
- Once a fall is taken back, the pages printed meanwhile still count, and the next fall is judged by its
  own old level. So 100, 100, 0, 0, 95, 95, 0, 0, 100, 100 records a change.
- A level that would show a change if it were read twice doesn't help to take a fall back, whether it's
  the first or the second of the two. The higher of them is judged, by the pages printed when it was
  read. If the second reading gives the cartridge's own serial number, no level would show a change.
- A rise that neither shows a change nor takes a fall back is ignored.

### Changes
- Where a change is judged against a sudden fall's old level, the lower of its two readings counts.
- A cartridge isn't given its first serial number while its gauge hints at a change.
- When a new number shows a change, the pages since that number's first reading are the new cartridge's,
  and so are the levels from that reading on.
- After a change that the gauge shows, an earlier reading only counts toward the new cartridge's number
  if it came during the rise. After one that staff record, none does.
- If a counter has been out since before the first reading after a change that staff record, the pages
  that it brings back aren't the new cartridge's either.
- The history dates a change that readings show by the reading, and not by when it was recorded.
- A change takes the promised spare, or else a free one that fits, or else a fitting one from the printer
  that would be served last. That printer is then like any low one with no spare.
- A printer may have 24 changes in a day, whoever reports them and wherever it is. A check-in that shows
  another gets 429 `too_many_changes`, and so do staff who record one.

### Forecasts
- What's left is the believed level, less the pages printed since. Pages are turned into toner by the
  model's rating, until the gauge has fallen 20 points past its first step, and then by that fall. The
  lower limit of a quarter of the rating is rounded down.
- Days left are whole days from the last reading, at the pace of the last two weeks. They're null
  while toner remains, if there's less than a day of readings or nothing is being printed.
- A *silence* is a gap of over a day between readings. Where the two weeks begin inside one, its pages
  are taken as spread evenly over it, and only the whole pages within the two weeks count. Otherwise the
  pace starts at a reading up to two days earlier, since only about one a day is kept.
- A cartridge stays low until it's past twice both of the limits that make it low.
- When a fall is taken back, the need for a spare, the order and the instruction follow at that
  check-in. A cartridge only stays low past the limits if that very one was low before the fall.
- A new `lead_days` or `rated_pages` reaches a printer's forecast at its next check-in.

### Spares and orders
- A free spare goes to the most urgent printer. That's the one with the fewest days left, then the lowest
  level, and then the first id.
- A placed order is *free* if nobody awaits it. The oldest is the one that was drafted first, whichever
  of a printer's models it's for. The orders that a purchase adds are drafted in the order of its lines.
- When a printer no longer needs its supplies, or is moved or retired, its draft is withdrawn, and its
  spare or placed order serves the next printer or the reserve.
- A draft may be delivered without being placed. Only a placed order can be canceled, and a new one is
  drafted if its printer or the reserve still needs it.
- A model's *shortfall* is its reserve, less its free spares and free orders, and never under 0. Only
  that very model counts, even if another fits the same printers.
- No printer awaits a reserve's draft, and surplus ones are withdrawn newest first.

### Purchases
- A line places its model's drafts: first those that printers await, in the order that they'd be served,
  and then the reserve's, oldest first. Any more become new placed orders.
- A delivery takes each model's outstanding orders oldest first.
- Spares and orders are only shared out after all of a request's lines.
- A purchase shows its lines in the order that they were sent. It counts an order that's delivered or
  canceled alone.
- A reference stays used once its purchase is closed.
- A delivery's 409 is `note_taken`, `wrong_status` or `too_many`, in that order. A known model that the
  purchase doesn't have is `too_many`.
- A `PATCH` has to give `expected_at`.

### Steering
- A printer redirects if a cartridge is empty (`out_of_toner`), if one has under a day left and no
  spare (`nearly_out`), or if it's `down`. With no fit neighbor it economizes, unless it's only down.
- It economizes (`supplies_late`) if it awaits an order that's overdue or won't come in time, or while
  it awaits one and its days left are unknown.
- An instruction's `reason` is the worst that applies, in the order that they're named above.
- Of the fit neighbors, one that isn't economizing comes first, and then the nearest floor.

### Requests
- All staff may manage every building.
- A malformed purchase, delivery or `PATCH` gets 400 before any 409.
- Staff may stock a cupboard up to 10,000 spares. A delivery is never refused for lack of room.
- A purchase or a delivery may have a body of 256 KiB. Other bodies may have 64 KiB.
- A model's colorant can't be changed. To change a printer's models, retire it and register it again.
