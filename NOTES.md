# Notes

## Open questions
None.

## Rules that must always hold
1. One spare cartridge is never promised to two printers.
2. A printer is only promised a spare that fits it, from its own building's cupboard.
3. Repeated low readings never create duplicate orders. Nothing is drafted for a printer while a placed
   order that fits it is awaited by nobody.
4. A counter reset never produces negative usage.
5. Work is redirected only to a working printer that supports the same paper and color needs.
6. One stray toner reading is never taken for a cartridge change.
7. Confirming a delivery twice never puts two cartridges in the cupboard.
8. Taking a fall back never leaves a cartridge above its old level.
9. If nothing has been printed since its old level was first read, a gauge that falls suddenly and
   comes back no higher than that never records a change or takes a spare.
10. Every low cartridge has a spare or an order, and only has an order if no free spare fits.
11. A printer that has said `down` gets no work until it's recorded as `ready`.
12. After a change from the cupboard, the cupboard has one spare fewer if it had any that fits.
13. One wrong serial number never records a change or takes a spare.
14. A reserve's drafts always equal its shortfall, and it never keeps a spare or a placed order from a
    low printer.
15. On each line of a purchase, `ordered` never changes, and equals `delivered` plus `canceled` plus
    `outstanding`.
16. A purchase puts exactly as many spares in the cupboard as it shows delivered, and one delivery note
    never counts twice.
17. A move never loses what's known of a printer's cartridges or pages, and never records a cartridge
    change.
18. A printer is listed in exactly one building, and no building ever has more than 1,000.
19. A request that's refused changes nothing, except that a check-in's `down` is still noted.
20. Staff can never record a second change within 24 hours of one being recorded, while that cartridge
    is still 80% full.
21. A change that staff record never charges the new cartridge with pages from before it.

## Readings
- A reading whose `read_at` isn't later than the last one's is answered, but not recorded.
- `read_at` may be up to 90 days old, or 5 minutes ahead. Anything else gets 400.
- A `down` that's out of date, or is refused with `bad_clock` or `too_many_changes`, still keeps work
  away from its printer. It changes nothing else, so that printer's own view and instruction stay as
  they were. Such a refusal has the header `x-partly-done`.
- A malformed check-in is ignored, even if it's answered `bad_clock`.
- When a counter falls, the pages since the reading before count as none. So does a rise of more than
  300 pages, plus 2 for each second since the reading before.
- If it rises back to anywhere that it has fallen or leapt from since it last counted pages, only the
  pages beyond the highest of those count. The first such place is remembered, and the latest 15.
- A level is believed once two readings in a row bear it out. A printer's very first level is used at
  once, but can't be the start of a change until it's borne out.
- A believed fall is *sudden* if its level is 10 or more points under the estimated percent left. The
  *old level* is the one believed before it. Several sudden falls count as one, and keep the first
  one's old level. It's forgotten at a later fall that isn't sudden, if pages were printed since the
  fall before.
- After a sudden fall, two readings in a row above the believed level take it back, unless they show
  a change. The cartridge is then as if the gauge had gone straight from its old level to those two,
  and the pages printed meanwhile count.
- Each fall is judged by its own old level, and not by that of an earlier one that was taken back. So
  100, 100, 0, 0, 95, 95, 0, 0, 100, 100 records a change.
- A level that would show a change if it were read twice doesn't help to take a fall back, whether it's
  the first or the second of the two. The higher of them is judged, by the pages printed when it was
  read. If the second reading gives the cartridge's own serial number, no level would show a change.
- Any other rise that isn't a change is ignored.

## Changes
- A serial number is believed once two readings in a row give it, skipping those that give none. That
  goes for a cartridge's first number too, which it isn't given while its gauge hints at a change.
- Where the cartridge has a number and the reading gives one, the numbers alone decide. The change is
  recorded at the new number's second reading. The pages since its first are the new cartridge's, and
  so are the levels from that one on.
- After a change that the gauge shows, an earlier reading only counts toward the new cartridge's number
  if it came during the rise. After one that staff record, none does.
- Without numbers, a change is two readings in a row that are at least 80, and 30 above the believed
  level. After a sudden fall, the lower of them must also be above the old level, or at least 30 above
  what the pages alone would have left of it.
- Staff have to record any other change. They should do that after fitting the cartridge.
- After a change that staff record, the pages up to the first reading that comes after it, and is dated
  after it, aren't the new cartridge's. Nor are those that a counter brings back, if it has been out
  since before that reading. They all count toward the printer's totals, pace and other cartridges.
- If the printer has no reading dated in the 24 hours before such a change, or later, the history gives
  null for `percent_left` and `pages_left`, and it isn't an early discard.
- A new cartridge is believed to be at 100 when it's fitted, so a used one starts with a fall from 100.
- Staff get 409 if a change was recorded in the last 24 hours and that cartridge is still 80% full. The
  hours run from when the service recorded it, though the history dates it by its reading.
- A change takes the promised spare out of the cupboard, or else a free one that fits, or else a fitting
  one from the printer that would be served last. That printer is then like any low one with no spare.
  A change with `"is_from_cupboard": false` takes none.
- A cartridge was discarded early if it's estimated to have had more than 20% left. One that last read
  0 twice wasn't, even if that's because it was out of the printer.
- A printer may have 24 changes in a day. A check-in that shows another gets 429.

## Forecasts
- What's left is the believed level, less the pages printed since. Pages are turned into toner by the
  model's rating, until the gauge has fallen 20 points past its first step, and then by that fall.
- However fast the gauge has fallen, a full cartridge is never taken to give less than a quarter of
  its rated pages, rounded down.
- Days left are whole days from the last reading, at the pace of the last two weeks. They're null
  while toner remains, if there's less than a day of readings or nothing is being printed.
- Where the two weeks begin inside a silence of over a day, its pages are taken as spread evenly over
  it, and only the whole pages within the two weeks count. Otherwise the pace starts at a reading up to
  two days earlier, since only about one a day is kept.
- A cartridge is low at 10%, or when its days left are at most the building's `lead_days` plus 3. It
  stays low until it's past twice both of those.
- When a fall is taken back, the need for a spare, the order and the instruction follow at that
  check-in. A cartridge only stays low past the limits if that very one was low before the fall.
- A change to `lead_days` or `rated_pages` reaches a printer's forecast at its next check-in.

## Spares and orders
- A free spare goes to the printer with the fewest days left, then the lowest level, and then the first
  id. That's so for a delivery too, whoever it was ordered for.
- A promised spare doesn't move to a more urgent printer, which gets an order.
- A low printer awaits the oldest placed order that's free and fits, by when it was drafted, whichever of
  its models that's for. It keeps it even if another is due sooner. The orders that a purchase adds are
  drafted in the order of its lines.
- Orders are only drafted for printers that are low, and for reserves.
- An order is for one cartridge. A draft that's no longer needed is withdrawn, and a placed order that
  isn't needed serves the next printer that it fits. Withdrawn drafts stay in the list.
- A draft may be delivered without being placed. Only a placed order can be canceled, and a new one is
  drafted if its printer or the reserve still needs it.
- If a cartridge was fitted before its delivery was confirmed, staff have to write off the spare that
  the delivery adds.

## Reserves
- A model's *shortfall* is its reserve, less its free spares and its placed orders that nobody awaits,
  and never under 0. Only that very model counts, even if another fits the same printers.
- No printer awaits a reserve's draft, and surplus ones are withdrawn newest first. A low printer takes
  the reserve's spares and placed orders like any others, and otherwise gets a draft of its own.

## Purchases
- A line places its model's drafts: first those that printers await, in the order that they'd be served,
  and then the reserve's, oldest first. Any more become new placed orders.
- A delivery takes each model's outstanding orders oldest first, by when they were drafted.
- Each request is all or nothing, and spares and orders are only shared out after all its lines.
- A purchase shows its lines in the order that they were sent. It counts an order that's delivered or
  canceled alone.
- A reference stays used once its purchase is closed. A refused request uses up no reference or note.
- A malformed request gets 400 before any 409. A delivery then gets `note_taken`, `wrong_status` or
  `too_many`, in that order. A known model that the purchase doesn't have is `too_many`.
- A `PATCH` has to give `expected_at`. Orders that are already closed keep their old one.

## Moves
- Spares and orders stay in their building. A printer that's moved gives up its own as a retired one
  does: its draft is withdrawn, and its spare or placed order serves the next printer or the reserve.
- A cartridge that was low is still low, and gets a spare or an order in the new building at once. It
  takes none that another printer there holds. The new `lead_days` only counts from its next check-in.
- A change goes in the history, and takes its spare, in the building where the printer is when it's
  recorded, even if its readings were taken before the move.
- A move doesn't clear a `down`, or start the day's count of changes again.
- A malformed `PATCH` gets 400 before `building_full`.

## Steering
- A printer's paper and color needs are all that it can do. A neighbor needs every one of its paper
  sizes, and color if it has color.
- A printer redirects if a cartridge is empty (`out_of_toner`), if one has under a day left and no
  spare (`nearly_out`), or if it's `down`. With no fit neighbor it economizes, unless it's only down.
- An instruction's `reason` is the worst that applies: `out_of_toner`, `nearly_out`, `down` and then
  `supplies_late`.
- A printer economizes (`supplies_late`) if it awaits an order that's overdue or won't come in time,
  or while it awaits one and its days left are unknown.
- A printer that needs to redirect is never a neighbor, and nor is one with a cartridge that has no
  whole page left. Among the others, one that isn't economizing comes first, and then the nearest floor.

## Limits
- All staff may manage every building.
- A building may have 1,000 printers, and staff may stock its cupboard up to 10,000 spares. A delivery
  is never refused for lack of room.
- A purchase or a delivery may have 1,000 cartridges, and a body of 256 KiB. Other bodies may have 64 KiB.
- Buildings and models can't be removed, and a model's colorant can't be changed.
- To change a printer's models, retire it and register it again.
