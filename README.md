# Printer supplies and steering

An HTTP service that forecasts when office printers will run dry. Each printer's agent checks in with
toner levels and page counters. The service detects real cartridge changes, promises spares from the
building's cupboard, drafts orders, and tells printers to economize or redirect work until supplies
arrive. Staff can keep a reserve of each model, and buy and receive cartridges by the purchase.
NOTES.md has the thresholds that it goes by.

## Running it

    stet build
    STAFF_TOKENS=fran:[REDACTED] tmp/main

`STAFF_TOKENS` has a name:token pair for each member of staff, separated by commas. The server
listens on `HOST` and `PORT` (127.0.0.1:8080), and keeps its data in `DATA` (data/). Then, in another
shell:

```sh
staff() { curl -s -H 'Authorization: Bearer [REDACTED]' "127.0.0.1:8080$@"; echo; }
field() { grep -o "\"$1\":\"[^\"]*" | head -1 | cut -d'"' -f4; }

staff /buildings/hq -X PUT --json '{"lead_days": 5}'
staff /models/TN-24 -X PUT --json '{"colorant": "black", "rated_pages": 3000}'
token=$(staff /printers --json \
  '{"id": "lobby", "building": "hq", "papers": ["a4"], "models": ["TN-24"]}' | field token)

# The printer is low and the cupboard is empty, so it's told to economize, and an order is drafted.
curl -s -H "Authorization: Bearer $token" 127.0.0.1:8080/agent/check-in --json '{
  "read_at": "'$(date -u +%FT%TZ)'", "status": "ready", "pages": 52000,
  "cartridges": [{"colorant": "black", "level": 10}]}'; echo

order=$(staff '/buildings/hq/orders?status=draft' | field id)
staff /orders/$order/place -X POST
staff /orders/$order/deliver -X POST
staff /printers/lobby   # It's been promised the new spare, and is back to normal.

# Keep three more in reserve, buy them together, and take in the first two.
staff /buildings/hq/reserves/TN-24 -X PUT --json '{"count": 3}'
purchase=$(staff /buildings/hq/purchases --json \
  '{"reference": "PO 1", "lines": [{"model": "TN-24", "count": 3}]}' | field id)
staff /purchases/$purchase/deliveries --json \
  '{"note": "DN/1", "lines": [{"model": "TN-24", "count": 2}]}'
staff /buildings/hq/stock   # Two are free, one is promised and one is coming.
```

## Routes

Every route but `GET /healthz` takes a bearer token. An error is `{"error": code, "message": …}`. A
list is `{"items": […], "next": cursor}`, and takes `?from=cursor&limit=50`. A staff write can be
retried safely under an `Idempotency-Key` header. A repeat of one that gave a token gets 409, so replace
the token if you never saw it.

| For agents, with their printer's token | |
|-|-|
| `POST /agent/check-in` | Takes a reading, and answers `{is_recorded, instruction}`. Send one at least every 15 minutes |
| `GET /agent/instruction` | `{mode, reason, redirect_to}`, where the mode is `normal`, `economy` or `redirect` |

A reading has `read_at`, `status` (`ready` or `down`), the counter `pages`, and for a color printer
`color_pages`. Each of its `cartridges` has a `colorant` (`black`, `cyan`, `magenta` or `yellow`), and
if they're known, a `level` from 0 to 100 and a `serial`.

| For staff | |
|-|-|
| `GET /buildings`, `PUT /buildings/:id` | `{lead_days}` is how long a delivery takes |
| `GET /models`, `PUT /models/:id` | The cartridge catalog: `{colorant, rated_pages}` |
| `POST /printers` | `{id, building, floor, papers, models}`. The answer has the agent's `token`, which is only shown once |
| `GET /buildings/:id/printers`, `GET /printers/:id` | Each cartridge's forecast, spare and order, and the printer's instruction |
| `PATCH /printers/:id`, `DELETE /printers/:id` | Changes any of its `building`, `floor` and `papers`, or retires it |
| `POST /printers/:id/token` | Replaces the agent's token |
| `GET /buildings/:id/spares`, `POST /buildings/:id/spares` | Shows the cupboard, or adds `{model, count}` |
| `DELETE /spares/:id` | Writes off a spare that's missing or damaged |
| `GET /buildings/:id/stock` | `{model, reserve, free, promised, coming, to_buy}` in order of model, without rows that are all 0. `coming` counts placed orders, and `to_buy` drafts |
| `PUT /buildings/:id/reserves/:model` | `{count}`, from 0 to 100, is how many to keep beyond what low printers need. The shortfall is drafted |
| `GET /buildings/:id/orders?status=` | Newest first, each with its `purchase` or null. The statuses are `draft`, `placed`, `delivered`, `canceled` and `withdrawn` |
| `POST /orders/:id/place`, `…/deliver`, `…/cancel` | A delivery puts a spare in the cupboard, under the order's id |
| `POST /buildings/:id/purchases` | `{reference, lines, expected_at}` places one order for each cartridge, starting with the drafts. It's expected after `lead_days` unless it says otherwise |
| `GET /buildings/:id/purchases?open=true`, `GET /purchases/:id` | Newest first, or just the open ones |
| `POST /purchases/:id/deliveries` | `{note, lines}` delivers outstanding orders. `note` is the delivery note's number |
| `POST /purchases/:id/cancel`, `PATCH /purchases/:id` | Cancels all that's outstanding, or gives it a new `expected_at` |
| `GET /buildings/:id/replacements?early=true` | Cartridge changes, newest first, or just those discarded early |
| `POST /printers/:id/replacements` | `{colorant, is_from_cupboard}` records a change that the readings can't show |

`models` lists every model that fits the printer, and the first of each colorant is the one that's
ordered. The papers are `a3`, `a4`, `a5`, `letter`, `legal`, `tabloid`, `envelope` and `labels`.

A printer that's moved to another building keeps its token, its pages and its forecast. Its spares, orders
and past changes stay in the old building, and if it's low, the new one gives it a spare or an order at
once. So if you carry a spare over with it, write that off in one building and add it in the other. The
new `lead_days` reaches its forecast at its next check-in. An unknown building gets 400, and one that has
1,000 printers gets 409 `building_full`, unless the printer is already there.

`lines` is a list of `{model, count}`, with each model once and 1 to 1,000 cartridges in all. A reference
or a note has 1 to 64 characters and is compared exactly, and `expected_at` is within 365 days of now.
A purchase is shown as `{id, reference, expected_at, is_open, is_overdue, lines}`, where each line has
`{model, ordered, delivered, canceled, outstanding}`. It's open while anything is outstanding. The 409s
are `reference_taken`, `note_taken`, `too_many` and, once it's closed, `wrong_status`.

A low printer keeps the order that it awaits, and doesn't switch to the one that's expected soonest. So
if its purchase is late, it may economize though another purchase is due in time. Whichever cartridge is
delivered first still goes to the most urgent printer.

## Changes that staff record

Record a change as soon as the cartridge is fitted. You get 409 `already_replaced` for 24 hours after
the service recorded the last one, whatever its readings' dates, while that cartridge is still 80% full.
No counter is read when you record one, which sets two limits.

- **The pages up to the first reading dated after the change aren't the new cartridge's,** even those
  that it printed. They still count toward the printer's totals, its pace and its other cartridges. So
  if the agent stays silent, the estimate is too high until the gauge falls. If its clock is behind, its
  levels and numbers for that cartridge are ignored too, until it passes the time of the change.
- **If the printer's last recorded `read_at` is over 24 hours before the change,** or it has none, the
  history gives null for `percent_left` and `pages_left`. That's never an early discard, however full the
  cartridge was.

## Where supplies can fall short

- **Only readings make a printer low.** One whose agent is silent keeps its last forecast, so watch its
  `read_at`. One that never gives a level gets no spare or order.
- **A printer whose days left are unknown is served last,** however empty it is.
- **Promises aren't swapped.** A printer that takes two models may hold the only spare that fits
  another, which then gets an order though the second model is free.
- **One cartridge is ordered at a time.** If it lasts less than `lead_days`, keep a reserve.
- **With `lead_days` 0, an order is overdue once it's placed,** so its printer economizes.

## What the readings can get wrong

Readings can't always settle what happened, so the service goes by simple rules. A level is believed
after two readings in a row. A fall to 10 or more points under the estimate is *sudden*, and two
readings above it take it back, but never past the *old level* that was believed before it. Where both
the cartridge and the reading have a serial number, the numbers settle a change, and the first two
mistakes below can't happen. A number is also believed after two readings in a row.

- **A false rise to 80 or more that lasts two readings is recorded as a change,** if it's 30 above the
  believed level. After a sudden fall, it also has to be above the old level, if only by a point, or
  30 above what the pages would have left. A spare that's still on the shelf leaves the cupboard, so
  add it again with `POST /buildings/:id/spares`. The false change stays in the history, perhaps as an
  early discard. The estimate follows the gauge again after two true readings.
- **A real change can be missed.** That happens if the old cartridge read over 70 or the new one reads
  under 80. It also happens if a nearly full cartridge suddenly fails, and the new one reads no higher
  than it did, or if two false readings take back a sudden fall before the change. Heavy pages can make
  true falls look sudden, so that an early change is taken for the end of a dip. A change just after a
  printer's very first reading can be missed too. The estimate may then be too low, and the cupboard
  lists a spare that's gone. Record the change with `POST /printers/:id/replacements`.
- **A false rise takes back a sudden fall that was real,** as when an empty cartridge is shaken. The
  estimate is too high, and its spare or order may be given up, until two readings are low again. If
  the print is fading, change the cartridge and record that.
- **A level that looks like a new cartridge's holds a false fall in place.** The printer may be
  `out_of_toner` until two lower readings in a row take the fall back. If its gauge keeps flicking that
  high, start the estimate again as below.
- **A false fall can stay.** One that isn't sudden, such as from 9 to 0, is never taken back. Nor is a
  sudden one, once the gauge has fallen further with use. The printer may then be `out_of_toner` with
  toner left, so look at its `reported_level` before you throw a cartridge out. To start the estimate
  again, record a change with `"is_from_cupboard": false`. That takes no spare, but is listed in the
  history. It takes the cartridge for a full one of the printer's first model, and the gauge's fall from
  there can hide the next real change.
- **A gauge that dips has other costs.** Each dip can leave a withdrawn draft in the list, and a stray
  first level can leave a cartridge low. One that last read 0 twice is never an early discard, even if it
  was only out of the printer.
- **A coarse gauge and light pages can make a good cartridge `out_of_toner`,** once it has printed what
  its rating allows. Its work is sent away, so the gauge may never fall to put that right.
- **A small false fall lowers the old level.** If a gauge at 90 reads 80 twice while the printer is in
  use, and later dips, its return to 90 is recorded as a change. Put it right as for a false rise.
- **A gauge that sticks and then moves can lengthen the forecast,** since its new level is counted from
  when it was first read. A printer that takes a week to use one step of its gauge may then run dry
  before its order comes. Keep a reserve of its model, or raise the building's `lead_days`.
- **A jump down can shorten the forecast,** to as little as a quarter of what the rating gives. A
  cartridge that really gives less than that runs out sooner than forecast, so lower its model's
  `rated_pages`.
- **A wrong serial number that's read twice is believed,** even with readings that give none between.
  It records a change, unless it's the cartridge's first number, and the right one then records another.
  Put each right as for a false rise, and have the agent leave out a number that it can't read. So too
  if it gives the old cartridge's number twice after staff have recorded the change.
- **A cartridge that's refilled, or replaced by one with the same number, stays empty** until staff
  record the change.
- **A new cartridge's number can go to an old one that had none,** if it's read twice before the gauge
  rises. The change is then missed, so record it.
- **A garbled counter can use up a cartridge,** if it rises by no more than 300 pages plus 2 a second.
  That's 2,100 pages in 15 minutes, and more after a silence. Start the estimate again as for a false
  fall. A real rise past that limit counts as none, so the estimate is too high until the gauge falls.
- **A `down` that comes late or twice keeps work from a printer that's fine,** until its next recorded
  `ready`, though it's shown as `ready` meanwhile. If that lasts, put its agent's clock right, or wait
  out its limit of 24 changes. A `down` that's malformed is ignored, so the printer may get work for up
  to 30 minutes more. Mend an agent that gets 400.
- **Nothing shows where a cartridge came from.** A change that the readings show takes a spare off the
  books, even another printer's, which then gets an order. If the cartridge came from elsewhere, record
  the change with `"is_from_cupboard": false` as soon as it's fitted, before the agent's second reading.
  If it's too late for that, add the spare again with `POST /buildings/:id/spares`. That withdraws a
  draft that's no longer needed, but you have to cancel an order that's been placed.
- **A change that's recorded after a move takes the new building's spare,** even if the cartridge was
  fitted before it. Let the change be recorded before you move the printer, or put both cupboards right.
- **Nothing shows which spare was fitted.** If it wasn't of the model that the service took off
  the books, write it off with `DELETE /spares/:id`, and add the other again.

## How sure it is

What's proved about spares and orders starts from which cartridges count as low, and that's only tested.
So it isn't proved that a cartridge is ordered in time, or only when it's needed. The limits above are
cases where it isn't.

**Proved of the stored data, for every route**
- A spare is only promised to a cartridge that's low and that it fits, in its own building. A spare has
  one promise at most, a cartridge has one spare at most, and a promise isn't moved while it's low
  and its printer stays in the building.
- A cartridge awaits one order at most, and only while it's low and has no spare. It awaits no draft
  while a placed order that fits it is awaited by nobody.
- Every low cartridge has a spare or an order, which may still be a draft. It only awaits an order if no
  free spare fits. So a reserve never keeps a spare or a placed order from it.
- An order starts as a draft, or placed on a purchase, and only moves forward, so one that's delivered
  stays so. Until it's delivered, canceled or withdrawn, it stays with its cartridge for as long as that
  waits in the same building.
- A reserve has one draft for each cartridge that it's short of, after counting its model's free spares
  and the placed orders that nobody awaits.
- Each line of a purchase has exactly as many orders as it ordered, and each of those is delivered,
  canceled or outstanding. An order never leaves its purchase.
- An order that becomes delivered puts a new spare of its model in its building's cupboard.
- A purchase is never removed, and only its `expected_at` changes. A note that it has accepted is never
  forgotten.
- The pages that a printer has printed never go down, the history is only added to, and buildings and
  models are never removed.
- Once a printer is noted as having said `down`, only a recorded `ready` clears that.
- A printer is in one known building, and is never added or moved to one that then has over 1,000.

The first seven are proved by showing that they hold of an empty store, and that each change keeps them
(src/soundness.stet and src/counts.stet). Nothing checks data that was saved before these proofs, beyond
the checks below. The search for a free placed order is proved to find the oldest that fits, going by
its id. That the printer then awaits that one is only tested.

**Proved of a move**
- The printer gets its new building, floor and papers, and keeps all else that's stored of it, such as
  its token, its pages and what's known of its cartridges. No other printer's record changes.
- No change is recorded, the history stays as it was, and each cupboard keeps the same spares.
- A well-formed move is refused just when the printer is unknown, or the building is another one that's
  unknown or has 1,000 printers. It then changes nothing.

**Proved of delivering a single order**
- Confirming a draft or a placed order adds one spare of its model to its building, and no other.
  Confirming any other order, such as one that's been delivered, is refused and changes nothing.

**Proved of a purchase**
- A delivery whose note the purchase has accepted is refused, and changes nothing. One that's accepted
  saves its note, and brings no spare but those of the purchase's orders that it delivers.
- Making or canceling a purchase adds no spare and takes none away.
- Each line that's shown has what was ordered, and the true counts of its delivered, canceled and
  outstanding orders, which add up to that.

**Proved of a check-in**
- A well-formed `down` is noted, even if its reading is out of date or refused. Such a reading changes
  nothing else.
- A counter never counts negative usage, more pages than it rose by, or more than 300 plus 2 for each
  second since the reading before.
- A check-in that shows no change only gives a cartridge a serial number that two readings in a row
  gave, skipping those with none.
- Where the cartridge has a number and the reading gives one, it shows a change just when that's a new
  number's second reading in a row.
- Otherwise a change takes two readings of at least 80, both 30 above the believed level. With no
  serial number, two such readings always show one, if they're above any old level and an earlier level
  has been borne out.
- A change is recorded for each cartridge whose reading shows one, and for no other. A check-in only
  takes a spare from the cupboard with a recorded change.
- Each change takes a spare that fits from its building, unless none is left there. So does one that
  staff record, if it's from the cupboard, and otherwise it takes none.

All but the first are about check-ins that are accepted, and they don't say that every real change is
seen. A reading only counts for a cartridge if its `read_at` is after that cartridge's last recorded
change. So if staff record one while the agent's clock is behind, its levels, numbers and pages tell
nothing about that cartridge until the clock passes that time.

**Proved of a change that staff record**
- It's refused within 24 hours of the time that's noted for that slot's last change, while the cartridge
  is estimated at 80% or more. Every change, by staff or by a check-in, notes the service's own time, and
  a recorded check-in that shows none leaves the note alone. A change that an earlier build recorded has
  no such note, and goes by its date in the history.
- The new cartridge starts with no pages. Until its next change, a check-in only adds pages to it if
  they're counted from a reading that's dated after both the change and every reading before that.

The meter counts from the reading before, unless the counter has fallen or leapt since it last counted
pages. Which reading it counts from then is only tested. The dates are taken on trust, so a reading from
a fast clock that's held up until after the change can pass for a later one. It isn't proved that other
requests, apart from a move, leave what's noted of a change alone.

**Proved of any number of check-ins in a row,** with no other request between (src/gauge_proofs.stet)
- Wrong serial numbers record no change and take no spare, as long as the same one never comes twice in
  a row. The cartridge's number has to be known and the last one given, and every check-in has to give
  a number.
- Nor do stray levels. The gauge may stick or fall, and be wrong by any amount, as long as it's never
  wrong twice in a row.
- Nor do dips, if nothing has been printed since the old level was first read. The gauge may fall 10
  or more under that level and return to it any number of times, and then stop anywhere short of it.

For strays and dips, every check-in has to give a level and no serial number. The cartridge has to start
from a true reading, with no false fall believed.

**Proved of one cartridge's estimate**
- A stray first reading, followed by two true ones, shows no change.
- The estimated percent left is never above the level that's believed. Neither it nor the pages left
  are lower than if a full cartridge gave a quarter of its rated pages.
- When a steady gauge falls suddenly for two readings, two above that leave the estimate exactly as if
  it had gone straight to them, unless the higher would show a change if it were read twice.
- If a steady gauge is about to show a change with no serial number, one lower stray level just before
  that doesn't hide it. Unless the stray helps to show the change, it leaves the old cartridge as it was.
- Taking a fall back never leaves a cartridge above its old level.

These go by the pages that were charged to the cartridge, and it isn't proved that it printed them. So a
garbled counter can still show a full cartridge as empty. Nor do they cover the days left.

**Proved of an instruction**
- A redirect only names another printer in the same building that has every paper size of the first,
  and color if the first has it.
- That printer's last recorded reading says `ready`, and is at most 30 minutes old by its `read_at`. It
  hasn't been noted as `down` since. None of its cartridges last read 0, or is estimated at 0% or 0
  pages. It isn't told to redirect too.
- A printer is told to redirect or economize if a cartridge is estimated at 0%, or if it awaits an order
  that's overdue or that it isn't forecast to outlast. The forecast is as of its last reading.
- If its `reason` is `out_of_toner`, `nearly_out` or `down`, it's redirected whenever there's such a
  neighbor that has none of those reasons itself.

The proofs take the store's own code on trust, and say nothing of a request that panics.

**Also checked before every save,** on the rows that it changes
- A save that would break a rule about stored data is refused. Three of them are proved but not checked:
  that a spare is only promised to a low cartridge, that every low cartridge has a spare or an order,
  and that a free spare comes before an order.

**Only tested**
- Which cartridges count as low, and how good the forecasts are. Three printers are run for three
  simulated months, with counter resets and gauges that stray, stick, dip and are shaken. Each change
  is recorded once, and no printer runs dry, except the slowest if its gauge sticks. With gauges that
  show anything at all, no more than one cartridge for each printer is ever in stock or on its way.
- That the pace is that of the last two weeks, however the readings are spaced, and that a cartridge is
  never left low by the one before it.
- That staff may record a change once the 24 hours are over or the cartridge is under 80%, and when the
  history gives null for what was left.
- That each counter is charged to the right cartridges, and that one which drops out and comes back
  isn't counted twice.
- That one wrong serial number records no change when it's a cartridge's first, or among readings that
  give none. That a cartridge does get its number, and which pages, levels and number a new one starts
  with.
- Which check-ins count as malformed, and that a sound one is accepted.
- That a level which looks new doesn't take a fall back when it's the first of the two readings.
- That dips with pages printed meanwhile record no change. That longer dips, and several falls in a
  row, are taken back too, and that the need for a spare and the instruction follow.
- That the most urgent printer is served first, and which of the fitting spares a change takes.
- That a printer that's down or nearly out is given that reason, that one with nothing wrong is left
  alone, and which of several neighbors it gets.
- Which drafts a purchase places, which orders a delivery takes and how many, and which of a reserve's
  drafts are withdrawn. That canceling or moving a purchase reaches all its outstanding orders.
- Which purchases and deliveries are refused, and that sound ones are accepted. That a purchase is stored
  as it was sent, when it's open or overdue, and the counts in the stock list.
- That a `PATCH` keeps the fields that it leaves out, which ones are malformed, and that a moved printer
  is listed in its new building alone. That its later changes go in that building's history.
- That data from earlier builds opens.
- Crashes, retries and requests at the same time, and that each reply shows what's stored.
- Which cartridges count as discarded early, and who may call each route.
