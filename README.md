# Printer supplies and steering

This HTTP service keeps office printers in toner. An agent on each printer checks in with its toner
levels and page counters. The service forecasts when each cartridge will run dry, and promises it a
spare from the building's cupboard or drafts an order. It tells a printer that's in danger to economize,
or to send its work to a neighbor. Facilities staff place the orders, confirm deliveries and see which
cartridges were discarded early.

## Try it

Build the server and start it.

```sh
stet build
STAFF_TOKENS=fran:[REDACTED] tmp/main
```

`STAFF_TOKENS` has a name:token pair for each member of staff, separated by commas. The server listens
on `HOST` and `PORT` (127.0.0.1:8080), and keeps its data in `DATA` (data/). Back that up before you
upgrade, since an earlier build may not open what a later one has written.

In another shell, follow one cartridge from its low reading to its replacement.

```sh
staff() { curl -s -H 'Authorization: Bearer [REDACTED]' "127.0.0.1:8080$@"; echo; }
field() { grep -o "\"$1\":\"[^\"]*" | head -1 | cut -d'"' -f4; }

# Add a building, a cartridge model and a printer. The printer's agent gets a token.
staff /buildings/hq -X PUT --json '{"lead_days": 5}'
staff /models/TN-24 -X PUT --json '{"colorant": "black", "rated_pages": 3000}'
token=$(staff /printers --json \
  '{"id": "lobby", "building": "hq", "papers": ["a4"], "models": ["TN-24"]}' | field token)

# The printer is low and the cupboard is empty, so it's told to economize, and an order is drafted.
curl -s -H "Authorization: Bearer $token" 127.0.0.1:8080/agent/check-in --json '{
  "read_at": "'$(date -u +%FT%TZ)'", "status": "ready", "pages": 52000,
  "cartridges": [{"colorant": "black", "level": 10}]}'; echo

order=$(staff '/buildings/hq/orders?status=draft' | field id)
staff /orders/$order/place -X POST
staff /orders/$order/deliver -X POST
staff /printers/lobby   # It's been promised the new spare, and is back to normal.

# Fit the spare, and record that. It leaves the cupboard.
staff /printers/lobby/replacements --json '{"colorant": "black"}'

# Keep three in reserve, buy them together, and take in the first two.
staff /buildings/hq/reserves/TN-24 -X PUT --json '{"count": 3}'
purchase=$(staff /buildings/hq/purchases --json \
  '{"reference": "PO 1", "lines": [{"model": "TN-24", "count": 3}]}' | field id)
staff /purchases/$purchase/deliveries --json \
  '{"note": "DN/1", "lines": [{"model": "TN-24", "count": 2}]}'
staff /buildings/hq/stock   # Two are free, and one is coming.
```

## Daily work

**Look over the printers.** A cartridge is *low* at 10%, or when its days left are at most 3 more than
the building's `lead_days`, which is how long a delivery takes. A low cartridge is promised a spare. If
none is free, it awaits an order.

**Place the drafts, and confirm deliveries.** The service only drafts orders, each for one cartridge.
Place them one by one, or together as a *purchase*, which may be delivered in parts. A delivered
cartridge goes to the most urgent printer, whoever it was ordered for. To have cartridges on the shelf
beyond what low printers need, set a *reserve*, and its shortfall is drafted too.

**Fit the spares.** The readings usually show a change, and the spare then leaves the cupboard by itself.
If they can't, record it with `POST /printers/:id/replacements` as soon as the cartridge is fitted. Add
`"is_from_cupboard": false` if it came from elsewhere, and no spare is taken. You get 409
`already_replaced` for 24 hours after the service recorded that cartridge's last change, whatever its
readings' dates, while it's still 80% full.

**Check for waste** in the building's history of changes, which marks each cartridge that was discarded
with more than 20% left as early.

**Move a printer** by giving it a new `building`. It keeps its token, its pages and its forecast. Its
spares, orders and past changes stay in the old building, so if you carry a spare over, write it off
there and add it in the new one. A low printer gets a spare or an order in the new building at once, but
the new `lead_days` only reaches its forecast at its next check-in.

## Routes

Every route but `GET /healthz` takes a bearer token. An error is `{"error": code, "message": …}`. A
list is `{"items": […], "next": cursor}`, and takes `?from=cursor&limit=50`. A staff write can be
retried safely under an `Idempotency-Key` header. A repeat of one that gave a token gets 409, so replace
the token if you never saw it.

| For agents, with their printer's token | |
|-|-|
| `POST /agent/check-in` | Takes a reading, and answers `{is_recorded, instruction}`. Send one at least every 15 minutes |
| `GET /agent/instruction` | Answers `{mode, reason, redirect_to}`, where the mode is `normal`, `economy` or `redirect` |

A reading has `read_at`, `status` (`ready` or `down`), the counter `pages`, and for a color printer
`color_pages`. Each of its `cartridges` has a `colorant` (`black`, `cyan`, `magenta` or `yellow`), and
if they're known, a `level` from 0 to 100 and a `serial`.

| For staff | |
|-|-|
| `GET /buildings`, `PUT /buildings/:id` | Lists buildings, or saves `{lead_days}` |
| `GET /models`, `PUT /models/:id` | Lists the cartridge catalog, or saves `{colorant, rated_pages}` |
| `POST /printers` | Registers `{id, building, floor, papers, models}`. The answer has the agent's `token`, which is only shown once |
| `GET /buildings/:id/printers`, `GET /printers/:id` | Shows each cartridge's forecast, spare and order, and the printer's instruction |
| `PATCH /printers/:id`, `DELETE /printers/:id` | Changes any of its `building`, `floor` and `papers`, or retires it |
| `POST /printers/:id/token` | Replaces the agent's token |
| `POST /printers/:id/replacements` | Records a change, given `{colorant, is_from_cupboard}` |
| `GET /buildings/:id/replacements?early=true` | Lists changes, newest first, or just the early discards |
| `GET /buildings/:id/spares`, `POST /buildings/:id/spares` | Shows the cupboard, or adds `{model, count}` |
| `DELETE /spares/:id` | Writes off a spare that's missing or damaged |
| `GET /buildings/:id/stock` | Lists `{model, reserve, free, promised, coming, to_buy}` in order of model, without rows that are all 0. `coming` counts placed orders, and `to_buy` drafts |
| `PUT /buildings/:id/reserves/:model` | Sets a reserve's `{count}`, from 0 to 100 |
| `GET /buildings/:id/orders?status=` | Lists orders, newest first, each with its `purchase` or null. The statuses are `draft`, `placed`, `delivered`, `canceled` and `withdrawn` |
| `POST /orders/:id/place`, `…/deliver`, `…/cancel` | Moves an order on. A delivery puts a spare in the cupboard, under the order's id |
| `POST /buildings/:id/purchases` | Places one order for each cartridge in `{reference, lines, expected_at}`, starting with the drafts. It's expected after `lead_days` unless it says otherwise |
| `GET /buildings/:id/purchases?open=true`, `GET /purchases/:id` | Lists purchases, newest first, or just the open ones, or shows one |
| `POST /purchases/:id/deliveries` | Delivers the outstanding orders in `{note, lines}`. `note` is the delivery note's number |
| `POST /purchases/:id/cancel`, `PATCH /purchases/:id` | Cancels all that's outstanding, or gives that a new `expected_at` |

A printer's `models` lists every model that fits it, and the first of each colorant is the one that's
ordered. The papers are `a3`, `a4`, `a5`, `letter`, `legal`, `tabloid`, `envelope` and `labels`. An
unknown `building` gets 400. One that has 1,000 printers gets 409 `building_full`, unless the printer is
already there.

`lines` is a list of `{model, count}`, with each model once and 1 to 1,000 cartridges in all. A reference
or a note has 1 to 64 characters and is compared exactly, and `expected_at` is within 365 days of now.
A purchase is shown as `{id, reference, expected_at, is_open, is_overdue, lines}`, where each line has
`{model, ordered, delivered, canceled, outstanding}`. It's open while anything is outstanding. The 409s
are `reference_taken`, `note_taken`, `too_many` and, once it's closed, `wrong_status`.

## When something looks wrong

Readings can't always settle what happened, so the service goes by simple rules, whose finer points are in
NOTES.md. It believes a level or a serial number after two readings in a row. A fall to 10 or more points
under its estimate is *sudden*. Two higher readings take that back, but never past the *old level* that
was believed before it.

### A printer is low or `out_of_toner`, but has toner
Look at its `reported_level` before you throw a cartridge out. To start the estimate again, record a
change with `"is_from_cupboard": false`. That's listed in the history, and takes the cartridge for a full
one of the printer's first model. The gauge's fall from there can hide the next real change.

- **A false fall can stay.** One that isn't sudden, such as from 9 to 0, is never taken back. Nor is a
  sudden one, once the gauge has fallen further with use.
- **A gauge that keeps flicking as high as a new cartridge holds a false fall in place,** until two
  lower readings in a row take it back.
- **A cartridge that's refilled, or replaced by one with the same number,** stays empty until you record
  the change.
- **A garbled counter can use up a cartridge,** if it rises no faster than a printer could print. That
  allows 2,100 pages in 15 minutes, and more after a longer gap.
- **With a coarse gauge and light pages, a cartridge counts as empty once it has printed its rating.**
  Its work is sent away, so the gauge may never fall to put that right.
- **A gauge that jumps down can shorten the forecast,** to as little as a quarter of the rating.
- **A stray first level can leave a cartridge low,** and each dip can leave a withdrawn draft in the list.

### A printer runs dry sooner than forecast
- **Only readings make a printer low.** One whose agent has stopped keeps its last forecast, so watch its
  `read_at`. One that never gives a level gets no spare or order.
- **A gauge that sticks and then moves can lengthen the forecast,** since its new level is counted from
  when it was first read. If a printer takes a week to use one step of its gauge, keep a reserve of its
  model, or raise the building's `lead_days`.
- **Shaking an empty cartridge can take back a real fall.** Its spare or order may be given up until two
  readings are low again. If the print is fading, change the cartridge and record that.
- **A cartridge may give less than a quarter of its rating.** Lower its model's `rated_pages`.
- **Pages that come faster than a printer could print count as none,** even if they're real. The estimate
  is then too high until the gauge falls.
- **A cartridge whose change you recorded isn't charged until the first reading dated after that,** since
  no counter was read. The pages up to then only count toward the printer's totals, its pace and its
  other cartridges, so the estimate may be too high until the gauge falls. If the agent's clock is
  behind, its levels and numbers for that cartridge are ignored too, until it passes the time of the
  change.

### A printer goes without a spare, or economizes needlessly
- **A printer whose days left are unknown is served last,** however empty it is.
- **Promises aren't swapped.** A printer that takes two models may hold the only spare that fits
  another, which then gets an order though the second model is free.
- **One cartridge is ordered at a time.** If it lasts less than `lead_days`, keep a reserve.
- **A printer keeps the placed order that it awaits.** If that's late, it may economize though another
  is due in time.
- **With `lead_days` 0, an order is overdue once it's placed,** so its printer economizes.

### The history has a change that never happened
A false change stays in the history, perhaps as an early discard, and takes a spare off the books. Add
that again with `POST /buildings/:id/spares`. The estimate follows the gauge again after two true
readings. The first two mistakes can't happen if both the cartridge and the readings have a serial number.

- **A false rise to 80 or more that lasts two readings can be taken for a change,** if it's 30 above the
  believed level. After a sudden fall, it also has to pass the old level, if only by a point, or be 30
  above what the pages would have left.
- **A small false fall lowers the old level.** If a gauge at 90 reads 80 twice while the printer is in
  use, and later dips, its return to 90 is recorded as a change.
- **A wrong serial number that's read twice records a change,** even with readings that give none
  between, unless it's the cartridge's first number. The right one then records another. So does the old
  cartridge's number, if it's read twice after you've recorded the change. Have the agent leave out a
  number that it can't read.

### The history misses a change, or an early discard
After a missed change, the estimate may be too low, and the cupboard lists a spare that's gone. Record
the change yourself.

- **Without serial numbers, a change is missed if the old cartridge read over 70, or the new one reads
  under 80.** It can also be missed just after a printer's very first reading.
- **Without them, a change can also pass for the end of a dip.** That happens if a nearly full cartridge
  suddenly fails and the new one reads no higher than it did, or if heavy pages make true falls look
  sudden. Two false readings that take back a sudden fall can hide the change after it too.
- **A new cartridge's number can go to an old one that had none,** if it's read twice before the gauge
  rises.
- **A cartridge that last read 0 twice is never an early discard,** even if it was only out of the printer.
- **Nor is one whose change you record over 24 hours after the printer's last `read_at`,** or before it
  has one. The history gives null for its `percent_left` and `pages_left`.

### The cupboard's list doesn't match the shelf
- **Nothing shows where a cartridge came from.** A change that the readings show takes a spare off the
  books, even another printer's. So record one from elsewhere before the agent's second reading, or else
  add the spare again. That withdraws a draft that's no longer needed, but you have to cancel an order
  that's been placed.
- **Nothing shows which spare was fitted.** If the service took off the wrong model, add that again, and
  write off the right one with `DELETE /spares/:id`.
- **A cartridge that's fitted before its delivery is confirmed still adds a spare.** Write that off.
- **A change that's recorded after a move goes in the new building's history and takes its spare,** even
  if the cartridge was fitted before. Let it be recorded first, or put both cupboards right.

### Work avoids a good printer, or goes to one that's down
- **A `down` that comes late or twice keeps work from a printer until its next recorded `ready`,** though
  it's shown as `ready` meanwhile. If that lasts, put its agent's clock right, or wait out its limit of
  changes for the day.
- **A malformed `down` is ignored,** so the printer may get work for up to 30 minutes more. Mend an agent
  that gets 400.

## What's proved, and what's only tested

The proofs about spares and orders start from which cartridges count as low, and that's only tested. So
it isn't proved that a cartridge is ordered in time, or only when it's needed. The proofs take the store's
own code on trust, and say nothing of a request that panics.

### Proved for every route
- A spare is promised to one cartridge at most, which is low, which it fits, and which is in its building.
  It stays promised while that's so. A cartridge has one spare at most.
- Every low cartridge has either a spare or one order, which may be a draft, and no other cartridge awaits
  an order. It only awaits one if no free spare fits, and only a draft if no free placed order fits.
- An order only moves forward. While it's open, it stays with a cartridge that still waits in that
  building. When it's delivered, it puts a new spare of its model in the cupboard.
- A reserve has one draft for each cartridge that it's short of.
- Each line of a purchase has just as many orders as it ordered, and each of those is delivered, canceled
  or outstanding. An order never leaves its purchase, and a purchase only changes its `expected_at`.
- A printer's pages never go down, and only a recorded `ready` clears a `down`. It's in one known
  building, and is never added or moved to one that then has over 1,000.
- The history is only added to. Buildings, models, purchases and delivery notes are never removed.

Most of these proofs show that the rule holds of an empty store and that each change keeps it, so they
don't vouch for data that was saved before them. The rules are also checked before every save, on the
rows that it changes. Three are left out of that check: that only a low cartridge is promised a spare,
that every low one has a spare or an order, and that a free spare comes before an order.

### Proved of what staff do
- Confirming a draft or a placed order adds one spare and no other. Confirming any other order, or
  repeating a delivery note, is refused and changes nothing.
- A purchase's delivery saves its note, and brings only the spares of the orders that it delivers. Making
  or canceling a purchase adds no spare and takes none. Each line that's shown has its true counts.
- A printer that's moved gets its new building, floor and papers, and keeps all else that's stored of it.
  Other printers' records, the history and each cupboard's spares stay as they were. A well-formed move
  is refused, and changes nothing, just when the printer is unknown, or the building is another one
  that's unknown or full.
- Staff can't record a change within 24 hours of the time that's noted for the last one, while the
  cartridge is estimated at 80% or more. Each change notes the service's own time, and a recorded
  check-in that shows none leaves that alone. One that an earlier build saved without that time goes by
  its date in the history.
- A change that staff record takes one spare if it's from the cupboard and any fits, and otherwise none.
- Its new cartridge starts with no pages. Until the next change, a check-in only adds pages that are
  counted from a reading dated after both the change and every reading before that.

The readings' dates are taken on trust, so one from a fast clock that's held up until after the change
can pass for a later one. It isn't proved that other requests, apart from a move, leave what's noted of a
change alone.

### Proved of check-ins
A well-formed `down` is noted even if its reading is out of date or refused, and such a reading changes
nothing else. The rest is about readings that are accepted, and dated after the cartridge's last change.
It doesn't say that every real change is seen.

- A counter never counts negative usage, more pages than it rose by, or more than 300 plus 2 for each
  second since the reading before.
- Where the cartridge and the reading both have a serial number, a change shows just at a new number's
  second reading in a row. With no change, a cartridge only gets a number that two in a row gave,
  skipping those with none.
- Otherwise a change takes two readings of at least 80, both 30 above the believed level. With no serial
  number, two such readings always show one, if they're above any old level and an earlier level has
  been borne out.
- A change is recorded for each cartridge whose reading shows one, and for no other. Each takes a spare
  if any fits, and a check-in takes no other spare.

These three faults record no change and take no spare, over any number of check-ins with no other request
between. For the last two, each check-in has to give a level and no serial number, and the cartridge has
to start from a true reading, with no false fall believed.

- Serial numbers may be wrong, as long as the same wrong one never comes twice in a row. The cartridge's
  number has to be known and the last one given, and each check-in has to give a number.
- The gauge may stick or fall, and be wrong by any amount, as long as it's never wrong twice in a row.
- If nothing has been printed since the old level was first read, the gauge may fall suddenly and return
  to that level any number of times, and then stop anywhere short of it.

### Proved of a cartridge's estimate
These go by the pages that were charged to the cartridge, and it isn't proved that it printed them. Nor
do they cover the days left.

- The percent left is never above the believed level. Neither it nor the pages left are lower than if a
  full cartridge gave a quarter of its rating.
- Taking a fall back never leaves a cartridge above its old level. When a steady gauge falls suddenly for
  two readings, two above that leave the estimate as if it had gone straight to them, unless the higher
  would show a change if it were read twice.
- A stray first reading, followed by two true ones, shows no change.
- If a steady gauge is about to show a change with no serial number, one lower stray level just before
  doesn't hide it. Unless the stray helps to show the change, it leaves the old cartridge as it was.

### Proved of an instruction
- A redirect only names another printer in the same building that has every paper size of the first, and
  color if the first has it. That printer isn't told to redirect too.
- Its last recorded reading says `ready` and is dated at most 30 minutes ago, and no `down` has been noted
  since. None of its cartridges last read 0, or is estimated at 0% or 0 pages.
- A printer is told to redirect or economize if a cartridge is estimated at 0%, or awaits an order that's
  overdue or that it isn't forecast to outlast, as of its last reading.
- If its `reason` is `out_of_toner`, `nearly_out` or `down`, it's redirected whenever there's such a
  neighbor that has none of those reasons itself.

### Only tested
- **Forecasts.** The pace, the days left and which cartridges are low are only tested. Three printers are
  run for three simulated months, with counter resets and gauges that stray, stick, dip and are shaken.
  Each change is recorded once, and no printer runs dry, except the slowest if its gauge sticks. Whatever
  the gauges show, no more than one cartridge for each printer is ever in stock or on its way.
- **Readings.** Tests cover which check-ins are malformed, which cartridges a counter is charged to, and
  which reading it's counted from after it has fallen or leapt. They also cover the faults that the proofs
  leave out, such as longer dips, dips with pages printed meanwhile, and a wrong serial number that's a
  cartridge's first or comes among readings with none.
- **Changes.** Tests cover that staff are accepted when they should be, which fitting spare a change
  takes, what a new cartridge starts with, and what the history says of the old one.
- **Who is served.** Tests cover that the most urgent printer comes first, and that it awaits the oldest
  free order that fits. Only the search for that order is proved.
- **Instructions.** Tests cover that a printer that's down or nearly out is given that reason, that one
  with nothing wrong is left alone, and which of several neighbors it gets.
- **Purchases and reserves.** Tests cover which requests are refused, which orders are placed, delivered,
  canceled, redated or withdrawn, when a purchase is open or overdue, and the counts in the stock list.
- **The service as a whole.** Tests cover who may call each route, which fields a `PATCH` keeps, where a
  moved printer and its changes are listed, and that each reply shows what's stored. They also cover
  crashes, retries, requests at the same time and data from earlier builds.
