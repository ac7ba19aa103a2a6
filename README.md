# Printer supplies and steering

An HTTP service that forecasts when office printers will run dry. Each printer's agent checks in with
toner levels and page counters. The service detects real cartridge changes, promises spares from the
building's cupboard, drafts orders, and tells printers to economize or redirect work until supplies
arrive. NOTES.md has the thresholds that it goes by.

## Running it

    stet build
    STAFF_TOKENS=fran:[REDACTED] tmp/main

`STAFF_TOKENS` has a name:token pair for each member of staff, separated by commas. The server
listens on `HOST` and `PORT` (127.0.0.1:8080), and keeps its data in `DATA` (data/). Then, in another
shell:

```sh
staff() { curl -s -H 'Authorization: Bearer [REDACTED]' "127.0.0.1:8080$@"; echo; }
field() { grep -o "\"$1\":\"[^\"]*" | head -1 | cut -d'"' -f4; }

staff /buildings/hq -X PUT --json '{"lead_days": 5}'
staff /models/TN-24 -X PUT --json '{"colorant": "black", "rated_pages": 3000}'
token=$(staff /printers --json \
  '{"id": "lobby", "building": "hq", "papers": ["a4"], "models": ["TN-24"]}' | field token)

# The printer is low and the cupboard is empty, so it's told to economize, and an order is drafted.
curl -s -H "Authorization: Bearer $token" 127.0.0.1:8080/agent/check-in --json '{
  "read_at": "'$(date -u +%FT%TZ)'", "status": "ready", "pages": 52000,
  "cartridges": [{"colorant": "black", "level": 10}]}'; echo

order=$(staff '/buildings/hq/orders?status=draft' | field id)
staff /orders/$order/place -X POST
staff /orders/$order/deliver -X POST
staff /printers/lobby   # It's been promised the new spare, and is back to normal.
```

## Routes

Every route but `GET /healthz` takes a bearer token. An error is `{"error": code, "message": …}`. A
list is `{"items": […], "next": cursor}`, and takes `?from=cursor&limit=50`. A staff write can be
retried safely under an `Idempotency-Key` header.

| For agents, with their printer's token | |
|-|-|
| `POST /agent/check-in` | Takes a reading, and answers `{is_recorded, instruction}`. Send one at least every 15 minutes |
| `GET /agent/instruction` | `{mode, reason, redirect_to}`, where the mode is `normal`, `economy` or `redirect` |

A reading has `read_at`, `status` (`ready` or `down`), the counter `pages`, and for a color printer
`color_pages`. Each of its `cartridges` has a `colorant` (`black`, `cyan`, `magenta` or `yellow`), and
if they're known, a `level` from 0 to 100 and a `serial`.

| For staff | |
|-|-|
| `GET /buildings`, `PUT /buildings/:id` | `{lead_days}` is how long a delivery takes |
| `GET /models`, `PUT /models/:id` | The cartridge catalog: `{colorant, rated_pages}` |
| `POST /printers` | `{id, building, floor, papers, models}`. The answer has the agent's `token`, which is only shown once |
| `GET /buildings/:id/printers`, `GET /printers/:id` | Each cartridge's forecast, spare and order, and the printer's instruction |
| `PATCH /printers/:id`, `DELETE /printers/:id` | Changes its `floor` or `papers`, or retires it |
| `POST /printers/:id/token` | Replaces the agent's token |
| `GET /buildings/:id/spares`, `POST /buildings/:id/spares` | Shows the cupboard, or adds `{model, count}` |
| `DELETE /spares/:id` | Writes off a spare that's missing or damaged |
| `GET /buildings/:id/orders?status=` | Newest first. The statuses are `draft`, `placed`, `delivered`, `canceled` and `withdrawn` |
| `POST /orders/:id/place`, `…/deliver`, `…/cancel` | A delivery puts a spare in the cupboard, under the order's id |
| `GET /buildings/:id/replacements?early=true` | Cartridge changes, newest first, or just those discarded early |
| `POST /printers/:id/replacements` | `{colorant, is_from_cupboard}` records a change that the readings can't show |

`models` lists every model that fits the printer, and the first of each colorant is the one that's
ordered. The papers are `a3`, `a4`, `a5`, `letter`, `legal`, `tabloid`, `envelope` and `labels`.

## What the readings can get wrong

Readings can't always settle what happened, so the service goes by simple rules. A level is believed
after two readings in a row. A fall to 10 or more points under the estimate is *sudden*, and two
readings above it take it back, but never past the *old level* that was believed before it. Where both
serial numbers are known, they settle a change, and the first two mistakes below can't happen.

- **A false rise to 80 or more that lasts two readings is recorded as a change,** if it's 30 above the
  believed level. After a sudden fall, it also has to be above the old level, if only by a point, or
  30 above what the pages would have left. A spare that's still on the shelf leaves the cupboard, so
  add it again with `POST /buildings/:id/spares`. The false change stays in the history, perhaps as an
  early discard. The estimate follows the gauge again after two true readings.
- **A real change can be missed.** That happens if the old cartridge read over 70 or the new one reads
  under 80. It also happens if a nearly full cartridge suddenly fails, and the new one reads no higher
  than it did. The estimate may then be too low, and the cupboard lists a spare that's gone. Record
  the change with `POST /printers/:id/replacements`.
- **A false rise takes back a sudden fall that was real,** as when an empty cartridge is shaken. The
  estimate is too high, and its spare or order may be given up, until two readings are low again. If
  the print is fading, change the cartridge and record that.
- **A false fall can stay.** One that isn't sudden, such as from 9 to 0, is never taken back. Nor is a
  sudden one, once the gauge has fallen further with use. The printer may then be `out_of_toner` with
  toner left, so look at its `reported_level` before you throw a cartridge out. To start the estimate
  again, record a change with `"is_from_cupboard": false`. That takes no spare, but is listed in the
  history.
- **A jump down can shorten the forecast,** to as little as a quarter of what the rating gives. A
  cartridge that really gives less than that runs out sooner than forecast, so lower its model's
  `rated_pages`.

## How sure it is

**Proved**
- A reading never counts as negative usage, or as more pages than the counter rose by. No route can
  lower the pages that a printer has printed.
- A redirect only names another printer in the same building that has every paper size of the first,
  and color if the first has it. That printer said it was ready within the last 30 minutes, and none
  of its gauges last read 0.
- When a gauge is steady, one stray level isn't taken for a cartridge change, either then or in the
  next two readings. A change by level takes two readings of at least 80, both 30 above the old level.
- The estimated percent left is never above the level that's believed. Neither it nor the pages left
  are lower than if a full cartridge gave a quarter of its rated pages.
- When a steady gauge falls suddenly for two readings, two above that which aren't a change leave the
  estimate exactly as if it had gone straight to them.
- Taking a fall back never leaves a cartridge above its old level.
- If nothing has been printed since its old level was read, a gauge that falls suddenly, however many
  times, and comes back no higher than that isn't taken for a change.

**Checked before every save,** which is refused if it would break one of these
- A promise isn't moved while its printer needs it, and a printer has at most one spare of each
  colorant. A spare's row only has room for one promise.
- A spare is only promised to a printer that it fits, in its own building.
- A printer awaits at most one order for each colorant, and one is only drafted if it's low and has no
  spare. An order that's been delivered stays so.

**Only tested**
- That real changes are detected, and how good the forecasts are. One test runs three printers with
  noisy gauges and counter resets for three simulated months.
- That longer dips, and several falls in a row, are taken back too, and that the spare, the order and
  the instruction follow. That a dip takes no spare from the cupboard.
- That every low printer gets a spare or an order, the most urgent first, and that a delivery brings
  exactly one spare, even with crashes, retries and requests at the same time.
- When a printer is steered, that a neighbor is found if there is one, and that the neighbor isn't
  itself forecast to be out of toner.
- Which cartridges count as discarded early, and who may call each route.
