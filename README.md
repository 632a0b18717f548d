# Graphics Traffic Budget

An HTTP service that stretches a newspaper's monthly map quota. Developers register each graphic's
versions and their costs, and page servers report views. The service forecasts each story's fading
traffic, and steps older graphics down to cheaper versions until the rest of the month fits. Editors
set priorities and minimum versions, mark breaking news, and reserve quota for events.

## Running it

    stet build
    EDITOR_TOKENS=eve:[REDACTED] \
    DEVELOPER_TOKENS=dan:[REDACTED] \
    PAGE_SERVER_TOKENS=web1:[REDACTED] tmp/main

Each of those is a comma-separated list of `name:token`. Use random tokens, and a different name for
each caller. It listens on `HOST:PORT` (127.0.0.1:8080), and keeps its data in `DATA` (data/).

    editor() { curl -sH 'Authorization: Bearer [REDACTED]' "$@"; echo; }
    developer() { curl -sH 'Authorization: Bearer [REDACTED]' "$@"; echo; }
    pages() { curl -sH 'Authorization: Bearer [REDACTED]' "$@"; echo; }
    api=127.0.0.1:8080

    editor -X PUT $api/quota --json '{"monthly_units": 500000}'
    editor -X PUT $api/stories/flood --json '{"priority": 7}'
    developer -X PUT $api/graphics/flood-map --json '{"story": "flood", "versions":
      [{"name": "full", "cost": 10}, {"name": "lite", "cost": 2}, {"name": "still", "cost": 0}]}'
    editor -X PATCH $api/graphics/flood-map --json '{"minimum": "lite", "wait_minutes": 120}'
    pages $api/views --json '{"counts": [{"graphic": "flood-map", "version": "full", "views": 1000}]}'
    pages $api/graphics/flood-map
    editor $api/plan

    today=$(date -u +%F)
    editor $api/events/election/preview --json '{"reserved_units": 489000, "stories": [],
      "starts": "'$today'T20:00:00Z", "ends": "'$today'T23:59:59Z"}'

## Routes

Any token may `GET`. Costs and quotas are whole *units* of whatever the supplier counts, and times
are RFC 3339. You choose the ids, from up to 64 of `a-z`, `0-9`, `-` and `_`.

| Route | Who | What it does |
|-|-|-|
| `PUT /quota` | editor | Sets `monthly_units`, for this month and later ones |
| `GET /quota` | | This month's spent, held, available and overrun units |
| `PUT /stories/:id` | editor | Sets `priority` (1 to 10, the highest; default 5), `breaking_until` and `published_at` |
| `GET /stories/:id` | | Shows those |
| `DELETE /stories/:id` | editor | Removes a story that no graphic or event names |
| `PUT /graphics/:id` | developer | Registers a `story` and its `versions`, best first, each cheaper than the last |
| `PATCH /graphics/:id` | editor | Sets `minimum` (at first the cheapest) and `wait_minutes` (at first 60) |
| `GET /graphics/:id` | | The `version` to serve, `affordable_views` of it (null if it's free), and `waiting_until` |
| `GET /graphics` | | The same in pages, with `limit`, and `from` set to the last page's `next` |
| `DELETE /graphics/:id` | editor | Removes a graphic, unless it is waiting |
| `POST /views` | page server | Reports up to 1,000 `counts`. Send an `Idempotency-Key`, so that a retry isn't counted twice |
| `GET /plan` | | Each graphic's version, and its `forecast_views`, `planned_units` and `shortfall_views` for the rest of the month, the most important first |
| `PUT /events/:id` | editor | Reserves `reserved_units` for `stories`, from `starts` until `ends` |
| `POST /events/:id/preview` | editor | Takes the same body, saves nothing, and lists the `step_downs` that it would cause |
| `GET /events` | | Each event, with what it has spent and still holds |
| `DELETE /events/:id` | editor | Removes an event, and gives back what it holds |

A refusal looks like `{"error": "not_enough_quota", "message": "…"}`. `GET /healthz` needs no token.

## How versions are chosen

The plan is made again with every change, and once a minute.

1. **Forecast.** A story's views are taken to fall with the square of one plus its age in days. That
   curve is fitted to each graphic's last hour and last day, and the higher forecast is used. It's
   for the whole rest of the month, and events don't change it.
2. **Minimums.** Every graphic's minimum version is paid for first, to the month's end. Views that
   can't be paid for at the minimum's cost are its shortfall, in a plan and in a preview.
3. **Better versions.** Each graphic in turn gets the best version that still fits, until its
   story's next event starts or ends. Breaking news goes first. Within that, and after it, the order
   is by priority divided by one plus age in days.

Views during an event, begun or not, use its reservation and then what's available to everyone.
Other views use only what's available. So a reservation can carry its story at a better version
through the event, even though later views have a shortfall.

## For page servers

Views are reported after they're served, so those that no quota can pay for are recorded as an
overrun, and reservations stay whole. The supplier knows nothing of reservations. **If yours cuts
off at the allowance, leave a graphic out while its `affordable_views` is 0,** or the overrun will
come out of an event's share.

A plan takes about 15 ms with 10,000 graphics, or about 130 ms if every one of them also has 1,000
events to come, and changes happen one at a time. So report every few seconds, and not for each
view.

## What's proved and what's tested

Proved:
- No stored graphic is below its minimum version.
- Recording views takes nothing from a reservation beyond the price of those that are for the
  event's own stories, while it's on.
- A plan counts each graphic's forecast views to the month's end, whatever events there are.
- A plan gives out no more of the available quota, or of the reservations of events that are on,
  than it starts from. It gives such a reservation only to the graphics that its event covers.
- When a story draws on the reservations of events to come, it takes only from those that list it,
  and no more than each has left or than the price of the views that are forecast during the event.
- A plan pays for all of a graphic's forecast views, apart from views at its minimum for which no
  quota is available and none is left in an event that's on. No better version gets quota that
  those views could have used.
- The views that aren't called a shortfall are paid for at the minimum's cost. Given what the
  reservations and the available quota pay, the shortfall is the fewest whole views that will do.
- A plan holds a graphic below the best version that it's allowed only if no better one would fit,
  even with what the graphics after it in the order got for their better versions.

Checked on every change: a step down starts a waiting period, and until that ends the graphic isn't
stepped up or deleted. No route can get past that check.

Only tested: the forecast, where it's divided at a story's next event, the order (including breaking
news coming first), working out the funds that are left, finding each graphic's events to come and
using their reservations in full, refusing a reservation that doesn't fit, putting a plan into
effect, previews, roles, and that reports survive crashes and retries. Versions are compared with an
exhaustive search, plans with a slow one that pays for each view, and random histories with a
separate set of accounts.

NOTES.md has the rules that must always hold, and the smaller ones.
