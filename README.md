# Graphics Traffic Budget

An HTTP service that stretches a newspaper's monthly map quota. Developers register each graphic's
versions and their costs, and page servers report views. The service forecasts each story's fading
traffic, and steps older graphics down to cheaper versions until the rest of the month fits. Editors
set priorities and minimum versions, mark breaking news, and reserve quota for events.

## Running it

    stet build
    EDITOR_TOKENS=eve:[REDACTED] \
    DEVELOPER_TOKENS=dan:[REDACTED] \
    PAGE_SERVER_TOKENS=web1:[REDACTED] tmp/main

Each of those is a comma-separated list of `name:token`. Use random tokens, and a different name for
each caller. It listens on `HOST:PORT` (127.0.0.1:8080), and keeps its data in `DATA` (data/).

    editor() { curl -sH 'Authorization: Bearer [REDACTED]' "$@"; echo; }
    developer() { curl -sH 'Authorization: Bearer [REDACTED]' "$@"; echo; }
    pages() { curl -sH 'Authorization: Bearer [REDACTED]' "$@"; echo; }
    api=127.0.0.1:8080

    editor -X PUT $api/quota --json '{"monthly_units": 500000}'
    editor -X PUT $api/stories/flood --json '{"priority": 7}'
    developer -X PUT $api/graphics/flood-map --json '{"story": "flood", "versions":
      [{"name": "full", "cost": 10}, {"name": "lite", "cost": 2}, {"name": "still", "cost": 0}]}'
    editor -X PATCH $api/graphics/flood-map --json '{"minimum": "lite", "wait_minutes": 120}'
    pages $api/views --json '{"counts": [{"graphic": "flood-map", "version": "full", "views": 1000}]}'
    pages $api/graphics/flood-map
    editor $api/plan

    today=$(date -u +%F)
    editor $api/events/election/preview --json '{"reserved_units": 489000, "stories": [],
      "starts": "'$today'T20:00:00Z", "ends": "'$today'T23:59:59Z"}'

## Routes

Any token may `GET`. Costs and quotas are whole *units* of whatever the supplier counts, and times
are RFC 3339. You choose the ids, from up to 64 of `a-z`, `0-9`, `-` and `_`.

| Route | Who | What it does |
|-|-|-|
| `PUT /quota` | editor | Sets `monthly_units`, for this month and later ones |
| `GET /quota` | | This month's spent, held, available and overrun units |
| `PUT /stories/:id` | editor | Sets `priority` (1 to 10, the highest; default 5), `breaking_until` and `published_at` |
| `GET /stories/:id` | | Shows those |
| `DELETE /stories/:id` | editor | Removes a story that no graphic or event names |
| `PUT /graphics/:id` | developer | Registers a `story` and its `versions`, best first, each cheaper than the last |
| `PATCH /graphics/:id` | editor | Sets `minimum` (at first the cheapest) and `wait_minutes` (at first 60) |
| `GET /graphics/:id` | | The `version` to serve, `affordable_views` of it (null if it's free), and `waiting_until` |
| `GET /graphics` | | The same in pages, with `limit`, and `from` set to the last page's `next` |
| `DELETE /graphics/:id` | editor | Removes a graphic, unless it is waiting |
| `POST /views` | page server | Reports up to 1,000 `counts`. Send an `Idempotency-Key`, so that a retry isn't counted twice |
| `GET /plan` | | Each graphic's version, forecast and `shortfall_views`, the most important first |
| `PUT /events/:id` | editor | Reserves `reserved_units` for `stories`, from `starts` until `ends` |
| `POST /events/:id/preview` | editor | Takes the same body, saves nothing, and lists the `step_downs` that it would cause |
| `GET /events` | | Each event, with what it has spent and still holds |
| `DELETE /events/:id` | editor | Removes an event, and gives back what it holds |

A refusal looks like `{"error": "not_enough_quota", "message": "…"}`. `GET /healthz` needs no token.

## How versions are chosen

The plan is made again with every change, and once a minute.

1. **Forecast.** A story's views are taken to fall with the square of one plus its age in days. That
   curve is fitted to each graphic's last hour and last day, and the higher forecast is used.
2. **Minimums.** Every graphic's minimum version is paid for first. Views that can't be paid for are
   its shortfall.
3. **Better versions.** Each graphic in turn gets the best version that still fits. Breaking news
   goes first. Within that, and after it, the order is by priority divided by one plus age in days.

While an event is on, its stories spend its reservation, and then what's available to everyone.

A plan takes about 15 ms with 10,000 graphics, and changes happen one at a time. So have each page
server report every few seconds, and not for each view.

## What's proved and what's tested

Proved:
- No stored graphic is below its minimum version.
- Recording views takes nothing from a reservation beyond the price of those that are for the
  event's own stories, while it's on.
- A plan gives out no more than the funds that it starts from, and gives a reservation only to the
  graphics that its event covers.
- A plan pays for all of a graphic's forecast views, unless it's at its minimum and nothing that it
  may use is left. The shortfall is then the fewest whole views that leave the rest paid for.
- A plan holds a graphic below the best version that it's allowed only if no better one would fit,
  even with what the graphics after it in the order got for their better versions.

Checked on every change: a step down starts a waiting period, and until that ends the graphic isn't
stepped up or deleted. No route can get past that check.

Only tested: the forecast, the order (including breaking news coming first), working out the funds
that are left, refusing a reservation that doesn't fit, putting a plan into effect, previews, roles,
and that reports survive crashes and retries. Versions are compared with an exhaustive search, and
random histories with a separate set of accounts.

NOTES.md has the open questions and the smaller rules.
