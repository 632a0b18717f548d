# Graphics Traffic Budget

A newspaper's map supplier allows it only so much use each month, and one popular election map can
use all of it. This HTTP service makes that allowance last. It forecasts each story's fading traffic,
and moves older graphics to cheaper versions until the rest of the month fits, while it protects
breaking news. It serves no maps itself. It tells your servers which version of each one to show.

## Terms

- The **quota** is the allowance for one calendar month in UTC. It's a whole number of **units** of
  whatever the supplier counts.
- A **graphic** belongs to one **story**, and has several **versions**, such as a fully interactive
  map, a lighter one and a still image. Each version has a cost in units for every view.
- There are three kinds of caller. **Developers** register graphics. **Page servers** ask which
  version to show, and report the views that they've served. **Editors** decide everything else.
- Editors give each story a priority. They can mark it as **breaking** until some time, and any other
  story is **ordinary**. They can also **archive** a story, to spend as little as possible on it.
- A graphic **steps down** when it moves to a cheaper version, and **steps up** when it moves to a
  dearer one. Each step down starts a **wait**, during which the graphic can't step up.
- A graphic's **minimum** is the cheapest version that it may have. Its **better versions** are those
  above its minimum.
- An **event**, such as an election night, has a start, an end and a list of stories. Its
  **reservation** is quota that only those stories can spend, and only while the event is on. Until
  it ends, the event **holds** the part that it hasn't spent.
- Quota is **available** if it's neither spent nor held. If more is spent and held than the quota
  allows, the excess is an **overrun**. Views that no quota could pay for are **unpaid**.
- The **plan** chooses every graphic's version. Its **shortfall** is the number of views that are
  forecast for the rest of the month, but can't be paid for even at their graphics' minimums.
- An **outlook** shows how the versions are expected to change over the rest of the month. A
  **preview** shows which graphics a reservation would step down, before an editor makes it.

## Running it

Build the server, and start it with a token for each kind of caller.

    stet build
    EDITOR_TOKENS=eve:[REDACTED] \
    DEVELOPER_TOKENS=dan:[REDACTED] \
    PAGE_SERVER_TOKENS=web1:[REDACTED] tmp/main

Each of those is a comma-separated list of `name:token`. In real use, choose random tokens, and a
different name for each caller. The server doesn't start if one token is in two of the lists. It
listens on `HOST:PORT`, which is 127.0.0.1:8080 by default. It keeps its data in the folder that
`DATA` names, or else in data/.

## An example

Here an editor reserves quota for an election, and an old census map is stepped down to make room.
Start the server with no data, and run these commands in another shell. The first ones just save
typing.

```sh
editor() { curl -sH 'Authorization: Bearer [REDACTED]' "$@"; echo; }
developer() { curl -sH 'Authorization: Bearer [REDACTED]' "$@"; echo; }
pages() { curl -sH 'Authorization: Bearer [REDACTED]' "$@"; echo; }
api=127.0.0.1:8080
```

An editor sets the quota and adds two stories, and a developer registers a map for each.

```sh
editor -X PUT $api/quota --json '{"monthly_units": 1000000}'
editor -X PUT $api/stories/census --json '{"priority": 1, "published_at": "2020-04-01T09:00:00Z"}'
editor -X PUT $api/stories/election --json '{"priority": 10}'
versions='[{"name": "full", "cost": 10}, {"name": "lite", "cost": 2}, {"name": "still", "cost": 0}]'
for story in census election; do
  developer -X PUT $api/graphics/$story-map --json '{"story": "'$story'", "versions": '"$versions"'}'
done
```

A page server reports 100 views of the census map, which cost 1,000 units, and asks which version to
show next. The rest of the month fits the quota, so the answer is `full`. The replies below are
shortened, and yours will have other times.

```sh
pages $api/views --json '{"counts": [{"graphic": "census-map", "version": "full", "views": 100}]}'
pages $api/graphics/census-map
```

    {"id":"census-map","story":"census","version":"full","affordable_views":99900,…,"waiting_until":null}

The editor wants all that's left for today's election, and first asks what that would do.

```sh
today=$(date -u +%F)
event='{"reserved_units": 999000, "stories": ["election"],
  "starts": "'$today'T00:00:00Z", "ends": "'$today'T23:59:59Z"}'
editor $api/events/vote/preview --json "$event"
```

    {…,"step_downs":[{"graphic":"census-map","story":"census","from":"full","to":"still"}],…}

The editor goes ahead. The census map steps down and has to wait for an hour, while the election map
stays `full`.

```sh
editor -X PUT $api/events/vote --json "$event"
pages $api/graphics/census-map
pages $api/graphics/election-map
```

    {"id":"vote",…,"reserved_units":999000,"spent_units":0,"held_units":999000}
    {"id":"census-map","story":"census","version":"still",…,"waiting_until":"2027-03-01T10:00:00.000Z"}
    {"id":"election-map","story":"election","version":"full","affordable_views":99900,…}

## Routes

Any token may `GET`. Times are in RFC 3339. You choose the ids, which have up to 64 of the characters
`a-z`, `0-9`, `-` and `_`.

| Route | Who | What it does |
|-|-|-|
| `PUT /quota` | editor | Sets `monthly_units`, for this month and later ones |
| `GET /quota` | | Shows this month's spent, held, available and overrun units |
| `PUT /stories/:id` | editor | Sets `priority` (1 to 10, the highest; default 5), `breaking_until`, `published_at` and `archived` (false if it's left out) |
| `GET /stories/:id` | | Shows those |
| `DELETE /stories/:id` | editor | Removes a story that no graphic or event names |
| `PUT /graphics/:id` | developer | Registers a `story` and its `versions`, best first, each cheaper than the last |
| `PATCH /graphics/:id` | editor | Sets `minimum` (until then, always the cheapest) and `wait_minutes` (at first 60) |
| `GET /graphics/:id` | | Shows the `version` to serve, how many views of it the story can pay for (`affordable_views`, which is null if it's free), and when its wait ends (`waiting_until`) |
| `GET /graphics` | | Shows the same in pages, with `limit`, and `from` set to the last page's `next` |
| `DELETE /graphics/:id` | editor | Removes a graphic, unless it is waiting. It's **remembered** for seven more days, so its views can still be reported, and no other story can have its id |
| `POST /views` | page server | Reports up to 1,000 `counts`. Send an `Idempotency-Key`, so that a retry isn't counted twice |
| `GET /plan` | | Shows each graphic's version, and its `forecast_views`, `planned_units` and `shortfall_views` for the rest of the month, the most important first |
| `GET /outlook` | | Plays the rest of the month forward, and lists the steps down and up to come |
| `PUT /events/:id` | editor | Reserves `reserved_units` for `stories`, from `starts` until `ends` |
| `POST /events/:id/preview` | editor | Takes the same body, saves nothing, and lists the `step_downs` that it would cause, and the `later_step_downs` |
| `GET /events` | | Lists each event, with what it has spent and still holds |
| `DELETE /events/:id` | editor | Removes an event, and gives back what it holds |

A refusal looks like `{"error": "not_enough_quota", "message": "…"}`. `GET /healthz` needs no token.

## How versions are chosen

The plan is made again with every change, and once a minute.

1. **Views are forecast.** A story's views are taken to fall with the square of one plus its age in
   days. That curve is fitted to each graphic's last hour and last day, and the higher forecast is
   used. It's for the whole rest of the month, and events don't change it. A story's age counts from
   `published_at`, unless it has become breaking news lately, as described below.
2. **Minimums are paid for first,** for every graphic, to the month's end. Views that can't be paid
   for at the minimum's cost are the graphic's shortfall, in a plan and in a preview.
3. **Each graphic in turn gets the best version that still fits,** until its story's next event
   starts or ends, or it stops breaking. Breaking news goes first. Within that, and after it, the
   order is by priority divided by one plus age in days. A story that stops breaking is then an
   ordinary one, and may have to step down further than if it had never been breaking.
4. **In its turn, a graphic also keeps quota back,** which means that the graphics after it can't
   have that quota for better versions. It keeps back what it needs after its story's next event
   starts or ends, to stay at its version, or else at the best one that fits. That's to the month's
   end, or for breaking news until it stops breaking. It leaves out the views that an event to come
   can pay for at the best version that the graphic is allowed.
5. **Breaking news keeps back the rest of what it needs,** once all of it has had its turn, as far as
   the available quota goes. That can hold ordinary graphics at their minimums, even if breaking news
   will have to step down anyway. They can still use their own events' reservations.

Views during an event, begun or not, use its reservation and then what's available to everyone.
Other views use only what's available. So a reservation can carry its story at a better version
through the event, even though later views have a shortfall.

**An old story that breaks again is forecast as a new one.** A story *breaks* when a save makes it
breaking and it wasn't just before, which includes its first save. For seven days from when it last
broke, even once it stops breaking, its forecast counts its age from that moment, unless
`published_at` is later. Its place in the order still goes by `published_at`. **So a story that's
marked breaking but has no surge is forecast low for those days, and so is its shortfall.**

**An archived story's graphics get no better versions,** whatever is spare or reserved. They step down
at once to their minimums, and start their waits. Archiving doesn't override an editor's
minimum. Until an editor sets one, it's the cheapest version, including one that's added later. The
graphics keep their places in the plan, and their views are still charged and forecast. The switch
has no effect until the story stops breaking. Outlooks and previews follow it too.

## Looking ahead

An outlook makes a plan at each of its **stops**. Those are now, and each later moment this month at
which a UTC day begins, an event starts or ends, or a story stops breaking. Only the first 100 are
used. In `GET /outlook`, each of the `stops` has its time, `at`, the `available_units` then, and its
`changes`, which are the `graphic`, `story`, `from` and `to` of each step down or up. The first
stop's are from what's being served. The outlook goes on `until` the month's end, or the first stop
that was left out, and has the month's `spent_units` and `unpaid_views` by then.

It assumes that:
- Views come just as they're forecast now, and each is served at its graphic's planned version.
  There's no surge, even during an event, and no cached page shows an older version. A story that
  has broken keeps today's curve, even past its seven days.
- An event spends all of its reservation, since its traffic can't be forecast. Really, what's left
  goes back to everyone.
- Nobody changes a story, a graphic, an event or the quota.
- Versions are chosen only at stops. **The real service plans again every minute, so it can change a
  version between stops,** as when a wait ends.

A preview compares the outlooks with and without its reservation. Both begin at its `as_of`, use the
first 100 of their stops taken together, and go on `until` the same moment. `later_step_downs` has
each step down after the first stop that leaves a graphic lower than it would be without the
reservation, with its `at`, `graphic`, `story`, `from` and `to`.

## For page servers

Views are reported after they're served, so those that no quota can pay for are recorded as an
overrun, and reservations stay whole. The supplier knows nothing of reservations. **If yours cuts
off at the allowance, leave a graphic out while its `affordable_views` is 0,** or the overrun will
come out of an event's share.

Report every view, including those of a free version, since the forecast is made from them. Give
each report a random `Idempotency-Key`, because callers with one name share their keys. Keys are
kept in memory for a day, so allow about 500 MB for each million reports a day. If a report is
refused for one count, send the rest again.

Cached pages go on showing a deleted graphic, so report those views too. They're accepted for seven
days, at the costs that it had, and after that they get `unknown_graphic`.

## Limits

**A mistaken report can't be taken back.** Its cost stays in the month's spending. You can only raise
the quota to make up for it, and that applies to later months too.

**A late report looks like a surge,** since views count when their report arrives. Several hours'
views in one report can step a graphic down and start its wait.

**A retry after more than a day is counted twice,** because its key has been forgotten. Page servers
should stop retrying before then.

**A forecast can be too low, and then so is its shortfall.** That's so until a graphic has had an hour
of views. It's also so after a quiet hour on a story's first day, and if a story's `published_at` is
in the future, since it then counts as new.

**A wait can hold a graphic down during its own event.** If it steps down just before the event, it
stays down until its wait ends, however much is reserved. Nobody can end a wait early.

**An empty preview doesn't show that a reservation is harmless.** A preview doesn't list the step ups
that would be lost. With many events, its 100 stops can also end before its own event begins, so look
at its `until`.

**A journal that's cut short loses reports.** The journal is the file in the data folder to which
changes are added. If a broken copy cuts it short, the server starts without the lost changes, and
says so only in its log.

**`/healthz` stays 200 on a full or failing disk,** while reports get 507 or 503 and go uncounted. So
monitor the replies to reports too.

**The machine's clock has to be right,** since events, waits and months all go by it. If it's set
back into an event that had ended, the reservation comes back, even if that quota has since been
spent or reserved again, and the excess is an overrun. While it's fast, events and waits end early.
A wait that starts while it's ten days fast lasts ten days longer once it's put right.

**Changes happen one at a time, and each makes a plan.** That takes about 20 ms with 10,000 graphics,
or about 200 ms if every one of them also has 1,000 events to come. So report every few seconds, and
not for each view.

**An outlook can be slow.** With 10,000 graphics and ten events, it takes about 2 seconds. Reports
don't wait for it, and don't slow it if there's a core to spare. On one core that reports keep busy,
it can take 10 seconds. If every graphic has 1,000 well-funded events to come, it takes over 20, and
if every one changes at every stop, it needs about 800 MB. A preview takes twice as long.

## What's proved and what's tested

What's proved holds for every input, and `stet prove --thorough` checks it. What's only tested has
been tried on examples or on random inputs, by `stet test --thorough --scripts`. The proofs are about
calls that return, and they trust the library that stores the data.

**Proved of every route and timer,** including any that's added later:
- No stored graphic is below its minimum version, and a minimum that hasn't been set is the cheapest.
- A step down starts a wait, and until that ends the graphic isn't stepped up or deleted.
- Quota isn't promised twice. Whenever more is reserved, or the quota is cut in a month that has a
  reservation, the quota covers all that the month has spent and holds. Reported views can still
  cause an overrun afterwards, and so can a clock that's set back into an event that had ended.
- Each event lies within one month, and no story is in two at once, as long as only this service has
  written the data.
- If a deleted graphic is remembered, it's with the costs and story that it had, and the time of its
  deletion. It may lose that story, but never gets another.
- While a graphic is registered or remembered, its id isn't registered for another story.

**Proved of the accounts:**
- What's available in a month is its quota, less what it has spent and what its events still hold.
- A reservation is accepted if and only if it isn't over, lies in one month, names stories that
  exist and are free then, keeps what it has spent, and either fits the quota or asks for no more
  than it had, and isn't the 1,001st. A new quota is refused only if it's a cut that a reservation
  wouldn't fit. A refusal changes nothing.
- A count is priced if and only if it names a version of a graphic that's registered, or that's
  remembered and was deleted under seven days ago. It goes to that graphic's story, if it has one,
  at that version's cost.
- Recording views adds exactly their price to this month's spending, and nothing to another's. It's
  refused only past 10^15 units. An event that's on pays for all of its own stories' views, as far
  as its reservation goes, and no event pays for anything else. The limit of 10^9 views of a graphic
  in an hour comes on top of this.

**Proved of a plan,** whatever the forecast says:
- It has every graphic once, with its stored costs, minimum and wait, and any event that's on for its
  story. It counts the forecast views to the month's end, whatever events there are, and prices a
  better version until the story's next event starts or ends, or it stops breaking if that's sooner.
- It's in the order given above, with ties in order of id.
- If a story is archived and isn't breaking, its graphics are allowed only their minimums, whatever
  is spare or reserved. Any other graphic is allowed every better version, unless it's waiting.
- It gives out no more than is available, and no more than each event that's on still holds. Such a
  reservation goes only to the graphics of its event's stories.
- It takes no more from events to come than they hold between them, and nothing for a story that
  none of them lists. When one graphic draws on them, each that lists its story pays for the views
  that are forecast during it, as far as it can, and no other pays anything.
- Minimums are paid for first. A forecast view goes unpaid only at its graphic's minimum, and only
  if the available quota has run out. If it's during its story's event that's on now, that
  reservation has to have run out too. No better version gets quota that the view could have used.
- It holds a graphic below the best version that it's allowed only if no better one would fit, even
  with what the graphics after it got for their better versions or kept back. It can't use what's
  kept back for those before it. So unless it's waiting, breaking news is never held down while an
  ordinary story gets quota above its minimum that would have lifted it.
- A graphic keeps quota back only for views after its story's next event starts or ends, and if it's
  breaking news, before it stops breaking. Which of those views it counts is only tested. For those,
  it keeps enough to stay at its version, or else at the best one that fits, and no more than its
  version needs. No graphic's better version gets what another kept back in its turn.
- An ordinary story gets available quota above its minimum only if that leaves enough for breaking
  news to stay at its versions, for all the views that it keeps quota back for. Other breaking news
  may still use whatever wasn't kept back in a graphic's own turn.
- Given what the plan pays for a graphic, its shortfall is the fewest whole views that will do.
- Putting it into effect serves every graphic at its planned version, starts the waits,
  and changes nothing else.

**Proved of an outlook,** at each stop that it plays. That its reply reports them rightly is only
tested.
- No graphic goes below its minimum or steps up while it's waiting, and a step down starts a wait.
- Every graphic of an archived story that isn't breaking then is at its minimum.
- The available quota never grows, and a graphic's views are charged to no reservation but the one
  that the stop's plan gives it.

**Checked on every change,** at run time: a graphic's story exists, a story that's in use isn't
deleted, and there are at most 10,000 graphics and 1,000 events. A remembered graphic loses its story
when that's deleted, and is forgotten when its id is registered again. Nobody but an editor sets a
minimum, or changes one that's set.

**Only tested:**
- The forecast, and where each month begins and ends. The claims use the same code for both.
- When a story breaks, and where its age then counts from.
- That each graphic draws on events to come in its turn, with its own forecast and cost, and which
  of its views each event pays for in full.
- That keeping quota back holds a graphic at its version from one plan to the next.
- The rest of an outlook: its stops, changes and totals, that it begins with today's plan, and that
  it adds no unpaid views unless that plan has a shortfall. Its route and a preview's are declared
  as reads, so the compiler checks that they save nothing.
- What the routes do around the proved parts: recording each of a report's counts once, passing on
  what an editor asked for, and making the plan again after each change and once a minute.
- That deleting a graphic remembers it and drops its traffic, and which is forgotten past 10,000.
- That only an editor's request changes a wait's length, and that only a report spends a
  reservation. The proofs about every route would allow another to do those.
- Previews, `planned_units`, `affordable_views`, `unpaid_views`, that every time is RFC 3339, and the
  rest of each reply.
- Roles, refusing to start with one token under two roles, and that reports survive crashes and
  retries.

src/books.tests and src/slow_plan.tests are a slow model of the whole service, which shares the
forecast with it but none of its decisions. Random plans, outlooks and previews are compared with the
model's, and so is every reply in random histories that go through the routes. Versions are also
compared with an exhaustive search.

NOTES.md has the rules that must always hold, and the smaller ones that aren't given here. AGENTS.md
says where things are in the code.
