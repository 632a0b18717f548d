# Reviews

## 2027-01-08, at b643040

**No bug found.** Eight things that could hurt a user are listed below, for the owner to decide.

### What I tried
- Strangers and every role on each write, odd JSON and times, repeated and reused idempotency keys,
  32 callers reporting at once, 16 reserving at once, and a retry after a kill.
- 150 random histories of 90 changes on the built server, with archiving. After each change I checked
  minimums, waits, spending, events, the plan and the outlook, and compared previews with saving.
- On a simulated clock: a month's end between two events, an archived story that stops breaking while
  the server is down, and the timer after the clock is set back.
- A second server on the same data, a link to it, and a journal that's cut short, damaged or replaced.
- 10,000 breaking graphics with 16 versions, and 1,000 events. A report took 0.5 s and an outlook 43 s.
  Forty reports at once were all counted, and reports were accepted during eight outlooks at once.

### For the owner to decide
The worst is first. Figures are for about 05:00 on 8 January, with `full` at 10, `lite` at 2 and
`still` at 0, unless a case gives others.

1. **Archiving can leave a graphic at `full`, though no editor raised its minimum.** With a quota of
   1,000,000, register a 60-day-old story's map with only `full`, and then add `lite` and `still`.
   Report 1,000 views of `still`, and archive the story. The map stays `full`, is planned the whole
   quota, and is 310,534 views short. NOTES.md says that an added version isn't used until an editor
   lowers the minimum, but the ticket says "cheapest versions". Should a minimum that nobody set hold?
2. **A small reservation can cost an important story its version.** With a quota of 4,200,000, `polls`
   (priority 10, 60 days old, 1,000 views of `still`) stays `full` all month beside `census` (priority
   1, 300 days old, 500 views). Reserve 5,000 for `polls`, for an hour on the 18th. The outlook now has
   `census` at `full` from the 14th to the 18th, and `polls` at `lite` from then until the 24th. The
   preview does warn of it. Should only breaking news keep quota back for after its event?
3. **A mistaken report can't be taken back.** With a quota of 5,000,000, report 1,000,000 views of
   `full` in place of 1,000. Breaking news drops to `still`, and not one unit can be reserved. The only
   way out is to overstate the quota, which then also applies to later months.
4. **An overrun can use up an event's share at the supplier.** Reserve all of a quota of 1,000 for one
   story, from now. Report 100 views of another story's `full`. The whole allowance is spent, but the
   event's map is `full`, with 100 `affordable_views`. README.md leaves this to page servers.
5. **A late report looks like a surge.** With a quota of 6,000,000, a 60-day-old map with 1,000 views
   of `full` is `full`. Report 8,000 more, as a page server would after eight hours cut off. The
   forecast goes from 410,534 to 3,694,804, and the map drops to `still` and has to wait.
6. **On a story's first day, a quiet hour all but ends its forecast.** A new story with 25,000 views at
   09:00 on 1 March is forecast 580,201 at 10:00. If no more reports get through, that's 24,144 by
   11:00, since its two hours count as a whole day's views. Shortfalls and previews then look too good.
   README.md only warns that a forecast runs low in the first hour.
7. **A story that breaks just after it's archived stays at `still` until its wait ends,** which can be
   31 days. No editor can end the wait. The other way round, saving an archived story with only a new
   `priority` puts its map back to `full`, if it isn't waiting. Both follow from the ticket.
8. **A journal that's cut short loses acknowledged reports, with only a line in the log.** I cut the
   data's larger file halfway through its 200 reports, as a broken copy might. The server started, with
   800 `spent_units` of 2,000. That's the store library's way of starting. It refused an empty or
   damaged file. README.md says nothing about backups.

## 2027-01-08, a second review, at de88f1f

**No bug found.** I looked where the first review didn't. Eight more things are listed for the owner.

### What I tried
- Data from two older builds, d417f27 and c043fbb. This build kept their rows and idempotency keys,
  and they refused to start once it had archived a story.
- A whole month on a simulated clock, with three stories, an event, quiet nights, and a report every
  ten minutes of the versions being served. It spent 5,878,054 of 6,000,000, with no unpaid views.
- A full disk, a failing one, and a power cut, each with a retry, and a retry across a month's end.
  Each report counted once. With memory full of keys, reports got 507, and none that got 204 was lost.
- Paging through odd ids while one is deleted, an event that lists a story twice, events on a leap day
  and in a month's last microsecond, bad lists of tokens, and one name under two roles.
- At the limits, changes that step all 10,000 graphics down. One took 0.7 s, where the library allows
  a change about 1 s of CPU, so a slower machine might refuse it. None was refused here, even on busy
  cores. A preview took 72 s. Of twelve outlooks at once in 256 MB, five got 504 after three minutes,
  and every report sent meanwhile was counted.

### For the owner to decide
The worst is first, and the numbers go on from the first review's. The time and the costs are as they
were there. Unless a case says otherwise, the quota is 5,000,000, and `polls` is 60 days old, with one
map and 1,000 views of `still`.

9. **An old story that breaks again can go straight to `still`.** Let `still` cost 1. Give `polls`
   priority 10, mark it breaking for six hours, and report only 25,000 views of `full`. That hour is
   forecast to go on all month, at 10,258,398 views. So the map drops to `still` and has to wait, with
   4,750,000 available, where six such hours cost 1,500,000. A new story with the same views stays
   `full`. Should a breaking story's traffic fade from when it broke?
10. **A reservation can start a wait that holds its own story down during the event.** At 09:00 on
    1 March, reserve 4,800,000 for `polls`, from 20:00 to 02:00. At 19:55, report 20,000 views of
    `full`, which uses all that isn't reserved. At 20:30 the map is `still`, with the whole reservation
    unspent, and it waits until 20:55. SPEC.md's rule on waits requires that.
11. **A preview can be empty though the reservation costs a map three weeks of `full`.** Cut the quota
    to 500,000 and put it back, so that the map waits at `still` for an hour. The outlook has it `full`
    from the 9th. Preview 4,990,000 for no stories, from 20:00 on the 31st until midnight. Both lists
    are empty, and there's no shortfall. Save it, and the outlook has the map at `still` until that
    event starts. Should a preview also list the step ups that would be lost?
12. **A preview can end before its own event begins.** Preview 3,000,000 for `polls`, from 20:00 on the
    14th to 06:00 on the 15th. It warns of a step down to `lite`. Now save 50 events of 1 unit, for an
    hour in every two, starting an hour from now. The same preview lists nothing. The only sign is that
    its `until` is on the 12th. That's the limit of 100 stops, as it was asked for.
13. **A wrong year hides a shortfall.** With a quota of 1,000,000 and the minimum `full`, `polls` is
    310,336 views short. If its `published_at` says November 2027 for 2026, it counts as new, and is
    forecast 23,032 views with no shortfall. Should a date so far ahead be refused?
14. **Using a deleted graphic's id again lets its cached pages spend another story's reservation.**
    Reserve 10,000 for `election`, from now. Delete an old story's graphic `map`, and register `map` for
    `election`, with the same versions. Report 1,000 views of `full`, as the old pages would. The event
    has spent it all. A ticket asked that the id make a new graphic, but README.md doesn't warn of this.
15. **`/healthz` is 200 while no report can be saved.** On a full disk reports get 507, and on a failing
    one 503. Minutes later `/healthz` and `GET /graphics/:id` still get 200, so a monitor sees nothing
    wrong while views go uncounted.
16. **A retry after more than a day is counted twice.** Report 100 views of `full` with a key, stop the
    server for 25 hours, and send the same again. It's charged 1,000 both times. README.md says that
    keys are kept for a day, but not that page servers should stop retrying then.

Two small things: `too_many_views` doesn't say which count passed the hourly limit, so a page server
can't tell which to leave out. And a preview for December 9999 has an `until` in the year `+010000`,
which isn't RFC 3339.

## What the owner decided
Points 1, 2, 9 and 14, and the preview for December 9999, have been fixed. The other points stay as
they work today.
