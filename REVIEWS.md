# Reviews

## 2027-01-08, at b643040

**No bug found.** Eight things that could hurt a user are listed below, for the owner to decide.

### What I tried
- Strangers and every role on each write, odd JSON and times, repeated and reused idempotency keys,
  32 callers reporting at once, 16 reserving at once, and a retry after a kill.
- 150 random histories of 90 changes on the built server, with archiving. After each change I checked
  minimums, waits, spending, events, the plan and the outlook, and compared previews with saving.
- On a simulated clock: a month's end between two events, an archived story that stops breaking while
  the server is down, and the timer after the clock is set back.
- A second server on the same data, a link to it, and a journal that's cut short, damaged or replaced.
- 10,000 breaking graphics with 16 versions, and 1,000 events. A report took 0.5 s and an outlook 43 s.
  Forty reports at once were all counted, and reports were accepted during eight outlooks at once.

### For the owner to decide
The worst is first. Figures are for about 05:00 on 8 January, with `full` at 10, `lite` at 2 and
`still` at 0, unless a case gives others.

1. **Archiving can leave a graphic at `full`, though no editor raised its minimum.** With a quota of
   1,000,000, register a 60-day-old story's map with only `full`, and then add `lite` and `still`.
   Report 1,000 views of `still`, and archive the story. The map stays `full`, is planned the whole
   quota, and is 310,534 views short. NOTES.md says that an added version isn't used until an editor
   lowers the minimum, but the ticket says "cheapest versions". Should a minimum that nobody set hold?
2. **A small reservation can cost an important story its version.** With a quota of 4,200,000, `polls`
   (priority 10, 60 days old, 1,000 views of `still`) stays `full` all month beside `census` (priority
   1, 300 days old, 500 views). Reserve 5,000 for `polls`, for an hour on the 18th. The outlook now has
   `census` at `full` from the 14th to the 18th, and `polls` at `lite` from then until the 24th. The
   preview does warn of it. Should only breaking news keep quota back for after its event?
3. **A mistaken report can't be taken back.** With a quota of 5,000,000, report 1,000,000 views of
   `full` in place of 1,000. Breaking news drops to `still`, and not one unit can be reserved. The only
   way out is to overstate the quota, which then also applies to later months.
4. **An overrun can use up an event's share at the supplier.** Reserve all of a quota of 1,000 for one
   story, from now. Report 100 views of another story's `full`. The whole allowance is spent, but the
   event's map is `full`, with 100 `affordable_views`. README.md leaves this to page servers.
5. **A late report looks like a surge.** With a quota of 6,000,000, a 60-day-old map with 1,000 views
   of `full` is `full`. Report 8,000 more, as a page server would after eight hours cut off. The
   forecast goes from 410,534 to 3,694,804, and the map drops to `still` and has to wait.
6. **On a story's first day, a quiet hour all but ends its forecast.** A new story with 25,000 views at
   09:00 on 1 March is forecast 580,201 at 10:00. If no more reports get through, that's 24,144 by
   11:00, since its two hours count as a whole day's views. Shortfalls and previews then look too good.
   README.md only warns that a forecast runs low in the first hour.
7. **A story that breaks just after it's archived stays at `still` until its wait ends,** which can be
   31 days. No editor can end the wait. The other way round, saving an archived story with only a new
   `priority` puts its map back to `full`, if it isn't waiting. Both follow from the ticket.
8. **A journal that's cut short loses acknowledged reports, with only a line in the log.** I cut the
   data's larger file halfway through its 200 reports, as a broken copy might. The server started, with
   800 `spent_units` of 2,000. That's the store library's way of starting. It refused an empty or
   damaged file. README.md says nothing about backups.
