# Notes

## Open questions
None.

## Rules that must always hold
1. Quota that I reserved for an event is never promised twice, and is planned and spent only for its own stories' views while it's on. A remembered graphic's views never come out of another story's reservation, whatever anyone tries to register under its id.
2. My graphic never drops below the minimum version that I set, and nothing that a developer does changes that minimum.
3. If the minimums can't be paid for to the month's end, I'm told by how many whole views, whatever events there are.
4. A graphic that was stepped down doesn't step up until its wait ends.
5. The chosen versions fit the remaining quota, and nothing is stepped down without need. Keeping quota back for a graphic that comes before it counts as a need, and so does archiving.
6. Breaking news is never stepped down to give an ordinary story a better version, unless that quota was reserved for it.
7. No graphic's better version gets available quota that a graphic before it kept back. Nor does an ordinary story's get any that breaking news needs to stay at its version until it stops breaking, however much I reserved.
8. No amount of spare or reserved quota steps up a graphic of an archived story that isn't breaking.
9. A report of views that was acknowledged is counted, whether its graphics are registered or only remembered. A retry with the same key within a day isn't counted twice.
10. An outlook begins with the versions in today's plan, and keeps the rules on minimums, waits and reservations at every stop. If today's plan has no shortfall, it adds no unpaid views.
11. Asking for an outlook or a preview changes nothing.

## Other rules

### The quota and reports
- The quota is 0 until an editor sets it, and nothing carries over to the next month.
- Views count in the month, and the event, in which their report arrives. They cost what the named version costs then, even if the graphic has left that version.
- A report with one bad count is refused whole. A different report with a key that's in use gets 409 `key_reused`.
- `overrun_units` shrinks if the quota is raised or a reservation is given back. `unpaid_views` counts the views that had no quota when they were reported, and doesn't.

### Stories
- A story's `published_at` defaults to when it's first saved, and is kept if an edit leaves it out. Its other fields go back to their defaults.
- A story that was stored before breaks were recorded counts as not having broken, even if it's breaking.
- A story's first minutes count as a whole hour's views, so that a burst at launch doesn't step breaking news down.
- An archived story's graphics follow their minimums. Raising one steps the graphic up, and lowering one steps it down. So does adding a cheaper version, if no editor has set the minimum.
- Archiving starts no wait for a graphic that's already at its minimum. A wait that it does start runs its course, even if the switch is turned off or the story starts breaking.

### Graphics
- A new graphic gets the best version that fits, or its cheapest if its story is archived and isn't breaking. It has no wait.
- A graphic's costs can change and cheaper versions can be added, but none can be removed, renamed or reordered.
- Setting only `wait_minutes` doesn't set a graphic's minimum. One that an editor did set stays, even if it was the cheapest then, so a version that's added later isn't used until an editor lowers the minimum to it. Those of graphics that were stored before this was recorded count as set.
- A new minimum that would cut a wait short is refused until the wait ends. A change to `wait_minutes` affects only later waits.
- A remembered graphic is in no list, forecast, plan or preview, doesn't count toward the limits on graphics or on an hour's views, and doesn't stop its story being deleted. At most 10,000 are remembered, and past that the one that was deleted first is forgotten.
- Registering a remembered graphic's id for its own story makes a new graphic with no traffic, and for another gets 409 `story_fixed`. Once its story is deleted too, every story counts as another, even one with the same id, and no reservation pays for its views.

### Events
- An event can start with no stories, and be given them when news breaks.
- An event that crosses midnight at the month's end takes two reservations.
- An event that starts in December 9999, in UTC, gets 400 for its `starts`, whether it's previewed or saved. One that's already stored can still be listed and deleted.
- A reservation is held from when it's made. What's left when it ends goes back to everyone, but a plan doesn't count on that.
- An event can't be cut below what it has spent, or moved to another month once it has spent anything.

### Plans
- A version above the minimum needs quota for at least one view, even if none are forecast.
- What a graphic keeps back only affects which versions are chosen. It's still in `available_units`, and isn't in `held_units` or `planned_units`.
- If a reservation can't pay for all of its stories' minimums, the graphics that rank highest get it first.
- Quota that's too little for one view at a graphic's minimum doesn't pass to a cheaper graphic, since that view is served anyway.
- A view that a reservation only partly pays for is a shortfall, unless what's available pays the rest. Two events' reservations never add up to one view.
- `planned_units` counts a better version until the story's next event starts or ends, or it stops breaking if that's sooner, and the minimum from then on.
- `GET /plan` is worked out as it's asked for, so it can be up to a minute ahead of what's being served.

### Outlooks and previews
- Every event and every breaking story gives an outlook its stops, even an event with no stories or a story with no graphics.
- An outlook's `spent_units` includes what's left of an event that ends just at `until`. The limits on reports don't apply to an outlook, so that total can pass 10^15.
- For an event in this month, a preview's `step_downs` are what would be stepped down on saving it. For a later month, they compare the plans for the start of that month, from today's traffic. If that moves the event out of this month, they first list what it would step down at once, each with its own `as_of`.
- A later month's outlooks begin from the versions and waits that graphics have today. The time in between isn't played forward.

### Sizes
- A graphic has at most 16 versions, an event 200 stories, and a page of `GET /graphics` 1,000 graphics. Past events count toward the limit of 1,000 until they're deleted.
- The other limits are a cost of 10^6, 10^9 views of a graphic in an hour, 10^15 units in a month, and a wait of 31 days. Times are in the years 0 to 9999 in UTC.
