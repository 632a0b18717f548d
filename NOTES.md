# Notes

## Open questions
None.

## Rules that must always hold
1. Quota that I reserved for an event is never spent on other stories, or promised twice.
2. My graphic never drops below the minimum version that I set.
3. If the minimums can't be paid for to the month's end, I'm told by how many whole views, whatever events there are.
4. A graphic that was stepped down doesn't step up until its waiting period ends.
5. The chosen versions fit the remaining quota, and nothing is stepped down without need. Keeping quota back for a graphic that comes before it counts as a need, and so does archiving.
6. Breaking news is never stepped down to give an ordinary story a better version, unless that quota was reserved for it.
7. A report of views that was acknowledged is counted, and a retry isn't counted twice.
8. A plan uses a reservation only for its own stories' views while its event is on.
9. No ordinary story's better version gets available quota that breaking news needs to stay at its version until it stops breaking, however much I reserved.
10. Views of a graphic that's deleted but remembered are counted once, and never come out of another story's reservation, whatever anyone tries to register under its id.
11. An outlook begins with the versions in today's plan, and keeps the rules on minimums, waits and reservations at every stop. If today's plan has no shortfall, it adds no unpaid views.
12. Asking for an outlook or a preview changes nothing.
13. No amount of spare or reserved quota steps up a graphic of an archived story that isn't breaking.
14. No graphic's better version gets available quota that a graphic before it kept back.
15. Nothing that a developer does changes a minimum that I set.

## Other rules
- A month is a calendar month in UTC, and nothing carries over.
- No quota is held back unless it's reserved. An event can start with no stories, and be given them when news breaks.
- The quota is 0 until an editor sets it. It can't be cut below what any month with a reservation has spent and holds.
- Views count in the month, and the event, in which their report arrives. They cost what the named version costs then, even if the graphic has left that version.
- A report with one bad count is refused whole. An idempotency key is remembered for a day.
- `overrun_units` shrinks if the quota is raised or a reservation is given back. `unpaid_views` counts the views that had no quota when they were reported, and doesn't.
- A story's `published_at` defaults to when it's first saved, and is kept if an edit leaves it out. Its other fields go back to their defaults. A story that's dated in the future counts as new.
- A story that was stored before breaks were recorded counts as not having broken, even if it's breaking.
- A story's first minutes count as a whole hour's views, so that a burst at launch doesn't step breaking news down.
- An archived story's graphics follow their minimums. Raising one steps the graphic up, unless it's waiting, and lowering one steps it down and starts a wait. So does adding a cheaper version, if no editor has set the minimum.
- Archiving starts no wait for a graphic that's already at its minimum. A wait that it does start runs its course, even if the switch is turned off or the story starts breaking.
- Graphics that rank equally go in order of id.
- A version above the minimum needs quota for at least one view, even if none are forecast.
- A new graphic gets the best version that fits, or its cheapest if its story is archived and isn't breaking. It has no waiting period.
- A graphic's story is fixed. Its costs can change and cheaper versions can be added, but none can be removed, renamed or reordered.
- Setting only `wait_minutes` doesn't set a graphic's minimum. One that an editor did set stays, even if it was the cheapest then, so a version that's added later isn't used until an editor lowers the minimum to it. Those of graphics that were stored before this was recorded count as set.
- A deleted graphic is remembered for seven days, at the costs that it had, and its views are charged as any others of its story are. Once that story is deleted too, no reservation pays for them, even if its id is used again.
- A remembered graphic is in no list, forecast, plan or preview, doesn't count toward the limit on graphics, and doesn't stop its story being deleted. It has no traffic, so the limit on an hour's views doesn't apply to it.
- While a deleted graphic is remembered, registering its id for another story gets 409 `story_fixed`. If its story has been deleted too, every story counts as another.
- Registering it for its own story makes a new graphic with no traffic, and the old one is forgotten. At most 10,000 are remembered, and past that the one that was deleted first is forgotten.
- A new minimum that would cut a waiting period short is refused until the wait ends.
- Each step down starts a waiting period. A change to `wait_minutes` affects only later ones.
- An event lies within one month, and a story is in one event at a time. One that crosses midnight at the month's end takes two reservations.
- An event that starts in December 9999, in UTC, gets 400 for its `starts`, whether it's previewed or saved. One that's already stored can still be listed and deleted.
- A reservation is held from when it's made, and pays from `starts` until `ends`. What's left then goes back to everyone.
- An event can't be cut below what it has spent, or moved to another month once it has spent anything.
- A plan doesn't count on what's left of a reservation coming back.
- A graphic keeps nothing back for views that an event to come can pay for at the best version that's allowed. What it does keep back only affects which versions are chosen: it's still in `available_units`, and isn't in `planned_units`.
- If a reservation can't pay for all of its stories' minimums, the graphics that rank highest get it first.
- Quota that's too little for one view at a graphic's minimum doesn't pass to a cheaper graphic, since that view is served anyway.
- A view that a reservation only partly pays for is a shortfall, unless what's available pays the rest. Two events' reservations never add up to one view.
- `planned_units` counts a better version until the story's next event starts or ends, or it stops breaking if that's sooner, and the minimum from then on.
- A story that has stopped breaking is an ordinary one, so it may then step down further than if it had never been breaking.
- Every event and every breaking story gives an outlook its stops, even an event with no stories or a story with no graphics.
- An outlook's `spent_units` includes what's left of an event that ends just at `until`. The limits on reports don't apply to an outlook, so that total can pass 10^15.
- For an event in this month, a preview's `step_downs` are what would be stepped down on saving it. Its `later_step_downs` are those after that which leave a graphic lower than it would be at that stop without the reservation.
- A preview of an event in a later month compares the plans for the start of that month, from today's traffic. If it moves the event out of this month, it first lists what that would step down at once, each with its own `as_of`.
- A later month's outlooks begin from the versions and waits that graphics have today. The time in between isn't played forward.
- `GET /plan` is worked out as it's asked for, so it can be up to a minute ahead of what's being served.
- The limits are 10,000 graphics, 16 versions of each, 1,000 events (counting past ones until they're deleted), 200 stories in an event, a cost of 10^6, 10^9 views of a graphic in an hour, 10^15 units in a month, and a wait of 31 days. Times are in the years 0 to 9999 in UTC.
- The server doesn't start if one token is listed under two roles.
