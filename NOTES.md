# Notes

## Open questions
- **What should happen to a view that no quota can pay for?** A graphic may not drop below its minimum, and a reservation may not pay for it, but page servers report views only after serving them. Today such views are recorded as an overrun, and the reservation stays whole. The supplier knows nothing of reservations, so if it cuts service off at the allowance, and doesn't bill for the excess, an overrun does come out of the event's share. To prevent that, page servers have to leave a graphic out while its `affordable_views` is 0.
- **May an editor's new minimum cut a waiting period short?** The two rules disagree here. Today the edit is refused until the wait ends, so both always hold.
- **When does the supplier's month begin?** Today it's the calendar month in UTC, and nothing carries over.
- **Should quota be held back for stories that aren't written yet?** Today it isn't, unless an editor reserves some. An event can start with no stories, and be given them when news breaks.

## Rules that must always hold
1. Quota that I reserved for an event is never spent on other stories, or promised twice.
2. My graphic never drops below the minimum version that I set.
3. If the minimums cost more than the quota has left, I'm told by how many whole views.
4. A graphic that was stepped down doesn't step up until its waiting period ends.
5. The chosen versions fit the remaining quota, and nothing is stepped down without need.
6. Breaking news is never stepped down to pay for a better version of an ordinary story.
7. A report of views that was acknowledged is counted, and a retry isn't counted twice.
