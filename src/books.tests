// A slow, plain model of the newsroom's data and accounts, written from README.md and NOTES.md.
// slow_plan.tests makes its plans. All that the two share with the service is the forecast and some
// plain records.
import ./event { Event }
import ./samples { at }
import ./story { Story }
import ./traffic { Traffic }
import ./values { Views }

// `current` and `minimum` are positions in `costs`.
pub data Entry {
  story: Text,
  costs: List<Int>,
  current: Int,
  minimum: Int,
  editors_minimum: Int? = none,
  wait_minutes: Int = 60,
  wait_ends: Moment? = none,
  traffic: Traffic = Traffic(),
}

// What a graphic's views cost, and the story that they're charged to.
pub data Tariff { story: Text?, costs: List<Int>, until: Moment? = none }

pub data Books {
  quota: Int = 0,
  stories: Map<Text, Story> = Map(),
  graphics: Map<Text, Entry> = Map(),
  deleted: Map<Text, Tariff> = Map(),
  events: Map<Text, Event> = Map(),
  spent: Map<Moment, Int> = Map(),         // by month
  unpaid_views: Map<Moment, Int> = Map(),  // by month
}

// The model knows a month by its end.
pub fn month_end(moment: Moment) -> Moment {
  ends = ["04", "05", "06"].map(month => at("2027-{month}-01T00:00:00Z"))
  ends.first_where(end => moment < end) else panic("tests stay within March to May")
}

pub fn Entry.is_waiting(self, now: Moment) -> Bool { now < (@wait_ends else now) }

// What each of the month's events still holds.
pub fn Books.held(self, end: Moment, now: Moment) -> Map<Text, Int> {
  var held = Map<Text, Int>()
  for id, event in @events {
    if now < event.ends and month_end(event.starts) == end {
      held[id] = event.reserved - event.spent
    }
  }

  held
}

pub fn Books.promised(self, end: Moment, now: Moment) -> Int {
  (@spent.get(end) else 0) + @held(end, now).values().sum()
}

pub fn Books.available(self, end: Moment, now: Moment) -> Int {
  max(@quota - @promised(end, now), 0)
}

pub fn Books.event_at(self, story: Str, moment: Moment) -> Text? {
  for id, event in @events {
    if event.starts <= moment < event.ends and event.stories.any(it => it == story) { return id }
  }

  none
}

// Returns the code that the service should refuse this with, or "".
pub fn Books.set_quota(edit self, quota: Int, now: Moment) -> Text {
  for _, event in @events {
    is_holding = now < event.ends and event.spent < event.reserved
    if is_holding and quota < min(@quota, @promised(month_end(event.starts), now)) {
      return "quota_reserved"
    }
  }

  @quota = quota
  ""
}

// Returns the code that the service should refuse this with, or "".
pub fn Books.reserve(edit self, id: Str, wanted: Event, now: Moment) -> Text {
  end = month_end(wanted.starts)
  if wanted.ends <= now { return "event_over" }
  if wanted.ends > end { return "spans_months" }
  for other, event in @events {
    is_at_once = max(event.starts, wanted.starts) < min(event.ends, wanted.ends)
    if other != id and is_at_once and event.stories.any(it => wanted.stories.has(it)) {
      return "events_overlap"
    }
  }

  spent = @events.get(id)?.spent else 0
  if spent > 0 and (spent > wanted.reserved or month_end(@events[id].starts) != end) {
    return "already_spent"
  }

  var after = copy self
  after.events[id] = Event { ..wanted, spent }
  if after.promised(end, now) > max(@quota, @promised(end, now)) { return "not_enough_quota" }
  self = after
  ""
}

pub fn Books.tariff(self, id: Str, now: Moment) -> Tariff? {
  if @graphics.get(id) is some(entry) { return Tariff { story: entry.story, costs: entry.costs } }
  tariff = try @deleted.get(id)
  if now < (tariff.until else now) { tariff } else { none }
}

pub fn Books.record(edit self, id: Str, version: Int, views: Views, now: Moment) {
  tariff = @tariff(id, now) else panic("the report was accepted")
  if @graphics.has(id) { expect @graphics[id].traffic.add(views, now) }
  @charge(tariff.story, tariff.costs[version], views, now)
}

// Pays for the views one at a time.
pub fn Books.charge(edit self, story: Text?, cost: Int, views: Int, now: Moment) {
  end = month_end(now)
  for _ in 0..views {
    var owed = cost
    available = @available(end, now)
    if story is some(id) and @event_at(id, now) is some(payer) {
      event = copy @events[payer]
      @events[payer] = Event { ..event, spent: min(event.spent + cost, event.reserved) }
      owed -= @events[payer].spent - event.spent
    }

    if owed > available { @unpaid_views.increment(end) }
    @spent.get_or_insert(end, 0) += cost
  }
}
