// A slow, plain model of the newsroom, written from README.md and NOTES.md. Its plans keep what's
// owed on each view. All that it shares with the service is the forecast and some plain records.
import ./event { Event }
import ./samples { at }
import ./story { Story }
import ./traffic { Traffic }
import ./values { Views }

// `current` and `minimum` are positions in `costs`.
pub data Entry {
  story: Text,
  costs: List<Int>,
  current: Int,
  minimum: Int,
  editors_minimum: Int? = none,
  wait_minutes: Int = 60,
  wait_ends: Moment? = none,
  traffic: Traffic = Traffic(),
}

// What a graphic's views cost, and the story that they're charged to.
pub data Tariff { story: Text?, costs: List<Int>, until: Moment? = none }

pub data Books {
  quota: Int = 0,
  stories: Map<Text, Story> = Map(),
  graphics: Map<Text, Entry> = Map(),
  deleted: Map<Text, Tariff> = Map(),
  events: Map<Text, Event> = Map(),
  spent: Map<Moment, Int> = Map(),         // by month
  unpaid_views: Map<Moment, Int> = Map(),  // by month
}

// What one graphic is planned to get.
pub data Line { id: Text, version: Int, views: Int, units: Int, shortfall: Int }

// The model knows a month by its end.
pub fn month_end(moment: Moment) -> Moment {
  ends = ["04", "05", "06"].map(month => at("2027-{month}-01T00:00:00Z"))
  ends.first_where(end => moment < end) else panic("tests stay within March to May")
}

pub fn Entry.is_waiting(self, now: Moment) -> Bool { now < (@wait_ends else now) }

// What each of the month's events still holds.
pub fn Books.held(self, end: Moment, now: Moment) -> Map<Text, Int> {
  var held = Map<Text, Int>()
  for id, event in @events {
    if now < event.ends and month_end(event.starts) == end {
      held[id] = event.reserved - event.spent
    }
  }

  held
}

pub fn Books.promised(self, end: Moment, now: Moment) -> Int {
  (@spent.get(end) else 0) + @held(end, now).values().sum()
}

pub fn Books.available(self, end: Moment, now: Moment) -> Int {
  max(@quota - @promised(end, now), 0)
}

pub fn Books.event_at(self, story: Str, moment: Moment) -> Text? {
  for id, event in @events {
    if event.starts <= moment < event.ends and event.stories.any(it => it == story) { return id }
  }

  none
}

// Returns the code that the service should refuse this with, or "".
pub fn Books.set_quota(edit self, quota: Int, now: Moment) -> Text {
  for _, event in @events {
    is_holding = now < event.ends and event.spent < event.reserved
    if is_holding and quota < min(@quota, @promised(month_end(event.starts), now)) {
      return "quota_reserved"
    }
  }

  @quota = quota
  ""
}

// Returns the code that the service should refuse this with, or "".
pub fn Books.reserve(edit self, id: Str, wanted: Event, now: Moment) -> Text {
  end = month_end(wanted.starts)
  if wanted.ends <= now { return "event_over" }
  if wanted.ends > end { return "spans_months" }
  for other, event in @events {
    is_at_once = max(event.starts, wanted.starts) < min(event.ends, wanted.ends)
    if other != id and is_at_once and event.stories.any(it => wanted.stories.has(it)) {
      return "events_overlap"
    }
  }

  spent = @events.get(id)?.spent else 0
  if spent > 0 and (spent > wanted.reserved or month_end(@events[id].starts) != end) {
    return "already_spent"
  }

  var after = copy self
  after.events[id] = Event { ..wanted, spent }
  if after.promised(end, now) > max(@quota, @promised(end, now)) { return "not_enough_quota" }
  self = after
  ""
}

pub fn Books.tariff(self, id: Str, now: Moment) -> Tariff? {
  if @graphics.get(id) is some(entry) { return Tariff { story: entry.story, costs: entry.costs } }
  tariff = try @deleted.get(id)
  if now < (tariff.until else now) { tariff } else { none }
}

pub fn Books.record(edit self, id: Str, version: Int, views: Views, now: Moment) {
  tariff = @tariff(id, now) else panic("the report was accepted")
  if @graphics.has(id) { expect @graphics[id].traffic.add(views, now) }
  @charge(tariff.story, tariff.costs[version], views, now)
}

// Pays for the views one at a time.
fn Books.charge(edit self, story: Text?, cost: Int, views: Int, now: Moment) {
  end = month_end(now)
  for _ in 0..views {
    var owed = cost
    available = @available(end, now)
    if story is some(id) and @event_at(id, now) is some(payer) {
      event = copy @events[payer]
      @events[payer] = Event { ..event, spent: min(event.spent + cost, event.reserved) }
      owed -= @events[payer].spent - event.spent
    }

    if owed > available { @unpaid_views.increment(end) }
    @spent.get_or_insert(end, 0) += cost
  }
}

pub fn Books.replan(edit self, now: Moment) { @serve(@plan(now, now), now) }

fn Books.serve(edit self, lines: [Line], now: Moment) {
  for line in lines {
    edit entry = @graphics[line.id]
    if line.version > entry.current {
      entry.wait_ends = max(entry.wait_ends else now, now + 1m * entry.wait_minutes)
    }

    entry.current = line.version
  }
}

fn Books.is_ahead(self, id: Str, other: Str, now: Moment) -> Bool {
  (ours, theirs) = (@stories[@graphics[id].story], @stories[@graphics[other].story])
  is_breaking = now < (ours.breaking_until else now)
  if is_breaking != (now < (theirs.breaking_until else now)) { return is_breaking }

  // Each priority is over one plus its age in days. Multiplying out keeps a tie exact.
  our_weight = ours.priority * (24h + max(now - theirs.published_at, 0s)).micros()
  their_weight = theirs.priority * (24h + max(now - ours.published_at, 0s)).micros()
  if our_weight == their_weight { id < other } else { our_weight > their_weight }
}

// The plan that would be made at `start`, going by the traffic that's known `now`.
pub fn Books.plan(self, now: Moment, start: Moment) -> List<Line> { @plan_at(now, start, start) }

// The same, but with each forecast's running total rounded from `first`.
fn Books.plan_at(self, now: Moment, first: Moment, start: Moment) -> List<Line> {
  var ids = @graphics.keys()
  ids.sort_with((id, other) => @is_ahead(id, other, start))

  end = month_end(start)
  var cuts: List<Moment> = [start, end]
  for _, event in @events {
    cuts.extend([event.starts, event.ends].filter(it => start < it < end))
  }

  for _, story in @stories {
    if story.breaking_until is some(ends) and start < ends < end { cuts.push(ends) }
  }

  cuts.sort()

  var draft = Draft {
    books: self,
    now,
    first,
    cuts,
    held: @held(end, start),
    available: @available(end, start),
  }

  var lines = ids.map(id => draft.pay_minimum(id))
  breaking = ids.count(id => start < (@stories[@graphics[id].story].breaking_until else start))
  var still_needed = 0
  for edit line in lines[..breaking] { still_needed += draft.upgrade(edit line) }
  draft.available = max(draft.available - still_needed, 0)
  for edit line in lines[breaking..] { _ = draft.upgrade(edit line) }
  lines
}

fn Books.running_total(self, id: Str, now: Moment, first: Moment, until: Moment) -> Int {
  entry = @graphics[id]
  entry.traffic.forecast(@stories[entry.story], now, first).views_until(until)
}

// Every stop of an outlook that begins at `start`, however many there are.
pub fn Books.stops(self, start: Moment) -> List<Moment> {
  end = month_end(start)
  var moments = List.filled_by(31, days => end - 24h * days)
  for _, event in @events { moments.extend([event.starts, event.ends]) }
  moments.extend(@stories.filter_map((_, story) => story.breaking_until))
  Set.of([start] + moments.filter(it => start < it < end)).keys().sorted()
}

// One graphic's step down or up, between two positions in its costs.
pub data Change { id: Text, from: Int, to: Int }

pub data Visit { at: Moment, available: Int, changes: List<Change>, versions: Map<Text, Int> }

// Lives through each of `stops` in turn, and on to the month's end.
pub fn Books.play(edit self, now: Moment, stops: [Moment]) -> List<Visit> {
  end = month_end(stops[0])
  var visits = List<Visit>()
  for place, stop in stops {
    (lines, next) = (@plan_at(now, stops[0], stop), stops.get(place + 1) else end)
    changes = lines.map(it => Change { id: it.id, from: @graphics[it.id].current, to: it.version })
    visits.push(Visit {
      at: stop,
      available: @available(end, stop),
      changes: changes.filter(it => it.from != it.to),
      versions: Map.of(lines, line => (line.id, line.version)),
    })

    @serve(lines, stop)
    for line in lines {
      views =
        @running_total(line.id, now, stops[0], next) - @running_total(line.id, now, stops[0], stop)
      @charge(@graphics[line.id].story, @graphics[line.id].costs[line.version], views, stop)
    }

    for _, event in @events {
      if event.ends == next { @spent.get_or_insert(end, 0) += event.reserved - event.spent }
    }
  }

  visits
}

// What a preview should list, if its reservation would turn these books into `after`.
pub fn Books.later_step_downs(
  self,
  after: Books,
  now: Moment,
  start: Moment,
) -> List<(Moment, Change)> {
  stops = Set.of(@stops(start) + after.stops(start)).keys().sorted()
  var without = copy self, reserved = copy after, found = List<(Moment, Change)>()
  others = without.play(now, stops)
  for place, visit in reserved.play(now, stops) {
    for change in visit.changes {
      if place > 0 and change.to > max(change.from, others[place].versions[change.id]) {
        found.push((visit.at, change))
      }
    }
  }

  found
}

// `cuts` divides the rest of the month wherever any event starts or ends, or news stops breaking.
type Draft {
  books: Books,
  now: Moment,
  first: Moment,
  cuts: List<Moment>,
  held: Map<Text, Int>,
  available: Int,
}

fn Draft.views_until(self, id: Str, cut: Int) -> Int {
  @books.running_total(id, @now, @first, @cuts[cut])
    - @books.running_total(id, @now, @first, @cuts[0])
}

fn Draft.event_from(self, id: Str, cut: Int) -> Text? {
  @books.event_at(@books.graphics[id].story, @cuts[cut])
}

fn Draft.is_breaking(self, id: Str, cut: Int) -> Bool {
  @cuts[cut] < (@books.stories[@books.graphics[id].story].breaking_until else @cuts[0])
}

// Takes up to `price` from the event's reservation, and returns what's still owed.
fn Draft.owed_after(edit self, event: Text?, price: Int) -> Int {
  id = event else return price
  paid = min(price, @held[id])
  @held[id] -= paid
  price - paid
}

fn Draft.pay_minimum(edit self, id: Str) -> Line {
  version = @books.graphics[id].minimum
  cost = @books.graphics[id].costs[version]
  var owed = List<Int>()
  for cut in 0..@cuts.size - 1 {
    event = @event_from(id, cut)
    for _ in @views_until(id, cut)..@views_until(id, cut + 1) {
      owed.push(@owed_after(event, cost))
    }
  }

  var line = Line { id, version, views: owed.size, units: owed.size * cost, shortfall: 0 }
  for price in owed.sorted() {
    if price > @available {
      line.shortfall += 1
      line.units -= price - @available
    }

    @available = max(@available - price, 0)
  }

  line
}

// Counts the views from `first_cut` until the month ends, or the story stops breaking, that no
// reservation can lift to the best version that the graphic is allowed.
fn Draft.protected_views(edit self, id: Str, first_cut: Int) -> Int {
  entry = @books.graphics[id]
  best = if entry.is_waiting(@cuts[0]) { entry.current } else { 0 }
  var count = 0
  for cut in first_cut..@cuts.size - 1 {
    if @is_breaking(id, 0) and not @is_breaking(id, cut) { break }
    event = @event_from(id, cut)
    for _ in @views_until(id, cut)..@views_until(id, cut + 1) {
      if @owed_after(event, entry.costs[best] - entry.costs[entry.minimum]) > 0 { count += 1 }
    }
  }

  count
}

// Returns what it needs to stay at its new version, but hasn't kept back.
fn Draft.upgrade(edit self, edit line: Line) -> Int {
  (entry, event) = (@books.graphics[line.id], @event_from(line.id, 0))
  if @books.stories[entry.story].archived and not @is_breaking(line.id, 0) { return 0 }

  var cut = 1
  while cut < @cuts.size - 1
      and @event_from(line.id, cut) == event
      and @is_breaking(line.id, cut) == @is_breaking(line.id, 0) {
    cut += 1
  }

  (views, protected) = (@views_until(line.id, cut), @protected_views(line.id, cut))
  for version in 0..entry.minimum {
    if entry.is_waiting(@cuts[0]) and version < entry.current { continue }
    extra = max(views, 1) * entry.costs[version] - views * entry.costs[entry.minimum]
    if extra <= @available + (event.map(id => @held[id]) else 0) {
      @available -= @owed_after(event, extra)
      line = Line { ..line, version, units: line.units + extra }
      to_stay = entry.costs[version..=entry.minimum].map(
        cost => protected * (cost - entry.costs[entry.minimum])
      )
      kept =
        to_stay.filter(units => units <= @available).max() else panic("the minimum needs nothing")
      @available -= kept
      return to_stay[0] - kept
    }
  }

  0
}
