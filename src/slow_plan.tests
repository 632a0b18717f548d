// The plans, outlooks and previews of the model in books.tests. They keep what's owed on each view.
import ./books { Books, month_end }

// What one graphic is planned to get.
pub data Line { id: Text, version: Int, views: Int, units: Int, shortfall: Int }

pub fn replan(edit books: Books, now: Moment) { serve(edit books, plan(books, now, now), now) }

fn serve(edit books: Books, lines: [Line], now: Moment) {
  for line in lines {
    edit entry = books.graphics[line.id]
    if line.version > entry.current {
      entry.wait_ends = max(entry.wait_ends else now, now + 1m * entry.wait_minutes)
    }

    entry.current = line.version
  }
}

fn is_ahead(books: Books, id: Str, other: Str, now: Moment) -> Bool {
  (ours, theirs) =
    (books.stories[books.graphics[id].story], books.stories[books.graphics[other].story])
  is_breaking = now < (ours.breaking_until else now)
  if is_breaking != (now < (theirs.breaking_until else now)) { return is_breaking }

  // Each priority is over one plus its age in days. Multiplying out keeps a tie exact.
  our_weight = ours.priority * (24h + max(now - theirs.published_at, 0s)).micros()
  their_weight = theirs.priority * (24h + max(now - ours.published_at, 0s)).micros()
  if our_weight == their_weight { id < other } else { our_weight > their_weight }
}

// The plan that would be made at `start`, going by the traffic that's known `now`.
pub fn plan(books: Books, now: Moment, start: Moment) -> List<Line> {
  plan_at(books, now, start, start)
}

// The same, but with each forecast's running total rounded from `first`.
fn plan_at(books: Books, now: Moment, first: Moment, start: Moment) -> List<Line> {
  var ids = books.graphics.keys()
  ids.sort_with((id, other) => is_ahead(books, id, other, start))

  end = month_end(start)
  var cuts: List<Moment> = [start, end]
  for _, event in books.events {
    cuts.extend([event.starts, event.ends].filter(it => start < it < end))
  }

  for _, story in books.stories {
    if story.breaking_until is some(ends) and start < ends < end { cuts.push(ends) }
  }

  cuts.sort()

  var draft = Draft {
    books,
    now,
    first,
    cuts,
    held: books.held(end, start),
    available: books.available(end, start),
  }

  var lines = ids.map(id => draft.pay_minimum(id))
  breaking =
    ids.count(id => start < (books.stories[books.graphics[id].story].breaking_until else start))
  var rest_to_keep_back = 0
  for edit line in lines[..breaking] { rest_to_keep_back += draft.upgrade(edit line) }
  draft.available = max(draft.available - rest_to_keep_back, 0)
  for edit line in lines[breaking..] { _ = draft.upgrade(edit line) }
  lines
}

fn running_total(books: Books, id: Str, now: Moment, first: Moment, until: Moment) -> Int {
  entry = books.graphics[id]
  entry.traffic.forecast(books.stories[entry.story], now, first).views_until(until)
}

// Every stop of an outlook that begins at `start`, however many there are.
pub fn stops_from(books: Books, start: Moment) -> List<Moment> {
  end = month_end(start)
  var moments = List.filled_by(31, days => end - 24h * days)
  for _, event in books.events { moments.extend([event.starts, event.ends]) }
  moments.extend(books.stories.filter_map((_, story) => story.breaking_until))
  Set.of([start] + moments.filter(it => start < it < end)).keys().sorted()
}

// One graphic's step down or up, between two positions in its costs.
pub data Change { id: Text, from: Int, to: Int }

pub data Visit { at: Moment, available: Int, changes: List<Change>, versions: Map<Text, Int> }

// Lives through each of `stops` in turn, and on to the month's end.
pub fn play(edit books: Books, now: Moment, stops: [Moment]) -> List<Visit> {
  end = month_end(stops[0])
  var visits = List<Visit>()
  for place, stop in stops {
    (lines, next) = (plan_at(books, now, stops[0], stop), stops.get(place + 1) else end)
    changes =
      lines.map(it => Change { id: it.id, from: books.graphics[it.id].current, to: it.version })
    visits.push(Visit {
      at: stop,
      available: books.available(end, stop),
      changes: changes.filter(it => it.from != it.to),
      versions: Map.of(lines, line => (line.id, line.version)),
    })

    serve(edit books, lines, stop)
    for line in lines {
      views = running_total(books, line.id, now, stops[0], next)
        - running_total(books, line.id, now, stops[0], stop)
      books.charge(
        books.graphics[line.id].story,
        books.graphics[line.id].costs[line.version],
        views,
        stop,
      )
    }

    for _, event in books.events {
      if event.ends == next {
        books.spent.get_or_insert(end, 0) += event.reserved - event.spent
      }
    }
  }

  visits
}

// What a preview should list, if its reservation would turn these books into `after`.
pub fn later_step_downs(
  books: Books,
  after: Books,
  now: Moment,
  start: Moment,
) -> List<(Moment, Change)> {
  stops = Set.of(stops_from(books, start) + stops_from(after, start)).keys().sorted()
  var without = copy books, reserved = copy after, found = List<(Moment, Change)>()
  others = play(edit without, now, stops)
  for place, visit in play(edit reserved, now, stops) {
    for change in visit.changes {
      if place > 0 and change.to > max(change.from, others[place].versions[change.id]) {
        found.push((visit.at, change))
      }
    }
  }

  found
}

// `cuts` divides the rest of the month wherever any event starts or ends, or news stops breaking.
type Draft {
  books: Books,
  now: Moment,
  first: Moment,
  cuts: List<Moment>,
  held: Map<Text, Int>,
  available: Int,
}

fn Draft.views_until(self, id: Str, cut: Int) -> Int {
  running_total(@books, id, @now, @first, @cuts[cut])
    - running_total(@books, id, @now, @first, @cuts[0])
}

fn Draft.event_from(self, id: Str, cut: Int) -> Text? {
  @books.event_at(@books.graphics[id].story, @cuts[cut])
}

fn Draft.is_breaking(self, id: Str, cut: Int) -> Bool {
  @cuts[cut] < (@books.stories[@books.graphics[id].story].breaking_until else @cuts[0])
}

// Takes up to `price` from the event's reservation, and returns what's still owed.
fn Draft.owed_after(edit self, event: Text?, price: Int) -> Int {
  id = event else return price
  paid = min(price, @held[id])
  @held[id] -= paid
  price - paid
}

fn Draft.pay_minimum(edit self, id: Str) -> Line {
  version = @books.graphics[id].minimum
  cost = @books.graphics[id].costs[version]
  var owed = List<Int>()
  for cut in 0..@cuts.size - 1 {
    event = @event_from(id, cut)
    for _ in @views_until(id, cut)..@views_until(id, cut + 1) {
      owed.push(@owed_after(event, cost))
    }
  }

  var line = Line { id, version, views: owed.size, units: owed.size * cost, shortfall: 0 }
  for price in owed.sorted() {
    if price > @available {
      line.shortfall += 1
      line.units -= price - @available
    }

    @available = max(@available - price, 0)
  }

  line
}

// Counts the views from `first_cut` until the month ends, or the story stops breaking, that no
// reservation can lift to the best version that the graphic is allowed.
fn Draft.keep_back_views(edit self, id: Str, first_cut: Int) -> Int {
  entry = @books.graphics[id]
  best = if entry.is_waiting(@cuts[0]) { entry.current } else { 0 }
  var count = 0
  for cut in first_cut..@cuts.size - 1 {
    if @is_breaking(id, 0) and not @is_breaking(id, cut) { break }
    event = @event_from(id, cut)
    for _ in @views_until(id, cut)..@views_until(id, cut + 1) {
      if @owed_after(event, entry.costs[best] - entry.costs[entry.minimum]) > 0 { count += 1 }
    }
  }

  count
}

// Returns what it needs to stay at its new version, but hasn't kept back.
fn Draft.upgrade(edit self, edit line: Line) -> Int {
  (entry, event) = (@books.graphics[line.id], @event_from(line.id, 0))
  if @books.stories[entry.story].archived and not @is_breaking(line.id, 0) { return 0 }

  var cut = 1
  while cut < @cuts.size - 1
      and @event_from(line.id, cut) == event
      and @is_breaking(line.id, cut) == @is_breaking(line.id, 0) {
    cut += 1
  }

  (views, keep_back_views) = (@views_until(line.id, cut), @keep_back_views(line.id, cut))
  for version in 0..entry.minimum {
    if entry.is_waiting(@cuts[0]) and version < entry.current { continue }
    extra = max(views, 1) * entry.costs[version] - views * entry.costs[entry.minimum]
    if extra <= @available + (event.map(id => @held[id]) else 0) {
      @available -= @owed_after(event, extra)
      line = Line { ..line, version, units: line.units + extra }
      to_stay = entry.costs[version..=entry.minimum].map(
        cost => keep_back_views * (cost - entry.costs[entry.minimum])
      )
      kept =
        to_stay.filter(units => units <= @available).max() else panic("the minimum needs nothing")
      @available -= kept
      return to_stay[0] - kept
    }
  }

  0
}
