// Compares plans with a slow one that goes through the month a day at a time, keeps what's owed on
// each view, and looks at no stored event.
import ./event { Event }
import ./graphic
import ./planner
import ./reservations
import ./samples { at, full_map }
import ./state { State }
import ./story { Story }
import ./traffic { Traffic }

const costs: [Int; 3] = [10, 2, 0]

// Plans are for the last six days of March, or for April as a preview sees it.
fn today() -> Moment { at("2027-03-26T00:00:00Z") }

type Topic = flood | polls | results
type Position = Int where 0 <= it <= 2
type Few = Int where 0 <= it <= 4
type Day = Int where -1 <= it <= 9
type Amount = Int where 0 <= it <= 40

data DrawnGraphic { topic: Topic, minimum: Position, readers: Few }

// A story may be listed twice. The amount is squared, to range from part of a view to plenty.
data DrawnEvent { first_day: Day, more_days: Few, topics: [Topic; 2], amount: Amount }

// What one graphic is planned to get.
data Line { version: Int, views: Int, units: Int, shortfall: Int }

type Books { state: State, start: Moment, events: List<Event>, held: List<Int>, available: Int }

fn Books.new(
  graphics: [DrawnGraphic],
  events: [DrawnEvent],
  spare: Int,
  start: Moment,
  end: Moment,
) -> Books {
  var state = State { monthly_quota: 1_000_000 }
  for age, topic in Topic.all {
    state.stories.put(topic.name, Story { published_at: today() - 24h * age, priority: 5 })
  }

  for number, drawn in graphics {
    var map = full_map(drawn.topic.name), recent = Traffic()
    expect map.set_minimum(drawn.minimum, today()) and recent.add(drawn.readers, today())
    state.graphics.put("{number}", map)
    state.traffic.put("{number}", recent)
  }

  // Events are reserved two days ago, so some have ended. Those that clash are refused.
  var to_plan_for = List<Event>()
  for number, drawn in events {
    starts = today() + 24h * drawn.first_day
    event = Event {
      starts,
      ends: starts + 24h * (1 + drawn.more_days),
      stories: drawn.topics.map(topic => topic.name),
      reserved: drawn.amount * drawn.amount,
    }

    reservations.reserve(edit state, "{number}", event, today() - 48h) catch _ { continue }
    if start < event.ends <= end { to_plan_for.push(event) }
  }

  held: List<Int> = to_plan_for.map(event => event.reserved)
  state.monthly_quota = held.sum() + spare
  Books { state, start, events: to_plan_for, held, available: spare }
}

fn Books.graphic(self, id: Str) -> graphic.Graphic {
  @state.graphics.get(id) else panic("a planned graphic exists")
}

// The views that are expected in the plan's first `days`.
fn Books.views_in(self, id: Str, days: Int) -> Int {
  story = @state.stories.get(@graphic(id).story) else panic("every topic has a story")
  recent = @state.traffic.get(id) else panic("every graphic has traffic")
  recent.forecast(story, today(), @start).views_until(@start + 24h * days)
}

fn Books.event_on(self, id: Str, day: Int) -> Int? {
  (story, noon) = (@graphic(id).story, @start + 24h * day + 12h)
  @events.find_where(it => it.starts < noon < it.ends and it.stories.any(name => name == story))
}

// Takes up to `price` from the event's reservation, and returns what's still owed.
fn Books.owed_after(edit self, event: Int?, price: Int) -> Int {
  place = event else return price
  paid = min(price, @held[place])
  @held[place] -= paid
  price - paid
}

fn Books.pay_minimum(edit self, id: Str, days: Int) -> Line {
  version = @graphic(id).minimum
  var owed = List<Int>()
  for day in 0..days {
    for _ in @views_in(id, day)..@views_in(id, day + 1) {
      owed.push(@owed_after(@event_on(id, day), costs[version]))
    }
  }

  var line = Line { version, views: owed.size, units: owed.size * costs[version], shortfall: 0 }
  for price in owed.sorted() {
    if price > @available {
      line.shortfall += 1
      line.units -= price - @available
    }

    @available = max(@available - price, 0)
  }

  line
}

fn Books.upgrade(edit self, id: Str, days: Int, edit line: Line) {
  event = @event_on(id, 0)
  var same_days = 1
  while same_days < days and @event_on(id, same_days) == event { same_days += 1 }
  views = @views_in(id, same_days)
  for version in 0..line.version {
    extra = max(views, 1) * costs[version] - views * costs[line.version]
    if extra <= @available + (event.map(place => @held[place]) else 0) {
      @available -= @owed_after(event, extra)
      line = Line { ..line, version, units: line.units + extra }
      return
    }
  }
}

test "a plan covers every day that's left in the month, whatever events there are" (
  graphics: [DrawnGraphic; 4],
  events: [DrawnEvent; 5],
  spare: Amount,
  is_for_april: Bool,
) {
  (start, days) = if is_for_april { (today() + 24h * 6, 30) } else { (today(), 6) }
  var books = Books(graphics, events, spare * spare, start, start + 24h * days)
  shares = planner.plan_from(books.state, today(), start)
  ids = shares.map(share => share.demand.graphic)
  expect ids.sorted() == ["0", "1", "2", "3"]

  // Whatever the rules are, the views that aren't called a shortfall can't cost more than there is.
  promised = shares.sum(share => {
    (books.views_in(share.demand.graphic, days) - share.shortfall()) * costs[share.demand.minimum]
  })

  expect promised <= books.state.monthly_quota

  var lines = ids.map(id => books.pay_minimum(id, days))
  for place, id in ids { books.upgrade(id, days, edit lines[place]) }
  for place, share in shares {
    expect lines[place] == Line {
      version: share.version,
      views: share.demand.views,
      units: share.units(),
      shortfall: share.shortfall(),
    }
  }
}
