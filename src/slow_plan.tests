// Compares plans with the slow ones in books.tests, for drawn stories, graphics and events.
import ./books { Books, Entry, Line }
import ./event { Event }
import ./graphic { Graphic, Version }
import ./planner
import ./reservations
import ./samples { at }
import ./state { State }
import ./story { Priority, Story }

// Plans are for the last six days of March, or for April as a preview sees it.
fn today() -> Moment { at("2027-03-26T00:00:00Z") }

type Topic = flood | polls | results
type Position = Int where 0 <= it <= 2
type Few = Int where 0 <= it <= 4
type Gap = Int where 1 <= it <= 8
type Day = Int where -1 <= it <= 9
type Amount = Int where 0 <= it <= 40

// Its age is in thirds of a day, so that different priorities can rank equally.
data DrawnStory { age: Day, priority: Priority, breaks_until: Day? }

// The costs go up from `cheapest` by the `gaps`. A wait may have ended, or may last into April.
data DrawnGraphic {
  topic: Topic,
  cheapest: Position,
  gaps: [Gap; 2],
  minimum: Position,
  current: Position,
  waits_until: Day?,
  readers: Few,
}

// A story may be listed twice. The amount is squared, to range from part of a view to plenty.
data DrawnEvent { first_day: Day, more_days: Few, topics: [Topic; 2], amount: Amount }

// The same newsroom, as the service stores it and as the model does.
type Twins { state: State = State { monthly_quota: 1_000_000 }, books: Books = Books {} }

fn Twins.add_story(edit self, id: Str, drawn: DrawnStory) {
  story = Story {
    published_at: today() - 8h * drawn.age,
    priority: drawn.priority,
    breaking_until: drawn.breaks_until.map(day => today() + 24h * day),
  }

  @state.stories.put(id, story)
  @books.stories[id] = story
}

fn Twins.add_graphic(edit self, id: Str, drawn: DrawnGraphic) {
  lite = drawn.cheapest + drawn.gaps[0]
  var entry = Entry {
    story: drawn.topic.name,
    costs: [lite + drawn.gaps[1], lite, drawn.cheapest],
    current: min(drawn.current, drawn.minimum),
    minimum: drawn.minimum,
  }

  var map = Graphic(entry.story, entry.costs.map(cost => Version { name: "at-{cost}", cost }))
  map.move_to(0, today())
  expect map.set_minimum(drawn.minimum, today()) and entry.traffic.add(drawn.readers, today())
  wait_ends = today() + 24h * (drawn.waits_until else -1)
  map.wait_minutes = 14_400
  map.move_to(entry.current, wait_ends - 240h)
  if entry.current > 0 { entry.wait_ends = wait_ends }

  @state.graphics.put(id, map)
  @state.traffic.put(id, entry.traffic)
  @books.graphics[id] = entry
}

// Events are reserved two days ago, so some have ended. Those that clash are refused.
fn Twins.add_event(edit self, id: Str, drawn: DrawnEvent) {
  starts = today() + 24h * drawn.first_day
  event = Event {
    starts,
    ends: starts + 24h * (1 + drawn.more_days),
    stories: drawn.topics.map(topic => topic.name),
    reserved: drawn.amount * drawn.amount,
  }

  reservations.reserve(edit @state, id, event, today() - 48h) catch _ { return }
  @books.events[id] = event
}

test "a plan covers every day that's left in the month, whatever events there are" (
  stories: [DrawnStory; 3],
  graphics: [DrawnGraphic; 4],
  events: [DrawnEvent; 5],
  spare: Amount,
  is_for_april: Bool,
) {
  var twins = Twins {}
  for place, topic in Topic.all { twins.add_story(topic.name, stories[place]) }
  for number, drawn in graphics { twins.add_graphic("{number}", drawn) }
  for number, drawn in events { twins.add_event("{number}", drawn) }

  start = if is_for_april { today() + 24h * 6 } else { today() }
  quota = twins.books.held(books.month_end(start), start).values().sum() + spare * spare
  twins.state.monthly_quota = quota
  twins.books.quota = quota
  lines = planner.plan_from(twins.state, today(), start).map(share => Line {
    id: share.demand.graphic,
    version: share.version,
    views: share.demand.views,
    units: share.units(),
    shortfall: share.shortfall(),
  })

  // Whatever the rules are, the views that aren't called a shortfall can't cost more than there is.
  promised = lines.sum(line => {
    entry = twins.books.graphics[line.id]
    (line.views - line.shortfall) * entry.costs[entry.minimum]
  })

  expect promised <= quota
  expect lines == twins.books.plan(today(), start)
}
