// Draws stories, graphics and events. Their plans and outlooks are compared with the slow ones in
// slow_plan.tests, and also tested for harm in ways that don't depend on that model.
import ./books { Books, Entry }
import ./event { Event }
import ./graphic { Graphic, Version }
import ./outlook { Outlook }
import ./planner
import ./preview
import ./reservations
import ./samples { at }
import ./serving { Step }
import ./slow_plan { Change, Line }
import ./state { State }
import ./story { Priority, Story }

// Plans are for the last six days of March, or for April as a preview sees it.
fn today() -> Moment { at("2027-03-26T00:00:00Z") }

type Topic = flood | polls | results
type Position = Int where 0 <= it <= 2
type Few = Int where 0 <= it <= 4
type Gap = Int where 1 <= it <= 8
type Day = Int where -1 <= it <= 9
type Amount = Int where 0 <= it <= 40

// Its age is in thirds of a day, so that different priorities can rank equally. It's archived if
// its `shelf` is 4, so that most stories still compete for the quota.
data DrawnStory { age: Day, priority: Priority, breaks_until: Day?, shelf: Few }

// The costs go up from `cheapest` by the `gaps`. A wait may have ended, or may last into April.
data DrawnGraphic {
  topic: Topic,
  cheapest: Position,
  gaps: [Gap; 2],
  minimum: Position,
  current: Position,
  waits_until: Day?,
  wait_days: Position,
  readers: Few,
}

// A story may be listed twice. The amount is squared, to range from part of a view to plenty.
data DrawnEvent { first_day: Day, more_days: Few, topics: [Topic; 2], amount: Amount }

// The same newsroom, as the service stores it and as the model does.
type Twins { state: State = State { monthly_quota: 1_000_000 }, books: Books = Books {} }

fn Twins.add_story(edit self, id: Str, drawn: DrawnStory) {
  story = Story {
    published_at: today() - 8h * drawn.age,
    priority: drawn.priority,
    breaking_until: drawn.breaks_until.map(day => today() + 24h * day),
    archived: drawn.shelf == 4,
  }

  @state.stories.put(id, story)
  @books.stories[id] = story
}

fn Twins.add_graphic(edit self, id: Str, drawn: DrawnGraphic) {
  lite = drawn.cheapest + drawn.gaps[0]
  var entry = Entry {
    story: drawn.topic.name,
    costs: [lite + drawn.gaps[1], lite, drawn.cheapest],
    current: min(drawn.current, drawn.minimum),
    minimum: drawn.minimum,
    wait_minutes: 1_440 * drawn.wait_days,
  }

  var map = Graphic(entry.story, entry.costs.map(cost => Version { name: "at-{cost}", cost }))
  map.move_to(0, today())
  expect map.set_minimum(drawn.minimum, today()) and entry.traffic.add(drawn.readers, today())
  wait_ends = today() + 24h * (drawn.waits_until else -1)
  map.wait_minutes = 14_400
  map.move_to(entry.current, wait_ends - 240h)
  map.wait_minutes = 1_440 * drawn.wait_days
  if entry.current > 0 { entry.wait_ends = wait_ends }

  @state.graphics.put(id, map)
  @state.traffic.put(id, entry.traffic)
  @books.graphics[id] = entry
}

fn DrawnEvent.event(self) -> Event {
  starts = today() + 24h * @first_day
  Event {
    starts,
    ends: starts + 24h * (1 + @more_days),
    stories: @topics.map(topic => topic.name),
    reserved: @amount * @amount,
  }
}

// Events are reserved two days ago, so some have ended. Those that clash are refused.
fn Twins.add_event(edit self, id: Str, event: Event) {
  reservations.reserve(edit @state, id, event, today() - 48h) catch _ { return }
  @books.events[id] = event
}

fn Twins.new(stories: [DrawnStory; 3], graphics: [DrawnGraphic], events: [DrawnEvent]) -> Twins {
  var twins = Twins {}
  for place, topic in Topic.all { twins.add_story(topic.name, stories[place]) }
  for number, drawn in graphics { twins.add_graphic("{number}", drawn) }
  for number, drawn in events { twins.add_event("{number}", drawn.event()) }
  twins
}

// Sets the quota so that this much is available at `start`.
fn Twins.leave_available(edit self, units: Int, start: Moment) {
  @books.quota = @books.held(books.month_end(start), start).values().sum() + units
  @state.monthly_quota = @books.quota
}

test "a plan covers every day that's left in the month, whatever events there are" (
  stories: [DrawnStory; 3],
  graphics: [DrawnGraphic; 4],
  events: [DrawnEvent; 5],
  spare: Amount,
  is_for_april: Bool,
) {
  var twins = Twins(stories, graphics, events)
  start = if is_for_april { today() + 24h * 6 } else { today() }
  twins.leave_available(spare * spare, start)
  lines = planner.plan_from(twins.state, today(), start).map(share => Line {
    id: share.demand.graphic,
    version: share.version,
    views: share.demand.views,
    units: share.units(),
    shortfall: share.shortfall(),
  })

  // Whatever the rules are, the views that aren't called a shortfall can't cost more than there is.
  promised = lines.sum(line => {
    entry = twins.books.graphics[line.id]
    (line.views - line.shortfall) * entry.costs[entry.minimum]
  })

  expect promised <= twins.books.quota
  expect lines == slow_plan.plan(twins.books, today(), start)
}

test "whatever day an event is moved to, saving steps nothing down that its preview left out" (
  stories: [DrawnStory; 3],
  graphics: [DrawnGraphic; 4],
  events: [DrawnEvent; 2],
  spare: Amount,
) {
  var twins = Twins(stories, graphics, events)
  twins.leave_available(spare * spare, today())
  planner.replan(edit twins.state, today())
  for first_day in -1..=9 {
    moved = DrawnEvent { ..events[0], first_day }.event()
    var saved = copy twins.state
    reservations.reserve(edit saved, "0", moved, today()) catch _ { continue }
    planner.replan(edit saved, today())

    shown = preview.of_reserving(twins.state, "0", moved, today())
    listed = shown.early_step_downs + shown.step_downs
    for (id, was) in twins.state.graphics.all().to_list() {
      map = saved.graphics.get(id) else panic("saving an event removes no graphic")
      if map.current > was.current {
        expect listed.any(it => it.graphic == id and it.to == map.current)
      }
    }
  }
}

test "ordinary stories never get quota that breaking news needs to keep its versions all month" (
  stories: [DrawnStory; 3],
  graphics: [DrawnGraphic; 4],
  events: [DrawnEvent; 3],
) {
  var twins = Twins(stories, graphics, events)
  for place, topic in Topic.all {
    breaks_until: Day? = if topic is :flood { 9 } else { none }
    twins.add_story(topic.name, DrawnStory { ..stories[place], breaks_until })
  }

  for available in 0..2_000 by 25 {
    twins.leave_available(available, today())

    // `needed` is for breaking news as it's served, and everything else at its minimum.
    var needed = 0, for_ordinary_upgrades = 0
    for share in planner.plan(twins.state, today()) {
      entry = twins.books.graphics[share.demand.graphic]
      extra = entry.costs[share.version] - entry.costs[entry.minimum]
      needed += share.demand.views * entry.costs[entry.minimum]
      if entry.story == "flood" {
        needed += share.demand.views * extra
      } else {
        for_ordinary_upgrades += share.demand.near_views * extra
      }
    }

    if needed <= available { expect needed + for_ordinary_upgrades <= twins.books.quota }
  }
}

// The least available quota that could pay for the rest of the month, with each graphic at its
// version in `versions`, and each reservation put to its best use. A graphic that isn't listed is
// at its minimum, and so is breaking news once it stops breaking.
fn Twins.least_needed(self, versions: Map<Text, Int>) -> Int {
  end = books.month_end(today())
  var needed = 0, held = @books.held(end, today())
  for id, entry in @books.graphics {
    version = versions.get(id) else entry.minimum
    needed += @price_until(id, version, end)
    for name in held.keys() {
      event = @books.events[name]
      if not event.stories.any(it => it == entry.story) { continue }
      price = @price_until(id, version, event.ends)
        - @price_until(id, version, max(event.starts, today()))
      paid = min(price, held[name])
      held[name] -= paid
      needed -= paid
    }
  }

  needed
}

fn Twins.price_until(self, id: Str, version: Int, until: Moment) -> Int {
  entry = @books.graphics[id]
  story = @books.stories[entry.story]
  forecast = entry.traffic.forecast(story, today(), today())
  better_views = forecast.views_until(min(story.stops_breaking(today()) else until, until))
  better_views * entry.costs[version]
    + (forecast.views_until(until) - better_views) * entry.costs[entry.minimum]
}

test "however much is reserved, ordinary stories get only what breaking news can stay up without" (
  stories: [DrawnStory; 3],
  graphics: [DrawnGraphic; 4],
  events: [DrawnEvent; 3],
) {
  var twins = Twins(stories, graphics, events)
  for available in 0..1_000 by 25 {
    twins.leave_available(available, today())
    var versions = Map<Text, Int>(), for_ordinary_upgrades = 0
    for share in planner.plan(twins.state, today()) {
      entry = twins.books.graphics[share.demand.graphic]
      if twins.books.stories[entry.story].is_breaking(today()) {
        versions[share.demand.graphic] = share.version
      } else {
        for_ordinary_upgrades += share.for_upgrade.from_available
      }
    }

    expect for_ordinary_upgrades <= max(available - twins.least_needed(versions), 0)
  }
}

test "if the leading graphics can all stay at their versions, later ones don't get what that takes" (
  stories: [DrawnStory; 3],
  graphics: [DrawnGraphic; 4],
  events: [DrawnEvent; 3],
) {
  // Drawn graphics seldom compete, so they're also tried with readers and every version to choose.
  rivals = graphics.map(it => DrawnGraphic { ..it, minimum: 2, waits_until: none, readers: 2 })
  var twins = Twins(stories, each(rivals, copy graphics[..]), events)
  end = books.month_end(today())
  for available in 0..4_000 by 97 {
    twins.leave_available(available, today())
    shares = planner.plan(twins.state, today())
    var versions = Map<Text, Int>()
    for place, share in shares {
      versions[share.demand.graphic] = share.version

      // They surely can, if that fits with no help from reservations, and a view each to spare.
      prices = twins.books.graphics.map((id, entry) => {
        twins.price_until(id, versions.get(id) else entry.minimum, end) + entry.costs[0]
      })

      if prices.sum() > available { break }
      expect shares[place + 1..].sum(it => it.for_upgrade.from_available)
        <= available - twins.least_needed(versions)
    }
  }
}

fn as_change(step: Step) -> Change { Change { id: step.graphic, from: step.from, to: step.to } }

test "an outlook is what living through the month would bring" (
  stories: [DrawnStory; 3],
  graphics: [DrawnGraphic; 4],
  events: [DrawnEvent; 4],
  spare: Amount,
  hours: Amount,
) {
  var twins = Twins(stories, graphics, events)
  now = today() + 30m * hours
  twins.leave_available(spare * spare, now)
  visits = slow_plan.play(edit twins.books, now, slow_plan.stops_from(twins.books, now))
  legs = outlook.legs(twins.state, now)
  expect legs.map(leg => leg.at) == visits.map(visit => visit.at)

  var ahead = Outlook(twins.state, now, now)
  for place, leg in legs {
    stop = ahead.play(leg)
    expect stop.available == visits[place].available
    expect stop.steps.map(step => as_change(step)) == visits[place].changes
  }

  expect ahead.spent == (twins.books.spent.get(books.month_end(now)) else 0)
  expect ahead.unpaid_views == (twins.books.unpaid_views.get(books.month_end(now)) else 0)
}

test "an outlook begins with today's plan, keeps minimums and waits, and overspends only if short" (
  stories: [DrawnStory; 3],
  graphics: [DrawnGraphic; 4],
  events: [DrawnEvent; 4],
) {
  var twins = Twins(stories, graphics, events)
  for available in 0..1_000 by 37 {
    twins.leave_available(available, today())
    shares = planner.plan(twins.state, today())
    var ahead = Outlook(twins.state, today(), today()), entries = copy twins.books.graphics
    for leg in outlook.legs(twins.state, today()) {
      stop = ahead.play(leg)
      expect stop.available <= available  // No reservation ever goes to everyone.
      for step in stop.steps {
        edit entry = entries[step.graphic]
        expect step.from == entry.current and step.to <= entry.minimum
        if step.to < step.from {
          expect not entry.is_waiting(leg.at)
        } else {
          entry.wait_ends = max(entry.wait_ends else leg.at, leg.at + 1m * entry.wait_minutes)
        }

        entry.current = step.to
      }

      if leg.at == today() {
        expect shares.all(share => entries[share.demand.graphic].current == share.version)
      }
    }

    if shares.all(share => share.shortfall() == 0) {
      expect ahead.unpaid_views == 0 and ahead.spent <= twins.books.quota
    }
  }
}

// Breaking graphics here have views every day, since nothing is kept back for one that has none.
test "if ordinary stories get any quota, breaking news at its best stays there while it's breaking" (
  stories: [DrawnStory; 3],
  graphics: [DrawnGraphic; 4],
  events: [DrawnEvent; 3],
) {
  var twins = Twins(stories, graphics.map(drawn => DrawnGraphic { ..drawn, readers: 4 }), events)
  for available in 0..4_000 by 97 {
    twins.leave_available(available, today())
    shares = planner.plan(twins.state, today())
    is_at_best = shares.all(it => it.version == 0 or not it.demand.is_breaking)
    has_spare = shares.any(it => it.for_upgrade.from_available > 0 and not it.demand.is_breaking)
    if not (is_at_best and has_spare) { continue }

    var ahead = Outlook(twins.state, today(), today())
    for leg in outlook.legs(twins.state, today()) {
      for step in ahead.play(leg).steps {
        story = twins.books.stories[twins.books.graphics[step.graphic].story]
        expect step.to == 0 or not story.is_breaking(leg.at)
      }
    }
  }
}

test "a preview's later step downs are the model's, whatever day an event is moved to" (
  stories: [DrawnStory; 3],
  graphics: [DrawnGraphic; 4],
  events: [DrawnEvent; 2],
  spare: Amount,
) {
  var twins = Twins(stories, graphics, events)
  twins.leave_available(spare * spare, today())
  for first_day in -1..=7 {
    drawn = DrawnEvent { ..events[0], first_day }.event()
    moved = Event { ..drawn, starts: drawn.starts + 5h, ends: drawn.ends - 7h }
    var after = copy twins.books
    if after.reserve("0", moved, today()) != "" { continue }
    shown = preview.of_reserving(twins.state, "0", moved, today())
    expect shown.later_step_downs.map(((moment, step)) => (moment, as_change(step)))
      == slow_plan.later_step_downs(twins.books, after, today(), shown.as_of)
  }
}

test "no amount of quota lifts an archived story off its minimums, once it has stopped breaking" (
  stories: [DrawnStory; 3],
  graphics: [DrawnGraphic; 4],
  events: [DrawnEvent; 4],
) {
  var twins = Twins(stories, graphics, events)
  twins.add_story("flood", DrawnStory { ..stories[0], shelf: 4 })
  breaking_ends = twins.books.stories["flood"].breaking_until else today()
  for available in [0, 30, 1_000, 1_000_000_000] {
    twins.leave_available(available, today())
    var ahead = Outlook(twins.state, today(), today())
    for leg in outlook.legs(twins.state, today()) {
      _ = ahead.play(leg)
      for id, entry in twins.books.graphics {
        if entry.story == "flood" and leg.at >= breaking_ends {
          expect ahead.version_of(id) == entry.minimum
        }
      }
    }
  }
}

test "archiving changes no order, forecast or shortfall, and nothing at all for breaking news" (
  stories: [DrawnStory; 3],
  graphics: [DrawnGraphic; 4],
  events: [DrawnEvent; 4],
  spare: Amount,
) {
  var twins = Twins(stories, graphics, events)
  twins.leave_available(spare * spare, today())
  twins.add_story("flood", DrawnStory { ..stories[0], shelf: 0 })
  before = planner.plan(twins.state, today())
  twins.add_story("flood", DrawnStory { ..stories[0], shelf: 4 })
  after = planner.plan(twins.state, today())

  expect after.map(it => (it.demand.graphic, it.demand.views, it.shortfall()))
    == before.map(it => (it.demand.graphic, it.demand.views, it.shortfall()))
  if twins.books.stories["flood"].is_breaking(today()) { expect after == before }
}
