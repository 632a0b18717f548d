// Sends random histories through the real server's routes, and after every step compares all that
// it shows with the model in books.tests. The clock moves only when a step says so, and everything
// happens on the half hour, so steps often fall just as an event, a wait or the month ends.
import json
import server/scenarios { Reply }
import ./books { Books, Entry, Tariff, month_end }
import ./event { Event }
import ./newsroom { developer, editor, event_body, page_server, rows, with_server }
import ./samples { at }
import ./slow_plan { Line }
import ./story { Priority, Story }

type Topic = flood | polls | results
type Slot = chart | globe | map | table
type Occasion = count | storm | vote
type Position = Int where 0 <= it <= 2
type Few = Int where 0 <= it <= 4
type Offset = Int where -2 <= it <= 3  // in half hours from now
type Gap = Int where 1 <= it <= 8
type Amount = Int where 0 <= it <= 40  // It's squared, to range from part of a view to plenty.

// A story is archived if its `shelf` is 4, so that most still compete for the quota.
data DrawnStory { age: Few, priority: Priority, breaks_until: Offset?, shelf: Few }

// A `stage` of 3 leaves out the last version and 4 the last two, so that most graphics have them
// all.
data DrawnCosts { cheapest: Position, gaps: [Gap; 2], stage: Few }

data DrawnEvent { starts: Offset, longer_by: Few, topics: [Topic; 2], amount: Amount }
data DrawnCount { slot: Slot, version: Position, views: Few }

type Step =
  | set_quota(Amount)
  | describe(Topic, DrawnStory)
  | register(Slot, DrawnCosts)
  | register_under(Slot, Topic, DrawnCosts)
  | set_limits(Slot, minimum: Position, wait: Few)
  | remove(Slot)
  | replace_story(Topic, DrawnStory)
  | reserve(Occasion, DrawnEvent)
  | cancel(Occasion)
  | report([DrawnCount; 2], is_retried: Bool)
  | wait(Position)
  | lose_power

const versions: List<Text> = ["full", "lite", "still"]

// The story that each graphic starts with. Two of them share one.
table story_of(slot: Slot) -> Topic {
  :chart         => :flood
  :globe         => :polls
  :map or :table => :results
}

// `now` is the time that a change sees, in whole milliseconds. A read sees `Clock.now()`, which is
// a few microseconds later.
type History { now: Moment, books: Books = Books {}, reports: Int = 0 }

// The code that a request was refused with, or "".
fn refusal(reply: Reply) -> Text {
  if reply.status() < 300 { "" } else { reply.text_at("error") }
}

fn History.describe(edit self, id: Str, drawn: DrawnStory) {
  was = @books.stories.get(id)
  breaks = (was?.breaking_until else @now) <= @now and (drawn.breaks_until else 0) > 0
  story = Story {
    published_at: @now - 8h * drawn.age,
    priority: drawn.priority,
    breaking_until: drawn.breaks_until.map(offset => @now + 30m * offset),
    archived: drawn.shelf == 4,
    broke_at: if breaks { @now } else { was?.broke_at },
  }

  body = json.object()
    .put("published_at", story.published_at)
    .put("priority", story.priority)
    .put("breaking_until", story.breaking_until)
    .put("archived", story.archived)
    .finish()

  expect refusal(editor().put("/stories/{id}", body)) == ""
  @books.stories[id] = story
}

fn History.register(edit self, slot: Slot, topic: Topic, drawn: DrawnCosts) {
  (story, lite) = (topic.name, drawn.cheapest + drawn.gaps[0])
  var costs: List<Int> = [lite + drawn.gaps[1], lite, drawn.cheapest]
  costs.truncate(5 - drawn.stage)
  ladder = List.filled_by(costs.size, place => (versions[place], costs[place]))
  code = refusal(newsroom.register(slot.name, story, ladder))
  if @books.tariff(slot.name, @now) is some(tariff) and tariff.story != story {
    return expect_code(code, "story_fixed")
  }

  cheapest = costs.size - 1
  new = Entry { story, costs, current: cheapest, minimum: cheapest }
  edit entry = @books.graphics.get_or_insert(slot.name, new)
  if costs.size < entry.costs.size { return expect_code(code, "versions_fixed") }

  expect code == ""
  entry.costs = costs
  entry.minimum = entry.editors_minimum else cheapest
}

fn History.set_limits(edit self, id: Str, minimum: Int, wait_minutes: Int) {
  body = json.object().put("minimum", versions[minimum]).put("wait_minutes", wait_minutes).finish()
  code = refusal(editor().patch("/graphics/{id}", body))
  entry = copy @books.graphics.get(id) else return expect_code(code, "not_found")
  if minimum >= entry.costs.size { return expect_code(code, "unknown_version") }
  if entry.is_waiting(@now) and minimum < entry.current {
    return expect_code(code, "still_waiting")
  }

  expect code == ""
  @books.graphics[id] = Entry {
    ..entry,
    minimum,
    editors_minimum: minimum,
    wait_minutes,
    current: min(entry.current, minimum),
  }
}

fn History.remove(edit self, id: Str) {
  code = refusal(editor().delete("/graphics/{id}"))
  entry = @books.graphics.get(id) else return expect_code(code, "not_found")
  if entry.is_waiting(@now) { return expect_code(code, "still_waiting") }
  expect code == ""
  @books.deleted[id] = Tariff { story: entry.story, costs: entry.costs, until: @now + 24h * 7 }
  _ = @books.graphics.swap_remove(id)
}

// Deletes the story, unless it's in use, and gives its id to a new one.
fn History.replace_story(edit self, id: Str, drawn: DrawnStory) {
  is_in_use = @books.graphics.any((_, entry) => entry.story == id)
    or @books.events.any((_, event) => event.stories.any(it => it == id))
  expect editor().delete("/stories/{id}").status() == if is_in_use { 409 } else { 204 }
  if is_in_use { return }
  for graphic in @books.deleted.keys() {
    if @books.deleted[graphic].story == id { @books.deleted[graphic].story = none }
  }

  @describe(id, drawn)
}

fn expect_code(code: Str, expected: Str) { expect code == expected }

// Each reservation is previewed first.
fn History.reserve(edit self, id: Str, drawn: DrawnEvent) {
  event = Event {
    starts: @now + 30m * drawn.starts,
    ends: @now + 30m * (drawn.starts + 1 + drawn.longer_by),
    stories: drawn.topics.map(topic => topic.name),
    reserved: drawn.amount * drawn.amount,
  }

  stories = event.stories.map(story => "{story}")
  body = event_body("{event.starts}", "{event.ends}", stories, event.reserved)
  as_of = if month_end(event.starts) > month_end(@now) { month_end(@now) } else { Clock.now() }
  before = copy @books
  code = @books.reserve(id, event, @now)
  shown = editor().post("/events/{id}/preview", body)
  expect refusal(shown) == code and refusal(editor().put("/events/{id}", body)) == code
  if code == "" {
    check_preview(
      shown,
      slow_plan.plan(before, Clock.now(), as_of),
      slow_plan.plan(@books, Clock.now(), as_of),
    )
    expect at(shown.text_at("until")) == month_end(as_of)
    expect rows(shown, "later_step_downs", ["at", "graphic", "from", "to"])
      == slow_plan.later_step_downs(before, @books, Clock.now(), as_of)
        .map(((moment, it)) => { "{moment} {it.id} {versions[it.from]} {versions[it.to]}" })
  }
}

fn check_preview(shown: Reply, before: [Line], after: [Line]) {
  var expected = List<Text>()
  for place, line in after {
    if line.version > before[place].version {
      expected.push("{line.id} {versions[before[place].version]} {versions[line.version]}")
    }
  }

  expect rows(shown, "step_downs", ["graphic", "from", "to"]) == expected
  expect shown.int_at("shortfall_views_before") == before.sum(line => line.shortfall)
  expect shown.int_at("shortfall_views_after") == after.sum(line => line.shortfall)
}

fn History.report(edit self, counts: [DrawnCount], is_retried: Bool) {
  @reports += 1
  body = newsroom.report_of(counts.map(it => (it.slot.name, versions[it.version][..], it.views)))
  code = counts.filter_map(count => @fault_in(count)).first() else ""
  sender = page_server().with_header("idempotency-key", "report-{@reports}")
  for _ in 0..if is_retried { 2 } else { 1 } { expect refusal(sender.post("/views", body)) == code }

  if code != "" { return }
  for count in counts {
    @books.record(count.slot.name, count.version, count.views, @now)
  }
}

fn History.fault_in(self, count: DrawnCount) -> Text? {
  tariff = @books.tariff(count.slot.name, @now) else return "unknown_graphic"
  if count.version < tariff.costs.size { none } else { "unknown_version" }
}

fn History.skip_to(edit self, moment: Moment) {
  newsroom.move_clock_to(moment)
  @now = moment
}

// Reports each deleted graphic shortly before it's to be forgotten, and again just as it is.
fn History.outlast_deleted_graphics(edit self) {
  ends = @books.deleted.filter_map((id, tariff) => if @books.graphics.has(id) {
    none
  } else {
    tariff.until
  })

  for moment in Set.of(ends + ends.map(end => end - 30m)).keys().sorted() {
    @skip_to(moment)
    slow_plan.replan(edit @books, @now)
    for slot in Slot.all.filter(it => not @books.graphics.has(it.name)) {
      @apply(:report([DrawnCount { slot, version: 0, views: 1 }; 2], false))
    }
  }
}

fn History.apply(edit self, step: Step) {
  match step {
    :set_quota(amount) => {
      units = 2 * amount * amount
      expect refusal(newsroom.set_quota(units)) == @books.set_quota(units, @now)
    }
    :describe(topic, drawn) => @describe(topic.name, drawn)
    :register(slot, drawn) => @register(slot, story_of(slot), drawn)
    :register_under(slot, topic, drawn) => @register(slot, topic, drawn)
    :set_limits(slot, minimum, wait) => @set_limits(slot.name, minimum, 30 * wait)
    :remove(slot) => @remove(slot.name)
    :replace_story(topic, drawn) => @replace_story(topic.name, drawn)
    :reserve(occasion, drawn) => @reserve(occasion.name, drawn)
    :cancel(occasion) => {
      expected = if @books.events.swap_remove(occasion.name) is none { "not_found" } else { "" }
      expect refusal(editor().delete("/events/{occasion.name}")) == expected
    }
    :report(counts, is_retried) => @report(counts, is_retried)
    :wait(more) => @skip_to(@now + 30m * (1 + more))
    :lose_power => {
      scenarios.power_loss()
      scenarios.start([])
    }
  }

  slow_plan.replan(edit @books, @now)
  @check_plan()
  @check_graphics()
  @check_accounts()
  @check_outlook()
}

fn History.check_plan(self) {
  (plan, lines) = (editor().get("/plan"), slow_plan.plan(@books, Clock.now(), Clock.now()))
  fields = ["id", "version", "forecast_views", "planned_units", "shortfall_views"]
  expect rows(plan, "graphics", fields)
    == lines.map(it => "{it.id} {versions[it.version]} {it.views} {it.units} {it.shortfall}")
  expect plan.int_at("shortfall_views") == lines.sum(line => line.shortfall)
}

fn History.check_graphics(self) {
  held = @books.held(month_end(@now), @now)
  expected = @books.graphics.keys().sorted().map(id => {
    entry = @books.graphics[id]
    own = @books.event_at(entry.story, @now).map(event => held[event]) else 0
    (reach, cost) = (own + @books.available(month_end(@now), @now), entry.costs[entry.current])
    affordable: Text = if cost == 0 { "null" } else { "{reach / cost}" }
    until: Text = if entry.wait_ends is some(ends) and @now < ends { "{ends}" } else { "null" }
    "{id} {versions[entry.current]} {versions[entry.minimum]} {affordable} {until}"
  })

  fields = ["id", "version", "minimum", "affordable_views", "waiting_until"]
  expect rows(page_server().get("/graphics"), "graphics", fields) == expected
}

fn History.check_accounts(self) {
  (end, shown) = (month_end(@now), editor().get("/quota"))
  expect shown.int_at("spent_units") == (@books.spent.get(end) else 0)
  expect shown.int_at("held_units") == @books.held(end, @now).values().sum()
  expect shown.int_at("available_units") == @books.available(end, @now)
  expect shown.int_at("overrun_units") == max(@books.promised(end, @now) - @books.quota, 0)
  expect shown.int_at("unpaid_views") == (@books.unpaid_views.get(end) else 0)

  expected = @books.events.keys().sorted().map(id => {
    event = @books.events[id]
    "{id} {event.spent} {@books.held(month_end(event.starts), @now).get(id) else 0}"
  })

  expect rows(editor().get("/events"), "events", ["id", "spent_units", "held_units"]) == expected
}

fn History.check_outlook(self) {
  (end, shown) = (month_end(@now), developer().get("/outlook"))
  var later = copy @books
  visits = slow_plan.play(edit later, Clock.now(), slow_plan.stops_from(@books, Clock.now()))
  expect shown.int_at("stops.size") == visits.size and at(shown.text_at("until")) == end
  for place, visit in visits {
    expect at(shown.text_at("stops.{place}.at")) == visit.at
    expect shown.int_at("stops.{place}.available_units") == visit.available
    expect rows(shown, "stops.{place}.changes", ["graphic", "from", "to"])
      == visit.changes.map(it => "{it.id} {versions[it.from]} {versions[it.to]}")
  }

  expect shown.int_at("spent_units") == (later.spent.get(end) else 0)
  expect shown.int_at("unpaid_views") == (later.unpaid_views.get(end) else 0)
}

// Starts three hours before April, with every story and graphic.
fn History.new(quota: Amount, stories: [DrawnStory; 3], costs: [DrawnCosts; 4]) -> History {
  scenarios.main_host().set_clock_speed(0)
  var history = History { now: Clock.now() }
  history.skip_to(at("2027-03-31T21:00:00Z"))
  history.apply(:set_quota(quota))
  for place, topic in Topic.all { history.apply(:describe(topic, stories[place])) }
  for place, slot in Slot.all { history.apply(:register(slot, costs[place])) }
  history
}

test "whatever the history, the server shows what the model does" (
  quota: Amount,
  stories: [DrawnStory; 3],
  costs: [DrawnCosts; 4],
  steps: [Step; 40],
) with scenarios {
  set_time_limit(5m)
  with_server(() => {
    var history = History(quota, stories, costs)
    for step in steps { history.apply(step) }
    history.outlast_deleted_graphics()
  })
}
