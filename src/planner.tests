// Runs random histories straight on a State, with no server, and tests the rules in NOTES.md after
// every step.
import ./event { Event }
import ./ledger { Charge }
import ./month
import ./reservations
import ./samples { at, full_map }
import ./story { Story }
import ./traffic { Traffic }

// Each has one graphic. The event is for `results`, and `quake` is old and minor, but breaking.
type Topic = feature | quake | results

type Position = Int where 0 <= it <= 2
type Amount = Int where 0 <= it <= 100

type Step =
  | set_quota(Amount)
  | reserve(Amount)
  | view(Topic, Position, Amount)
  | set_minimum(Topic, Position)
  | wait(Amount)

const costs: [Int; 3] = [10, 2, 0]

// The history starts three hours before April, and the event is the middle one of those.
fn april() -> Moment { at("2027-04-01T00:00:00Z") }

// A State, and accounts of it that are kept apart from the ledger's.
type Audit {
  state: State,
  now: Moment,
  quota: Int = 0,
  spent: Int = 0,
  reserved: Int = 0,
  event_spent: Int = 0,
  stepped_down_at: Map<Text, Moment> = Map(),
}

fn Audit.new() -> Audit {
  var state = State {}
  now = april() - 3h
  for topic in Topic.all {
    state.graphics.put(topic.name, full_map(topic.name))
    state.stories.put(topic.name, Story { published_at: now, priority: 10 })
  }

  state.stories.put("quake", Story {
    published_at: now - 999h,
    priority: 1,
    breaking_until: now + 999h,
  })

  var audit = Audit { state, now }
  audit.apply(:set_quota(30))
  audit
}

fn Audit.held(self) -> Int {
  if @now < april() - 1h { @reserved - @event_spent } else { 0 }
}

fn Audit.available(self) -> Int { max(@quota - @spent - @held(), 0) }

fn Audit.is_covered(self, story: Str) -> Bool {
  story == "results" and april() - 2h <= @now < april() - 1h
}

fn Audit.apply(edit self, step: Step) {
  match step {
    :set_quota(amount) => {
      units = amount * 50
      is_refused = units < @quota and @held() > 0 and units < @spent + @held()
      expect is_refused
        == ({
          reservations.set_quota(edit @state, units, @now)
          false
        } catch _ {
          true
        })

      if not is_refused { @quota = units }
    }
    :reserve(amount) => {
      units = amount * 20
      event = Event {
        starts: april() - 2h,
        ends: april() - 1h,
        stories: ["results"],
        reserved: units,
      }

      is_refused = @now >= event.ends or units < @event_spent or units - @reserved > @available()
      expect is_refused
        == ({
          reservations.reserve(edit @state, "vote", event, @now)
          false
        } catch _ {
          true
        })

      if not is_refused { @reserved = units }
    }
    :view(topic, position, views) => {
      ledger.record(edit @state, [Charge { story: topic.name, views, cost: costs[position] }], @now)
      var recent = @state.traffic.get(topic.name) else Traffic()
      expect recent.add(views, @now)
      @state.traffic.put(topic.name, recent)

      @spent += views * costs[position]
      if @is_covered(topic.name) { @event_spent += min(views * costs[position], @held()) }
    }
    :set_minimum(topic, position) => {
      _ = @state.graphics.update(topic.name, graphic => { _ = graphic.set_minimum(position, @now) })
    }
    :wait(minutes) => {
      if @now < april() <= @now + 1m * minutes { @spent = 0 }
      @now += 1m * minutes
    }
  }
}

fn Audit.version(self, id: Str) -> Int {
  @state.graphics.get(id)?.current else panic("every topic has a graphic")
}

fn Audit.is_waiting(self, id: Str) -> Bool {
  @stepped_down_at.get(id) is some(then) and @now < then + 1h
}

fn Audit.check_accounts(self) {
  balance = ledger.balance_in(@state, month.containing(@now), @now)
  expect (balance.spent, balance.held, balance.available()) == (@spent, @held(), @available())
}

fn Audit.views_in_coming_event(self, id: Str) -> Int {
  if id != "results" or @now >= april() - 2h { return 0 }
  story = @state.stories.get(id) else panic("every topic has a story")
  recent = @state.traffic.get(id) else return 0
  recent.forecast(story, @now, @now).views_between(april() - 2h, april() - 1h)
}

// What's being served is the plan. It fits, apart from the shortfall, and breaking news is held
// down only if its next version is beyond all that the minimums leave.
fn Audit.check_plan(self) {
  var planned = 0, minimums = 0, next_for_quake: Int? = none
  for share in plan(@state, @now) {
    (id, views, near) = (share.demand.graphic, share.demand.views, share.demand.near_views)
    minimum_cost = costs[share.demand.minimum]
    own = if @is_covered(id) { @held() } else { 0 }
    expect share.version == @version(id)

    // The reservation pays only for the views during its event.
    prepaid = min(@views_in_coming_event(id) * minimum_cost, @held())
    at_minimum = views * minimum_cost - prepaid - min(near * minimum_cost, own)
    in_full = near * costs[@version(id)] + (views - near) * minimum_cost
    reserved = prepaid + min(near * costs[@version(id)], own)
    planned += max(in_full - reserved - share.shortfall() * minimum_cost, 0)
    if id == "quake" and @version(id) > 0 and not @is_waiting(id) {
      next_for_quake = max(views, 1) * costs[@version(id) - 1]
    }

    if id != "quake" { minimums += at_minimum }
  }

  expect planned <= @available()
  if next_for_quake is some(price) { expect price > @available() - minimums }
}

test "no history breaks a rule" (steps: List<Step>) {
  var audit = Audit()
  for step in steps {
    before = Topic.all.map(topic => audit.version(topic.name))
    audit.apply(step)
    replan(edit audit.state, audit.now)
    for index, topic in Topic.all {
      version = audit.version(topic.name)
      if version < before[index] { expect not audit.is_waiting(topic.name) }
      if version > before[index] { audit.stepped_down_at[topic.name] = audit.now }
    }

    audit.check_accounts()
    audit.check_plan()
  }
}

test "a plan for later on has just the views that are left of today's forecast" (minutes: Amount) {
  var audit = Audit()
  audit.apply(:view(:quake, 2, 77))
  (state, now) = (audit.state, audit.now)
  (forecaster, later) = (Forecaster { fitted_at: now, counts_from: now }, now + 1m * minutes)
  quake = state.stories.get("quake") else panic("every topic has a story")
  var funds = ledger.funds_at(state, now)
  expect share_out(state, edit funds, forecaster, later)[0].demand.views
    == plan(state, now)[0].demand.views
      - forecaster.forecast(state, "quake", quake).views_until(later)
}
