// Works out a plan from the stored data, and puts it into effect.
import ./allocation { Demand, Share }
import ./ledger
import ./month
import ./schedule
import ./state { State }
import ./story { Rank, Story }
import ./traffic { Forecast, Traffic }
import ./upcoming { Upcoming }

// Each graphic's share of the rest of the month, the most important first.
pub fn plan(state: State, now: Moment) -> List<Share> { plan_from(state, now, now) }

// The plan that would be made at `start`, going by the traffic that's known `now`.
pub fn plan_from(state: State, now: Moment, start: Moment) -> List<Share> {
  claim every share in result { is_true_of(state, share.demand, start) }
  claim every share in result { is_for_whole_month(state, share.demand, now, start) }

  demands = ranked_demands(state, now, start)
  var left = ledger.funds_at(state, start)
  allocation.allocate(demands, edit left)
}

data Ranked { rank: Rank, story: Text, forecast: Forecast, demand: Demand }

fn ranked_demands(state: State, now: Moment, start: Moment) -> List<Demand> {
  claim every demand in result { is_true_of(state, demand, start) }
  claim every demand in result { is_for_whole_month(state, demand, now, start) }

  month_end = month.containing(start).end
  payers = schedule.payers(state, start)
  var ranked = List<Ranked>()
  for row in state.graphics.all() {
    invariant every entry in ranked { is_true_of(state, entry.demand, start) }
    invariant every entry in ranked { is_for_whole_month(state, entry.demand, now, start) }

    graphic = row.value()
    story = state.stories.get(graphic.story) else panic("a graphic's story exists")
    until = min(month_end, next_event_boundary(state, graphic.story, start) else month_end)
    forecast = forecast_for(state, row.key(), story, now, start)
    demand = Demand {
      graphic: row.key(),
      costs: graphic.versions.map(version => version.cost),
      best: graphic.best_allowed(start),
      minimum: graphic.minimum,
      views: forecast.views_until(month_end),
      near_views: forecast.views_until(until),
      event: payers.get(graphic.story),
    }

    ranked.push(Ranked { rank: story.rank(start), story: graphic.story, forecast, demand })
  }

  ranked.sort_by(entry => entry.rank)  // Ties stay in order of id.

  // An event's most important graphics get the first use of its reservation.
  var upcoming = Upcoming(state, start), demands = List<Demand>()
  for entry in ranked {
    prepaid = upcoming.prepay(entry.story, entry.forecast, entry.demand.minimum_cost())
    demands.push(Demand { ..entry.demand, prepaid })
  }

  demands
}

fn forecast_for(state: State, id: Str, story: Story, now: Moment, start: Moment) -> Forecast {
  state.traffic.read(id, recent => recent.forecast(story, now, start))
    else Traffic().forecast(story, now, start)
}

// When one of a story's events next starts or ends. Other funds pay from then on, so a better
// version has to fit only until then.
fn next_event_boundary(state: State, story: Str, now: Moment) -> Moment? {
  id = try ledger.next_events(state, story, now, 1).first()
  state.events.read(id, event => if now < event.starts { event.starts } else { event.ends })
}

// Every change that could alter the plan ends with this.
pub fn replan(edit state: State, now: Moment) {
  for share in plan(state, now) {
    id = share.demand.graphic
    if state.graphics.read(id, graphic => graphic.current) != share.version {
      _ = state.graphics.update(id, graphic => graphic.move_to(share.version, now))
    }
  }
}

// The demand has its graphic's own limits, and names the event that covers its story, if one does.
spec fn is_true_of(state: State, demand: Demand, now: Moment) -> Bool {
  graphic = state.graphics.row(demand.graphic) else return false
  if graphic.wait_ends is some(ends) and now < ends and demand.best < graphic.current {
    return false
  }

  demand.minimum == graphic.minimum and schedule.is_payer(state, demand.event, graphic.story, now)
}

// The demand has all of its graphic's forecast views, to the month's end. No event has a say in
// that.
spec fn is_for_whole_month(state: State, demand: Demand, now: Moment, start: Moment) -> Bool {
  if month_views(state, demand.graphic, now, start) returns expected { demand.views == expected }
}

// Only claims use this. It isn't a spec function, because those can't call code that may panic.
fn month_views(state: State, id: Str, now: Moment, start: Moment) -> Int? {
  story = try state.stories.get((try state.graphics.get(id)).story)
  forecast_for(state, id, story, now, start).views_until(month.containing(start).end)
}
