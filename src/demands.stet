// Works out what each graphic may need from `start` until the month ends.
import ./allocation { Demand }
import ./forecaster { Forecaster }
import ./funds { Prepaid }
import ./month
import ./ranking { Ranked, goes_before, graphic_ids }
import ./schedule
import ./state { State }
import ./upcoming { Upcoming }
import ./values { ExpectedViews }

// The most important comes first.
pub fn of_graphics(state: State, forecaster: Forecaster, start: Moment) -> List<Demand> {
  claim is_permutation(result.map(demand => demand.graphic), graphic_ids(state))
  claim every later in 0..result.size {
    every earlier in 0..later {
      goes_before(state, result[earlier].graphic, result[later].graphic, start)
    }
  }

  claim every demand in result { matches_stored_graphic(state, demand, start) }
  claim every demand in result { has_forecast_views(state, demand, forecaster, start) }
  claim result.sum(demand => demand.prepaid_units()) <= held_to_come(state, start)
  claim every demand in result { is_prepaid_only_if_listed(state, demand, start) }

  // Events to come pay for every minimum before they count toward any better version.
  ranked = ranking.in_order(state, forecaster, start)
  var to_come = Upcoming(state, start)
  prepaid = prepay_minimums(ranked, edit to_come)

  month_end = month.containing(start).end
  (payers, boundaries) = (schedule.payers(state, start), schedule.next_boundaries(state, start))
  var demands = List<Demand>()
  for done, entry in ranked {
    invariant demands.size == done
      and every at, demand in demands { demand.graphic == ranked[at].graphic }

    // Other funds pay from the boundary on, so a better version has to fit only until then. And a
    // story is planned afresh once it stops breaking, so it needs only its minimum after that.
    boundary = min(month_end, boundaries.get(entry.story_id) else month_end)
    horizon = min(month_end, entry.story.stops_breaking(start) else month_end)
    demands.push(Demand {
      graphic: entry.graphic,
      costs: entry.costs,
      current: entry.current,
      best: entry.best,
      minimum: entry.minimum,
      is_breaking: entry.story.is_breaking(start),
      views: entry.forecast.views_between(start, month_end),
      near_views: entry.forecast.views_between(start, boundary),
      event: payers.get(entry.story_id),
      upgrade_views: entry.forecast.views_between(start, min(boundary, horizon)),
      prepaid: prepaid[done],
      keep_back_views: keep_back_views(entry, boundary, horizon, edit to_come),
    })
  }

  demands
}

// An event's most important graphics get the first use of its reservation.
fn prepay_minimums(ranked: [Ranked], edit to_come: Upcoming) -> List<Prepaid> {
  claim result.size == ranked.size
  claim range_list(0, ranked.size).sum(at => prepaid_units(ranked, result, at))
    <= (old to_come).total()
  claim every at, entry in ranked {
    prepaid_units(ranked, result, at) == 0 or (old to_come).has_event_for(entry.story_id)
  }

  var prepaid = List<Prepaid>()
  for done, entry in ranked {
    invariant range_list(0, done).sum(at => prepaid_units(ranked, prepaid, at))
      == (old to_come).total() - to_come.total()

    prepaid.push(to_come.prepay(entry.story_id, entry.forecast, entry.costs[entry.minimum]))
  }

  prepaid
}

// The views between the two moments, less those whose best version a reservation can pay for, from
// what the minimums have left of it. What it could pay for after `horizon` is no help.
fn keep_back_views(
  entry: Ranked,
  boundary: Moment,
  horizon: Moment,
  edit to_come: Upcoming,
) -> ExpectedViews {
  claim result
    <= if boundary < horizon { entry.forecast.views_between(boundary, horizon) } else { 0 }

  views = if boundary < horizon { entry.forecast.views_between(boundary, horizon) } else { 0 }
  if views == 0 { return 0 }
  extra = entry.costs[entry.best] - entry.costs[entry.minimum]
  views - to_come.prepay(entry.story_id, entry.forecast.cut_off_at(horizon), extra).views
}

// The rest of this file defines the terms that the claims use.

// The demand has its graphic's own costs and minimum, is held back only by a waiting period or by
// archiving, and names the event that covers its story, if one does. It says whether that story is
// breaking.
pub spec fn matches_stored_graphic(state: State, demand: Demand, start: Moment) -> Bool {
  graphic = state.graphics.row(demand.graphic) else return false
  is_breaking = state.stories.row(graphic.story) is some(its) and its.is_breaking_news(start)
  ranking.are_costs_of(demand.costs, graphic)
    and (demand.current, demand.minimum) == (graphic.current, graphic.minimum)
    and demand.best == ranking.best_version(state, graphic, start)
    and demand.is_breaking == is_breaking
    and schedule.is_payer(state, demand.event, graphic.story, start)
}

spec fn prepaid_units(ranked: [Ranked], prepaid: [Prepaid], at: Int) -> Int {
  if ranked.get(at) is some(entry) and prepaid.get(at) is some(paid) {
    paid.exact_units(entry.costs[entry.minimum])
  } else {
    0
  }
}

// What the month's events to come hold between them.
pub spec fn held_to_come(state: State, start: Moment) -> Int {
  upcoming.events_to_come(state.events.entries(), start).sum(event => event.reserved - event.spent)
}

// Events to come pay nothing toward it, unless one of them lists its story.
pub spec fn is_prepaid_only_if_listed(state: State, demand: Demand, start: Moment) -> Bool {
  events = upcoming.events_to_come(state.events.entries(), start)
  demand.prepaid_units() == 0
    or (state.graphics.row(demand.graphic) is some(its)
      and any event in events { event.lists(its.story) })
}

// The demand has all of its graphic's forecast views, to the month's end, whatever events there
// are. Its near views are those before its story's next event starts or ends. A better version is
// priced for all of those, unless the story stops breaking first. Quota is kept back only for views
// after them and, for breaking news, before it stops breaking.
pub spec fn has_forecast_views(
  state: State,
  demand: Demand,
  forecaster: Forecaster,
  start: Moment,
) -> Bool {
  if expected_views(state, demand.graphic, forecaster, start) returns expected {
    expected is some(views)
      and (demand.views, demand.near_views, demand.upgrade_views)
        == (views.in_month, views.near, views.upgrade)
      and demand.keep_back_views <= views.keep_back_limit
  }
}

data ViewCounts { in_month: Int, near: Int, upgrade: Int, keep_back_limit: Int }

// Only claims use this. It isn't a spec function, because those can't call code that may panic.
fn expected_views(state: State, id: Text, forecaster: Forecaster, start: Moment) -> ViewCounts? {
  story_id = (try state.graphics.get(id)).story
  story = try state.stories.get(story_id)
  forecast = forecaster.forecast(state, id, story)
  month_end = month.containing(start).end
  boundary = min(schedule.next_boundaries(state, start).get(story_id) else month_end, month_end)
  calms = min(story.breaking_until else start, month_end)
  kept_until = if start < calms { calms } else { month_end }
  ViewCounts {
    in_month: forecast.views_between(start, month_end),
    near: forecast.views_between(start, boundary),
    upgrade: forecast.views_between(start, if start < calms < boundary { calms } else { boundary }),
    keep_back_limit: forecast.views_between(boundary, max(boundary, kept_until)),
  }
}
