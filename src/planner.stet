// Works out a plan from the stored data, and puts it into effect.
import ./allocation { Demand, Share }
import ./forecaster { Forecaster }
import ./funds { Funds }
import ./graphic { Graphic }
import ./ledger
import ./month
import ./schedule
import ./state { State }
import ./story { Rank, Story }
import ./traffic { Forecast }
import ./upcoming { Upcoming }

// Each graphic's share of the rest of the month, the most important first.
pub fn plan(state: State, now: Moment) -> List<Share> { plan_from(state, now, now) }

// The plan that would be made at `start`, going by the traffic that's known `now`.
pub fn plan_from(state: State, now: Moment, start: Moment) -> List<Share> {
  claim is_plan_of(state, result, start)
  claim every share in result {
    is_for_whole_month(
      state,
      share.demand,
      Forecaster { fitted_at: now, counts_from: start },
      start,
    )
  }

  // It shares out the quota that's really left.
  claim any left: Funds {
    allocation.is_fair(result, ledger.funds_at(state, start), left)
  }

  claim fits_quota(state, result, start)
  claim leaves_enough_to_stay_up(state, result, start)
  claim follows_the_rules(state, result, start)

  var left = ledger.funds_at(state, start)
  spec before = left
  shares = share_out(state, edit left, Forecaster { fitted_at: now, counts_from: start }, start)
  proof breaking_news_stays_up(state, shares, before, left, start)
  shares
}

// The plan that would be made at `start` with these funds. What goes to no share stays in `left`.
pub fn share_out(
  state: State,
  edit left: Funds,
  forecaster: Forecaster,
  start: Moment,
) -> List<Share> {
  claim is_plan_of(state, result, start)
  claim every share in result { is_for_whole_month(state, share.demand, forecaster, start) }
  claim allocation.is_fair(result, old left, left)
  claim follows_the_rules(state, result, start)

  ranked = in_rank_order(state, forecaster, start)
  var to_come = Upcoming(state, start)
  prepaid = with_prepayments(ranked, edit to_come)
  demands = with_reserved_upgrades(ranked, prepaid, edit to_come)
  shares = allocation.allocate(demands, edit left)
  prove every at, share in shares { share.demand.prepaid_units() == prepaid[at].prepaid_units() }
  prove shares.sum(it => it.demand.prepaid_units()) == prepaid.sum(demand => demand.prepaid_units())
  prove shares.map(share => share.demand.graphic) == ranked.map(entry => entry.demand.graphic)
  prove every at in 0..shares.size { spares_breaking_news(state, shares[at], shares, start) } by {
    breaking_news_comes_first(state, shares, at, left, start)
  }

  shares
}

// `horizon` is the month's end, or when its story stops breaking if that's sooner.
data Ranked { rank: Rank, story: Text, forecast: Forecast, horizon: Moment, demand: Demand }

fn in_id_order(state: State, forecaster: Forecaster, start: Moment) -> List<Ranked> {
  claim result.map(entry => entry.demand.graphic) == graphic_ids(state)
  claim every entry in result { entry.has_its_story(state, start) }
  claim every entry in result { is_true_of(state, entry.demand, start) }
  claim every entry in result { is_for_whole_month(state, entry.demand, forecaster, start) }

  month_end = month.containing(start).end
  payers = schedule.payers(state, start)
  boundaries = schedule.next_boundaries(state, start)
  var ranked = List<Ranked>()
  for done, id in state.graphics.all().keys() {
    invariant ranked.map(entry => entry.demand.graphic) == graphic_ids(state)[..done]

    entry = state.graphics.read(id, graphic => {
      boundary = min(month_end, boundaries.get(graphic.story) else month_end)
      span = Span { start, boundary, month_end }
      ranked_for(state, id, graphic, payers.get(graphic.story), forecaster, span)
    })

    ranked.push(entry else panic("it was just listed"))
  }

  ranked
}

// The time that a plan covers. At `boundary` a story's next event starts or ends, or the month
// does.
data Span { start: Moment, boundary: Moment, month_end: Moment }

fn ranked_for(
  state: State,
  id: Text,
  graphic: Graphic,
  take event: Text?,
  forecaster: Forecaster,
  span: Span,
) -> Ranked {
  claim result.demand.graphic == id and result.story == graphic.story
  claim result.demand.event == old event
  claim state.stories.row(graphic.story)?.rank(span.start) == result.rank
  claim has_limits_of(state, result.demand, graphic, span.start)
  claim if views_in(state, id, graphic.story, forecaster, span) returns expected {
    expected is some(views) and has_views(result.demand, views)
  }

  Span { start, boundary, month_end } = span
  story = state.stories.get(graphic.story) else panic("a graphic's story exists")
  forecast = forecaster.forecast(state, id, story)

  // Other funds pay from the boundary on, so a better version has to fit only until then. And a
  // story is planned afresh once it stops breaking, so it needs only its minimum after that.
  horizon = min(month_end, story.stops_breaking(start) else month_end)
  demand = Demand {
    graphic: id,
    costs: graphic.versions.map(version => version.cost),
    current: graphic.current,
    best: if story.is_archived_at(start) { graphic.minimum } else { graphic.best_allowed(start) },
    minimum: graphic.minimum,
    views: forecast.views_between(start, month_end),
    near_views: forecast.views_between(start, boundary),
    upgrade_views: forecast.views_between(start, min(boundary, horizon)),
    event,
    is_breaking: story.is_breaking(start),
    keep_back_views: if boundary < horizon { forecast.views_between(boundary, horizon) } else { 0 },
  }

  Ranked { rank: story.rank(start), story: graphic.story, forecast, horizon, demand }
}

fn in_rank_order(state: State, forecaster: Forecaster, start: Moment) -> List<Ranked> {
  claim is_permutation(result.map(entry => entry.demand.graphic), graphic_ids(state))
  claim every entry in result { entry.has_its_story(state, start) }
  claim every entry in result { is_true_of(state, entry.demand, start) }
  claim every entry in result { is_for_whole_month(state, entry.demand, forecaster, start) }
  claim every later in 0..result.size {
    every earlier in 0..later {
      goes_before(state, result[earlier].demand.graphic, result[later].demand.graphic, start)
    }
  } by {
    sorts_by_the_rule(state, result[earlier], result[later], start)
  }

  var ranked = in_id_order(state, forecaster, start)
  ranked.sort_by(entry => entry.rank)  // Ties stay in order of id.
  ranked
}

// An event's most important graphics get the first use of its reservation.
fn with_prepayments(ranked: [Ranked], edit to_come: Upcoming) -> List<Demand> {
  claim result.size == ranked.size
    and every at, demand in result { demand.is_same_need(ranked[at].demand) }
  claim result.sum(demand => demand.prepaid_units()) <= (old to_come).total()
  claim every at, demand in result {
    demand.prepaid_units() == 0 or (old to_come).has_event_for(ranked[at].story)
  }

  var demands = List<Demand>()
  for entry in ranked {
    invariant demands.sum(demand => demand.prepaid_units())
      == (old to_come).total() - to_come.total()

    prepaid = to_come.prepay(entry.story, entry.forecast, entry.demand.minimum_cost())
    demands.push(Demand { ..entry.demand, prepaid })
  }

  demands
}

// Nothing has to be kept back for views whose best version a reservation can pay for, from what the
// minimums have left of it. What it could pay for after the story stops breaking is no help.
fn with_reserved_upgrades(
  ranked: [Ranked],
  prepaid: [Demand],
  edit to_come: Upcoming,
) -> List<Demand> {
  claim result.size == prepaid.size and every at, demand in result {
    demand.is_same_need(prepaid[at]) and demand.prepaid == prepaid[at].prepaid
  }

  var demands = List<Demand>()
  for at, demand in prepaid {
    var keep_back_views = demand.keep_back_views
    if keep_back_views > 0 {
      extra = demand.costs[demand.best] - demand.minimum_cost()
      forecast = ranked[at].forecast.cut_off_at(ranked[at].horizon)
      keep_back_views -= to_come.prepay(ranked[at].story, forecast, extra).views
    }

    demands.push(Demand { ..demand, keep_back_views })
  }

  demands
}

// Every change that could alter the plan ends with this.
pub fn replan(edit state: State, now: Moment) {
  claim every share in plan_from(old state, now, now) { is_served(state, share) }
  claim holds_archived_down(state, now)
  claim every id: Text {
    is_only_moved((old state).graphics.row(id), state.graphics.row(id), now)
  }

  claim identical(state, State { ..old state, graphics: state.graphics })

  shares = plan(state, now)
  _ = put_into_effect(edit state, shares, now)
}

// A step down or up, between two positions in a graphic's versions.
pub data Move { graphic: Text, from: Size, to: Size }

// Returns the moves that it made, in the plan's order.
pub fn put_into_effect(edit state: State, shares: [Share], now: Moment) -> List<Move> {
  proved require is_plan_of(state, shares, now)
  claim every share in shares { is_served(state, share) }
  claim holds_archived_down(state, now)
  claim every id: Text {
    is_only_moved((old state).graphics.row(id), state.graphics.row(id), now)
  }

  claim identical(state, State { ..old state, graphics: state.graphics })

  proof has_no_repeats(state, shares)
  var moves = List<Move>()
  for done, share in shares {
    // Those before it are served, and those after it haven't been touched.
    invariant every at in 0..done { is_served(state, shares[at]) }
    invariant every at in done..shares.size {
      later = shares[at].demand.graphic
      identical(state.graphics.row(later), (old state).graphics.row(later))
    }

    invariant every id: Text {
      is_only_moved((old state).graphics.row(id), state.graphics.row(id), now)
    }

    (id, current) = (share.demand.graphic, share.demand.current)
    if current != share.version {
      _ = state.graphics.update(id, graphic => graphic.move_to(share.version, now))
      moves.push(Move { graphic: id, from: current, to: share.version })
    }
  }

  moves
}

// The rest of this file defines the terms that the claims use, and then their lemmas.

spec fn graphic_ids(state: State) -> [Text] { state.graphics.entries().map(entry => entry.0) }

// It has every graphic once, as it's stored.
pub spec fn is_plan_of(state: State, shares: [Share], now: Moment) -> Bool {
  is_permutation(shares.map(share => share.demand.graphic), graphic_ids(state))
    and every share in shares { is_true_of(state, share.demand, now) }
}

// What's true of a plan whatever funds it shares out.
pub spec fn follows_the_rules(state: State, shares: [Share], now: Moment) -> Bool {
  is_in_order = every later, share in shares {
    every earlier in 0..later {
      goes_before(state, shares[earlier].demand.graphic, share.demand.graphic, now)
    }
  }

  // Breaking news is never held down to give an ordinary story a better version.
  is_news_first = every share in shares { spares_breaking_news(state, share, shares, now) }
  is_in_order
    and is_news_first
    and (every share in shares { pays_real_prices(state, share) })
    and fits_events_to_come(state, shares, now)
}

pub spec fn is_served(state: State, share: Share) -> Bool {
  state.graphics.row(share.demand.graphic) is some(graphic) and graphic.current == share.version
}

// No graphic of an archived story that isn't breaking is being served above its minimum.
pub spec fn holds_archived_down(state: State, now: Moment) -> Bool {
  every id: Text {
    if state.graphics.row(id) is some(graphic) and is_archived(state, graphic, now) {
      graphic.current == graphic.minimum
    }
  }
}

spec fn is_archived(state: State, graphic: Graphic, now: Moment) -> Bool {
  state.stories.row(graphic.story) is some(its) and its.archived and not its.is_breaking_news(now)
}

// Only the graphic's version may have changed, and with a step down, its wait. It hasn't stepped up
// while it was waiting.
pub spec fn is_only_moved(before: Graphic?, after: Graphic?, now: Moment) -> Bool {
  was = before else return after is none
  graphic = after else return false
  if (graphic.story, graphic.minimum, graphic.is_minimum_set, graphic.wait_minutes)
      != (was.story, was.minimum, was.is_minimum_set, was.wait_minutes) {
    return false
  }

  if graphic.versions != was.versions or graphic.current < was.best_allowed(now) { return false }
  if graphic.current <= was.current { return graphic.wait_ends == was.wait_ends }
  ends = now + 1m * was.wait_minutes
  graphic.wait_ends == max(ends, was.wait_ends else ends)
}

spec fn story_of(state: State, id: Text) -> Story? {
  state.stories.row((try state.graphics.row(id)).story)
}

// The first graphic's story outranks the other's, or they rank equally and its id is lower.
spec fn goes_before(state: State, id: Text, other_id: Text, now: Moment) -> Bool {
  one = story_of(state, id) else return false
  other = story_of(state, other_id) else return false
  one.outranks(other, now) or (not other.outranks(one, now) and id < other_id)
}

spec fn Ranked.has_its_story(self, state: State, now: Moment) -> Bool {
  state.graphics.row(@demand.graphic)?.story == @story
    and state.stories.row(@story)?.rank(now) == @rank
}

spec fn is_breaking(state: State, share: Share, now: Moment) -> Bool {
  story_of(state, share.demand.graphic) is some(its) and its.is_breaking_news(now)
}

// If it's breaking news, then it couldn't have a better version even with all that ordinary stories
// got above their minimums, apart from other events' reservations.
spec fn spares_breaking_news(state: State, share: Share, shares: [Share], now: Moment) -> Bool {
  if is_breaking(state, share, now) {
    share.is_best_with(shares.sum(it => ordinary_upgrade(state, it, share.demand.event, now)))
  }
}

// If ordinary stories' better versions get any of the available quota, then it covers the whole
// plan and what they keep back, with all of breaking news's keep-back views at the versions that it
// has now.
spec fn leaves_enough_to_stay_up(state: State, shares: [Share], now: Moment) -> Bool {
  if any share in shares { ordinary_upgrade(state, share, none, now) > 0 } {
    shares.sum(it => it.from_available()) + shares.sum(it => it.rest_to_keep_back())
      <= state.monthly_quota - state.promised_in(month.containing(now), now)
  }
}

spec fn ordinary_upgrade(state: State, share: Share, event: Text?, now: Moment) -> Int {
  if is_breaking(state, share, now) { 0 } else { share.taken_from(event) }
}

// The shares take no more than what's neither spent nor held, and no more than each event holds.
// What one keeps back counts as taken, so no other's better version has it.
spec fn fits_quota(state: State, shares: [Share], now: Moment) -> Bool {
  period = month.containing(now)
  shares.sum(it => it.from_available())
      <= max(state.monthly_quota - state.promised_in(period, now), 0)
    and every id: Text {
      shares.sum(it => it.from_event(id)) <= state.held_by(id, period, now)
    }
}

// A better version is paid for in full, and so is the minimum from then until the next boundary. A
// graphic is given no more than its views cost. Unlike `is_fair`, this shares no price with the
// code.
spec fn pays_real_prices(state: State, share: Share) -> Bool {
  graphic = state.graphics.row(share.demand.graphic) else return false
  if share.version > graphic.minimum { return false }
  (near, cost) = (share.demand.near_views, graphic.versions[share.version].cost)
  paid = share.for_minimum.total() + share.for_upgrade.total()
  (better, minimum_cost) = (share.demand.upgrade_views, graphic.versions[graphic.minimum].cost)
  later_price = (share.demand.views - near) * minimum_cost
  share.for_later + share.demand.prepaid_units() <= later_price
    and if share.version < graphic.minimum {
      paid == max(better, 1) * cost + (near - better) * minimum_cost
    } else {
      paid <= near * cost
    }
}

// Events to come pay no more than they hold, and nothing for a story that none of them lists.
spec fn fits_events_to_come(state: State, shares: [Share], now: Moment) -> Bool {
  events = upcoming.events_to_come(state.events.entries(), now)
  shares.sum(it => it.demand.prepaid_units()) <= events.sum(event => event.reserved - event.spent)
    and every share in shares {
      share.demand.prepaid_units() == 0
        or (state.graphics.row(share.demand.graphic) is some(its)
          and any event in events { event.lists(its.story) })
    }
}

// The demand has its graphic's own costs and minimum, is held back only by a waiting period or by
// archiving, and names the event that covers its story, if one does. It says whether that story is
// breaking.
spec fn is_true_of(state: State, demand: Demand, now: Moment) -> Bool {
  graphic = state.graphics.row(demand.graphic) else return false
  has_limits_of(state, demand, graphic, now)
    and schedule.is_payer(state, demand.event, graphic.story, now)
}

spec fn has_limits_of(state: State, demand: Demand, graphic: Graphic, now: Moment) -> Bool {
  is_waiting = graphic.wait_ends is some(ends) and now < ends
  unarchived_best = if is_waiting { graphic.current } else { 0 }
  demand.costs.size == graphic.versions.size
    and (every at, version in graphic.versions { demand.costs[at] == version.cost })
    and demand.best
      == (if is_archived(state, graphic, now) { graphic.minimum } else { unarchived_best })
    and (demand.current, demand.minimum) == (graphic.current, graphic.minimum)
    and demand.is_breaking
      == (state.stories.row(graphic.story) is some(its) and its.is_breaking_news(now))
    and demand.near_views + demand.keep_back_views <= demand.views
}

// The demand has all of its graphic's forecast views, to the month's end, whatever events there
// are. Its near views are those before its story's next event starts or ends. A better version is
// priced for all of those, unless the story stops breaking first. Quota is kept back only for
// views after them and, for breaking news, before it stops breaking.
spec fn is_for_whole_month(
  state: State,
  demand: Demand,
  forecaster: Forecaster,
  start: Moment,
) -> Bool {
  if expected_views(state, demand.graphic, forecaster, start) returns expected {
    expected is some(views) and has_views(demand, views)
  }
}

data ViewCounts { in_month: Int, near: Int, upgrade: Int, keep_back_limit: Int }

spec fn has_views(demand: Demand, views: ViewCounts) -> Bool {
  (demand.views, demand.near_views, demand.upgrade_views)
      == (views.in_month, views.near, views.upgrade)
    and demand.keep_back_views <= views.keep_back_limit
}

// Only claims use these two. They aren't spec functions, because those can't call code that may
// panic.
fn expected_views(state: State, id: Text, forecaster: Forecaster, start: Moment) -> ViewCounts? {
  story = (try state.graphics.get(id)).story
  month_end = month.containing(start).end
  boundary = min(schedule.next_boundaries(state, start).get(story) else month_end, month_end)
  views_in(state, id, story, forecaster, Span { start, boundary, month_end })
}

fn views_in(
  state: State,
  id: Text,
  story_id: Text,
  forecaster: Forecaster,
  span: Span,
) -> ViewCounts? {
  Span { start, boundary, month_end } = span
  story = try state.stories.get(story_id)
  forecast = forecaster.forecast(state, id, story)
  calms = min(story.breaking_until else start, month_end)
  kept_until = if start < calms { calms } else { month_end }
  ViewCounts {
    in_month: forecast.views_between(start, month_end),
    near: forecast.views_between(start, boundary),
    upgrade: forecast.views_between(start, if start < calms < boundary { calms } else { boundary }),
    keep_back_limit: if boundary < kept_until {
      forecast.views_between(boundary, kept_until)
    } else {
      0
    },
  }
}

proof fn has_no_repeats(state: State, shares: [Share]) {
  require is_permutation(shares.map(share => share.demand.graphic), graphic_ids(state))
  claim every later in 0..shares.size {
    every at in 0..later { shares[at].demand.graphic != shares[later].demand.graphic }
  }
}

proof fn sorts_by_the_rule(state: State, entry: Ranked, other: Ranked, now: Moment) {
  require entry.has_its_story(state, now) and other.has_its_story(state, now)
  require entry.rank <= other.rank
  require entry.rank != other.rank or entry.demand.graphic < other.demand.graphic
  claim goes_before(state, entry.demand.graphic, other.demand.graphic, now)

  if state.stories.row(entry.story) is some(ours)
      and state.stories.row(other.story) is some(theirs) {
    story.rank_is_in_order(theirs, ours, now)
  }
}

proof fn breaking_news_comes_first(
  state: State,
  shares: [Share],
  at: Size,
  left: Funds,
  now: Moment,
) {
  require at < shares.size and allocation.comes_first(shares, at, left)
  require shares[at].demand.is_breaking == is_breaking(state, shares[at], now)
  require every earlier in 0..at {
    goes_before(state, shares[earlier].demand.graphic, shares[at].demand.graphic, now)
  }

  claim spares_breaking_news(state, shares[at], shares, now)

  event = shares[at].demand.event
  if is_breaking(state, shares[at], now) {
    // No ordinary story comes before it.
    prove shares[..at + 1].sum(it => ordinary_upgrade(state, it, event, now)) == 0

    // And `comes_first` has already counted all that those after it took.
    prove shares[at + 1..].sum(it => ordinary_upgrade(state, it, event, now))
      <= shares[at + 1..].sum(it => it.taken_from(event))
  }
}

proof fn breaking_news_stays_up(
  state: State,
  shares: [Share],
  before: Funds,
  left: Funds,
  now: Moment,
) {
  require allocation.is_fair(shares, before, left)
  require every share in shares { share.demand.is_breaking == is_breaking(state, share, now) }
  require ledger.are_funds_of(state, month.containing(now), now, before)
  claim leaves_enough_to_stay_up(state, shares, now)
}
