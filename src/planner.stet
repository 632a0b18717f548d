// Works out a plan from the stored data, and puts it into effect.
import ./allocation { Demand, Share }
import ./demands
import ./forecaster { Forecaster }
import ./funds { Funds }
import ./graphic { Graphic }
import ./ledger
import ./month
import ./ranking { goes_before, graphic_ids, is_archived, story_of }
import ./state { State }

// Each graphic's share of the rest of the month, the most important first.
pub fn plan(state: State, now: Moment) -> List<Share> { plan_from(state, now, now) }

// The plan that would be made at `start`, going by the traffic that's known `now`.
pub fn plan_from(state: State, now: Moment, start: Moment) -> List<Share> {
  claim is_plan_of(state, result, start)
  claim every share in result {
    demands.has_forecast_views(
      state,
      share.demand,
      Forecaster { fitted_at: now, counts_from: start },
      start,
    )
  }

  // It shares out the quota that's really left.
  claim any left: Funds {
    allocation.is_fair(result, ledger.funds_at(state, start), left)
  }

  claim fits_quota(state, result, start)
  claim leaves_enough_to_stay_up(state, result, start)
  claim follows_the_rules(state, result, start)

  var left = ledger.funds_at(state, start)
  spec before = left
  shares = share_out(state, edit left, Forecaster { fitted_at: now, counts_from: start }, start)
  proof breaking_news_stays_up(state, shares, before, left, start)
  shares
}

// The plan that would be made at `start` with these funds. What goes to no share stays in `left`.
pub fn share_out(
  state: State,
  edit left: Funds,
  forecaster: Forecaster,
  start: Moment,
) -> List<Share> {
  claim is_plan_of(state, result, start)
  claim every share in result {
    demands.has_forecast_views(state, share.demand, forecaster, start)
  }

  claim allocation.is_fair(result, old left, left)
  claim follows_the_rules(state, result, start)

  wanted = demands.of_graphics(state, forecaster, start)
  shares = allocation.allocate(wanted, edit left)
  prove shares.sum(it => it.demand.prepaid_units()) == wanted.sum(demand => demand.prepaid_units())
  prove shares.map(share => share.demand.graphic) == wanted.map(demand => demand.graphic)
  prove every at in 0..shares.size { spares_breaking_news(state, shares[at], shares, start) } by {
    breaking_news_comes_first(state, shares, at, left, start)
  }

  shares
}

// Every change that could alter the plan ends with this.
pub fn replan(edit state: State, now: Moment) {
  claim every share in plan_from(old state, now, now) { is_served(state, share) }
  claim holds_archived_down(state, now)
  claim every id: Text {
    is_only_moved((old state).graphics.row(id), state.graphics.row(id), now)
  }

  claim identical(state, State { ..old state, graphics: state.graphics })

  shares = plan(state, now)
  _ = put_into_effect(edit state, shares, now)
}

// A step down or up, between two positions in a graphic's versions.
pub data Move { graphic: Text, from: Size, to: Size }

// Returns the moves that it made, in the plan's order.
pub fn put_into_effect(edit state: State, shares: [Share], now: Moment) -> List<Move> {
  proved require is_plan_of(state, shares, now)
  claim every share in shares { is_served(state, share) }
  claim holds_archived_down(state, now)
  claim every id: Text {
    is_only_moved((old state).graphics.row(id), state.graphics.row(id), now)
  }

  claim identical(state, State { ..old state, graphics: state.graphics })

  proof has_no_repeats(state, shares)
  var moves = List<Move>()
  for done, share in shares {
    // Those before it are served, and those after it haven't been touched.
    invariant every at in 0..done { is_served(state, shares[at]) }
    invariant every at in done..shares.size {
      later = shares[at].demand.graphic
      identical(state.graphics.row(later), (old state).graphics.row(later))
    }

    invariant every id: Text {
      is_only_moved((old state).graphics.row(id), state.graphics.row(id), now)
    }

    (id, current) = (share.demand.graphic, share.demand.current)
    if current != share.version {
      _ = state.graphics.update(id, graphic => graphic.move_to(share.version, now))
      moves.push(Move { graphic: id, from: current, to: share.version })
    }
  }

  moves
}

// The rest of this file defines the terms that the claims use, and then their lemmas.

// It has every graphic once, as it's stored.
pub spec fn is_plan_of(state: State, shares: [Share], now: Moment) -> Bool {
  is_permutation(shares.map(share => share.demand.graphic), graphic_ids(state))
    and every share in shares { demands.matches_stored_graphic(state, share.demand, now) }
}

// What's true of a plan whatever funds it shares out.
pub spec fn follows_the_rules(state: State, shares: [Share], now: Moment) -> Bool {
  is_in_order = every later, share in shares {
    every earlier in 0..later {
      goes_before(state, shares[earlier].demand.graphic, share.demand.graphic, now)
    }
  }

  // Breaking news is never held down to give an ordinary story a better version.
  is_news_first = every share in shares { spares_breaking_news(state, share, shares, now) }
  is_in_order
    and is_news_first
    and (every share in shares { pays_real_prices(state, share) })
    and fits_events_to_come(state, shares, now)
}

pub spec fn is_served(state: State, share: Share) -> Bool {
  state.graphics.row(share.demand.graphic) is some(graphic) and graphic.current == share.version
}

// No graphic of an archived story that isn't breaking is being served above its minimum.
pub spec fn holds_archived_down(state: State, now: Moment) -> Bool {
  every id: Text {
    if state.graphics.row(id) is some(graphic) and is_archived(state, graphic, now) {
      graphic.current == graphic.minimum
    }
  }
}

// Only the graphic's version may have changed, and with a step down, its wait. It hasn't stepped up
// while it was waiting.
pub spec fn is_only_moved(before: Graphic?, after: Graphic?, now: Moment) -> Bool {
  was = before else return after is none
  graphic = after else return false
  if (graphic.story, graphic.minimum, graphic.is_minimum_set, graphic.wait_minutes)
      != (was.story, was.minimum, was.is_minimum_set, was.wait_minutes) {
    return false
  }

  if graphic.versions != was.versions or graphic.current < was.best_allowed(now) { return false }
  if graphic.current <= was.current { return graphic.wait_ends == was.wait_ends }
  ends = now + 1m * was.wait_minutes
  graphic.wait_ends == max(ends, was.wait_ends else ends)
}

spec fn is_breaking(state: State, share: Share, now: Moment) -> Bool {
  story_of(state, share.demand.graphic) is some(its) and its.is_breaking_news(now)
}

// If it's breaking news, then it couldn't have a better version even with all that ordinary stories
// got above their minimums, apart from other events' reservations.
spec fn spares_breaking_news(state: State, share: Share, shares: [Share], now: Moment) -> Bool {
  if is_breaking(state, share, now) {
    share.is_best_with(shares.sum(it => ordinary_upgrade(state, it, share.demand.event, now)))
  }
}

// If ordinary stories' better versions get any of the available quota, then it covers the whole
// plan and what they keep back, with all of breaking news's keep-back views at the versions that it
// has now.
spec fn leaves_enough_to_stay_up(state: State, shares: [Share], now: Moment) -> Bool {
  if any share in shares { ordinary_upgrade(state, share, none, now) > 0 } {
    shares.sum(it => it.from_available()) + shares.sum(it => it.rest_to_keep_back())
      <= state.monthly_quota - state.promised_in(month.containing(now), now)
  }
}

spec fn ordinary_upgrade(state: State, share: Share, event: Text?, now: Moment) -> Int {
  if is_breaking(state, share, now) { 0 } else { share.taken_from(event) }
}

// The shares take no more than what's neither spent nor held, and no more than each event holds.
// What one keeps back counts as taken, so no other's better version has it.
spec fn fits_quota(state: State, shares: [Share], now: Moment) -> Bool {
  period = month.containing(now)
  shares.sum(it => it.from_available())
      <= max(state.monthly_quota - state.promised_in(period, now), 0)
    and every id: Text {
      shares.sum(it => it.from_event(id)) <= state.held_by(id, period, now)
    }
}

// A better version is paid for in full, and so is the minimum from then until the next boundary. A
// graphic is given no more than its views cost. Unlike `is_fair`, this shares no price with the
// code.
spec fn pays_real_prices(state: State, share: Share) -> Bool {
  graphic = state.graphics.row(share.demand.graphic) else return false
  if share.version > graphic.minimum { return false }
  (near, cost) = (share.demand.near_views, graphic.versions[share.version].cost)
  paid = share.for_minimum.total() + share.for_upgrade.total()
  (better, minimum_cost) = (share.demand.upgrade_views, graphic.versions[graphic.minimum].cost)
  later_price = (share.demand.views - near) * minimum_cost
  share.for_later + share.demand.prepaid_units() <= later_price
    and if share.version < graphic.minimum {
      paid == max(better, 1) * cost + (near - better) * minimum_cost
    } else {
      paid <= near * cost
    }
}

// Events to come pay no more than they hold, and nothing for a story that none of them lists.
spec fn fits_events_to_come(state: State, shares: [Share], now: Moment) -> Bool {
  shares.sum(it => it.demand.prepaid_units()) <= demands.held_to_come(state, now)
    and every share in shares { demands.is_prepaid_only_if_listed(state, share.demand, now) }
}

proof fn has_no_repeats(state: State, shares: [Share]) {
  require is_permutation(shares.map(share => share.demand.graphic), graphic_ids(state))
  claim every later in 0..shares.size {
    every at in 0..later { shares[at].demand.graphic != shares[later].demand.graphic }
  }
}

proof fn breaking_news_comes_first(
  state: State,
  shares: [Share],
  at: Size,
  left: Funds,
  now: Moment,
) {
  require at < shares.size and allocation.comes_first(shares, at, left)
  require shares[at].demand.is_breaking == is_breaking(state, shares[at], now)
  require every earlier in 0..at {
    goes_before(state, shares[earlier].demand.graphic, shares[at].demand.graphic, now)
  }

  claim spares_breaking_news(state, shares[at], shares, now)

  event = shares[at].demand.event
  if is_breaking(state, shares[at], now) {
    // No ordinary story comes before it.
    prove shares[..at + 1].sum(it => ordinary_upgrade(state, it, event, now)) == 0

    // And `comes_first` has already counted all that those after it took.
    prove shares[at + 1..].sum(it => ordinary_upgrade(state, it, event, now))
      <= shares[at + 1..].sum(it => it.taken_from(event))
  }
}

proof fn breaking_news_stays_up(
  state: State,
  shares: [Share],
  before: Funds,
  left: Funds,
  now: Moment,
) {
  require allocation.is_fair(shares, before, left)
  require every share in shares { share.demand.is_breaking == is_breaking(state, share, now) }
  require ledger.are_funds_of(state, month.containing(now), now, before)
  claim leaves_enough_to_stay_up(state, shares, now)
}
