// Makes a plan from the stored data. ranking.stet puts the graphics in order, demands.stet says
// what each may need, allocation.stet shares out the quota, and serving.stet puts the result into
// effect.
import ./allocation { Share }
import ./demands { has_forecast_views }
import ./forecaster { Forecaster }
import ./funds { Funds }
import ./ledger
import ./plan_terms {
  fits_events_to_come, fits_quota, is_in_rank_order, is_plan_of, leaves_enough_to_stay_up,
  pays_real_prices, spares_breaking_news,
}
import ./serving { holds_archived_down, is_only_moved, is_served }
import ./state { State }

// Each graphic's share of the rest of the month, the most important first.
pub fn plan(state: State, now: Moment) -> List<Share> { plan_from(state, now, now) }

// The plan that would be made at `start`, going by the traffic that's known `now`.
pub fn plan_from(state: State, now: Moment, start: Moment) -> List<Share> {
  claim is_plan_of(state, result, start)
  claim every share in result {
    forecaster = Forecaster { fitted_at: now, counts_from: start }
    has_forecast_views(state, share.demand, forecaster, start)
  }

  // It shares out the quota that's really left.
  claim any left: Funds {
    allocation.is_fair(result, ledger.funds_at(state, start), left)
  }

  claim fits_quota(state, result, start)
  claim leaves_enough_to_stay_up(state, result, start)
  claim is_in_rank_order(state, result, start)
  claim every share in result { spares_breaking_news(state, share, result, start) }
  claim every share in result { pays_real_prices(state, share) }
  claim fits_events_to_come(state, result, start)

  var left = ledger.funds_at(state, start)
  spec before = left
  shares = share_out(state, edit left, Forecaster { fitted_at: now, counts_from: start }, start)
  proof plan_terms.breaking_news_stays_up(state, shares, before, left, start)
  shares
}

// The plan that would be made at `start` with these funds. What goes to no share stays in `left`.
pub fn share_out(
  state: State,
  edit left: Funds,
  forecaster: Forecaster,
  start: Moment,
) -> List<Share> {
  claim is_plan_of(state, result, start)
  claim every share in result { has_forecast_views(state, share.demand, forecaster, start) }
  claim allocation.is_fair(result, old left, left)
  claim is_in_rank_order(state, result, start)
  claim every share in result { spares_breaking_news(state, share, result, start) }
  claim every share in result { pays_real_prices(state, share) }
  claim fits_events_to_come(state, result, start)

  wanted = demands.of_graphics(state, forecaster, start)
  shares = allocation.allocate(wanted, edit left)
  prove shares.map(share => share.demand.graphic) == wanted.map(demand => demand.graphic)
  prove every at in 0..shares.size { spares_breaking_news(state, shares[at], shares, start) } by {
    plan_terms.breaking_news_comes_first(state, shares, at, left, start)
  }

  shares
}

// Every change that could alter the plan ends with this.
pub fn replan(edit state: State, now: Moment) {
  claim every share in plan_from(old state, now, now) { is_served(state, share) }
  claim holds_archived_down(state, now)
  claim every id: Text {
    is_only_moved((old state).graphics.row(id), state.graphics.row(id), now)
  }

  claim identical(state, State { ..old state, graphics: state.graphics })

  shares = plan(state, now)
  _ = serving.put_into_effect(edit state, shares, now)
}
