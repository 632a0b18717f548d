// The terms that planner.stet's claims use, and then their lemmas. None of this runs. Each is about
// a plan that's made at `start`.
import ./allocation { Share }
import ./demands
import ./funds { Funds }
import ./ledger
import ./month
import ./ranking { goes_before, graphic_ids, story_of }
import ./state { State }

// It has every graphic once, as it's stored.
pub spec fn is_plan_of(state: State, shares: [Share], start: Moment) -> Bool {
  is_permutation(shares.map(share => share.demand.graphic), graphic_ids(state))
    and every share in shares { demands.matches_stored_graphic(state, share.demand, start) }
}

pub spec fn is_in_rank_order(state: State, shares: [Share], start: Moment) -> Bool {
  every later, share in shares {
    every earlier in 0..later {
      goes_before(state, shares[earlier].demand.graphic, share.demand.graphic, start)
    }
  }
}

spec fn is_breaking(state: State, share: Share, start: Moment) -> Bool {
  story_of(state, share.demand.graphic) is some(its) and its.is_breaking_news(start)
}

// If it's breaking news, then it couldn't have a better version even with all that ordinary stories
// got above their minimums, apart from other events' reservations.
pub spec fn spares_breaking_news(
  state: State,
  share: Share,
  shares: [Share],
  start: Moment,
) -> Bool {
  if is_breaking(state, share, start) {
    share.is_best_with(shares.sum(it => ordinary_upgrade(state, it, share.demand.event, start)))
  }
}

// If ordinary stories' better versions get any of the available quota, then it covers the whole
// plan and what they keep back, with all of breaking news's keep-back views at the versions that it
// has now.
pub spec fn leaves_enough_to_stay_up(state: State, shares: [Share], start: Moment) -> Bool {
  if any share in shares { ordinary_upgrade(state, share, none, start) > 0 } {
    shares.sum(it => it.from_available()) + shares.sum(it => it.rest_to_keep_back())
      <= state.monthly_quota - state.promised_in(month.containing(start), start)
  }
}

spec fn ordinary_upgrade(state: State, share: Share, event: Text?, start: Moment) -> Int {
  if is_breaking(state, share, start) { 0 } else { share.taken_from(event) }
}

// The shares take no more than what's neither spent nor held, and no more than each event holds.
// What one keeps back counts as taken, so no other's better version has it.
pub spec fn fits_quota(state: State, shares: [Share], start: Moment) -> Bool {
  period = month.containing(start)
  shares.sum(it => it.from_available())
      <= max(state.monthly_quota - state.promised_in(period, start), 0)
    and every id: Text {
      shares.sum(it => it.from_event(id)) <= state.held_by(id, period, start)
    }
}

// A better version is paid for in full, and so is the minimum from then until the next boundary. A
// graphic is given no more than its views cost. Unlike `is_fair`, this shares no price with the
// code.
pub spec fn pays_real_prices(state: State, share: Share) -> Bool {
  graphic = state.graphics.row(share.demand.graphic) else return false
  if share.version > graphic.minimum { return false }
  (near, cost) = (share.demand.near_views, graphic.versions[share.version].cost)
  paid = share.for_minimum.total() + share.for_upgrade.total()
  (better, minimum_cost) = (share.demand.upgrade_views, graphic.versions[graphic.minimum].cost)
  later_price = (share.demand.views - near) * minimum_cost
  share.for_later + share.demand.prepaid_units() <= later_price
    and if share.version < graphic.minimum {
      paid == max(better, 1) * cost + (near - better) * minimum_cost
    } else {
      paid <= near * cost
    }
}

// Events to come pay no more than they hold, and nothing for a story that none of them lists.
pub spec fn fits_events_to_come(state: State, shares: [Share], start: Moment) -> Bool {
  shares.sum(it => it.demand.prepaid_units()) <= demands.held_to_come(state, start)
    and every share in shares {
      demands.is_prepaid_only_if_listed(state, share.demand, start)
    }
}

pub proof fn breaking_news_comes_first(
  state: State,
  shares: [Share],
  at: Size,
  left: Funds,
  start: Moment,
) {
  require at < shares.size and allocation.comes_first(shares, at, left)
  require shares[at].demand.is_breaking == is_breaking(state, shares[at], start)
  require every earlier in 0..at {
    goes_before(state, shares[earlier].demand.graphic, shares[at].demand.graphic, start)
  }

  claim spares_breaking_news(state, shares[at], shares, start)

  event = shares[at].demand.event
  if is_breaking(state, shares[at], start) {
    // No ordinary story comes before it.
    prove shares[..at + 1].sum(it => ordinary_upgrade(state, it, event, start)) == 0

    // And `comes_first` has already counted all that those after it took.
    prove shares[at + 1..].sum(it => ordinary_upgrade(state, it, event, start))
      <= shares[at + 1..].sum(it => it.taken_from(event))
  }
}

pub proof fn breaking_news_stays_up(
  state: State,
  shares: [Share],
  before: Funds,
  left: Funds,
  start: Moment,
) {
  require allocation.is_fair(shares, before, left)
  require every share in shares { share.demand.is_breaking == is_breaking(state, share, start) }
  require ledger.are_funds_of(state, month.containing(start), start, before)
  claim leaves_enough_to_stay_up(state, shares, start)
}
