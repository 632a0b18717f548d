// The accounts: what each month has spent, what its events hold, and what it has left.
import error
import ./event { Event }
import ./funds { Funds, unpaid_views }
import ./month { Month }
import ./schedule
import ./state { State, Usage }
import ./values { Cost, Units, Views }

// `spent` includes what events have spent, and `held` is the rest of their reservations.
pub data Balance { quota: Units, spent: Units, held: Size }

pub fn Balance.available(self) -> Units { max(@quota - @spent - @held, 0) }

pub fn Balance.overrun(self) -> Int { max(@spent + @held - @quota, 0) }

pub fn usage_in(state: State, period: Month) -> Usage {
  state.usage.get(period.start) else Usage {}
}

pub fn balance_in(state: State, period: Month, now: Moment) -> Balance {
  claim result.quota == state.monthly_quota and result.spent == state.spent_in(period)
  claim result.held == state.held_in(period, now)

  var held: Size = 0
  for done, id in state.events.all().keys() {
    invariant held == state.events.entries()[..done].sum(entry => entry.1.holding(period, now))

    held += state.events.read(id, event => event.held_in(period, now))
      else panic("it was just listed")
  }

  Balance { quota: state.monthly_quota, spent: usage_in(state, period).spent, held }
}

pub fn funds_at(state: State, now: Moment) -> Funds {
  claim are_funds_of(state, month.containing(now), now, result)

  period = month.containing(now)
  var held = Map<Text, Units>()
  for row in state.events.all() {
    invariant every id: Text {
      (held.get(id) else 0)
        == if _rest.rows_left().has(id) { 0 } else { state.held_by(id, period, now) }
    }

    units = row.read(event => event.held_in(period, now))
    if units > 0 { held[row.key()] = units }
  }

  Funds { available: balance_in(state, period, now).available(), held }
}

// Some views of a story's graphic, at `cost` each. It has no story if that has been deleted.
pub data Charge { story: Text?, views: Views, cost: Cost }

// The views have already happened, so they're recorded whether or not there's quota for them.
pub fn record(edit state: State, charges: [Charge], now: Moment) {
  // The month spends just what the views cost, and they're refused only if that's past its limit.
  claim succeeds == (spent_with(old state, charges, now) <= 1_000_000_000_000_000)
  claim if succeeds {
    state.spent_in(month.containing(now)) == spent_with(old state, charges, now)
  }

  claim every start: Moment {
    start == month.containing(now).start or state.usage.row(start) == (old state).usage.row(start)
  }

  claim pays_only_for_its_own(old state, state, charges, now)
  claim if succeeds and (old state).has_orderly_events() {
    pays_all_it_can(old state, state, charges, now)
  }

  claim every any_month: Month {
    state.held_in(any_month, now) <= (old state).held_in(any_month, now)
  }

  period = month.containing(now)
  payers = schedule.payers(state, now)
  var left = funds_at(state, now), usage = usage_in(state, period)
  for done, charge in charges {
    invariant pays_only_for_its_own(old state, state, charges[..done], now)
    invariant usage.spent == spent_with(old state, charges[..done], now)
    invariant every id: Text { left.held_for(id) == state.held_by(id, period, now) }
    invariant if (old state).has_orderly_events() {
      pays_all_it_can(old state, state, charges[..done], now)
    }

    invariant every any_month: Month {
      state.held_in(any_month, now) <= (old state).held_in(any_month, now)
    }

    price = charge.views * charge.cost
    usage.spent = Units.of(usage.spent + price)
      else fail error.new(422, "a month can't record over 10^15 units", code: "too_many_views")

    payer = if charge.story is some(story) { payers.get(story) } else { none }
    proof is_sole_payer(old state, payer, charge, now)
    payment = left.pay(payer, price)
    if payer is some(id) {
      _ = state.events.update(id, event => event.spent += payment.from_event)
    }

    usage.unpaid_views += unpaid_views(charge.views, charge.cost, payment.total())
  }

  state.usage.put(period.start, usage)
}

// What's available is the quota that's neither spent nor held, and each event has its own share.
pub spec fn are_funds_of(state: State, period: Month, now: Moment, left: Funds) -> Bool {
  left.available == max(state.monthly_quota - state.promised_in(period, now), 0)
    and every id: Text { left.held_for(id) == state.held_by(id, period, now) }
}

// Each event is unchanged, except that it may have spent up to the price of those charges that are
// for its own stories, while it's on.
spec fn pays_only_for_its_own(before: State, after: State, charges: [Charge], now: Moment) -> Bool {
  every id: Text {
    if before.events.row(id) is some(was) {
      after.events.row(id) is some(event)
        and (event.starts, event.ends, event.reserved) == (was.starts, was.ends, was.reserved)
        and event.stories == was.stories
        and event.spent - was.spent <= charges.sum(charge => own_price(was, charge, now))
    }
  }
}

// Each event has spent the whole of that price, or else the whole of its reservation.
spec fn pays_all_it_can(before: State, after: State, charges: [Charge], now: Moment) -> Bool {
  every id: Text {
    if before.events.row(id) is some(was) {
      after.events.row(id) is some(event)
        and event.spent
          == min(was.spent + charges.sum(charge => own_price(was, charge, now)), was.reserved)
    }
  }
}

spec fn spent_with(before: State, charges: [Charge], now: Moment) -> Int {
  before.spent_in(month.containing(now)) + charges.sum(charge => charge.views * charge.cost)
}

// An event that's on is one of this month's, and no other event pays for its stories.
proof fn is_sole_payer(state: State, payer: Text?, charge: Charge, now: Moment) {
  require if charge.story is some(story) {
    schedule.is_payer(state, payer, story, now)
  } else {
    payer is none
  }

  claim every id: Text {
    if state.has_orderly_events() and state.events.row(id) is some(event) {
      own_price(event, charge, now) == (if payer == id { charge.views * charge.cost } else { 0 })
        and if payer == id { event.lies_in(month.containing(now)) and now < event.ends }
    }
  }
}

spec fn own_price(event: Event, charge: Charge, now: Moment) -> Int {
  is_own = charge.story is some(story) and event.lists(story)
  if is_own and event.starts <= now < event.ends { charge.views * charge.cost } else { 0 }
}
