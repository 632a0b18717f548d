// The accounts: what each month has spent, and what it has left.
import error
import ./funds { Funds, unpaid_views }
import ./month { Month }
import ./state { State, Usage }
import ./values { Cost, Units, Views }

pub data Balance { quota: Units, spent: Units }

pub fn Balance.available(self) -> Units { max(@quota - @spent, 0) }

pub fn Balance.overrun(self) -> Int { max(@spent - @quota, 0) }

pub fn usage_in(state: State, period: Month) -> Usage {
  state.usage.get(period.start) else Usage {}
}

pub fn balance_in(state: State, period: Month) -> Balance {
  Balance { quota: state.monthly_quota, spent: usage_in(state, period).spent }
}

pub fn funds_in(state: State, period: Month) -> Funds {
  Funds { available: balance_in(state, period).available() }
}

// Some views that were served, at `cost` each.
pub data Charge { views: Views, cost: Cost }

// The views have already happened, so they're recorded whether or not there's quota for them.
pub fn record(edit state: State, charges: [Charge], now: Moment) {
  period = month.containing(now)
  var left = funds_in(state, period), usage = usage_in(state, period)
  for charge in charges {
    price = charge.views * charge.cost
    paid = left.pay(price)
    usage.spent = Units.of(usage.spent + price)
      else fail error.new(422, "a month can't record over 10^15 units", code: "too_many_views")
    usage.unpaid_views += unpaid_views(charge.views, charge.cost, paid)
  }

  state.usage.put(period.start, usage)
}
