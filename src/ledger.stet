// The accounts: what each month has spent, what its events hold, and what it has left.
import error
import ./event { Event }
import ./funds { Funds, unpaid_views }
import ./month { Month }
import ./state { State, Usage }
import ./values { Cost, Units, Views }

// `spent` includes what events have spent, and `held` is the rest of their reservations.
pub data Balance { quota: Units, spent: Units, held: Size }

pub fn Balance.available(self) -> Units { max(@quota - @spent - @held, 0) }

pub fn Balance.overrun(self) -> Int { max(@spent + @held - @quota, 0) }

pub fn usage_in(state: State, period: Month) -> Usage {
  state.usage.get(period.start) else Usage {}
}

pub fn balance_in(state: State, period: Month, now: Moment) -> Balance {
  claim result.quota == state.monthly_quota and result.spent == state.spent_in(period)
  claim result.held == state.held_in(period, now)

  var held: Size = 0
  for done, id in state.events.all().keys() {
    invariant held == state.events.entries()[..done].sum(entry => entry.1.holding(period, now))

    held += state.events.read(id, event => event.held_in(period, now))
      else panic("it was just listed")
  }

  Balance { quota: state.monthly_quota, spent: usage_in(state, period).spent, held }
}

pub fn funds_at(state: State, now: Moment) -> Funds {
  claim are_funds_of(state, month.containing(now), now, result)

  period = month.containing(now)
  var held = Map<Text, Units>()
  for row in state.events.all() {
    invariant every id: Text {
      (held.get(id) else 0)
        == if _rest.rows_left().has(id) { 0 } else { state.held_by(id, period, now) }
    }

    units = row.read(event => event.held_in(period, now))
    if units > 0 { held[row.key()] = units }
  }

  Funds { available: balance_in(state, period, now).available(), held }
}

// The ids of the story's first `count` events that end after `now`. A story's events never overlap,
// so these are also the first to start.
pub fn next_events(state: State, story: Str, now: Moment, count: Int) -> List<Text> {
  state.events.all_by(it => it.story_and_end).under(story).after((story, now)).limit(count).keys()
}

// The id of the event whose reservation pays for this story now.
pub fn event_for(state: State, story: Str, now: Moment) -> Text? {
  claim if result is some(id) {
    state.events.row(id) is some(event) and event.covers(story, now)
  }

  id = try next_events(state, story, now, 1).first()
  if state.events.read(id, event => event.covers(story, now)) == true { id } else { none }
}

// Some views of a story's graphic, at `cost` each.
pub data Charge { story: Text, views: Views, cost: Cost }

// The views have already happened, so they're recorded whether or not there's quota for them.
pub fn record(edit state: State, charges: [Charge], now: Moment) {
  claim pays_only_for_its_own(old state, state, charges, now)
  claim every any_month: Month {
    state.held_in(any_month, now) <= (old state).held_in(any_month, now)
  }

  period = month.containing(now)
  var left = funds_at(state, now), usage = usage_in(state, period)
  for done, charge in charges {
    invariant pays_only_for_its_own(old state, state, charges[..done], now)
    invariant every any_month: Month {
      state.held_in(any_month, now) <= (old state).held_in(any_month, now)
    }

    price = charge.views * charge.cost
    usage.spent = Units.of(usage.spent + price)
      else fail error.new(422, "a month can't record over 10^15 units", code: "too_many_views")

    payer = event_for(state, charge.story, now)
    payment = left.pay(payer, price)
    if payer is some(id) {
      _ = state.events.update(id, event => event.spent += payment.from_event)
    }

    usage.unpaid_views += unpaid_views(charge.views, charge.cost, payment.total())
  }

  state.usage.put(period.start, usage)
}

// What's available is the quota that's neither spent nor held, and each event has its own share.
pub spec fn are_funds_of(state: State, period: Month, now: Moment, left: Funds) -> Bool {
  left.available == max(state.monthly_quota - state.promised_in(period, now), 0)
    and every id: Text { left.held_for(id) == state.held_by(id, period, now) }
}

// Each event is unchanged, except that it may have spent up to the price of those charges that are
// for its own stories, while it's on.
spec fn pays_only_for_its_own(before: State, after: State, charges: [Charge], now: Moment) -> Bool {
  every id: Text {
    if before.events.row(id) is some(was) {
      after.events.row(id) is some(event)
        and (event.starts, event.ends, event.reserved) == (was.starts, was.ends, was.reserved)
        and event.stories == was.stories
        and event.spent - was.spent <= charges.sum(charge => own_price(was, charge, now))
    }
  }
}

spec fn own_price(event: Event, charge: Charge, now: Moment) -> Int {
  is_own = any story in event.stories { story[..] == charge.story[..] }
  if is_own and event.starts <= now < event.ends { charge.views * charge.cost } else { 0 }
}
