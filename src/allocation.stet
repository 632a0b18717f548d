// Shares out the quota that's left. Every graphic's minimum is paid for first, to the month's end,
// since that will be served whatever happens. Then each graphic in turn gets the best version that
// still fits, until its story's next event starts or ends, or it stops breaking.
//
// In its turn, a graphic also keeps back what it needs to stay at that version afterward, so that
// the graphics behind it don't spend it meanwhile. If breaking news can't keep back all of that in
// its turn, the rest is kept from ordinary stories. Keeping back is only a step in making one plan,
// and the quota stays available. What an event holds is in the accounts, and isn't available.
import ./funds { Funds, Payment, Prepaid }
import ./values { Cost, ExpectedViews, Units }

// What one graphic may need. `current`, `best` and `minimum` are positions in `costs`.
//
// Its near views are those before its story's next event starts or ends, and its later views are
// all the others. If it's breaking news, a better version matters only until it stops breaking.
pub data Demand {
  graphic: Text,
  costs: List<Cost>,
  current: Size = 0,
  best: Size,
  minimum: Size,
  is_breaking: Bool = false,
  views: ExpectedViews,  // in the rest of the month

  near_views: ExpectedViews,
  event: Text?,                  // the one whose reservation pays for the near views
  upgrade_views: ExpectedViews,  // the near views that a better version has to fit for

  prepaid: Prepaid = Prepaid {},       // what events to come pay toward the later views' minimum
  keep_back_views: ExpectedViews = 0,  // the later views that it keeps quota back for
}
  where best <= minimum < costs.size
    and (every version in 0..minimum { costs[version] > costs[version + 1] >= costs[minimum] })
    and upgrade_views <= near_views
    and near_views + prepaid.views + prepaid.parts.size <= views
    and near_views + keep_back_views <= views

pub fn Demand.minimum_cost(self) -> Cost { @costs[@minimum] }

// What the later views need of the available quota, at the minimum.
fn Demand.later_price(self) -> Int {
  claim result + @prepaid_units() + @near_views * @costs[@minimum] == @views * @costs[@minimum]

  (@views - @near_views) * @minimum_cost() - @prepaid.units(@minimum_cost())
}

// What the near views need, to choose this version over the minimum. It's at least one view's
// worth, so that a graphic which nobody is reading isn't left at a version that nothing could pay
// for.
fn Demand.price_of(self, version: Size) -> Int {
  require version < @costs.size

  max(@upgrade_views, 1) * @costs[version] + (@near_views - @upgrade_views) * @minimum_cost()
}

// What the keep-back views need beyond their minimum, to stay at `version`.
fn Demand.units_to_stay_at(self, version: Size) -> Int {
  require version <= @minimum
  claim result == @price_to_stay_at(version)

  @keep_back_views * (@costs[version] - @minimum_cost())
}

// Enough to stay at `version`, or else at the best one below it that's affordable.
fn Demand.units_to_keep_back(self, version: Size, available: Units) -> Units {
  require version <= @minimum
  claim result <= available and result <= @price_to_stay_at(version)
  claim @is_kept_up_by(result, version, available - result)

  for fallback in version..@minimum {
    units = @units_to_stay_at(fallback)
    if units <= available { return units }
  }

  0
}

// `for_minimum` and `for_upgrade` are for the near views. The available quota gives `for_later` to
// the later views at their minimum, and `kept_back` to the keep-back views above it.
pub data Share {
  demand: Demand,
  version: Size,
  for_minimum: Payment,
  for_later: Units,
  for_upgrade: Payment,
  kept_back: Units = 0,
} where demand.best <= version <= demand.minimum

pub fn Share.units(self) -> Int {
  @for_minimum.total()
    + @for_upgrade.total()
    + @for_later
    + @demand.prepaid.units(@demand.minimum_cost())
}

// The month's expected views that there's no quota for, even at the minimum.
pub fn Share.shortfall(self) -> Size {
  claim (@demand.views - result) * @demand.minimum_cost()
    <= @demand.prepaid.exact_units(@demand.minimum_cost()) + @for_minimum.total() + @for_later

  // It's the fewest views that will do.
  claim result <= @demand.views and @can_pay_for(@demand.views - result)
  claim if result > 0 { not @can_pay_for(@demand.views - result + 1) }

  var prepaid = copy @demand.prepaid
  prepaid.add(@for_minimum.from_event, @demand.minimum_cost())
  prepaid.unpaid_of(@demand.views, @demand.minimum_cost(), @for_minimum.from_available + @for_later)
}

// `demands` has the most important first. What goes to no share stays in `left`.
pub fn allocate(demands: [Demand], edit left: Funds) -> List<Share> {
  proved require has_breaking_first(demands)
  claim result.size == demands.size
    and every at in 0..demands.size { result[at].demand == demands[at] }

  claim is_fair(result, old left, left)

  minimums = pay_minimums(demands, edit left)
  upgrade_in_order(minimums, edit left)
}

fn pay_minimums(demands: [Demand], edit left: Funds) -> List<Share> {
  claim result.size == demands.size
    and every at in 0..demands.size { result[at].demand == demands[at] }
  claim adds_up(result, [], old left, left)
  claim every share in result { share.is_at_minimum() and share.is_sound(left) }

  var shares = List<Share>()
  for demand in demands {
    for_minimum = left.pay(demand.event, demand.near_views * demand.minimum_cost())
    for_later = left.pay(none, demand.later_price()).from_available
    shares.push(Share {
      demand,
      version: demand.minimum,
      for_minimum,
      for_later,
      for_upgrade: Payment {},
    })
  }

  shares
}

fn upgrade_in_order(minimums: [Share], edit left: Funds) -> List<Share> {
  proved require every share in minimums { share.is_at_minimum() and share.is_sound(left) }
  proved require has_breaking_first(minimums.map(share => share.demand))
  claim result.size == minimums.size
    and every at in 0..minimums.size { result[at].demand == minimums[at].demand }
  claim adds_up(result, minimums, old left, left)
  claim every share in result { share.is_sound(left) }
  claim every share in result { puts_minimum_first(share, result) }
  claim every at in 0..result.size { comes_first(result, at, left) }
  claim keeps_breaking_news_up(result, left)

  // `kept_for_news` is the rest of what breaking news has to keep back, as far as the available
  // quota goes. It stays in `left`, since other breaking news may still have it.
  var shares = List<Share>(), kept_for_news: Units = 0
  for done, minimum in minimums {
    invariant shares.size == done
      and every at in 0..done { shares[at].demand == minimums[at].demand }
    invariant adds_up(shares, minimums[..done], old left, left)
    invariant every event: Text? { left.reach(event) <= (old left).reach(event) }
    invariant every event: Text? {
      shares.sum(it => it.taken_from(event)) == (old left).reach(event) - left.reach(event)
    }

    invariant every share in shares {
      share.is_minimum_met((old left).reach(share.demand.event), old left.available)
    }

    invariant every share in shares { share.is_sound(left) }
    invariant every at in 0..done { comes_first(shares, at, left) }
    invariant kept_for_news == min(shares.sum(it => it.rest_to_keep_back()), left.available)
    invariant keeps_breaking_news_up(shares, left)

    share = minimum.upgraded(edit left, if minimum.demand.is_breaking { 0 } else { kept_for_news })
    if share.demand.is_breaking {
      rest = share.demand.units_to_stay_at(share.version) - share.kept_back
      kept_for_news = min(kept_for_news + rest, left.available)
    }

    shares.push(share)
  }

  prove shares.sum(it => it.taken_from(none)) == (old left).reach(none) - left.reach(none)
  prove every share in shares { puts_minimum_first(share, shares) } by {
    prove shares.sum(it => it.taken_from(share.demand.event))
      == (old left).reach(share.demand.event) - left.reach(share.demand.event)
    prove left.reach(share.demand.event) <= (old left).reach(share.demand.event)
    prove left.reach(none) <= (old left).reach(none)
  }

  shares
}

// Its better version, and what it keeps back, have to leave `kept_for_news` of the available quota.
fn Share.upgraded(self, edit left: Funds, kept_for_news: Units) -> Share {
  proved require @is_at_minimum() and @is_sound(left) and kept_for_news <= left.available
  claim result.demand == @demand and result.is_sound(left)
  claim result.for_minimum == @for_minimum and result.for_later == @for_later
  claim result.from_available() - @from_available() == old left.available - left.available
  claim every id: Text {
    result.from_event(id) - @from_event(id) == (old left).held_for(id) - left.held_for(id)
  }

  claim every event: Text? {
    left.reach(event) == (old left).reach(event) - result.taken_from(event)
  }

  claim kept_for_news <= left.available
  claim result.is_best_with(left.reach(@demand.event) - kept_for_news)
  claim @demand.is_kept_up_by(result.kept_back, result.version, left.available - kept_for_news)

  for version in @demand.best..@demand.minimum {
    extra = @demand.price_of(version) - @for_minimum.total()
    if extra <= left.reach(@demand.event) - kept_for_news {
      for_upgrade = left.pay(@demand.event, extra)
      to_keep = @demand.units_to_keep_back(version, left.available - kept_for_news)
      kept_back = left.pay(none, to_keep).from_available
      return Share { ..self, version, for_upgrade, kept_back }
    }
  }

  self
}

// The rest of this file defines the terms that the claims use.

// `shares` are a fair division of the funds that there were `before`, and `left` is the rest.
pub spec fn is_fair(shares: [Share], before: Funds, left: Funds) -> Bool {
  // The plan fits, and each reservation goes only to its own event's graphics.
  fits = adds_up(shares, [], before, left) and every share in shares { share.is_sound(left) }

  // No better version gets quota that an unpaid minimum could have used.
  has_minimums_first = every share in shares { puts_minimum_first(share, shares) }

  // No graphic is held down without need, or for the sake of a less important one.
  is_in_turn = every at in 0..shares.size { comes_first(shares, at, left) }
  fits and has_minimums_first and is_in_turn and keeps_breaking_news_up(shares, left)
}

spec fn has_breaking_first(demands: [Demand]) -> Bool {
  every later in 0..demands.size {
    every earlier in 0..later {
      demands[earlier].is_breaking or not demands[later].is_breaking
    }
  }
}

// An ordinary story gets available quota, for a better version or to keep back, only if that leaves
// the rest of what breaking news has to keep back.
spec fn keeps_breaking_news_up(shares: [Share], left: Funds) -> Bool {
  shares.sum(it => it.rest_to_keep_back()) <= left.available
    or every share in shares { share.demand.is_breaking or share.taken_from(none) == 0 }
}

// What breaking news needs to stay at its version, beyond what it kept back in its turn.
pub spec fn Share.rest_to_keep_back(self) -> Int {
  if @demand.is_breaking { @demand.price_to_stay_at(@version) - @kept_back } else { 0 }
}

pub spec fn Share.from_available(self) -> Int {
  @for_minimum.from_available + @for_later + @for_upgrade.from_available + @kept_back
}

pub spec fn Share.from_event(self, id: Text) -> Int {
  if @demand.event == id { @for_minimum.from_event + @for_upgrade.from_event } else { 0 }
}

// Whether it has the quota for this many views at its minimum. Reservations pay for some in full,
// and the available quota has to cover what's owed on the rest.
spec fn Share.can_pay_for(self, views: Int) -> Bool {
  (cost, own) = (@demand.minimum_cost(), @for_minimum.from_event)
  rest = views - @demand.prepaid.views - funds.whole_views(own, cost)
  @demand.prepaid.owed_with(funds.leftover(own, cost), rest, cost)
    <= @for_minimum.from_available + @for_later
}

spec fn Share.near_units(self) -> Int { @for_minimum.total() + @for_upgrade.total() }

// A share is paid in full, apart from views at its minimum for which nothing that they could use is
// left.
spec fn Share.is_paid_or_starved(self, left: Funds) -> Bool {
  if not is_met(@demand.later_price(), @for_later, left.available) { return false }
  if @version < @demand.minimum { return @near_units() == @demand.price_of(@version) }
  is_met(@demand.near_views * @demand.costs[@version], @near_units(), left.reach(@demand.event))
}

spec fn is_met(price: Int, paid: Int, spare: Int) -> Bool {
  paid == price or (paid < price and spare == 0)
}

// It also draws on no reservation unless an event covers it, and keeps back no more than it needs.
spec fn Share.is_sound(self, left: Funds) -> Bool {
  @is_paid_or_starved(left)
    and (@demand.event is not none or @for_minimum.from_event + @for_upgrade.from_event == 0)
    and @kept_back <= @demand.price_to_stay_at(@version)
}

spec fn Share.is_at_minimum(self) -> Bool {
  @version == @demand.minimum and @for_upgrade == Payment {} and @kept_back == 0
}

// What `shares` have beyond `earlier` is what went from `before` to leave `left`, both for the
// available quota and for each reservation.
spec fn adds_up(shares: [Share], earlier: [Share], before: Funds, left: Funds) -> Bool {
  shares.sum(it => it.from_available()) - earlier.sum(it => it.from_available())
      == before.available - left.available
    and every id: Text {
      shares.sum(it => it.from_event(id)) - earlier.sum(it => it.from_event(id))
        == before.held_for(id) - left.held_for(id)
    }
}

// No better version that it's allowed could be had for `spare` more units.
pub spec fn Share.is_best_with(self, spare: Int) -> Bool {
  every version in @demand.best..@version {
    @demand.price_of(version) > @near_units() + @kept_back + spare
  }
}

pub spec fn Demand.price_to_stay_at(self, version: Int) -> Int {
  @keep_back_views * ((@costs.get(version) else 0) - @costs[@minimum])
}

// `kept` pays for every version from this one down that `spare` more units could.
spec fn Demand.is_kept_up_by(self, kept: Int, version: Int, spare: Int) -> Bool {
  every fallback in version..@minimum { not (kept < @price_to_stay_at(fallback) <= kept + spare) }
}

// What this share's upgrade took that a graphic of `event` could have used.
pub spec fn Share.taken_from(self, event: Text?) -> Int {
  reserved = if @demand.event == event { @for_upgrade.from_event } else { 0 }
  @for_upgrade.from_available + @kept_back + reserved
}

// Its minimum is paid for all month, unless there's nothing spare for its near or later views.
spec fn Share.is_minimum_met(self, near_spare: Int, later_spare: Int) -> Bool {
  is_met(@demand.near_views * @demand.minimum_cost(), @for_minimum.total(), near_spare)
    and is_met(@demand.later_price(), @for_later, later_spare)
}

spec fn puts_minimum_first(share: Share, shares: [Share]) -> Bool {
  share.is_minimum_met(
    shares.sum(it => it.taken_from(share.demand.event)),
    shares.sum(it => it.taken_from(none)),
  )
}

// A better version wouldn't fit, for its near views or its keep-back ones, even if no later graphic
// were above its minimum. An ordinary story has to leave what's kept for breaking news.
pub spec fn comes_first(shares: [Share], at: Size, left: Funds) -> Bool {
  if at >= shares.size { return false }
  (share, event) = (shares[at], shares[at].demand.event)
  spare = left.reach(none) + shares[at + 1..].sum(it => it.taken_from(none))
  needed = if share.demand.is_breaking { 0 } else { shares[..at].sum(it => it.rest_to_keep_back()) }
  reach = left.reach(event) + shares[at + 1..].sum(it => it.taken_from(event))
  share.is_best_with(reach - min(needed, spare))
    and share.demand.is_kept_up_by(share.kept_back, share.version, spare - min(needed, spare))
}

pub spec fn Demand.prepaid_units(self) -> Int { @prepaid.exact_units(@costs[@minimum]) }
