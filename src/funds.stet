// The quota that's left, and how views are paid for from it.
import ./values { Cost, Units }

// `available` is for any story. `held` has what's left of each event's reservation, by its id.
pub data Funds { available: Units, held: Map<Text, Units> }

pub data Payment { from_event: Units = 0, from_available: Units = 0 }

pub fn Payment.total(self) -> Size { @from_event + @from_available }

pub fn Funds.held_for(self, event: Text?) -> Units {
  id = event else return 0
  @held.get(id) else 0
}

// The most that a story can spend, if `event` is the one that covers it.
pub fn Funds.reach(self, event: Text?) -> Size { @held_for(event) + @available }

// Pays as much of `price` as there's quota for, using the event's own first.
pub fn Funds.pay(edit self, event: Text?, price: Int) -> Payment {
  require price >= 0
  claim result.from_event == min(price, (old self).held_for(event))
  claim result.total() == min(price, (old self).reach(event))
  claim @available == old @available - result.from_available
  claim every id: Text {
    @held_for(id) == (old self).held_for(id) - if event == id { result.from_event } else { 0 }
  }

  from_event = min(price, @held_for(event))
  from_available = min(price - from_event, @available)
  if event is some(id) { @held[id] = @held_for(event) - from_event }
  @available -= from_available
  Payment { from_event, from_available }
}

// How many of `views` are left unpaid by `paid` units. A view that's only partly paid counts.
pub fn unpaid_views(views: Size, cost: Cost, paid: Size) -> Size {
  claim result <= views and (views - result) * cost <= paid
  claim if result > 0 { (views - result + 1) * cost > paid }

  if cost == 0 { 0 } else { max(views - paid / cost, 0) }
}

// What reservations pay toward a graphic's views. They pay for `views` in full, and each that runs
// out partway through a view leaves one of the `parts`.
pub data Prepaid { views: Size = 0, parts: LargestFirst = [] }

pub type LargestFirst = List<Cost> where every at in 1..it.size { it[at - 1] >= it[at] }

pub fn Prepaid.units(self, cost: Cost) -> Int {
  claim result == @exact_units(cost)

  @views * cost + @parts.sum()
}

// Adds what one reservation pays, for views at `cost` each.
pub fn Prepaid.add(edit self, units: Units, cost: Cost) {
  claim @exact_units(cost) == (old self).exact_units(cost) + units
  claim @views == old @views + whole_views(units, cost)
  claim every count: Size {
    @owed_for(count, cost) == (old self).owed_with(leftover(units, cost), count, cost)
  }

  if units == 0 { return }
  @views += units / cost
  if units % cost > 0 {
    @parts.insert(@parts.partition_point(part => part > units % cost), units % cost)
  }
}

// How many of `views` are left unpaid by these and `paid` available units. Those can finish a part,
// but two parts never make a view, since they're for different events.
pub fn Prepaid.unpaid_of(self, views: Size, cost: Cost, paid: Size) -> Size {
  require @views + @parts.size <= views
  claim result <= views - @views and @owed_for(views - @views - result, cost) <= paid
  claim if result > 0 { @owed_for(views - @views - result + 1, cost) > paid }

  var spare = paid
  for done, part in @parts {
    invariant spare == paid - @owed_for(done, cost)

    if spare + part < cost { return views - @views - done }
    spare -= cost - part
  }

  unpaid_views(views - @views - @parts.size, cost, spare)
}

// For claims, which can't rely on code that might overflow.
pub spec fn Prepaid.exact_units(self, cost: Cost) -> Int { @views * cost + @parts.sum() }

// What it takes to pay for `count` more views, starting with those that are nearest to paid.
spec fn Prepaid.owed_for(self, count: Int, cost: Cost) -> Int {
  count * cost - @parts[..count.clamp(0, @parts.size)].sum()
}

// The same, if there were also a view that has `part` paid, which may be used or passed over.
pub spec fn Prepaid.owed_with(self, part: Int, count: Int, cost: Cost) -> Int {
  if count <= 0 { return 0 }
  min(@owed_for(count, cost), cost - part + @owed_for(count - 1, cost))
}

pub spec fn whole_views(units: Units, cost: Cost) -> Int {
  if cost == 0 { 0 } else { units / cost }
}

pub spec fn leftover(units: Units, cost: Cost) -> Int {
  if cost == 0 { 0 } else { units % cost }
}
