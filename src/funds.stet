// The quota that's left, and how views are paid for from it.
import ./values { Cost, Units }

pub data Funds { available: Units }

// Pays as much of `price` as there's quota for, and returns how much that was.
pub fn Funds.pay(edit self, price: Size) -> Units {
  claim result == min(price, old @available) and @available == old @available - result

  paid = min(price, @available)
  @available -= paid
  paid
}

// How many of `views` are left unpaid by `paid` units. A view that's only partly paid counts.
pub fn unpaid_views(views: Size, cost: Cost, paid: Units) -> Size {
  claim result <= views and (views - result) * cost <= paid
  claim if result > 0 { (views - result + 1) * cost > paid }

  if cost == 0 { 0 } else { max(views - paid / cost, 0) }
}
