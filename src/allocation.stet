// Shares out the quota that's left. Every graphic's minimum is paid for first, since that will be
// served whatever happens. Then each graphic in turn gets the best version that still fits.
import ./funds { Funds, Payment, unpaid_views }
import ./values { Cost, ExpectedViews }

// What one graphic may need. `best` and `minimum` are positions in `costs`, and `event` is the one
// whose reservation pays for it.
pub data Demand {
  graphic: Text,
  costs: List<Cost>,
  best: Size,
  minimum: Size,
  views: ExpectedViews,
  event: Text?,
}
  where best <= minimum < costs.size
    and (every version in 0..minimum { costs[version] > costs[minimum] })

// The quota that's needed to choose this version over the minimum. It's at least one view's worth,
// so that a graphic which nobody is reading isn't left at a version that nothing could pay for.
fn Demand.price_of(self, version: Size) -> Int {
  require version < @costs.size

  max(@views, 1) * @costs[version]
}

pub data Share { demand: Demand, version: Size, for_minimum: Payment, for_upgrade: Payment }
  where demand.best <= version <= demand.minimum

pub fn Share.units(self) -> Size { @for_minimum.total() + @for_upgrade.total() }

// The expected views that there's no quota for.
pub fn Share.shortfall(self) -> Size {
  unpaid_views(@demand.views, @demand.costs[@version], @units())
}

// `demands` has the most important first. What isn't needed stays in `left`.
pub fn allocate(demands: [Demand], edit left: Funds) -> List<Share> {
  var shares = List<Share>()
  for demand in demands {
    for_minimum = left.pay(demand.event, demand.views * demand.costs[demand.minimum])
    shares.push(Share { demand, version: demand.minimum, for_minimum, for_upgrade: Payment {} })
  }

  for edit share in shares { share.upgrade(edit left) }
  shares
}

fn Share.upgrade(edit self, edit left: Funds) {
  for version in @demand.best..@demand.minimum {
    extra = @demand.price_of(version) - @for_minimum.total()
    if extra <= left.reach(@demand.event) {
      @for_upgrade = left.pay(@demand.event, extra)
      @version = version
      return
    }
  }
}
