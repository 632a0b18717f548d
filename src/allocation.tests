fn demand_for(views: ExpectedViews, minimum: Size = 2, event: Text? = none) -> Demand {
  Demand {
    graphic: "map",
    costs: [10, 2, 0],
    best: 0,
    minimum,
    views,
    near_views: views,
    upgrade_views: views,
    event,
  }
}

fn shares_of(demands: [Demand], available: Int, held: Int = 0) -> List<Share> {
  var left = Funds { available, held: Map() }
  left.held["election"] = held
  allocate(demands, edit left)
}

fn versions_of(demands: [Demand], available: Int, held: Int = 0) -> List<Size> {
  shares_of(demands, available, held).map(share => share.version)
}

test "the least important graphic steps down first, and no further than it has to" {
  demands = [demand_for(100), demand_for(100)]
  expect versions_of(demands, 2_000) == [0, 0]
  expect versions_of(demands, 1_999) == [0, 1]
  expect versions_of(demands, 1_199) == [0, 2]
  expect versions_of(demands, 999) == [1, 1]
  expect versions_of(demands, 0) == [2, 2]
}

test "a minimum is paid for before a more important graphic's better version" {
  expect versions_of([demand_for(100), demand_for(100, minimum: 1)], 1_000) == [1, 1]
}

test "a shortfall is rounded up to whole views, and falls on the least important" {
  demands = [demand_for(100, minimum: 0), demand_for(100, minimum: 0)]
  expect shares_of(demands, 1_999).map(share => share.shortfall()) == [0, 1]
  expect shares_of(demands, 985).map(share => share.shortfall()) == [2, 100]
}

test "a reservation helps only its own event, which may also use what's available" {
  demands = [demand_for(100, minimum: 1), demand_for(100, event: "election")]
  expect versions_of(demands, available: 0, held: 5_000) == [1, 0]
  expect shares_of(demands, available: 0, held: 5_000)[0].shortfall() == 100
  expect versions_of(demands, available: 600, held: 600) == [1, 0]
}

test "a graphic with no readers needs quota for one view, but has no shortfall" {
  expect versions_of([demand_for(0)], 10) == [0]
  expect versions_of([demand_for(0)], 9) == [1]
  expect shares_of([demand_for(0, minimum: 0)], 0)[0].shortfall() == 0
}

test "available quota can finish a view that a reservation began, but another reservation can't" {
  demand = Demand {
    ..demand_for(3, minimum: 0),
    near_views: 1,
    upgrade_views: 1,
    event: "election",
    prepaid: Prepaid { parts: [8] },
  }

  expect shares_of([demand], available: 0, held: 5)[0].shortfall() == 3
  expect shares_of([demand], available: 2, held: 5)[0].shortfall() == 2
  expect shares_of([demand], available: 7, held: 5)[0].shortfall() == 1
  expect shares_of([demand], available: 17, held: 5)[0].shortfall() == 0
}

test "a minimum's later views are paid for before any better version" {
  demands = [
    demand_for(10),
    Demand { ..demand_for(100, minimum: 1), near_views: 1, upgrade_views: 1 },
  ]
  expect versions_of(demands, 219) == [2, 0]
  expect versions_of(demands, 220) == [1, 1]
  expect versions_of(demands, 199) == [2, 1]
}

// It has 10 views before its event ends, and 100 after.
fn demand_with_event(is_breaking: Bool = false) -> Demand {
  Demand { ..demand_for(110), near_views: 10, upgrade_views: 10, keep_back_views: 100, is_breaking }
}

test "an ordinary story keeps back enough for one of its versions, and leaves the rest to others" {
  demands = [demand_with_event(), demand_for(10)]
  for (available, kept, next) in [
    (1_200, 1_000, 0),
    (1_100, 1_000, 2),
    (1_099, 200, 0),
    (299, 0, 0),
  ] {
    shares = shares_of(demands, available)
    expect (shares[0].version, shares[0].kept_back, shares[1].version) == (0, kept, next)
  }
}

test "an ordinary story can't keep back what breaking news still needs" {
  demands = [
    demand_with_event(is_breaking: true),
    Demand { ..demand_with_event(), event: "election" },
  ]
  shares = shares_of(demands, available: 900, held: 100)
  expect shares.map(share => (share.version, share.kept_back)) == [(0, 200), (0, 0)]
}

test "breaking news may need more between them than an Int can hold" {
  busiest = Demand {
    ..demand_for(2_000_000_000_000),
    costs: [1_000_000, 1, 0],
    near_views: 1,
    upgrade_views: 1,
    is_breaking: true,
    keep_back_views: 1_999_999_999_999,
  }

  demands = List.filled(5, busiest) + [demand_for(0)]
  expect versions_of(demands, 9_000_000) == [0, 0, 0, 0, 0, 2]
}

type Position = Int where 0 <= it <= 2
type Few = Int where 0 <= it <= 12
type Small = Int where 0 <= it <= 200
data Drawn { one: Position, other: Position, views: Few, is_in_event: Bool }

// Tries every choice of versions, in order of preference, and returns the first that fits.
fn first_that_fits(demands: [Demand], available: Int, held: Int) -> List<Size>? {
  for choice in 0..Int(3).pow(demands.size) {
    var versions = List<Size>(), is_allowed = true, for_event = 0, for_others = 0
    for at, demand in demands {
      version = choice / Int(3).pow(demands.size - 1 - at) % 3
      versions.push(version)
      is_allowed = is_allowed and demand.best <= version <= demand.minimum
      views = if version < demand.minimum { max(demand.views, 1) } else { demand.views }
      units = views * demand.costs[version]
      if demand.event is none { for_others += units } else { for_event += units }
    }

    if is_allowed and for_others + max(for_event - held, 0) <= available { return versions }
  }

  none
}

test "the versions are those that an exhaustive search prefers" (
  drawn: [Drawn; 4],
  available: Small,
  held: Small,
) {
  demands = drawn.map(it => Demand {
    graphic: "map",
    costs: [9, 4, 1],
    best: min(it.one, it.other),
    minimum: max(it.one, it.other),
    views: it.views,
    near_views: it.views,
    upgrade_views: it.views,
    event: if it.is_in_event { "election" } else { none },
  })

  shares = shares_of(demands, available, held)
  expected = first_that_fits(demands, available, held)
  expect shares.any(share => share.shortfall() > 0) == (expected is none)
  if expected is some(versions) { expect shares.map(share => share.version) == versions }
  for share in shares {
    if expected is none and share.demand.event is none {
      expect share.version == share.demand.minimum
    }
  }
}
