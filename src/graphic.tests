import ./samples { at, full_map }

test "a waiting period runs from the last step down, and ends on time" {
  noon = at("2027-03-01T12:00:00Z")
  var map = full_map("flood")
  map.move_to(1, noon)
  expect map.best_allowed(noon + 59m) == 1 and map.best_allowed(noon + 1h) == 0
  map.move_to(2, noon + 30m)
  expect map.best_allowed(noon + 89m) == 2 and map.best_allowed(noon + 90m) == 0
}

test "a shorter wait doesn't cut the running one short" {
  noon = at("2027-03-01T12:00:00Z")
  var map = full_map("flood")
  map.move_to(1, noon)
  map.wait_minutes = 1
  map.move_to(2, noon + 1m)
  expect map.wait_ends == noon + 1h
}

test "a minimum can hold a waiting graphic where it is, but can't lift it" {
  noon = at("2027-03-01T12:00:00Z")
  var map = full_map("flood")
  map.move_to(1, noon)
  expect not map.set_minimum(0, noon + 59m)
  expect map.set_minimum(1, noon + 59m)
  expect map.set_minimum(0, noon + 1h) and map.current == 0
}

fn minimum_after_adding_still(take map: Graphic) -> Size {
  expect map.revise(full_map("flood").versions)
  map.minimum
}

test "a graphic that was stored without saying so counts as having its minimum set" {
  versions = copy full_map("flood").versions[..2]
  expect minimum_after_adding_still(Graphic { story: "flood", versions, current: 0, minimum: 1 })
    == 1
}

test "a minimum that's refused hasn't been set" {
  noon = at("2027-03-01T12:00:00Z")
  var map = Graphic("flood", copy full_map("flood").versions[..2])
  for position in 0..2 { map.move_to(position, noon) }
  expect not map.set_minimum(0, noon)
  expect minimum_after_adding_still(map) == 2
}
