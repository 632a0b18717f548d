import ./samples { at, full_map }

test "a waiting period runs from the last step down, and ends on time" {
  noon = at("2027-03-01T12:00:00Z")
  var map = full_map("flood")
  map.move_to(1, noon)
  expect map.best_allowed(noon + 59m) == 1 and map.best_allowed(noon + 1h) == 0
  map.move_to(2, noon + 30m)
  expect map.best_allowed(noon + 89m) == 2 and map.best_allowed(noon + 90m) == 0
}

test "a shorter wait doesn't cut the running one short" {
  noon = at("2027-03-01T12:00:00Z")
  var map = full_map("flood")
  map.move_to(1, noon)
  map.wait_minutes = 1
  map.move_to(2, noon + 1m)
  expect map.wait_ends == noon + 1h
}

test "a minimum can hold a waiting graphic where it is, but can't lift it" {
  noon = at("2027-03-01T12:00:00Z")
  var map = full_map("flood")
  map.move_to(1, noon)
  expect not map.set_minimum(0, noon + 59m)
  expect map.set_minimum(1, noon + 59m)
  expect map.set_minimum(0, noon + 1h) and map.current == 0
}
