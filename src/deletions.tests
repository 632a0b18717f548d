import ./samples { full_map }

const start = Moment.epoch()

fn add_and_delete(edit state: State, id: Str, order: Int) {
  state.graphics.put(id, full_map("flood"))
  delete_graphic(edit state, id, order.zero_pad(5), start)
}

test "a graphic is remembered until just seven days after it's deleted" {
  var state = State {}
  add_and_delete(edit state, "map", 0)
  expect remembered(state, "map", start + 168h - 1us) is not none
  expect remembered(state, "map", start + 168h) is none
}

test "past 10,000, the graphic that was deleted first is forgotten, whatever its id" {
  var state = State {}
  for order in 0..10_000 {
    add_and_delete(edit state, "{(order + 5_000) % 10_000}", order)
  }

  expect remembered(state, "5000", start) is not none

  add_and_delete(edit state, "map", 10_000)
  expect remembered(state, "5000", start) is none and remembered(state, "map", start) is not none
  expect state.deleted_graphics.size() == 10_000
}
