// These tests break the rules in `State.rules` on purpose. The routes don't, so nothing else would
// notice if a rule were weakened.
import ./access
import ./samples { full_map }

const start = Moment.epoch()

// Returns whether the rules allow this edit at `now`, if the graphic "map" was stepped down at
// `start`.
fn is_allowed(now: Moment, make_edit: fn(edit State)) -> Bool {
  var before = State {}, map = full_map("flood")
  map.move_to(1, start)
  before.stories.put("flood", Story { published_at: start, priority: 5 })
  before.graphics.put("map", map)
  is_allowed_from(before, now, make_edit)
}

fn is_allowed_from(before: State, now: Moment, role: Int = 0, make_edit: fn(edit State)) -> Bool {
  var after = copy before, tx = saved_state.fake_tx("", now, role)
  make_edit(edit after)
  saved_state.run_rules(before, after, edit tx)
  tx.broken_rule is none
}

test "a waiting graphic is neither stepped up nor deleted" {
  for (now, is_over) in [(start + 59m, false), (start + 1h, true)] {
    expect is_allowed(now, state => state.graphics.put("map", full_map("flood"))) == is_over
    expect is_allowed(now, state => state.graphics.remove("map")) == is_over
  }
}

test "a step down starts a whole waiting period" {
  for (stepped_at, is_whole) in [(start + 119m, false), (start + 2h, true)] {
    expect is_whole == is_allowed(start + 2h, state => {
      _ = state.graphics.update("map", map => map.move_to(2, stepped_at))
    })
  }
}

test "a graphic always has its story" {
  expect not is_allowed(start, state => state.graphics.put("other", full_map("fire")))
  expect not is_allowed(start, state => state.stories.remove("flood"))
}

test "there may be 10,000 graphics and no more" {
  graphics = each(10_000, 10_001)
  expect (graphics == 10_000) == is_allowed(start, state => {
    for number in 1..graphics { state.graphics.put("{number}", full_map("flood")) }
  })
}

test "there may be 1,000 events and no more" {
  events = each(1_000, 1_001)
  event = Event { starts: start, ends: start + 1h, stories: [], reserved: 0 }
  expect (events == 1_000) == is_allowed(start, state => {
    for number in 0..events { state.events.put("{number}", event) }
  })
}

test "a deleted graphic is remembered with its own story, costs and time, or not at all" {
  now = start + 1h
  truth = DeletedGraphic {
    story: "flood",
    versions: full_map("flood").versions,
    deleted_at: now,
    order: "1",
  }

  deleted = each(
    truth,
    DeletedGraphic { ..truth, story: "fire" },
    DeletedGraphic { ..truth, story: none },
    DeletedGraphic { ..truth, versions: [truth.versions[0]] },
    DeletedGraphic { ..truth, deleted_at: start },
  )

  expect (deleted == truth) == is_allowed(now, state => {
    state.graphics.remove("map")
    state.deleted_graphics.put("map", deleted)
  })
}

test "a story isn't deleted while a deleted graphic still names it" {
  expect not is_allowed(start + 1h, state => {
    deletions.delete_graphic(edit state, "map", "1", start + 1h)
    state.stories.remove("flood")
  })
}

test "an id isn't both registered and remembered" {
  expect not is_allowed(start + 1h, state => {
    deletions.delete_graphic(edit state, "map", "1", start + 1h)
    state.graphics.put("map", full_map("flood"))
  })
}

test "a graphic doesn't move to another story" {
  expect not is_allowed(start + 1h, state => {
    state.stories.put("fire", Story { published_at: start, priority: 5 })
    state.graphics.put("map", full_map("fire"))
  })
}

test "a deleted graphic's id goes only to its own story, until it's forgotten" {
  owner: Text? = each(some("flood"), some("fire"), none)
  (now, is_forgotten) = each((start + 168h - 1ms, false), (start + 168h, true))
  var before = State {}
  before.stories.put("flood", Story { published_at: start, priority: 5 })
  before.deleted_graphics.put("map", DeletedGraphic {
    story: owner,
    versions: full_map("flood").versions,
    deleted_at: start,
    order: "1",
  })

  expect (owner == "flood" or is_forgotten) == is_allowed_from(before, now, state => {
    state.deleted_graphics.remove("map")
    state.graphics.put("map", full_map("flood"))
  })
}

fn map_with_minimum(position: Size?) -> Graphic {
  var map = full_map("flood")
  if position is some(minimum) { expect map.set_minimum(minimum, start) }
  map
}

test "only an editor sets a minimum, changes it or takes it away" {
  minimums: List<Size?> = [none, some(1), some(2)]
  (earlier, later, role) = (each(minimums), each(minimums), each(0..=3))
  var before = State {}
  before.stories.put("flood", Story { published_at: start, priority: 5 })
  before.graphics.put("map", map_with_minimum(earlier))
  expect (earlier == later or role == access.editor_role) == is_allowed_from(
    before,
    start,
    role,
    state => state.graphics.put("map", map_with_minimum(later)),
  )
}
