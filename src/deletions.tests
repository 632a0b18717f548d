// How a deleted graphic is remembered, and what then becomes of its views and its id.
import tasks
import server/scenarios { Reply, day }
import ./newsroom {
  editor, page_server, publish, quota, register, report, report_of, report_with_key, set_quota,
  with_server,
}
import ./samples { full_map }

with scenarios

const start = Moment.epoch()

fn add_and_delete(edit state: State, id: Str, order: Int) {
  state.graphics.put(id, full_map("flood"))
  delete_graphic(edit state, id, order.zero_pad(5), start)
}

test "a graphic is remembered until just seven days after it's deleted" {
  var state = State {}
  add_and_delete(edit state, "map", 0)
  expect remembered(state, "map", start + 168h - 1us) is not none
  expect remembered(state, "map", start + 168h) is none
}

test "past 10,000, the graphic that was deleted first is forgotten, whatever its id" {
  var state = State {}
  for order in 0..10_000 {
    add_and_delete(edit state, "{(order + 5_000) % 10_000}", order)
  }

  expect remembered(state, "5000", start) is not none

  add_and_delete(edit state, "map", 10_000)
  expect remembered(state, "5000", start) is none and remembered(state, "map", start) is not none
  expect state.deleted_graphics.size() == 10_000
}

// The flood has 1,200,000 units reserved until 15:00, which leaves 3,800,000 available.
fn publish_flood_and_storm() {
  _ = set_quota(5_000_000)
  for id in ["flood", "storm"] {
    publish(id)
    report(id, "still", 100)
  }

  reserve_for(["flood"])
}

fn reserve_for(stories: List<Text>) {
  body = newsroom.event_of("03-01T09", "03-01T15", stories, 1_200_000)
  expect editor().put("/events/rescue", body).int_at("reserved_units") == 1_200_000
}

fn event_spent() -> Int { editor().get("/events").int_at("events.0.spent_units") }

fn delete(path: Str) { expect editor().delete(path).status() == 204 }

// The code that a count is refused with.
fn refusal_of(graphic: Str, version: Str) -> Text {
  reply = page_server().post("/views", report_of([(graphic, version, 1)]))
  expect reply.status() == 422
  reply.text_at("error")
}

test "a deleted graphic's views are counted for seven days, even after a restart" {
  with_server(() => {
    publish_flood_and_storm()
    delete("/graphics/storm")
    newsroom.restart_after(0s)
    counts = report_of([("storm", "full", 50), ("flood", "lite", 100)])
    expect page_server().post("/views", counts).status() == 204 and quota("spent_units") == 700
    expect editor().get("/graphics/storm").status() == 404
    plan = editor().get("/plan")
    expect plan.int_at("graphics.size") == 1 and plan.text_at("graphics.0.id") == "flood"
    expect refusal_of("storm", "huge") == "unknown_version"

    newsroom.restart_after(day * 7 - 1m)
    report("storm", "full", 1)
    scenarios.wait(2m)
    expect refusal_of("storm", "full") == "unknown_graphic"
    expect refusal_of("storm", "huge") == "unknown_graphic"
  })
}

test "a deleted graphic's views come out of its story's reservation, until its id is used again" {
  with_server(() => {
    publish_flood_and_storm()
    delete("/graphics/flood")
    report("flood", "full", 30)
    expect event_spent() == 300 and quota("available_units") == 3_800_000

    expect register("flood", story: "flood", versions: [("plain", 1)]).status() == 201
    delete("/graphics/storm")
    expect editor().get("/plan").int_at("graphics.0.forecast_views") == 0
    expect refusal_of("flood", "full") == "unknown_version"
    delete("/graphics/flood")
    expect refusal_of("flood", "full") == "unknown_version"
  })
}

test "no reservation pays for a deleted story's graphic, even if the story's id is used again" {
  with_server(() => {
    publish_flood_and_storm()
    delete("/graphics/storm")
    delete("/stories/storm")
    expect editor().put("/stories/storm", `{}`).status() == 201
    reserve_for(["flood", "storm"])
    report("storm", "full", 30)
    expect event_spent() == 0 and quota("available_units") == 3_799_700
  })
}

test "whatever fails, reports that race with their graphic's deletion are each counted once" {
  with_server(() => {
    publish_flood_and_storm()
    _ = simulate(() => tasks.map_index(3, key => {
      if key == 1 { editor().delete("/graphics/flood") } else { report_with_key(key, "flood") }
    }))

    expect [0, 2].all(key => report_with_key(key, "flood").status() == 204)
    expect quota("spent_units") == 20 and event_spent() == 20
  })
}

// The census has the graphic `map`, and the election has 10,000 units reserved until 19:00.
fn publish_census_and_election() {
  _ = set_quota(5_000_000)
  expect editor().put("/stories/census", newsroom.Sample.census.body).status() == 201
  expect editor().put("/stories/election", `{}`).status() == 201
  expect register("map", story: "census").status() == 201
  expect editor().patch("/graphics/map", `{"wait_minutes":0}`).status() == 200
  body = newsroom.event_of("03-01T09", "03-01T19", ["election"], 10_000)
  expect editor().put("/events/vote", body).status() == 201
}

fn expect_story_fixed(reply: Reply) {
  expect reply.status() == 409 and reply.text_at("error") == "story_fixed"
}

test "a deleted graphic's id can't go to another story for seven days" {
  with_server(() => {
    publish_census_and_election()
    delete("/graphics/map")
    expect_story_fixed(register("map", story: "election"))
    newsroom.restart_after(0s)
    expect_story_fixed(register("map", story: "election"))
    report("map", "full", 1_000)
    expect quota("spent_units") == 10_000 and event_spent() == 0

    newsroom.restart_after(day * 7 - 1m)
    expect_story_fixed(register("map", story: "election"))
    scenarios.wait(1m)
    expect register("map", story: "election").status() == 201
  })
}

test "a deleted graphic's id can go back to its own story, but not to a new one with the same id" {
  with_server(() => {
    publish_census_and_election()
    delete("/graphics/map")
    expect register("map", story: "census").status() == 201
    delete("/graphics/map")
    delete("/stories/census")
    expect editor().put("/stories/census", `{}`).status() == 201
    expect_story_fixed(register("map", story: "census"))
  })
}

test "a deletion, a registration and a report that arrive together leave another's reservation whole" {
  with_server(() => {
    publish_census_and_election()
    statuses = simulate(only: [], () => {
      tasks.map_index(3, caller => match caller {
        0 => editor().delete("/graphics/map").status()
        1 => register("map", story: "election").status()
        else => page_server().post("/views", report_of([("map", "full", 1_000)])).status()
      })
    })

    expect statuses == [204, 409, 204]
    expect quota("spent_units") == 10_000 and event_spent() == 0
  })
}
