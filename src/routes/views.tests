import tasks
import server/scenarios { Reply, day }
import /src/newsroom {
  editor, page_server, publish, quota, register, report, report_of, set_quota, with_server,
}

with scenarios

test "views are charged at the cost of the version that was served" {
  with_server(() => {
    _ = set_quota(1_000)
    publish("flood")
    counts = report_of([("flood", "full", 30), ("flood", "lite", 7), ("flood", "still", 900)])
    expect page_server().post("/views", counts).status() == 204
    expect quota("spent_units") == 314 and quota("available_units") == 686
  })
}

test "views beyond the quota are an overrun, which the next month doesn't inherit" {
  with_server(() => {
    _ = set_quota(95)
    publish("flood")
    report("flood", "full", 12)
    expect quota("available_units") == 0 and quota("overrun_units") == 25
    expect quota("unpaid_views") == 3

    newsroom.restart_after(day * 31)
    expect editor().get("/quota").text_at("month") == "2027-04"
    expect quota("available_units") == 95 and quota("unpaid_views") == 0
  })
}

test "a report with one bad count is refused whole, and names that count" {
  with_server(() => {
    publish("flood")
    for (bad, status, field) in [
      (("fire", "full", 1), 422, "counts[1].graphic"),
      (("flood", "video", 1), 422, "counts[1].version"),
      (("flood", "full", -1), 400, "counts[1].views"),
    ] {
      reply = page_server().post("/views", report_of([("flood", "full", 1), bad]))
      expect reply.status() == status and reply.text_at("field") == field
    }

    expect quota("spent_units") == 0
  })
}

fn report_once(key: Int) -> Reply {
  page_server()
    .with_header("idempotency-key", "key-{key}")
    .post("/views", report_of([("flood", "full", 1)]))
}

test "whatever fails, an acknowledged report is kept and a retry isn't counted twice" {
  with_server(() => {
    _ = set_quota(1_000)
    publish("flood")
    replies = simulate(() => tasks.map_index(3, key => report_once(key)))
    expect quota("spent_units") >= 10 * replies.count(reply => reply.end is :status(204))
    expect tasks.map_index(3, key => report_once(key)).all(reply => reply.status() == 204)
    expect quota("spent_units") == 30
  })
}

test "a graphic can't record more than a billion views in an hour" {
  with_server(() => {
    publish("flood")
    report("flood", "still", 1_000_000_000)
    expect page_server().post("/views", report_of([("flood", "full", 1)])).status() == 422
    expect quota("spent_units") == 0
  })
}

// The flood has 1,200,000 units reserved until 15:00, which leaves 3,800,000 available.
fn publish_flood_and_storm() {
  _ = set_quota(5_000_000)
  for id in ["flood", "storm"] {
    publish(id)
    report(id, "still", 100)
  }

  reserve_for(["flood"])
}

fn reserve_for(stories: List<Text>) {
  body = newsroom.event_of("03-01T09", "03-01T15", stories, 1_200_000)
  expect editor().put("/events/rescue", body).int_at("reserved_units") == 1_200_000
}

fn event_spent() -> Int { editor().get("/events").int_at("events.0.spent_units") }

fn delete(path: Str) { expect editor().delete(path).status() == 204 }

// The code that a count is refused with.
fn refusal_of(graphic: Str, version: Str) -> Text {
  reply = page_server().post("/views", report_of([(graphic, version, 1)]))
  expect reply.status() == 422
  reply.text_at("error")
}

test "a deleted graphic's views are counted for seven days, even after a restart" {
  with_server(() => {
    publish_flood_and_storm()
    delete("/graphics/storm")
    newsroom.restart_after(0s)
    counts = report_of([("storm", "full", 50), ("flood", "lite", 100)])
    expect page_server().post("/views", counts).status() == 204 and quota("spent_units") == 700
    expect editor().get("/graphics/storm").status() == 404
    plan = editor().get("/plan")
    expect plan.int_at("graphics.size") == 1 and plan.text_at("graphics.0.id") == "flood"
    expect refusal_of("storm", "huge") == "unknown_version"

    newsroom.restart_after(day * 7 - 1m)
    report("storm", "full", 1)
    scenarios.wait(2m)
    expect refusal_of("storm", "full") == "unknown_graphic"
    expect refusal_of("storm", "huge") == "unknown_graphic"
  })
}

test "a deleted graphic's views come out of its story's reservation, until its id is used again" {
  with_server(() => {
    publish_flood_and_storm()
    delete("/graphics/flood")
    report("flood", "full", 30)
    expect event_spent() == 300 and quota("available_units") == 3_800_000

    expect register("flood", story: "flood", versions: [("plain", 1)]).status() == 201
    delete("/graphics/storm")
    expect editor().get("/plan").int_at("graphics.0.forecast_views") == 0
    expect refusal_of("flood", "full") == "unknown_version"
    delete("/graphics/flood")
    expect refusal_of("flood", "full") == "unknown_version"
  })
}

test "no reservation pays for a deleted story's graphic, even if the story's id is used again" {
  with_server(() => {
    publish_flood_and_storm()
    delete("/graphics/storm")
    delete("/stories/storm")
    expect editor().put("/stories/storm", `{}`).status() == 201
    reserve_for(["flood", "storm"])
    report("storm", "full", 30)
    expect event_spent() == 0 and quota("available_units") == 3_799_700
  })
}

test "whatever fails, reports that race with their graphic's deletion are each counted once" {
  with_server(() => {
    publish_flood_and_storm()
    _ = simulate(() => tasks.map_index(3, key => {
      if key == 1 { editor().delete("/graphics/flood") } else { report_once(key) }
    }))

    expect [0, 2].all(key => report_once(key).status() == 204)
    expect quota("spent_units") == 20 and event_spent() == 20
  })
}

// The census has the graphic `map`, and the election has 10,000 units reserved until 19:00.
fn publish_census_and_election() {
  _ = set_quota(5_000_000)
  expect editor().put("/stories/census", newsroom.Sample.census.body).status() == 201
  expect editor().put("/stories/election", `{}`).status() == 201
  expect register("map", story: "census").status() == 201
  expect editor().patch("/graphics/map", `{"wait_minutes":0}`).status() == 200
  body = newsroom.event_of("03-01T09", "03-01T19", ["election"], 10_000)
  expect editor().put("/events/vote", body).status() == 201
}

fn expect_story_fixed(reply: Reply) {
  expect reply.status() == 409 and reply.text_at("error") == "story_fixed"
}

test "a deleted graphic's id can't go to another story for seven days" {
  with_server(() => {
    publish_census_and_election()
    delete("/graphics/map")
    expect_story_fixed(register("map", story: "election"))
    newsroom.restart_after(0s)
    expect_story_fixed(register("map", story: "election"))
    report("map", "full", 1_000)
    expect quota("spent_units") == 10_000 and event_spent() == 0

    newsroom.restart_after(day * 7 - 1m)
    expect_story_fixed(register("map", story: "election"))
    scenarios.wait(1m)
    expect register("map", story: "election").status() == 201
  })
}

test "a deleted graphic's id can go back to its own story, but not to a new one with the same id" {
  with_server(() => {
    publish_census_and_election()
    delete("/graphics/map")
    expect register("map", story: "census").status() == 201
    delete("/graphics/map")
    delete("/stories/census")
    expect editor().put("/stories/census", `{}`).status() == 201
    expect_story_fixed(register("map", story: "census"))
  })
}

test "a deletion, a registration and a report that arrive together leave another's reservation whole" {
  with_server(() => {
    publish_census_and_election()
    statuses = simulate(only: [], () => {
      tasks.map_index(3, caller => match caller {
        0 => editor().delete("/graphics/map").status()
        1 => register("map", story: "election").status()
        else => page_server().post("/views", report_of([("map", "full", 1_000)])).status()
      })
    })

    expect statuses == [204, 409, 204]
    expect quota("spent_units") == 10_000 and event_spent() == 0
  })
}
