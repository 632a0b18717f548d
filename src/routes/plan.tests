import server/scenarios { day, wait }
import /src/newsroom {
  Sample, add_event, editor, event_body, event_of, last_week, planned, publish, publish_and_read,
  read_100_times, report, restart_after, served, set_quota, with_polls, with_server,
}

with scenarios

test "an older story is stepped down before a new one" {
  with_server(() => {
    _ = set_quota(160_000)
    publish("budget", last_week)
    publish("flood")
    read_100_times("budget")
    expect served("budget") == "full"
    read_100_times("flood")
    expect served("budget") == "lite" and served("flood") == "full"
    expect editor().get("/plan").text_at("graphics.0.id") == "flood"
  })
}

test "a high priority outweighs a week of age" {
  with_server(() => {
    _ = set_quota(160_000)
    publish("budget", `{"published_at":"2027-02-22T09:00:00Z","priority":10}`)
    publish("flood", `{"priority":1}`)
    for id in ["budget", "flood"] { read_100_times(id) }
    expect served("budget") == "full" and served("flood") == "lite"
  })
}

// The feature needs 23,250 units in full, and the quake 90 for its five minutes.
test "breaking news comes before any priority, until it stops breaking" {
  with_server(() => {
    _ = set_quota(23_300)
    publish("feature", `{"priority":10}`)
    publish("quake", `{"priority":1,"breaking_until":"2027-03-01T09:05:00Z"}`)
    for id in ["feature", "quake"] { read_100_times(id) }
    expect served("quake") == "full" and served("feature") == "lite"
    expect editor().get("/plan").text_at("graphics.0.id") == "quake"
    wait(6m)
    expect editor().get("/plan").text_at("graphics.0.id") == "feature"
  })
}

test "a graphic steps up by itself when its wait ends, and nothing lifts it sooner" {
  with_server(() => {
    _ = set_quota(10_000)
    publish("flood")
    read_100_times("flood")
    expect served("flood") == "lite"
    _ = set_quota(1_000_000)
    _ = editor().put("/stories/flood", `{"breaking_until":"2027-03-02T00:00:00Z"}`)
    _ = editor().patch("/graphics/flood", `{"wait_minutes":0}`)
    _ = newsroom.register("flood", story: "flood")
    expect editor().patch("/graphics/flood", `{"minimum":"full"}`).text_at("error")
      == "still_waiting"
    expect editor().delete("/graphics/flood").text_at("error") == "still_waiting"

    restart_after(58m)
    wait(90s)
    expect served("flood") == "lite"
    wait(2m)
    expect served("flood") == "full"
  })
}

test "a graphic stays at its minimum when the quota runs out, and the shortfall is reported" {
  with_server(() => {
    _ = set_quota(1_001)
    publish("flood")
    _ = editor().patch("/graphics/flood", `{"minimum":"lite"}`)
    read_100_times("flood")
    expect served("flood") == "lite"
    plan = editor().get("/plan")
    expect plan.int_at("graphics.0.forecast_views") == 2_325
    expect plan.int_at("shortfall_views") == 2_325 - 500
  })
}

test "a story that's dated in the future is forecast as a new one, which can hide a shortfall" {
  with_polls(units: 1_000_000, () => {
    _ = editor().patch("/graphics/polls-map", `{"minimum":"full"}`)
    report("polls-map", "still", 1_000)
    expect planned(["forecast_views", "shortfall_views"]) == ["488998 388998"]
    _ = editor().put("/stories/polls", `{"published_at":"2027-12-31T09:00:00Z"}`)
    expect planned(["forecast_views", "shortfall_views"]) == ["23242 0"]
  })
}

test "a reservation steps others down, and carries its own story through the event" {
  with_server(() => {
    _ = set_quota(50_000)
    for id in ["flood", "results"] {
      publish(id)
      read_100_times(id)
    }

    _ = editor().put("/events/election", event_of("03-01T10", "03-01T12", ["results"], 40_000))
    expect served("flood") == "lite" and served("results") == "full"

    restart_after(1h)
    report("results", "full", 1_000)
    expect served("flood") == "lite" and served("results") == "full"
    report("results", "full", 1_000)
    expect served("results") == "lite"
  })
}

test "a new month brings a graphic back" {
  with_server(() => {
    _ = set_quota(1_000)
    publish("flood")
    report("flood", "full", 100)
    restart_after(day * 30)
    wait(2m)
    expect served("flood") == "still"
    restart_after(day)
    wait(2m)
    expect served("flood") == "full"
  })
}

// Leaves 990,000 units, which is 99,000 views of the polls map at its minimum, and returns that
// map's forecast. The census map has no readers, so it steps up if any quota looks spare.
fn publish_polls_and_census() -> Int {
  _ = set_quota(1_000_000)
  _ = editor().put("/stories/polls", Sample.polls.body)
  _ = newsroom.register("polls-map", story: "polls")
  _ = editor().patch("/graphics/polls-map", `{"minimum":"full"}`)
  report("polls-map", "full", 1_000)
  _ = editor().put("/stories/census", Sample.census.body)
  _ = newsroom.register("census-map", story: "census")

  forecast = editor().get("/plan").int_at("graphics.0.forecast_views")
  expect polls_shortfall(forecast) == forecast - 99_000
  forecast
}

fn from_now(time: Duration) -> Text { "{Clock.now() + time}" }

fn reserve_for_polls(id: Str, starts: Duration, ends: Duration, units: Int) {
  add_event(id, event_body(from_now(starts), from_now(ends), ["polls"], units))
}

// Also expects that the forecast and both maps' versions are as they were with no events.
fn polls_shortfall(forecast: Int) -> Int {
  plan = editor().get("/plan")
  expect plan.int_at("graphics.0.forecast_views") == forecast
  expect served("polls-map") == "full" and served("census-map") == "still"
  expect plan.int_at("shortfall_views") == plan.int_at("graphics.0.shortfall_views")
  plan.int_at("shortfall_views")
}

test "a reservation of one unit leaves the plan and its preview as they were" {
  with_server(() => {
    forecast = publish_polls_and_census()
    body = event_body(from_now(1h), from_now(2h), ["polls"], 1)
    shown = editor().post("/events/vote/preview", body)
    expect shown.int_at("shortfall_views_before") == forecast - 99_000
    expect shown.int_at("shortfall_views_after") == forecast - 99_000

    reserve_for_polls("vote", 1h, 2h, 1)
    expect polls_shortfall(forecast) == forecast - 99_000
    expect editor().get("/plan").int_at("graphics.0.planned_units") == 990_000
  })
}

test "an event that's under way doesn't hide the shortfall after it" {
  with_server(() => {
    forecast = publish_polls_and_census()
    reserve_for_polls("vote", -1m, 1h, 5_000)
    expect polls_shortfall(forecast) == forecast - 99_000
  })
}

test "the shortfall counts the views before, during, between and after two events" {
  with_server(() => {
    forecast = publish_polls_and_census()
    reserve_for_polls("vote", 1h, 2h, 1_000)
    reserve_for_polls("count", 3h, 4h, 1_000)
    expect polls_shortfall(forecast) == forecast - 99_000
  })
}

test "what an event won't use pays for no other views" {
  with_server(() => {
    forecast = publish_polls_and_census()
    reserve_for_polls("vote", 1h, 2h, 500_000)
    expect (polls_shortfall(forecast) - (forecast - 49_997)).abs() <= 1
  })
}

test "a reservation carries a better version through its event, though later views are short" {
  with_server(() => {
    forecast = publish_polls_and_census()
    reserve_for_polls("vote", -1m, 1h, 990_000)
    _ = editor().patch("/graphics/polls-map", `{"minimum":"lite"}`)
    expect (polls_shortfall(forecast) - (forecast - 999)).abs() <= 1
  })
}

test "a free minimum has no shortfall, whichever version is being served" {
  with_server(() => {
    forecast = publish_polls_and_census()
    reserve_for_polls("vote", -1m, 1h, 990_000)
    _ = editor().patch("/graphics/polls-map", `{"minimum":"still"}`)
    expect polls_shortfall(forecast) == 0
  })
}

test "a breaking story's better version has to fit only until it stops breaking" {
  with_server(() => {
    _ = set_quota(5_000_000)
    publish_and_read([:quake, :census])
    expect served("quake-map") == "full" and served("census-map") == "full"
    plan = editor().get("/plan")
    expect plan.int_at("graphics.0.forecast_views") == 581_028
    expect plan.int_at("graphics.0.planned_units") == 1_200_000
  })
}

test "an event still pays for the minimum after its story stops breaking" {
  (is_breaking, version, units) = each((true, "full", 1_560_000), (false, "lite", 600_000))
  with_server(() => {
    _ = set_quota(1_600_000)
    expect editor().put("/stories/quake", `{}`).status() == 201
    first_day = event_of("03-01T09", "03-02T09", ["quake"], 1_600_000)
    add_event("rescue", first_day)
    if is_breaking { _ = editor().put("/stories/quake", Sample.quake.body) }
    _ = newsroom.register("quake-map", story: "quake")
    _ = editor().patch("/graphics/quake-map", `{"minimum":"lite"}`)
    report("quake-map", "still", 25_000)

    expect served("quake-map") == version
    plan = editor().get("/plan")
    expect plan.int_at("graphics.0.planned_units") == units
    expect plan.int_at("shortfall_views") == 281_028
  })
}
