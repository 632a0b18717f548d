import server/scenarios { day, wait }
import /src/newsroom {
  editor, event_of, publish, report, restart_after, served, set_quota, with_server,
}

with scenarios

const last_week = `{"published_at":"2027-02-22T09:00:00Z"}`

// In the next hours, 100 views of a new story forecast about 2,300 more, and of last week's,
// 15,300. They're reported at the free version, so that the whole quota is left.
fn read_100_times(id: Str) { report(id, "still", 100) }

test "an older story is stepped down before a new one" {
  with_server(() => {
    _ = set_quota(160_000)
    publish("archive", last_week)
    publish("flood")
    read_100_times("archive")
    expect served("archive") == "full"
    read_100_times("flood")
    expect served("archive") == "lite" and served("flood") == "full"
    expect editor().get("/plan").text_at("graphics.0.id") == "flood"
  })
}

test "a high priority outweighs a week of age" {
  with_server(() => {
    _ = set_quota(160_000)
    publish("archive", `{"published_at":"2027-02-22T09:00:00Z","priority":10}`)
    publish("flood", `{"priority":1}`)
    for id in ["archive", "flood"] { read_100_times(id) }
    expect served("archive") == "full" and served("flood") == "lite"
  })
}

test "breaking news comes before any priority, until it stops breaking" {
  with_server(() => {
    _ = set_quota(30_000)
    publish("feature", `{"priority":10}`)
    publish("quake", `{"priority":1,"breaking_until":"2027-03-01T09:05:00Z"}`)
    for id in ["feature", "quake"] { read_100_times(id) }
    expect served("quake") == "full" and served("feature") == "lite"
    expect editor().get("/plan").text_at("graphics.0.id") == "quake"
    wait(6m)
    expect editor().get("/plan").text_at("graphics.0.id") == "feature"
  })
}

test "a graphic steps up by itself when its wait ends, and nothing lifts it sooner" {
  with_server(() => {
    _ = set_quota(10_000)
    publish("flood")
    read_100_times("flood")
    expect served("flood") == "lite"
    _ = set_quota(1_000_000)
    _ = editor().put("/stories/flood", `{"breaking_until":"2027-03-02T00:00:00Z"}`)
    _ = editor().patch("/graphics/flood", `{"wait_minutes":0}`)
    _ = newsroom.register("flood", story: "flood")
    expect editor().patch("/graphics/flood", `{"minimum":"full"}`).text_at("error")
      == "still_waiting"
    expect editor().delete("/graphics/flood").text_at("error") == "still_waiting"

    restart_after(58m)
    wait(90s)
    expect served("flood") == "lite"
    wait(2m)
    expect served("flood") == "full"
  })
}

test "a graphic stays at its minimum when the quota runs out, and the shortfall is reported" {
  with_server(() => {
    _ = set_quota(1_001)
    publish("flood")
    _ = editor().patch("/graphics/flood", `{"minimum":"lite"}`)
    read_100_times("flood")
    expect served("flood") == "lite"
    plan = editor().get("/plan")
    expect plan.int_at("graphics.0.forecast_views") == 2_325
    expect plan.int_at("shortfall_views") == 2_325 - 500
  })
}

test "a reservation steps others down, and carries its own story through the event" {
  with_server(() => {
    _ = set_quota(50_000)
    for id in ["flood", "results"] {
      publish(id)
      read_100_times(id)
    }

    _ = editor().put("/events/election", event_of("03-01T10", "03-01T12", ["results"], 40_000))
    expect served("flood") == "lite" and served("results") == "full"

    restart_after(1h)
    report("results", "full", 1_000)
    expect served("flood") == "lite" and served("results") == "full"
    report("results", "full", 1_000)
    expect served("results") == "lite"
  })
}

test "a new month brings a graphic back" {
  with_server(() => {
    _ = set_quota(1_000)
    publish("flood")
    report("flood", "full", 100)
    restart_after(day * 30)
    wait(2m)
    expect served("flood") == "still"
    restart_after(day)
    wait(2m)
    expect served("flood") == "full"
  })
}
