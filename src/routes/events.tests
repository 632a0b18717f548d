import tasks
import server/scenarios { Reply }
import /src/newsroom {
  editor, event_of, publish, quota, report, restart_after, set_quota, with_server,
}

with scenarios

// Reserves quota from 20:00 to 23:00 on the first day.
fn reserve_tonight(id: Str, stories: List<Text>, units: Int) -> Reply {
  editor().put("/events/{id}", event_of("03-01T20", "03-01T23", stories, units))
}

test "a reservation pays only for its own stories while it's on, and the rest is given back" {
  with_server(() => {
    _ = set_quota(1_000)
    publish("results")
    publish("flood")
    expect reserve_tonight("election", ["results"], 600).status() == 201
    report("results", "full", 10)
    expect quota("held_units") == 600 and quota("available_units") == 300

    restart_after(11h)
    report("flood", "full", 35)
    expect quota("held_units") == 600 and quota("overrun_units") == 50
    report("results", "full", 20)
    expect quota("held_units") == 400 and quota("unpaid_views") == 5

    restart_after(3h)
    expect quota("held_units") == 0 and quota("available_units") == 350
    expect editor().get("/events").int_at("events.0.spent_units") == 200
  })
}

test "an event that has spent its reservation shares what's available" {
  with_server(() => {
    _ = set_quota(1_000)
    publish("results")
    _ = reserve_tonight("election", ["results"], 100)
    _ = reserve_tonight("standby", [], 200)
    restart_after(11h)
    report("results", "full", 15)
    expect quota("held_units") == 200 and quota("available_units") == 650

    expect reserve_tonight("election", ["results"], 99).text_at("error") == "already_spent"
    moved = event_of("04-01T20", "04-01T23", ["results"], 100)
    expect editor().put("/events/election", moved).text_at("error") == "already_spent"
    expect reserve_tonight("election", ["results"], 751).status() == 409
    expect reserve_tonight("election", ["results"], 750).int_at("held_units") == 650
  })
}

test "when two editors want the same quota, only one gets it" {
  with_server(() => {
    _ = set_quota(1_000)
    statuses = simulate(only: [], () => {
      tasks.map_index(2, index => reserve_tonight("event-{index}", [], 600).status())
    })

    expect statuses.has(201) and statuses.has(409)
  })
}

test "the quota can't be cut below any month's reservations" {
  with_server(() => {
    _ = set_quota(1_000)
    expect editor().put("/events/vote", event_of("04-30T20", "05-01T00", [], 900)).status() == 201
    expect quota("available_units") == 1_000
    expect set_quota(899).text_at("error") == "quota_reserved"
    expect set_quota(900).status() == 200
    expect editor().delete("/events/vote").status() == 204
    expect set_quota(0).status() == 200
  })
}

test "an event has to be to come, in one month, and for stories that are free then" {
  with_server(() => {
    publish("results")
    expect editor().put("/stories/count", `{}`).status() == 201
    _ = reserve_tonight("election", ["results", "count", "count"], 0)
    expect editor().delete("/stories/count").status() == 409
    for (body, code) in [
      (event_of("03-01T07", "03-01T08", [], 0), "event_over"),
      (event_of("03-31T20", "04-01T01", [], 0), "spans_months"),
      (event_of("03-02T20", "03-02T23", ["typo"], 0), "unknown_story"),
      (event_of("03-01T22", "03-02T02", ["results"], 0), "events_overlap"),
    ] {
      expect editor().put("/events/other", body).text_at("error") == code
    }

    expect editor().put("/events/other", event_of("03-02T20", "03-02T20", [], 0)).status() == 400
    next = event_of("03-01T23", "03-02T02", ["results"], 0)
    expect editor().put("/events/other", next).status() == 201
  })
}
