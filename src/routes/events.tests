import tasks
import server/scenarios { Reply }
import /src/newsroom {
  add_event, editor, event_of, move_clock_to, publish, quota, report, restart_after, rows, served,
  set_quota, versions_and_waits, with_polls, with_server,
}
import /src/samples { at }

with scenarios

// Reserves quota from 20:00 to 23:00 on the first day.
fn reserve_tonight(id: Str, stories: List<Text>, units: Int) -> Reply {
  editor().put("/events/{id}", event_of("03-01T20", "03-01T23", stories, units))
}

test "a reservation pays only for its own stories while it's on, and the rest is given back" {
  with_server(() => {
    _ = set_quota(1_000)
    publish("results")
    publish("flood")
    expect reserve_tonight("election", ["results"], 600).status() == 201
    report("results", "full", 10)
    expect quota("held_units") == 600 and quota("available_units") == 300

    restart_after(11h)
    report("flood", "full", 35)
    expect quota("held_units") == 600 and quota("overrun_units") == 50
    report("results", "full", 20)
    expect quota("held_units") == 400 and quota("unpaid_views") == 5

    restart_after(3h)
    expect quota("held_units") == 0 and quota("available_units") == 350
    expect editor().get("/events").int_at("events.0.spent_units") == 200
  })
}

test "an event that has spent its reservation shares what's available" {
  with_server(() => {
    _ = set_quota(1_000)
    publish("results")
    _ = reserve_tonight("election", ["results"], 100)
    _ = reserve_tonight("standby", [], 200)
    restart_after(11h)
    report("results", "full", 15)
    expect quota("held_units") == 200 and quota("available_units") == 650

    expect reserve_tonight("election", ["results"], 99).text_at("error") == "already_spent"
    moved = event_of("04-01T20", "04-01T23", ["results"], 100)
    expect editor().put("/events/election", moved).text_at("error") == "already_spent"
    expect reserve_tonight("election", ["results"], 751).status() == 409
    expect reserve_tonight("election", ["results"], 750).int_at("held_units") == 650
  })
}

fn spent_and_held() -> List<Text> {
  rows(editor().get("/events"), "events", ["spent_units", "held_units"])
}

test "an event pays for a story from when it's listed, and deleting it gives back only the rest" {
  with_polls(() => {
    add_event("vote", event_of("03-01T09", "03-01T19", [], 10_000))
    report("polls-map", "full", 100)
    listed = editor().put("/events/vote", event_of("03-01T09", "03-01T19", ["polls"], 10_000))
    expect listed.int_at("spent_units") == 0
    report("polls-map", "full", 100)
    expect spent_and_held() == ["1000 9000"]

    expect editor().delete("/events/vote").status() == 204
    expect quota("spent_units") == 2_000 and quota("available_units") == 4_998_000
  })
}

test "a wait can hold a graphic down during its own event" {
  with_polls(() => {
    add_event("vote", event_of("03-01T20", "03-02T02", ["polls"], 4_800_000))
    move_clock_to(at("2027-03-01T19:55:00Z"))
    expect served("polls-map") == "full"
    report("polls-map", "full", 20_000)

    move_clock_to(at("2027-03-01T20:30:00Z"))
    expect versions_and_waits() == ["polls-map still 2027-03-01T20:55:00.000Z"]
    expect spent_and_held() == ["0 4800000"]
    move_clock_to(at("2027-03-01T21:00:00Z"))
    expect served("polls-map") == "full"
  })
}

test "when two editors want the same quota, only one gets it" {
  with_server(() => {
    _ = set_quota(1_000)
    statuses = simulate(only: [], () => {
      tasks.map_index(2, index => reserve_tonight("event-{index}", [], 600).status())
    })

    expect statuses.has(201) and statuses.has(409)
  })
}

test "a reservation, a cut in the quota and a report that arrive together promise nothing twice" {
  with_server(() => {
    _ = set_quota(1_000)
    publish("flood")
    counts = newsroom.report_of([("flood", "full", 50)])
    statuses = simulate(only: [], () => {
      tasks.map_index(3, caller => match caller {
        0 => reserve_tonight("election", [], 600).status()
        1 => set_quota(599).status()
        else => newsroom.page_server().post("/views", counts).status()
      })
    })

    // Whichever came first, the views are counted and a reservation that was granted is whole.
    expect statuses == [201, 409, 204] or statuses == [409, 200, 204]
    expect quota("spent_units") == 500
    expect (quota("monthly_units"), quota("held_units"))
      == if statuses[0] == 201 { (1_000, 600) } else { (599, 0) }
  })
}

test "the quota can't be cut below any month's reservations" {
  with_server(() => {
    _ = set_quota(1_000)
    expect editor().put("/events/vote", event_of("04-30T20", "05-01T00", [], 900)).status() == 201
    expect quota("available_units") == 1_000
    expect set_quota(899).text_at("error") == "quota_reserved"
    expect set_quota(900).status() == 200
    expect editor().delete("/events/vote").status() == 204
    expect set_quota(0).status() == 200
  })
}

test "an event has to be to come, in one month, and for stories that are free then" {
  with_server(() => {
    publish("results")
    expect editor().put("/stories/count", `{}`).status() == 201
    _ = reserve_tonight("election", ["results", "count", "count"], 0)
    expect editor().delete("/stories/count").status() == 409
    for (body, code) in [
      (event_of("03-01T07", "03-01T08", [], 0), "event_over"),
      (event_of("03-31T20", "04-01T01", [], 0), "spans_months"),
      (event_of("03-02T20", "03-02T23", ["typo"], 0), "unknown_story"),
      (event_of("03-01T22", "03-02T02", ["results"], 0), "events_overlap"),
    ] {
      expect editor().put("/events/other", body).text_at("error") == code
    }

    expect editor().put("/events/other", event_of("03-02T20", "03-02T20", [], 0)).status() == 400
    next = event_of("03-01T23", "03-02T02", ["results"], 0)
    expect editor().put("/events/other", next).status() == 201
  })
}

// Publishes three stories, each of which is forecast to have 2,325 more views this month.
fn publish_busy_stories() {
  _ = set_quota(70_000)
  for id in ["fire", "flood", "storm"] {
    publish(id)
    report(id, "still", 100)
  }
}

test "a preview names the graphics that reserving then steps down, and changes nothing" {
  with_server(() => {
    publish_busy_stories()
    _ = editor().patch("/graphics/storm", `{"minimum":"full"}`)
    body = event_of("03-20T20", "03-20T23", [], 50_000)
    shown = editor().post("/events/election/preview", body)
    expect shown.json_at("step_downs.0")
      == `{"graphic":"flood","story":"flood","from":"full","to":"still"}`
    expect shown.int_at("step_downs.size") == 2 and shown.text_at("step_downs.1.graphic") == "fire"
    expect shown.int_at("shortfall_views_before") == 0
      and shown.int_at("shortfall_views_after") == 325
    expect served("fire") == "full" and quota("held_units") == 0

    expect editor().put("/events/election", body).status() == 201
    expect served("fire") == "still" and served("flood") == "still" and served("storm") == "full"
    expect editor().get("/plan").int_at("shortfall_views") == 325
  })
}

test "a preview is refused if the reservation would be" {
  with_server(() => {
    _ = set_quota(1_000)
    body = event_of("03-20T20", "03-20T23", [], 1_001)
    expect editor().post("/events/election/preview", body).text_at("error") == "not_enough_quota"
  })
}

test "a preview of next month's event looks at next month" {
  with_server(() => {
    publish_busy_stories()

    // By April, each story has faded to 37 views a month, so 1,000 units carry two in full.
    shown = editor().post("/events/vote/preview", event_of("04-20T20", "04-20T23", [], 69_000))
    expect shown.text_at("as_of") == "2027-04-01T00:00:00.000Z"
    expect shown.int_at("step_downs.size") == 1 and shown.text_at("step_downs.0.to") == "lite"
  })
}

test "a preview of putting an event off to next month names what that steps down at once" {
  with_server(() => {
    _ = set_quota(10_000)
    publish("results")
    _ = editor().put("/events/vote", event_of("03-01T09", "03-01T11", ["results"], 5_000))
    report("results", "still", 100)
    expect served("results") == "full"

    body = event_of("04-10T09", "04-10T11", ["results"], 5_000)
    shown = editor().post("/events/vote/preview", body)
    expect editor().put("/events/vote", body).status() == 200 and served("results") == "lite"
    expect shown.int_at("step_downs.size") == 1 and shown.text_at("step_downs.0.to") == "lite"
    expect shown.text_at("step_downs.0.as_of").starts_with("2027-03-01T09:00")
  })
}

test "a preview lists what steps down at once, then at its month's start, and then later" {
  with_polls(units: 6_000_000, () => {
    report("polls-map", "still", 1_000)
    add_event("vote", event_of("03-01T09", "03-01T19", ["polls"], 1_000_000))
    add_event("standby", event_of("03-20T20", "03-20T23", [], 2_000_000))
    newsroom.publish_and_read([:quake, :census])
    moved = event_of("04-06T20", "04-07T06", ["polls"], 5_000_000)
    shown = editor().post("/events/vote/preview", moved)
    expect rows(shown, "step_downs", ["graphic", "story", "from", "to"])
      == ["polls-map polls full lite", "census-map census full still"]
    expect shown.text_at("step_downs.0.as_of").starts_with("2027-03-01T09:00")
    expect not shown.json_at("step_downs.1").contains("as_of")
    expect rows(shown, "later_step_downs", ["at", "graphic", "story", "from", "to"])
      == ["2027-04-07T06:00:00.000Z polls-map polls full still"]
  })
}

test "a story's events take turns, and one can't be stretched over the next" {
  with_server(() => {
    _ = set_quota(1_000)
    publish("results")
    _ = editor().put("/events/recount", event_of("03-01T23", "03-02T02", ["results"], 100))
    _ = reserve_tonight("election", ["results", "results"], 100)
    stretched = event_of("03-01T20", "03-02T00", ["results"], 100)
    expect editor().put("/events/election", stretched).text_at("error") == "events_overlap"

    restart_after(11h)
    report("results", "full", 1)
    restart_after(3h)
    report("results", "full", 2)
    listed = editor().get("/events")
    expect listed.int_at("events.0.spent_units") == 10
      and listed.int_at("events.1.spent_units") == 20
  })
}

test "a preview is refused just as the reservation is, once there are 1,000 events" {
  set_time_limit(5m)
  with_server(() => {
    for number in 0..1_000 { expect reserve_tonight("{number}", [], 0).status() == 201 }
    body = event_of("03-20T20", "03-20T23", [], 0)
    (shown, saved) =
      (editor().post("/events/more/preview", body), editor().put("/events/more", body))
    expect saved.status() == 409
    expect saved.body == `{"error":"conflict","message":"There are already 1,000 events."}`
    expect (shown.status(), shown.body) == (saved.status(), saved.body)
    expect editor().post("/events/7/preview", body).status() == 200
  })
}

test "an event can't start in December 9999, since no reply could show when that month ends" {
  with_server(() => {
    _ = set_quota(5_000_000)
    december = event_of("12-30T00", "12-30T01", [], 1).replace("2027", "9999")
    for reply in [
      editor().post("/events/vote/preview", december),
      editor().put("/events/vote", december),
    ] {
      expect reply.status() == 400 and reply.text_at("error") == "bad_request"
      expect reply.text_at("field") == "starts"
    }

    shown = editor().post("/events/vote/preview", december.replace("12-30", "11-30"))
    expect shown.status() == 200 and shown.text_at("until") == "9999-12-01T00:00:00.000Z"
  })
}
