import tasks
import server/scenarios { day }
import /src/newsroom {
  editor, move_clock_to, page_server, publish, quota, register, report, report_of, report_with_key,
  set_quota, with_polls, with_server,
}
import /src/samples { at }

with scenarios

test "views are charged at the cost of the version that was served" {
  with_server(() => {
    _ = set_quota(1_000)
    publish("flood")
    counts = report_of([("flood", "full", 30), ("flood", "lite", 7), ("flood", "still", 900)])
    expect page_server().post("/views", counts).status() == 204
    expect quota("spent_units") == 314 and quota("available_units") == 686
  })
}

test "a new cost applies only to later views" {
  with_polls(() => {
    report("polls-map", "full", 100)
    expect register("polls-map", "polls", [("full", 20), ("lite", 2), ("still", 0)]).status() == 200
    expect quota("spent_units") == 1_000
    report("polls-map", "full", 100)
    expect quota("spent_units") == 3_000
  })
}

test "views beyond the quota are an overrun, which the next month doesn't inherit" {
  with_server(() => {
    _ = set_quota(95)
    publish("flood")
    report("flood", "full", 12)
    expect quota("available_units") == 0 and quota("overrun_units") == 25
    expect quota("unpaid_views") == 3

    newsroom.restart_after(day * 31)
    expect editor().get("/quota").text_at("month") == "2027-04"
    expect quota("available_units") == 95 and quota("unpaid_views") == 0
  })
}

test "raising the quota clears an overrun, but not its unpaid views" {
  with_polls(units: 95, () => {
    report("polls-map", "full", 12)
    expect quota("overrun_units") == 25 and quota("unpaid_views") == 3
    expect set_quota(200).status() == 200
    expect quota("overrun_units") == 0 and quota("unpaid_views") == 3
    expect quota("available_units") == 80
  })
}

test "a report with one bad count is refused whole, and names that count" {
  with_server(() => {
    publish("flood")
    for (bad, status, field) in [
      (("fire", "full", 1), 422, "counts[1].graphic"),
      (("flood", "video", 1), 422, "counts[1].version"),
      (("flood", "full", -1), 400, "counts[1].views"),
    ] {
      reply = page_server().post("/views", report_of([("flood", "full", 1), bad]))
      expect reply.status() == status and reply.text_at("field") == field
    }

    expect quota("spent_units") == 0
  })
}

test "whatever fails, an acknowledged report is kept and a retry isn't counted twice" {
  with_server(() => {
    _ = set_quota(1_000)
    publish("flood")
    replies = simulate(() => tasks.map_index(3, key => report_with_key(key, "flood")))
    expect quota("spent_units") >= 10 * replies.count(reply => reply.end is :status(204))
    expect tasks
      .map_index(3, key => report_with_key(key, "flood"))
      .all(reply => reply.status() == 204)
    expect quota("spent_units") == 30
  })
}

test "an idempotency key stands for one report, for a day" {
  with_polls(() => {
    expect report_with_key(1, "polls-map", views: 100).status() == 204
    other = report_with_key(1, "polls-map", views: 200)
    expect other.status() == 409 and other.text_at("error") == "key_reused"

    for (hours, spent) in [(23, 1_000), (25, 2_000)] {
      move_clock_to(at("2027-03-01T09:00:00Z") + 1h * hours)
      expect report_with_key(1, "polls-map", views: 100).status() == 204
      expect quota("spent_units") == spent
    }
  })
}

test "a graphic can't record more than a billion views in an hour" {
  with_server(() => {
    publish("flood")
    report("flood", "still", 1_000_000_000)
    expect page_server().post("/views", report_of([("flood", "full", 1)])).status() == 422
    expect quota("spent_units") == 0
  })
}
