// The quota that a graphic keeps back for after its story's next event starts or ends. Ordinary
// stories come first here, and then breaking news.
import server/scenarios { wait }
import ./newsroom {
  Sample, add_event, at_nine_sharp, changes, editor, event_of, last_week, look_ahead, planned,
  publish, publish_and_read, quota, read_100_times, report, served, set_quota, with_server,
}

with scenarios

fn publish_polls_and_census() {
  _ = set_quota(5_000_000)
  publish_and_read([:polls, :census], `{"wait_minutes":0}`)
}

fn small_event() -> Text { event_of("03-11T09", "03-11T10", ["polls"], 5_000) }

test "a small reservation doesn't cost its own story its version" {
  at_nine_sharp(() => {
    publish_polls_and_census()
    expect changes(look_ahead()) == ["03-27T00 census-map census still lite"]
    shown = editor().post("/events/vote/preview", small_event())
    expect shown.int_at("step_downs.size") == 0 and shown.int_at("later_step_downs.size") == 0

    add_event("vote", small_event())
    expect planned() == ["polls-map full 488998 2060570 0", "census-map still 333516 0 0"]
    expect quota("available_units") == 4_995_000
    expect changes(look_ahead()) == ["03-27T00 census-map census still lite"]
  })
}

test "a story that can't keep back enough for its version keeps enough for the next" {
  at_nine_sharp(() => {
    publish_polls_and_census()
    add_event("vote", small_event())
    expect set_quota(3_000_000).status() == 200
    expect planned() == ["polls-map full 488998 2060570 0", "census-map still 333516 0 0"]
    expect changes(look_ahead())
      == ["03-11T10 polls-map polls full lite", "03-15T00 census-map census still lite"]
  })
}

// Each time 2,900,000 is available. The polls need 2,060,570 before the event, and 2,829,410 in it.
test "nothing is kept back for views that an event to come can pay for" {
  (reserved, census) =
    each((1, "census-map still 333516 0 0"), (2_829_410, "census-map lite 333516 667032 0"))
  at_nine_sharp(() => {
    publish_polls_and_census()
    _ = set_quota(2_900_000 + reserved)
    rest_of_month = event_of("03-11T09", "04-01T00", ["polls"], reserved)
    add_event("vote", rest_of_month)
    expect planned() == ["polls-map full 488998 2060570 0", census]
  })
}

// The quota is just enough for the quake's map in full all month, and its traffic fades as
// forecast.
test "breaking news that the quota can carry all month stays up when its event ends" {
  has_event = each(false, true)
  with_server(() => {
    _ = set_quota(1_830_000)
    publish("quake", `{"breaking_until":"2027-03-05T00:00:00Z"}`)
    publish("budget", last_week)
    if has_event {
      first_day = event_of("03-01T09", "03-02T09", ["quake"], 50_000)
      add_event("rescue", first_day)
    }

    for tick in 0..300 {  // There are 288 in a day.
      scenarios.move_clock(5m)
      report("quake", served("quake"), 600 * 288 * 288 / (288 + tick).pow(2))
      report("budget", served("budget"), 40)
      expect served("quake") == "full"
    }
  })
}

// The budget's map needs about 153,000 units in full, and the quake's about 23,000 by 20 March.
test "nothing is kept back for news that will have stopped breaking, or that has a reservation" {
  (breaks_until, reserved, expected) = each(
    ("20T00", 1, "lite"),
    ("01T11", 1, "full"),
    ("01T10", 1, "full"),
    ("20T00", 23_000, "full"),
  )
  with_server(() => {
    _ = set_quota(160_000 + reserved)
    publish("quake", "\{\"breaking_until\":\"2027-03-{breaks_until}:00:00Z\"}")
    publish("budget", last_week)
    rest_of_month = event_of("03-01T10", "04-01T00", ["quake"], reserved)
    add_event("rescue", rest_of_month)
    for id in ["quake", "budget"] { read_100_times(id) }
    expect served("quake") == "full" and served("budget") == expected
  })
}

// The flood's map needs 480,000 units in full until 15:00, and 1,320,000 more until it stops
// breaking. The census's needs about 667,000.
fn publish_breaking_flood_and_census(units: Int, breaks_until: Str = "03-04T09") {
  _ = set_quota(units)
  publish("flood", "\{\"priority\":5,\"breaking_until\":\"2027-{breaks_until}:00:00Z\"}")
  publish("census", Sample.census.body)
  reserve_until_three("flood", 1_200_000)
}

fn reserve_until_three(story: Str, units: Int) {
  body = event_of("03-01T09", "03-01T15", [story], units)
  add_event(story, body)
}

fn read_flood_and_census(others: [(Str, Str, Int)] = []) {
  var counts: List<(Str, Str, Int)> = [("flood", "still", 10_000), ("census", "still", 100)]
  counts.extend(others)
  expect newsroom.page_server().post("/views", newsroom.report_of(counts)).status() == 204
}

test "a large reservation doesn't hand ordinary stories what breaking news needs afterward" {
  (units, expected) =
    each((2_330_000, "still"), (3_100_000, "lite"), (3_200_000, "full"), (5_000_000, "full"))
  with_server(() => {
    publish_breaking_flood_and_census(units)
    read_flood_and_census()
    expect served("flood") == "full" and served("census") == expected
    expect quota("available_units") == units - 1_200_000

    plan = editor().get("/plan")
    expect (plan.int_at("graphics.0.forecast_views") - 232_412).abs() <= 1
    expect (plan.int_at("graphics.1.forecast_views") - 66_704).abs() <= 1
    expect plan.int_at("graphics.0.planned_units") == 480_000
    expect plan.int_at("shortfall_views") == 0
  })
}

test "with no reservation, ordinary stories get what breaking news leaves in its three days" {
  with_server(() => {
    publish_breaking_flood_and_census(2_330_000)
    expect editor().delete("/events/flood").status() == 204
    read_flood_and_census()
    expect served("flood") == "full" and served("census") == "lite"
  })
}

test "a later reservation lessens what's kept back only if it's for the breaking hours" {
  (starts, expected) = each(("03-05T09", "still"), ("03-02T09", "lite"))
  with_server(() => {
    publish_breaking_flood_and_census(3_330_000)
    body = event_of(starts, "03-31T09", ["flood"], 1_000_000)
    add_event("cleanup", body)
    read_flood_and_census()
    expect served("flood") == "full" and served("census") == expected
  })
}

test "breaking news stays up when its event ends, though the reservation was far more than it used" {
  with_server(() => {
    publish_breaking_flood_and_census(2_330_000)
    read_flood_and_census()
    report("census", served("census"), 24_000)
    for hour in 1..=5 {  // The flood's traffic fades as forecast.
      scenarios.move_clock(if hour == 1 { 119m } else { 1h })
      report("flood", served("flood"), 10_000 * 24 * 24 / ((24 + hour) * (25 + hour)))
    }

    wait(3m)
    expect quota("held_units") == 0 and served("flood") == "full"
  })
}

test "what's kept back for one breaking story doesn't cost another its version" {
  with_server(() => {
    publish_breaking_flood_and_census(2_330_000)
    publish("fire", `{"priority":4,"breaking_until":"2027-03-04T09:00:00Z"}`)
    read_flood_and_census([("fire", "still", 1_000)])
    expect served("flood") == "full" and served("fire") == "full" and served("census") == "still"
  })
}

test "an ordinary story can use its own reservation while all that's available is kept back" {
  with_server(() => {
    publish_breaking_flood_and_census(2_330_000)
    reserve_until_three("census", 10_000)
    read_flood_and_census()
    expect served("flood") == "full" and served("census") == "full"
  })
}

test "nothing is kept back for news that stops breaking as its event ends" {
  with_server(() => {
    publish_breaking_flood_and_census(2_330_000, breaks_until: "03-01T15")
    read_flood_and_census()
    expect served("flood") == "full" and served("census") == "full"
  })
}
