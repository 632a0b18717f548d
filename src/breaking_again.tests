// How a story's traffic is forecast once it has broken, however long ago it was published.
import json
import server/scenarios { kill, start }
import ./newsroom {
  Sample, at_nine_sharp, editor, move_clock_to, planned, register, report, served, set_quota,
  with_paid_still,
}
import ./samples { at }

with scenarios

// The polls story is 60 days old, and its map has no free version.
fn publish_polls() {
  _ = set_quota(5_000_000)
  expect editor().put("/stories/polls", Sample.polls.body).status() == 201
  _ = register("polls-map", story: "polls", versions: with_paid_still)
  expect editor().patch("/graphics/polls-map", `{"wait_minutes":0}`).status() == 200
}

fn break_polls_until(hour: Int) {
  saved = editor().put("/stories/polls", "\{\"breaking_until\":\"2027-03-01T{hour}:00:00Z\"}")
  expect saved.text_at("published_at") == "2026-12-31T09:00:00.000Z"
}

fn forecast() -> Int { editor().get("/plan").int_at("graphics.0.forecast_views") }

test "an old story that breaks again is forecast as a new one is, and stays up" {
  at_nine_sharp(() => {
    publish_polls()
    break_polls_until(15)
    report("polls-map", "full", 25_000)
    expect served("polls-map") == "full"
    expect planned(["forecast_views", "planned_units", "shortfall_views"]) == ["581028 1661028 0"]
  })
}

test "its age counts from then for seven days, through a restart and a save that keeps it breaking" {
  (day, expected) = each((7, 130_036), (8, 420_545))
  at_nine_sharp(() => {
    publish_polls()
    break_polls_until(15)
    report("polls-map", "full", 25_000)
    move_clock_to(at("2027-03-01T12:00:00Z"))
    break_polls_until(18)
    kill()
    start([])

    move_clock_to(at("2027-03-0{day}T09:00:00Z"))
    report("polls-map", "still", 1_000)
    expect forecast() == expected
  })
}

test "a story breaks on its first save, but still ranks by when it was published" {
  at_nine_sharp(() => {
    for (id, date) in [("older", "2026-12-31"), ("recent", "2027-02-28")] {
      body = json.object().put("published_at", "{date}T09:00:00Z")
      newsroom.publish(id, body.put("breaking_until", "2027-03-01T15:00:00Z").finish())
      report(id, "still", 25_000)
    }

    expect planned(["id", "forecast_views"]) == ["recent 581028", "older 581028"]
  })
}

// By that curve April has 9,237 views. By the story's date it would have over six million.
test "an outlook and a preview keep today's curve, though they go on past the seven days" {
  at_nine_sharp(() => {
    publish_polls()
    break_polls_until(15)
    _ = set_quota(0)
    report("polls-map", "still", 25_000)
    expect newsroom.look_ahead().int_at("unpaid_views") == 25_000 + 581_028

    april = newsroom.event_of("04-10T09", "04-10T10", [], 0)
    expect editor().post("/events/vote/preview", april).int_at("shortfall_views_after") == 9_237
  })
}

// Whole days, so that steps often fall just as a story stops breaking, or its seven days end.
type Days = Int where -1 <= it <= 8
type Pause = Int where 1 <= it <= 4

// A save's times are from now.
type Step = save(published: Days?, breaks_until: Days?) | wait(Pause)

test "however a story is saved, it's forecast like one that was published when its age counts from" (
  steps: [Step; 12],
) {
  at_nine_sharp(() => {
    for id in ["polls", "twin"] { newsroom.publish(id, Sample.polls.body) }

    var now = at("2027-03-01T09:00:00Z"), published_at = at("2026-12-31T09:00:00Z")
    var breaking_until: Moment? = none, breaks = List<Moment>()
    for step in steps {
      match step {
        :save(published, breaks_until) => {
          if (breaking_until else now) <= now and (breaks_until else 0) > 0 { breaks.push(now) }
          if published is some(days) { published_at = now + 24h * days }
          breaking_until = breaks_until.map(days => now + 24h * days)
          save("polls", published_at, breaking_until)
        }
        :wait(days) => {
          now += 24h * days
          move_clock_to(now)
        }
      }

      last_break = breaks.last_where(moment => now < moment + 168h)
      save("twin", max(published_at, last_break else published_at), none)
      for id in ["polls", "twin"] { report(id, "still", 1_000) }
      forecasts = planned(["forecast_views"])
      expect forecasts[0] == forecasts[1]
    }
  })
}

fn save(id: Str, published_at: Moment, breaking_until: Moment?) {
  body = json.object().put("published_at", published_at).put("breaking_until", breaking_until)
  expect editor().put("/stories/{id}", body.finish()).status() == 200
}
