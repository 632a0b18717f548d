// What archiving a story does to its graphics, in plans, outlooks and previews.
import tasks
import server/scenarios { kill, start, wait }
import ./newsroom {
  Sample, at_nine_sharp, changes, developer, editor, event_of, look_ahead, move_clock_to, planned,
  publish_and_read, quota, register, report, rows, served, set_quota, versions_and_waits,
  with_paid_still, with_server,
}
import ./samples { at }

with scenarios

const no_wait = `{"wait_minutes":0}`

// Sends the story's other fields again, unchanged.
fn archive(story: Sample) {
  body = story.body.replace("}", `,"archived":true}`)
  expect editor().put("/stories/{story.name}", body).status() == 200
}

test "archiving steps a story down at once, and frees its quota for others" {
  at_nine_sharp(() => {
    _ = set_quota(5_000_000)
    publish_and_read([:polls, :census], no_wait)
    _ = editor().patch("/graphics/polls-map", `{"wait_minutes":60}`)
    expect versions_and_waits() == ["census-map still null", "polls-map full null"]

    archive(:polls)
    expect versions_and_waits()
      == ["census-map full null", "polls-map still 2027-03-01T10:00:00.000Z"]
    expect planned() == ["polls-map still 488998 0 0", "census-map full 333516 3335160 0"]
    shown = look_ahead()
    expect changes(shown) == [] and shown.int_at("spent_units") == 3_335_160
  })
}

test "an archived story's graphics, even new ones, stay down until the switch is off" {
  at_nine_sharp(() => {
    _ = set_quota(100_000_000)
    publish_and_read([:polls], no_wait)
    archive(:polls)
    expect served("polls-map") == "still"
    expect register("polls-chart", story: "polls").status() == 201
    expect versions_and_waits() == ["polls-chart still null", "polls-map still null"]

    expect editor().put("/stories/polls", Sample.polls.body).json_at("archived") == "false"
    expect versions_and_waits() == ["polls-chart full null", "polls-map full null"]
  })
}

test "archiving breaking news changes nothing yet, but its outlook shows the step down" {
  at_nine_sharp(() => {
    _ = set_quota(100_000_000)
    publish_and_read([:quake])
    archive(:quake)
    expect served("quake-map") == "full" and planned() == ["quake-map full 581028 1200000 0"]
    shown = look_ahead()
    expect changes(shown) == ["03-01T15 quake-map quake full still"]
    expect shown.int_at("stops.1.available_units") == 98_800_000
  })
}

test "an archived story steps down by itself when it stops breaking" {
  with_server(() => {
    _ = set_quota(100_000_000)
    publish_and_read([:quake])
    archive(:quake)
    newsroom.restart_after(at("2027-03-01T14:58:00Z") - Clock.now())
    wait(90s)
    expect served("quake-map") == "full"
    wait(at("2027-03-01T15:01:00Z") - Clock.now())
    expect served("quake-map") == "still"
  })
}

test "an archived story's views are still paid for, and can fall short" {
  at_nine_sharp(() => {
    _ = set_quota(401_000)
    _ = editor().put("/stories/polls", Sample.polls.body)
    _ = register("polls-map", story: "polls", versions: with_paid_still)
    report("polls-map", "still", 1_000)
    expect quota("available_units") == 400_000

    archive(:polls)
    expect planned() == ["polls-map still 488998 400000 88998"]
    _ = set_quota(100_000_000)
    expect planned() == ["polls-map still 488998 488998 0"] and changes(look_ahead()) == []
  })
}

test "a reservation doesn't step an archived story up, but still pays for its views" {
  at_nine_sharp(() => {
    _ = set_quota(6_000_000)
    publish_and_read([:polls], no_wait)
    archive(:polls)
    body = event_of("03-01T09", "03-01T19", ["polls"], 1_000_000)
    shown = editor().post("/events/election/preview", body)
    expect shown.int_at("step_downs.size") == 0 and shown.int_at("later_step_downs.size") == 0

    expect editor().put("/events/election", body).status() == 201
    expect served("polls-map") == "still"
    report("polls-map", "full", 100)
    expect rows(editor().get("/events"), "events", ["spent_units"]) == ["1000"]
    expect quota("available_units") == 5_000_000
  })
}

test "a story stays archived through refused saves and a restart" {
  with_server(() => {
    _ = set_quota(6_000_000)
    publish_and_read([:polls], no_wait)
    archive(:polls)
    expect editor().put("/stories/polls", `{"archived":"no"}`).status() == 400
    expect developer().put("/stories/polls", `{"archived":false}`).status() == 403

    kill()
    start([])
    expect editor().get("/stories/polls").json_at("archived") == "true"
    expect served("polls-map") == "still"
  })
}

test "an archived story's graphic stops at its editor's minimum, and follows it" {
  at_nine_sharp(() => {
    _ = set_quota(100_000_000)
    publish_and_read([:polls], `{"minimum":"lite","wait_minutes":0}`)
    archive(:polls)
    expect served("polls-map") == "lite" and planned() == ["polls-map lite 488998 977996 0"]

    expect editor().patch("/graphics/polls-map", `{"minimum":"full"}`).text_at("version") == "full"
    _ = editor().patch("/graphics/polls-map", `{"minimum":"still","wait_minutes":30}`)
    expect versions_and_waits() == ["polls-map still 2027-03-01T09:30:00.000Z"]
    expect editor().patch("/graphics/polls-map", `{"minimum":"lite"}`).text_at("error")
      == "still_waiting"
  })
}

test "an archived story's graphic steps down again when a cheaper version is added" {
  at_nine_sharp(() => {
    _ = set_quota(5_000_000)
    _ = editor().put("/stories/polls", Sample.polls.body)
    expect register("polls-map", "polls", [("full", 10), ("lite", 2)]).status() == 201
    archive(:polls)
    expect versions_and_waits() == ["polls-map lite 2027-03-01T10:00:00.000Z"]

    move_clock_to(at("2027-03-01T11:00:00Z"))
    expect register("polls-map", story: "polls").text_at("minimum") == "still"
    expect versions_and_waits() == ["polls-map still 2027-03-01T12:00:00.000Z"]
  })
}

test "the wait that archiving starts outlasts the switch, even for breaking news" {
  body = each(`{}`, `{"archived":true,"breaking_until":"2027-03-02T00:00:00Z"}`)
  with_server(() => {
    _ = set_quota(100_000_000)
    publish_and_read([:polls])
    archive(:polls)
    expect editor().put("/stories/polls", body).status() == 200
    newsroom.restart_after(58m)
    wait(90s)
    expect served("polls-map") == "still"
    wait(2m)
    expect served("polls-map") == "full"
  })
}

test "a preview of next month follows a switch that takes effect before then" {
  at_nine_sharp(() => {
    _ = set_quota(6_000_000)
    publish_and_read([:quake])
    (path, body) = ("/events/standby/preview", event_of("04-06T20", "04-07T06", [], 6_000_000))
    expect rows(editor().post(path, body), "step_downs", ["graphic", "from", "to"])
      == ["quake-map full still"]

    archive(:quake)
    shown = editor().post(path, body)
    expect shown.int_at("step_downs.size") == 0 and shown.int_at("later_step_downs.size") == 0
  })
}

test "a new graphic and more quota that arrive along with the switch leave nothing stepped up" {
  with_server(() => {
    publish_and_read([:polls])
    statuses = simulate(only: [], () => {
      tasks.map_index(3, caller => match caller {
        0 => editor().put("/stories/polls", `{"archived":true}`).status()
        1 => register("polls-chart", story: "polls").status()
        else => set_quota(100_000_000).status()
      })
    })

    expect statuses == [200, 201, 200]
    expect served("polls-map") == "still" and served("polls-chart") == "still"
  })
}
