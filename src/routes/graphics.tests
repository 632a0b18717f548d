import server/scenarios
import /src/newsroom { developer, editor, page_server, planned, publish, served, with_server }

with scenarios

test "graphics are registered under a story, and listed in pages" {
  with_server(() => {
    expect newsroom.register("flood", story: "flood").text_at("error") == "unknown_story"
    publish("flood")
    expect newsroom.register("rainfall", story: "flood").status() == 201
    expect served("flood") == "still"

    first = page_server().get("/graphics?limit=1")
    expect first.text_at("graphics.0.id") == "flood"
    second = page_server().get("/graphics?limit=1&from={first.text_at("next")}")
    expect second.text_at("graphics.0.id") == "rainfall"
  })
}

test "versions have different names, and each is cheaper than the last" {
  with_server(() => {
    publish("flood")
    expect newsroom.register("map", "flood", []).status() == 400
    expect newsroom.register("map", "flood", [("full", 1), ("still", 2)]).status() == 400
    expect newsroom.register("map", "flood", [("full", 1), ("still", 1)]).status() == 400
    expect newsroom.register("map", "flood", [("full", 2), ("full", 1)]).status() == 400
    expect newsroom.register("map", "flood", [("full", -1)]).status() == 400
    expect newsroom.register("map", "flood", [("full", 1)]).status() == 201
  })
}

test "costs can change and versions can be added, but nothing else" {
  with_server(() => {
    publish("flood")
    publish("fire")
    expect newsroom.register("map", "flood", [("full", 5), ("lite", 3)]).status() == 201
    revised = newsroom.register("map", "flood", [("full", 8), ("lite", 3), ("still", 0)])
    expect revised.status() == 200 and revised.int_at("versions.0.cost") == 8
    expect newsroom.register("map", "flood", [("full", 8), ("lite", 3)]).text_at("error")
      == "versions_fixed"
    expect newsroom.register("map", "flood", [("lite", 8), ("full", 3), ("still", 0)]).status()
      == 409
    expect newsroom.register("map", story: "fire").text_at("error") == "story_fixed"
  })
}

test "a story can be deleted only while it has no graphics" {
  with_server(() => {
    publish("flood")
    expect editor().delete("/stories/flood").status() == 409
    expect editor().put("/stories/fire", `{}`).status() == 201
    expect editor().delete("/stories/fire").status() == 204
    expect editor().get("/stories/fire").status() == 404
  })
}

test "an editor's minimum lifts a graphic, and outlasts a new registration" {
  with_server(() => {
    publish("flood")
    expect developer().patch("/graphics/flood", `{"minimum":"lite"}`).status() == 403
    expect editor().patch("/graphics/flood", `{"minimum":"video"}`).status() == 422
    expect editor().patch("/graphics/flood", `{"minimum":"lite"}`).text_at("version") == "lite"
    expect editor().patch("/graphics/flood", `{"wait_minutes":5}`).status() == 200
    again = newsroom.register("flood", story: "flood")
    expect again.text_at("minimum") == "lite" and again.int_at("wait_minutes") == 5

    expect editor().delete("/graphics/flood").status() == 204
    expect editor().get("/graphics/flood").status() == 404
  })
}

test "page servers are told how many views can be paid for, without another event's quota" {
  with_server(() => {
    _ = newsroom.set_quota(1_000)
    for id in ["flood", "results"] {
      publish(id)
      _ = editor().patch("/graphics/{id}", `{"minimum":"full"}`)
    }

    _ = editor()
      .put("/events/election", newsroom.event_of("03-01T09", "03-01T23", ["results"], 905))
    listed = page_server().get("/graphics")
    expect listed.int_at("graphics.0.affordable_views") == 9
    expect listed.int_at("graphics.1.affordable_views") == 100

    newsroom.report("flood", "full", 9)
    expect page_server().get("/graphics/flood").int_at("affordable_views") == 0
    freed = editor().patch("/graphics/flood", `{"minimum":"still"}`)
    expect freed.text_at("version") == "still" and freed.json_at("affordable_views") == "null"
  })
}

test "a cheaper version that's added later becomes the minimum, unless an editor has set one" {
  (limits, minimum, row) = each(
    (`{"wait_minutes":0}`, "still", "lite 977996 0"),
    (`{"wait_minutes":0,"minimum":"full"}`, "full", "full 1000000 388998"),
  )

  newsroom.at_nine_sharp(() => {
    _ = newsroom.set_quota(1_000_000)
    _ = editor().put("/stories/polls", newsroom.Sample.polls.body)
    expect newsroom.register("polls-map", "polls", [("full", 10)]).status() == 201
    expect editor().patch("/graphics/polls-map", limits).status() == 200
    newsroom.restart_after(0s)
    expect newsroom.register("polls-map", story: "polls").text_at("minimum") == minimum

    newsroom.report("polls-map", "still", 1_000)
    expect planned(["version", "planned_units", "shortfall_views"]) == [row]
    expect editor().put("/stories/polls", `{"archived":true}`).status() == 200
    expect served("polls-map") == minimum
  })
}
