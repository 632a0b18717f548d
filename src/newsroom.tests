// Helpers for tests that run the real server on a simulated network, disk and clock. The clock
// starts just after 09:00 UTC on 2027-03-01.
import json { Json }
import server/scenarios { Reply, TestClient, as_user }
import ./main

pub fn with_server(scene: fn()) {
  tokens = [
    "EDITOR_TOKENS=editor:editor-token-for-tests",
    "DEVELOPER_TOKENS=developer:developer-token-for-tests",
    "PAGE_SERVER_TOKENS=page-server:page-server-token-for-tests",
  ]

  scenarios.run(main.main, settings: tokens, scene)
}

// The same with the clock stopped at 09:00, since even a tenth of a second can change how a
// forecast is rounded.
pub fn at_nine_sharp(scene: fn()) {
  with_server(() => {
    scenarios.main_host().set_clock_speed(0)

    // The store ignores a small step back, so it's shown a large one first.
    scenarios.move_clock(Clock.now().round_down(1h) - Clock.now().round_down(1ms) - 1h)
    expect set_quota(0).status() == 200
    scenarios.move_clock(1h)
    scene()
  })
}

// The same again, with a quota, the sample story `polls`, and a `polls-map` that has no views yet.
pub fn with_polls(units: Int = 5_000_000, scene: fn()) {
  at_nine_sharp(() => {
    expect set_quota(units).status() == 200
    publish_sample(:polls)
    scene()
  })
}

fn client(name: Str) -> TestClient {
  as_user(name).with_header("authorization", "Bearer {name}-token-for-tests")
}

pub fn editor() -> TestClient { client("editor") }
pub fn developer() -> TestClient { client("developer") }
pub fn page_server() -> TestClient { client("page-server") }

// Each version is a name, and the cost of a view.
const with_free_still: List<(Text, Int)> = [("full", 10), ("lite", 2), ("still", 0)]
pub const with_paid_still: List<(Text, Int)> = [("full", 10), ("lite", 2), ("still", 1)]

data Version is Json { name: Text, cost: Int }

pub fn register(id: Str, story: Str, versions: List<(Text, Int)> = with_free_still) -> Reply {
  items = versions.map(((name, cost)) => Version { name, cost })
  body = json.object().put("story", story).put("versions", items)
  developer().put("/graphics/{id}", body.finish())
}

// Adds a story that has one graphic, with the same id.
pub fn publish(id: Str, story_json: Str = `{}`) {
  expect editor().put("/stories/{id}", story_json).status() == 201
  expect register(id, story: id).status() == 201
}

fn publish_sample(story: Sample) {
  expect editor().put("/stories/{story.name}", story.body).status() == 201
  expect register("{story.name}-map", story: story.name).status() == 201
}

// Adds any of the samples, each with a map such as `quake-map`, and then reports their views. For
// the rest of March, quake is forecast 581,028 more, polls 488,998, and census 333,516.
pub fn publish_and_read(stories: [Sample], limits: Str = `{}`) {
  for story in stories {
    publish_sample(story)
    expect editor().patch("/graphics/{story.name}-map", limits).status() == 200
  }

  counts = stories.map(story => Count {
    graphic: "{story.name}-map",
    version: "still",
    views: story.views,
  })

  expect page_server().post("/views", json.object().put("counts", counts).finish()).status() == 204
}

pub table Sample | views: Int | body: Str {
  quake          | 25_000     | `{"priority":10,"breaking_until":"2027-03-01T15:00:00Z"}`
  census         | 500        | `{"priority":1,"published_at":"2026-05-05T09:00:00Z"}`
  polls          | 1_000      | `{"priority":5,"published_at":"2026-12-31T09:00:00Z"}`
}

pub fn served(id: Str) -> Text { page_server().get("/graphics/{id}").text_at("version") }

pub fn set_quota(units: Int) -> Reply {
  editor().put("/quota", json.object().put("monthly_units", units).finish())
}

pub fn quota(field: Str) -> Int { editor().get("/quota").int_at(field) }

data Count is Json { graphic: Text, version: Text, views: Int }

// The body of a report. Each count is a graphic, a version and a number of views.
pub fn report_of(counts: [(Str, Str, Int)]) -> Text {
  items = counts.map(((graphic, version, views)) => Count { graphic, version, views })
  json.object().put("counts", items).finish()
}

pub fn report(graphic: Str, version: Str, views: Int) {
  expect page_server().post("/views", report_of([(graphic, version, views)])).status() == 204
}

// Reports views of `full` under an idempotency key, so that it can be sent again.
pub fn report_with_key(key: Int, graphic: Str, views: Int = 1) -> Reply {
  page_server()
    .with_header("idempotency-key", "key-{key}")
    .post("/views", report_of([(graphic, "full", views)]))
}

pub const last_week = `{"published_at":"2027-02-22T09:00:00Z"}`

// In the next hours, 100 views of a new story forecast about 2,300 more, and of last week's,
// 15,300. They're reported at the free version, so that the whole quota is left.
pub fn read_100_times(id: Str) { report(id, "still", 100) }

// Lets time pass with the server stopped, which is much quicker than simulating its timers.
pub fn restart_after(time: Duration) {
  scenarios.kill()
  scenarios.wait(time)
  scenarios.start([])
}

// For a scene whose clock is stopped.
pub fn move_clock_to(moment: Moment) {
  scenarios.move_clock(moment - Clock.now().round_down(1ms))
  scenarios.wait(2s)  // The timer notices by then.
  expect Clock.now().round_down(1ms) == moment
}

// The times are text, so that a test can send one with an offset.
pub fn event_body(starts: Str, ends: Str, stories: List<Text> = [], units: Int = 0) -> Text {
  json.object()
    .put("starts", starts)
    .put("ends", ends)
    .put("stories", stories)
    .put("reserved_units", units)
    .finish()
}

// The same, with each time as a month, a day and an hour of 2027, as in "03-01T20".
pub fn event_of(starts: Str, ends: Str, stories: List<Text>, units: Int) -> Text {
  event_body("2027-{starts}:00:00Z", "2027-{ends}:00:00Z", stories, units)
}

// Saves a new event, which has to be accepted.
pub fn add_event(id: Str, body: Str) { expect editor().put("/events/{id}", body).status() == 201 }

// Some fields of each item in one of a reply's lists, with spaces between them.
pub fn rows(reply: Reply, list: Str, fields: [Str]) -> List<Text> {
  json.decode<List<Map<Text, json.RawJson>>>(reply.json_at(list)).map(item => {
    fields.map(field => item[field].text().replace("\"", "")).join(" ")
  })
}

const plan_fields: [Str; 5] = [
  "id", "version", "forecast_views", "planned_units", "shortfall_views",
]

// The plan's row for each graphic, the most important first.
pub fn planned(fields: [Str] = plan_fields) -> List<Text> {
  rows(editor().get("/plan"), "graphics", fields)
}

pub fn versions_and_waits() -> List<Text> {
  rows(editor().get("/graphics"), "graphics", ["id", "version", "waiting_until"])
}

pub fn look_ahead() -> Reply { page_server().get("/outlook") }

// Each of an outlook's changes, after its stop's month, day and hour.
pub fn changes(shown: Reply) -> List<Text> {
  var found = List<Text>()
  for stop in 0..shown.int_at("stops.size") {
    hour = shown.text_at("stops.{stop}.at")[5..13]
    for change in rows(shown, "stops.{stop}.changes", ["graphic", "story", "from", "to"]) {
      found.push("{hour} {change}")
    }
  }

  found
}
