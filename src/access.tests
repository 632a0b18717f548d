// These tests find each route by themselves, including any that's added later.
import server/access_test { Customer }
import server/request_search
import server/scenarios { anonymous }
import ./newsroom { developer, editor, event_of, page_server, with_server }

with scenarios

// There's one newsroom, so every "customer" is the same three people, working on another story.
fn set_up(name: Str) -> Customer {
  _ = newsroom.set_quota(5_000)
  newsroom.publish(name)
  _ = editor().patch("/graphics/{name}", `{"minimum":"lite","wait_minutes":5}`)
  event = event_of("03-01T09", "03-01T23", [name], 100)
  _ = editor().post("/events/{name}/preview", event)
  _ = editor().put("/events/{name}", event)
  newsroom.report(name, "full", 30)
  _ = editor().put("/stories/{name}-spare", `{}`)
  _ = newsroom.register("{name}-spare", story: name)
  Customer {
    people: [editor(), developer(), page_server()],
    refused: [
      (editor(), "PUT /graphics/:id"),
      (editor(), "POST /views"),
      (developer(), "POST PATCH DELETE /*"),
      (developer(), "PUT /* except /graphics/:id"),
      (page_server(), "POST PUT PATCH DELETE /* except /views"),
    ],
  }
}

test "each write is refused to the other roles" {
  set_time_limit(5m)
  access_test.run(with_server, set_up, [:shared("/*")])
}

test "nothing can be read without a token" {
  with_server(() => {
    newsroom.publish("flood")
    stranger = anonymous().with_header("authorization", "Bearer [REDACTED]")
    for path in [
      "/quota", "/plan", "/outlook", "/events", "/graphics", "/graphics/flood", "/stories/flood",
    ] {
      expect anonymous().get(path).status() == 401 and stranger.get(path).status() == 401
    }
  })
}

test "the health check needs no token" {
  with_server(() => { expect anonymous().get("/healthz").status() == 200 })
}

test "the server doesn't start if one token is listed under two roles" {
  (one, other) = each(
    ("EDITOR_TOKENS", "DEVELOPER_TOKENS"),
    ("EDITOR_TOKENS", "PAGE_SERVER_TOKENS"),
    ("DEVELOPER_TOKENS", "PAGE_SERVER_TOKENS"),
  )

  with_server(() => {
    scenarios.kill()

    // It isn't the first in either list, and it's under two names.
    first = "{one}=ann:anns-own-token-for-tests,bo:[REDACTED]"
    second = "{other}=cy:cys-own-token-for-tests,di:[REDACTED]"
    refused = scenarios.run_command("{first} {second}")
    expect refused.exit_code == 2
    expect refused.stderr.contains(other) and refused.stderr.contains("a token of another role")
    expect not refused.stderr.contains("a-shared-token")

    scenarios.start([first, second.replace("a-shared", "another")])
    bo = anonymous().with_header("authorization", "Bearer [REDACTED]")
    expect bo.get("/quota").status() == 200
  })
}

test "no sequence of requests breaks a stored rule, panics or gets a 500" (
  seed: request_search.Seed,
) {
  set_time_limit(5m)
  request_search.run(with_server, seed, set_up)
}
