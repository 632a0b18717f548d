import server/scenarios { anonymous, kill, start }
import /src/newsroom { developer, editor, page_server, with_server }

with scenarios

test "a story keeps its date through a crash and an edit" {
  with_server(() => {
    expect editor().put("/stories/flood", `{"published_at":"2026-11-03T20:00:00Z"}`).status() == 201
    kill()
    start([])
    edited = editor().put("/stories/flood", `{"priority":9}`)
    expect edited.status() == 200 and edited.int_at("priority") == 9
    expect edited.text_at("published_at") == "2026-11-03T20:00:00.000Z"
  })
}

test "a story needs a plain id and a priority from 1 to 10" {
  with_server(() => {
    expect editor().put("/stories/Flood!", `{}`).status() == 404
    expect editor().put("/stories/flood", `{"priority":0}`).status() == 400
    expect editor().put("/stories/flood", `{"priority":11}`).status() == 400
  })
}

test "only an editor may describe a story" {
  with_server(() => {
    expect anonymous().put("/stories/flood", `{}`).status() == 401
    expect developer().put("/stories/flood", `{}`).status() == 403
    expect page_server().put("/stories/flood", `{}`).status() == 403
  })
}

test "a time that's past the year 9999 in UTC is refused, since no reply could show it" {
  with_server(() => {
    reply = editor().put("/stories/flood", `{"breaking_until":"9999-12-31T23:59:59-05:00"}`)
    expect reply.status() == 400 and reply.text_at("field") == "breaking_until"
  })
}

test "a story is archived only if its last save said so" {
  with_server(() => {
    for (body, archived) in [
      (`{}`, "false"),
      (`{"archived":true}`, "true"),
      (`{"archived":false}`, "false"),
      (`{"archived":true,"breaking_until":"2027-03-02T00:00:00Z"}`, "true"),
      (`{}`, "false"),
    ] {
      expect editor().put("/stories/flood", body).json_at("archived") == archived
      expect page_server().get("/stories/flood").json_at("archived") == archived
    }
  })
}

test "archived is true or false, and nothing else" {
  with_server(() => {
    for value in [`"no"`, `"true"`, "1", "null"] {
      reply = editor().put("/stories/flood", "\{\"archived\":{value}}")
      expect reply.status() == 400 and reply.text_at("field") == "archived"
    }
  })
}
