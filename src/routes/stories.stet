// The routes by which editors describe their stories.
import error
import json { Json }
import server/http { Request, Response, SignedIn }
import server/verbs { Verbs }
import /src/access { Editor }
import /src/deletions
import /src/planner
import /src/state { database }
import /src/story { Priority, Story }
import /src/values { Name, Time }

pub fn add_routes(edit router: http.Router<Text>) {
  router.read("GET /stories/:id", show)
  router.write("PUT /stories/:id", put)
  router.write("DELETE /stories/:id", delete)
}

data StoryReply {
  id: Text,
  published_at: Moment,
  priority: Int,
  breaking_until: Moment?,
  archived: Bool,
}

StoryReply is Json { writes_null = true }

fn reply_for(id: Str, story: Story) -> StoryReply {
  StoryReply {
    id,
    published_at: story.published_at,
    priority: story.priority,
    breaking_until: story.breaking_until,
    archived: story.archived,
  }
}

fn show(_: SignedIn<Text>, request: Request, id: Name) -> StoryReply {
  database.read(request, state => reply_for(id, error.found(state.stories.get(id))))
}

data StoryBody is Json {
  published_at: Time? = none,
  priority: Priority = 5,
  breaking_until: Time? = none,
  archived: Bool = false,
}

fn put(editor: Editor, request: Request, id: Name, body: StoryBody) -> Response {
  database.write(request, editor.caller, (state, tx) => {
    existing = state.stories.get(id)

    // An edit that leaves out the date mustn't make an old story look new.
    published_at = body.published_at else existing?.published_at else tx.now
    story = Story {
      published_at,
      priority: body.priority,
      breaking_until: body.breaking_until,
      archived: body.archived,
    }

    state.stories.put(id, story.saved_over(existing, tx.now))
    planner.replan(edit state, tx.now)
    http.json_of(if existing is none { 201 } else { 200 }, reply_for(id, story))
  })
}

fn delete(editor: Editor, request: Request, id: Name) -> Response {
  database.write(request, editor.caller, (state, tx) => {
    if not state.stories.has(id) { fail error.not_found() }
    tx.allow_when_full()  // It's a removal, though it may also write rows.
    deletions.delete_story(edit state, id)
    http.empty(204)
  })
}
