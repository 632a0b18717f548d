// The routes by which editors describe their stories.
import json { Json }
import server/http { Request, Response }
import server/verbs { Verbs }
import /src/access { Editor }
import /src/state { database }
import /src/story { Priority, Story }
import /src/values { Name }

pub fn add_routes(edit router: http.Router<Text>) { router.write("PUT /stories/:id", put) }

data StoryReply { id: Text, published_at: Moment, priority: Int, breaking_until: Moment? }
StoryReply is Json { writes_null = true }

fn reply_for(id: Str, story: Story) -> StoryReply {
  StoryReply {
    id,
    published_at: story.published_at,
    priority: story.priority,
    breaking_until: story.breaking_until,
  }
}

data StoryBody is Json {
  published_at: Moment? = none,
  priority: Priority = 5,
  breaking_until: Moment? = none,
}

fn put(editor: Editor, request: Request, id: Name, body: StoryBody) -> Response {
  database.write(request, editor.caller, (state, tx) => {
    existing = state.stories.get(id)

    // An edit that leaves out the date mustn't make an old story look new.
    published_at = body.published_at else existing?.published_at else tx.now
    story = Story { published_at, priority: body.priority, breaking_until: body.breaking_until }
    state.stories.put(id, story)
    http.json_of(if existing is none { 201 } else { 200 }, reply_for(id, story))
  })
}
