// The routes by which developers register graphics, and page servers ask which version to serve.
import error
import json { Json }
import server/http { Request, Response, SignedIn }
import server/verbs { Verbs }
import /src/access { Developer, Editor }
import /src/deletions
import /src/funds { Funds }
import /src/graphic { Graphic, Version, Versions, WaitMinutes }
import /src/ledger
import /src/planner
import /src/schedule
import /src/state { State, database }
import /src/values { Name }

pub fn add_routes(edit router: http.Router<Text>) {
  router.read("GET /graphics", list)
  router.read("GET /graphics/:id", show)
  router.write("PUT /graphics/:id", register)
  router.write("PATCH /graphics/:id", set_limits)
  router.write("DELETE /graphics/:id", delete)
}

data GraphicReply {
  id: Text,
  story: Text,
  version: Text,
  affordable_views: Int?,  // of `version`, from what its story may spend; none if it's free
  versions: List<Version>,
  minimum: Text,
  wait_minutes: Int,
  waiting_until: Moment?,
}

GraphicReply is Json { writes_null = true }

fn reply_for(
  left: Funds,
  payers: Map<Text, Text>,
  id: Str,
  graphic: Graphic,
  now: Moment,
) -> GraphicReply {
  served = graphic.served()
  reach = left.reach(payers.get(graphic.story))
  GraphicReply {
    id,
    story: graphic.story,
    version: served.name,
    affordable_views: if served.cost == 0 { none } else { reach / served.cost },
    versions: graphic.versions,
    minimum: graphic.versions[graphic.minimum].name,
    wait_minutes: graphic.wait_minutes,
    waiting_until: if graphic.is_waiting(now) { graphic.wait_ends } else { none },
  }
}

fn find(state: State, id: Str, now: Moment) -> GraphicReply {
  graphic = error.found(state.graphics.get(id))
  reply_for(ledger.funds_at(state, now), schedule.payers(state, now), id, graphic, now)
}

type PageSize = Int where 1 <= it <= 1_000
data Wanted is http.Query { from: Text = "", limit: PageSize = 100 }

data GraphicsReply { graphics: List<GraphicReply>, next: Text? }
GraphicsReply is Json { writes_null = true }

fn list(_: SignedIn<Text>, request: Request, wanted: Wanted) -> GraphicsReply {
  now = Clock.now()
  database.read(request, state => {
    (left, payers) = (ledger.funds_at(state, now), schedule.payers(state, now))
    page = state.graphics.all().page(wanted.from, wanted.limit, (id, graphic) => {
      some(reply_for(left, payers, id, graphic, now))
    })

    GraphicsReply { graphics: page.items, next: page.next }
  })
}

fn show(_: SignedIn<Text>, request: Request, id: Name) -> GraphicReply {
  now = Clock.now()
  database.read(request, state => find(state, id, now))
}

data Registration is Json { story: Name, versions: Versions }

fn register(developer: Developer, request: Request, id: Name, body: Registration) -> Response {
  database.write(request, developer.caller, (state, tx) => {
    if not state.stories.has(body.story) {
      fail error.new(422, "there's no such story", code: "unknown_story")
    }

    if deletions.has_another_story(state, id, body.story, tx.now) {
      fail error.conflict("a graphic can't move to another story", code: "story_fixed")
    }

    existing = state.graphics.get(id)
    graphic = if existing is some(registered) {
      revised(registered, body.versions)
    } else {
      Graphic(body.story, body.versions)
    }

    state.deleted_graphics.remove(id)
    state.graphics.put(id, graphic)
    planner.replan(edit state, tx.now)
    http.json_of(if existing is none { 201 } else { 200 }, find(state, id, tx.now))
  })
}

fn revised(take graphic: Graphic, take versions: Versions) -> Graphic {
  if not graphic.revise(versions) {
    fail error.conflict("versions can't be removed, renamed or reordered", code: "versions_fixed")
  }

  graphic
}

data Limits { minimum: Name? = none, wait_minutes: WaitMinutes? = none }
Limits is Json { null_is_none = false }

fn set_limits(editor: Editor, request: Request, id: Name, limits: Limits) -> Response {
  database.write(request, editor.caller, (state, tx) => {
    var graphic = error.found(state.graphics.get(id))
    if limits.wait_minutes is some(minutes) { graphic.wait_minutes = minutes }
    if limits.minimum is some(name) {
      position = graphic.position_of(name)
        else fail error.new(422, "the graphic has no such version", code: "unknown_version")
      if not graphic.set_minimum(position, tx.now) { fail still_waiting() }
    }

    state.graphics.put(id, graphic)
    planner.replan(edit state, tx.now)
    http.json_of(200, find(state, id, tx.now))
  })
}

fn delete(editor: Editor, request: Request, id: Name) -> Response {
  database.write(request, editor.caller, (state, tx) => {
    if error.found(state.graphics.get(id)).is_waiting(tx.now) { fail still_waiting() }
    tx.allow_when_full()  // It's a removal, though it also writes a row.
    deletions.delete_graphic(edit state, id, tx.new_id(), tx.now)
    planner.replan(edit state, tx.now)
    http.empty(204)
  })
}

fn still_waiting() -> error.Error {
  error.conflict("the graphic's waiting period hasn't ended", code: "still_waiting")
}
