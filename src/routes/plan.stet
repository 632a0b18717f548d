// The route that shows the plan, and the timer that keeps it up to date.
import json { Json }
import server/http { Request, SignedIn }
import server/jobs
import server/verbs { Verbs }
import /src/allocation { Share }
import /src/planner
import /src/state { State, database }

pub fn add_routes(edit router: http.Router<Text>) {
  router.read("GET /plan", show)

  // Traffic fades, and waits, events and months end, whether or not anyone calls.
  router.background(() => {
    jobs.every(database, "replan", 1m, (state, tx) => planner.replan(edit state, tx.now))
  })
}

data ShareReply is Json {
  id: Text,
  story: Text,
  version: Text,
  forecast_views: Int,
  planned_units: Int,
  shortfall_views: Int,
}

data PlanReply is Json { shortfall_views: Int, graphics: List<ShareReply> }

fn reply_for(state: State, share: Share) -> ShareReply {
  graphic = state.graphics.get(share.demand.graphic) else panic("a planned graphic exists")
  ShareReply {
    id: share.demand.graphic,
    story: graphic.story,
    version: graphic.versions[share.version].name,
    forecast_views: share.demand.views,
    planned_units: share.units(),
    shortfall_views: share.shortfall(),
  }
}

fn show(_: SignedIn<Text>, request: Request) -> PlanReply {
  now = Clock.now()
  database.read(request, state => {
    graphics = planner.plan(state, now).map(share => reply_for(state, share))
    PlanReply { shortfall_views: graphics.sum(it => it.shortfall_views), graphics }
  })
}
