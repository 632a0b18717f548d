// The route by which page servers report the views that they've served.
import error
import json { Json }
import server/http { Request, Response }
import server/verbs { Verbs }
import /src/access { PageServer }
import /src/ledger { Charge }
import /src/planner
import /src/state { State, database }
import /src/traffic { Traffic }
import /src/values { Name, Views }

pub fn add_routes(edit router: http.Router<Text>) { router.write("POST /views", record_report) }

data Count is Json { graphic: Name, version: Name, views: Views }
type Counts = List<Count> where 1 <= it.size <= 1_000
data Report is Json { counts: Counts }

fn record_report(server: PageServer, request: Request, body: Report) -> Response {
  database.write(request, server.caller, (state, tx) => {
    var charges = List<Charge>()
    for index, count in body.counts {
      charges.push(charge_for(state, count, index))
      add_traffic(edit state, count, tx.now)
    }

    ledger.record(edit state, charges, tx.now)
    planner.replan(edit state, tx.now)
    http.empty(204)
  })
}

// A cached page may still show a version that the graphic has left, so the named one is charged.
fn charge_for(state: State, count: Count, index: Int) -> Charge {
  graphic = state.graphics.get(count.graphic) else {
    unknown = error.new(422, "there's no such graphic", code: "unknown_graphic")
    fail error.with_field(unknown, "counts[{index}].graphic")
  }

  position = graphic.position_of(count.version) else {
    unknown = error.new(422, "the graphic has no such version", code: "unknown_version")
    fail error.with_field(unknown, "counts[{index}].version")
  }

  Charge { story: graphic.story, views: count.views, cost: graphic.versions[position].cost }
}

fn add_traffic(edit state: State, count: Count, now: Moment) {
  var recent = state.traffic.get(count.graphic) else Traffic()
  if not recent.add(count.views, now) {
    fail error.new(422, "a graphic can't record over 10^9 views an hour", code: "too_many_views")
  }

  state.traffic.put(count.graphic, recent)
}
