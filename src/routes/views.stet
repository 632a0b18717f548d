// The route by which page servers report the views that they've served.
import error
import json { Json }
import server/http { Request, Response }
import server/verbs { Verbs }
import /src/access { PageServer }
import /src/deletions
import /src/graphic { Version, Versions }
import /src/ledger { Charge }
import /src/planner
import /src/state { State, database }
import /src/traffic { Traffic }
import /src/values { Name, Views }

pub fn add_routes(edit router: http.Router<Text>) { router.write("POST /views", record_report) }

data Count is Json { graphic: Name, version: Name, views: Views }
type Counts = List<Count> where 1 <= it.size <= 1_000
data Report is Json { counts: Counts }

fn record_report(server: PageServer, request: Request, body: Report) -> Response {
  database.write(request, server.caller, (state, tx) => {
    var charges = List<Charge>()
    for index, count in body.counts {
      charges.push(charge_for(state, count, index, tx.now))
      if state.graphics.has(count.graphic) { add_traffic(edit state, count, tx.now) }
    }

    ledger.record(edit state, charges, tx.now)
    planner.replan(edit state, tx.now)
    http.empty(204)
  })
}

// A cached page may still show a version that the graphic has left, so the named one is charged.
fn charge_for(state: State, count: Count, index: Int, now: Moment) -> Charge {
  claim if state.graphics.row(count.graphic) is some(graphic) {
    succeeds == count.is_one_of(graphic.versions)
      and if succeeds { count.is_charged_as(result, graphic.story, graphic.versions) }
  } else if state.deleted_graphics.row(count.graphic) is some(deleted)
      and now.micros() < deleted.deleted_at.micros() + 7 * 86_400_000_000 {
    succeeds == count.is_one_of(deleted.versions)
      and if succeeds { count.is_charged_as(result, deleted.story, deleted.versions) }
  } else {
    fails
  }

  (story, versions) = story_and_versions(state, count.graphic, now) else {
    unknown = error.new(422, "there's no such graphic", code: "unknown_graphic")
    fail error.with_field(unknown, "counts[{index}].graphic")
  }

  version = versions.first_where(it => it.name == count.version) else {
    unknown = error.new(422, "the graphic has no such version", code: "unknown_version")
    fail error.with_field(unknown, "counts[{index}].version")
  }

  Charge { story, views: count.views, cost: version.cost }
}

fn story_and_versions(state: State, id: Str, now: Moment) -> (Text?, Versions)? {
  if state.graphics.get(id) is some(graphic) { return (graphic.story, graphic.versions) }
  deleted = try deletions.remembered(state, id, now)
  (deleted.story, deleted.versions)
}

fn add_traffic(edit state: State, count: Count, now: Moment) {
  var recent = state.traffic.get(count.graphic) else Traffic()
  if not recent.add(count.views, now) {
    fail error.new(422, "a graphic can't record over 10^9 views an hour", code: "too_many_views")
  }

  state.traffic.put(count.graphic, recent)
}

// The rest of this file defines the terms that the claim uses.

spec fn Count.is_one_of(self, versions: [Version]) -> Bool {
  any version in versions { version.name == @version }
}

spec fn Count.is_charged_as(self, charge: Charge, story: Text?, versions: [Version]) -> Bool {
  charge.story == story
    and charge.views == @views
    and any version in versions { version.name == @version and version.cost == charge.cost }
}
