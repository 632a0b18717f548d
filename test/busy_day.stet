// Sends the built server a busy day's reports under one token, each with its own idempotency key.
import json
import tasks
import web
import ./harness { Broken, Count, Quota, Version, client, put }

const workers = 40
const reports_each = 2_880  // one every 30 seconds

fn main() { harness.with_server(_ => send_reports()) }

fn send_reports() {
  put(client("editor"), "stories", "flood", json.object().finish())
  versions: List<Version> = [Version { name: "full", cost: 1 }]
  graphic = json.object().put("story", "flood").put("versions", versions).finish()
  put(client("developer"), "graphics", "map", graphic)

  _ = tasks.map_index(workers, worker => report_all_day(worker))
  if client("editor").get_json<Quota>("/quota").spent_units != workers * reports_each {
    fail Broken { rule: "each report is counted once" }
  }
}

fn report_all_day(worker: Int) {
  pages = client("pages")
  counts: List<Count> = [Count { graphic: "map", version: "full", views: 1 }]
  for number in 0..reports_each {
    _ = pages.request("/views", web.Request {
      method: "POST",
      headers: [("idempotency-key", "{worker}-{number}")],
      body: :json(json.object().put("counts", counts).finish()),
    })
  }
}
