// Deletes one more graphic than the built server remembers, all of the largest size, and then their
// one story.
import json
import tasks
import web
import ./harness { Broken, Count, Quota, Server, client, longest_name, most_versions, put }

fn main() { harness.with_server(server => delete_too_many(edit server)) }

fn delete_too_many(edit server: Server) {
  story = longest_name(0)
  put(client("editor"), "stories", story, json.object().finish())

  // The first to be deleted has the last id.
  add_and_delete(10_000, story)
  _ = tasks.map_index(20, worker => {
    for number in worker..10_000 by 20 { add_and_delete(number, story) }
  })

  began = Clock.monotonic()
  delete("stories", story)
  Log.line("deleting the story took {Clock.monotonic() - began}")

  server.kill_and_restart()
  if status_of_report(10_000, 1) != 422 {
    fail Broken { rule: "the first to be deleted is forgotten" }
  }

  for first in 0..10_000 by 1_000 {
    if status_of_report(first, 1_000) != 204 { fail Broken { rule: "the rest are remembered" } }
  }

  if client("editor").get_json<Quota>("/quota").spent_units != 160_000 {
    fail Broken { rule: "each view is counted once" }
  }
}

fn add_and_delete(number: Int, story: Str) {
  body = json.object().put("story", story).put("versions", most_versions()).finish()
  put(client("developer"), "graphics", longest_name(number), body)
  delete("graphics", longest_name(number))
}

fn delete(kind: Str, id: Str) {
  _ = client("editor").request("/{kind}/{id}", web.Request { method: "DELETE" })
}

// Reports one view of each of `size` graphics, from the `first` on.
fn status_of_report(first: Int, size: Size) -> Int {
  counts = List.filled_by(size, at => {
    Count { graphic: longest_name(first + at), version: longest_name(0), views: 1 }
  })

  report = web.Request { method: "POST", body: :json(json.object().put("counts", counts).finish()) }
  :response(response) = client("pages").send("/views", report) else panic("the server answers")
  response.status
}
