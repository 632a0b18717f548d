// Archives a story that has the most graphics, all of the largest size, so that one change steps
// them all down. Run it as you would largest.stet.
import json
import /test/harness { Broken, Plan, Server, client, longest_name, most_versions, put }

const graphics = 10_000

fn main() {
  harness.with_server(server => archive_and_restore(edit server))
}

fn archive_and_restore(edit server: Server) {
  harness.set_largest_quota()
  set_archived(false)
  body = json.object().put("story", longest_name(0)).put("versions", most_versions()).finish()
  for number in 0..graphics {
    put(client("developer"), "graphics", longest_name(number), body)
  }

  set_archived(true)
  server.kill_and_restart()
  if not are_all_at(15) {
    fail Broken { rule: "an archived story's graphics step down" }
  }

  set_archived(false)
  if not are_all_at(15) { fail Broken { rule: "each of them started a wait" } }
}

fn set_archived(archived: Bool) {
  began = Clock.monotonic()
  put(
    client("editor"),
    "stories",
    longest_name(0),
    json.object().put("archived", archived).finish(),
  )
  Log.line("setting archived to {archived} took {Clock.monotonic() - began}")
}

fn are_all_at(version: Int) -> Bool {
  plan = client("editor").get_json<Plan>("/plan").graphics
  plan.count(it => it.version == longest_name(version)) == graphics
}
