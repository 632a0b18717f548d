// Runs the built server with the largest requests that it takes, and then kills it to see that its
// data is really on the disk. slow/largest.stet does the same with the most rows that it keeps.
import exec
import io
import json { Json }
import settings
import tasks
import web
import ./midnight

const stories = 200  // the most that an event can have
const counts_per_report = 1_000

pub data Version is Json { name: Text, cost: Int }
pub data Count is Json { graphic: Text, version: Text, views: Int }
pub data Quota is Json { spent_units: Int }
pub data Planned is Json { version: Text }
pub data Plan is Json { graphics: List<Planned> }
data Stop is Json { at: Moment }
data Outlook is Json { stops: List<Stop>, until: Moment, unpaid_views: Int }
data Preview is Json { shortfall_views_before: Int, shortfall_views_after: Int }

// `today` is the midnight before it first started.
pub type Server { process: exec.Child, pub readonly today: Moment }

// A script's checks fail with this, since a panic wouldn't be tried again after midnight.
pub data Broken { rule: Text }

pub fn with_server<E>(script: fn(edit Server) fails E) {
  midnight.retry_if_crossed(today => {
    var server = Server { process: start(), today }
    script(edit server) catch e {
      _ = exec.stop(server.process, :kill, 0s)
      io.rename("data", "failed-{today.seconds()}")  // so that a second attempt starts empty
      fail e
    }

    if exec.stop(server.process, :term, 10s) is not :exited(0) {
      panic("the server didn't stop cleanly")
    }
  })
}

pub fn Server.kill_and_restart(edit self) {
  _ = exec.stop(@process, :kill, 0s)
  @process = start()
}

fn start() -> exec.Child {
  program = settings.program("PROGRAM") else panic("PROGRAM isn't set")
  tokens = [
    exec.EnvVar { name: "EDITOR_TOKENS", value: "editor:editor-token-for-tests" },
    exec.EnvVar { name: "DEVELOPER_TOKENS", value: "developer:developer-token-for-tests" },
    exec.EnvVar { name: "PAGE_SERVER_TOKENS", value: "pages:pages-token-for-tests" },
  ]

  options = exec.Start { output: :pipe, settings: tokens, overrides: exec.any_environment() }
  :started(server) = exec.start(program, options) else panic("the server didn't start")
  if Exec.stream(server, :output)?.next() is none { panic("the server didn't start") }
  server
}

pub fn client(name: Str) -> web.Client {
  url = settings.url("URL") else panic("URL isn't set")
  token: Text = "{name}-token-for-tests"
  web.Client { site: web.site(url), auth: web.bearer_from_secret(token, url) }
}

pub fn put(api: web.Client, kind: Str, id: Str, body: json.Whole) {
  _ = api.request("/{kind}/{id}", web.Request { method: "PUT", body: :json(body) })
}

pub fn set_largest_quota() {
  quota = json.object().put("monthly_units", 1_000_000_000_000_000).finish()
  _ = client("editor").request("/quota", web.Request { method: "PUT", body: :json(quota) })
}

pub fn longest_name(number: Int) -> Text { number.zero_pad(64) }

fn main() { run_with(graphics: 1_000, events: 20, outlook_limit: 5s) }

pub fn run_with(graphics: Int, events: Int, outlook_limit: Duration) {
  with_server(server => {
    fill(edit server, graphics, events, preview_limit: outlook_limit * 2)
    look_ahead_while_reporting(outlook_limit)
  })
}

fn fill(edit server: Server, graphics: Int, events: Int, preview_limit: Duration) {
  (editor, developer, pages) = (client("editor"), client("developer"), client("pages"))
  set_largest_quota()

  story_ids = List.filled_by(stories, number => longest_name(number))
  for id in story_ids { put(editor, "stories", id, json.object().finish()) }

  // No minimum is free, so a plan has to price every graphic's views in every event.
  versions = List.filled_by(16, at => Version { name: longest_name(at), cost: 16 - at })
  for number in 0..graphics {
    body = json.object().put("story", story_ids[number % stories]).put("versions", versions)
    put(developer, "graphics", longest_name(number), body.finish())
  }

  // Every story is in every event. The first is on all today, and the rest follow tomorrow.
  today = server.today
  for number in 0..events {
    starts = if number == 0 { today } else { today + 24h + 1m * number }
    ends = starts + if number == 0 { 24h } else { 1m }
    body = json.object().put("starts", "{starts}").put("ends", "{ends}").put("stories", story_ids)
    put(editor, "events", longest_name(number), body.put("reserved_units", 1_000).finish())
  }

  for first in 0..graphics by counts_per_report {
    counts = List.filled_by(counts_per_report, at => {
      Count { graphic: longest_name(first + at), version: longest_name(0), views: 1_000 }
    })

    began = Clock.monotonic()
    _ = pages.post("/views", :json(json.object().put("counts", counts).finish()))
    Log.line("a report took {Clock.monotonic() - began}")
  }

  server.kill_and_restart()
  if editor.get_json<Quota>("/quota").spent_units != graphics * 16_000 {
    fail Broken { rule: "no views are lost" }
  }

  plan = editor.get_json<Plan>("/plan").graphics
  if plan.size != graphics or plan.any(it => it.version != longest_name(0)) {
    fail Broken { rule: "there's quota for every graphic's best version" }
  }

  event =
    json.object().put("starts", "{today}").put("ends", "{today + 24h}").put("stories", story_ids)
  began = Clock.monotonic()
  reply = editor.request("/events/{longest_name(0)}/preview", web.Request {
    method: "POST",
    body: :json(event.put("reserved_units", 2_000).finish()),
    timeout: preview_limit,
  })

  Log.line("a preview took {Clock.monotonic() - began}")
  preview = json.decode<Preview>(reply.body)
  if preview.shortfall_views_before != 0 or preview.shortfall_views_after != 0 {
    fail Broken { rule: "there's quota for every minimum" }
  }
}

fn look_ahead_while_reporting(limit: Duration) {
  // Each story stops breaking at a moment of its own, which gives the outlook all its stops.
  editor = client("editor")
  for number in 0..stories {
    body = json.object().put("breaking_until", Clock.now() + 10m + 1s * number)
    put(editor, "stories", longest_name(number), body.finish())
  }

  spent = editor.get_json<Quota>("/quota").spent_units
  ends = Clock.monotonic() + 5s
  reports = tasks.map_index(5, worker => {
    if worker > 0 { return report_until(ends) }
    check_outlook(limit)
    0
  })

  if editor.get_json<Quota>("/quota").spent_units != spent + reports.sum() * 16 {
    fail Broken { rule: "an outlook spends nothing, and loses no report" }
  }
}

// Returns how many reports it sent, each of one view.
fn report_until(ends: MonotonicTime) -> Int {
  pages = client("pages")
  counts: List<Count> = [Count { graphic: longest_name(0), version: longest_name(0), views: 1 }]
  var sent = 0
  while Clock.monotonic() < ends {
    _ = pages.post("/views", :json(json.object().put("counts", counts).finish()))
    sent += 1
  }

  sent
}

fn check_outlook(limit: Duration) {
  began = Clock.monotonic()
  reply = client("pages").request("/outlook", web.Request { timeout: limit })
  outlook = json.decode<Outlook>(reply.body)
  took = Clock.monotonic() - began
  Log.line("an outlook of {outlook.stops.size} stops took {took}")
  if took > limit { fail Broken { rule: "an outlook is answered in time" } }
  if outlook.unpaid_views != 0 { fail Broken { rule: "there's quota for every view" } }

  // It has fewer only in a month's last minutes.
  if outlook.stops.size != 100 and outlook.until != outlook.until.round_down(24h) {
    fail Broken { rule: "an outlook has a hundred stops" }
  }
}
