// Runs the built server with the largest requests that it takes, and kills it to see that its data
// is really on the disk. largest_requests.stet and the scripts in slow/ choose how many rows it
// has.
import json { Json }
import tasks
import web
import ./harness { Broken, Count, Plan, Quota, client, longest_name, most_versions, put }

const stories = 200  // the most that an event can have
const counts_per_report = 1_000

data Stop is Json { at: Moment }
data Outlook is Json { stops: List<Stop>, until: Moment, unpaid_views: Int }
data Preview is Json { shortfall_views_before: Int, shortfall_views_after: Int }

pub fn run(graphics: Int, events: Int, outlook_limit: Duration) {
  harness.with_server(server => {
    fill(graphics, events, server.today)
    report_every_graphic(graphics)
    server.kill_and_restart()
    check_spending_and_plan(graphics)
    check_preview(server.today, limit: outlook_limit * 2)
    look_ahead_while_reporting(outlook_limit)
  })
}

fn fill(graphics: Int, events: Int, today: Moment) {
  (editor, developer) = (client("editor"), client("developer"))
  harness.set_largest_quota()
  for number in 0..stories {
    put(editor, "stories", longest_name(number), json.object().finish())
  }

  // No minimum is free, so a plan has to price every graphic's views in every event.
  versions = most_versions()
  for number in 0..graphics {
    body = json.object().put("story", longest_name(number % stories)).put("versions", versions)
    put(developer, "graphics", longest_name(number), body.finish())
  }

  // The first event is on all today, and the rest follow tomorrow.
  for number in 0..events {
    starts = if number == 0 { today } else { today + 24h + 1m * number }
    ends = starts + if number == 0 { 24h } else { 1m }
    put(editor, "events", longest_name(number), event_for_every_story(starts, ends, 1_000))
  }
}

fn event_for_every_story(starts: Moment, ends: Moment, units: Int) -> Text {
  json.object()
    .put("starts", starts)
    .put("ends", ends)
    .put("stories", List.filled_by(stories, number => longest_name(number)))
    .put("reserved_units", units)
    .finish()
}

// Each has 1,000 views of its best version.
fn report_every_graphic(graphics: Int) {
  pages = client("pages")
  for first in 0..graphics by counts_per_report {
    counts = List.filled_by(counts_per_report, at => {
      Count { graphic: longest_name(first + at), version: longest_name(0), views: 1_000 }
    })

    began = Clock.monotonic()
    _ = pages.post("/views", :json(json.object().put("counts", counts).finish()))
    Log.line("a report took {Clock.monotonic() - began}")
  }
}

fn check_spending_and_plan(graphics: Int) {
  editor = client("editor")
  if editor.get_json<Quota>("/quota").spent_units != graphics * 16_000 {
    fail Broken { rule: "no views are lost" }
  }

  plan = editor.get_json<Plan>("/plan").graphics
  if plan.size != graphics or plan.any(it => it.version != longest_name(0)) {
    fail Broken { rule: "there's quota for every graphic's best version" }
  }
}

fn check_preview(today: Moment, limit: Duration) {
  began = Clock.monotonic()
  reply = client("editor").request("/events/{longest_name(0)}/preview", web.Request {
    method: "POST",
    body: :json(event_for_every_story(today, today + 24h, 2_000)),
    timeout: limit,
  })

  Log.line("a preview took {Clock.monotonic() - began}")
  preview = json.decode<Preview>(reply.body)
  if preview.shortfall_views_before != 0 or preview.shortfall_views_after != 0 {
    fail Broken { rule: "there's quota for every minimum" }
  }
}

fn look_ahead_while_reporting(limit: Duration) {
  // Each story stops breaking at a moment of its own, which gives the outlook all its stops.
  editor = client("editor")
  for number in 0..stories {
    body = json.object().put("breaking_until", Clock.now() + 10m + 1s * number)
    put(editor, "stories", longest_name(number), body.finish())
  }

  spent = editor.get_json<Quota>("/quota").spent_units
  ends = Clock.monotonic() + 5s
  reports = tasks.map_index(5, worker => {
    if worker > 0 { return report_until(ends) }
    check_outlook(limit)
    0
  })

  if editor.get_json<Quota>("/quota").spent_units != spent + reports.sum() * 16 {
    fail Broken { rule: "an outlook spends nothing, and loses no report" }
  }
}

// Returns how many reports it sent, each of one view.
fn report_until(ends: MonotonicTime) -> Int {
  pages = client("pages")
  counts: List<Count> = [Count { graphic: longest_name(0), version: longest_name(0), views: 1 }]
  var sent = 0
  while Clock.monotonic() < ends {
    _ = pages.post("/views", :json(json.object().put("counts", counts).finish()))
    sent += 1
  }

  sent
}

fn check_outlook(limit: Duration) {
  began = Clock.monotonic()
  reply = client("pages").request("/outlook", web.Request { timeout: limit })
  outlook = json.decode<Outlook>(reply.body)
  took = Clock.monotonic() - began
  Log.line("an outlook of {outlook.stops.size} stops took {took}")
  if took > limit { fail Broken { rule: "an outlook is answered in time" } }
  if outlook.unpaid_views != 0 { fail Broken { rule: "there's quota for every view" } }

  // It has fewer only in a month's last minutes.
  if outlook.stops.size != 100 and outlook.until != outlook.until.round_down(24h) {
    fail Broken { rule: "an outlook has a hundred stops" }
  }
}
