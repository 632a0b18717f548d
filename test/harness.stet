// What the scripts share, to start the built server and call it.
import exec
import io
import json { Json }
import settings
import web
import ./midnight

pub data Version is Json { name: Text, cost: Int }
pub data Count is Json { graphic: Text, version: Text, views: Int }
pub data Quota is Json { spent_units: Int }
pub data Planned is Json { version: Text }
pub data Plan is Json { graphics: List<Planned> }

// `today` is the midnight before it first started.
pub type Server { process: exec.Child, pub readonly today: Moment }

// A script's checks fail with this, since a panic wouldn't be tried again after midnight.
pub data Broken { rule: Text }

pub fn with_server<E>(script: fn(edit Server) fails E) {
  midnight.retry_if_crossed(today => {
    var server = Server { process: start(), today }
    script(edit server) catch e {
      _ = exec.stop(server.process, :kill, 0s)
      io.rename("data", "failed-{today.seconds()}")  // so that a second attempt starts empty
      fail e
    }

    if exec.stop(server.process, :term, 10s) is not :exited(0) {
      panic("the server didn't stop cleanly")
    }
  })
}

pub fn Server.kill_and_restart(edit self) {
  _ = exec.stop(@process, :kill, 0s)
  @process = start()
}

fn start() -> exec.Child {
  program = settings.program("PROGRAM") else panic("PROGRAM isn't set")
  tokens = [
    exec.EnvVar { name: "EDITOR_TOKENS", value: "editor:editor-token-for-tests" },
    exec.EnvVar { name: "DEVELOPER_TOKENS", value: "developer:developer-token-for-tests" },
    exec.EnvVar { name: "PAGE_SERVER_TOKENS", value: "pages:pages-token-for-tests" },
  ]

  options = exec.Start { output: :pipe, settings: tokens, overrides: exec.any_environment() }
  :started(server) = exec.start(program, options) else panic("the server didn't start")
  if Exec.stream(server, :output)?.next() is none { panic("the server didn't start") }
  server
}

pub fn client(name: Str) -> web.Client {
  url = settings.url("URL") else panic("URL isn't set")
  token: Text = "{name}-token-for-tests"
  web.Client { site: web.site(url), auth: web.bearer_from_secret(token, url) }
}

pub fn put(api: web.Client, kind: Str, id: Str, body: json.Whole) {
  _ = api.request("/{kind}/{id}", web.Request { method: "PUT", body: :json(body) })
}

pub fn set_largest_quota() {
  quota = json.object().put("monthly_units", 1_000_000_000_000_000).finish()
  _ = client("editor").request("/quota", web.Request { method: "PUT", body: :json(quota) })
}

pub fn longest_name(number: Int) -> Text { number.zero_pad(64) }

// The most versions that a graphic can have, which cost from 16 down to 1.
pub fn most_versions() -> List<Version> {
  List.filled_by(16, at => Version { name: longest_name(at), cost: 16 - at })
}
