// The routes that set the monthly quota, and show how this month's stands.
import json { Json }
import server/http { Request, Response, SignedIn }
import server/verbs { Verbs }
import /src/access { Editor }
import /src/ledger
import /src/month
import /src/planner
import /src/reservations
import /src/state { State, database }
import /src/values { Units }

pub fn add_routes(edit router: http.Router<Text>) {
  router.read("GET /quota", show)
  router.write("PUT /quota", set)
}

data QuotaReply is Json {
  month: Text,
  monthly_units: Int,
  spent_units: Int,
  held_units: Int,
  available_units: Int,
  overrun_units: Int,
  unpaid_views: Int,
}

fn reply_for(state: State, now: Moment) -> QuotaReply {
  period = month.containing(now)
  balance = ledger.balance_in(state, period, now)
  QuotaReply {
    month: period.name(),
    monthly_units: balance.quota,
    spent_units: balance.spent,
    held_units: balance.held,
    available_units: balance.available(),
    overrun_units: balance.overrun(),
    unpaid_views: ledger.usage_in(state, period).unpaid_views,
  }
}

fn show(_: SignedIn<Text>, request: Request) -> QuotaReply {
  now = Clock.now()
  database.read(request, state => reply_for(state, now))
}

data QuotaBody is Json { monthly_units: Units }

fn set(editor: Editor, request: Request, body: QuotaBody) -> Response {
  database.write(request, editor.caller, (state, tx) => {
    reservations.set_quota(edit state, body.monthly_units, tx.now)
    planner.replan(edit state, tx.now)
    http.json_of(200, reply_for(state, tx.now))
  })
}
