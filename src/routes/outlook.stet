// The route that shows what the rest of the month is expected to bring.
import json { Json, RawJson }
import server/http { Request, Response, SignedIn }
import server/verbs { Verbs }
import ./steps { StepReply }
import /src/outlook { Outlook }
import /src/state { State, database }

// With the most graphics and events, an outlook can take half a minute and list a million changes.
// A preview makes two.
pub const limits = http.Options { time_limit: 3m, memory: 2 << 30 }

pub fn add_routes(edit router: http.Router<Text>) {
  router.with(limits, group => group.read("GET /outlook", show))
}

data StopReply is Json { at: Moment, available_units: Int, changes: List<StepReply> }

data OutlookReply is Json {
  stops: List<StopReply>,
  until: Moment,
  spent_units: RawJson,  // It may be too large for an Int, and an i128 would be in quotes.
  unpaid_views: Int,
}

fn reply_for(state: State, now: Moment) -> OutlookReply {
  legs = outlook.legs(state, now)
  var ahead = Outlook(state, now, now), stops = List<StopReply>()
  for leg in legs {
    // allow(lost-edit): an outlook saves nothing
    stop = ahead.play(leg)
    changes = stop.steps.map(step => steps.reply_for(state, step))
    stops.push(StopReply { at: stop.at, available_units: stop.available, changes })
  }

  OutlookReply {
    stops,
    until: legs[legs.size - 1].until,
    spent_units: RawJson.read_json("{ahead.spent}") else panic("a number is JSON"),
    unpaid_views: ahead.unpaid_views,
  }
}

// The reply is written inside the read, since a long one would otherwise hold up other requests.
fn show(_: SignedIn<Text>, request: Request) -> Response {
  now = Clock.now()
  database.read(request, state => http.json_of(200, reply_for(state, now)))
}
