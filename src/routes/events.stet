// The routes by which editors reserve quota for events.
import error
import format { Flat }
import json { Json }
import server/http { Request, Response, SignedIn }
import server/verbs { Verbs }
import ./outlook
import ./steps { StepReply }
import /src/access { Editor }
import /src/event { Event, Stories }
import /src/planner
import /src/preview { Preview }
import /src/reservations
import /src/state { State, database }
import /src/values { Name, StartTime, Time, Units }

pub fn add_routes(edit router: http.Router<Text>) {
  router.read("GET /events", list)
  router.write("PUT /events/:id", reserve)
  router.with(outlook.limits, group => group.read("POST /events/:id/preview", show_preview))
  router.write("DELETE /events/:id", delete)
}

data EventReply is Json {
  id: Text,
  starts: Moment,
  ends: Moment,
  stories: List<Name>,
  reserved_units: Int,
  spent_units: Int,
  held_units: Int,
}

fn reply_for(id: Str, event: Event, now: Moment) -> EventReply {
  EventReply {
    id,
    starts: event.starts,
    ends: event.ends,
    stories: event.stories,
    reserved_units: event.reserved,
    spent_units: event.spent,
    held_units: event.held(now),
  }
}

data EventsReply is Json { events: List<EventReply> }

fn list(_: SignedIn<Text>, request: Request) -> EventsReply {
  now = Clock.now()
  database.read(request, state => {
    EventsReply { events: state.events.all().map(row => reply_for(row.key(), row.value(), now)) }
  })
}

data EventBody is Json { starts: StartTime, ends: Time, stories: Stories, reserved_units: Units }

fn EventBody.event(self) -> Event {
  if @ends <= @starts {
    fail error.with_field(error.bad_request("must be after starts"), "ends")
  }

  Event { starts: @starts, ends: @ends, stories: @stories, reserved: @reserved_units }
}

fn reserve(editor: Editor, request: Request, id: Name, body: EventBody) -> Response {
  wanted = body.event()
  database.write(request, editor.caller, (state, tx) => {
    status: u16 = if state.events.has(id) { 200 } else { 201 }
    reservations.reserve(edit state, id, wanted, tx.now)
    planner.replan(edit state, tx.now)
    saved = state.events.get(id) else panic("the event was just saved")
    http.json_of(status, reply_for(id, saved, tx.now))
  })
}

// It has an `as_of` only if that isn't the preview's.
data StepDownReply is Json { step: Flat<StepReply>, as_of: Moment? = none }

data LaterStepDownReply is Json { at: Moment, step: Flat<StepReply> }

data PreviewReply is Json {
  as_of: Moment,
  step_downs: List<StepDownReply>,
  shortfall_views_before: Int,
  shortfall_views_after: Int,
  later_step_downs: List<LaterStepDownReply>,
  until: Moment,
}

fn preview_reply(state: State, shown: Preview, now: Moment) -> PreviewReply {
  early = shown.early_step_downs.map(step => {
    StepDownReply { step: Flat(steps.reply_for(state, step)), as_of: now }
  })

  others = shown.step_downs.map(step => StepDownReply { step: Flat(steps.reply_for(state, step)) })
  PreviewReply {
    as_of: shown.as_of,
    step_downs: early + others,
    shortfall_views_before: shown.shortfall_before,
    shortfall_views_after: shown.shortfall_after,
    later_step_downs: shown.later_step_downs.map(((at, step)) => {
      LaterStepDownReply { at, step: Flat(steps.reply_for(state, step)) }
    }),
    until: shown.until,
  }
}

fn show_preview(_: Editor, request: Request, id: Name, body: EventBody) -> Response {
  (wanted, now) = (body.event(), Clock.now())
  database.read(request, state => {
    http.json_of(200, preview_reply(state, preview.of_reserving(state, id, wanted, now), now))
  })
}

fn delete(editor: Editor, request: Request, id: Name) -> Response {
  database.write(request, editor.caller, (state, tx) => {
    if not state.events.has(id) { fail error.not_found() }
    state.events.remove(id)
    planner.replan(edit state, tx.now)
    http.empty(204)
  })
}
