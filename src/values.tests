import json
import time
import server/scenarios
import ./newsroom { editor, with_server }
import ./samples

test "a time is accepted just if a reply can show it in RFC 3339" with scenarios {
  with_server(() => {
    for offset in ["+01:01", "+01:00", "Z", "-00:59", "-01:00"] {
      (early, late) = ("0000-01-01T01:00:00{offset}", "9999-12-31T23:00:00{offset}")
      for sent in [early, late] {
        for field in ["published_at", "breaking_until"] {
          check_time("/stories/flood", json.object().put(field, sent).finish(), field, sent)
        }
      }

      event = newsroom.event_of("12-01T00", "12-31T00", [], 0)
      body = event.replace("2027-12-31T00:00:00Z", late).replace("2027", "9999")
      check_time("/events/vote", body, "ends", late)
    }
  })
}

fn check_time(path: Str, body: Str, field: Str, sent: Str) {
  reply = editor().put(path, body)
  if time.parse(sent) is none {
    expect reply.status() == 400 and reply.text_at("field") == field
  } else {
    expect time.parse(reply.text_at(field)) == time.parse(sent)
  }
}

// Months are counted back from the last that there is, and hours from a month's start.
type MonthsBack = Int where 0 <= it <= 2
type Hours = Int where -2 <= it <= 48
type Length = Int where 1 <= it <= 24

test "however late an event is, every time in every reply is RFC 3339" (
  months_back: MonthsBack,
  hours: Hours,
  length: Length,
) with scenarios {
  starts = samples.at("9999-{12 - months_back}-01T00:00:00Z") + 1h * hours
  ends = starts + 1h * length
  with_server(() => {
    _ = newsroom.set_quota(100)
    newsroom.publish("flood", json.object().put("breaking_until", ends).finish())
    event = json.object()
      .put("starts", starts)
      .put("ends", ends)
      .put("stories", ["flood"])
      .put("reserved_units", 100)
      .finish()
    shown = editor().post("/events/vote/preview", event)
    expect shown.status() == 200 or starts >= samples.at("9999-12-01T00:00:00Z")
    check_times_in(shown.body)
    check_times_in(editor().put("/events/vote", event).body)
    for path in ["/events", "/stories/flood", "/graphics", "/plan", "/outlook", "/quota"] {
      check_times_in(editor().get(path).body)
    }
  })
}

fn check_times_in(body: Str) {
  for text in body.split('"') {
    if text.ends_with("Z") { expect time.parse(text) is not none }
  }
}
