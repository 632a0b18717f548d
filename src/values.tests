import json
import time
import server/scenarios
import ./newsroom { editor, event_body, with_server }
import ./samples

test "a time is accepted just if a reply can show it in RFC 3339" with scenarios {
  with_server(() => {
    for offset in ["+01:01", "+01:00", "Z", "-00:59", "-01:00"] {
      (early, late) = ("0000-01-01T01:00:00{offset}", "9999-12-31T23:00:00{offset}")
      for sent in [early, late] {
        for field in ["published_at", "breaking_until"] {
          check_time("/stories/flood", json.object().put(field, sent).finish(), field, sent)
        }
      }

      // An event that ends so late has to start in an earlier month.
      reply = editor().put("/events/vote", event_body("9999-11-30T00:00:00Z", late))
      if time.parse(late) is none {
        expect reply.status() == 400 and reply.text_at("field") == "ends"
      } else {
        expect reply.text_at("error") == "spans_months"
      }
    }
  })
}

test "whether an event starts in December 9999 goes by UTC" with scenarios {
  with_server(() => {
    ends = "9999-12-01T01:00:00+01:00"
    for starts in ["9999-11-30T23:59:59.999999Z", "9999-12-01T00:59:00+01:00"] {
      check_time("/events/vote", event_body(starts, ends), "starts", starts)
      check_time("/events/vote", event_body(starts, ends), "ends", ends)
    }

    for starts in ["9999-12-01T00:00:00Z", "9999-11-30T23:00:00-01:00"] {
      reply = editor().put("/events/vote", event_body(starts, "9999-12-02T00:00:00Z"))
      expect reply.status() == 400 and reply.text_at("field") == "starts"
    }
  })
}

fn check_time(path: Str, body: Str, field: Str, sent: Str) {
  reply = editor().put(path, body)
  if time.parse(sent) is none {
    expect reply.status() == 400 and reply.text_at("field") == field
  } else {
    expect time.parse(reply.text_at(field)) == time.parse(sent)
  }
}

// Months are counted back from the last that there is, and hours from a month's start.
type MonthsBack = Int where 0 <= it <= 2
type Hours = Int where -2 <= it <= 48
type Length = Int where 1 <= it <= 24

test "however late an event is, every time in every reply is RFC 3339" (
  months_back: MonthsBack,
  hours: Hours,
  length: Length,
) with scenarios {
  starts = samples.at("9999-{12 - months_back}-01T00:00:00Z") + 1h * hours
  ends = starts + 1h * length
  with_server(() => {
    _ = newsroom.set_quota(100)
    newsroom.publish("flood", json.object().put("breaking_until", ends).finish())
    event = event_body("{starts}", "{ends}", ["flood"], 100)
    shown = editor().post("/events/vote/preview", event)
    check_times_in(shown.body)
    is_too_late = starts >= samples.at("9999-12-01T00:00:00Z")
    spans_months = hours < 0 < hours + length
    expect shown.status() == if is_too_late { 400 } else if spans_months { 422 } else { 200 }

    check_times_in(editor().put("/events/vote", event).body)
    for path in ["/events", "/stories/flood", "/graphics", "/plan", "/outlook", "/quota"] {
      check_times_in(editor().get(path).body)
    }
  })
}

fn check_times_in(body: Str) {
  for text in body.split('"') {
    if text.ends_with("Z") { expect time.parse(text) is not none }
  }
}
