import json
import time
import server/scenarios { Reply }
import ./newsroom { editor, event_body, event_of, page_server, report_of, with_polls, with_server }
import ./samples

// `send` makes a request in which the field has the given size or value.
fn check_limit(field: Str, limit: Int, accepted_with: Int, send: fn(Int) -> Reply) {
  refused = send(limit + 1)
  expect refused.status() == 400 and refused.text_at("field") == field
  expect send(limit).status() == accepted_with
}

test "a request is accepted at each limit, and past it the field is named" with scenarios {
  with_polls(() => {
    check_limit("versions", 16, accepted_with: 201, size => {
      newsroom.register("chart", "polls", List.filled_by(size, at => ("{at}", size - at)))
    })

    check_limit("stories", 200, accepted_with: 201, size => {
      stories = List.filled_by(size, at => "{at}")
      for id in stories { _ = editor().put("/stories/{id}", `{}`) }
      editor().put("/events/vote", event_of("03-01T20", "03-01T23", stories, 0))
    })

    check_limit("counts", 1_000, accepted_with: 204, size => {
      page_server().post("/views", report_of(List.filled(size, ("polls-map", "full", 1))))
    })

    check_limit("wait_minutes", 44_640, accepted_with: 200, minutes => {
      editor().patch("/graphics/polls-map", json.object().put("wait_minutes", minutes).finish())
    })

    check_limit("limit", 1_000, accepted_with: 200, size => editor().get("/graphics?limit={size}"))
  })
}

test "a time is accepted just if a reply can show it in RFC 3339" with scenarios {
  with_server(() => {
    for offset in ["+01:01", "+01:00", "Z", "-00:59", "-01:00"] {
      (early, late) = ("0000-01-01T01:00:00{offset}", "9999-12-31T23:00:00{offset}")
      for sent in [early, late] {
        for field in ["published_at", "breaking_until"] {
          check_time("/stories/flood", json.object().put(field, sent).finish(), field, sent)
        }
      }

      // An event that ends so late has to start in an earlier month.
      reply = editor().put("/events/vote", event_body("9999-11-30T00:00:00Z", late))
      if time.parse(late) is none {
        expect reply.status() == 400 and reply.text_at("field") == "ends"
      } else {
        expect reply.text_at("error") == "spans_months"
      }
    }
  })
}

test "whether an event starts in December 9999 goes by UTC" with scenarios {
  with_server(() => {
    ends = "9999-12-01T01:00:00+01:00"
    for starts in ["9999-11-30T23:59:59.999999Z", "9999-12-01T00:59:00+01:00"] {
      check_time("/events/vote", event_body(starts, ends), "starts", starts)
      check_time("/events/vote", event_body(starts, ends), "ends", ends)
    }

    for starts in ["9999-12-01T00:00:00Z", "9999-11-30T23:00:00-01:00"] {
      reply = editor().put("/events/vote", event_body(starts, "9999-12-02T00:00:00Z"))
      expect reply.status() == 400 and reply.text_at("field") == "starts"
    }
  })
}

fn check_time(path: Str, body: Str, field: Str, sent: Str) {
  reply = editor().put(path, body)
  if time.parse(sent) is none {
    expect reply.status() == 400 and reply.text_at("field") == field
  } else {
    expect time.parse(reply.text_at(field)) == time.parse(sent)
  }
}

// Months are counted back from the last that there is, and hours from a month's start.
type MonthsBack = Int where 0 <= it <= 2
type Hours = Int where -2 <= it <= 48
type Length = Int where 1 <= it <= 24

test "however late an event is, every time in every reply is RFC 3339" (
  months_back: MonthsBack,
  hours: Hours,
  length: Length,
) with scenarios {
  starts = samples.at("9999-{12 - months_back}-01T00:00:00Z") + 1h * hours
  ends = starts + 1h * length
  with_server(() => {
    _ = newsroom.set_quota(100)
    newsroom.publish("flood", json.object().put("breaking_until", ends).finish())
    event = event_body("{starts}", "{ends}", ["flood"], 100)
    shown = editor().post("/events/vote/preview", event)
    check_times_in(shown.body)
    is_too_late = starts >= samples.at("9999-12-01T00:00:00Z")
    spans_months = hours < 0 < hours + length
    expect shown.status() == if is_too_late { 400 } else if spans_months { 422 } else { 200 }

    check_times_in(editor().put("/events/vote", event).body)
    for path in ["/events", "/stories/flood", "/graphics", "/plan", "/outlook", "/quota"] {
      check_times_in(editor().get(path).body)
    }
  })
}

fn check_times_in(body: Str) {
  for text in body.split('"') {
    if text.ends_with("Z") { expect time.parse(text) is not none }
  }
}
