import json
import time
import server/scenarios
import ./newsroom { editor, with_server }

test "a time is accepted just if a reply can show it in RFC 3339" with scenarios {
  with_server(() => {
    for offset in ["+01:01", "+01:00", "Z", "-00:59", "-01:00"] {
      (early, late) = ("0000-01-01T01:00:00{offset}", "9999-12-31T23:00:00{offset}")
      for sent in [early, late] {
        for field in ["published_at", "breaking_until"] {
          check_time("/stories/flood", json.object().put(field, sent).finish(), field, sent)
        }
      }

      event = newsroom.event_of("12-01T00", "12-31T00", [], 0)
      body = event.replace("2027-12-31T00:00:00Z", late).replace("2027", "9999")
      check_time("/events/vote", body, "ends", late)
    }
  })
}

fn check_time(path: Str, body: Str, field: Str, sent: Str) {
  reply = editor().put(path, body)
  if time.parse(sent) is none {
    expect reply.status() == 400 and reply.text_at("field") == field
  } else {
    expect time.parse(reply.text_at(field)) == time.parse(sent)
  }
}
