// What an ordinary story keeps back for after its next event starts or ends.
import server/scenarios
import ./newsroom {
  add_event, at_nine_sharp, changes, editor, event_of, look_ahead, planned, publish_and_read, quota,
  set_quota,
}

with scenarios

fn publish_polls_and_census() {
  _ = set_quota(5_000_000)
  publish_and_read([:polls, :census], `{"wait_minutes":0}`)
}

fn small_event() -> Text { event_of("03-11T09", "03-11T10", ["polls"], 5_000) }

test "a small reservation doesn't cost its own story its version" {
  at_nine_sharp(() => {
    publish_polls_and_census()
    expect changes(look_ahead()) == ["03-27T00 census-map census still lite"]
    shown = editor().post("/events/vote/preview", small_event())
    expect shown.int_at("step_downs.size") == 0 and shown.int_at("later_step_downs.size") == 0

    add_event("vote", small_event())
    expect planned() == ["polls-map full 488998 2060570 0", "census-map still 333516 0 0"]
    expect quota("available_units") == 4_995_000
    expect changes(look_ahead()) == ["03-27T00 census-map census still lite"]
  })
}

test "a story that can't keep back enough for its version keeps enough for the next" {
  at_nine_sharp(() => {
    publish_polls_and_census()
    add_event("vote", small_event())
    expect set_quota(3_000_000).status() == 200
    expect planned() == ["polls-map full 488998 2060570 0", "census-map still 333516 0 0"]
    expect changes(look_ahead())
      == ["03-11T10 polls-map polls full lite", "03-15T00 census-map census still lite"]
  })
}

// Each time 2,900,000 is available. The polls need 2,060,570 before the event, and 2,829,410 in it.
test "nothing is kept back for views that an event to come can pay for" {
  (reserved, census) =
    each((1, "census-map still 333516 0 0"), (2_829_410, "census-map lite 333516 667032 0"))
  at_nine_sharp(() => {
    publish_polls_and_census()
    _ = set_quota(2_900_000 + reserved)
    rest_of_month = event_of("03-11T09", "04-01T00", ["polls"], reserved)
    add_event("vote", rest_of_month)
    expect planned() == ["polls-map full 488998 2060570 0", census]
  })
}
