import server/scenarios { Reply }
import /src/newsroom {
  add_event, at_nine_sharp, changes, editor, event_body, event_of, look_ahead, publish_and_read,
  rows, set_quota,
}
import /src/samples { at }

with scenarios

test "an outlook shows what follows when news stops breaking, and changes nothing" {
  at_nine_sharp(() => {
    _ = set_quota(5_000_000)
    publish_and_read([:quake, :census])
    paths = ["/plan", "/quota", "/graphics"]
    before = paths.map(path => editor().get(path).body)

    shown = look_ahead()
    expect shown.int_at("stops.size") == 32
    expect changes(shown) == [
      "03-01T15 quake-map quake full lite",
      "03-01T15 census-map census full lite",
      "03-02T00 quake-map quake lite full",
      "03-02T00 census-map census lite still",
      "03-31T00 census-map census still lite",
    ]

    expect shown.int_at("stops.1.available_units") == 3_770_020
    expect shown.text_at("until") == "2027-04-01T00:00:00.000Z"
    expect shown.int_at("spent_units") == 4_982_900 and shown.int_at("unpaid_views") == 0
    expect paths.map(path => editor().get(path).body) == before
    expect rows(editor().get("/graphics"), "graphics", ["waiting_until"]) == ["null", "null"]
  })
}

test "a month that fits has a stop for each day, and no changes" {
  at_nine_sharp(() => {
    _ = set_quota(6_000_000)
    publish_and_read([:polls])
    shown = look_ahead()
    expect shown.int_at("stops.size") == 31 and changes(shown) == []
    expect shown.int_at("spent_units") == 4_889_980
  })
}

test "a reservation is taken as spent, and the step down after it waits as usual" {
  (wait_minutes, step_ups, spent) = each((60, 1, 5_985_630), (44_640, 0, 4_922_534))
  at_nine_sharp(() => {
    _ = set_quota(6_000_000)
    publish_and_read([:polls], "\{\"wait_minutes\":{wait_minutes}}")
    add_event("election", event_of("03-06T20", "03-07T06", ["polls"], 3_000_000))
    shown = look_ahead()
    expect shown.int_at("stops.size") == 33
    expected: List<Text> = [
      "03-07T06 polls-map polls full lite",
      "03-21T00 polls-map polls lite full",
    ]
    expect changes(shown) == expected[..1 + step_ups]
    expect shown.int_at("stops.8.available_units") == 1_798_410
    expect shown.int_at("spent_units") == spent
  })
}

test "a shortfall becomes unpaid views, and they don't touch a reservation" {
  at_nine_sharp(() => {
    _ = set_quota(1_000_000)
    publish_and_read([:polls], `{"minimum":"lite"}`)
    add_event("standby", event_of("03-20T20", "03-20T21", [], 400_000))
    expect editor().get("/plan").int_at("shortfall_views") == 188_998
    shown = look_ahead()
    expect changes(shown) == []
    expect rows(shown, "stops", ["at", "available_units"]).first_where(stop => stop.ends_with(" 0"))
      == "2027-03-18T00:00:00.000Z 0"
    expect shown.int_at("unpaid_views") == 188_998 and shown.int_at("spent_units") == 1_377_996
  })
}

// Each event lasts ten minutes, and reserves one unit for no stories.
fn reserve_every_hour() {
  _ = set_quota(6_000_000)
  for number in 0..60 {
    starts = at("2027-03-01T09:10:00Z") + 1h * number
    add_event("{number}", event_body("{starts}", "{starts + 10m}", units: 1))
  }

  publish_and_read([:polls])
}

test "an outlook ends at the first stop after the hundredth" {
  at_nine_sharp(() => {
    reserve_every_hour()
    shown = look_ahead()
    expect shown.int_at("stops.size") == 100
    expect shown.text_at("until") == "2027-03-03T09:20:00.000Z"
    expect shown.int_at("spent_units") == 467_619
  })
}

test "a forecast may cost more than a month can record, or an Int can hold" {
  at_nine_sharp(() => {
    _ = editor().put("/stories/old", `{"published_at":"0001-01-01T00:00:00Z"}`)
    for number in 0..20 {
      _ = newsroom.register("{number}", "old", [("full", 1_000_000), ("still", 0)])
      _ = editor().patch("/graphics/{number}", `{"minimum":"full"}`)
      newsroom.report("{number}", "still", 1_000_000_000)
    }

    shown = look_ahead()
    views = shown.int_at("unpaid_views")
    expect views > Int.max_value() / 1_000_000
    expect shown.body.contains("\"spent_units\":{views}000000,")
  })
}

fn later_step_downs(shown: Reply) -> List<Text> {
  rows(shown, "later_step_downs", ["at", "graphic", "story", "from", "to"])
}

test "a preview of election night shows the next morning's step down, even in a later month" {
  (quota, month, until) = each((6_000_000, "03", "04"), (4_000_000, "04", "05"))
  at_nine_sharp(() => {
    _ = set_quota(quota)
    publish_and_read([:polls])
    paths = ["/plan", "/quota", "/graphics", "/events", "/outlook"]
    before = paths.map(path => editor().get(path).body)

    body = event_of("{month}-06T20", "{month}-07T06", ["polls"], 3_000_000)
    shown = editor().post("/events/election/preview", body)
    expect shown.int_at("step_downs.size") == 0
    expect later_step_downs(shown) == ["2027-{month}-07T06:00:00.000Z polls-map polls full lite"]
    expect shown.text_at("until") == "2027-{until}-01T00:00:00.000Z"
    expect paths.map(path => editor().get(path).body) == before
  })
}

test "a preview leaves out step downs that would happen anyway" {
  at_nine_sharp(() => {
    _ = set_quota(5_000_000)
    publish_and_read([:quake, :census])
    shown = editor().post("/events/standby/preview", event_of("03-20T20", "03-20T21", [], 1))
    expect later_step_downs(shown) == []
  })
}

// The event's old stops still count, so with its two new ones the hundredth comes an hour sooner.
test "a preview uses the first hundred of both outlooks' stops" {
  at_nine_sharp(() => {
    reserve_every_hour()
    moved = event_body("2027-03-01T09:30:00Z", "2027-03-01T09:40:00Z", units: 1)
    shown = editor().post("/events/0/preview", moved)
    expect shown.text_at("until") == "2027-03-03T08:20:00.000Z"
  })
}
