import ./samples { at }

test "a month has its first moment, and not its end" {
  february = Month { start: at("2028-02-01T00:00:00Z"), end: at("2028-03-01T00:00:00Z") }
  expect containing(february.start) == february
  expect containing(february.end - 1us) == february
  expect containing(february.end).name() == "2028-03"
  expect containing(at("2027-12-31T23:00:00-05:00")).name() == "2028-01"
  expect containing(at("9999-12-31T23:59:59Z")).name() == "9999-12"
}
