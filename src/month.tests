import ./samples { at }

test "a month has its first moment, and not its end" {
  february = Month { start: at("2028-02-01T00:00:00Z"), end: at("2028-03-01T00:00:00Z") }
  expect containing(february.start) == february
  expect containing(february.end - 1us) == february
  expect containing(february.end).name() == "2028-03"
  expect containing(at("2027-12-31T23:00:00-05:00")).name() == "2028-01"
  expect containing(at("9999-12-31T23:59:59Z")).name() == "9999-12"
}

// The calendar repeats every 400 years.
test "months follow each other without a gap, and each has the calendar's days" {
  var start = at("2000-01-01T00:00:00Z")
  for year in 2000..2400 {
    february = if year % 4 == 0 and (year % 100 != 0 or year % 400 == 0) { 29 } else { 28 }
    for days in [31, february, 31, 30, 31, 30, 31, 31, 30, 31, 30, 31] {
      expected = Month { start, end: start + 24h * days }
      expect containing(start) == expected and containing(expected.end - 1us) == expected
      start = expected.end
    }
  }
}
