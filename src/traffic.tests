import ./samples { at }

fn story_from(published_at: Moment) -> Story { Story { published_at, priority: 5 } }

fn is_near(actual: Int, expected: Int, percent: Int) -> Bool {
  (actual - expected).abs() * 100 <= expected * percent
}

// The views in a story's nth minute, if they fall with the square of one plus its age in days.
fn fading_views(minute: Int) -> Views { 100_000 * 1_440 * 1_440 / (1_440 + minute).pow(2) }

// Views are kept by the hour, which alone overstates the last hour by just over 1% at 90 minutes.
test "traffic that fades as expected is forecast to within 2%" {
  published = at("2027-03-01T00:00:00Z")
  age = each(90, 600, 1_500, 10_000)
  var traffic = Traffic {}, later_views = 0
  for minute in 0..age {
    expect traffic.add(fading_views(minute), published + 1m * minute)
  }

  for minute in age..age + 14_400 { later_views += fading_views(minute) }

  now = published + 1m * age
  expect is_near(
    traffic.forecast(story_from(published), now, now).views_until(now + 240h),
    later_views,
    2,
  )
  expect traffic.hours.size <= 25
}

test "an old story with steady readers keeps them, even after a quiet night" {
  morning = at("2027-03-01T08:00:00Z")
  var traffic = Traffic {}
  for hour in 0..12 { expect traffic.add(100, morning + 1h * hour) }
  now = morning + 23h
  forecast =
    traffic.forecast(story_from(at("2020-01-01T00:00:00Z")), now, now).views_until(now + 240h)
  expect is_near(forecast, 12_000, 1)
}

test "a surge is forecast at once, and is forgotten after a day" {
  now = at("2027-03-01T08:00:00Z")
  story = story_from(now)
  var traffic = Traffic {}
  expect traffic.add(1_000, now)
  expect is_near(traffic.forecast(story, now, now).views_until(now + 24h), 12_000, 1)
  expect is_near(traffic.forecast(story, now, now + 24h).views_until(now + 48h), 4_000, 1)
  expect traffic.forecast(story, now + 25h, now + 25h).views_until(now + 49h) == 0
}

test "the most traffic that can be recorded is forecast, whatever the story's date" {
  now = at("2027-03-01T00:00:00Z")
  story = story_from(at(each("0001-01-01T00:00:00Z", "9999-12-31T00:00:00Z")))
  var traffic = Traffic {}
  for hour in -30..30 { expect traffic.add(1_000_000_000, now - 1h * hour) }
  expect not traffic.add(1, now)
  expect traffic.forecast(story, now, now).views_until(now + 24h * 31) > 1_000_000_000
}

// The curve is flattest at the end of a month, for a story that's new at its start.
test "a month's parts add up to it, even if they're a microsecond long" {
  now = at("2027-03-01T00:00:00Z")
  var traffic = Traffic {}
  expect traffic.add(each(1, 999, 1_000_000_000), now)
  forecast = traffic.forecast(story_from(now - each(0s, 9_999h)), now, now)
  month_end = now + 24h * 31
  var total = forecast.views_until(month_end - 1ms)
  for left in 0..1_000 {
    total += forecast.views_between(month_end - 1us * (left + 1), month_end - 1us * left)
  }

  expect total == forecast.views_until(month_end)
}
