import ./samples { at }

test "stories whose priorities and ages weigh the same rank equally" {
  now = at("2027-03-26T00:00:00Z")
  newer = Story { published_at: now - 40h, priority: 2 }
  expect newer.rank(now) == Story { published_at: now - 72h, priority: 3 }.rank(now)
  expect newer.rank(now) < Story { published_at: now - 72h - 1us, priority: 3 }.rank(now)
}

test "a story from the future counts as new, and breaking news of any age comes before it" {
  now = at("2027-03-26T00:00:00Z")
  future = Story { published_at: at("9999-12-31T00:00:00Z"), priority: 10 }
  expect future.rank(now) == Story { published_at: now, priority: 10 }.rank(now)

  ancient = Story { published_at: at("0001-01-01T00:00:00Z"), priority: 1, breaking_until: now }
  expect ancient.rank(now - 1us) < future.rank(now - 1us) and ancient.rank(now) > future.rank(now)
}

test "a story that was stored as breaking, before breaks were recorded, hasn't broken" {
  now = at("2027-03-26T00:00:00Z")
  stored = Story { published_at: now - 999h, priority: 5, breaking_until: now + 1h }
  expect stored.ages_from(now) == stored.published_at

  extended = Story { ..stored, breaking_until: now + 2h }
  expect extended.saved_over(stored, now).ages_from(now) == stored.published_at
  expect extended.saved_over(stored, now + 1h).ages_from(now + 1h) == now + 1h
}
