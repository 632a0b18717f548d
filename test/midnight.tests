import error
import tasks

test "a run that needs to stay within one day passes whenever it starts" {
  _ = tasks.sleep(today() + 24h + each(0s, 12h, 24h - 10m, 24h - 1s) - Clock.now())
  var passes = 0
  retry_if_crossed(day => {
    _ = tasks.sleep(10m)
    if not (day <= Clock.now() < day + 24h) { fail error.conflict("the event is over") }
    passes += 1
  })

  expect passes == 1
}

test "any other failure still fails, and is tried again only if midnight has passed" {
  (starts, expected) = each((12h, 1), (24h - 1s, 2))
  _ = tasks.sleep(today() + 24h + starts - Clock.now())
  var attempts = 0
  expect retry_if_crossed(_ => {
    attempts += 1
    _ = tasks.sleep(10m)
    fail error.conflict("views are lost")
  }) fails error.Error { status: 409, .. }

  expect attempts == expected
}
