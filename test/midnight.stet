// The built server goes by the real clock. At midnight UTC a script's events end, and so may the
// month whose spending it checks.

// Runs `attempt`, which is given the start of today. If it fails once midnight has passed, it's run
// again for the new day, and then it has to pass.
pub fn retry_if_crossed<E>(attempt: fn(Moment) fails E) {
  day = today()
  attempt(day) catch e {
    if today() == day { fail e }
    Log.line("midnight has passed, so the script is starting again")
    attempt(today())
  }
}

fn today() -> Moment { Clock.now().round_down(24h) }
