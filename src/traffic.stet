// A graphic's recent views, and the forecast that's made from them.
//
// A story's rate of views is taken to be `scale / staleness²`. So a new story loses three quarters
// of its traffic in a day, while one that's still read after a year hardly fades in a month.
import server/store
import ./story { Story }
import ./values { ExpectedViews, Views }

data Hour { start: Moment, views: Views }

pub type Traffic { hours: List<Hour> = [] }
pub Traffic is store.Row

pub fn Traffic.new() -> Traffic { Traffic {} }

// Returns false if the hour would have more views than it can record.
pub fn Traffic.add(edit self, views: Views, now: Moment) -> Bool {
  start = now.round_down(1h)
  @hours.retain(hour => hour.start >= start - 24h)
  if edit @hours.first_where(hour => hour.start == start) is some(hour) {
    hour.views = Views.of(hour.views + views) else return false
  } else {
    @hours.push(Hour { start, views })
  }

  true
}

// The hour in which the window opens counts in proportion.
fn Traffic.views_in_last(self, window: Duration, now: Moment) -> F64 {
  var total = 0.0
  for hour in @hours {
    if hour.start > now { continue }  // The clock has been set back.
    inside = (hour.start + 1h - (now - window)).clamp(0s, 1h)
    total += F64(hour.views) * in_days(inside) * 24.0
  }

  total
}

// The scale at which the curve gives as many views in the window as there were.
fn Traffic.fitted_scale(self, origin: Moment, window: Duration, now: Moment) -> F64 {
  views_per_day = @views_in_last(window, now) / in_days(window)
  views_per_day * staleness(origin, now - window) * staleness(origin, now)
}

// The curve that's fitted to a graphic's traffic, from the moment that a plan starts.
pub type Forecast { from: Moment, staleness: F64, scale: F64, cutoff: Moment? = none }

pub fn Traffic.forecast(self, story: Story, now: Moment, from: Moment) -> Forecast {
  require now <= from

  origin = story.ages_from(now)

  // The last hour catches a surge, and the last day keeps a quiet night from looking like the end.
  scale = max(@fitted_scale(origin, 1h, now), @fitted_scale(origin, 24h, now))
  Forecast { from, staleness: staleness(origin, now) + in_days(from - now), scale }
}

// The same forecast, but with no views from `cutoff` on.
pub fn Forecast.cut_off_at(self, cutoff: Moment) -> Forecast {
  require @from <= cutoff

  Forecast { ..self, cutoff }
}

// The views that are expected before `until`, rounded up.
pub fn Forecast.views_until(self, until: Moment) -> ExpectedViews {
  require @from <= until and until - @from <= 24h * 31

  span = in_days(min(until, @cutoff else until) - @from)
  views = @scale * span / (@staleness * (@staleness + span))
  views.ceil().to_int(0, 2_000_000_000_000) else panic("a forecast is at most a month at its pace")
}

// It's the running total that's rounded, so a month's parts add up to it however it's divided.
// That total never falls, since a microsecond adds more to it than floats can lose.
pub fn Forecast.views_between(self, starts: Moment, ends: Moment) -> ExpectedViews {
  @views_until(ends) - @views_until(starts)
}

// One more than a story's age in days. It counts as new until `origin`.
fn staleness(origin: Moment, now: Moment) -> F64 { 1.0 + in_days(max(now - origin, 0s)) }

fn in_days(time: Duration) -> F64 { time.float_seconds() / 24h.float_seconds() }
