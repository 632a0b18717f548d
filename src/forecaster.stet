// Forecasts each graphic's views from its stored traffic.
import ./state { State }
import ./story { Story }
import ./traffic { Forecast, Traffic }

// A plan for later on is made from today's traffic, so these needn't be when the plan starts. All
// the plans of an outlook share one Forecaster, so that their rounded forecasts add up.
pub data Forecaster {
  fitted_at: Moment,    // Each curve is fitted to the traffic that's known then.
  counts_from: Moment,  // Its running total of views begins then, with the first plan.
}

pub fn Forecaster.forecast(self, state: State, graphic: Str, story: Story) -> Forecast {
  state.traffic.read(graphic, recent => recent.forecast(story, @fitted_at, @counts_from))
    else Traffic().forecast(story, @fitted_at, @counts_from)
}
