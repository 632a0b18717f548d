// Plays the rest of a month forward, on a copy of the data. At each stop the planner makes its plan
// and puts it into effect, and then the forecast views are charged until the next.
import ./allocation { Share }
import ./forecaster { Forecaster }
import ./funds { Funds, unpaid_views }
import ./ledger
import ./month
import ./planner
import ./serving { Step }
import ./state { State }
import ./traffic { Forecast }
import ./values { Units }

const max_stops = 100

// The time from one stop until the next, or until the outlook ends.
pub data Leg { at: Moment, until: Moment }

// The legs of an outlook that begins at `start`, with `other_stops` as well as its own. There's
// always at least one.
pub fn legs(state: State, start: Moment, other_stops: [Moment] = []) -> List<Leg> {
  month_end = month.containing(start).end
  var moments = List.filled_by(31, day => start.round_down(24h) + 24h * (day + 1))
  moments.extend(other_stops)
  for row in state.events.all() {
    moments.extend(row.read(event => [event.starts, event.ends]))
  }

  for row in state.stories.all() {
    if row.read(story => story.stops_breaking(start)) is some(moment) { moments.push(moment) }
  }

  moments.retain(moment => start < moment < month_end)
  moments.extend([start, month_end])
  moments.sort()
  moments.dedup()
  List.filled_by(min(moments.size - 1, max_stops), at => Leg {
    at: moments[at],
    until: moments[at + 1],
  })
}

pub data Stop { at: Moment, available: Units, steps: List<Step> }

// Only the graphics change in `state`. The accounts are kept beside it, since a forecast can cost
// more than a month is able to record.
pub type Outlook {
  state: State,
  forecaster: Forecaster,
  forecasts: Map<Text, Forecast>,  // by graphic
  funds: Funds,
  pub readonly spent: i128,
  pub readonly unpaid_views: Int,
}

// It begins at `start`, going by the traffic that's known `now`.
pub fn Outlook.new(state: State, now: Moment, start: Moment) -> Outlook {
  forecaster = Forecaster { fitted_at: now, counts_from: start }
  var forecasts = Map<Text, Forecast>()
  for row in state.graphics.all() {
    story =
      state.stories.get(row.read(graphic => graphic.story)) else panic("a graphic's story exists")
    forecasts[row.key()] = forecaster.forecast(state, row.key(), story)
  }

  usage = ledger.usage_in(state, month.containing(start))
  Outlook {
    state: copy state,
    forecaster,
    forecasts,
    funds: ledger.funds_at(state, start),
    spent: usage.spent,
    unpaid_views: usage.unpaid_views,
  }
}

// Each leg has to be played in its turn.
pub fn Outlook.play(edit self, leg: Leg) -> Stop {
  // A stop keeps the rules on waits, and alters no minimum, story or event.
  claim every id: Text {
    serving.is_only_moved((old @state).graphics.row(id), @state.graphics.row(id), leg.at)
  }

  claim identical(@state, State { ..old @state, graphics: @state.graphics })
  claim serving.holds_archived_down(@state, leg.at)

  // What's been reserved never goes to everyone.
  claim result.available == old @funds.available and @funds.available <= result.available

  available = @funds.available
  var left = copy @funds
  shares = planner.share_out(@state, edit left, @forecaster, leg.at)
  steps = serving.put_into_effect(edit @state, shares, leg.at)
  for share in shares {
    invariant @funds.available <= available

    @charge(share, leg)
  }

  @close_events(leg.until)
  Stop { at: leg.at, available, steps }
}

// The position of the version that the graphic has reached.
pub fn Outlook.version_of(self, id: Str) -> Size {
  @state.graphics.read(id, graphic => graphic.current) else panic("a planned graphic exists")
}

fn Outlook.charge(edit self, share: Share, leg: Leg) {
  // Only the event that covers the graphic pays for its views.
  claim every id: Text {
    share.demand.event == id or @funds.held_for(id) == (old @funds).held_for(id)
  }

  views = @forecasts[share.demand.graphic].views_between(leg.at, leg.until)
  cost = share.demand.costs[share.version]
  payment = @funds.pay(share.demand.event, views * cost)
  @spent += views * cost
  @unpaid_views += unpaid_views(views, cost, payment.total())
}

// An event's own traffic can't be forecast, so what it still holds when it ends is taken as spent.
fn Outlook.close_events(edit self, now: Moment) {
  for id in @funds.held.keys() {
    if @state.events.read(id, event => event.ends <= now) == true {
      @spent += replace(edit @funds.held[id], 0)
    }
  }
}
