// Works out a plan from the stored data, and puts it into effect.
import ./allocation { Demand, Share }
import ./ledger
import ./month
import ./state { State }

// Each graphic's share of the rest of the month, the most important first.
pub fn plan(state: State, now: Moment) -> List<Share> { plan_from(state, now, now) }

// The plan that would be made at `start`, going by the traffic that's known `now`.
pub fn plan_from(state: State, now: Moment, start: Moment) -> List<Share> {
  month_end = month.containing(start).end
  var ranked = List<((Bool, F64), Demand)>()
  for row in state.graphics.all() {
    graphic = row.value()
    story = state.stories.get(graphic.story) else panic("a graphic's story exists")
    until = min(month_end, next_event_boundary(state, graphic.story, start) else month_end)
    views =
      state.traffic.read(row.key(), recent => recent.forecast(story, now, start, until)) else 0
    ranked.push(
      (
        story.rank(start),
        Demand {
          graphic: row.key(),
          costs: graphic.versions.map(version => version.cost),
          best: graphic.best_allowed(start),
          minimum: graphic.minimum,
          views,
          event: ledger.event_for(state, graphic.story, start),
        },
      )
    )
  }

  ranked.sort_by(((rank, _)) => rank)  // Ties stay in order of id.
  var left = ledger.funds_at(state, start)
  allocation.allocate(ranked.map(((_, demand)) => demand), edit left)
}

// When one of a story's events next starts or ends. Other funds pay from then on, so the story's
// forecast stops there.
fn next_event_boundary(state: State, story: Str, now: Moment) -> Moment? {
  var boundaries = List<Moment>()
  for row in state.events.all_with_key(it => it.story, story) {
    event = row.value()
    if now < event.ends {
      boundaries.push(if now < event.starts { event.starts } else { event.ends })
    }
  }

  boundaries.min()
}

// Every change that could alter the plan ends with this.
pub fn replan(edit state: State, now: Moment) {
  for share in plan(state, now) {
    id = share.demand.graphic
    if state.graphics.read(id, graphic => graphic.current) != share.version {
      _ = state.graphics.update(id, graphic => graphic.move_to(share.version, now))
    }
  }
}
