// What a reservation would do, before an editor makes it.
import ./allocation { Share }
import ./event { Event }
import ./month
import ./outlook { Leg, Outlook }
import ./planner
import ./reservations
import ./serving { Step }
import ./state { State }

// `as_of` is now, or the start of the event's month if that's later.
pub data Preview {
  as_of: Moment,
  early_step_downs: List<Step>,  // those that would happen now, if `as_of` is later
  step_downs: List<Step>,
  shortfall_before: Int,
  shortfall_after: Int,
  later_step_downs: List<(Moment, Step)>,
  until: Moment,
}

// Compares the plans and the outlooks with and without the reservation, and fails if it would be
// refused. An event in a later month takes nothing from this one, so they begin with its own.
pub fn of_reserving(state: State, id: Str, wanted: Event, now: Moment) -> Preview {
  var trial = copy state

  // allow(lost-edit): a preview saves nothing
  reservations.reserve(edit trial, id, wanted, now)

  as_of = max(now, month.containing(wanted.starts).start)
  (before, after) = (planner.plan_from(state, now, as_of), planner.plan_from(trial, now, as_of))

  // But if it's being moved out of this month, its stories may be stepped down at once.
  var early_step_downs = List<Step>()
  if as_of > now {
    early_step_downs = step_downs_between(planner.plan(state, now), planner.plan(trial, now))
  }

  legs = outlook.legs(state, as_of, [wanted.starts, wanted.ends])
  Preview {
    as_of,
    early_step_downs,
    step_downs: step_downs_between(before, after),
    shortfall_before: before.sum(share => share.shortfall()),
    shortfall_after: after.sum(share => share.shortfall()),
    later_step_downs: later_step_downs(state, trial, legs, now),
    until: legs[legs.size - 1].until,
  }
}

// An event changes no story's rank, so both plans are in the same order.
fn step_downs_between(before: [Share], after: [Share]) -> List<Step> {
  var step_downs = List<Step>()
  for place, share in after {
    (from, to) = (before[place].version, share.version)
    if to > from {
      step_downs.push(Step { graphic: share.demand.graphic, from, to })
    }
  }

  step_downs
}

// The trial's step downs after its first stop, if they leave a graphic lower than it would be
// anyway.
fn later_step_downs(state: State, trial: State, legs: [Leg], now: Moment) -> List<(Moment, Step)> {
  start = legs[0].at
  var before = Outlook(state, now, start), after = Outlook(trial, now, start)
  var step_downs = List<(Moment, Step)>()
  for leg in legs {
    // allow(lost-edit): a preview saves nothing
    (_, stop) = (before.play(leg), after.play(leg))
    if leg.at == start { continue }
    for step in stop.steps {
      if step.to > step.from and step.to > before.version_of(step.graphic) {
        step_downs.push((leg.at, step))
      }
    }
  }

  step_downs
}
