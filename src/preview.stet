// What a reservation would do, before an editor makes it.
import error
import json { Json }
import ./allocation { Share }
import ./event { Event }
import ./month
import ./outlook { Leg, Outlook }
import ./planner
import ./reservations
import ./serving { Move }
import ./state { State, max_events }

// It has an `as_of` only if that isn't the preview's.
pub data StepDown { graphic: Text, story: Text, from: Text, to: Text, as_of: Moment? = none }

pub data LaterStepDown { at: Moment, graphic: Text, story: Text, from: Text, to: Text }

pub data Preview is Json {
  as_of: Moment,
  step_downs: List<StepDown>,
  shortfall_views_before: Int,
  shortfall_views_after: Int,
  later_step_downs: List<LaterStepDown>,
  until: Moment,
}

// Compares the plans and the outlooks with and without the reservation, and fails if it would be
// refused. An event in a later month takes nothing from this one, so they begin with its own.
pub fn of_reserving(state: State, id: Str, wanted: Event, now: Moment) -> Preview {
  var trial = copy state

  // allow(lost-edit): a preview saves nothing
  reservations.reserve(edit trial, id, wanted, now)

  // `State.rules` refuses this of a change, but never sees a trial.
  if trial.events.size() > max_events { fail error.conflict("There are already 1,000 events.") }

  as_of = max(now, month.containing(wanted.starts).start)
  (before, after) = (planner.plan_from(state, now, as_of), planner.plan_from(trial, now, as_of))
  var step_downs = step_downs_between(state, before, after)

  // But if it's being moved out of this month, its stories may be stepped down at once.
  if as_of > now {
    at_once = step_downs_between(state, planner.plan(state, now), planner.plan(trial, now))
    step_downs = at_once.map(step => StepDown { ..step, as_of: now }) + step_downs
  }

  legs = outlook.legs(state, as_of, [wanted.starts, wanted.ends])
  Preview {
    as_of,
    step_downs,
    shortfall_views_before: before.sum(share => share.shortfall()),
    shortfall_views_after: after.sum(share => share.shortfall()),
    later_step_downs: later_step_downs(state, trial, legs, now),
    until: legs[legs.size - 1].until,
  }
}

// An event changes no story's rank, so both plans are in the same order.
fn step_downs_between(state: State, before: [Share], after: [Share]) -> List<StepDown> {
  var step_downs = List<StepDown>()
  for place, share in after {
    if share.version <= before[place].version { continue }
    graphic = state.graphics.get(share.demand.graphic) else panic("a planned graphic exists")
    step_downs.push(StepDown {
      graphic: share.demand.graphic,
      story: graphic.story,
      from: graphic.versions[before[place].version].name,
      to: graphic.versions[share.version].name,
    })
  }

  step_downs
}

// The trial's step downs after its first stop, if they leave a graphic lower than it would be
// anyway.
fn later_step_downs(state: State, trial: State, legs: [Leg], now: Moment) -> List<LaterStepDown> {
  start = legs[0].at
  var before = Outlook(state, now, start), after = Outlook(trial, now, start)
  var step_downs = List<LaterStepDown>()
  for leg in legs {
    // allow(lost-edit): a preview saves nothing
    (_, stop) = (before.play(leg), after.play(leg))
    if leg.at == start { continue }
    for move in stop.moves {
      if move.to > move.from and move.to > before.version_of(move.graphic) {
        step_downs.push(named(state, move, leg.at))
      }
    }
  }

  step_downs
}

fn named(state: State, move: Move, at: Moment) -> LaterStepDown {
  state.graphics.read(move.graphic, graphic => LaterStepDown {
    at,
    graphic: move.graphic,
    story: graphic.story,
    from: graphic.versions[move.from].name,
    to: graphic.versions[move.to].name,
  }) else panic("a planned graphic exists")
}
