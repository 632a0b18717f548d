// Puts a plan into effect, by moving each graphic to its planned version.
import ./allocation { Share }
import ./graphic { Graphic }
import ./plan_terms { is_plan_of }
import ./ranking { graphic_ids, is_archived }
import ./state { State }

// A step down or up, between two positions in a graphic's versions.
pub data Step { graphic: Text, from: Size, to: Size }

// Returns the steps that it made, in the plan's order.
pub fn put_into_effect(edit state: State, shares: [Share], now: Moment) -> List<Step> {
  proved require is_plan_of(state, shares, now)
  claim every share in shares { is_served(state, share) }
  claim holds_archived_down(state, now)
  claim every id: Text {
    is_only_moved((old state).graphics.row(id), state.graphics.row(id), now)
  }

  claim identical(state, State { ..old state, graphics: state.graphics })

  proof has_no_repeats(state, shares)
  var steps = List<Step>()
  for done, share in shares {
    // Those before it are served, and those after it haven't been touched.
    invariant every at in 0..done { is_served(state, shares[at]) }
    invariant every at in done..shares.size {
      later = shares[at].demand.graphic
      identical(state.graphics.row(later), (old state).graphics.row(later))
    }

    invariant every id: Text {
      is_only_moved((old state).graphics.row(id), state.graphics.row(id), now)
    }

    (id, current) = (share.demand.graphic, share.demand.current)
    if current != share.version {
      _ = state.graphics.update(id, graphic => graphic.move_to(share.version, now))
      steps.push(Step { graphic: id, from: current, to: share.version })
    }
  }

  steps
}

// The rest of this file defines the terms that the claims use, and then a lemma.

pub spec fn is_served(state: State, share: Share) -> Bool {
  state.graphics.row(share.demand.graphic) is some(graphic) and graphic.current == share.version
}

// No graphic of an archived story that isn't breaking is being served above its minimum.
pub spec fn holds_archived_down(state: State, now: Moment) -> Bool {
  every id: Text {
    if state.graphics.row(id) is some(graphic) and is_archived(state, graphic, now) {
      graphic.current == graphic.minimum
    }
  }
}

// Only the graphic's version may have changed, and with a step down, its wait. It hasn't stepped up
// while it was waiting.
pub spec fn is_only_moved(before: Graphic?, after: Graphic?, now: Moment) -> Bool {
  was = before else return after is none
  graphic = after else return false
  if (graphic.story, graphic.minimum, graphic.is_minimum_set, graphic.wait_minutes)
      != (was.story, was.minimum, was.is_minimum_set, was.wait_minutes) {
    return false
  }

  if graphic.versions != was.versions or graphic.current < was.best_allowed(now) { return false }
  if graphic.current <= was.current { return graphic.wait_ends == was.wait_ends }
  ends = now + 1m * was.wait_minutes
  graphic.wait_ends == max(ends, was.wait_ends else ends)
}

proof fn has_no_repeats(state: State, shares: [Share]) {
  require is_permutation(shares.map(share => share.demand.graphic), graphic_ids(state))
  claim every later in 0..shares.size {
    every at in 0..later { shares[at].demand.graphic != shares[later].demand.graphic }
  }
}
