// The reservations for a month's events that haven't begun. They can't pay for the versions that
// are chosen now, so all that they do in a plan is pay for their own stories' minimums.
import ./event { Event, Stories }
import ./funds { Prepaid }
import ./month
import ./state { State }
import ./traffic { Forecast }
import ./values { Cost, Units }

data Reservation { starts: Moment, ends: Moment, stories: ProofOnly<Stories> }

// `held` has what's left of each reservation, and `by_story` the positions of each story's. A plan
// may visit every event for every graphic, which would be too slow by id.
pub type Upcoming {
  reservations: List<Reservation> = [],
  held: List<Units> = [],
  by_story: Map<Text, List<Size>> = Map(),
}
  claim @held.size == @reservations.size
  claim every story, places in @by_story { are_own(places, @reservations, story) }

// Those that begin after `start`, in its month.
pub fn Upcoming.new(state: State, start: Moment) -> Upcoming {
  var upcoming = Upcoming {}
  month_end = month.containing(start).end
  for row in state.events.all_by(it => it.starts).after(start).before(month_end) {
    row.read(event => upcoming.add(event, start))
  }

  upcoming
}

fn Upcoming.add(edit self, event: Event, start: Moment) {
  claim @held == old @held + [event.held(start)]
  claim @reservations.last() is some(added)
    and (added.starts, added.ends) == (event.starts, event.ends)
    and added.stories == event.stories

  place = @held.size
  @held.push(event.held(start))
  @reservations.push(Reservation {
    starts: event.starts,
    ends: event.ends,
    stories: proof_only(event.stories),
  })

  for story in event.stories {
    invariant every listed, places in @by_story { are_own(places, @reservations, listed) }

    edit places = @by_story.get_or_insert(story, [])
    if places.last() != place { places.push(place) }  // An event may list a story twice.
  }
}

// Pays what it can for the views that one of the story's graphics will have during its events.
pub fn Upcoming.prepay(edit self, story: Str, forecast: Forecast, cost: Cost) -> Prepaid {
  claim result.exact_units(cost) == (old @held).sum() - @held.sum()

  // A reservation pays only for its own stories' views while its event is on.
  claim every place, event in old @reservations {
    @held[place] == (old @held)[place]
      or (event.lists(story)
        and (old @held)[place] - @held[place]
          <= forecast.views_between(event.starts, event.ends) * cost)
  }

  var prepaid = Prepaid {}
  if cost == 0 { return prepaid }
  places = @by_story.get(story) else return prepaid
  for done, place in places {
    invariant @held.size == @reservations.size
    invariant prepaid.exact_units(cost) == (old @held).sum() - @held.sum()
    invariant every later in places[done..] { @held[later] == (old @held)[later] }
    invariant every at, event in @reservations {
      @held[at] == (old @held)[at]
        or (event.lists(story)
          and (old @held)[at] - @held[at]
            <= forecast.views_between(event.starts, event.ends) * cost)
    }

    views = forecast.views_between(@reservations[place].starts, @reservations[place].ends)
    if views * cost <= @held[place] {
      prepaid.views += views
      @held[place] -= views * cost
    } else {
      prepaid.add(replace(edit @held[place], 0), cost)
    }
  }

  prepaid
}

spec fn Reservation.lists(self, story: Str) -> Bool {
  any listed in @stories { listed[..] == story }
}

// Each position is that of an event that lists the story, and none is there twice.
spec fn are_own(places: [Size], reservations: [Reservation], story: Str) -> Bool {
  every at, place in places {
    place < reservations.size
      and reservations[place].lists(story)
      and every earlier in 0..at { places[earlier] < place }
  }
}
