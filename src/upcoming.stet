// The reservations for a month's events that haven't begun. They can't pay for the versions that
// are chosen now, but they do two things in a plan. They pay for their own stories' minimums, and
// nothing is kept back for the views whose best version they could then also pay for.
import ./event { Event, Stories }
import ./funds { Prepaid }
import ./month
import ./state { State }
import ./traffic { Forecast }
import ./values { Cost, Units }

data Reservation { starts: Moment, ends: Moment, stories: ProofOnly<Stories> }

// `held` has what's left of each reservation, and `by_story` the positions of each story's. A plan
// may visit every event for every graphic, which would be too slow by id.
pub type Upcoming {
  reservations: List<Reservation> = [],
  held: List<Units> = [],
  by_story: Map<Text, List<Size>> = Map(),
}
  claim @held.size == @reservations.size
  claim every story, places in @by_story { are_own(places, @reservations, story) }
  claim every place, event in @reservations {
    every story in event.stories { @by_story.get(story) is some(places) and places.has(place) }
  }

// Those that begin after `start`, in its month.
pub fn Upcoming.new(state: State, start: Moment) -> Upcoming {
  claim result.has_just(events_to_come(state.events.entries(), start))
  claim result.total()
    == events_to_come(state.events.entries(), start).sum(event => event.reserved - event.spent)

  var upcoming = Upcoming {}
  month_end = month.containing(start).end
  for done, id in state.events.all().keys() {
    invariant upcoming.has_just(events_to_come(state.events.entries()[..done], start))

    _ = state.events.read(id, event => {
      if start < event.starts < month_end { upcoming.add(event, start) }
    })
  }

  upcoming
}

fn Upcoming.add(edit self, event: Event, start: Moment) {
  claim @held == old @held + [event.held(start)]
  claim @reservations.size == (old @reservations).size + 1
    and every at, was in old @reservations { identical(@reservations[at], was) }
  claim @reservations.last() is some(added)
    and (added.starts, added.ends) == (event.starts, event.ends)
    and added.stories == event.stories

  place = @held.size
  @held.push(event.held(start))
  @reservations.push(Reservation {
    starts: event.starts,
    ends: event.ends,
    stories: proof_only(event.stories),
  })

  for done, story in event.stories {
    invariant every at in 0..done {
      @by_story.get(event.stories[at]) is some(places) and places.has(place)
    }

    invariant every at in 0..place {
      every listed in @reservations[at].stories {
        @by_story.get(listed) is some(places) and places.has(at)
      }
    }

    invariant every listed, places in @by_story { are_own(places, @reservations, listed) }

    edit places = @by_story.get_or_insert(story, [])
    if places.last() != place { places.push(place) }  // An event may list a story twice.
  }
}

// Pays what it can for the views that one of the story's graphics will have during its events.
pub fn Upcoming.prepay(edit self, story: Str, forecast: Forecast, cost: Cost) -> Prepaid {
  claim result.exact_units(cost) == (old self).total() - @total()
  claim result.exact_units(cost) == 0 or @has_event_for(story)
  claim every other: Text { @has_event_for(other) == (old self).has_event_for(other) }

  // A reservation pays only for its own stories' views while its event is on.
  claim every place, event in old @reservations {
    @held[place] == (old @held)[place]
      or (event.lists(story)
        and (old @held)[place] - @held[place]
          <= forecast.views_between(event.starts, event.ends) * cost)
  }

  // And it pays for as many of them as it can.
  claim every place, event in old @reservations {
    if cost > 0 and event.lists(story) {
      @held[place]
        == max((old @held)[place] - forecast.views_between(event.starts, event.ends) * cost, 0)
    }
  }

  var prepaid = Prepaid {}
  if cost == 0 { return prepaid }
  places = @by_story.get(story) else return prepaid
  for done, place in places {
    invariant @held.size == @reservations.size
    invariant prepaid.exact_units(cost) == (old @held).sum() - @held.sum()
    invariant every at in places[..done] {
      @held[at] == max(
        (old @held)[at]
          - forecast.views_between(@reservations[at].starts, @reservations[at].ends) * cost,
        0,
      )
    }

    invariant every later in places[done..] { @held[later] == (old @held)[later] }

    if @held[place] == 0 { continue }
    views = forecast.views_between(@reservations[place].starts, @reservations[place].ends)
    if views * cost <= @held[place] {
      prepaid.views += views
      @held[place] -= views * cost
    } else {
      prepaid.add(replace(edit @held[place], 0), cost)
    }
  }

  prepaid
}

// The rest of this file defines the terms that the claims use.

pub spec fn events_to_come(entries: [(Text, Event)], start: Moment) -> [Event] {
  entries.map(entry => entry.1).filter(event => start < event.starts < month.containing(start).end)
}

// It has one reservation for each of these events, with all that the event still holds.
pub spec fn Upcoming.has_just(self, events: [Event]) -> Bool {
  @reservations.size == events.size and every at, event in events {
    (@reservations[at].starts, @reservations[at].ends) == (event.starts, event.ends)
      and @reservations[at].stories == event.stories
      and @held[at] == event.reserved - event.spent
  }
}

pub spec fn Upcoming.total(self) -> Int { @held.sum() }

pub spec fn Upcoming.has_event_for(self, story: Str) -> Bool {
  any event in @reservations { event.lists(story) }
}

spec fn Reservation.lists(self, story: Str) -> Bool {
  any listed in @stories { listed[..] == story }
}

// Each position is that of an event that lists the story, and none is there twice.
spec fn are_own(places: [Size], reservations: [Reservation], story: Str) -> Bool {
  every at, place in places {
    place < reservations.size
      and reservations[place].lists(story)
      and every earlier in 0..at { places[earlier] < place }
  }
}
