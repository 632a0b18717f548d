// Where each story stands among the events. These walk all the events once, however many graphics
// or views then ask about them.
import ./event { Event }
import ./state { State }

// For each story that's in an event now, the id of that event, whose reservation pays for it.
pub fn payers(state: State, now: Moment) -> Map<Text, Text> {
  claim every story: Text { is_payer(state, result.get(story), story, now) }

  var found = Map<Text, Text>()
  for row in state.events.all() {
    invariant every story, id in found { covers(state, id, story, now) }
    invariant every id: Text {
      every story: Text {
        if covers(state, id, story, now) { _rest.rows_left().has(id) or found.has(story) }
      }
    }

    row.read(event => if event.is_on(now) { list_under(edit found, event, row.key()) })
  }

  found
}

fn list_under(edit found: Map<Text, Text>, event: Event, id: Text) {
  claim every story: Text {
    found.get(story) == if event.lists(story) { some(id) } else { (old found).get(story) }
  }

  for story in event.stories { found[story] = id }
}

// For each story that has an event on or to come, when one next starts or ends.
pub fn next_boundaries(state: State, now: Moment) -> Map<Text, Moment> {
  claim every story, moment in result {
    now < moment and any id: Text { is_boundary(state, id, story, moment) }
  }

  claim every id: Text {
    if state.events.row(id) is some(event) { is_heeded(event, result, now) }
  }

  var found = Map<Text, Moment>()
  for row in state.events.all() {
    invariant every story, moment in found {
      now < moment and any id: Text { is_boundary(state, id, story, moment) }
    }

    invariant every id: Text {
      if state.events.row(id) is some(event) {
        _rest.rows_left().has(id) or is_heeded(event, found, now)
      }
    }

    row.read(event => if now < event.ends {
      bring_forward(edit found, event, if now < event.starts { event.starts } else { event.ends })
    })
  }

  found
}

fn bring_forward(edit found: Map<Text, Moment>, event: Event, moment: Moment) {
  claim every story: Text {
    was = (old found).get(story)
    found.get(story) == if event.lists(story) { some(min(was else moment, moment)) } else { was }
  }

  for story in event.stories {
    edit next = found.get_or_insert(story, moment)
    next = min(next, moment)
  }
}

// The rest of this file defines the terms that the claims use.

pub spec fn covers(state: State, id: Text, story: Text, now: Moment) -> Bool {
  state.events.row(id) is some(event) and event.starts <= now < event.ends and event.lists(story)
}

// `payer` is an event that covers the story, and is none only if none does.
pub spec fn is_payer(state: State, payer: Text?, story: Text, now: Moment) -> Bool {
  if payer is some(id) { return covers(state, id, story, now) }
  every id: Text { not covers(state, id, story, now) }
}

// One of the story's events starts or ends at `moment`.
spec fn is_boundary(state: State, id: Text, story: Text, moment: Moment) -> Bool {
  state.events.row(id) is some(event)
    and event.lists(story)
    and (moment == event.starts or moment == event.ends)
}

// The event neither starts nor ends between `now` and what was found for any of its stories.
spec fn is_heeded(event: Event, found: Map<Text, Moment>, now: Moment) -> Bool {
  every story: Text {
    if event.lists(story) and now < event.ends {
      found.get(story) is some(next) and next <= event.ends and not (now < event.starts < next)
    }
  }
}
