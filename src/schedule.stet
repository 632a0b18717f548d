// Where each story stands among the events. These walk all the events once, however many graphics
// or views then ask about them.
import ./event { Event }
import ./state { State }

// For each story that's in an event now, the id of that event, whose reservation pays for it.
pub fn payers(state: State, now: Moment) -> Map<Text, Text> {
  claim every story: Text { is_payer(state, result.get(story), story, now) }

  var found = Map<Text, Text>()
  for row in state.events.all() {
    invariant every story, id in found { covers(state, id, story, now) }
    invariant every id: Text {
      every story: Text {
        if covers(state, id, story, now) { _rest.rows_left().has(id) or found.has(story) }
      }
    }

    row.read(event => if event.is_on(now) { list_under(edit found, event, row.key()) })
  }

  found
}

fn list_under(edit found: Map<Text, Text>, event: Event, id: Text) {
  claim every story: Text {
    found.get(story) == if event.lists(story) { some(id) } else { (old found).get(story) }
  }

  for story in event.stories { found[story] = id }
}

// The rest of this file defines the terms that the claims use.

pub spec fn covers(state: State, id: Text, story: Text, now: Moment) -> Bool {
  state.events.row(id) is some(event) and event.starts <= now < event.ends and event.lists(story)
}

// `payer` is an event that covers the story, and is none only if none does.
pub spec fn is_payer(state: State, payer: Text?, story: Text, now: Moment) -> Bool {
  if payer is some(id) { return covers(state, id, story, now) }
  every id: Text { not covers(state, id, story, now) }
}
