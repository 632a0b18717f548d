// The changes that could promise quota that isn't there.
import error
import ./event { Event }
import ./ledger
import ./month { Month }
import ./state { State, max_events }
import ./values { Units }

// Adds an event or replaces one, keeping what it has spent. A refusal changes nothing.
pub fn reserve(edit state: State, id: Text, wanted: Event, now: Moment) {
  claim succeeds == can_reserve(old state, id, wanted, now)
  claim if fails { identical(state, old state) }
  claim identical(state, State { ..old state, events: state.events })
  claim if succeeds {
    state.events.differs_only_at(old state.events, id)
      and state.events.row(id) is some(saved)
      and (saved.starts, saved.ends, saved.reserved)
        == (wanted.starts, wanted.ends, wanted.reserved)
      and saved.stories == wanted.stories
      and saved.spent == ((old state).events.row(id)?.spent else wanted.spent)
  }

  claim state.has_no_new_overbooking(old state, now)
  claim if (old state).has_orderly_events() { state.has_orderly_events() }

  period = month.containing(wanted.starts)
  if wanted.ends <= now {
    fail error.new(422, "the event would be over", code: "event_over")
  }

  if wanted.starts < period.start or wanted.ends > period.end {
    fail error.new(422, "reserve each month's part as an event of its own", code: "spans_months")
  }

  check_stories(state, id, wanted)
  var event = copy wanted, already_held = 0
  if state.events.get(id) is some(existing) {
    is_same_month = period.start <= existing.starts < period.end
    if existing.spent > wanted.reserved or (existing.spent > 0 and not is_same_month) {
      fail error.conflict("what the event has spent can't be taken back", code: "already_spent")
    }

    event.spent = existing.spent
    already_held = existing.held_in(period, now)
  }

  if event.held(now) > already_held + ledger.balance_in(state, period, now).available() {
    fail error.conflict("the month hasn't that much quota available", code: "not_enough_quota")
  }

  if state.events.size() >= max_events and not state.events.has(id) {
    fail error.conflict("There are already 1,000 events.")
  }

  prove every other: Month {
    if other.is_whole() and other != period { event.holding(other, now) == 0 }
  } by {
    month.is_only_one_containing(other, event.starts)
  }

  state.events.put(id, event)
}

// A story is in one event at a time, so it's always clear which reservation pays for it.
fn check_stories(state: State, id: Text, wanted: Event) {
  claim succeeds == has_free_stories(state, id, wanted)

  var busy = Set<Text>()
  for row in state.events.all() {
    invariant every story: Text {
      busy.has(story) == any other: Text {
        other != id
          and not _rest.rows_left().has(other)
          and state.events.row(other) is some(event)
          and event.overlaps(wanted)
          and event.lists(story)
      }
    }

    if row.key() == id { continue }
    row.read(event => if event.overlaps(wanted) { add_stories(edit busy, event) })
  }

  for story in wanted.stories {
    if not state.stories.has(story) {
      fail error.new(422, "there's no such story", code: "unknown_story")
    }

    if busy.has(story) {
      fail error.conflict("a story is in another event at that time", code: "events_overlap")
    }
  }
}

fn add_stories(edit busy: Set<Text>, event: Event) {
  claim every story: Text {
    busy.has(story) == ((old busy).has(story) or event.lists(story))
  }

  for story in event.stories { busy.add(story) }
}

// Sets the quota for this month and later ones. It isn't cut below what a reservation relies on.
pub fn set_quota(edit state: State, quota: Units, now: Moment) {
  claim succeeds == (quota >= old state.monthly_quota or covers_reservations(old state, quota, now))
  claim identical(state, State {
    ..old state,
    monthly_quota: if succeeds { quota } else { old state.monthly_quota },
  })

  claim state.has_no_new_overbooking(old state, now)

  if quota < state.monthly_quota {
    for period, held in held_by_month(state, now) {
      if held > 0 and ledger.usage_in(state, period).spent + held > quota {
        fail error.conflict("lower the reservations first", code: "quota_reserved")
      }
    }
  }

  state.monthly_quota = quota
}

fn held_by_month(state: State, now: Moment) -> Map<Month, Size> {
  claim every period, _ in result { period.is_whole() }
  claim every period: Month {
    if period.is_whole() { (result.get(period) else 0) == state.held_in(period, now) }
  }

  var held = Map<Month, Size>()
  for done, event in state.events.all().values() {
    invariant every period: Month {
      if period.is_whole() {
        (held.get(period) else 0)
          == state.events.entries()[..done].sum(entry => entry.1.holding(period, now))
      }
    }

    own = month.containing(event.starts)
    proof month.containing_is_whole(event.starts)
    prove every period: Month {
      if period.is_whole() and period != own { event.holding(period, now) == 0 }
    } by {
      month.is_only_one_containing(period, event.starts)
    }

    held.get_or_insert(own, 0) += event.held_in(own, now)
  }

  held
}

// The rest of this file defines the terms that the claims use.

// The event isn't over, lies in one month, keeps what it has spent there, and either fits the quota
// or asks for no more than it had. It isn't the 1,001st.
spec fn can_reserve(state: State, id: Text, wanted: Event, now: Moment) -> Bool {
  period = month.containing(wanted.starts)
  if wanted.ends <= now or not wanted.lies_in(period) { return false }
  if not has_free_stories(state, id, wanted) { return false }
  if state.events.row(id) is none and state.events.entries().size >= 1_000 { return false }

  spent = state.events.row(id)?.spent else wanted.spent
  if state.events.row(id) is some(was) and was.spent > 0 {
    if was.spent > wanted.reserved or was.starts < period.start or was.starts >= period.end {
      return false
    }
  }

  more = wanted.reserved - spent - state.held_by(id, period, now)
  more <= 0 or state.promised_in(period, now) + more <= state.monthly_quota
}

spec fn has_free_stories(state: State, id: Text, wanted: Event) -> Bool {
  (every story in wanted.stories { state.stories.row(story) is not none }) and every other: Text {
    if other != id and state.events.row(other) is some(event) { not event.clashes_with(wanted) }
  }
}

spec fn covers_reservations(state: State, quota: Int, now: Moment) -> Bool {
  every period: Month {
    if period.is_whole() and state.held_in(period, now) > 0 {
      state.promised_in(period, now) <= quota
    }
  }
}
