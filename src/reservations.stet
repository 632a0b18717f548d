// The changes that could promise quota that isn't there.
import error
import ./event { Event }
import ./ledger
import ./month
import ./state { State }
import ./values { Units }

// Adds an event or replaces one, keeping what it has spent. A refusal changes nothing.
pub fn reserve(edit state: State, id: Str, wanted: Event, now: Moment) {
  period = month.containing(wanted.starts)
  if wanted.ends <= now {
    fail error.new(422, "the event would be over", code: "event_over")
  }

  if wanted.ends > period.end {
    fail error.new(422, "reserve each month's part as an event of its own", code: "spans_months")
  }

  check_stories(state, id, wanted)
  var event = copy wanted, already_held = 0
  if state.events.get(id) is some(existing) {
    is_same_month = month.containing(existing.starts) == period
    if existing.spent > wanted.reserved or (existing.spent > 0 and not is_same_month) {
      fail error.conflict("what the event has spent can't be taken back", code: "already_spent")
    }

    event.spent = existing.spent
    if is_same_month { already_held = existing.held(now) }
  }

  if event.held(now) > already_held + ledger.balance_in(state, period, now).available() {
    fail error.conflict("the month hasn't that much quota available", code: "not_enough_quota")
  }

  state.events.put(id, event)
}

// A story is in one event at a time, so it's always clear which reservation pays for it.
fn check_stories(state: State, id: Str, wanted: Event) {
  for story in wanted.stories {
    if not state.stories.has(story) {
      fail error.new(422, "there's no such story", code: "unknown_story")
    }

    // One of the two may be the event that's being replaced.
    for other in ledger.next_events(state, story, wanted.starts, 2) {
      if other != id and state.events.read(other, event => event.overlaps(wanted)) == true {
        fail error.conflict("a story is in another event at that time", code: "events_overlap")
      }
    }
  }
}

// Sets the quota for this month and later ones. It isn't cut below what a reservation relies on.
pub fn set_quota(edit state: State, quota: Units, now: Moment) {
  if quota < state.monthly_quota {
    for start in Set.of(state.events.all().map(row => month.containing(row.value().starts).start)) {
      balance = ledger.balance_in(state, month.containing(start), now)
      if balance.held > 0 and balance.spent + balance.held > quota {
        fail error.conflict("lower the reservations first", code: "quota_reserved")
      }
    }
  }

  state.monthly_quota = quota
}
