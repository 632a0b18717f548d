// The stored data, and the rules that every change to it has to pass.
import server/saved_state { Tx }
import server/store
import ./change_rules
import ./deletions { DeletedGraphic }
import ./event { Event }
import ./graphic { Graphic }
import ./month { Month }
import ./story { Story }
import ./traffic { Traffic }
import ./values { Units }

// What one month has used. `unpaid_views` had no quota to pay for them when they were reported.
pub data Usage { spent: Units = 0, unpaid_views: Size = 0 }

pub type State {
  pub monthly_quota: Units = 0,
  pub usage: store.Table<Moment, Usage> = store.Table(),  // by the start of the month
  pub stories: store.Table<Text, Story> = store.Table(),
  pub graphics: store.Table<Text, Graphic, store.InMemory, GraphicIndexes> = store.Table(),
  pub traffic: store.Table<Text, Traffic> = store.Table(),  // by graphic
  pub events: store.Table<Text, Event, store.InMemory, EventIndexes> = store.Table(),
  pub deleted_graphics: store.Table<Text, DeletedGraphic, store.InMemory, DeletedIndexes> =
    store.Table(),
}

pub State is store.Tables

pub data GraphicIndexes { story: store.Index<Text> }

GraphicIndexes is store.Indexes<Text, Graphic> {
  fn add_keys(edit self, _id: Text, graphic: Graphic) { @story.add(graphic.story) }
}

pub data EventIndexes { story: store.Index<Text> }

EventIndexes is store.Indexes<Text, Event> {
  fn add_keys(edit self, _id: Text, event: Event) {
    for story in event.stories { @story.add(story) }
  }
}

pub data DeletedIndexes { story: store.Index<Text>, order: store.Index<Text> }

DeletedIndexes is store.Indexes<Text, DeletedGraphic> {
  fn add_keys(edit self, _id: Text, deleted: DeletedGraphic) {
    if deleted.story is some(story) { @story.add(story) }
    @order.add(deleted.order)
  }
}

// Every plan reads every graphic and event, so these bound how long a change takes.
pub const max_graphics = 10_000
pub const max_events = 1_000

pub const database = saved_state.Database<State>.new()

pub State is saved_state.Stored {
  keeps_jobs = true

  fn rules(before: State, after: State, edit tx: Tx) {
    // A new table won't compile until it's listed here. Decide whether it needs a rule.
    State {
      monthly_quota: _,
      usage: _,
      stories: _,
      graphics: _,
      traffic: _,
      events: _,
      deleted_graphics: _,
    } = after

    change_rules.on_waits(before, after, edit tx)
    change_rules.on_minimums(before, after, edit tx)
    change_rules.on_stories(before, after, edit tx)
    change_rules.on_deleted_graphics(before, after, edit tx)
    change_rules.on_sizes(after, edit tx)

    // These two, on reservations, never run. They're proved of every route and job.
    if not tx.skips_proof {
      proved require after.has_no_new_overbooking(before, tx.now)
      proved require if before.has_orderly_events() { after.has_orderly_events() }
    }
  }
}

// The rest of this file defines terms for claims.

pub spec fn State.spent_in(self, period: Month) -> Int { @usage.row(period.start)?.spent else 0 }

pub spec fn State.held_in(self, period: Month, now: Moment) -> Int {
  @events.entries().sum(entry => entry.1.holding(period, now))
}

pub spec fn State.held_by(self, id: Text, period: Month, now: Moment) -> Int {
  if @events.row(id) is some(event) { event.holding(period, now) } else { 0 }
}

pub spec fn State.promised_in(self, period: Month, now: Moment) -> Int {
  @spent_in(period) + @held_in(period, now)
}

// If a month's reservations have grown since `before`, or its quota has shrunk, then the quota
// covers them all, on top of what's spent.
pub spec fn State.has_no_new_overbooking(self, before: State, now: Moment) -> Bool {
  every period: Month {
    held = @held_in(period, now)
    is_tighter = held > before.held_in(period, now) or @monthly_quota < before.monthly_quota
    if period.is_whole() and held > 0 and is_tighter { @promised_in(period, now) <= @monthly_quota }
  }
}

// Each event lies within one month, and no story is in two at once.
pub spec fn State.has_orderly_events(self) -> Bool {
  every id: Text {
    if @events.row(id) is some(event) {
      event.lies_in(month.containing(event.starts)) and every other_id: Text {
        if other_id != id and @events.row(other_id) is some(other) { not event.clashes_with(other) }
      }
    }
  }
}

pub proof fn new_state_has_orderly_events() { claim State {}.has_orderly_events() }
