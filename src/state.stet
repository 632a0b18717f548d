// The stored data, and the rules that every change to it has to pass.
import server/saved_state { Tx }
import server/store
import ./access
import ./deletions { DeletedGraphic }
import ./event { Event }
import ./graphic { Graphic }
import ./month { Month }
import ./story { Story }
import ./traffic { Traffic }
import ./values { Units }

// What one month has used. `unpaid_views` had no quota to pay for them when they were reported.
pub data Usage { spent: Units = 0, unpaid_views: Size = 0 }

pub type State {
  pub monthly_quota: Units = 0,
  pub usage: store.Table<Moment, Usage> = store.Table(),  // by the start of the month
  pub stories: store.Table<Text, Story> = store.Table(),
  pub graphics: store.Table<Text, Graphic, store.InMemory, GraphicIndexes> = store.Table(),
  pub traffic: store.Table<Text, Traffic> = store.Table(),  // by graphic
  pub events: store.Table<Text, Event, store.InMemory, EventIndexes> = store.Table(),
  pub deleted_graphics: store.Table<Text, DeletedGraphic, store.InMemory, DeletedIndexes> =
    store.Table(),
}

pub State is store.Tables

pub data GraphicIndexes { story: store.Index<Text> }

GraphicIndexes is store.Indexes<Text, Graphic> {
  fn add_keys(edit self, _id: Text, graphic: Graphic) { @story.add(graphic.story) }
}

pub data EventIndexes { story: store.Index<Text> }

EventIndexes is store.Indexes<Text, Event> {
  fn add_keys(edit self, _id: Text, event: Event) {
    for story in event.stories { @story.add(story) }
  }
}

pub data DeletedIndexes { story: store.Index<Text>, order: store.Index<Text> }

DeletedIndexes is store.Indexes<Text, DeletedGraphic> {
  fn add_keys(edit self, _id: Text, deleted: DeletedGraphic) {
    if deleted.story is some(story) { @story.add(story) }
    @order.add(deleted.order)
  }
}

pub const max_events = 1_000

pub const database = saved_state.Database<State>.new()

pub State is saved_state.Stored {
  keeps_jobs = true

  fn rules(before: State, after: State, edit tx: Tx) {
    // A new table won't compile until it's listed here. Give it a rule, or write `name: _`.
    State { monthly_quota: _, usage: _, stories, graphics, traffic: _, events, deleted_graphics } =
      after

    waits_hold = graphics.all_changes(before.graphics, (_, earlier, later) => {
      keeps_wait(earlier else return true, later, tx.now)
    })

    kept_waits = tx.keeps_rule("a graphic doesn't step up while it waits", waits_hold)
    proved require kept_waits

    minimums_hold = tx.role == access.editor_role
      or graphics.all_changes(before.graphics, (_, earlier, later) => {
        editors_minimum(earlier) == editors_minimum(later)
      })

    tx.guard_rule("only an editor sets a minimum, or changes one that's set", minimums_hold)

    has_story = graphics.all_new_values(before.graphics, it => it.story, id => stories.has(id))
    tx.guard_rule("a graphic's story exists", has_story)

    none_orphaned = stories.all_changes(before.stories, (id, _, _) => {
      stories.has(id)
        or (graphics.count_by(it => it.story, id) == 0 and events.count_by(it => it.story, id) == 0)
    })

    tx.guard_rule("a story in use is kept", none_orphaned, message: "The story is still in use.")

    are_faithful = deleted_graphics.all_changes(before.deleted_graphics, (id, earlier, later) => {
      is_faithful(later else return true, earlier, before.graphics.get(id), tx.now)
    })

    kept_faith = tx.keeps_rule("a deleted graphic is remembered as it was", are_faithful)
    proved require kept_faith

    none_dangle = stories.all_changes(before.stories, (id, _, _) => {
      stories.has(id) or deleted_graphics.count_by(it => it.story, id) == 0
    })

    tx.guard_rule("a deleted graphic doesn't name a deleted story", none_dangle)

    stories_hold = graphics.all_changes(before.graphics, (id, earlier, later) => {
      keeps_story(before, id, earlier, later else return true, tx.now)
    })

    kept_stories = tx.keeps_rule("a graphic's id doesn't pass to another story", stories_hold)
    proved require kept_stories

    none_twice = graphics.all_changes(before.graphics, (id, _, _) => {
      not (graphics.has(id) and deleted_graphics.has(id))
    })

    tx.guard_rule("a deleted graphic is forgotten when its id is used again", none_twice)

    // Every plan reads every graphic and event, so these bound how long a change takes.
    tx.guard_rule(
      "there are at most 10,000 graphics",
      graphics.size() <= 10_000,
      message: "There are already 10,000 graphics.",
    )

    tx.guard_rule("there are at most 1,000 events", events.size() <= max_events)

    // These two never run. They're proved of every route and job.
    if not tx.skips_proof {
      proved require after.has_no_new_overbooking(before, tx.now)
      proved require if before.has_orderly_events() { after.has_orderly_events() }
    }
  }
}

// A step down starts a waiting period. Until that ends, the graphic doesn't step up, its wait isn't
// shortened, and it isn't deleted, since it could then be registered afresh.
fn keeps_wait(earlier: Graphic, later: Graphic?, now: Moment) -> Bool {
  if earlier.wait_ends is some(ends) and now < ends {
    kept = later else return false
    if kept.current < earlier.current or (kept.wait_ends else now) < ends { return false }
  }

  moved = later else return true
  moved.current <= earlier.current
    or (moved.wait_ends is some(new_end) and new_end >= now + 1m * moved.wait_minutes)
}

// The name of the version that an editor has set as the minimum, if one has.
fn editors_minimum(row: Graphic?) -> Str? {
  graphic = try row
  if graphic.is_minimum_set { graphic.versions[graphic.minimum].name } else { none }
}

// A deleted graphic's row starts as a true record of it, and after that can only lose its story.
fn is_faithful(
  deleted: DeletedGraphic,
  earlier: DeletedGraphic?,
  graphic: Graphic?,
  now: Moment,
) -> Bool {
  if earlier is some(was) and (deleted == was or deleted == DeletedGraphic { ..was, story: none }) {
    return true
  }

  live = graphic else return false
  deleted.story == live.story and deleted.versions == live.versions and deleted.deleted_at == now
}

// Views are reported by id, so an id keeps its story for as long as it's registered or remembered.
fn keeps_story(before: State, id: Str, earlier: Graphic?, later: Graphic, now: Moment) -> Bool {
  if earlier is some(was) { return was.story == later.story }
  deleted = deletions.remembered(before, id, now) else return true
  deleted.story == later.story
}

// The rest of this file defines terms for claims.

pub spec fn State.spent_in(self, period: Month) -> Int { @usage.row(period.start)?.spent else 0 }

pub spec fn State.held_in(self, period: Month, now: Moment) -> Int {
  @events.entries().sum(entry => entry.1.holding(period, now))
}

pub spec fn State.held_by(self, id: Text, period: Month, now: Moment) -> Int {
  if @events.row(id) is some(event) { event.holding(period, now) } else { 0 }
}

pub spec fn State.promised_in(self, period: Month, now: Moment) -> Int {
  @spent_in(period) + @held_in(period, now)
}

// If a month's reservations have grown since `before`, or its quota has shrunk, then the quota
// covers them all, on top of what's spent.
pub spec fn State.has_no_new_overbooking(self, before: State, now: Moment) -> Bool {
  every period: Month {
    held = @held_in(period, now)
    is_tighter = held > before.held_in(period, now) or @monthly_quota < before.monthly_quota
    if period.is_whole() and held > 0 and is_tighter { @promised_in(period, now) <= @monthly_quota }
  }
}

// Each event lies within one month, and no story is in two at once.
pub spec fn State.has_orderly_events(self) -> Bool {
  every id: Text {
    if @events.row(id) is some(event) {
      event.lies_in(month.containing(event.starts)) and every other_id: Text {
        if other_id != id and @events.row(other_id) is some(other) { not event.clashes_with(other) }
      }
    }
  }
}

pub proof fn new_state_has_orderly_events() { claim State {}.has_orderly_events() }
