// The rules that `State.rules` applies to every change, by subject. Each is checked as the server
// runs, and one with a `proved require` is also proved of every route and job.
import server/saved_state { Tx }
import ./access
import ./deletions { DeletedGraphic }
import ./graphic { Graphic }
import ./state { State, max_events, max_graphics }

pub fn on_waits(before: State, after: State, edit tx: Tx) {
  no_wait_cut_short = after.graphics.all_changes(before.graphics, (_, earlier, later) => {
    keeps_wait(earlier else return true, later, tx.now)
  })

  passes = tx.keeps_rule("a graphic doesn't step up while it waits", no_wait_cut_short)
  proved require passes
}

// A step down starts a waiting period. Until that ends, the graphic doesn't step up, its wait isn't
// shortened, and it isn't deleted, since it could then be registered afresh.
fn keeps_wait(earlier: Graphic, later: Graphic?, now: Moment) -> Bool {
  if earlier.wait_ends is some(ends) and now < ends {
    kept = later else return false
    if kept.current < earlier.current or (kept.wait_ends else now) < ends { return false }
  }

  moved = later else return true
  moved.current <= earlier.current
    or (moved.wait_ends is some(new_end) and new_end >= now + 1m * moved.wait_minutes)
}

pub fn on_minimums(before: State, after: State, edit tx: Tx) {
  is_allowed = tx.role == access.editor_role
    or after.graphics.all_changes(before.graphics, (_, earlier, later) => {
      editors_minimum(earlier) == editors_minimum(later)
    })

  tx.guard_rule("only an editor sets a minimum, or changes one that's set", is_allowed)
}

// The name of the version that an editor has set as the minimum, if one has.
fn editors_minimum(row: Graphic?) -> Str? {
  graphic = try row
  if graphic.is_minimum_set { graphic.versions[graphic.minimum].name } else { none }
}

pub fn on_stories(before: State, after: State, edit tx: Tx) {
  State { stories, graphics, events, .. } = after
  stories_exist = graphics.all_new_values(before.graphics, it => it.story, id => stories.has(id))
  tx.guard_rule("a graphic's story exists", stories_exist)

  none_orphaned = stories.all_changes(before.stories, (id, _, _) => {
    stories.has(id)
      or (graphics.count_by(it => it.story, id) == 0 and events.count_by(it => it.story, id) == 0)
  })

  tx.guard_rule("a story in use is kept", none_orphaned, message: "The story is still in use.")

  ids_keep_their_stories = graphics.all_changes(before.graphics, (id, earlier, later) => {
    keeps_story(before, id, earlier, later else return true, tx.now)
  })

  passes = tx.keeps_rule("a graphic's id doesn't pass to another story", ids_keep_their_stories)
  proved require passes
}

// Views are reported by id, so an id keeps its story for as long as it's registered or remembered.
fn keeps_story(before: State, id: Str, earlier: Graphic?, later: Graphic, now: Moment) -> Bool {
  if earlier is some(was) { return was.story == later.story }
  deleted = deletions.remembered(before, id, now) else return true
  deleted.story == later.story
}

pub fn on_deleted_graphics(before: State, after: State, edit tx: Tx) {
  State { stories, graphics, deleted_graphics, .. } = after
  are_as_they_were = deleted_graphics.all_changes(before.deleted_graphics, (id, earlier, later) => {
    is_remembered_as_it_was(later else return true, earlier, before.graphics.get(id), tx.now)
  })

  passes = tx.keeps_rule("a deleted graphic is remembered as it was", are_as_they_were)
  proved require passes

  stories_exist = stories.all_changes(before.stories, (id, _, _) => {
    stories.has(id) or deleted_graphics.count_by(it => it.story, id) == 0
  })

  tx.guard_rule("a deleted graphic doesn't name a deleted story", stories_exist)

  none_also_registered = graphics.all_changes(before.graphics, (id, _, _) => {
    not (graphics.has(id) and deleted_graphics.has(id))
  })

  tx.guard_rule("a deleted graphic is forgotten when its id is used again", none_also_registered)
}

// A deleted graphic's row starts as a true record of it, and after that can only lose its story.
fn is_remembered_as_it_was(
  deleted: DeletedGraphic,
  earlier: DeletedGraphic?,
  graphic: Graphic?,
  now: Moment,
) -> Bool {
  if earlier is some(was) and (deleted == was or deleted == DeletedGraphic { ..was, story: none }) {
    return true
  }

  live = graphic else return false
  deleted.story == live.story and deleted.versions == live.versions and deleted.deleted_at == now
}

pub fn on_sizes(after: State, edit tx: Tx) {
  tx.guard_rule(
    "there are at most 10,000 graphics",
    after.graphics.size() <= max_graphics,
    message: "There are already 10,000 graphics.",
  )

  // `reservations.reserve` words this refusal, since a preview needs it too and makes no change.
  tx.guard_rule("there are at most 1,000 events", after.events.size() <= max_events)
}
