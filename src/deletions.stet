// Cached pages go on showing a graphic after it's deleted, so its costs are remembered for a while.
import ./graphic { Versions }
import ./state { State }

pub data DeletedGraphic {
  story: Text?,  // none once that's deleted too, since another story may then take its id
  versions: Versions,
  deleted_at: Moment,
  order: Text,  // sorts after every earlier deletion's, even one at the same moment
}

const remembered_for = 24h * 7
pub const max_remembered = 10_000

// A row that has expired stays until newer ones push it out, so read them only through this.
pub fn remembered(state: State, id: Str, now: Moment) -> DeletedGraphic? {
  deleted = try state.deleted_graphics.get(id)
  if now - deleted.deleted_at < remembered_for { deleted } else { none }
}

// An id keeps its story while it's registered or remembered. Otherwise a developer could give a
// graphic, or a deleted one's cached pages, another story's priority or reservation.
pub fn has_another_story(state: State, id: Str, story: Text, now: Moment) -> Bool {
  if state.graphics.read(id, graphic => graphic.story) is some(own) { return own != story }
  remembered(state, id, now) is some(deleted) and deleted.story != story
}

pub fn delete_graphic(edit state: State, id: Str, order: Str, now: Moment) {
  graphic = state.graphics.get(id) else panic("the caller has found it")
  state.graphics.remove(id)
  state.traffic.remove(id)
  if state.deleted_graphics.size() == max_remembered {
    first = state.deleted_graphics.all_by(it => it.order).limit(1).keys()[0]
    state.deleted_graphics.remove(first)
  }

  deleted = DeletedGraphic {
    story: graphic.story,
    versions: graphic.versions,
    deleted_at: now,
    order,
  }

  state.deleted_graphics.put(id, deleted)
}

pub fn delete_story(edit state: State, id: Str) {
  state.stories.remove(id)
  for graphic in state.deleted_graphics.all_with_key(it => it.story, id).keys() {
    _ = state.deleted_graphics.update(graphic, deleted => deleted.story = none)
  }
}
