// A graphic, its versions, and which of them is being served.
import json { Json }
import server/store
import ./values { Cost, Name }

pub data Version is Json { name: Name, cost: Cost }

// The best version comes first, so to step down is to move to a later position.
pub type Versions = List<Version>
  where is_ladder(it), "must be 1 to 16 versions with different names, each cheaper than the last"

fn is_ladder(versions: [Version]) -> Bool {
  1 <= versions.size <= 16 and every later in 0..versions.size {
    every earlier in 0..later {
      versions[later].cost < versions[earlier].cost
        and versions[later].name != versions[earlier].name
    }
  }
}

pub type Graphic {
  pub readonly story: Text,
  pub readonly versions: Versions,
  pub readonly current: Size,  // a position in `versions`
}
  claim @current < @versions.size

pub Graphic is store.Row

// A graphic starts at its cheapest version, which is the only one that's known to be safe.
pub fn Graphic.new(story: Str, take versions: Versions) -> Graphic {
  cheapest = versions.size - 1
  Graphic { story, versions, current: cheapest }
}

pub fn Graphic.served(self) -> Version { @versions[@current] }

// Changes the costs, or adds cheaper versions. Returns false if a version would be removed, renamed
// or moved, since page servers may still report it, and editors' choices go by position.
pub fn Graphic.revise(edit self, take versions: Versions) -> Bool {
  if versions.size < @versions.size { return false }
  for position, version in @versions {
    if versions[position].name != version.name { return false }
  }

  @versions = versions
  true
}
