// A graphic, its versions, and which of them is being served.
import json { Json }
import server/store
import ./values { Cost, Name }

pub data Version is Json { name: Name, cost: Cost }

// The best version comes first, so to step down is to move to a later position.
pub type Versions = List<Version>
  where is_ladder(it), "must be 1 to 16 versions with different names, each cheaper than the last"

fn is_ladder(versions: [Version]) -> Bool {
  1 <= versions.size <= 16 and every later in 0..versions.size {
    every earlier in 0..later {
      versions[later].cost < versions[earlier].cost
        and versions[later].name != versions[earlier].name
    }
  }
}

pub type WaitMinutes = Int where 0 <= it <= 44_640  // 31 days

// `current` and `minimum` are positions in `versions`.
pub type Graphic {
  pub readonly story: Text,
  pub readonly versions: Versions,
  pub readonly current: Size,
  pub readonly minimum: Size,
  pub wait_minutes: WaitMinutes = 60,  // the length of the next waiting period
  pub readonly wait_ends: Moment? = none,
  pub readonly is_minimum_set: Bool = true,  // The default is for rows that were stored without it.
}
  // A graphic is never below its editor's minimum.
  claim @current <= @minimum < @versions.size

  // And only an editor's minimum keeps it from its cheapest version.
  claim @is_minimum_set or @minimum == @versions.size - 1

pub Graphic is store.Row

// A graphic starts at its cheapest version, which is the only one that's known to be safe.
pub fn Graphic.new(story: Str, take versions: Versions) -> Graphic {
  cheapest = versions.size - 1
  Graphic { story, versions, current: cheapest, minimum: cheapest, is_minimum_set: false }
}

pub fn Graphic.served(self) -> Version { @versions[@current] }

pub fn Graphic.position_of(self, version: Str) -> Size? {
  @versions.find_where(it => it.name == version)
}

pub fn Graphic.is_waiting(self, now: Moment) -> Bool { @wait_ends is some(ends) and now < ends }

// The position of the best version that it may have now.
pub fn Graphic.best_allowed(self, now: Moment) -> Size {
  if @is_waiting(now) { @current } else { 0 }
}

// Each step down starts a waiting period, which never replaces a longer one.
pub fn Graphic.move_to(edit self, position: Size, now: Moment) {
  require @best_allowed(now) <= position <= @minimum
  proved require @best_allowed(now) <= position <= @minimum  // So no plan can fail that test.
  claim @current == position and @minimum == old @minimum

  if position > @current {
    ends = now + 1m * @wait_minutes
    @wait_ends = max(ends, @wait_ends else ends)
  }

  @current = position
}

// Steps the graphic up to its new minimum if it has to. Returns false, and changes nothing, if that
// would cut a waiting period short.
pub fn Graphic.set_minimum(edit self, position: Size, now: Moment) -> Bool {
  require position < @versions.size
  claim if result { @minimum == position and @is_minimum_set } else { identical(self, old self) }

  if position < @best_allowed(now) { return false }
  @current = min(@current, position)
  @minimum = position
  @is_minimum_set = true
  true
}

// Changes the costs, or adds cheaper versions. Returns false if a version would be removed, renamed
// or moved, since page servers may still report it, and editors' choices go by position.
pub fn Graphic.revise(edit self, take versions: Versions) -> Bool {
  // A developer can't change which version an editor's minimum names.
  claim @is_minimum_set == old @is_minimum_set
  claim if @is_minimum_set {
    @minimum == old @minimum and @versions[@minimum].name == (old @versions)[@minimum].name
  }

  claim if result { @versions == old versions } else { identical(self, old self) }

  if versions.size < @versions.size { return false }
  for position, version in @versions {
    if versions[position].name != version.name { return false }
  }

  @versions = versions
  if not @is_minimum_set { @minimum = @versions.size - 1 }
  true
}
