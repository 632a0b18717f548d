// An event, and the quota that's reserved for its stories.
import ./month { Month }
import ./values { Name, Units }

pub type Stories = List<Name> where it.size <= 200

pub data Event { starts: Moment, ends: Moment, stories: Stories, reserved: Units, spent: Units = 0 }
  where starts < ends and spent <= reserved

// What nobody else may use. It's held from when it's reserved, and given back when the event ends.
pub fn Event.held(self, now: Moment) -> Units {
  if now < @ends { @reserved - @spent } else { 0 }
}

// What it holds of one month's quota.
pub fn Event.held_in(self, period: Month, now: Moment) -> Units {
  claim result == @holding(period, now)

  if period.start <= @starts < period.end { @held(now) } else { 0 }
}

pub fn Event.is_on(self, now: Moment) -> Bool { @starts <= now < @ends }

pub fn Event.overlaps(self, other: Event) -> Bool { @starts < other.ends and other.starts < @ends }

// The rest of this file defines terms for claims.

pub spec fn Event.holding(self, period: Month, now: Moment) -> Int {
  if @starts < period.start or @starts >= period.end or @ends <= now { return 0 }
  @reserved - @spent
}

pub spec fn Event.lists(self, story: Str) -> Bool {
  any listed in @stories { listed[..] == story }
}

pub spec fn Event.lies_in(self, period: Month) -> Bool {
  period.start <= @starts and @ends <= period.end
}

// There's a moment at which both are on, and a story that both list.
pub spec fn Event.clashes_with(self, other: Event) -> Bool {
  max(@starts, other.starts) < min(@ends, other.ends)
    and any story in other.stories { @lists(story) }
}
