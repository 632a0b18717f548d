// A story, and how much its editors care about it.

pub type Priority = Int where 1 <= it <= 10  // 10 matters most.

pub data Story { published_at: Moment, priority: Priority, breaking_until: Moment? = none }

// One more than the story's age in days. A story that isn't published yet counts as new.
pub fn Story.staleness(self, now: Moment) -> F64 {
  1.0 + max(now - @published_at, 0s).float_seconds() / 24h.float_seconds()
}

pub fn Story.is_breaking(self, now: Moment) -> Bool {
  @breaking_until is some(until) and now < until
}

pub type Rank = (Bool, i128)

// Stories with a lower rank get their pick of the quota first. Breaking news comes before all else,
// and otherwise priority is weighed against age. Floats would round some ties apart, so this scales
// by 2,520, which every priority divides.
pub fn Story.rank(self, now: Moment) -> Rank {
  staleness = 24h + max(now - @published_at, 0s)
  (not @is_breaking(now), i128(staleness.micros()) * (2_520 / @priority))
}
