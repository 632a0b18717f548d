// A story, and how much its editors care about it.

pub type Priority = Int where 1 <= it <= 10  // 10 matters most.

pub data Story {
  published_at: Moment,
  priority: Priority,
  breaking_until: Moment? = none,
  archived: Bool = false,
  broke_at: Moment? = none,  // the last save that made it breaking when it wasn't just before
}

// What's stored when an editor saves this story in place of `earlier`.
pub fn Story.saved_over(self, earlier: Story?, now: Moment) -> Story {
  was_breaking = earlier is some(was) and was.is_breaking(now)
  breaks = @is_breaking(now) and not was_breaking
  Story { ..self, broke_at: if breaks { now } else { earlier?.broke_at } }
}

// How long a story is forecast as a new one after it breaks.
const surge_lasts = 24h * 7

// Where its age counts from, in a forecast that's made `now`. A surge fades as a new story's
// traffic does, however old the story is.
pub fn Story.ages_from(self, now: Moment) -> Moment {
  broke_at = @broke_at else return @published_at
  if now - broke_at < surge_lasts { max(broke_at, @published_at) } else { @published_at }
}

pub fn Story.is_breaking(self, now: Moment) -> Bool {
  @breaking_until is some(until) and now < until
}

// When it stops breaking, if it's breaking now.
pub fn Story.stops_breaking(self, now: Moment) -> Moment? {
  if @is_breaking(now) { @breaking_until } else { none }
}

// The editor's switch has no effect until the story stops breaking.
pub fn Story.is_archived_at(self, now: Moment) -> Bool { @archived and not @is_breaking(now) }

pub type Rank = (Bool, i128)

// Stories with a lower rank get their pick of the quota first. Breaking news comes before all else,
// and otherwise priority is weighed against age. Floats would round some ties apart, so this scales
// by 2,520, which every priority divides.
pub fn Story.rank(self, now: Moment) -> Rank {
  claim never panics

  staleness = 24h.micros() + max(now.micros() - @published_at.micros(), 0)
  (not @is_breaking(now), i128(staleness) * (2_520 / @priority))
}

// For claims: whether this story should get its pick before the other, in README.md's words. Each
// priority is divided by one plus an age in days, which is multiplied out here.
pub spec fn Story.outranks(self, other: Story, now: Moment) -> Bool {
  if @is_breaking_news(now) != other.is_breaking_news(now) { return @is_breaking_news(now) }
  @priority * other.day_plus_age(now) > other.priority * @day_plus_age(now)
}

// The claims' own test, so that a slip in `is_breaking` doesn't change what they say.
pub spec fn Story.is_breaking_news(self, now: Moment) -> Bool { (@breaking_until else now) > now }

spec fn Story.day_plus_age(self, now: Moment) -> Int {
  86_400_000_000 + max(now.micros() - @published_at.micros(), 0)
}

pub proof fn rank_is_in_order(story: Story, other: Story, now: Moment) {
  claim (story.rank(now) < other.rank(now)) == story.outranks(other, now) by {
    cases other.priority
  }
}
