// A story, and how much its editors care about it.

pub type Priority = Int where 1 <= it <= 10  // 10 matters most.

pub data Story { published_at: Moment, priority: Priority, breaking_until: Moment? = none }
