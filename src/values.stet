// The names and numbers that the service takes, with their limits.

// The id of a story, a graphic, a version or an event. Callers choose these.
pub type Name = Text where is_name(it), "must be 1 to 64 of a-z, 0-9, - and _"

fn is_name(text: Str) -> Bool {
  1 <= text.size <= 64 and text.bytes.all(byte => byte is 'a'..='z' | '0'..='9' | '-' | '_')
}

// A moment that a reply can show in RFC 3339. A caller's offset can put one outside that range.
pub type Time = Moment
  where -62_167_219_200_000_000 <= it.micros() < 253_402_300_800_000_000,
    "must be in the years 0 to 9999 in UTC"

// When an event may start. Its preview shows the end of its month, so that has to be a Time too.
pub type StartTime = Time
  where it.micros() < 253_399_622_400_000_000, "must be before December 9999 in UTC"

// What one view costs, in the units that the supplier's quota counts.
pub type Cost = Int where 0 <= it <= 1_000_000

// An amount of quota. The limit keeps it exact in every reader of JSON.
pub type Units = Int where 0 <= it <= 1_000_000_000_000_000

pub type Views = Int where 0 <= it <= 1_000_000_000

// Enough for a month at twice the most views that an hour can record.
pub type ExpectedViews = Int where 0 <= it <= 2_000_000_000_000
