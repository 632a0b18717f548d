// Values that several modules' tests use.
import time
import ./graphic { Graphic, Version }

pub fn at(text: Str) -> Moment { time.parse(text) else panic("that's a time") }

// A graphic at its best version, whose versions cost 10, 2 and 0 units a view.
pub fn full_map(story: Str) -> Graphic {
  var map = Graphic(story, [
    Version { name: "full", cost: 10 },
    Version { name: "lite", cost: 2 },
    Version { name: "still", cost: 0 },
  ])

  map.move_to(0, Moment.epoch())
  map
}
