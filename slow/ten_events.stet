// Times an outlook with the most graphics and ten events, while reports arrive. Run it as you would
// largest.stet.
import /test/load

fn main() { load.run(graphics: 10_000, events: 10, outlook_limit: 5s) }
