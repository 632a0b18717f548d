// Sends the built server its largest requests, with few enough rows to be quick.
import ./load

fn main() { load.run(graphics: 1_000, events: 20, outlook_limit: 5s) }
