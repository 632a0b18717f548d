// Fills the built server to its limits, which takes a few minutes. Run it in an empty folder, with
// the server's path in PROGRAM, a free port in PORT, and that port's address in URL.
import /test/load

fn main() {
  load.run(graphics: 10_000, events: 1_000, outlook_limit: 30s)
}
