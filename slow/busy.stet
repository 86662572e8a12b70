// Checks 1,000 meadows of computer riders at once, to the end of every race.
// To run it: stet build && PROGRAM=tmp/main PORT=9000 stet run slow/busy.stet
import /test/busy

fn main() { busy.check(busy_count: 1000, finish_count: 1000) }
