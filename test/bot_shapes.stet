// However a few bots and some people share the quota, and whether or not their grants end, the
// built server lists the proposals and rejects one promptly.
import ./bots { Group, bots_among_people }

fn main() {
  for bots in [1, 2, 5] {
    held = Size(50_000 / bots)
    for (bot_days, people, days) in [
      (0, 20, 0),
      (0, 1_000, 0),
      (100 / bots, 50, 0),
      (0, 200, 5),
      (100 / bots, 2, 100),
    ] {
      bots_among_people(
        "shape-{bots}-{people}",
        Group { count: bots, rights: held, among: held, days: bot_days },
        Group { count: people, rights: Size(min(50_000 / people, held)), among: held, days },
      )
    }
  }
}
