// However a few bots and some people share the quota, and whether or not their grants end, the
// built server lists the proposals and rejects one promptly.
import ./helpers/grants { Group, load_group }
import ./helpers/proposals { Plan }
import ./helpers/server { log_in, promptly, send, start, stop }

// Lists the proposals, and rejects the first.
fn bots_among_people(folder: Str, bots: Group, people: Group) {
  server = start(folder)
  api = log_in()
  load_group(api, "bot", bots)
  load_group(api, "user", people)
  plan = promptly(() => api.get_json<Plan>("/proposals"))
  if plan.assignments != bots.count * bots.rights + people.count * people.rights {
    panic("the total is wrong")
  }

  promptly(() => send(api, "POST", "/proposals/{plan.proposals[0].id}/reject", "\{}"))
  stop(server)
}

fn main() {
  bots_among_people(
    "undated",
    Group { count: 1, rights: 50_000, among: 50_000 },
    Group { count: 100, rights: 500, among: 20_000 },
  )

  for bots in [1, 2, 5] {
    held = Size(50_000 / bots)
    for (bot_days, people, days) in [
      (0, 20, 0),
      (0, 1_000, 0),
      (100 / bots, 50, 0),
      (0, 200, 5),
      (100 / bots, 2, 100),
    ] {
      bots_among_people(
        "shape-{bots}-{people}",
        Group { count: bots, rights: held, among: held, days: bot_days },
        Group { count: people, rights: Size(min(50_000 / people, held)), among: held, days },
      )
    }
  }
}
