// Lists and splits the proposals for the slowest grants that are known. The gate doesn't run this,
// so after a change to the planner, build the server and run this from an empty folder:
//
//     PROGRAM=$project/tmp/main PORT=8099 URL=http://127.0.0.1:8099 stet run $project/slow/slowest.stet
import json
import random
import time
import /test/helpers/grants { Grant, send_grants }
import /test/helpers/proposals { Plan }
import /test/helpers/server { log_in, send, start, stop }

// 1,000 people have the same 100 rights, with the longest names, and each grant ends on one of 50
// days.
fn main() {
  server = start("slowest")
  api = log_in()
  var rng = random.new(5)
  permission = "w".repeat(200)
  send_grants(api, List.filled_by(100_000, at => Grant {
    person: (at / 100).zero_pad(200),
    repository: (at % 100).zero_pad(200),
    permission,
    until: time.Date.of(2100 + rng.below(50), 12, 31),
  }))

  started = Clock.monotonic()
  proposals = api.get_json<Plan>("/proposals").proposals
  Console.print("the list took {Clock.monotonic() - started}")
  whole = proposals.max_by(each => each.rights.size) else panic("nothing was proposed")
  part = json.object().put("name", "Part").put("rights", whole.rights[1..]).finish()
  send(api, "POST", "/proposals/{whole.id}/split", "\{\"parts\":[{part}]}")
  stop(server)
}
