// Lists and splits the proposals for the slowest grants that are known. The gate doesn't run this,
// so after a change to the planner, build the server and run this from an empty folder:
//
//     PROGRAM=$project/tmp/main PORT=8099 URL=http://127.0.0.1:8099 stet run $project/slow/slowest.stet
import json
import /test/helpers/grants { fill_with_longest_names }
import /test/helpers/proposals { Plan }
import /test/helpers/server { log_in, send, start, stop }

// 1,000 people have the same 100 rights, with the longest names, and each grant ends on one of 50
// days.
fn main() {
  server = start("slowest")
  api = log_in()
  fill_with_longest_names(api, 1_000, days: 50)
  started = Clock.monotonic()
  proposals = api.get_json<Plan>("/proposals").proposals
  Console.print("the list took {Clock.monotonic() - started}")
  whole = proposals.max_by(each => each.rights.size) else panic("nothing was proposed")
  part = json.object().put("name", "Part").put("rights", whole.rights[1..]).finish()
  send(api, "POST", "/proposals/{whole.id}/split", "\{\"parts\":[{part}]}")
  stop(server)
}
