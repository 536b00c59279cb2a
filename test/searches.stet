// Has the built server search for roles among people's grants of several shapes, most of which fill
// the quota, and checks what it finds.
import exec
import json
import random
import ./helpers/grants { Grant, Load, load }
import ./helpers/proposals { Plan, adopt_first }
import ./helpers/server { log_in, promptly, send, start, stop, with_json }

// One role for 10,000 people, who each have three other grants at random.
fn many_people() {
  var server = start("many"), rng = random.new(1)
  api = log_in()
  load(api, 10_000, _ => [0, 1, 2, 3, 4, 5, 6] + [100, 200, 300].map(at => at + rng.below(100)))
  one_more = json.encode(Load { grants: [Grant { person: "user0@acme.example", repository: "x" }] })
  if api.send("/grants", with_json("POST", one_more)).status() != 409 { panic("there's no quota") }

  role = adopt_first(api)
  if role.people != 10_000 or role.saves != 59_993 { panic("the shared bundle wasn't found") }
  _ = api.get("/roles/{role.id}")
  _ = api.get("/roles/{role.id}/near-misses?limit=1000")

  _ = exec.stop(server, :kill, 0s)
  server = start("many")
  if api.get_json<Plan>("/proposals").assignments != 40_007 { panic("the role is lost") }

  send(api, "DELETE", "/roles/{role.id}")
  if api.get_json<Plan>("/proposals").assignments != 100_000 { panic("grants are missing") }
  stop(server)
}

// Five people with the same 20,000 rights, which once took minutes after a rejection. Each
// rejection leaves other bundles of all the rights but one, so a lead may well reject dozens.
fn many_rights() {
  server = start("wide")
  api = log_in()
  load(api, 5, _ => List.filled_by(20_000, at => at))
  var first = api.get_json<Plan>("/proposals").proposals[0], rejected = Set<Text>()
  for _ in 0..40 {
    promptly(() => send(api, "POST", "/proposals/{first.id}/reject", "\{}"))
    rejected.add(first.id)
    proposals = promptly(() => api.get_json<Plan>("/proposals")).proposals
    if proposals.any(each => rejected.has(each.id)) { panic("a rejected bundle was proposed") }
    first = proposals[0]
    if first.saves != 79_991 { panic("the next best bundle wasn't found") }
  }

  _ = adopt_first(api)
  stop(server)
}

// Any two people share about half of their rights, with no pattern to which.
fn no_pattern() {
  server = start("dense")
  api = log_in()
  var rng = random.new(2)
  load(api, 2_000, _ => List.filled_by(50, at => at * 2 + rng.below(2)))
  proposals = api.get_json<Plan>("/proposals").proposals
  if proposals.is_empty() or proposals.any(each => each.saves <= 0) { panic("the plan is wrong") }
  stop(server)
}

// A few people have thousands of rights each, so nearly every right is a seed with large rows.
fn few_people_and_no_pattern() {
  server = start("few")
  api = log_in()
  var rng = random.new(3)
  load(api, 14, _ => rng.sample(List.filled_by(10_000, at => at), 7_000))
  second = api.get_json<Plan>("/proposals").proposals[1]
  send(api, "PUT", "/proposals/{second.id}/name", `{"name":"Second"}`)
  if api.get_json<Plan>("/proposals").proposals[0].id != second.id {
    panic("the named proposal isn't first")
  }

  stop(server)
}

// Grants that were given one at a time end on different days, so each person fits many small roles.
fn many_end_dates() {
  server = start("dates")
  api = log_in()
  load(api, 10, _ => List.filled_by(3_000, at => at), ends: 12)
  _ = promptly(() => adopt_first(api))
  stop(server)
}

fn main() {
  many_people()
  many_rights()
  no_pattern()
  few_people_and_no_pattern()
  many_end_dates()
}
