// Rejects, adopts and dissolves roles with the longest names, and settles near misses in a crowd,
// on the built server when it holds the most that it accepts.
import json { Json }
import ./helpers/grants { fill_with_longest_names, load }
import ./helpers/proposals { Plan, adopt_first }
import ./helpers/server { log_in, send, start, stop, with_json }

data Offer { id: Text }
data Offers is Json { near_misses: List<Offer> }

// The most bytes that the quota lets in, shared by a few people or by many. Whatever is decided
// about them, the next decision can still be made.
fn longest_names() {
  for people in [5, 10_000] {
    server = start("long-{people}")
    api = log_in()
    fill_with_longest_names(api, people)
    for _ in 0..5 {
      first = api.get_json<Plan>("/proposals").proposals[0]
      send(api, "POST", "/proposals/{first.id}/reject", "\{}")
    }

    role = adopt_first(api)
    _ = api.get("/roles/{role.id}/near-misses")
    send(api, "DELETE", "/roles/{role.id}")
    stop(server)
  }
}

// Two people are in a role, and the last by name is one right short of it. The rest of the quota
// goes to people in another role, who are all passed over on the way to that near miss.
fn near_miss_in_a_crowd(role_size: Size, verdict: Str) {
  server = start("crowd-{role_size}-{verdict}")
  api = log_in()
  load(api, 2, _ => List.filled_by(role_size, at => at))
  role = adopt_first(api)
  load(api, 10_000, person => match person {
    0 | 1 => []
    9_999 => List.filled_by(role_size - 1, at => at)
    else => List.filled_by((100_000 - 3 * role_size) / 10_000, at => role_size + at)
  })

  _ = adopt_first(api)
  offers: Url = "/roles/{role.id}/near-misses"
  offer = api.get_json<Offers>(offers).near_misses[0]
  send(api, "POST", "/roles/{role.id}/near-misses/{offer.id}/{verdict}", "\{}")
  if not api.get_json<Offers>(offers).near_misses.is_empty() { panic("it's still on offer") }
  stop(server)
}

// The quota is full, and one person is a right short of a role.
fn approval_at_the_quota() {
  server = start("full")
  api = log_in()
  load(api, 99, _ => List.filled_by(1_000, at => at))
  role = adopt_first(api)
  load(api, 100, person => if person == 99 { List.filled_by(1_000, at => at + 1) } else { [] })

  offer = api.get_json<Offers>("/roles/{role.id}/near-misses").near_misses[0]
  approval: Url = "/roles/{role.id}/near-misses/{offer.id}/approve"
  if api.send(approval, with_json("POST", "\{}")).status() != 409 { panic("there's no quota") }
  send(api, "DELETE", "/people/user0@acme.example")
  send(api, "POST", approval, "\{}")
  stop(server)
}

fn main() {
  longest_names()
  approval_at_the_quota()
  for role_size in [10, 1_000, 23_000] {
    for verdict in ["approve", "decline"] { near_miss_in_a_crowd(Size(role_size), verdict) }
  }
}
