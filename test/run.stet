// Runs the built server with as much data as its quota allows, on real sockets and files.
import exec
import json { Json }
import random
import settings
import time
import web

data Session is Json { token: Text }

data Grant is Json {
  person: Text,
  repository: Text,
  permission: Text = "write",
  until: time.Date? = none,
}

data Load is Json { company: Text = "Acme", grants: List<Grant> }
data Proposal { id: Text, people: Int, saves: Int }
data Plan is Json { assignments: Int, proposals: List<Proposal> }
data Offer { id: Text }
data Offers is Json { near_misses: List<Offer> }
data Adoption is Json { joined: Int, saved: Int }

// Starts the server, and waits until it says that it's ready.
fn start(folder: Str) -> exec.Child {
  program = settings.program("PROGRAM") else panic("PROGRAM isn't set")
  options = exec.Start {
    output: :pipe,
    error: :inherit,
    overrides: exec.any_environment(),
    env: [
      exec.Variable { name: "DATA", value: folder },
      exec.Variable { name: "OWNER_NAME", value: "olga" },
      exec.Variable { name: "OWNER_PASSWORD", value: "a long password" },
    ],
  }

  :started(server) = exec.start(program, options) else panic("the server didn't start")
  if Exec.stream(server, :output)?.next() is none { panic("the server didn't start") }
  server
}

fn stop(server: exec.Child) {
  if exec.stop(server, :term, 10s) is not :exited(0) { panic("the server didn't stop cleanly") }
}

fn log_in() -> web.Client {
  url = settings.url("URL") else panic("URL isn't set")
  var api = web.Client { site: web.site(url), timeout: 60s }
  token = api.post_json<Session>("/login", `{"name":"olga","password":"a long password"}`).token
  api.auth = web.bearer_from_secret(copy token, url)
  api
}

fn with_json(method: Str, body: Str) -> web.Request {
  web.Request { method, body: :bytes("application/json", body) }
}

fn send(api: web.Client, method: Str, path: Url, body: Str = "") {
  _ = api.request(path, with_json(method, body))
}

// Gives each of `people` the repositories that `holds` returns for their number. Each grant has one
// of `ends` end dates at random, of which the first is no end.
fn load(api: web.Client, people: Int, holds: fn(Int) -> List<Int>, ends: Int = 1) {
  var grants = List<Grant>(), rng = random.new(0)
  for person in 0..people {
    for repository in holds(person) {
      end = rng.below(ends)
      grants.push(Grant {
        person: "user{person}@acme.example",
        repository: "acme/platform/services/repository-{repository}",
        until: if end == 0 { none } else { time.Date.of(2100 + end, 12, 31) },
      })
    }
  }

  send_grants(api, grants)
}

// Sends them in loads that are about as large as a body may be.
fn send_grants(api: web.Client, grants: [Grant]) {
  longest = grants.max_by(grant => {
    grant.person.size + grant.repository.size + if grant.until is none { 0 } else { 21 }
  }) else return

  for batch in grants.chunks(4_190_000 / (json.encode(longest).size + 1)) {
    send(api, "POST", "/grants", json.encode(Load { grants: copy batch }))
  }
}

fn adopt_first(api: web.Client) -> Proposal {
  first = api.get_json<Plan>("/proposals").proposals[0]
  send(api, "PUT", "/proposals/{first.id}/name", json.object().put("name", first.id).finish())
  adoption = api.post_json<Adoption>("/proposals/{first.id}/adopt", "\{}")
  if adoption.joined != first.people or adoption.saved != first.saves {
    panic("it wasn't as proposed")
  }

  first
}

// One role for 10,000 people, who each have three other grants at random.
fn many_people() {
  var server = start("many"), rng = random.new(1)
  api = log_in()
  load(api, 10_000, _ => [0, 1, 2, 3, 4, 5, 6] + [100, 200, 300].map(at => at + rng.below(100)))
  one_more = json.encode(Load { grants: [Grant { person: "user0@acme.example", repository: "x" }] })
  if api.send("/grants", with_json("POST", one_more)).status() != 409 { panic("there's no quota") }

  role = adopt_first(api)
  if role.people != 10_000 or role.saves != 59_993 { panic("the shared bundle wasn't found") }
  _ = api.get("/roles/{role.id}")
  _ = api.get("/roles/{role.id}/near-misses?limit=1000")

  _ = exec.stop(server, :kill, 0s)
  server = start("many")
  if api.get_json<Plan>("/proposals").assignments != 40_007 { panic("the role is lost") }

  send(api, "DELETE", "/roles/{role.id}")
  if api.get_json<Plan>("/proposals").assignments != 100_000 { panic("grants are missing") }
  stop(server)
}

fn promptly<T, E>(request: fn() -> T fails E) -> T {
  started = Clock.monotonic()
  reply = request()
  if Clock.monotonic() - started > 10s { panic("a reply took over 10 seconds") }
  reply
}

// Five people with the same 20,000 rights, which once took minutes after a rejection. Each
// rejection leaves other bundles of all the rights but one, so a lead may well reject dozens.
fn many_rights() {
  server = start("wide")
  api = log_in()
  load(api, 5, _ => List.filled_by(20_000, at => at))
  var first = api.get_json<Plan>("/proposals").proposals[0], rejected = Set<Text>()
  for _ in 0..40 {
    promptly(() => send(api, "POST", "/proposals/{first.id}/reject", "\{}"))
    rejected.add(first.id)
    proposals = promptly(() => api.get_json<Plan>("/proposals")).proposals
    if proposals.any(each => rejected.has(each.id)) { panic("a rejected bundle was proposed") }
    first = proposals[0]
    if first.saves != 79_991 { panic("the next best bundle wasn't found") }
  }

  _ = adopt_first(api)
  stop(server)
}

// The search's hardest case is a lot of overlap with no pattern to it.
fn no_pattern() {
  server = start("dense")
  api = log_in()
  var rng = random.new(2)
  load(api, 2_000, _ => List.filled_by(50, at => at * 2 + rng.below(2)))
  proposals = api.get_json<Plan>("/proposals").proposals
  if proposals.is_empty() or proposals.any(each => each.saves <= 0) { panic("the plan is wrong") }
  stop(server)
}

// It's slowest when a few people have thousands of rights each. Twenty people take twice as long as
// these, which is too near the route's limit to test on a slow machine.
fn few_people_and_no_pattern() {
  server = start("few")
  api = log_in()
  var rng = random.new(3)
  load(api, 14, _ => rng.sample(List.filled_by(10_000, at => at), 7_000))
  second = api.get_json<Plan>("/proposals").proposals[1]
  send(api, "PUT", "/proposals/{second.id}/name", `{"name":"Second"}`)
  if api.get_json<Plan>("/proposals").proposals[0].id != second.id {
    panic("the named proposal isn't first")
  }

  stop(server)
}

// Grants that were given one at a time end on different days, so each person fits many small roles.
fn many_end_dates() {
  server = start("dates")
  api = log_in()
  load(api, 10, _ => List.filled_by(3_000, at => at), ends: 12)
  _ = promptly(() => adopt_first(api))
  stop(server)
}

// Spreads half of the quota over a team of any size, whose rights overlap a little or wholly, and
// end on one day or on many.
fn any_shape() {
  for people in [10, 100, 1_000, 10_000] {
    for spread in [1, 3] {
      for ends in [1, 4, 24] {
        server = start("shape-{people}-{spread}-{ends}")
        api = log_in()
        var rng = random.new(4)
        per_person = Size(50_000 / people)
        repositories = List.filled_by(per_person * spread, at => at)
        load(api, people, _ => rng.sample(repositories, per_person), ends)
        if promptly(() => api.get_json<Plan>("/proposals")).proposals.is_empty() {
          panic("nothing was proposed")
        }

        stop(server)
      }
    }
  }
}

// The most bytes that the quota lets in, shared by a few people or by many. Whatever is decided
// about them, the next decision can still be made.
fn longest_names() {
  for people in [5, 10_000] {
    server = start("long-{people}")
    api = log_in()
    send_grants(api, List.filled_by(100_000, at => Grant {
      person: (at % people).zero_pad(200),
      repository: (at / people).zero_pad(200),
      permission: "w".repeat(200),
    }))

    for _ in 0..5 {
      first = api.get_json<Plan>("/proposals").proposals[0]
      send(api, "POST", "/proposals/{first.id}/reject", "\{}")
    }

    role = adopt_first(api)
    _ = api.get("/roles/{role.id}/near-misses")
    send(api, "DELETE", "/roles/{role.id}")
    stop(server)
  }
}

// Two people are in a role, and the last by name is one right short of it. The rest of the quota
// goes to people in another role, who are all passed over on the way to that near miss.
fn near_miss_in_a_crowd(role_size: Size, verdict: Str) {
  server = start("crowd-{role_size}-{verdict}")
  api = log_in()
  load(api, 2, _ => List.filled_by(role_size, at => at))
  role = adopt_first(api)
  load(api, 10_000, person => match person {
    0 | 1 => []
    9_999 => List.filled_by(role_size - 1, at => at)
    else => List.filled_by((100_000 - 3 * role_size) / 10_000, at => role_size + at)
  })

  _ = adopt_first(api)
  offers: Url = "/roles/{role.id}/near-misses"
  offer = api.get_json<Offers>(offers).near_misses[0]
  send(api, "POST", "/roles/{role.id}/near-misses/{offer.id}/{verdict}", "\{}")
  if not api.get_json<Offers>(offers).near_misses.is_empty() { panic("it's still on offer") }
  stop(server)
}

// The quota is full, and one person is a right short of a role.
fn approval_at_the_quota() {
  server = start("full")
  api = log_in()
  load(api, 99, _ => List.filled_by(1_000, at => at))
  role = adopt_first(api)
  load(api, 100, person => if person == 99 { List.filled_by(1_000, at => at + 1) } else { [] })

  offer = api.get_json<Offers>("/roles/{role.id}/near-misses").near_misses[0]
  approval: Url = "/roles/{role.id}/near-misses/{offer.id}/approve"
  if api.send(approval, with_json("POST", "\{}")).status() != 409 { panic("there's no quota") }
  send(api, "DELETE", "/people/user0@acme.example")
  send(api, "POST", approval, "\{}")
  stop(server)
}

fn main() {
  many_people()
  many_rights()
  no_pattern()
  few_people_and_no_pattern()
  many_end_dates()
  any_shape()
  longest_names()
  approval_at_the_quota()
  for role_size in [10, 1_000, 23_000] {
    for verdict in ["approve", "decline"] { near_miss_in_a_crowd(Size(role_size), verdict) }
  }
}
