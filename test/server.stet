// Helpers for the scripts that run the built server.
import exec
import json { Json }
import random
import settings
import time
import web

data Session is Json { token: Text }

pub data Grant is Json {
  person: Text,
  repository: Text,
  permission: Text = "write",
  until: time.Date? = none,
}

pub data Load is Json { company: Text = "Acme", grants: List<Grant> }
pub data Proposal { id: Text, people: Int, saves: Int }
pub data Plan is Json { assignments: Int, proposals: List<Proposal> }
pub data Offer { id: Text }
pub data Offers is Json { near_misses: List<Offer> }
data Adoption is Json { joined: Int, saved: Int }

// Starts the server, and waits until it says that it's ready.
pub fn start(folder: Str) -> exec.Child {
  program = settings.program("PROGRAM") else panic("PROGRAM isn't set")
  options = exec.Start {
    output: :pipe,
    error: :inherit,
    overrides: exec.any_environment(),
    env: [
      exec.Variable { name: "DATA", value: folder },
      exec.Variable { name: "OWNER_NAME", value: "olga" },
      exec.Variable { name: "OWNER_PASSWORD", value: "a long password" },
    ],
  }

  :started(server) = exec.start(program, options) else panic("the server didn't start")
  if Exec.stream(server, :output)?.next() is none { panic("the server didn't start") }
  server
}

pub fn stop(server: exec.Child) {
  if exec.stop(server, :term, 10s) is not :exited(0) { panic("the server didn't stop cleanly") }
}

pub fn log_in() -> web.Client {
  url = settings.url("URL") else panic("URL isn't set")
  var api = web.Client { site: web.site(url), timeout: 60s }
  token = api.post_json<Session>("/login", `{"name":"olga","password":"a long password"}`).token
  api.auth = web.bearer_from_secret(copy token, url)
  api
}

pub fn with_json(method: Str, body: Str) -> web.Request {
  web.Request { method, body: :bytes("application/json", body) }
}

pub fn send(api: web.Client, method: Str, path: Url, body: Str = "") {
  _ = api.request(path, with_json(method, body))
}

// Gives each of `people` the repositories that `holds` returns for their number. Each grant has one
// of `ends` end dates at random, of which the first is no end.
pub fn load(api: web.Client, people: Int, holds: fn(Int) -> List<Int>, ends: Int = 1) {
  var grants = List<Grant>(), rng = random.new(0)
  for person in 0..people {
    for repository in holds(person) {
      end = rng.below(ends)
      grants.push(Grant {
        person: "user{person}@acme.example",
        repository: "acme/platform/services/repository-{repository}",
        until: if end == 0 { none } else { time.Date.of(2100 + end, 12, 31) },
      })
    }
  }

  send_grants(api, grants)
}

// Sends them in loads that are about as large as a body may be.
pub fn send_grants(api: web.Client, grants: [Grant]) {
  longest = grants.max_by(grant => {
    grant.person.size + grant.repository.size + if grant.until is none { 0 } else { 21 }
  }) else return

  for batch in grants.chunks(4_190_000 / (json.encode(longest).size + 1)) {
    send(api, "POST", "/grants", json.encode(Load { grants: copy batch }))
  }
}

pub fn adopt_first(api: web.Client) -> Proposal {
  first = api.get_json<Plan>("/proposals").proposals[0]
  send(api, "PUT", "/proposals/{first.id}/name", json.object().put("name", first.id).finish())
  adoption = api.post_json<Adoption>("/proposals/{first.id}/adopt", "\{}")
  if adoption.joined != first.people or adoption.saved != first.saves {
    panic("it wasn't as proposed")
  }

  first
}

pub fn promptly<T, E>(request: fn() -> T fails E) -> T {
  started = Clock.monotonic()
  reply = request()
  if Clock.monotonic() - started > 10s { panic("a reply took over 10 seconds") }
  reply
}
