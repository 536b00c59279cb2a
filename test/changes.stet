// Changes roles on the built server when it holds the most that it accepts.
import json { Json }
import web
import ./helpers/changes { Approved, Change, Member, Shown, ask, expect_no_room, fetch, new_rights }
import ./helpers/grants { Right, fill_with_longest_names, load, long_name, long_right }
import ./helpers/proposals { Plan, adopt_first }
import ./helpers/server { log_in, promptly, send, start, stop }

data Waiting { role: Text }
data Changes is Json { changes: List<Waiting>, next: Text? }

fn approval(shown: Shown) -> Text { json.object().put("fingerprint", shown.fingerprint).finish() }

// Returns the role's id.
fn approve(api: web.Client, shown: Shown) -> Text {
  promptly(() => api.post_json<Approved>("/changes/{shown.id}/approve", approval(shown))).role
}

fn refuse(api: web.Client, role: Str, change: Change) {
  expect_no_room(api, "POST", "/roles/{role}/changes", json.encode(change))
}

fn everyone_gains_a_right() {
  server = start("everyone")
  api = log_in()
  load(api, 10_000, _ => List.filled_by(9, at => at))
  var role = adopt_first(api).id
  refuse(api, role, Change { add_people: [Member { person: "one too many" }] })
  tenth = ask(api, role, Change { add_rights: new_rights("tenth", 1) })
  rival = ask(api, role, Change { add_rights: new_rights("rival", 1) })
  if tenth.effects.size != 10_000 or tenth.saves != -1 { panic("the effects are wrong") }
  role = approve(api, tenth)

  refuse(api, role, Change { add_rights: new_rights("eleventh", 1) })
  refuse(api, role, Change { add_rights: new_rights("more", 500) })
  expect_no_room(api, "GET", "/changes/{rival.id}")
  expect_no_room(api, "POST", "/changes/{rival.id}/approve", approval(rival))
  stop(server)
}

// The quota is full, though the role is only half of it. Someone outside it has all but one of its
// rights.
fn last_right() {
  server = start("last")
  api = log_in()
  load(api, 2, _ => List.filled_by(25_000, at => at))
  role = adopt_first(api).id
  load(api, 3, person => if person == 2 { List.filled_by(50_000, at => at + 1) } else { [] })
  refuse(api, role, Change { add_people: List.filled_by(500, at => Member { person: "new{at}" }) })

  joining = Change { add_people: [Member { person: "user2@acme.example" }] }
  refuse(api, role, joining)
  spare = Right { repository: "acme/platform/services/repository-50000" }
  send(api, "POST", "/people/user2@acme.example/revoke", json.encode(spare))
  _ = approve(api, ask(api, role, joining))

  // What a change takes makes room for what it gives.
  swap = Change { add_people: [Member { person: "new" }], remove_people: ["user0@acme.example"] }
  _ = approve(api, ask(api, role, swap))
  stop(server)
}

// Every right that the quota allows is taken and given, with the longest names.
fn everything_changes(people: Size) {
  server = start("long-{people}")
  api = log_in()
  size = Size(100_000 / people)
  fill_with_longest_names(api, people)
  first = adopt_first(api).id
  swapped = Size(min(size, 240))
  change = Change {
    add_rights: List.filled_by(swapped, at => long_right(size + at)),
    remove_rights: List.filled_by(swapped, at => long_right(at)),
    add_people: List.filled_by(5, at => Member { person: long_name(at), until: "2100-12-31" }),
  }

  shown = ask(api, first, change)
  again = json.decode<Shown>(fetch(api, "GET", "/changes/{shown.id}").body)
  if shown.effects.size != people or again != shown { panic("the effects are wrong") }
  role = approve(api, shown)
  promptly(() => send(api, "DELETE", "/roles/{role}"))
  if api.get_json<Plan>("/proposals").assignments != 100_000 { panic("grants are missing") }
  stop(server)
}

// As many of the largest requests as there's room for follow their role to its new id.
fn longest_queue() {
  server = start("queue")
  api = log_in()
  load(api, 3, _ => [0, 1])
  first = adopt_first(api).id
  asked = List.filled_by(200, number => {
    ask(api, first, Change { add_rights: List.filled_by(500, at => long_right(number * 500 + at)) })
  })

  role = approve(api, asked[0])

  // A page of large requests ends early.
  var waiting = List<Waiting>(), next: Text? = ""
  while next is some(from) {
    page = json.decode<Changes>(fetch(api, "GET", "/changes?from={from}").body)
    waiting += page.changes
    next = page.next
  }

  if waiting.count(change => change.role == role) != 199 { panic("they didn't follow the role") }
  promptly(() => send(api, "DELETE", "/roles/{role}"))
  stop(server)
}

fn main() {
  everyone_gains_a_right()
  last_right()
  for people in [5, 10_000] { everything_changes(Size(people)) }
  longest_queue()
}
