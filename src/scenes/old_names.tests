// Data that an earlier build saved, with names that can no longer be given.
import json
import server/saved_state { Tx }
import server/scenarios
import /src/rights { no_end }
import /src/samples { bundle, change_of, right, term }
import /src/state { Person, State, WaitingChange }
import ./helpers { approve_listed, approve_shown, ask, refusal, waiting }
import ./seeding { with_saved }

with scenarios

const bo = "\u{feff}bo"
const prod = "prod\u{200b}"

// A change for each place where one can have a new name.
const old_changes = [">gus\u{200b}@Acme", ">hal@\u{feff}Acme", "+\u{2060}", "=Ops\u{200d}"]

fn add_people(edit state: State, edit tx: Tx) {
  for (name, repositories) in [
    (bo, "api {prod}"),
    ("ann", "a b c"),
    ("cy", "a b c"),
    ("di", "a b c"),
  ] {
    var person = Person { company: "Acme" }
    gained = person.holdings.grant(repositories.words().map(each => term(each, no_end)))
    state.people.put(name, person)
    state.record(edit tx, name, :loaded, gained)
  }
}

fn add_role(edit state: State, edit tx: Tx) {
  state.decide(tx, bundle("abc"), :adopted("Web\u{200b}"))
  for name in ["ann", "cy", "di"] {
    _ = state.people.update(name, person => { _ = person.holdings.join(bundle("abc"), 0) })
  }

  for words in old_changes {
    change = WaitingChange {
      role: bundle("abc").id(),
      request: change_of(words),
      asker: "",
      by: "lee",
    }

    state.changes.insert(tx.new_id(), change)
  }
}

test "someone who was saved with such a name can be looked up, lose a right and be removed" {
  with_saved(add_people, add_role, olga => {
    path = "/people/{bo.percent_encode()}"
    expect olga.get(path).int_at("effective.size") == 2
    expect olga.post("{path}/revoke", json.encode(right(prod))).status() == 204
    expect olga.delete(path).status() == 204 and olga.get(path).status() == 404
  })
}

test "a role that was saved with such a name is listed, and can be changed and renamed" {
  with_saved(add_people, add_role, olga => {
    expect approve_shown(olga, ask(olga, "abc", "<ann")).status() == 200
    expect olga.get("/roles").text_at("roles.0.name") == "Web\u{200b}"
    expect approve_shown(olga, ask(olga, "abc", "=Web")).status() == 200
  })
}

test "a waiting change that has such a name can be listed and dropped, but not made" {
  with_saved(add_people, add_role, olga => {
    expect olga.get("/changes").text_at("changes.0.request.add_people.0.person") == "gus\u{200b}"
    expect waiting(olga).size == old_changes.size
    for path in waiting(olga) {
      expect refusal(olga.get(path)) == "400 bad_request"
      expect refusal(olga.post("{path}/approve", `{"fingerprint":""}`)) == "400 bad_request"
      listed = approve_listed(olga, [(copy path.trim_prefix("/changes/"), "")])
      expect refusal(listed) == "400 bad_request" and listed.text_at("field") == "changes[0]"
      expect olga.delete(path).status() == 204
    }

    expect waiting(olga).is_empty() and olga.get("/people").int_at("people.size") == 4
  })
}
