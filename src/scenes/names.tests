// Which names a request may store, and what becomes of those that an earlier build saved.
import json
import server/saved_state { Tx }
import server/scenarios { Reply, TestClient }
import /src/change_request { ChangeRequest }
import /src/rights { Right, no_end }
import /src/samples { bundle, change_of, right, term }
import /src/state { Person, State, WaitingChange }
import ./helpers {
  Grant, Part, add_role, adopt, approve_listed, approve_shown, ask, ask_with_body, load,
  load_grants, log_in, proposal, refusal, set_name, split_into, waiting, with_server, with_web,
}
import ./seeding { with_saved }

with scenarios

test "a local Windows account's name, which no path may hold, isn't loaded" {
  with_server(() => {
    olga = log_in("olga")
    expect olga.delete("/people/.%5Cadmin").text_at("error") == "odd_path"
    expect load(olga, `.\admin`, "api").status() == 400
    expect load(olga, `ACME\admin`, "api").status() == 200
  })
}

// Every text that's made of one to three of these pieces.
fn texts_of(pieces: [Str]) -> List<Text> {
  var texts: List<Text> = [""]
  for _ in 0..3 {
    texts += texts.flat_map(text => pieces.map(piece => "{text}{piece}"))
  }

  Set.of(texts[1..]).keys()
}

test "whoever can be loaded can be looked up, lose a right and be removed" {
  set_time_limit(120s)
  with_server(() => {
    olga = log_in("olga")
    for name in texts_of([".", "/", `\`, ";", "?", "%2e", " ", "é"]) {
      status = load_grants(olga, [Grant { person: name }]).status()
      if status == 400 and (name.contains(".") or name.contains("/") or name.trim() != name) {
        continue
      }

      path = "/people/{name.percent_encode()}"
      expect status == 200 and olga.get(path).text_at("name") == name
      expect olga.post("{path}/revoke", json.encode(right("api"))).status() == 204
      expect olga.delete(path).status() == 204
      expect olga.get("{path}/history").int_at("history.size") == 3
    }
  })
}

test "a name that ends in a no-break space isn't taken for another person's" {
  with_server(() => {
    olga = log_in("olga")
    expect load_grants(olga, [Grant { person: "ann" }]).status() == 200
    expect load_grants(olga, [Grant { person: "ann\u{a0}" }]).status() == 400
  })
}

test "a name with an invisible character isn't taken for another person's" {
  name = each("\u{feff}bo", "bo\u{200b}", "bo\u{2060}", "bo\u{200d}", "b\u{200b}o")
  with_server(() => {
    olga = log_in("olga")
    reply = load(olga, "ann {name}", "api")
    expect reply.status() == 400 and reply.text_at("field") == "grants[1].person"
    expect olga.get("/people/ann").status() == 404
    for visible in ["zoë", "mary ann", "ali\u{200c}reza"] {
      expect load_grants(olga, [Grant { person: visible }]).int_at("added") == 1
    }
  })
}

// Enough for each request in `replies_for` to have something to name.
fn set_up_names(client: TestClient) {
  _ = load(client, "ann bo cy", "a b c")
  _ = load(client, "flo gus", "p q r")
  expect adopt(client, "pqr").status() == 200
}

// The reply to each request that stores a name, when it's given this one.
fn replies_for(client: TestClient, name: Str) -> List<Reply> {
  // A ChangeRequest can't hold every bad name, so a question mark stands in for it.
  with_permission = ChangeRequest { add_rights: [Right { repository: "x", permission: "?" }] }
  asked = [
    change_of("+?"),
    with_permission,
    change_of(">?@Acme"),
    change_of(">hal@?"),
    change_of("=?"),
  ].map(
    request => ask_with_body(client, "pqr", json.encode(request).replace(`"?"`, json.quote(name)))
  )

  asked + [
    load_grants(client, [Grant { person: name }]),
    load_grants(client, [Grant { person: "di", repository: name }]),
    load_grants(client, [Grant { person: "di", repository: "x", permission: name }]),
    load(client, "ed", "y", company: name),
    set_name(client, "abc", name),
    split_into(client, proposal("abc"), [Part { name, rights: bundle("ab").rights }]),
  ]
}

fn expect_refused(client: TestClient, name: Str) {
  replies = replies_for(client, name)
  expect replies.all(reply => refusal(reply) == "400 bad_request")
  expect replies.map(reply => reply.text_at("field")).join(" ")
    == "add_rights[0].repository add_rights[0].permission add_people[0].person add_people[0].company"
      + " name grants[0].person grants[0].repository grants[0].permission company name parts[0].name"
}

fn expect_taken(client: TestClient, name: Str) {
  expect replies_for(client, name).map(reply => Int(reply.status()))
    == [201, 201, 201, 201, 201, 200, 200, 200, 200, 204, 200]
}

test "no name is stored with any kind of space at an end, or with a control character" {
  set_time_limit(120s)
  with_server(() => {
    olga = log_in("olga")
    set_up_names(olga)
    for code in 0..=0x3000 {
      letter = Char.of(u32(code)) else continue
      var untidy = List<Text>()
      if letter.is_space() { untidy += ["{letter}x", "x{letter}"] }
      if code is 0..=0x1f | 0x7f..=0x9f { untidy.push("x{letter}x") }
      for name in untidy { expect_refused(olga, name) }
    }

    expect_taken(olga, "Zoë\u{a0}山田\u{3000}à")
  })
}

const invisible = "\u{ad}\u{200b}\u{200e}\u{200f}\u{202a}\u{202b}\u{202c}\u{202d}\u{202e}\u{feff}"
  + "\u{2060}\u{2061}\u{2062}\u{2063}\u{2064}\u{2065}\u{2066}\u{2067}\u{2068}\u{2069}"

const joiners = "\u{200c}\u{200d}"

test "no name is stored with an invisible character, apart from a joiner inside it" {
  set_time_limit(120s)
  with_server(() => {
    olga = log_in("olga")
    set_up_names(olga)
    for letter in invisible.chars { expect_refused(olga, "x{letter}x") }
    for letter in (invisible + joiners).chars {
      for name in ["{letter}", "{letter}x", "x{letter}"] { expect_refused(olga, name) }
    }

    // The characters on either side of those that are ruled out.
    expect_taken(
      olga,
      "\u{ac}\u{ae}\u{200a}{joiners}\u{2010}\u{2029}\u{202f}\u{205f}\u{206a}\u{fefe}\u{ff00}",
    )
  })
}

test "a change can't store a name that a load would refuse" {
  with_web((_, lee) => {
    for body in [
      `{"name":"Site\u00a0"}`,
      `{"name":""}`,
      `{"add_rights":[{"repository":"\u00a0c","permission":"write"}]}`,
      `{"add_rights":[{"repository":"c","permission":"wr\u0080ite"}]}`,
      `{"add_people":[{"person":"ann\u00a0","company":"Acme"}]}`,
      `{"add_people":[{"person":".\\admin","company":"Acme"}]}`,
      `{"add_people":[{"person":"a/b","company":"Acme"}]}`,
      `{"add_people":[{"person":"gus","company":"Acme\u00a0"}]}`,
    ] {
      expect ask_with_body(lee, "adw", body).status() == 400
    }
  })
}

const untidy_message =
  "can't have control or invisible characters, or any kind of space at its ends"

test "a load and a change say the same of a name that's ruled out" {
  (name, message) = each(
    ("a/b", "can't have a slash, or be . or .., even between backslashes or semicolons"),
    ("bo\u{200b}", untidy_message),
    ("a/b\u{200b}", untidy_message),
  )

  with_server(() => {
    olga = log_in("olga")
    add_role(olga, "Web", "ann bo cy", "a d w")
    for (reply, field) in [
      (load(olga, name, "a"), "grants[0].person"),
      (ask(olga, "adw", ">{name}@Acme"), "add_people[0].person"),
    ] {
      expect refusal(reply) == "400 bad_request" and reply.text_at("field") == field
      expect reply.text_at("message") == "{field}: {message}"
    }
  })
}

// The rest is about data that an earlier build saved, with names that can no longer be given.
const bo = "\u{feff}bo"
const prod = "prod\u{200b}"

// A change for each place where one can have a new name.
const old_changes = [">gus\u{200b}@Acme", ">hal@\u{feff}Acme", "+\u{2060}", "=Ops\u{200d}"]

fn save_people(edit state: State, edit tx: Tx) {
  for (name, repositories) in [
    (bo, "api {prod}"),
    ("ann", "a b c"),
    ("cy", "a b c"),
    ("di", "a b c"),
  ] {
    var person = Person { company: "Acme" }
    gained = person.holdings.grant(repositories.words().map(each => term(each, no_end)))
    state.people.put(name, person)
    state.record(edit tx, name, :loaded, gained)
  }
}

fn save_role(edit state: State, edit tx: Tx) {
  state.decide(tx, bundle("abc"), :adopted("Web\u{200b}"))
  for name in ["ann", "cy", "di"] {
    _ = state.people.update(name, person => { _ = person.holdings.join(bundle("abc"), 0) })
  }

  for words in old_changes {
    change = WaitingChange {
      role: bundle("abc").id(),
      request: change_of(words),
      asker: "",
      by: "lee",
    }

    state.changes.insert(tx.new_id(), change)
  }
}

test "someone who was saved with such a name can be looked up, lose a right and be removed" {
  with_saved(save_people, save_role, olga => {
    path = "/people/{bo.percent_encode()}"
    expect olga.get(path).int_at("effective.size") == 2
    expect olga.post("{path}/revoke", json.encode(right(prod))).status() == 204
    expect olga.delete(path).status() == 204 and olga.get(path).status() == 404
  })
}

test "a role that was saved with such a name is listed, and can be changed and renamed" {
  with_saved(save_people, save_role, olga => {
    expect approve_shown(olga, ask(olga, "abc", "<ann")).status() == 200
    expect olga.get("/roles").text_at("roles.0.name") == "Web\u{200b}"
    expect approve_shown(olga, ask(olga, "abc", "=Web")).status() == 200
  })
}

test "a waiting change that has such a name can be listed and dropped, but not made" {
  with_saved(save_people, save_role, olga => {
    expect olga.get("/changes").text_at("changes.0.request.add_people.0.person") == "gus\u{200b}"
    expect waiting(olga).size == old_changes.size
    for path in waiting(olga) {
      expect refusal(olga.get(path)) == "400 bad_request"
      expect refusal(olga.post("{path}/approve", `{"fingerprint":""}`)) == "400 bad_request"
      listed = approve_listed(olga, [(copy path.trim_prefix("/changes/"), "")])
      expect refusal(listed) == "400 bad_request" and listed.text_at("field") == "changes[0]"
      expect olga.delete(path).status() == 204
    }

    expect waiting(olga).is_empty() and olga.get("/people").int_at("people.size") == 4
  })
}
