import json
import tasks
import server/access_test { Customer }
import server/request_search
import server/scenarios { Reply, TestClient, anonymous, kill, start, wait }
import server/two_worlds
import ./samples { bundle, change_of, right }
import ./scenes/helpers {
  adopt, approve_all, approve_shown, ask, change, first_offer, role, rights_of, add_account, load,
  log_in, new_user, with_server, Grant, Part, load_grants, split_into, ask_with_body, proposal,
  proposed, refusal, reject, reject_first, set_name, split, totals,
}

with scenarios

test "near misses change nothing until an administrator approves them" {
  with_server(() => {
    (olga, lee) = (log_in("olga"), new_user("lee", "lead"))
    _ = load(olga, "ann bo cy di ed flo", "a b c d")
    _ = load(olga, "bo", "x")
    _ = load(olga, "al", "a b c", "2027-06-30")
    before = rights_of(lee, "al bo")
    expect adopt(olga, "abcd").int_at("joined") == 6
    expect rights_of(lee, "al bo") == before

    offers = lee.get("{role("abcd")}/near-misses")
    expect offers.int_at("near_misses.size") == 2
    expect offers.text_at("near_misses.0.kind") == "addition"
    expect offers.json_at("near_misses.0.rights")
      == `[{"repository":"d","permission":"write","until":"2027-06-30"}]`
    expect offers.text_at("near_misses.1.kind") == "removal"
    expect offers.text_at("near_misses.1.rights.0.repository") == "x"

    expect lee.post("{first_offer(lee, "abcd")}/approve", "").status() == 403
    for _ in 0..2 {
      expect olga.post("{first_offer(lee, "abcd")}/approve", "").status() == 204
    }

    expect lee.get("/people/al").text_at("roles.0.until") == "2027-06-30"
    expect lee.get("/people/al/history").text_at("history.1.cause") == "addition_approved"
    expect rights_of(lee, "bo") == rights_of(lee, "ann")
    expect lee.get("{role("abcd")}/near-misses").int_at("near_misses.size") == 0
  })
}

test "a near miss can't be approved once it has changed, or been declined" {
  with_server(() => {
    olga = log_in("olga")
    _ = load(olga, "ann bo", "a b c")
    expect adopt(olga, "abc").status() == 200
    _ = load(olga, "cy", "a b", "2027-06-30")
    seen = first_offer(olga, "abc")

    // The addition would now be for good, and not until June.
    _ = load(olga, "cy", "a b")
    expect olga.post("{seen}/approve", "").status() == 404

    offer = first_offer(olga, "abc")
    expect olga.post("{offer}/decline", "").status() == 204
    expect olga.post("{offer}/approve", "").status() == 404
    expect olga.get("{role("abc")}/near-misses").int_at("near_misses.size") == 0
    expect olga.get("/people/cy").int_at("effective.size") == 2
  })
}

// Leaves Cy one right short of the role abc, and returns the path of that near miss.
fn set_up_near_miss(admin: TestClient) -> Text {
  _ = load(admin, "ann bo", "a b c")
  expect adopt(admin, "abc").status() == 200
  _ = load(admin, "cy", "a b", "2027-06-30")
  first_offer(admin, "abc")
}

test "when approvals race a refusal and a renewal, only the change that was shown can be made" {
  with_server(() => {
    olga = log_in("olga")
    offer = set_up_near_miss(olga)
    statuses = simulate(only: [], () => tasks.map_index(4, i => match i {
      0 | 1 => olga.post("{offer}/approve", "").status()
      2 => olga.post("{offer}/decline", "").status()
      else => load(olga, "cy", "a b").status()
    }))

    expect statuses[..3].sorted() is [204 | 404, 404, 404] and statuses[3] == 200
    cy = olga.get("/people/cy")
    if statuses[..2].has(204) {
      expect cy.int_at("effective.size") == 3 and cy.text_at("effective.2.until") == "2027-06-30"
    } else {
      expect cy.int_at("effective.size") == 2
    }
  })
}

fn convert(client: TestClient, i: Int) -> Reply {
  keyed = client.with_header("idempotency-key", "key-{i}")
  if i == 0 { keyed.post("{proposal("abc")}/adopt", "") } else { keyed.delete(role("xyz")) }
}

// This runs many times, with a crash, a power loss, a full disk or a failed sync at each write.
test "whatever fails, an adoption or a dissolution is whole, and is kept if it was acknowledged" {
  with_server(() => {
    olga = log_in("olga")
    _ = load(olga, "ann bo cy", "a b c", "2027-06-30")
    _ = load(olga, "cy di ed", "x y z")
    expect adopt(olga, "xyz").status() == 200 and set_name(olga, "abc", "Web").status() == 204
    before = rights_of(olga, "ann bo cy di ed")
    replies = simulate(() => tasks.map_index(2, i => convert(olga, i)))

    expect rights_of(olga, "ann bo cy di ed") == before
    if replies[0].end is :status(200) { expect olga.get(role("abc")).status() == 200 }
    if replies[1].end is :status(204) { expect olga.get(role("xyz")).status() == 404 }
    for letters in ["abc", "xyz"] {
      shown = olga.get(role(letters))
      if shown.status() == 200 { expect shown.int_at("people") == 3 }
    }

    // A client that got no reply can't tell what happened, so it tries again.
    expect convert(olga, 0).int_at("joined") == 3 and convert(olga, 1).status() == 204
    expect rights_of(olga, "ann bo cy di ed") == before
  })
}

type Write =
  | load
  | revoke
  | remove
  | approve
  | decline
  | name
  | reject
  | split
  | ask
  | make_change
  | drop

fn send(client: TestClient, write: Write, offer: Str, asked: Reply) -> Reply {
  match write {
    :load => load(client, "bo cy", "p q")
    :revoke => client.post("/people/bo/revoke", json.encode(right("a")))
    :remove => client.delete("/people/bo")
    :approve => client.post("{offer}/approve", "")
    :decline => client.post("{offer}/decline", "")
    :name => set_name(client, "wxyz", "Data")
    :reject => reject(client, "wxyz")
    :split => split(client, "wxyz", "wx yz")
    :ask => ask(client, "abc", "+z")
    :make_change => approve_shown(client, asked)
    :drop => client.delete(change(asked))
  }
}

// Something of each row that one of those writes changes.
fn outline(client: TestClient) -> List<Text> {
  counts = ["bo", "cy"].map(name => client.get("/people/{name}/history").int_at("history.size"))
  proposed(client) + [
    client.get("/people").body,
    client.get("{role("abc")}/near-misses").body,
    client.get("/roles").body,
    client.get("/changes").body,
    "{counts} {client.get("/decisions").int_at("decisions.size")}",
  ]
}

test "whatever fails, any other write is whole, and is kept if it was acknowledged" {
  set_time_limit(5m)
  write = each(Write.all)
  with_server(() => {
    olga = log_in("olga")
    (offer, keyed) = (set_up_near_miss(olga), olga.with_header("idempotency-key", "key"))
    _ = load(olga, "di ed flo", "w x y z")
    asked = ask(olga, "abc", "+q -a >cy >gus@Acme")
    expect ask(olga, "abc", "=Site").status() == 201
    before = outline(olga)
    reply = simulate(() => send(keyed, write, offer, asked))
    seen = outline(olga)

    // Sending it again finishes the job, if it wasn't done.
    expect send(keyed, write, offer, asked).status() == match write {
      :load | :split | :make_change => 200
      :ask => 201
      else => 204
    }

    done = outline(olga)
    expect done != before
    expect seen == done or (seen == before and reply.end is not :status(200 | 201 | 204))
  })
}

// Sends each kind of decision once, and leaves a role, near misses and a proposal for the next.
fn set_up_roles(admin: TestClient, name: Str) {
  repositories = ["a", "b", "c", "d", "e", "f", "g", "h"].map(letter => "{name}-{letter}")
  _ = load(admin, "{name}-1 {name}-2", repositories.join(" "), company: name)
  parts = [repositories[..3], repositories[3..6]].map(part => {
    Part { name: part[0], rights: part.map(each => right(each)) }
  })

  // Another customer's proposal may be listed first, if someone has named it.
  whole_id = helpers.id_of(repositories.join(" "))
  expect admin.get("/proposals").contains(whole_id)
  split_up = split_into(admin, "/proposals/{whole_id}", parts)
  (kept, dissolved) = (split_up.text_at("parts.0.id"), split_up.text_at("parts.1.id"))
  for id in [kept, dissolved] {
    expect admin.post("/proposals/{id}/adopt", "").status() == 200
  }

  expect admin.delete("/roles/{dissolved}").status() == 204
  naming = "/proposals/{admin.get("/proposals").text_at("proposals.0.id")}/name"
  expect admin.put(naming, `{"name":"For now"}`).status() == 204
  expect admin.delete(naming).status() == 204

  _ = load(admin, "{name}-3 {name}-4 {name}-5 {name}-6", repositories[..2].join(" "), company: name)
  for verdict in ["approve", "decline"] {
    offers = "/roles/{kept}/near-misses"
    expect admin.post("{offers}/{admin.get(offers).text_at("near_misses.0.id")}/{verdict}", "")
        .status()
      == 204
  }

  newcomer = json.object().put("person", "{name}-7").put("company", name).finish()
  asked =
    List.filled_by(3, _ => admin.post("/roles/{kept}/changes", "\{\"add_people\":[{newcomer}]}"))
  expect admin.delete(change(asked[0])).status() == 204
  expect approve_shown(admin, asked[1]).status() == 200
  renaming = admin.post("/roles/{kept}/changes", json.object().put("name", name).finish())
  expect approve_all(admin, [renaming]).status() == 200
}

// Everyone works on the same data, so what's left to test is guests, ranks and those who have left.
fn set_up_customer(name: Str) -> Customer {
  (olga, admin, lead) =
    (log_in("olga"), new_user("{name}-admin", "administrator"), new_user("{name}-lead", "lead"))
  spare_id = add_account(olga, "{name}-spare", "administrator").text_at("id")
  set_up_roles(admin, name)
  Customer {
    people: [admin, lead],
    refused: [
      (
        lead,
        "POST DELETE /grants /people/* /roles/* /accounts/* /proposals/:id/adopt /changes/:id/approve /changes/approve except /roles/:id/changes",
      ),
    ],
    leavers: [(log_in("{name}-spare"), olga.new_request("DELETE", "/accounts/{spare_id}", ""))],
  }
}

test "a guest can read nothing" {
  with_server(() => {
    olga = log_in("olga")
    _ = load(olga, "ann bo", "a b c")
    _ = load(olga, "cy di", "x y z")
    expect adopt(olga, "abc").status() == 200
    paths: List<Text> = [
      "/accounts",
      "/people",
      "/people/ann",
      "/people/ann/history",
      "/proposals",
      proposal("xyz"),
      "/decisions",
      "/roles",
      role("abc"),
      "{role("abc")}/near-misses",
      "/changes",
      change(ask(olga, "abc", "<bo")),
    ]

    for path in paths {
      expect olga.get(path).status() == 200 and anonymous().get(path).status() == 401
    }
  })
}

test "a guest can't tell whether anyone holds anything, even from a refusal" {
  two_worlds.run(with_server, worlds => {
    olga = log_in("olga")
    _ = worlds.secretly(owner: olga, outsiders: [anonymous()], () => load(olga, "ann bo", "a b c"))
    _ = anonymous().post("/login", `{"name":"ann","password":"a guess at hers"}`)
    worlds.also_get(["/people/ann", "/people/ann/history", proposal("abc"), "/healthz"])
  })
}

test "no route lets in a guest, or lets a team lead change who holds what" {
  set_time_limit(5m)
  access_test.run(with_server, set_up_customer, [:shared("/*")])
}

test "no sequence of requests breaks a rule" (seed: request_search.Seed) {
  set_time_limit(120s)
  request_search.run(with_server, seed, set_up_customer)
}
