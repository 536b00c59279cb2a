import json
import tasks
import server/access_test { Customer }
import server/request_search
import server/scenarios { Reply, TestClient, anonymous, kill, start, wait }
import server/two_worlds
import ./samples { bundle, change_of, right }
import ./scenes/helpers {
  adopt, approve_all, approve_shown, ask, change, first_offer, role, rights_of, add_account, load,
  log_in, new_user, with_server, Grant, Part, load_grants, split_into, ask_with_body, proposal,
  proposed, refusal, reject, reject_first, set_name, split, totals,
}

with scenarios

test "a proposal shows who from each company would join, and until when" {
  with_server(() => {
    olga = log_in("olga")
    expect proposed(olga).is_empty()
    _ = load(olga, "ann bo", "a b c")
    _ = load(olga, "cy", "a b c d", "2027-06-30", company: "Birch")
    plan = olga.get("/proposals")
    expect plan.int_at("assignments") == 10 and plan.int_at("if_all_adopted") == 7
    expect olga.get(proposal("abc")).json_at("members.2")
      == `{"person":"cy","company":"Birch","until":"2027-06-30","replaces":3}`
    expect olga.get(proposal("ab")).status() == 404
  })
}

test "a grant counts through its last day in UTC, and no longer" {
  with_server(() => {
    olga = log_in("olga")
    _ = load(olga, "ann bo", "a b c", "2027-03-01")
    wait(14h + 58m)  // A scene begins just after 09:00 on that day.
    expect proposed(olga) == ["abc x2 saves 1"]
    wait(2m)
    expect proposed(olga).is_empty() and totals(olga) == (6, 6)
  })
}

test "a rejected bundle stays rejected after a restart, however many more people have it" {
  with_server(() => {
    (olga, lee) = (log_in("olga"), new_user("lee", "lead"))
    _ = load(olga, "ann bo cy di", "a b c")
    _ = load(olga, "ed", "a b")
    expect proposed(lee) == ["abc x4 saves 5"]
    for _ in 0..2 {
      expect lee.with_header("idempotency-key", "k").post("{proposal("abc")}/reject", "").status()
        == 204
    }

    expect proposed(lee) == ["ab x5 saves 3"]
    expect lee.get("/decisions").text_at("decisions.0.by") == "lee"

    kill()
    start([])
    _ = load(olga, "flo gus", "c b a")
    expect proposed(lee) == ["ab x7 saves 5"]

    // With one more right it's a different bundle.
    _ = load(olga, "ann bo cy di flo gus", "d")
    expect proposed(lee) == ["abcd x6 saves 14"]
  })
}

const six_people = "ann bo cy di ed flo"

test "each bundle of four shared rights has to be rejected by itself, the largest first" {
  with_server(() => {
    olga = log_in("olga")
    _ = load(olga, six_people, "a b d w")
    var rejected = Set<Text>()
    for size in [4, 3, 3, 3, 3, 2, 2, 2, 2, 2, 2] {
      expect totals(olga).1 < 24
      expect reject_first(olga) is some(letters) and letters.size == size and rejected.add(letters)
    }

    expect proposed(olga).is_empty() and totals(olga) == (24, 24)
  })
}

test "a lead who keeps one right out of a role is offered the others, after a restart too" {
  with_server(() => {
    (olga, lee) = (log_in("olga"), new_user("lee", "lead"))
    _ = load(olga, six_people, "a d w")
    while reject_first(lee, "a") is not none {}
    expect proposed(lee) == ["dw x6 saves 4"] and totals(lee) == (18, 14)
    kill()
    start([])
    expect proposed(lee) == ["dw x6 saves 4"] and totals(lee) == (18, 14)
  })
}

test "rejections leave another team's proposal alone" {
  with_server(() => {
    olga = log_in("olga")
    _ = load(olga, six_people, "a d w")
    _ = load(olga, "gus hal ivy", "i o")
    while reject_first(olga, "a") is not none { expect proposed(olga).has("io x3 saves 1") }
    expect proposed(olga) == ["dw x6 saves 4", "io x3 saves 1"] and totals(olga) == (24, 19)
  })
}

test "what rejections leave can be adopted by people whose rights end on different days" {
  with_server(() => {
    olga = log_in("olga")
    _ = load(olga, "ann", "a d w", "2030-01-31")
    _ = load(olga, "bo", "a d w", "2030-06-30")
    _ = load(olga, "cy", "a d w")
    before = rights_of(olga, "ann bo cy")
    while reject_first(olga, "a") is not none {}
    expect proposed(olga) == ["dw x3 saves 1"]
    expect adopt(olga, "dw").body == `{"joined":3,"saved":1}`
    expect rights_of(olga, "ann bo cy") == before
  })
}

test "a rejection doesn't bring up a bundle that saves nothing" {
  with_server(() => {
    olga = log_in("olga")
    _ = load(olga, "ann bo", "a d w")
    expect proposed(olga) == ["adw x2 saves 1"]
    expect reject(olga, "adw").status() == 204 and proposed(olga).is_empty()
  })
}

test "a split rules out only the whole, and rejecting its part only that part" {
  with_server(() => {
    olga = log_in("olga")
    _ = load(olga, six_people, "a d w")
    expect split(olga, "adw", "ad").status() == 200 and reject(olga, "ad").status() == 204
    var listed = List<Text>()
    for _ in 0..2 {
      expect proposed(olga).size == 1
      listed += proposed(olga)
      _ = reject_first(olga)
    }

    expect listed.sorted() == ["aw x6 saves 4", "dw x6 saves 4"] and proposed(olga).is_empty()
  })
}

test "a named proposal stands until its name is withdrawn, and no two share a name" {
  with_server(() => {
    (olga, lee) = (log_in("olga"), new_user("lee", "lead"))
    _ = load(olga, "ann bo cy", "a b c")
    expect set_name(lee, "abc", "Payments").status() == 204
    _ = load(olga, "ann bo cy", "d e")
    expect proposed(lee) == ["abc x3 saves 3", "de x3 saves 1"]
    expect set_name(lee, "de", "PAYMENTS").text_at("error") == "name_taken"
    expect set_name(lee, "abc", "Billing").status() == 204
    expect lee.get(proposal("abc")).text_at("name") == "Billing"

    expect lee.delete("{proposal("abc")}/name").status() == 204
    expect proposed(lee) == ["abcde x3 saves 7"]

    // Withdrawing a name is no way to undo a rejection.
    expect lee.post("{proposal("abcde")}/reject", "").status() == 204
    expect lee.delete("{proposal("abcde")}/name").status() == 409
  })
}

test "a split's parts are proposed, and what it leaves out goes back to the remainder" {
  with_server(() => {
    (olga, lee) = (log_in("olga"), new_user("lee", "lead"))
    _ = load(olga, "ann bo cy", "a b c d e f g")
    expect split(lee, "abcdefg", "abc de").int_at("parts.1.saves") == 1
    expect proposed(lee) == ["abc x3 saves 3", "de x3 saves 1", "fg x3 saves 1"]

    // The whole doesn't come back, even for other people.
    _ = load(olga, "di ed flo gus hal ivy", "a b c d e f g")
    expect not proposed(lee).any(each => each.starts_with("abcdefg "))
  })
}

test "a split that's refused changes nothing" {
  with_server(() => {
    olga = log_in("olga")
    _ = load(olga, "ann bo cy", "a b")
    expect olga.post("{proposal("ab")}/reject", "").status() == 204
    _ = load(olga, "ann bo cy", "c d")
    expect set_name(olga, "abcd", "bc").status() == 204

    for parts in ["", "abcd", "bc cd", "bc z"] { expect split(olga, "abcd", parts).status() == 400 }
    expect split(olga, "abcd", "bc ".repeat(101)).text_at("field") == "parts"
    expect split(olga, "abcd", "cd ab").text_at("error") == "decided"
    expect split(olga, "abcd", "abc d").text_at("error") == "no_saving"
    expect split(olga, "abcd", "abc d").text_at("field") == "parts[1].rights"
    expect proposed(olga) == ["abcd x3 saves 5"]

    // A part may take over the name of the whole.
    expect split(olga, "abcd", "bc ad").status() == 200
  })
}

test "a role can't be split, and nor can a proposal into a role" {
  with_server(() => {
    olga = log_in("olga")
    _ = load(olga, "ann bo cy", "a b c")
    expect adopt(olga, "abc").status() == 200
    _ = load(olga, "di", "a b c")
    expect refusal(split(olga, "abc", "ab")) == "409 adopted"
    _ = load(olga, "ann bo cy", "w x y z")
    _ = load(olga, "ed flo gus hal", "a b c w x y z")
    expect refusal(split(olga, "abcwxyz", "abc wx")) == "409 decided"
  })
}

// The repositories a to h stand for api, docs and six of Ops's.
test "a split's part is for everyone who fits it, in the answer as in the list" {
  (whole_holders, docs, ops) = each(
    ("ann bo", "ab x5 saves 3", "cdefgh x2 saves 4"),
    ("ann bo flo", "ab x6 saves 4", "cdefgh x3 saves 9"),
  )

  with_server(() => {
    olga = log_in("olga")
    _ = load(olga, whole_holders, "a b c d e f g h")
    _ = load(olga, "cy di ed", "a b")
    reply = split(olga, "abcdefgh", "ab cdefgh")
    expect reply.status() == 200 and proposed(olga) == [docs, ops]
    expect reply.json_at("parts") == olga.get("/proposals").json_at("proposals")

    forecast = totals(olga)
    expect forecast == if whole_holders == "ann bo" { (22, 15) } else { (30, 17) }
    for part in ["ab", "cdefgh"] { expect adopt(olga, part).status() == 200 }
    expect totals(olga).0 == forecast.1
  })
}

test "a split is refused for a part that nobody else makes worth a role" {
  with_server(() => {
    olga = log_in("olga")
    _ = load(olga, "ann bo", "a b c d e f g h")
    reply = split(olga, "abcdefgh", "ab cdefgh")
    expect refusal(reply) == "409 no_saving" and reply.text_at("field") == "parts[0].rights"
    expect olga.get("/decisions").int_at("decisions.size") == 0
    expect proposed(olga) == ["abcdefgh x2 saves 6"]
  })
}

test "adopting and dissolving a role leave everyone's rights and end dates as they were" {
  with_server(() => {
    (olga, lee) = (log_in("olga"), new_user("lee", "lead"))
    _ = load(olga, "ann", "a b c x")
    _ = load(olga, "al amy", "a b c")
    _ = load(olga, "bo cy", "a b c", "2027-06-30")
    _ = load(olga, "cy", "c", "2027-12-31")
    _ = load(olga, "di", "a b")
    (before, cy) = (rights_of(lee, "ann al amy bo cy di"), lee.get("/people/cy").body)

    expect olga.post("{proposal("abc")}/adopt", "").text_at("error") == "unnamed"
    expect set_name(lee, "abc", "Web").status() == 204
    expect lee.post("{proposal("abc")}/adopt", "").status() == 403
    expect olga.post("{proposal("abc")}/adopt", "").body == `{"joined":5,"saved":6}`
    expect rights_of(lee, "ann al amy bo cy di") == before
    expect lee.get("/proposals").int_at("assignments") == 12
    expect lee.get("/people/cy").json_at("grants")
      == `[{"repository":"c","permission":"write","until":"2027-12-31"}]`

    expect lee.delete(role("abc")).status() == 403
    expect olga.delete(role("abc")).status() == 204
    expect rights_of(lee, "ann al amy bo cy di") == before and lee.get("/people/cy").body == cy
    expect lee.get("/proposals").int_at("assignments") == 18
  })
}

test "a role takes in people who are loaded later, and loading its members again adds nothing" {
  with_server(() => {
    olga = log_in("olga")
    _ = load(olga, "ann bo", "a b c")
    expect adopt(olga, "abc").status() == 200 and proposed(olga).is_empty()
    expect load(olga, "ann bo cy", "a b c").int_at("added") == 3
    expect olga.get(proposal("abc")).text_at("status") == "adopted"
    expect olga.post("{proposal("abc")}/reject", "").text_at("error") == "adopted"
    expect olga.post("{proposal("abc")}/adopt", "").body == `{"joined":1,"saved":2}`
  })
}

test "a role lists its members, and revoking one of its rights takes just that person out" {
  with_server(() => {
    (olga, lee) = (log_in("olga"), new_user("lee", "lead"))
    _ = load(olga, "ann bo", "a b c", "2027-06-30")
    _ = load(olga, "cy di", "x y z")
    expect adopt(olga, "abc").status() == 200 and set_name(lee, "xyz", "Later").status() == 204
    expect lee.get("/roles").int_at("roles.size") == 1 and lee.get(role("xyz")).status() == 404
    expect lee.get(role("abc")).json_at("members.1")
      == `{"person":"bo","company":"Acme","until":"2027-06-30"}`
    expect lee.get("/people/bo").text_at("roles.0.name") == "abc"

    expect olga.post("/people/bo/revoke", `{"repository":"b","permission":"write"}`).status() == 204
    bo = lee.get("/people/bo")
    expect bo.int_at("roles.size") == 0 and bo.int_at("effective.size") == 2
    expect lee.get("/roles").int_at("roles.0.people") == 1
    expect lee.get("/people/ann").int_at("effective.size") == 3
  })
}

test "near misses change nothing until an administrator approves them" {
  with_server(() => {
    (olga, lee) = (log_in("olga"), new_user("lee", "lead"))
    _ = load(olga, "ann bo cy di ed flo", "a b c d")
    _ = load(olga, "bo", "x")
    _ = load(olga, "al", "a b c", "2027-06-30")
    before = rights_of(lee, "al bo")
    expect adopt(olga, "abcd").int_at("joined") == 6
    expect rights_of(lee, "al bo") == before

    offers = lee.get("{role("abcd")}/near-misses")
    expect offers.int_at("near_misses.size") == 2
    expect offers.text_at("near_misses.0.kind") == "addition"
    expect offers.json_at("near_misses.0.rights")
      == `[{"repository":"d","permission":"write","until":"2027-06-30"}]`
    expect offers.text_at("near_misses.1.kind") == "removal"
    expect offers.text_at("near_misses.1.rights.0.repository") == "x"

    expect lee.post("{first_offer(lee, "abcd")}/approve", "").status() == 403
    for _ in 0..2 {
      expect olga.post("{first_offer(lee, "abcd")}/approve", "").status() == 204
    }

    expect lee.get("/people/al").text_at("roles.0.until") == "2027-06-30"
    expect lee.get("/people/al/history").text_at("history.1.cause") == "addition_approved"
    expect rights_of(lee, "bo") == rights_of(lee, "ann")
    expect lee.get("{role("abcd")}/near-misses").int_at("near_misses.size") == 0
  })
}

test "a near miss can't be approved once it has changed, or been declined" {
  with_server(() => {
    olga = log_in("olga")
    _ = load(olga, "ann bo", "a b c")
    expect adopt(olga, "abc").status() == 200
    _ = load(olga, "cy", "a b", "2027-06-30")
    seen = first_offer(olga, "abc")

    // The addition would now be for good, and not until June.
    _ = load(olga, "cy", "a b")
    expect olga.post("{seen}/approve", "").status() == 404

    offer = first_offer(olga, "abc")
    expect olga.post("{offer}/decline", "").status() == 204
    expect olga.post("{offer}/approve", "").status() == 404
    expect olga.get("{role("abc")}/near-misses").int_at("near_misses.size") == 0
    expect olga.get("/people/cy").int_at("effective.size") == 2
  })
}

// With `only: []` there are no faults, and just the order of the server's tasks changes. Each of
// these routes finds its proposal before its change begins.
test "when an adoption, a rejection and a split race, just one of them happens" {
  with_server(() => {
    (olga, lee) = (log_in("olga"), new_user("lee", "lead"))
    _ = load(olga, "ann bo cy", "a b c d")
    expect set_name(lee, "abcd", "Web").status() == 204
    before = rights_of(lee, "ann bo cy")
    statuses = simulate(only: [], () => tasks.map_index(4, i => match i {
      0 | 1 => olga.post("{proposal("abcd")}/adopt", "").status()
      2 => lee.post("{proposal("abcd")}/reject", "").status()
      else => split(lee, "abcd", "ab cd").status()
    }))

    expect statuses.count(status => status < 300) == 1
    expect statuses.all(status => status is 200 | 204 | 404 | 409)
    expect (lee.get(role("abcd")).status() == 200) == statuses[..2].has(200)
    expect rights_of(lee, "ann bo cy") == before
  })
}

// A split works out its answer before its change begins.
test "when two splits race to name the same part, one is refused and decides nothing" {
  with_server(() => {
    olga = log_in("olga")
    _ = load(olga, "ann bo cy", "a b c d e")
    _ = load(olga, "di ed flo", "a b x y z")
    wholes = ["abcde", "abxyz"]
    replies = simulate(only: [], () => tasks.map_index(2, i => split(olga, wholes[i], "ab")))

    (made, refused) = if replies[0].status() == 200 { (0, 1) } else { (1, 0) }
    expect replies[made].json_at("parts.0") == olga.get("/proposals").json_at("proposals.0")
    expect refusal(replies[refused]) is "409 decided" | "404 not_found"
    expect olga.get("/decisions").int_at("decisions.size") == 2
  })
}

test "an adoption never gives back a right that's revoked at the same time" {
  with_server(() => {
    olga = log_in("olga")
    _ = load(olga, "ann bo", "a b c")
    expect set_name(olga, "abc", "Web").status() == 204
    statuses = simulate(only: [], () => tasks.map_index(2, i => match i {
      0 => olga.post("{proposal("abc")}/adopt", "").status()
      else => olga.post("/people/bo/revoke", `{"repository":"c","permission":"write"}`).status()
    }))

    expect statuses[0] is 200 | 404 | 409 and statuses[1] == 204
    expect olga.get("/people/bo").int_at("effective.size") == 2
    expect olga.get("/people/ann").int_at("effective.size") == 3
  })
}

// Leaves Cy one right short of the role abc, and returns the path of that near miss.
fn set_up_near_miss(admin: TestClient) -> Text {
  _ = load(admin, "ann bo", "a b c")
  expect adopt(admin, "abc").status() == 200
  _ = load(admin, "cy", "a b", "2027-06-30")
  first_offer(admin, "abc")
}

test "when approvals race a refusal and a renewal, only the change that was shown can be made" {
  with_server(() => {
    olga = log_in("olga")
    offer = set_up_near_miss(olga)
    statuses = simulate(only: [], () => tasks.map_index(4, i => match i {
      0 | 1 => olga.post("{offer}/approve", "").status()
      2 => olga.post("{offer}/decline", "").status()
      else => load(olga, "cy", "a b").status()
    }))

    expect statuses[..3].sorted() is [204 | 404, 404, 404] and statuses[3] == 200
    cy = olga.get("/people/cy")
    if statuses[..2].has(204) {
      expect cy.int_at("effective.size") == 3 and cy.text_at("effective.2.until") == "2027-06-30"
    } else {
      expect cy.int_at("effective.size") == 2
    }
  })
}

fn convert(client: TestClient, i: Int) -> Reply {
  keyed = client.with_header("idempotency-key", "key-{i}")
  if i == 0 { keyed.post("{proposal("abc")}/adopt", "") } else { keyed.delete(role("xyz")) }
}

// This runs many times, with a crash, a power loss, a full disk or a failed sync at each write.
test "whatever fails, an adoption or a dissolution is whole, and is kept if it was acknowledged" {
  with_server(() => {
    olga = log_in("olga")
    _ = load(olga, "ann bo cy", "a b c", "2027-06-30")
    _ = load(olga, "cy di ed", "x y z")
    expect adopt(olga, "xyz").status() == 200 and set_name(olga, "abc", "Web").status() == 204
    before = rights_of(olga, "ann bo cy di ed")
    replies = simulate(() => tasks.map_index(2, i => convert(olga, i)))

    expect rights_of(olga, "ann bo cy di ed") == before
    if replies[0].end is :status(200) { expect olga.get(role("abc")).status() == 200 }
    if replies[1].end is :status(204) { expect olga.get(role("xyz")).status() == 404 }
    for letters in ["abc", "xyz"] {
      shown = olga.get(role(letters))
      if shown.status() == 200 { expect shown.int_at("people") == 3 }
    }

    // A client that got no reply can't tell what happened, so it tries again.
    expect convert(olga, 0).int_at("joined") == 3 and convert(olga, 1).status() == 204
    expect rights_of(olga, "ann bo cy di ed") == before
  })
}

type Write =
  | load
  | revoke
  | remove
  | approve
  | decline
  | name
  | reject
  | split
  | ask
  | make_change
  | drop

fn send(client: TestClient, write: Write, offer: Str, asked: Reply) -> Reply {
  match write {
    :load => load(client, "bo cy", "p q")
    :revoke => client.post("/people/bo/revoke", json.encode(right("a")))
    :remove => client.delete("/people/bo")
    :approve => client.post("{offer}/approve", "")
    :decline => client.post("{offer}/decline", "")
    :name => set_name(client, "wxyz", "Data")
    :reject => reject(client, "wxyz")
    :split => split(client, "wxyz", "wx yz")
    :ask => ask(client, "abc", "+z")
    :make_change => approve_shown(client, asked)
    :drop => client.delete(change(asked))
  }
}

// Something of each row that one of those writes changes.
fn outline(client: TestClient) -> List<Text> {
  counts = ["bo", "cy"].map(name => client.get("/people/{name}/history").int_at("history.size"))
  proposed(client) + [
    client.get("/people").body,
    client.get("{role("abc")}/near-misses").body,
    client.get("/roles").body,
    client.get("/changes").body,
    "{counts} {client.get("/decisions").int_at("decisions.size")}",
  ]
}

test "whatever fails, any other write is whole, and is kept if it was acknowledged" {
  set_time_limit(5m)
  write = each(Write.all)
  with_server(() => {
    olga = log_in("olga")
    (offer, keyed) = (set_up_near_miss(olga), olga.with_header("idempotency-key", "key"))
    _ = load(olga, "di ed flo", "w x y z")
    asked = ask(olga, "abc", "+q -a >cy >gus@Acme")
    expect ask(olga, "abc", "=Site").status() == 201
    before = outline(olga)
    reply = simulate(() => send(keyed, write, offer, asked))
    seen = outline(olga)

    // Sending it again finishes the job, if it wasn't done.
    expect send(keyed, write, offer, asked).status() == match write {
      :load | :split | :make_change => 200
      :ask => 201
      else => 204
    }

    done = outline(olga)
    expect done != before
    expect seen == done or (seen == before and reply.end is not :status(200 | 201 | 204))
  })
}

// Sends each kind of decision once, and leaves a role, near misses and a proposal for the next.
fn set_up_roles(admin: TestClient, name: Str) {
  repositories = ["a", "b", "c", "d", "e", "f", "g", "h"].map(letter => "{name}-{letter}")
  _ = load(admin, "{name}-1 {name}-2", repositories.join(" "), company: name)
  parts = [repositories[..3], repositories[3..6]].map(part => {
    Part { name: part[0], rights: part.map(each => right(each)) }
  })

  // Another customer's proposal may be listed first, if someone has named it.
  whole_id = helpers.id_of(repositories.join(" "))
  expect admin.get("/proposals").contains(whole_id)
  split_up = split_into(admin, "/proposals/{whole_id}", parts)
  (kept, dissolved) = (split_up.text_at("parts.0.id"), split_up.text_at("parts.1.id"))
  for id in [kept, dissolved] {
    expect admin.post("/proposals/{id}/adopt", "").status() == 200
  }

  expect admin.delete("/roles/{dissolved}").status() == 204
  naming = "/proposals/{admin.get("/proposals").text_at("proposals.0.id")}/name"
  expect admin.put(naming, `{"name":"For now"}`).status() == 204
  expect admin.delete(naming).status() == 204

  _ = load(admin, "{name}-3 {name}-4 {name}-5 {name}-6", repositories[..2].join(" "), company: name)
  for verdict in ["approve", "decline"] {
    offers = "/roles/{kept}/near-misses"
    expect admin.post("{offers}/{admin.get(offers).text_at("near_misses.0.id")}/{verdict}", "")
        .status()
      == 204
  }

  newcomer = json.object().put("person", "{name}-7").put("company", name).finish()
  asked =
    List.filled_by(3, _ => admin.post("/roles/{kept}/changes", "\{\"add_people\":[{newcomer}]}"))
  expect admin.delete(change(asked[0])).status() == 204
  expect approve_shown(admin, asked[1]).status() == 200
  renaming = admin.post("/roles/{kept}/changes", json.object().put("name", name).finish())
  expect approve_all(admin, [renaming]).status() == 200
}

// Everyone works on the same data, so what's left to test is guests, ranks and those who have left.
fn set_up_customer(name: Str) -> Customer {
  (olga, admin, lead) =
    (log_in("olga"), new_user("{name}-admin", "administrator"), new_user("{name}-lead", "lead"))
  spare_id = add_account(olga, "{name}-spare", "administrator").text_at("id")
  set_up_roles(admin, name)
  Customer {
    people: [admin, lead],
    refused: [
      (
        lead,
        "POST DELETE /grants /people/* /roles/* /accounts/* /proposals/:id/adopt /changes/:id/approve /changes/approve except /roles/:id/changes",
      ),
    ],
    leavers: [(log_in("{name}-spare"), olga.new_request("DELETE", "/accounts/{spare_id}", ""))],
  }
}

test "a guest can read nothing" {
  with_server(() => {
    olga = log_in("olga")
    _ = load(olga, "ann bo", "a b c")
    _ = load(olga, "cy di", "x y z")
    expect adopt(olga, "abc").status() == 200
    paths: List<Text> = [
      "/accounts",
      "/people",
      "/people/ann",
      "/people/ann/history",
      "/proposals",
      proposal("xyz"),
      "/decisions",
      "/roles",
      role("abc"),
      "{role("abc")}/near-misses",
      "/changes",
      change(ask(olga, "abc", "<bo")),
    ]

    for path in paths {
      expect olga.get(path).status() == 200 and anonymous().get(path).status() == 401
    }
  })
}

test "a guest can't tell whether anyone holds anything, even from a refusal" {
  two_worlds.run(with_server, worlds => {
    olga = log_in("olga")
    _ = worlds.secretly(owner: olga, outsiders: [anonymous()], () => load(olga, "ann bo", "a b c"))
    _ = anonymous().post("/login", `{"name":"ann","password":"a guess at hers"}`)
    worlds.also_get(["/people/ann", "/people/ann/history", proposal("abc"), "/healthz"])
  })
}

test "no route lets in a guest, or lets a team lead change who holds what" {
  set_time_limit(5m)
  access_test.run(with_server, set_up_customer, [:shared("/*")])
}

test "no sequence of requests breaks a rule" (seed: request_search.Seed) {
  set_time_limit(120s)
  request_search.run(with_server, seed, set_up_customer)
}
