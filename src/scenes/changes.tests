// Each letter is a repository: a is api, c is ci, d is docs, i is infra, k is wiki, o is ops and w
// is web.
import json { Json }
import tasks
import server/scenarios { Reply, TestClient, anonymous, kill, start, wait }
import /src/samples { bundle }
import ./helpers {
  add_account, add_role, adopt, approve_all, approve_listed, approve_shown, ask, change, effects,
  first_offer, load, log_in, new_user, proposal, proposed, refusal, reject, rights_of, role,
  set_name, totals, waiting, with_staff, with_web,
}

with scenarios

test "a change shows who would gain and lose what, and asking for it alters nothing" {
  with_web((ada, lee) => {
    _ = load(ada, "bo", "c", "2029-06-30")
    _ = load(ada, "cy", "c")
    before = (rights_of(lee, "ann bo cy flo"), lee.get(role("adw")).body)
    asked = ask(lee, "adw", "+c")
    expect asked.status() == 201 and ada.get(change(asked)).body == asked.body
    expect asked.text_at("role") == bundle("adw").id() and asked.text_at("by") == "lee"
    expect asked.json_at("request") == `{"add_rights":[{"repository":"c","permission":"write"}]}`
    expect effects(asked) == ["ann +c", "bo -c:2029-06-30 +c", "flo +c:2030-12-31"]
    expect asked.json_at("effects.0.gains")
      == `[{"repository":"c","permission":"write","until":null}]`
    expect asked.int_at("saves") == 1

    expect ask(ada, "adw", "-a <bo >gus@Birch =Site").status() == 201
    expect (rights_of(lee, "ann bo cy flo"), lee.get(role("adw")).body) == before
    expect totals(lee).0 == 9 and lee.get("/people/gus").status() == 404
  })
}

test "a change that doesn't fit, or would make a rejected bundle, is refused" {
  with_web((ada, lee) => {
    _ = load(ada, "di ed hal", "a d")
    expect reject(lee, "ad").status() == 204
    expect refusal(ask(lee, "adw", "-w")) == "409 decided"
    for words in ["-dw", "+a", "-x", "<di", "<gus", ">di:2020-01-01", ">gus", "-w <di"] {
      expect refusal(ask(lee, "adw", words)) == "409 does_not_fit"
    }

    expect ask(lee, "adw", "").status() == 400 and ask(lee, "adw", ">bo <bo").status() == 400
    namesake = ask(lee, "adw", ">ed@Acme >di@Birch")
    expect refusal(namesake) == refusal(load(ada, "di", "a", company: "Birch"))
    expect namesake.text_at("field") == "add_people[1].person"
    expect ask(lee, "ad", "+c").status() == 404
    expect waiting(lee).is_empty()
  })
}

test "a role can't take the rights or the name of another role, or of a named proposal" {
  with_web((ada, lee) => {
    _ = load(ada, "di ed hal", "a i o")
    expect set_name(lee, "aio", "Ops").status() == 204
    for is_adopted in [false, true] {
      if is_adopted {
        expect ada.post("{proposal("aio")}/adopt", "").status() == 200
      }

      expect refusal(ask(lee, "adw", "+io -dw")) == "409 decided"
      expect refusal(ask(lee, "adw", "=OPS")) == "409 name_taken"
      expect refusal(ask(lee, "adw", "+c =OPS")) == "409 name_taken"
    }

    expect ask(lee, "adw", "+c =WEB").status() == 201
  })
}

test "waiting changes are paged oldest first, and there's room for 200" {
  set_time_limit(120s)
  with_web((ada, lee) => {
    asked = List.filled_by(200, at => change(ask(lee, "adw", "=Web{at}")))
    expect refusal(ask(ada, "adw", "+c")) == "409 over_quota"
    expect refusal(ask(lee, "adw", "+a")) == "409 does_not_fit"
    expect waiting(ada) == asked and lee.get(asked[199]).status() == 200

    second = lee.get("/changes?limit=1&from={lee.get("/changes?limit=1").text_at("next")}")
    (id, web) = (lee.get(asked[1]).text_at("id"), bundle("adw").id())
    expect second.json_at("changes")
      == "[\{\"id\":\"{id}\",\"role\":\"{web}\",\"by\":\"lee\",\"request\":\{\"name\":\"Web1\"}}]"
    expect lee.delete(asked[0]).status() == 204 and ask(ada, "adw", "+c").status() == 201
  })
}

test "a change is dropped only by an administrator, or by the account that asked" {
  with_web((ada, lee) => {
    lou_id = add_account(ada, "lou", "lead").text_at("id")
    (lees, lous) = (change(ask(lee, "adw", "<bo")), change(ask(log_in("lou"), "adw", "<cy")))
    expect lee.delete(lous).status() == 403
    expect lee.delete(lees).status() == 204 and lee.delete(lees).status() == 404

    expect ada.delete("/accounts/{lou_id}").status() == 204
    expect new_user("lou", "lead").delete(lous).status() == 403
    expect waiting(lee) == [lous] and lee.get(lous).text_at("by") == "lou"
    expect ada.delete(lous).status() == 204 and waiting(lee).is_empty()
  })
}

test "a change stays listed once its last day has passed, but is refused" {
  with_web((_, lee) => {
    expect refusal(ask(lee, "adw", ">bo:2027-02-28")) == "409 does_not_fit"
    asked = change(ask(lee, "adw", ">bo:2027-03-01"))
    wait(14h + 58m)  // A scene begins just after 09:00 on that day.
    expect lee.get(asked).status() == 200
    wait(2m)
    expect refusal(lee.get(asked)) == "409 does_not_fit" and waiting(lee) == [asked]
  })
}

test "dissolving a role drops its waiting changes, and no other role's" {
  with_web((ada, lee) => {
    _ = load(ada, "di ed hal", "i o")
    expect adopt(ada, "io").status() == 200
    (renaming, other) = (ask(lee, "adw", "=Site"), ask(lee, "io", "+c"))
    expect effects(renaming).is_empty() and renaming.int_at("saves") == 0
    expect ada.delete(role("adw")).status() == 204 and adopt(ada, "adw").status() == 200
    expect waiting(lee) == [change(other)] and lee.get(change(renaming)).status() == 404
  })
}

data Entry { cause: Text, by: Text }
data History is Json { history: List<Entry> }

fn history_of(client: TestClient, name: Str) -> List<Text> {
  json.decode<History>(client.get("/people/{name}/history").body).history
    .map(entry => "{entry.cause} by {entry.by}")
}

test "an approved right replaces the members' grants, and gives the role a new id" {
  with_web((ada, lee) => {
    _ = load(ada, "bo", "c", "2029-06-30")
    _ = load(ada, "cy", "c")
    asked = ask(lee, "adw", "+c")
    expect approve_shown(lee, asked).status() == 403 and totals(lee).0 == 9
    expect approve_shown(log_in("olga"), asked).text_at("role") == bundle("acdw").id()
    expect totals(lee).0 == 8 and waiting(lee).is_empty()
    for name in ["ann", "bo", "cy", "flo"] {
      expect lee.get("/people/{name}").json_at("grants") == "[]"
    }

    expect lee.get(role("acdw")).text_at("name") == "Web" and lee.get(role("adw")).status() == 404
    expect history_of(lee, "bo")[2..] == ["role_took by olga", "role_gave by olga"]
    expect history_of(lee, "ann")[1..] == ["role_gave by olga"] and history_of(lee, "cy").size == 2

    before = rights_of(lee, "ann bo cy flo")
    expect ada.delete(role("acdw")).status() == 204 and rights_of(lee, "ann bo cy flo") == before
  })
}

test "removing a member or a right takes only what no other role gives" {
  with_web((ada, lee) => {
    _ = load(ada, "ann", "i o")
    _ = load(ada, "di ed", "d i o")
    expect adopt(ada, "dio").int_at("joined") == 3
    without_ann = ask(lee, "adw", "<ann")
    expect effects(without_ann) == ["ann -a -w"] and without_ann.int_at("saves") == 1
    expect approve_shown(ada, without_ann).text_at("role") == bundle("adw").id()
    ann = lee.get("/people/ann")
    expect ann.int_at("roles.size") == 1 and ann.text_at("roles.0.name") == "dio"

    without_docs = ask(lee, "adw", "-d")
    expect effects(without_docs) == ["bo -d", "cy -d", "flo -d:2030-12-31"]
    expect without_docs.int_at("saves") == 1
  })
}

test "one change can shorten a membership, create a member and rename the role" {
  with_web((ada, lee) => {
    _ = load(ada, "flo", "a")
    asked = ask(lee, "adw", ">gus@Birch >flo:2029-12-31 =Site")
    expect effects(asked)
      == ["flo -d:2030-12-31 -w:2030-12-31 +d:2029-12-31 +w:2029-12-31", "new gus +a +d +w"]
    expect asked.int_at("saves") == -1 and lee.get("/people/gus").status() == 404

    expect approve_shown(ada, asked).status() == 200
    site = lee.get(role("adw"))
    expect site.text_at("name") == "Site" and site.int_at("people") == 5
    expect site.json_at("members.4") == `{"person":"gus","company":"Birch","until":null}`
    expect lee.get("/people/flo").json_at("grants")
      == `[{"repository":"a","permission":"write","until":null}]`
  })
}

test "a fingerprint is good for as long as the effects are the same, and no longer" {
  with_web((ada, lee) => {
    (with_ci, with_gus) = (ask(lee, "adw", "+c"), ask(lee, "adw", ">gus@Acme"))
    renaming = ask(lee, "adw", "=Site")
    _ = load(ada, "ann", "k")
    expect approve_shown(ada, with_ci).status() == 200
    expect lee.get("/changes").text_at("changes.0.role") == bundle("acdw").id()
    expect refusal(approve_shown(ada, with_gus)) == "409 stale"
    expect lee.get("/people/gus").status() == 404

    again = ada.get(change(with_gus))
    expect effects(again) == ["new gus +a +c +d +w"]
    expect approve_shown(ada, again).status() == 200 and approve_shown(ada, again).status() == 404
    expect approve_shown(ada, renaming).text_at("role") == bundle("acdw").id()
  })
}

test "a change is stale if just an end date has moved, or its newcomer is known by now" {
  with_web((ada, lee) => {
    _ = load(ada, "bo", "c", "2029-06-30")
    (with_ci, with_gus) = (ask(lee, "adw", "+c"), ask(lee, "adw", ">gus@Acme"))
    _ = load(ada, "bo", "c", "2029-07-01")
    _ = load(ada, "gus", "k")
    for asked in [with_ci, with_gus] { expect refusal(approve_shown(ada, asked)) == "409 stale" }
  })
}

test "waiting changes outlast a restart, and one that no longer fits is refused but stays listed" {
  with_web((ada, lee) => {
    (first, second) = (ask(lee, "adw", "<bo"), ask(lee, "adw", "<bo"))
    kill()
    start([])
    expect waiting(lee) == [change(first), change(second)]
    expect approve_shown(ada, first).status() == 200 and waiting(lee) == [change(second)]
    expect refusal(lee.get(change(second))) == "409 does_not_fit"
    expect refusal(approve_shown(ada, second)) == "409 does_not_fit"
    expect new_user("lou", "lead").delete(change(second)).status() == 403
    expect lee.delete(change(second)).status() == 204
  })
}

test "what's been decided or loaded since a change was asked for refuses its approval" {
  with_web((ada, lee) => {
    asked = ["-w", "=Ops", ">gus@Acme"].map(words => ask(lee, "adw", words))
    _ = load(ada, "gus hal ivy", "a d", company: "Birch")
    expect set_name(lee, "ad", "Ops").status() == 204
    for at, code in ["decided", "name_taken", "other_company"] {
      expect refusal(lee.get(change(asked[at]))) == "409 {code}"
      expect refusal(approve_shown(ada, asked[at])) == "409 {code}"
    }

    expect waiting(lee).size == 3 and lee.delete("{proposal("ad")}/name").status() == 204
    expect approve_shown(ada, asked[0]).status() == 200
  })
}

test "near misses and proposals go by the role as it now is" {
  with_web((ada, lee) => {
    _ = load(ada, "di", "a d")
    offer = first_offer(lee, "adw")
    asked = ask(lee, "adw", "-w >di")
    expect effects(asked) == ["ann -w", "bo -w", "cy -w", "flo -w:2030-12-31"]
    expect asked.int_at("saves") == 2 and approve_shown(ada, asked).status() == 200
    expect lee.get(role("ad")).int_at("people") == 5 and totals(lee).0 == 7
    expect lee.get("{role("ad")}/near-misses").int_at("near_misses.size") == 0
    for path in [offer, offer.replace(role("adw"), role("ad"))] {
      expect ada.post("{path}/approve", "").status() == 404
    }

    // The old bundle wasn't rejected.
    _ = load(ada, "gus hal ivy jo", "a d w")
    expect proposed(lee) == ["adw x4 saves 5"]
  })
}

test "a membership that has ended gains and loses rights with its past date, and can be renewed" {
  with_web((ada, lee) => {
    expect approve_shown(ada, ask(lee, "adw", ">bo:2027-03-01 <ann <cy <flo")).status() == 200
    _ = load(ada, "bo", "c", "2027-02-01")
    wait(16h)
    asked = ask(lee, "adw", "+c -w")
    expect effects(asked) == ["bo -c:2027-02-01 -w:2027-03-01 +c:2027-03-01"]
    expect asked.int_at("saves") == 1 and approve_shown(ada, asked).status() == 200
    expect effects(ask(lee, "acd", ">bo"))
      == ["bo -a:2027-03-01 -c:2027-03-01 -d:2027-03-01 +a +c +d"]
  })
}

// With `only: []` there are no faults, and just the order of the server's tasks changes.
test "when approvals race a drop and a dissolution, a change is made once or not at all" {
  with_web((ada, lee) => {
    (asked, before) = (ask(lee, "adw", "+c <bo"), rights_of(lee, "ann bo"))
    statuses = simulate(only: [], () => tasks.map_index(4, i => match i {
      0 | 1 => approve_shown(ada, asked).status()
      2 => lee.delete(change(asked)).status()
      else => ada.delete(role("adw")).status()
    }))

    expect statuses.all(status => status is 200 | 204 | 404) and waiting(lee).is_empty()
    if statuses[..2].has(200) {
      expect statuses.count(status => status == 404) == 3
      expect lee.get(role("acdw")).int_at("people") == 3 and rights_of(lee, "bo") == ["[]"]
    } else {
      expect statuses[3] == 204 and rights_of(lee, "ann bo") == before
    }
  })
}

test "when two changes race, nobody gets what neither of them showed" {
  with_web((ada, lee) => {
    asked = [ask(lee, "adw", "+c"), ask(lee, "adw", ">gus@Acme")]
    replies = simulate(only: [], () => tasks.map_index(3, i => match i {
      0 | 1 => approve_shown(ada, asked[i])
      else => ask(lee, "adw", "=Site")
    }))

    is_ci_first = replies[0].status() == 200
    expect refusal(replies[if is_ci_first { 1 } else { 0 }]) == "409 stale"
    expect (lee.get("/people/gus").status() == 200) != is_ci_first
    expect lee.get("/people/ann").int_at("effective.size") == if is_ci_first { 4 } else { 3 }
    expect waiting(lee).size == if replies[2].status() == 201 { 2 } else { 1 }
    expect waiting(lee).all(path => lee.get(path).status() == 200)
  })
}

// Ann, Bo and Cy are in the role Web, and Di, Ed and Hal are in Ops.
fn with_web_and_ops(scene: fn(TestClient, TestClient)) {
  with_staff((ada, lee) => {
    add_role(ada, "Web", "ann bo cy", "a d w")
    add_role(ada, "Ops", "di ed hal", "i o")
    expect totals(lee).0 == 11
    scene(ada, lee)
  })
}

// Whether the answer has just these changes, in order, and a role for each word of `roles`.
fn is_approved(answer: Reply, asked: [Reply], roles: Str) -> Bool {
  listed = List.filled_by(asked.size, at => {
    role_id = bundle(roles.words().list()[at]).id()
    json.object().put("id", asked[at].text_at("id")).put("role", role_id).finish()
  })

  answer.status() == 200 and answer.body == "\{\"approved\":[{listed.join(",")}]}"
}

fn everything(client: TestClient) -> List<Text> {
  var paths: List<Text> = ["/people", "/roles", "/decisions", "/changes"]
  for name in "ann bo cy di ed gus hal".words() {
    paths += ["/people/{name}", "/people/{name}/history"]
  }

  paths.map(path => copy client.get(path).body)
}

// Approves changes that should be refused, and so alter nothing. Returns the refusal and its field.
fn refusal_of_all(client: TestClient, asked: [Reply]) -> Text {
  before = everything(client)
  reply = approve_all(client, asked)
  expect everything(client) == before
  "{refusal(reply)} {reply.text_at("field")}"
}

test "one approval moves someone from one role to another, and outlasts a restart" {
  with_web_and_ops((ada, lee) => {
    asked = [ask(lee, "adw", "<bo"), ask(lee, "io", ">bo")]
    expect is_approved(approve_all(ada, asked), asked, "adw io")
    for _ in 0..2 {
      expect rights_of(lee, "bo") == rights_of(lee, "di")
      expect history_of(lee, "bo")[1..] == ["role_took by ada", "role_gave by ada"]
      expect totals(lee).0 == 11 and waiting(lee).is_empty()
      kill()
      start([])
    }

    expect refusal_of_all(ada, asked) == "404 not_found changes[0]"
  })
}

test "each change is answered with its role's last id, which those left waiting follow too" {
  with_web_and_ops((ada, lee) => {
    asked = [ask(lee, "adw", "=Site"), ask(lee, "adw", "+c"), ask(lee, "io", "<hal")]
    with_gus = ask(lee, "adw", ">gus@Acme")
    expect is_approved(approve_all(ada, asked), asked, "acdw acdw io")
    site = lee.get(role("acdw"))
    expect site.text_at("name") == "Site" and lee.get(role("adw")).status() == 404
    expect site.int_at("rights.size") == 4 and site.int_at("people") == 3
    expect lee.get(role("io")).int_at("people") == 2
    expect waiting(lee) == [change(with_gus)] and lee.get("/people/gus").status() == 404
    expect lee.get("/changes").text_at("changes.0.role") == bundle("acdw").id()
  })
}

test "a role may end up with the id that another had when the list arrived" {
  with_web_and_ops((ada, lee) => {
    asked = [ask(lee, "adw", "+c"), ask(lee, "io", "+ad -i"), ask(lee, "io", "+w -o")]
    left = [ask(lee, "adw", "=Site"), ask(lee, "io", "=Data")]
    expect is_approved(approve_all(ada, asked), asked, "acdw adw adw")
    expect lee.get(role("adw")).text_at("name") == "Ops"
    expect left.map(each => lee.get(change(each)).text_at("role"))
      == [bundle("acdw").id(), bundle("adw").id()]
  })
}

test "one stale change refuses the whole list" {
  with_web_and_ops((ada, lee) => {
    asked = [ask(lee, "adw", "<bo"), ask(lee, "io", "+c")]
    _ = load(ada, "di", "c")
    expect refusal_of_all(ada, asked) == "409 stale changes[1]"
    expect waiting(lee).size == 2 and totals(lee).0 == 12
    expect approve_all(ada, [asked[0], ada.get(change(asked[1]))]).status() == 200
    expect totals(lee).0 == 11
  })
}

test "a change that those before it make impossible gets the usual refusal" {
  with_web_and_ops((ada, lee) => {
    names = [ask(lee, "adw", "=Site"), ask(lee, "io", "=site")]
    expect refusal_of_all(ada, names) == "409 name_taken changes[1]"
    expect refusal_of_all(ada, [ask(lee, "adw", "<bo"), ask(lee, "adw", "<bo")])
      == "409 does_not_fit changes[1]"
    expect refusal_of_all(ada, [ask(lee, "adw", "-w"), ask(lee, "io", "+ad -io")])
      == "409 decided changes[1]"
    expect refusal_of_all(ada, [ask(lee, "adw", ">gus@Acme"), ask(lee, "io", ">gus@Birch")])
      == "409 other_company changes[1]"
    expect is_approved(approve_all(ada, names[1..]), names[1..], "io")
  })
}

test "every change has to be possible alone, before any is made" {
  with_web_and_ops((ada, lee) => {
    (to_site, to_data) = (ask(lee, "adw", "=Site"), ask(lee, "adw", "=Data"))
    (freeing, taking) = (ask(lee, "io", "=Infra"), ask(lee, "io", "=Site"))
    expect approve_shown(ada, taking).status() == 200
    expect refusal_of_all(ada, [freeing, to_site]) == "409 name_taken changes[1]"

    // The second would be refused too, but only once the first was made.
    expect refusal_of_all(ada, [to_data, ask(lee, "io", "=Data"), taking, to_site])
      == "404 not_found changes[2]"
  })
}

test "a list is for administrators, and has 1 to 50 changes that are waiting" {
  with_web_and_ops((ada, lee) => {
    asked = ask(lee, "adw", "<bo")
    before = everything(lee)
    expect approve_all(lee, [asked]).status() == 403
    expect approve_all(anonymous(), [asked]).status() == 401
    expect approve_all(ada, []).status() == 400 and approve_all(ada, [asked, asked]).status() == 400

    (id, fingerprint) = (asked.text_at("id"), asked.text_at("fingerprint"))
    expect approve_listed(ada, [(id, fingerprint), (id, "another")]).status() == 400
    unknown = List.filled_by(51, at => ("{at}", copy fingerprint))
    expect approve_listed(ada, unknown).status() == 400
    expect approve_listed(ada, unknown[1..]).status() == 404
    for other in ["unknown", "", "x".repeat(100_000)] {
      reply = approve_listed(ada, [(id, fingerprint), (other, fingerprint)])
      expect reply.status() == 404 and reply.text_at("field") == "changes[1]"
    }

    expect everything(lee) == before
  })
}

test "changes aren't approved together if one would then give or take other than it showed" {
  with_web_and_ops((ada, lee) => {
    // Gus would gain ci. Bo would gain it and lose it, or never gain it. Di's would end on another
    // day. Both changes would give it to Bo, so the second would give less.
    for (letters, words, other_letters, other_words) in [
      ("adw", "+c", "adw", ">gus@Acme"),
      ("adw", "+c", "adw", "<bo"),
      ("io", "+c", "io", ">di:2030-12-31"),
      ("adw", "+c", "io", ">bo +c"),
    ] {
      (one, other) = (ask(lee, letters, words), ask(lee, other_letters, other_words))
      expect refusal_of_all(ada, [one, other]) == "409 stale changes[1]"
      expect refusal_of_all(ada, [other, one]) == "409 stale changes[1]"
    }

    // Once both roles give docs, Ann would lose it by leaving both, and Bo would keep it by moving.
    expect approve_shown(ada, ask(lee, "io", "+d >ann")).status() == 200
    leaving = [ask(lee, "adw", "<ann"), ask(lee, "dio", "<ann")]
    expect leaving.map(each => effects(each)) == [["ann -a -w"], ["ann -i -o"]]
    expect refusal_of_all(ada, leaving) == "409 stale changes[1]"
    expect approve_all(ada, leaving).text_at("message").contains("approve it apart")
    expect refusal_of_all(ada, [ask(lee, "adw", "<bo"), ask(lee, "dio", ">bo")])
      == "409 stale changes[1]"
  })
}

test "one list can put someone unknown in two roles, but not once they're known" {
  with_web_and_ops((ada, lee) => {
    asked = [ask(lee, "adw", ">gus@Acme"), ask(lee, "io", ">gus@Acme")]
    expect asked.map(each => effects(each)) == [["new gus +a +d +w"], ["new gus +i +o"]]
    _ = load(ada, "gus", "k")
    expect refusal_of_all(ada, asked) == "409 stale changes[0]"

    expect ada.delete("/people/gus").status() == 204
    expect is_approved(approve_all(ada, asked), asked, "adw io")
    expect lee.get("/people/gus").int_at("effective.size") == 5
    expect history_of(lee, "gus")[2..] == ["role_gave by ada", "role_gave by ada"]
  })
}

// Something of each row that moving Bo and renaming a role would change.
fn outline(client: TestClient) -> List<Text> {
  rights_of(client, "ann bo di")
    + history_of(client, "bo")
    + waiting(client)
    + [client.get("/roles").body]
}

// This runs many times, with a crash, a power loss, a full disk or a failed sync at each write.
test "whatever fails, a list is made whole or not at all, and is kept if it was acknowledged" {
  with_web_and_ops((ada, lee) => {
    asked = [ask(lee, "adw", "<bo"), ask(lee, "io", ">bo"), ask(lee, "adw", "=Site")]
    expect ask(lee, "io", "+c").status() == 201
    (before, keyed) = (outline(lee), ada.with_header("idempotency-key", "key"))
    reply = simulate(() => approve_all(keyed, asked))
    seen = outline(lee)

    // Sending it again finishes the job, if it wasn't done.
    expect is_approved(approve_all(keyed, asked), asked, "adw io adw")
    expect rights_of(lee, "bo") == rights_of(lee, "di") and history_of(lee, "bo").size == 3
    expect seen == outline(lee) or (seen == before and reply.end is not :status(200))
  })
}

test "when lists that share a change race a drop, at most one is made, and never seen half made" {
  with_web_and_ops((ada, lee) => {
    (leaving, joining) = (ask(lee, "adw", "<bo"), ask(lee, "io", ">bo"))
    renaming = ask(lee, "adw", "=Site")
    (web, ops) = (rights_of(lee, "ann")[0], rights_of(lee, "di")[0])
    replies = simulate(only: [], () => tasks.map_index(4, i => match i {
      0 => approve_all(ada, [leaving, joining])
      1 => approve_all(ada, [renaming, joining, leaving])
      2 => lee.delete(change(joining))
      else => lee.get("/people/bo")
    }))

    statuses = replies[..3].map(reply => reply.status())
    expect statuses.sorted() is [200 | 204, 404, 404]
    expect [web, ops].has(replies[3].json_at("effective"))
    expect rights_of(lee, "bo")[0] == if statuses.has(200) { ops } else { web }
    expect (lee.get(role("adw")).text_at("name") == "Site") == (statuses[1] == 200)
    expect waiting(lee) == match statuses {
      [200, _, _] => [change(renaming)]
      [_, 200, _] => []
      else => [change(leaving), change(renaming)]
    }
  })
}
