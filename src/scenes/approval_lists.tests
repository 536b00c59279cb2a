// Approving several changes at once.
import json
import tasks
import server/scenarios { Reply, TestClient, anonymous, kill, start }
import /src/samples { bundle }
import ./helpers {
  add_role, approve_all, approve_listed, approve_shown, ask, change, effects, history_of, load,
  refusal, rights_of, role, totals, waiting, with_staff,
}

with scenarios

// Ann, Bo and Cy are in the role Web, and Di, Ed and Hal are in Ops.
fn with_web_and_ops(scene: fn(TestClient, TestClient)) {
  with_staff((ada, lee) => {
    add_role(ada, "Web", "ann bo cy", "a d w")
    add_role(ada, "Ops", "di ed hal", "i o")
    expect totals(lee).0 == 11
    scene(ada, lee)
  })
}

// Whether the answer has just these changes, in order, and a role for each word of `roles`.
fn is_approved(answer: Reply, asked: [Reply], roles: Str) -> Bool {
  listed = List.filled_by(asked.size, at => {
    role_id = bundle(roles.words().list()[at]).id()
    json.object().put("id", asked[at].text_at("id")).put("role", role_id).finish()
  })

  answer.status() == 200 and answer.body == "\{\"approved\":[{listed.join(",")}]}"
}

fn everything(client: TestClient) -> List<Text> {
  var paths: List<Text> = ["/people", "/roles", "/decisions", "/changes"]
  for name in "ann bo cy di ed gus hal".words() {
    paths += ["/people/{name}", "/people/{name}/history"]
  }

  paths.map(path => copy client.get(path).body)
}

// Approves changes that should be refused, and so alter nothing. Returns the refusal and its field.
fn refusal_of_all(client: TestClient, asked: [Reply]) -> Text {
  before = everything(client)
  reply = approve_all(client, asked)
  expect everything(client) == before
  "{refusal(reply)} {reply.text_at("field")}"
}

test "one approval moves someone from one role to another, and outlasts a restart" {
  with_web_and_ops((ada, lee) => {
    asked = [ask(lee, "adw", "<bo"), ask(lee, "io", ">bo")]
    expect is_approved(approve_all(ada, asked), asked, "adw io")
    for _ in 0..2 {
      expect rights_of(lee, "bo") == rights_of(lee, "di")
      expect history_of(lee, "bo")[1..] == ["role_took by ada", "role_gave by ada"]
      expect totals(lee).0 == 11 and waiting(lee).is_empty()
      kill()
      start([])
    }

    expect refusal_of_all(ada, asked) == "404 not_found changes[0]"
  })
}

test "each change is answered with its role's last id, which those left waiting follow too" {
  with_web_and_ops((ada, lee) => {
    asked = [ask(lee, "adw", "=Site"), ask(lee, "adw", "+c"), ask(lee, "io", "<hal")]
    with_gus = ask(lee, "adw", ">gus@Acme")
    expect is_approved(approve_all(ada, asked), asked, "acdw acdw io")
    site = lee.get(role("acdw"))
    expect site.text_at("name") == "Site" and lee.get(role("adw")).status() == 404
    expect site.int_at("rights.size") == 4 and site.int_at("people") == 3
    expect lee.get(role("io")).int_at("people") == 2
    expect waiting(lee) == [change(with_gus)] and lee.get("/people/gus").status() == 404
    expect lee.get("/changes").text_at("changes.0.role") == bundle("acdw").id()
  })
}

test "a role may end up with the id that another had when the list arrived" {
  with_web_and_ops((ada, lee) => {
    asked = [ask(lee, "adw", "+c"), ask(lee, "io", "+ad -i"), ask(lee, "io", "+w -o")]
    left = [ask(lee, "adw", "=Site"), ask(lee, "io", "=Data")]
    expect is_approved(approve_all(ada, asked), asked, "acdw adw adw")
    expect lee.get(role("adw")).text_at("name") == "Ops"
    expect left.map(each => lee.get(change(each)).text_at("role"))
      == [bundle("acdw").id(), bundle("adw").id()]
  })
}

test "one stale change refuses the whole list" {
  with_web_and_ops((ada, lee) => {
    asked = [ask(lee, "adw", "<bo"), ask(lee, "io", "+c")]
    _ = load(ada, "di", "c")
    expect refusal_of_all(ada, asked) == "409 stale changes[1]"
    expect waiting(lee).size == 2 and totals(lee).0 == 12
    expect approve_all(ada, [asked[0], ada.get(change(asked[1]))]).status() == 200
    expect totals(lee).0 == 11
  })
}

test "a change that those before it make impossible gets the usual refusal" {
  with_web_and_ops((ada, lee) => {
    names = [ask(lee, "adw", "=Site"), ask(lee, "io", "=site")]
    expect refusal_of_all(ada, names) == "409 name_taken changes[1]"
    expect refusal_of_all(ada, [ask(lee, "adw", "<bo"), ask(lee, "adw", "<bo")])
      == "409 does_not_fit changes[1]"
    expect refusal_of_all(ada, [ask(lee, "adw", "-w"), ask(lee, "io", "+ad -io")])
      == "409 decided changes[1]"
    expect refusal_of_all(ada, [ask(lee, "adw", ">gus@Acme"), ask(lee, "io", ">gus@Birch")])
      == "409 other_company changes[1]"
    expect is_approved(approve_all(ada, names[1..]), names[1..], "io")
  })
}

test "every change has to be possible alone, before any is made" {
  with_web_and_ops((ada, lee) => {
    (to_site, to_data) = (ask(lee, "adw", "=Site"), ask(lee, "adw", "=Data"))
    (freeing, taking) = (ask(lee, "io", "=Infra"), ask(lee, "io", "=Site"))
    expect approve_shown(ada, taking).status() == 200
    expect refusal_of_all(ada, [freeing, to_site]) == "409 name_taken changes[1]"

    // The second would be refused too, but only once the first was made.
    expect refusal_of_all(ada, [to_data, ask(lee, "io", "=Data"), taking, to_site])
      == "404 not_found changes[2]"
  })
}

test "a list is for administrators, and has 1 to 50 changes that are waiting" {
  with_web_and_ops((ada, lee) => {
    asked = ask(lee, "adw", "<bo")
    before = everything(lee)
    expect approve_all(lee, [asked]).status() == 403
    expect approve_all(anonymous(), [asked]).status() == 401
    expect approve_all(ada, []).status() == 400 and approve_all(ada, [asked, asked]).status() == 400

    (id, fingerprint) = (asked.text_at("id"), asked.text_at("fingerprint"))
    expect approve_listed(ada, [(id, fingerprint), (id, "another")]).status() == 400
    unknown = List.filled_by(51, at => ("{at}", copy fingerprint))
    expect approve_listed(ada, unknown).status() == 400
    expect approve_listed(ada, unknown[1..]).status() == 404
    for other in ["unknown", "", "x".repeat(100_000)] {
      reply = approve_listed(ada, [(id, fingerprint), (other, fingerprint)])
      expect reply.status() == 404 and reply.text_at("field") == "changes[1]"
    }

    expect everything(lee) == before
  })
}

test "changes aren't approved together if one would then give or take other than it showed" {
  with_web_and_ops((ada, lee) => {
    // Gus would gain ci. Bo would gain it and lose it, or never gain it. Di's would end on another
    // day. Both changes would give it to Bo, so the second would give less.
    for (letters, words, other_letters, other_words) in [
      ("adw", "+c", "adw", ">gus@Acme"),
      ("adw", "+c", "adw", "<bo"),
      ("io", "+c", "io", ">di:2030-12-31"),
      ("adw", "+c", "io", ">bo +c"),
    ] {
      (one, other) = (ask(lee, letters, words), ask(lee, other_letters, other_words))
      expect refusal_of_all(ada, [one, other]) == "409 stale changes[1]"
      expect refusal_of_all(ada, [other, one]) == "409 stale changes[1]"
    }

    // Once both roles give docs, Ann would lose it by leaving both, and Bo would keep it by moving.
    expect approve_shown(ada, ask(lee, "io", "+d >ann")).status() == 200
    leaving = [ask(lee, "adw", "<ann"), ask(lee, "dio", "<ann")]
    expect leaving.map(each => effects(each)) == [["ann -a -w"], ["ann -i -o"]]
    expect refusal_of_all(ada, leaving) == "409 stale changes[1]"
    expect approve_all(ada, leaving).text_at("message").contains("approve it apart")
    expect refusal_of_all(ada, [ask(lee, "adw", "<bo"), ask(lee, "dio", ">bo")])
      == "409 stale changes[1]"
  })
}

test "one list can put someone unknown in two roles, but not once they're known" {
  with_web_and_ops((ada, lee) => {
    asked = [ask(lee, "adw", ">gus@Acme"), ask(lee, "io", ">gus@Acme")]
    expect asked.map(each => effects(each)) == [["new gus +a +d +w"], ["new gus +i +o"]]
    _ = load(ada, "gus", "k")
    expect refusal_of_all(ada, asked) == "409 stale changes[0]"

    expect ada.delete("/people/gus").status() == 204
    expect is_approved(approve_all(ada, asked), asked, "adw io")
    expect lee.get("/people/gus").int_at("effective.size") == 5
    expect history_of(lee, "gus")[2..] == ["role_gave by ada", "role_gave by ada"]
  })
}

// Something of each row that moving Bo and renaming a role would change.
fn outline(client: TestClient) -> List<Text> {
  rights_of(client, "ann bo di")
    + history_of(client, "bo")
    + waiting(client)
    + [client.get("/roles").body]
}

// This runs many times, with a crash, a power loss, a full disk or a failed sync at each write.
test "whatever fails, a list is made whole or not at all, and is kept if it was acknowledged" {
  with_web_and_ops((ada, lee) => {
    asked = [ask(lee, "adw", "<bo"), ask(lee, "io", ">bo"), ask(lee, "adw", "=Site")]
    expect ask(lee, "io", "+c").status() == 201
    (before, keyed) = (outline(lee), ada.with_header("idempotency-key", "key"))
    reply = simulate(() => approve_all(keyed, asked))
    seen = outline(lee)

    // Sending it again finishes the job, if it wasn't done.
    expect is_approved(approve_all(keyed, asked), asked, "adw io adw")
    expect rights_of(lee, "bo") == rights_of(lee, "di") and history_of(lee, "bo").size == 3
    expect seen == outline(lee) or (seen == before and reply.end is not :status(200))
  })
}

test "when lists that share a change race a drop, at most one is made, and never seen half made" {
  with_web_and_ops((ada, lee) => {
    (leaving, joining) = (ask(lee, "adw", "<bo"), ask(lee, "io", ">bo"))
    renaming = ask(lee, "adw", "=Site")
    (web, ops) = (rights_of(lee, "ann")[0], rights_of(lee, "di")[0])
    replies = simulate(only: [], () => tasks.map_index(4, i => match i {
      0 => approve_all(ada, [leaving, joining])
      1 => approve_all(ada, [renaming, joining, leaving])
      2 => lee.delete(change(joining))
      else => lee.get("/people/bo")
    }))

    statuses = replies[..3].map(reply => reply.status())
    expect statuses.sorted() is [200 | 204, 404, 404]
    expect [web, ops].has(replies[3].json_at("effective"))
    expect rights_of(lee, "bo")[0] == if statuses.has(200) { ops } else { web }
    expect (lee.get(role("adw")).text_at("name") == "Site") == (statuses[1] == 200)
    expect waiting(lee) == match statuses {
      [200, _, _] => [change(renaming)]
      [_, 200, _] => []
      else => [change(leaving), change(renaming)]
    }
  })
}
