// Who may call each route, and what a guest can learn.
import json
import server/access_test { Customer }
import server/request_search
import server/scenarios { TestClient, anonymous }
import server/two_worlds
import /src/samples { right }
import ./helpers {
  Part, add_account, adopt, approve_all, approve_shown, ask, change, id_of, load, log_in, new_user,
  proposal, role, split_into, with_server,
}

with scenarios

// Sends each kind of decision once, and leaves a role, near misses and a proposal for the next.
fn set_up_roles(admin: TestClient, name: Str) {
  repositories = ["a", "b", "c", "d", "e", "f", "g", "h"].map(letter => "{name}-{letter}")
  _ = load(admin, "{name}-1 {name}-2", repositories.join(" "), company: name)
  parts = [repositories[..3], repositories[3..6]].map(part => {
    Part { name: part[0], rights: part.map(each => right(each)) }
  })

  // Another customer's proposal may be listed first, if someone has named it.
  whole_id = id_of(repositories.join(" "))
  expect admin.get("/proposals").contains(whole_id)
  split_up = split_into(admin, "/proposals/{whole_id}", parts)
  (kept, dissolved) = (split_up.text_at("parts.0.id"), split_up.text_at("parts.1.id"))
  for id in [kept, dissolved] {
    expect admin.post("/proposals/{id}/adopt", "").status() == 200
  }

  expect admin.delete("/roles/{dissolved}").status() == 204
  naming = "/proposals/{admin.get("/proposals").text_at("proposals.0.id")}/name"
  expect admin.put(naming, `{"name":"For now"}`).status() == 204
  expect admin.delete(naming).status() == 204

  _ = load(admin, "{name}-3 {name}-4 {name}-5 {name}-6", repositories[..2].join(" "), company: name)
  for verdict in ["approve", "decline"] {
    offers = "/roles/{kept}/near-misses"
    expect admin.post("{offers}/{admin.get(offers).text_at("near_misses.0.id")}/{verdict}", "")
        .status()
      == 204
  }

  newcomer = json.object().put("person", "{name}-7").put("company", name).finish()
  asked =
    List.filled_by(3, _ => admin.post("/roles/{kept}/changes", "\{\"add_people\":[{newcomer}]}"))
  expect admin.delete(change(asked[0])).status() == 204
  expect approve_shown(admin, asked[1]).status() == 200
  renaming = admin.post("/roles/{kept}/changes", json.object().put("name", name).finish())
  expect approve_all(admin, [renaming]).status() == 200
}

// Everyone works on the same data, so what's left to test is guests, ranks and those who have left.
fn set_up_customer(name: Str) -> Customer {
  (olga, admin, lead) =
    (log_in("olga"), new_user("{name}-admin", "administrator"), new_user("{name}-lead", "lead"))
  spare_id = add_account(olga, "{name}-spare", "administrator").text_at("id")
  set_up_roles(admin, name)
  Customer {
    people: [admin, lead],
    refused: [
      (
        lead,
        "POST DELETE /grants /people/* /roles/* /accounts/* /proposals/:id/adopt /changes/:id/approve /changes/approve except /roles/:id/changes",
      ),
    ],
    leavers: [(log_in("{name}-spare"), olga.new_request("DELETE", "/accounts/{spare_id}", ""))],
  }
}

test "a guest can read nothing" {
  with_server(() => {
    olga = log_in("olga")
    _ = load(olga, "ann bo", "a b c")
    _ = load(olga, "cy di", "x y z")
    expect adopt(olga, "abc").status() == 200
    paths: List<Text> = [
      "/accounts",
      "/people",
      "/people/ann",
      "/people/ann/history",
      "/proposals",
      proposal("xyz"),
      "/decisions",
      "/roles",
      role("abc"),
      "{role("abc")}/near-misses",
      "/changes",
      change(ask(olga, "abc", "<bo")),
    ]

    for path in paths {
      expect olga.get(path).status() == 200 and anonymous().get(path).status() == 401
    }
  })
}

test "a guest can't tell whether anyone holds anything, even from a refusal" {
  two_worlds.run(with_server, worlds => {
    olga = log_in("olga")
    _ = worlds.secretly(owner: olga, outsiders: [anonymous()], () => load(olga, "ann bo", "a b c"))
    _ = anonymous().post("/login", `{"name":"ann","password":"a guess at hers"}`)
    worlds.also_get(["/people/ann", "/people/ann/history", proposal("abc"), "/healthz"])
  })
}

test "no route lets in a guest, or lets a team lead change who holds what" {
  set_time_limit(5m)
  access_test.run(with_server, set_up_customer, [:shared("/*")])
}

test "no sequence of requests breaks a rule" (seed: request_search.Seed) {
  set_time_limit(120s)
  request_search.run(with_server, seed, set_up_customer)
}
