// What callers rely on in the replies of several routes: ids, pages and repeats.
import json
import server/scenarios { Reply, TestClient }
import /src/change_request { ChangeRequest }
import /src/samples { right }
import ./helpers { add_role, id_of, load, log_in, refusal, role, waiting, with_server }

with scenarios

fn ask_to_add_ci(client: TestClient, role_id: Str) -> Reply {
  client.post("/roles/{role_id}/changes", json.encode(ChangeRequest { add_rights: [right("ci")] }))
}

// Decisions and declined near misses are saved under these ids, and an approver may have been shown
// a fingerprint by an earlier build.
test "ids and fingerprints are the same in every build" {
  with_server(() => {
    olga = log_in("olga")
    add_role(olga, "Web", "ann bo cy", "api docs web")
    web = olga.get("/roles").text_at("roles.0.id")
    expect web == "e71cf51b39789fd0d338479430bb2046"

    _ = load(olga, "flo", "api docs")
    expect olga.get("/roles/{web}/near-misses").text_at("near_misses.0.id")
      == "0efa8bfe305f496a217836c435322972"
    expect ask_to_add_ci(olga, web).text_at("fingerprint") == "5a39a97d8943671f67abb69e3d5f235c"
  })
}

test "a page has 100 items, unless it's asked for 1 to 1,000" {
  with_server(() => {
    olga = log_in("olga")
    add_role(olga, "Web", "ann bo cy", "a d w")
    _ = load(olga, List.filled_by(98, at => "p{at.zero_pad(3)}").join(" "), "k")
    first = olga.get("/people")
    expect first.int_at("people.size") == 100 and first.text_at("people.99.name") == "p096"
    last = olga.get("/people?from={first.text_at("next")}")
    expect last.int_at("people.size") == 1 and last.text_at("people.0.name") == "p097"
    expect last.json_at("next") == "null"

    paths: List<Text> = [
      "/people",
      "/people/ann/history",
      "/decisions",
      "/roles",
      "{role("adw")}/near-misses",
      "/changes",
    ]
    for path in paths {
      for (limit, status) in [(0, 400), (1_001, 400), (1_000, 200)] {
        expect olga.get("{path}?limit={limit}").status() == status
      }
    }
  })
}

test "a repeated request is done once, and gets its first reply unless that was too large to keep" {
  set_time_limit(120s)
  with_server(() => {
    olga = log_in("olga")
    add_role(
      olga,
      "Web",
      List.filled_by(10_000, at => "p{at.zero_pad(4)}").join(" "),
      "api docs web",
    )
    web = id_of("api docs web")
    adding = olga.with_header("idempotency-key", "add")
    expect ask_to_add_ci(adding, web).status() == 201
    expect refusal(ask_to_add_ci(adding, web)) == "409 already_done" and waiting(olga).size == 1

    renaming = olga.with_header("idempotency-key", "rename")
    replies = List.filled_by(2, _ => renaming.post("/roles/{web}/changes", `{"name":"Site"}`))
    expect replies.all(reply => reply.status() == 201) and replies[0].body == replies[1].body
    expect waiting(olga).size == 2
  })
}
