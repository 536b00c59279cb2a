// Loading, showing and revoking what people hold.
import json
import server/scenarios { anonymous, kill, start }
import /src/samples { right }
import ./helpers { load, log_in, new_user, proposal, proposed, reject, rights_of, with_server }

with scenarios

test "a load survives a crash, and loading it again adds only what lasts longer" {
  with_server(() => {
    olga = log_in("olga")
    expect load(olga, "ann bo", "api web", "2027-06-30").int_at("added") == 4
    kill()
    start([])
    expect load(olga, "ann bo", "api web", "2027-06-30").int_at("already_held") == 4
    expect load(olga, "ann", "api", "2027-06-29").int_at("added") == 0
    expect load(olga, "ann", "api").int_at("added") == 1
  })
}

test "a load with a bad grant, or a namesake from the other company, saves nothing" {
  with_server(() => {
    olga = log_in("olga")
    expect load(olga, "ann", "api").status() == 200
    namesake = load(olga, "bo ann", "web", company: "Birch")
    expect namesake.status() == 409 and namesake.text_at("field") == "grants[1].person"
    expect load(olga, "bo a/b", "web").status() == 400
    expect load(olga, "bo", "web", "2027-02-30").status() == 400
    expect load(olga, "bo", "web", company: "Acme ").status() == 400
    expect load(anonymous(), "bo", "web").status() == 401
    expect load(olga, "bo", "web").int_at("added") == 1
  })
}

test "a person's rights can be seen and revoked, and their history outlasts them" {
  with_server(() => {
    (olga, lee) = (log_in("olga"), new_user("lee", "lead"))
    _ = load(olga, "ann bo", "web api", "2027-06-30")
    expect lee.get("/people/ann").json_at("effective.0")
      == `{"repository":"api","permission":"write","until":"2027-06-30"}`
    first = lee.get("/people?limit=1")
    expect lee.get("/people?from={first.text_at("next")}").text_at("people.0.name") == "bo"

    api = `{"repository":"api","permission":"write"}`
    expect lee.post("/people/ann/revoke", api).status() == 403
    expect olga.post("/people/ann/revoke", api).status() == 204
    expect olga.post("/people/ann/revoke", api).status() == 404
    expect lee.get("/people/ann").int_at("effective.size") == 1

    expect olga.delete("/people/ann").status() == 204
    expect lee.get("/people/ann").status() == 404
    history = lee.get("/people/ann/history")
    expect history.int_at("history.size") == 3 and history.text_at("history.1.by") == "olga"
    expect history.text_at("history.2.cause") == "revoked"
    expect history.text_at("history.2.rights.0.repository") == "web"
  })
}

test "reading a repository and writing to it are different rights" {
  with_server(() => {
    olga = log_in("olga")
    _ = load(olga, "ann bo", "a b c")
    expect reject(olga, "abc").status() == 204
    _ = load(olga, "cy di", "a b c", permission: "read")
    expect proposed(olga) == ["abc x2 saves 1"] and olga.get(proposal("abc")).status() == 404

    expect load(olga, "cy", "a").int_at("added") == 1
    expect olga.post("/people/cy/revoke", json.encode(right("a"))).status() == 204
    expect rights_of(olga, "cy") == rights_of(olga, "di")
    expect olga.get("/people/cy").text_at("effective.0.permission") == "read"
  })
}
