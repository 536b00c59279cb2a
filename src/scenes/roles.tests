// Adopting, showing and dissolving roles.
import tasks
import server/scenarios
import ./helpers {
  add_role, adopt, approve_shown, ask, load, log_in, new_user, proposal, proposed, refusal,
  rights_of, role, set_name, split, totals, with_server,
}

with scenarios

test "adopting and dissolving a role leave everyone's rights and end dates as they were" {
  with_server(() => {
    (olga, lee) = (log_in("olga"), new_user("lee", "lead"))
    _ = load(olga, "ann", "a b c x")
    _ = load(olga, "al amy", "a b c")
    _ = load(olga, "bo cy", "a b c", "2027-06-30")
    _ = load(olga, "cy", "c", "2027-12-31")
    _ = load(olga, "di", "a b")
    (before, cy) = (rights_of(lee, "ann al amy bo cy di"), lee.get("/people/cy").body)

    expect olga.post("{proposal("abc")}/adopt", "").text_at("error") == "unnamed"
    expect set_name(lee, "abc", "Web").status() == 204
    expect lee.post("{proposal("abc")}/adopt", "").status() == 403
    expect olga.post("{proposal("abc")}/adopt", "").body == `{"joined":5,"saved":6}`
    expect rights_of(lee, "ann al amy bo cy di") == before
    expect lee.get("/proposals").int_at("assignments") == 12
    expect lee.get("/people/cy").json_at("grants")
      == `[{"repository":"c","permission":"write","until":"2027-12-31"}]`

    expect lee.delete(role("abc")).status() == 403
    expect olga.delete(role("abc")).status() == 204
    expect rights_of(lee, "ann al amy bo cy di") == before and lee.get("/people/cy").body == cy
    expect lee.get("/proposals").int_at("assignments") == 18
  })
}

test "a role takes in people who are loaded later, and loading its members again adds nothing" {
  with_server(() => {
    olga = log_in("olga")
    _ = load(olga, "ann bo", "a b c")
    expect adopt(olga, "abc").status() == 200 and proposed(olga).is_empty()
    expect load(olga, "ann bo cy", "a b c").int_at("added") == 3
    expect olga.get(proposal("abc")).text_at("status") == "adopted"
    expect olga.post("{proposal("abc")}/reject", "").text_at("error") == "adopted"
    expect olga.post("{proposal("abc")}/adopt", "").body == `{"joined":1,"saved":2}`
  })
}

test "a role lists its members, and revoking one of its rights takes just that person out" {
  with_server(() => {
    (olga, lee) = (log_in("olga"), new_user("lee", "lead"))
    _ = load(olga, "ann bo", "a b c", "2027-06-30")
    _ = load(olga, "cy di", "x y z")
    expect adopt(olga, "abc").status() == 200 and set_name(lee, "xyz", "Later").status() == 204
    expect lee.get("/roles").int_at("roles.size") == 1 and lee.get(role("xyz")).status() == 404
    expect lee.get(role("abc")).json_at("members.1")
      == `{"person":"bo","company":"Acme","until":"2027-06-30"}`
    expect lee.get("/people/bo").text_at("roles.0.name") == "abc"

    expect olga.post("/people/bo/revoke", `{"repository":"b","permission":"write"}`).status() == 204
    bo = lee.get("/people/bo")
    expect bo.int_at("roles.size") == 0 and bo.int_at("effective.size") == 2
    expect lee.get("/roles").int_at("roles.0.people") == 1
    expect lee.get("/people/ann").int_at("effective.size") == 3
  })
}

test "a role stays with no members, and is proposed again for someone who fits" {
  with_server(() => {
    olga = log_in("olga")
    add_role(olga, "Web", "ann bo cy", "a d w")
    expect approve_shown(olga, ask(olga, "adw", "<ann <bo <cy")).status() == 200
    expect olga.get("/roles").int_at("roles.0.people") == 0 and totals(olga).0 == 3

    _ = load(olga, "di", "a d w")
    web = olga.get(proposal("adw"))
    expect proposed(olga) == ["adw x1 saves 2"]
    expect web.text_at("name") == "Web" and web.text_at("status") == "adopted"
    expect refusal(olga.delete("{proposal("adw")}/name")) == "409 adopted"
    expect olga.post("{proposal("adw")}/adopt", "").body == `{"joined":1,"saved":2}`
    expect totals(olga).0 == 4
  })
}

// With `only: []` there are no faults, and just the order of the server's tasks changes. Each of
// these routes finds its proposal before its change begins.
test "when an adoption, a rejection and a split race, just one of them happens" {
  with_server(() => {
    (olga, lee) = (log_in("olga"), new_user("lee", "lead"))
    _ = load(olga, "ann bo cy", "a b c d")
    expect set_name(lee, "abcd", "Web").status() == 204
    before = rights_of(lee, "ann bo cy")
    statuses = simulate(only: [], () => tasks.map_index(4, i => match i {
      0 | 1 => olga.post("{proposal("abcd")}/adopt", "").status()
      2 => lee.post("{proposal("abcd")}/reject", "").status()
      else => split(lee, "abcd", "ab cd").status()
    }))

    expect statuses.count(status => status < 300) == 1
    expect statuses.all(status => status is 200 | 204 | 404 | 409)
    expect (lee.get(role("abcd")).status() == 200) == statuses[..2].has(200)
    expect rights_of(lee, "ann bo cy") == before
  })
}

test "an adoption never gives back a right that's revoked at the same time" {
  with_server(() => {
    olga = log_in("olga")
    _ = load(olga, "ann bo", "a b c")
    expect set_name(olga, "abc", "Web").status() == 204
    statuses = simulate(only: [], () => tasks.map_index(2, i => match i {
      0 => olga.post("{proposal("abc")}/adopt", "").status()
      else => olga.post("/people/bo/revoke", `{"repository":"c","permission":"write"}`).status()
    }))

    expect statuses[0] is 200 | 404 | 409 and statuses[1] == 204
    expect olga.get("/people/bo").int_at("effective.size") == 2
    expect olga.get("/people/ann").int_at("effective.size") == 3
  })
}
