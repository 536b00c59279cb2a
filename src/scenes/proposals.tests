// Listing, rejecting and naming proposals.
import server/scenarios { kill, start, wait }
import ./helpers {
  add_role, adopt, id_of, load, log_in, new_user, proposal, proposed, refusal, reject, reject_first,
  rights_of, set_name, totals, with_server,
}

with scenarios

test "a proposal shows who from each company would join, and until when" {
  with_server(() => {
    olga = log_in("olga")
    expect proposed(olga).is_empty()
    _ = load(olga, "ann bo", "a b c")
    _ = load(olga, "cy", "a b c d", "2027-06-30", company: "Birch")
    plan = olga.get("/proposals")
    expect plan.int_at("assignments") == 10 and plan.int_at("if_all_adopted") == 7
    expect olga.get(proposal("abc")).json_at("members.2")
      == `{"person":"cy","company":"Birch","until":"2027-06-30","replaces":3}`
    expect olga.get(proposal("ab")).status() == 404
  })
}

test "a grant counts through its last day in UTC, and no longer" {
  with_server(() => {
    olga = log_in("olga")
    _ = load(olga, "ann bo", "a b c", "2027-03-01")
    wait(14h + 58m)  // A scene begins just after 09:00 on that day.
    expect proposed(olga) == ["abc x2 saves 1"]
    wait(2m)
    expect proposed(olga).is_empty() and totals(olga) == (6, 6)
  })
}

test "a rejected bundle stays rejected after a restart, however many more people have it" {
  with_server(() => {
    (olga, lee) = (log_in("olga"), new_user("lee", "lead"))
    _ = load(olga, "ann bo cy di", "a b c")
    _ = load(olga, "ed", "a b")
    expect proposed(lee) == ["abc x4 saves 5"]
    for _ in 0..2 {
      expect lee.with_header("idempotency-key", "k").post("{proposal("abc")}/reject", "").status()
        == 204
    }

    expect proposed(lee) == ["ab x5 saves 3"]
    expect lee.get("/decisions").text_at("decisions.0.by") == "lee"

    kill()
    start([])
    _ = load(olga, "flo gus", "c b a")
    expect proposed(lee) == ["ab x7 saves 5"]

    // With one more right it's a different bundle.
    _ = load(olga, "ann bo cy di flo gus", "d")
    expect proposed(lee) == ["abcd x6 saves 14"]
  })
}

const six_people = "ann bo cy di ed flo"

test "each bundle of four shared rights has to be rejected by itself, the largest first" {
  with_server(() => {
    olga = log_in("olga")
    _ = load(olga, six_people, "a b d w")
    var rejected = Set<Text>()
    for size in [4, 3, 3, 3, 3, 2, 2, 2, 2, 2, 2] {
      expect totals(olga).1 < 24
      expect reject_first(olga) is some(letters) and letters.size == size and rejected.add(letters)
    }

    expect proposed(olga).is_empty() and totals(olga) == (24, 24)
  })
}

test "a lead who keeps one right out of a role is offered the others, after a restart too" {
  with_server(() => {
    (olga, lee) = (log_in("olga"), new_user("lee", "lead"))
    _ = load(olga, six_people, "a d w")
    while reject_first(lee, "a") is not none {}
    expect proposed(lee) == ["dw x6 saves 4"] and totals(lee) == (18, 14)
    kill()
    start([])
    expect proposed(lee) == ["dw x6 saves 4"] and totals(lee) == (18, 14)
  })
}

test "rejections leave another team's proposal alone" {
  with_server(() => {
    olga = log_in("olga")
    _ = load(olga, six_people, "a d w")
    _ = load(olga, "gus hal ivy", "i o")
    while reject_first(olga, "a") is not none { expect proposed(olga).has("io x3 saves 1") }
    expect proposed(olga) == ["dw x6 saves 4", "io x3 saves 1"] and totals(olga) == (24, 19)
  })
}

test "what rejections leave can be adopted by people whose rights end on different days" {
  with_server(() => {
    olga = log_in("olga")
    _ = load(olga, "ann", "a d w", "2030-01-31")
    _ = load(olga, "bo", "a d w", "2030-06-30")
    _ = load(olga, "cy", "a d w")
    before = rights_of(olga, "ann bo cy")
    while reject_first(olga, "a") is not none {}
    expect proposed(olga) == ["dw x3 saves 1"]
    expect adopt(olga, "dw").body == `{"joined":3,"saved":1}`
    expect rights_of(olga, "ann bo cy") == before
  })
}

test "a rejection doesn't bring up a bundle that saves nothing" {
  with_server(() => {
    olga = log_in("olga")
    _ = load(olga, "ann bo", "a d w")
    expect proposed(olga) == ["adw x2 saves 1"]
    expect reject(olga, "adw").status() == 204 and proposed(olga).is_empty()
  })
}

test "a named proposal stands until its name is withdrawn, and no two share a name" {
  with_server(() => {
    (olga, lee) = (log_in("olga"), new_user("lee", "lead"))
    _ = load(olga, "ann bo cy", "a b c")
    expect set_name(lee, "abc", "Payments").status() == 204
    _ = load(olga, "ann bo cy", "d e")
    expect proposed(lee) == ["abc x3 saves 3", "de x3 saves 1"]
    expect set_name(lee, "de", "PAYMENTS").text_at("error") == "name_taken"
    expect set_name(lee, "abc", "Billing").status() == 204
    expect lee.get(proposal("abc")).text_at("name") == "Billing"

    expect lee.delete("{proposal("abc")}/name").status() == 204
    expect proposed(lee) == ["abcde x3 saves 7"]

    // Withdrawing a name is no way to undo a rejection.
    expect lee.post("{proposal("abcde")}/reject", "").status() == 204
    expect lee.delete("{proposal("abcde")}/name").status() == 409
  })
}

test "a named proposal that no longer saves anything keeps its name until that's withdrawn" {
  with_server(() => {
    olga = log_in("olga")
    _ = load(olga, "ann bo cy", "a d")
    expect set_name(olga, "ad", "Docs").status() == 204
      and olga.delete("/people/cy").status() == 204
    expect proposed(olga).is_empty() and olga.post("{proposal("ad")}/adopt", "").status() == 404
    decisions = olga.get("/decisions")
    expect decisions.text_at("decisions.0.name") == "Docs"
    expect decisions.text_at("decisions.0.status") == "named"

    _ = load(olga, "di ed hal", "i o")
    expect refusal(set_name(olga, "io", "docs")) == "409 name_taken"
    expect olga.delete("{proposal("ad")}/name").status() == 204
    expect set_name(olga, "io", "docs").status() == 204
  })
}

test "each decision is listed as named, adopted or rejected" {
  with_server(() => {
    olga = log_in("olga")
    add_role(olga, "Web", "ann bo cy", "a d w")
    _ = load(olga, "di ed hal", "i o")
    _ = load(olga, "flo gus ivy", "c k")
    expect olga.get(proposal("io")).text_at("status") == "found"
    expect set_name(olga, "io", "Ops").status() == 204 and reject(olga, "ck").status() == 204
    expect olga.get(proposal("io")).text_at("status") == "named"

    decisions = olga.get("/decisions")
    statuses = Map.of(
      [0, 1, 2],
      at => (decisions.text_at("decisions.{at}.id"), decisions.text_at("decisions.{at}.status")),
    )
    expect ["i o", "a d w", "c k"].map(each => statuses[id_of(each)])
      == ["named", "adopted", "rejected"]
  })
}
