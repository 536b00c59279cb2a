// Offering, approving and declining near misses.
import tasks
import server/scenarios
import ./helpers {
  add_role, adopt, first_offer, history_of, load, log_in, new_user, rights_of, role,
  set_up_near_miss, with_server,
}

with scenarios

test "near misses change nothing until an administrator approves them" {
  with_server(() => {
    (olga, lee) = (log_in("olga"), new_user("lee", "lead"))
    _ = load(olga, "ann bo cy di ed flo", "a b c d")
    _ = load(olga, "bo", "x")
    _ = load(olga, "al", "a b c", "2027-06-30")
    before = rights_of(lee, "al bo")
    expect adopt(olga, "abcd").int_at("joined") == 6
    expect rights_of(lee, "al bo") == before

    offers = lee.get("{role("abcd")}/near-misses")
    expect offers.int_at("near_misses.size") == 2
    expect offers.text_at("near_misses.0.kind") == "addition"
    expect offers.json_at("near_misses.0.rights")
      == `[{"repository":"d","permission":"write","until":"2027-06-30"}]`
    expect offers.text_at("near_misses.1.kind") == "removal"
    expect offers.text_at("near_misses.1.rights.0.repository") == "x"

    expect lee.post("{first_offer(lee, "abcd")}/approve", "").status() == 403
    for _ in 0..2 {
      expect olga.post("{first_offer(lee, "abcd")}/approve", "").status() == 204
    }

    expect lee.get("/people/al").text_at("roles.0.until") == "2027-06-30"
    expect lee.get("/people/al/history").text_at("history.1.cause") == "addition_approved"
    expect rights_of(lee, "bo") == rights_of(lee, "ann")
    expect lee.get("{role("abcd")}/near-misses").int_at("near_misses.size") == 0
  })
}

test "a near miss can't be approved once it has changed, or been declined" {
  with_server(() => {
    olga = log_in("olga")
    _ = load(olga, "ann bo", "a b c")
    expect adopt(olga, "abc").status() == 200
    _ = load(olga, "cy", "a b", "2027-06-30")
    seen = first_offer(olga, "abc")

    // The addition would now be for good, and not until June.
    _ = load(olga, "cy", "a b")
    expect olga.post("{seen}/approve", "").status() == 404

    offer = first_offer(olga, "abc")
    expect olga.post("{offer}/decline", "").status() == 204
    expect olga.post("{offer}/approve", "").status() == 404
    expect olga.get("{role("abc")}/near-misses").int_at("near_misses.size") == 0
    expect olga.get("/people/cy").int_at("effective.size") == 2
  })
}

test "a near miss stays declined for someone who is loaded again, unless it's at another company" {
  with_server(() => {
    olga = log_in("olga")
    add_role(olga, "Web", "ann bo cy", "a d w")
    _ = load(olga, "flo", "a d")
    expect olga.post("{first_offer(olga, "adw")}/decline", "").status() == 204

    offers = "{role("adw")}/near-misses"
    expect olga.delete("/people/flo").status() == 204 and load(olga, "flo", "a d").status() == 200
    expect olga.get(offers).int_at("near_misses.size") == 0
    expect olga.delete("/people/flo").status() == 204
    expect load(olga, "flo", "a d", company: "Birch").status() == 200
    expect olga.get(offers).text_at("near_misses.0.kind") == "addition"
    expect history_of(olga, "flo")
      == ["loaded", "revoked", "loaded", "revoked", "loaded"].map(cause => "{cause} by olga")
  })
}

test "when approvals race a refusal and a renewal, only the change that was shown can be made" {
  with_server(() => {
    olga = log_in("olga")
    offer = set_up_near_miss(olga)
    statuses = simulate(only: [], () => tasks.map_index(4, i => match i {
      0 | 1 => olga.post("{offer}/approve", "").status()
      2 => olga.post("{offer}/decline", "").status()
      else => load(olga, "cy", "a b").status()
    }))

    expect statuses[..3].sorted() is [204 | 404, 404, 404] and statuses[3] == 200
    cy = olga.get("/people/cy")
    if statuses[..2].has(204) {
      expect cy.int_at("effective.size") == 3 and cy.text_at("effective.2.until") == "2027-06-30"
    } else {
      expect cy.int_at("effective.size") == 2
    }
  })
}
