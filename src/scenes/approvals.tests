// Approving one change to a role.
import tasks
import server/scenarios { kill, start, wait }
import /src/samples { bundle }
import ./helpers {
  add_role, adopt, approve_shown, ask, change, effects, first_offer, history_of, load, log_in,
  new_user, proposal, proposed, refusal, rights_of, role, set_name, totals, waiting, with_staff,
  with_web,
}

with scenarios

test "an approved right replaces the members' grants, and gives the role a new id" {
  with_web((ada, lee) => {
    _ = load(ada, "bo", "c", "2029-06-30")
    _ = load(ada, "cy", "c")
    asked = ask(lee, "adw", "+c")
    expect approve_shown(lee, asked).status() == 403 and totals(lee).0 == 9
    expect approve_shown(log_in("olga"), asked).text_at("role") == bundle("acdw").id()
    expect totals(lee).0 == 8 and waiting(lee).is_empty()
    for name in ["ann", "bo", "cy", "flo"] {
      expect lee.get("/people/{name}").json_at("grants") == "[]"
    }

    expect lee.get(role("acdw")).text_at("name") == "Web" and lee.get(role("adw")).status() == 404
    expect history_of(lee, "bo")[2..] == ["role_took by olga", "role_gave by olga"]
    expect history_of(lee, "ann")[1..] == ["role_gave by olga"] and history_of(lee, "cy").size == 2

    before = rights_of(lee, "ann bo cy flo")
    expect ada.delete(role("acdw")).status() == 204 and rights_of(lee, "ann bo cy flo") == before
  })
}

test "removing a member or a right takes only what no other role gives" {
  with_web((ada, lee) => {
    _ = load(ada, "ann", "i o")
    _ = load(ada, "di ed", "d i o")
    expect adopt(ada, "dio").int_at("joined") == 3
    without_ann = ask(lee, "adw", "<ann")
    expect effects(without_ann) == ["ann -a -w"] and without_ann.int_at("saves") == 1
    expect approve_shown(ada, without_ann).text_at("role") == bundle("adw").id()
    ann = lee.get("/people/ann")
    expect ann.int_at("roles.size") == 1 and ann.text_at("roles.0.name") == "dio"

    without_docs = ask(lee, "adw", "-d")
    expect effects(without_docs) == ["bo -d", "cy -d", "flo -d:2030-12-31"]
    expect without_docs.int_at("saves") == 1
  })
}

test "one change can shorten a membership, create a member and rename the role" {
  with_web((ada, lee) => {
    _ = load(ada, "flo", "a")
    asked = ask(lee, "adw", ">gus@Birch >flo:2029-12-31 =Site")
    expect effects(asked)
      == ["flo -d:2030-12-31 -w:2030-12-31 +d:2029-12-31 +w:2029-12-31", "new gus +a +d +w"]
    expect asked.int_at("saves") == -1 and lee.get("/people/gus").status() == 404

    expect approve_shown(ada, asked).status() == 200
    site = lee.get(role("adw"))
    expect site.text_at("name") == "Site" and site.int_at("people") == 5
    expect site.json_at("members.4") == `{"person":"gus","company":"Birch","until":null}`
    expect lee.get("/people/flo").json_at("grants")
      == `[{"repository":"a","permission":"write","until":null}]`
  })
}

test "a role's decision is by whoever last approved its name or rights, and not its members" {
  with_staff((ada, lee) => {
    add_role(log_in("olga"), "Web", "ann bo cy", "a d w")
    for (words, by) in [("<bo", "olga"), ("=Site", "ada")] {
      expect approve_shown(ada, ask(lee, "adw", words)).status() == 200
      expect lee.get("/decisions").text_at("decisions.0.by") == by
    }
  })
}

test "a fingerprint is good for as long as the effects are the same, and no longer" {
  with_web((ada, lee) => {
    (with_ci, with_gus) = (ask(lee, "adw", "+c"), ask(lee, "adw", ">gus@Acme"))
    renaming = ask(lee, "adw", "=Site")
    _ = load(ada, "ann", "k")
    expect approve_shown(ada, with_ci).status() == 200
    expect lee.get("/changes").text_at("changes.0.role") == bundle("acdw").id()
    expect refusal(approve_shown(ada, with_gus)) == "409 stale"
    expect lee.get("/people/gus").status() == 404

    again = ada.get(change(with_gus))
    expect effects(again) == ["new gus +a +c +d +w"]
    expect approve_shown(ada, again).status() == 200 and approve_shown(ada, again).status() == 404
    expect approve_shown(ada, renaming).text_at("role") == bundle("acdw").id()
  })
}

test "a change is stale if just an end date has moved, or its newcomer is known by now" {
  with_web((ada, lee) => {
    _ = load(ada, "bo", "c", "2029-06-30")
    (with_ci, with_gus) = (ask(lee, "adw", "+c"), ask(lee, "adw", ">gus@Acme"))
    _ = load(ada, "bo", "c", "2029-07-01")
    _ = load(ada, "gus", "k")
    for asked in [with_ci, with_gus] { expect refusal(approve_shown(ada, asked)) == "409 stale" }
  })
}

test "waiting changes outlast a restart, and one that no longer fits is refused but stays listed" {
  with_web((ada, lee) => {
    (first, second) = (ask(lee, "adw", "<bo"), ask(lee, "adw", "<bo"))
    kill()
    start([])
    expect waiting(lee) == [change(first), change(second)]
    expect approve_shown(ada, first).status() == 200 and waiting(lee) == [change(second)]
    expect refusal(lee.get(change(second))) == "409 does_not_fit"
    expect refusal(approve_shown(ada, second)) == "409 does_not_fit"
    expect new_user("lou", "lead").delete(change(second)).status() == 403
    expect lee.delete(change(second)).status() == 204
  })
}

test "what's been decided or loaded since a change was asked for refuses its approval" {
  with_web((ada, lee) => {
    asked = ["-w", "=Ops", ">gus@Acme"].map(words => ask(lee, "adw", words))
    _ = load(ada, "gus hal ivy", "a d", company: "Birch")
    expect set_name(lee, "ad", "Ops").status() == 204
    for at, code in ["decided", "name_taken", "other_company"] {
      expect refusal(lee.get(change(asked[at]))) == "409 {code}"
      expect refusal(approve_shown(ada, asked[at])) == "409 {code}"
    }

    expect waiting(lee).size == 3 and lee.delete("{proposal("ad")}/name").status() == 204
    expect approve_shown(ada, asked[0]).status() == 200
  })
}

test "near misses and proposals go by the role as it now is" {
  with_web((ada, lee) => {
    _ = load(ada, "di", "a d")
    offer = first_offer(lee, "adw")
    asked = ask(lee, "adw", "-w >di")
    expect effects(asked) == ["ann -w", "bo -w", "cy -w", "flo -w:2030-12-31"]
    expect asked.int_at("saves") == 2 and approve_shown(ada, asked).status() == 200
    expect lee.get(role("ad")).int_at("people") == 5 and totals(lee).0 == 7
    expect lee.get("{role("ad")}/near-misses").int_at("near_misses.size") == 0
    for path in [offer, offer.replace(role("adw"), role("ad"))] {
      expect ada.post("{path}/approve", "").status() == 404
    }

    // The old bundle wasn't rejected.
    _ = load(ada, "gus hal ivy jo", "a d w")
    expect proposed(lee) == ["adw x4 saves 5"]
  })
}

test "a membership that has ended gains and loses rights with its past date, and can be renewed" {
  with_web((ada, lee) => {
    expect approve_shown(ada, ask(lee, "adw", ">bo:2027-03-01 <ann <cy <flo")).status() == 200
    _ = load(ada, "bo", "c", "2027-02-01")
    wait(16h)
    asked = ask(lee, "adw", "+c -w")
    expect effects(asked) == ["bo -c:2027-02-01 -w:2027-03-01 +c:2027-03-01"]
    expect asked.int_at("saves") == 1 and approve_shown(ada, asked).status() == 200
    expect effects(ask(lee, "acd", ">bo"))
      == ["bo -a:2027-03-01 -c:2027-03-01 -d:2027-03-01 +a +c +d"]
  })
}

// With `only: []` there are no faults, and just the order of the server's tasks changes.
test "when approvals race a drop and a dissolution, a change is made once or not at all" {
  with_web((ada, lee) => {
    (asked, before) = (ask(lee, "adw", "+c <bo"), rights_of(lee, "ann bo"))
    statuses = simulate(only: [], () => tasks.map_index(4, i => match i {
      0 | 1 => approve_shown(ada, asked).status()
      2 => lee.delete(change(asked)).status()
      else => ada.delete(role("adw")).status()
    }))

    expect statuses.all(status => status is 200 | 204 | 404) and waiting(lee).is_empty()
    if statuses[..2].has(200) {
      expect statuses.count(status => status == 404) == 3
      expect lee.get(role("acdw")).int_at("people") == 3 and rights_of(lee, "bo") == ["[]"]
    } else {
      expect statuses[3] == 204 and rights_of(lee, "ann bo") == before
    }
  })
}

test "when two changes race, nobody gets what neither of them showed" {
  with_web((ada, lee) => {
    asked = [ask(lee, "adw", "+c"), ask(lee, "adw", ">gus@Acme")]
    replies = simulate(only: [], () => tasks.map_index(3, i => match i {
      0 | 1 => approve_shown(ada, asked[i])
      else => ask(lee, "adw", "=Site")
    }))

    is_ci_first = replies[0].status() == 200
    expect refusal(replies[if is_ci_first { 1 } else { 0 }]) == "409 stale"
    expect (lee.get("/people/gus").status() == 200) != is_ci_first
    expect lee.get("/people/ann").int_at("effective.size") == if is_ci_first { 4 } else { 3 }
    expect waiting(lee).size == if replies[2].status() == 201 { 2 } else { 1 }
    expect waiting(lee).all(path => lee.get(path).status() == 200)
  })
}
