// Asking for a change to a role, and the list of those that wait.
import server/scenarios { wait }
import /src/samples { bundle }
import ./helpers {
  add_account, adopt, ask, change, effects, load, log_in, new_user, proposal, refusal, reject,
  rights_of, role, set_name, totals, waiting, with_web,
}

with scenarios

test "a change shows who would gain and lose what, and asking for it alters nothing" {
  with_web((ada, lee) => {
    _ = load(ada, "bo", "c", "2029-06-30")
    _ = load(ada, "cy", "c")
    before = (rights_of(lee, "ann bo cy flo"), lee.get(role("adw")).body)
    asked = ask(lee, "adw", "+c")
    expect asked.status() == 201 and ada.get(change(asked)).body == asked.body
    expect asked.text_at("role") == bundle("adw").id() and asked.text_at("by") == "lee"
    expect asked.json_at("request") == `{"add_rights":[{"repository":"c","permission":"write"}]}`
    expect effects(asked) == ["ann +c", "bo -c:2029-06-30 +c", "flo +c:2030-12-31"]
    expect asked.json_at("effects.0.gains")
      == `[{"repository":"c","permission":"write","until":null}]`
    expect asked.int_at("saves") == 1

    expect ask(ada, "adw", "-a <bo >gus@Birch =Site").status() == 201
    expect (rights_of(lee, "ann bo cy flo"), lee.get(role("adw")).body) == before
    expect totals(lee).0 == 9 and lee.get("/people/gus").status() == 404
  })
}

test "a change that doesn't fit, or would make a rejected bundle, is refused" {
  with_web((ada, lee) => {
    _ = load(ada, "di ed hal", "a d")
    expect reject(lee, "ad").status() == 204
    expect refusal(ask(lee, "adw", "-w")) == "409 decided"
    for words in ["-dw", "+a", "-x", "<di", "<gus", ">di:2020-01-01", ">gus", "-w <di"] {
      expect refusal(ask(lee, "adw", words)) == "409 does_not_fit"
    }

    expect ask(lee, "adw", "").status() == 400 and ask(lee, "adw", ">bo <bo").status() == 400
    namesake = ask(lee, "adw", ">ed@Acme >di@Birch")
    expect refusal(namesake) == refusal(load(ada, "di", "a", company: "Birch"))
    expect namesake.text_at("field") == "add_people[1].person"
    expect ask(lee, "ad", "+c").status() == 404
    expect waiting(lee).is_empty()
  })
}

test "a role can't take the rights or the name of another role, or of a named proposal" {
  with_web((ada, lee) => {
    _ = load(ada, "di ed hal", "a i o")
    expect set_name(lee, "aio", "Ops").status() == 204
    for is_adopted in [false, true] {
      if is_adopted {
        expect ada.post("{proposal("aio")}/adopt", "").status() == 200
      }

      expect refusal(ask(lee, "adw", "+io -dw")) == "409 decided"
      expect refusal(ask(lee, "adw", "=OPS")) == "409 name_taken"
      expect refusal(ask(lee, "adw", "+c =OPS")) == "409 name_taken"
    }

    expect ask(lee, "adw", "+c =WEB").status() == 201
  })
}

test "waiting changes are paged oldest first, and there's room for 200" {
  set_time_limit(120s)
  with_web((ada, lee) => {
    asked = List.filled_by(200, at => change(ask(lee, "adw", "=Web{at}")))
    expect refusal(ask(ada, "adw", "+c")) == "409 over_quota"
    expect refusal(ask(lee, "adw", "+a")) == "409 does_not_fit"
    expect waiting(ada) == asked and lee.get(asked[199]).status() == 200

    second = lee.get("/changes?limit=1&from={lee.get("/changes?limit=1").text_at("next")}")
    (id, web) = (lee.get(asked[1]).text_at("id"), bundle("adw").id())
    expect second.json_at("changes")
      == "[\{\"id\":\"{id}\",\"role\":\"{web}\",\"by\":\"lee\",\"request\":\{\"name\":\"Web1\"}}]"
    expect lee.delete(asked[0]).status() == 204 and ask(ada, "adw", "+c").status() == 201
  })
}

test "a change is dropped only by an administrator, or by the account that asked" {
  with_web((ada, lee) => {
    lou_id = add_account(ada, "lou", "lead").text_at("id")
    (lees, lous) = (change(ask(lee, "adw", "<bo")), change(ask(log_in("lou"), "adw", "<cy")))
    expect lee.delete(lous).status() == 403
    expect lee.delete(lees).status() == 204 and lee.delete(lees).status() == 404

    expect ada.delete("/accounts/{lou_id}").status() == 204
    expect new_user("lou", "lead").delete(lous).status() == 403
    expect waiting(lee) == [lous] and lee.get(lous).text_at("by") == "lou"
    expect ada.delete(lous).status() == 204 and waiting(lee).is_empty()
  })
}

test "a change stays listed once its last day has passed, but is refused" {
  with_web((_, lee) => {
    expect refusal(ask(lee, "adw", ">bo:2027-02-28")) == "409 does_not_fit"
    asked = change(ask(lee, "adw", ">bo:2027-03-01"))
    wait(14h + 58m)  // A scene begins just after 09:00 on that day.
    expect lee.get(asked).status() == 200
    wait(2m)
    expect refusal(lee.get(asked)) == "409 does_not_fit" and waiting(lee) == [asked]
  })
}

test "dissolving a role drops its waiting changes, and no other role's" {
  with_web((ada, lee) => {
    _ = load(ada, "di ed hal", "i o")
    expect adopt(ada, "io").status() == 200
    (renaming, other) = (ask(lee, "adw", "=Site"), ask(lee, "io", "+c"))
    expect effects(renaming).is_empty() and renaming.int_at("saves") == 0
    expect ada.delete(role("adw")).status() == 204 and adopt(ada, "adw").status() == 200
    expect waiting(lee) == [change(other)] and lee.get(change(renaming)).status() == 404
  })
}
