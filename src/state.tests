// These break each rule in rules.stet on purpose. The routes never do, so nothing else would
// notice if a rule were weakened or removed.
import ./ranks { owner_rank }
import ./samples { bundle, change_of, right, term }

const signed = Signature { by: "olga", at: Moment.epoch() }

fn give(edit state: State, name: Str, letter: Str, end: End) {
  var person = state.people.get(name) else Person { company: "Acme" }
  _ = person.holdings.grant([term(letter, end)])
  state.people.put(name, person)
}

fn revoke(edit state: State, name: Str, letter: Str) {
  expect state.people.update(name, person => person.holdings.revoke([right(letter)]))
}

fn note(edit state: State, name: Str, cause: Cause, letters: Str, end: End = 200) {
  terms = bundle(letters).rights.map(each => Term { right: each, end })
  state.history.put((name, "{state.history.size() + 1}"), Entry { cause, terms, signed })
}

fn decide(edit state: State, letters: Str, take status: Status) {
  state.decisions.put(bundle(letters).id(), Decision { bundle: bundle(letters), status, signed })
}

// Whether the rules let someone of that rank make an edit, when Ann and Bo have a, b and c until
// day 200, Cy is in the role pq, and the bundle xy has been rejected.
fn is_allowed(rank: Int, make_edit: fn(edit State)) -> Bool {
  var before = State {}
  for name in ["ann", "bo"] {
    for letter in ["a", "b", "c"] { give(edit before, name, letter, 200) }
  }

  for letter in ["p", "q"] { give(edit before, "cy", letter, 200) }
  join(edit before, "cy", "pq")
  decide(edit before, "pq", :adopted("Ops"))
  note(edit before, "ann", :loaded, "abc")
  decide(edit before, "xy", :rejected)
  var after = copy before
  make_edit(edit after)
  passes(before, after, rank)
}

fn passes(before: State, after: State, rank: Int) -> Bool {
  var tx = saved_state.fake_tx("olga", Moment.epoch(), rank)
  saved_state.run_rules(before, after, edit tx)
  tx.broken_rule is none
}

test "only an administrator changes what people hold" {
  rank = each(0, administrator_rank)
  expect is_allowed(rank, state => {
    give(edit state, "ann", "d", 200)
    note(edit state, "ann", :loaded, "d")
  }) == (rank == administrator_rank)
}

test "nobody gains or loses a right, or a day of one, unless their own history says why" {
  expect not is_allowed(owner_rank, state => give(edit state, "ann", "d", 200))
  expect not is_allowed(owner_rank, state => give(edit state, "ann", "a", 201))
  expect not is_allowed(owner_rank, state => state.people.remove("ann"))
  expect not is_allowed(owner_rank, state => {
    give(edit state, "bo", "d", 200)
    note(edit state, "ann", :loaded, "d")
  })
}

test "an entry for a gain has just the rights and the end that were given" {
  (cause, letters, end) = (each(Cause.all), each("d", "", "e", "de", "cd"), each(199, 200, 201))
  expect is_allowed(owner_rank, state => {
    give(edit state, "ann", "d", 200)
    note(edit state, "ann", cause, letters, End(end))
  }) == (cause is :loaded | :addition_approved | :role_gave and letters == "d" and end == 200)
}

test "an entry for a loss has just the rights that were taken, and the end that they had" {
  (cause, letters, end) = (each(Cause.all), each("a", "", "b", "ab", "ad"), each(199, 200, 201))
  expect is_allowed(owner_rank, state => {
    revoke(edit state, "ann", "a")
    note(edit state, "ann", cause, letters, End(end))
  }) == (cause is :revoked | :removal_approved | :role_took and letters == "a" and end == 200)
}

test "history doesn't tell of a change that wasn't made" {
  expect not is_allowed(owner_rank, state => note(edit state, "ann", :revoked, "a"))
  expect not is_allowed(owner_rank, state => note(edit state, "nobody", :loaded, "a"))
}

test "one change may add several entries, which are read in order" {
  expect is_allowed(owner_rank, state => {
    revoke(edit state, "cy", "p")
    note(edit state, "cy", :revoked, "p")
    give(edit state, "cy", "p", 150)
    note(edit state, "cy", :loaded, "p", 150)
  })
}

expect not is_allowed(owner_rank, state => state.history.remove(("ann", "1")))

// Whether the rules let someone gain a right when `people` have `rights_each`, but for one who has
// `spare` fewer. They always let it be taken away again.
fn has_room(people: Int, rights_each: Int, spare: Int, name: Str) -> Bool {
  var before = State {}
  for at in 0..people {
    var person = Person { company: "Acme" }
    count = Size(if at == 0 { rights_each - spare } else { rights_each })
    _ = person.holdings.grant(List.filled_by(count, number => term("{number}", 200)))
    before.people.put("p{at}", person)
  }

  var after = copy before
  give(edit after, name, "a", 200)
  note(edit after, name, :addition_approved, "a")
  var undone = copy after
  revoke(edit undone, name, "a")
  note(edit undone, name, :revoked, "a")
  expect passes(after, undone, owner_rank)
  passes(before, after, owner_rank)
}

test "nothing is added beyond the quota" {
  set_time_limit(120s)
  expect has_room(100, 1_000, 1, "p0") and not has_room(100, 1_000, 0, "p0")
  expect has_room(9_999, 1, 0, "new") and not has_room(10_000, 1, 0, "new")
}

test "a rejection is final" {
  expect is_allowed(0, state => decide(edit state, "ab", :rejected))
  expect not is_allowed(owner_rank, state => state.decisions.remove(bundle("xy").id()))
  naming = Naming { name: "Again", people: Set(), order: "1" }
  expect not is_allowed(owner_rank, state => decide(edit state, "xy", :named(naming)))
}

fn join(edit state: State, name: Str, letters: Str) {
  expect state.people.update(name, person => {
    expect person.holdings.join(bundle(letters), 100) is not none
  })
}

test "a new role has to save something, and nobody is a member of anything else" {
  expect is_allowed(
    owner_rank,
    state => for name in ["ann", "bo"] {
      join(edit state, name, "abc")
      decide(edit state, "abc", :adopted("Web"))
    },
  )
  expect not is_allowed(owner_rank, state => {
    join(edit state, "ann", "abc")
    decide(edit state, "abc", :adopted("Web"))
  })

  expect not is_allowed(owner_rank, state => join(edit state, "ann", "abc"))
  expect not is_allowed(owner_rank, state => state.decisions.remove(bundle("pq").id()))
}

fn ask(edit state: State, letters: Str) {
  state.changes.put("1", WaitingChange {
    role: bundle(letters).id(),
    request: change_of("+z"),
    asker: "1",
    by: "lee",
  })
}

test "a change waits only for a role, and not after that has gone" {
  letters = each("pq", "xy", "abc")
  expect is_allowed(0, state => ask(edit state, letters)) == (letters == "pq")

  var before = State {}
  decide(edit before, "pq", :adopted("Ops"))
  ask(edit before, "pq")
  var after = copy before
  after.decisions.remove(bundle("pq").id())
  expect not passes(before, after, owner_rank)
  after.changes.remove("1")
  expect passes(before, after, owner_rank)
}

test "only an administrator renames a role" {
  rank = each(0, administrator_rank)
  expect is_allowed(rank, state => decide(edit state, "pq", :adopted("Site")))
    == (rank == administrator_rank)
}

test "a role that saves nothing can only take another's place, as a waiting change is approved" {
  (is_replaced, is_approved) = (each(false, true), each(false, true))
  var before = State {}
  decide(edit before, "pq", :adopted("Ops"))
  ask(edit before, "pq")
  var after = copy before
  decide(edit after, "pqz", :adopted("Site"))
  if is_replaced { after.decisions.remove(bundle("pq").id()) }
  if is_approved { after.changes.remove("1") } else { ask(edit after, "pqz") }
  expect passes(before, after, owner_rank) == (is_replaced and is_approved)
}
