// The route with which an administrator approves several changes, all or none.
import error
import json { Json }
import server/http { Request, Response, Staff }
import server/saved_state { Tx }
import server/verbs { Verbs }
import ./approvals { carry_out, confirm, has_settled }
import ./changes { prospect_of }
import ./effects { Effect, are_made, effects_of, fingerprint_of }
import ./limits
import ./rights { Right, day_of, end_of }
import ./state { State, database }

pub fn add_routes(edit router: http.Router<Text>) {
  router.with(
    limits.approving_a_list,
    group => group.write("POST /changes/approve", approve_several),
  )
}

const max_approved = 50

data ShownChange { id: Text, fingerprint: Text }

type ShownChanges = List<ShownChange>
  where 1 <= it.size <= max_approved and Set.of(it.map(change => copy change.id)).size == it.size,
    "must be 1 to 50 changes, with no id twice"

data Approvals is Json { changes: ShownChanges }
data MadeChange { id: Text, role: Text }
data AllApproved is Json { approved: List<MadeChange> }

// The effects with that fingerprint show the person gaining the right for that day, or losing it.
spec fn ShownChange.shows(self, name: Str, right: Right, day: Int, is_gain: Bool) -> Bool {
  any effects: List<Effect> {
    fingerprint_of(effects) == @fingerprint and lists(effects, name, right, day, is_gain)
  }
}

spec fn lists(effects: [Effect], name: Str, right: Right, day: Int, is_gain: Bool) -> Bool {
  any effect in effects {
    effect.person == name
      and (if is_gain { effect.gains } else { effect.loses }).any(
        shown => shown.is_of(right) and day <= end_of(shown.until)
      )
  }
}

// Each change is confirmed twice: as if it were alone, and again as it's made, since those before
// it may have altered what it would give and take.
fn make_changes(edit state: State, edit tx: Tx, changes: [ShownChange]) -> List<MadeChange> {
  claim if succeeds {
    every change in changes {
      make_in_turn(id: change.id, shown: change.fingerprint) returned _
    }
  }

  // However they combine, nobody gains or loses a day of a right that none of them showed.
  claim if succeeds {
    every name: Text, right: Right, day: Int {
      has = state.allows(name, right, day)
      has == (old state).allows(name, right, day)
        or any change in changes { change.shows(name, right, day, has) }
    }
  }

  claim if succeeds { has_settled(changes.size, old state, state) }

  var newcomers = Set<Text>()
  for at, change in changes {
    prospect = confirm(state, change.id, change.fingerprint, day_of(tx.now)) catch e {
      fail error.with_field(e, "changes[{at}]")
    }

    for name, impact in prospect.outcome.people {
      if impact.is_new { newcomers.add(name) }
    }
  }

  var made = List<MadeChange>()
  for at, change in changes {
    invariant has_settled(at, old state, state)
    invariant every name: Text, right: Right, day: Int {
      has = state.allows(name, right, day)
      has == (old state).allows(name, right, day)
        or any done in changes[..at] { done.shows(name, right, day, has) }
    }

    old_id = role_of(state, change.id)
    new_id = make_in_turn(edit state, edit tx, change.id, change.fingerprint, newcomers) catch e {
      fail error.with_field(e, "changes[{at}]")
    }

    for edit earlier in made {
      if earlier.role == old_id { earlier.role = new_id }
    }

    made.push(MadeChange { id: change.id, role: new_id })
  }

  made
}

fn role_of(state: State, id: Str) -> Text {
  state.changes.read(id, change => copy change.role) else panic("the change is waiting")
}

// Makes a change that was confirmed alone, unless those before it have altered its effects. Returns
// the role's id. `newcomers` were unknown when the list arrived, though they may be known by now.
fn make_in_turn(edit state: State, edit tx: Tx, id: Str, shown: Str, newcomers: Set<Text>) -> Text {
  claim if succeeds {
    any effects: List<Effect> {
      fingerprint_of(effects) == shown
        and are_made(effects, old state, state)
        and every effect in effects {
          effect.is_new
            == ((old state).people.row(effect.person) is none or newcomers.has(effect.person))
        }
    }
  }

  claim if succeeds { has_settled(1, old state, state) }

  prospect = prospect_of(state, id, day_of(tx.now))
  if fingerprint_of(marked_as_new(effects_of(prospect.outcome), newcomers)) != shown {
    // Looking again wouldn't help, since the change would be shown just as it was.
    fail error.conflict(
      "those before it would alter its effects, so approve it apart",
      code: "stale",
    )
  }

  carry_out(edit state, edit tx, prospect)
}

fn marked_as_new(take effects: List<Effect>, people: Set<Text>) -> List<Effect> {
  claim result.size == (old effects).size
  claim every at, was in old effects {
    identical(result[at], Effect { ..was, is_new: was.is_new or people.has(was.person) })
  }

  for edit effect in effects {
    if people.has(effect.person) { effect.is_new = true }
  }

  effects
}

fn approve_several(caller: Staff<Text>, request: Request, approvals: Approvals) -> Response {
  database.write(request, caller, (state, tx) => {
    http.json_of(200, AllApproved {
      approved: make_changes(edit state, edit tx, approvals.changes),
    })
  })
}
