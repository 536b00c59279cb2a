// The route with which an administrator approves a change to a role, and what that stores.
import error
import json { Json }
import server/http { Request, Response, Staff }
import server/saved_state { Tx }
import server/verbs { Verbs }
import ./effects { Effect, are_made, effects_of, fingerprint_of, storing_makes_effect }
import ./limits
import ./outcome { Impact, Outcome, work_out }
import ./rights { End, day_of }
import ./roles { Role, find_role }
import ./state { State, database }

pub fn add_routes(edit router: http.Router<Text>) {
  router.with(limits.working_out, group => group.write("POST /changes/:id/approve", approve))
}

// What a waiting change would do. Fails unless its effects are those that were `shown`.
pub fn confirm(
  state: State,
  id: Str,
  shown: Str,
  today: End,
  newcomers: Set<Text> = Set(),
) -> Outcome {
  claim if succeeds {
    every name, impact in result.people { impact.is_exact(state.people.row(name)) }
  }

  change = error.found(state.changes.get(id))
  outcome = work_out(state, find_role(state, change.role), change.request, today)
  if fingerprint_of(effects_of(outcome, newcomers)) != shown {
    fail error.conflict("its effects aren't those that were shown, so look again", code: "stale")
  }

  outcome
}

// What the store's rules need to know of `count` approvals: that many changes have stopped waiting,
// there are as many roles as there were, and no rejection was touched.
pub spec fn has_settled(count: Int, before: State, after: State) -> Bool {
  after.changes.size() == before.changes.size() - count
    and after.decisions.sum_change(before.decisions, decision => decision.roles()) == 0
    and every id: Text {
      if before.decisions.row(id)?.status is some(:rejected) {
        identical(after.decisions.row(id), before.decisions.row(id))
      }
    }
}

// Makes a waiting change, if its effects are still those that were `shown`. Returns the role's id.
pub fn make_change(
  edit state: State,
  edit tx: Tx,
  id: Str,
  shown: Str,
  newcomers: Set<Text> = Set(),
) -> Text {
  claim if succeeds {
    any effects: List<Effect> {
      fingerprint_of(effects) == shown and are_made(effects, old state, state, newcomers)
    }
  }

  claim if succeeds { has_settled(1, old state, state) }

  outcome = confirm(state, id, shown, day_of(tx.now), newcomers)
  spec effects = effects_of(outcome, newcomers)
  old_id = role_of(state, id)
  was = find_role(state, old_id)
  if was.bundle.id() != old_id { panic("a decision is stored under its bundle's id") }
  state.changes.remove(id)
  if outcome.role != was { replace_role(edit state, tx, old_id, outcome.role) }
  update_people(edit state, edit tx, outcome.people)
  prove every effect in effects { effect.is_made(old state, state, newcomers) } by {
    storing_makes_effect(effect, outcome.people[effect.person], old state, state, newcomers)
  }

  prove fingerprint_of(effects) == shown and are_made(effects, old state, state, newcomers)
  outcome.role.bundle.id()
}

pub fn role_of(state: State, id: Str) -> Text {
  state.changes.read(id, change => copy change.role) else panic("the change is waiting")
}

fn replace_role(edit state: State, tx: Tx, old_id: Str, role: Role) {
  claim identical(state.people, (old state).people)
  claim state.changes.size() == (old state).changes.size()
  claim if succeeds
      and (old state).decisions.row(old_id)?.status is some(:adopted(_))
      and (role.bundle.id() == old_id or (old state).decisions.row(role.bundle.id()) is none) {
    has_settled(0, old state, state)
  }

  state.decisions.remove(old_id)
  state.decide(tx, role.bundle, :adopted(role.name))
  new_id = role.bundle.id()
  for id in state.changes_to(old_id) {
    _ = state.changes.update(id, change => change.role = new_id)
  }
}

fn update_people(edit state: State, edit tx: Tx, people: Map<Text, Impact>) {
  claim every name: Text {
    identical(
      state.people.row(name),
      if people.get(name) is some(impact) {
        some(impact.person)
      } else {
        (old state).people.row(name)
      },
    )
  }

  for name, impact in people {
    state.people.put(name, impact.person)
    if not impact.loses.is_empty() { state.record(edit tx, name, :role_took, impact.loses) }
    if not impact.gains.is_empty() { state.record(edit tx, name, :role_gave, impact.gains) }
  }
}

data Approval is Json { fingerprint: Text }
data Approved is Json { role: Text }

fn approve(caller: Staff<Text>, request: Request, id: Str, approval: Approval) -> Response {
  database.write(request, caller, (state, tx) => {
    http.json_of(200, Approved { role: make_change(edit state, edit tx, id, approval.fingerprint) })
  })
}
