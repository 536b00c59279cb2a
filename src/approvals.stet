// The route with which an administrator approves a change to a role, and what that stores.
import error
import json { Json }
import server/http { Request, Response, Staff }
import server/saved_state { Tx }
import server/verbs { Verbs }
import ./changes { Prospect, prospect_of }
import ./effects { Effect, are_made, effects_of, fingerprint_of, storing_makes_effect }
import ./limits
import ./outcome { Impact }
import ./rights { End, day_of }
import ./roles { Role }
import ./state { State, database }

pub fn add_routes(edit router: http.Router<Text>) {
  router.with(limits.working_out, group => group.write("POST /changes/:id/approve", approve))
}

// What a waiting change would do. Fails unless its effects are those that were `shown`.
pub fn confirm(state: State, id: Str, shown: Str, today: End) -> Prospect {
  claim if succeeds {
    result.is_current(state) and fingerprint_of(effects_of(result.outcome)) == shown
  }

  prospect = prospect_of(state, id, today)
  if fingerprint_of(effects_of(prospect.outcome)) != shown {
    fail error.conflict("its effects aren't those that were shown, so look again", code: "stale")
  }

  prospect
}

// What the store's rules need to know of `count` approvals: that many changes have stopped waiting,
// there are as many roles as there were, and no rejection was touched.
pub spec fn has_settled(count: Int, before: State, after: State) -> Bool {
  after.changes.size() == before.changes.size() - count
    and after.decisions.sum_change(before.decisions, decision => decision.roles()) == 0
    and every id: Text {
      if before.decisions.row(id)?.status is some(:rejected) {
        identical(after.decisions.row(id), before.decisions.row(id))
      }
    }
}

// Makes a waiting change, if its effects are still those that were `shown`. Returns the role's id.
fn make_change(edit state: State, edit tx: Tx, id: Str, shown: Str) -> Text {
  claim if succeeds {
    any effects: List<Effect> {
      fingerprint_of(effects) == shown
        and are_made(effects, old state, state)
        and every effect in effects {
          effect.is_new == ((old state).people.row(effect.person) is none)
        }
    }
  }

  claim if succeeds { has_settled(1, old state, state) }

  prospect = confirm(state, id, shown, day_of(tx.now))
  carry_out(edit state, edit tx, prospect)
}

// Stores the role and its people as they were worked out, and returns the role's id.
pub fn carry_out(edit state: State, edit tx: Tx, prospect: Prospect) -> Text {
  proved require prospect.is_current(state)
  claim if succeeds { are_made(effects_of(prospect.outcome), old state, state) }
  claim if succeeds { has_settled(1, old state, state) }

  Prospect { id, change, role, outcome } = prospect
  if role.bundle.id() != change.role { panic("a decision is stored under its bundle's id") }
  state.changes.remove(id)
  if outcome.role != role { replace_role(edit state, tx, change.role, outcome.role) }
  update_people(edit state, edit tx, outcome.people)
  prove every effect in effects_of(outcome) { effect.is_made(old state, state) } by {
    storing_makes_effect(effect, outcome.people[effect.person], old state, state)
  }

  outcome.role.bundle.id()
}

fn replace_role(edit state: State, tx: Tx, old_id: Str, role: Role) {
  claim identical(state.people, (old state).people)
  claim state.changes.size() == (old state).changes.size()
  claim if succeeds
      and (old state).decisions.row(old_id)?.status is some(:adopted(_))
      and (role.bundle.id() == old_id or (old state).decisions.row(role.bundle.id()) is none) {
    has_settled(0, old state, state)
  }

  state.decisions.remove(old_id)
  state.decide(tx, role.bundle, :adopted(role.name))
  new_id = role.bundle.id()
  for id in state.changes_to(old_id) {
    _ = state.changes.update(id, change => change.role = new_id)
  }
}

fn update_people(edit state: State, edit tx: Tx, people: Map<Text, Impact>) {
  claim every name: Text {
    identical(
      state.people.row(name),
      if people.get(name) is some(impact) {
        some(impact.person)
      } else {
        (old state).people.row(name)
      },
    )
  }

  for name, impact in people {
    state.people.put(name, impact.person)
    if not impact.loses.is_empty() { state.record(edit tx, name, :role_took, impact.loses) }
    if not impact.gains.is_empty() { state.record(edit tx, name, :role_gave, impact.gains) }
  }
}

data Approval is Json { fingerprint: Text }
data Approved is Json { role: Text }

fn approve(caller: Staff<Text>, request: Request, id: Str, approval: Approval) -> Response {
  database.write(request, caller, (state, tx) => {
    http.json_of(200, Approved { role: make_change(edit state, edit tx, id, approval.fingerprint) })
  })
}
