// The routes with which anyone asks for a change to a role, and an administrator approves it.
import error
import format
import json { Json }
import server/http { Request, Response, SignedIn, Staff }
import server/saved_state { Tx }
import server/verbs { Verbs }
import ./change_request { ChangeRequest }
import ./outcome { Impact, Outcome, work_out }
import ./rights { End, day_of, fingerprint }
import ./roles { Role, find_role }
import ./state { State, WaitingChange, administrator_rank, database, signature }
import ./views { Paging, TermView, term_views }

// A change may take away every right that the quota allows and give as many, which is 80 MB of
// names.
const large_effects = http.Options { cpu: 20s, memory: 1 << 30, max_body: 4 << 20 }

pub fn add_routes(edit router: http.Router<Text>) {
  router.read("GET /changes", list)
  router.write("DELETE /changes/:id", remove)
  router.with(large_effects, group => {
    group.write("POST /roles/:id/changes", add)
    group.read("GET /changes/:id", show)
    group.write("POST /changes/:id/approve", approve)
  })
}

const max_waiting = 200

data Effect is Json { person: Text, is_new: Bool, gains: List<TermView>, loses: List<TermView> }

fn effects_of(outcome: Outcome) -> List<Effect> {
  outcome.people.filter_map((person, impact) => {
    if impact.gains.is_empty() and impact.loses.is_empty() { return none }
    some(Effect {
      person,
      is_new: impact.is_new,
      gains: term_views(impact.gains),
      loses: term_views(impact.loses),
    })
  })
}

fn fingerprint_of(effects: List<Effect>) -> Text { fingerprint(json.encode(effects)) }

data ChangeView is Json { id: Text, role: Text, by: Text, request: ChangeRequest }

fn change_view(id: Str, change: WaitingChange) -> ChangeView {
  ChangeView { id, role: change.role, by: change.by, request: change.request }
}

data Changes { changes: List<ChangeView>, next: Text? }
Changes is Json { writes_null = true }

fn list(_: SignedIn<Text>, request: Request, paging: Paging) -> Changes {
  database.read(request, state => {
    page =
      state.changes.all().page(paging.from, paging.limit, (id, change) => change_view(id, change))
    Changes { changes: page.items, next: page.next }
  })
}

data Preview is Json {
  change: format.Flat<ChangeView>,
  effects: List<Effect>,
  saves: Int,
  fingerprint: Text,
}

fn preview(state: State, id: Str, today: End) -> Preview {
  change = error.found(state.changes.get(id))
  outcome = work_out(state, find_role(state, change.role), change.request, today)
  effects = effects_of(outcome)
  Preview {
    change: format.Flat { value: change_view(id, change) },
    fingerprint: fingerprint_of(effects),
    effects,
    saves: outcome.saves,
  }
}

fn show(_: SignedIn<Text>, request: Request, id: Str) -> Preview {
  today = day_of(Clock.now())
  database.read(request, state => preview(state, id, today))
}

fn add_change(edit state: State, edit tx: Tx, role: Str, request: ChangeRequest) -> Preview {
  id = tx.new_id()
  state.changes.insert(id, WaitingChange { role, request, asker: tx.user_id, by: signature(tx).by })
  shown = preview(state, id, day_of(tx.now))
  if state.changes.size() > max_waiting {
    fail error.conflict("there's room for {max_waiting} waiting changes", code: "over_quota")
  }

  shown
}

fn add(caller: SignedIn<Text>, request: Request, id: Str, wanted: ChangeRequest) -> Response {
  wanted.validate()
  database.write(request, caller, (state, tx) => {
    http.json_of(201, add_change(edit state, edit tx, id, wanted))
  })
}

// Makes a waiting change, if its effects are still those that were `shown`. Returns the role's id.
fn make_change(edit state: State, edit tx: Tx, id: Str, shown: Str) -> Text {
  change = error.found(state.changes.get(id))
  was = find_role(state, change.role)
  outcome = work_out(state, was, change.request, day_of(tx.now))
  if fingerprint_of(effects_of(outcome)) != shown {
    fail error.conflict("its effects aren't those that were shown, so look again", code: "stale")
  }

  state.changes.remove(id)
  if outcome.role != was { replace_role(edit state, tx, change.role, outcome.role) }
  update_people(edit state, edit tx, outcome.people)
  outcome.role.bundle.id()
}

fn replace_role(edit state: State, tx: Tx, old_id: Str, role: Role) {
  state.decisions.remove(old_id)
  state.decide(tx, role.bundle, :adopted(role.name))
  new_id = role.bundle.id()
  for id in state.changes_to(old_id) {
    _ = state.changes.update(id, change => change.role = new_id)
  }
}

fn update_people(edit state: State, edit tx: Tx, people: Map<Text, Impact>) {
  for name, impact in people {
    state.people.put(name, impact.person)
    if not impact.loses.is_empty() { state.record(edit tx, name, :role_took, impact.loses) }
    if not impact.gains.is_empty() { state.record(edit tx, name, :role_gave, impact.gains) }
  }
}

data Approval is Json { fingerprint: Text }
data Approved is Json { role: Text }

fn approve(caller: Staff<Text>, request: Request, id: Str, approval: Approval) -> Response {
  database.write(request, caller, (state, tx) => {
    http.json_of(200, Approved { role: make_change(edit state, edit tx, id, approval.fingerprint) })
  })
}

fn remove(caller: SignedIn<Text>, request: Request, id: Str) -> Response {
  database.write(request, caller, (state, tx) => {
    if error.found(state.changes.get(id)).asker != tx.user_id and tx.role < administrator_rank {
      fail error.forbidden("only an administrator or whoever asked can drop a change")
    }

    state.changes.remove(id)
    http.empty(204)
  })
}
