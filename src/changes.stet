// The routes with which anyone asks for a change to a role, and sees those that are waiting.
import error
import format
import json { Json }
import server/http { Request, Response, SignedIn }
import server/saved_state { Tx }
import server/verbs { Verbs }
import ./change_request { ChangeRequest }
import ./effects { Effect, effects_of, fingerprint_of }
import ./limits
import ./outcome { Outcome, work_out }
import ./ranks { administrator_rank }
import ./rights { End, day_of }
import ./roles { Role, find_role }
import ./state { State, WaitingChange, database, signature }
import ./views { Paging }

pub fn add_routes(edit router: http.Router<Text>) {
  router.read("GET /changes", list)
  router.write("DELETE /changes/:id", remove)
  router.with(limits.working_out, group => {
    group.write("POST /roles/:id/changes", add)
    group.read("GET /changes/:id", show)
  })
}

const max_waiting = 200

data ChangeView is Json { id: Text, role: Text, by: Text, request: ChangeRequest }

fn change_view(id: Str, change: WaitingChange) -> ChangeView {
  ChangeView { id, role: change.role, by: change.by, request: change.request }
}

data Changes { changes: List<ChangeView>, next: Text? }
Changes is Json { writes_null = true }

fn list(_: SignedIn<Text>, request: Request, paging: Paging) -> Changes {
  database.read(request, state => {
    page =
      state.changes.all().page(paging.from, paging.limit, (id, change) => change_view(id, change))
    Changes { changes: page.items, next: page.next }
  })
}

// A waiting change, its role as it is now, and what approving it would do.
pub data Prospect { id: Text, change: WaitingChange, role: Role, outcome: Outcome }

// It was worked out from this state.
pub spec fn Prospect.is_current(self, state: State) -> Bool {
  state.changes.row(@id) is not none
    and state.decisions.row(@change.role)?.status is some(:adopted(_))
    and (@outcome.role.bundle == @role.bundle or state.status(@outcome.role.bundle) is none)
    and every name, impact in @outcome.people { impact.is_exact(state.people.row(name)) }
}

pub fn prospect_of(state: State, id: Str, today: End) -> Prospect {
  claim if succeeds { result.id == id and result.is_current(state) }

  change = error.found(state.changes.get(id))
  role = find_role(state, change.role)
  outcome = work_out(state, role, change.request, today)
  Prospect { id, change, role, outcome }
}

data Preview is Json {
  change: format.Flat<ChangeView>,
  effects: List<Effect>,
  saves: Int,
  fingerprint: Text,
}

fn preview(state: State, id: Str, today: End) -> Preview {
  claim if succeeds { result.fingerprint == fingerprint_of(result.effects) }

  Prospect { change, outcome, .. } = prospect_of(state, id, today)
  effects = effects_of(outcome)
  Preview {
    change: format.Flat { value: change_view(id, change) },
    fingerprint: fingerprint_of(effects),
    effects,
    saves: outcome.saves,
  }
}

fn show(_: SignedIn<Text>, request: Request, id: Str) -> Preview {
  today = day_of(Clock.now())
  database.read(request, state => preview(state, id, today))
}

fn add_change(edit state: State, edit tx: Tx, role: Str, request: ChangeRequest) -> Preview {
  claim identical(state, State { ..old state, changes: state.changes })

  id = tx.new_id()
  state.changes.insert(id, WaitingChange { role, request, asker: tx.user_id, by: signature(tx).by })
  shown = preview(state, id, day_of(tx.now))
  if state.changes.size() > max_waiting {
    fail error.conflict("there's room for {max_waiting} waiting changes", code: "over_quota")
  }

  shown
}

fn add(caller: SignedIn<Text>, request: Request, id: Str, wanted: ChangeRequest) -> Response {
  wanted.validate()
  database.write(request, caller, (state, tx) => {
    http.json_of(201, add_change(edit state, edit tx, id, wanted))
  })
}

fn remove(caller: SignedIn<Text>, request: Request, id: Str) -> Response {
  database.write(request, caller, (state, tx) => {
    if error.found(state.changes.get(id)).asker != tx.user_id and tx.role < administrator_rank {
      fail error.forbidden("only an administrator or whoever asked can drop a change")
    }

    state.changes.remove(id)
    http.empty(204)
  })
}
