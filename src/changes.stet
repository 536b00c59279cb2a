// The routes with which anyone asks for a change to a role, and an administrator approves it.
import error
import format
import json { Json }
import server/http { Request, Response, SignedIn, Staff }
import server/saved_state { Tx }
import server/verbs { Verbs }
import ./change_request { ChangeRequest }
import ./limits
import ./outcome { Impact, Outcome, work_out }
import ./rights { End, Right, day_of, end_of, fingerprint }
import ./roles { Role, find_role }
import ./state { State, WaitingChange, administrator_rank, database, signature }
import ./views { Paging, TermView, shows, term_views }

pub fn add_routes(edit router: http.Router<Text>) {
  router.read("GET /changes", list)
  router.write("DELETE /changes/:id", remove)
  router.with(limits.working_out, group => {
    group.write("POST /roles/:id/changes", add)
    group.read("GET /changes/:id", show)
    group.write("POST /changes/:id/approve", approve)
  })

  router.with(
    limits.approving_a_list,
    group => group.write("POST /changes/approve", approve_several),
  )
}

const max_waiting = 200

data Effect is Json { person: Text, is_new: Bool, gains: List<TermView>, loses: List<TermView> }

// Its person gains and loses just the entries that it lists, which have the true end dates.
spec fn Effect.is_made(self, before: State, after: State, newcomers: Set<Text>) -> Bool {
  @is_new == (before.people.row(@person) is none or newcomers.has(@person))
    and every right: Right, day: Int {
      (had, has) = (before.allows(@person, right, day), after.allows(@person, right, day))
      has
          == (@gains.any(shown => shown.is_of(right) and day <= end_of(shown.until))
            or (had and not @loses.any(shown => shown.is_of(right))))
        and @loses.all(shown => not shown.is_of(right) or had == (day <= end_of(shown.until)))
        and @gains.all(shown => not shown.is_of(right) or has == (day <= end_of(shown.until)))
    }
}

// Each effect is made, and everyone else has just the rights that they had.
spec fn are_made(effects: [Effect], before: State, after: State, newcomers: Set<Text>) -> Bool {
  (every effect in effects { effect.is_made(before, after, newcomers) })
    and every name: Text, right: Right, day: Int {
      effects.any(effect => effect.person == name)
        or after.allows(name, right, day) == before.allows(name, right, day)
    }
}

spec fn Effect.is_of(self, impact: Impact, newcomers: Set<Text>) -> Bool {
  @is_new == (impact.is_new or newcomers.has(@person))
    and shows(@gains, impact.gains)
    and shows(@loses, impact.loses)
}

proof fn storing_makes_effect(
  effect: Effect,
  impact: Impact,
  before: State,
  after: State,
  newcomers: Set<Text>,
) {
  require effect.is_of(impact, newcomers), impact.is_exact(before.people.row(effect.person))
  require after.people.row(effect.person) is some(person) and identical(person, impact.person)
  claim effect.is_made(before, after, newcomers)
}

// `newcomers` still count as new, though an earlier change in the same request has created them.
fn effects_of(outcome: Outcome, newcomers: Set<Text> = Set()) -> List<Effect> {
  claim every effect in result {
    outcome.people.get(effect.person) is some(impact) and effect.is_of(impact, newcomers)
  }

  claim every name, impact in outcome.people {
    (impact.gains.is_empty() and impact.loses.is_empty())
      or result.any(effect => effect.person == name)
  }

  outcome.people.filter_map((person, impact) => {
    if impact.gains.is_empty() and impact.loses.is_empty() { return none }
    some(Effect {
      person,
      is_new: impact.is_new or newcomers.has(person),
      gains: term_views(impact.gains),
      loses: term_views(impact.loses),
    })
  })
}

fn fingerprint_of(effects: List<Effect>) -> Text { fingerprint(json.encode(effects)) }

data ChangeView is Json { id: Text, role: Text, by: Text, request: ChangeRequest }

fn change_view(id: Str, change: WaitingChange) -> ChangeView {
  ChangeView { id, role: change.role, by: change.by, request: change.request }
}

data Changes { changes: List<ChangeView>, next: Text? }
Changes is Json { writes_null = true }

fn list(_: SignedIn<Text>, request: Request, paging: Paging) -> Changes {
  database.read(request, state => {
    page =
      state.changes.all().page(paging.from, paging.limit, (id, change) => change_view(id, change))
    Changes { changes: page.items, next: page.next }
  })
}

data Preview is Json {
  change: format.Flat<ChangeView>,
  effects: List<Effect>,
  saves: Int,
  fingerprint: Text,
}

fn preview(state: State, id: Str, today: End) -> Preview {
  claim if succeeds { result.fingerprint == fingerprint_of(result.effects) }

  change = error.found(state.changes.get(id))
  outcome = work_out(state, find_role(state, change.role), change.request, today)
  effects = effects_of(outcome)
  Preview {
    change: format.Flat { value: change_view(id, change) },
    fingerprint: fingerprint_of(effects),
    effects,
    saves: outcome.saves,
  }
}

fn show(_: SignedIn<Text>, request: Request, id: Str) -> Preview {
  today = day_of(Clock.now())
  database.read(request, state => preview(state, id, today))
}

fn add_change(edit state: State, edit tx: Tx, role: Str, request: ChangeRequest) -> Preview {
  claim identical(state, State { ..old state, changes: state.changes })

  id = tx.new_id()
  state.changes.insert(id, WaitingChange { role, request, asker: tx.user_id, by: signature(tx).by })
  shown = preview(state, id, day_of(tx.now))
  if state.changes.size() > max_waiting {
    fail error.conflict("there's room for {max_waiting} waiting changes", code: "over_quota")
  }

  shown
}

fn add(caller: SignedIn<Text>, request: Request, id: Str, wanted: ChangeRequest) -> Response {
  wanted.validate()
  database.write(request, caller, (state, tx) => {
    http.json_of(201, add_change(edit state, edit tx, id, wanted))
  })
}

// What a waiting change would do. Fails unless its effects are those that were `shown`.
fn confirm(state: State, id: Str, shown: Str, today: End, newcomers: Set<Text> = Set()) -> Outcome {
  claim if succeeds {
    every name, impact in result.people { impact.is_exact(state.people.row(name)) }
  }

  change = error.found(state.changes.get(id))
  outcome = work_out(state, find_role(state, change.role), change.request, today)
  if fingerprint_of(effects_of(outcome, newcomers)) != shown {
    fail error.conflict("its effects aren't those that were shown, so look again", code: "stale")
  }

  outcome
}

// What the store's rules need to know of `count` approvals: that many changes have stopped waiting,
// there are as many roles as there were, and no rejection was touched.
spec fn has_settled(count: Int, before: State, after: State) -> Bool {
  after.changes.size() == before.changes.size() - count
    and after.decisions.sum_change(before.decisions, decision => decision.roles()) == 0
    and every id: Text {
      if before.decisions.row(id)?.status is some(:rejected) {
        identical(after.decisions.row(id), before.decisions.row(id))
      }
    }
}

// Makes a waiting change, if its effects are still those that were `shown`. Returns the role's id.
fn make_change(
  edit state: State,
  edit tx: Tx,
  id: Str,
  shown: Str,
  newcomers: Set<Text> = Set(),
) -> Text {
  claim if succeeds {
    any effects: List<Effect> {
      fingerprint_of(effects) == shown and are_made(effects, old state, state, newcomers)
    }
  }

  claim if succeeds { has_settled(1, old state, state) }

  outcome = confirm(state, id, shown, day_of(tx.now), newcomers)
  spec effects = effects_of(outcome, newcomers)
  old_id = role_of(state, id)
  was = find_role(state, old_id)
  if was.bundle.id() != old_id { panic("a decision is stored under its bundle's id") }
  state.changes.remove(id)
  if outcome.role != was { replace_role(edit state, tx, old_id, outcome.role) }
  update_people(edit state, edit tx, outcome.people)
  prove every effect in effects { effect.is_made(old state, state, newcomers) } by {
    storing_makes_effect(effect, outcome.people[effect.person], old state, state, newcomers)
  }

  prove fingerprint_of(effects) == shown and are_made(effects, old state, state, newcomers)
  outcome.role.bundle.id()
}

fn role_of(state: State, id: Str) -> Text {
  state.changes.read(id, change => copy change.role) else panic("the change is waiting")
}

fn replace_role(edit state: State, tx: Tx, old_id: Str, role: Role) {
  claim identical(state.people, (old state).people)
  claim state.changes.size() == (old state).changes.size()
  claim if succeeds
      and (old state).decisions.row(old_id)?.status is some(:adopted(_))
      and (role.bundle.id() == old_id or (old state).decisions.row(role.bundle.id()) is none) {
    has_settled(0, old state, state)
  }

  state.decisions.remove(old_id)
  state.decide(tx, role.bundle, :adopted(role.name))
  new_id = role.bundle.id()
  for id in state.changes_to(old_id) {
    _ = state.changes.update(id, change => change.role = new_id)
  }
}

fn update_people(edit state: State, edit tx: Tx, people: Map<Text, Impact>) {
  claim every name: Text {
    identical(
      state.people.row(name),
      if people.get(name) is some(impact) {
        some(impact.person)
      } else {
        (old state).people.row(name)
      },
    )
  }

  for name, impact in people {
    state.people.put(name, impact.person)
    if not impact.loses.is_empty() { state.record(edit tx, name, :role_took, impact.loses) }
    if not impact.gains.is_empty() { state.record(edit tx, name, :role_gave, impact.gains) }
  }
}

data Approval is Json { fingerprint: Text }
data Approved is Json { role: Text }

fn approve(caller: Staff<Text>, request: Request, id: Str, approval: Approval) -> Response {
  database.write(request, caller, (state, tx) => {
    http.json_of(200, Approved { role: make_change(edit state, edit tx, id, approval.fingerprint) })
  })
}

const max_approved = 50

data ShownChange { id: Text, fingerprint: Text }

type ShownChanges = List<ShownChange>
  where 1 <= it.size <= max_approved and Set.of(it.map(change => copy change.id)).size == it.size,
    "must be 1 to 50 changes, with no id twice"

data Approvals is Json { changes: ShownChanges }
data MadeChange { id: Text, role: Text }
data AllApproved is Json { approved: List<MadeChange> }

// The effects with that fingerprint show the person gaining the right for that day, or losing it.
spec fn ShownChange.shows(self, name: Str, right: Right, day: Int, is_gain: Bool) -> Bool {
  any effects: List<Effect> {
    fingerprint_of(effects) == @fingerprint and lists(effects, name, right, day, is_gain)
  }
}

spec fn lists(effects: [Effect], name: Str, right: Right, day: Int, is_gain: Bool) -> Bool {
  any effect in effects {
    effect.person == name
      and (if is_gain { effect.gains } else { effect.loses }).any(
        shown => shown.is_of(right) and day <= end_of(shown.until)
      )
  }
}

// Each change is confirmed twice: as if it were alone, and again as it's made, since those before
// it may have altered what it would give and take.
fn make_changes(edit state: State, edit tx: Tx, changes: [ShownChange]) -> List<MadeChange> {
  claim if succeeds {
    every change in changes {
      make_change(id: change.id, shown: change.fingerprint) returned _
    }
  }

  // However they combine, nobody gains or loses a day of a right that none of them showed.
  claim if succeeds {
    every name: Text, right: Right, day: Int {
      has = state.allows(name, right, day)
      has == (old state).allows(name, right, day)
        or any change in changes { change.shows(name, right, day, has) }
    }
  }

  claim if succeeds { has_settled(changes.size, old state, state) }

  var newcomers = Set<Text>()
  for at, change in changes {
    outcome = confirm(state, change.id, change.fingerprint, day_of(tx.now)) catch e {
      fail error.with_field(e, "changes[{at}]")
    }

    for name, impact in outcome.people {
      if impact.is_new { newcomers.add(name) }
    }
  }

  var made = List<MadeChange>()
  for at, change in changes {
    invariant has_settled(at, old state, state)
    invariant every name: Text, right: Right, day: Int {
      has = state.allows(name, right, day)
      has == (old state).allows(name, right, day)
        or any done in changes[..at] { done.shows(name, right, day, has) }
    }

    old_id = role_of(state, change.id)
    new_id = make_change(edit state, edit tx, change.id, change.fingerprint, newcomers) catch e {
      fail error.with_field(if e.code == "stale" { altered() } else { e }, "changes[{at}]")
    }

    for edit earlier in made {
      if earlier.role == old_id { earlier.role = new_id }
    }

    made.push(MadeChange { id: change.id, role: new_id })
  }

  made
}

// Looking again wouldn't help, since the change would be shown just as it was.
fn altered() -> error.Error {
  error.conflict("those before it would alter its effects, so approve it apart", code: "stale")
}

fn approve_several(caller: Staff<Text>, request: Request, approvals: Approvals) -> Response {
  database.write(request, caller, (state, tx) => {
    http.json_of(200, AllApproved {
      approved: make_changes(edit state, edit tx, approvals.changes),
    })
  })
}

fn remove(caller: SignedIn<Text>, request: Request, id: Str) -> Response {
  database.write(request, caller, (state, tx) => {
    if error.found(state.changes.get(id)).asker != tx.user_id and tx.role < administrator_rank {
      fail error.forbidden("only an administrator or whoever asked can drop a change")
    }

    state.changes.remove(id)
    http.empty(204)
  })
}
