// The routes that adopt, show and dissolve roles.
import error
import format
import json { Json }
import time
import server/http { Request, Response, SignedIn, Staff }
import server/saved_state { Tx }
import server/verbs { Verbs }
import ./holdings { Conversion }
import ./limits
import ./names { Name }
import ./plan { Proposal }
import ./proposals { Found, is_sound }
import ./rights { Bundle, End, Right, day_of, last_day }
import ./state { Person, State, database }
import ./views { Paging }

pub fn add_routes(edit router: http.Router<Text>) {
  router.with(limits.working_out, group => group.write("POST /proposals/:id/adopt", adopt))
  router.read("GET /roles", list)
  router.read("GET /roles/:id", show)
  router.with(limits.rewriting_everyone, group => group.write("DELETE /roles/:id", dissolve))
}

spec fn has_same_rights(was: Person?, now: Person?) -> Bool {
  match (was, now) {
    (some(before), some(after)) => after.holdings.allows_same_as(before.holdings)
    (none, none) => true
    else => false
  }
}

data Adoption is Json { joined: Int = 0, saved: Int = 0 }

// Moves the proposal's members who still fit into the role. It fails if that would save nothing, as
// it may if their grants have changed since it was proposed.
fn adopt_for(edit state: State, tx: Tx, role: Bundle, proposal: Proposal) -> Adoption {
  claim every name: Text {
    has_same_rights((old state).people.row(name), state.people.row(name))
  }

  // The stored total falls, by just what's reported.
  claim if succeeds {
    state.people.sum_change((old state).people, person => person.holdings.assignments())
        is some(held)
      and state.decisions.sum_change((old state).decisions, each => each.assignments())
        is some(defined)
      and 0 < result.saved == -(held + defined)
  }

  // If nothing has changed since it was proposed, everyone joins and it saves at least what it
  // said. It's then refused only for having no name, or one that's taken.
  spec is_current = (old state).is_valid() and is_sound(old state, role, proposal, day_of(tx.now))
  claim if is_current and succeeds {
    result.joined == proposal.members.size and result.saved >= proposal.saves
  }

  claim if is_current and (old state).status(role) is some(:named(_) | :adopted(_)) {
    succeeds or State.decide failed _
  }

  var definition = 0
  match state.status(role) {
    none => fail error.conflict("a proposal has to be named first", code: "unnamed")
    some(:rejected) => fail error.conflict("that bundle was rejected", code: "rejected")
    some(:adopted(_)) => {}
    some(:named(naming)) => {
      state.decide(tx, role, :adopted(naming.name))
      definition = role.rights.size
    }
  }

  var adoption = join_all(edit state, role, proposal.members, day_of(tx.now))
  adoption.saved -= definition
  if adoption.saved <= 0 {
    fail error.conflict("it no longer saves anything", code: "no_saving")
  }

  adoption
}

spec fn all_fit(state: State, role: Bundle, members: Map<Text, Conversion>, today: End) -> Bool {
  every name, promised in members {
    state.people.row(name) is some(person) and person.holdings.can_meet(role, promised, today)
  }
}

fn join_all(
  edit state: State,
  role: Bundle,
  members: Map<Text, Conversion>,
  today: End,
) -> Adoption {
  claim every name: Text {
    has_same_rights((old state).people.row(name), state.people.row(name))
  }

  claim state.people.sum_change((old state).people, person => person.holdings.assignments())
    == -result.saved
  claim if all_fit(old state, role, members, today) {
    result.joined == members.size and result.saved >= members.values().sum(each => each.saves)
  }

  var adoption = Adoption {}
  for at, name in members.keys() {
    invariant every later in at..members.size {
      identical(
        state.people.row(members.keys()[later]),
        (old state).people.row(members.keys()[later]),
      )
    }

    invariant if all_fit(old state, role, members, today) {
      adoption.joined == at and adoption.saved >= members.values()[..at].sum(each => each.saves)
    }

    var person = state.people.get(name) else continue
    conversion = person.holdings.join(role, today) else continue
    state.people.put(name, person)
    adoption.joined += 1
    adoption.saved += conversion.saves
  }

  adoption
}

fn adopt(caller: Staff<Text>, request: Request, id: Str) -> Response {
  found = proposals.find(request, id)
  database.write(request, caller, (state, tx) => {
    Found { bundle, proposal } = error.found(found)
    http.json_of(200, adopt_for(edit state, tx, bundle, proposal))
  })
}

pub data Role { name: Name, bundle: Bundle }

pub fn find_role(state: State, id: Str) -> Role {
  decision = error.found(state.decisions.get(id))
  :adopted(name) = decision.status else fail error.not_found()
  Role { name, bundle: decision.bundle }
}

data RoleView is Json { id: Text, name: Text, rights: List<Right>, people: Int }
data Roles { roles: List<RoleView>, next: Text? }
Roles is Json { writes_null = true }

fn role_view(state: State, id: Str, role: Role) -> RoleView {
  RoleView {
    id,
    name: role.name,
    rights: role.bundle.rights,
    people: state.people.count_by(it => it.role, id),
  }
}

fn list(_: SignedIn<Text>, request: Request, paging: Paging) -> Roles {
  database.read(request, state => {
    page = state.decisions.all_by(it => it.name).page(paging.from, paging.limit, (id, decision) => {
      :adopted(name) = decision.status else return none
      some(role_view(state, id, Role { name, bundle: decision.bundle }))
    })

    Roles { roles: page.items, next: page.next }
  })
}

data MemberView { person: Text, company: Text, until: time.Date? }
MemberView is Json { writes_null = true }

data RoleDetail is Json { role: format.Flat<RoleView>, members: List<MemberView> }

fn show(_: SignedIn<Text>, request: Request, id: Str) -> RoleDetail {
  database.read(request, state => {
    role = find_role(state, id)
    members = state.people.all_with_key(it => it.role, id).map(row => MemberView {
      person: row.key(),
      company: row.value().company,
      until: last_day(row.value().holdings.memberships[role.bundle]),
    })

    RoleDetail { role: format.Flat { value: role_view(state, id, role) }, members }
  })
}

// Gives each member their rights back as grants, and forgets the role and its waiting changes.
fn dissolve_role(edit state: State, id: Str) {
  claim every name: Text {
    has_same_rights((old state).people.row(name), state.people.row(name))
  }

  role = find_role(state, id).bundle
  for name in state.members_of(role) {
    var person = state.people.get(name) else panic("the index lists only people")
    person.holdings.leave([role])
    state.people.put(name, person)
  }

  for change in state.changes_to(id) { state.changes.remove(change) }
  state.decisions.remove(id)
}

fn dissolve(caller: Staff<Text>, request: Request, id: Str) -> Response {
  database.write(request, caller, (state, _) => {
    dissolve_role(edit state, id)
    http.empty(204)
  })
}
