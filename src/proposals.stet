// The routes with which team leads review the proposed roles.
import error
import format
import json { Json }
import time
import server/http { Request, Response, SignedIn }
import server/verbs { Verbs }
import ./holdings { Holdings }
import ./limits
import ./names { GivenName }
import ./plan { Plan, Proposal }
import ./planner { Choices, Draft }
import ./rights { Bundle, End, Right, day_of, last_day }
import ./state { Decision, Naming, State, Status, database }
import ./views { Paging }

pub fn add_routes(edit router: http.Router<Text>) {
  router.read("GET /decisions", list_decisions)
  router.write("DELETE /proposals/:id/name", withdraw_name)
  router.with(limits.working_out, group => {
    group.read("GET /proposals", list)
    group.read("GET /proposals/:id", show)
    group.write("PUT /proposals/:id/name", set_name)
    group.write("POST /proposals/:id/reject", reject)
  })

  router.with(limits.splitting, group => group.write("POST /proposals/:id/split", split))
}

fn choices_in(state: State) -> Choices {
  claim every bundle: Bundle { result.rejected.has(bundle) == state.rejects(bundle) }
  claim every bundle: Bundle { result.adopted.has(bundle) == state.has_role(bundle) }

  var rejected = Set<Bundle>(), adopted = Set<Bundle>(), drafts = List<(Text, Draft)>()
  decisions = state.decisions.all().values()
  for at, Decision { bundle, status, .. } in decisions {
    invariant every other: Bundle {
      rejected.has(other)
        == decisions[..at].any(each => each.bundle == other and each.status is :rejected)
    }

    invariant every other: Bundle {
      adopted.has(other)
        == decisions[..at].any(each => each.bundle == other and each.status is :adopted(_))
    }

    match status {
      :named(naming) => drafts.push((naming.order, Draft { bundle, people: naming.people }))
      :adopted(_) => adopted.add(bundle)
      :rejected => rejected.add(bundle)
    }
  }

  Choices {
    rejected,
    adopted,
    drafts: drafts.sorted_by(((order, _)) => copy order).map(((_, draft)) => copy draft),
  }
}

fn holdings_in(state: State) -> Map<Text, Holdings> {
  claim every name: Text {
    identical(result.get(name), state.people.row(name)?.holdings)
  }

  var people = Map<Text, Holdings>()
  for row in state.people.all() { people[row.key()] = row.value().holdings }
  people
}

// Nobody has rejected the bundle, and the stored people would save at least what the proposal says.
pub spec fn is_sound(state: State, bundle: Bundle, proposal: Proposal, today: End) -> Bool {
  definition = if state.has_role(bundle) { 0 } else { bundle.rights.size }
  not state.rejects(bundle)
    and 0 < proposal.saves == proposal.members.values().sum(each => each.saves) - definition
    and every name, conversion in proposal.members {
      state.people.row(name) is some(person) and person.holdings.can_meet(bundle, conversion, today)
    }
}

fn plan_for(state: State, today: End) -> Plan {
  claim every bundle, proposal in result.proposals { is_sound(state, bundle, proposal, today) }

  planner.plan(holdings_in(state), choices_in(state), today)
}

pub data Found { bundle: Bundle, proposal: Proposal }

fn find_in(state: State, id: Str, today: End) -> Found? {
  claim if result is some(found) { is_sound(state, found.bundle, found.proposal, today) }

  for bundle, proposal in plan_for(state, today).proposals {
    if bundle.id() == id { return Found { bundle, proposal } }
  }

  none
}

// The search is too long to run inside a change, so a write calls this first, and then checks in
// its change whatever it relies on. It refuses a none there too, so that a repeat of a request with
// an idempotency key gets its first reply.
pub fn find(request: Request, id: Str) -> Found? {
  today = day_of(Clock.now())
  database.read(request, state => find_in(state, id, today))
}

// A role that's `adopted` is proposed again when more people could join it.
type Standing = found | named | adopted | rejected

fn standing_of(status: Status?) -> Standing {
  match status {
    none => :found
    some(:named(_)) => :named
    some(:adopted(_)) => :adopted
    some(:rejected) => :rejected
  }
}

data ProposalView {
  id: Text,
  status: Standing,
  name: Text?,
  rights: List<Right>,
  people: Int,
  saves: Int,
}

ProposalView is Json { writes_null = true }

spec fn ProposalView.is_sound(self, state: State, today: End) -> Bool {
  any bundle: Bundle, proposal: Proposal {
    is_sound(state, bundle, proposal, today)
      and @rights == bundle.rights
      and @people == proposal.members.size
      and @saves == proposal.saves
  }
}

fn proposal_view(state: State, bundle: Bundle, proposal: Proposal) -> ProposalView {
  status = state.status(bundle)
  if status is some(:rejected) { panic("a rejected bundle isn't proposed") }
  ProposalView {
    id: bundle.id(),
    status: standing_of(status),
    name: status?.role_name(),
    rights: bundle.rights,
    people: proposal.members.size,
    saves: proposal.saves,
  }
}

data PlanView is Json { assignments: Int, if_all_adopted: Int, proposals: List<ProposalView> }

fn list(_: SignedIn<Text>, request: Request) -> PlanView {
  today = day_of(Clock.now())
  database.read(request, state => plan_view(state, today))
}

fn plan_view(state: State, today: End) -> PlanView {
  claim every view in result.proposals { view.is_sound(state, today) }

  proposals = plan_for(state, today).proposals
    .map((bundle, proposal) => proposal_view(state, bundle, proposal))
  assignments = state.assignments()
  PlanView {
    assignments,
    if_all_adopted: assignments - proposals.sum(each => each.saves),
    proposals,
  }
}

data JoinerView { person: Text, company: Text, until: time.Date?, replaces: Int }
JoinerView is Json { writes_null = true }

data ProposalDetail is Json { proposal: format.Flat<ProposalView>, members: List<JoinerView> }

fn show(_: SignedIn<Text>, request: Request, id: Str) -> ProposalDetail {
  today = day_of(Clock.now())
  database.read(request, state => detail_view(state, id, today))
}

fn detail_view(state: State, id: Str, today: End) -> ProposalDetail {
  claim if succeeds { result.proposal.value.is_sound(state, today) }

  Found { bundle, proposal } = error.found(find_in(state, id, today))
  members = proposal.members.map((person, conversion) => JoinerView {
    person,
    company: state.people.read(person, each => copy each.company)
      else panic("a member is a person"),
    until: last_day(conversion.end),
    replaces: conversion.replaced.size,
  })

  ProposalDetail {
    proposal: format.Flat { value: proposal_view(state, bundle, proposal) },
    members,
  }
}

// Fails if a bundle has been settled, as it may have been since it was found.
fn check_open(status: Status?) {
  match status {
    none | some(:named(_)) => {}
    some(:adopted(_)) => fail error.conflict("that bundle is a role already", code: "adopted")
    some(:rejected) => fail error.conflict("that bundle was rejected", code: "rejected")
  }
}

data NewName is Json { name: GivenName }

fn set_name(caller: SignedIn<Text>, request: Request, id: Str, new: NewName) -> Response {
  found = find(request, id)
  database.write(request, caller, (state, tx) => {
    Found { bundle, proposal } = error.found(found)
    check_open(state.status(bundle))
    naming = if state.status(bundle) is some(:named(earlier)) {
      Naming { ..earlier, name: new.name }
    } else {
      Naming { name: new.name, people: Set.of(proposal.members.keys()), order: tx.new_id() }
    }

    state.decide(tx, bundle, :named(naming))
    http.empty(204)
  })
}

// This works even on a named bundle that no longer saves anything, and so isn't proposed.
fn withdraw_name(caller: SignedIn<Text>, request: Request, id: Str) -> Response {
  database.write(request, caller, (state, _) => {
    check_open(error.found(state.decisions.get(id)).status)
    state.decisions.remove(id)
    http.empty(204)
  })
}

// The parts are saved in one change, where thousands would hold up every other writer.
const max_parts = 100

data Part { name: GivenName, rights: List<Right> }
data Split is Json { parts: List<Part> }
data Parts is Json { parts: List<ProposalView> }

// The proposal that's to be split, its people, and what would come of dividing it.
data Forecast { whole: Bundle, people: Set<Text>, division: Division }

// `listed` is the proposals that would follow the split.
data Divided { bundles: List<Bundle>, listed: Map<Bundle, Proposal> }
type Division = divided(Divided) | refused(error.Error)

// What a part saves depends on who else it takes in, which only the whole search can tell. So this
// runs before the change. Like `find`, it leaves that to send any refusal, in its turn.
fn forecast_split(state: State, id: Str, parts: [Part], today: End) -> Forecast? {
  Found { bundle: whole, proposal } = try find_in(state, id, today)
  people = Set.of(proposal.members.keys())
  bundles = divide(whole, parts) catch e {
    return Forecast { whole, people, division: :refused(e) }
  }

  var choices = choices_in(state)
  choices.split(whole, bundles, people)
  listed = planner.plan(holdings_in(state), choices, today).proposals
  Forecast { whole, people, division: :divided(Divided { bundles, listed }) }
}

// Each part becomes a named proposal for the same people, and the rights that are in no part go
// back to the remainder. The whole counts as rejected, so that the search doesn't put it together
// again.
fn split(caller: SignedIn<Text>, request: Request, id: Str, split: Split) -> Response {
  today = day_of(Clock.now())
  forecast = database.read(request, state => forecast_split(state, id, split.parts, today))
  database.write(request, caller, (state, tx) => {
    Forecast { whole, people, division } = error.found(forecast)
    check_open(state.status(whole))
    Divided { bundles, listed } = match division {
      :divided(divided) => divided
      :refused(refusal) => fail refusal
    }

    state.decide(tx, whole, :rejected)
    for at, bundle in bundles {
      if state.status(bundle) is not none {
        fail about_part(
          at,
          error.conflict("that bundle has been decided on, so leave it out", code: "decided"),
        )
      }

      naming = Naming { name: split.parts[at].name, people, order: tx.new_id() }
      state.decide(tx, bundle, :named(naming))
    }

    var parts = List<ProposalView>()
    for at, bundle in bundles {
      part = listed.get(bundle) else fail about_part(
        at,
        error.conflict("that part saves nothing, so leave it out", code: "no_saving"),
      )
      parts.push(proposal_view(state, bundle, part))
    }

    http.json_of(200, Parts { parts })
  })
}

// Fails unless the parts are smaller pieces of the whole, with no right in two of them.
fn divide(whole: Bundle, parts: [Part]) -> List<Bundle> {
  if not 1 <= parts.size <= max_parts {
    fail error.with_field(error.bad_request("a split has 1 to {max_parts} parts"), "parts")
  }

  var left = Set.of(whole.rights)
  for at, part in parts {
    if not 0 < part.rights.size < whole.rights.size {
      fail about_part(
        at,
        error.bad_request("a part has some of the proposal's rights, but not all"),
      )
    }

    for right in part.rights {
      if not left.swap_remove(right) {
        fail about_part(at, error.bad_request("a right is repeated, or isn't in the proposal"))
      }
    }
  }

  parts.map(part => Bundle.of(part.rights))
}

fn about_part(at: Int, take failure: error.Error) -> error.Error {
  error.with_field(failure, "parts[{at}].rights")
}

fn reject(caller: SignedIn<Text>, request: Request, id: Str) -> Response {
  found = find(request, id)
  database.write(request, caller, (state, tx) => {
    bundle = error.found(found).bundle
    check_open(state.status(bundle))
    state.decide(tx, bundle, :rejected)
    http.empty(204)
  })
}

data DecisionView {
  id: Text,
  status: Standing,
  name: Text?,
  rights: List<Right>,
  by: Text,
  at: Moment,
}

DecisionView is Json { writes_null = true }

data Decisions { decisions: List<DecisionView>, next: Text? }
Decisions is Json { writes_null = true }

fn list_decisions(_: SignedIn<Text>, request: Request, paging: Paging) -> Decisions {
  database.read(request, state => {
    page = state.decisions.all().page(paging.from, paging.limit, (id, decision) => DecisionView {
      id,
      status: standing_of(decision.status),
      name: decision.status.role_name(),
      rights: decision.bundle.rights,
      by: decision.signed.by,
      at: decision.signed.at,
    })

    Decisions { decisions: page.items, next: page.next }
  })
}
