// The routes with which team leads review the proposed roles.
import error
import format
import json { Json }
import time
import server/http { Request, Response, SignedIn }
import server/verbs { Verbs }
import ./holdings { Holdings }
import ./plan { Plan, Proposal }
import ./planner { Choices }
import ./rights { Bundle, End, Right, day_of, last_day }
import ./state { State, database }
import ./views { Paging }

// For a route that runs the search.
pub const searches = http.Options { cpu: 20s }

pub fn add_routes(edit router: http.Router<Text>) {
  router.read("GET /decisions", list_decisions)
  router.with(searches, group => {
    group.read("GET /proposals", list)
    group.read("GET /proposals/:id", show)
    group.write("POST /proposals/:id/reject", reject)
  })
}

fn choices_in(state: State) -> Choices {
  var choices = Choices {}
  for decision in state.decisions.all().values() {
    match decision.status {
      :rejected => choices.rejected.add(decision.bundle)
    }
  }

  choices
}

fn plan_for(state: State, today: End) -> Plan {
  var people = Map<Text, Holdings>()
  for row in state.people.all() { people[row.key()] = row.value().holdings }
  planner.plan(people, choices_in(state), today)
}

pub data Found { bundle: Bundle, proposal: Proposal }

fn find_in(state: State, id: Str, today: End) -> Found? {
  for bundle, proposal in plan_for(state, today).proposals {
    if bundle.id() == id { return Found { bundle, proposal } }
  }

  none
}

// The search is too long to run inside a change, so a write calls this first, and then checks in
// its change whatever it relies on. It refuses a none there too, so that a repeat of a request with
// an idempotency key gets its first reply.
pub fn find(request: Request, id: Str) -> Found? {
  today = day_of(Clock.now())
  database.read(request, state => find_in(state, id, today))
}

data ProposalView is Json { id: Text, rights: List<Right>, people: Int, saves: Int }

fn proposal_view(bundle: Bundle, proposal: Proposal) -> ProposalView {
  ProposalView {
    id: bundle.id(),
    rights: bundle.rights,
    people: proposal.members.size,
    saves: proposal.saves,
  }
}

data PlanView is Json { assignments: Int, if_all_adopted: Int, proposals: List<ProposalView> }

fn list(_: SignedIn<Text>, request: Request) -> PlanView {
  today = day_of(Clock.now())
  database.read(request, state => {
    proposals =
      plan_for(state, today).proposals.map((bundle, proposal) => proposal_view(bundle, proposal))
    assignments = state.assignments()
    PlanView {
      assignments,
      if_all_adopted: assignments - proposals.sum(each => each.saves),
      proposals,
    }
  })
}

data JoinerView { person: Text, company: Text, until: time.Date?, replaces: Int }
JoinerView is Json { writes_null = true }

data ProposalDetail is Json { proposal: format.Flat<ProposalView>, members: List<JoinerView> }

fn show(_: SignedIn<Text>, request: Request, id: Str) -> ProposalDetail {
  today = day_of(Clock.now())
  database.read(request, state => {
    Found { bundle, proposal } = error.found(find_in(state, id, today))
    members = proposal.members.map((person, conversion) => JoinerView {
      person,
      company: state.people.read(person, each => copy each.company)
        else panic("a member is a person"),
      until: last_day(conversion.end),
      replaces: conversion.replaced.size,
    })

    ProposalDetail { proposal: format.Flat { value: proposal_view(bundle, proposal) }, members }
  })
}

// Fails if the bundle has been settled, as it may have been since it was found.
fn check_open(state: State, bundle: Bundle) {
  match state.status(bundle) {
    none => {}
    some(:rejected) => fail error.conflict("that bundle was rejected", code: "rejected")
  }
}

fn reject(caller: SignedIn<Text>, request: Request, id: Str) -> Response {
  found = find(request, id)
  database.write(request, caller, (state, tx) => {
    bundle = error.found(found).bundle
    check_open(state, bundle)
    state.decide(tx, bundle, :rejected)
    http.empty(204)
  })
}

data DecisionView is Json { id: Text, status: Text, rights: List<Right>, by: Text, at: Moment }
data Decisions { decisions: List<DecisionView>, next: Text? }
Decisions is Json { writes_null = true }

fn list_decisions(_: SignedIn<Text>, request: Request, paging: Paging) -> Decisions {
  database.read(request, state => {
    page = state.decisions.all().page(paging.from, paging.limit, (id, decision) => DecisionView {
      id,
      status: decision.status.name,
      rights: decision.bundle.rights,
      by: decision.signed.by,
      at: decision.signed.at,
    })

    Decisions { decisions: page.items, next: page.next }
  })
}
