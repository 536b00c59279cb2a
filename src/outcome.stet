// Works out what a request to change a role would do, without doing it.
import error
import ./change_request { ChangeRequest, misfit }
import ./holdings { Holdings }
import ./people { refuse_namesake }
import ./quota { Usage }
import ./rights { Bundle, End, Right, Term, end_of, terms }
import ./roles { Role }
import ./state { Person, State }

// Someone as they'd be afterward, with the entries that would appear among their effective rights
// and those that would go.
pub data Impact { person: Person, is_new: Bool, gains: List<Term>, loses: List<Term> }

// The lists lead from what was allowed `before` to what would be, and have the true end dates.
spec fn Impact.leads_from(self, before: Holdings) -> Bool {
  after = @person.holdings
  (every right: Right, day: Int {
    after.allows(right, day)
      == (@gains.any(term => term.right == right and day <= term.end)
        or (before.allows(right, day) and not @loses.any(term => term.right == right)))
  })
    and (every term in @loses {
      every day: Int { before.allows(term.right, day) == (day <= term.end) }
    })
    and every term in @gains {
      every day: Int { after.allows(term.right, day) == (day <= term.end) }
    }
}

pub spec fn Impact.is_exact(self, before: Person?) -> Bool {
  @is_new == (before is none) and @leads_from(before?.holdings else Holdings())
}

// `people` has everyone whose row would change, in order of name.
pub data Outcome { role: Role, people: Map<Text, Impact> = Map(), saves: Int }

spec fn is_harmless(before: Holdings, after: Holdings, was: Bundle, now: Bundle) -> Bool {
  every right: Right, day: Int {
    if after.allows(right, day) {
      before.allows(right, day) or now.rights.has(right)
    } else {
      not before.allows_without(was, now, right, day)
    }
  }
}

// Fails if the request doesn't suit the role or the people as they are now.
pub fn work_out(state: State, was: Role, request: ChangeRequest, today: End) -> Outcome {
  claim if succeeds {
    every name, impact in result.people { impact.is_exact(state.people.row(name)) }
  }

  // Nobody loses what a grant or another role gives them, or gains a right that isn't the role's.
  claim if succeeds {
    every name, impact in result.people {
      before = state.people.row(name)?.holdings else Holdings()
      is_harmless(before, impact.person.holdings, was.bundle, result.role.bundle)
    }
  }

  claim if succeeds {
    result.role.bundle == was.bundle or state.status(result.role.bundle) is none
  }

  request.validate()  // It may have been saved before some name was ruled out.
  role = Role { name: request.name else was.name, bundle: request.applied_to(was.bundle) }
  ends = membership_ends(state, was.bundle, request, today)
  if role.bundle != was.bundle and state.status(role.bundle) is not none {
    fail error.conflict("the role would become a bundle that's been decided on", code: "decided")
  }

  state.check_name(was.bundle.id(), role.name)
  for at, new in request.add_people {
    refuse_namesake(state, new.person, new.company else continue, "add_people[{at}].person")
  }

  // The role alone may be far over the quota, with millions of effects to work out.
  members = ends.count((_, end) => end is not none)
  if request.adds_anything() {
    quota.check(Usage { people: members, rights: members * role.bundle.rights.size })
  }

  var outcome = Outcome { role, saves: was.bundle.rights.size - role.bundle.rights.size }
  for name in ends.keys().sorted() {
    before = state.people.get(name) else newcomer(request, name)
    var person = copy before
    person.holdings.move_membership(was.bundle, role.bundle, ends[name])
    if person == before { continue }
    outcome.saves += before.holdings.assignments() - person.holdings.assignments()
    outcome.people[name] = impact_on(before.holdings, person, not state.people.has(name))
  }

  if request.adds_anything() { quota.check(outcome.usage_after(state)) }
  outcome
}

fn Outcome.usage_after(self, state: State) -> Usage {
  var usage = state.usage()
  for _, impact in @people {
    if impact.is_new { usage.people += 1 }
    usage.rights += impact.gains.size - impact.loses.size
  }

  usage
}

// When each member's membership would end, or none for one who would be taken out.
fn membership_ends(
  state: State,
  role: Bundle,
  request: ChangeRequest,
  today: End,
) -> Map<Text, End?> {
  var ends = Map<Text, End?>()
  for row in state.people.all_with_key(it => it.role, role.id()) {
    ends[row.key()] = row.value().holdings.memberships[role]
  }

  for at, name in request.remove_people {
    if not ends.has(name) {
      fail misfit("that person isn't a member", "remove_people[{at}]")
    }

    ends[name] = none
  }

  for at, new in request.add_people {
    if end_of(new.until) < today { fail misfit("that day has passed", "add_people[{at}].until") }
    if new.company is none and not state.people.has(new.person) {
      fail misfit("someone who isn't known needs a company", "add_people[{at}].company")
    }

    ends[new.person] = end_of(new.until)
  }

  ends
}

fn newcomer(request: ChangeRequest, name: Str) -> Person {
  company = request.add_people.first_where(new => new.person == name)?.company
  Person { company: company else panic("someone unknown is added only with a company") }
}

fn impact_on(before: Holdings, take person: Person, is_new: Bool) -> Impact {
  claim result.leads_from(before)
  claim result.is_new == is_new and identical(result.person, old person)

  (had, has) = (before.effective(), person.holdings.effective())
  Impact { person, is_new, gains: only_in(has, had), loses: only_in(had, has) }
}

// The entries of `ends` that `others` lacks, or has with another end.
fn only_in(ends: Map<Right, End>, others: Map<Right, End>) -> List<Term> {
  claim every term: Term {
    result.has(term) == (ends.get(term.right) == term.end and others.get(term.right) != term.end)
  }

  terms(ends).filter(term => others.get(term.right) != term.end)
}
