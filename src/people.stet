// The routes that say who holds what.
import error
import json { Json }
import time
import server/http { Request, Response, SignedIn, Staff }
import server/saved_state { Tx }
import server/verbs { Verbs }
import ./holdings { Holdings }
import ./limits
import ./names { GivenName, Name, PersonName }
import ./quota
import ./rights { Right, Term, end_of, last_day, terms }
import ./state { Cause, Person, State, database }
import ./views { Paging, TermView, term_views }

pub fn add_routes(edit router: http.Router<Text>) {
  router.read("GET /people", list)
  router.read("GET /people/:name", show)
  router.read("GET /people/:name/history", show_history)
  router.with(limits.rewriting_one_person, group => {
    group.write("POST /people/:name/revoke", revoke)
    group.write("DELETE /people/:name", remove)
  })

  router.with(limits.rewriting_everyone, group => group.write("POST /grants", load))
}

data NewGrant {
  person: PersonName,
  repository: GivenName,
  permission: GivenName,
  until: time.Date?,
}

data Load is Json { company: GivenName, grants: List<NewGrant> }
data Loaded is Json { added: Int, already_held: Int }

fn load(caller: Staff<Text>, request: Request, load: Load) -> Response {
  by_person = load.by_person()
  database.write(request, caller, (state, tx) => {
    for at, grant in load.grants {
      refuse_namesake(state, grant.person, load.company, "grants[{at}].person")
    }

    added = add_grants(edit state, edit tx, load.company, by_person)
    quota.check(state.usage())
    http.json_of(200, Loaded { added, already_held: load.grants.size - added })
  })
}

spec fn gives(grants: [NewGrant], right: Right, day: Int) -> Bool {
  any grant in grants {
    grant.repository == right.repository
      and grant.permission == right.permission
      and day <= end_of(grant.until)
  }
}

fn Load.by_person(self) -> Map<Text, List<NewGrant>> {
  claim every name: Text {
    (result.get(name) else []) == @grants.filter(grant => grant.person == name)
  }

  @grants.group_by(grant => copy grant.person)
}

// Returns how many of the grants gave someone more than they had.
fn add_grants(
  edit state: State,
  edit tx: Tx,
  company: Name,
  by_person: Map<Text, List<NewGrant>>,
) -> Int {
  claim every name: Text, right: Right, day: Int {
    state.allows(name, right, day)
      == ((old state).allows(name, right, day)
        or (by_person.get(name) is some(grants) and gives(grants, right, day)))
  }

  var added = 0
  for name, grants in by_person {
    invariant every who: Text, right: Right, day: Int {
      state.allows(who, right, day)
        == ((old state).allows(who, right, day)
          or (not _rest.has(who)
            and by_person.get(who) is some(given)
            and gives(given, right, day)))
    }

    var person = state.people.get(name) else Person { company }
    gained = grant_all(edit person.holdings, grants)
    if gained.is_empty() { continue }
    added += gained.size
    state.people.put(name, person)
    state.record(edit tx, name, :loaded, gained)
  }

  added
}

fn grant_all(edit holdings: Holdings, grants: [NewGrant]) -> List<Term> {
  claim every right: Right, day: Int {
    holdings.allows(right, day) == ((old holdings).allows(right, day) or gives(grants, right, day))
  }

  claim if result.is_empty() { identical(holdings, old holdings) }

  holdings.grant(grants.map(grant => Term {
    right: Right { repository: grant.repository, permission: grant.permission },
    end: end_of(grant.until),
  }))
}

// Both companies may have an "alex", and merging the two would give each the other's rights.
pub fn refuse_namesake(state: State, name: Str, company: Str, field: Str) {
  if state.people.read(name, person => person.company != company) == true {
    conflict = error.conflict("someone at another company has that name", code: "other_company")
    fail error.with_field(conflict, field)
  }
}

data PersonSummary { name: Text, company: Text, assignments: Int }
data People { people: List<PersonSummary>, next: Text? }
People is Json { writes_null = true }

fn list(_: SignedIn<Text>, request: Request, paging: Paging) -> People {
  database.read(request, state => {
    page = state.people.all().page(paging.from, paging.limit, (name, person) => {
      PersonSummary { name, company: person.company, assignments: person.holdings.assignments() }
    })

    People { people: page.items, next: page.next }
  })
}

data MembershipView { id: Text, name: Text, until: time.Date? }
MembershipView is Json { writes_null = true }

data PersonView is Json {
  name: Text,
  company: Text,
  effective: List<TermView>,
  grants: List<TermView>,
  roles: List<MembershipView>,
}

fn show(_: SignedIn<Text>, request: Request, name: Str) -> PersonView {
  database.read(request, state => {
    person = error.found(state.people.get(name))
    PersonView {
      name,
      company: person.company,
      effective: term_views(terms(person.holdings.effective())),
      grants: term_views(terms(person.holdings.grants)),
      roles: person.holdings.memberships.map((role, end) => MembershipView {
        id: role.id(),
        name: state.status(role)?.role_name() else panic("a membership is of an adopted role"),
        until: last_day(end),
      }),
    }
  })
}

data EntryView { cause: Cause, rights: List<TermView>, by: Text, at: Moment }
data History { history: List<EntryView>, next: Text? }
History is Json { writes_null = true }

fn show_history(_: SignedIn<Text>, request: Request, name: Str, paging: Paging) -> History {
  database.read(request, state => {
    if state.history.count_under(name) == 0 { fail error.not_found() }
    page = state.history.all().under(name).page(paging.from, paging.limit, (_, entry) => {
      EntryView {
        cause: entry.cause,
        rights: term_views(entry.terms),
        by: entry.signed.by,
        at: entry.signed.at,
      }
    })

    History { history: page.items, next: page.next }
  })
}

fn revoke_right(edit state: State, edit tx: Tx, name: Str, right: Right) {
  claim if (old state).people.row(name) is some(person)
      and (any day: Int { person.holdings.allows(right, day) }) {
    succeeds
  }

  claim if succeeds {
    every who: Text, other: Right, day: Int {
      state.allows(who, other, day)
        == ((old state).allows(who, other, day) and not (who == name and other == right))
    }
  }

  var person = error.found(state.people.get(name))
  end = error.found(person.holdings.effective().get(right))
  person.holdings.revoke([right])
  state.people.put(name, person)
  state.record(edit tx, name, :revoked, [Term { right, end }])
}

fn revoke(caller: Staff<Text>, request: Request, name: Str, right: Right) -> Response {
  database.write(request, caller, (state, tx) => {
    revoke_right(edit state, edit tx, name, right)
    http.empty(204)
  })
}

fn remove_person(edit state: State, edit tx: Tx, name: Str) {
  claim succeeds == ((old state).people.row(name) is not none)
  claim if succeeds {
    state.people.row(name) is none and state.people.differs_only_at((old state).people, name)
  }

  person = error.found(state.people.get(name))
  state.record(edit tx, name, :revoked, terms(person.holdings.effective()))
  state.people.remove(name)
}

fn remove(caller: Staff<Text>, request: Request, name: Str) -> Response {
  database.write(request, caller, (state, tx) => {
    remove_person(edit state, edit tx, name)
    http.empty(204)
  })
}
