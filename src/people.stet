// The routes that say who holds what.
import error
import json { Json }
import time
import server/http { Request, Response, Staff }
import server/verbs { Verbs }
import ./rights { Name, Right, end_of }
import ./state { Person, PersonName, database }

pub fn add_routes(edit router: http.Router<Text>) {
  router.with(
    http.Options { max_body: 4 << 20, cpu: 5s },
    group => group.write("POST /grants", load),
  )
}

data NewGrant { person: PersonName, repository: Name, permission: Name, until: time.Date? }
data Load is Json { company: Name, grants: List<NewGrant> }
data Loaded is Json { added: Int, already_held: Int }

fn load(caller: Staff<Text>, request: Request, load: Load) -> Response {
  by_person = load.grants.group_by(grant => copy grant.person)
  database.write(request, caller, (state, _) => {
    var added = 0
    for name, grants in by_person {
      var person = state.people.get(name) else Person { company: load.company }

      // Both companies may have an "alex", and merging the two would give each the other's rights.
      if person.company != load.company {
        fail error.with_field(
          error.conflict("someone at another company has that name", code: "other_company"),
          "grants[{load.grants.find_where(grant => grant.person == name) else panic("they're listed")}].person",
        )
      }

      for grant in grants {
        right = Right { repository: grant.repository, permission: grant.permission }
        if person.holdings.grant(right, end_of(grant.until)) { added += 1 }
      }

      state.people.put(name, person)
    }

    http.json_of(200, Loaded { added, already_held: load.grants.size - added })
  })
}
