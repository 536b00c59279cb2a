// The routes that offer a role's near misses for an administrator to approve or decline.
import error
import format
import json { Json }
import server/http { Request, Response, SignedIn, Staff }
import server/verbs { Verbs }
import ./near_miss { Kind, NearMiss }
import ./rights { Bundle, End, day_of, fingerprint }
import ./roles { find_role }
import ./state { Cause, Person, State, database, signature }
import ./views { Paging, TermView, term_views }

pub fn add_routes(edit router: http.Router<Text>) {
  router.read("GET /roles/:id/near-misses", list)
  router.write("POST /roles/:id/near-misses/:offer_id/approve", approve)
  router.write("POST /roles/:id/near-misses/:offer_id/decline", decline)
}

// All that an approver is shown of a near miss.
data Change is Json { person: Text, company: Text, kind: Kind, rights: List<TermView> }
data Offer { id: Text, change: Change, miss: NearMiss }

// The id covers the whole change, so an approval can't apply to anything but what the approver saw.
fn offer_to(state: State, name: Str, person: Person, role: Bundle, today: End) -> Offer? {
  miss = try near_miss.find(person.holdings, role, today)
  change = Change {
    person: name,
    company: person.company,
    kind: miss.kind,
    rights: term_views(miss.terms),
  }

  id = fingerprint(json.encode(change))
  if state.declined.has(id) { none } else { Offer { id, change, miss } }
}

fn find_offer(state: State, role: Bundle, id: Str, today: End) -> Offer {
  for row in state.people.all() {
    if offer_to(state, row.key(), row.value(), role, today) is some(offer) and offer.id == id {
      return offer
    }
  }

  fail error.not_found("that isn't on offer, perhaps because the person's rights have changed")
}

data OfferView { id: Text, change: format.Flat<Change> }
data Offers { near_misses: List<OfferView>, next: Text? }
Offers is Json { writes_null = true }

fn list(_: SignedIn<Text>, request: Request, id: Str, paging: Paging) -> Offers {
  today = day_of(Clock.now())
  database.read(request, state => {
    role = find_role(state, id).bundle
    page = state.people.all().page(paging.from, paging.limit, (name, person) => {
      offer = try offer_to(state, name, person, role, today)
      OfferView { id: offer.id, change: format.Flat { value: offer.change } }
    })

    Offers { near_misses: page.items, next: page.next }
  })
}

table cause_of(kind: Kind) -> Cause {
  :addition => :addition_approved
  :removal  => :removal_approved
}

fn approve(caller: Staff<Text>, request: Request, id: Str, offer_id: Str) -> Response {
  database.write(request, caller, (state, tx) => {
    (role, today) = (find_role(state, id).bundle, day_of(tx.now))
    offer = find_offer(state, role, offer_id, today)
    name = offer.change.person
    var person = state.people.get(name) else panic("an offer is made to a person")
    near_miss.apply(edit person.holdings, offer.miss, role, today)
    state.people.put(name, person)
    state.record(edit tx, name, cause_of(offer.miss.kind), offer.miss.terms)
    http.empty(204)
  })
}

fn decline(caller: Staff<Text>, request: Request, id: Str, offer_id: Str) -> Response {
  database.write(request, caller, (state, tx) => {
    offer = find_offer(state, find_role(state, id).bundle, offer_id, day_of(tx.now))
    state.declined.insert(offer.id, signature(tx))
    http.empty(204)
  })
}
