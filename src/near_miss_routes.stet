// The routes that offer a role's near misses for an administrator to approve or decline.
import error
import format
import json { Json }
import server/http { Request, Response, SignedIn, Staff }
import server/saved_state { Tx }
import server/verbs { Verbs }
import ./limits
import ./near_miss { Kind, NearMiss }
import ./quota
import ./rights { Bundle, End, Right, day_of, end_of, fingerprint }
import ./roles { find_role }
import ./state { Cause, Person, State, database, signature }
import ./views { Paging, TermView, shows, term_views }

pub fn add_routes(edit router: http.Router<Text>) {
  router.read("GET /roles/:id/near-misses", list)
  router.with(limits.rewriting_one_person, group => {
    group.write("POST /roles/:id/near-misses/:offer_id/approve", approve)
    group.write("POST /roles/:id/near-misses/:offer_id/decline", decline)
  })
}

// All that an approver is shown of a near miss.
data NearMissView is Json { person: Text, company: Text, kind: Kind, rights: List<TermView> }

// The id covers all of it, so an approval can't apply to anything but what the approver saw.
fn NearMissView.id(self) -> Text { fingerprint(json.encode(self)) }

// Its person gains or loses just the rights that it lists, and nobody else is touched.
spec fn NearMissView.is_made(self, before: State, after: State) -> Bool {
  after.people.differs_only_at(before.people, @person)
    and before.people.row(@person) is some(was)
    and after.people.row(@person) is some(now)
    and every right: Right, day: Int {
      now.holdings.allows(right, day) == match @kind {
        :addition => was.holdings.allows(right, day)
          or @rights.any(shown => shown.is_of(right) and day <= end_of(shown.until))
        :removal => was.holdings.allows(right, day) and not @rights.any(shown => shown.is_of(right))
      }
    }
}

type Offer { id: Text, view: NearMissView, miss: NearMiss }
  claim @id == @view.id()
  claim @view.kind == @miss.kind and shows(@view.rights, @miss.terms)

fn offer_to(state: State, name: Str, person: Person, role: Bundle, today: End) -> Offer? {
  miss = try near_miss.find(person.holdings, role, today)
  view = NearMissView {
    person: name,
    company: person.company,
    kind: miss.kind,
    rights: term_views(miss.terms),
  }

  id = view.id()
  if state.declined.has(id) { none } else { Offer { id, view, miss } }
}

fn find_offer(state: State, role: Bundle, id: Str, today: End) -> Offer {
  claim if succeeds { result.id == id }

  for row in state.people.all() {
    if offer_to(state, row.key(), row.value(), role, today) is some(offer) and offer.id == id {
      return offer
    }
  }

  fail error.not_found("that isn't on offer, perhaps because the person's rights have changed")
}

type OfferView { id: Text, view: format.Flat<NearMissView> }
  claim @id == @view.value.id()

OfferView is Json

data Offers { near_misses: List<OfferView>, next: Text? }
Offers is Json { writes_null = true }

fn list(_: SignedIn<Text>, request: Request, id: Str, paging: Paging) -> Offers {
  today = day_of(Clock.now())
  database.read(request, state => {
    role = find_role(state, id).bundle
    page = state.people.all().page(paging.from, paging.limit, (name, person) => {
      offer = try offer_to(state, name, person, role, today)
      OfferView { id: offer.id, view: format.Flat { value: offer.view } }
    })

    Offers { near_misses: page.items, next: page.next }
  })
}

table cause_of(kind: Kind) -> Cause {
  :addition => :addition_approved
  :removal  => :removal_approved
}

fn apply_offer(edit state: State, edit tx: Tx, role: Bundle, id: Str) {
  claim if succeeds {
    any view: NearMissView { view.id() == id and view.is_made(old state, state) }
  }

  today = day_of(tx.now)
  Offer { view, miss, .. } = find_offer(state, role, id, today)
  name = view.person
  var person = state.people.get(name) else panic("an offer is made to a person")
  near_miss.apply(edit person.holdings, miss, role, today)
  state.people.put(name, person)
  state.record(edit tx, name, cause_of(miss.kind), miss.terms)
  if miss.kind is :addition { quota.check(state.usage()) }
  prove view.id() == id and view.is_made(old state, state)
}

fn approve(caller: Staff<Text>, request: Request, id: Str, offer_id: Str) -> Response {
  database.write(request, caller, (state, tx) => {
    role = find_role(state, id).bundle
    apply_offer(edit state, edit tx, role, offer_id)
    http.empty(204)
  })
}

fn decline(caller: Staff<Text>, request: Request, id: Str, offer_id: Str) -> Response {
  database.write(request, caller, (state, tx) => {
    offer = find_offer(state, find_role(state, id).bundle, offer_id, day_of(tx.now))
    state.declined.insert(offer.id, signature(tx))
    http.empty(204)
  })
}
