// Runs generated actions on the server, and after each one compares it with a plain table of who
// has what until when. The table knows nothing of roles, so adopting or dissolving one leaves it
// alone.
import json { Json }
import random
import time
import server/scenarios { TestClient, kill, start, wait }
import ./scenes { load, log_in }

const people = ["ann", "bo", "cy", "di", "ed"]
const repositories = ["a", "b", "c", "d", "e", "f"]

// These sort as the days do.
table Until | date: Str {
  past      | "2027-02-28"
  soon      | "2027-03-02"
  later     | "2027-12-31"
  no_end    | "none"
}

// A `Subset` has a bit for each item of a list, and a `Pick` chooses one item of whatever there is.
type Subset = Int where 0 <= it < 64
type Pick = Int where 0 <= it < 6

pub type Action =
  | load(Subset, Subset, Until)
  | revoke(Pick, Pick)
  | remove(Pick)
  | name(Pick)
  | withdraw(Pick)
  | reject(Pick)
  | split(Pick)
  | adopt(Pick)
  | dissolve(Pick)
  | approve(Pick)
  | decline(Pick)
  | let_days_pass
  | crash

pub data Script { actions: List<Action> } where actions.size <= 14

data Held is Json { repository: Text, permission: Text, until: Text? }
data Membership { id: Text }
data Person is Json { effective: List<Held>, grants: List<Held>, roles: List<Membership> }
data Bundle { id: Text, rights: List<Held>, saves: Int = 0 }
data Plan is Json { assignments: Int, if_all_adopted: Int, proposals: List<Bundle> }
data Joiner { person: Text, until: Text?, replaces: Int }
data Detail is Json { members: List<Joiner> }
data Roles is Json { roles: List<Bundle> }
data Offer { id: Text, person: Text, kind: Text, rights: List<Held> }
data Offers is Json { near_misses: List<Offer> }
data Entry { cause: Text, rights: List<Held> }
data History is Json { history: List<Entry> }

type Model {
  client: TestClient,
  ends: Map<(Text, Text), Text> = Map(),  // by person and repository
  rejected: List<Set<Text>> = [],
  named: List<Text> = [],  // ids, in the order that they were first named
  declined: List<Offer> = [],
}

pub fn run(actions: [Action]) {
  var model = Model { client: log_in("olga") }

  // Enough in common that there's something to propose from the start.
  model.act(:load(0b00111, 0b001111, :no_end))
  model.act(:load(0b11000, 0b111100, :soon))
  model.act(:load(0b01000, 0b000010, :later))
  for action in actions {
    model.act(action)
    model.compare()
  }

  expect model.replayed_history() == model.ends
}

fn among(words: [Str], subset: Int) -> List<Text> {
  var chosen = List<Text>()
  for at, word in words {
    if ((subset >> at) & 1) == 1 { chosen.push(word) }
  }

  chosen
}

fn pick<T: Copy>(items: [T], at: Int) -> T? {
  if items.is_empty() { none } else { items[at % items.size] }
}

fn Bundle.repositories(self) -> Set<Text> { Set.of(@rights.map(held => copy held.repository)) }

fn Model.plan(self) -> Plan { json.decode<Plan>(@client.get("/proposals").body) }

fn Model.roles(self) -> List<Bundle> { json.decode<Roles>(@client.get("/roles").body).roles }

fn Model.give(edit self, person: Str, repository: Str, until: Str) {
  edit end = @ends.get_or_insert((person, repository), until)
  if end < until { end = until }
}

fn Model.set_name(edit self, proposal: Bundle) -> Int {
  body = json.object().put("name", proposal.id).finish()
  status = @client.put("/proposals/{proposal.id}/name", body).status()
  if status == 204 { @named.push_unique(proposal.id) }
  status
}

fn Model.forget_name(edit self, id: Str) { @named.retain(each => each != id) }

fn Model.offers(self, role: Bundle) -> List<Offer> {
  offers = json.decode<Offers>(@client.get("/roles/{role.id}/near-misses").body).near_misses
  expect not offers.any(offer => @declined.has(Offer { ..offer, id: "" }))
  offers
}

fn Model.is_role(self, proposal: Bundle) -> Bool { @roles().any(role => role.id == proposal.id) }

fn Model.act(edit self, action: Action) {
  match action {
    :load(who, what, until) => {
      (names, given) = (among(people, who), among(repositories, what))
      date: Str? = if until is :no_end { none } else { until.date }
      expect load(@client, names.join(" "), given.join(" "), date).status() == 200
      for name in names {
        for repository in given { @give(name, repository, until.date) }
      }
    }
    :revoke(who, what) => {
      (name, repository) = (people[who % people.size], repositories[what])
      right = json.object().put("repository", repository).put("permission", "write").finish()
      expected = if @ends.swap_remove((name, repository)) is none { 404 } else { 204 }
      expect @client.post("/people/{name}/revoke", right).status() == expected
    }
    :remove(who) => {
      name = people[who % people.size]
      expected = if @client.get("/people/{name}").status() == 200 { 204 } else { 404 }
      expect @client.delete("/people/{name}").status() == expected
      @ends.retain(((holder, _), _) => holder != name)
    }
    :name(at) => {
      proposal = pick(@plan().proposals, at) else return
      expect @set_name(proposal) == if @is_role(proposal) { 409 } else { 204 }
      expect @plan().proposals.any(each => each.id == proposal.id)
    }
    :withdraw(at) => {
      id = pick(@named, at) else return
      expect @client.delete("/proposals/{id}/name").status() == 204
      @forget_name(id)
    }
    :reject(at) => {
      proposal = pick(@plan().proposals, at) else return
      is_role = @is_role(proposal)
      expect @client.post("/proposals/{proposal.id}/reject", "").status()
        == if is_role { 409 } else { 204 }
      if not is_role { @rejected.push(proposal.repositories()) }
      @forget_name(proposal.id)
    }
    :split(at) => {
      proposal = pick(@plan().proposals.filter(each => each.rights.size > 2), at) else return
      part = json.object()
        .put("name", "part of {proposal.id}")
        .put("rights", proposal.rights[1..])
        .finish()
      reply = @client.post("/proposals/{proposal.id}/split", "\{\"parts\":[{part}]}")
      if reply.status() == 200 {
        @rejected.push(proposal.repositories())
        @forget_name(proposal.id)
        @named.push(reply.text_at("parts.0.id"))
        expect @plan().proposals.any(each => each.id == reply.text_at("parts.0.id"))
      } else {
        expect reply.text_at("error") is "adopted" | "decided" | "no_saving"
      }
    }
    :adopt(at) => {
      _ = @set_name(pick(@plan().proposals, at) else return)
      before = @plan()
      proposal = pick(
        before.proposals.filter(each => @client.get("/decisions").contains(each.id)),
        at,
      ) else panic("one was just named")
      saved = @client.post("/proposals/{proposal.id}/adopt", "").int_at("saved")
      expect saved >= proposal.saves and @plan().assignments == before.assignments - saved
      @forget_name(proposal.id)
    }
    :dissolve(at) => {
      role = pick(@roles(), at) else return
      expect @client.delete("/roles/{role.id}").status() == 204
    }
    :approve(at) => {
      role = pick(@roles(), at) else return
      offer = pick(@offers(role), at) else return
      expect @client.post("/roles/{role.id}/near-misses/{offer.id}/approve", "").status() == 204
      for held in offer.rights {
        if offer.kind == "addition" {
          @give(offer.person, held.repository, held.until else Until.no_end.date)
        } else {
          @ends.swap_remove((offer.person, held.repository))
        }
      }
    }
    :decline(at) => {
      role = pick(@roles(), at) else return
      before = @offers(role)
      offer = pick(before, at) else return
      expect @client.post("/roles/{role.id}/near-misses/{offer.id}/decline", "").status() == 204
      @declined.push(Offer { ..offer, id: "" })
      expect @offers(role) == before.filter(each => each != offer)
    }
    :let_days_pass => {
      wait(48h)
      @client = log_in("olga")
    }
    :crash => {
      kill()
      start([])
    }
  }
}

fn Model.compare(self) {
  var ends = Map<(Text, Text), Text>(), assignments = @roles().sum(role => role.rights.size)
  var grants = Map<(Text, Text), Text>(), memberships = Set<(Text, Text)>()
  for name in people {
    reply = @client.get("/people/{name}")
    if reply.status() == 404 { continue }
    person = json.decode<Person>(reply.body)
    assignments += person.grants.size + person.roles.size
    for role in person.roles { memberships.add((name, role.id)) }
    for held in person.effective {
      ends[(name, held.repository)] = held.until else Until.no_end.date
    }

    for held in person.grants {
      grants[(name, held.repository)] = held.until else Until.no_end.date
    }
  }

  plan = @plan()
  expect ends == @ends and plan.assignments == assignments
  expect plan.proposals.all(each => each.saves > 0 and not @rejected.has(each.repositories()))

  listed = plan.proposals.map(each => copy each.id)
  named = @named.filter(id => listed.has(id))
  expect listed[..named.size] == named

  expect plan.if_all_adopted == assignments - plan.proposals.sum(each => each.saves)
  for proposal in plan.proposals {
    expect @convert(edit grants, memberships, proposal) == proposal.saves
  }

  expect @overlooked(grants) == []
}

// Takes out the grants that a proposal would replace, and returns how far the total would fall.
fn Model.convert(
  self,
  edit grants: Map<(Text, Text), Text>,
  memberships: Set<(Text, Text)>,
  proposal: Bundle,
) -> Int {
  var saved = if @is_role(proposal) { 0 } else { -proposal.rights.size }
  for member in json.decode<Detail>(@client.get("/proposals/{proposal.id}").body).members {
    before = grants.size
    grants.retain(((name, repository), end) => {
      name != member.person
        or not proposal.repositories().has(repository)
        or end > (member.until else Until.no_end.date)
    })

    expect before - grants.size == member.replaces
    saved += member.replaces - if memberships.has((member.person, proposal.id)) { 0 } else { 1 }
  }

  saved
}

// The bundles that nobody rejected, and that three people hold as grants in force that end
// together.
fn Model.overlooked(self, take grants: Map<(Text, Text), Text>) -> List<List<Text>> {
  today = "{time.date(Clock.now())}"
  grants.retain((_, end) => end >= today)
  List.filled_by(64, subset => among(repositories, subset)).filter(bundle => {
    holders = people.count(name => {
      ends = Set.of(bundle.map(repository => grants.get((name, repository)) else "missing"))
      ends.size == 1 and not ends.has("missing")
    })

    bundle.size >= 2 and holders >= 3 and not @rejected.has(Set.of(bundle))
  })
}

// Who has what until when, going by their histories alone.
fn Model.replayed_history(self) -> Map<(Text, Text), Text> {
  var ends = Map<(Text, Text), Text>()
  for name in people {
    for entry in json.decode<History>(@client.get("/people/{name}/history").body).history {
      for held in entry.rights {
        until = held.until else Until.no_end.date
        if entry.cause is "loaded" | "addition_approved" {
          ends[(name, held.repository)] = until
        } else {
          expect ends.swap_remove((name, held.repository)) == until
        }
      }
    }
  }

  ends
}

// Generated scripts are too short to reach many near misses, so this one takes every kind of action
// many times over.
pub fn long_script(seed: Int) -> List<Action> {
  var rng = random.new(u64(seed))
  List.filled_by(92, _ => {
    (at, other) = (Pick(rng.below(6)), Pick(rng.below(6)))
    action: Action = match rng.below(23) {
      0..=3 => :load(Subset(rng.below(64)), Subset(rng.below(64)), Until.all[other % 4])
      4..=6 => :revoke(at, other)
      7 => :name(at)
      8 => :reject(at)
      9 => :split(at)
      10..=12 => :adopt(at)
      13 => :dissolve(at)
      14..=17 => :approve(at)
      18 => :let_days_pass
      19 => :remove(at)
      20 => :withdraw(at)
      21 => :decline(at)
      else => :crash
    }

    action
  })
}
