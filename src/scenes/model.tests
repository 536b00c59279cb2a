// Runs generated actions on the server, and after each one compares it with a plain table of who
// has what until when. The table knows nothing of roles, so adopting or dissolving one leaves it
// alone. What a change to a role should do is worked out from the grants and members that are
// shown.
import json { Json }
import random
import time
import server/scenarios { Reply, TestClient, kill, start, wait }
import /src/samples { bundle, change_of }
import ./helpers { approve_listed, load, log_in, refusal, with_server }

with scenarios

const people = ["ann", "bo", "cy", "di", "ed"]
const repositories = ["a", "b", "c", "d", "e", "f"]

// These sort as the days do.
table Until | date: Str {
  past      | "2027-02-28"
  soon      | "2027-03-02"
  later     | "2027-12-31"
  no_end    | "none"
}

// A `Subset` has a bit for each item of a list, and a `Pick` chooses one item of whatever there is.
type Subset = Int where 0 <= it < 64
type Pick = Int where 0 <= it < 6

type Action =
  | load(Subset, Subset, Until)
  | revoke(Pick, Pick)
  | remove(Pick)
  | name(Pick)
  | withdraw(Pick)
  | reject(Pick)
  | split(Pick)
  | adopt(Pick)
  | dissolve(Pick)
  | approve(Pick)
  | decline(Pick)
  | ask(Pick, Subset, Subset, Subset, Until)
  | approve_change(Pick)
  | approve_list(Pick, Pick, Pick)
  | drop_change(Pick)
  | let_days_pass
  | crash

data Script { actions: List<Action> } where actions.size <= 14

data Held is Json { repository: Text, permission: Text, until: Text? }
data Membership { id: Text, until: Text? }
data Person is Json { effective: List<Held>, grants: List<Held>, roles: List<Membership> }
data Bundle { id: Text, rights: List<Held>, saves: Int = 0 }
data Plan is Json { assignments: Int, if_all_adopted: Int, proposals: List<Bundle> }
data Joiner { person: Text, until: Text?, replaces: Int }
data Detail is Json { members: List<Joiner> }
data Roles is Json { roles: List<Bundle> }
data Offer { id: Text, person: Text, kind: Text, rights: List<Held> }
data Offers is Json { near_misses: List<Offer> }
data Entry { cause: Text, rights: List<Held> }
data History is Json { history: List<Entry> }
data Effect { person: Text, is_new: Bool, gains: List<Held>, loses: List<Held> }
data Shown is Json { id: Text, effects: List<Effect>, saves: Int, fingerprint: Text }
data Listed { id: Text, role: Text }
data Changes is Json { changes: List<Listed> }
data Answer is Json { approved: List<Listed> }

// A request to change the role with that id. Rights are named by their repositories.
data Wish {
  role: Text,
  add_rights: List<Text>,
  remove_rights: List<Text>,
  add_people: List<Text>,
  remove_people: List<Text>,
  until: Until,
}

// What a wish should do. `grants` has everyone's direct grants afterward, by person and repository.
data Forecast {
  rights: List<Text>,
  effects: List<Effect> = [],
  saves: Int,
  grants: Map<(Text, Text), Text> = Map(),
}

data Refused { code: Text }

type Model {
  client: TestClient,
  ends: Map<(Text, Text), Text> = Map(),  // by person and repository
  rejected: List<Set<Text>> = [],
  named: List<Text> = [],  // ids, in the order that they were first named
  declined: List<Offer> = [],
  waiting: List<(Wish, Shown)> = [],  // as each was first shown
}

fn run(actions: [Action]) {
  var model = Model { client: log_in("olga") }

  // Enough in common that there's something to propose from the start.
  model.act(:load(0b00111, 0b001111, :no_end))
  model.act(:load(0b11000, 0b111100, :soon))
  model.act(:load(0b01000, 0b000010, :later))
  for action in actions {
    model.act(action)
    model.compare()
  }

  expect model.replayed_history() == model.ends
}

fn among(words: [Str], subset: Int) -> List<Text> {
  var chosen = List<Text>()
  for at, word in words {
    if ((subset >> at) & 1) == 1 { chosen.push(word) }
  }

  chosen
}

fn pick<T: Copy>(items: [T], at: Int) -> T? {
  if items.is_empty() { none } else { items[at % items.size] }
}

fn Bundle.repositories(self) -> Set<Text> { Set.of(@rights.map(held => copy held.repository)) }

fn Model.plan(self) -> Plan { json.decode<Plan>(@client.get("/proposals").body) }

fn Model.roles(self) -> List<Bundle> { json.decode<Roles>(@client.get("/roles").body).roles }

fn Model.give(edit self, person: Str, repository: Str, until: Str) {
  edit end = @ends.get_or_insert((person, repository), until)
  if end < until { end = until }
}

fn Model.set_name(edit self, proposal: Bundle) -> Int {
  body = json.object().put("name", proposal.id).finish()
  status = @client.put("/proposals/{proposal.id}/name", body).status()
  if status == 204 { @named.push_unique(proposal.id) }
  status
}

fn Model.forget_name(edit self, id: Str) { @named.retain(each => each != id) }

fn Model.offers(self, role: Bundle) -> List<Offer> {
  offers = json.decode<Offers>(@client.get("/roles/{role.id}/near-misses").body).near_misses
  expect not offers.any(offer => @declined.has(Offer { ..offer, id: "" }))
  offers
}

fn Model.is_role(self, proposal: Bundle) -> Bool { @roles().any(role => role.id == proposal.id) }

fn Model.act(edit self, action: Action) {
  match action {
    :load(who, what, until) => {
      (names, given) = (among(people, who), among(repositories, what))
      date: Str? = if until is :no_end { none } else { until.date }
      expect load(@client, names.join(" "), given.join(" "), date).status() == 200
      for name in names {
        for repository in given { @give(name, repository, until.date) }
      }
    }
    :revoke(who, what) => {
      (name, repository) = (people[who % people.size], repositories[what])
      right = json.object().put("repository", repository).put("permission", "write").finish()
      expected = if @ends.swap_remove((name, repository)) is none { 404 } else { 204 }
      expect @client.post("/people/{name}/revoke", right).status() == expected
    }
    :remove(who) => {
      name = people[who % people.size]
      expected = if @client.get("/people/{name}").status() == 200 { 204 } else { 404 }
      expect @client.delete("/people/{name}").status() == expected
      @ends.retain(((holder, _), _) => holder != name)
    }
    :name(at) => {
      proposal = pick(@plan().proposals, at) else return
      expect @set_name(proposal) == if @is_role(proposal) { 409 } else { 204 }
      expect @plan().proposals.any(each => each.id == proposal.id)
    }
    :withdraw(at) => {
      id = pick(@named, at) else return
      expect @client.delete("/proposals/{id}/name").status() == 204
      @forget_name(id)
    }
    :reject(at) => {
      proposal = pick(@plan().proposals, at) else return
      is_role = @is_role(proposal)
      expect @client.post("/proposals/{proposal.id}/reject", "").status()
        == if is_role { 409 } else { 204 }
      if not is_role { @rejected.push(proposal.repositories()) }
      @forget_name(proposal.id)
    }
    :split(at) => {
      proposal = pick(@plan().proposals.filter(each => each.rights.size > 2), at) else return
      part = json.object()
        .put("name", "part of {proposal.id}")
        .put("rights", proposal.rights[1..])
        .finish()
      reply = @client.post("/proposals/{proposal.id}/split", "\{\"parts\":[{part}]}")
      if reply.status() == 200 {
        @rejected.push(proposal.repositories())
        @forget_name(proposal.id)
        @named.push(reply.text_at("parts.0.id"))
        listed = @plan().proposals.find_where(each => each.id == reply.text_at("parts.0.id"))
        expect listed is some(place)
          and @client.get("/proposals").json_at("proposals.{place}") == reply.json_at("parts.0")
      } else {
        expect reply.text_at("error") is "adopted" | "decided" | "no_saving"
      }
    }
    :adopt(at) => {
      _ = @set_name(pick(@plan().proposals, at) else return)
      before = @plan()
      proposal = pick(
        before.proposals.filter(each => @client.get("/decisions").contains(each.id)),
        at,
      ) else panic("one was just named")
      saved = @client.post("/proposals/{proposal.id}/adopt", "").int_at("saved")
      expect saved >= proposal.saves and @plan().assignments == before.assignments - saved
      @forget_name(proposal.id)
    }
    :dissolve(at) => {
      role = pick(@roles(), at) else return
      expect @client.delete("/roles/{role.id}").status() == 204
      @waiting.retain(((wish, _)) => wish.role != role.id)
    }
    :approve(at) => {
      role = pick(@roles(), at) else return
      offer = pick(@offers(role), at) else return
      expect @client.post("/roles/{role.id}/near-misses/{offer.id}/approve", "").status() == 204
      for held in offer.rights {
        if offer.kind == "addition" {
          @give(offer.person, held.repository, held.until else Until.no_end.date)
        } else {
          @ends.swap_remove((offer.person, held.repository))
        }
      }
    }
    :decline(at) => {
      role = pick(@roles(), at) else return
      before = @offers(role)
      offer = pick(before, at) else return
      expect @client.post("/roles/{role.id}/near-misses/{offer.id}/decline", "").status() == 204
      @declined.push(Offer { ..offer, id: "" })
      expect @offers(role) == before.filter(each => each != offer)
    }
    :ask(at, what, joining, leaving, until) => {
      role = pick(@roles(), at) else return
      (flipped, added) = (among(repositories, what), among(people, joining))
      @ask(Wish {
        role: role.id,
        add_rights: flipped.filter(each => not role.repositories().has(each)),
        remove_rights: flipped.filter(each => role.repositories().has(each)),
        add_people: added,
        remove_people: among(people, leaving).filter(name => not added.has(name)),
        until,
      })
    }
    :approve_change(at) => {
      (wish, shown) = pick(@waiting, at) else return
      @approve_change(wish, shown)
    }
    :approve_list(first, second, third) => {
      var list = [first, second, third].filter_map(at => pick(@waiting.reversed(), at)?.1)
      list = Map.of(list, shown => (copy shown.id, shown)).values()
      @approve_list(@mend_list(list))
    }
    :drop_change(at) => {
      (_, dropped) = pick(@waiting, at) else return
      expect @client.delete("/changes/{dropped.id}").status() == 204
      @waiting.retain(((_, shown)) => shown.id != dropped.id)
    }
    :let_days_pass => {
      wait(48h)
      @client = log_in("olga")
    }
    :crash => {
      kill()
      start([])
    }
  }
}

fn Model.person(self, name: Str) -> Person? {
  reply = @client.get("/people/{name}")
  if reply.status() == 404 { none } else { json.decode<Person>(reply.body) }
}

fn Held.end(self) -> Text { @until else Until.no_end.date }

// Fails with the code that the wish should be refused with.
fn Model.forecast(self, wish: Wish) -> Forecast {
  roles = Map.of(@roles(), role => (copy role.id, role.repositories().keys()))
  had = roles[wish.role]
  rights = (had.filter(each => not wish.remove_rights.has(each)) + wish.add_rights).sorted()
  is_misfit = wish.add_rights.any(each => had.has(each))
    or wish.remove_rights.any(each => not had.has(each))
    or wish.remove_people.any(name => @person(name)?.roles.any(own => own.id == wish.role) != true)
    or rights.size < 2
    or (not wish.add_people.is_empty() and wish.until.date < "{time.date(Clock.now())}")
  if is_misfit { fail Refused { code: "does_not_fit" } }

  id = bundle(rights.join("")).id()
  if id != wish.role and (roles.has(id) or @named.has(id) or @rejected.has(Set.of(rights))) {
    fail Refused { code: "decided" }
  }

  var forecast = Forecast { rights, saves: had.size - rights.size }
  for name in people { forecast.add(name, @person(name), wish, roles) }
  forecast
}

fn Forecast.add(edit self, name: Str, known: Person?, wish: Wish, roles: Map<Text, List<Text>>) {
  was = known else Person { effective: [], grants: [], roles: [] }
  var grants = Map.of(was.grants, held => (copy held.repository, held.end()))
  var memberships = Map.of(was.roles, own => (copy own.id, own.until else Until.no_end.date))
  if wish.remove_people.has(name) { memberships.swap_remove(wish.role) }
  if wish.add_people.has(name) { memberships[wish.role] = wish.until.date }
  if memberships.get(wish.role) is some(last) {
    grants.retain((repository, end) => not @rights.has(repository) or end > last)
  }

  now = repositories.filter_map(repository => {
    var ends = List<Text>()
    if grants.get(repository) is some(end) { ends.push(end) }
    for id, end in memberships {
      if (if id == wish.role { @rights } else { roles[id] }).has(repository) { ends.push(end) }
    }

    latest = try ends.max()
    until: Text? = if latest == Until.no_end.date { none } else { latest }
    some(Held { repository, permission: "write", until })
  })

  gains = now.filter(held => not was.effective.has(held))
  loses = was.effective.filter(held => not now.has(held))
  if now != was.effective {
    @effects.push(Effect { person: name, is_new: known is none, gains, loses })
  }

  @saves += was.grants.size + was.roles.size - grants.size - memberships.size
  for repository, end in grants { @grants[(name, repository)] = end }
}

fn Model.ask(edit self, wish: Wish) {
  until = if wish.until is :no_end { "" } else { ":{wish.until.date}" }
  words = ["+{wish.add_rights.join("")} -{wish.remove_rights.join("")}"]
    + wish.add_people.map(name => ">{name}@Acme{until}")
    + wish.remove_people.map(name => "<{name}")
  body = json.encode(change_of(words.join(" ")))
  reply = @client.post("/roles/{wish.role}/changes", body)
  if body == "\{}" {
    expect reply.status() == 400
  } else if @check_preview(wish, reply) is some(shown) {
    @waiting.push((wish, shown))
  }
}

// Returns none if the wish was rightly refused.
fn Model.check_preview(self, wish: Wish, reply: Reply) -> Shown? {
  forecast = @forecast(wish) catch Refused(refused) {
    expect refusal(reply) == "409 {refused.code}"
    return none
  }

  shown = json.decode<Shown>(reply.body)
  expect shown.effects == forecast.effects and shown.saves == forecast.saves
  shown
}

fn Model.approve_with(self, shown: Shown) -> Reply {
  body = json.object().put("fingerprint", shown.fingerprint).finish()
  @client.post("/changes/{shown.id}/approve", body)
}

// Approves with the first fingerprint, and looks again only if that should be stale.
fn Model.approve_change(edit self, wish: Wish, first: Shown) {
  var shown = @check_preview(wish, @client.get("/changes/{first.id}")) else {
    expect @check_preview(wish, @approve_with(first)) is none
    return
  }

  if shown.effects == first.effects {
    shown.fingerprint = first.fingerprint
  } else {
    expect refusal(@approve_with(first)) == "409 stale"
  }

  (forecast, total) = (@forecast(wish), @plan().assignments)
  id = @approve_with(shown).text_at("role")
  expect id == bundle(forecast.rights.join("")).id() and @plan().assignments == total - shown.saves
  for name in people {
    for held in @person(name)?.grants else [] {
      expect forecast.grants.get((name, held.repository)) == held.end()
    }
  }

  @apply(shown, id)
  @waiting.retain(((_, each)) => each.id != first.id)
}

fn Model.wish_of(self, shown: Shown) -> Wish {
  @waiting.first_where(((_, each)) => each.id == shown.id)?.0 else panic("it's waiting")
}

// Gives and takes just what was shown, and moves the role's changes to its new id.
fn Model.apply(edit self, shown: Shown, new_id: Str) {
  for effect in shown.effects {
    for held in effect.loses {
      expect @ends.swap_remove((effect.person, held.repository)) == held.end()
    }

    for held in effect.gains {
      expect @ends.put((effect.person, held.repository), held.end()) is none
    }
  }

  old_id = @wish_of(shown).role
  for edit entry in @waiting {
    if entry.0.role == old_id { entry.0.role = new_id }
  }
}

fn Model.send_list(self, list: [Shown]) -> Reply {
  approve_listed(@client, list.map(shown => (copy shown.id, copy shown.fingerprint)))
}

fn is_refused_at(reply: Reply, at: Int, code: Str) -> Bool {
  refusal(reply) == "409 {code}" and reply.text_at("field") == "changes[{at}]"
}

// Each change that couldn't be approved alone has to refuse the list in its turn. It's then shown
// again if it's stale, and otherwise left out.
fn Model.mend_list(self, take list: List<Shown>) -> List<Shown> {
  var at = 0
  while at < list.size {
    forecast = @forecast(@wish_of(list[at])) catch Refused(refused) {
      expect is_refused_at(@send_list(list), at, refused.code)
      _ = list.remove(at)
      continue
    }

    if forecast.effects != list[at].effects {
      expect is_refused_at(@send_list(list), at, "stale")
      list[at] = json.decode<Shown>(@client.get("/changes/{list[at].id}").body)
    }

    at += 1
  }

  list
}

// Every change in the list could be approved alone.
fn Model.approve_list(edit self, list: [Shown]) {
  var roles = Map.of(@roles(), role => (copy role.id, role.repositories().keys()))
  reply = @send_list(list)
  expect (reply.status() == 400) == list.is_empty()
  if list.is_empty() { return }
  if reply.status() != 200 { return @explain_refusal(list, reply) }

  for shown in list {
    wish = @wish_of(shown)
    rights = roles[wish.role].filter(each => not wish.remove_rights.has(each)) + wish.add_rights
    id = bundle(rights.join("")).id()
    roles[id] = rights
    @apply(shown, id)
  }

  expect json.decode<Answer>(reply.body).approved
    == list.map(shown => Listed { id: shown.id, role: @wish_of(shown).role })
  @waiting.retain(((_, each)) => not list.any(shown => shown.id == each.id))
}

// Approves a refused list's changes one by one, which has to go wrong just where the refusal said.
fn Model.explain_refusal(edit self, list: [Shown], reply: Reply) {
  @compare()
  for at, shown in list {
    wish = @wish_of(shown)
    forecast = @forecast(wish) catch Refused(refused) {
      expect is_refused_at(reply, at, refused.code)
      return
    }

    if gains_and_losses(forecast.effects) != gains_and_losses(shown.effects) {
      expect is_refused_at(reply, at, "stale")
      return
    }

    @approve_change(wish, shown)
  }

  panic("a list was refused, though each change could be made as it was shown")
}

fn gains_and_losses(effects: [Effect]) -> List<Effect> {
  effects.map(effect => Effect { ..effect, is_new: false })
}

fn Model.compare(self) {
  expect json.decode<Changes>(@client.get("/changes").body).changes
    == @waiting.map(((wish, shown)) => Listed { id: shown.id, role: wish.role })

  var ends = Map<(Text, Text), Text>(), assignments = @roles().sum(role => role.rights.size)
  var grants = Map<(Text, Text), Text>(), memberships = Set<(Text, Text)>()
  for name in people {
    reply = @client.get("/people/{name}")
    if reply.status() == 404 { continue }
    person = json.decode<Person>(reply.body)
    assignments += person.grants.size + person.roles.size
    for role in person.roles { memberships.add((name, role.id)) }
    for held in person.effective {
      ends[(name, held.repository)] = held.until else Until.no_end.date
    }

    for held in person.grants {
      grants[(name, held.repository)] = held.until else Until.no_end.date
    }
  }

  plan = @plan()
  expect ends == @ends and plan.assignments == assignments
  expect plan.proposals.all(each => each.saves > 0 and not @rejected.has(each.repositories()))

  listed = plan.proposals.map(each => copy each.id)
  named = @named.filter(id => listed.has(id))
  expect listed[..named.size] == named

  expect plan.if_all_adopted == assignments - plan.proposals.sum(each => each.saves)
  for proposal in plan.proposals {
    expect @convert(edit grants, memberships, proposal) == proposal.saves
  }

  expect @overlooked(grants) == []
}

// Takes out the grants that a proposal would replace, and returns how far the total would fall.
fn Model.convert(
  self,
  edit grants: Map<(Text, Text), Text>,
  memberships: Set<(Text, Text)>,
  proposal: Bundle,
) -> Int {
  var saved = if @is_role(proposal) { 0 } else { -proposal.rights.size }
  for member in json.decode<Detail>(@client.get("/proposals/{proposal.id}").body).members {
    before = grants.size
    grants.retain(((name, repository), end) => {
      name != member.person
        or not proposal.repositories().has(repository)
        or end > (member.until else Until.no_end.date)
    })

    expect before - grants.size == member.replaces
    saved += member.replaces - if memberships.has((member.person, proposal.id)) { 0 } else { 1 }
  }

  saved
}

// The bundles that nobody rejected, and that three people hold as grants in force that end
// together.
fn Model.overlooked(self, take grants: Map<(Text, Text), Text>) -> List<List<Text>> {
  today = "{time.date(Clock.now())}"
  grants.retain((_, end) => end >= today)
  List.filled_by(64, subset => among(repositories, subset)).filter(bundle => {
    holders = people.count(name => {
      ends = Set.of(bundle.map(repository => grants.get((name, repository)) else "missing"))
      ends.size == 1 and not ends.has("missing")
    })

    bundle.size >= 2 and holders >= 3 and not @rejected.has(Set.of(bundle))
  })
}

// Who has what until when, going by their histories alone.
fn Model.replayed_history(self) -> Map<(Text, Text), Text> {
  var ends = Map<(Text, Text), Text>()
  for name in people {
    for entry in json.decode<History>(@client.get("/people/{name}/history").body).history {
      for held in entry.rights {
        until = held.until else Until.no_end.date
        if entry.cause is "loaded" | "addition_approved" | "role_gave" {
          ends[(name, held.repository)] = until
        } else {
          expect ends.swap_remove((name, held.repository)) == until
        }
      }
    }
  }

  ends
}

// Generated scripts are too short to reach many near misses, so this one takes every kind of action
// many times over.
fn long_script(seed: Int) -> List<Action> {
  var rng = random.new(u64(seed))
  List.filled_by(92, _ => {
    (at, other) = (Pick(rng.below(6)), Pick(rng.below(6)))
    action: Action = match rng.below(23) {
      0..=3 => :load(Subset(rng.below(64)), Subset(rng.below(64)), Until.all[other % 4])
      4..=6 => :revoke(at, other)
      7 => :name(at)
      8 => :reject(at)
      9 => :split(at)
      10..=12 => :adopt(at)
      13 => :dissolve(at)
      14..=17 => :approve(at)
      18 => :let_days_pass
      19 => :remove(at)
      20 => :withdraw(at)
      21 => :decline(at)
      else => :crash
    }

    action
  })
}

// The same, with changes to roles asked for and settled between its actions.
fn script_of_changes(seed: Int) -> List<Action> {
  var rng = random.new(u64(seed)), actions: List<Action> = [:adopt(0), :adopt(1)]
  for action in long_script(seed + 100)[..50] {
    actions.push(action)
    at = Pick(rng.below(6))
    if rng.chance(0.7) {
      (what, joining, leaving) = (few(edit rng, 2), few(edit rng, 2), few(edit rng, 1))
      actions.push(:ask(at, what, joining, leaving, Until.all[rng.below(4)]))
    }

    if rng.chance(0.5) { actions.push(:approve_change(at)) }
    if rng.chance(0.1) { actions.push(:drop_change(at)) }
  }

  actions
}

// The same, with several changes asked for at a time, and approved in lists.
fn script_of_lists(seed: Int) -> List<Action> {
  var rng = random.new(u64(seed)), actions: List<Action> = [:adopt(0), :adopt(1)]
  for action in long_script(seed + 200)[..20] {
    actions.push(action)
    for _ in 0..3 {
      (what, joining, leaving) = (few(edit rng, 1), few(edit rng, 1), few(edit rng, 1))
      actions.push(:ask(Pick(rng.below(6)), what, joining, leaving, Until.all[rng.between(1, 3)]))
    }

    actions.push(:approve_list(Pick(rng.below(4)), Pick(rng.below(4)), Pick(rng.below(4))))
  }

  actions
}

// A subset of up to `most` items, so that a change often fits.
fn few(edit rng: random.Rng, most: Int) -> Subset {
  var subset = 0
  for _ in 0..most {
    if rng.chance(0.5) { subset |= 1 << rng.below(6) }
  }

  Subset(subset)
}

test "the server agrees with a plain table of rights, whatever is done" (script: Script) {
  set_time_limit(5m)
  with_server(() => run(script.actions))
}

test "the server agrees with that table through long runs" {
  set_time_limit(5m)
  actions = long_script(each(0..6))
  with_server(() => run(actions))
}

test "the server agrees with that table while roles are changed" {
  set_time_limit(5m)
  actions = script_of_changes(each(0..6))
  with_server(() => run(actions))
}

test "the server agrees with that table while changes are approved in lists" {
  set_time_limit(5m)
  actions = script_of_lists(each(0..8))
  with_server(() => run(actions))
}
