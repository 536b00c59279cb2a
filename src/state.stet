// The stored data. Every change to it has to pass the rules in rules.stet.
part replay, rules

import error
import unicode
import server/saved_state { Tx }
import server/store
import ./change_request { ChangeRequest }
import ./holdings { Holdings }
import ./names { Name }
import ./quota { Usage }
import ./rights { Bundle, End, Right, Term }

// Someone who holds rights. They needn't have an account here.
pub data Person { company: Name, holdings: Holdings = Holdings() }

pub data PersonIndexes { role: store.Index<Text> }

pub PersonIndexes is store.Indexes<Text, Person> {
  fn add_keys(edit self, _name: Text, person: Person) {
    for role, _ in person.holdings.memberships { @role.add(role.id()) }
  }
}

// Who made a change, by their account's name, and when.
pub data Signature { by: Text, at: Moment }

pub fn signature(tx: Tx) -> Signature {
  member = tx.members.get(tx.user_id) else panic("a change is made for a member")
  Signature { by: member.name, at: tx.now }
}

// Why someone gained or lost rights.
pub type Cause = loaded | revoked | addition_approved | removal_approved | role_gave | role_took
pub data Entry { cause: Cause, terms: List<Term>, signed: Signature }

// What people have decided about a bundle. One that nobody has decided on isn't stored, since
// proposals are worked out afresh for each request.
pub type Status = named(Naming) | adopted(Name) | rejected
pub data Decision { bundle: Bundle, status: Status, signed: Signature }

// `people` is whom the proposal was for when it was first named, and `order` sorts by when that
// was.
pub data Naming { name: Name, people: Set<Text>, order: Text }

pub fn Status.role_name(self) -> Text? {
  match self {
    :named(naming) => naming.name
    :adopted(name) => name
    :rejected => none
  }
}

pub data DecisionIndexes { name: store.Index<Text> }

pub DecisionIndexes is store.Indexes<Text, Decision> {
  fn add_keys(edit self, _id: Text, decision: Decision) {
    if decision.status.role_name() is some(name) { @name.add_unique(unicode.name_key(name)) }
  }
}

// A change to a role that nobody has approved yet. `asker` is an account's id and `by` is its name,
// which another account may take once that one is removed.
pub data WaitingChange { role: Text, request: ChangeRequest, asker: Text, by: Text }

pub data ChangeIndexes { role: store.Index<Text> }

pub ChangeIndexes is store.Indexes<Text, WaitingChange> {
  fn add_keys(edit self, _id: Text, change: WaitingChange) { @role.add(change.role) }
}

pub type State {
  pub people: store.Table<Text, Person, store.InMemory, PersonIndexes> = store.Table(),
  pub history: store.Table<(Text, Text), Entry> = store.Table(),  // by person, oldest first
  // by the bundle's id
  pub decisions: store.Table<Text, Decision, store.InMemory, DecisionIndexes> = store.Table(),
  pub declined: store.Table<Text, Signature> = store.Table(),  // near misses, by their ids
  // oldest first
  pub changes: store.Table<Text, WaitingChange, store.InMemory, ChangeIndexes> = store.Table(),
}

pub State is store.Tables

pub spec fn State.allows(self, name: Str, right: Right, day: Int) -> Bool {
  @people.row(name) is some(person) and person.holdings.allows(right, day)
}

// Every change to a person's effective rights has to list them here, or the rules refuse it.
pub fn State.record(edit self, edit tx: Tx, person: Str, cause: Cause, take terms: List<Term>) {
  @history.insert((person, tx.new_id()), Entry { cause, terms, signed: signature(tx) })
}

pub fn State.status(self, bundle: Bundle) -> Status? { @decisions.get(bundle.id())?.status }

// Whether any stored decision, under whatever id, rejects this bundle.
pub spec fn State.rejects(self, bundle: Bundle) -> Bool {
  any id: Text {
    @decisions.row(id) is some(each) and each.bundle == bundle and each.status is :rejected
  }
}

pub spec fn State.has_role(self, bundle: Bundle) -> Bool {
  any id: Text {
    @decisions.row(id) is some(each) and each.bundle == bundle and each.status is :adopted(_)
  }
}

// Every change keeps this true, as `State.rules` requires.
pub spec fn State.is_valid(self) -> Bool {
  every id: Text {
    if @decisions.row(id) is some(decision) and decision.bundle.id() returns own { own == id }
  }
}

pub proof fn new_state_is_valid() { claim State {}.is_valid() }

pub fn State.decide(edit self, tx: Tx, bundle: Bundle, take status: Status) {
  claim if succeeds and old status is :rejected { @rejects(bundle) }

  id = bundle.id()
  if status.role_name() is some(name) { @check_name(id, name) }
  @decisions.put(id, Decision { bundle, status, signed: signature(tx) })
}

// Fails if any bundle but the one with this id has the name.
pub fn State.check_name(self, id: Str, name: Str) {
  if @decisions.find(it => it.name, unicode.name_key(name)) is some((other, _)) and other != id {
    fail error.conflict("another role or proposal has that name", code: "name_taken")
  }
}

pub fn State.members_of(self, role: Bundle) -> List<Text> {
  @people.all_with_key(it => it.role, role.id()).keys()
}

pub fn State.changes_to(self, role_id: Str) -> List<Text> {
  @changes.all_with_key(it => it.role, role_id).keys()
}

// The assignments that define a role.
pub fn Decision.assignments(self) -> Int {
  if @status is :adopted(_) { @bundle.rights.size } else { 0 }
}

pub fn Decision.roles(self) -> Int {
  if @status is :adopted(_) { 1 } else { 0 }
}

pub fn State.assignments(self) -> Int {
  @people.all().map(row => row.value().holdings.assignments()).sum()
    + @decisions.all().map(row => row.value().assignments()).sum()
}

fn Person.rights(self) -> Int { @holdings.effective().size }

pub fn State.usage(self) -> Usage {
  Usage {
    people: @people.size(),
    rights: @people.all().map(row => row.read(person => person.rights())).sum(),
  }
}

pub const database = saved_state.Database<State>.new()
