// What someone asks to have changed about a role.
import error
import json { Json }
import time
import ./names { Name, check_given, check_person }
import ./rights { Bundle, Right }

// `company` is needed only for someone who isn't known yet.
pub data NewMember { person: Name, until: time.Date?, company: Name? }

// A request is saved while it waits, so its names are checked by `validate` and not by their types.
pub data ChangeRequest {
  add_rights: List<Right> = [],
  remove_rights: List<Right> = [],
  add_people: List<NewMember> = [],
  remove_people: List<Name> = [],
  name: Name? = none,
}

pub ChangeRequest is Json { omits_defaults = true }

const max_named = 500

pub fn ChangeRequest.adds_anything(self) -> Bool {
  not @add_rights.is_empty() or not @add_people.is_empty()
}

fn ChangeRequest.check_new_names(self) {
  for at, new in @add_rights {
    check_given(new.repository, "add_rights[{at}].repository")
    check_given(new.permission, "add_rights[{at}].permission")
  }

  for at, new in @add_people {
    check_person(new.person, "add_people[{at}].person")
    if new.company is some(company) { check_given(company, "add_people[{at}].company") }
  }

  if @name is some(name) { check_given(name, "name") }
}

// Fails if the request would make no sense for any role.
pub fn ChangeRequest.validate(self) {
  @check_new_names()
  rights = @add_rights + @remove_rights
  people: List<Text> = @add_people.map(new => copy new.person) + @remove_people
  named = rights.size + people.size
  if named == 0 and @name is none { fail error.bad_request("it asks for nothing") }
  if named > max_named {
    fail error.bad_request("a change names at most {max_named} rights and people in all")
  }

  if Set.of(rights).size + Set.of(people).size < named {
    fail error.bad_request("it names a right or a person twice")
  }
}

// The rights that a role would have afterward.
pub fn ChangeRequest.applied_to(self, role: Bundle) -> Bundle {
  claim if succeeds {
    every right: Right {
      result.rights.has(right)
        == (@add_rights.has(right) or (role.rights.has(right) and not @remove_rights.has(right)))
    }
  }

  if @add_rights.find_where(right => role.has(right)) is some(at) {
    fail misfit("the role has that right already", "add_rights[{at}]")
  }

  if @remove_rights.find_where(right => not role.has(right)) is some(at) {
    fail misfit("the role doesn't have that right", "remove_rights[{at}]")
  }

  removed = Set.of(@remove_rights)
  changed = Bundle.of(role.rights.filter(right => not removed.has(right)) + @add_rights)
  if changed.rights.size < 2 {
    fail misfit("a role has at least two rights", "remove_rights")
  }

  changed
}

pub fn misfit(take reason: error.Sentence, field: Str) -> error.Error {
  error.with_field(error.conflict(reason, code: "does_not_fit"), field)
}
