// How many people and rights there's room for.
import error

// Generous for two companies, and small enough that a search for roles takes seconds at most.
const max_people = 10_000
const max_rights = 100_000

// `rights` counts effective rights, so that dissolving a role can't take the service over its
// quota.
pub data Usage { people: Int, rights: Int }

pub fn allows(usage: Usage) -> Bool { usage.people <= max_people and usage.rights <= max_rights }

pub fn check(usage: Usage) {
  if not allows(usage) {
    fail error.conflict(
      "there's room for {max_people} people and {max_rights} rights",
      code: "over_quota",
    )
  }
}
