// How one person just misses a role, and what approving that does.
import ./holdings { Holdings }
import ./rights { Bundle, End, Right, Term }

// An addition gives someone the few rights that keep them out of a role. A removal takes from a
// member the few grants that they have besides their roles.
pub type Kind = addition | removal
pub data NearMiss { kind: Kind, terms: List<Term> }

// How many rights someone can be off by.
fn tolerance(role: Bundle) -> Int { max(1, role.rights.size / 5) }

// Each term is a right of the role that the person lacks, and outlasts none of those that they
// have.
spec fn only_fills_gaps(terms: [Term], holdings: Holdings, role: Bundle, today: End) -> Bool {
  every term in terms {
    role.rights.has(term.right)
      and not holdings.allows(term.right, today)
      and every right in role.rights {
        if holdings.allows(right, today) { holdings.allows(right, term.end) }
      }
  }
}

pub fn find(holdings: Holdings, role: Bundle, today: End) -> NearMiss? {
  claim if result is some(miss) and miss.kind is :addition {
    only_fills_gaps(miss.terms, holdings, role, today)
  }

  // A removal never touches a right that's in one of the person's roles.
  claim if result is some(miss) and miss.kind is :removal {
    every term in miss.terms {
      every own, _ in holdings.memberships { not own.rights.has(term.right) }
    }
  }

  // This is asked of everyone, so the time that it takes has to go by the person's size and not by
  // the role's.
  ends = holdings.effective()
  if ends.size < role.rights.size - tolerance(role) { return none }

  if holdings.memberships.get(role) is some(end) and end >= today {
    NearMiss { kind: :removal, terms: try strays(holdings, tolerance(role), today) }
  } else {
    NearMiss { kind: :addition, terms: try gaps(holdings, ends, role, today) }
  }
}

fn rights_in_roles(holdings: Holdings) -> Set<Right> {
  claim every role, _ in holdings.memberships {
    every right in role.rights { result.has(right) }
  }

  var found = Set<Right>()
  for role, _ in holdings.memberships { found.extend(role.rights) }
  found
}

// The grants in force that are in none of the person's roles, if there are 1 to `limit` of them.
fn strays(holdings: Holdings, limit: Int, today: End) -> List<Term>? {
  claim if result is some(terms) {
    every term in terms {
      every role, _ in holdings.memberships { not role.rights.has(term.right) }
    }
  }

  in_roles = rights_in_roles(holdings)
  var found = List<Term>()
  for right, end in holdings.grants {
    if end < today or in_roles.has(right) { continue }
    if found.size == limit { return none }
    found.push(Term { right, end })
  }

  if found.is_empty() { none } else { found.sorted_by(term => copy term.right) }
}

// The role's rights that the person lacks, if they're few, and if joining would then save
// something.
fn gaps(holdings: Holdings, ends: Map<Right, End>, role: Bundle, today: End) -> List<Term>? {
  proved require holdings.has_ends(ends)
  claim if result is some(terms) { only_fills_gaps(terms, holdings, role, today) }

  var missing = List<Right>(), end: End = rights.no_end
  for at, right in role.rights {
    invariant every each in missing { role.rights.has(each) and not holdings.allows(each, today) }
    invariant every each in role.rights[..at] {
      if holdings.allows(each, today) { holdings.allows(each, end) }
    }

    if ends.get(right) is some(held) and held >= today {
      end = min(end, held)
    } else {
      if missing.size == tolerance(role) { return none }
      missing.push(right)
    }
  }

  if missing.is_empty() or role.rights.count(right => holdings.is_replaced(right, end)) < 2 {
    return none
  }

  missing.map(right => Term { right, end })
}

// Makes the change that `find` offered. After an addition, the person joins the role.
pub fn apply(edit holdings: Holdings, miss: NearMiss, role: Bundle, today: End) {
  // Just what was listed is gained or lost.
  claim every right: Right, day: Int {
    holdings.allows(right, day) == match miss.kind {
      :addition => (old holdings).allows(right, day)
        or miss.terms.any(term => term.right == right and day <= term.end)
      :removal =>
        (old holdings).allows(right, day) and not miss.terms.any(term => term.right == right)
    }
  }

  match miss.kind {
    :addition => {
      _ = holdings.grant(miss.terms)
      _ = holdings.join(role, today) else panic("an addition is offered only if it lets them join")
    }
    :removal => holdings.revoke(miss.terms.map(term => copy term.right))
  }
}
