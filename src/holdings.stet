// What one person holds, and every way in which that can change.
import server/store
import ./rights { Bundle, End, Right, Term }

// A membership is keyed by the role's rights themselves, and is moved when those change. What a
// person can do then depends on this record alone, and no edit elsewhere can change it.
pub type Holdings {
  pub readonly grants: Map<Right, End> = Map(),
  pub readonly memberships: Map<Bundle, End> = Map(),
}

pub Holdings is store.Row

pub fn Holdings.new() -> Holdings { Holdings {} }

// What "effective rights" means. The claims are about this, and the code never calls it.
pub spec fn Holdings.allows(self, right: Right, day: Int) -> Bool {
  (@grants.get(right) is some(end) and day <= end)
    or any role, end in @memberships { role.rights.has(right) and day <= end }
}

pub spec fn Holdings.allows_same_as(self, other: Holdings) -> Bool {
  every right: Right, day: Int { @allows(right, day) == other.allows(right, day) }
}

pub fn Holdings.assignments(self) -> Int { @grants.size + @memberships.size }

// `ends` has all of the person's rights, each with the day that they lose it.
pub spec fn Holdings.has_ends(self, ends: Map<Right, End>) -> Bool {
  every right: Right, day: Int { @allows(right, day) == lasts(ends, right, day) }
}

// Someone may be in thousands of roles, so there's no way to ask about just one right. Work this
// out once, and look each right up in it.
pub fn Holdings.effective(self) -> Map<Right, End> {
  claim @has_ends(result)

  var ends = copy @grants
  for role, end in @memberships {
    invariant every right: Right, day: Int {
      lasts(ends, right, day)
        == (lasts(@grants, right, day) or any done, until in @memberships {
          not _rest.has(done) and done.rights.has(right) and day <= until
        })
    }

    extend(edit ends, role, end)
  }

  ends
}

spec fn lasts(ends: Map<Right, End>, right: Right, day: Int) -> Bool {
  ends.get(right) is some(end) and day <= end
}

fn extend(edit ends: Map<Right, End>, role: Bundle, end: End) {
  claim every right: Right, day: Int {
    lasts(ends, right, day)
      == (lasts(old ends, right, day) or (role.rights.has(right) and day <= end))
  }

  for right in role.rights { ends[right] = max(ends.get(right) else end, end) }
}

// Gives each right until its end, and returns the terms that were more than the person had.
pub fn Holdings.grant(edit self, terms: [Term]) -> List<Term> {
  claim every right: Right, day: Int {
    @allows(right, day)
      == ((old self).allows(right, day)
        or terms.any(term => term.right == right and day <= term.end))
  }

  claim identical(@memberships, old @memberships)
  claim if result.is_empty() { identical(self, old self) }

  var ends = @effective(), gained = List<Term>()
  for at, term in terms {
    invariant @has_ends(ends)
    invariant every right: Right, day: Int {
      lasts(ends, right, day)
        == ((old self).allows(right, day)
          or terms[..at].any(done => done.right == right and day <= done.end))
    }

    if ends.get(term.right) is some(held) and held >= term.end { continue }
    ends[term.right] = term.end
    @grants[term.right] = term.end
    gained.push(term)
  }

  gained
}

// How a person would join a role. The membership ends with the first of the role's rights to end,
// so it replaces only the grants that don't outlast it.
pub data Conversion { end: End, replaced: List<Right>, saves: Int }

// The last day on which the person has all of a role's rights.
fn end_of_all(ends: Map<Right, End>, role: Bundle) -> End? {
  claim if result is some(end) {
    every right in role.rights { lasts(ends, right, end) }
  }

  claim every day: End {
    if every right in role.rights { lasts(ends, right, day) } { result is some(end) and day <= end }
  }

  var earliest: End = rights.no_end
  for right in role.rights { earliest = min(earliest, try ends.get(right)) }
  earliest
}

pub fn Holdings.is_replaced(self, right: Right, membership_end: End) -> Bool {
  @grants.get(right) is some(end) and end <= membership_end
}

// The person has all of the role's rights until the promised day, and a membership that ends then
// would save at least what's promised.
pub spec fn Holdings.can_meet(self, role: Bundle, promised: Conversion, today: End) -> Bool {
  promised.end >= today
    and (every right in role.rights { @allows(right, promised.end) })
    and 0 < promised.saves <= @saving(role, promised.end)
}

pub spec fn Holdings.saving(self, role: Bundle, until: End) -> Int {
  role.rights.count(right => @is_replaced(right, until))
    - if @memberships.has(role) { 0 } else { 1 }
}

// The person has the rights that they had at `start`, and no grant that they didn't have then.
pub spec fn Holdings.is_converted_from(self, start: Holdings) -> Bool {
  @allows_same_as(start) and every right: Right {
    @grants.get(right) is none or @grants.get(right) == start.grants.get(right)
  }
}

// Returns none if the person lacks one of the role's rights today, or joining would save nothing.
// Joining leaves `ends` as it was, so a caller that tries many roles works it out just once.
pub fn Holdings.conversion(self, ends: Map<Right, End>, role: Bundle, today: End) -> Conversion? {
  proved require @has_ends(ends)
  claim if result is some(conversion) { @can_meet(role, conversion, today) }

  // Nobody who could join is turned away, and no other end date would save more.
  claim every promised: Conversion {
    if @can_meet(role, promised, today) { result is some(best) and best.saves >= promised.saves }
  }

  end = try end_of_all(ends, role)
  if end < today { return none }
  replaced = role.rights.filter(right => @is_replaced(right, end))
  saves = if @memberships.has(role) { replaced.size } else { replaced.size - 1 }
  prove saves == @saving(role, end)
  prove every earlier: End {
    if earlier <= end { @saving(role, earlier) <= saves }
  }

  if saves > 0 { Conversion { end, replaced, saves } } else { none }
}

pub inline fn Holdings.join(edit self, role: Bundle, today: End) -> Conversion? {
  @join_with(@effective(), role, today)
}

// `join`, for a caller that has the person's effective rights already.
pub fn Holdings.join_with(
  edit self,
  ends: Map<Right, End>,
  role: Bundle,
  today: End,
) -> Conversion? {
  proved require @has_ends(ends)
  claim @allows_same_as(old self)
  claim @is_converted_from(old self)
  claim every other, _ in @memberships { other == role or (old @memberships).has(other) }
  claim result == (old self).conversion(ends, role, today)
  claim if result is some(conversion) {
    conversion.saves > 0 and @assignments() == (old self).assignments() - conversion.saves
  } else {
    identical(self, old self)
  }

  conversion = try @conversion(ends, role, today)
  prove if @memberships.get(role) is some(end) {
    every right in role.rights { @allows(right, end) }
  }

  @memberships[role] = conversion.end
  prove @allows_same_as(old self)
  spec joined = self
  for at, right in conversion.replaced {
    invariant @grants.size == joined.grants.size - at
    invariant every other: Right {
      @grants.get(other)
        == if conversion.replaced[..at].has(other) { none } else { joined.grants.get(other) }
    }

    @grants.swap_remove(right)
  }

  conversion
}

// Turns memberships back into grants, apart from those that the person has anyway.
pub fn Holdings.leave(edit self, roles: [Bundle]) {
  claim @allows_same_as(old self)
  claim every role: Bundle {
    @memberships.has(role) == ((old @memberships).has(role) and not roles.has(role))
  }

  var freed = Map<Right, End>()
  for at, role in roles {
    invariant every right: Right, day: Int {
      (old self).allows(right, day) == (@allows(right, day) or lasts(freed, right, day))
    }

    invariant every other: Bundle {
      @memberships.has(other) == ((old @memberships).has(other) and not roles[..at].has(other))
    }

    if @memberships.swap_remove(role) is some(end) { extend(edit freed, role, end) }
  }

  kept = @effective()
  spec without = self
  for right, end in freed {
    invariant every other: Right {
      if _rest.has(other) { @grants.get(other) == without.grants.get(other) }
    }

    invariant every other: Right, day: Int {
      @allows(other, day)
        == (without.allows(other, day) or (not _rest.has(other) and lasts(freed, other, day)))
    }

    if kept.get(right) is some(held) and held >= end { continue }
    @grants[right] = end
  }
}

// Takes rights away. The person leaves any role that gives one, and keeps that role's others.
pub fn Holdings.revoke(edit self, rights: [Right]) {
  claim every right: Right, day: Int {
    @allows(right, day) == ((old self).allows(right, day) and not rights.has(right))
  }

  revoked = Set.of(rights)
  @leave(@memberships.keys().filter(role => role.rights.any(right => revoked.has(right))))
  prove every role, _ in @memberships {
    every right in rights { not role.rights.has(right) }
  }

  spec left = self
  for at, right in rights {
    invariant every other: Right {
      @grants.get(other) == if rights[..at].has(other) { none } else { left.grants.get(other) }
    }

    @grants.swap_remove(right)
  }
}

// What the person would be allowed if they weren't in either of these roles.
pub spec fn Holdings.allows_without(self, a: Bundle, b: Bundle, right: Right, day: Int) -> Bool {
  (@grants.get(right) is some(end) and day <= end) or any role, end in @memberships {
    role != a and role != b and role.rights.has(right) and day <= end
  }
}

// Takes the person out of the role as it `was`, with no grants in its place. Given an `end`,
// they're then in the role as it is `now`, which replaces their grants that don't outlast it.
pub fn Holdings.move_membership(edit self, was: Bundle, now: Bundle, end: End?) {
  claim every right: Right, day: Int {
    if end is some(last) {
      @allows(right, day)
        == ((old self).allows_without(was, now, right, day)
          or (now.rights.has(right) and day <= last))
    } else {
      @allows(right, day) == (old self).allows_without(was, was, right, day)
    }
  }

  @memberships.swap_remove(was)
  last = end else return
  @memberships[now] = last
  for right in now.rights {
    if @is_replaced(right, last) { @grants.swap_remove(right) }
  }
}
