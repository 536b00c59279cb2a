// A list of proposed roles, which takes only those that save assignments and weren't rejected.
// Whatever the search suggests has to get past `Plan.offer`.
import ./holdings { Conversion, Holdings }
import ./rights { Bundle, End, Right }

// `saves` counts on the proposals before this one, so that no grant is counted twice.
pub data Proposal { members: Map<Text, Conversion> = Map(), saves: Int = 0 }

// Each member could join as they are in `people`, without any other proposal, and between them
// they'd save at least what this one says.
pub spec fn Proposal.stands_alone(
  self,
  bundle: Bundle,
  people: Map<Text, Holdings>,
  is_adopted: Bool,
  today: End,
) -> Bool {
  definition = if is_adopted { 0 } else { bundle.rights.size }
  @saves == @members.values().sum(each => each.saves) - definition
    and every name, conversion in @members {
      people.get(name) is some(holdings) and holdings.can_meet(bundle, conversion, today)
    }
}

pub type Plan {
  pub readonly start: ProofOnly<Map<Text, Holdings>>,  // the people as they really are
  pub readonly people: Map<Text, Holdings>,            // as they'd be with every proposal adopted
  pub readonly ends: Map<Text, Map<Right, End>>,       // their effective rights, either way
  pub readonly proposals: Map<Bundle, Proposal> = Map(),
  pub readonly rejected: Set<Bundle>,
  // These are roles already, and can be proposed for more people.
  pub readonly adopted: Set<Bundle>,
  pub readonly today: End,
}
  claim every bundle, proposal in @proposals { proposal.saves > 0 and not @rejected.has(bundle) }
  claim every bundle, proposal in @proposals {
    proposal.stands_alone(bundle, @start, @adopted.has(bundle), @today)
  }
  claim are_effective(@ends, @people)
  // People have changed only by joining the proposals that list them.
  claim every name, now in @people {
    @start.get(name) is some(was)
      and now.is_converted_from(was)
      and every role, _ in now.memberships {
        was.memberships.has(role) or is_listed(@proposals, role, name)
      }
  }

spec fn are_effective(ends: Map<Text, Map<Right, End>>, people: Map<Text, Holdings>) -> Bool {
  every name, holdings in people { ends.get(name) is some(own) and holdings.has_ends(own) }
}

spec fn is_listed(proposals: Map<Bundle, Proposal>, bundle: Bundle, name: Str) -> Bool {
  proposals.get(bundle) is some(proposal) and proposal.members.has(name)
}

pub fn Plan.new(
  take people: Map<Text, Holdings>,
  take rejected: Set<Bundle>,
  take adopted: Set<Bundle>,
  today: End,
) -> Plan {
  var ends = Map<Text, Map<Right, End>>()
  for name, holdings in people { ends[name] = holdings.effective() }
  Plan { start: proof_only(people), people, ends, rejected, adopted, today }
}

// Whether this is a plan that was begun with these arguments to `Plan.new`.
pub spec fn Plan.is_for(
  self,
  people: Map<Text, Holdings>,
  rejected: Set<Bundle>,
  adopted: Set<Bundle>,
  today: End,
) -> Bool {
  identical(@start, people)
    and identical(@rejected, rejected)
    and identical(@adopted, adopted)
    and @today == today
}

spec fn held(people: Map<Text, Holdings>) -> Int {
  people.values().sum(each => each.grants.size + each.memberships.size)
}

// The assignments that it would take to define a role for this bundle.
fn Plan.cost(self, bundle: Bundle) -> Int {
  if @adopted.has(bundle) or @proposals.has(bundle) { 0 } else { bundle.rights.size }
}

// Joining other roles first never makes a role save more.
proof fn could_have_met(
  now: Holdings,
  was: Holdings,
  role: Bundle,
  promised: Conversion,
  today: End,
) {
  require now.is_converted_from(was), now.can_meet(role, promised, today)
  require was.memberships.has(role) or not now.memberships.has(role)
  claim was.can_meet(role, promised, today)
}

// What a bundle would save if it were offered to these people next.
pub fn Plan.preview(self, bundle: Bundle, candidates: Set<Text>) -> Proposal {
  claim every name, conversion in result.members {
    @people.get(name) is some(holdings)
      and holdings.conversion(@ends[name], bundle, @today) == conversion
  }

  claim every name, _ in result.members { not is_listed(@proposals, bundle, name) }
  claim every name, conversion in result.members {
    @start.get(name) is some(holdings) and holdings.can_meet(bundle, conversion, @today)
  }

  claim result.saves == result.members.values().sum(each => each.saves) - @cost(bundle)

  listed = @proposals.get(bundle)
  var members = Map<Text, Conversion>()
  for name in candidates {
    if listed is some(proposal) and proposal.members.has(name) { continue }
    holdings = @people.get(name) else continue
    conversion = holdings.conversion(@ends[name], bundle, @today) else continue
    proof could_have_met(holdings, @start[name], bundle, conversion, @today)
    members[name] = conversion
  }

  Proposal { saves: members.values().sum(each => each.saves) - @cost(bundle), members }
}

// Proposes a bundle for those of the candidates who could join it, and returns them and what that
// saves. If it's already proposed, they're added to it.
pub fn Plan.offer(edit self, bundle: Bundle, candidates: Set<Text>) -> Proposal? {
  spec is_defined = (old @adopted).has(bundle) or (old @proposals).has(bundle)
  spec definition = if is_defined { 0 } else { bundle.rights.size }

  // The total falls, even counting the role's own definition, and by just what's reported.
  claim if result is none {
    identical(self, old self)
  } else {
    0
      < held(old @people) - held(@people) - definition
      == @saved_by(bundle) - (old self).saved_by(bundle)
  }

  claim @is_for(old @start, old @rejected, old @adopted, old @today)

  if @rejected.has(bundle) { return none }
  added = @preview(bundle, candidates)
  if added.saves <= 0 { return none }
  convert(edit @people, @ends, added.members, bundle, @today)
  @proposals.get_or_insert(bundle, Proposal {}).add(added)
  added
}

fn Proposal.add(edit self, added: Proposal) {
  proved require every name, _ in added.members { not @members.has(name) }
  claim @saves == old @saves + added.saves
  claim every name: Text {
    identical(
      @members.get(name),
      if added.members.has(name) { added.members.get(name) } else { (old @members).get(name) },
    )
  }

  claim @members.values().sum(each => each.saves)
    == (old @members).values().sum(each => each.saves)
      + added.members.values().sum(each => each.saves)

  for name, conversion in added.members { @members[name] = conversion }
  @saves += added.saves
}

spec fn Plan.saved_by(self, bundle: Bundle) -> Int { @proposals.get(bundle)?.saves else 0 }

spec fn only_joined(
  people: Map<Text, Holdings>,
  before: Map<Text, Holdings>,
  members: Map<Text, Conversion>,
  bundle: Bundle,
) -> Bool {
  every name, now in people {
    before.get(name) is some(was)
      and now.is_converted_from(was)
      and every role, _ in now.memberships {
        was.memberships.has(role) or (role == bundle and members.has(name))
      }
  }
}

fn convert(
  edit people: Map<Text, Holdings>,
  ends: Map<Text, Map<Right, End>>,
  members: Map<Text, Conversion>,
  bundle: Bundle,
  today: End,
) {
  proved require are_effective(ends, people)
  proved require every name, conversion in members {
    people.get(name) is some(holdings)
      and holdings.conversion(ends[name], bundle, today) == conversion
  }

  claim held(people) == held(old people) - members.values().sum(each => each.saves)
  claim only_joined(people, old people, members, bundle)

  for at, name in members.keys() {
    invariant only_joined(people, old people, members, bundle)
    invariant held(people) == held(old people) - members.values()[..at].sum(each => each.saves)
    invariant every later in at..members.size {
      identical(people.get(members.keys()[later]), (old people).get(members.keys()[later]))
    }

    prove members.get(name) == members.values()[at]
    _ = people[name].join_with(ends[name], bundle, today)
  }
}
