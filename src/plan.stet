// A list of proposed roles, which takes only those that save assignments and weren't rejected.
// Whatever the search suggests has to get past `Plan.offer`.
import ./holdings { Conversion, Holdings }
import ./rights { Bundle, End }

// `saves` counts on the proposals before this one, so that no grant is counted twice.
pub data Proposal { members: Map<Text, Conversion> = Map(), saves: Int = 0 }

pub type Plan {
  pub readonly people: Map<Text, Holdings>,  // as they'd be with every proposal adopted
  pub readonly proposals: Map<Bundle, Proposal> = Map(),
  pub readonly rejected: Set<Bundle>,
  // These are roles already, and can be proposed for more people.
  pub readonly adopted: Set<Bundle>,
  pub readonly today: End,
}
  claim every bundle, proposal in @proposals { proposal.saves > 0 and not @rejected.has(bundle) }

pub fn Plan.new(
  take people: Map<Text, Holdings>,
  take rejected: Set<Bundle>,
  take adopted: Set<Bundle>,
  today: End,
) -> Plan {
  Plan { people, rejected, adopted, today }
}

spec fn held(people: Map<Text, Holdings>) -> Int {
  people.values().sum(each => each.grants.size + each.memberships.size)
}

// The assignments that it would take to define a role for this bundle.
fn Plan.cost(self, bundle: Bundle) -> Int {
  if @adopted.has(bundle) or @proposals.has(bundle) { 0 } else { bundle.rights.size }
}

// What a bundle would save if it were offered to these people next.
pub fn Plan.preview(self, bundle: Bundle, candidates: Set<Text>) -> Proposal {
  claim every name, conversion in result.members {
    @people.get(name) is some(holdings) and holdings.conversion(bundle, @today) == conversion
  }

  claim result.saves == result.members.values().sum(each => each.saves) - @cost(bundle)

  var members = Map<Text, Conversion>()
  for name in candidates {
    holdings = @people.get(name) else continue
    members[name] = holdings.conversion(bundle, @today) else continue
  }

  Proposal { saves: members.values().sum(each => each.saves) - @cost(bundle), members }
}

// Proposes a bundle for those of the candidates who could join it, and returns them and what that
// saves. If it's already proposed, they're added to it.
pub fn Plan.offer(edit self, bundle: Bundle, candidates: Set<Text>) -> Proposal? {
  spec is_defined = (old @adopted).has(bundle) or (old @proposals).has(bundle)
  spec definition = if is_defined { 0 } else { bundle.rights.size }

  // The total falls, even counting the role's own definition, and by just what's reported.
  claim if result is none {
    identical(self, old self)
  } else {
    0
      < held(old @people) - held(@people) - definition
      == @saved_by(bundle) - (old self).saved_by(bundle)
  }

  claim identical(@rejected, old @rejected)

  if @rejected.has(bundle) { return none }
  Proposal { members, saves } = @preview(bundle, candidates)
  if saves <= 0 { return none }
  convert(edit @people, members, bundle, @today)

  edit proposal = @proposals.get_or_insert(bundle, Proposal {})
  for name, conversion in members { proposal.members[name] = conversion }
  proposal.saves += saves
  Proposal { members, saves }
}

spec fn Plan.saved_by(self, bundle: Bundle) -> Int { @proposals.get(bundle)?.saves else 0 }

fn convert(
  edit people: Map<Text, Holdings>,
  members: Map<Text, Conversion>,
  bundle: Bundle,
  today: End,
) {
  proved require every name, conversion in members {
    people.get(name) is some(holdings) and holdings.conversion(bundle, today) == conversion
  }

  claim held(people) == held(old people) - members.values().sum(each => each.saves)

  for at, name in members.keys() {
    invariant held(people) == held(old people) - members.values()[..at].sum(each => each.saves)
    invariant every later in at..members.size {
      identical(people.get(members.keys()[later]), (old people).get(members.keys()[later]))
    }

    prove members.get(name) == members.values()[at]
    _ = people[name].join(bundle, today)
  }
}
