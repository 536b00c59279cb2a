// A named proposal is listed ahead of others, but may take in more people after those were planned.
// Adopted in the list's order, it then replaces grants that they were counting on. This keeps track
// of what each proposal would still save, so that none is left with nothing.
import ./holdings { Conversion }
import ./plan { Proposal }
import ./rights { Bundle, Right }

// A place is a position in the list of proposals. The margins err on the low side, since a proposal
// gets no credit for a grant that it takes from a later one.
pub type Margins {
  pub readonly order: Set<Bundle>,
  named_rights: Set<Right>,
  replaced_by: Map<(Text, Right), Int> = Map(),  // a place, for each grant of one of those rights
  by_member: Map<(Text, Int), Int> = Map(),
  by_place: Map<Int, Int> = Map(),
}

pub fn Margins.new(named: [Bundle]) -> Margins {
  Margins {
    order: Set.of(named),
    named_rights: Set.of(named.flat_map(bundle => copy bundle.rights)),
  }
}

// How many of a person's grants the bundle could take from each later place.
fn Margins.losses(self, bundle: Bundle, place: Int, name: Str) -> Map<Int, Int> {
  var losses = Map<Int, Int>()
  if place == @order.size - 1 { return losses }
  for right in bundle.rights {
    if @replaced_by.get((name, right)) is some(later) and later > place { losses.increment(later) }
  }

  losses
}

// Those of `joiners` who can be added to a named proposal, while each later one still saves
// something in all, and for each of its members. Anyone who takes no grant from one is admitted.
pub fn Margins.admitted(self, bundle: Bundle, joiners: Map<Text, Conversion>) -> Set<Text> {
  place = @order.position(bundle) else panic("a named proposal has a place")
  var admitted = Set<Text>(), spent = Map<Int, Int>()
  for name, _ in joiners {
    losses = @losses(bundle, place, name)
    is_harmless = losses.all((later, lost) => {
      lost < @by_member[(name, later)] and lost + (spent.get(later) else 0) < @by_place[later]
    })

    if not is_harmless { continue }
    admitted.add(name)
    for later, lost in losses { spent.get_or_insert(later, 0) += lost }
  }

  admitted
}

// Notes the people who were added to a proposal, and what that saved.
pub fn Margins.record(edit self, bundle: Bundle, added: Proposal) {
  @order.add(bundle)
  place = @order.position(bundle) else panic("it was just added")
  @by_place.get_or_insert(place, 0) += added.saves
  for name, conversion in added.members {
    for later, lost in @losses(bundle, place, name) {
      @by_member[(name, later)] -= lost
      @by_place[later] -= lost
    }

    @by_member[(name, place)] = conversion.saves
    for right in conversion.replaced {
      if @named_rights.has(right) { @replaced_by[(name, right)] = place }
    }
  }
}
