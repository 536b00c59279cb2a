// Works out the proposals from who holds what, around the choices that people have made.
import ./holdings { Conversion, Holdings }
import ./margins { Margins }
import ./plan { Plan, Proposal }
import ./pool { Pool, Rival }
import ./rights { Bundle, End, Right }

// A proposal that a team lead has named, and the people whom it was for at the time.
pub data Draft { bundle: Bundle, people: Set<Text> }

pub data Choices {
  rejected: Set<Bundle> = Set(),
  adopted: Set<Bundle> = Set(),
  drafts: List<Draft> = [],  // in the order that they were named
}

fn Choices.named(self) -> List<Bundle> { @drafts.map(draft => copy draft.bundle) }

// Rejects the whole and names the parts, in place of anything that was decided about them.
pub fn Choices.split(edit self, whole: Bundle, parts: [Bundle], people: Set<Text>) {
  replaced = Set.of(parts + [whole])
  @rejected.retain(bundle => not replaced.has(bundle))
  @adopted.retain(bundle => not replaced.has(bundle))
  @drafts.retain(draft => not replaced.has(draft.bundle))
  @rejected.add(whole)
  @drafts += parts.map(bundle => Draft { bundle, people })
}

// The named proposals alone. Each has first call on its own people's grants, but not on anyone
// else's, or naming a small bundle would break up every larger one that contains it.
fn plan_drafts(take people: Map<Text, Holdings>, choices: Choices, today: End) -> Plan {
  claim result.is_for(old people, choices.rejected, choices.adopted, today)

  var plan = Plan(people, choices.rejected, choices.adopted, today)
  for draft in choices.drafts { _ = plan.offer(draft.bundle, draft.people) }
  plan
}

// The proposals in the order that they're listed, each worked out on top of those before it.
pub fn plan(take people: Map<Text, Holdings>, choices: Choices, today: End) -> Plan {
  claim every bundle, proposal in result.proposals {
    proposal.saves > 0 and not choices.rejected.has(bundle)
  }

  claim every bundle, proposal in result.proposals {
    proposal.stands_alone(bundle, old people, choices.adopted.has(bundle), today)
  }

  // With nothing named, proposals are found in the order that they're listed.
  if choices.drafts.is_empty() { return plan_greedily(people, choices, today) }

  found = plan_greedily(people, choices, today).proposals
  plan_in_listed_order(people, choices, today, found)
}

// A named proposal is listed first, but the greedy plan may add people to it after it has planned
// others, and then counts a grant that both could replace for the wrong one. This offers each
// proposal again, to the same people, in the order of the list. Each then says what it would save
// if they were adopted in that order.
fn plan_in_listed_order(
  take people: Map<Text, Holdings>,
  choices: Choices,
  today: End,
  found: Map<Bundle, Proposal>,
) -> Plan {
  claim result.is_for(old people, choices.rejected, choices.adopted, today)

  var plan = Plan(people, choices.rejected, choices.adopted, today)
  for bundle in Set.of(choices.named() + found.keys()) {
    if found.get(bundle) is some(proposal) {
      _ = plan.offer(bundle, Set.of(proposal.members.keys()))
    }
  }

  plan
}

fn plan_greedily(take people: Map<Text, Holdings>, choices: Choices, today: End) -> Plan {
  claim result.is_for(old people, choices.rejected, choices.adopted, today)

  var plan = plan_drafts(people, choices, today)
  var pool = Pool(plan), margins = Margins(choices.named())
  for bundle, proposal in plan.proposals { margins.record(bundle, proposal) }
  bundles = choices.adopted.keys() + choices.named()
  var chosen = Heap.of(bundles.map(bundle => Rival { bundle, saves: Int.max_value() }), is_better)

  // A bundle isn't widened into a named one, which may have had to turn its people away.
  off_limits = choices.rejected.union(Set.of(choices.named()))

  // A bundle that people have chosen takes in others who fit, unless a new one would save more.
  loop {
    found = pool.next()
    best = take_best(edit chosen, found?.saves else 1, rival => {
      plan.preview(rival, candidates(plan, pool, margins, rival)).saves
    })

    bundle =
      best else found.map(each => widened(plan, edit pool, each.bundle, off_limits)) else break
    added = plan.offer(bundle, candidates(plan, pool, margins, bundle))
      else panic("it was found to save something")
    margins.record(bundle, added)
    pool.cover(added.members)
  }

  plan
}

fn candidates(plan: Plan, pool: Pool, margins: Margins, bundle: Bundle) -> Set<Text> {
  if not margins.order.has(bundle) { return pool.candidates(bundle) }
  margins.admitted(bundle, plan.preview(bundle, pool.candidates(bundle)).members)
}

// The search sees only grants that end together, so it misses a right that some of a bundle's
// members hold for longer, or through another role. This adds each such right that saves more.
fn widened(plan: Plan, edit pool: Pool, bundle: Bundle, off_limits: Set<Bundle>) -> Bundle {
  members = plan.preview(bundle, pool.candidates(bundle)).members.into_list()
  var extras = List<(Int, Right)>()
  for right in pool.replaced_twice(members) {
    is_shared = members.all(((name, conversion)) => {
      plan.ends[name].get(right) is some(end) and end >= conversion.end
    })

    if is_shared and not bundle.has(right) {
      extras.push((grants_replaced(plan, members, right), right))
    }
  }

  with_extras(bundle, extras.sorted().map(((_, right)) => copy right), off_limits)
}

fn grants_replaced(plan: Plan, members: [(Text, Conversion)], right: Right) -> Int {
  members.count(((name, conversion)) => plan.people[name].is_replaced(right, conversion.end))
}

// Adds rights to a bundle that's allowed. While the result is off limits, it leaves out a right:
// the first that makes it allowed, or else just the first.
fn with_extras(bundle: Bundle, take extras: List<Right>, off_limits: Set<Bundle>) -> Bundle {
  loop {
    wider = Bundle.of(copy bundle.rights.value + copy extras)
    if not off_limits.has(wider) { return wider }
    clearing = extras.find_where(right => {
      not off_limits.has(Bundle.of(wider.rights.filter(each => each != right)))
    })

    _ = extras.remove(clearing else 0)
  }
}

fn is_better(a: Rival, b: Rival) -> Bool { a.saves > b.saves }

// Removes and returns the bundle that would save the most, if that's at least `floor`.
fn take_best(edit rivals: Heap<Rival>, floor: Int, saving: fn(Bundle) -> Int) -> Bundle? {
  while rivals.peek() is some(top) and top.saves >= floor {
    Rival { bundle, saves: limit } = try rivals.pop(is_better)
    saves = saving(bundle)
    if saves == limit { return bundle }
    rivals.push(Rival { bundle, saves }, is_better)
  }

  none
}
