// Works out the proposals from who holds what, around the choices that people have made.
import ./holdings { Conversion, Holdings }
import ./margins { Margins }
import ./plan { Plan }
import ./rights { Bundle, End, Right }
import ./search { Search }

// A proposal that a team lead has named, and the people whom it was for at the time.
pub data Draft { bundle: Bundle, people: Set<Text> }

pub data Choices {
  rejected: Set<Bundle> = Set(),
  adopted: Set<Bundle> = Set(),
  drafts: List<Draft> = [],  // in the order that they were named
}

fn Choices.named(self) -> List<Bundle> { @drafts.map(draft => copy draft.bundle) }

// Rejects the whole and names the parts, in place of anything that was decided about them.
pub fn Choices.split(edit self, whole: Bundle, parts: [Bundle], people: Set<Text>) {
  replaced = Set.of(parts + [whole])
  @rejected.retain(bundle => not replaced.has(bundle))
  @adopted.retain(bundle => not replaced.has(bundle))
  @drafts.retain(draft => not replaced.has(draft.bundle))
  @rejected.add(whole)
  @drafts += parts.map(bundle => Draft { bundle, people })
}

// The named proposals alone. Each has first call on its own people's grants, but not on anyone
// else's, or naming a small bundle would break up every larger one that contains it.
fn plan_drafts(take people: Map<Text, Holdings>, choices: Choices, today: End) -> Plan {
  claim result.is_for(old people, choices.rejected, choices.adopted, today)

  var plan = Plan(people, choices.rejected, choices.adopted, today)
  for draft in choices.drafts { _ = plan.offer(draft.bundle, draft.people) }
  plan
}

// The proposals in the order that they're listed, each worked out on top of those before it.
pub fn plan(take people: Map<Text, Holdings>, choices: Choices, today: End) -> Plan {
  claim every bundle, proposal in result.proposals {
    proposal.saves > 0 and not choices.rejected.has(bundle)
  }

  claim every bundle, proposal in result.proposals {
    proposal.stands_alone(bundle, old people, choices.adopted.has(bundle), today)
  }

  if choices.drafts.is_empty() { return plan_greedily(people, choices, today) }

  // A named proposal may have taken in people out of its turn.
  found = plan_greedily(people, choices, today).proposals
  var plan = Plan(people, choices.rejected, choices.adopted, today)
  for bundle in Set.of(choices.named() + found.keys()) {
    if found.get(bundle) is some(proposal) {
      _ = plan.offer(bundle, Set.of(proposal.members.keys()))
    }
  }

  plan
}

fn plan_greedily(take people: Map<Text, Holdings>, choices: Choices, today: End) -> Plan {
  claim result.is_for(old people, choices.rejected, choices.adopted, today)

  var plan = plan_drafts(people, choices, today)
  var pool = Pool(plan), margins = Margins(choices.named())
  for bundle, proposal in plan.proposals { margins.record(bundle, proposal) }
  bundles = choices.adopted.keys() + choices.named()
  var chosen = Heap.of(bundles.map(bundle => Rival { bundle, saves: Int.max_value() }), is_better)

  // A bundle isn't widened into a named one, which may have had to turn its people away.
  off_limits = choices.rejected.union(Set.of(choices.named()))

  // A bundle that people have chosen takes in others who fit, unless a new one would save more.
  loop {
    found = pool.next()
    best = take_best(edit chosen, found?.saves else 1, rival => {
      plan.preview(rival, candidates(plan, pool, margins, rival)).saves
    })

    bundle =
      best else found.map(each => widened(plan, edit pool, each.bundle, off_limits)) else break
    added = plan.offer(bundle, candidates(plan, pool, margins, bundle))
      else panic("it was found to save something")
    margins.record(bundle, added)
    for name, conversion in added.members { pool.cover(name, conversion.replaced) }
  }

  plan
}

fn candidates(plan: Plan, pool: Pool, margins: Margins, bundle: Bundle) -> Set<Text> {
  if not margins.order.has(bundle) { return pool.candidates(bundle) }
  margins.admitted(bundle, plan.preview(bundle, pool.candidates(bundle)).members)
}

// The search sees only grants that end together, so it misses a right that some of a bundle's
// members hold for longer, or through another role. This adds each such right that saves more.
fn widened(plan: Plan, edit pool: Pool, bundle: Bundle, off_limits: Set<Bundle>) -> Bundle {
  members = plan.preview(bundle, pool.candidates(bundle)).members.into_list()
  var extras = List<(Int, Right)>()
  for right in pool.replaced_twice(members) {
    is_shared = members.all(((name, conversion)) => {
      plan.ends[name].get(right) is some(end) and end >= conversion.end
    })

    if is_shared and not bundle.has(right) {
      extras.push((grants_replaced(plan, members, right), right))
    }
  }

  with_extras(bundle, extras.sorted().map(((_, right)) => copy right), off_limits)
}

fn grants_replaced(plan: Plan, members: [(Text, Conversion)], right: Right) -> Int {
  members.count(((name, conversion)) => plan.people[name].is_replaced(right, conversion.end))
}

// Adds rights to a bundle that's allowed. While the result is off limits, it leaves out a right:
// the first that makes it allowed, or else just the first.
fn with_extras(bundle: Bundle, take extras: List<Right>, off_limits: Set<Bundle>) -> Bundle {
  loop {
    wider = Bundle.of(copy bundle.rights.value + copy extras)
    if not off_limits.has(wider) { return wider }
    clearing = extras.find_where(right => {
      not off_limits.has(Bundle.of(wider.rights.filter(each => each != right)))
    })

    _ = extras.remove(clearing else 0)
  }
}

// A bundle, and the most that it could still save.
data Rival { bundle: Bundle, saves: Int }

fn is_better(a: Rival, b: Rival) -> Bool { a.saves > b.saves }

// Removes and returns the bundle that would save the most, if that's at least `floor`.
fn take_best(edit rivals: Heap<Rival>, floor: Int, saving: fn(Bundle) -> Int) -> Bundle? {
  while rivals.peek() is some(top) and top.saves >= floor {
    Rival { bundle, saves: limit } = try rivals.pop(is_better)
    saves = saving(bundle)
    if saves == limit { return bundle }
    rivals.push(Rival { bundle, saves }, is_better)
  }

  none
}

// The grants that are still in force and that no proposal accounts for, numbered for the search.
// A person has a row for each end date, since one membership can replace grants that end together.
type Pool {
  search: Search,
  rights: Set<Right>,                // A right's number is its position.
  rows: Map<Text, Map<Size, Size>>,  // for each person, the row that has each of their rights
  rows_by_end: Map<Text, Map<End, Size>>,
  holders: Map<Right, Set<Text>>,  // by a grant or through a role
}

fn Pool.new(plan: Plan) -> Pool {
  var holders = Map<Right, Set<Text>>()
  for name, ends in plan.ends {
    for right, _ in ends { holders.get_or_insert(right, Set()).add(name) }
  }

  // Sorted, so that ties in the search don't depend on the order in which grants were loaded.
  rights = Set.of(holders.keys().sorted())
  var search_rows = List<List<Size>>(), rows = Map<Text, Map<Size, Size>>()
  var rows_by_end = Map<Text, Map<End, Size>>()
  for name, holdings in plan.people {
    var row_by_end = Map<End, Size>(), row_by_right = Map<Size, Size>()
    for right, end in holdings.grants {
      if end < plan.today { continue }
      if not row_by_end.has(end) {
        row_by_end[end] = search_rows.size
        search_rows.push([])
      }

      number = number_of(rights, right)
      search_rows[row_by_end[end]].push(number)
      row_by_right[number] = row_by_end[end]
    }

    rows[name] = row_by_right
    rows_by_end[name] = row_by_end
  }

  refused = plan.rejected.filter_map(bundle => {
    if not bundle.rights.all(right => rights.has(right)) { return none }
    some(bundle.rights.map(right => number_of(rights, right)))
  })

  Pool {
    search: Search(search_rows, rights.size, Set.of(refused)),
    rights,
    rows,
    rows_by_end,
    holders,
  }
}

fn number_of(rights: Set<Right>, right: Right) -> Size {
  Size(rights.position(right) else panic("every right that's held has a number"))
}

fn Pool.next(edit self) -> Rival? {
  found = try @search.next()
  Rival {
    bundle: Bundle.of(found.bundle.map(number => copy @rights.key_at(number))),
    saves: found.saves,
  }
}

// The holders of the bundle's rarest right, who include everyone that could join it.
fn Pool.candidates(self, bundle: Bundle) -> Set<Text> {
  rarest = bundle.rights.min_by(right => @holders.get(right)?.size else 0) else return Set()
  @holders.get(rarest) else Set()
}

// The rights that two or more members have as grants which end with their membership. No other can
// save anything, since a grant always outlasts the roles that also give its right. A bot's other
// grants aren't looked at, as it may have 50,000 and be in thousands of proposals.
fn Pool.replaced_twice(edit self, members: [(Text, Conversion)]) -> List<Right> {
  rows = members.filter_map(((name, conversion)) => @rows_by_end[name].get(conversion.end))
  @search.shared_by(rows).map(number => copy @rights.key_at(number))
}

fn Pool.cover(edit self, person: Str, replaced: [Right]) {
  numbers = replaced.map(right => number_of(@rights, right))
  for place, in_row in numbers.group_by(number => @rows[person].get(number)) {
    // A grant that has ended is in no row.
    if place is some(row) { @search.cover(row, in_row) }
  }
}
