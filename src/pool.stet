// The grants that the planner still has to find roles for.
import ./holdings { Conversion }
import ./plan { Plan }
import ./rights { Bundle, End, Right }
import ./search { Search }

// A bundle, and the most that it could still save.
pub data Rival { bundle: Bundle, saves: Int }

// The grants that are still in force and that no proposal accounts for, numbered for the search.
// A person has a row for each end date, since one membership can replace grants that end together.
pub type Pool {
  search: Search,
  pub readonly rights: Set<Right>,  // A right's number is its position.
  rows: Map<Text, Map<End, Size>>,  // each person's, by end date
  holders: Map<Right, Set<Text>>,   // by a grant or through a role
}

pub fn Pool.new(plan: Plan) -> Pool {
  var holders = Map<Right, Set<Text>>()
  for name, ends in plan.ends {
    for right, _ in ends { holders.get_or_insert(right, Set()).add(name) }
  }

  // Sorted, so that ties in the search don't depend on the order in which grants were loaded.
  rights = Set.of(holders.keys().sorted())
  var search_rows = List<List<Size>>(), rows = Map<Text, Map<End, Size>>()
  for name, holdings in plan.people {
    var row_by_end = Map<End, Size>()
    for right, end in holdings.grants {
      if end < plan.today { continue }
      if not row_by_end.has(end) {
        row_by_end[end] = search_rows.size
        search_rows.push([])
      }

      search_rows[row_by_end[end]].push(number_of(rights, right))
    }

    rows[name] = row_by_end
  }

  refused = plan.rejected.filter_map(bundle => {
    if not bundle.rights.all(right => rights.has(right)) { return none }
    some(bundle.rights.map(right => number_of(rights, right)))
  })

  Pool { search: Search(search_rows, rights.size, Set.of(refused)), rights, rows, holders }
}

fn number_of(rights: Set<Right>, right: Right) -> Size {
  Size(rights.position(right) else panic("every right that's held has a number"))
}

pub fn Pool.next(edit self) -> Rival? {
  found = try @search.next()
  Rival {
    bundle: Bundle.of(found.bundle.map(number => copy @rights.key_at(number))),
    saves: found.saves,
  }
}

// The holders of the bundle's rarest right, who include everyone that could join it.
pub fn Pool.candidates(self, bundle: Bundle) -> Set<Text> {
  rarest = bundle.rights.min_by(right => @holders.get(right)?.size else 0) else return Set()
  @holders.get(rarest) else Set()
}

// The row of the grants that a conversion could replace. They all end just when its membership
// does, since a grant always outlasts the roles that also give its right.
fn Pool.row_of(self, person: Str, conversion: Conversion) -> Size {
  @rows[person].get(conversion.end) else panic("a conversion replaces a grant that's in force")
}

// The rights whose grants two or more members could give up. No other can save anything. A bot's
// other grants aren't looked at, as it may have 50,000 and be in thousands of proposals.
pub fn Pool.replaced_twice(edit self, members: [(Text, Conversion)]) -> List<Right> {
  rows = members.map(((name, conversion)) => @row_of(name, conversion))
  @search.shared_by(rows).map(number => copy @rights.key_at(number))
}

// Takes out the grants that a proposal replaces.
pub fn Pool.cover(edit self, members: Map<Text, Conversion>) {
  for name, conversion in members {
    numbers = conversion.replaced.map(right => number_of(@rights, right))
    @search.cover(@row_of(name, conversion), numbers)
  }
}
