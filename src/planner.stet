// Works out the proposals from who holds what, around the choices that people have made.
import ./holdings { Holdings }
import ./plan { Plan }
import ./rights { Bundle, End, Right }
import ./search { Search }

pub data Choices { rejected: Set<Bundle> = Set() }

pub fn plan(take people: Map<Text, Holdings>, choices: Choices, today: End) -> Plan {
  claim every bundle, proposal in result.proposals {
    proposal.saves > 0 and not choices.rejected.has(bundle)
  }

  var plan = Plan(people, choices.rejected, today)
  var pool = Pool(plan.people, today)
  while pool.next(choices.rejected) is some(bundle) {
    members = plan.offer(bundle, pool.candidates(bundle))
      else panic("whoever has a bundle in one row can join it, and saves what the search counted")
    for name, conversion in members { pool.cover(name, conversion.replaced) }
  }

  plan
}

// The grants that are still in force and that no proposal accounts for, numbered for the search.
// A person has a row for each end date, since one membership can replace grants that end together.
type Pool {
  search: Search,
  rights: Set<Right>,                // A right's number is its position.
  rows: Map<Text, Map<Size, Size>>,  // for each person, the row that has each of their rights
  holders: Map<Right, Set<Text>>,    // by a grant or through a role
}

fn Pool.new(people: Map<Text, Holdings>, today: End) -> Pool {
  var holders = Map<Right, Set<Text>>()
  for name, holdings in people {
    for right, _ in holdings.effective() { holders.get_or_insert(right, Set()).add(name) }
  }

  // Sorted, so that ties in the search don't depend on the order in which grants were loaded.
  rights = Set.of(holders.keys().sorted())
  var search_rows = List<List<Size>>(), rows = Map<Text, Map<Size, Size>>()
  for name, holdings in people {
    var row_by_end = Map<End, Size>(), row_by_right = Map<Size, Size>()
    for right, end in holdings.grants {
      if end < today { continue }
      if not row_by_end.has(end) {
        row_by_end[end] = search_rows.size
        search_rows.push([])
      }

      number = number_of(rights, right)
      search_rows[row_by_end[end]].push(number)
      row_by_right[number] = row_by_end[end]
    }

    rows[name] = row_by_right
  }

  Pool { search: Search(search_rows, rights.size), rights, rows, holders }
}

fn number_of(rights: Set<Right>, right: Right) -> Size {
  Size(rights.position(right) else panic("every right that's held has a number"))
}

fn bundle_of(rights: Set<Right>, numbers: [Size]) -> Bundle {
  Bundle.of(numbers.map(number => copy rights.key_at(number)))
}

fn Pool.next(edit self, rejected: Set<Bundle>) -> Bundle? {
  numbers = try @search.next(
    numbers => rejected.is_empty() or not rejected.has(bundle_of(@rights, numbers))
  )
  bundle_of(@rights, numbers)
}

// The holders of the bundle's rarest right, who include everyone that could join it.
fn Pool.candidates(self, bundle: Bundle) -> Set<Text> {
  rarest = bundle.rights.min_by(right => @holders.get(right)?.size else 0) else return Set()
  @holders.get(rarest) else Set()
}

fn Pool.cover(edit self, person: Str, replaced: [Right]) {
  for right in replaced {
    number = number_of(@rights, right)

    // A grant that has ended is in no row.
    if @rows[person].get(number) is some(row) { @search.cover(row, number) }
  }
}
