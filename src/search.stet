// A greedy search for bundles that many rows share. It works on numbers alone, and only suggests:
// plan.stet works out who would really join, and what that saves.
//
// Each right is a seed. A seed grows by the right that most of its remaining rows have, and its
// bundle is the stage of that growth which saves the most. The best seed's bundle is suggested
// first.
//
// A seed grows along just one path, so refusing a few bundles can leave it with nothing. The search
// therefore also varies each refused bundle, and each single right of one, by adding or dropping a
// right. That overlooks nothing: if three rows share a bundle that isn't refused, its smallest such
// part is a refused bundle plus a right, or is a pair. A right of that pair is either varied too,
// or is in no refused bundle and so grows freely.
part wide

import bitset { BitSet }

pub type Search {
  rows: List<List<Size>>,     // each row's rights, in order
  holders: List<List<Size>>,  // each right's rows, including covered ones until it's next pruned
  refused: Set<List<Size>>,   // the bundles that it mustn't suggest, each in order
  large_refused: Set<List<u64>>,
  row_bits: Map<Size, BitSet> = Map(),  // a cache of `rows`, for wide.stet
  seeds: Heap<Seed>,
  bases: Heap<Base>,
  counts: List<Int>,  // Scratch space, which each use leaves all zero.
}

// `saves` is what the seed's bundle saved when it was last grown, or at first a limit on that.
data Seed { right: Size, saves: Int }

fn is_better(a: Seed, b: Seed) -> Bool { (-a.saves, a.right) < (-b.saves, b.right) }

// Rights to be varied, in order, and the most that a variation on them could still save.
data Base { rights: List<Size>, saves: Int }

fn is_better_base(a: Base, b: Base) -> Bool { (-a.saves, a.rights[..]) < (-b.saves, b.rights[..]) }

// Each row trades its rights for one membership, and the role itself lists the rights once.
fn saving(rows: Int, rights: Int) -> Int { rows * (rights - 1) - rights }

// Rights are numbered from 0 up to `right_count`, and no row has one twice.
pub fn Search.new(
  take rows: List<List<Size>>,
  right_count: Size,
  take refused: Set<List<Size>>,
) -> Search {
  var holders = List.filled(right_count, List<Size>()), limits = List.filled(right_count, 0)
  for at in 0..rows.size {
    rows[at].sort()
    for right in rows[at] {
      holders[right].push(at)
      limits[right] += rows[at].size - 1
    }
  }

  seeds = List.filled_by(right_count, right => Seed { right: Size(right), saves: limits[right] })
  singles = Set.of(refused.keys().join([])).map(right => List.filled(1, right))
  bases = (refused.keys() + singles).map(rights => {
    most_rows = rights.map(right => holders[right].size).max() else panic("a bundle has rights")
    Base { rights, saves: saving(most_rows, rights.size + 1) }
  })

  Search {
    rows,
    holders,
    large_refused: large_keys(refused, right_count),
    refused,
    seeds: Heap.of(seeds, is_better),
    bases: Heap.of(bases, is_better_base),
    counts: List.filled(right_count, 0),
  }
}

// Takes rights out of a row, once a role accounts for them.
pub fn Search.cover(edit self, row: Size, rights: [Size]) {
  covered = rights.sorted()
  @row_bits.swap_remove(row)
  @rows[row].retain(right => not has(covered, right))
}

// The rights that two or more of these rows have.
pub fn Search.shared_by(edit self, rows: [Size]) -> List<Size> {
  var shared = List<Size>()
  for row in rows {
    for right in @rows[row] {
      @counts[right] += 1
      if @counts[right] == 2 { shared.push(right) }
    }
  }

  for row in rows {
    for right in @rows[row] { @counts[right] = 0 }
  }

  shared
}

// The bundle's rights are in order.
pub data Suggestion { bundle: List<Size>, saves: Int }

// Returns the best bundle that it can find. Before the next call, `cover` that bundle's rights in
// the rows that have it, or it will be found again.
pub fn Search.next(edit self) -> Suggestion? {
  grown = @best_grown()
  @best_variation(grown?.saves else 0) else grown
}

fn Search.prune_holders(edit self, right: Size) {
  @holders[right].retain(row => has(@rows[row], right))
}

fn Search.best_grown(edit self) -> Suggestion? {
  // Rights that are in just the same rows grow alike, so the first stands for the rest. Otherwise
  // a few people with thousands of rights in common would take time in the square of that number.
  var grown = Map<List<Size>, Growth>()

  // Covering seldom makes a seed better, so only those that might still be the best are regrown.
  loop {
    right = (try @seeds.pop(is_better)).right
    @prune_holders(right)
    if not grown.has(@holders[right]) {
      fresh = @growth(right)
      grown[@holders[right]] = fresh
    }

    growth = grown[@holders[right]]
    saves = growth.saves()
    if saves == 0 { continue }
    is_best = @seeds.peek() is not some(rival) or saves >= rival.saves
    @seeds.push(Seed { right, saves }, is_better)
    if is_best { return @suggestion_of(growth) }
  }
}

// What's known of a seed's bundle. A wide seed's is only measured, and isn't built unless it's the
// best.
type Growth = built(Suggestion?) | measured(Seed)

fn Search.growth(edit self, seed: Size) -> Growth {
  if @is_wide(seed) {
    :measured(Seed { right: seed, saves: @wide_saving(seed) })
  } else {
    :built(@suggestion(seed))
  }
}

fn Growth.saves(self) -> Int {
  match self {
    :built(found) => found?.saves else 0
    :measured(seed) => seed.saves
  }
}

fn Search.suggestion_of(edit self, growth: Growth) -> Suggestion? {
  match growth {
    :built(found) => found
    :measured(seed) => @suggestion(seed.right)
  }
}

// The stage of a seed's growth that saves the most, of those that aren't refused.
fn Search.suggestion(edit self, seed: Size) -> Suggestion? {
  stages = @grow(seed)
  @best_allowed(
    List.filled_by(stages.size, at => saving(stages[at].rows, at + 1)),
    at => stages[..at + 1].map(stage => stage.right).sorted(),
  )
}

// Of some bundles and what each saves, the best that isn't refused. They may be many and large, so
// one is only built when it's the best that's left.
fn Search.best_allowed(
  self,
  take savings: List<Int>,
  bundle_at: fn(Int) -> List<Size>,
) -> Suggestion? {
  loop {
    best = try savings.find_max_by(saves => saves)
    if savings[best] <= 0 { return none }
    bundle = bundle_at(best)
    if not @refused.has(bundle) { return Suggestion { bundle, saves: savings[best] } }
    savings[best] = 0
  }
}

// A right that was added to a growing bundle, and how many rows have the bundle up to there.
data Stage { right: Size, rows: Int }

fn Search.grow(edit self, seed: Size) -> List<Stage> {
  var rows = copy @holders[seed], candidates = List<Size>()
  if rows.size < 2 { return [] }
  for row in rows {
    for right in @rows[row] {
      if @counts[right] == 0 and right != seed { candidates.push(right) }
      @counts[right] += 1
    }
  }

  touched = candidates + [seed]
  var stages: List<Stage> = [Stage { right: seed, rows: rows.size }]
  loop {
    for right in candidates {
      if @counts[right] == rows.size { stages.push(Stage { right, rows: rows.size }) }
    }

    candidates.retain(right => 2 <= @counts[right] < rows.size)
    commonest = candidates.max_by(right => @counts[right]) else break
    var kept = List<Size>()
    for row in rows {
      if has(@rows[row], commonest) {
        kept.push(row)
      } else {
        for right in @rows[row] { @counts[right] -= 1 }
      }
    }

    rows = kept
  }

  for right in touched { @counts[right] = 0 }
  stages
}

// The best variation on any base, if it saves more than `floor`.
fn Search.best_variation(edit self, floor: Int) -> Suggestion? {
  // Covering never makes a base better, so one that still saves as much as it did is the best.
  while @bases.peek() is some(top) and top.saves > floor {
    base = try @bases.pop(is_better_base)
    found = @vary(base.rights) else continue
    @bases.push(Base { rights: base.rights, saves: found.saves }, is_better_base)
    if found.saves == base.saves { return found }
  }

  none
}

// The best bundle that has one right more or one less than `base`, and isn't refused.
fn Search.vary(edit self, base: [Size]) -> Suggestion? {
  var matches = Map<Size, Int>()  // by row, how many of the base's rights it has
  for right in base {
    @prune_holders(right)
    for row in @holders[right] { matches.increment(row) }
  }

  if matches.size < 2 { return none }

  // For each right, count the rows that have the bundle which adding or dropping it would make.
  var touched = List<Size>()
  for row, matched in matches {
    if matched < base.size - 1 { continue }
    lacking = base.filter(right => not has(@rows[row], right))
    for right in if lacking.is_empty() { @rows[row][..] } else { lacking[..] } {
      if @counts[right] == 0 { touched.push(right) }
      @counts[right] += 1
    }
  }

  changes = touched.filter(right => @counts[right] >= 2).sorted()
  savings = changes.map(right => {
    saving(@counts[right], if has(base, right) { base.size - 1 } else { base.size + 1 })
  })

  for right in touched { @counts[right] = 0 }
  @best_allowed(savings, at => toggled(base, changes[at]))
}

fn toggled(sorted: [Size], right: Size) -> List<Size> {
  if has(sorted, right) {
    sorted.filter(each => each != right)
  } else {
    (sorted + [right]).sorted()
  }
}

fn has(sorted: [Size], right: Size) -> Bool {
  sorted.get(sorted.partition_point(each => each < right)) == right
}
