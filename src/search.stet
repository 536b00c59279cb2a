// A greedy search for bundles that many rows share. It works on numbers alone, and only suggests:
// plan.stet works out who would really join, and what that saves.
//
// Each right is a seed. A seed grows by the right that most of its remaining rows have, and its
// bundle is the stage of that growth which saves the most. The best seed's bundle is suggested
// first.

pub type Search {
  rows: List<List<Size>>,     // each row's rights, in order
  holders: List<List<Size>>,  // each right's rows, including covered ones until it's next grown
  refused: Set<List<Size>>,   // the bundles that it mustn't suggest, each in order
  seeds: Heap<Seed>,
  counts: List<Int>,  // Scratch space for `grow`, which leaves it all zero.
}

// `saves` is what the seed's bundle saved when it was last grown, or at first a limit on that.
data Seed { right: Size, saves: Int }

fn is_better(a: Seed, b: Seed) -> Bool { (-a.saves, a.right) < (-b.saves, b.right) }

// Rights are numbered from 0 up to `right_count`, and no row has one twice.
pub fn Search.new(
  take rows: List<List<Size>>,
  right_count: Size,
  take refused: Set<List<Size>>,
) -> Search {
  var holders = List.filled(right_count, List<Size>()), limits = List.filled(right_count, 0)
  for at in 0..rows.size {
    rows[at].sort()
    for right in rows[at] {
      holders[right].push(at)
      limits[right] += rows[at].size - 1
    }
  }

  seeds = List.filled_by(right_count, right => Seed { right: Size(right), saves: limits[right] })
  Search {
    rows,
    holders,
    refused,
    seeds: Heap.of(seeds, is_better),
    counts: List.filled(right_count, 0),
  }
}

// Takes rights out of a row, once a role accounts for them.
pub fn Search.cover(edit self, row: Size, rights: [Size]) {
  covered = rights.sorted()
  @rows[row].retain(right => not has(covered, right))
}

// The bundle's rights are in order.
pub data Suggestion { bundle: List<Size>, saves: Int }

// Returns the best bundle that it can find. Before the next call, `cover` that bundle's rights in
// the rows that have it, or it will be found again.
pub fn Search.next(edit self) -> Suggestion? {
  // Rights that are in just the same rows grow alike, so the first stands for the rest. Otherwise
  // a few people with thousands of rights in common would take time in the square of that number.
  var grown = Map<List<Size>, Seed>()

  // Covering seldom makes a seed better, so only those that might still be the best are regrown.
  loop {
    right = (try @seeds.pop(is_better)).right
    @holders[right].retain(row => has(@rows[row], right))
    if not grown.has(@holders[right]) {
      saves = @suggestion(right)?.saves else 0
      grown[@holders[right]] = Seed { right, saves }
    }

    seed = grown[@holders[right]]
    if seed.saves == 0 { continue }
    is_best = @seeds.peek() is not some(rival) or seed.saves >= rival.saves
    @seeds.push(Seed { right, saves: seed.saves }, is_better)
    if is_best { return @suggestion(seed.right) }
  }
}

// The stage of a seed's growth that saves the most, of those that aren't refused.
fn Search.suggestion(edit self, seed: Size) -> Suggestion? {
  stages = @grow(seed)

  // Each row trades its rights for one membership, and the role itself lists the rights once.
  var savings = List.filled_by(stages.size, at => stages[at].rows * at - (at + 1))
  loop {
    best = try savings.find_max_by(saves => saves)
    if savings[best] <= 0 { return none }
    bundle = stages[..best + 1].map(stage => stage.right).sorted()
    if not @refused.has(bundle) { return Suggestion { bundle, saves: savings[best] } }
    savings[best] = 0
  }
}

// A right that was added to a growing bundle, and how many rows have the bundle up to there.
data Stage { right: Size, rows: Int }

fn Search.grow(edit self, seed: Size) -> List<Stage> {
  var rows = copy @holders[seed], candidates = List<Size>()
  if rows.size < 2 { return [] }
  for row in rows {
    for right in @rows[row] {
      if @counts[right] == 0 and right != seed { candidates.push(right) }
      @counts[right] += 1
    }
  }

  touched = candidates + [seed]
  var stages: List<Stage> = [Stage { right: seed, rows: rows.size }]
  loop {
    for right in candidates {
      if @counts[right] == rows.size { stages.push(Stage { right, rows: rows.size }) }
    }

    candidates.retain(right => 2 <= @counts[right] < rows.size)
    commonest = candidates.max_by(right => @counts[right]) else break
    var kept = List<Size>()
    for row in rows {
      if has(@rows[row], commonest) {
        kept.push(row)
      } else {
        for right in @rows[row] { @counts[right] -= 1 }
      }
    }

    rows = kept
  }

  for right in touched { @counts[right] = 0 }
  stages
}

fn has(sorted: [Size], right: Size) -> Bool {
  sorted.get(sorted.partition_point(each => each < right)) == right
}
