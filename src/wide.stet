// A quick way to tell what a seed would save when its rows are large, as a bot's is. Every one of
// 20,000 seeds may be in that row, and `grow` would count its 50,000 rights for each. This takes
// the same steps on sets of bits, and gets the same answer.
part of search

// How many words it takes to have a bit for each of so many rights.
fn words_for(right_count: Int) -> Int { right_count.ceil_div(64) }

// A word costs about as much here as a right does in `grow`, and a row about 100 more.
fn Search.is_wide(self, seed: Size) -> Bool {
  rows = @holders[seed]
  rows.sum(row => @rows[row].size) > rows.size * (words_for(@holders.size) + 100)
}

// That's 16 MB.
const max_cached_words = 2 << 20

// What `suggestion` would save, or 0 if there's none.
fn Search.wide_saving(edit self, seed: Size) -> Int {
  if @row_bits.size * words_for(@holders.size) > max_cached_words { @row_bits.clear() }
  for row in @holders[seed] {
    _ = @row_bits.get_or_insert_by(row, () => BitSet.of(@rows[row]))
  }

  var rows = List<read BitSet>()
  for row in @holders[seed] { rows.push(@row_bits[row]) }

  var stages = wide_stages(rows, seed)
  loop {
    best = stages.find_max_by(stage => stage.saves()) else return 0
    if stages[best].saves() <= 0 { return 0 }
    if not @refuses(stages[best]) { return stages[best].saves() }
    stages[best].drop_last(rows)
    if stages[best].added.is_empty() { _ = stages.remove(best) }
  }
}

fn Search.refuses(self, stage: WideStage) -> Bool {
  if stage.size > words_for(@holders.size) {
    @large_refused.has(stage.bundle.key())
  } else {
    @refused.has(stage.bundle.list())
  }
}

// The bits of each refused bundle that has too many rights to list whenever it's looked up.
fn large_keys(refused: Set<List<Size>>, right_count: Int) -> Set<List<u64>> {
  large = refused.filter(bundle => bundle.size > words_for(right_count))
  Set.of(large.map(bundle => copy BitSet.of(bundle).key()))
}

// All of `grow`'s stages that have the same number of rows, which between them add `added`.
data WideStage { bundle: BitSet, added: BitSet, size: Int, rows: Int }

fn WideStage.saves(self) -> Int { saving(@rows, @size) }

fn wide_stages(rows: [read BitSet], seed: Size) -> List<WideStage> {
  var tally = Tally.of(rows), kept = copy rows, stages = List<WideStage>()
  var bundle = BitSet.of([seed]), candidates = tally.repeated()
  candidates.remove(seed)
  loop {
    (count, commonest) = tally.commonest(copy candidates)
    if count < 2 { return stages }
    if count == kept.size {
      bundle.add_all(commonest)
      candidates.remove_all(commonest)
      stages.push(WideStage { bundle, added: commonest, size: bundle.count(), rows: count })
      if count == 2 { return stages }
    } else {
      next = first_met(rows, commonest)
      for row in kept {
        if not row.has(next) { tally.subtract(row) }
      }

      kept.retain(row => row.has(next))
    }
  }
}

// `grow` takes rights that tie in the order that it met them: row by row, and by number in a row.
fn first_met(rows: [read BitSet], take rights: BitSet) -> Size {
  rights.retain_all(rows.first_where(row => row.has_any(rights)) else panic("a row has them"))
  rights.first_from(0) else panic("that row has one")
}

fn last_met(rows: [read BitSet], take rights: BitSet) -> Size {
  for row in rows {
    if row.has_all(rights) { break }
    rights.remove_all(row)
  }

  rights.last() else panic("there's one at least")
}

fn WideStage.drop_last(edit self, rows: [read BitSet]) {
  last = last_met(rows, copy @added)
  @bundle.remove(last)
  @added.remove(last)
  @size -= 1
}

// How many rows have each right, in binary: `digits[n]` is the rights whose count has bit n set.
type Tally { digits: List<BitSet> }

fn Tally.of(rows: [read BitSet]) -> Tally {
  var digits = List<BitSet>()
  for at, row in rows {
    digits.grow_to(Size(u64(at + 1).bit_width()), BitSet())
    var carry = copy row
    for edit digit in digits {
      digit.toggle_all(carry)
      carry.remove_all(digit)
    }
  }

  Tally { digits }
}

fn Tally.subtract(edit self, row: BitSet) {
  var borrow = copy row
  for edit digit in @digits {
    digit.toggle_all(borrow)
    borrow.retain_all(digit)
  }
}

// The rights that two or more rows have.
fn Tally.repeated(self) -> BitSet {
  var rights = BitSet()
  for place in 1..@digits.size { rights.add_all(@digits[place]) }
  rights
}

// The highest count among these rights, and those that have it.
fn Tally.commonest(self, take rights: BitSet) -> (Int, BitSet) {
  var count = 0
  for digit in reverse @digits {
    count *= 2
    if rights.has_any(digit) {
      rights.retain_all(digit)
      count += 1
    }
  }

  (count, rights)
}
