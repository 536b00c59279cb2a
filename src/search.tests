import random

// Runs a search to its end. Each word is a row or a bundle, and each letter is a right.
fn bundles_in(words: Str, refused: [Str] = []) -> List<Text> {
  var rows = words.words().map(word => numbered(word))
  var search = Search(rows, 26, Set.of(refused.map(word => numbered(word)))), found = List<Text>()
  while search.next() is some(Suggestion { bundle, .. }) {
    found.push(spelled(bundle))
    for at in 0..rows.size {
      if not bundle.all(right => rows[at].has(right)) { continue }
      rows[at].retain(right => not bundle.has(right))
      search.cover(at, bundle)
    }
  }

  found
}

fn numbered(word: Str) -> List<Size> { word.bytes.map(letter => Size(letter - 'a')) }

fn spelled(bundle: [Size]) -> Text { bundle.map(right => "{Char(u8(right) + 'a')}").join("") }

test "a bundle is found only if it saves something" {
  expect bundles_in("").is_empty()
  expect bundles_in("abcdef").is_empty()
  expect bundles_in("a a a a a").is_empty()
  expect bundles_in("ab ab").is_empty()
  expect bundles_in("ab ab ab") == ["ab"]
  expect bundles_in("abc abc") == ["abc"]
}

test "the bundle that saves the most comes first, whatever strays are around it" {
  expect bundles_in("xyq xyr xys abcdt abcdu abcdv abcdq") == ["abcd", "xy"]
}

test "a bundle is found even though each of its rights is commoner in another" {
  expect bundles_in("apq apq apq apq apq brs brs brs brs ab ab ab") == ["apq", "brs", "ab"]
}

test "a bundle that's refused gives way to a different one" {
  expect bundles_in("abc abc abc abc ab", ["abc"]) == ["ab"]
  expect bundles_in("abc abc abc abc ab", ["abc", "ab"]) == ["ac"]
  expect bundles_in("ab ab ab", ["ab"]).is_empty()
}

test "a bundle is found though every seed grows into refused ones" {
  expect bundles_in("abc abc abc", ["abc", "ab", "ac"]) == ["bc"]

  // Both of its rights are commoner in another pair, and no row has three rights.
  expect bundles_in("ax ax ax ax by by by by ab ab ab", ["ax", "by"]) == ["ab"]
}

test "dropping a right from a refused bundle counts the rows that lacked only that right" {
  expect bundles_in("abcd abcd abcd acd acd bx bx bx", ["abcd"]) == ["acd", "bx"]
}

// A few rows whose rights overlap and tie, numbered far enough apart to be in different words.
fn drawn_rows(edit rng: random.Rng) -> List<List<Size>> {
  rights = rng.sample(List.filled_by(400, at => Size(at)), Size(rng.between(3, 20)))
  List.filled_by(
    Size(rng.between(2, 10)),
    _ => rng.sample(rights, Size(rng.between(1, rights.size))),
  )
}

// Returns what each seed suggests.
fn compare_ways(edit search: Search) -> List<Suggestion> {
  var found = List<Suggestion>()
  for seed in 0..400 {
    search.prune_holders(seed)
    plain = search.suggestion(seed)
    expect search.wide_saving(seed) == (plain?.saves else 0)
    if plain is some(suggestion) { found.push(suggestion) }
  }

  found
}

test "a seed saves the same on sets of bits, whatever was refused or covered" (seed: u64) {
  var rng = random.new(seed), refused = Set<List<Size>>()
  rows = drawn_rows(edit rng)
  for _ in 0..8 {
    var search = Search(rows, 400, refused)
    for found in compare_ways(edit search) {
      if rng.chance(0.5) { refused.add(found.bundle) }
    }

    row = rng.below(rows.size)
    search.cover(Size(row), rows[row].filter(_ => rng.chance(0.3)))
    _ = compare_ways(edit search)
  }
}
