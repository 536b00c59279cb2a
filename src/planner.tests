import random
import ./histories { today, worlds }
import ./samples { bundle, holder_of, letters, term }

// Each word is what one person holds.
fn people_with(words: Str) -> Map<Text, Holdings> {
  var people = Map<Text, Holdings>()
  for word in words.words() { people["p{people.size}"] = holder_of(word) }
  people
}

// Each proposal's rights, its number of members and what it saves.
fn proposed(words: Str, choices: Choices = Choices {}, day: End = today) -> List<Text> {
  plan(people_with(words), choices, day).proposals.map((rights, proposal) => {
    "{letters(rights.rights)} x{proposal.members.size} saves {proposal.saves}"
  })
}

test "people whose rights end on different days can share a role" {
  expect proposed("abc ABC abc") == ["abc x3 saves 3"]
  expect proposed("abc abc ABc") == ["abc x3 saves 2"]
  expect proposed("abc abc Abc") == ["abc x2 saves 1"]
}

test "grants that have ended aren't made into a role" {
  expect proposed("ABC ABC", day: 200) == ["abc x2 saves 1"]
  expect proposed("ABC ABC", day: 201).is_empty()
}

test "someone can be in two roles that overlap, and the shared grant is counted once" {
  expect proposed("abcd abcd abcd def def def abcdef") == ["abcd x4 saves 8", "def x4 saves 4"]
}

test "the remainder is worked out again without a rejected bundle" {
  words = "abc abc abc abc ab"
  expect proposed(words) == ["abc x4 saves 5"]
  expect proposed(words, Choices { rejected: Set.of([bundle("cba")]) }) == ["ab x5 saves 3"]
}

// Each word is a bundle.
fn rejecting(words: Str) -> Choices {
  Choices { rejected: Set.of(words.words().map(word => bundle(word))) }
}

test "after several rejections, the best bundle that's left is proposed" {
  words = "abdw ".repeat(6)
  expect proposed(words, rejecting("abdw abd ab")) is [only] and only.ends_with(" x6 saves 9")
  expect proposed(words, rejecting("abdw abd abw adw ab")) == ["bdw x6 saves 9"]
}

fn draft(rights: Str, people: Str) -> Draft {
  Draft { bundle: bundle(rights), people: Set.of(people.words().map(name => copy name)) }
}

test "a named proposal keeps its people when a better bundle turns up" {
  choices = Choices { drafts: [draft("ab", "p0 p1 p2")] }
  expect proposed("abcde abcde abcde", choices) == ["ab x3 saves 1", "cde x3 saves 3"]
}

test "a named proposal takes in newcomers, but doesn't break up a larger bundle" {
  choices = Choices { drafts: [draft("ab", "p0 p1 p2")] }
  expect proposed("ab ab ab abz abcdef abcdef", choices) == ["ab x4 saves 2", "abcdef x2 saves 4"]

  // Here each would save 3 more, and a tie goes to the one that was chosen.
  expect proposed("ab ab ab abz abcde abcde", choices) == ["ab x6 saves 4", "cde x2 saves 1"]
}

test "a named proposal that no longer saves anything isn't proposed" {
  expect proposed("ab ab a", Choices { drafts: [draft("ab", "p0 p1 p2 gone")] }).is_empty()
}

test "a named proposal keeps its place, though it saves something only with newcomers" {
  choices = Choices { drafts: [draft("ab", "p0"), draft("cd", "p3 p4 p5")] }
  expect proposed("ab ab ab cd cd cd wxyz wxyz wxyz", choices)
    == ["ab x3 saves 1", "cd x3 saves 1", "wxyz x3 saves 5"]
}

// Adopted first, bdef would leave ab and cd just one grant to replace, and three people with ac.
test "a named proposal doesn't take in people who would then drop out of a later one" {
  choices = Choices {
    drafts: [draft("bdef", "p0 p1"), draft("ab", "p2 p3 p4"), draft("cd", "p2 p3 p4")],
  }

  expect proposed("bdef bdef abcdef abcdef abcdef", choices)
    == ["bdef x2 saves 2", "ab x3 saves 1", "cd x3 saves 1", "ef x3 saves 1"]
}

test "a named proposal takes in only as many people as leave a later one a saving" {
  choices = Choices { drafts: [draft("cde", "p0 p1"), draft("abc", "p2 p3 p4")] }
  expect proposed("cde cde abcde abcde abcde", choices) == ["cde x4 saves 5", "abc x3 saves 1"]
}

test "a grant that two proposals could replace is counted for the one that's listed first" {
  expect proposed("defg defg abcd abcd abcd abcdefg", Choices { drafts: [draft("defg", "p0 p1")] })
    == ["defg x3 saves 5", "abcd x4 saves 7"]
}

test "a role that's been adopted is proposed for anyone who fits, ahead of a new one like it" {
  choices = Choices { adopted: Set.of([bundle("abcd")]) }
  expect proposed("abcd", choices) == ["abcd x1 saves 3"]
  expect proposed("abcdx abcdx", choices) == ["abcd x2 saves 6"]
}

test "a right stays in a role though one member has it for longer, or through another role" {
  expect proposed("ABCDE ABCDE ABCDe") == ["abcde x3 saves 6"]
  expect proposed("abcd abcd abcd abcd defg defg abcdefg")
    == ["abcd x5 saves 11", "defg x3 saves 4"]

  without = Choices { rejected: Set.of([bundle("abcde")]) }
  expect proposed("ABCDE ABCDE ABCDe", without) == ["abcd x3 saves 5"]
}

test "rights that one member has for longer don't all go when the whole is rejected" {
  words = "ABCDEF ABCDEF ABCDef"
  expect proposed(words) == ["abcdef x3 saves 7"]
  expect proposed(words, rejecting("abcdef abcde")) == ["abcdf x3 saves 6"]
  expect proposed(words, rejecting("abcdef abcdf")) == ["abcde x3 saves 6"]
  expect proposed(words, rejecting("abcdef abcde abcdf")) == ["abcd x3 saves 5", "ef x3 saves 1"]

  // Of the two, it gives up the right that replaces fewer grants.
  expect proposed("ABCDEF ABCDEF ABCDEf ABCDEf ABCDef", rejecting("abcdef"))
    == ["abcde x5 saves 14"]
}

test "two added rights are left out if each bundle without just one was rejected" {
  words = "ABCDEFGH ABCDEFGH ABCDEfgh"
  expect proposed(words, rejecting("abcdefgh abcdefg abcdefh abcdegh"))[0] == "abcdeh x3 saves 8"
}

// Each person's grants, for a to f. Two cases mean the same, so that shared bundles are common.
type Holding = lacks | ended | ends_soon | lasts | lasts_too
type Crowd = List<[Holding; 6]> where it.size <= 12

fn total(people: Map<Text, Holdings>) -> Int {
  people.values().sum(holdings => holdings.grants.size + holdings.memberships.size)
}

fn people_in(crowd: Crowd) -> Map<Text, Holdings> {
  var people = Map<Text, Holdings>()
  for person in crowd {
    var holdings = Holdings()
    for at, holding in person {
      end: End = match holding {
        :lacks => continue
        :ended => today - 1
        :ends_soon => today
        :lasts | :lasts_too => rights.no_end
      }

      _ = holdings.grant([term("abcdef"[at..at + 1], end)])
    }

    people["p{people.size}"] = holdings
  }

  people
}

test "each proposal saves at least what it says, even if it's the only one adopted" (crowd: Crowd) {
  people = people_in(crowd)

  // Each round rejects the last one's first proposal, to reach the search's later choices.
  var choices = Choices {}
  for _ in 0..4 {
    proposals = plan(people, choices, today).proposals
    for role, proposal in proposals {
      var after = copy people
      for name, _ in proposal.members { expect after[name].join(role, today) is not none }
      expect total(people) - total(after) - role.rights.size >= proposal.saves > 0
      expect not choices.rejected.has(role)
    }

    choices.rejected.add(proposals.keys().first() else break)
  }
}

// Every bundle of two or more of these rights.
fn bundles_of(word: Str) -> List<Bundle> {
  var words: List<Text> = [""]
  for letter in word.chars { words += words.map(each => "{each}{letter}") }
  words.filter(each => each.size >= 2).map(each => bundle(each))
}

fn holds_together(holdings: Holdings, role: Bundle) -> Bool {
  end = holdings.grants.get(role.rights[0]) else return false
  end >= today and role.rights.all(each => holdings.grants.get(each) == end)
}

// Adopts every proposal, and then tries every bundle. It returns those that three people still hold
// as grants that end together, and that nobody rejected.
fn overlooked(people: Map<Text, Holdings>, choices: Choices) -> List<Text> {
  var after = copy people
  for role, proposal in plan(people, choices, today).proposals {
    expect proposal.saves > 0 and not choices.rejected.has(role)
    for name, _ in proposal.members { _ = after[name].join(role, today) }
  }

  rights = Bundle.of(after.values().flat_map(holdings => holdings.grants.keys())).rights
  shared_bundles(after, choices.rejected, [], rights)
}

// Tries the bundles that are `start` plus some of `rest`. Every part of a shared bundle is shared
// too, so this finds one of any size, though it stops at a part that's too rare or is reported.
fn shared_bundles(
  people: Map<Text, Holdings>,
  rejected: Set<Bundle>,
  start: [Right],
  rest: [Right],
) -> List<Text> {
  var found = List<Text>()
  for at, next in rest {
    role = Bundle.of(start + [next])
    if people.count((_, holdings) => holds_together(holdings, role)) < 3 { continue }
    if start.is_empty() or rejected.has(role) {
      found += shared_bundles(people, rejected, role.rights, rest[at + 1..])
    } else {
      found.push(letters(role.rights))
    }
  }

  found
}

test "a large bundle is proposed when every other was rejected" {
  (people, spared) = (people_with("abcdefghi ".repeat(3)), each("abcdefghi", "acdefghi", "bcdeghi"))
  rejected = Set.of(bundles_of("abcdefghi").filter(role => role != bundle(spared)))
  expect shared_bundles(people, rejected, [], bundle("abcdefghi").rights) == [spared]
  expect overlooked(people, Choices { rejected }) == []
}

type Verdict = undecided | rejected | named | adopted
type Copies = Int where 1 <= it <= 3

// Few bundles are shared by three people who were drawn one by one.
fn repeated(crowd: Crowd, copies: Copies) -> Crowd {
  crowd.first_items(12 / copies).flat_map(person => List.filled(copies, person))
}

test "whatever was decided, no shared bundle is overlooked" (
  crowd: Crowd,
  copies: Copies,
  verdicts: [Verdict; 57],
) {
  people = people_in(repeated(crowd, copies))
  var choices = Choices {}
  for at, role in bundles_of("abcdef") {
    match verdicts[at] {
      :undecided => {}
      :rejected => choices.rejected.add(role)
      :named =>
        choices.drafts.push(Draft { bundle: role, people: Set.of(people.keys().first_items(3)) })
      :adopted => choices.adopted.add(role)
    }
  }

  expect overlooked(people, choices) == []
}

test "no shared bundle is overlooked as proposals are rejected until none is left" (
  crowd: Crowd,
  copies: Copies,
  seed: u64,
) {
  people = people_in(repeated(crowd, copies))
  var choices = Choices {}, rng = random.new(seed)
  loop {
    expect overlooked(people, choices) == []
    listed = plan(people, choices, today).proposals.keys()
    choices.rejected.add(rng.choice(listed) else break)
  }
}

// This tries all 2,048 sets of rejections, for teams of two, three and six.
test "a team with the same rights is first offered the best bundle that wasn't rejected" {
  (team, bundles) = (each(2, 3, 6), bundles_of("abcd"))
  people = people_with("abcd ".repeat(team))
  for subset in 0..(1 << bundles.size) {
    var choices = Choices {}, best = 0
    for at, role in bundles {
      if ((subset >> at) & 1) == 1 {
        choices.rejected.add(role)
      } else {
        best = max(best, team * role.rights.size - (team + role.rights.size))
      }
    }

    expect (plan(people, choices, today).proposals.values().first()?.saves else 0) == best
  }
}

// Converts a proposal's members, and returns how far the total falls, counting a new role's own
// definition.
fn adopt(
  edit people: Map<Text, Holdings>,
  choices: Choices,
  role: Bundle,
  proposal: Proposal,
) -> Int {
  before = total(people)
  for name, conversion in proposal.members {
    expect people[name].join(role, today)?.end == conversion.end
  }

  before - total(people) - if choices.adopted.has(role) { 0 } else { role.rights.size }
}

test "after any history, a proposal that's adopted alone saves at least what it says" (seed: u64) {
  for world in worlds(seed) {
    for role, proposal in world.proposals() {
      var people = copy world.people
      expect adopt(edit people, world.choices, role, proposal) >= proposal.saves > 0
    }
  }
}

test "after any history, proposals that are adopted in order save just what they say" (seed: u64) {
  for world in worlds(seed) {
    var people = copy world.people
    for role, proposal in world.proposals() {
      expect adopt(edit people, world.choices, role, proposal) == proposal.saves
    }
  }
}

test "after any history, no shared bundle is overlooked" (seed: u64) {
  for world in worlds(seed) { expect overlooked(world.people, world.choices) == [] }
}

test "after any history, named proposals come first, in order, and keep their people" (seed: u64) {
  for world in worlds(seed) {
    proposals = world.proposals()
    named = world.choices.drafts.map(each => copy each.bundle).filter(role => proposals.has(role))
    expect proposals.keys()[..named.size] == named

    // Each has first call on its own people, after those that were named before it.
    var people = copy world.people
    for Draft { bundle: role, people: own } in world.choices.drafts {
      var after = copy people
      kept = own.keys().filter(name => after[name].join(role, today) is not none)
      if total(people) - total(after) <= role.rights.size { continue }
      expect proposals.get(role) is some(listed) and kept.all(name => listed.members.has(name))
      people = after
    }
  }
}

// Tries every right that anyone has.
fn plainly_widened(plan: Plan, pool: Pool, role: Bundle, off_limits: Set<Bundle>) -> Bundle {
  members = plan.preview(role, Set.of(plan.people.keys())).members.into_list()
  var extras = List<(Int, Right)>()
  for extra in pool.rights {
    if role.has(extra) { continue }
    if not members.all(
      ((name, joined)) => plan.ends[name].get(extra) is some(end) and end >= joined.end
    ) {
      continue
    }

    replaced = members.count(
      ((name, joined)) => plan.people[name].grants.get(extra) is some(end) and end <= joined.end
    )
    if replaced > 1 { extras.push((replaced, extra)) }
  }

  with_extras(role, extras.sorted().map(((_, extra)) => copy extra), off_limits)
}

test "after any history, a bundle is widened as if every right were tried" (seed: u64) {
  for world in worlds(seed) {
    var plan = plan_drafts(world.people, world.choices, today)
    var pool = Pool(plan)
    while pool.next() is some(found) {
      role = widened(plan, edit pool, found.bundle, world.choices.rejected)
      expect role == plainly_widened(plan, pool, found.bundle, world.choices.rejected)
      added = plan.offer(role, pool.candidates(role)) else panic("it was found to save something")
      pool.cover(added.members)
    }
  }
}
