// Splitting a proposal into named parts.
import random { Rng }
import tasks
import server/scenarios { TestClient }
import /src/histories { World }
import /src/planner { Draft }
import /src/samples { bundle, holder_of, letters }
import ./helpers {
  adopt, load, log_in, new_user, proposal, proposed, refusal, reject, reject_first, set_name, split,
  totals, with_server,
}

with scenarios

test "a split rules out only the whole, and rejecting its part only that part" {
  with_server(() => {
    olga = log_in("olga")
    _ = load(olga, "ann bo cy di ed flo", "a d w")
    expect split(olga, "adw", "ad").status() == 200 and reject(olga, "ad").status() == 204
    var listed = List<Text>()
    for _ in 0..2 {
      expect proposed(olga).size == 1
      listed += proposed(olga)
      _ = reject_first(olga)
    }

    expect listed.sorted() == ["aw x6 saves 4", "dw x6 saves 4"] and proposed(olga).is_empty()
  })
}

test "a split's parts are proposed, and what it leaves out goes back to the remainder" {
  with_server(() => {
    (olga, lee) = (log_in("olga"), new_user("lee", "lead"))
    _ = load(olga, "ann bo cy", "a b c d e f g")
    expect split(lee, "abcdefg", "abc de").int_at("parts.1.saves") == 1
    expect proposed(lee) == ["abc x3 saves 3", "de x3 saves 1", "fg x3 saves 1"]

    // The whole doesn't come back, even for other people.
    _ = load(olga, "di ed flo gus hal ivy", "a b c d e f g")
    expect not proposed(lee).any(each => each.starts_with("abcdefg "))
  })
}

test "a split that's refused changes nothing" {
  with_server(() => {
    olga = log_in("olga")
    _ = load(olga, "ann bo cy", "a b")
    expect olga.post("{proposal("ab")}/reject", "").status() == 204
    _ = load(olga, "ann bo cy", "c d")
    expect set_name(olga, "abcd", "bc").status() == 204

    for parts in ["", "abcd", "bc cd", "bc z"] { expect split(olga, "abcd", parts).status() == 400 }
    expect split(olga, "abcd", "bc ".repeat(101)).text_at("field") == "parts"
    expect split(olga, "abcd", "cd ab").text_at("error") == "decided"
    expect split(olga, "abcd", "abc d").text_at("error") == "no_saving"
    expect split(olga, "abcd", "abc d").text_at("field") == "parts[1].rights"
    expect proposed(olga) == ["abcd x3 saves 5"]

    // A part may take over the name of the whole.
    expect split(olga, "abcd", "bc ad").status() == 200
  })
}

test "a role can't be split, and nor can a proposal into a role" {
  with_server(() => {
    olga = log_in("olga")
    _ = load(olga, "ann bo cy", "a b c")
    expect adopt(olga, "abc").status() == 200
    _ = load(olga, "di", "a b c")
    expect refusal(split(olga, "abc", "ab")) == "409 adopted"
    expect refusal(split(olga, "abc", "xy")) == "409 adopted"  // That comes ahead of a bad part.
    _ = load(olga, "ann bo cy", "w x y z")
    _ = load(olga, "ed flo gus hal", "a b c w x y z")
    expect refusal(split(olga, "abcwxyz", "abc wx")) == "409 decided"
  })
}

// The repositories a to h stand for api, docs and six of Ops's.
test "a split's part is for everyone who fits it, in the answer as in the list" {
  (whole_holders, docs, ops) = each(
    ("ann bo", "ab x5 saves 3", "cdefgh x2 saves 4"),
    ("ann bo flo", "ab x6 saves 4", "cdefgh x3 saves 9"),
  )

  with_server(() => {
    olga = log_in("olga")
    _ = load(olga, whole_holders, "a b c d e f g h")
    _ = load(olga, "cy di ed", "a b")
    reply = split(olga, "abcdefgh", "ab cdefgh")
    expect reply.status() == 200 and proposed(olga) == [docs, ops]
    expect reply.json_at("parts") == olga.get("/proposals").json_at("proposals")

    forecast = totals(olga)
    expect forecast == if whole_holders == "ann bo" { (22, 15) } else { (30, 17) }
    for part in ["ab", "cdefgh"] { expect adopt(olga, part).status() == 200 }
    expect totals(olga).0 == forecast.1
  })
}

test "a split is refused for a part that nobody else makes worth a role" {
  with_server(() => {
    olga = log_in("olga")
    _ = load(olga, "ann bo", "a b c d e f g h")
    reply = split(olga, "abcdefgh", "ab cdefgh")
    expect refusal(reply) == "409 no_saving" and reply.text_at("field") == "parts[0].rights"
    expect olga.get("/decisions").int_at("decisions.size") == 0
    expect proposed(olga) == ["abcdefgh x2 saves 6"]
  })
}

// A split works out its answer before its change begins.
test "when two splits race to name the same part, one is refused and decides nothing" {
  with_server(() => {
    olga = log_in("olga")
    _ = load(olga, "ann bo cy", "a b c d e")
    _ = load(olga, "di ed flo", "a b x y z")
    wholes = ["abcde", "abxyz"]
    replies = simulate(only: [], () => tasks.map_index(2, i => split(olga, wholes[i], "ab")))

    (made, refused) = if replies[0].status() == 200 { (0, 1) } else { (1, 0) }
    expect replies[made].json_at("parts.0") == olga.get("/proposals").json_at("proposals.0")
    expect refusal(replies[refused]) is "409 decided" | "404 not_found"
    expect olga.get("/decisions").int_at("decisions.size") == 2
  })
}

// The rest splits drawn proposals, and compares each answer with the list that would follow.

// Two or three people have every right. The others have a few, so they fit parts but not the whole.
fn hire(client: TestClient, edit world: World, edit rng: Rng) {
  all = "abcdefghij".char_list().map(letter => "{letter}")
  var words = List.filled(Size(rng.between(2, 3)), all)
  for _ in 0..4 {
    from = rng.below(all.size - 2)
    words += List.filled(Size(rng.between(1, 3)), copy all[from..][..rng.between(2, 3)])
  }

  for at, word in words {
    name = "p{at.zero_pad(2)}"
    expect load(client, name, word.join(" ")).status() == 200
    world.people[name] = holder_of(word.join(""))
  }
}

// Cuts a bundle into runs of its letters, of which some are left out.
fn draw_parts(edit rng: Rng, whole: Str) -> List<Text> {
  var parts = List<Text>(), from = 0
  while from < whole.size {
    to = min(from + rng.between(2, min(whole.size - 1, 5)), whole.size)
    if parts.is_empty() or rng.chance(0.6) { parts.push(whole[from..to]) }
    from = to
  }

  parts
}

fn try_split(client: TestClient, edit world: World, edit rng: Rng) {
  large = world.proposals().into_list().filter(((role, _)) => role.rights.size > 2)
  (whole, proposal) = rng.choice(large) else return
  parts = draw_parts(edit rng, letters(whole.rights))
  before = client.get("/decisions").body
  reply = split(client, letters(whole.rights), parts.join(" "))

  decided = world.choices.rejected.keys() + world.choices.drafts.map(draft => copy draft.bundle)
  if parts.any(part => decided.has(bundle(part))) {
    expect refusal(reply) == "409 decided"
    return
  }

  var after = copy world
  after.choices.rejected.add(whole)
  after.choices.drafts.retain(draft => draft.bundle != whole)
  after.choices.drafts += parts.map(part => Draft {
    bundle: bundle(part),
    people: Set.of(proposal.members.keys()),
  })

  listed = after.proposals()
  if parts.find_where(part => not listed.has(bundle(part))) is some(at) {
    expect refusal(reply) == "409 no_saving" and reply.text_at("field") == "parts[{at}].rights"
    expect client.get("/decisions").body == before
    return
  }

  expect reply.status() == 200
  list = client.get("/proposals")
  for at, part in parts {
    expect reply.json_at("parts.{at}")
      == list.json_at("proposals.{listed.position(bundle(part)) else panic("it's listed")}")
  }

  world = after
}

test "a part is refused only if it wouldn't be listed, and is answered just as it's listed" {
  set_time_limit(120s)
  var rng = random.new(u64(each(0..40))), world = World {}
  with_server(() => {
    olga = log_in("olga")
    hire(olga, edit world, edit rng)
    for _ in 0..6 { try_split(olga, edit world, edit rng) }
  })
}
