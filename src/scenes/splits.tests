// Splits drawn proposals on the server, and compares each answer with the list that would follow.
import random { Rng }
import server/scenarios { TestClient }
import /src/histories { World }
import /src/planner { Draft }
import /src/samples { bundle, holder_of, letters }
import ./helpers { load, log_in, refusal, split, with_server }

with scenarios

// Two or three people have every right. The others have a few, so they fit parts but not the whole.
fn hire(client: TestClient, edit world: World, edit rng: Rng) {
  all = "abcdefghij".char_list().map(letter => "{letter}")
  var words = List.filled(Size(rng.between(2, 3)), all)
  for _ in 0..4 {
    from = rng.below(all.size - 2)
    words += List.filled(Size(rng.between(1, 3)), copy all[from..][..rng.between(2, 3)])
  }

  for at, word in words {
    name = "p{at.zero_pad(2)}"
    expect load(client, name, word.join(" ")).status() == 200
    world.people[name] = holder_of(word.join(""))
  }
}

// Cuts a bundle into runs of its letters, of which some are left out.
fn draw_parts(edit rng: Rng, whole: Str) -> List<Text> {
  var parts = List<Text>(), from = 0
  while from < whole.size {
    to = min(from + rng.between(2, min(whole.size - 1, 5)), whole.size)
    if parts.is_empty() or rng.chance(0.6) { parts.push(whole[from..to]) }
    from = to
  }

  parts
}

fn try_split(client: TestClient, edit world: World, edit rng: Rng) {
  large = world.proposals().into_list().filter(((role, _)) => role.rights.size > 2)
  (whole, proposal) = rng.choice(large) else return
  parts = draw_parts(edit rng, letters(whole.rights))
  before = client.get("/decisions").body
  reply = split(client, letters(whole.rights), parts.join(" "))

  decided = world.choices.rejected.keys() + world.choices.drafts.map(draft => copy draft.bundle)
  if parts.any(part => decided.has(bundle(part))) {
    expect refusal(reply) == "409 decided"
    return
  }

  var after = copy world
  after.choices.rejected.add(whole)
  after.choices.drafts.retain(draft => draft.bundle != whole)
  after.choices.drafts += parts.map(part => Draft {
    bundle: bundle(part),
    people: Set.of(proposal.members.keys()),
  })

  listed = after.proposals()
  if parts.find_where(part => not listed.has(bundle(part))) is some(at) {
    expect refusal(reply) == "409 no_saving" and reply.text_at("field") == "parts[{at}].rights"
    expect client.get("/decisions").body == before
    return
  }

  expect reply.status() == 200
  list = client.get("/proposals")
  for at, part in parts {
    expect reply.json_at("parts.{at}")
      == list.json_at("proposals.{listed.position(bundle(part)) else panic("it's listed")}")
  }

  world = after
}

test "a part is refused only if it wouldn't be listed, and is answered just as it's listed" {
  set_time_limit(120s)
  var rng = random.new(u64(each(0..40))), world = World {}
  with_server(() => {
    olga = log_in("olga")
    hire(olga, edit world, edit rng)
    for _ in 0..6 { try_split(olga, edit world, edit rng) }
  })
}
