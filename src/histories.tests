// Draws histories of loads and decisions for the planner's tests. People are put together from a
// few sets of rights that overlap, so that proposals compete for the same grants.
import random { Rng }
import ./holdings { Holdings }
import ./plan { Proposal }
import ./planner { Choices, Draft }
import ./rights { Bundle, End, Right, Term, no_end }
import ./samples { bundle }

pub const today = 100

pub data World { people: Map<Text, Holdings> = Map(), choices: Choices = Choices {} }

pub fn World.proposals(self) -> Map<Bundle, Proposal> {
  planner.plan(@people, @choices, today).proposals
}

// The world after each step of one history.
pub fn worlds(seed: u64) -> List<World> {
  var rng = random.new(seed), world = World {}, seen = List<World>()
  rights = bundle("abcdefghijklmnop"[..rng.between(6, 16)]).rights
  jobs = List.filled_by(6, _ => rng.sample(rights, Size(rng.between(2, rights.size / 2 + 1))))
  for _ in 0..30 {
    match rng.below(10) {
      0..=3 => world.hire(edit rng, jobs)
      4 => world.revoke(edit rng, rights)
      else => world.decide(edit rng)
    }

    seen.push(world)
  }

  seen
}

// Adds a team whose people all have the rights of the same few jobs, now and then with an end.
fn World.hire(edit self, edit rng: Rng, jobs: [List<Right>]) {
  rights = rng.sample(jobs, Size(rng.between(1, 3))).join([])
  for _ in 0..rng.between(1, 4) {
    var holdings = Holdings()
    for right in rights {
      end: End = if rng.chance(0.9) { no_end } else { End(today - rng.below(2)) }
      _ = holdings.grant([Term { right, end }])
    }

    @people["p{@people.size}"] = holdings
  }
}

fn World.revoke(edit self, edit rng: Rng, rights: [Right]) {
  right = rights[rng.below(rights.size)]
  for name in @people.keys() {
    if rng.chance(0.5) { @people[name].revoke([right]) }
  }
}

// Rejects, adopts or names one of the proposals, as the routes would.
fn World.decide(edit self, edit rng: Rng) {
  (role, proposal) = rng.choice(@proposals().into_list()) else return
  verdict = rng.below(6)
  if verdict == 0 or @choices.adopted.has(role) {
    for name, _ in proposal.members { _ = @people[name].join(role, today) }
    @choices.adopted.add(role)
    @choices.drafts.retain(draft => draft.bundle != role)
  } else if verdict == 1 {
    @choices.rejected.add(role)
    @choices.drafts.retain(draft => draft.bundle != role)
  } else if not @choices.drafts.any(draft => draft.bundle == role) {
    @choices.drafts.push(Draft { bundle: role, people: Set.of(proposal.members.keys()) })
  }
}
