// Loads grants of several shapes.
import json { Json }
import random
import time
import web
import ./server { send }

pub data Right is Json { repository: Text, permission: Text = "write" }

pub data Grant is Json {
  person: Text,
  repository: Text,
  permission: Text = "write",
  until: time.Date? = none,
}

pub data Load is Json { company: Text = "Acme", grants: List<Grant> }

// Sends them in loads that are about as large as a body may be.
pub fn send_grants(api: web.Client, grants: [Grant]) {
  longest = grants.max_by(grant => {
    grant.person.size + grant.repository.size + if grant.until is none { 0 } else { 21 }
  }) else return

  for batch in grants.chunks(4_190_000 / (json.encode(longest).size + 1)) {
    send(api, "POST", "/grants", json.encode(Load { grants: copy batch }))
  }
}

// Gives each of `people` the repositories that `holds` returns for their number. Each grant has one
// of `ends` end dates at random, of which the first is no end.
pub fn load(api: web.Client, people: Int, holds: fn(Int) -> List<Int>, ends: Int = 1) {
  var grants = List<Grant>(), rng = random.new(0)
  for person in 0..people {
    for repository in holds(person) {
      end = rng.below(ends)
      grants.push(Grant {
        person: "user{person}@acme.example",
        repository: "acme/platform/services/repository-{repository}",
        until: if end == 0 { none } else { time.Date.of(2100 + end, 12, 31) },
      })
    }
  }

  send_grants(api, grants)
}

// One of the next `days` at random, or no end if that's 0.
fn drawn_end(edit rng: random.Rng, days: Int) -> time.Date? {
  if days == 0 { return none }
  time.Date.from_day_number(time.date(Clock.now()).day_number() + rng.between(1, days))
}

// `count` accounts, who each have `rights` of the first `among` repositories. Each grant ends on
// one of the next `days`, or has no end if that's 0.
pub data Group { count: Int, rights: Size, among: Size, days: Int = 0 }

pub fn load_group(api: web.Client, name: Str, group: Group) {
  var grants = List<Grant>(), rng = random.new(u64(group.count))
  repositories = List.filled_by(group.among, at => at)
  for account in 0..group.count {
    for repository in rng.sample(repositories, group.rights) {
      grants.push(Grant {
        person: "{name}{account}",
        repository: "acme/repo-{repository}",
        until: drawn_end(edit rng, group.days),
      })
    }
  }

  send_grants(api, grants)
}

// JSON writes each of these letters as two.
pub fn long_name(number: Int) -> Text { "{number}".pad_start(200, '"') }

pub fn long_right(number: Int) -> Right {
  Right { repository: long_name(number), permission: long_name(0) }
}

// Fills the quota with the most bytes that it lets in, as rights that all of `people` share. Each
// grant ends on one of the next `days`, or has no end if that's 0.
pub fn fill_with_longest_names(api: web.Client, people: Int, days: Int = 0) {
  var rng = random.new(5)
  rights_each = 100_000 / people
  send_grants(api, List.filled_by(100_000, at => {
    Right { repository, permission } = long_right(at % rights_each)
    Grant {
      person: long_name(at / rights_each),
      repository,
      permission,
      until: drawn_end(edit rng, days),
    }
  }))
}
