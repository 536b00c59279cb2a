// Works on proposals on the built server when a few bots hold most of the quota.
import json { Json }
import random
import time
import web
import ./server { Grant, Plan, log_in, promptly, send, send_grants, start, stop }

data Adoption is Json { joined: Int, saved: Int }

// `count` accounts, who each have `rights` of the first `among` repositories. Each grant ends on
// one of the next `days`, or has no end if that's 0.
pub data Group { count: Int, rights: Size, among: Size, days: Int = 0 }

pub fn load_group(api: web.Client, name: Str, group: Group) {
  var grants = List<Grant>(), rng = random.new(u64(group.count))
  today = time.date(Clock.now()).day_number()
  repositories = List.filled_by(group.among, at => at)
  for account in 0..group.count {
    for repository in rng.sample(repositories, group.rights) {
      grants.push(Grant {
        person: "{name}{account}",
        repository: "acme/repo-{repository}",
        until: if group.days == 0 {
          none
        } else {
          time.Date.from_day_number(today + rng.between(1, group.days))
        },
      })
    }
  }

  send_grants(api, grants)
}

fn bots_with_end_dates(count: Int, rights: Size, days: Int) {
  server = start("dated-{count}")
  api = log_in()
  send_grants(api, ["ann", "bo", "cy"].flat_map(person => {
    ["api", "docs", "web"].map(repository => Grant { person, repository })
  }))

  web_id = api.get_json<Plan>("/proposals").proposals[0].id
  send(api, "PUT", "/proposals/{web_id}/name", `{"name":"Web"}`)
  load_group(api, "bot", Group { count, rights, among: rights, days })

  plan = promptly(() => api.get_json<Plan>("/proposals"))
  first = plan.proposals[0]
  if plan.assignments != count * rights + 9 { panic("the total is wrong") }
  if first.id != web_id or first.people != 3 or first.saves != 3 { panic("Web isn't first") }
  adoption = promptly(() => api.post_json<Adoption>("/proposals/{web_id}/adopt", "\{}"))
  if adoption != Adoption { joined: 3, saved: 3 } { panic("it wasn't as proposed") }
  stop(server)
}

// Lists the proposals, and rejects the first.
pub fn bots_among_people(folder: Str, bots: Group, people: Group) {
  server = start(folder)
  api = log_in()
  load_group(api, "bot", bots)
  load_group(api, "user", people)
  plan = promptly(() => api.get_json<Plan>("/proposals"))
  if plan.assignments != bots.count * bots.rights + people.count * people.rights {
    panic("the total is wrong")
  }

  promptly(() => send(api, "POST", "/proposals/{plan.proposals[0].id}/reject", "\{}"))
  stop(server)
}

fn main() {
  bots_with_end_dates(2, 49_000, 120)
  bots_with_end_dates(3, 33_000, 90)
  bots_with_end_dates(5, 19_990, 52)
  bots_among_people(
    "undated",
    Group { count: 1, rights: 50_000, among: 50_000 },
    Group { count: 100, rights: 500, among: 20_000 },
  )
}
