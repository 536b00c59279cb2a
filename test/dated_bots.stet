// Lists and adopts a proposal on the built server when a few bots, whose grants end on many days,
// hold most of the quota.
import ./helpers/grants { Grant, Group, load_group, send_grants }
import ./helpers/proposals { Adoption, Plan }
import ./helpers/server { log_in, promptly, send, start, stop }

fn bots_with_end_dates(count: Int, rights: Size, days: Int) {
  server = start("dated-{count}")
  api = log_in()
  send_grants(api, ["ann", "bo", "cy"].flat_map(person => {
    ["api", "docs", "web"].map(repository => Grant { person, repository })
  }))

  web_id = api.get_json<Plan>("/proposals").proposals[0].id
  send(api, "PUT", "/proposals/{web_id}/name", `{"name":"Web"}`)
  load_group(api, "bot", Group { count, rights, among: rights, days })

  plan = promptly(() => api.get_json<Plan>("/proposals"))
  first = plan.proposals[0]
  if plan.assignments != count * rights + 9 { panic("the total is wrong") }
  if first.id != web_id or first.people != 3 or first.saves != 3 { panic("Web isn't first") }
  adoption = promptly(() => api.post_json<Adoption>("/proposals/{web_id}/adopt", "\{}"))
  if adoption != Adoption { joined: 3, saved: 3 } { panic("it wasn't as proposed") }
  stop(server)
}

fn main() {
  bots_with_end_dates(2, 49_000, 120)
  bots_with_end_dates(3, 33_000, 90)
  bots_with_end_dates(5, 19_990, 52)
}
