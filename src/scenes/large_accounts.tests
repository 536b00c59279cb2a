// Requests about an account that's in very many roles. Adopting those one by one would take
// minutes, so they're saved before the server starts.
import json
import server/saved_state { Tx }
import server/scenarios { TestClient }
import /src/holdings { Holdings }
import /src/rights { Bundle, no_end, terms }
import /src/samples { right }
import /src/state { Person, State }
import ./helpers { load, totals }
import ./seeding { with_saved }

with scenarios

const teams = 1_500
const wiki = right("acme/wiki")

fn team_repositories(team: Int) -> List<Text> {
  List.filled_by(20, at => "acme/platform/services/team-{team}-repo-{at}")
}

fn team_role(team: Int) -> Bundle {
  Bundle.of(team_repositories(team).map(each => right(each)) + [wiki])
}

fn all_repositories() -> List<Text> {
  List.filled_by(teams, team => team_repositories(team)).join([])
}

// All the teams' own rights, and three more.
fn large_role() -> Bundle {
  Bundle.of((all_repositories() + ["a", "b", "c"]).map(each => right(each)))
}

fn team_members(team: Int) -> List<Text> { ["ann{team}", "bo{team}", "ci-bot"] }

// What everyone holds once each team is a role.
fn in_teams() -> Map<Text, Holdings> {
  var people = Map<Text, Holdings>()
  for team in 0..teams {
    role = team_role(team)
    for name in team_members(team) {
      people.get_or_insert(name, Holdings()).move_membership(role, role, no_end)
    }
  }

  people
}

fn load_teams(edit state: State, edit tx: Tx) {
  for name, holdings in in_teams() {
    held = terms(holdings.effective())
    var person = Person { company: "Acme" }
    _ = person.holdings.grant(held)
    state.people.put(name, person)
    state.record(edit tx, name, :loaded, held)
  }
}

fn adopt_teams(edit state: State, edit tx: Tx) {
  for team in 0..teams { state.decide(tx, team_role(team), :adopted("Team {team}")) }
  for name, holdings in in_teams() { state.people.put(name, Person { company: "Acme", holdings }) }
}

fn adopt_teams_and_large_role(edit state: State, edit tx: Tx) {
  adopt_teams(edit state, edit tx)
  state.decide(tx, large_role(), :adopted("Large"))
}

test "an account that's in 1,500 roles can lose a right that they all give" {
  set_time_limit(120s)
  with_saved(load_teams, adopt_teams, olga => {
    others = olga.get("/people/ann0").body + olga.get("/people/bo1499").body
    expect totals(olga).0 == 36_000
    expect olga.post("/people/ci-bot/revoke", json.encode(wiki)).status() == 204

    bot = olga.get("/people/ci-bot")
    expect bot.int_at("roles.size") == 0 and bot.int_at("grants.size") == 30_000
    expect not bot.contains("acme/wiki") and totals(olga).0 == 64_500
    expect olga.get("/people/ann0").body + olga.get("/people/bo1499").body == others

    last = olga.get(
      "/people/ci-bot/history?from={olga.get("/people/ci-bot/history?limit=1").text_at("next")}"
    )
    expect last.int_at("history.size") == 1 and last.text_at("history.0.cause") == "revoked"
    expect last.json_at("history.0.rights")
      == `[{"repository":"acme/wiki","permission":"write","until":null}]`
  })
}

test "an account that's in 1,500 roles can be removed" {
  set_time_limit(120s)
  with_saved(load_teams, adopt_teams, olga => {
    expect olga.delete("/people/ci-bot").status() == 204
    expect totals(olga).0 == 34_500
  })
}

// A scene counts a request's steps against its limit, so any of these fails if it goes through the
// account's roles once for each right.
test "whatever gives or takes thousands of rights works for an account in 1,500 roles" {
  set_time_limit(120s)
  with_saved(load_teams, adopt_teams_and_large_role, olga => {
    large = "/roles/{large_role().id()}"
    expect load(olga, "ci-bot", "a b {all_repositories().join(" ")}").int_at("added") == 2
    approve_near_miss(olga, large, "addition", 1)

    strays = List.filled_by(6_000, at => "stray-{at}")
    expect load(olga, "ci-bot", strays.join(" ")).int_at("added") == 6_000
    approve_near_miss(olga, large, "removal", 6_000)

    expect olga.delete(large).status() == 204
    bot = olga.get("/people/ci-bot")
    expect bot.int_at("roles.size") == teams and bot.int_at("grants.size") == 3
    expect bot.int_at("effective.size") == 30_004
  })
}

fn approve_near_miss(client: TestClient, role: Str, kind: Str, rights: Int) {
  offers = client.get("{role}/near-misses")
  expect offers.text_at("near_misses.0.kind") == kind
  expect offers.int_at("near_misses.0.rights.size") == rights
  id = offers.text_at("near_misses.0.id")
  expect client.post("{role}/near-misses/{id}/approve", "").status() == 204
}
