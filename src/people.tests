// Requests about an account that's in very many roles. Adopting those one by one would take
// minutes, so they're saved before the server starts.
import server/members
import server/saved_state
import server/scenarios { TestClient }
import ./main
import ./rights { Bundle, no_end }
import ./samples { right }
import ./scenes { log_in, owner_settings, totals }
import ./state { owner_rank }

with scenarios

const teams = 1_500
const wiki = right("acme/wiki")

fn team_role(team: Int) -> Bundle {
  own = List.filled_by(20, at => right("acme/platform/services/team-{team}-repo-{at}"))
  Bundle.of(own + [wiki])
}

fn team_members(team: Int) -> List<Text> { ["ann{team}", "bo{team}", "ci-bot"] }

// What everyone holds once each team is a role.
fn in_teams() -> Map<Text, Holdings> {
  var people = Map<Text, Holdings>()
  for team in 0..teams {
    role = team_role(team)
    for name in team_members(team) {
      people.get_or_insert(name, Holdings()).move_membership(role, role, no_end)
    }
  }

  people
}

fn load_teams(edit state: State, edit tx: Tx) {
  for name, holdings in in_teams() {
    held = terms(holdings.effective())
    var person = Person { company: "Acme" }
    for term in held { _ = person.holdings.grant(term.right, term.end) }
    state.people.put(name, person)
    state.record(edit tx, name, :loaded, held)
  }
}

fn adopt_teams(edit state: State, tx: Tx) {
  for team in 0..teams { state.decide(tx, team_role(team), :adopted("Team {team}")) }
  for name, holdings in in_teams() { state.people.put(name, Person { company: "Acme", holdings }) }
}

// The store's rules want an administrator, and outside a request only a new account's change has
// one.
fn save_teams() {
  with saved_state.Store = database.open() {
    members.add_admin_from_env_with(
      "LOADER",
      "OWNER_PASSWORD",
      database,
      owner_rank,
      (draft, _) => { load_teams(edit draft.state, edit draft.tx) },
    )

    members.add_admin_from_env_with(
      "OWNER_NAME",
      "OWNER_PASSWORD",
      database,
      owner_rank,
      (draft, _) => { adopt_teams(edit draft.state, draft.tx) },
    )

    database.close()
  }
}

fn main_with_teams() -> u8 {
  save_teams() catch e { panic("the teams weren't saved: {e}") }
  main.main()
}

fn with_teams(scene: fn(TestClient)) {
  scenarios.run(
    main_with_teams,
    settings: owner_settings + ["LOADER=lena"],
    () => scene(log_in("olga")),
  )
}

test "an account that's in 1,500 roles can lose a right that they all give" {
  set_time_limit(120s)
  with_teams(olga => {
    others = olga.get("/people/ann0").body + olga.get("/people/bo1499").body
    expect totals(olga).0 == 36_000
    expect olga.post("/people/ci-bot/revoke", json.encode(wiki)).status() == 204

    bot = olga.get("/people/ci-bot")
    expect bot.int_at("roles.size") == 0 and bot.int_at("grants.size") == 30_000
    expect not bot.contains("acme/wiki") and totals(olga).0 == 64_500
    expect olga.get("/people/ann0").body + olga.get("/people/bo1499").body == others

    last = olga.get(
      "/people/ci-bot/history?from={olga.get("/people/ci-bot/history?limit=1").text_at("next")}"
    )
    expect last.int_at("history.size") == 1 and last.text_at("history.0.cause") == "revoked"
    expect last.json_at("history.0.rights")
      == `[{"repository":"acme/wiki","permission":"write","until":null}]`
  })
}

test "an account that's in 1,500 roles can be removed" {
  set_time_limit(120s)
  with_teams(olga => {
    expect olga.delete("/people/ci-bot").status() == 204
    expect totals(olga).0 == 34_500
  })
}
