import server/scenarios { anonymous, kill, start }
import ./scenes { load, log_in, owner_settings }

with scenarios

fn with_server(scene: fn()) { scenarios.run(main, settings: owner_settings, scene) }

test "a load survives a crash, and loading it again adds only what lasts longer" {
  with_server(() => {
    olga = log_in("olga")
    expect load(olga, "ann bo", "api web", "2027-06-30").int_at("added") == 4
    kill()
    start([])
    expect load(olga, "ann bo", "api web", "2027-06-30").int_at("already_held") == 4
    expect load(olga, "ann", "api", "2027-06-29").int_at("added") == 0
    expect load(olga, "ann", "api").int_at("added") == 1
  })
}

test "a load with a bad grant, or a namesake from the other company, saves nothing" {
  with_server(() => {
    olga = log_in("olga")
    expect load(olga, "ann", "api").status() == 200
    namesake = load(olga, "bo ann", "web", company: "Birch")
    expect namesake.status() == 409 and namesake.text_at("field") == "grants[1].person"
    expect load(olga, "bo a/b", "web").status() == 400
    expect load(olga, "bo", "web", "2027-02-30").status() == 400
    expect load(olga, "bo", "web", company: "Acme ").status() == 400
    expect load(anonymous(), "bo", "web").status() == 401
    expect load(olga, "bo", "web").int_at("added") == 1
  })
}
