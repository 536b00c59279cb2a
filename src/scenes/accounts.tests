// Adding and removing accounts, passwords, and replacing an owner.
import json { Json }
import tasks
import server/members
import server/saved_state
import server/scenarios { Reply, TestClient, anonymous, kill, move_clock, start }
import /src/main
import /src/ranks { owner_rank }
import /src/state { database }
import ./helpers { add_account, load, log_in, new_user, owner_settings, refusal, with_server }

with scenarios

test "accounts are added and removed only by someone of a higher rank" {
  with_server(() => {
    (ada, lee) = (new_user("ada", "administrator"), new_user("lee", "lead"))
    expect add_account(lee, "lou", "lead").status() == 403
    expect add_account(ada, "abe", "administrator").status() == 403
    expect load(lee, "ann", "api").status() == 403
    expect load(ada, "ann", "api").status() == 200

    lou_id = add_account(ada, "lou", "lead").text_at("id")
    lou = log_in("lou")
    accounts = ada.get("/accounts")
    expect accounts.int_at("accounts.size") == 4 and accounts.text_at("accounts.0.rank") == "owner"
    expect ada.delete("/accounts/{accounts.text_at("accounts.0.id")}").status() == 403
    expect ada.delete("/accounts/{lou_id}").status() == 204
    expect lou.post("/logout", "").status() == 401
  })
}

test "a new password ends the old sessions" {
  with_server(() => {
    (lee, other_session) = (new_user("lee", "lead"), log_in("lee"))
    change = `{"old_password":"lee's own password","password":"one that olga never saw"}`
    expect lee.post("/password", change).status() == 200
    expect other_session.post("/logout", "").status() == 401
    login = `{"name":"lee","password":"one that olga never saw"}`
    expect anonymous().post("/login", login).status() == 200
  })
}

// An owner is replaced by starting the server with another's name.
fn restart_with_owner(name: Str) {
  kill()
  start(["OWNER_NAME={name}", "OWNER_PASSWORD={name}'s own password"])
}

data Account { id: Text, name: Text, rank: Text }
data Accounts is Json { accounts: List<Account> }

fn listed(client: TestClient) -> List<Account> {
  json.decode<Accounts>(client.get("/accounts").body).accounts
}

fn owners(client: TestClient) -> List<Text> {
  listed(client).filter(each => each.rank == "owner").map(each => copy each.name).sorted()
}

fn path_of(client: TestClient, name: Str) -> Text {
  "/accounts/{listed(client).first_where(each => each.name == name)?.id else panic("it's listed")}"
}

fn remove_named(client: TestClient, name: Str) -> Reply { client.delete(path_of(client, name)) }

test "an owner who has left is removed by one who is made at a later start, for good" {
  with_server(() => {
    (olga, adam) = (log_in("olga"), new_user("adam", "administrator"))
    restart_with_owner("otto")
    otto = log_in("otto")
    expect owners(otto) == ["olga", "otto"]
    for reply in [
      remove_named(olga, "otto"),
      remove_named(otto, "otto"),
      remove_named(adam, "olga"),
      remove_named(adam, "otto"),
      add_account(otto, "oz", "owner"),
    ] {
      expect refusal(reply) == "403 outranked"
    }

    expect remove_named(otto, "olga").status() == 204
    expect olga.get("/people").status() == 401
    restart_with_owner("olga")
    login = `{"name":"olga","password":"olga's own password"}`
    expect anonymous().post("/login", login).status() == 401 and owners(otto) == ["otto"]

    restart_with_owner("pia")
    expect refusal(remove_named(otto, "pia")) == "403 outranked"
    expect remove_named(log_in("pia"), "otto").status() == 204
  })
}

type Who = olga | otto | pia | quin
type Step = start_as(Who) | remove(Who, Who) | set_clock_back
type Steps = List<Step> where it.size <= 10

// `made` is everyone who was ever an owner, oldest first, and `left` is those who still are.
fn play(steps: [Step]) {
  var made = Map.of_pairs([(Who.olga, log_in("olga"))]), left: List<Who> = [:olga]
  for step in steps {
    match step {
      :start_as(who) => {
        restart_with_owner(who.name)
        if not made.has(who) {
          made[who] = log_in(who.name)
          left.push(who)
        }
      }
      :remove(caller, target) => {
        (client, place) = (made.get(caller) else continue, left.find(target) else continue)
        status = client.delete(path_of(made[left[0]], target.name)).status()
        expect status == match left.find(caller) {
          none => 401
          some(own) => if own > place { 204 } else { 403 }
        }

        if status == 204 { _ = left.remove(place) }
      }
      :set_clock_back => move_clock(-1h)
    }

    expect left.last() == made.keys().last()
    expect owners(made[left[0]]) == left.map(who => copy who.name).sorted()
  }
}

test "an owner is removed by a later one and by nobody else, whatever is done" (steps: Steps) {
  with_server(() => play(steps))
}

test "that holds for each pair of four owners, in whatever order their names and clocks are" {
  starts: List<Step> = [:start_as(:quin), :set_clock_back, :start_as(:pia), :start_as(:otto)]
  removal = Step.remove(each(Who.all), each(Who.all))
  with_server(() => play(starts + [removal]))
}

test "when owners all remove each other at once, the latest remains" {
  with_server(() => {
    names = ["olga", "otto", "pia"]
    for name in names[1..] { restart_with_owner(name) }
    clients = names.map(name => log_in(name))
    paths = names.map(name => path_of(clients[0], name))
    statuses = simulate(only: [], () => {
      tasks.map_index(9, at => clients[at / 3].delete(paths[at % 3]).status())
    })

    for at, status in statuses {
      expect if at / 3 > at % 3 { status is 204 | 401 | 404 } else { status is 401 | 403 | 404 }
    }

    expect statuses.count(status => status == 204) == 2 and owners(clients[2]) == ["pia"]
  })
}

// Adds the owner as earlier builds did, with the same role as every other.
fn add_owner_as_before() {
  with saved_state.Store = database.open() {
    members.add_admin_from_env("OWNER_NAME", "OWNER_PASSWORD", database, owner_rank)
    database.close()
  }
}

// Only Quin is left for this build to add.
fn main_on_old_data() -> u8 {
  if Env.get("OWNER_NAME") is some(name) and name != "quin" {
    add_owner_as_before() catch e { panic("the owner wasn't saved: {e}") }
  }

  main.main()
}

test "it holds too of owners whom an earlier build saved" {
  starts: List<Step> = [:start_as(:pia), :start_as(:otto), :set_clock_back, :start_as(:quin)]
  removal = Step.remove(each(Who.all), each(Who.all))
  scenarios.run(main_on_old_data, settings: owner_settings, () => play(starts + [removal]))
}
