// Replacing an owner, by starting the server with another's name.
import json { Json }
import server/scenarios { Reply, TestClient, anonymous, kill, start }
import ./main
import ./scenes { add_account, log_in, new_user, owner_settings, refusal }

with scenarios

fn with_server(scene: fn()) { scenarios.run(main.main, settings: owner_settings, scene) }

fn restart_with_owner(name: Str) {
  kill()
  start(["OWNER_NAME={name}", "OWNER_PASSWORD={name}'s own password"])
}

data Account { id: Text, name: Text, rank: Text }
data Accounts is Json { accounts: List<Account> }

fn listed(client: TestClient) -> List<Account> {
  json.decode<Accounts>(client.get("/accounts").body).accounts
}

fn owners(client: TestClient) -> List<Text> {
  listed(client).filter(each => each.rank == "owner").map(each => copy each.name)
}

fn path_of(client: TestClient, name: Str) -> Text {
  "/accounts/{listed(client).first_where(each => each.name == name)?.id else panic("it's listed")}"
}

fn remove_named(client: TestClient, name: Str) -> Reply { client.delete(path_of(client, name)) }

test "an owner who has left is removed by one who is made at a later start, for good" {
  with_server(() => {
    (olga, adam) = (log_in("olga"), new_user("adam", "administrator"))
    restart_with_owner("otto")
    otto = log_in("otto")
    expect owners(otto) == ["olga", "otto"]
    for reply in [
      remove_named(olga, "otto"),
      remove_named(otto, "otto"),
      remove_named(adam, "olga"),
      remove_named(adam, "otto"),
      add_account(otto, "oz", "owner"),
    ] {
      expect refusal(reply) == "403 outranked"
    }

    expect remove_named(otto, "olga").status() == 204
    expect olga.get("/people").status() == 401
    restart_with_owner("olga")
    login = `{"name":"olga","password":"olga's own password"}`
    expect anonymous().post("/login", login).status() == 401 and owners(otto) == ["otto"]

    restart_with_owner("pia")
    expect refusal(remove_named(otto, "pia")) == "403 outranked"
    expect remove_named(log_in("pia"), "otto").status() == 204
  })
}
