// Each kind of write is whole, and is kept once it's acknowledged, whatever fails.
import json
import tasks
import server/scenarios { Reply, TestClient }
import /src/samples { right }
import ./helpers {
  adopt, approve_shown, ask, change, load, log_in, proposal, proposed, reject, rights_of, role,
  set_name, set_up_near_miss, split, with_server,
}

with scenarios

fn convert(client: TestClient, i: Int) -> Reply {
  keyed = client.with_header("idempotency-key", "key-{i}")
  if i == 0 { keyed.post("{proposal("abc")}/adopt", "") } else { keyed.delete(role("xyz")) }
}

// This runs many times, with a crash, a power loss, a full disk or a failed sync at each write.
test "whatever fails, an adoption or a dissolution is whole, and is kept if it was acknowledged" {
  with_server(() => {
    olga = log_in("olga")
    _ = load(olga, "ann bo cy", "a b c", "2027-06-30")
    _ = load(olga, "cy di ed", "x y z")
    expect adopt(olga, "xyz").status() == 200 and set_name(olga, "abc", "Web").status() == 204
    before = rights_of(olga, "ann bo cy di ed")
    replies = simulate(() => tasks.map_index(2, i => convert(olga, i)))

    expect rights_of(olga, "ann bo cy di ed") == before
    if replies[0].end is :status(200) { expect olga.get(role("abc")).status() == 200 }
    if replies[1].end is :status(204) { expect olga.get(role("xyz")).status() == 404 }
    for letters in ["abc", "xyz"] {
      shown = olga.get(role(letters))
      if shown.status() == 200 { expect shown.int_at("people") == 3 }
    }

    // A client that got no reply can't tell what happened, so it tries again.
    expect convert(olga, 0).int_at("joined") == 3 and convert(olga, 1).status() == 204
    expect rights_of(olga, "ann bo cy di ed") == before
  })
}

type Write =
  | load
  | revoke
  | remove
  | approve
  | decline
  | name
  | reject
  | split
  | ask
  | make_change
  | drop

fn send(client: TestClient, write: Write, offer: Str, asked: Reply) -> Reply {
  match write {
    :load => load(client, "bo cy", "p q")
    :revoke => client.post("/people/bo/revoke", json.encode(right("a")))
    :remove => client.delete("/people/bo")
    :approve => client.post("{offer}/approve", "")
    :decline => client.post("{offer}/decline", "")
    :name => set_name(client, "wxyz", "Data")
    :reject => reject(client, "wxyz")
    :split => split(client, "wxyz", "wx yz")
    :ask => ask(client, "abc", "+z")
    :make_change => approve_shown(client, asked)
    :drop => client.delete(change(asked))
  }
}

// Something of each row that one of those writes changes.
fn outline(client: TestClient) -> List<Text> {
  counts = ["bo", "cy"].map(name => client.get("/people/{name}/history").int_at("history.size"))
  proposed(client) + [
    client.get("/people").body,
    client.get("{role("abc")}/near-misses").body,
    client.get("/roles").body,
    client.get("/changes").body,
    "{counts} {client.get("/decisions").int_at("decisions.size")}",
  ]
}

test "whatever fails, any other write is whole, and is kept if it was acknowledged" {
  set_time_limit(5m)
  write = each(Write.all)
  with_server(() => {
    olga = log_in("olga")
    (offer, keyed) = (set_up_near_miss(olga), olga.with_header("idempotency-key", "key"))
    _ = load(olga, "di ed flo", "w x y z")
    asked = ask(olga, "abc", "+q -a >cy >gus@Acme")
    expect ask(olga, "abc", "=Site").status() == 201
    before = outline(olga)
    reply = simulate(() => send(keyed, write, offer, asked))
    seen = outline(olga)

    // Sending it again finishes the job, if it wasn't done.
    expect send(keyed, write, offer, asked).status() == match write {
      :load | :split | :make_change => 200
      :ask => 201
      else => 204
    }

    done = outline(olga)
    expect done != before
    expect seen == done or (seen == before and reply.end is not :status(200 | 201 | 204))
  })
}
