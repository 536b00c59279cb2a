// Helpers for the tests that run the whole server, on a simulated network, disk and clock.
//
// Most of them name a bundle by its letters, each of which is a repository. Where a test tells a
// story, a is api, c is ci, d is docs, i is infra, k is wiki, o is ops and w is web.
import json { Json }
import server/scenarios { Reply, TestClient, anonymous, as_user }
import /src/main
import /src/rights { Bundle, Right }
import /src/samples { bundle, change_of, letters, right }

pub const owner_settings: List<Text> = ["OWNER_NAME=olga", "OWNER_PASSWORD=olga's own password"]

pub fn with_server(scene: fn()) { scenarios.run(main.main, settings: owner_settings, scene) }

// The scene is given Ada, who is an administrator, and Lee, who is a team lead.
pub fn with_staff(scene: fn(TestClient, TestClient)) {
  with_server(() => scene(new_user("ada", "administrator"), new_user("lee", "lead")))
}

// Ann, Bo and Cy are in the role Web, as Flo is until the end of 2030.
pub fn with_web(scene: fn(TestClient, TestClient)) {
  with_staff((ada, lee) => {
    _ = load(ada, "flo", "a d w", "2030-12-31")
    add_role(ada, "Web", "ann bo cy", "a d w")
    expect totals(lee).0 == 7
    scene(ada, lee)
  })
}

// Loads the repositories for these people, and adopts the role of that name for everyone who fits.
pub fn add_role(admin: TestClient, name: Str, people: Str, repositories: Str) {
  expect load(admin, people, repositories).status() == 200
  path = "/proposals/{id_of(repositories)}"
  expect admin.put("{path}/name", json.object().put("name", name).finish()).status() == 204
  expect admin.post("{path}/adopt", "").status() == 200
}

// The id of the bundle whose repositories are these words.
pub fn id_of(repositories: Str) -> Text {
  Bundle.of(repositories.words().map(each => right(each))).id()
}

pub fn log_in(name: Str) -> TestClient {
  login = json.object().put("name", name).put("password", "{name}'s own password").finish()
  as_user(name).with_login(anonymous().post("/login", login))
}

// Its names are plain text, so that a test can send one that's ruled out.
pub data Grant {
  person: Text,
  repository: Text = "api",
  permission: Text = "write",
  until: Text? = none,
}

data Load is Json { company: Text, grants: List<Grant> }

pub fn load_grants(client: TestClient, grants: [Grant], company: Str = "Acme") -> Reply {
  client.post("/grants", json.encode(Load { company, grants }))
}

// Gives each of `people` a permission on each of `repositories`. Both are lists of words.
pub fn load(
  client: TestClient,
  people: Str,
  repositories: Str,
  until: Str? = none,
  company: Str = "Acme",
  permission: Str = "write",
) -> Reply {
  var grants = List<Grant>()
  for person in people.words() {
    for repository in repositories.words() {
      grants.push(Grant { person, repository, permission, until })
    }
  }

  load_grants(client, grants, company)
}

pub fn add_account(client: TestClient, name: Str, rank: Str) -> Reply {
  new = json.object().put("name", name).put("password", "{name}'s own password").put("rank", rank)
  client.post("/accounts", new.finish())
}

// Has the owner add an account, and logs in to it.
pub fn new_user(name: Str, rank: Str) -> TestClient {
  expect add_account(log_in("olga"), name, rank).status() == 201
  log_in(name)
}

// The path of the proposal for a bundle, in which each letter is a repository.
pub fn proposal(letters: Str) -> Text { "/proposals/{bundle(letters).id()}" }

data Listed { rights: List<Right>, people: Int, saves: Int }
data Listing is Json { proposals: List<Listed> }

// Each proposal's repositories, its number of people and what it saves.
pub fn proposed(client: TestClient) -> List<Text> {
  json.decode<Listing>(client.get("/proposals").body).proposals
    .map(each => { "{letters(each.rights)} x{each.people} saves {each.saves}" })
}

// The total number of assignments, now and if every proposal were adopted.
pub fn totals(client: TestClient) -> (Int, Int) {
  plan = client.get("/proposals")
  (plan.int_at("assignments"), plan.int_at("if_all_adopted"))
}

pub fn reject(client: TestClient, letters: Str) -> Reply {
  client.post("{proposal(letters)}/reject", "")
}

// Rejects the first proposal that has `repository` in its letters, and returns those letters.
pub fn reject_first(client: TestClient, repository: Str = "") -> Text? {
  listed = proposed(client).map(each => copy each.cut(' ').0)
  first = try listed.first_where(each => each.contains(repository))
  expect reject(client, first).status() == 204
  first
}

pub fn set_name(client: TestClient, letters: Str, name: Str) -> Reply {
  client.put("{proposal(letters)}/name", json.object().put("name", name).finish())
}

pub data Part { name: Text, rights: List<Right> }
data Split is Json { parts: List<Part> }

pub fn split_into(client: TestClient, proposal_path: Str, parts: [Part]) -> Reply {
  client.post("{proposal_path}/split", json.encode(Split { parts }))
}

// Each word is a part's repositories, and is also its name.
pub fn split(client: TestClient, whole: Str, parts: Str) -> Reply {
  listed = parts.words().map(part => Part { name: part, rights: bundle(part).rights })
  split_into(client, proposal(whole), listed)
}

pub fn role(letters: Str) -> Text { "/roles/{bundle(letters).id()}" }

// Names a proposal after its repositories, and adopts it.
pub fn adopt(client: TestClient, letters: Str) -> Reply {
  expect set_name(client, letters, letters).status() == 204
  client.post("{proposal(letters)}/adopt", "")
}

// The effective rights of each of `people`, which is a list of words.
pub fn rights_of(client: TestClient, people: Str) -> List<Text> {
  people.words().map(name => client.get("/people/{name}").json_at("effective"))
}

// The path of the first near miss that a role offers.
pub fn first_offer(client: TestClient, letters: Str) -> Text {
  offers = "{role(letters)}/near-misses"
  "{offers}/{client.get(offers).text_at("near_misses.0.id")}"
}

// Leaves Cy one right short of the role abc, and returns the path of that near miss.
pub fn set_up_near_miss(admin: TestClient) -> Text {
  _ = load(admin, "ann bo", "a b c")
  expect adopt(admin, "abc").status() == 200
  _ = load(admin, "cy", "a b", "2027-06-30")
  first_offer(admin, "abc")
}

pub fn ask_with_body(client: TestClient, letters: Str, body: Str) -> Reply {
  client.post("{role(letters)}/changes", body)
}

// Asks for a change to a role, in the words that `change_of` reads.
pub fn ask(client: TestClient, letters: Str, words: Str) -> Reply {
  ask_with_body(client, letters, json.encode(change_of(words)))
}

// The path of a change that was shown.
pub fn change(shown: Reply) -> Text { "/changes/{shown.text_at("id")}" }

// Approves a change with the fingerprint that it was shown with.
pub fn approve_shown(client: TestClient, shown: Reply) -> Reply {
  body = json.object().put("fingerprint", shown.text_at("fingerprint")).finish()
  client.post("{change(shown)}/approve", body)
}

// Approves several changes at once, each with the fingerprint that it was shown with.
pub fn approve_all(client: TestClient, shown: [Reply]) -> Reply {
  approve_listed(client, shown.map(each => (each.text_at("id"), each.text_at("fingerprint"))))
}

// The same, given each change's id and fingerprint.
pub fn approve_listed(client: TestClient, changes: [(Text, Text)]) -> Reply {
  listed = changes.map(((id, fingerprint)) => {
    json.object().put("id", id).put("fingerprint", fingerprint).finish()
  })

  client.post("/changes/approve", "\{\"changes\":[{listed.join(",")}]}")
}

data Waiting { id: Text }
data Changes is Json { changes: List<Waiting> }

// The paths of the waiting changes.
pub fn waiting(client: TestClient) -> List<Text> {
  json.decode<Changes>(client.get("/changes?limit=1000").body).changes
    .map(each => "/changes/{each.id}")
}

data Held { repository: Text, until: Text? }
data Effect { person: Text, is_new: Bool, gains: List<Held>, loses: List<Held> }
data Preview is Json { effects: List<Effect> }

// A line for each person, such as "new gus +a" or "bo -c:2029-06-30 +c".
pub fn effects(shown: Reply) -> List<Text> {
  json.decode<Preview>(shown.body).effects.map(effect => {
    who = if effect.is_new { "new {effect.person}" } else { effect.person }
    "{who}{marked("-", effect.loses)}{marked("+", effect.gains)}"
  })
}

fn marked(sign: Str, terms: [Held]) -> Text {
  terms
    .map(held => match held.until {
      some(date) => " {sign}{held.repository}:{date}"
      none => " {sign}{held.repository}"
    })
    .join("")
}

// A refusal's status and code.
pub fn refusal(reply: Reply) -> Text { "{reply.status()} {reply.text_at("error")}" }

data Entry { cause: Text, by: Text }
data History is Json { history: List<Entry> }

pub fn history_of(client: TestClient, name: Str) -> List<Text> {
  json.decode<History>(client.get("/people/{name}/history").body).history
    .map(entry => "{entry.cause} by {entry.by}")
}
