// Asks for changes to roles.
import json { Json }
import web
import ./grants { Right }
import ./server { promptly, with_json }

pub data Member { person: Text, until: Text? = none, company: Text = "Acme" }

pub data Change is Json {
  add_rights: List<Right> = [],
  remove_rights: List<Right> = [],
  add_people: List<Member> = [],
  remove_people: List<Text> = [],
}

pub data Effect { person: Text }
pub data Shown is Json { id: Text, effects: List<Effect>, saves: Int, fingerprint: Text }
pub data Approved is Json { role: Text }
data Refusal is Json { error: Text, field: Text = "" }

// Sends a request whose reply may be far larger than the client usually takes.
pub fn fetch(api: web.Client, method: Str, path: Url, body: Str = "") -> web.Response {
  promptly(() => api.request(path, web.Request { ..with_json(method, body), max_body: 1 << 30 }))
}

pub fn ask(api: web.Client, role: Str, change: Change) -> Shown {
  json.decode<Shown>(fetch(api, "POST", "/roles/{role}/changes", json.encode(change)).body)
}

pub fn expect_no_room(api: web.Client, method: Str, path: Url, body: Str = "", field: Str = "") {
  reply = promptly(() => api.send(path, with_json(method, body)))
  if reply is not :response(refusal)
      or json.decode<Refusal>(refusal.body) != Refusal { error: "over_quota", field } {
    panic("there's no quota")
  }
}

pub fn new_rights(name: Str, count: Size) -> List<Right> {
  List.filled_by(count, at => Right { repository: "{name}-{at}" })
}
