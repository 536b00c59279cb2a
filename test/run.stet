// Runs the built server, for what a simulation can't show: real sockets and files.
import exec
import json { Json }
import settings
import web

data Session is Json { token: Text }
data Loaded is Json { added: Int }

// Starts the server, and waits until it says that it's ready.
fn start() -> exec.Child {
  program = settings.program("PROGRAM") else panic("PROGRAM isn't set")
  options = exec.Start {
    output: :pipe,
    error: :inherit,
    overrides: exec.any_environment(),
    env: [
      exec.Variable { name: "OWNER_NAME", value: "olga" },
      exec.Variable { name: "OWNER_PASSWORD", value: "a long password" },
    ],
  }

  :started(server) = exec.start(program, options) else panic("the server didn't start")
  if Exec.stream(server, :output)?.next() is none { panic("the server didn't start") }
  server
}

fn main() {
  url = settings.url("URL") else panic("URL isn't set")
  var api = web.Client { site: web.site(url) }, server = start()
  token = api.post_json<Session>("/login", `{"name":"olga","password":"a long password"}`).token
  api.auth = web.bearer_from_secret(copy token, url)
  load = `{"company":"Acme","grants":[{"person":"ann","repository":"api","permission":"write"}]}`
  if api.post_json<Loaded>("/grants", load).added != 1 { panic("the grant wasn't added") }

  _ = exec.stop(server, :kill, 0s)
  server = start()
  if api.post_json<Loaded>("/grants", load).added != 0 { panic("the grant is lost") }
  if exec.stop(server, :term, 10s) is not :exited(0) { panic("the server didn't stop cleanly") }
}
