// Runs the built server, with real sockets and files.
import exec
import json { Json }
import settings
import web

data Joined is Json { token: Text }
data Created is Json { id: Text }

// Starts the server, and waits until it says that it's ready.
fn start() -> exec.Child {
  program = settings.program("PROGRAM") else panic("PROGRAM isn't set")
  options = exec.Start { output: :pipe, error: :inherit, overrides: exec.any_environment() }
  :started(server) = exec.start(program, options) else panic("the server didn't start")
  if Exec.stream(server, :output)?.next() is none { panic("the server didn't start") }
  server
}

fn main() {
  url = settings.url("URL") else panic("URL isn't set")
  var api = web.Client { site: web.site(url) }
  server = start()
  token = api.post_json<Joined>("/join", `{"name":"ann","password":"a long password"}`).token
  api.auth = web.bearer_from_secret(copy token, url)
  balloon: Text =
    `{"name":"Balloon","outline":[{"x":0,"y":0},{"x":900,"y":-500},{"x":900,"y":500}],`
      + `"ends":{"a":{"x":0,"y":0,"heading":180}},"tracks":[{"from":"a","to":"a"}]}`
  _ = api.post_json<Created>("/modules", balloon)
  if exec.stop(server, :term, 10s) is not :exited(0) { panic("the server didn't stop cleanly") }
}
