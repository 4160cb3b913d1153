// Tries the built server, with real sockets and files.
import exec
import json { Json }
import settings
import web

data Login is Json { name: Text, password: Text }
data Session is Json { token: Text }
data Run is Json { id: Text, transaction_count: Int }

const tester = Login { name: "tess", password: "a long password" }

// Starts the server, and waits until it says that it's ready.
fn start() -> exec.Child {
  program = settings.program("PROGRAM") else panic("PROGRAM isn't set")
  options = exec.Start {
    output: :pipe,
    error: :inherit,
    overrides: exec.any_environment(),
    env: [
      exec.Variable { name: "TESTER_NAME", value: tester.name },
      exec.Variable { name: "TESTER_PASSWORD", value: tester.password },
    ],
  }

  :started(server) = exec.start(program, options) else panic("the server didn't start")
  if Exec.stream(server, :output)?.next() is none { panic("the server didn't start") }
  server
}

fn main() {
  url = settings.url("URL") else panic("URL isn't set")
  var api = web.Client { site: web.site(url) }, server = start()
  token = api.post_json<Session>("/login", json.encode(tester)).token
  api.auth = web.bearer_from_secret(copy token, url)
  run = api.post_json<Run>("/runs", `{"database":"ExampleDB","transactions":[]}`)
  if run.transaction_count != 0 { panic("the count is wrong") }
  if exec.stop(server, :term, 10s) is not :exited(0) { panic("the server didn't stop cleanly") }
}
