// Starts the built server for a script, signs in to it, and writes the operations of its logs.
import exec
import json { Json }
import settings
import web

data Login is Json { name: Text, password: Text }
data Session is Json { id: Text, token: Text }

pub data Account { id: Text, api: web.Client }

const tester = Login { name: "tess", password: "a long password" }

// Starts the server, and waits until it says that it's ready. `memory` is its limit, as in "250M".
pub fn start(memory: Str? = none) -> exec.Child {
  program = settings.program("PROGRAM") else panic("PROGRAM isn't set")
  var env: List<exec.Variable> = [
    exec.Variable { name: "TESTER_NAME", value: tester.name },
    exec.Variable { name: "TESTER_PASSWORD", value: tester.password },
  ]
  if memory is some(limit) {
    env.push(exec.Variable { name: "STET_MEMORY", value: limit })
  }

  options = exec.Start { output: :pipe, error: :inherit, overrides: exec.any_environment(), env }

  :started(server) = exec.start(program, options) else panic("the server didn't start")
  if Exec.stream(server, :output)?.next() is none { panic("the server didn't start") }
  server
}

fn enter(path: Url, login: Login) -> Account {
  url = settings.url("URL") else panic("URL isn't set")
  var api = web.Client { site: web.site(url), timeout: 120s }
  session = api.post_json<Session>(path, json.encode(login))
  api.auth = web.bearer_from_secret(copy session.token, url)
  Account { id: session.id, api }
}

pub fn tester_client() -> web.Client { enter("/login", tester).api }

pub fn join(name: Str) -> Account { enter("/join", Login { name, password: "another password" }) }

pub fn log_in(name: Str) -> Account {
  enter("/login", Login { name, password: "another password" })
}

pub const write_skew = `
  {"database": "ExampleDB", "transactions": [
    {"id": "A", "outcome": "committed", "operations": [
      {"type": "read", "list": "x", "values": []}, {"type": "append", "list": "y", "value": 1}]},
    {"id": "B", "outcome": "committed", "operations": [
      {"type": "read", "list": "y", "values": []}, {"type": "append", "list": "x", "value": 1}]}]}
  `

pub fn append(list: Str, value: Int) -> Text {
  json.object().put("type", "append").put("list", list).put("value", value).finish()
}

pub fn read_of(list: Str, values: List<Int>) -> Text {
  json.object().put("type", "read").put("list", list).put("values", values).finish()
}
