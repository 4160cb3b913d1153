// Starts the built server for a script, signs in to it, and writes the operations of its logs.
import exec
import json { Json }
import settings
import web

data Login is Json { name: Text, password: Text }
data Session is Json { id: Text, token: Text }

pub data Account { id: Text, api: web.Client }

const tester = Login { name: "tess", password: "a long password" }

// Starts the server, and waits until it says that it's ready.
pub fn start() -> exec.Child {
  program = settings.program("PROGRAM") else panic("PROGRAM isn't set")
  options = exec.Start {
    output: :pipe,
    error: :inherit,
    overrides: exec.any_environment(),
    env: [
      exec.Variable { name: "TESTER_NAME", value: tester.name },
      exec.Variable { name: "TESTER_PASSWORD", value: tester.password },
    ],
  }

  :started(server) = exec.start(program, options) else panic("the server didn't start")
  if Exec.stream(server, :output)?.next() is none { panic("the server didn't start") }
  server
}

fn enter(path: Url, login: Login) -> Account {
  url = settings.url("URL") else panic("URL isn't set")
  var api = web.Client { site: web.site(url), timeout: 120s }
  session = api.post_json<Session>(path, json.encode(login))
  api.auth = web.bearer_from_secret(copy session.token, url)
  Account { id: session.id, api }
}

pub fn tester_client() -> web.Client { enter("/login", tester).api }

pub fn join(name: Str) -> Account { enter("/join", Login { name, password: "another password" }) }

pub fn append(list: Str, value: Int) -> Text {
  json.object().put("type", "append").put("list", list).put("value", value).finish()
}

pub fn read_of(list: Str, values: List<Int>) -> Text {
  json.object().put("type", "read").put("list", list).put("values", values).finish()
}
