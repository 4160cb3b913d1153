// Starts and stops the built server for a script, signs in to it, and sends it requests.
import exec
import json { Json }
import settings
import web

data Login is Json { name: Text, password: Text }
data Session is Json { id: Text, token: Text }

pub data Account { id: Text, api: web.Client }

const tester = Login { name: "tess", password: "a long password" }

// Starts the server, and waits until it says that it's ready. `memory` is its limit, as in "250M".
pub fn start(memory: Str? = none) -> exec.Child {
  program = settings.program("PROGRAM") else panic("PROGRAM isn't set")
  var env: List<exec.Variable> = [
    exec.Variable { name: "TESTER_NAME", value: tester.name },
    exec.Variable { name: "TESTER_PASSWORD", value: tester.password },
  ]
  if memory is some(limit) {
    env.push(exec.Variable { name: "STET_MEMORY", value: limit })
  }

  options = exec.Start { output: :pipe, error: :inherit, overrides: exec.any_environment(), env }

  :started(server) = exec.start(program, options) else panic("the server didn't start")
  if Exec.stream(server, :output)?.next() is none { panic("the server didn't start") }
  server
}

pub fn stop(server: exec.Child) {
  if exec.stop(server, :term, 10s) is not :exited(0) { panic("the server didn't stop cleanly") }
}

fn enter(path: Url, login: Login) -> Account {
  url = settings.url("URL") else panic("URL isn't set")
  var api = web.Client { site: web.site(url), timeout: 120s }
  session = api.post_json<Session>(path, json.encode(login))
  api.auth = web.bearer_from_secret(copy session.token, url)
  Account { id: session.id, api }
}

pub fn tester_client() -> web.Client { enter("/login", tester).api }

pub fn join(name: Str) -> Account { enter("/join", Login { name, password: "another password" }) }

pub fn log_in(name: Str) -> Account {
  enter("/login", Login { name, password: "another password" })
}

// Returns the response, whatever its status. `key` is an idempotency key.
pub fn send(api: web.Client, method: Str, path: Url, body: Str, key: Str? = none) -> web.Response {
  headers: List<(Str, Str)> = if key is some(sent) { [("idempotency-key", sent)] } else { [] }
  request = web.Request { method, headers, body: :bytes("application/json", body.bytes) }
  :response(response) = api.send(path, request) else panic("a request got no response")
  response
}

pub fn post(api: web.Client, path: Url, body: Str, key: Str? = none) -> web.Response {
  send(api, "POST", path, body, key)
}

data Identified is Json { id: Text }

// The id of the run or the finding that a request made or changed.
pub fn id_in(response: web.Response) -> Text {
  if response.status >= 300 { panic("a request got {response.status}") }
  response.parse_json<Identified>().id
}

// What the tester writes for a finding on the run's first example.
pub fn wording(run: Str, title: Str = "Skew", summary: Str = "Skew") -> json.Writer {
  json.object().put("title", title).put("summary", summary).put("run", run).put("example", 1)
}

// Drafts a finding, and opens its preview. Returns its id.
pub fn open_preview(tess: web.Client, vendor: Account, words: json.Writer) -> Text {
  id = id_in(post(tess, "/findings", words.put("vendor", vendor.id).finish()))
  _ = tess.post("/findings/{id}/preview", :empty)
  id
}

// Returns the response's status.
pub fn reply(vendor: Account, id: Str, revision: Int, text: Str, key: Str? = none) -> Int {
  body = json.object().put("revision", revision).put("text", text).finish()
  post(vendor.api, "/findings/{id}/replies", body, key).status
}
