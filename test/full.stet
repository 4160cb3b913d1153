// Fills the built server's memory, and checks that a vendor can still answer a preview.
import exec
import json { Json }
import web
import ./built { Account, write_skew }

data Identified is Json { id: Text }

const memory = "250M"
const longest = "a".repeat(20_000)

fn post(api: web.Client, path: Url, body: Str, key: Str? = none) -> web.Response {
  headers: List<(Str, Str)> = if key is some(sent) { [("idempotency-key", sent)] } else { [] }
  request = web.Request { method: "POST", headers, body: :bytes("application/json", body.bytes) }
  :response(response) = api.send(path, request) else panic("a request got no response")
  response
}

// The tester, and the run that her findings cite.
data Desk { api: web.Client, run: Text }

fn Desk.draft(self, vendor: Account, summary: Str) -> web.Response {
  finding = json.object()
    .put("vendor", vendor.id)
    .put("title", "Write skew")
    .put("summary", summary)
    .put("run", @run)
    .put("example", 1)
  post(@api, "/findings", finding.finish())
}

// Returns the finding's id.
fn Desk.open_preview(self, vendor: Account) -> Text {
  id = @draft(vendor, "Skew").parse_json<Identified>().id
  _ = @api.post("/findings/{id}/preview", :empty)
  id
}

// Sends requests until one finds no room.
fn until_full(send: fn() -> web.Response) {
  for _ in 0..50_000 {
    status = send().status
    if status == 507 { return }
    if status >= 300 { panic("a write got {status}") }
  }

  panic("the store never filled up")
}

fn reply(vendor: Account, id: Str, text: Str, key: Str? = none) -> Int {
  body = json.object().put("revision", 1).put("text", text).finish()
  post(vendor.api, "/findings/{id}/replies", body, key).status
}

fn answer_twice(vendor: Account, id: Str, text: Str) {
  statuses = [reply(vendor, id, text), reply(vendor, id, text, "key-{id}")]
  if statuses != [201, 201] { panic("two replies got {statuses[0]} and {statuses[1]}") }
}

fn expect_two_replies(vendor: Account, id: Str, text: Str) {
  report = vendor.api.get("/findings/{id}").json()
  texts = report.at("replies").items().map(it => copy it.at("text").text())
  if texts != [text, text] { panic("the report hasn't just those two replies") }
}

fn main() {
  var server = built.start(memory)
  (tess, acme, bolt) = (built.tester_client(), built.join("acme"), built.join("bolt"))
  desk = Desk { api: tess, run: post(tess, "/runs", write_skew).parse_json<Identified>().id }
  id = desk.open_preview(acme)

  until_full(() => desk.draft(acme, longest))
  answer_twice(built.log_in("acme"), id, longest)

  _ = exec.stop(server, :kill, 0s)
  server = built.start(memory)
  expect_two_replies(acme, id, longest)
  if reply(bolt, id, longest) != 404 { panic("another vendor's reply didn't get 404") }

  if exec.stop(server, :term, 10s) is not :exited(0) { panic("the server didn't stop cleanly") }
}
