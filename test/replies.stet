// Tries the built server, with its real limits on memory and CPU time, on the largest reports.
import exec
import json { Json }
import tasks
import web
import ./built { write_skew }

data Identified is Json { id: Text }

// No reply takes more room in a report, since JSON takes six bytes for each U+0001.
const longest_reply = "a" + "\u{1}".repeat(19_999)

data Preview { tess: web.Client, vendor: web.Client, run: Text, id: Text }

fn wording(run: Str, revision: Int) -> json.Writer {
  json.object()
    .put("title", "Title {revision}")
    .put("summary", "Skew")
    .put("run", run)
    .put("example", 1)
}

// Returns the `id` in the response.
fn send(api: web.Client, method: Str, path: Url, body: Str) -> Text {
  api.request(path, web.Request {
    method,
    body: :bytes("application/json", body.bytes),
  }).parse_json<Identified>().id
}

fn open_preview() -> Preview {
  (tess, vendor) = (built.tester_client(), built.join("acme"))
  run = send(tess, "POST", "/runs", write_skew)
  id = send(tess, "POST", "/findings", wording(run, 1).put("vendor", vendor.id).finish())
  _ = tess.post("/findings/{id}/preview", :empty)
  Preview { tess, vendor: vendor.api, run, id }
}

// Gives the finding that revision, and replies until one is refused. Returns how many were taken.
fn Preview.fill(self, revision: Int) -> Int {
  _ = send(@tess, "PUT", "/findings/{@id}", wording(@run, revision).finish())
  body = json.object().put("revision", revision).put("text", longest_reply).finish()
  request = web.Request { method: "POST", body: :bytes("application/json", body.bytes) }
  var taken = 0
  loop {
    :response(response) =
      @vendor.send("/findings/{@id}/replies", request) else panic("a reply got no response")
    if response.status == 409 { return taken }
    if response.status != 201 { panic("a reply got {response.status}") }
    taken += 1
  }
}

fn Preview.expect_report(self, reply_count: Int) {
  report = @vendor.request("/findings/{@id}", web.Request { max_body: 1 << 30 }).json()
  var count = 0
  for reply in report.at("replies").items() {
    if reply.at("text").text() != longest_reply { panic("a reply has changed") }
    count += 1
  }

  if count != reply_count { panic("the report has {count} replies") }
}

fn main() {
  var server = built.start(), taken = 0
  preview = open_preview()
  for revision in 1..=200 { taken += preview.fill(revision) }
  _ = tasks.map_index(8, _ => preview.expect_report(taken))
  if taken != 496 { panic("{taken} replies were taken") }

  // Older data can have 2,000 replies in 40 revisions. It now takes this many to get that far.
  for revision in 201..=1000 { taken += preview.fill(revision) }
  _ = tasks.map_index(2, _ => preview.expect_report(taken))

  if exec.stop(server, :term, 10s) is not :exited(0) { panic("the server didn't stop cleanly") }
}
