// The steps and samples that scenes share. A helper that only one file needs stays in that file.
import json
import server/scenarios { Reply, TestClient, anonymous, as_user, power_loss, start, wait }
import ../shorthand

// ## The server

pub fn pass_time(duration: Duration, restarts: Bool) {
  wait(duration)
  if restarts {
    power_loss()
    start([])
  }
}

pub fn start_with_tester(name: Str) {
  start(["TESTER_NAME={name}", "TESTER_PASSWORD={name} password"])
}

// ## Accounts

// Everyone's password is their name and " password".
pub fn send_password(path: Str, name: Str) -> Reply {
  anonymous().post(path, "name={name}&password={name}+password", :form)
}

pub data Account { client: TestClient, id: Text }

pub fn join(name: Str) -> Account {
  joined = send_password("/join", name)
  Account { client: as_user(name).with_login(joined), id: joined.text_at("id") }
}

pub fn log_in(name: Str) -> TestClient { as_user(name).with_login(send_password("/login", name)) }

pub fn tester() -> TestClient { log_in("tess") }

// ## Logs and runs

pub const level_names: [Str] = ["read_committed", "snapshot", "serializable"]

pub const unknown_levels: [Str] = ["strict", "", "Snapshot", "1", "snapshot&isolation=serializable"]

// Its first example is a cycle, and its second is an aborted read.
pub fn sample_log(database_name: Str = "ExampleDB 1.0") -> Text {
  shorthand.log(["x= y+1", "y= x+1", "failed z+1", "z=1"], database_name)
}

// It differs from `sample_log` by one space.
pub fn other_log() -> Text { sample_log() + " " }

pub fn mistyped_log() -> Text { shorthand.log(["x= y+1", "y= x+1"], "AcmeBD 1.0") }

pub fn send_log(tess: TestClient, log: Str, level: Str? = none) -> Reply {
  tess.post(if level is some(name) { "/runs?isolation={name}" } else { "/runs" }, log)
}

// Returns the run's id.
pub fn upload(tess: TestClient, log: Str = sample_log()) -> Text {
  send_log(tess, log).text_at("id")
}

// `run` is the reply to an upload.
pub fn examples_of(tess: TestClient, run: Reply) -> Reply {
  tess.get("/runs/{run.text_at("id")}/examples")
}

pub fn rename(tess: TestClient, run: Str, name: Str = "AcmeDB 1.0") -> Reply {
  tess.post("/runs/{run}/rename", json.object().put("database", name).finish())
}

pub fn invalidate(
  tess: TestClient,
  run: Str,
  reason: Str = "The client retried its writes.",
) -> Reply {
  tess.post("/runs/{run}/invalidate", json.object().put("reason", reason).finish())
}

pub const write_skew = `
  {"transactions": [
    {"id": "A", "outcome": "committed", "operations": [
      {"type": "read", "list": "x", "values": []}, {"type": "append", "list": "y", "value": 1}]},
    {"id": "B", "outcome": "committed", "operations": [
      {"type": "read", "list": "y", "values": []}, {"type": "append", "list": "x", "value": 2}]}],
   "anomaly": {"type": "cycle", "steps": [
    {"before": {"transaction": 0, "operation": 0}, "after": {"transaction": 1, "operation": 1}},
    {"before": {"transaction": 1, "operation": 0}, "after": {"transaction": 0, "operation": 1}}]}}
  `

// ## Findings

pub fn wording(
  run: Str,
  example: Int = 1,
  title: Str = "Write skew",
  summary: Str = "It isn't serializable.",
) -> Text {
  json.object()
    .put("title", title)
    .put("summary", summary)
    .put("run", run)
    .put("example", example)
    .finish()
}

pub fn new_finding(vendor_id: Str, words: Str) -> Text {
  "\{\"vendor\":\"{vendor_id}\",{words[1..]}"
}

// Returns the finding's id.
pub fn draft(tess: TestClient, vendor: Account, run: Str, title: Str = "Write skew") -> Text {
  tess.post("/findings", new_finding(vendor.id, wording(run, 1, title))).text_at("id")
}

pub fn preview(tess: TestClient, vendor: Account, run: Str, title: Str = "Write skew") -> Text {
  tess.post("/findings/{draft(tess, vendor, run, title)}/preview", "").text_at("id")
}

pub fn reply(
  client: TestClient,
  id: Str,
  revision: Int = 1,
  text: Str = "We can confirm it.",
) -> Reply {
  body = json.object().put("revision", revision).put("text", text).finish()
  client.post("/findings/{id}/replies", body)
}

// Gives the finding that revision, and sends `text` in reply until one is refused or `most` are
// taken. Returns how many were.
pub fn fill_revision(
  tess: TestClient,
  vendor: Account,
  id: Str,
  run: Str,
  revision: Int,
  most: Int,
  text: fn(Int) -> Text,
) -> Int {
  expect tess.put("/findings/{id}", wording(run, 1, "Title {revision}")).int_at("revision")
    == revision
  for number in 0..most {
    response = reply(vendor.client, id, revision, text(number))
    if response.status() != 201 {
      expect_conflict(response, "too_many_replies")
      return number
    }
  }

  most
}

pub fn publish(tess: TestClient, id: Str) -> Reply { tess.post("/findings/{id}/publish", "") }

// ## Reading the answers

pub fn expect_conflict(reply: Reply, code: Str) {
  expect reply.status() == 409 and reply.text_at("error") == code
}

pub fn expect_bad_field(reply: Reply, field: Str) {
  expect reply.status() == 400
  if field == "" {
    expect not reply.contains("field")
  } else {
    expect reply.text_at("field") == field
  }
}

pub fn listed(client: TestClient, path: Str) -> List<Text> {
  page = client.get(path)
  List.filled_by(page.int_at("items.size"), position => page.text_at("items.{position}.id"))
}

// The ids on every page of a list.
pub fn listed_in_pages(client: TestClient, path: Str, limit: Int) -> List<Text> {
  var ids = List<Text>(), from = ""
  loop {
    page = client.get("{path}?limit={limit}&from={from}")
    size = page.int_at("items.size")
    for position in 0..size { ids.push(page.text_at("items.{position}.id")) }
    if page.json_at("next") == "null" { return ids }
    expect size == limit
    from = page.text_at("next")
  }
}

// Each reply's revision and text.
pub fn replies_in(report: Reply) -> List<(Int, Text)> {
  replies = json.parse(report.body).at("replies").items()
  replies.map(it => (it.at("revision").int(), it.at("text").text()))
}

pub fn database_at(client: TestClient, path: Str) -> Text { client.get(path).text_at("database") }
