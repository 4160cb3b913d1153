// The proofs stop short of the routes and their JSON. So this takes random steps on the server and
// on a plain list, and compares what each caller is sent. Time passes a week at a time.
import random
import time
import server/scenarios { Reply, TestClient, anonymous, day, power_loss, start, wait }
import ../main { with_server }
import ./steps {
  Account, invalidate, join, listed_in_pages, log_in, new_finding, publish, rename, replies_in,
  reply, sample_log, send_log, tester, wording,
}

with scenarios

// Equal logs have equal numbers.
data ModelRun { id: Text, log: Int, database: Text, is_valid: Bool = true }

data ModelContent { run: Int, example: Int, title: Text, database: Text }

data ModelFinding {
  id: Text,
  vendor: Int,
  content: ModelContent,
  revision: Int = 1,
  shown_week: Int? = none,
  published_week: Int? = none,
  replies: List<(Int, Text)> = [],
}

data Model {
  tess: TestClient,
  vendors: List<Account>,
  runs: List<ModelRun> = [],
  findings: List<ModelFinding> = [],
  week: Int = 0,
  statuses_with_replies: Set<Text> = Set(),  // to show that the steps got far enough
}

const vendor_names: List<Text> = ["acme", "bolt"]

// Sends a request that should succeed just if it's allowed, and returns whether it was.
fn is_taken(response: Reply, is_allowed: Bool, success: Int = 200, refusal: Int = 409) -> Bool {
  expect response.status() == if is_allowed { success } else { refusal }
  is_allowed
}

fn Model.take_step(edit self, edit rng: random.Rng) {
  run = max(@runs.size - 1 - rng.below(6), 0)  // the latest three logs, with two runs each
  content = ModelContent {
    run,
    example: 1 + rng.below(2),
    title: "Title {rng.below(2)}",
    database: @runs[run].database,
  }

  words = wording(@runs[run].id, content.example, content.title)
  vendor = rng.below(2)
  match rng.below(25) {
    0 => {
      @invalidate_run(run)
      @upload_log(@runs[run].log)
      fresh = @runs.size
      for _ in 0..2 { @upload_log(fresh) }
    }
    1 | 2 => {
      wait(7 * day)
      @week += 1
      @tess = tester()
      for v, name in vendor_names { @vendors[v].client = log_in(name) }
    }
    3 | 4 => {
      response = @tess.post("/findings", new_finding(@vendors[vendor].id, words))
      if is_taken(response, @runs[run].is_valid, 201) {
        @findings.push(ModelFinding { id: response.text_at("id"), vendor, content })
      }
    }
    5 => @rename_run(
      run,
      if rng.below(2) == 0 { "DB {@runs[run].log}" } else { "New {rng.below(2)}" },
    )
    else => if not @findings.is_empty() { @change_finding(edit rng, content, words, vendor) }
  }
}

fn Model.upload_log(edit self, log: Int) {
  response = send_log(@tess, sample_log("DB {log}"))
  if is_taken(response, @runs.all(run => run.log != log or run.is_valid), 201) {
    @runs.push(ModelRun { id: response.text_at("id"), log, database: "DB {log}" })
  }
}

fn Model.rename_run(edit self, run: Int, name: Str) {
  if not is_taken(rename(@tess, @runs[run].id, name), @runs[run].is_valid) { return }
  @runs[run].database = name
  for edit finding in @findings {
    if finding.content.run != run or finding.published_week is not none { continue }
    if finding.content.database == name { continue }
    finding.content.database = name
    finding.revision += 1
    if finding.shown_week is not none { finding.shown_week = @week }
  }
}

fn Model.invalidate_run(edit self, named: Int) {
  if not is_taken(invalidate(@tess, @runs[named].id), @runs[named].is_valid) { return }
  log = @runs[named].log
  for edit run in @runs {
    if run.log == log { run.is_valid = false }
  }
}

fn Model.change_finding(
  edit self,
  edit rng: random.Rng,
  content: ModelContent,
  words: Str,
  vendor: Int,
) {
  position = max(@findings.size - 1 - rng.below(4), 0)  // the latest few, so that they get far
  var finding = @findings[position]
  path = "/findings/{finding.id}"
  (is_draft, is_public) = (finding.shown_week is none, finding.published_week is not none)
  has_valid_run = @runs[finding.content.run].is_valid
  match rng.below(12) {
    0 => if is_taken(@tess.delete(path), is_draft, 204) {
      @findings.remove(position)
      expect @tess.get(path).status() == 404
      return
    }
    1 => if is_taken(@tess.put(path, words), not is_public and @runs[content.run].is_valid)
        and content != finding.content {
      finding.content = content
      finding.revision += 1
      if not is_draft { finding.shown_week = @week }
    }
    2 | 3 | 4 => if is_taken(@tess.post("{path}/preview", ""), is_draft and has_valid_run) {
      finding.shown_week = @week
    }
    5 | 6 | 7 => {
      is_due = finding.shown_week is some(week) and @week - week >= 2
      if is_taken(publish(@tess, finding.id), is_due and has_valid_run and not is_public) {
        finding.published_week = @week
      }
    }
    else => {
      (revision, text) = (finding.revision - rng.below(4) / 3, "Reply {rng.below(1_000_000)}")
      is_own = vendor == finding.vendor
      is_allowed = is_own and not is_draft and not is_public and revision == finding.revision
      refusal = if not finding.is_open_to(vendor) { 404 } else if is_own { 409 } else { 403 }
      if is_taken(
        reply(@vendors[vendor].client, finding.id, revision, text),
        is_allowed,
        201,
        refusal,
      ) {
        finding.replies.push((revision, text))
      }
    }
  }

  @findings[position] = finding
}

fn ModelFinding.is_open_to(self, vendor: Int) -> Bool {
  @published_week is not none or (@shown_week is not none and @vendor == vendor)
}

// Scenes begin on this day.
fn expect_date(report: Reply, field: Str, week: Int?) {
  some(weeks) = week else {
    expect not report.contains(field)
    return
  }

  start = time.parse("2027-03-01T00:00:00Z") else panic("it's a time")
  expect report.text_at(field).starts_with("{start + weeks * 7 * day}"[..10])
}

fn Model.compare_report(edit self, finding: ModelFinding) {
  ModelContent { run, example, title, database: name } = finding.content
  report = @tess.get("/findings/{finding.id}")
  status = match (finding.shown_week, finding.published_week) {
    (none, _) => "draft"
    (_, none) => "preview"
    else => if @runs[run].is_valid { "published" } else { "retracted" }
  }

  if not finding.replies.is_empty() { @statuses_with_replies.add(status) }
  expect ["status", "title", "vendor", "database", "source.run"].map(field => report.text_at(field))
    == [status, title, vendor_names[finding.vendor], name, @runs[run].id]
  expect report.int_at("revision") == finding.revision
    and report.int_at("source.example") == example
  expect report.contains("invalidation") == not @runs[run].is_valid
  expect_date(report, "reply_by", finding.shown_week.map(week => week + 2))
  expect_date(report, "published_at", finding.published_week)
  expect replies_in(report) == finding.replies

  examples = @tess.get("/runs/{@runs[run].id}/examples")
  expect report.text_at("kind") == if example == 1 { "write_skew" } else { "aborted_read" }
  for field in ["kind", "evidence", "explanation"] {
    expect report.json_at(field) == examples.json_at("examples.{example - 1}.{field}")
  }

  for v, vendor in @vendors {
    seen = vendor.client.get("/findings/{finding.id}")
    if is_taken(seen, finding.is_open_to(v), refusal: 404) { expect seen.body == report.body }
  }

  public = anonymous().get("/publications/{finding.id}")
  if is_taken(public, finding.published_week is not none, refusal: 404) {
    expect public.body == report.body
  }
}

fn Model.compare(edit self) {
  for finding in copy @findings { @compare_report(finding) }

  expect listed_in_pages(@tess, "/runs", 5) == @runs.reversed().map(it => it.id)
  for run in @runs {
    shown = @tess.get("/runs/{run.id}")
    expect shown.contains("invalidation") == not run.is_valid
    expect shown.text_at("database") == run.database
  }

  newest_first = @findings.reversed()
  expect listed_in_pages(@tess, "/findings", 7) == newest_first.map(it => it.id)
  for v, vendor in @vendors {
    own = newest_first.filter(it => it.vendor == v and it.shown_week is not none)
    expect listed_in_pages(vendor.client, "/findings", 3) == own.map(it => it.id)
  }

  expect listed_in_pages(anonymous(), "/publications", 2).sorted()
    == @findings.filter(it => it.published_week is not none).map(it => it.id).sorted()
}

test "the server agrees with a plain list of findings" {
  set_time_limit(5m)
  var rng = random.new(each(1..=3))
  with_server(() => {
    tess = tester()
    var model = Model { tess, vendors: vendor_names.map(name => join(name)) }
    for _ in 0..2 { model.upload_log(0) }
    for _ in 0..15 {
      for _ in 0..20 { model.take_step(edit rng) }
      model.compare()
    }

    for run in 0..model.runs.size { model.invalidate_run(run) }
    power_loss()
    start([])
    model.compare()
    for status in ["preview", "published", "retracted"] {
      expect model.statuses_with_replies.has(status)
    }
  })
}
