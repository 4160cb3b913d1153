// Data that an earlier release wrote still opens, and can still be worked on.
import server/scenarios { anonymous, day, start, wait }
import ../main { with_either_release, with_stopped_server }
import ./steps {
  database_at, draft, expect_conflict, invalidate, join, listed, log_in, mistyped_log, pass_time,
  preview, publish, rename, replies_in, sample_log, send_log, start_with_tester, tester, upload,
}

with scenarios

// ## From before levels

// The last release before levels wrote this in a scene, apart from the zeros that it kept as room.
// It has a run of write skew, a publication with a reply, and a preview at its second revision.
const before_levels = embed "../../test/before_levels/"

const older_evidence = `
  {"transactions":[
    {"id":"T1","outcome":"committed","operations":[
      {"type":"read","list":"y","values":[]},{"type":"append","list":"x","value":1}]},
    {"id":"T0","outcome":"committed","operations":[
      {"type":"read","list":"x","values":[]},{"type":"append","list":"y","value":1}]}],
   "anomaly":{"type":"cycle","steps":[
    {"before":{"transaction":0,"operation":0},"after":{"transaction":1,"operation":1}},
    {"before":{"transaction":1,"operation":0},"after":{"transaction":0,"operation":1}}]}}
  `

test "older runs and findings are serializable, and keep their evidence, revisions and dates" {
  with_stopped_server(() => {
    wait(15 * day)
    for (name, bytes) in before_levels { scenarios.write_file("data/{name}", bytes) }
    start([])

    tess = tester()
    ([run], [previewed, published]) =
      (listed(tess, "/runs"), listed(tess, "/findings")) else panic("something was lost")
    expect tess.get("/runs/{run}").text_at("isolation") == "serializable"
    evidence = older_evidence.words().list().join("")
    examples = tess.get("/runs/{run}/examples")
    expect examples.int_at("examples.size") == 1
      and examples.json_at("examples.0.evidence") == evidence
    expect examples.text_at("examples.0.kind") == "write_skew"
    expect not examples.contains("leads")

    for (id, revision, reply_by) in [
      (published, 1, "2027-03-15T09:00:00.123Z"),
      (previewed, 2, "2027-03-29T09:00:00.160Z"),
    ] {
      report = tess.get("/findings/{id}")
      expect ["isolation", "kind", "reply_by"].map(field => report.text_at(field))
        == ["serializable", "write_skew", reply_by]
      expect report.int_at("revision") == revision and report.json_at("evidence") == evidence
    }

    publication = anonymous().get("/publications/{published}")
    expect publication.text_at("published_at") == "2027-03-15T09:00:00.138Z"
    expect replies_in(publication) == [(1, "We can confirm it.")]

    wait(13 * day - 1m)
    expect_conflict(publish(tess, previewed), "reply_period_open")
    wait(2m)
    expect publish(tess, previewed).text_at("status") == "published"
  })
}

test "renaming an older run revises its preview, and leaves its publication" {
  with_stopped_server(() => {
    wait(15 * day)
    for (name, bytes) in before_levels { scenarios.write_file("data/{name}", bytes) }
    start([])

    tess = tester()
    ([run], [previewed, published]) =
      (listed(tess, "/runs"), listed(tess, "/findings")) else panic("something was lost")
    publication = anonymous().get("/publications/{published}")
    expect rename(tess, run).status() == 200
    pass_time(1s, restarts: true)

    expect anonymous().get("/publications/{published}").body == publication.body
    report = tess.get("/findings/{previewed}")
    expect report.text_at("database") == "AcmeDB 1.0" and report.int_at("revision") == 3
    expect report.text_at("reply_by").starts_with("2027-03-30")
  })
}

// ## From before renames

// The last release before renames wrote this, apart from the files and zeros that it kept as room.
// It has one run of `mistyped_log`, and no finding.
const before_renames = embed "../../test/before_renames/"

test "an older run can be renamed, and then cited by that name" {
  with_stopped_server(() => {
    for (name, bytes) in before_renames { scenarios.write_file("data/{name}", bytes) }
    start_with_tester("tina")  // A scene can't check a password that the built server hashed.

    tina = log_in("tina")
    [run] = listed(tina, "/runs") else panic("something was lost")
    older = tina.get("/runs/{run}")
    expect older.text_at("database") == "AcmeBD 1.0"
    expect rename(tina, run).body == older.body.replace("AcmeBD", "AcmeDB")
    pass_time(1s, restarts: true)
    expect database_at(tina, "/findings/{draft(tina, join("acme"), run)}") == "AcmeDB 1.0"
    expect tina.get("/runs/{run}/log").body == mistyped_log()
  })
}

// ## From before invalidation reached every run of a log

test "in older data, a valid run stays beside an invalidated one until it's invalidated too" {
  with_either_release(() => {
    tess = tester()
    (first, second) = (upload(tess), upload(tess))
    id = preview(tess, join("acme"), second)
    wait(14 * day)
    _ = publish(tess, id)
    start(["RELEASE=older"])
    expect tess.post("/runs/{first}/invalidate", "").status() == 204
    start(["RELEASE=current"])

    earlier = tess.get("/runs/{first}")
    expect earlier.text_at("invalidation.reason") == "old"
    expect_conflict(send_log(tess, sample_log()), "run_invalidated")
    expect_conflict(invalidate(tess, first), "run_invalidated")
    expect anonymous().get("/publications/{id}").text_at("status") == "published"

    wait(1m)
    expect invalidate(tess, second, "new").status() == 200
    report = anonymous().get("/publications/{id}")
    expect report.text_at("status") == "retracted"
      and report.text_at("invalidation.reason") == "new"
    expect tess.get("/runs/{first}").body == earlier.body
  })
}

test "in older data, a valid run beside an invalidated one can be renamed" {
  with_either_release(() => {
    tess = tester()
    (first, second) = (upload(tess, mistyped_log()), upload(tess, mistyped_log()))
    start(["RELEASE=older"])
    expect tess.post("/runs/{first}/invalidate", "").status() == 204
    start(["RELEASE=current"])

    expect_conflict(rename(tess, first), "run_invalidated")
    expect rename(tess, second).text_at("database") == "AcmeDB 1.0"
  })
}
