// These tests run the real server on a simulated network, disk and clock.
import json
import random
import runtime
import tasks
import server/scenarios { TestClient, anonymous, day, power_loss, start, wait }
import server/two_worlds
import server/verbs { Verbs }
import ./shorthand
import ./state { Invalidation }
import ./scenes/steps {
  Account, database_at, draft, examples_of, expect_bad_field, expect_conflict, fill_revision,
  invalidate, join, level_names, listed, listed_in_pages, log_in, mistyped_log, new_finding,
  other_log, pass_time, preview, publish, rename, replies_in, reply, sample_log, send_log,
  send_password, tester, unknown_levels, upload, wording, write_skew,
}

with scenarios

const tester_settings: [Str] = ["TESTER_NAME=tess", "TESTER_PASSWORD=tess password"]

pub fn with_server(scene: fn()) { scenarios.run(main, settings: tester_settings, scene) }

// The scene has to start the server, and can put files on its disk first.
pub fn with_stopped_server(scene: fn()) {
  scenarios.run(main, autostart: false, settings: tester_settings, scene)
}

// After `start(["RELEASE=older"])`, the server's only route is `invalidate_alone`.
pub fn with_either_release(scene: fn()) {
  scenarios.run(either_release, settings: tester_settings, scene)
}

fn either_release() -> u8 {
  if Env.get("RELEASE") != "older" { return main() }
  older_main() catch e { panic("{e}") }
  0
}

fn older_main() {
  with saved_state.Store = saved_state_disk.open(database) {
    config = http.Config { staff_role: tester_role }
    http.serve(
      "127.0.0.1",
      scenarios.port,
      config,
      sign_in,
      http.coded_errors,
      router => router.write("POST /runs/:id/invalidate", invalidate_alone),
      store: database.upkeep(),
    )
  }
}

// As an older release did, this leaves the other runs of its log valid.
fn invalidate_alone(caller: http.Staff<Text>, request: http.Request, id: Str) -> http.Response {
  database.write(request, caller, (state, tx) => {
    tx.skip_proof()
    _ = state.runs.update(id, run => run.invalidation = Invalidation { reason: "old", at: tx.now })
    http.empty(204)
  })
}

// ## Drafts

test "the tester drafts, revises and discards a finding" {
  with_server(() => {
    tess = tester()
    run = upload(tess)
    id = draft(tess, join("acme"), run)
    examples = tess.get("/runs/{run}/examples")
    expect tess.get("/findings/{id}").json_at("evidence") == examples.json_at("examples.0.evidence")

    expect tess.put("/findings/{id}", wording(run, 2)).int_at("revision") == 2
    expect tess.get("/findings/{id}").json_at("evidence") == examples.json_at("examples.1.evidence")
    expect tess.get("/findings").text_at("items.0.vendor") == "acme"

    expect tess.delete("/findings/{id}").status() == 204
    expect tess.get("/findings/{id}").status() == 404
  })
}

test "a finding needs a vendor, and evidence that the service found" {
  with_server(() => {
    (tess, acme) = (tester(), join("acme"))
    own_id = send_password("/login", "tess").text_at("id")
    run = upload(tess)
    clean_run = upload(tess, shorthand.log(["x+1", "x=1"]))
    for (body, field) in [
      (new_finding("acme", wording(run)), "vendor"),
      (new_finding(own_id, wording(run)), "vendor"),
      (new_finding(acme.id, wording("nothing")), "run"),
      (new_finding(acme.id, wording(run, 3)), "example"),
      (new_finding(acme.id, wording(clean_run)), "example"),
    ] {
      refused = tess.post("/findings", body)
      expect refused.status() == 400 and refused.text_at("field") == field
    }
  })
}

// ## Previews

test "a vendor sees their own previews, and no draft, run or other vendor's finding" {
  with_server(() => {
    (tess, acme, bolt) = (tester(), join("acme"), join("bolt"))
    run = upload(tess)
    (drafted, own, other) =
      (draft(tess, acme, run), preview(tess, acme, run), preview(tess, bolt, run))

    expect listed(tess, "/findings") == [other, own, drafted]
    expect listed(acme.client, "/findings") == [own]
    expect acme.client.get("/findings/{own}").body == tess.get("/findings/{own}").body
    for id in [drafted, other] { expect acme.client.get("/findings/{id}").status() == 404 }
    expect acme.client.get("/runs/{run}/log").status() == 403
    expect anonymous().get("/findings/{own}").status() == 401
  })
}

test "each finding is on exactly one page of each list that it belongs in" {
  with_server(() => {
    (tess, acme, bolt) = (tester(), join("acme"), join("bolt"))
    run = upload(tess)
    var all = List<Text>(), own = List<Text>()
    for _ in 0..5 {
      own.push(preview(tess, acme, run))
      all += [own[own.size - 1], draft(tess, acme, run), preview(tess, bolt, run)]
    }

    wait(14 * day)
    published = [own[3], all[2], own[0], own[4]]
    for id in published {
      expect publish(tess, id).status() == 200
      wait(1s)
    }

    for limit in [1, 2, 5, 200] {
      expect listed_in_pages(tess, "/findings", limit) == all.reversed()
      expect listed_in_pages(acme.client, "/findings", limit) == own.reversed()
      expect listed_in_pages(anonymous(), "/publications", limit) == published.reversed()
    }
  })
}

test "a list of over a thousand findings has them all" {
  with_server(() => {
    (tess, acme) = (tester(), join("acme"))
    run = upload(tess)
    ids = List.filled_by(1100, _ => draft(tess, acme, run))
    expect listed_in_pages(tess, "/findings", 200) == ids.reversed()
  })
}

test "a preview can't be opened again or discarded" {
  with_server(() => {
    tess = tester()
    id = preview(tess, join("acme"), upload(tess))
    expect_conflict(tess.post("/findings/{id}/preview", ""), "not_a_draft")
    expect_conflict(tess.delete("/findings/{id}"), "not_a_draft")
  })
}

test "a change restarts the reply period, and saving the same content doesn't" {
  with_server(() => {
    tess = tester()
    run = upload(tess)
    path = "/findings/{preview(tess, join("acme"), run)}"
    expect tess.get(path).text_at("reply_by").starts_with("2027-03-15")
    for (words, reply_by) in [
      (wording(run), "2027-03-15"),
      (wording(run, 2), "2027-03-17"),
      (wording(upload(tess), 2), "2027-03-18"),
    ] {
      wait(day)
      expect tess.put(path, words).text_at("reply_by").starts_with(reply_by)
    }

    wait(day)
    retitled = wording(tess.get(path).text_at("source.run"), 2, "Dirty read")
    expect tess.put(path, retitled).text_at("reply_by").starts_with("2027-03-19")
  })
}

test "nobody else can tell that a vendor has a preview" {
  two_worlds.run(with_server, worlds => {
    (tess, acme, bolt) = (tester(), join("acme"), join("bolt"))
    run = upload(tess)
    _ = preview(tess, bolt, run)
    id = draft(tess, acme, run, "A secret")
    _ = worlds.secretly(
      owner: acme.client,
      outsiders: [bolt.client, anonymous()],
      () => tess.post("/findings/{id}/preview", ""),
    )
  })
}

test "a vendor can't tell that there's a draft about them" {
  two_worlds.run(with_server, worlds => {
    (tess, acme) = (tester(), join("acme"))
    run = upload(tess)
    shown = preview(tess, acme, run)
    _ = acme.client.delete("/findings/{shown}")
    _ = publish(acme.client, shown)
    _ = worlds.secretly(
      owner: tess,
      outsiders: [acme.client, anonymous()],
      () => tess.post("/findings", new_finding(acme.id, wording(run, 2, "A secret"))),
    )
  })
}

// ## Replies

test "only its own vendor replies to a finding, once its preview is open" {
  with_server(() => {
    (tess, acme, bolt) = (tester(), join("acme"), join("bolt"))
    id = draft(tess, acme, upload(tess))
    expect reply(acme.client, id).status() == 404

    _ = tess.post("/findings/{id}/preview", "")
    expect reply(bolt.client, id).status() == 404
    expect reply(tess, id).status() == 403
    expect reply(acme.client, id).status() == 201
    expect tess.get("/findings/{id}").int_at("replies.size") == 1
  })
}

test "a reply stays with the revision that it answered, and each revision has room for 50" {
  with_server(() => {
    (tess, acme) = (tester(), join("acme"))
    run = upload(tess)
    id = preview(tess, acme, run)
    for number in 0..50 { expect reply(acme.client, id, 1, "{number}").status() == 201 }
    expect_conflict(reply(acme.client, id, 1), "too_many_replies")

    _ = tess.put("/findings/{id}", wording(run, 2))
    expect_conflict(reply(acme.client, id, 1), "finding_changed")
    expect reply(acme.client, id, 2, "50").status() == 201

    report = acme.client.get("/findings/{id}")
    for number in 0..=50 { expect report.text_at("replies.{number}.text") == "{number}" }
    expect report.int_at("replies.49.revision") == 1 and report.int_at("replies.50.revision") == 2
  })
}

test "once a finding has 100 replies, each revision still takes two, and no more" {
  // For each revision, how many replies are sent, and how many of them are taken.
  revisions: List<(Int, Int)> =
    each([(50, 50), (40, 40), (11, 10), (3, 2)], [(50, 50), (49, 49), (3, 2)])
  with_server(() => {
    (tess, acme) = (tester(), join("acme"))
    run = upload(tess)
    id = preview(tess, acme, run, "Title 1")
    var expected = List<(Int, Text)>()
    for position, (sent, taken) in revisions {
      expect fill_revision(tess, acme, id, run, position + 1, sent, number => "{number}") == taken
      for number in 0..taken { expected.push((position + 1, "{number}")) }
    }

    expect replies_in(tess.get("/findings/{id}")) == expected
    other = preview(tess, acme, run, "Title 1")
    expect fill_revision(tess, acme, other, run, 1, 51, number => "{number}") == 50
  })
}

test "replies that race for the last places get just those" {
  with_server(() => {
    (tess, acme) = (tester(), join("acme"))
    run = upload(tess)
    id = preview(tess, acme, run, "Title 1")
    for position, count in [50, 45, 3] {
      expect fill_revision(tess, acme, id, run, position + 1, count, _ => "No.") == count
    }

    statuses = simulate(only: [], () => tasks.map_index(3, _ => reply(acme.client, id, 3).status()))
    expect statuses.sorted() == [201, 201, 409]
    expect tess.get("/findings/{id}").int_at("replies.size") == 100
  })
}

test "a publication with 200 revisions, each filled with the longest replies, can be read" {
  set_time_limit(5m)
  longest = "a" + "\u{1}".repeat(19_999)  // JSON takes six bytes for each of those.
  with_server(() => {
    (tess, acme) = (tester(), join("acme"))
    run = upload(tess)
    id = preview(tess, acme, run, "Title 1")
    for revision in 1..=200 {
      expect fill_revision(tess, acme, id, run, revision, 51, _ => longest)
        == if revision <= 2 { 50 } else { 2 }
    }

    wait(14 * day)
    expect publish(tess, id).status() == 200
    report = anonymous().get("/publications/{id}")
    expect report.status() == 200
    replies = replies_in(report)
    expect replies.size == 496 and replies.all(((_, text)) => text == longest)
  })
}

test "a reply that races with new evidence is never shown as an answer to it" {
  with_server(() => {
    (tess, acme) = (tester(), join("acme"))
    run = upload(tess)
    id = preview(tess, acme, run)
    statuses = simulate(only: [], () => tasks.map_index(2, which => match which {
      0 => tess.put("/findings/{id}", wording(run, 2)).status()
      else => reply(acme.client, id).status()
    }))

    expect statuses[0] == 200 and statuses[1] is 201 | 409
    report = tess.get("/findings/{id}")
    expect report.int_at("replies.size") == if statuses[1] == 201 { 1 } else { 0 }
    if statuses[1] == 201 { expect report.int_at("replies.0.revision") == 1 }
  })
}

// Makes drafts until the disk has no room for one.
fn fill_disk(tess: TestClient, vendor: Account, run: Str) {
  scenarios.main_host().edit_disk(disk => { disk.free_bytes = 0 })
  body = new_finding(vendor.id, wording(run).replace("It", "a".repeat(19_000)))
  for _ in 0..500 {
    if tess.post("/findings", body).status() == 507 { return }
  }

  panic("the disk never filled up")
}

type Shortage = memory | disk

test "a revision's first two replies are taken when the store is full, whatever came before" {
  // A full disk only has a reserve for short ones.
  (shortage, text) = each([
    (Shortage.memory, Text("No.")),
    (Shortage.memory, "\u{1}a".repeat(10_000)),
    (Shortage.memory, "😀".repeat(20_000)),
    (Shortage.disk, "a".repeat(1000)),
  ])
  (earlier_revisions, is_keyed) = (each(0, 2), each(false, true))
  with_server(() => {
    (tess, acme, bolt) = (tester(), join("acme"), join("bolt"))
    run = upload(tess)
    id = preview(tess, acme, run, "Title 1")
    for earlier in 1..=earlier_revisions {
      _ = fill_revision(tess, acme, id, run, earlier, 50, _ => "No.")
    }

    revision = earlier_revisions + 1
    _ = tess.put("/findings/{id}", wording(run, 1, "Title {revision}"))

    match shortage {
      :memory => runtime.simulate_memory_shortage(true)
      :disk => fill_disk(tess, acme, run)
    }

    expect reply(bolt.client, id, revision, text).status() == 404
    for key in ["first", "second"] {
      vendor = acme.client.with_header("idempotency-key", if is_keyed { key } else { "" })
      expect reply(vendor, id, revision, text).status() == 201
    }

    pass_time(1s, restarts: true)
    replies = replies_in(acme.client.get("/findings/{id}"))
    expect replies[50 * earlier_revisions..] == List.filled(2, (revision, text))
  })
}

test "the tester can't add to the memory that's kept for vendors, and can still do the rest" {
  with_server(() => {
    (tess, acme) = (tester(), join("acme"))
    run = upload(tess)
    due = preview(tess, acme, run)
    wait(14 * day)
    keyed = tess.with_header("idempotency-key", "k")
    id = draft(keyed, acme, run)

    runtime.simulate_memory_shortage(true)
    for refused in [
      send_log(tess, sample_log()),
      tess.post("/findings", new_finding(acme.id, wording(run))),
      tess.put("/findings/{id}", wording(run, 2)),
      tess.post("/findings/{id}/preview", ""),
      rename(tess, run),
    ] {
      expect refused.status() == 507 and refused.text_at("error") == "memory"
    }

    expect draft(keyed, acme, run) == id and listed(tess, "/findings") == [id, due]
    expect publish(tess, due).status() == 200 and invalidate(tess, run).status() == 200
    expect tess.delete("/findings/{id}").status() == 204 and tester().get("/runs").status() == 200
  })
}

// ## Publication

test "a finding, its evidence and its replies come out together, after 14 days" {
  with_server(() => {
    (tess, acme) = (tester(), join("acme"))
    run = upload(tess)
    (id, drafted) = (preview(tess, acme, run), draft(tess, acme, run))
    _ = reply(acme.client, id)
    wait(14 * day - 1m)
    expect_conflict(publish(tess, id), "reply_period_open")

    wait(1m)
    expect reply(acme.client, id, 1, "It's late, but it's fixed.").status() == 201
    expect anonymous().get("/publications/{id}").status() == 404
    expect listed(anonymous(), "/publications").is_empty()
    expect_conflict(publish(tess, drafted), "not_in_preview")
    expect publish(acme.client, id).status() == 403
    expect publish(tess, id).text_at("status") == "published"

    power_loss()
    start([])
    expect listed(anonymous(), "/publications") == [id]
    report = anonymous().get("/publications/{id}")
    expect report.int_at("replies.size") == 2
    expect anonymous().post("/check", report.json_at("evidence")).json_at("passes") == "true"

    expect_conflict(tess.put("/findings/{id}", wording(run, 2)), "already_published")
    expect_conflict(publish(tess, id), "already_published")
    expect_conflict(tess.delete("/findings/{id}"), "not_a_draft")
    expect_conflict(reply(acme.client, id), "not_in_preview")
    expect anonymous().get("/publications/{id}").body == report.body
  })
}

test "changing the evidence and changing it back still costs a whole new period" {
  with_server(() => {
    tess = tester()
    run = upload(tess)
    id = preview(tess, join("acme"), run)
    wait(14 * day)
    for example in [2, 1] { _ = tess.put("/findings/{id}", wording(run, example)) }
    wait(14 * day - 1m)
    expect_conflict(publish(tess, id), "reply_period_open")
    wait(1m)
    expect publish(tess, id).status() == 200
  })
}

test "when a reply and new evidence race with publication, nothing is lost or slipped in" {
  with_server(() => {
    (tess, acme) = (tester(), join("acme"))
    run = upload(tess)
    id = preview(tess, acme, run)
    wait(14 * day)
    statuses = simulate(only: [], () => tasks.map_index(3, which => match which {
      0 => publish(tess, id).status()
      1 => tess.put("/findings/{id}", wording(run, 2)).status()
      else => reply(acme.client, id).status()
    }))

    expect statuses[..2].sorted() == [200, 409] and statuses[2] is 201 | 409
    report = tess.get("/findings/{id}")
    expect (report.text_at("status"), report.int_at("source.example"))
      == if statuses[0] == 200 { ("published", 1) } else { ("preview", 2) }
    expect report.int_at("replies.size") == if statuses[2] == 201 { 1 } else { 0 }
  })
}

// ## Invalidation

test "invalidating a run retracts what was published from it, and nothing else" {
  with_server(() => {
    (tess, acme) = (tester(), join("acme"))
    (bad, good) = (upload(tess), upload(tess, sample_log("ExampleDB 1.1")))
    ids = [preview(tess, acme, bad), preview(tess, acme, bad), preview(tess, acme, bad)]
    _ = reply(acme.client, ids[0])
    _ = tess.put("/findings/{ids[2]}", wording(good))
    wait(14 * day)
    for id in ids { _ = publish(tess, id) }

    expect invalidate(acme.client, bad).status() == 403
    expect invalidate(tess, bad).status() == 200
    expect_conflict(invalidate(tess, bad), "run_invalidated")
    for position, status in ["retracted", "retracted", "published"] {
      expect anonymous().get("/publications/{ids[position]}").text_at("status") == status
    }

    retracted = anonymous().get("/publications/{ids[0]}")
    expect retracted.text_at("invalidation.reason") == "The client retried its writes."
    expect retracted.int_at("replies.size") == 1
    expect anonymous().get("/publications").text_at("items.2.status") == "retracted"
  })
}

test "a finding on an invalidated run needs new evidence, and a new period, to go on" {
  with_server(() => {
    (tess, acme) = (tester(), join("acme"))
    run = upload(tess)
    (drafted, id) = (draft(tess, acme, run), preview(tess, acme, run))
    wait(14 * day)
    _ = invalidate(tess, run)
    expect acme.client.get("/findings/{id}").contains("retried")
    expect_conflict(publish(tess, id), "run_invalidated")
    expect_conflict(tess.post("/findings/{drafted}/preview", ""), "run_invalidated")
    expect_conflict(tess.post("/findings", new_finding(acme.id, wording(run))), "run_invalidated")
    expect anonymous().get("/publications/{id}").status() == 404

    revised = tess.put("/findings/{id}", wording(upload(tess, sample_log("ExampleDB 1.1"))))
    expect revised.status() == 200 and not revised.contains("retried")
    expect_conflict(publish(tess, id), "reply_period_open")
  })
}

test "whatever fails as publication races with invalidation, no finding stands on the run" {
  with_server(() => {
    tess = tester()
    run = upload(tess)
    id = preview(tess, join("acme"), run)
    wait(14 * day)
    sent = simulate(() => tasks.map_index(2, which => {
      if which == 0 { publish(tess, id) } else { invalidate(tess, run) }
    }))

    if sent[1].end is not :status(200) { _ = invalidate(tess, run) }
    report = anonymous().get("/publications/{id}")
    if sent[0].end is :status(200) or report.status() != 404 {
      expect report.text_at("status") == "retracted"
    }
  })
}

test "invalidating a run retracts every upload of its log, which can't be uploaded again" {
  with_server(() => {
    (tess, acme) = (tester(), join("acme"))
    runs = [upload(tess), upload(tess), upload(tess, other_log())]
    ids = runs.map(run => preview(tess, acme, run))
    wait(14 * day)
    for id in ids {
      expect publish(tess, id).status() == 200
      wait(1s)
    }

    named = invalidate(tess, runs[1], "bad client")
    expect named.text_at("id") == runs[1] and named.text_at("invalidation.reason") == "bad client"
    for is_restarted in [false, true] {
      if is_restarted {
        power_loss()
        start([])
      }

      list = anonymous().get("/publications")
      for position, status in ["retracted", "retracted", "published"] {
        report = anonymous().get("/publications/{ids[position]}")
        expect report.text_at("status") == status
        expect list.text_at("items.{2 - position}.status") == status
        for shown in [report, tess.get("/runs/{runs[position]}")] {
          if status == "retracted" {
            expect shown.json_at("invalidation") == named.json_at("invalidation")
          } else {
            expect not shown.contains("invalidation")
          }
        }
      }
    }

    expect_conflict(invalidate(tess, runs[0], "another reason"), "run_invalidated")
    expect tess.get("/runs/{runs[0]}").json_at("invalidation") == named.json_at("invalidation")
    expect_conflict(send_log(tess, sample_log()), "run_invalidated")
    expect listed(tess, "/runs") == runs.reversed()
    expect send_log(tess, other_log()).status() == 201
  })
}

test "nothing more comes of a log once another upload of it is invalidated" {
  with_server(() => {
    (tess, acme) = (tester(), join("acme"))
    (first, second) = (upload(tess), upload(tess))
    id = preview(tess, acme, second)
    _ = invalidate(tess, first)
    wait(14 * day)
    expect_conflict(publish(tess, id), "run_invalidated")
    expect_conflict(
      tess.post("/findings", new_finding(acme.id, wording(second))),
      "run_invalidated",
    )

    expect tess.put("/findings/{id}", wording(upload(tess, other_log()))).status() == 200
    expect_conflict(publish(tess, id), "reply_period_open")
    wait(14 * day)
    expect publish(tester(), id).text_at("status") == "published"
  })
}

test "whatever fails as an upload races with invalidation, a log's runs all stand or fall together" {
  with_server(() => {
    tess = tester()
    (first, _) = (upload(tess), upload(tess))
    sent = simulate(() => tasks.map_index(2, which => {
      if which == 0 { send_log(tess, sample_log()) } else { invalidate(tess, first) }
    }))

    is_invalidated = tess.get("/runs/{first}").contains("invalidation")
    if sent[1].end is :status(200) { expect is_invalidated }
    runs = listed(tess, "/runs")
    if sent[0].end is :status(201) { expect runs.size == 3 }
    if sent[0].end is :status(409) { expect runs.size == 2 and is_invalidated }
    for run in runs {
      expect tess.get("/runs/{run}").contains("invalidation") == is_invalidated
    }
  })
}

// ## Levels

test "a run is judged at the level that it names, or else as serializable" {
  with_server(() => {
    (tess, log) = (tester(), shorthand.log(["x= y+1", "y= x+1"]))
    run = send_log(tess, log)
    expect run.text_at("isolation") == "serializable" and run.int_at("anomaly_count") == 1
    examples = examples_of(tess, run)
    expect examples.int_at("examples.size") == 1
      and examples.text_at("examples.0.kind") == "write_skew"

    for level in level_names[..2] {
      weak = send_log(tess, log, level)
      expect weak.status() == 201 and weak.text_at("isolation") == level
      expect weak.int_at("anomaly_count") == 0 and weak.int_at("example_count") == 0
      expect tess.get("/runs").json_at("items.0") == weak.body
    }

    for level in unknown_levels { expect send_log(tess, log, level).status() == 400 }
    expect tess.get("/runs").int_at("items.size") == 3
  })
}

test "a misspelled level is refused, and nothing is judged at another" {
  with_server(() => {
    (tess, acme, log) = (tester(), join("acme"), shorthand.log(["x= y+1", "y= x+1"]))
    misspelled = [
      ("isolaton=snapshot", "isolaton"),
      ("Isolation=snapshot", "Isolation"),
      ("level=snapshot", "level"),
      ("isolation=snapshot&x=1", "x"),
    ]
    for (query, name) in misspelled {
      expect_bad_field(tess.post("/runs?{query}", log), name)
      expect anonymous().post("/runs?{query}", log).status() == 401
      expect acme.client.post("/runs?{query}", log).status() == 403
    }

    expect listed(tess, "/runs").is_empty()

    run = send_log(tess, log)
    expect run.text_at("isolation") == "serializable" and run.int_at("example_count") == 1
    evidence = examples_of(tess, run).json_at("examples.0.evidence")
    for (query, name) in misspelled {
      expect_bad_field(anonymous().post("/check?{query}", evidence), name)
    }

    expect anonymous().post("/check", evidence).json_at("passes") == "true"
    expect anonymous().post("/check?isolation=snapshot", evidence).text_at("flaw") == "allowed_kind"
  })
}

// A parameter's name as it's sent, and as it's meant. Some are `isolation`, and most are near it.
fn draw_name(edit rng: random.Rng) -> (Text, Text) {
  var name = "isolation".char_list().map(letter => "{letter}")
  others = ["I", "_", "[]", " ", "é", "=", "&", "?", ";", "%", ""]
  if rng.below(2) == 0 { name[rng.below(name.size)] = others[rng.below(others.size)] }
  if rng.below(8) == 0 { name.truncate(rng.below(name.size)) }
  sent = name.map(part => if rng.below(10) == 0 { escape_all(part) } else { part.percent_encode() })
  (sent.join(""), name.join(""))
}

fn escape_all(text: Str) -> Text { text.bytes.map(byte => "%{Int(byte).hex(2)}").join("") }

test "whatever the query, a request is judged at the level that it gives, or told what's wrong" {
  with_server(() => {
    (tess, log) = (tester(), shorthand.log(["x= y+1", "y= x+1"]))
    var rng = random.new(1), stored = 0
    for _ in 0..300 {
      names = List.filled_by(1 + rng.below(2), _ => draw_name(edit rng))
      level = level_names[rng.below(3)]
      query = names.map(((sent, _)) => "{sent}={level}").join(["&", "&&"][rng.below(2)])
      (run, verdict) = (tess.post("/runs?{query}", log), tess.post("/check?{query}", write_skew))
      if names is [(_, "isolation")] {
        stored += 1
        expect run.text_at("isolation") == level
        expect verdict.json_at("passes") == "{level == "serializable"}"
      } else {
        wrong = names.first_where(((_, meant)) => meant != "isolation")?.1 else "isolation"
        for refused in [run, verdict] { expect_bad_field(refused, wrong) }
      }
    }

    expect stored > 30 and listed_in_pages(tess, "/runs", 200).size == stored
    for query in ["snapshot", "snapshot="] {
      expect_bad_field(tess.post("/runs?{query}", log), "snapshot")
    }

    expect tess.post("/runs?", log).text_at("isolation") == "serializable"
  })
}

test "an example of a kind that every level forbids passes at each, with that level's explanation" {
  with_server(() => {
    tess = tester()
    for (kind, text) in [
      ("aborted_read", "failed x+1; x=1"),
      ("internal", "x+1 x="),
      ("write_cycle", "x+1 y+1; x+2 y+2; x=1,2; y=2,1"),
      ("circular_flow", "x+1 y=1; y+1 x=1"),
      ("torn_read", "x+1 x+2; x=1"),
      ("torn_read", "x+1; x+2; x=1; x=2"),
      ("torn_read", "x+1; x+2; x=1 x=2"),
    ] {
      for level in level_names {
        run = send_log(tess, shorthand.log(text.split(';').list()), level)
        examples = examples_of(tess, run)
        last = "examples.{run.int_at("example_count") - 1}"
        expect examples.text_at("{last}.kind") == kind
        for other in level_names {
          verdict =
            anonymous().post("/check?isolation={other}", examples.json_at("{last}.evidence"))
          expect verdict.json_at("passes") == "true" and verdict.text_at("kind") == kind
          if other == level {
            expect verdict.json_at("explanation") == examples.json_at("{last}.explanation")
          }
        }
      }
    }
  })
}

test "another level costs a whole new period, and invalidation covers every level" {
  restarts = each(false, true)
  with_server(() => {
    (log, acme) = (shorthand.log(["x+1 y+1", "x=1 y="]), join("acme"))
    (first, second) = (send_log(tester(), log, "serializable"), send_log(tester(), log, "snapshot"))
    expect first.text_at("log_sha256") == second.text_at("log_sha256")
    id = preview(tester(), acme, first.text_at("id"))
    expect acme.client.get("/findings/{id}").text_at("isolation") == "serializable"

    pass_time(13 * day, restarts)
    revised = tester().put("/findings/{id}", wording(second.text_at("id")))
    pass_time(13 * day, restarts)
    vendor = log_in("acme")
    (list, report) = (vendor.get("/findings"), vendor.get("/findings/{id}"))
    for (shown, path) in [(revised, ""), (list, "items.0."), (report, "")] {
      expect shown.int_at("{path}revision") == 2
      expect shown.text_at("{path}isolation") == "snapshot"
        and shown.text_at("{path}kind") == "read_skew"
    }

    expect report.int_at("explanation.size") == 3
    expect report.text_at("explanation.2").starts_with("This breaks snapshot isolation, because ")
    expect_conflict(publish(tester(), id), "reply_period_open")
    pass_time(day, restarts)
    expect publish(tester(), id).status() == 200

    expect invalidate(tester(), first.text_at("id")).status() == 200
    pass_time(1s, restarts)
    for (shown, path) in [
      (anonymous().get("/publications"), "items.0."),
      (anonymous().get("/publications/{id}"), ""),
    ] {
      expect ["status", "isolation", "kind"].map(field => shown.text_at("{path}{field}"))
        == ["retracted", "snapshot", "read_skew"]
    }

    expect_conflict(send_log(tester(), log, "read_committed"), "run_invalidated")
  })
}

// ## Renaming

test "renaming a run changes its name and nothing else, and outlasts a power failure" {
  restarts = each(false, true)
  with_server(() => {
    tess = tester()
    uploaded = send_log(tess, mistyped_log())
    run = uploaded.text_at("id")
    examples = tess.get("/runs/{run}/examples")
    renamed = rename(tess, run)
    expect renamed.status() == 200 and renamed.body == uploaded.body.replace("AcmeBD", "AcmeDB")

    pass_time(1s, restarts)
    expect tess.get("/runs/{run}").body == renamed.body
    expect tess.get("/runs").json_at("items.0") == renamed.body
    expect tess.get("/runs/{run}/examples").body == examples.body
    expect tess.get("/runs/{run}/log").body == mistyped_log()

    expect rename(tess, run, "AcmeBD 1.0").body == uploaded.body
  })
}

test "other runs of a renamed run's log keep their names, and still fall with it" {
  with_server(() => {
    tess = tester()
    first = send_log(tess, mistyped_log(), "serializable").text_at("id")
    second = send_log(tess, mistyped_log(), "snapshot")
    expect rename(tess, first).text_at("log_sha256") == second.text_at("log_sha256")
    expect tess.get("/runs/{second.text_at("id")}").body == second.body
    third = send_log(tess, mistyped_log())
    expect third.text_at("database") == "AcmeBD 1.0"
    expect third.text_at("log_sha256") == second.text_at("log_sha256")

    expect invalidate(tess, second.text_at("id")).status() == 200
    for name in ["AcmeDB 1.0", "AcmeDB 1.1"] {
      expect_conflict(rename(tess, first, name), "run_invalidated")
    }

    expect tess.get("/runs/{first}").contains("invalidation")
    expect database_at(tess, "/runs/{first}") == "AcmeDB 1.0"
  })
}

test "a run's new name isn't blank, and has up to 200 characters" {
  with_server(() => {
    tess = tester()
    (run, longest) = (upload(tess, mistyped_log()), "é".repeat(200))
    expect rename(tess, run, longest).status() == 200
    for refused in [
      rename(tess, run, "é".repeat(201)),
      rename(tess, run, ""),
      rename(tess, run, "   "),
      tess.post("/runs/{run}/rename", `{}`),
    ] {
      expect refused.status() == 400 and refused.text_at("field") == "database"
    }

    expect database_at(tess, "/runs/{run}") == longest
  })
}

test "only the tester renames a run, and the name that it has changes nothing" {
  with_server(() => {
    tess = tester()
    uploaded = send_log(tess, mistyped_log())
    run = uploaded.text_at("id")
    expect rename(join("acme").client, run).status() == 403
    expect rename(anonymous(), run).status() == 401
    expect rename(tess, "nope").status() == 404
    expect rename(tess, run, "AcmeBD 1.0").status() == 200
    expect tess.get("/runs/{run}").body == uploaded.body
  })
}

test "a finding that cites a run after it's renamed has the new name" {
  with_server(() => {
    (tess, acme) = (tester(), join("acme"))
    (run, other) = (upload(tess, mistyped_log()), upload(tess))
    moved = draft(tess, acme, other)
    _ = rename(tess, run)
    expect database_at(tess, "/findings/{draft(tess, acme, run)}") == "AcmeDB 1.0"
    expect tess.put("/findings/{moved}", wording(run)).text_at("database") == "AcmeDB 1.0"
    expect tess.put("/findings/{moved}", wording(other)).text_at("database") == "ExampleDB 1.0"
  })
}

test "a draft takes each new name of its run, and is previewed and published with the last" {
  with_server(() => {
    (tess, acme) = (tester(), join("acme"))
    run = upload(tess, mistyped_log())
    id = draft(tess, acme, run)
    drafted = tess.get("/findings/{id}")
    for name in ["AcmeDB 1.0", "AcmeDB 1.1"] { expect rename(tess, run, name).status() == 200 }

    (list, report) = (tess.get("/findings"), tess.get("/findings/{id}"))
    for (shown, path) in [(list, "items.0."), (report, "")] {
      expect ["status", "database", "title"].map(field => shown.text_at("{path}{field}"))
        == ["draft", "AcmeDB 1.1", "Write skew"]
    }

    for field in ["summary", "evidence"] { expect report.json_at(field) == drafted.json_at(field) }
    expect acme.client.get("/findings/{id}").status() == 404

    _ = tess.post("/findings/{id}/preview", "")
    expect database_at(acme.client, "/findings/{id}") == "AcmeDB 1.1"
    wait(14 * day)
    expect publish(tess, id).status() == 200
    expect database_at(anonymous(), "/publications/{id}") == "AcmeDB 1.1"
  })
}

test "a new name gives a preview a new revision, and a whole new period" {
  restarts = each(false, true)
  with_server(() => {
    (tess, acme) = (tester(), join("acme"))
    run = upload(tess, mistyped_log())
    id = preview(tess, acme, run)
    _ = reply(acme.client, id, 1, "We never made that.")
    wait(14 * day)
    _ = rename(tess, run)
    pass_time(14 * day - 1m, restarts)

    vendor = log_in("acme")
    report = vendor.get("/findings/{id}")
    expect report.text_at("database") == "AcmeDB 1.0" and report.int_at("revision") == 2
    expect report.text_at("reply_by").starts_with("2027-03-29")
    expect_conflict(reply(vendor, id, 1), "finding_changed")
    expect reply(vendor, id, 2).status() == 201
    expect_conflict(publish(tester(), id), "reply_period_open")

    wait(1m)
    expect publish(tester(), id).text_at("database") == "AcmeDB 1.0"
    expect replies_in(anonymous().get("/publications/{id}"))
      == [(1, "We never made that."), (2, "We can confirm it.")]
  })
}

test "a preview's period isn't restarted by the name that it has, or by renaming another run" {
  with_server(() => {
    tess = tester()
    (run, other) = (upload(tess, mistyped_log()), upload(tess, mistyped_log()))
    id = preview(tess, join("acme"), run)
    for name in ["AcmeBD 1.0", "AcmeDB 1.0"] {
      _ = rename(tess, run, name)
      report = tess.get("/findings/{id}")
      wait(day)
      expect rename(tess, run, name).status() == 200
      expect rename(tess, other, "Another {name}").status() == 200
      expect tess.put("/findings/{id}", wording(run)).status() == 200
      expect tess.get("/findings/{id}").body == report.body
    }
  })
}

test "whatever fails as a rename races with publication and a reply, no name is slipped in" {
  with_server(() => {
    (tess, acme) = (tester(), join("acme"))
    run = upload(tess, mistyped_log())
    id = preview(tess, acme, run)
    wait(14 * day)

    // This caches what a reply reads from the disk. The store answers a file that it can't read
    // with a 500, but does that by a panic, which a simulation takes for a bug.
    expect replies_in(tess.get("/findings/{id}")).is_empty()
    sent = simulate(() => tasks.map_index(3, which => match which {
      0 => reply(acme.client, id)
      1 => rename(tess, run)
      else => publish(tess, id)
    }))

    is_renamed = database_at(tess, "/runs/{run}") == "AcmeDB 1.0"
    report = tess.get("/findings/{id}")
    is_published = report.text_at("status") == "published"
    if sent[0].end is :status(201) { expect replies_in(report) == [(1, "We can confirm it.")] }
    if sent[1].end is :status(200) { expect is_renamed }
    if sent[2].end is :status(200) { expect is_published }
    expect (report.text_at("database"), report.int_at("revision"))
      == if is_renamed and not is_published { ("AcmeDB 1.0", 2) } else { ("AcmeBD 1.0", 1) }
  })
}

test "renaming a run doesn't change what was published from it" {
  with_server(() => {
    (tess, acme) = (tester(), join("acme"))
    run = upload(tess, mistyped_log())
    id = preview(tess, acme, run)
    _ = reply(acme.client, id)
    wait(14 * day)
    expect publish(tess, id).text_at("database") == "AcmeBD 1.0"
    (list, report) = (anonymous().get("/publications"), anonymous().get("/publications/{id}"))

    expect rename(tess, run).text_at("database") == "AcmeDB 1.0"
    expect anonymous().get("/publications").body == list.body
    expect anonymous().get("/publications/{id}").body == report.body
    expect tess.get("/findings/{id}").body == report.body

    _ = invalidate(tess, run)
    expect database_at(anonymous(), "/publications/{id}") == "AcmeBD 1.0"
  })
}

// ## Leads

fn log_of(texts: [Text]) -> Text { shorthand.log(texts.map(text => text[..])) }

test "a group whose cycle is too long to be an example is a lead" {
  with_server(() => {
    (tess, log) = (tester(), log_of(shorthand.stale_chain(150)))
    for level in level_names[1..] {
      run = send_log(tess, log, level)
      examples = examples_of(tess, run)
      expect run.int_at("anomaly_count") == 1
      expect examples.body
        == `{"examples":[],"leads":[{"type":"group","transaction_count":150,"first":"T0","last":"T149"}]}`
      pass_time(1s, restarts: true)
      expect examples_of(tess, run).body == examples.body
    }

    allowed = send_log(tess, log, "read_committed")
    expect allowed.int_at("anomaly_count") == 0
    expect examples_of(tess, allowed).json_at("leads") == "[]"
    short = examples_of(tess, send_log(tess, log_of(shorthand.stale_chain(100))))
    expect short.int_at("examples.size") == 1 and short.json_at("leads") == "[]"
  })
}

test "a committed read with a stray value is a lead, after the groups" {
  with_server(() => {
    tess = tester()
    texts: List<Text> = ["x+1", "x=1,7,8", "unknown x=9"]
    stray = `{"type":"stray_value","transaction":"T1","list":"x","value":7}`
    run = send_log(tess, log_of(texts))
    expect run.int_at("stray_value_count") == 2
    expect examples_of(tess, run).json_at("leads") == "[{stray}]"

    group = `{"type":"group","transaction_count":150,"first":"T3","last":"T152"}`
    both = send_log(tess, log_of(texts + shorthand.stale_chain(150)))
    expect examples_of(tess, both).json_at("leads") == "[{group},{stray}]"

    many = examples_of(tess, send_log(tess, log_of(List.filled(11, Text("x=7")))))
    expect many.int_at("leads.size") == 10
    for t in 0..10 { expect many.text_at("leads.{t}.transaction") == "T{t}" }
  })
}

test "a group that only lost its example to the limit of 10 isn't a lead" {
  with_server(() => {
    (tess, skews) = (tester(), List.filled_by(22, t => "k{t}= k{t ^ 1}+1"))
    run = send_log(tess, log_of(skews))
    examples = examples_of(tess, run)
    expect run.int_at("anomaly_count") == 11 and examples.int_at("examples.size") == 10
    expect examples.json_at("leads") == "[]"
  })
}

// Transactions that all have to precede each other, and the levels at which they're a lead.
data Knot { texts: List<Text>, lead_at: List<Text> }

// Its lists' names begin with `k`.
fn draw_knot(edit rng: random.Rng, k: Str) -> Knot {
  size = 101 + rng.below(5)
  var ring = List.filled_by(size, t => "{k}{t}+1 {k}{(t + 1) % size}=1")
  (texts, lead_at): (List<Text>, [Str]) = match rng.below(7) {
    0 => (shorthand.stale_chain(size, k), level_names[1..])
    1 => (shorthand.stale_chain(2 + 98 * rng.below(2), k), [])
    2 => (ring.map(text => text.replace("=1", "=")), level_names[2..])  // a long write skew
    3 => {
      ring[0] += " {k}a= {k}b+1"  // a short write skew
      (ring + ["{k}b= {k}a+1"], level_names[..2])
    }
    4 => {
      ring[0] += " {k}a+1 {k}b+1"  // a short read skew
      (ring + ["{k}a=1 {k}b="], level_names[..1])
    }
    5 => {
      ring[0] += " {k}a= {k}b+1"  // a second ring, which only a write skew ties to the first
      var other = ring.map(text => text.replace(k, "{k}o"))
      other[0] += " {k}b= {k}a+1"
      (ring + other, level_names[..2])
    }
    else => (ring, level_names)
  }

  Knot { texts, lead_at: lead_at.map(level => copy level) }
}

test "whatever a log holds, and in any order, its leads are just what has no example to show it" {
  set_time_limit(120s)
  var rng = random.new(each(1..=6))
  knots = List.filled_by(1 + rng.below(24), k => draw_knot(edit rng, "k{k}_"))

  // Each transaction, and its knot. Some that are in none read a knot's list, and have stray
  // values.
  var log = List<(Text, Int?)>()
  for k, knot in knots {
    for text in knot.texts { log.push((text, k)) }
    log.push(("k{k}_0=1 s+{k}", none))
    log.push(("{["committed", "failed", "unknown"][rng.below(3)]} k{k}_1=1,{k + 2},99 s=-1", none))
  }

  rng.shuffle(edit log)
  var members = Map<Int, List<Int>>(), strays = List<Text>()
  for t, (text, knot) in log {
    if knot is some(k) { members.get_or_insert(k, []).push(t) }
    if not text.starts_with("committed") { continue }
    for operation in shorthand.parse([text])[0].operations {
      :read(seen) = operation else continue
      value = seen.values.first_where(it => it != 1) else panic("it has a stray value")
      strays.push(
        json.object()
          .put("type", "stray_value")
          .put("transaction", "T{t}")
          .put("list", seen.list)
          .put("value", value)
          .finish()
      )
    }
  }

  with_server(() => {
    tess = tester()
    for level in level_names {
      groups = members.filter_map((k, ids) => {
        if not knots[k].lead_at.has(level) { return none }
        json.object()
          .put("type", "group")
          .put("transaction_count", ids.size)
          .put("first", "T{ids[0]}")
          .put("last", "T{ids[ids.size - 1]}")
          .finish()
      })

      expected = groups.first_items(10) + strays.first_items(10)
      run = send_log(tess, log_of(log.map(it => it.0)), level)
      expect examples_of(tess, run).json_at("leads") == "[{expected.join(",")}]"
    }
  })
}

test "only the tester sees a lead, and she can't cite it" {
  with_server(() => {
    (tess, acme) = (tester(), join("acme"))
    run = send_log(tess, shorthand.log(["x= y+1", "y= x+1", "secret=7"]))
    expect examples_of(tess, run).text_at("leads.0.list") == "secret"
    run_id = run.text_at("id")
    expect_bad_field(tess.post("/findings", new_finding(acme.id, wording(run_id, 2))), "example")
    expect acme.client.get("/runs/{run_id}/examples").status() == 403
    expect anonymous().get("/runs/{run_id}/examples").status() == 401

    id = preview(tess, acme, run_id)
    wait(14 * day)
    _ = publish(tess, id)
    for path in ["/findings", "/findings/{id}", "/publications", "/publications/{id}"] {
      shown = acme.client.get(path)
      expect shown.contains(id) and not shown.contains("secret") and not shown.contains("leads")
    }
  })
}
