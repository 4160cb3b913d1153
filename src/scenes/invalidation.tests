// Invalidating a run retracts what was published from its log.
import tasks
import server/scenarios { anonymous, day, power_loss, start, wait }
import ../main { with_server }
import ./steps {
  draft, expect_bad_field, expect_conflict, invalidate, join, listed, new_finding, other_log,
  preview, publish, reply, sample_log, send_log, tester, upload, wording,
}

with scenarios

test "invalidating a run retracts what was published from it, and nothing else" {
  with_server(() => {
    (tess, acme) = (tester(), join("acme"))
    (bad, good) = (upload(tess), upload(tess, sample_log("ExampleDB 1.1")))
    ids = [preview(tess, acme, bad), preview(tess, acme, bad), preview(tess, acme, bad)]
    _ = reply(acme.client, ids[0])
    _ = tess.put("/findings/{ids[2]}", wording(good))
    wait(14 * day)
    for id in ids { _ = publish(tess, id) }

    expect invalidate(acme.client, bad).status() == 403
    expect invalidate(tess, bad).status() == 200
    expect_conflict(invalidate(tess, bad), "run_invalidated")
    for position, status in ["retracted", "retracted", "published"] {
      expect anonymous().get("/publications/{ids[position]}").text_at("status") == status
    }

    retracted = anonymous().get("/publications/{ids[0]}")
    expect retracted.text_at("invalidation.reason") == "The client retried its writes."
    expect retracted.int_at("replies.size") == 1
    expect anonymous().get("/publications").text_at("items.2.status") == "retracted"
  })
}

test "a reason can't be blank, or have over 20,000 characters" {
  with_server(() => {
    tess = tester()
    run = upload(tess)
    expect_bad_field(invalidate(tess, run, "é".repeat(20_001)), "reason")
    expect_bad_field(invalidate(tess, run, "   "), "reason")
  })
}

test "a finding on an invalidated run needs new evidence, and a new period, to go on" {
  with_server(() => {
    (tess, acme) = (tester(), join("acme"))
    run = upload(tess)
    (drafted, id) = (draft(tess, acme, run), preview(tess, acme, run))
    wait(14 * day)
    _ = invalidate(tess, run)
    expect acme.client.get("/findings/{id}").contains("retried")
    expect_conflict(publish(tess, id), "run_invalidated")
    expect_conflict(tess.post("/findings/{drafted}/preview", ""), "run_invalidated")
    expect_conflict(tess.post("/findings", new_finding(acme.id, wording(run))), "run_invalidated")
    expect anonymous().get("/publications/{id}").status() == 404

    revised = tess.put("/findings/{id}", wording(upload(tess, sample_log("ExampleDB 1.1"))))
    expect revised.status() == 200 and not revised.contains("retried")
    expect_conflict(publish(tess, id), "reply_period_open")
  })
}

test "whatever fails as publication races with invalidation, no finding stands on the run" {
  with_server(() => {
    tess = tester()
    run = upload(tess)
    id = preview(tess, join("acme"), run)
    wait(14 * day)
    sent = simulate(() => tasks.map_index(2, which => {
      if which == 0 { publish(tess, id) } else { invalidate(tess, run) }
    }))

    if sent[1].end is not :status(200) { _ = invalidate(tess, run) }
    report = anonymous().get("/publications/{id}")
    if sent[0].end is :status(200) or report.status() != 404 {
      expect report.text_at("status") == "retracted"
    }
  })
}

test "invalidating a run retracts every upload of its log, which can't be uploaded again" {
  with_server(() => {
    (tess, acme) = (tester(), join("acme"))
    runs = [upload(tess), upload(tess), upload(tess, other_log())]
    ids = runs.map(run => preview(tess, acme, run))
    wait(14 * day)
    for id in ids {
      expect publish(tess, id).status() == 200
      wait(1s)
    }

    named = invalidate(tess, runs[1], "bad client")
    expect named.text_at("id") == runs[1] and named.text_at("invalidation.reason") == "bad client"
    for is_restarted in [false, true] {
      if is_restarted {
        power_loss()
        start([])
      }

      list = anonymous().get("/publications")
      for position, status in ["retracted", "retracted", "published"] {
        report = anonymous().get("/publications/{ids[position]}")
        expect report.text_at("status") == status
        expect list.text_at("items.{2 - position}.status") == status
        for shown in [report, tess.get("/runs/{runs[position]}")] {
          if status == "retracted" {
            expect shown.json_at("invalidation") == named.json_at("invalidation")
          } else {
            expect not shown.contains("invalidation")
          }
        }
      }
    }

    expect_conflict(invalidate(tess, runs[0], "another reason"), "run_invalidated")
    expect tess.get("/runs/{runs[0]}").json_at("invalidation") == named.json_at("invalidation")
    expect_conflict(send_log(tess, sample_log()), "run_invalidated")
    expect listed(tess, "/runs") == runs.reversed()
    expect send_log(tess, other_log()).status() == 201
  })
}

test "nothing more comes of a log once another upload of it is invalidated" {
  with_server(() => {
    (tess, acme) = (tester(), join("acme"))
    (first, second) = (upload(tess), upload(tess))
    id = preview(tess, acme, second)
    _ = invalidate(tess, first)
    wait(14 * day)
    expect_conflict(publish(tess, id), "run_invalidated")
    expect_conflict(
      tess.post("/findings", new_finding(acme.id, wording(second))),
      "run_invalidated",
    )

    expect tess.put("/findings/{id}", wording(upload(tess, other_log()))).status() == 200
    expect_conflict(publish(tess, id), "reply_period_open")
    wait(14 * day)
    expect publish(tester(), id).text_at("status") == "published"
  })
}

test "whatever fails as an upload races with invalidation, a log's runs all stand or fall together" {
  with_server(() => {
    tess = tester()
    (first, _) = (upload(tess), upload(tess))
    sent = simulate(() => tasks.map_index(2, which => {
      if which == 0 { send_log(tess, sample_log()) } else { invalidate(tess, first) }
    }))

    is_invalidated = tess.get("/runs/{first}").contains("invalidation")
    if sent[1].end is :status(200) { expect is_invalidated }
    runs = listed(tess, "/runs")
    if sent[0].end is :status(201) { expect runs.size == 3 }
    if sent[0].end is :status(409) { expect runs.size == 2 and is_invalidated }
    for run in runs {
      expect tess.get("/runs/{run}").contains("invalidation") == is_invalidated
    }
  })
}
