// Correcting a run's name for its database, and what that does to its findings.
import tasks
import server/scenarios { anonymous, day, wait }
import ../main { with_server }
import ./steps {
  database_at, draft, expect_conflict, invalidate, join, log_in, mistyped_log, pass_time, preview,
  publish, rename, replies_in, reply, send_log, tester, upload, wording,
}

with scenarios

test "renaming a run changes its name and nothing else, and outlasts a power failure" {
  restarts = each(false, true)
  with_server(() => {
    tess = tester()
    uploaded = send_log(tess, mistyped_log())
    run = uploaded.text_at("id")
    examples = tess.get("/runs/{run}/examples")
    renamed = rename(tess, run)
    expect renamed.status() == 200 and renamed.body == uploaded.body.replace("AcmeBD", "AcmeDB")

    pass_time(1s, restarts)
    expect tess.get("/runs/{run}").body == renamed.body
    expect tess.get("/runs").json_at("items.0") == renamed.body
    expect tess.get("/runs/{run}/examples").body == examples.body
    expect tess.get("/runs/{run}/log").body == mistyped_log()

    expect rename(tess, run, "AcmeBD 1.0").body == uploaded.body
  })
}

test "other runs of a renamed run's log keep their names, and still fall with it" {
  with_server(() => {
    tess = tester()
    first = send_log(tess, mistyped_log(), "serializable").text_at("id")
    second = send_log(tess, mistyped_log(), "snapshot")
    expect rename(tess, first).text_at("log_sha256") == second.text_at("log_sha256")
    expect tess.get("/runs/{second.text_at("id")}").body == second.body
    third = send_log(tess, mistyped_log())
    expect third.text_at("database") == "AcmeBD 1.0"
    expect third.text_at("log_sha256") == second.text_at("log_sha256")

    expect invalidate(tess, second.text_at("id")).status() == 200
    for name in ["AcmeDB 1.0", "AcmeDB 1.1"] {
      expect_conflict(rename(tess, first, name), "run_invalidated")
    }

    expect tess.get("/runs/{first}").contains("invalidation")
    expect database_at(tess, "/runs/{first}") == "AcmeDB 1.0"
  })
}

test "a run's new name isn't blank, and has up to 200 characters" {
  with_server(() => {
    tess = tester()
    (run, longest) = (upload(tess, mistyped_log()), "é".repeat(200))
    expect rename(tess, run, longest).status() == 200
    for refused in [
      rename(tess, run, "é".repeat(201)),
      rename(tess, run, ""),
      rename(tess, run, "   "),
      tess.post("/runs/{run}/rename", `{}`),
    ] {
      expect refused.status() == 400 and refused.text_at("field") == "database"
    }

    expect database_at(tess, "/runs/{run}") == longest
  })
}

test "only the tester renames a run, and the name that it has changes nothing" {
  with_server(() => {
    tess = tester()
    uploaded = send_log(tess, mistyped_log())
    run = uploaded.text_at("id")
    expect rename(join("acme").client, run).status() == 403
    expect rename(anonymous(), run).status() == 401
    expect rename(tess, "nope").status() == 404
    expect rename(tess, run, "AcmeBD 1.0").status() == 200
    expect tess.get("/runs/{run}").body == uploaded.body
  })
}

test "a finding that cites a run after it's renamed has the new name" {
  with_server(() => {
    (tess, acme) = (tester(), join("acme"))
    (run, other) = (upload(tess, mistyped_log()), upload(tess))
    moved = draft(tess, acme, other)
    _ = rename(tess, run)
    expect database_at(tess, "/findings/{draft(tess, acme, run)}") == "AcmeDB 1.0"
    expect tess.put("/findings/{moved}", wording(run)).text_at("database") == "AcmeDB 1.0"
    expect tess.put("/findings/{moved}", wording(other)).text_at("database") == "ExampleDB 1.0"
  })
}

test "a draft takes each new name of its run, and is previewed and published with the last" {
  with_server(() => {
    (tess, acme) = (tester(), join("acme"))
    run = upload(tess, mistyped_log())
    id = draft(tess, acme, run)
    drafted = tess.get("/findings/{id}")
    for name in ["AcmeDB 1.0", "AcmeDB 1.1"] { expect rename(tess, run, name).status() == 200 }

    (list, report) = (tess.get("/findings"), tess.get("/findings/{id}"))
    for (shown, path) in [(list, "items.0."), (report, "")] {
      expect ["status", "database", "title"].map(field => shown.text_at("{path}{field}"))
        == ["draft", "AcmeDB 1.1", "Write skew"]
    }

    for field in ["summary", "evidence"] { expect report.json_at(field) == drafted.json_at(field) }
    expect acme.client.get("/findings/{id}").status() == 404

    _ = tess.post("/findings/{id}/preview", "")
    expect database_at(acme.client, "/findings/{id}") == "AcmeDB 1.1"
    wait(14 * day)
    expect publish(tess, id).status() == 200
    expect database_at(anonymous(), "/publications/{id}") == "AcmeDB 1.1"
  })
}

test "a new name gives a preview a new revision, and a whole new period" {
  restarts = each(false, true)
  with_server(() => {
    (tess, acme) = (tester(), join("acme"))
    run = upload(tess, mistyped_log())
    id = preview(tess, acme, run)
    _ = reply(acme.client, id, 1, "We never made that.")
    wait(14 * day)
    _ = rename(tess, run)
    pass_time(14 * day - 1m, restarts)

    vendor = log_in("acme")
    report = vendor.get("/findings/{id}")
    expect report.text_at("database") == "AcmeDB 1.0" and report.int_at("revision") == 2
    expect report.text_at("reply_by").starts_with("2027-03-29")
    expect_conflict(reply(vendor, id, 1), "finding_changed")
    expect reply(vendor, id, 2).status() == 201
    expect_conflict(publish(tester(), id), "reply_period_open")

    wait(1m)
    expect publish(tester(), id).text_at("database") == "AcmeDB 1.0"
    expect replies_in(anonymous().get("/publications/{id}"))
      == [(1, "We never made that."), (2, "We can confirm it.")]
  })
}

test "a preview's period isn't restarted by the name that it has, or by renaming another run" {
  with_server(() => {
    tess = tester()
    (run, other) = (upload(tess, mistyped_log()), upload(tess, mistyped_log()))
    id = preview(tess, join("acme"), run)
    for name in ["AcmeBD 1.0", "AcmeDB 1.0"] {
      _ = rename(tess, run, name)
      report = tess.get("/findings/{id}")
      wait(day)
      expect rename(tess, run, name).status() == 200
      expect rename(tess, other, "Another {name}").status() == 200
      expect tess.put("/findings/{id}", wording(run)).status() == 200
      expect tess.get("/findings/{id}").body == report.body
    }
  })
}

test "whatever fails as a rename races with publication and a reply, no name is slipped in" {
  with_server(() => {
    (tess, acme) = (tester(), join("acme"))
    run = upload(tess, mistyped_log())
    id = preview(tess, acme, run)
    wait(14 * day)

    // This caches what a reply reads from the disk. The store answers a file that it can't read
    // with a 500, but does that by a panic, which a simulation takes for a bug.
    expect replies_in(tess.get("/findings/{id}")).is_empty()
    sent = simulate(() => tasks.map_index(3, which => match which {
      0 => reply(acme.client, id)
      1 => rename(tess, run)
      else => publish(tess, id)
    }))

    is_renamed = database_at(tess, "/runs/{run}") == "AcmeDB 1.0"
    report = tess.get("/findings/{id}")
    is_published = report.text_at("status") == "published"
    if sent[0].end is :status(201) { expect replies_in(report) == [(1, "We can confirm it.")] }
    if sent[1].end is :status(200) { expect is_renamed }
    if sent[2].end is :status(200) { expect is_published }
    expect (report.text_at("database"), report.int_at("revision"))
      == if is_renamed and not is_published { ("AcmeDB 1.0", 2) } else { ("AcmeBD 1.0", 1) }
  })
}

test "renaming a run doesn't change what was published from it" {
  with_server(() => {
    (tess, acme) = (tester(), join("acme"))
    run = upload(tess, mistyped_log())
    id = preview(tess, acme, run)
    _ = reply(acme.client, id)
    wait(14 * day)
    expect publish(tess, id).text_at("database") == "AcmeBD 1.0"
    (list, report) = (anonymous().get("/publications"), anonymous().get("/publications/{id}"))

    expect rename(tess, run).text_at("database") == "AcmeDB 1.0"
    expect anonymous().get("/publications").body == list.body
    expect anonymous().get("/publications/{id}").body == report.body
    expect tess.get("/findings/{id}").body == report.body

    _ = invalidate(tess, run)
    expect database_at(anonymous(), "/publications/{id}") == "AcmeBD 1.0"
  })
}
