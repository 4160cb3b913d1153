// A finding goes from a draft, through its vendor's preview, to publication.
import tasks
import server/scenarios { anonymous, day, power_loss, start, wait }
import ../main { with_server }
import ../shorthand
import ./steps {
  draft, expect_bad_field, expect_conflict, join, listed, new_finding, preview, publish, reply,
  send_password, tester, upload, wording,
}

with scenarios

// ## Drafts

test "the tester drafts, revises and discards a finding" {
  with_server(() => {
    tess = tester()
    run = upload(tess)
    id = draft(tess, join("acme"), run)
    examples = tess.get("/runs/{run}/examples")
    expect tess.get("/findings/{id}").json_at("evidence") == examples.json_at("examples.0.evidence")

    expect tess.put("/findings/{id}", wording(run, 2)).int_at("revision") == 2
    expect tess.get("/findings/{id}").json_at("evidence") == examples.json_at("examples.1.evidence")
    expect tess.get("/findings").text_at("items.0.vendor") == "acme"

    expect tess.delete("/findings/{id}").status() == 204
    expect tess.get("/findings/{id}").status() == 404
  })
}

test "a finding needs a vendor, and evidence that the service found" {
  with_server(() => {
    (tess, acme) = (tester(), join("acme"))
    own_id = send_password("/login", "tess").text_at("id")
    run = upload(tess)
    clean_run = upload(tess, shorthand.log(["x+1", "x=1"]))
    for (body, field) in [
      (new_finding("acme", wording(run)), "vendor"),
      (new_finding(own_id, wording(run)), "vendor"),
      (new_finding(acme.id, wording("nothing")), "run"),
      (new_finding(acme.id, wording(run, 3)), "example"),
      (new_finding(acme.id, wording(clean_run)), "example"),
    ] {
      refused = tess.post("/findings", body)
      expect refused.status() == 400 and refused.text_at("field") == field
    }
  })
}

test "a title has up to 200 characters and a summary up to 20,000, and neither is blank" {
  with_server(() => {
    (tess, acme) = (tester(), join("acme"))
    (run, title, summary) = (upload(tess), "é".repeat(200), "é".repeat(20_000))
    longest = new_finding(acme.id, wording(run, 1, title, summary))
    expect tess.post("/findings", longest).status() == 201
    for (words, field) in [
      (wording(run, 1, title + "é", summary), "title"),
      (wording(run, 1, "   ", summary), "title"),
      (wording(run, 1, title, summary + "é"), "summary"),
      (wording(run, 1, title, "   "), "summary"),
    ] {
      expect_bad_field(tess.post("/findings", new_finding(acme.id, words)), field)
    }
  })
}

// ## Previews

test "a preview can't be opened again or discarded" {
  with_server(() => {
    tess = tester()
    id = preview(tess, join("acme"), upload(tess))
    expect_conflict(tess.post("/findings/{id}/preview", ""), "not_a_draft")
    expect_conflict(tess.delete("/findings/{id}"), "not_a_draft")
  })
}

test "a change restarts the reply period, and saving the same content doesn't" {
  with_server(() => {
    tess = tester()
    run = upload(tess)
    path = "/findings/{preview(tess, join("acme"), run)}"
    expect tess.get(path).text_at("reply_by").starts_with("2027-03-15")
    for (words, reply_by) in [
      (wording(run), "2027-03-15"),
      (wording(run, 2), "2027-03-17"),
      (wording(upload(tess), 2), "2027-03-18"),
    ] {
      wait(day)
      expect tess.put(path, words).text_at("reply_by").starts_with(reply_by)
    }

    wait(day)
    retitled = wording(tess.get(path).text_at("source.run"), 2, "Dirty read")
    expect tess.put(path, retitled).text_at("reply_by").starts_with("2027-03-19")
  })
}

// ## Publication

test "a finding, its evidence and its replies come out together, after 14 days" {
  with_server(() => {
    (tess, acme) = (tester(), join("acme"))
    run = upload(tess)
    (id, drafted) = (preview(tess, acme, run), draft(tess, acme, run))
    _ = reply(acme.client, id)
    wait(14 * day - 1m)
    expect_conflict(publish(tess, id), "reply_period_open")

    wait(1m)
    expect reply(acme.client, id, 1, "It's late, but it's fixed.").status() == 201
    expect anonymous().get("/publications/{id}").status() == 404
    expect listed(anonymous(), "/publications").is_empty()
    expect_conflict(publish(tess, drafted), "not_in_preview")
    expect publish(acme.client, id).status() == 403
    expect publish(tess, id).text_at("status") == "published"

    power_loss()
    start([])
    expect listed(anonymous(), "/publications") == [id]
    report = anonymous().get("/publications/{id}")
    expect report.int_at("replies.size") == 2
    expect anonymous().post("/check", report.json_at("evidence")).json_at("passes") == "true"

    expect_conflict(tess.put("/findings/{id}", wording(run, 2)), "already_published")
    expect_conflict(publish(tess, id), "already_published")
    expect_conflict(tess.delete("/findings/{id}"), "not_a_draft")
    expect_conflict(reply(acme.client, id), "not_in_preview")
    expect anonymous().get("/publications/{id}").body == report.body
  })
}

test "changing the evidence and changing it back still costs a whole new period" {
  with_server(() => {
    tess = tester()
    run = upload(tess)
    id = preview(tess, join("acme"), run)
    wait(14 * day)
    for example in [2, 1] { _ = tess.put("/findings/{id}", wording(run, example)) }
    wait(14 * day - 1m)
    expect_conflict(publish(tess, id), "reply_period_open")
    wait(1m)
    expect publish(tess, id).status() == 200
  })
}

test "when a reply and new evidence race with publication, nothing is lost or slipped in" {
  with_server(() => {
    (tess, acme) = (tester(), join("acme"))
    run = upload(tess)
    id = preview(tess, acme, run)
    wait(14 * day)
    statuses = simulate(only: [], () => tasks.map_index(3, which => match which {
      0 => publish(tess, id).status()
      1 => tess.put("/findings/{id}", wording(run, 2)).status()
      else => reply(acme.client, id).status()
    }))

    expect statuses[..2].sorted() == [200, 409] and statuses[2] is 201 | 409
    report = tess.get("/findings/{id}")
    expect (report.text_at("status"), report.int_at("source.example"))
      == if statuses[0] == 200 { ("published", 1) } else { ("preview", 2) }
    expect report.int_at("replies.size") == if statuses[2] == 201 { 1 } else { 0 }
  })
}
