// Who may reply to a finding, and how often.
import tasks
import server/scenarios { anonymous, day, wait }
import ../main { with_server }
import ./steps {
  draft, expect_bad_field, expect_conflict, fill_revision, join, preview, publish, replies_in,
  reply, tester, upload, wording,
}

with scenarios

test "only its own vendor replies to a finding, once its preview is open" {
  with_server(() => {
    (tess, acme, bolt) = (tester(), join("acme"), join("bolt"))
    id = draft(tess, acme, upload(tess))
    expect reply(acme.client, id).status() == 404

    _ = tess.post("/findings/{id}/preview", "")
    expect reply(bolt.client, id).status() == 404
    expect reply(tess, id).status() == 403
    expect reply(acme.client, id).status() == 201
    expect tess.get("/findings/{id}").int_at("replies.size") == 1
  })
}

test "a reply can't be blank, or have over 20,000 characters" {
  with_server(() => {
    (tess, acme) = (tester(), join("acme"))
    id = preview(tess, acme, upload(tess))
    expect_bad_field(reply(acme.client, id, 1, "é".repeat(20_001)), "text")
    expect_bad_field(reply(acme.client, id, 1, "   "), "text")
  })
}

test "a reply stays with the revision that it answered, and each revision has room for 50" {
  with_server(() => {
    (tess, acme) = (tester(), join("acme"))
    run = upload(tess)
    id = preview(tess, acme, run)
    for number in 0..50 { expect reply(acme.client, id, 1, "{number}").status() == 201 }
    expect_conflict(reply(acme.client, id, 1), "too_many_replies")

    _ = tess.put("/findings/{id}", wording(run, 2))
    expect_conflict(reply(acme.client, id, 1), "finding_changed")
    expect reply(acme.client, id, 2, "50").status() == 201

    report = acme.client.get("/findings/{id}")
    for number in 0..=50 { expect report.text_at("replies.{number}.text") == "{number}" }
    expect report.int_at("replies.49.revision") == 1 and report.int_at("replies.50.revision") == 2
  })
}

test "once a finding has 100 replies, each revision still takes two, and no more" {
  // For each revision, how many replies are sent, and how many of them are taken.
  revisions: List<(Int, Int)> =
    each([(50, 50), (40, 40), (11, 10), (3, 2)], [(50, 50), (49, 49), (3, 2)])
  with_server(() => {
    (tess, acme) = (tester(), join("acme"))
    run = upload(tess)
    id = preview(tess, acme, run, "Title 1")
    var expected = List<(Int, Text)>()
    for position, (sent, taken) in revisions {
      expect fill_revision(tess, acme, id, run, position + 1, sent, number => "{number}") == taken
      for number in 0..taken { expected.push((position + 1, "{number}")) }
    }

    expect replies_in(tess.get("/findings/{id}")) == expected
    other = preview(tess, acme, run, "Title 1")
    expect fill_revision(tess, acme, other, run, 1, 51, number => "{number}") == 50
  })
}

test "replies that race for the last places get just those" {
  with_server(() => {
    (tess, acme) = (tester(), join("acme"))
    run = upload(tess)
    id = preview(tess, acme, run, "Title 1")
    for position, count in [50, 45, 3] {
      expect fill_revision(tess, acme, id, run, position + 1, count, _ => "No.") == count
    }

    statuses = simulate(only: [], () => tasks.map_index(3, _ => reply(acme.client, id, 3).status()))
    expect statuses.sorted() == [201, 201, 409]
    expect tess.get("/findings/{id}").int_at("replies.size") == 100
  })
}

test "a publication with 200 revisions, each filled with the longest replies, can be read" {
  set_time_limit(5m)
  longest = "a" + "\u{1}".repeat(19_999)  // JSON takes six bytes for each of those.
  with_server(() => {
    (tess, acme) = (tester(), join("acme"))
    run = upload(tess)
    id = preview(tess, acme, run, "Title 1")
    for revision in 1..=200 {
      expect fill_revision(tess, acme, id, run, revision, 51, _ => longest)
        == if revision <= 2 { 50 } else { 2 }
    }

    wait(14 * day)
    expect publish(tess, id).status() == 200
    report = anonymous().get("/publications/{id}")
    expect report.status() == 200
    replies = replies_in(report)
    expect replies.size == 496 and replies.all(((_, text)) => text == longest)
  })
}

test "a reply that races with new evidence is never shown as an answer to it" {
  with_server(() => {
    (tess, acme) = (tester(), join("acme"))
    run = upload(tess)
    id = preview(tess, acme, run)
    statuses = simulate(only: [], () => tasks.map_index(2, which => match which {
      0 => tess.put("/findings/{id}", wording(run, 2)).status()
      else => reply(acme.client, id).status()
    }))

    expect statuses[0] == 200 and statuses[1] is 201 | 409
    report = tess.get("/findings/{id}")
    expect report.int_at("replies.size") == if statuses[1] == 201 { 1 } else { 0 }
    if statuses[1] == 201 { expect report.int_at("replies.0.revision") == 1 }
  })
}
