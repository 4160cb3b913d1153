// A write that repeats an `Idempotency-Key` isn't done again.
import tasks
import server/scenarios { Reply, day, wait }
import ../main { with_server }
import ../shorthand
import ./steps {
  Account, database_at, draft, expect_conflict, join, mistyped_log, new_finding, other_log,
  pass_time, preview, rename, replies_in, reply, sample_log, send_log, tester, upload, wording,
}

with scenarios

test "an idempotency key doesn't pass off one level's run as another's" {
  with_server(() => {
    (tess, log) = (tester().with_header("idempotency-key", "key"), shorthand.log(["x+1"]))
    first = send_log(tess, log, "snapshot")
    expect send_log(tess, log, "snapshot").body == first.body
    expect_conflict(send_log(tess, log, "serializable"), "key_reused")
  })
}

test "a long reply is told from another that has its key, even by its last character" {
  with_server(() => {
    (tess, acme) = (tester(), join("acme"))
    id = preview(tess, acme, upload(tess))
    (keyed, most) = (acme.client.with_header("idempotency-key", "k"), "😀".repeat(19_999))
    for _ in 0..2 { expect reply(keyed, id, 1, most + "a").status() == 201 }
    expect_conflict(reply(keyed, id, 1, most + "b"), "key_reused")
    expect replies_in(tess.get("/findings/{id}")) == [(1, most + "a")]
  })
}

fn keyed_reply(vendor: Account, id: Str, number: Int) -> Reply {
  reply(vendor.client.with_header("idempotency-key", "key-{number}"), id, 1, "reply {number}")
}

test "whatever fails, an acknowledged reply is kept, and a retry doesn't save it twice" {
  with_server(() => {
    (tess, acme) = (tester(), join("acme"))
    id = preview(tess, acme, upload(tess))
    sent = simulate(() => tasks.map_index(2, number => keyed_reply(acme, id, number)))
    saved = tess.get("/findings/{id}")
    for number, response in sent {
      if response.end is :status(201) { expect saved.contains("reply {number}") }
    }

    for number in 0..2 { expect keyed_reply(acme, id, number).status() == 201 }
    expect tess.get("/findings/{id}").int_at("replies.size") == 2
  })
}

// ## Late repeats

test "a reply that's sent again after 25 hours, or after 13 days and a restart, is saved once" {
  with_server(() => {
    (tess, acme) = (tester(), join("acme"))
    id = preview(tess, acme, upload(tess))
    keyed = acme.client.with_header("idempotency-key", "k")
    for (delay, restarts) in [(0s, false), (25h, false), (13 * day - 25h, true)] {
      pass_time(delay, restarts)
      expect reply(keyed, id).status() == 201
    }

    expect tess.get("/findings/{id}").int_at("replies.size") == 1
  })
}

test "a rename that's sent again two days later doesn't undo a later one" {
  with_server(() => {
    tess = tester()
    run = upload(tess, mistyped_log())
    id = preview(tess, join("acme"), run)
    keyed = tess.with_header("idempotency-key", "r")
    expect rename(keyed, run, "AcmeDB 1.0").status() == 200
    expect rename(tess, run, "AcmeDB 1.1").status() == 200
    wait(2 * day)
    expect rename(keyed, run, "AcmeDB 1.0").status() == 200
    expect database_at(tess, "/runs/{run}") == "AcmeDB 1.1"
    expect tess.get("/findings/{id}").int_at("revision") == 3
  })
}

// The writes that have never kept a key, and the one POST that saves nothing.
const unkeyed_paths: List<Text> = ["/join", "/login", "/logout", "/password", "/check"]

test "on every route that keeps keys, a repeat within 14 days gets the first answer and does nothing" {
  (delay, restarts) = (each(25h, 7 * day, 14 * day), each(false, true))
  with_server(() => {
    (tess, acme) = (tester(), join("acme"))
    (run, doomed) = (upload(tess), upload(tess, other_log()))
    (due, open) = (preview(tess, acme, run), preview(tess, acme, run))
    (drafted, discarded) = (draft(tess, acme, run), draft(tess, acme, run))
    wait(14 * day)
    writes: List<(Text, Text, Text, Text)> = [
      ("POST", "/findings/:id/replies", open, `{"revision":1,"text":"No."}`),
      ("POST", "/findings/:id/publish", due, ""),
      ("POST", "/findings/:id/preview", drafted, ""),
      ("POST", "/findings", "", new_finding(acme.id, wording(run))),
      ("PUT", "/findings/:id", open, wording(run, 2)),
      ("DELETE", "/findings/:id", discarded, ""),
      ("POST", "/runs", "", sample_log()),
      ("POST", "/runs/:id/rename", run, `{"database":"First"}`),
      ("POST", "/runs/:id/invalidate", doomed, `{"reason":"A bad client."}`),
    ]
    served = scenarios.served_routes()
      .filter(((method, route)) => method != "GET" and not unkeyed_paths.has(route))
    expect served.sorted() == writes.map(((method, route, _, _)) => (method, route)).sorted()

    calls = writes.map(((method, route, id, body)) => {
      client = if route.ends_with("replies") { acme.client } else { tess }
      client.with_header("idempotency-key", "{method}{route}")
        .new_request(method, route.replace(":id", id), body)
    })

    answers = calls.map(call => call.send())
    expect answers.all(answer => answer.status() < 300)

    // A repeat that was done again would undo these.
    expect tess.put("/findings/{open}", wording(run)).status() == 200
    expect rename(tess, run, "Second").status() == 200
    paths: List<Text> = ["/runs", "/findings", "/findings/{open}"]
    shown = paths.map(path => tess.get(path).body)

    pass_time(delay, restarts)
    for position, call in calls {
      (repeat, first) = (call.send(), answers[position])
      expect repeat.status() == first.status() and repeat.body == first.body
    }

    expect paths.map(path => tess.get(path).body) == shown
  })
}
