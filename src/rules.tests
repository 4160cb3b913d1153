// These tests break each rule in `State.rules` on purpose. The routes never do, so nothing else
// would notice if a rule were weakened or removed.
import ./analysis
import ./shorthand

const opened = Moment.epoch()
const today = opened + 336h

fn content(example: Int) -> Content {
  found =
    analysis.analyze(shorthand.parse(["x= y+1", "y= x+1", "failed z+1", "z=1"]), :serializable)
  Content { title: "A", summary: "B", run: "run", example, evidence: found.evidence[example - 1] }
}

const first_reply: ReplyKey = ("finding", 1, "first")
const next_reply: ReplyKey = ("finding", 1, "next")
const answer = VendorReply { text: "Yes.", sent_at: today }

fn uploaded(at: Moment) -> Run {
  Run {
    database: "ExampleDB",
    uploaded_at: at,
    log_sha256: "",
    transaction_count: 4,
    anomaly_count: 2,
    stray_value_count: 0,
  }
}

// One run, and one finding about Acme that has a reply.
fn state_at(stage: Stage) -> State {
  var state = State {}
  state.runs.put("run", uploaded(opened))
  for number in 1..=2 {
    state.examples.put(("run", number), content(number).evidence)
  }

  vendor = Vendor { id: "acme", name: "acme" }
  state.findings.put("finding", Finding { vendor, content: content(1), stage })
  state.replies.put(first_reply, answer)
  state
}

fn allows(before: State, user_id: Str, make_edit: fn(edit State)) -> Bool {
  role = if user_id == "tess" { tester_role } else { 0 }
  var after = copy before, tx = saved_state.fake_tx(user_id, today, role)
  make_edit(edit after)
  saved_state.run_rules(before, after, edit tx)
  tx.broken_rule is none
}

fn may_edit(before: State, make_edit: fn(edit Finding), user_id: Str = "tess") -> Bool {
  allows(before, user_id, state => _ = state.findings.update("finding", make_edit))
}

fn set_content(edit finding: Finding, changed: Content, revision: Int) {
  finding.content = changed
  finding.revision = revision
}

fn set_invalidation(edit state: State, invalidation: Invalidation?) {
  _ = state.runs.update("run", run => run.invalidation = invalidation)
}

fn correct_name(edit state: State) {
  _ = state.runs.update("run", run => run.corrected_name = "ExampleDB 2")
}

test "only the tester publishes, after 14 days, and just what the vendor saw" {
  (due, published) = (state_at(:preview(opened)), Stage.published(opened, today))
  expect may_edit(due, finding => finding.stage = published)
  expect not may_edit(due, finding => finding.stage = published, "acme")
  expect not may_edit(state_at(:draft), finding => finding.stage = published)
  expect not may_edit(
    state_at(:preview(opened + 1ms)),
    finding => finding.stage = :published(opened + 1ms, today),
  )
  expect not may_edit(due, finding => {
    finding.stage = published
    set_content(edit finding, content(2), 2)
  })
}

test "neither of a publication's dates can be moved" {
  (since, at) = (opened + each(-1ms, 0ms, 1ms), today + each(-1ms, 0ms, 1ms))
  expect may_edit(state_at(:preview(opened)), finding => finding.stage = :published(since, at))
    == (since == opened and at == today)
}

test "nor can the date of a reply, an upload or an invalidation" {
  (state, at) = (state_at(:preview(opened)), today + each(-1ms, 0ms, 1ms))
  reply = VendorReply { ..answer, sent_at: at }
  expect allows(state, "acme", after => after.replies.put(next_reply, reply)) == (at == today)
  expect allows(state, "tess", after => after.runs.put("new", uploaded(at))) == (at == today)
  invalidation = Invalidation { reason: "A bad client.", at }
  expect allows(state, "tess", after => set_invalidation(edit after, invalidation)) == (at == today)
}

test "new evidence comes from the run, and restarts the period" {
  state = state_at(:preview(opened))
  expect may_edit(state, finding => finding.revise(content(2), today) catch _ {})
  expect not may_edit(state, finding => set_content(edit finding, content(2), 2))
  expect not may_edit(state_at(:draft), finding => finding.stage = :preview(opened))
  miscited = Content { ..content(1), evidence: content(2).evidence }
  expect not may_edit(state_at(:draft), finding => set_content(edit finding, miscited, 2))
}

test "a revision's number goes up by one with new content, and at no other time" {
  (stage, later_stage) = each((Stage.draft, Stage.draft), (:preview(opened), :preview(today)))
  changed = each(content(1), content(2), Content { ..content(1), title: "C" })
  revision = each(0..=3)
  is_allowed = may_edit(state_at(stage), finding => {
    set_content(edit finding, changed, revision)
    finding.stage = later_stage
  })

  expect is_allowed == (revision == if changed == content(1) { 1 } else { 2 })
}

test "a finding starts at revision 1" {
  revision = each(0..=2)
  finding = Finding { vendor: Vendor { id: "acme", name: "acme" }, content: content(1), revision }
  expect allows(state_at(:draft), "tess", after => after.findings.put("new", finding))
    == (revision == 1)
}

test "a preview stays with its vendor, and a publication stays as it is" {
  state = state_at(:preview(opened))
  expect not may_edit(state, finding => finding.stage = :draft)
  expect not may_edit(state, finding => finding.vendor.id = "bolt")
  expect not allows(state, "tess", after => after.findings.remove("finding"))
  expect not may_edit(
    state_at(:published(opened, today)),
    finding => finding.stage = :preview(today),
  )
}

test "only its vendor adds a reply, and nobody changes one" {
  state = state_at(:preview(opened))
  expect allows(state, "acme", after => after.replies.put(next_reply, answer))
  expect not allows(state, "tess", after => after.replies.put(next_reply, answer))
  expect not allows(state, "acme", after => after.replies.put(("finding", 2, "next"), answer))
  expect not allows(state, each("tess", "acme"), after => after.replies.remove(first_reply))
  expect not allows(state, "acme", after => after.replies.put(first_reply, VendorReply {
    ..answer,
    text: "No.",
  }))

  expect not allows(state_at(:published(opened, today)), "acme", after => {
    after.replies.put(next_reply, answer)
  })
}

test "a finding in older data keeps its many replies, and its vendor can still answer twice" {
  var state = state_at(:preview(opened)), tx = saved_state.fake_tx("acme", today)
  for number in 1..150 {
    state.replies.put(("finding", 1 + number / 50, "{number}"), answer)
  }

  _ = state.findings.update("finding", finding => finding.revision = 4)

  for _ in 0..2 { state.reply(edit tx, "finding", 4, "Yes.") }
  expect state.reply(edit tx, "finding", 4, "Yes.") fails e and e.code == "too_many_replies"
  expect reports.report(state, writer(tx), "finding").replies.size == 152
}

test "a run only changes by being renamed, or invalidated, which is final" {
  var state = state_at(:preview(opened))
  invalidation = Invalidation { reason: "A bad client.", at: today }
  expect allows(state, "tess", after => set_invalidation(edit after, invalidation))
  expect not allows(state, "acme", after => set_invalidation(edit after, invalidation))
  expect allows(state, "tess", after => correct_name(edit after))
  expect not allows(state, "acme", after => correct_name(edit after))
  expect not allows(state, "tess", after => after.runs.remove("run"))
  expect not allows(
    state,
    "tess",
    after => _ = after.runs.update("run", run => run.database = "DB"),
  )
  expect not allows(state, "tess", after => {
    correct_name(edit after)
    _ = after.runs.update("run", run => run.anomaly_count = 3)
  })

  expect not allows(
    state,
    "tess",
    after => _ = after.runs.update("run", run => run.isolation = :snapshot),
  )
  expect not allows(state, "tess", after => after.examples.remove(("run", 2)))
  expect not allows(state, "tess", after => after.logs.put(("run", 0), []))
  expect not allows(state, "tess", after => after.leads.put("run", []))

  set_invalidation(edit state, invalidation)
  expect not allows(state, "tess", after => set_invalidation(edit after, none))
  expect not allows(state, "tess", after => correct_name(edit after))
  expect not may_edit(state, finding => finding.stage = :published(opened, today))
}
