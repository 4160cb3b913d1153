// The changes that can be made to findings, and to the runs that they cite.
part of state

// Returns the new run's id.
pub fn State.add_run(edit self, edit tx: Tx, upload: Upload) -> Text {
  claim succeeds == (tx.role >= 1)
  claim if succeeds and (old self).has_no_stray_rows() {
    @has_pieces(result, upload.pieces) and @run_matches(result, upload.pieces, upload.log)
  }

  if tx.role < tester_role { fail error.forbidden() }
  id = tx.new_id()
  @runs.insert(id, Run {
    database: upload.database,
    uploaded_at: tx.now,
    log_sha256: upload.sha256,
    transaction_count: upload.transaction_count,
    anomaly_count: upload.found.anomaly_count,
    stray_value_count: upload.found.stray_value_count,
  })

  for position, piece in upload.pieces {
    invariant every key: (Text, Int) {
      @logs.row(key)
        == if key.0 == id and 0 <= key.1 < position {
          some(upload.pieces[key.1])
        } else {
          old @logs.row(key)
        }
    }

    @logs.insert((id, position), piece)
  }

  for position, evidence in upload.found.evidence {
    invariant every key: (Text, Int) {
      @examples.row(key)
        == if key.0 == id and 1 <= key.1 <= position {
          some(upload.found.evidence[key.1 - 1])
        } else {
          old @examples.row(key)
        }
    }

    @examples.insert((id, position + 1), evidence)
  }

  prove if (old self).has_no_stray_rows() { @has_pieces(id, upload.pieces) }
  prove if (old self).has_no_stray_rows() { @run_matches(id, upload.pieces, upload.log) }
  id
}

// What the tester writes for a finding. She cites its evidence, and can't supply her own.
pub data Wording is Json { title: Title, summary: Prose, run: Text, example: Int }

fn State.content_for(self, wording: Wording) -> Content {
  Wording { title, summary, run, example } = wording
  _ = error.check_field("run", @runs.get(run), "isn't a run's id")
  @check_run(run)
  evidence = error.check_field("example", @examples.get((run, example)), "isn't one of that run's")
  Content { title, summary, run, example, evidence }
}

fn State.check_run(self, id: Str) {
  if not @is_valid_run(id) { fail conflict(:run_invalidated) }
}

fn State.finding_to_manage(self, tx: Tx, id: Str) -> Finding {
  if tx.role < tester_role { fail error.forbidden() }
  error.found(@findings.get(id))
}

// Returns the new finding's id.
pub fn State.draft(edit self, edit tx: Tx, vendor_id: Str, wording: Wording) -> Text {
  if tx.role < tester_role { fail error.forbidden() }
  account = error.check_field("vendor", tx.members.get(vendor_id), "isn't an account's id")
  if account.role >= tester_role {
    fail error.with_field(error.bad_request("can't be the tester"), "vendor")
  }

  id = tx.new_id()
  vendor = Vendor { id: account.id, name: account.name }
  @findings.insert(id, Finding { vendor, content: @content_for(wording) })
  id
}

pub fn State.revise(edit self, tx: Tx, id: Str, wording: Wording) {
  var finding = @finding_to_manage(tx, id)
  content = @content_for(wording)
  finding.revise(content, tx.now) catch refusal { fail conflict(refusal) }
  @findings.put(id, finding)
}

pub fn State.discard(edit self, tx: Tx, id: Str) {
  if @finding_to_manage(tx, id).stage is not :draft { fail conflict(:not_a_draft) }
  @findings.remove(id)
}

pub fn State.open_preview(edit self, tx: Tx, id: Str) {
  var finding = @finding_to_manage(tx, id)
  finding.open_preview(tx.now) catch refusal { fail conflict(refusal) }
  @check_run(finding.content.run)
  @findings.put(id, finding)
}

pub fn State.reply(edit self, edit tx: Tx, id: Str, revision: Int, take text: Prose) {
  finding = @dossier(writer(tx), id).finding
  if tx.user_id != finding.vendor.id { fail error.forbidden("only its vendor can reply") }
  finding.check_reply(revision, @replies.count_under((id, revision))) catch refusal {
    fail conflict(refusal)
  }

  @replies.insert((id, revision, tx.new_id()), VendorReply { text, sent_at: tx.now })
}

// The evidence and the replies are shown wherever their finding is, so this releases them all.
pub fn State.publish(edit self, tx: Tx, id: Str) {
  var finding = @finding_to_manage(tx, id)
  @check_run(finding.content.run)
  finding.publish(tx.now) catch refusal { fail conflict(refusal) }
  @findings.put(id, finding)
}

// A finding is always shown with its run, so this retracts every published one at once.
pub fn State.invalidate(edit self, tx: Tx, run_id: Str, take reason: Prose) {
  if tx.role < tester_role { fail error.forbidden() }
  var run = error.found(@runs.get(run_id))
  @check_run(run_id)
  run.invalidation = Invalidation { reason, at: tx.now }
  @runs.put(run_id, run)
}

fn conflict(refusal: Refusal) -> error.Error {
  match refusal {
    :not_a_draft => error.conflict("its vendor has already been shown it", code: "not_a_draft")
    :not_in_preview => error.conflict("it isn't in preview", code: "not_in_preview")
    :finding_changed => error.conflict("that isn't its current revision", code: "finding_changed")
    :too_many_replies => error.conflict("it has too many replies", code: "too_many_replies")
    :already_published => error.conflict("it's already published", code: "already_published")
    :reply_period_open => error.conflict("its vendor may still reply", code: "reply_period_open")
    :run_invalidated => error.conflict("the run has been invalidated", code: "run_invalidated")
  }
}
