// The changes that can be made to findings, and to the runs that they cite.
part of state

spec fn State.has_invalidated_log(self, log_sha256: Text) -> Bool {
  any id: Text {
    @runs.row(id) is some(run) and run.log_sha256 == log_sha256 and run.invalidation is not none
  }
}

// The ids of every upload of that log.
fn State.runs_of(self, log_sha256: Str) -> List<Text> {
  @runs.all_with_key(it => it.log_sha256, log_sha256).keys()
}

// Returns the new run's id.
pub fn State.add_run(edit self, edit tx: Tx, upload: Upload) -> Text {
  claim succeeds == (tx.role >= 1 and not (old self).has_invalidated_log(upload.sha256))
  claim if succeeds and (old self).has_no_orphan_rows() {
    @has_pieces(result, upload.pieces) and @run_matches(result, upload.pieces, upload.log)
  }

  claim if succeeds { @runs.row(result)?.isolation == upload.isolation }

  if tx.role < tester_role { fail error.forbidden() }
  for earlier_id in @runs_of(upload.sha256) { @refuse_if_invalidated(earlier_id) }
  id = tx.new_id()
  @runs.insert(id, Run {
    database: upload.database,
    uploaded_at: tx.now,
    log_sha256: upload.sha256,
    transaction_count: upload.transaction_count,
    anomaly_count: upload.found.anomaly_count,
    stray_value_count: upload.found.stray_value_count,
    isolation: upload.isolation,
  })

  @leads.insert(id, upload.found.leads)
  for position, piece in upload.pieces {
    invariant every key: (Text, Int) {
      @logs.row(key)
        == if key.0 == id and 0 <= key.1 < position {
          some(upload.pieces[key.1])
        } else {
          old @logs.row(key)
        }
    }

    @logs.insert((id, position), piece)
  }

  for position, evidence in upload.found.evidence {
    invariant every key: (Text, Int) {
      @examples.row(key)
        == if key.0 == id and 1 <= key.1 <= position {
          some(upload.found.evidence[key.1 - 1])
        } else {
          old @examples.row(key)
        }
    }

    @examples.insert((id, position + 1), evidence)
  }

  id
}

// What the tester writes for a finding. She cites its evidence, and can't supply her own.
pub data Wording is Json { title: Title, summary: Prose, run: Text, example: Int }

fn State.content_for(self, wording: Wording) -> Content {
  Wording { title, summary, run, example } = wording
  corrected_name = error.check_field("run", @runs.get(run), "isn't a run's id").corrected_name
  @refuse_if_invalidated(run)
  evidence = error.check_field("example", @examples.get((run, example)), "isn't one of that run's")
  Content { title, summary, run, example, evidence, corrected_name }
}

fn State.refuse_if_invalidated(self, id: Str) {
  if not @is_valid_run(id) { fail conflict(:run_invalidated) }
}

fn State.finding_to_manage(self, tx: Tx, id: Str) -> Finding {
  if tx.role < tester_role { fail error.forbidden() }
  error.found(@findings.get(id))
}

spec fn State.can_cite(self, wording: Wording) -> Bool {
  @has_valid_run(wording.run) and @examples.row((wording.run, wording.example)) is not none
}

spec fn State.has_valid_run(self, id: Text) -> Bool {
  @runs.row(id) is some(run) and run.invalidation is none
}

spec fn says(content: Content, wording: Wording) -> Bool {
  content.title == wording.title
    and content.summary == wording.summary
    and content.run == wording.run
    and content.example == wording.example
}

// Returns the new finding's id.
pub fn State.draft(edit self, edit tx: Tx, vendor_id: Str, wording: Wording) -> Text {
  claim succeeds
    == (tx.role >= 1
      and (old tx).members.get(vendor_id) is some(account)
      and account.role < 1
      and (old self).can_cite(wording))
  claim if succeeds {
    @findings.row(result) is some(finding)
      and finding.stage is :draft
      and says(finding.content, wording)
      and (old tx).members.get(vendor_id) is some(account)
      and finding.vendor.id == account.id
      and finding.vendor.name == account.name
  }

  claim if succeeds { @findings.differs_only_at(old @findings, result) }

  if tx.role < tester_role { fail error.forbidden() }
  account = error.check_field("vendor", tx.members.get(vendor_id), "isn't an account's id")
  if account.role >= tester_role {
    fail error.with_field(error.bad_request("can't be the tester"), "vendor")
  }

  id = tx.new_id()
  vendor = Vendor { id: account.id, name: account.name }
  @findings.insert(id, Finding { vendor, content: @content_for(wording) })
  id
}

pub fn State.revise(edit self, tx: Tx, id: Str, wording: Wording) {
  claim succeeds
    == (tx.role >= 1
      and (old self).can_cite(wording)
      and old @findings.row(id) is some(was)
      and was.stage is not :published(_, _))
  claim if succeeds {
    @findings.row(id) is some(finding) and says(finding.content, wording)
  }

  // An edit never shows a finding to anyone new.
  claim if succeeds {
    old @findings.row(id) is some(was)
      and @findings.row(id) is some(finding)
      and finding.vendor == was.vendor
      and if was.stage is :draft { finding.stage is :draft } else { finding.stage is :preview(_) }
  }

  claim if succeeds { @findings.differs_only_at(old @findings, id) }

  var finding = @finding_to_manage(tx, id)
  content = @content_for(wording)
  finding.revise(content, tx.now) catch refusal { fail conflict(refusal) }
  @findings.put(id, finding)
}

pub fn State.discard(edit self, tx: Tx, id: Str) {
  claim succeeds == (tx.role >= 1 and old @findings.row(id) is some(was) and was.stage is :draft)
  claim if succeeds {
    @findings.row(id) is none and @findings.differs_only_at(old @findings, id)
  }

  if @finding_to_manage(tx, id).stage is not :draft { fail conflict(:not_a_draft) }
  @findings.remove(id)
}

// Whether that finding has gone to this stage, and no finding has changed in any other way.
spec fn State.has_moved_on(self, before: State, id: Text, stage: Stage) -> Bool {
  before.findings.row(id) is some(was)
    and @findings.row(id) == some(Finding { ..was, stage })
    and @findings.differs_only_at(before.findings, id)
}

pub fn State.open_preview(edit self, tx: Tx, id: Str) {
  claim succeeds
    == (tx.role >= 1
      and old @findings.row(id) is some(was)
      and was.stage is :draft
      and @has_valid_run(was.content.run))
  claim if succeeds { @has_moved_on(old self, id, :preview(tx.now)) }

  var finding = @finding_to_manage(tx, id)
  finding.open_preview(tx.now) catch refusal { fail conflict(refusal) }
  @refuse_if_invalidated(finding.content.run)
  @findings.put(id, finding)
}

pub fn State.reply(edit self, edit tx: Tx, id: Str, revision: Int, take text: Prose) {
  // Nothing but the limits on replies keeps a vendor from answering what they've been shown.
  claim succeeds
    == (@findings.row(id) is some(finding)
      and finding.vendor.id == tx.user_id
      and finding.stage is :preview(_)
      and finding.revision == revision
      and lifecycle.has_room(
        old @replies.count_in(:under((id, revision))),
        old @replies.count_in(:under(id)),
      ))

  // They can always answer twice, whatever they sent to earlier revisions.
  claim if @findings.row(id) is some(finding)
      and finding.vendor.id == tx.user_id
      and finding.stage is :preview(_)
      and finding.revision == revision
      and old @replies.count_in(:under((id, revision))) < 2 {
    succeeds
  }

  claim if succeeds {
    any key: ReplyKey {
      key.0 == id
        and key.1 == revision
        and old @replies.row(key) is none
        and @replies.row(key) is some(saved)
        and saved.text == old text
        and @replies.differs_only_at(old @replies, key)
    }
  }

  finding = @dossier(writer(tx), id).finding
  if tx.user_id != finding.vendor.id { fail error.forbidden("only its vendor can reply") }
  (to_revision, to_finding) = (@replies.count_under((id, revision)), @replies.count_under(id))
  finding.check_reply(revision, to_revision, to_finding) catch refusal { fail conflict(refusal) }

  if to_revision < lifecycle.assured_replies_per_revision { tx.allow_when_full() }
  @replies.insert((id, revision, tx.new_id()), VendorReply { text, sent_at: tx.now })
}

// The evidence and the replies are shown wherever their finding is, so this releases them all.
pub fn State.publish(edit self, tx: Tx, id: Str) {
  claim succeeds
    == (tx.role >= 1
      and old @findings.row(id) is some(was)
      and was.stage is :preview(since)
      and tx.now - since >= 336h
      and @has_valid_run(was.content.run))
  claim if succeeds {
    old @findings.row(id)?.stage is some(:preview(since))
      and @has_moved_on(old self, id, :published(since, tx.now))
  }

  var finding = @finding_to_manage(tx, id)
  @refuse_if_invalidated(finding.content.run)
  finding.publish(tx.now) catch refusal { fail conflict(refusal) }
  @findings.put(id, finding)
}

// What becomes of a finding when that run is given another name.
spec fn after_renaming(
  before: Finding?,
  run_id: Text,
  corrected_name: Title?,
  now: Moment,
) -> Finding? {
  finding = try before
  if finding.content.run != run_id
      or finding.stage is :published(_, _)
      or finding.content.corrected_name == corrected_name {
    return finding
  }

  Finding {
    ..finding,
    content: Content { ..finding.content, corrected_name },
    revision: finding.revision + 1,
    stage: if finding.stage is :draft { :draft } else { :preview(now) },
  }
}

// To the drafts and previews that cite the run, a new name is a revision like any other. What's
// published never changes, so it keeps the name that its vendor was shown.
pub fn State.rename(edit self, tx: Tx, run_id: Str, name: Title) {
  claim succeeds == (tx.role >= 1 and (old self).has_valid_run(run_id))

  // The run has that name, and nothing else about it or any other run has changed.
  claim if succeeds {
    old @runs.row(run_id) is some(was)
      and @runs.row(run_id) is some(renamed)
      and (renamed.corrected_name else renamed.database) == name
      and renamed == Run { ..was, corrected_name: renamed.corrected_name }
      and @runs.differs_only_at(old @runs, run_id)
  }

  claim every key: (Text, Int) {
    @logs.row(key) == old @logs.row(key) and @examples.row(key) == old @examples.row(key)
  }

  claim if succeeds and old @runs.row(run_id) is some(was) and @runs.row(run_id) is some(renamed) {
    if name == (was.corrected_name else was.database) {
      renamed == was and every id: Text { @findings.row(id) == old @findings.row(id) }
    } else {
      every id: Text {
        @findings.row(id)
          == after_renaming(old @findings.row(id), run_id, renamed.corrected_name, tx.now)
      }
    }
  }

  if tx.role < tester_role { fail error.forbidden() }
  run = error.found(@runs.get(run_id))
  @refuse_if_invalidated(run_id)
  if name == run.database_name() { return }

  corrected_name: Title? = if name == run.database { none } else { name }
  @runs.put(run_id, Run { ..run, corrected_name })
  ids = @findings.all_with_key(it => it.unpublished_on_run, run_id).keys()
  for done, id in ids {
    invariant every other: Text {
      @findings.row(other)
        == if ids[..done].has(other) {
          after_renaming(old @findings.row(other), run_id, corrected_name, tx.now)
        } else {
          old @findings.row(other)
        }
    }

    var finding = @findings.get(id) else panic("it's in the index")
    content = Content { ..finding.content, corrected_name }

    // This is for the proof of `cites_evidence`, which applies to content whose name alone is new.
    // No route saves a finding that fails it, but that proof starts from any stored rows at all.
    if @examples.get((run_id, content.example)) != some(content.evidence) {
      panic("a stored finding's evidence isn't the example that it cites")
    }

    finding.revise(content, tx.now) catch _ { panic("it isn't published") }

    @findings.put(id, finding)
  }
}

// What becomes of a run when that log is invalidated. An earlier invalidation is kept.
spec fn after_invalidating(before: Run?, log_sha256: Text, invalidation: Invalidation) -> Run? {
  run = try before
  if run.log_sha256 != log_sha256 or run.invalidation is not none { return run }
  Run { ..run, invalidation }
}

// Invalidates each valid run of the named run's log. A finding is always shown with its run, so
// this retracts every published one at once.
pub fn State.invalidate(edit self, tx: Tx, run_id: Str, take reason: Prose) {
  // Nothing keeps the tester from retracting.
  claim succeeds == (tx.role >= 1 and (old self).has_valid_run(run_id))
  claim if succeeds {
    old @runs.row(run_id) is some(named) and every id: Text {
      @runs.row(id) == after_invalidating(old @runs.row(id), named.log_sha256, Invalidation {
        reason: old reason,
        at: tx.now,
      })
    }
  }

  if tx.role < tester_role { fail error.forbidden() }
  log_sha256 = error.found(@runs.get(run_id)).log_sha256
  @refuse_if_invalidated(run_id)
  invalidation = Invalidation { reason, at: tx.now }
  ids = @runs_of(log_sha256)
  for done, id in ids {
    invariant every other: Text {
      @runs.row(other)
        == if ids[..done].has(other) {
          after_invalidating(old @runs.row(other), log_sha256, invalidation)
        } else {
          old @runs.row(other)
        }
    }

    _ = @runs.update(id, run => if run.invalidation is none { run.invalidation = invalidation })
  }
}

fn conflict(refusal: Refusal) -> error.Error {
  match refusal {
    :not_a_draft => error.conflict("its vendor has already been shown it", code: "not_a_draft")
    :not_in_preview => error.conflict("it isn't in preview", code: "not_in_preview")
    :finding_changed => error.conflict("that isn't its current revision", code: "finding_changed")
    :too_many_replies => error.conflict("it has too many replies", code: "too_many_replies")
    :already_published => error.conflict("it's already published", code: "already_published")
    :reply_period_open => error.conflict("its vendor may still reply", code: "reply_period_open")
    :run_invalidated => error.conflict("the run has been invalidated", code: "run_invalidated")
  }
}
