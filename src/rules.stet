// The rules that every change to the stored data has to follow, whichever route makes it.
part of state

pub State is saved_state.Stored {
  keeps_members = true

  fn rules(before: State, after: State, edit tx: Tx) {
    // A new table won't compile until it's listed here, as a reminder to give it rules.
    State { runs: _, logs: _, examples: _, leads: _, findings: _, replies: _ } = after

    change = Change { before, after, user_id: tx.user_id, role: tx.role, now: tx.now }

    // Each rule takes two lines. The first checks a change as it's made, and gives 500 if it breaks
    // the rule. The second has the prover show that no route makes such a change. It never runs, so
    // the check can't go inside it. Behind a helper, a failed proof wouldn't name its rule.
    var kept = tx.keeps_rule("only the tester changes runs and findings", change.is_by_tester())
    proved require kept
    kept = tx.keeps_rule("what's uploaded with a run never changes", change.leaves_uploads())
    proved require kept
    kept = tx.keeps_rule("a run is only renamed, until invalidated", change.leaves_runs_intact())
    proved require kept
    kept = tx.keeps_rule("no finding changes on an invalidated run", change.is_on_valid_runs())
    proved require kept
    kept = tx.keeps_rule("a finding's evidence comes from its run", change.cites_evidence())
    proved require kept
    kept = tx.keeps_rule("a vendor keeps what they've been shown", change.stays_with_vendors())
    proved require kept
    kept = tx.keeps_rule("new content gets a new reply period", change.restarts_periods())
    proved require kept
    kept = tx.keeps_rule("only new content gets the next revision", change.counts_revisions())
    proved require kept
    kept = tx.keeps_rule("a vendor has 14 days before publication", change.waits_for_vendors())
    proved require kept
    kept = tx.keeps_rule("a publication's dates are the true ones", change.dates_publications())
    proved require kept
    kept = tx.keeps_rule("replies, runs and invalidations are dated", change.stamps_times())
    proved require kept
    kept = tx.keeps_rule("a published finding never changes", change.leaves_publications())
    proved require kept
    kept = tx.keeps_rule("a reply is written once, by its vendor", change.only_adds_replies())
    proved require kept

    // These are in invariants.stet, and never run. The `if` leaves out the tests that break a rule
    // on purpose.
    if not tx.skips_proof {
      proved require if before.is_consistent() { after.is_consistent() }
      proved require if before.is_consistent() { after.keeps_what_was_answered(before) }
      proved require if before.is_consistent() { after.new_runs_match_their_logs(before) }
      proved require if before.is_consistent() { after.gives_period_for_level(before, tx.now) }
      proved require if before.is_consistent() { after.gives_period_for_name(before, tx.now) }
      proved require after.invalidates_whole_logs(before)
      proved require after.keeps_reports_small(before)
    }
  }
}

// What the rules look at. In each of them, `was` is a row as it was before, or none if it's new.
data Change { before: read State, after: read State, user_id: Text, role: Int, now: Moment }

fn Change.is_by_tester(self) -> Bool {
  @after.runs.all_changes(@before.runs, (_, _, _) => @role >= tester_role)
    and @after.findings.all_changes(@before.findings, (_, _, _) => @role >= tester_role)
}

// A log, its examples and its leads are only written along with their run.
fn Change.leaves_uploads(self) -> Bool {
  @after.logs.all_changes(@before.logs, ((id, _), _, _) => @adds_run(id))
    and @after.examples.all_changes(@before.examples, ((id, _), _, _) => @adds_run(id))
    and @after.leads.all_changes(@before.leads, (id, _, _) => @adds_run(id))
}

fn Change.adds_run(self, id: Str) -> Bool { @after.runs.has(id) and not @before.runs.has(id) }

fn Change.leaves_runs_intact(self) -> Bool {
  @after.runs.all_changes(@before.runs, (_, was, run) => match (was, run) {
    (none, _) => true
    (some(_), none) => false
    (some(old_run), some(new_run)) => old_run.invalidation is none
      and (new_run == Run { ..old_run, corrected_name: new_run.corrected_name }
        or new_run == Run { ..old_run, invalidation: new_run.invalidation })
  })
}

// Nothing is drafted, revised, previewed or published on an invalidated run.
fn Change.is_on_valid_runs(self) -> Bool {
  @after.findings.all_changes(@before.findings, (_, _, finding) => {
    if finding is some(saved) { @after.is_valid_run(saved.content.run) } else { true }
  })
}

fn State.is_valid_run(self, id: Str) -> Bool {
  @runs.get(id) is some(run) and run.invalidation is none
}

fn Change.cites_evidence(self) -> Bool {
  @after.findings.all_new_values(
    @before.findings,
    finding => finding.content,
    content => @after.examples.get((content.run, content.example)) == some(content.evidence),
  )
}

// Once it's past its draft, a finding isn't removed, made a draft again or given to another vendor.
fn Change.stays_with_vendors(self) -> Bool {
  @after.findings.all_changes(@before.findings, (_, was, finding) => {
    shown = was else return true
    shown.stage is :draft
      or (finding is some(saved) and saved.stage is not :draft and saved.vendor == shown.vendor)
  })
}

// A reply period starts when its vendor can first see that content.
fn Change.restarts_periods(self) -> Bool {
  @after.findings.all_changes(@before.findings, (_, was, finding) => {
    some(:preview(since)) = finding?.stage else return true
    since == @now or (was?.stage == finding?.stage and was?.content == finding?.content)
  })
}

fn Change.counts_revisions(self) -> Bool {
  @after.findings.all_changes(@before.findings, (_, was, finding) => {
    saved = finding else return true
    earlier = was else return saved.revision == 1
    if saved.content == earlier.content { return saved.revision == earlier.revision }
    saved.revision.checked_sub(1) == earlier.revision
  })
}

// The 14 days are written out, so that a slip in `reply_period` can't change the rule too.
fn Change.waits_for_vendors(self) -> Bool {
  @after.findings.all_changes(@before.findings, (_, was, finding) => {
    if finding?.stage is not some(:published(_, _)) { return true }
    was?.stage is some(:preview(since))
      and @now - since >= 336h
      and was?.content == finding?.content
  })
}

// A publication says when its period began, and when it came out.
fn Change.dates_publications(self) -> Bool {
  @after.findings.all_changes(@before.findings, (_, was, finding) => {
    some(:published(since, at)) = finding?.stage else return true
    was?.stage == :preview(since) and at == @now
  })
}

fn Change.stamps_times(self) -> Bool {
  @after.replies.all_new_values(@before.replies, reply => reply.sent_at, at => at == @now)
    and @after.runs.all_changes(@before.runs, (_, was, run) => {
      saved = run else return true
      if was is none and saved.uploaded_at != @now { return false }
      if saved.invalidation is some(invalidation) { invalidation.at == @now } else { true }
    })
}

fn Change.leaves_publications(self) -> Bool {
  @after.findings.all_old_rows(@before.findings, was => was.stage is not :published(_, _))
}

// A reply answers the current revision of a preview.
fn Change.only_adds_replies(self) -> Bool {
  @after.replies.all_changes(@before.replies, ((id, revision, _), was, _) => {
    was is none
      and @after.findings.get(id) is some(finding)
      and finding.stage is :preview(_)
      and finding.revision == revision
      and finding.vendor.id == @user_id
  })
}
