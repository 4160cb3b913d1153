// The stored data, and the rules that every change to it has to follow.
part access, embargo, invariants, workflow

import error
import json { Json }
import server/http
import server/saved_state { Tx }
import server/store
import ./checker { Evidence }
import ./leads { Lead }
import ./levels { Isolation, forbids }
import ./lifecycle { Content, Finding, Prose, Refusal, Stage, Title, Vendor, VendorReply }
import ./paging { Wanted }
import ./reports
import ./uploads { Log, Upload }

// The role of the tester's account. Everyone else's is 0.
pub const tester_role = 1

// Why the tester no longer trusts a run. It's the retraction of each published finding that cites
// it.
pub data Invalidation is Json { reason: Prose, at: Moment }

// One uploaded log.
pub data Run {
  database: Title,  // as the log has it
  uploaded_at: Moment,
  log_sha256: Text,
  transaction_count: Size,
  anomaly_count: Int,
  stray_value_count: Int,
  invalidation: Invalidation? = none,
  isolation: Isolation = :serializable,  // the default is for runs from before there were levels
  corrected_name: Title? = none,  // the tester's name for the database, if it isn't the log's
}

pub fn Run.database_name(self) -> Title { @corrected_name else @database }

data RunIndexes { log_sha256: store.Index<Text> }

RunIndexes is store.Indexes<Text, Run> {
  fn add_keys(edit self, _id: Text, run: Run) { @log_sha256.add(run.log_sha256) }
}

data FindingIndexes {
  shown_to: store.Index<Text>,
  published_at: store.Index<Moment>,
  unpublished_on_run: store.Index<Text>,
}

FindingIndexes is store.Indexes<Text, Finding> {
  fn add_keys(edit self, _id: Text, finding: Finding) {
    if finding.stage is not :draft { @shown_to.add(finding.vendor.id) }
    if finding.stage is :published(_, at) {
      @published_at.add(at)
    } else {
      @unpublished_on_run.add(finding.content.run)
    }
  }
}

// A finding's id, a revision and the reply's own id, which sorts replies in the order they were
// sent.
pub type ReplyKey = (Text, Int, Text)

pub type State {
  pub runs: store.Table<Text, Run, store.InMemory, RunIndexes> = store.Table(),
  pub logs: store.Table<(Text, Int), List<u8>, store.OnDisk> = store.Table(),  // by run and piece
  pub examples: store.Table<(Text, Int), Evidence> = store.Table(),  // by run and number
  leads: store.Table<Text, List<Lead>> = store.Table(),  // by run, and older runs have no row
  findings: store.Table<Text, Finding, store.InMemory, FindingIndexes> = store.Table(),

  // On disk, since the store refuses to add a row to memory that others have filled.
  replies: store.Table<ReplyKey, VendorReply, store.OnDisk> = store.Table(),
}

pub State is store.Tables

pub const database = saved_state.Database<State>.new()

pub State is saved_state.Stored {
  keeps_members = true

  fn rules(before: State, after: State, edit tx: Tx) {
    // A new table won't compile until it's listed here.
    State { runs, logs, examples, leads: run_leads, findings, replies } = after
    is_tester = tx.role >= tester_role

    only_tester = runs.all_changes(before.runs, (_, _, _) => is_tester)
      and findings.all_changes(before.findings, (_, _, _) => is_tester)
    kept_only_tester = tx.keeps_rule("only the tester changes a run or a finding", only_tester)
    proved require kept_only_tester

    fixed = logs.all_changes(before.logs, ((id, _), _, _) => after.is_new_run(before, id))
      and examples.all_changes(before.examples, ((id, _), _, _) => after.is_new_run(before, id))
      and run_leads.all_changes(before.leads, (id, _, _) => after.is_new_run(before, id))
    kept_fixed = tx.keeps_rule(
      "a log, its examples and its leads come with their run, and never change",
      fixed,
    )
    proved require kept_fixed

    intact = runs.all_changes(before.runs, (_, was, now) => is_renamed_or_invalidated(was, now))
    kept_intact =
      tx.keeps_rule("a run only changes by being renamed, until it's invalidated", intact)
    proved require kept_intact

    on_valid_run = findings.all_changes(before.findings, (_, _, finding) => {
      if finding is some(changed) { after.is_valid_run(changed.content.run) } else { true }
    })

    kept_on_valid_run = tx.keeps_rule(
      "nothing is drafted, previewed or published on an invalidated run",
      on_valid_run,
    )
    proved require kept_on_valid_run

    is_cited = findings.all_new_values(
      before.findings,
      finding => finding.content,
      content => {
        examples.get((content.run, content.example)) == some(content.evidence)
      },
    )
    kept_is_cited = tx.keeps_rule("a finding's evidence comes from the run that it names", is_cited)
    proved require kept_is_cited

    stays_shown =
      findings.all_changes(before.findings, (_, was, now) => stays_with_vendor(was, now))
    kept_stays_shown =
      tx.keeps_rule("a finding that its vendor was shown stays open to them", stays_shown)
    proved require kept_stays_shown

    restarts =
      findings.all_changes(before.findings, (_, was, now) => restarts_period(was, now, tx.now))
    kept_restarts =
      tx.keeps_rule("a reply period starts when its vendor can first see that content", restarts)
    proved require kept_restarts

    numbered = findings.all_changes(before.findings, (_, was, now) => counts_revisions(was, now))
    kept_numbered =
      tx.keeps_rule("a revision's number goes up just when its content changes", numbered)
    proved require kept_numbered

    waits =
      findings.all_changes(before.findings, (_, was, now) => waits_for_vendor(was, now, tx.now))
    kept_waits = tx.keeps_rule("what's published is what its vendor had 14 days to answer", waits)
    proved require kept_waits

    dated = findings.all_changes(before.findings, (_, was, now) => has_true_dates(was, now, tx.now))
    kept_dated =
      tx.keeps_rule("a publication says when its period began, and when it came out", dated)
    proved require kept_dated

    stamped = replies.all_new_values(before.replies, reply => reply.sent_at, at => at == tx.now)
      and runs.all_changes(before.runs, (_, was, now) => is_stamped(was, now, tx.now))
    kept_stamped =
      tx.keeps_rule("a reply, an upload or an invalidation says when it was made", stamped)
    proved require kept_stamped

    is_final =
      findings.all_old_rows(before.findings, finding => finding.stage is not :published(_, _))
    kept_is_final = tx.keeps_rule("a published finding never changes", is_final)
    proved require kept_is_final

    only_vendor = replies.all_changes(before.replies, ((id, revision, _), was, _) => {
      was is none
        and findings.get(id) is some(finding)
        and finding.stage is :preview(_)
        and finding.revision == revision
        and finding.vendor.id == tx.user_id
    })

    kept_only_vendor =
      tx.keeps_rule("a reply is written once, by its vendor, during the preview", only_vendor)
    proved require kept_only_vendor

    // These never run. The `if` leaves out the tests that break a rule on purpose.
    if not tx.skips_proof {
      proved require if before.is_valid() { after.is_valid() }
      proved require if before.is_valid() { after.keeps_what_was_answered(before) }
      proved require if before.is_valid() { after.new_runs_match_their_logs(before) }
      proved require if before.is_valid() { after.gives_period_for_level(before, tx.now) }
      proved require if before.is_valid() { after.gives_period_for_name(before, tx.now) }
      proved require after.leaves_no_run_on_a_disowned_log(before)
      proved require after.keeps_reports_small(before)
    }
  }
}

fn State.is_new_run(self, before: State, id: Str) -> Bool {
  @runs.has(id) and not before.runs.has(id)
}

fn State.is_valid_run(self, id: Str) -> Bool {
  @runs.get(id) is some(run) and run.invalidation is none
}

fn is_renamed_or_invalidated(before: Run?, after: Run?) -> Bool {
  was = before else return true
  now = after else return false
  was.invalidation is none
    and (now == Run { ..was, corrected_name: now.corrected_name }
      or now == Run { ..was, invalidation: now.invalidation })
}

fn stays_with_vendor(before: Finding?, after: Finding?) -> Bool {
  was = before else return true
  was.stage is :draft
    or (after is some(now) and now.stage is not :draft and now.vendor == was.vendor)
}

fn restarts_period(before: Finding?, after: Finding?, now: Moment) -> Bool {
  some(:preview(since)) = after?.stage else return true
  since == now or (before?.stage == after?.stage and before?.content == after?.content)
}

fn counts_revisions(before: Finding?, after: Finding?) -> Bool {
  now = after else return true
  was = before else return now.revision == 1
  if now.content == was.content { return now.revision == was.revision }
  now.revision.checked_sub(1) == was.revision
}

fn waits_for_vendor(before: Finding?, after: Finding?, now: Moment) -> Bool {
  if after?.stage is not some(:published(_, _)) { return true }
  before?.stage is some(:preview(since))
    and now - since >= 336h
    and before?.content == after?.content
}

fn has_true_dates(before: Finding?, after: Finding?, now: Moment) -> Bool {
  some(:published(since, at)) = after?.stage else return true
  before?.stage == :preview(since) and at == now
}

fn is_stamped(before: Run?, after: Run?, now: Moment) -> Bool {
  run = after else return true
  if before is none and run.uploaded_at != now { return false }
  if run.invalidation is some(invalidation) { invalidation.at == now } else { true }
}
