// The rules that are proved of every change, but would take too long to check as it's made.
part of state

// What's true of a new store, and what every change keeps true.
spec fn State.is_consistent(self) -> Bool {
  @has_no_early_reply()
    and @has_no_orphan_rows()
    and @has_only_violations()
    and @has_current_names()
}

pub proof fn a_new_store_is_consistent() { claim State {}.is_consistent() }

// No reply is waiting for a finding, or a revision, that its vendor has yet to be shown.
spec fn State.has_no_early_reply(self) -> Bool {
  every key: ReplyKey {
    if @replies.row(key) is not none {
      @findings.row(key.0) is some(finding)
        and finding.stage is not :draft
        and key.1 <= finding.revision
    }
  }
}

// No piece of a log, and no example, is waiting for its run.
spec fn State.has_no_orphan_rows(self) -> Bool {
  every key: (Text, Int) {
    if @runs.row(key.0) is none { @logs.row(key) is none and @examples.row(key) is none }
  }
}

// The evidence of each example and each finding is of a kind that its run's level forbids.
pub spec fn State.has_only_violations(self) -> Bool {
  (every key: (Text, Int) {
    if @examples.row(key) is some(evidence) { @run_forbids(key.0, evidence) }
  })
    and every id: Text {
      if @findings.row(id) is some(finding) {
        @run_forbids(finding.content.run, finding.content.evidence)
      }
    }
}

spec fn State.run_forbids(self, id: Text, evidence: Evidence) -> Bool {
  @runs.row(id) is some(run) and forbids(run.isolation, evidence.kind())
}

// The level that a finding is shown with only changes in a draft, or as a new reply period begins.
spec fn State.gives_period_for_level(self, before: State, now: Moment) -> Bool {
  every id: Text {
    if before.findings.row(id) is some(was)
        and @findings.row(id) is some(finding)
        and before.runs.row(was.content.run)?.isolation
          != @runs.row(finding.content.run)?.isolation {
      finding.stage is :draft or finding.stage == :preview(now)
    }
  }
}

// Each draft and preview has the name that its run has now.
spec fn State.has_current_names(self) -> Bool {
  every id: Text {
    if @findings.row(id) is some(finding) and finding.stage is not :published(_, _) {
      @runs.row(finding.content.run) is some(run)
        and finding.content.corrected_name == run.corrected_name
    }
  }
}

spec fn State.shown_name(self, finding: Finding) -> Title? {
  finding.content.corrected_name else @runs.row(finding.content.run)?.database
}

// No database is named in public that its vendor had no time to answer for. The name that a finding
// is shown with only changes before publication, with a new number and a new reply period.
spec fn State.gives_period_for_name(self, before: State, now: Moment) -> Bool {
  every id: Text {
    if before.findings.row(id) is some(was)
        and @findings.row(id) is some(finding)
        and before.shown_name(was) != @shown_name(finding) {
      was.stage is not :published(_, _)
        and finding.revision > was.revision
        and (finding.stage is :draft or finding.stage == :preview(now))
    }
  }
}

// An old reply never comes to look like an answer to other evidence, or to other wording.
spec fn State.keeps_what_was_answered(self, before: State) -> Bool {
  every key: ReplyKey {
    if before.replies.row(key) is not none
        and @findings.row(key.0) is some(finding)
        and finding.revision == key.1 {
      before.findings.row(key.0) is some(was)
        and was.revision == key.1
        and was.content == finding.content
    }
  }
}

// A report has every reply, so their number is what a vendor can do to its size. This counts the
// two that the current revision always has room for, whether or not they've been sent.
spec fn State.has_few_replies(self, id: Text) -> Bool {
  total = @replies.count_in(:under(id))
  finding = @findings.row(id) else return total == 0
  if finding.stage is :draft { return total == 0 and finding.revision >= 1 }
  to_come = max(2 - @replies.count_in(:under((id, finding.revision))), 0)
  finding.revision >= 1 and total + to_come <= 100 + 2 * finding.revision
}

pub proof fn a_new_store_has_few_replies(id: Text) { claim State {}.has_few_replies(id) }

// This isn't part of `is_consistent`, since a finding in older data may have more.
spec fn State.keeps_reports_small(self, before: State) -> Bool {
  every id: Text {
    if before.has_few_replies(id) { @has_few_replies(id) }
  }
}

// Older data may have a valid run beside an invalidated one of the same log. No change makes such a
// pair, whether by invalidating only one of them or by adding the other.
spec fn State.invalidates_whole_logs(self, before: State) -> Bool {
  every valid_id: Text {
    every bad_id: Text {
      if @runs.row(valid_id) is some(valid)
          and valid.invalidation is none
          and @runs.row(bad_id) is some(bad)
          and bad.invalidation is not none
          and valid.log_sha256 == bad.log_sha256 {
        before.runs.row(valid_id) is some(was)
          and valid == Run { ..was, corrected_name: valid.corrected_name }
          and before.runs.row(bad_id) == some(bad)
      }
    }
  }
}

// A run starts with its log's name. Apart from a correction to that, what this says of the run, its
// log and its examples never changes afterward.
spec fn State.new_runs_match_their_logs(self, before: State) -> Bool {
  every id: Text {
    if before.runs.row(id) is none and @runs.row(id) is not none {
      any pieces: List<List<u8>> {
        any log: Log { @has_pieces(id, pieces) and @run_matches(id, pieces, log) }
      }
    }
  }
}

spec fn State.has_pieces(self, id: Text, pieces: [List<u8>]) -> Bool {
  every position: Int { @logs.row((id, position)) == pieces.get(position) }
}

spec fn State.run_matches(self, id: Text, pieces: [List<u8>], log: Log) -> Bool {
  @runs.row(id) is some(run)
    and uploads.is_saved_as(log, pieces, run.log_sha256)
    and run.database == log.database
    and run.corrected_name is none
    and run.transaction_count == log.transactions.size
    and @has_no_repeated_example(id)
    and every number: Int {
      if @examples.row((id, number)) is some(evidence) { log.bears_out(evidence, run.isolation) }
    }
}

spec fn State.has_no_repeated_example(self, id: Text) -> Bool {
  every number: Int {
    every other: Int {
      if number < other and @examples.row((id, number)) is some(evidence) {
        @examples.row((id, other))?.example != some(evidence.example)
      }
    }
  }
}
