// The stored data. rules.stet has what every change to it has to follow.
part access, embargo, invariants, rules, workflow

import error
import json { Json }
import server/http
import server/saved_state { Tx }
import server/store
import ./checker { Evidence }
import ./leads { Lead }
import ./levels { Isolation, forbids }
import ./lifecycle { Content, Finding, Prose, Refusal, Stage, Title, Vendor, VendorReply }
import ./paging { Wanted }
import ./reports
import ./uploads { Log, Upload }

// The role of the tester's account. Everyone else's is 0.
pub const tester_role = 1

// Why the tester no longer trusts a run. It's the retraction of each published finding that cites
// it.
pub data Invalidation is Json { reason: Prose, at: Moment }

// One uploaded log.
pub data Run {
  database: Title,  // as the log has it
  uploaded_at: Moment,
  log_sha256: Text,
  transaction_count: Size,
  anomaly_count: Int,
  stray_value_count: Int,
  invalidation: Invalidation? = none,
  isolation: Isolation = :serializable,  // the default is for runs from before there were levels
  corrected_name: Title? = none,  // the tester's name for the database, if it isn't the log's
}

pub fn Run.database_name(self) -> Title { @corrected_name else @database }

data RunIndexes { log_sha256: store.Index<Text> }

RunIndexes is store.Indexes<Text, Run> {
  fn add_keys(edit self, _id: Text, run: Run) { @log_sha256.add(run.log_sha256) }
}

data FindingIndexes {
  shown_to: store.Index<Text>,
  published_at: store.Index<Moment>,
  unpublished_on_run: store.Index<Text>,
}

FindingIndexes is store.Indexes<Text, Finding> {
  fn add_keys(edit self, _id: Text, finding: Finding) {
    if finding.stage is not :draft { @shown_to.add(finding.vendor.id) }
    if finding.stage is :published(_, at) {
      @published_at.add(at)
    } else {
      @unpublished_on_run.add(finding.content.run)
    }
  }
}

// A finding's id, a revision and the reply's own id, which sorts replies in the order they were
// sent.
pub type ReplyKey = (Text, Int, Text)

pub type State {
  pub runs: store.Table<Text, Run, store.InMemory, RunIndexes> = store.Table(),
  pub logs: store.Table<(Text, Int), List<u8>, store.OnDisk> = store.Table(),  // by run and piece
  pub examples: store.Table<(Text, Int), Evidence> = store.Table(),  // by run and number
  leads: store.Table<Text, List<Lead>> = store.Table(),  // by run, and older runs have no row
  findings: store.Table<Text, Finding, store.InMemory, FindingIndexes> = store.Table(),

  // On disk, since the store refuses to add a row to memory that others have filled.
  replies: store.Table<ReplyKey, VendorReply, store.OnDisk> = store.Table(),
}

pub State is store.Tables

pub const database = saved_state.Database<State>.new()
