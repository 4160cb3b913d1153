// What clients are sent about a finding.
import format
import json { Json }
import server/store
import ./checker { Example }
import ./explanation
import ./lifecycle { reply_period, Stage }
import ./paging { Page }
import ./state { Dossier, Invalidation, State, Viewer }

pub type Status = draft | preview | published | retracted

table status(stage: Stage, is_invalidated: Bool) -> Status {
  :draft           | _     => :draft
  :preview(_)      | _     => :preview
  :published(_, _) | false => :published
  :published(_, _) | true  => :retracted
}

// For lists, and for the response to a change.
pub data Heading is Json {
  id: Text,
  status: Status,
  title: Text,
  vendor: Text,
  database: Text,
  revision: Int,
  reply_by: Moment?,
  published_at: Moment?,
  invalidation: Invalidation?,
}

pub fn heading(dossier: Dossier) -> Heading {
  // Nothing is shown as standing on an invalidated run, and nothing else as retracted.
  claim if dossier.finding.stage is :published(_, _) {
    result.status == if dossier.run.invalidation is none { :published } else { :retracted }
  }

  Dossier { id, finding, run } = dossier
  (reply_by, published_at): (Moment?, Moment?) = match finding.stage {
    :draft => (none, none)
    :preview(since) => (since + reply_period, none)
    :published(since, at) => (since + reply_period, at)
  }

  Heading {
    id,
    status: status(finding.stage, run.invalidation is not none),
    title: finding.content.title,
    vendor: finding.vendor.name,
    database: run.database,
    revision: finding.revision,
    reply_by,
    published_at,
    invalidation: run.invalidation,
  }
}

pub fn headings(page: store.Page<Dossier>) -> Page<Heading> {
  Page { items: page.items.map(heading), next: page.next }
}

pub data Source { run: Text, example: Int, log_sha256: Text, transaction_count: Int }

pub data ShownReply { revision: Int, text: Text, sent_at: Moment }

pub data Report is Json {
  heading: format.Flat<Heading>,
  summary: Text,
  source: Source,
  evidence: Example,
  explanation: List<Text>,
  replies: List<ShownReply>,
}

pub fn report(state: State, viewer: Viewer, id: Str) -> Report {
  dossier = state.dossier(viewer, id)
  content = dossier.finding.content
  Report {
    heading: format.Flat { value: heading(dossier) },
    summary: content.summary,
    source: Source {
      run: content.run,
      example: content.example,
      log_sha256: dossier.run.log_sha256,
      transaction_count: dossier.run.transaction_count,
    },
    evidence: content.evidence.example,
    explanation: explanation.sentences(content.evidence),
    replies: state.replies_to(viewer, id).map(((revision, reply)) => ShownReply {
      revision,
      text: reply.text,
      sent_at: reply.sent_at,
    }),
  }
}
