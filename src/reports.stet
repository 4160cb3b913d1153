// What clients are sent about a finding.
import error
import format
import json { Json }
import server/store
import ./checker { Example, Kind }
import ./explanation
import ./levels { Isolation }
import ./lifecycle { reply_period, Stage, VendorReply }
import ./paging { Page }
import ./state { Dossier, Invalidation, ReplyKey, State, Viewer }

pub type Status = draft | preview | published | retracted

table status(stage: Stage, is_invalidated: Bool) -> Status {
  :draft           | _     => :draft
  :preview(_)      | _     => :preview
  :published(_, _) | false => :published
  :published(_, _) | true  => :retracted
}

// For lists, and for the response to a change.
pub data Heading is Json {
  id: Text,
  status: Status,
  title: Text,
  vendor: Text,
  database: Text,
  isolation: Isolation,
  kind: Kind,
  revision: Int,
  reply_by: Moment?,
  published_at: Moment?,
  invalidation: Invalidation?,
}

// Among other things, no publication is shown as standing on an invalidated run, and nothing else
// is shown as retracted.
spec fn is_heading_of(shown: Heading, dossier: Dossier) -> Bool {
  Dossier { id, finding, run } = dossier
  shown.id == id
    and shown.title == finding.content.title
    and shown.vendor == finding.vendor.name
    and shown.revision == finding.revision
    and shown.database == (finding.content.corrected_name else run.database)
    and shown.isolation == run.isolation
    and shown.kind == finding.content.evidence.kind()
    and shown.invalidation == run.invalidation
    and match finding.stage {
      :draft => shown.status == :draft and shown.reply_by is none and shown.published_at is none
      :preview(since) => shown.status == :preview
        and shown.reply_by == some(since + 336h)
        and shown.published_at is none
      :published(since, at) => shown.status
          == (if run.invalidation is none { :published } else { :retracted })
        and shown.reply_by == some(since + 336h)
        and shown.published_at == some(at)
    }
}

pub fn heading(dossier: Dossier) -> Heading {
  claim is_heading_of(result, dossier)

  Dossier { id, finding, run } = dossier
  (reply_by, published_at): (Moment?, Moment?) = match finding.stage {
    :draft => (none, none)
    :preview(since) => (since + reply_period, none)
    :published(since, at) => (since + reply_period, at)
  }

  Heading {
    id,
    status: status(finding.stage, run.invalidation is not none),
    title: finding.content.title,
    vendor: finding.vendor.name,
    database: finding.content.corrected_name else run.database,
    isolation: run.isolation,
    kind: finding.content.evidence.kind(),
    revision: finding.revision,
    reply_by,
    published_at,
    invalidation: run.invalidation,
  }
}

pub fn headings(page: store.Page<Dossier>) -> Page<Heading> {
  claim result.next == page.next and result.items.size == page.items.size
  claim every i, shown in result.items { is_heading_of(shown, page.items[i]) }

  Page { items: page.items.map(heading), next: page.next }
}

pub data Source { run: Text, example: Int, log_sha256: Text, transaction_count: Int }

pub data ShownReply { revision: Int, text: Text, sent_at: Moment }

pub data Report is Json {
  heading: format.Flat<Heading>,
  summary: Text,
  source: Source,
  evidence: Example,
  explanation: List<Text>,
  replies: List<ShownReply>,
}

spec fn is_report_of(shown: Report, dossier: Dossier) -> Bool {
  content = dossier.finding.content
  is_heading_of(shown.heading.value, dossier)
    and shown.summary == content.summary
    and shown.evidence == content.evidence.example
    and shown.source.run == content.run
    and shown.source.example == content.example
    and shown.source.log_sha256 == dossier.run.log_sha256
    and shown.source.transaction_count == dossier.run.transaction_count
}

spec fn shows_replies(shown: Report, rows: [(ReplyKey, VendorReply)]) -> Bool {
  shown.replies.size == rows.size and every i, reply in shown.replies {
    reply.revision == rows[i].0.1
      and reply.text == rows[i].1.text
      and reply.sent_at == rows[i].1.sent_at
  }
}

pub fn report(state: State, viewer: Viewer, id: Str) -> Report {
  claim succeeds == state.may_read(viewer, id)
  claim if succeeds { is_report_of(result, state.dossier(viewer, id)) }
  claim if succeeds { state.are_replies_to(id, state.stored_replies(id)) }
  claim if succeeds { shows_replies(result, state.stored_replies(id)) }
  claim if succeeds {
    result.explanation == explanation.sentences(
      state.dossier(viewer, id).finding.content.evidence,
      state.dossier(viewer, id).run.isolation,
    )
  }

  // Nobody is shown evidence that the checker would refuse, even at the level that it's shown with.
  claim if succeeds {
    checker.flaw(result.evidence.transactions, result.evidence.anomaly) is none
  }

  claim if succeeds and state.has_only_violations() {
    checker.passes(result.evidence, result.heading.value.isolation)
  }

  // It depends on nothing else, and a refusal doesn't say why. The embargo's proof rests on these.
  claim if succeeds {
    identical(result, write_up(state.dossier(viewer, id), state.stored_replies(id)))
  } else {
    fails refusal and identical(refusal, error.not_found())
  }

  write_up(state.dossier(viewer, id), state.replies_to(viewer, id))
}

fn write_up(dossier: Dossier, replies: [(ReplyKey, VendorReply)]) -> Report {
  content = dossier.finding.content
  Report {
    heading: format.Flat { value: heading(dossier) },
    summary: content.summary,
    source: Source {
      run: content.run,
      example: content.example,
      log_sha256: dossier.run.log_sha256,
      transaction_count: dossier.run.transaction_count,
    },
    evidence: content.evidence.example,
    explanation: explanation.sentences(content.evidence, dossier.run.isolation),
    replies: replies.map((((_, revision, _), reply)) => ShownReply {
      revision,
      text: reply.text,
      sent_at: reply.sent_at,
    }),
  }
}
