// A finding, and the stages that it goes through.
import ./checker { Evidence }

pub type Title = Text where not it.is_blank() and it.char_count() <= 200
pub type Prose = Text where not it.is_blank() and it.char_count() <= 20_000

// What a finding says. Its evidence is the example of that number from that run.
pub data Content {
  title: Title,
  summary: Prose,
  run: Text,
  example: Int,
  evidence: Evidence,
  corrected_name: Title? = none,  // a copy of the run's, so that a publication keeps the one it had
}

pub data Vendor { id: Text, name: Text }

pub const reply_period = 14 * 24h

// `since` is when the vendor could first see the finding as it is now.
pub type Stage = draft | preview(since: Moment) | published(since: Moment, at: Moment)

pub data Finding { vendor: Vendor, content: Content, revision: Int = 1, stage: Stage = :draft }

// A vendor's answer to one revision of a finding.
pub data VendorReply { text: Prose, sent_at: Moment }

pub const max_replies_per_revision = 50

// Once a finding has this many replies in all, a revision only takes the few that it's assured of.
const many_replies = 100
pub const assured_replies_per_revision = 2

pub type Refusal =
  | not_a_draft
  | not_in_preview
  | finding_changed
  | too_many_replies
  | already_published
  | reply_period_open
  | run_invalidated

pub fn Finding.open_preview(edit self, now: Moment) {
  claim succeeds == (old @stage is :draft)

  if @stage is not :draft { fail Refusal.not_a_draft }
  @stage = :preview(now)
}

// Any change during the preview restarts the reply period. Saving the same content again doesn't.
pub fn Finding.revise(edit self, take content: Content, now: Moment) {
  claim succeeds == (old @stage is not :published(_, _))
  claim if succeeds { @content == old content }
  claim if old @content == old content { self == old self }

  if @stage is :published(_, _) { fail Refusal.already_published }
  if content == @content { return }
  @content = content
  @revision += 1
  if @stage is :preview(_) { @stage = :preview(now) }
}

// Whether there's room for another reply, given how many its revision and its finding have.
pub spec fn has_room(to_revision: Int, to_finding: Int) -> Bool {
  to_revision < 50 and not (to_finding >= 100 and to_revision >= 2)
}

// A reply names the revision that its author read, so it can't be shown as an answer to another.
// It's still taken after the reply period, which is only the least time that a vendor gets.
pub fn Finding.check_reply(self, revision: Int, to_revision: Int, to_finding: Int) {
  claim succeeds
    == (@stage is :preview(_) and revision == @revision and has_room(to_revision, to_finding))

  if @stage is not :preview(_) { fail Refusal.not_in_preview }
  if revision != @revision { fail Refusal.finding_changed }
  limit = if to_finding < many_replies {
    max_replies_per_revision
  } else {
    assured_replies_per_revision
  }

  if to_revision >= limit { fail Refusal.too_many_replies }
}

pub fn Finding.publish(edit self, now: Moment) {
  claim succeeds == (old @stage is :preview(since) and now - since >= 336h)

  match @stage {
    :draft => fail Refusal.not_in_preview
    :published(_, _) => fail Refusal.already_published
    :preview(since) => {
      if now - since < reply_period { fail Refusal.reply_period_open }
      @stage = :published(since, now)
    }
  }
}
