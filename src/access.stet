// Who may see which findings and leads. Their tables are private, so routes get them only from
// here.
part of state

// Who is asking. Only this module can make one, so a route can't ask as someone else.
pub check Viewer { id: Text?, is_tester: Bool }

pub fn the_public() -> Viewer {
  claim result.id is none and not result.is_tester

  Viewer { id: none, is_tester: false }
}

pub fn signed_in(caller: http.SignedIn<Text>) -> Viewer {
  claim result.id == caller.id and result.is_tester == (caller.role > 0)

  Viewer { id: caller.id, is_tester: caller.role >= tester_role }
}

// Whoever a change is made for.
pub fn writer(tx: Tx) -> Viewer {
  claim result.id == tx.user_id and result.is_tester == (tx.role > 0)

  Viewer { id: tx.user_id, is_tester: tx.role >= tester_role }
}

fn Viewer.may_see(self, finding: Finding) -> Bool {
  match finding.stage {
    :draft => @is_tester
    :preview(_) => @is_tester or @id == finding.vendor.id
    :published(_, _) => true
  }
}

spec fn is_hidden(finding: Finding, viewer: Viewer) -> Bool {
  not viewer.is_tester
    and (finding.stage is :draft
      or (finding.stage is :preview(_) and viewer.id != finding.vendor.id))
}

// A finding, and all that's shown with it.
pub data Dossier { id: Text, finding: Finding, run: Run }

// A finding's status comes from its run, so the wrong one could hide a retraction.
spec fn State.has_own_run(self, dossier: Dossier) -> Bool {
  @runs.row(dossier.finding.content.run) == some(dossier.run)
}

fn State.reveal_to(self, viewer: Viewer, id: Str, finding: Finding) -> Dossier? {
  claim (result is none) == is_hidden(finding, viewer)
  claim if result is some(shown) {
    shown.id == id and shown.finding == finding and @has_own_run(shown)
  }

  if not viewer.may_see(finding) { return none }
  run = @runs.get(finding.content.run) else panic("runs are never removed")
  Dossier { id, finding, run }
}

pub spec fn State.has_stored(self, dossier: Dossier) -> Bool {
  @findings.row(dossier.id) == some(dossier.finding) and @has_own_run(dossier)
}

pub spec fn State.may_read(self, viewer: Viewer, id: Str) -> Bool {
  @findings.row(id) is some(finding) and not is_hidden(finding, viewer)
}

// A finding that's hidden from the viewer gets 404, as if it didn't exist.
pub fn State.dossier(self, viewer: Viewer, id: Str) -> Dossier {
  claim succeeds == @may_read(viewer, id)
  claim if succeeds { result.id == id and @has_stored(result) }

  error.found(@reveal_to(viewer, id, error.found(@findings.get(id))))
}

// Whether these are the finding's replies: all of them, no others, once each and oldest first.
pub spec fn State.are_replies_to(self, id: Str, rows: [(ReplyKey, VendorReply)]) -> Bool {
  (every (key, reply) in rows { key.0 == id and @replies.row(key) == some(reply) })
    and (every key: ReplyKey {
      if key.0 == id and @replies.row(key) is not none {
        any row in rows { row.0 == key }
      }
    })
    and every i in 1..rows.size { rows[i - 1].0 < rows[i].0 }
}

// What `replies_to` reads from the disk, which a claim can't do.
pub spec fn State.stored_replies(self, id: Str) -> List<(ReplyKey, VendorReply)> {
  @replies.entries().filter(((key, _)) => key.0 == id)
}

// The replies to a finding that the viewer may see.
pub fn State.replies_to(self, viewer: Viewer, id: Str) -> List<(ReplyKey, VendorReply)> {
  claim succeeds == @may_read(viewer, id)
  claim if succeeds {
    @are_replies_to(id, result) and identical(result, @stored_replies(id))
  }

  _ = @dossier(viewer, id)
  rows = @replies.all().under(id).to_list()
  proof same_members_sorted(rows, @stored_replies(id), (a, b) => a.0 < b.0)
  rows
}

// The tester's list has every finding, a vendor's has all that they've been shown, and the public's
// has all that are published.
spec fn is_listed(finding: Finding, viewer: Viewer) -> Bool {
  if viewer.is_tester { return true }
  if viewer.id is none { return finding.stage is :published(_, _) }
  viewer.id == finding.vendor.id and finding.stage is not :draft
}

spec fn State.walks_whole_list(self, viewer: Viewer, plan: store.WalkPlan<Text, Finding>) -> Bool {
  (plan.is_exact or plan.entries is not none)
    and plan.is_reversed
    and not plan.is_limited
    and every id: Text {
      if @findings.row(id) is some(finding) and is_listed(finding, viewer) {
        identical(plan.rows.get(id), some(finding))
      } else {
        plan.rows.get(id) is none or identical(plan.rows.get(id), @findings.row(id))
      }
    }
}

// A proof can't see which rows the store puts on which page. So this says that the store is given
// the viewer's whole list, that no row of it is dropped, and that the store's page is what's
// returned.
fn State.page_for<O: store.Order<Text, Finding, store.InMemory>>(
  self,
  viewer: Viewer,
  take rows: store.Iter<Text, Finding, store.InMemory, O>,
  wanted: Wanted,
) -> store.Page<Dossier> {
  require not rows.has_started
  proved require @walks_whole_list(viewer, rows.plan)

  claim last store.Iter<Text, Finding, store.InMemory, O>.page<Dossier>(
    cursor: wanted.from,
    limit: wanted.limit,
  ) returned page and page == result
  claim every shown in result.items { not is_hidden(shown.finding, viewer) and @has_stored(shown) }

  prove every id: Text {
    if rows.plan.rows.get(id) is some(finding) { @findings.row(id) == some(finding) }
  }

  rows.page(wanted.from, wanted.limit, (id, finding) => {
    claim if is_listed(finding, viewer) { result is not none }
    claim if result is some(shown) {
      shown.id == id
        and shown.finding == finding
        and not is_hidden(finding, viewer)
        and @has_own_run(shown)
    }

    @reveal_to(viewer, id, finding)
  })
}

// All of the tester's findings, or those that a vendor has been shown. The newest come first.
pub fn State.dossiers(self, viewer: Viewer, wanted: Wanted) -> store.Page<Dossier> {
  claim every shown in result.items { not is_hidden(shown.finding, viewer) and @has_stored(shown) }
  claim if viewer.is_tester or viewer.id is not none {
    last State.page_for(viewer: viewer, wanted: wanted) returned page and page == result
  }

  if viewer.is_tester { return @page_for(viewer, @findings.all().reversed(), wanted) }
  vendor_id = viewer.id else return store.Page {}
  @page_for(viewer, @findings.all_with_key(it => it.shown_to, vendor_id).reversed(), wanted)
}

pub fn State.has_shown_findings_to(self, vendor_id: Str) -> Bool {
  @findings.count_by(it => it.shown_to, vendor_id) > 0
}

// The latest to be published come first.
pub fn State.publications(self, wanted: Wanted) -> store.Page<Dossier> {
  claim every shown in result.items {
    shown.finding.stage is :published(_, _) and @has_stored(shown)
  }

  claim last State.page_for(viewer: the_public(), wanted: wanted) returned page and page == result

  rows = @findings.all_by(it => it.published_at).reversed()
  @page_for(the_public(), rows, wanted)
}

// A run's leads, or none if it's from before there were any. Only the tester's routes have a Staff.
pub fn State.leads_of(self, _tester: http.Staff<Text>, run_id: Str) -> List<Lead>? {
  @leads.get(run_id)
}
