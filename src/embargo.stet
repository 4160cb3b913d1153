// Proves that a hidden finding makes no difference to what a viewer is told, even by a refusal.
// Nothing calls this code.
part of state

type Outcome<T> = answered(T) | refused(error.Error)

// This doesn't call `may_see`, or a mistake there would change the rule along with the code.
fn is_embargoed(finding: Finding?, user_id: Text?) -> Bool {
  found = finding else return true
  found.stage is :draft or (found.stage is :preview(_) and user_id != found.vendor.id)
}

fn State.set_finding(edit self, id: Str, finding: Finding?) {
  if finding is some(found) { @findings.put(id, found) } else { @findings.remove(id) }
}

fn report_outcome(state: State, viewer: Viewer, id: Str) -> Outcome<reports.Report> {
  :answered(reports.report(state, viewer, id) catch refusal { return :refused(refusal) })
}

// Adding, changing or removing one changes no report, whichever finding is asked for.
pub fn hidden_finding_changes_no_report(
  edit state: State,
  viewer: Viewer,
  asked_id: Str,
  id: Str,
  other: Finding?,
) -> ProofOnly<Bool> fails nothing {
  claim result

  if viewer.is_tester
      or not is_embargoed(state.findings.get(id), viewer.id)
      or not is_embargoed(other, viewer.id) {
    return proof_only(true)
  }

  before = report_outcome(state, viewer, asked_id)
  state.set_finding(id, other)
  after = report_outcome(state, viewer, asked_id)
  proof_only(identical(before, after))
}

// A reply to one is refused in just the same way as a reply to a finding that doesn't exist.
pub fn hidden_finding_refuses_as_if_missing(
  edit state: State,
  edit tx: Tx,
  id: Str,
  revision: Int,
  text: Prose,
) -> ProofOnly<Bool> fails nothing {
  claim result

  if tx.role > 0 or not is_embargoed(state.findings.get(id), tx.user_id) { return proof_only(true) }
  state.reply(edit tx, id, revision, text) catch refusal {
    return proof_only(identical(refusal, error.not_found()))
  }

  proof_only(false)
}
