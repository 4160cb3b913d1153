// Who may see which findings. Their table is private, so routes get them only from here.
part of state

// Who is asking. Only this module can make one, so a route can't ask as someone else.
pub check Viewer { is_tester: Bool }

pub fn signed_in(caller: http.SignedIn<Text>) -> Viewer {
  Viewer { is_tester: caller.role >= tester_role }
}

// Whoever a change is made for.
pub fn writer(tx: Tx) -> Viewer { Viewer { is_tester: tx.role >= tester_role } }

// A finding, and all that's shown with it.
pub data Dossier { id: Text, finding: Finding, run: Run }

fn State.reveal_to(self, viewer: Viewer, id: Str, finding: Finding) -> Dossier? {
  if not viewer.is_tester { return none }
  run = @runs.get(finding.content.run) else panic("runs are never removed")
  Dossier { id, finding, run }
}

// A finding that's hidden from the viewer gets 404, as if it didn't exist.
pub fn State.dossier(self, viewer: Viewer, id: Str) -> Dossier {
  error.found(@reveal_to(viewer, id, error.found(@findings.get(id))))
}

// The viewer's own findings, newest first.
pub fn State.dossiers(self, viewer: Viewer, wanted: Wanted) -> store.Page<Dossier> {
  rows = @findings.all().reversed()
  rows.page(wanted.from, wanted.limit, (id, finding) => @reveal_to(viewer, id, finding))
}
