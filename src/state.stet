// The stored data, and the rules that every change to it has to follow.
import server/saved_state { Tx }
import server/store
import ./checker { Evidence }

// The role of the tester's account. Everyone else's is 0.
pub const tester_role = 1

pub type Title = Text where not it.is_blank() and it.char_count() <= 200

// One uploaded log.
pub data Run {
  database: Title,
  uploaded_at: Moment,
  log_sha256: Text,
  transaction_count: Size,
  anomaly_count: Int,
  stray_value_count: Int,
}

pub type State {
  pub runs: store.Table<Text, Run> = store.Table(),
  pub logs: store.Table<Text, List<u8>, store.OnDisk> = store.Table(),  // by run, as uploaded
  pub examples: store.Table<(Text, Int), Evidence> = store.Table(),     // by run and number
}

pub State is store.Tables

pub const database = saved_state.Database<State>.new()

pub State is saved_state.Stored {
  keeps_members = true

  fn rules(before: State, after: State, edit tx: Tx) {
    State { runs, logs, examples } = after  // A new table won't compile until it's listed here.
    is_tester = tx.role >= tester_role

    only_tester = runs.all_changes(before.runs, (_, _, _) => is_tester)
    tx.guard_rule("only the tester changes a run", only_tester)

    fixed = logs.all_changes(before.logs, (id, _, _) => after.is_new_run(before, id))
      and examples.all_changes(before.examples, ((id, _), _, _) => after.is_new_run(before, id))
    tx.guard_rule("a log and its examples come with their run, and never change", fixed)
  }
}

fn State.is_new_run(self, before: State, id: Str) -> Bool {
  @runs.has(id) and not before.runs.has(id)
}
