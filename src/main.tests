// The ways to run the real server on a simulated network, disk and clock. The scenes that do so are
// in scenes/, which has a file for each subject.
import server/scenarios
import server/verbs { Verbs }
import ./state { Invalidation }

const tester_settings: [Str] = ["TESTER_NAME=tess", "TESTER_PASSWORD=tess password"]

pub fn with_server(scene: fn()) { scenarios.run(main, settings: tester_settings, scene) }

// The scene has to start the server, and can put files on its disk first.
pub fn with_stopped_server(scene: fn()) {
  scenarios.run(main, autostart: false, settings: tester_settings, scene)
}

// After `start(["RELEASE=older"])`, the server's only route is `invalidate_alone`.
pub fn with_either_release(scene: fn()) {
  scenarios.run(either_release, settings: tester_settings, scene)
}

fn either_release() -> u8 {
  if Env.get("RELEASE") != "older" { return main() }
  older_main() catch e { panic("{e}") }
  0
}

fn older_main() {
  with saved_state.Store = saved_state_disk.open(database) {
    config = http.Config { staff_role: tester_role }
    http.serve(
      "127.0.0.1",
      scenarios.port,
      config,
      sign_in,
      http.coded_errors,
      router => router.write("POST /runs/:id/invalidate", invalidate_alone),
      store: database.upkeep(),
    )
  }
}

// As an older release did, this leaves the other runs of its log valid.
fn invalidate_alone(caller: http.Staff<Text>, request: http.Request, id: Str) -> http.Response {
  database.write(request, caller, (state, tx) => {
    tx.skip_proof()
    _ = state.runs.update(id, run => run.invalidation = Invalidation { reason: "old", at: tx.now })
    http.empty(204)
  })
}
