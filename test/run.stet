// Tries the built server, with real sockets and files, on the largest log that it takes.
import exec
import json { Json }
import web
import ./built { start }
import ./logs { append, committed, read_of }

data Run is Json { id: Text, database: Text, transaction_count: Int, example_count: Int }
data Verdict is Json { passes: Bool }

const largest_log = 32 << 20

// A long serial history, and then one transaction that saw half of what the first one did.
fn large_log() -> Text {
  var log = `{"database":"ExampleDB","transactions":[`, t = 0
  log.add(committed("first", [append("a", 1), append("b", 1)]))
  while log.size < largest_log - 1000 {
    list = "k{t / 40}"
    seen = read_of(list, List.filled_by(t % 40, i => i))
    log.add("," + committed("T{t}", [seen, append(list, t % 40)]))
    t += 1
  }

  log.add("," + committed("last", [read_of("a", [1]), read_of("b", [])]) + "]\}")
  log.pad_end(largest_log)
}

fn main() {
  var server = start()
  api = built.tester_client()
  log = large_log()
  run = api.post("/runs", :bytes("application/json", copy log.bytes)).parse_json<Run>()
  if run.transaction_count < 100_000 or run.example_count != 1 { panic("the counts are wrong") }

  _ = api.post_json<Run>("/runs/{run.id}/rename", `{"database":"RenamedDB"}`)

  // The log, its evidence and the new name are really on the disk.
  _ = exec.stop(server, :kill, 0s)
  server = start()
  if api.get("/runs/{run.id}").parse_json<Run>().database != "RenamedDB" {
    panic("the name was lost")
  }

  saved = api.request("/runs/{run.id}/log", web.Request { max_body: largest_log })
  if saved.text() != log { panic("the log has changed") }

  examples = api.get("/runs/{run.id}/examples").json()
  evidence = examples.at("examples").item(0).at("evidence")
  if evidence.at("transactions").items().count() != 2 { panic("the example isn't short") }
  if not api.post_json<Verdict>("/check", evidence.json()).passes { panic("it doesn't pass") }

  built.stop(server)
}
