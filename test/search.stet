// Tries the built server, with its real limits, on large logs that are hard to search.
import json { Json }
import web
import ./built
import ./logs { append, committed, read_of }

data Run is Json { id: Text, anomaly_count: Int }

fn upload(api: web.Client, transactions: [Text], level: Str) -> Run {
  log = `{"database":"ExampleDB","transactions":[` + transactions.join(",") + "]\}"
  api.post("/runs?isolation={level}", :bytes("application/json", log.bytes)).parse_json<Run>()
}

// Returns the run's count, and each example's kind followed by the ids of its transactions.
fn judge(api: web.Client, transactions: [Text], level: Str) -> (Int, List<Text>) {
  run = upload(api, transactions, level)
  examples = api.get("/runs/{run.id}/examples").json()
  shown = examples.at("examples").items().map(example => {
    ids = example.at("evidence").at("transactions").items().map(it => copy it.at("id").text())
    "{example.at("kind").text()} {ids.sorted().join(" ")}"
  })

  (run.anomaly_count, shown)
}

// The same, for a log that a careless search would take a minute or more over.
fn judge_quickly(api: web.Client, transactions: [Text]) -> (Int, List<Text>) {
  started = Clock.monotonic()
  judged = judge(api, transactions, "serializable")
  if Clock.monotonic() - started > 15s { panic("the search was slow") }
  judged
}

// ## Levels

// Each transaction makes a write skew with the one before it, so they're all in one group.
fn chain(has_read_skew: Bool) -> List<Text> {
  var transactions = List<Text>()
  for i in 1..=100_000 {
    var operations: List<Text> = [
      read_of("k{i - 1}", []),
      read_of("k{i + 1}", []),
      append("k{i}", 1),
    ]
    if has_read_skew and i == 50_000 { operations.push(append("p", 1)) }
    transactions.push(committed("T{i}", operations))
  }

  if has_read_skew {
    transactions.push(committed("A", [read_of("p", [1]), append("q", 1)]))
    transactions.push(committed("B", [read_of("q", [1]), read_of("k50000", [])]))
  }

  transactions
}

fn try_levels(api: web.Client) {
  if judge(api, chain(false), "snapshot") != (0, []) { panic("write skew was held against it") }

  for level in ["snapshot", "serializable"] {
    (count, examples) = judge(api, chain(true), level)
    if count != 1 or not examples.has("read_skew A B T50000") { panic("the read skew was hidden") }
  }
}

// ## Reads that disagree

// One very long read, and as many short ones that disagree with it.
fn disagreeing_reads() -> List<Text> {
  size = 300_000
  [
    committed("W", List.filled_by(size + 1, value => append("x", value))),
    committed("A", [read_of("x", List.filled_by(size, value => value))]),
    committed("B", List.filled(size, read_of("x", [size]))),
  ]
}

// This took a minute when each short read was looked up in the long one.
fn try_disagreeing_reads(api: web.Client) {
  (_, examples) = judge_quickly(api, disagreeing_reads())
  if not examples.has("torn_read B W") { panic("the torn read was missed") }
}

// ## Repeated examples

// One aborted read as often as a log has room for, and then another.
fn repeated_aborted_reads() -> List<Text> {
  [
    committed("F", [append("x", 1)]).replace("committed", "failed"),
    committed("P", List.filled(800_000, read_of("x", [1]))),
    committed("Q", [read_of("x", [1])]),
  ]
}

// A repeat is only known once it's shrunk, so every one of these has to be.
fn try_repeats(api: web.Client) {
  if judge_quickly(api, repeated_aborted_reads())
      != (800_001, ["aborted_read F P", "aborted_read F Q"]) {
    panic("an example was repeated or lost")
  }
}

// ## Leads

// One cycle, through as many transactions as a log has room for. Only its last read is stale.
fn very_stale_read() -> List<Text> {
  size = 200_000
  List.filled_by(size, t => {
    var operations: List<Text> = [append("k{t}", 1)]
    if t > 0 { operations.push(read_of("k{t - 1}", [1])) }
    if t == size - 1 { operations.push(read_of("k0", [])) }
    committed("T{t}", operations)
  })
}

fn try_leads(api: web.Client) {
  stale = upload(api, very_stale_read(), "snapshot")
  leads = api.get("/runs/{stale.id}/examples").json().at("leads").json()
  if leads != `[{"type":"group","transaction_count":200000,"first":"T0","last":"T199999"}]` {
    panic("the stale read's group isn't the one lead")
  }
}

fn main() {
  server = built.start()
  api = built.tester_client()
  try_levels(api)
  try_disagreeing_reads(api)
  try_repeats(api)
  try_leads(api)
  built.stop(server)
}
