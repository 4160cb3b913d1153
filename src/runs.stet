// The tester's routes for logs. Each upload is a run.
import codec
import error
import json { Json }
import sha256
import server/http { Created, Reply, Request, Response, Staff }
import server/verbs { Verbs }
import ./analysis
import ./checker { Example }
import ./explanation
import ./history { Transaction }
import ./lifecycle { Prose, Title }
import ./paging { Page, Wanted }
import ./state { database, Invalidation, Run, State }

// Reading the largest log's JSON comes close to the usual limit on CPU time.
const large_log = http.Options { max_body: 32 << 20, memory: 1 << 30, cpu: 10s, time_limit: 120s }

// A log is stored in pieces, since the store blocks everything else while it writes a large row.
const piece_size = 512 << 10

pub fn add_routes(edit router: http.Router<Text>) {
  router.read("GET /runs", list)
  router.read("GET /runs/:id", show)
  router.read("GET /runs/:id/examples", list_examples)
  router.write("POST /runs/:id/invalidate", invalidate)
  router.with(large_log, group => {
    group.write("POST /runs", upload)
    group.read("GET /runs/:id/log", download)
  })
}

data Upload is Json { database: Title, transactions: List<Transaction> }

data RunView is Json {
  id: Text,
  database: Text,
  uploaded_at: Moment,
  log_sha256: Text,
  transaction_count: Int,
  anomaly_count: Int,
  example_count: Int,
  stray_value_count: Int,
  invalidation: Invalidation?,
}

fn view(state: State, id: Str, run: Run) -> RunView {
  RunView {
    id,
    database: run.database,
    uploaded_at: run.uploaded_at,
    log_sha256: run.log_sha256,
    transaction_count: run.transaction_count,
    anomaly_count: run.anomaly_count,
    example_count: state.examples.count_under(id),
    stray_value_count: run.stray_value_count,
    invalidation: run.invalidation,
  }
}

fn upload(tester: Staff<Text>, request: Request, body: http.Body, log: Upload) -> Response {
  (found, log_sha256) = request.compute(() => {
    refuse_repeats(log.transactions)
    (analysis.analyze(log.transactions), codec.hex(sha256.sha256(body.bytes)))
  })

  database.write(request, tester, (state, tx) => {
    id = tx.new_id()
    run = Run {
      database: log.database,
      uploaded_at: tx.now,
      log_sha256,
      transaction_count: log.transactions.size,
      anomaly_count: found.anomaly_count,
      stray_value_count: found.stray_value_count,
    }

    state.runs.insert(id, run)
    for position, piece in body.bytes.chunks(piece_size) {
      state.logs.insert((id, position), copy piece)
    }

    for position, evidence in found.evidence { state.examples.insert((id, position + 1), evidence) }
    Created(view(state, id, run)).respond()
  })
}

fn refuse_repeats(transactions: [Transaction]) {
  if history.repeated_id(transactions) is some(t) {
    refusal = error.bad_request("is the id of an earlier transaction", code: "repeated_id")
    fail error.with_field(refusal, "transactions[{t}].id")
  }

  if history.repeated_append(transactions) is some(place) {
    refusal = error.bad_request("was already appended to that list", code: "repeated_append")
    field = "transactions[{place.transaction}].operations[{place.operation}].value"
    fail error.with_field(refusal, field)
  }
}

fn list(_: Staff<Text>, request: Request, wanted: Wanted) -> Page<RunView> {
  database.read(request, state => {
    rows = state.runs.all().reversed()
    paging.reply(rows.page(wanted.from, wanted.limit, (id, run) => view(state, id, run)))
  })
}

fn show(_: Staff<Text>, request: Request, id: Str) -> RunView {
  database.read(request, state => view(state, id, error.found(state.runs.get(id))))
}

fn download(_: Staff<Text>, request: Request, id: Str) -> Response {
  log = database.read(request, state => {
    if not state.runs.has(id) { fail error.not_found() }
    state.logs.all().under(id).values().join([])
  })

  http.json(200, log.into_text() else panic("it was read as JSON, and so is UTF-8"))
}

data ExampleView { number: Int, evidence: Example, explanation: List<Text> }
data Examples is Json { examples: List<ExampleView> }

fn list_examples(_: Staff<Text>, request: Request, id: Str) -> Examples {
  database.read(request, state => {
    if not state.runs.has(id) { fail error.not_found() }
    Examples {
      examples: state.examples.all()
        .under(id)
        .to_list()
        .map((((_, number), evidence)) => ExampleView {
          number,
          evidence: evidence.example,
          explanation: explanation.sentences(evidence),
        }),
    }
  })
}

data Grounds is Json { reason: Prose }

fn invalidate(tester: Staff<Text>, request: Request, id: Str, grounds: Grounds) -> Response {
  database.write(request, tester, (state, tx) => {
    tx.allow_when_full()  // A retraction can't wait for more space.
    state.invalidate(tx, id, grounds.reason)
    http.json_of(200, view(state, id, error.found(state.runs.get(id))))
  })
}
