// The tester's routes for logs. Each upload is a run.
import codec
import error
import json { Json }
import sha256
import server/http { Created, Reply, Request, Response, Staff }
import server/verbs { Verbs }
import ./history { Transaction }
import ./state { database, Run, Title }

const large_log = http.Options { max_body: 32 << 20, memory: 1 << 30, time_limit: 120s }

pub fn add_routes(edit router: http.Router<Text>) {
  router.with(large_log, group => group.write("POST /runs", upload))
}

data Upload is Json { database: Title, transactions: List<Transaction> }

data RunView is Json {
  id: Text,
  database: Text,
  uploaded_at: Moment,
  log_sha256: Text,
  transaction_count: Int,
}

fn view(id: Str, run: Run) -> RunView {
  RunView {
    id,
    database: run.database,
    uploaded_at: run.uploaded_at,
    log_sha256: run.log_sha256,
    transaction_count: run.transaction_count,
  }
}

fn upload(tester: Staff<Text>, request: Request, body: http.Body, log: Upload) -> Response {
  log_sha256 = request.compute(() => {
    refuse_repeats(log.transactions)
    codec.hex(sha256.sha256(body.bytes))
  })

  database.write(request, tester, (state, tx) => {
    id = tx.new_id()
    run = Run {
      database: log.database,
      uploaded_at: tx.now,
      log_sha256,
      transaction_count: log.transactions.size,
    }

    state.runs.insert(id, run)
    Created(view(id, run)).respond()
  })
}

fn refuse_repeats(transactions: [Transaction]) {
  if history.repeated_id(transactions) is some(t) {
    refusal = error.bad_request("is the id of an earlier transaction", code: "repeated_id")
    fail error.with_field(refusal, "transactions[{t}].id")
  }

  if history.repeated_append(transactions) is some(place) {
    refusal = error.bad_request("was already appended to that list", code: "repeated_append")
    field = "transactions[{place.transaction}].operations[{place.operation}].value"
    fail error.with_field(refusal, field)
  }
}
