// The tester's routes for logs. Each upload is a run.
import error
import json { Json }
import server/http { Created, Reply, Request, Response, Staff }
import server/verbs { Verbs }
import ./checker { Example, Kind }
import ./explanation
import ./leads { Lead }
import ./levels { Isolation, Promised }
import ./lifecycle { Prose, Title }
import ./paging { Page, Wanted }
import ./room
import ./state { database, Invalidation, Run, State }
import ./uploads

// Reading the largest log's JSON comes close to the usual limit on CPU time.
const large_log = http.Options { max_body: 32 << 20, memory: 1 << 30, cpu: 10s, time_limit: 120s }

pub fn add_routes(edit router: http.Router<Text>) {
  // Only the tester may see a run, its log, its examples or its leads.
  claim before http.Router.adds(_, route, _) { route.entry is :staff }

  router.read("GET /runs", list)
  router.read("GET /runs/:id", show)
  router.read("GET /runs/:id/examples", list_examples)
  router.write("POST /runs/:id/rename", rename)
  router.write("POST /runs/:id/invalidate", invalidate)
  router.with(large_log, group => {
    group.write("POST /runs", upload)
    group.read("GET /runs/:id/log", download)
  })
}

data RunView is Json {
  id: Text,
  database: Text,
  isolation: Isolation,
  uploaded_at: Moment,
  log_sha256: Text,
  transaction_count: Int,
  anomaly_count: Int,
  example_count: Int,
  stray_value_count: Int,
  invalidation: Invalidation?,
}

fn view(state: State, id: Str, run: Run) -> RunView {
  RunView {
    id,
    database: run.database_name(),
    isolation: run.isolation,
    uploaded_at: run.uploaded_at,
    log_sha256: run.log_sha256,
    transaction_count: run.transaction_count,
    anomaly_count: run.anomaly_count,
    example_count: state.examples.count_under(id),
    stray_value_count: run.stray_value_count,
    invalidation: run.invalidation,
  }
}

fn upload(
  tester: Staff<Text>,
  request: Request,
  promised: Promised,
  body: http.Body,
  log: http.Later<uploads.Log>,
) -> Response {
  analyzed = request.compute(() => uploads.analyze(body.bytes, log, promised.isolation))
  room.write(request, tester, (state, tx) => {
    id = state.add_run(edit tx, analyzed)
    Created(view(state, id, error.found(state.runs.get(id)))).respond()
  })
}

fn list(_: Staff<Text>, request: Request, wanted: Wanted) -> Page<RunView> {
  database.read(request, state => {
    rows = state.runs.all().reversed()
    paging.reply(rows.page(wanted.from, wanted.limit, (id, run) => view(state, id, run)))
  })
}

fn show(_: Staff<Text>, request: Request, id: Str) -> RunView {
  database.read(request, state => view(state, id, error.found(state.runs.get(id))))
}

fn download(_: Staff<Text>, request: Request, id: Str) -> Response {
  log = database.read(request, state => {
    if not state.runs.has(id) { fail error.not_found() }
    state.logs.all().under(id).values().join([])
  })

  http.json(200, log.into_text() else panic("it was read as JSON, and so is UTF-8"))
}

data ExampleView { number: Int, kind: Kind, evidence: Example, explanation: List<Text> }
data Examples is Json { examples: List<ExampleView>, leads: List<Lead>? }

fn list_examples(tester: Staff<Text>, request: Request, id: Str) -> Examples {
  database.read(request, state => {
    isolation = error.found(state.runs.get(id)).isolation
    Examples {
      examples: state.examples.all()
        .under(id)
        .to_list()
        .map((((_, number), evidence)) => ExampleView {
          number,
          kind: evidence.kind(),
          evidence: evidence.example,
          explanation: explanation.sentences(evidence, isolation),
        }),
      leads: state.leads_of(tester, id),
    }
  })
}

data NewName is Json { database: Title }

fn rename(tester: Staff<Text>, request: Request, id: Str, new: NewName) -> Response {
  room.write(request, tester, (state, tx) => {
    state.rename(tx, id, new.database)
    http.json_of(200, view(state, id, error.found(state.runs.get(id))))
  })
}

data Grounds is Json { reason: Prose }

fn invalidate(tester: Staff<Text>, request: Request, id: Str, grounds: Grounds) -> Response {
  room.write_even_if_short(request, tester, (state, tx) => {
    tx.allow_when_full()  // A retraction can't wait for more space.
    state.invalidate(tx, id, grounds.reason)
    http.json_of(200, view(state, id, error.found(state.runs.get(id))))
  })
}
