// The routes for findings.
import format
import json { Json }
import server/http { Anyone, Created, Reply, Request, Response, SignedIn, Staff }
import server/saved_state { Tx }
import server/verbs { Verbs }
import ./lifecycle { Prose }
import ./paging { Page, Wanted }
import ./reports { Heading }
import ./room
import ./state { database, signed_in, State, the_public, Viewer, Wording, writer }

// In older data each of 200 revisions can have 50 long replies, which is 1.2 GB of JSON.
const large_report = http.Options { memory: 4 << 30, cpu: 20s }

pub fn add_routes(edit router: http.Router<Text>) {
  router.read("GET /findings", list)
  router.write("POST /findings", draft)
  router.write("PUT /findings/:id", revise)
  router.write("DELETE /findings/:id", discard)
  router.write("POST /findings/:id/preview", open_preview)
  router.write("POST /findings/:id/replies", reply)
  router.write("POST /findings/:id/publish", publish)
  router.read("GET /publications", list_published)
  router.with(large_report, group => {
    group.read("GET /findings/:id", show)
    group.read("GET /publications/:id", show_published)
  })
}

fn list(caller: SignedIn<Text>, request: Request, wanted: Wanted) -> Page<Heading> {
  database.read(request, state => reports.headings(state.dossiers(signed_in(caller), wanted)))
}

fn show(caller: SignedIn<Text>, request: Request, id: Str) -> Response {
  send_report(request, signed_in(caller), id)
}

// The JSON is written inside the read, so that other requests are served in the meantime.
fn send_report(request: Request, viewer: Viewer, id: Str) -> Response {
  database.read(request, state => http.json_of(200, reports.report(state, viewer, id)))
}

fn heading_after(state: State, tx: Tx, id: Str) -> Heading {
  reports.heading(state.dossier(writer(tx), id))
}

// `vendor` is an account's id and not its name, since anyone can join under a vendor's name.
data NewFinding is Json { vendor: Text, wording: format.Flat<Wording> }

fn draft(tester: Staff<Text>, request: Request, new: NewFinding) -> Response {
  room.write(request, tester, (state, tx) => {
    id = state.draft(edit tx, new.vendor, new.wording.value)
    Created(heading_after(state, tx, id)).respond()
  })
}

fn revise(tester: Staff<Text>, request: Request, id: Str, wording: Wording) -> Response {
  room.write(request, tester, (state, tx) => {
    state.revise(tx, id, wording)
    http.json_of(200, heading_after(state, tx, id))
  })
}

fn discard(tester: Staff<Text>, request: Request, id: Str) -> Response {
  room.write_even_if_short(request, tester, (state, tx) => {
    state.discard(tx, id)
    http.empty(204)
  })
}

fn open_preview(tester: Staff<Text>, request: Request, id: Str) -> Response {
  room.write(request, tester, (state, tx) => {
    state.open_preview(tx, id)
    http.json_of(200, heading_after(state, tx, id))
  })
}

data NewReply is Json { revision: Int, text: Prose }

fn reply(
  caller: SignedIn<Text>,
  request: Request,
  id: Str,
  body: http.Body,
  sent: http.Later<NewReply>,
) -> Response {
  new = sent.read()
  room.write_large_even_if_short(request, body, caller, (state, tx) => {
    state.reply(edit tx, id, new.revision, new.text)
    Created(heading_after(state, tx, id)).respond()
  })
}

fn publish(tester: Staff<Text>, request: Request, id: Str) -> Response {
  room.write_even_if_short(request, tester, (state, tx) => {
    state.publish(tx, id)
    http.json_of(200, heading_after(state, tx, id))
  })
}

fn list_published(_: Anyone, request: Request, wanted: Wanted) -> Page<Heading> {
  database.read(request, state => reports.headings(state.publications(wanted)))
}

fn show_published(_: Anyone, request: Request, id: Str) -> Response {
  send_report(request, the_public(), id)
}
