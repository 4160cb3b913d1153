// Fills the built server's memory in one way after another, and checks each time that a vendor can
// still log in and answer a preview.
import exec
import web
import ./built { Account, id_in, open_preview, post, reply, send, wording }
import ./logs { write_skew }

const memory = "250M"
const longest = "a".repeat(20_000)

// The last two take the most room in a request, and in the store.
const texts: List<Text> = ["No.", longest, "a" + "\u{1}".repeat(19_999), "😀".repeat(20_000)]

// The tester, and the run that her findings cite.
data Desk { api: web.Client, run: Text }

fn Desk.draft(self, vendor: Account, summary: Str) -> web.Response {
  post(@api, "/findings", wording(@run, summary: summary).put("vendor", vendor.id).finish())
}

// Gives that finding a longer summary.
fn Desk.lengthen(self, id: Str) -> web.Response {
  send(@api, "PUT", "/findings/{id}", wording(@run, summary: "a".repeat(3000)).finish())
}

// Sends requests until one finds no room. Each is given its number.
fn until_full(write: fn(Int) -> web.Response) {
  for number in 0..50_000 {
    status = write(number).status
    if status == 507 { return }
    if status >= 300 { panic("a write got {status}") }
  }

  panic("the store never filled up")
}

fn answer_twice(vendor: Account, id: Str, text: Str) {
  statuses = [reply(vendor, id, 1, text), reply(vendor, id, 1, text, "key-{id}")]
  if statuses != [201, 201] { panic("two replies got {statuses[0]} and {statuses[1]}") }
}

fn expect_two_replies(vendor: Account, id: Str, text: Str) {
  report = vendor.api.get("/findings/{id}").json()
  saved = report.at("replies").items().map(it => copy it.at("text").text())
  if saved != [text, text] { panic("the report hasn't just those two replies") }
}

// Acme's previews that have yet to be answered, and what each of the others was told.
data Previews { open: List<Text>, answered: Map<Text, Text> = Map() }

// Acme logs in, and sends each kind of reply twice.
fn Previews.answer_some(edit self) {
  acme = built.log_in("acme")
  for text in texts {
    id = @open.pop() else panic("there are enough previews")
    answer_twice(acme, id, text)
    @answered[id] = text
  }
}

fn main() {
  var server = built.start(memory)
  (tess, acme, bolt) = (built.tester_client(), built.join("acme"), built.join("bolt"))
  _ = built.join("stranger")
  run = id_in(post(tess, "/runs", write_skew))
  var previews = Previews {
    open: List.filled_by(7 * texts.size, _ => open_preview(tess, acme, wording(run))),
  }

  others = List.filled_by(2000, _ => open_preview(tess, bolt, wording(run)))
  desk = Desk { api: tess, run }

  // A small write may still find room after a large one hasn't.
  until_full(_ => desk.draft(acme, longest))
  previews.answer_some()
  until_full(_ => desk.draft(acme, "a".repeat(3000)))
  previews.answer_some()
  until_full(number => desk.lengthen(others[number]))
  previews.answer_some()
  until_full(_ => post(desk.api, "/runs", write_skew))
  previews.answer_some()
  until_full(_ => {
    _ = desk.draft(acme, "Skew")
    post(desk.api, "/login", `{"name": "stranger", "password": "another password"}`)
  })

  previews.answer_some()
  for id in others[1900..] { answer_twice(bolt, id, "😀".repeat(20_000)) }
  previews.answer_some()

  _ = exec.stop(server, :kill, 0s)
  server = built.start(memory)
  previews.answer_some()
  for id, text in previews.answered {
    expect_two_replies(acme, id, text)
    if reply(bolt, id, 1, longest) != 404 { panic("another vendor's reply didn't get 404") }
  }

  built.stop(server)
}
