// Tries the built server, with its real limits on memory and CPU time, on the largest reports.
import tasks
import web
import ./built { Account, id_in, post, send, wording }
import ./logs { write_skew }

// No reply takes more room in a report, since JSON takes six bytes for each U+0001.
const longest_reply = "a" + "\u{1}".repeat(19_999)

data Preview { tess: web.Client, vendor: Account, run: Text, id: Text }

fn open_preview() -> Preview {
  (tess, vendor) = (built.tester_client(), built.join("acme"))
  run = id_in(post(tess, "/runs", write_skew))
  id = built.open_preview(tess, vendor, wording(run, "Title 1"))
  Preview { tess, vendor, run, id }
}

// Gives the finding that revision, and replies until one is refused. Returns how many were taken.
fn Preview.fill(self, revision: Int) -> Int {
  _ = id_in(send(@tess, "PUT", "/findings/{@id}", wording(@run, "Title {revision}").finish()))
  var taken = 0
  loop {
    status = built.reply(@vendor, @id, revision, longest_reply)
    if status == 409 { return taken }
    if status != 201 { panic("a reply got {status}") }
    taken += 1
  }
}

fn Preview.expect_report(self, reply_count: Int) {
  report = @vendor.api.request("/findings/{@id}", web.Request { max_body: 1 << 30 }).json()
  var count = 0
  for reply in report.at("replies").items() {
    if reply.at("text").text() != longest_reply { panic("a reply has changed") }
    count += 1
  }

  if count != reply_count { panic("the report has {count} replies") }
}

fn main() {
  var server = built.start(), taken = 0
  preview = open_preview()
  for revision in 1..=200 { taken += preview.fill(revision) }
  _ = tasks.map_index(8, _ => preview.expect_report(taken))
  if taken != 496 { panic("{taken} replies were taken") }

  // Older data can have 2,000 replies in 40 revisions. It now takes this many to get that far.
  for revision in 201..=1000 { taken += preview.fill(revision) }
  _ = tasks.map_index(2, _ => preview.expect_report(taken))

  built.stop(server)
}
