// Keeps the last of the store's memory for vendors to log in with, since they have to before they
// can reply. package.stet makes every route's write and login go through here.
import codec
import error
import serving
import sha256
import server/http { Request, Response }
import server/members
import server/saved_state { Author, Draft, Edit }
import ./state { database, State, tester_role }

// The store is full at 75% of the memory limit, and takes logins until 77%. It would let the
// tester's changes and strangers' logins use that up, so they're stopped halfway.
const kept_from_percent = 76

// Memory can't be measured inside a change, so call this first.
fn is_memory_short() -> Bool { serving.lasts_past(kept_from_percent, 0) }

fn no_room() -> error.Error {
  refusal = error.new_with_cause(507, "memory is kept for vendors", :no_memory, code: "memory")
  error.with_client_message(refusal, "there's no room to save it")
}

// Makes a route's change, unless memory is short. That's the last thing to be tested, so that a
// repeat still gets its first response, and any other refusal is the one that's sent.
pub inline fn write(request: Request, by: any Author, change: Edit<State, Response>) -> Response {
  is_short = is_memory_short()
  database.write(request, by, (state, tx) => {
    response = change(edit state, edit tx)
    if is_short { fail no_room() }
    response
  })
}

// For a change that adds next to nothing to memory, or that mustn't wait for room.
pub inline fn write_even_if_short(
  request: Request,
  by: any Author,
  change: Edit<State, Response>,
) -> Response {
  database.write(request, by, change)
}

// While memory is just short of full, the store gives 503 to a write whose body is over 64 KiB.
// This is half of that, for a margin. Stored keys depend on it: if it changed, a retry of an
// earlier request whose size is between the old value and the new would get 409.
const largest_whole_body = 32 << 10

// Like `write_even_if_short`, and it works with a large body too. The store only needs a body to
// tell a repeat from another request, and a digest does as well for that.
pub inline fn write_large_even_if_short(
  request: Request,
  body: http.Body,
  by: any Author,
  change: Edit<State, Response>,
) -> Response {
  digest = codec.hex(sha256.sha256(body.bytes))
  brief = if body.bytes.size > largest_whole_body { request.with_body(digest) } else { request }
  write_even_if_short(brief, by, change)
}

// When memory is short, only the tester and the vendors who have been shown a finding get in.
pub fn log_in(request: Request, login: members.Login) -> Response {
  is_short = is_memory_short()
  members.log_in(request, login, database, (Draft { state, .. }, member) => {
    if is_short and member.role < tester_role and not state.has_shown_findings_to(member.id) {
      fail no_room()
    }

    member.to_response()
  })
}
