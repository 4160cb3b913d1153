// Keeps the last of the store's memory for vendors to log in with, since they have to before they
// can reply.
//
// The store is full at 75% of the memory limit, and takes logins until 77%. It would let the
// tester's changes and strangers' logins use that up, so they're stopped halfway.
import error
import serving

// Memory can't be measured inside a change, so a handler does that first.
pub type Room { is_short: Bool }

pub fn measure() -> Room { Room { is_short: serving.lasts_past(76, 0) } }

// Call this last in a change that adds to memory, so that a repeat or another refusal comes first.
pub fn Room.check_spare(self) {
  if @is_short {
    refusal = error.new_with_cause(507, "memory is kept for vendors", :no_memory, code: "memory")
    fail error.with_client_message(refusal, "there's no room to save it")
  }
}
