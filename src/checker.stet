// The checker decides whether an example shows that a database broke an isolation level. The
// example has to have no flaw, and be of a kind that the level forbids. The checker looks at
// nothing else, and shares no reasoning with the search that proposes one. soundness.stet proves
// that it never accuses a database wrongly, at any level.
part concurrent_soundness, kinds, serial_soundness, soundness

import json { Json }
import server/store
import ./history { Append, Place, Read, Transaction, operation_at }
import ./levels { Isolation, forbids }
import ./promises { explains_at, reads_committed }
import ./serial { Instant, appended, contents, explains, is_earlier }

// Says that one operation ran before another on the same list. There are three ways to know that:
// - An append is before a read that saw its value.
// - A read is before an append whose value it lacks, since lists only grow.
// - An append is before another if the read at `seen_by` has their values in that order.
pub data Step { before: Place, after: Place, seen_by: Place? = none }

pub const max_steps = 100

// Each step ends in the transaction where the next one begins, and the last leads to the first.
pub data Cycle { steps: List<Step> } where steps.size <= max_steps

// A committed read saw what a failed transaction appended.
pub data AbortedRead { append: Place, read: Place }

pub type Anomaly = cycle(Cycle) | aborted_read(AbortedRead)
pub Anomaly is Json { tag = :member("type") }

pub data Example is Json { transactions: List<Transaction>, anomaly: Anomaly }

// An example that has passed the checker.
pub type Evidence { pub readonly example: Example }
  // allow(slow-guard): only the store reads this type, and it's given 300 operations at most.
  claim history.ids_are_unique(@example.transactions)
  // allow(slow-guard): the same.
  claim history.appends_are_unique(@example.transactions)
  claim anomaly_flaw(@example.transactions, @example.anomaly) is none

pub Evidence is store.Row

pub type Flaw =
  | repeated_id
  | repeated_append
  | not_a_cycle
  | unforced_step
  | not_an_aborted_read
  | allowed_kind

pub Flaw is Json

pub fn verify(take example: Example) -> Evidence {
  claim succeeds == (flaw(old example.transactions, old example.anomaly) is none)
  claim if succeeds { result.example == old example }

  if flaw(example.transactions, example.anomaly) is some(found) { fail found }
  Evidence { example }
}

// What `verify` accepts passes at `serializable`. A weaker level may allow its kind.
pub spec fn passes(example: Example, isolation: Isolation) -> Bool {
  history.ids_are_unique(example.transactions)
    and history.appends_are_unique(example.transactions)
    and is_violation(example.transactions, example.anomaly, isolation)
}

// The same, for transactions that are already known to append no value twice.
pub spec fn is_violation(
  transactions: [Transaction],
  anomaly: Anomaly,
  isolation: Isolation,
) -> Bool {
  anomaly_flaw(transactions, anomaly) is none and forbids(isolation, kind_of(transactions, anomaly))
}

// Returns why `anomaly` shows nothing about these transactions, or none if it holds.
pub fn flaw(transactions: [Transaction], anomaly: Anomaly) -> Flaw? {
  claim (result is none)
    == (history.ids_are_unique(transactions)
      and history.appends_are_unique(transactions)
      and anomaly_flaw(transactions, anomaly) is none)

  if history.repeated_id(transactions) is not none { return :repeated_id }
  if history.repeated_append(transactions) is not none { return :repeated_append }
  anomaly_flaw(transactions, anomaly)
}

// The same, for transactions that are already known to append no value twice.
pub fn anomaly_flaw(transactions: [Transaction], anomaly: Anomaly) -> Flaw? {
  claim never panics
  claim terminates

  match anomaly {
    :cycle(cycle) => {
      if not is_closed(cycle.steps) { return :not_a_cycle }
      if not cycle.steps.all(step => is_forced(transactions, step)) { return :unforced_step }
    }
    :aborted_read(found) => if not is_aborted_read(transactions, found) {
      return :not_an_aborted_read
    }
  }

  none
}

fn is_closed(steps: [Step]) -> Bool {
  last = steps.last() else return false
  if last.after.transaction != steps[0].before.transaction { return false }

  // A cycle of one step is a transaction that contradicts the order of its own operations.
  if steps.size == 1 { return last.after.operation <= last.before.operation }

  for i, step in steps {
    if step.before.transaction == step.after.transaction { return false }
    if i > 0 and steps[i - 1].after.transaction != step.before.transaction { return false }
  }

  true
}

// A step begins at a committed read, or at an append that one saw. So each transaction in a cycle
// is shown to have taken effect, even if its outcome is unknown.
fn is_forced(transactions: [Transaction], step: Step) -> Bool {
  if has_failed(transactions, step.before) { return false }

  match (append_at(transactions, step.before), append_at(transactions, step.after), step.seen_by) {
    (some(append), none, none) =>
      committed_read_at(transactions, step.after) is some(seen) and saw(seen, append)
    (none, some(append), none) =>
      committed_read_at(transactions, step.before) is some(seen) and missed(seen, append)
    (some(first), some(second), some(place)) =>
      committed_read_at(transactions, place) is some(seen) and saw_in_order(seen, first, second)
    else => false
  }
}

fn is_aborted_read(transactions: [Transaction], found: AbortedRead) -> Bool {
  append = append_at(transactions, found.append) else return false
  seen = committed_read_at(transactions, found.read) else return false
  has_failed(transactions, found.append) and saw(seen, append)
}

fn saw(seen: Read, append: Append) -> Bool {
  seen.list == append.list and seen.values.has(append.value)
}

fn missed(seen: Read, append: Append) -> Bool {
  seen.list == append.list and not seen.values.has(append.value)
}

fn saw_in_order(seen: Read, first: Append, second: Append) -> Bool {
  if seen.list != first.list or seen.list != second.list { return false }
  position = seen.values.find(first.value) else return false
  seen.values[position + 1..].has(second.value)
}

fn has_failed(transactions: [Transaction], place: Place) -> Bool {
  transactions.get(place.transaction)?.outcome == :failed
}

fn append_at(transactions: [Transaction], place: Place) -> read Append? {
  if operation_at(transactions, place) is some(:append(append)) { append } else { none }
}

fn committed_read_at(transactions: [Transaction], place: Place) -> read Read? {
  if transactions.get(place.transaction)?.outcome != :committed { return none }
  if operation_at(transactions, place) is some(:read(seen)) { seen } else { none }
}
