// Puts evidence into sentences, so that a reader needn't follow its places by hand.
import ./checker { Evidence, Example, Kind, Step }
import ./history { Operation, Place, Transaction }
import ./levels { Isolation }

// The level has to forbid the evidence's kind.
pub fn sentences(evidence: Evidence, isolation: Isolation) -> List<Text> {
  (facts, serial_conclusion) = serial_argument(evidence.example)
  conclusion = match isolation {
    :read_committed =>
      "This breaks read committed isolation, because {broken_promise(evidence.kind())}"
    :snapshot => "This breaks snapshot isolation, because {broken_promise(evidence.kind())}"
    :serializable => serial_conclusion
  }

  facts + [conclusion]
}

// What the evidence shows, and then why no serial order explains that.
fn serial_argument(example: Example) -> (List<Text>, Text) {
  transactions = example.transactions
  match example.anomaly {
    // The checker's way to say that a read repeats a value is that its append came before itself.
    :cycle(cycle)
      if cycle.steps is [step] and step.before == step.after and step.seen_by is some(seen) => (
        ["{describe(transactions, seen)} has {describe(transactions, step.before)} twice."],
        "That value was only appended once, so no serial order explains this.",
      )
    :cycle(cycle) => (
      cycle.steps.map(step => step_sentence(transactions, step)),
      if cycle.steps.size == 1 {
        "That contradicts the transaction's own order of operations."
      } else {
        "No transaction can come before itself, so no serial order explains this."
      },
    )
    :aborted_read(found) => (
      ["{describe(transactions, found.read)} saw {describe(transactions, found.append)}."],
      "{transactions[found.append.transaction].id} failed, so no serial order explains this.",
    )
  }
}

// A weaker level promises no serial order, so its vendor is told what it does promise.
fn broken_promise(kind: Kind) -> Text {
  match kind {
    :aborted_read => "that append's transaction failed, and a failed transaction's appends are "
      + "never shown to another."
    :internal => "a transaction's appends take effect once each and in its own order, and each of "
      + "its reads has its earlier appends and none of its later ones."
    :write_cycle => "transactions commit one at a time, each with all of its appends. So each of "
      + "these committed before the next, and one would have had to commit before itself."
    :circular_flow => "nobody else sees a transaction's appends until it commits. So each of these "
      + "committed before the next, and one would have had to commit before itself."
    :torn_read => "a read has all that was committed to its list at one moment. So what it saw was "
      + "committed before what it missed, and one of these would have had to commit before itself."
    :lost_update => "when two transactions append to one list, one has to commit before the other "
      + "takes its snapshot, and neither of these can have done so."
    :read_skew => "a transaction's snapshot has all that was committed before it was taken. The "
      + "other steps put the missed append's commit before the snapshot that lacks it."
    :long_fork => "transactions commit one at a time, and a snapshot has all that was committed "
      + "before it was taken. These snapshots disagree about the order of the commits."
    :write_skew => panic("only `serializable` forbids it")
  }
}

fn step_sentence(transactions: [Transaction], step: Step) -> Text {
  reason = if step.seen_by is some(place) {
    "{describe(transactions, place)} has them in that order"
  } else if operation(transactions, step.before) is :read(_) {
    "the read lacks that value"
  } else {
    "the read has that value"
  }

  (before, after) = (describe(transactions, step.before), describe(transactions, step.after))
  "{before} came before {after}, because {reason}."
}

fn describe(transactions: [Transaction], place: Place) -> Text {
  Transaction { id, operations, .. } = transactions[place.transaction]
  match operation(transactions, place) {
    :append(append) => "{id}'s append of {append.value} to {append.list}"
    :read(seen) => {
      read_count = operations.count(other => other is :read(it) and it.list == seen.list)
      which = if read_count > 1 { " (operation {place.operation})" } else { "" }
      "{id}'s read of {seen.list}{which}"
    }
  }
}

fn operation(transactions: [Transaction], place: Place) -> read Operation {
  history.operation_at(transactions, place) else panic("the checker has found this place")
}
