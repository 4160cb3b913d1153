// Puts evidence into sentences, so that a reader needn't follow its places by hand.
import ./checker { Evidence, Step }
import ./history { Operation, Place, Transaction }

pub fn sentences(evidence: Evidence) -> List<Text> {
  transactions = evidence.example.transactions
  match evidence.example.anomaly {
    :cycle(cycle) => {
      var lines = cycle.steps.map(step => step_sentence(transactions, step))
      lines.push(
        if cycle.steps.size == 1 {
          "That contradicts the transaction's own order of operations."
        } else {
          "No transaction can come before itself, so no serial order explains this."
        }
      )

      lines
    }
    :aborted_read(found) => [
      "{describe(transactions, found.read)} saw {describe(transactions, found.append)}.",
      "{transactions[found.append.transaction].id} failed, so no serial order explains this.",
    ]
  }
}

fn step_sentence(transactions: [Transaction], step: Step) -> Text {
  reason = if step.seen_by is some(place) {
    "{describe(transactions, place)} has them in that order"
  } else if operation(transactions, step.before) is :read(_) {
    "the read lacks that value"
  } else {
    "the read has that value"
  }

  (before, after) = (describe(transactions, step.before), describe(transactions, step.after))
  "{before} came before {after}, because {reason}."
}

fn describe(transactions: [Transaction], place: Place) -> Text {
  id = transactions[place.transaction].id
  match operation(transactions, place) {
    :append(append) => "{id}'s append of {append.value} to {append.list}"
    :read(seen) => "{id}'s read of {seen.list}"
  }
}

fn operation(transactions: [Transaction], place: Place) -> read Operation {
  history.operation_at(transactions, place) else panic("the checker has found this place")
}
