// Puts evidence into sentences, so that a reader needn't follow its places by hand.
import ./checker { Evidence, Step }
import ./history { Operation, Place, Transaction }

pub fn sentences(evidence: Evidence) -> List<Text> {
  transactions = evidence.example.transactions
  match evidence.example.anomaly {
    // The checker's way to say that a read repeats a value is that its append came before itself.
    :cycle(cycle)
      if cycle.steps is [step] and step.before == step.after and step.seen_by is some(seen) => [
        "{describe(transactions, seen)} has {describe(transactions, step.before)} twice.",
        "That value was only appended once, so no serial order explains this.",
      ]
    :cycle(cycle) => {
      var lines = cycle.steps.map(step => step_sentence(transactions, step))
      lines.push(
        if cycle.steps.size == 1 {
          "That contradicts the transaction's own order of operations."
        } else {
          "No transaction can come before itself, so no serial order explains this."
        }
      )

      lines
    }
    :aborted_read(found) => [
      "{describe(transactions, found.read)} saw {describe(transactions, found.append)}.",
      "{transactions[found.append.transaction].id} failed, so no serial order explains this.",
    ]
  }
}

fn step_sentence(transactions: [Transaction], step: Step) -> Text {
  reason = if step.seen_by is some(place) {
    "{describe(transactions, place)} has them in that order"
  } else if operation(transactions, step.before) is :read(_) {
    "the read lacks that value"
  } else {
    "the read has that value"
  }

  (before, after) = (describe(transactions, step.before), describe(transactions, step.after))
  "{before} came before {after}, because {reason}."
}

fn describe(transactions: [Transaction], place: Place) -> Text {
  Transaction { id, operations, .. } = transactions[place.transaction]
  match operation(transactions, place) {
    :append(append) => "{id}'s append of {append.value} to {append.list}"
    :read(seen) => {
      read_count = operations.count(other => other is :read(it) and it.list == seen.list)
      which = if read_count > 1 { " (operation {place.operation})" } else { "" }
      "{id}'s read of {seen.list}{which}"
    }
  }
}

fn operation(transactions: [Transaction], place: Place) -> read Operation {
  history.operation_at(transactions, place) else panic("the checker has found this place")
}
