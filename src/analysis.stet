// Turns a log into short pieces of evidence. The search only proposes, and the checker decides.
import ./checker { AbortedRead, Anomaly, Cycle, Evidence, Example, Step }
import ./cycles
import ./history { Append, Operation, Place, Read, Transaction }
import ./timelines

// There's a limit for each way of finding an anomaly, so that a common one can't hide the others.
const examples_per_kind = 10

pub data Analysis {
  evidence: List<Evidence>,  // cycles from the shortest up, and then aborted reads
  anomaly_count: Int,        // includes those that didn't become evidence
  stray_value_count: Int,
}

// The transactions mustn't repeat an id or an append.
pub fn analyze(transactions: [Transaction]) -> Analysis {
  survey = timelines.survey(transactions)
  tangles = cycles.tangles(transactions.size, survey.timelines)

  var shortest = List<Cycle>()
  for tangle in tangles {
    if tangle.short_cycle() is some(cycle) { shortest.push(cycle) }
    if shortest.size == examples_per_kind { break }
  }

  contradictions = survey.contradictions.sorted_by(cycle => cycle.steps.size)
  shortest.extend(contradictions.first_items(examples_per_kind))
  shortest.sort_by(cycle => cycle.steps.size)

  anomalies = shortest.map(cycle => Anomaly.cycle(cycle))
    + survey.aborted_reads.first_items(examples_per_kind).map(found => Anomaly.aborted_read(found))
  Analysis {
    evidence: anomalies.map(anomaly => confirm(transactions, anomaly)),
    anomaly_count: tangles.size + survey.contradictions.size + survey.aborted_reads.size,
    stray_value_count: survey.stray_value_count,
  }
}

// An anomaly is checked against the whole log too, so that shrinking can't invent one.
fn confirm(transactions: [Transaction], anomaly: Anomaly) -> Evidence {
  if checker.anomaly_flaw(transactions, anomaly) is not none { panic("the search is wrong") }
  checker.verify(shrink(transactions, anomaly)) catch _ { panic("shrinking lost the anomaly") }
}

// Keeps the operations that the anomaly names, in their own order. A read keeps just the values
// whose appends are kept.
fn shrink(transactions: [Transaction], anomaly: Anomaly) -> Example {
  kept = operations_named(anomaly)
  var appends = Set<Append>()
  for t, positions in kept {
    for o in positions {
      if transactions[t].operations[o] is :append(append) { appends.add(append) }
    }
  }

  Example {
    transactions: kept.map((t, positions) => Transaction {
      id: transactions[t].id,
      outcome: transactions[t].outcome,
      operations: positions.map(o => shorten(transactions[t].operations[o], appends)),
    }),
    anomaly: renumber(anomaly, kept),
  }
}

// For each transaction, in the order that they're named, the positions of its operations.
type Selection = Map<Int, List<Int>>

fn operations_named(anomaly: Anomaly) -> Selection {
  places: List<Place> = match anomaly {
    :cycle(cycle) => cycle.steps.map(step => step.before)
      + cycle.steps.map(step => step.after)
      + cycle.steps.filter_map(step => step.seen_by)
    :aborted_read(found) => [found.append, found.read]
  }

  var kept: Selection = Map()
  for place in places {
    edit positions = kept.get_or_insert(place.transaction, [])
    positions.push_unique(place.operation)
    positions.sort()
  }

  kept
}

fn shorten(operation: Operation, appends: Set<Append>) -> Operation {
  :read(seen) = operation else return operation
  wanted =
    Set.of(appends.filter_map(append => if append.list == seen.list { append.value } else { none }))

  // Two copies of a value are enough to show that it was repeated.
  var values = List<Int>()
  for value in seen.values {
    if wanted.has(value) and values.count(other => other == value) < 2 { values.push(value) }
  }

  :read(Read { list: seen.list, values })
}

fn renumber(anomaly: Anomaly, kept: Selection) -> Anomaly {
  match anomaly {
    :cycle(cycle) => :cycle(Cycle {
      steps: cycle.steps.map(step => Step {
        before: new_place(step.before, kept),
        after: new_place(step.after, kept),
        seen_by: step.seen_by.map(place => new_place(place, kept)),
      }),
    })
    :aborted_read(found) => :aborted_read(AbortedRead {
      append: new_place(found.append, kept),
      read: new_place(found.read, kept),
    })
  }
}

fn new_place(place: Place, kept: Selection) -> Place {
  Place {
    transaction: kept.keys().find(place.transaction) else panic("it was kept"),
    operation: kept.get(place.transaction)?.find(place.operation) else panic("it was kept"),
  }
}
