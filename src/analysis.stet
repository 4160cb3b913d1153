// Turns a log into short pieces of evidence. The search only proposes, and the checker decides.
part faithfulness

import ./checker { AbortedRead, Anomaly, Cycle, Evidence, Example, Kind, Step, is_violation }
import ./cycles
import ./excerpts { is_excerpt, is_rising, is_short_for, is_subsequence }
import ./history { Append, Operation, Place, Read, Transaction }
import ./leads { Lead }
import ./levels { Isolation, forbids }
import ./timelines

// There's a limit for each kind of anomaly, so that a common one can't hide the others.
const examples_per_kind = 10

pub data Analysis {
  evidence: List<Evidence>,  // cycles from the shortest up, and then aborted reads
  anomaly_count: Int,        // includes those that didn't become evidence
  stray_value_count: Int,
  leads: List<Lead>,
}

pub spec fn has_anomaly(transactions: [Transaction], isolation: Isolation) -> Bool {
  any anomaly: Anomaly { is_violation(transactions, anomaly, isolation) }
}

pub spec fn has_no_repeat(evidence: [Evidence]) -> Bool {
  every later in 0..evidence.size {
    every earlier in 0..later { evidence[earlier].example != evidence[later].example }
  }
}

// Finds what the level forbids. The transactions mustn't repeat an id or an append.
pub fn analyze(transactions: [Transaction], isolation: Isolation = :serializable) -> Analysis {
  claim every evidence in result.evidence {
    is_excerpt(evidence.example.transactions, transactions) and forbids(isolation, evidence.kind())
  }

  claim has_no_repeat(result.evidence)
  claim if not result.evidence.is_empty() { has_anomaly(transactions, isolation) }

  survey = timelines.survey(transactions, isolation)
  tangles = cycles.tangles(survey.timelines, isolation)
  short = cycles.short_cycles(tangles)
  var found = short + survey.contradictions

  // The shortest cycle may be one that a weaker level allows, so each of those has its own search.
  if not tangles.is_empty() or not survey.contradictions.is_empty() {
    for weaker in reverse Isolation.all[..Int(isolation)] {
      found.append(hidden_cycles(transactions, weaker, found))
    }
  }

  // It takes time to work out the groups, and there's no need if each tangle gave a cycle.
  unexplained: List<List<Int>> = if short.size == tangles.size {
    []
  } else {
    cycles.groups_without(survey.timelines, tangles, found)
  }

  found.sort_by(cycle => cycle.steps.size)
  anomalies = found.map(cycle => Anomaly.cycle(cycle))
    + survey.aborted_reads.map(aborted => Anomaly.aborted_read(aborted))
  Analysis {
    evidence: first_of_each_kind(transactions, anomalies, isolation),
    anomaly_count: cycles.group_count(survey.timelines, tangles)
      + survey.contradictions.size
      + survey.aborted_reads.size,
    stray_value_count: survey.stray_value_count,
    leads: leads.earliest(transactions, unexplained, survey.strays),
  }
}

// Cycles that the level forbids, away from the transactions where one is already `known`.
fn hidden_cycles(transactions: [Transaction], isolation: Isolation, known: [Cycle]) -> List<Cycle> {
  var covered = Set<Int>()
  for cycle in known {
    if forbids(isolation, checker.kind_of(transactions, :cycle(cycle))) {
      for step in cycle.steps { covered.add(step.before.transaction) }
    }
  }

  survey = timelines.survey(transactions, isolation)
  var tangles = cycles.tangles(survey.timelines, isolation)
  tangles.retain(tangle => not tangle.has_any(covered))
  cycles.short_cycles(tangles) + survey.contradictions.filter(
    cycle => not cycle.steps.any(step => covered.has(step.before.transaction))
  )
}

// A repeat takes no place. Anomalies that differ in the log may shrink to the same example.
fn first_of_each_kind(
  transactions: [Transaction],
  anomalies: [Anomaly],
  isolation: Isolation,
) -> List<Evidence> {
  claim has_no_repeat(result) and are_borne_out(result, transactions, isolation)

  var counts = Map<Kind, Int>(), kept = List<Evidence>(), long_reads: LongReads = Map()
  for anomaly in anomalies {
    edit count = counts.get_or_insert(checker.kind_of(transactions, anomaly), 0)
    if count == examples_per_kind { continue }
    example = shrink(transactions, anomaly, edit long_reads)
    if kept.any(earlier => earlier.example == example) { continue }
    count += 1
    kept.push(confirm(transactions, anomaly, example, isolation))
  }

  kept
}

// An anomaly is checked against the whole log too, so that shrinking can't invent one.
fn confirm(
  transactions: [Transaction],
  anomaly: Anomaly,
  shrunk: Example,
  isolation: Isolation,
) -> Evidence {
  claim result.example == shrunk and forbids(isolation, result.kind())
  claim is_violation(transactions, anomaly, isolation)

  kind = checker.kind_of(transactions, anomaly)
  if checker.anomaly_flaw(transactions, anomaly) is not none or not forbids(isolation, kind) {
    panic("the search is wrong")
  }

  evidence = checker.verify(shrunk) catch _ { panic("shrinking lost the anomaly") }
  if evidence.kind() != kind { panic("shrinking changed the anomaly") }
  evidence
}

// What each long read was shortened to, for the appends that an example kept. One read can be in
// any number of repeats, and mustn't be gone through for each.
type LongReads = Map<(Place, List<Append>), Operation>

// Keeps the operations that the anomaly names, in their own order. A read keeps just the values
// whose appends are kept.
fn shrink(transactions: [Transaction], anomaly: Anomaly, edit long_reads: LongReads) -> Example {
  proved require is_true_to(long_reads, transactions)
  claim is_excerpt(result.transactions, transactions) and is_true_to(long_reads, transactions)

  kept = operations_named(anomaly)
  appends = appends_in(transactions, kept)
  for t, positions in kept {
    invariant is_true_to(long_reads, transactions)

    for o in positions {
      operation = transactions[t].operations[o]
      if operation is :read(seen) and seen.values.size > 100 {
        key = (Place { transaction: t, operation: o }, appends)
        if not long_reads.has(key) { long_reads[key] = shorten(operation, appends) }
      }
    }
  }

  shown = kept.map((t, positions) => cut(transactions, t, positions, appends, long_reads))

  spec entries = kept.entry_list()
  prove every i, entry in entries {
    excerpts.is_cut_from(shown[i], transactions[entry.key], shown)
  } by {
    cut_is_true(shown[i], transactions[entry.key], entry.value, appends, shown)
  }

  Example { transactions: shown, anomaly: renumber(anomaly, kept) }
}

fn appends_in(transactions: [Transaction], kept: Selection) -> List<Append> {
  claim every t, positions in kept {
    if 0 <= t < transactions.size { has_appends(result, transactions[t], positions) }
  }

  var appends = List<Append>()
  for t, positions in kept {
    for o in positions {
      if transactions[t].operations[o] is :append(append) { appends.push(append) }
    }
  }

  appends
}

fn cut(
  transactions: [Transaction],
  t: Int,
  positions: [Int],
  appends: List<Append>,
  long_reads: LongReads,
) -> Transaction {
  proved require is_true_to(long_reads, transactions)
  claim is_cut_at(result, transactions[t], positions, appends)

  transaction = transactions[t]
  Transaction {
    id: transaction.id,
    outcome: transaction.outcome,
    operations: positions.map(o => {
      long_reads.get((Place { transaction: t, operation: o }, appends))
        else shorten(transaction.operations[o], appends)
    }),
  }
}

// For each transaction, in the order that they're named, the positions of its operations.
type Selection = Map<Int, List<Int>>

fn operations_named(anomaly: Anomaly) -> Selection {
  claim every _, positions in result { is_rising(positions) }

  places: List<Place> = match anomaly {
    :cycle(cycle) => cycle.steps.map(step => step.before)
      + cycle.steps.map(step => step.after)
      + cycle.steps.filter_map(step => step.seen_by)
    :aborted_read(found) => [found.append, found.read]
  }

  var kept: Selection = Map()
  for place in places {
    invariant every _, positions in kept { is_rising(positions) }

    edit positions = kept.get_or_insert(place.transaction, [])
    positions.push_unique(place.operation)
    positions.sort()
  }

  kept
}

fn shorten(operation: Operation, appends: [Append]) -> Operation {
  claim is_short_for(result, operation)
  claim keeps_values(result, operation, appends)

  :read(seen) = operation else return operation
  wanted =
    Set.of(appends.filter_map(append => if append.list == seen.list { append.value } else { none }))

  // Two copies of a value are enough to show that it was repeated.
  var values = List<Int>()
  for at, value in seen.values {
    invariant is_subsequence(values, seen.values[..at])
    invariant every earlier in seen.values[..at] {
      if wanted.has(earlier) { values.has(earlier) }
    }

    if wanted.has(value) and values.count(other => other == value) < 2 { values.push(value) }
  }

  :read(Read { list: seen.list, values })
}

fn renumber(anomaly: Anomaly, kept: Selection) -> Anomaly {
  match anomaly {
    :cycle(cycle) => :cycle(Cycle {
      steps: cycle.steps.map(step => Step {
        before: new_place(step.before, kept),
        after: new_place(step.after, kept),
        seen_by: step.seen_by.map(place => new_place(place, kept)),
      }),
    })
    :aborted_read(found) => :aborted_read(AbortedRead {
      append: new_place(found.append, kept),
      read: new_place(found.read, kept),
    })
  }
}

fn new_place(place: Place, kept: Selection) -> Place {
  Place {
    transaction: kept.keys().find(place.transaction) else panic("it was kept"),
    operation: kept.get(place.transaction)?.find(place.operation) else panic("it was kept"),
  }
}
