// Shrinks an anomaly in a log to a short example, which is proved to be a true excerpt of that log.
part faithfulness

import ./checker { AbortedRead, Anomaly, Cycle, Example, Step }
import ./excerpts { is_excerpt, is_rising, is_short_for, is_subsequence }
import ./history { Append, Operation, Place, Read, Transaction }

// Shrinks the anomalies of one log. A read can be in any number of them, so a long one is only gone
// through once for each set of appends that's kept with it.
pub type Shrinker { pub readonly transactions: [Transaction], long_reads: LongReads = Map() }
  claim is_true_to(@long_reads, @transactions)

// What the read at each place was shortened to, for those appends.
type LongReads = Map<(Place, List<Append>), Operation>

// A read of up to this many values is quick to shorten again, so it isn't worth remembering.
const short_read_size = 100

pub fn Shrinker.new(transactions: [Transaction]) -> Shrinker { Shrinker { transactions } }

// Keeps the operations that the anomaly names, in their own order. A read keeps just the values
// whose appends are kept.
pub fn Shrinker.shrink(edit self, anomaly: Anomaly) -> Example {
  claim is_excerpt(result.transactions, @transactions)

  kept = operations_named(anomaly)
  appends = appends_in(@transactions, kept)
  spec entries = kept.entry_list()
  var shown = List<Transaction>()
  for done in 0..kept.size {
    invariant shown.size == done and every i, entry in entries[..done] {
      @transactions.get(entry.key) is some(original)
        and is_cut_at(shown[i], original, entry.value, appends)
    }

    shown.push(@cut(kept.key_at(done), kept.value_at(done), appends))
  }

  prove every i, entry in entries {
    excerpts.is_cut_from(shown[i], @transactions[entry.key], shown)
  } by {
    cut_is_true(shown[i], @transactions[entry.key], entry.value, appends, shown)
  }

  Example { transactions: shown, anomaly: renumber(anomaly, kept) }
}

fn Shrinker.cut(edit self, t: Int, positions: [Int], appends: List<Append>) -> Transaction {
  claim is_cut_at(result, @transactions[t], positions, appends)

  operations = positions.map(o => @shorten_at(Place { transaction: t, operation: o }, appends))
  Transaction { id: @transactions[t].id, outcome: @transactions[t].outcome, operations }
}

fn Shrinker.shorten_at(edit self, place: Place, appends: List<Append>) -> Operation {
  claim history.operation_at(@transactions, place) is some(whole)
    and is_short_for(result, whole)
    and keeps_values(result, whole, appends)

  operation = @transactions[place.transaction].operations[place.operation]
  if operation is :read(seen) and seen.values.size > short_read_size {
    return @long_reads.get_or_insert_by((place, appends), () => shorten(operation, appends))
  }

  shorten(operation, appends)
}

fn appends_in(transactions: [Transaction], kept: Selection) -> List<Append> {
  claim every t, positions in kept {
    if 0 <= t < transactions.size { has_appends(result, transactions[t], positions) }
  }

  var appends = List<Append>()
  for t, positions in kept {
    for o in positions {
      if transactions[t].operations[o] is :append(append) { appends.push(append) }
    }
  }

  appends
}

// For each transaction, in the order that they're named, the positions of its operations.
type Selection = Map<Int, List<Int>>

fn operations_named(anomaly: Anomaly) -> Selection {
  claim every _, positions in result { is_rising(positions) }

  places: List<Place> = match anomaly {
    :cycle(cycle) => cycle.steps.map(step => step.before)
      + cycle.steps.map(step => step.after)
      + cycle.steps.filter_map(step => step.seen_by)
    :aborted_read(found) => [found.append, found.read]
  }

  var kept: Selection = Map()
  for place in places {
    invariant every _, positions in kept { is_rising(positions) }

    edit positions = kept.get_or_insert(place.transaction, [])
    positions.push_unique(place.operation)
    positions.sort()
  }

  kept
}

fn shorten(operation: Operation, appends: [Append]) -> Operation {
  claim is_short_for(result, operation)
  claim keeps_values(result, operation, appends)

  :read(seen) = operation else return operation
  wanted =
    Set.of(appends.filter_map(append => if append.list == seen.list { append.value } else { none }))

  // Two copies of a value are enough to show that it was repeated.
  var values = List<Int>()
  for at, value in seen.values {
    invariant is_subsequence(values, seen.values[..at])
    invariant every earlier in seen.values[..at] {
      if wanted.has(earlier) { values.has(earlier) }
    }

    if wanted.has(value) and values.count(other => other == value) < 2 { values.push(value) }
  }

  :read(Read { list: seen.list, values })
}

fn renumber(anomaly: Anomaly, kept: Selection) -> Anomaly {
  match anomaly {
    :cycle(cycle) => :cycle(Cycle {
      steps: cycle.steps.map(step => Step {
        before: new_place(step.before, kept),
        after: new_place(step.after, kept),
        seen_by: step.seen_by.map(place => new_place(place, kept)),
      }),
    })
    :aborted_read(found) => :aborted_read(AbortedRead {
      append: new_place(found.append, kept),
      read: new_place(found.read, kept),
    })
  }
}

fn new_place(place: Place, kept: Selection) -> Place {
  Place {
    transaction: kept.keys().find(place.transaction) else panic("it was kept"),
    operation: kept.get(place.transaction)?.find(place.operation) else panic("it was kept"),
  }
}
