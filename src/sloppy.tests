// Draws histories for tests, with every kind of anomaly.
import random
import ./history { Append, Operation, Outcome, Read, Transaction }
import ./levels { Isolation }

pub type Lists = Map<Text, List<Int>>

// A few transactions on a database that sometimes serves an old snapshot, keeps a failed write or
// garbles a read. They're logged in any order.
pub fn sloppy_history(edit rng: random.Rng) -> List<Transaction> {
  var versions: List<Lists> = [Map()], transactions = List<Transaction>()
  for t in 0..3 + rng.below(4) {
    var latest = versions[versions.size - 1], operations = List<Operation>()
    version = if rng.below(3) > 0 { rng.below(versions.size) } else { versions.size - 1 }
    var snapshot = copy versions[version]
    for o in 0..2 + rng.below(3) {
      list = "k{rng.below(3)}"
      if rng.below(2) == 0 {
        operations.push(:append(Append { list, value: 4 * t + o }))
        snapshot.get_or_insert(list, []).push(4 * t + o)
        latest.get_or_insert(list, []).push(4 * t + o)
      } else {
        values = garble(edit rng, snapshot.get_or_insert(list, []))
        operations.push(:read(Read { list, values }))
      }
    }

    // The chance, in sixes, that the transaction takes effect.
    (outcome, chance) = match rng.below(6) {
      0 => (Outcome.failed, 2)
      1 | 2 => (Outcome.unknown, 3)
      else => (Outcome.committed, 6)
    }

    if rng.below(6) < chance { versions.push(latest) }
    if rng.below(20) == 0 { operations.reverse() }
    transactions.push(Transaction { id: "T{t}", outcome, operations })
  }

  rng.shuffle(edit transactions)
  transactions
}

fn garble(edit rng: random.Rng, take values: List<Int>) -> List<Int> {
  if values.is_empty() { return values }
  position = rng.below(values.size)
  match rng.below(30) {
    0 => _ = values.remove(position)
    1 => values.swap(0, position)
    2 => values.push(values[position])
    else => {}
  }

  values
}

// What a correct database gives at that level, to transactions that overlap with the few before
// them. A few lists are in use at a time, and they're replaced after every 20 transactions.
pub fn correct_history(
  edit rng: random.Rng,
  isolation: Isolation,
  size: Size,
) -> List<Transaction> {
  // Each list's values, with the transaction that appended them.
  var committed = Map<Text, List<(Int, Int)>>(), transactions = List<Transaction>()
  for t in 0..size {
    var began = if isolation is :serializable { t } else { t - rng.below(4) }
    var operations = List<Operation>(), own = List<Append>(), has_conflict = false
    for o in 0..1 + rng.below(4) {
      list = "k{t / 20 + rng.below(3)}"
      if isolation is :read_committed { began = t - rng.below(4) }
      entries = committed.get_or_insert(list, [])
      if rng.below(2) == 0 {
        if entries.any(((writer, _)) => writer >= began) { has_conflict = true }
        own.push(Append { list, value: 4 * t + o })
        operations.push(:append(Append { list, value: 4 * t + o }))
      } else {
        values = entries.filter(((writer, _)) => writer < began).map(((_, value)) => value)
          + own.filter(append => append.list == list).map(append => append.value)
        operations.push(:read(Read { list, values }))
      }
    }

    commits = rng.below(12) > 0 and not (has_conflict and isolation is :snapshot)
    if commits {
      for append in own {
        committed.get_or_insert(append.list, []).push((t, append.value))
      }
    }

    outcome: Outcome = if rng.below(8) == 0 {
      :unknown
    } else if commits {
      :committed
    } else {
      :failed
    }

    transactions.push(Transaction { id: "T{t}", outcome, operations })
  }

  transactions
}

// A small history from any of those databases. A correct one's reads may be garbled afterward.
pub fn mixed_history(edit rng: random.Rng) -> List<Transaction> {
  if rng.below(3) == 0 { return sloppy_history(edit rng) }
  (isolation, size) = (Isolation.all[rng.below(2)], 3 + rng.below(5))
  var transactions = correct_history(edit rng, isolation, size)
  for edit transaction in transactions[..rng.below(size)] {
    for edit operation in transaction.operations {
      if edit operation is :read(seen) { seen.values = garble(edit rng, seen.values) }
    }
  }

  rng.shuffle(edit transactions)
  transactions
}
