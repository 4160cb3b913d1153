// Draws small histories for tests, with every kind of anomaly.
import random
import ./history { Append, Operation, Outcome, Read, Transaction }

pub type Lists = Map<Text, List<Int>>

// A few transactions on a database that sometimes serves an old snapshot, keeps a failed write or
// garbles a read. They're logged in any order.
pub fn sloppy_history(edit rng: random.Rng) -> List<Transaction> {
  var versions: List<Lists> = [Map()], transactions = List<Transaction>()
  for t in 0..3 + rng.below(4) {
    var latest = versions[versions.size - 1], operations = List<Operation>()
    version = if rng.below(3) > 0 { rng.below(versions.size) } else { versions.size - 1 }
    var snapshot = copy versions[version]
    for o in 0..2 + rng.below(3) {
      list = "k{rng.below(3)}"
      if rng.below(2) == 0 {
        operations.push(:append(Append { list, value: 4 * t + o }))
        snapshot.get_or_insert(list, []).push(4 * t + o)
        latest.get_or_insert(list, []).push(4 * t + o)
      } else {
        values = garble(edit rng, snapshot.get_or_insert(list, []))
        operations.push(:read(Read { list, values }))
      }
    }

    // The chance, in sixes, that the transaction takes effect.
    (outcome, chance) = match rng.below(6) {
      0 => (Outcome.failed, 2)
      1 | 2 => (Outcome.unknown, 3)
      else => (Outcome.committed, 6)
    }

    if rng.below(6) < chance { versions.push(latest) }
    if rng.below(20) == 0 { operations.reverse() }
    transactions.push(Transaction { id: "T{t}", outcome, operations })
  }

  rng.shuffle(edit transactions)
  transactions
}

fn garble(edit rng: random.Rng, take values: List<Int>) -> List<Int> {
  if values.is_empty() { return values }
  position = rng.below(values.size)
  match rng.below(30) {
    0 => _ = values.remove(position)
    1 => values.swap(0, position)
    2 => values.push(values[position])
    else => {}
  }

  values
}
