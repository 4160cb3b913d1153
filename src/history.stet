// A history is what a tester saw: transactions that append to lists and read them back. It's in no
// particular order.
import json { Json }

// `unknown` is for a transaction that timed out or lost its connection, and so may have committed.
pub type Outcome = committed | failed | unknown

pub type Name = Text where 1 <= it.size <= 200

pub data Append { list: Name, value: Int }

// What a read returned only counts if its transaction committed.
pub data Read { list: Name, values: List<Int> }

pub type Operation = append(Append) | read(Read)
pub Operation is Json { tag = :member("type") }

pub data Transaction is Json { id: Name, outcome: Outcome, operations: List<Operation> }

// An operation, by its transaction's position in the history and its own in that transaction.
pub data Place is Json { transaction: Int, operation: Int }

pub fn operation_at(history: [Transaction], place: Place) -> read Operation? {
  (try history.get(place.transaction)).operations.get(place.operation)
}

// Finds an append of a value that an earlier one gave to the same list. A history that has one is
// no use, since a read of that value doesn't say which transaction it saw.
pub fn repeated_append(history: [Transaction]) -> Place? {
  var seen = Set<Append>()
  for t, transaction in history {
    for o, operation in transaction.operations {
      :append(append) = operation else continue
      if seen.has(append) { return Place { transaction: t, operation: o } }
      seen.add(append)
    }
  }

  none
}

// Finds a transaction that has an earlier one's id.
pub fn repeated_id(history: [Transaction]) -> Int? {
  var seen = Set<Text>()
  for t, transaction in history {
    if seen.has(transaction.id) { return t }
    seen.add(transaction.id)
  }

  none
}
