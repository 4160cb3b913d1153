// A history is what a tester saw: transactions that append to lists and read them back. It's in no
// particular order.
import json { Json }

// `unknown` is for a transaction that timed out or lost its connection, and so may have committed.
pub type Outcome = committed | failed | unknown

pub type Name = Text where 1 <= it.size <= 200

pub data Append { list: Name, value: Int }

// What a read returned only counts if its transaction committed.
pub data Read { list: Name, values: List<Int> }

pub type Operation = append(Append) | read(Read)
pub Operation is Json { tag = :member("type") }

pub data Transaction is Json { id: Name, outcome: Outcome, operations: List<Operation> }

// An operation, by its transaction's position in the history and its own in that transaction.
pub data Place is Json { transaction: Int, operation: Int }

pub fn operation_at(history: [Transaction], place: Place) -> read Operation? {
  (try history.get(place.transaction)).operations.get(place.operation)
}

pub spec fn appends_are_unique(history: [Transaction]) -> Bool {
  every t, transaction in history {
    every o, operation in transaction.operations {
      every u, other in history {
        every p, repeat in other.operations {
          if operation is :append(_) and repeat == operation { t == u and o == p }
        }
      }
    }
  }
}

// Finds an append of a value that an earlier one gave to the same list. A history that has one is
// no use, since a read of that value doesn't say which transaction it saw.
pub fn repeated_append(history: [Transaction]) -> Place? {
  claim (result is none) == appends_are_unique(history)

  var places = Map<Append, Place>()
  for t, transaction in history {
    invariant has_only_earlier(places, history, t, 0)

    for o, operation in transaction.operations {
      invariant every u in 0..t { is_indexed(places, u, history[u].operations) }
      invariant is_indexed(places, t, transaction.operations[..o])
      invariant has_only_earlier(places, history, t, o)

      :append(append) = operation else continue
      place = Place { transaction: t, operation: o }
      if places.get(append) is some(first) {
        prove history[first.transaction].operations[first.operation] == history[t].operations[o]
        return place
      }

      places[append] = place
    }
  }

  none
}

spec fn has_only_earlier(
  places: Map<Append, Place>,
  history: [Transaction],
  t: Int,
  o: Int,
) -> Bool {
  every append, place in places {
    (place.transaction < t or (place.transaction == t and place.operation < o))
      and history.get(place.transaction) is some(transaction)
      and transaction.operations.get(place.operation) is some(:append(found))
      and found == append
  }
}

spec fn is_indexed(places: Map<Append, Place>, t: Int, operations: [Operation]) -> Bool {
  every o, operation in operations {
    if operation is :append(append) {
      places.get(append) is some(place) and place.transaction == t and place.operation == o
    }
  }
}

pub spec fn ids_are_unique(history: [Transaction]) -> Bool {
  every t in 0..history.size {
    every u in 0..t { history[u].id != history[t].id }
  }
}

// Finds a transaction that has an earlier one's id.
pub fn repeated_id(history: [Transaction]) -> Int? {
  claim (result is none) == ids_are_unique(history)

  var seen = Set<Text>()
  for t, transaction in history {
    invariant every id in seen {
      any u in 0..t { history[u].id == id }
    }

    if seen.has(transaction.id) { return t }
    seen.add(transaction.id)
  }

  none
}
