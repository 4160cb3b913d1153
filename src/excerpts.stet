// What it means for an example to be a true excerpt of a log. None of this runs. It's what
// shrinking is proved against, so it calls none of that code.
import ./history { Operation, Transaction }

pub spec fn is_excerpt(example: [Transaction], log: [Transaction]) -> Bool {
  every shown in example {
    any original in log { is_cut_from(shown, original, example) }
  }
}

// A transaction keeps its id and its outcome, so an unknown one is never shown as failed.
pub spec fn is_cut_from(shown: Transaction, original: Transaction, example: [Transaction]) -> Bool {
  shown.id == original.id
    and shown.outcome == original.outcome
    and any positions: List<Int> { keeps_operations(shown, original, positions, example) }
}

// It has the original's operations at these positions, once each and in their own order.
pub spec fn keeps_operations(
  shown: Transaction,
  original: Transaction,
  positions: [Int],
  example: [Transaction],
) -> Bool {
  positions.size == shown.operations.size
    and is_rising(positions)
    and every o, position in positions {
      original.operations.get(position) is some(whole)
        and is_short_for(shown.operations[o], whole)
        and hides_no_append(shown.operations[o], whole, example)
    }
}

pub spec fn is_rising(positions: [Int]) -> Bool {
  every i in 1..positions.size { positions[i - 1] < positions[i] }
}

// An append is shown as it was. A read may lose values, but gains none and keeps their order.
pub spec fn is_short_for(shown: Operation, whole: Operation) -> Bool {
  match (shown, whole) {
    (:read(few), :read(all)) => few.list == all.list and is_subsequence(few.values, all.values)
    else => shown == whole
  }
}

// A read keeps each value that the example appends. Otherwise it would seem to have missed one.
pub spec fn hides_no_append(shown: Operation, whole: Operation, example: [Transaction]) -> Bool {
  every transaction in example {
    every operation in transaction.operations {
      if operation is :append(append)
          and whole is :read(all)
          and all.list == append.list
          and all.values.has(append.value) {
        shown is :read(few) and few.values.has(append.value)
      }
    }
  }
}

pub spec fn is_subsequence(few: [Int], all: [Int]) -> Bool {
  if few.size == 0 { return true }
  last = all.last() else return false
  is_subsequence(few, all[..all.size - 1])
    or (few[few.size - 1] == last and is_subsequence(few[..few.size - 1], all[..all.size - 1]))
}
