// The terms and the lemma by which shrinking is proved to give a true excerpt. `appends` is always
// those that the excerpt keeps.
part of shrinking

spec fn has_appends(appends: [Append], transaction: Transaction, positions: [Int]) -> Bool {
  every o in positions {
    if transaction.operations.get(o) is some(:append(append)) { appends.has(append) }
  }
}

spec fn has_only(transaction: Transaction, appends: [Append]) -> Bool {
  every operation in transaction.operations {
    if operation is :append(append) { appends.has(append) }
  }
}

spec fn keeps_values(shown: Operation, whole: Operation, appends: [Append]) -> Bool {
  every append in appends {
    if whole is :read(seen) and seen.list == append.list and seen.values.has(append.value) {
      shown is :read(few) and few.values.has(append.value)
    }
  }
}

spec fn is_true_to(long_reads: LongReads, transactions: [Transaction]) -> Bool {
  every (place, appends), shown in long_reads {
    history.operation_at(transactions, place) is some(whole)
      and is_short_for(shown, whole)
      and keeps_values(shown, whole, appends)
  }
}

spec fn is_cut_at(
  shown: Transaction,
  original: Transaction,
  positions: [Int],
  appends: [Append],
) -> Bool {
  shown.id == original.id
    and shown.outcome == original.outcome
    and shown.operations.size == positions.size
    and every o, position in positions {
      original.operations.get(position) is some(whole)
        and is_short_for(shown.operations[o], whole)
        and keeps_values(shown.operations[o], whole, appends)
    }
}

proof fn cut_is_true(
  shown: Transaction,
  original: Transaction,
  positions: List<Int>,
  appends: [Append],
  example: [Transaction],
) {
  require is_cut_at(shown, original, positions, appends), is_rising(positions)
  require every transaction in example { has_only(transaction, appends) }
  claim excerpts.is_cut_from(shown, original, example)
}
