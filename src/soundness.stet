// The proof that the checker never accuses a database of breaking a level that it kept. This has
// the theorem, and what its two cases share. They're in serial_soundness.stet and
// concurrent_soundness.stet.
part of checker

// No database that keeps a level could have given an example that passes at that level. That covers
// every order of commits, and so every guess at which of the unknown transactions took effect.
pub proof fn no_database_gives_example(
  example: Example,
  isolation: Isolation,
  order: [Int],
  moments: [List<Int>],
) {
  require passes(example, isolation)

  claim not explains_at(isolation, example.transactions, order, moments)

  no_database_gives(example.transactions, example.anomaly, isolation, order, moments)
}

// The same goes for any history, such as a whole log, that has such an anomaly.
pub proof fn no_database_gives(
  transactions: [Transaction],
  anomaly: Anomaly,
  isolation: Isolation,
  order: [Int],
  moments: [List<Int>],
) {
  require history.appends_are_unique(transactions), is_violation(transactions, anomaly, isolation)

  claim not explains_at(isolation, transactions, order, moments)

  if isolation is :serializable {
    no_order_explains(transactions, anomaly, order)
  } else {
    no_moments_explain(transactions, anomaly, isolation, order, moments)
  }
}

// ## What both cases use

// When an operation runs. The turn is -1 if its transaction never does.
spec fn instant_of(order: [Int], place: Place) -> Instant {
  Instant { turn: order.find_where(t => t == place.transaction) else -1, done: place.operation }
}

spec fn runs(order: [Int], place: Place) -> Bool { instant_of(order, place).turn >= 0 }

spec fn list_at(transactions: [Transaction], order: [Int], list: [u8], place: Place) -> [Int] {
  now = instant_of(order, place)
  contents(transactions, order, list, now.turn, now.done)
}

// If a list has an append's value, the append ran earlier, when the list was just that long.
proof fn value_has_source(
  transactions: [Transaction],
  order: [Int],
  writer: Place,
  now: Instant,
  position: Int,
) {
  require history.appends_are_unique(transactions)
  require every i in 0..order.size {
    every j in 0..i { order[i] != order[j] }
  }

  claim if append_at(transactions, writer) is some(append)
      and contents(transactions, order, append.list, now.turn, now.done).get(position)
        == some(append.value) {
    runs(order, writer)
      and is_earlier(instant_of(order, writer), now)
      and list_at(transactions, order, append.list, writer).size == position
  }

  if append_at(transactions, writer) is some(append)
      and contents(transactions, order, append.list, now.turn, now.done).get(position)
        == some(append.value) {
    then = serial.source(transactions, order, append.list, now, position)
    prove appended(transactions, order, append.list, then.turn, then.done) == some(append.value)
    prove transactions[order[then.turn]].operations[then.done]
      == transactions[writer.transaction].operations[writer.operation]
    prove order[then.turn] == writer.transaction and then.done == writer.operation
    prove instant_of(order, writer) == then
  }
}

// An append that ran before some operation is still in its list at that operation.
proof fn value_is_kept(transactions: [Transaction], order: [Int], writer: Place, later: Place) {
  claim if append_at(transactions, writer) is some(append)
      and runs(order, writer)
      and is_earlier(instant_of(order, writer), instant_of(order, later)) {
    list_at(transactions, order, append.list, later)
        .get(list_at(transactions, order, append.list, writer).size)
      == some(append.value)
  }

  (then, now) = (instant_of(order, writer), instant_of(order, later))
  if append_at(transactions, writer) is some(append)
      and runs(order, writer)
      and is_earlier(then, now) {
    serial.append_stays(transactions, order, append.list, then, now)
  }
}
