// What it means for a serial order to explain a history. None of this runs. It's what the checker
// is proved against, so it says nothing of steps or cycles, and calls none of the checker's code.
import ./history { Operation, Transaction }

// `order` lists the transactions that took effect, by their positions in the history. It explains
// the history if running them one at a time, on empty lists, gives each committed read its result.
pub spec fn explains(transactions: [Transaction], order: [Int]) -> Bool {
  fits_outcomes(transactions, order) and every turn in 0..order.size {
    if transactions[order[turn]].outcome == :committed {
      every done, operation in transactions[order[turn]].operations {
        if operation is :read(seen) {
          seen.values == contents(transactions, order, seen.list, turn, done)
        }
      }
    }
  }
}

// Nothing runs twice, each committed transaction runs, and no failed one does. One whose outcome is
// unknown may run or not.
pub spec fn fits_outcomes(transactions: [Transaction], order: [Int]) -> Bool {
  (every t in order {
    0 <= t < transactions.size and transactions[t].outcome != :failed
  })
    and (every i in 0..order.size {
      every j in 0..i { order[i] != order[j] }
    })
    and (every t, transaction in transactions {
      if transaction.outcome == :committed { order.has(t) }
    })
}

// What a list holds once the transactions before `turn` have run, and `done` operations of that
// one.
pub spec fn contents(
  transactions: [Transaction],
  order: [Int],
  list: [u8],
  turn: Int,
  done: Int,
) -> [Int] {
  decreases (turn, done)

  if turn < 0 or (turn == 0 and done <= 0) { return [] }
  if done <= 0 {
    previous = operations_in(transactions, order, turn - 1)
    return contents(transactions, order, list, turn - 1, previous.size)
  }

  earlier = contents(transactions, order, list, turn, done - 1)
  if appended(transactions, order, list, turn, done - 1) is some(value) {
    earlier + [value]
  } else {
    earlier
  }
}

// The value that one operation adds to a list, if it adds any.
pub spec fn appended(
  transactions: [Transaction],
  order: [Int],
  list: [u8],
  turn: Int,
  done: Int,
) -> Int? {
  if operations_in(transactions, order, turn).get(done) is some(:append(append))
      and append.list == list {
    append.value
  } else {
    none
  }
}

pub spec fn operations_in(transactions: [Transaction], order: [Int], turn: Int) -> [Operation] {
  if 0 <= turn < order.size and 0 <= order[turn] < transactions.size {
    transactions[order[turn]].operations
  } else {
    []
  }
}

pub spec data Instant { turn: Int, done: Int }

pub spec fn is_earlier(a: Instant, b: Instant) -> Bool {
  a.turn < b.turn or (a.turn == b.turn and a.done < b.done)
}

// A list keeps each value, at the position where it was appended.
pub proof fn append_stays(
  transactions: [Transaction],
  order: [Int],
  list: [u8],
  then: Instant,
  now: Instant,
) {
  require is_earlier(then, now)
  require appended(transactions, order, list, then.turn, then.done) is not none
  decreases (now.turn, now.done)

  claim contents(transactions, order, list, now.turn, now.done)
      .get(contents(transactions, order, list, then.turn, then.done).size)
    == appended(transactions, order, list, then.turn, then.done)

  previous = just_before(transactions, order, now)
  if is_earlier(then, previous) { append_stays(transactions, order, list, then, previous) }
}

pub spec fn just_before(transactions: [Transaction], order: [Int], now: Instant) -> Instant {
  if now.done > 0 { return Instant { turn: now.turn, done: now.done - 1 } }
  Instant { turn: now.turn - 1, done: operations_in(transactions, order, now.turn - 1).size }
}

// When the value at `position` was appended. Nothing gets into a list in any other way.
pub spec fn source(
  transactions: [Transaction],
  order: [Int],
  list: [u8],
  now: Instant,
  position: Int,
) -> Instant {
  decreases (now.turn, now.done)

  claim if contents(transactions, order, list, now.turn, now.done).get(position) is some(value) {
    is_earlier(result, now)
      and appended(transactions, order, list, result.turn, result.done) == some(value)
      and contents(transactions, order, list, result.turn, result.done).size == position
  }

  if now.turn < 0 or (now.turn == 0 and now.done <= 0) { return now }
  previous = just_before(transactions, order, now)
  if contents(transactions, order, list, previous.turn, previous.done).size <= position {
    previous
  } else {
    source(transactions, order, list, previous, position)
  }
}

// If `explains` were never true, the checker's proof would say nothing. So here's an unknown append
// and a read of it, which are explained by having the append take effect, or by leaving it out.
pub proof fn an_unknown_append_may_go_either_way(writer: Transaction, reader: Transaction) {
  require writer.outcome == :unknown, reader.outcome == :committed

  claim if writer.operations is [:append(append)]
      and reader.operations is [:read(seen)]
      and seen.list == append.list {
    explains([writer, reader], [0, 1]) == (seen.values == [append.value])
      and explains([writer, reader], [1]) == (seen.values.size == 0)
  }
}
