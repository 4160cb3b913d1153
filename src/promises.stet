// What it means for a database that keeps a level to have given a history. None of this runs. Like
// serial.stet, it's what the checker is proved against, and says nothing of steps, cycles or kinds.
import ./history { Transaction }
import ./levels { Isolation }
import ./serial { contents, fits_outcomes }

// `order` lists the transactions that took effect, as they committed. For each operation of each
// transaction, `moments` says how many had committed at the moment that it looked at its list.
pub spec fn explains_at(
  isolation: Isolation,
  transactions: [Transaction],
  order: [Int],
  moments: [List<Int>],
) -> Bool {
  match isolation {
    :read_committed => reads_committed(transactions, order, moments)
    :snapshot => reads_committed(transactions, order, moments)
      and every turn in 0..order.size { has_snapshot(transactions, order, moments, turn) }
    :serializable => serial.explains(transactions, order)
  }
}

pub spec fn moment_of(moments: [List<Int>], transaction: Int, operation: Int) -> Int {
  moments.get(transaction)?.get(operation) else 0
}

// A read returns what was committed to its list at a moment before its transaction commits,
// followed by that transaction's own earlier appends, which are what it would have read if it ran
// alone.
pub spec fn reads_committed(
  transactions: [Transaction],
  order: [Int],
  moments: [List<Int>],
) -> Bool {
  fits_outcomes(transactions, order) and every turn in 0..order.size {
    if transactions[order[turn]].outcome == :committed {
      every done, operation in transactions[order[turn]].operations {
        if operation is :read(seen) {
          moment = moment_of(moments, order[turn], done)
          0 <= moment <= turn
            and seen.values
              == contents(transactions, order, seen.list, moment, 0)
                + contents(transactions, [order[turn]], seen.list, 0, done)
        }
      }
    }
  }
}

// A transaction's operations share one moment. Between that and its commit, nobody else commits an
// append to a list that it appends to.
pub spec fn has_snapshot(
  transactions: [Transaction],
  order: [Int],
  moments: [List<Int>],
  turn: Int,
) -> Bool {
  every done, operation in serial.operations_in(transactions, order, turn) {
    moment = moment_of(moments, order[turn], done)
    0 <= moment <= turn
      and moment == moment_of(moments, order[turn], 0)
      and if operation is :append(append) {
        every other in moment..turn {
          every rival in serial.operations_in(transactions, order, other) {
            if rival is :append(theirs) { theirs.list != append.list }
          }
        }
      }
  }
}

// If `explains_at` were too seldom true, the checker's proof would say little. So here's a write
// skew, which a snapshot explains unless it's on one list, and which read committed explains either
// way.
pub proof fn a_snapshot_allows_write_skew(one: Transaction, other: Transaction) {
  require one.outcome == :committed, other.outcome == :committed

  claim if one.operations is [:read(first_read), :append(first_append)]
      and other.operations is [:read(second_read), :append(second_append)]
      and first_read.values.is_empty()
      and second_read.values.is_empty() {
    explains_at(:read_committed, [one, other], [0, 1], [])
      and explains_at(:snapshot, [one, other], [0, 1], [])
        == (first_append.list != second_append.list)
  }
}
