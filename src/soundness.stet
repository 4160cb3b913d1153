// The proof that the checker never accuses a database wrongly.
part of checker

// No serial order explains an example that passes the checker. That covers every order, and so
// every guess at which of the unknown transactions took effect.
pub proof fn no_order_explains_example(example: Example, order: [Int]) {
  require flaw(example.transactions, example.anomaly) is none

  claim not explains(example.transactions, order)

  no_order_explains(example.transactions, example.anomaly, order)
}

// The same goes for any history, such as a whole log, in which an anomaly has no flaw.
pub proof fn no_order_explains(transactions: [Transaction], anomaly: Anomaly, order: [Int]) {
  require history.appends_are_unique(transactions), anomaly_flaw(transactions, anomaly) is none

  claim not explains(transactions, order)

  if explains(transactions, order) {
    match anomaly {
      :cycle(cycle) => {
        prove every step in cycle.steps { goes_forward(order, step) } by {
          step_goes_forward(transactions, order, step)
        }

        no_cycle_goes_forward(order, cycle.steps)
      }
      :aborted_read(found) => seen_append_ran(transactions, order, found.append, found.read)
    }
  }
}

// When an operation runs. The turn is -1 if its transaction never does.
spec fn instant_of(order: [Int], place: Place) -> Instant {
  Instant { turn: order.find_where(t => t == place.transaction) else -1, done: place.operation }
}

spec fn runs(order: [Int], place: Place) -> Bool { instant_of(order, place).turn >= 0 }

spec fn goes_forward(order: [Int], step: Step) -> Bool {
  runs(order, step.before)
    and if runs(order, step.after) {
      is_earlier(instant_of(order, step.before), instant_of(order, step.after))
    }
}

spec fn list_at(transactions: [Transaction], order: [Int], list: [u8], place: Place) -> [Int] {
  now = instant_of(order, place)
  contents(transactions, order, list, now.turn, now.done)
}

proof fn committed_read_is_right(transactions: [Transaction], order: [Int], place: Place) {
  require explains(transactions, order)

  claim if committed_read_at(transactions, place) is some(seen) {
    runs(order, place) and seen.values == list_at(transactions, order, seen.list, place)
  }
}

// If a read has an append's value, the append ran earlier, when the list was just that long.
proof fn value_was_appended(
  transactions: [Transaction],
  order: [Int],
  writer: Place,
  reader: Place,
  position: Int,
) {
  require explains(transactions, order), history.appends_are_unique(transactions)

  claim if append_at(transactions, writer) is some(append)
      and committed_read_at(transactions, reader) is some(seen)
      and seen.list == append.list
      and seen.values.get(position) == some(append.value) {
    runs(order, writer)
      and is_earlier(instant_of(order, writer), instant_of(order, reader))
      and list_at(transactions, order, append.list, writer).size == position
  }

  committed_read_is_right(transactions, order, reader)
  if append_at(transactions, writer) is some(append)
      and committed_read_at(transactions, reader) is some(seen)
      and seen.list == append.list
      and seen.values.get(position) == some(append.value) {
    then = serial.source(transactions, order, append.list, instant_of(order, reader), position)
    prove appended(transactions, order, append.list, then.turn, then.done) == some(append.value)
    prove transactions[order[then.turn]].operations[then.done]
      == transactions[writer.transaction].operations[writer.operation]
    prove order[then.turn] == writer.transaction and then.done == writer.operation
    prove instant_of(order, writer) == then
  }
}

proof fn seen_append_ran(transactions: [Transaction], order: [Int], writer: Place, reader: Place) {
  require explains(transactions, order), history.appends_are_unique(transactions)

  claim if append_at(transactions, writer) is some(append)
      and committed_read_at(transactions, reader) is some(seen)
      and saw(seen, append) {
    runs(order, writer) and is_earlier(instant_of(order, writer), instant_of(order, reader))
  }

  if append_at(transactions, writer) is some(append)
      and committed_read_at(transactions, reader) is some(seen)
      and seen.values.find_where(value => value == append.value) is some(position) {
    value_was_appended(transactions, order, writer, reader, position)
  }
}

// An append that ran before some operation is still in its list at that operation.
proof fn value_is_kept(transactions: [Transaction], order: [Int], writer: Place, later: Place) {
  claim if append_at(transactions, writer) is some(append)
      and runs(order, writer)
      and is_earlier(instant_of(order, writer), instant_of(order, later)) {
    list_at(transactions, order, append.list, later)
        .get(list_at(transactions, order, append.list, writer).size)
      == some(append.value)
  }

  (then, now) = (instant_of(order, writer), instant_of(order, later))
  if append_at(transactions, writer) is some(append)
      and runs(order, writer)
      and is_earlier(then, now) {
    serial.append_stays(transactions, order, append.list, then, now)
  }
}

proof fn step_goes_forward(transactions: [Transaction], order: [Int], step: Step) {
  require explains(transactions, order), history.appends_are_unique(transactions)
  require is_forced(transactions, step)

  claim goes_forward(order, step)

  match (append_at(transactions, step.before), append_at(transactions, step.after), step.seen_by) {
    (some(_), none, none) => seen_append_ran(transactions, order, step.before, step.after)
    (none, some(_), none) => {
      // The read has the whole list, so it would have the value if the append had come first.
      committed_read_is_right(transactions, order, step.before)
      value_is_kept(transactions, order, step.after, step.before)
    }
    (some(first), some(second), some(place)) => {
      if committed_read_at(transactions, place) is some(seen)
          and seen.values.find(first.value) is some(position)
          and seen.values[position + 1..].find(second.value) is some(gap) {
        value_was_appended(transactions, order, step.before, place, position)
        value_was_appended(transactions, order, step.after, place, position + 1 + gap)
        value_is_kept(transactions, order, step.after, step.before)
      }
    }
    else => {}
  }
}

proof fn no_cycle_goes_forward(order: [Int], steps: [Step]) {
  require is_closed(steps)

  claim not every step in steps { goes_forward(order, step) }

  if steps.size > 1 and every step in steps { goes_forward(order, step) } {
    chain_goes_forward(order, steps, steps.size - 1)
  }
}

proof fn chain_goes_forward(order: [Int], steps: [Step], last: Int) {
  require is_closed(steps), 0 < last < steps.size
  require every step in steps { goes_forward(order, step) }

  claim instant_of(order, steps[0].before).turn < instant_of(order, steps[last].before).turn

  if last > 1 { chain_goes_forward(order, steps, last - 1) }
}
