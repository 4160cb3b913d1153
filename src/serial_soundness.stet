// The part of the checker's proof for `serializable`, where transactions run one at a time.
part of checker

// No serial order explains a history in which an anomaly has no flaw.
proof fn no_order_explains(transactions: [Transaction], anomaly: Anomaly, order: [Int]) {
  require history.appends_are_unique(transactions), anomaly_flaw(transactions, anomaly) is none

  claim not explains(transactions, order)

  if explains(transactions, order) {
    match anomaly {
      :cycle(cycle) => {
        prove every step in cycle.steps { goes_forward(order, step) } by {
          step_goes_forward(transactions, order, step)
        }

        no_cycle_goes_forward(order, cycle.steps)
      }
      :aborted_read(found) => seen_append_ran(transactions, order, found.append, found.read)
    }
  }
}

spec fn goes_forward(order: [Int], step: Step) -> Bool {
  runs(order, step.before)
    and if runs(order, step.after) {
      is_earlier(instant_of(order, step.before), instant_of(order, step.after))
    }
}

proof fn committed_read_is_right(transactions: [Transaction], order: [Int], place: Place) {
  require explains(transactions, order)

  claim if committed_read_at(transactions, place) is some(seen) {
    runs(order, place) and seen.values == list_at(transactions, order, seen.list, place)
  }
}

// If a read has an append's value, the append ran earlier, when the list was just that long.
proof fn value_was_appended(
  transactions: [Transaction],
  order: [Int],
  writer: Place,
  reader: Place,
  position: Int,
) {
  require explains(transactions, order), history.appends_are_unique(transactions)

  claim if append_at(transactions, writer) is some(append)
      and committed_read_at(transactions, reader) is some(seen)
      and seen.list == append.list
      and seen.values.get(position) == some(append.value) {
    runs(order, writer)
      and is_earlier(instant_of(order, writer), instant_of(order, reader))
      and list_at(transactions, order, append.list, writer).size == position
  }

  // The read is the whole list at that instant, so the value is in the list.
  committed_read_is_right(transactions, order, reader)
  value_has_source(transactions, order, writer, instant_of(order, reader), position)
}

proof fn seen_append_ran(transactions: [Transaction], order: [Int], writer: Place, reader: Place) {
  require explains(transactions, order), history.appends_are_unique(transactions)

  claim if append_at(transactions, writer) is some(append)
      and committed_read_at(transactions, reader) is some(seen)
      and saw(seen, append) {
    runs(order, writer) and is_earlier(instant_of(order, writer), instant_of(order, reader))
  }

  if append_at(transactions, writer) is some(append)
      and committed_read_at(transactions, reader) is some(seen)
      and seen.values.find_where(value => value == append.value) is some(position) {
    value_was_appended(transactions, order, writer, reader, position)
  }
}

proof fn step_goes_forward(transactions: [Transaction], order: [Int], step: Step) {
  require explains(transactions, order), history.appends_are_unique(transactions)
  require is_forced(transactions, step)

  claim goes_forward(order, step)

  match (append_at(transactions, step.before), append_at(transactions, step.after), step.seen_by) {
    (some(_), none, none) => seen_append_ran(transactions, order, step.before, step.after)
    (none, some(_), none) => {
      // The read has the whole list, so it would have the value if the append had come first.
      committed_read_is_right(transactions, order, step.before)
      value_is_kept(transactions, order, step.after, step.before)
    }
    (some(first), some(second), some(place)) => {
      if committed_read_at(transactions, place) is some(seen)
          and seen.values.find(first.value) is some(position)
          and seen.values[position + 1..].find(second.value) is some(gap) {
        value_was_appended(transactions, order, step.before, place, position)
        value_was_appended(transactions, order, step.after, place, position + 1 + gap)
        value_is_kept(transactions, order, step.after, step.before)
      }
    }
    else => {}
  }
}

proof fn no_cycle_goes_forward(order: [Int], steps: [Step]) {
  require is_closed(steps)

  claim not every step in steps { goes_forward(order, step) }

  if steps.size > 1 and every step in steps { goes_forward(order, step) } {
    chain_goes_forward(order, steps, steps.size - 1)
  }
}

proof fn chain_goes_forward(order: [Int], steps: [Step], last: Int) {
  require is_closed(steps), 0 < last < steps.size
  require every step in steps { goes_forward(order, step) }

  claim instant_of(order, steps[0].before).turn < instant_of(order, steps[last].before).turn

  if last > 1 { chain_goes_forward(order, steps, last - 1) }
}
