// The part of the checker's proof for `read_committed` and `snapshot`, where transactions overlap.
part of checker

// No order of commits, with any moments between them, explains a history that has such an anomaly.
proof fn no_moments_explain(
  transactions: [Transaction],
  anomaly: Anomaly,
  isolation: Isolation,
  order: [Int],
  moments: [List<Int>],
) {
  require history.appends_are_unique(transactions), is_violation(transactions, anomaly, isolation)
  require isolation is not :serializable

  claim not explains_at(isolation, transactions, order, moments)

  if explains_at(isolation, transactions, order, moments) {
    match anomaly {
      :aborted_read(found) =>
        seen_append_was_visible(transactions, order, moments, found.append, found.read)
      :cycle(Cycle { steps }) => {
        prove every step in steps { fits_order(transactions, isolation, order, moments, step) } by {
          step_fits_order(transactions, isolation, order, moments, step)
        }

        if kind_of(transactions, anomaly) is :lost_update {
          // This may have two misses in a row, which the other case leaves out.
          no_update_is_lost(transactions, order, moments, steps[0], steps[1])
        } else if steps.size > 1 {
          no_cycle_fits_order(transactions, isolation, order, moments, steps)
        }
      }
    }
  }
}

spec fn turn_of(order: [Int], place: Place) -> Int { instant_of(order, place).turn }

spec fn moment_at(moments: [List<Int>], place: Place) -> Int {
  promises.moment_of(moments, place.transaction, place.operation)
}

// Whether the reader has to see that append: it was committed in time, or it's an earlier one of
// its own.
spec fn is_visible(order: [Int], moments: [List<Int>], writer: Place, reader: Place) -> Bool {
  runs(order, writer)
    and (turn_of(order, writer) < moment_at(moments, reader)
      or (writer.transaction == reader.transaction and writer.operation < reader.operation))
}

spec fn committed_part(
  transactions: [Transaction],
  order: [Int],
  moments: [List<Int>],
  list: [u8],
  reader: Place,
) -> [Int] {
  contents(transactions, order, list, moment_at(moments, reader), 0)
}

spec fn own_part(transactions: [Transaction], list: [u8], reader: Place) -> [Int] {
  contents(transactions, [reader.transaction], list, 0, reader.operation)
}

// A value is in a read's committed part or its own part, at the place where it was appended.
proof fn value_was_visible(
  transactions: [Transaction],
  order: [Int],
  moments: [List<Int>],
  writer: Place,
  reader: Place,
  position: Int,
) {
  require reads_committed(transactions, order, moments), history.appends_are_unique(transactions)

  claim if append_at(transactions, writer) is some(append)
      and committed_read_at(transactions, reader) is some(seen)
      and seen.list == append.list
      and seen.values.get(position) == some(append.value) {
    size = committed_part(transactions, order, moments, append.list, reader).size
    runs(order, writer)
      and if position < size {
        turn_of(order, writer) < moment_at(moments, reader)
          and list_at(transactions, order, append.list, writer).size == position
      } else {
        writer.transaction == reader.transaction
          and writer.operation < reader.operation
          and own_part(transactions, append.list, writer).size == position - size
      }
  }

  if append_at(transactions, writer) is some(append) {
    size = committed_part(transactions, order, moments, append.list, reader).size
    if position < size {
      value_has_source(
        transactions,
        order,
        writer,
        Instant { turn: moment_at(moments, reader), done: 0 },
        position,
      )
    } else {
      value_has_source(
        transactions,
        [reader.transaction],
        writer,
        Instant { turn: 0, done: reader.operation },
        position - size,
      )
    }
  }
}

proof fn seen_append_was_visible(
  transactions: [Transaction],
  order: [Int],
  moments: [List<Int>],
  writer: Place,
  reader: Place,
) {
  require reads_committed(transactions, order, moments), history.appends_are_unique(transactions)

  claim if append_at(transactions, writer) is some(append)
      and committed_read_at(transactions, reader) is some(seen)
      and saw(seen, append) {
    is_visible(order, moments, writer, reader)
  }

  if append_at(transactions, writer) is some(append)
      and committed_read_at(transactions, reader) is some(seen)
      and seen.values.find_where(value => value == append.value) is some(position) {
    value_was_visible(transactions, order, moments, writer, reader, position)
  }
}

proof fn visible_append_is_seen(
  transactions: [Transaction],
  order: [Int],
  moments: [List<Int>],
  writer: Place,
  reader: Place,
) {
  require reads_committed(transactions, order, moments)

  claim if append_at(transactions, writer) is some(append)
      and committed_read_at(transactions, reader) is some(seen)
      and seen.list == append.list
      and is_visible(order, moments, writer, reader) {
    seen.values.has(append.value)
  }

  if append_at(transactions, writer) is some(append)
      and is_visible(order, moments, writer, reader) {
    if turn_of(order, writer) < moment_at(moments, reader) {
      now = Instant { turn: moment_at(moments, reader), done: 0 }
      serial.append_stays(transactions, order, append.list, instant_of(order, writer), now)
    } else {
      value_is_kept(transactions, [reader.transaction], writer, reader)
    }
  }
}

proof fn appends_ran_in_order(
  transactions: [Transaction],
  order: [Int],
  moments: [List<Int>],
  one: Place,
  other: Place,
  reader: Place,
) {
  require reads_committed(transactions, order, moments), history.appends_are_unique(transactions)

  claim if append_at(transactions, one) is some(first)
      and append_at(transactions, other) is some(second)
      and committed_read_at(transactions, reader) is some(seen)
      and saw_in_order(seen, first, second) {
    runs(order, one)
      and runs(order, other)
      and is_earlier(instant_of(order, one), instant_of(order, other))
  }

  if append_at(transactions, one) is some(first)
      and append_at(transactions, other) is some(second)
      and committed_read_at(transactions, reader) is some(seen)
      and seen.values.find(first.value) is some(position)
      and seen.values[position + 1..].find(second.value) is some(gap) {
    value_was_visible(transactions, order, moments, one, reader, position)
    value_was_visible(transactions, order, moments, other, reader, position + 1 + gap)
    value_is_kept(transactions, order, other, one)
    value_is_kept(transactions, [reader.transaction], other, one)
  }
}

// When an operation looked at its list. At `snapshot` that's the same for a whole transaction.
spec fn looked_at(isolation: Isolation, moments: [List<Int>], place: Place) -> Int {
  if isolation is :snapshot {
    promises.moment_of(moments, place.transaction, 0)
  } else {
    moment_at(moments, place)
  }
}

// What a step says about the order of commits, and the moments between them.
spec fn fits_order(
  transactions: [Transaction],
  isolation: Isolation,
  order: [Int],
  moments: [List<Int>],
  step: Step,
) -> Bool {
  Step { before, after, .. } = step
  runs(order, before)
    and if before.transaction == after.transaction {
      before.operation < after.operation
    } else if is_miss(transactions, step) {
      append_at(transactions, after) is not none
        and if runs(order, after) {
          looked_at(isolation, moments, before) <= turn_of(order, after)
        }
    } else {
      turn_of(order, before) < turn_of(order, after)
        and if isolation is :snapshot or append_at(transactions, after) is none {
          turn_of(order, before) < looked_at(isolation, moments, after)
        }
    }
}

proof fn step_fits_order(
  transactions: [Transaction],
  isolation: Isolation,
  order: [Int],
  moments: [List<Int>],
  step: Step,
) {
  require isolation is not :serializable, explains_at(isolation, transactions, order, moments)
  require history.appends_are_unique(transactions), is_forced(transactions, step)

  claim fits_order(transactions, isolation, order, moments, step)

  Step { before, after, seen_by } = step
  if seen_by is some(reader) {
    appends_ran_in_order(transactions, order, moments, before, after, reader)
  } else if is_miss(transactions, step) {
    visible_append_is_seen(transactions, order, moments, after, before)
  } else {
    seen_append_was_visible(transactions, order, moments, before, after)
  }
}

// One of two transactions that append to a list is in the other's snapshot, so they can't each come
// before the other's append.
proof fn no_update_is_lost(
  transactions: [Transaction],
  order: [Int],
  moments: [List<Int>],
  one: Step,
  other: Step,
) {
  require one.after.transaction == other.before.transaction,
    other.after.transaction == one.before.transaction
  require one.before.transaction != one.after.transaction, end_on_one_list(transactions, one, other)
  require explains_at(:snapshot, transactions, order, moments)

  claim not (fits_order(transactions, :snapshot, order, moments, one)
    and fits_order(transactions, :snapshot, order, moments, other))
}

// When a step begins, on a scale that has each commit between the moments before and after it.
spec fn departure(
  transactions: [Transaction],
  isolation: Isolation,
  order: [Int],
  moments: [List<Int>],
  step: Step,
) -> Int {
  if is_miss(transactions, step) {
    2 * looked_at(isolation, moments, step.before)
  } else {
    2 * turn_of(order, step.before) + 1
  }
}

// A miss begins at the moment where the step before it ended.
spec fn may_follow(
  transactions: [Transaction],
  isolation: Isolation,
  previous: Step,
  step: Step,
) -> Bool {
  if is_miss(transactions, step) {
    previous.after == step.before
      or (isolation is :snapshot and not is_miss(transactions, previous))
  }
}

// Each step would begin later than the one before it, all the way round.
proof fn no_cycle_fits_order(
  transactions: [Transaction],
  isolation: Isolation,
  order: [Int],
  moments: [List<Int>],
  steps: [Step],
) {
  require is_closed(steps), steps.size > 1
  require every i, step in steps {
    may_follow(transactions, isolation, step_before(steps, i), step)
  }

  claim not every step in steps { fits_order(transactions, isolation, order, moments, step) }

  if every step in steps { fits_order(transactions, isolation, order, moments, step) } {
    times = steps.map(step => departure(transactions, isolation, order, moments, step))
    prove every i in 1..steps.size { times[i - 1] < times[i] }
  }
}
