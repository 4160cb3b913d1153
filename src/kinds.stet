// Names an anomaly by the shape of its evidence. README.md has the usual names for these.
part of checker

pub type Kind =
  | aborted_read
  | internal
  | write_cycle
  | circular_flow
  | torn_read
  | lost_update
  | read_skew
  | long_fork
  | write_skew

pub Kind is Json

pub fn Evidence.kind(self) -> Kind { kind_of(@example.transactions, @example.anomaly) }

// The first kind that fits. It only means something for an anomaly that has no flaw.
pub fn kind_of(transactions: [Transaction], anomaly: Anomaly) -> Kind {
  :cycle(Cycle { steps }) = anomaly else return :aborted_read
  if steps.size == 1 { return :internal }
  if steps.all(step => joins_appends(transactions, step)) { return :write_cycle }

  miss_count = steps.count(step => is_miss(transactions, step))
  if miss_count == 0 { return :circular_flow }
  if each_miss_follows(transactions, steps, (previous, miss) => previous.after == miss.before) {
    return :torn_read
  }

  if steps is [first, second] and end_on_one_list(transactions, first, second) {
    return :lost_update
  }

  if miss_count == 1 { return :read_skew }
  if each_miss_follows(transactions, steps, (previous, _) => not is_miss(transactions, previous)) {
    return :long_fork
  }

  :write_skew
}

// A step from a read always leads to an append whose value it lacks.
fn is_miss(transactions: [Transaction], step: Step) -> Bool {
  append_at(transactions, step.before) is none
}

fn joins_appends(transactions: [Transaction], step: Step) -> Bool {
  not is_miss(transactions, step) and append_at(transactions, step.after) is not none
}

// Whether both steps end at appends to the same list.
fn end_on_one_list(transactions: [Transaction], first: Step, second: Step) -> Bool {
  append_at(transactions, first.after) is some(one)
    and append_at(transactions, second.after) is some(other)
    and one.list == other.list
}

// Whether `fits` holds for each miss and the step before it.
fn each_miss_follows(
  transactions: [Transaction],
  steps: [Step],
  fits: fn(Step, Step) -> Bool,
) -> Bool {
  for i, step in steps {
    if is_miss(transactions, step) and not fits(step_before(steps, i), step) { return false }
  }

  true
}

// A cycle's first step follows its last.
fn step_before(steps: [Step], position: Int) -> Step {
  steps[if position == 0 { steps.size - 1 } else { position - 1 }]
}
