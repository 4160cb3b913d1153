// Works out the order of the operations on each list. Lists only grow, so the longest committed
// read gives the order of the appends, and any other read's length says where it fell among them.
//
// Reads that don't fit such an order are anomalies in themselves, and are found here too.
//
// Below `serializable`, others may commit between what a read saw and its transaction's own
// appends. So there only the rest of a read, which was committed, has a place on the timeline.
import ./checker { AbortedRead, Cycle, Step }
import ./history { Place, Transaction }
import ./levels { Isolation, forbids }

// An unseen append is one that no committed read has. If it took effect, it came after them all.
pub type EventKind = read | seen_append | unseen_append

// An event came before every event of a higher rank. Those that share a rank are in no known order.
pub data Event { place: Place, kind: EventKind, rank: Int }

// The events are in order of rank.
pub data Timeline { events: List<Event>, longest_read: Place }

// A committed read, and the first of its values that nothing appended.
pub data Stray { read: Place, value: Int }

pub data Survey {
  timelines: List<Timeline> = [],
  aborted_reads: List<AbortedRead> = [],
  contradictions: List<Cycle> = [],  // cycles that one list shows by itself
  stray_value_count: Int = 0,        // how often a committed read had a value that nothing appended
  strays: List<Stray> = [],
}

// The step from one event to a later one, if the checker would take it as a single step.
pub fn Timeline.step(self, earlier: Event, later: Event) -> Step? {
  (before, after) = (earlier.place, later.place)
  match (earlier.kind, later.kind) {
    (:seen_append, :seen_append) => Step { before, after, seen_by: @longest_read }
    (:seen_append, :read) | (:read, :seen_append) | (:read, :unseen_append) => Step {
      before,
      after,
    }
    else => none
  }
}

// A transaction that read a list, and whose append took effect on it later.
pub data Update { first_read: Event, last_append: Event }

// Pairs of transactions that each missed the other's append. Each that did so is in some pair. The
// timeline has to be from a level below `serializable`, where no read follows its own appends.
pub fn Timeline.lost_updates(self) -> List<(Update, Update)> {
  var first_reads = Map<Int, Event>(), last_appends = Map<Int, Event>()
  for event in @events {
    if event.kind is :read {
      _ = first_reads.get_or_insert(event.place.transaction, event)
    } else {
      last_appends[event.place.transaction] = event
    }
  }

  var pairs = List<(Update, Update)>(), last_to_end: Update? = none
  for transaction, first_read in first_reads {
    update = Update { first_read, last_append: last_appends.get(transaction) else continue }
    if last_to_end is some(open) {
      if first_read.rank < open.last_append.rank { pairs.push((open, update)) }
      if update.last_append.rank <= open.last_append.rank { continue }
    }

    last_to_end = update
  }

  pairs
}

// Reports only what the level forbids. The transactions mustn't append any value twice.
pub fn survey(transactions: [Transaction], isolation: Isolation) -> Survey {
  var found = Survey {}
  for _, list in split_by_list(transactions) { found.add_list(transactions, list, isolation) }
  found
}

// A list's appends, by value and in the log's order, and its committed reads.
data ListLog { appends: Map<Int, Place> = Map(), reads: List<Sighting> = [] }

// `own` is the end of the read, if its own transaction's appends have been split off from `values`.
data Sighting { place: Place, values: List<Int>, own: List<Int> = [] }

fn split_by_list(transactions: [Transaction]) -> Map<Text, ListLog> {
  var lists = Map<Text, ListLog>()
  for t, transaction in transactions {
    for o, operation in transaction.operations {
      place = Place { transaction: t, operation: o }
      match operation {
        :append(append) =>
          lists.get_or_insert(append.list, ListLog {}).appends[append.value] = place
        :read(seen) => if transaction.outcome == :committed {
          lists.get_or_insert(seen.list, ListLog {}).reads
            .push(Sighting { place, values: seen.values })
        }
      }
    }
  }

  lists
}

fn ListLog.append_of(self, value: Int) -> Place {
  @appends.get(value) else panic("stray values have been left out")
}

fn Survey.add_list(edit self, transactions: [Transaction], list: ListLog, isolation: Isolation) {
  var reads = List<Sighting>()
  for seen in list.reads {
    if @screen(transactions, list, seen) is some(kept) { reads.push(kept) }
  }

  if isolation is not :serializable { reads = @split_off_own_appends(list, reads) }

  longest = reads.max_by(seen => seen.values.size) else return
  var in_longest = Set.of(longest.values)
  var events = append_events(transactions, list, longest, in_longest)
  in_longest.extend(longest.own)
  for seen in reads {
    if disagreement(list, seen, longest, in_longest) is some(steps) {
      @contradictions.push(tighten(steps, cycle => {
        forbids(isolation, checker.kind_of(transactions, :cycle(cycle)))
      }))
    } else {
      events.push(Event { place: seen.place, kind: :read, rank: 2 * seen.values.size })
    }
  }

  events.sort_by(event => (event.rank, event.place.transaction, event.place.operation))
  timeline = Timeline { events, longest_read: longest.place }
  @contradictions.append(self_contradictions(timeline, isolation))
  @timelines.push(timeline)
}

// Returns a read without its stray and aborted values, or none if it has a value twice.
fn Survey.screen(
  edit self,
  transactions: [Transaction],
  list: ListLog,
  seen: Sighting,
) -> Sighting? {
  var kept = Set<Int>(), aborted: Place? = none, repeated: Place? = none, stray: Int? = none
  for value in seen.values {
    if list.appends.get(value) is some(append) {
      if transactions[append.transaction].outcome == :failed {
        aborted = append
      } else if kept.has(value) {
        repeated = append
      } else {
        kept.add(value)
      }
    } else {
      @stray_value_count += 1
      if stray is none { stray = value }
    }
  }

  if stray is some(value) { @strays.push(Stray { read: seen.place, value }) }
  if aborted is some(append) {
    @aborted_reads.push(AbortedRead { append, read: seen.place })
  }

  if repeated is some(append) {
    step = Step { before: append, after: append, seen_by: seen.place }
    @contradictions.push(Cycle { steps: [step] })
    return none
  }

  Sighting { place: seen.place, values: kept.keys() }
}

// Leaves out the reads that don't end with just their transaction's earlier appends, and reports
// the first of each transaction's.
fn Survey.split_off_own_appends(
  edit self,
  list: ListLog,
  take reads: List<Sighting>,
) -> List<Sighting> {
  appends = list.appends.values()
  var kept = List<Sighting>(), reported = Set<Int>()
  for edit seen in reads {
    Place { transaction, operation } = seen.place
    start = seen.values.find_where(value => list.append_of(value).transaction == transaction)
    seen.own = seen.values.split_off(start else seen.values.size)

    from = appends.partition_point(it => it.transaction < transaction)
    to = appends.partition_point(it => (it.transaction, it.operation) < (transaction, operation))
    if wrong_ending(seen.place, seen.own.map(value => list.append_of(value)), appends[from..to])
        is some(steps) {
      if reported.add(transaction) { @contradictions.push(Cycle { steps }) }
    } else {
      kept.push(seen)
    }
  }

  kept
}

// `ending` is the appends that a read saw, from the first of its own transaction's on. Returns a
// cycle that every level forbids, unless they're the `earlier` appends of that transaction.
fn wrong_ending(reader: Place, ending: [Place], earlier: [Place]) -> List<Step>? {
  for append in ending {
    saw_it = Step { before: append, after: reader }
    if append.transaction != reader.transaction {
      return [Step { before: ending[0], after: append, seen_by: reader }, saw_it]
    }

    if goes_backward(saw_it) { return [saw_it] }
  }

  for position, append in earlier {
    if ending.get(position) == append { continue }
    if not ending.has(append) { return [Step { before: reader, after: append }] }
    return [Step { before: ending[position], after: append, seen_by: reader }]
  }

  none
}

// A read of n values has rank 2n, so the appends go in between, and the unseen ones at the end.
fn append_events(
  transactions: [Transaction],
  list: ListLog,
  longest: Sighting,
  seen: Set<Int>,
) -> List<Event> {
  var events = List.filled_by(longest.values.size, position => {
    Event {
      place: list.append_of(longest.values[position]),
      kind: :seen_append,
      rank: 2 * position + 1,
    }
  })

  for value, place in list.appends {
    if not seen.has(value) and transactions[place.transaction].outcome != :failed {
      events.push(Event { place, kind: :unseen_append, rank: 2 * seen.size + 1 })
    }
  }

  events
}

// If two reads have different values at some position, each puts its own value's append first.
fn disagreement(
  list: ListLog,
  shorter: Sighting,
  longest: Sighting,
  in_longest: Set<Int>,
) -> List<Step>? {
  for position, mine in shorter.values {
    theirs = longest.values[position]
    if mine != theirs {
      has_both = shorter.values.has(theirs) or shorter.own.has(theirs)
      return puts_first(list, shorter, mine, theirs, has_both)
        + puts_first(list, longest, theirs, mine, in_longest.has(mine))
    }
  }

  none
}

fn puts_first(
  list: ListLog,
  seen: Sighting,
  first: Int,
  second: Int,
  has_both: Bool,
) -> List<Step> {
  (before, after) = (list.append_of(first), list.append_of(second))
  if has_both { return [Step { before, after, seen_by: seen.place }] }

  [Step { before, after: seen.place }, Step { before: seen.place, after }]
}

// Turns a loop of up to four operations into a cycle. That visits a transaction twice only if the
// shorter way round is allowed.
fn tighten(steps: [Step], is_forbidden: fn(Cycle) -> Bool) -> Cycle {
  if steps.first_where(goes_backward) is some(step) { return Cycle { steps: [step] } }

  crossings = steps.filter(step => step.before.transaction != step.after.transaction)
  for end, last in crossings {
    start = crossings[..end].find_where(step => step.before.transaction == last.after.transaction)
      else continue
    cycle = Cycle { steps: copy crossings[start..=end] }
    if is_forbidden(cycle) { return cycle }
  }

  panic("the level forbids the whole loop")
}

fn goes_backward(step: Step) -> Bool {
  step.before.transaction == step.after.transaction
    and step.after.operation <= step.before.operation
}

// Finds transactions whose events are out of their own order. If two such events take more than one
// step, the steps pass through another transaction, and the search for cycles finds those.
fn self_contradictions(timeline: Timeline, isolation: Isolation) -> List<Cycle> {
  var latest = Map<Int, Event>(), cycles = List<Cycle>()
  for event in timeline.events {
    // Such a read has already been compared with its own appends, and its rank leaves them out.
    if event.kind is :read and isolation is not :serializable { continue }
    if latest.get(event.place.transaction) is some(earlier)
        and timeline.step(earlier, event) is some(step)
        and goes_backward(step) {
      cycles.push(Cycle { steps: [step] })
    }

    latest[event.place.transaction] = event
  }

  cycles
}
