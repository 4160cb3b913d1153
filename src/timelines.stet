// Works out the order of the operations on each list. Lists only grow, so the longest committed
// read gives the order of the appends, and any other read's length says where it fell among them.
//
// Reads that don't fit such an order are anomalies in themselves, and are found here too.
import ./checker { AbortedRead, Cycle, Step }
import ./history { Place, Transaction }

// An unseen append is one that no committed read has. If it took effect, it came after them all.
pub type EventKind = read | seen_append | unseen_append

// An event came before every event of a higher rank. Those that share a rank are in no known order.
pub data Event { place: Place, kind: EventKind, rank: Int }

// The events are in order of rank.
pub data Timeline { events: List<Event>, longest_read: Place }

pub data Survey {
  timelines: List<Timeline> = [],
  aborted_reads: List<AbortedRead> = [],
  contradictions: List<Cycle> = [],  // cycles that one list shows by itself
  stray_value_count: Int = 0,        // how often a committed read had a value that nothing appended
}

// The step from one event to a later one, if the checker would take it as a single step.
pub fn Timeline.step(self, earlier: Event, later: Event) -> Step? {
  (before, after) = (earlier.place, later.place)
  match (earlier.kind, later.kind) {
    (:seen_append, :seen_append) => Step { before, after, seen_by: @longest_read }
    (:seen_append, :read) | (:read, :seen_append) | (:read, :unseen_append) => Step {
      before,
      after,
    }
    else => none
  }
}

// The transactions mustn't append any value twice.
pub fn survey(transactions: [Transaction]) -> Survey {
  var found = Survey {}
  for _, list in split_by_list(transactions) { found.add_list(transactions, list) }
  found
}

// A list's appends, by value, and its committed reads.
data ListLog { appends: Map<Int, Place> = Map(), reads: List<Sighting> = [] }
data Sighting { place: Place, values: List<Int> }

fn split_by_list(transactions: [Transaction]) -> Map<Text, ListLog> {
  var lists = Map<Text, ListLog>()
  for t, transaction in transactions {
    for o, operation in transaction.operations {
      place = Place { transaction: t, operation: o }
      match operation {
        :append(append) =>
          lists.get_or_insert(append.list, ListLog {}).appends[append.value] = place
        :read(seen) => if transaction.outcome == :committed {
          lists.get_or_insert(seen.list, ListLog {}).reads
            .push(Sighting { place, values: seen.values })
        }
      }
    }
  }

  lists
}

fn ListLog.append_of(self, value: Int) -> Place {
  @appends.get(value) else panic("stray values have been left out")
}

fn Survey.add_list(edit self, transactions: [Transaction], list: ListLog) {
  var reads = List<Sighting>()
  for seen in list.reads {
    if @screen(transactions, list, seen) is some(kept) { reads.push(kept) }
  }

  longest = reads.max_by(seen => seen.values.size) else return
  var events = append_events(transactions, list, longest)
  for seen in reads {
    if disagreement(list, seen, longest) is some(cycle) {
      @contradictions.push(cycle)
    } else {
      events.push(Event { place: seen.place, kind: :read, rank: 2 * seen.values.size })
    }
  }

  events.sort_by(event => (event.rank, event.place.transaction, event.place.operation))
  timeline = Timeline { events, longest_read: longest.place }
  @contradictions.append(self_contradictions(timeline))
  @timelines.push(timeline)
}

// Returns a read without its stray and aborted values, or none if it has a value twice.
fn Survey.screen(
  edit self,
  transactions: [Transaction],
  list: ListLog,
  seen: Sighting,
) -> Sighting? {
  var kept = Set<Int>(), aborted: Place? = none, repeated: Place? = none
  for value in seen.values {
    if list.appends.get(value) is some(append) {
      if transactions[append.transaction].outcome == :failed {
        aborted = append
      } else if kept.has(value) {
        repeated = append
      } else {
        kept.add(value)
      }
    } else {
      @stray_value_count += 1
    }
  }

  if aborted is some(append) {
    @aborted_reads.push(AbortedRead { append, read: seen.place })
  }

  if repeated is some(append) {
    step = Step { before: append, after: append, seen_by: seen.place }
    @contradictions.push(Cycle { steps: [step] })
    return none
  }

  Sighting { place: seen.place, values: kept.keys() }
}

// A read of n values has rank 2n, so the appends go in between, and the unseen ones at the end.
fn append_events(transactions: [Transaction], list: ListLog, longest: Sighting) -> List<Event> {
  var events = List.filled_by(longest.values.size, position => {
    Event {
      place: list.append_of(longest.values[position]),
      kind: :seen_append,
      rank: 2 * position + 1,
    }
  })

  seen = Set.of(longest.values)
  for value, place in list.appends {
    if not seen.has(value) and transactions[place.transaction].outcome != :failed {
      events.push(Event { place, kind: :unseen_append, rank: 2 * seen.size + 1 })
    }
  }

  events
}

// If two reads have different values at some position, each puts its own value's append first.
fn disagreement(list: ListLog, shorter: Sighting, longest: Sighting) -> Cycle? {
  for position, mine in shorter.values {
    theirs = longest.values[position]
    if mine != theirs {
      return tighten(
        puts_first(list, shorter, mine, theirs) + puts_first(list, longest, theirs, mine)
      )
    }
  }

  none
}

fn puts_first(list: ListLog, seen: Sighting, first: Int, second: Int) -> List<Step> {
  (before, after) = (list.append_of(first), list.append_of(second))
  if seen.values.has(second) { return [Step { before, after, seen_by: seen.place }] }
  [Step { before, after: seen.place }, Step { before: seen.place, after }]
}

// Turns a loop of up to four operations into a cycle that visits no transaction twice.
fn tighten(steps: [Step]) -> Cycle {
  if steps.first_where(goes_backward) is some(step) { return Cycle { steps: [step] } }

  crossings = steps.filter(step => step.before.transaction != step.after.transaction)
  for end, last in crossings {
    start = crossings[..end].find_where(step => step.before.transaction == last.after.transaction)
      else continue
    return Cycle { steps: copy crossings[start..=end] }
  }

  panic("a loop comes back to a transaction that it has left")
}

fn goes_backward(step: Step) -> Bool {
  step.before.transaction == step.after.transaction
    and step.after.operation <= step.before.operation
}

// Finds transactions whose events are out of their own order. If two such events take more than one
// step, the steps pass through another transaction, and the search for cycles finds those.
fn self_contradictions(timeline: Timeline) -> List<Cycle> {
  var latest = Map<Int, Event>(), cycles = List<Cycle>()
  for event in timeline.events {
    if latest.get(event.place.transaction) is some(earlier)
        and timeline.step(earlier, event) is some(step)
        and goes_backward(step) {
      cycles.push(Cycle { steps: [step] })
    }

    latest[event.place.transaction] = event
  }

  cycles
}
