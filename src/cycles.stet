// Searches the lists' timelines for short cycles of transactions.
//
// An event precedes nearly every later one on its timeline, so the steps between transactions are
// too many to list. The search reads them off the timelines as it goes.
import graph { Graph }
import ./checker { Cycle, Step }
import ./timelines { Event, EventKind, Timeline }

// Transactions that each have to precede all the others, and the timelines of just their events.
pub type Tangle {
  timelines: List<Timeline> = [],
  spots: Map<Int, List<Spot>> = Map(),  // by transaction
  event_count: Int = 0,
}

data Spot { timeline: Int, event: Int }

// Every cycle of two or more transactions is inside one of these. The smallest come first.
pub fn tangles(transaction_count: Size, timelines: [Timeline]) -> List<Tangle> {
  labels = precedence(transaction_count, timelines).strongly_connected_components().labels
  var sizes = Map<u32, Int>(), found = Map<u32, Tangle>()
  for label in labels[..transaction_count] { sizes.increment(label) }

  for timeline in timelines {
    for label, events in timeline.events.group_by(event => labels[event.place.transaction]) {
      if sizes.get(label) != 1 {
        found.get_or_insert(label, Tangle {})
          .add(Timeline { events, longest_read: timeline.longest_read })
      }
    }
  }

  found.values().sorted_by(tangle => tangle.spots.size)
}

// A graph that has a path from one transaction to another if it has to precede it. To keep that
// small, an extra node stands between each rank of a timeline and the next.
fn precedence(transaction_count: Size, timelines: [Timeline]) -> Graph {
  var edges = List<(Int, Int)>(), node_count: Size = transaction_count
  for timeline in timelines {
    for position, peers in timeline.events.chunks_by(event => event.rank) {
      for event in peers {
        if position > 0 { edges.push((node_count - 1, event.place.transaction)) }
        edges.push((event.place.transaction, node_count))
      }

      node_count += 1
    }
  }

  Graph.from_edges(node_count, edges) else panic("an upload is far smaller than a graph may be")
}

fn Tangle.add(edit self, take timeline: Timeline) {
  for position, event in timeline.events {
    spot = Spot { timeline: @timelines.size, event: position }
    @spots.get_or_insert(event.place.transaction, []).push(spot)
  }

  @event_count += timeline.events.size
  @timelines.push(timeline)
}

// Looks for the shortest cycle through one suspect after another. A large tangle would take too
// long to finish, so it gets the best of those that were tried. Returns none if that's too long to
// be an example.
pub fn Tangle.short_cycle(self) -> Cycle? {
  var best: List<Step>? = none, work_left = 1_000_000 + 20 * @event_count
  for start in @suspects() {
    if @cycle_through(start, best?.size else Int.max_value(), edit work_left) is some(shorter) {
      best = shorter
    }

    if best?.size == 2 or work_left <= 0 { break }
  }

  steps = try best
  if steps.size <= checker.max_steps { Cycle { steps } } else { none }
}

// The transactions that have to precede one that's earlier in the log, as every cycle has one. A
// log is usually in rough order of time, so those that reach furthest back are likeliest to have
// misbehaved, and they come first.
fn Tangle.suspects(self) -> List<Int> {
  var reach = Map<Int, Int>()
  for timeline in @timelines {
    var earliest = Int.max_value()
    for event in reverse timeline.events {
      transaction = event.place.transaction
      if earliest < transaction {
        reach[transaction] = max(reach.get(transaction) else 0, transaction - earliest)
      }

      earliest = min(earliest, transaction)
    }
  }

  reach.entry_list().sorted_by(entry => -entry.value).map(entry => entry.key)
}

// A breadth-first search for a cycle of fewer steps than `to_beat`.
fn Tangle.cycle_through(self, start: Int, to_beat: Int, edit work_left: Int) -> List<Step>? {
  var reached_by = Map<Int, Step>(), frontier: List<Int> = [start], scanned: Scanned = Map()
  for length in 1..to_beat {
    var next = List<Int>()
    for transaction in frontier {
      for step in @new_steps_from(transaction, edit scanned, edit work_left) {
        target = step.after.transaction
        if target == transaction or reached_by.has(target) { continue }
        if target == start { return path_to(step, reached_by) }
        reached_by[target] = step
        next.push(target)
      }
    }

    if next.is_empty() { break }
    frontier = next

    // The start has passed over its own events, which the others still have to be able to reach.
    if length == 1 { scanned.clear() }
  }

  none
}

// For a timeline and a kind of event, the position from which the steps have already been listed.
type Scanned = Map<(Int, EventKind), Int>

// The steps out of a transaction, apart from those to events that an earlier call had a step to.
fn Tangle.new_steps_from(
  self,
  transaction: Int,
  edit scanned: Scanned,
  edit work_left: Int,
) -> List<Step> {
  var steps = List<Step>()
  for spot in @spots.get(transaction) else panic("the search stays inside the tangle") {
    timeline = @timelines[spot.timeline]
    earlier = timeline.events[spot.event]
    edit end = scanned.get_or_insert((spot.timeline, earlier.kind), timeline.events.size)
    work_left -= 1
    if spot.event >= end { continue }

    for later in timeline.events[spot.event + 1..end] {
      if timeline.step(earlier, later) is some(step) { steps.push(step) }
    }

    work_left -= end - spot.event
    end = spot.event + 1
  }

  steps
}

// The start is the one transaction on the way back that wasn't reached by a step.
fn path_to(last: Step, reached_by: Map<Int, Step>) -> List<Step> {
  var steps: List<Step> = [last]
  while reached_by.get(steps[steps.size - 1].before.transaction) is some(step) { steps.push(step) }
  steps.reversed()
}
