// Searches the lists' timelines for short cycles of transactions.
//
// An event precedes nearly every later one on its timeline, so the steps between transactions are
// too many to list. The search reads them off the timelines as it goes.
import graph { Graph }
import ./checker { Cycle, Step }
import ./timelines { Event, EventKind, Timeline }

// Transactions that each have to precede all the others, and the timelines of just their events.
pub type Tangle {
  timelines: List<Timeline> = [],
  spots: Map<Int, List<Spot>> = Map(),  // by transaction
  event_count: Int = 0,
}

data Spot { timeline: Int, event: Int }

// Every cycle of two or more transactions is inside one of these. The smallest come first.
pub fn tangles(timelines: [Timeline]) -> List<Tangle> {
  var nodes = Map<Int, Int>()  // by transaction
  for timeline in timelines {
    for event in timeline.events { _ = nodes.get_or_insert(event.place.transaction, nodes.size) }
  }

  labels = precedence(nodes, timelines).strongly_connected_components().labels
  var sizes = Map<u32, Int>(), found = Map<u32, Tangle>()
  for label in labels[..nodes.size] { sizes.increment(label) }

  for timeline in timelines {
    for label, events in timeline.events.group_by(event => labels[node_of(event, nodes)]) {
      if sizes.get(label) != 1 {
        found.get_or_insert(label, Tangle {})
          .add(Timeline { events, longest_read: timeline.longest_read })
      }
    }
  }

  found.values().sorted_by(tangle => tangle.spots.size)
}

fn node_of(event: Event, nodes: Map<Int, Int>) -> Int {
  nodes.get(event.place.transaction) else panic("each event's transaction has a node")
}

// A graph that has a path from one transaction to another if it has to precede it. To keep that
// small, an extra node stands between each rank of a timeline and the next.
fn precedence(nodes: Map<Int, Int>, timelines: [Timeline]) -> Graph {
  var edges = List<(Int, Int)>(), node_count: Size = nodes.size
  for timeline in timelines {
    for position, peers in timeline.events.chunks_by(event => event.rank) {
      for event in peers {
        node = node_of(event, nodes)
        if position > 0 { edges.push((node_count - 1, node)) }
        edges.push((node, node_count))
      }

      node_count += 1
    }
  }

  Graph.from_edges(node_count, edges) else panic("an upload is far smaller than a graph may be")
}

fn Tangle.add(edit self, take timeline: Timeline) {
  for position, event in timeline.events {
    spot = Spot { timeline: @timelines.size, event: position }
    @spots.get_or_insert(event.place.transaction, []).push(spot)
  }

  @event_count += timeline.events.size
  @timelines.push(timeline)
}

// The shortest cycle that could be found, or none if no cycle was short enough to be an example.
pub fn Tangle.short_cycle(self) -> Cycle? {
  var best: List<Step>? = none
  @search(edit best, extra_work: 1_000_000)
  Cycle { steps: try best }
}

// A large tangle has too many suspects to try them all, and the first may only be in long cycles.
// So it's then cut in two. That breaks the long cycles, and leaves a short one in a smaller tangle
// or passing through the border.
fn Tangle.search(self, edit best: List<Step>?, extra_work: Int = 0) {
  if @try_each(@suspects(), edit best, extra_work) { return }

  Halves { near, border } = @halves()
  for is_near in [true, false] {
    for part in tangles(@timelines_of(transaction => near.has(transaction) == is_near)) {
      // allow(may-not-terminate): a part has at most half of the transactions, rounded up.
      part.search(edit best)
      if is_unbeatable(best) { return }
    }
  }

  _ = @try_each(border, edit best, extra_work)
}

fn is_unbeatable(best: List<Step>?) -> Bool { best?.size == 2 }

// Looks for a shorter cycle through each of `starts`. Returns false if it runs out of work first.
fn Tangle.try_each(self, starts: [Int], edit best: List<Step>?, extra_work: Int) -> Bool {
  var work_left = extra_work + 20 * @event_count
  for start in starts {
    if work_left <= 0 { return false }
    to_beat = best?.size else checker.max_steps + 1
    if @cycle_through(start, to_beat, edit work_left) is some(shorter) { best = shorter }
    if is_unbeatable(best) { break }
  }

  true
}

// `border` is where the steps out of `near` lead, so it's on every cycle that's in both halves.
data Halves { near: Set<Int>, border: List<Int> }

// `near` grows by following steps, so the halves don't depend on the log being in order of time.
fn Tangle.halves(self) -> Halves {
  var near = Set<Int>(), waiting = Deque<Int>(), scanned: Scanned = Map(), uncounted_work = 0
  for start, _ in @spots {
    if near.size == @spots.size / 2 { break }
    waiting.push_back(start)
    while near.size < @spots.size / 2 and waiting.pop_front() is some(transaction) {
      if not near.add(transaction) { continue }
      for step in @new_steps_from(transaction, edit scanned, edit uncounted_work) {
        waiting.push_back(step.after.transaction)
      }
    }
  }

  Halves { near, border: Set.of(waiting.map(it => it)).difference(near).keys() }
}

fn Tangle.timelines_of(self, is_kept: fn(Int) -> Bool) -> List<Timeline> {
  @timelines.map(timeline => Timeline {
    events: timeline.events.filter(event => is_kept(event.place.transaction)),
    longest_read: timeline.longest_read,
  })
}

// The transactions that have to precede one that's earlier in the log, as every cycle has one. A
// log is usually in rough order of time, so those that reach furthest back are likeliest to have
// misbehaved, and they come first.
fn Tangle.suspects(self) -> List<Int> {
  var reach = Map<Int, Int>()
  for timeline in @timelines {
    var earliest = Int.max_value()
    for event in reverse timeline.events {
      transaction = event.place.transaction
      if earliest < transaction {
        reach[transaction] = max(reach.get(transaction) else 0, transaction - earliest)
      }

      earliest = min(earliest, transaction)
    }
  }

  reach.entry_list().sorted_by(entry => -entry.value).map(entry => entry.key)
}

// A breadth-first search for a cycle of fewer steps than `to_beat`.
fn Tangle.cycle_through(self, start: Int, to_beat: Int, edit work_left: Int) -> List<Step>? {
  var reached_by = Map<Int, Step>(), frontier: List<Int> = [start], scanned: Scanned = Map()
  for length in 1..to_beat {
    var next = List<Int>()
    for transaction in frontier {
      for step in @new_steps_from(transaction, edit scanned, edit work_left) {
        target = step.after.transaction
        if target == transaction or reached_by.has(target) { continue }
        if target == start { return path_to(step, reached_by) }
        reached_by[target] = step
        next.push(target)
      }
    }

    if next.is_empty() { break }
    frontier = next

    // The start has passed over its own events, which the others still have to be able to reach.
    if length == 1 { scanned.clear() }
  }

  none
}

// For a timeline and a kind of event, the position from which the steps have already been listed.
type Scanned = Map<(Int, EventKind), Int>

// The steps out of a transaction, apart from those to events that an earlier call had a step to.
fn Tangle.new_steps_from(
  self,
  transaction: Int,
  edit scanned: Scanned,
  edit work_left: Int,
) -> List<Step> {
  var steps = List<Step>()
  for spot in @spots.get(transaction) else panic("the search stays inside the tangle") {
    timeline = @timelines[spot.timeline]
    earlier = timeline.events[spot.event]
    edit end = scanned.get_or_insert((spot.timeline, earlier.kind), timeline.events.size)
    work_left -= 1
    if spot.event >= end { continue }

    for later in timeline.events[spot.event + 1..end] {
      if timeline.step(earlier, later) is some(step) { steps.push(step) }
    }

    work_left -= end - spot.event
    end = spot.event + 1
  }

  steps
}

// The start is the one transaction on the way back that wasn't reached by a step.
fn path_to(last: Step, reached_by: Map<Int, Step>) -> List<Step> {
  var steps: List<Step> = [last]
  while reached_by.get(steps[steps.size - 1].before.transaction) is some(step) { steps.push(step) }
  steps.reversed()
}
