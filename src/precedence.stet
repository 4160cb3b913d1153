// Works out which parts of transactions have to precede each other, at a given level.
//
// A weaker level lets a transaction read at one point and commit at a later one. A miss puts the
// point of its read before a commit, and any other step puts a commit before the point at which the
// next operation ran. So the points form a cycle just where the steps form one that's forbidden.
import graph { Graph }
import ./levels { Isolation }
import ./timelines { Event, Timeline }

// When a transaction ran that operation, or with none, when it committed.
pub data Point { transaction: Int, operation: Int? = none }

pub fn Point.commit(self) -> Point { Point { transaction: @transaction } }

// A snapshot covers appends too, since nobody else may commit to their lists once it's taken.
pub fn point_of(event: Event, isolation: Isolation) -> Point {
  operation: Int? = match (isolation, event.kind) {
    (:read_committed, :read) => event.place.operation
    (:snapshot, _) => 0
    (:read_committed | :serializable, _) => none
  }

  Point { transaction: event.place.transaction, operation }
}

// Where the steps from an event begin.
pub fn source_of(event: Event, isolation: Isolation) -> Point {
  point = point_of(event, isolation)
  if event.kind is :read { point } else { point.commit() }
}

// Where the step from `earlier` to `later` ends.
pub fn target_of(earlier: Event, later: Event, isolation: Isolation) -> Point {
  point = point_of(later, isolation)
  if earlier.kind is :read { point.commit() } else { point }
}

// The sets of points that each have to precede all the others.
pub type Knots { nodes: Map<Point, Int>, labels: List<u32>, sizes: Map<u32, Int> }

pub fn knots(timelines: [Timeline], isolation: Isolation) -> Knots {
  var order = Order { isolation }
  for timeline in timelines { order.add(timeline) }

  paths = Graph.from_edges(order.node_count, order.edges)
    else panic("an upload is far smaller than a graph may be")
  labels = paths.strongly_connected_components().labels
  var sizes = Map<u32, Int>()
  for _, node in order.nodes { sizes.increment(labels[node]) }
  Knots { nodes: take order.nodes, labels, sizes }
}

// The point's knot, or none if it's on no cycle.
pub fn Knots.label(self, point: Point) -> u32? {
  label = @labels[@nodes.get(point) else panic("each event's points have nodes")]
  if @sizes.get(label) == 1 { none } else { label }
}

// The same for a transaction's commit. One that's on no timeline is on no cycle either.
pub fn Knots.label_of_commit(self, transaction: Int) -> u32? {
  commit = Point { transaction }
  if @nodes.has(commit) { @label(commit) } else { none }
}

// For each of those knots, the transactions whose commits are in it, in rising order.
pub fn Knots.transactions_in(self, labels: Set<u32>) -> List<List<Int>> {
  var members = Map<u32, List<Int>>()
  for point, node in @nodes {
    if point.operation is none and labels.has(@labels[node]) {
      members.get_or_insert(@labels[node], []).push(point.transaction)
    }
  }

  members.map((_, transactions) => transactions.sorted())
}

// A graph that has a path from one point to another if it has to precede it.
data Order {
  isolation: Isolation,
  nodes: Map<Point, Int> = Map(),
  node_count: Size = 0,
  edges: List<(Int, Int)> = [],
}

fn Order.new_node(edit self) -> Int {
  @node_count += 1
  @node_count - 1
}

fn Order.node(edit self, point: Point) -> Int {
  if @nodes.get(point) is some(known) { return known }
  node = @new_node()
  @nodes[point] = node
  if point.operation is not none {
    // allow(may-not-terminate): a commit has no operation.
    commit = @node(point.commit())
    @edges.push((node, commit))
  }

  node
}

// To keep the graph small, an event only follows the latest seen append, and the reads reach the
// appends that they missed through a chain of extra nodes.
fn Order.add(edit self, timeline: Timeline) {
  var latest: Point? = none, missed = @new_node()
  for event in timeline.events {
    point = point_of(event, @isolation)
    node = @node(point)
    if latest is some(commit) and commit != point.commit() and event.kind is not :unseen_append {
      @join(commit, point)
    }

    if event.kind is :read {
      @edges.push((node, missed))
      continue
    }

    (commit, next) = (@node(point.commit()), @new_node())
    @edges.extend([(missed, commit), (missed, next)])
    missed = next
    if event.kind is :seen_append { latest = point.commit() }
  }

  // The one cycle that a snapshot forbids although it has two misses in a row. Neither transaction
  // can have committed before the other's snapshot, and one of them must have.
  if @isolation is :snapshot {
    for (one, other) in timeline.lost_updates() {
      (first, second) = (point_of(one.first_read, :snapshot), point_of(other.first_read, :snapshot))
      @join(first.commit(), second)
      @join(second.commit(), first)
    }
  }
}

fn Order.join(edit self, from: Point, to: Point) {
  edge = (@node(from), @node(to))
  @edges.push(edge)
}
