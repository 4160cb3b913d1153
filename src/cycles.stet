// Searches the lists' timelines for short cycles of transactions that a level forbids.
//
// An event precedes nearly every later one on its timeline, so the steps between transactions are
// too many to list. The search reads them off the timelines as it goes.
import ./checker { Cycle, Step }
import ./levels { Isolation }
import ./precedence { Point, point_of, source_of, target_of }
import ./timelines { Event, EventKind, Timeline }

// Points that each have to precede all the others, and the timelines of just their events.
// groups.stet compares a tangle with a knot and a group.
pub type Tangle {
  pub readonly isolation: Isolation,
  timelines: List<Timeline> = [],
  spots: Map<Point, List<Spot>> = Map(),  // by where their steps begin
  event_count: Int = 0,
}

data Spot { timeline: Int, event: Int }

// Every cycle of two or more transactions that the level forbids is inside one of these, and each
// has such a cycle. The smallest come first.
pub fn tangles(timelines: [Timeline], isolation: Isolation) -> List<Tangle> {
  knots = precedence.knots(timelines, isolation)
  var found = Map<u32, Tangle>()
  for timeline in timelines {
    var parts = Map<u32, List<Event>>()
    for event in timeline.events {
      // An append can be in two tangles, one by its snapshot and one by its commit.
      (point, source) = (point_of(event, isolation), source_of(event, isolation))
      own = knots.label(point)
      if own is some(label) { parts.get_or_insert(label, []).push(event) }
      if source != point and knots.label(source) is some(label) and own != label {
        parts.get_or_insert(label, []).push(event)
      }
    }

    for label, events in parts {
      found.get_or_insert(label, Tangle { isolation })
        .add(Timeline { events, longest_read: timeline.longest_read })
    }
  }

  found.values().sorted_by(tangle => tangle.spots.size)
}

pub fn Tangle.some_transaction(self) -> Int { @timelines[0].events[0].place.transaction }

pub fn Tangle.has_any(self, transactions: Set<Int>) -> Bool {
  @spots.any((point, _) => transactions.has(point.transaction))
}

fn Tangle.add(edit self, take timeline: Timeline) {
  for position, event in timeline.events {
    spot = Spot { timeline: @timelines.size, event: position }
    @spots.get_or_insert(source_of(event, @isolation), []).push(spot)
  }

  @event_count += timeline.events.size
  @timelines.push(timeline)
}

// Each tangle may do work in proportion to its size. They share this much more, and one try can
// borrow only a part of it.
const shared_work = 20_000_000
const most_borrowed = 1_000_000

pub fn short_cycles(found: [Tangle]) -> List<Cycle> {
  var spare_work = shared_work
  found.filter_map(tangle => tangle.short_cycle(edit spare_work))
}

// The shortest forbidden cycle that could be found, or none if no cycle was short enough to be an
// example. `spare_work` is what's left of `shared_work`.
fn Tangle.short_cycle(self, edit spare_work: Int) -> Cycle? {
  var best = @lost_update()
  if best is none { @search(edit best, edit spare_work) }
  Cycle { steps: try best }
}

fn Tangle.lost_update(self) -> List<Step>? {
  if @isolation is not :snapshot { return none }
  for timeline in @timelines {
    (one, other) = timeline.lost_updates().first() else continue
    return [
      Step { before: one.first_read.place, after: other.last_append.place },
      Step { before: other.first_read.place, after: one.last_append.place },
    ]
  }

  none
}

// A large tangle has too many suspects to try them all, and the first may only be in long cycles.
// So it's then cut in two. That breaks the long cycles, and leaves a short one in a smaller tangle
// or passing through the border.
fn Tangle.search(self, edit best: List<Step>?, edit spare_work: Int) {
  if @try_each(@suspects(), edit best, edit spare_work) { return }

  Halves { near, border } = @halves()
  for is_near in [true, false] {
    half = @timelines_of(transaction => near.has(transaction) == is_near)
    for part in tangles(half, @isolation) {
      var no_spare_work = 0

      // allow(may-not-terminate): a part has at most half of the transactions, rounded up.
      part.search(edit best, edit no_spare_work)
      if is_unbeatable(best) { return }
    }
  }

  _ = @try_each(border, edit best, edit spare_work)
}

fn is_unbeatable(best: List<Step>?) -> Bool { best?.size == 2 }

// Looks for a shorter cycle through each of `starts`. Returns false if it runs out of work first.
fn Tangle.try_each(self, starts: [Point], edit best: List<Step>?, edit spare_work: Int) -> Bool {
  borrowed = min(spare_work, most_borrowed)
  spare_work -= borrowed
  var work_left = borrowed + 20 * @event_count
  for start in starts {
    if work_left <= 0 { return false }
    to_beat = best?.size else checker.max_steps + 1
    if @cycle_through(start, to_beat, edit work_left) is some(shorter) { best = shorter }
    if is_unbeatable(best) { break }
  }

  spare_work += work_left.clamp(0, borrowed)
  true
}

// `near` has transactions, and `border` is where the steps out of them lead. So it's on every cycle
// that's in both halves.
data Halves { near: Set<Int>, border: List<Point> }

// `near` grows by following steps, so the halves don't depend on the log being in order of time.
fn Tangle.halves(self) -> Halves {
  points = @spots.keys().group_by(point => point.transaction)
  var near = Set<Int>(), waiting = Deque<Point>(), scanned: Scanned = Map(), uncounted_work = 0
  for start, _ in @spots {
    if near.size == points.size / 2 { break }
    waiting.push_back(start)
    while near.size < points.size / 2 and waiting.pop_front() is some(Point { transaction, .. }) {
      if not near.add(transaction) { continue }
      for point in points.get(transaction) else panic("the search stays inside the tangle") {
        for link in @new_links_from(point, edit scanned, edit uncounted_work) {
          waiting.push_back(link.target)
        }
      }
    }
  }

  waiting.retain(point => not near.has(point.transaction))
  Halves { near, border: Set.of(waiting.map(it => it)).keys() }
}

fn Tangle.timelines_of(self, is_kept: fn(Int) -> Bool) -> List<Timeline> {
  @timelines.map(timeline => Timeline {
    events: timeline.events.filter(event => is_kept(event.place.transaction)),
    longest_read: timeline.longest_read,
  })
}

// The points that have to precede a transaction that's earlier in the log, as every cycle has one.
// A log is usually in rough order of time, so those that reach furthest back are likeliest to have
// misbehaved, and they come first.
fn Tangle.suspects(self) -> List<Point> {
  var reach = Map<Point, Int>()
  for timeline in @timelines {
    var earliest = Int.max_value()
    for event in reverse timeline.events {
      transaction = event.place.transaction
      if earliest < transaction {
        source = source_of(event, @isolation)
        reach[source] = max(reach.get(source) else 0, transaction - earliest)
      }

      earliest = min(earliest, transaction)
    }
  }

  reach.entry_list().sorted_by(entry => -entry.value).map(entry => entry.key)
}

// A step, and the points that it joins.
data Link { step: Step, source: Point, target: Point }

// A breadth-first search for a cycle of fewer steps than `to_beat`. It takes no step to go on from
// a point to its transaction's commit.
fn Tangle.cycle_through(self, start: Point, to_beat: Int, edit work_left: Int) -> List<Step>? {
  var reached_by = Map<Point, Link>(), frontier: List<Point> = [start], scanned: Scanned = Map()
  frontier.push_unique(start.commit())
  for length in 1..to_beat {
    var next = List<Point>()
    for source in frontier {
      for link in @new_links_from(source, edit scanned, edit work_left) {
        if link.target.transaction == source.transaction { continue }
        for point in [link.target, link.target.commit()] {
          if point == start { return path_to(link, reached_by) }
          if point == start.commit() or reached_by.has(point) { break }
          reached_by[point] = link
          next.push(point)
          if point.operation is none { break }
        }
      }
    }

    if next.is_empty() { break }
    frontier = next

    // The start has passed over its own events, which the others still have to be able to reach.
    if length == 1 { scanned.clear() }
  }

  none
}

// For a timeline and a kind of event, the position from which the steps have already been listed.
type Scanned = Map<(Int, EventKind), Int>

// The steps out of a point, apart from those to events that an earlier call had a step to.
fn Tangle.new_links_from(
  self,
  source: Point,
  edit scanned: Scanned,
  edit work_left: Int,
) -> List<Link> {
  var links = List<Link>()
  for spot in @spots.get(source) else return links {
    timeline = @timelines[spot.timeline]
    earlier = timeline.events[spot.event]
    edit end = scanned.get_or_insert((spot.timeline, earlier.kind), timeline.events.size)
    work_left -= 1
    if spot.event >= end { continue }

    for later in timeline.events[spot.event + 1..end] {
      step = timeline.step(earlier, later) else continue
      links.push(Link { step, source, target: target_of(earlier, later, @isolation) })
    }

    work_left -= end - spot.event
    end = spot.event + 1
  }

  links
}

// Only the start and its commit weren't reached by a step.
fn path_to(last: Link, reached_by: Map<Point, Link>) -> List<Step> {
  var links: List<Link> = [last]
  while reached_by.get(links[links.size - 1].source) is some(link) { links.push(link) }
  links.reversed().map(link => link.step)
}
