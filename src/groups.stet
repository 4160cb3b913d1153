// Counts the groups that break a level, and finds those that have no cycle to show for it.
//
// Three words are close:
// - A knot (precedence.stet) is a set of points that each have to precede all the others. A point
//   is a moment in a transaction, and the level says which moments there are.
// - A tangle (cycles.stet) is a knot at the run's level, with the events that it takes to search
//   it. So it holds a cycle that the level forbids.
// - A group is a set of whole transactions that each have to precede all the others, which is a
//   knot at `serializable`. It's the only one that the tester is told of.
//
// At `serializable` the tangles are the groups. At a weaker level a group may hold several tangles,
// or none.
import ./checker { Cycle }
import ./cycles { Tangle }
import ./precedence
import ./timelines { Timeline }

// The groups that hold a tangle.
pub data Tally {
  count: Int,
  unexplained: List<List<Int>> = [],  // the transactions, in order, of each with no known cycle
}

// `known` is every cycle that was found, and `own` is those that the tangles themselves gave.
pub fn tally(timelines: [Timeline], tangles: [Tangle], own: [Cycle], known: [Cycle]) -> Tally {
  is_all_explained = own.size == tangles.size

  // It takes time to work out the groups, and there's no need just to count them if no two tangles
  // can share one.
  if is_all_explained and (tangles.size < 2 or tangles[0].isolation is :serializable) {
    return Tally { count: tangles.size }
  }

  groups = precedence.knots(timelines, :serializable)
  var labels = Set.of(tangles.map(tangle => {
    groups.label_of_commit(tangle.some_transaction()) else panic("a tangle is inside a group")
  }))

  count = labels.size
  if is_all_explained { return Tally { count } }

  for cycle in known {
    label = groups.label_of_commit(cycle.steps[0].before.transaction) else continue
    if cycle.steps.all(step => groups.label_of_commit(step.after.transaction) == label) {
      _ = labels.swap_remove(label)
    }
  }

  Tally { count, unexplained: groups.transactions_in(labels) }
}
