// Slow, plain versions of what the levels mean and of what evidence a log holds. They share no code
// with the checker or the search.
import ./history { Operation, Place, Transaction }
import ./levels { Isolation }
import ./sloppy { Lists }

// Whether some order of commits gives every committed read its result. `versions` has the database
// as it was at first and after each commit so far.
pub fn could_happen(
  waiting: [Transaction],
  isolation: Isolation,
  versions: [Lists] = [Map()],
) -> Bool {
  if waiting.all(transaction => transaction.outcome != :committed) { return true }
  for position, next in waiting {
    if next.outcome == :failed or not may_commit(next, isolation, versions) { continue }
    var after = versions[versions.size - 1]
    for operation in next.operations {
      if operation is :append(append) { after.get_or_insert(append.list, []).push(append.value) }
    }

    rest = waiting[..position] + waiting[position + 1..]
    if could_happen(rest, isolation, versions + [after]) { return true }
  }

  false
}

fn may_commit(next: Transaction, isolation: Isolation, versions: [Lists]) -> Bool {
  if next.outcome != :committed { return true }
  (latest, positions) = (versions[versions.size - 1], List.filled_by(next.operations.size, o => o))
  match isolation {
    :read_committed => positions.all(o => versions.any(version => reads_from(version, next, o)))
    :snapshot => versions.any(version => positions.all(o => match next.operations[o] {
      :append(append) => version.get(append.list) == latest.get(append.list)
      :read(_) => reads_from(version, next, o)
    }))
    :serializable => positions.all(o => reads_from(latest, next, o))
  }
}

fn reads_from(version: Lists, transaction: Transaction, position: Int) -> Bool {
  :read(seen) = transaction.operations[position] else return true
  var expected: List<Int> = version.get(seen.list) else []
  for operation in transaction.operations[..position] {
    if operation is :append(append) and append.list == seen.list { expected.push(append.value) }
  }

  seen.values == expected
}

data Step { before: Place, after: Place, list: Text, is_miss: Bool, ends_at_append: Bool }

// Whether the log holds any evidence of a kind that the level forbids, however long it is.
pub fn holds_evidence(log: [Transaction], isolation: Isolation) -> Bool {
  var steps = all_steps(log)
  if steps.any(
    step => log[step.before.transaction].outcome == :failed and not step.ends_at_append
  ) {
    return true
  }

  steps.retain(step => log[step.before.transaction].outcome != :failed)
  if steps.any(step => is_inner(step) and step.after.operation <= step.before.operation) {
    return true
  }

  steps.retain(step => not is_inner(step))
  if isolation is :snapshot and steps.any(one => steps.any(other => lose_update(one, other))) {
    return true
  }

  // What's left when no step is a dead end has a cycle in it.
  loop {
    live = steps.filter(step => steps.any(next => may_follow(step, next, isolation)))
    if live.size == steps.size { return not live.is_empty() }
    steps = live
  }
}

fn is_inner(step: Step) -> Bool { step.before.transaction == step.after.transaction }

fn may_follow(step: Step, next: Step, isolation: Isolation) -> Bool {
  step.after.transaction == next.before.transaction and match isolation {
    :read_committed => not next.is_miss or step.after == next.before
    :snapshot => not (step.is_miss and next.is_miss)
    :serializable => true
  }
}

fn lose_update(one: Step, other: Step) -> Bool {
  may_follow(one, other, :serializable)
    and may_follow(other, one, :serializable)
    and one.list == other.list
    and one.ends_at_append
    and other.ends_at_append
}

// Every step that some committed read shows.
fn all_steps(log: [Transaction]) -> List<Step> {
  var operations = List<(Place, Operation)>(), steps = Set<Step>()
  for t, transaction in log {
    for o, operation in transaction.operations {
      operations.push((Place { transaction: t, operation: o }, operation))
    }
  }

  for (reader, operation) in operations {
    :read(seen) = operation else continue
    if log[reader.transaction].outcome != :committed { continue }
    list = seen.list
    appends = operations.filter_map(((place, other)) => {
      if other is :append(append) and append.list == list { (place, append.value) } else { none }
    })

    for (before, value) in appends {
      some(position) = seen.values.find(value) else {
        steps.add(Step { before: reader, after: before, list, is_miss: true, ends_at_append: true })
        continue
      }

      steps.add(Step { before, after: reader, list, is_miss: false, ends_at_append: false })
      for (after, later) in appends {
        if seen.values[position + 1..].has(later) {
          steps.add(Step { before, after, list, is_miss: false, ends_at_append: true })
        }
      }
    }
  }

  steps.keys()
}
