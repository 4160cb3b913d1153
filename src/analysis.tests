import random
import ./shorthand { parse }
import ./sloppy { Lists, sloppy_history }

test "an example has only the operations and values that it needs" {
  analysis = analyze(parse(["x+1 x+2 y+1", "z+1 x=1,2 z=1 y+2", "y=1 w+1 x+3", "x=1,2,3"]))
  [evidence] = analysis.evidence else panic("there's one anomaly")
  expect evidence.example.transactions.map(it => (it.id, it.operations))
    == [("T2", parse(["y= x+3"])[0].operations), ("T1", parse(["x= y+2"])[0].operations)]
}

test "a value that a read repeats many times is shown twice" {
  evidence = analyze(parse(["x+1", "x=1,1,1,1"])).evidence[0]
  expect evidence.example.transactions == parse(["x+1", "x=1,1"])
}

test "a transaction with an unknown outcome is shown as that, wherever it is in a long log" {
  position = each(0, 250, 500)
  var texts = List.filled_by(500, t => "failed k{t}+1")
  texts.insert(position, "unknown x+1 z=7 y+1")
  [evidence] = analyze(parse((texts + ["x=1 y="]).map(text => text[..]))).evidence
    else panic("there's one anomaly")
  expect Set.of(evidence.example.transactions.map(it => "{it.id} {it.outcome.name}"))
    == Set.of(["T{position} unknown", "T501 committed"])
}

test "many aborted reads don't crowd out a cycle" {
  analysis = analyze(parse(List.filled(50, "z=1"[..]) + ["failed z+1", "x= y+1", "y= x+1"]))
  expect analysis.anomaly_count == 51 and analysis.evidence.size == 11
  expect analysis.evidence[0].example.anomaly is :cycle(_)
}

test "an empty log has no anomalies" { expect analyze([]).anomaly_count == 0 }

// ## Against a model that tries every serial order

fn is_serializable(waiting: [Transaction], lists: Lists = Map()) -> Bool {
  if waiting.all(transaction => transaction.outcome != :committed) { return true }
  for position, next in waiting {
    if next.outcome == :failed { continue }
    after = replay(next, copy lists) else continue
    if is_serializable(waiting[..position] + waiting[position + 1..], after) { return true }
  }

  false
}

fn replay(transaction: Transaction, take lists: Lists) -> Lists? {
  for operation in transaction.operations {
    match operation {
      :append(append) => lists.get_or_insert(append.list, []).push(append.value)
      :read(seen) => {
        is_right = lists.get_or_insert(seen.list, []) == seen.values
        if transaction.outcome == :committed and not is_right { return none }
      }
    }
  }

  lists
}

// Whether the excerpt is the original with some operations and some of its reads' values left out.
fn is_cut_from(excerpt: Transaction, original: Transaction) -> Bool {
  excerpt.id == original.id
    and excerpt.outcome == original.outcome
    and is_part_of(excerpt.operations, original.operations, (part, whole) => match (part, whole) {
      (:read(few), :read(all)) =>
        few.list == all.list and is_part_of(few.values, all.values, (a, b) => a == b)
      else => part == whole
    })
}

fn is_part_of<T>(part: [T], whole: [T], matches: fn(T, T) -> Bool) -> Bool {
  var found = 0
  for item in whole {
    if found < part.size and matches(part[found], item) { found += 1 }
  }

  found == part.size
}

// Returns whether the history had an anomaly.
fn compare_with_model(transactions: [Transaction]) -> Bool {
  analysis = analyze(transactions)
  expect analysis.evidence.is_empty() == is_serializable(transactions)
  expect analysis.evidence.is_empty() == (analysis.anomaly_count == 0)
  for evidence in analysis.evidence {
    excerpts = evidence.example.transactions
    expect not is_serializable(excerpts)
    expect excerpts.all(excerpt => transactions.any(original => is_cut_from(excerpt, original)))
  }

  not analysis.evidence.is_empty()
}

test "there's evidence exactly when no serial order explains a log" (seed: Int) {
  var rng = random.new(seed)
  _ = compare_with_model(sloppy_history(edit rng))
}

test "the same, on enough logs of both kinds to mean something" {
  var rng = random.new(1), anomalous = 0
  for _ in 0..20_000 {
    if compare_with_model(sloppy_history(edit rng)) { anomalous += 1 }
  }

  expect 4_000 < anomalous < 16_000
}
