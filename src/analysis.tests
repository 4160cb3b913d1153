import random
import ./checker { Kind }
import ./models { could_happen, holds_evidence }
import ./shorthand { parse, parse_all }
import ./sloppy { Lists, correct_history, mixed_history, sloppy_history }

test "an example has only the operations and values that it needs" {
  analysis =
    analyze(parse(["x+1 x+2 y+1", "z+1 x=1,2 z=1 y+2", "y=1 w+1 x+3", "x=1,2,3"]), :serializable)
  [evidence] = analysis.evidence else panic("there's one anomaly")
  expect evidence.example.transactions.map(it => (it.id, it.operations))
    == [("T2", parse(["y= x+3"])[0].operations), ("T1", parse(["x= y+2"])[0].operations)]
}

test "a value that a read repeats many times is shown twice" {
  evidence = analyze(parse(["x+1", "x=1,1,1,1"]), :serializable).evidence[0]
  expect evidence.example.transactions == parse(["x+1", "x=1,1"])
}

test "a transaction with an unknown outcome is shown as that, wherever it is in a long log" {
  position = each(0, 250, 500)
  var texts = List.filled_by(500, t => "failed k{t}+1")
  texts.insert(position, "unknown x+1 z=7 y+1")
  [evidence] = analyze(parse((texts + ["x=1 y="]).map(text => text[..])), :serializable).evidence
    else panic("there's one anomaly")
  expect Set.of(evidence.example.transactions.map(it => "{it.id} {it.outcome.name}"))
    == Set.of(["T{position} unknown", "T501 committed"])
}

test "many aborted reads don't crowd out a cycle" {
  analysis =
    analyze(parse(List.filled(50, "z=1"[..]) + ["failed z+1", "x= y+1", "y= x+1"]), :serializable)
  expect analysis.anomaly_count == 51 and analysis.evidence.size == 11
  expect analysis.evidence[0].example.anomaly is :cycle(_)
}

test "an empty log has no anomalies" { expect analyze([], :serializable).anomaly_count == 0 }

// ## Levels

fn kinds_in(analysis: Analysis) -> List<Kind> { analysis.evidence.map(evidence => evidence.kind()) }

// The kinds of a log's examples, and its count.
fn judge(text: Str, isolation: Isolation) -> (List<Kind>, Int) {
  analysis = analyze(parse_all(text), isolation)
  (kinds_in(analysis), analysis.anomaly_count)
}

test "write skew is only an anomaly at serializable" {
  (text, steps) = each(("x= y+1; y= x+1", 2), ("y= y+1; x= y= x+1; x= y=1", 3))
  expect judge(text, :serializable) == ([:write_skew], 1)
  expect analyze(parse_all(text), :serializable).evidence[0].example.anomaly is :cycle(cycle)
    and cycle.steps.size == steps
  for isolation in Isolation.all[..2] { expect judge(text, isolation) == ([], 0) }
}

test "read committed allows what only a snapshot rules out" {
  (kind, text) = each([
    (Kind.lost_update, "x= x+1; x= x+2"),
    (:lost_update, "x= x+1; unknown x+2; x=2,1"),
    (:lost_update, "x+1; x+2 x=2; x=1,2"),
    (:read_skew, "unknown x+1 y+1; x=1 y="),
    (:read_skew, "x= x=1; x+1"),
    (:long_fork, "x+1; y+1; x=1 y=; y=1 x="),
  ])
  for isolation in Isolation.all[1..] { expect judge(text, isolation) == ([kind], 1) }
  expect judge(text, :read_committed) == ([], 0)
}

test "an unknown transaction that nobody saw loses no update" {
  expect judge("x= x+1; unknown x= x+2", each(Isolation.all)) == ([], 0)
}

test "some kinds are anomalies at every level" {
  (kind, text) = each([
    (Kind.aborted_read, "failed x+1; x=1"),
    (:internal, "x+1 x="),
    (:write_cycle, "x+1 y+1; x+2 y+2; x=1,2; y=2,1"),
    (:circular_flow, "x+1 y=1; y+1 x=1"),
    (:torn_read, "x+1 x+2; x=1"),
    (:torn_read, "x+1; x+2; x=1; x=2"),
    (:torn_read, "x+1; x+2; x=1 x=2"),
  ])
  (kinds, count) = judge(text, each(Isolation.all))
  expect kinds.count(it => it == kind) == 1 and count == 1
}

test "a write skew doesn't hide a longer read skew that shares a transaction with it" {
  text = "x= y+1 p+1; y= x+1; p=1 q+1; q=1 y="
  expect judge(text, :snapshot) == ([:read_skew], 1)
  expect judge(text, :serializable) == ([:write_skew, :read_skew], 1)
}

test "neither of those hides a longer cycle that every level forbids" {
  text = "x= y+1 p+1 a+1 c=1; y= x+1; p=1 y= a=1 b+1; b=1 c+1"
  expect judge(text, :read_committed) == ([:circular_flow], 1)
  expect judge(text, :snapshot) == ([:read_skew, :circular_flow], 1)
  expect judge(text, :serializable).0.has(:circular_flow)
}

test "a group counts once, however many forbidden cycles it holds" {
  text = "a+1 b+1 x= y+1; a=1 b=; c+1 d+1 y= x+1; c=1 d="
  expect judge(text, :snapshot) == ([:read_skew, :read_skew], 1)
  expect judge(text, :serializable).1 == 1
}

test "reads that all miss their own transaction's append count once, at every level" {
  expect judge("x+1 x= x= x=", each(Isolation.all)) == ([:internal], 1)
}

test "each kind gets up to 10 examples, and an anomaly gets just one" {
  copies = each(3, 12)
  text =
    List.filled_by(copies, i => "a{i}= b{i}+1; b{i}= a{i}+1; x{i}+1 y{i}+1; x{i}=1 y{i}=").join(";")
  (kinds, count) = judge(text, :serializable)
  shown = min(copies, 10)
  expect kinds.count(kind => kind is :write_skew) == shown
    and kinds.count(kind => kind is :read_skew) == shown
  expect kinds.size == 2 * shown and count == 2 * copies
  expect judge(text, :snapshot) == (List.filled(shown, Kind.read_skew), copies)
  expect judge(text, :read_committed) == ([], 0)
}

// ## Leads

test "a group is no lead once the search finds a forbidden cycle that's wholly inside it" {
  (text, is_lead) =
    each([("", true), ("x+1 x=", false), ("x=1,2; x+1; x+2; x=2", true), ("x=1; failed x+1", true)])
  var texts = shorthand.stale_chain(150)
  texts[149] += " {text}"
  analysis = analyze(parse_all(texts.join(";")), :serializable)
  expect analysis.leads.size == if is_lead { 1 } else { 0 }
}

// ## Against a model that tries every serial order

fn is_serializable(waiting: [Transaction], lists: Lists = Map()) -> Bool {
  if waiting.all(transaction => transaction.outcome != :committed) { return true }
  for position, next in waiting {
    if next.outcome == :failed { continue }
    after = replay(next, copy lists) else continue
    if is_serializable(waiting[..position] + waiting[position + 1..], after) { return true }
  }

  false
}

fn replay(transaction: Transaction, take lists: Lists) -> Lists? {
  for operation in transaction.operations {
    match operation {
      :append(append) => lists.get_or_insert(append.list, []).push(append.value)
      :read(seen) => {
        is_right = lists.get_or_insert(seen.list, []) == seen.values
        if transaction.outcome == :committed and not is_right { return none }
      }
    }
  }

  lists
}

// Whether the excerpt is the original with some operations and some of its reads' values left out.
fn is_cut_from(excerpt: Transaction, original: Transaction) -> Bool {
  excerpt.id == original.id
    and excerpt.outcome == original.outcome
    and is_part_of(excerpt.operations, original.operations, (part, whole) => match (part, whole) {
      (:read(few), :read(all)) =>
        few.list == all.list and is_part_of(few.values, all.values, (a, b) => a == b)
      else => part == whole
    })
}

fn is_part_of<T>(part: [T], whole: [T], matches: fn(T, T) -> Bool) -> Bool {
  var found = 0
  for item in whole {
    if found < part.size and matches(part[found], item) { found += 1 }
  }

  found == part.size
}

// Returns whether the history had an anomaly.
fn compare_with_model(transactions: [Transaction]) -> Bool {
  analysis = analyze(transactions, :serializable)
  expect analysis.evidence.is_empty() == is_serializable(transactions)
  expect analysis.evidence.is_empty() == (analysis.anomaly_count == 0)
  for evidence in analysis.evidence {
    excerpts = evidence.example.transactions
    expect not is_serializable(excerpts)
    expect excerpts.all(excerpt => transactions.any(original => is_cut_from(excerpt, original)))
  }

  not analysis.evidence.is_empty()
}

test "there's evidence exactly when no serial order explains a log" (seed: Int) {
  var rng = random.new(seed)
  _ = compare_with_model(sloppy_history(edit rng))
}

test "the same, on enough logs of both kinds to mean something" {
  var rng = random.new(1), anomalous = 0
  for _ in 0..20_000 {
    if compare_with_model(sloppy_history(edit rng)) { anomalous += 1 }
  }

  expect 4_000 < anomalous < 16_000
}

// ## Against models of the levels

// Returns the kinds of the examples.
fn compare_at(transactions: [Transaction], isolation: Isolation) -> List<Kind> {
  analysis = analyze(transactions, isolation)
  kinds = kinds_in(analysis)
  expect kinds.is_empty() == (analysis.anomaly_count == 0)
  expect analysis.leads.is_empty()  // These logs have no long cycle or stray value.
  for level in Isolation.all[..=Int(isolation)] {
    expect kinds.any(kind => forbids(level, kind)) == holds_evidence(transactions, level)
  }

  // Only a snapshot can be broken in a way that no evidence shows.
  is_possible = could_happen(transactions, isolation)
  if isolation is not :snapshot or is_possible { expect kinds.is_empty() == is_possible }
  for evidence in analysis.evidence {
    expect forbids(isolation, evidence.kind())
    for level in Isolation.all.filter(it => forbids(it, evidence.kind())) {
      expect not could_happen(evidence.example.transactions, level)
    }
  }

  kinds
}

test "each level's evidence is found, and no database that keeps it is accused" (seed: Int) {
  var rng = random.new(seed)
  transactions = mixed_history(edit rng)
  for isolation in Isolation.all { _ = compare_at(transactions, isolation) }
}

test "the same, on enough logs to meet every kind that the level forbids" {
  set_time_limit(120s)
  isolation = each(Isolation.all)
  var rng = random.new(1), kinds = Set<Kind>(), clean = 0
  for _ in 0..10_000 {
    found = compare_at(mixed_history(edit rng), isolation)
    kinds.extend(found)
    if found.is_empty() { clean += 1 }
  }

  expect kinds == Set.of(Kind.all.filter(kind => forbids(isolation, kind))) and clean > 2_000
}

// Makes each read 12 times in a row, which is enough to fill any kind's places.
fn stutter(transaction: Transaction) -> Transaction {
  operations =
    transaction.operations.flat_map(it => List.filled(if it is :read(_) { 12 } else { 1 }, it))
  Transaction { ..transaction, operations }
}

test "reads that are repeated give no example twice, and hide no kind or aborted read" {
  set_time_limit(120s)
  isolation = each(Isolation.all)
  var rng = random.new(1)
  for _ in 0..2000 {
    once = mixed_history(edit rng)
    (plain, repeated) = (analyze(once, isolation), analyze(once.map(stutter), isolation))
    examples = repeated.evidence.map(evidence => evidence.example)
    expect examples.all(example => examples.count(other => other == example) == 1)
    for evidence in plain.evidence {
      expect kinds_in(repeated).has(evidence.kind())
      if evidence.kind() is :aborted_read { expect examples.has(evidence.example) }
    }
  }
}

test "a correct database's long log is clean at its own level, and not at the next" {
  isolation = each(Isolation.all)
  var rng = random.new(1)
  transactions = correct_history(edit rng, isolation, 20_000)
  for level in Isolation.all {
    expect (analyze(transactions, level).anomaly_count == 0) == (Int(level) <= Int(isolation))
  }
}

test "one read skew in a correct snapshot database's log is always among the examples" {
  set_time_limit(120s)
  var rng = random.new(each(1..=20))
  var transactions = correct_history(edit rng, :snapshot, 20_000)
  planted = parse(["p+1 q+1", "p=1 q="])
  var position = rng.below(19_000)
  for extra in planted {
    position += 1 + rng.below(3)
    while transactions[position].outcome != :committed { position += 1 }
    transactions[position].operations.extend(extra.operations)
  }

  for isolation in Isolation.all[1..] {
    expect kinds_in(analyze(transactions, isolation)).has(:read_skew)
  }
}
