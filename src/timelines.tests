import ./shorthand { at, parse }

// The transactions on a list's timeline, each with its rank.
fn ranks(texts: [Str], isolation: Isolation = :serializable) -> List<(Int, Int)> {
  survey(parse(texts), isolation).timelines[0].events
    .map(event => (event.place.transaction, event.rank))
}

// The length of each contradiction, all of which have to pass the checker.
fn contradiction_sizes(texts: [Str]) -> List<Int> {
  transactions = parse(texts)
  cycles = survey(transactions, :serializable).contradictions
  expect cycles.all(cycle => checker.flaw(transactions, :cycle(cycle)) is none)
  cycles.map(cycle => cycle.steps.size)
}

test "reads fall between the appends, whatever order the log is in" {
  expect ranks(["x+9", "x=2,1", "x+1", "x=", "x+2", "x=2"])
    == [(3, 0), (4, 1), (5, 2), (2, 3), (1, 4), (0, 5)]
}

test "an unknown transaction's appends count, but not its reads or a failed one's appends" {
  expect ranks(["unknown x+1 x=7,8", "failed x+2", "x=1"]) == [(0, 1), (2, 2)]
}

test "a read of a failed append is reported, and a read of an unknown one isn't" {
  expect survey(parse(["failed x+1", "x=1"]), :serializable).aborted_reads
    == [AbortedRead { append: at(0, 0), read: at(1, 0) }]
  expect survey(parse(["unknown x+1", "x=1"]), :serializable).aborted_reads.is_empty()
}

test "a value that nothing appended is counted and passed over" {
  texts = ["x+1", "x=7,1", "x=1"]
  expect survey(parse(texts), :serializable).stray_value_count == 1
    and contradiction_sizes(texts).is_empty()
}

test "reads that disagree about a list's order make a cycle" {
  expect contradiction_sizes(["x+1", "x+2", "x=1,2", "x=2,1"]) == [2]
  expect contradiction_sizes(["x+1", "x+2", "x=1,2", "x=2"]) == [3]
  expect contradiction_sizes(["x+1", "x+2", "x=1", "x=2"]) == [4]
  expect contradiction_sizes(["x+1 x=1", "x+2 x=2"]) == [2]
}

test "a transaction can contradict itself" {
  expect contradiction_sizes(["x+1 x="]) == [1]
  expect contradiction_sizes(["x=1 x+1"]) == [1]
  expect contradiction_sizes(["x+1 x+2", "x=2,1"]) == [1]
  expect contradiction_sizes(["x+1", "x=1,1"]) == [1]
  expect contradiction_sizes(["x= x= x+1 x=1 x+2 x+3"]).is_empty()
}

// ## Below serializable

const weak_levels = [Isolation.read_committed, Isolation.snapshot]

// Each contradiction's kind and length. It has to pass the checker at that level.
fn contradictions_at(isolation: Isolation, texts: [Str]) -> List<Text> {
  transactions = parse(texts)
  survey(transactions, isolation).contradictions.map(cycle => {
    kind = checker.kind_of(transactions, :cycle(cycle))
    expect checker.flaw(transactions, :cycle(cycle)) is none and forbids(isolation, kind)
    "{kind.name} {cycle.steps.size}"
  })
}

test "a read falls where its committed values end, whatever came before its own appends" {
  (isolation, texts) = (each(weak_levels), ["x+1", "x+2 x=2", "x=1,2"])
  expect ranks(texts, isolation) == [(1, 0), (0, 1), (1, 3), (2, 4)]
  expect contradictions_at(isolation, texts).is_empty()
  expect contradictions_at(isolation, ["x+1 x=1", "x+2 x=2"]).is_empty()
}

test "a read has to end with just its transaction's earlier appends, in order" {
  isolation = each(weak_levels)
  for text in ["x+1 x=", "x=1 x+1", "x+1 x+2 x=2,1", "x+1 x+2 x=2", "x+1 x+2 x=1", "x+1 x=1,1"] {
    expect contradictions_at(isolation, [text]) == ["internal 1"]
  }

  expect contradictions_at(isolation, ["x+1 x=1,2", "x+2"]) == ["circular_flow 2"]
  expect contradictions_at(isolation, ["x+1 x+2", "x=2,1"]) == ["internal 1"]
  expect contradictions_at(isolation, ["x+7", "x= x=7 x+1 x=7,1 x+2 x=7,1,2 x+3", "x+8"]).is_empty()
}

test "a read's own appends still come after its committed values" {
  expect contradictions_at(each(weak_levels), ["x+1", "x+2 x=1,2", "x=2,1"]) == ["write_cycle 2"]
}

test "reads that disagree go through a transaction twice if the level allows the short way" {
  texts = ["x+1", "x+2", "x=1 x=2"]
  expect contradictions_at(:snapshot, texts) == ["read_skew 2"]
  expect contradictions_at(:read_committed, texts) == ["torn_read 4"]
  expect contradictions_at(:read_committed, ["x+1 x+2", "x=1", "x=2"]) == ["torn_read 2"]
}
