import ./shorthand { at, parse }

// The transactions on a list's timeline, each with its rank.
fn ranks(texts: [Str]) -> List<(Int, Int)> {
  survey(parse(texts)).timelines[0].events.map(event => (event.place.transaction, event.rank))
}

// The length of each contradiction, all of which have to pass the checker.
fn contradiction_sizes(texts: [Str]) -> List<Int> {
  transactions = parse(texts)
  cycles = survey(transactions).contradictions
  expect cycles.all(cycle => checker.flaw(transactions, :cycle(cycle)) is none)
  cycles.map(cycle => cycle.steps.size)
}

test "reads fall between the appends, whatever order the log is in" {
  expect ranks(["x+9", "x=2,1", "x+1", "x=", "x+2", "x=2"])
    == [(3, 0), (4, 1), (5, 2), (2, 3), (1, 4), (0, 5)]
}

test "an unknown transaction's appends count, but not its reads or a failed one's appends" {
  expect ranks(["unknown x+1 x=7,8", "failed x+2", "x=1"]) == [(0, 1), (2, 2)]
}

test "a read of a failed append is reported, and a read of an unknown one isn't" {
  expect survey(parse(["failed x+1", "x=1"])).aborted_reads
    == [AbortedRead { append: at(0, 0), read: at(1, 0) }]
  expect survey(parse(["unknown x+1", "x=1"])).aborted_reads.is_empty()
}

test "a value that nothing appended is counted and passed over" {
  texts = ["x+1", "x=7,1", "x=1"]
  expect survey(parse(texts)).stray_value_count == 1 and contradiction_sizes(texts).is_empty()
}

test "reads that disagree about a list's order make a cycle" {
  expect contradiction_sizes(["x+1", "x+2", "x=1,2", "x=2,1"]) == [2]
  expect contradiction_sizes(["x+1", "x+2", "x=1,2", "x=2"]) == [3]
  expect contradiction_sizes(["x+1", "x+2", "x=1", "x=2"]) == [4]
  expect contradiction_sizes(["x+1 x=1", "x+2 x=2"]) == [2]
}

test "a transaction can contradict itself" {
  expect contradiction_sizes(["x+1 x="]) == [1]
  expect contradiction_sizes(["x=1 x+1"]) == [1]
  expect contradiction_sizes(["x+1 x+2", "x=2,1"]) == [1]
  expect contradiction_sizes(["x+1", "x=1,1"]) == [1]
  expect contradiction_sizes(["x= x= x+1 x=1 x+2 x+3"]).is_empty()
}
