import random
import ./shorthand { parse }

// For each tangle, the transactions in its cycle, which has to pass the checker at that level.
fn cycles_in(texts: [Text], isolation: Isolation = :serializable) -> List<List<Int>?> {
  transactions = parse(texts.map(text => text[..]))
  var spare_work = shared_work
  tangles(timelines.survey(transactions, isolation).timelines, isolation).map(tangle => {
    cycle = try tangle.short_cycle(edit spare_work)
    expect levels.forbids(isolation, checker.kind_of(transactions, :cycle(cycle)))
    expect checker.flaw(transactions, :cycle(cycle)) is none
    cycle.steps.map(step => step.before.transaction).sorted()
  })
}

// Each transaction sees the append of the one before it, and the first sees the last one's.
fn ring(size: Int) -> List<Text> {
  List.filled_by(size, t => "k{t}+1 k{(t + size - 1) % size}=1")
}

test "a transaction that reads a list and then appends to it is no cycle" {
  expect cycles_in(["x= x+1", "x=1 x+2", "x=1,2 x+3 x=1,2,3"]).is_empty()
}

test "write skew and a lost update are found, even if nothing read their appends" {
  expect cycles_in(["x= y+1", "y= x+1"]) == [[0, 1]]
  expect cycles_in(["x= x+1", "x= x+2"]) == [[0, 1]]
}

test "a long fork is found" {
  expect cycles_in(["x+1", "y+1", "x=1 y=", "x= y=1"]) == [[0, 1, 2, 3]]
}

test "an unknown transaction is in a cycle only if something saw it" {
  expect cycles_in(["unknown x+1 y+1", "x=1 y="]) == [[0, 1]]
  expect cycles_in(["unknown x= y+1", "y= x+1"]).is_empty()
}

test "separate tangles each get a cycle, the smaller first" {
  expect cycles_in(ring(3) + ["x= y+1", "y= x+1"]) == [[3, 4], [0, 1, 2]]
}

// A chain of 3,000 transactions, and one more that ties its end to its middle. That one and the
// transaction at 1501 make a cycle of two.
fn chain_with_stale_read() -> List<Text> {
  var texts: List<Text> = ["k0+1"]
  for t in 1..3000 { texts.push("k{t - 1}=1 k{t}+1") }
  texts[1500] += " stale+1 fresh+1"
  texts[0] += " stale+2"
  texts.insert(1000, "stale= fresh=1 k2999=1")
  texts
}

test "a stale read that tangles thousands of transactions gets a cycle of two" {
  expect cycles_in(chain_with_stale_read()) == [[1000, 1501]]
}

test "the same, when the log has one client's transactions after another's" {
  texts = chain_with_stale_read()
  by_client = List.filled_by(texts.size, t => t).sorted_by(t => t % 10).map(t => texts[t])
  expect cycles_in(by_client).map(cycle => cycle?.size) == [2]
}

test "a cycle of more than 100 steps is too long to be an example" {
  isolation = each(Isolation.all)
  expect cycles_in(ring(100), isolation)[0]?.size == 100
  expect cycles_in(ring(101), isolation) == [none]
}

// ## Below serializable

test "a cycle that the level allows is no tangle" {
  expect cycles_in(["x= y+1", "y= x+1"], :snapshot).is_empty()
  expect cycles_in(["y= y+1", "x= y= x+1", "x= y=1"], :snapshot).is_empty()
  expect cycles_in(["x+1 y+1", "x=1 y="], :read_committed).is_empty()
  expect cycles_in(["x= x+1", "x= x+2"], :read_committed).is_empty()
}

test "a forbidden cycle is found beside a shorter one that's allowed" {
  expect cycles_in(["x= y+1 p+1", "y= x+1", "p=1 q+1", "q=1 y="], :snapshot) == [[0, 2, 3]]
  expect cycles_in(["x+1 z+1 y=1", "x=1 z= w+1", "w=1 y+1"], :read_committed) == [[0, 1, 2]]
}

test "lost updates on one list are one tangle, whichever of their appends were seen" {
  texts: List<Text> = ["x= x+1", "x= x+2", "x= x+3", each("x=", "x=2", "x=3,1,2")]
  expect cycles_in(texts, :snapshot).map(cycle => cycle?.size) == [2]
}

test "the order of appends that nobody read isn't guessed" {
  expect cycles_in(["x= y+1 z+1", "y= x+1 z+2"], :snapshot).is_empty()
  expect cycles_in(["x= y+1 z+1", "y= x+1 z+2", "z=1,2"], :snapshot) == [[0, 1]]
}

test "a transaction's snapshot and its commit can be in different tangles" {
  texts: List<Text> = ["x+2 y= z+1 w+1", "x+1 y+1", "x=1,2", "z=1 w="]
  expect cycles_in(texts, :snapshot) == [[0, 3], [0, 1]]
}

// ## Large logs with a known answer

// A serial history, like a real tester's: a few lists are in use at a time, and each is replaced
// when it's full. So the way from an early transaction to a late one takes hundreds of steps.
fn workload(edit rng: random.Rng, size: Size) -> List<Text> {
  var in_use = List.filled_by(2 + rng.below(5), k => (k, 0)), texts = List<Text>()
  var list_count = in_use.size
  for _ in 0..size {
    var text = ""
    for _ in 0..1 + rng.below(4) {
      slot = rng.below(in_use.size)
      (k, length) = in_use[slot]
      if rng.below(2) == 0 {
        text.add(" k{k}=" + List.filled_by(length, value => "{value}").join(","))
      } else {
        text.add(" k{k}+{length}")
        in_use[slot] = if length < 7 { (k, length + 1) } else { (list_count, 0) }
        if length == 7 { list_count += 1 }
      }
    }

    texts.push(text)
  }

  texts
}

type LogOrder = by_time | latest_first | by_client | shuffled

fn arrange(edit rng: random.Rng, texts: [Text], order: LogOrder) -> List<Text> {
  var positions = List.filled_by(texts.size, t => t)
  match order {
    :by_time => {}
    :latest_first => positions.reverse()
    :by_client => positions.sort_by(t => t % 10)
    :shuffled => rng.shuffle(edit positions)
  }

  positions.map(t => texts[t])
}

test "long cycles don't hide a short one, whatever order the log is in" {
  (order, short) = (each(LogOrder.all), each(2, 3, 9, 40))
  var rng = random.new(each(1..=4))
  var texts = workload(edit rng, 8000)

  // Late transactions miss what early ones appended, which tangles all that come between.
  for lost in 0..[1, 10, 200][rng.below(3)] {
    texts[rng.below(800)] += " lost{lost}+1"
    texts[7999 - rng.below(800)] += " lost{lost}="
  }

  first = rng.below(texts.size - short)
  for t in 0..short {
    texts[first + t] += " ring{t}+1 ring{(t + short - 1) % short}=1"
  }

  cycles = cycles_in(arrange(edit rng, texts, order))
  expect cycles.any(cycle => cycle is some(found) and found.size <= short)
}

test "nor do they at a weaker level, where there are shorter ones that it allows" {
  set_time_limit(120s)
  (order, short) = (each(LogOrder.all), each(3, 9, 40))
  isolation = each(Isolation.read_committed, Isolation.snapshot)
  var rng = random.new(each(1..=2))
  var texts = workload(edit rng, 8000)

  // Early transactions see what late ones appended, which every level forbids.
  for future in 0..[1, 10, 200][rng.below(3)] {
    texts[rng.below(800)] += " future{future}=1"
    texts[7999 - rng.below(800)] += " future{future}+1"
  }

  for pair in 0..400 {
    texts[20 * pair] += " a{pair}= b{pair}+1"
    texts.push("b{pair}= a{pair}+1")
  }

  first = rng.below(8000 - short)
  for t in 0..short {
    texts[first + t] += " ring{t}+1 ring{(t + short - 1) % short}=1"
  }

  cycles = cycles_in(arrange(edit rng, texts, order), isolation)
  expect cycles.any(cycle => cycle is some(found) and found.size <= short)
}
