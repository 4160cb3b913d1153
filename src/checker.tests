import ./shorthand { at, parse }

fn step(before: Place, after: Place, seen_by: Place? = none) -> Step {
  Step { before, after, seen_by }
}

fn cycle_flaw(texts: [Str], steps: [Step]) -> Flaw? {
  flaw(parse(texts), :cycle(Cycle { steps: copy steps }))
}

// From T0's first operation to T1's second, and from T1's first to T0's second.
const crosswise = [step(at(0, 0), at(1, 1)), step(at(1, 0), at(0, 1))]

test "two transactions can't each miss, or each see, the other's append" {
  expect cycle_flaw(["x= y+1", "y= x+1"], crosswise) is none
  expect cycle_flaw(["x+1 y=1", "y+1 x=1"], crosswise) is none
}

test "a step has to be what the read shows, on the same list" {
  for texts in [
    ["x=1 y+1", "y= x+1"],
    ["z= y+1", "y= x+1"],
    ["x+1 y=", "y+1 x=1"],
    ["x+1 z=1", "y+1 x=1"],
    ["x= y=", "y= x="],
    ["x+1 y+2", "y+1 x+2"],
  ] {
    expect cycle_flaw(texts, crosswise) == :unforced_step
  }
}

test "a read only counts if its transaction committed" {
  outcome = each("failed", "unknown")
  expect cycle_flaw(["{outcome} x= y+1", "y= x+1"], crosswise) == :unforced_step
  expect cycle_flaw(["{outcome} x+1 y=1", "y+1 x=1"], crosswise) == :unforced_step
}

test "an unknown transaction is in a cycle if a committed read saw it" {
  steps = [step(at(0, 0), at(1, 0)), step(at(1, 1), at(0, 1))]
  expect cycle_flaw(["unknown x+1 y+1", "x=1 y="], steps) is none
  expect cycle_flaw(["unknown x+1 y+1", "x= y="], steps) == :unforced_step
  expect cycle_flaw(["failed x+1 y+1", "x=1 y="], steps) == :unforced_step
}

test "two appends are ordered by a committed read of both" {
  steps = [step(at(0, 0), at(1, 0), at(2, 0)), step(at(1, 1), at(0, 1), at(2, 1))]
  expect cycle_flaw(["x+1 y+2", "x+2 y+1", "x=1,2 y=1,2"], steps) is none
  for reader in ["x=2,1 y=1,2", "x=1 y=1,2", "z=1,2 y=1,2", "unknown x=1,2 y=1,2"] {
    expect cycle_flaw(["x+1 y+2", "x+2 y+1", reader], steps) == :unforced_step
  }
}

test "one step is a cycle only if it goes against its transaction's own order" {
  expect cycle_flaw(["x+1 x="], [step(at(0, 1), at(0, 0))]) is none
  expect cycle_flaw(["x+1", "x=1,1"], [step(at(0, 0), at(0, 0), at(1, 0))]) is none
  expect cycle_flaw(["x+1", "x=1"], [step(at(0, 0), at(0, 0), at(1, 0))]) == :unforced_step
  expect cycle_flaw(["x= x+1"], [step(at(0, 0), at(0, 1))]) == :not_a_cycle
  expect cycle_flaw(["x= x+1"], [step(at(0, 0), at(0, 1)), step(at(0, 0), at(0, 1))])
    == :not_a_cycle
}

test "the steps have to join up" {
  texts = ["x= y+1", "y= x+1", "z= x+2"]
  expect cycle_flaw(texts, []) == :not_a_cycle
  expect cycle_flaw(texts, crosswise[..1]) == :not_a_cycle
  expect cycle_flaw(texts, [step(at(0, 0), at(2, 1)), crosswise[1]]) == :not_a_cycle
}

test "a step can't point outside the example" {
  nowhere = at(0, each(-1, 2, Int.max_value()))
  expect cycle_flaw(["x= y+1", "y= x+1"], [step(nowhere, at(1, 1)), crosswise[1]]) == :unforced_step
}

test "a value that was appended twice shows nothing" {
  expect cycle_flaw(["x+1 y=1", "y+1 x=1", "x+1"], crosswise) == :repeated_append
}

test "only a transaction that's known to have failed makes an aborted read" {
  aborted = Anomaly.aborted_read(AbortedRead { append: at(0, 0), read: at(1, 0) })
  expect flaw(parse(["failed x+1", "x=1"]), aborted) is none
  for texts in [
    ["unknown x+1", "x=1"],
    ["x+1", "x=1"],
    ["failed x+1", "unknown x=1"],
    ["failed x+1", "x=2"],
  ] {
    expect flaw(parse(texts), aborted) == :not_an_aborted_read
  }
}

// ## Kinds

// The kind of a cycle that passes, which has to be the same whichever step comes first.
fn cycle_kind(texts: [Str], steps: [Step]) -> Kind {
  kinds = List.filled_by(steps.size, first => {
    rotated = steps[first..] + steps[..first]
    expect cycle_flaw(texts, rotated) is none
    kind_of(parse(texts), :cycle(Cycle { steps: rotated }))
  })

  expect Set.of(kinds).size == 1
  kinds[0]
}

test "a cycle of one step is internal, even if it joins two appends" {
  expect cycle_kind(["x+1 x="], [step(at(0, 1), at(0, 0))]) == :internal
  expect cycle_kind(["x+1 x+2", "x=2,1"], [step(at(0, 1), at(0, 0), at(1, 0))]) == :internal
}

test "a cycle with no miss is a write cycle if it has no read, even on one list" {
  steps = [step(at(0, 0), at(1, 0), at(2, 0)), step(at(1, 0), at(0, 0), at(2, 1))]
  expect cycle_kind(["x+1", "x+2", "x=1,2 x=2,1"], steps) == :write_cycle
  expect cycle_kind(["x+1 y=1", "y+1 x=1"], crosswise) == :circular_flow
  expect cycle_kind(
    ["x+1 x=1,2", "x+2"],
    [step(at(0, 0), at(1, 0), at(0, 1)), step(at(1, 0), at(0, 1))],
  ) == :circular_flow
}

test "a read is torn only if each miss starts at the read that the step before it reached" {
  seen = step(at(0, 0), at(1, 0))
  expect cycle_kind(["x+1 x+2", "x=1"], [seen, step(at(1, 0), at(0, 1))]) == :torn_read
  expect cycle_kind(["x+1 x+2", "x=1 x=1"], [seen, step(at(1, 1), at(0, 1))]) == :read_skew

  torn = [step(at(0, 0), at(2, 0)), step(at(2, 0), at(1, 0)), step(at(1, 0), at(3, 0))]
  texts = ["x+1", "x+2", "x=1", "x=2 x="]
  expect cycle_kind(texts, torn + [step(at(3, 0), at(0, 0))]) == :torn_read
  expect cycle_kind(texts, torn + [step(at(3, 1), at(0, 0))]) == :long_fork
}

test "a lost update has two steps to appends, on one list" {
  expect cycle_kind(["x= x+1", "x= x+2"], crosswise) == :lost_update
  expect cycle_kind(["x= y+1", "y= x+1"], crosswise) == :write_skew

  steps = [crosswise[0], step(at(1, 0), at(0, 1), at(2, 0))]
  expect cycle_kind(["x= y+1", "y+2 x+2", "y=2,1"], steps) == :read_skew
  expect cycle_kind(["x= x+1", "x+2 x+3", "x=2,1"], steps) == :lost_update
}

test "two misses in a row make a write skew, even as the last step and the first" {
  steps = [step(at(1, 1), at(0, 1)), step(at(0, 1), at(2, 1)), step(at(2, 0), at(1, 2))]
  expect cycle_kind(["y= y+1", "x= y= x+1", "x= y=1"], steps) == :write_skew
}
