import random
import ./analysis
import ./history { Append, Read }
import ./shorthand { parse, parse_all }
import ./sloppy { sloppy_history }

fn explain(texts: [Str]) -> List<Text> {
  [evidence] =
    analysis.analyze(parse(texts), :serializable).evidence else panic("there's one anomaly")
  sentences(evidence, :serializable)
}

test "a value that was read twice is explained as that" {
  expect explain(["x+1", "x=1,1"]) == [
    "T1's read of x has T0's append of 1 to x twice.",
    "That value was only appended once, so no serial order explains this.",
  ]
}

test "a transaction's two reads of a list are told apart" {
  expect explain(["x+1", "x= x=1"]) == [
    "T1's read of x (operation 0) came before T0's append of 1 to x, because the read lacks that value.",
    "T0's append of 1 to x came before T1's read of x (operation 1), because the read has that value.",
    "No transaction can come before itself, so no serial order explains this.",
  ]
}

test "a weaker level has the same facts, and ends with the promise that they break" {
  (isolation, name) = each((Isolation.read_committed, "read committed"), (:snapshot, "snapshot"))
  (texts, promise) = each([
    ("failed x+1; x=1", "a failed transaction's appends are never shown"),
    ("x+1 x=", "its reads has its earlier appends"),
    ("x+1; x=1,1", "appends take effect once each"),
    ("x+1 y+1; x+2 y+2; x=1,2; y=2,1", "each with all of its appends"),
    ("x+1 y=1; y+1 x=1", "nobody else sees a transaction's appends until it commits"),
    ("x+1 x+2; x=1", "what it saw was committed before what it missed"),
    ("x= x+1; x= x+2", "one has to commit before the other takes its snapshot"),
    ("x+1 y+1; x=1 y=", "the missed append's commit before the snapshot"),
    ("x+1; y+1; x=1 y=; y=1 x=", "disagree about the order of the commits"),
  ])
  evidence = analysis.analyze(parse_all(texts), :serializable).evidence[0]
  if not levels.forbids(isolation, evidence.kind()) { return }

  (lines, serial) = (sentences(evidence, isolation), sentences(evidence, :serializable))
  last = lines.size - 1
  expect lines[..last] == serial[..serial.size - 1]
  expect lines[last].starts_with("This breaks {name} isolation, because ")
  expect lines[last].contains(promise) and not lines.any(line => line.contains("serial"))
}

// ## Against a reader who looks up each sentence in the evidence

data Reader { transactions: List<Transaction> }

// The one operation that a phrase can mean.
fn Reader.look_up(self, phrase: Str) -> Place {
  var meanings = List<Place>()
  for t, transaction in @transactions {
    for o, operation in transaction.operations {
      name = match operation {
        :append(append) => "{transaction.id}'s append of {append.value} to {append.list}"
        :read(seen) => "{transaction.id}'s read of {seen.list}"
      }

      if phrase == name or phrase == "{name} (operation {o})" {
        meanings.push(Place { transaction: t, operation: o })
      }
    }
  }

  expect meanings.size == 1
  meanings[0]
}

// Where the read has the append's value.
fn Reader.positions(self, read_phrase: Str, append_phrase: Str) -> List<Int> {
  :read(seen) = operation(@transactions, @look_up(read_phrase)) else panic("it's no read")
  :append(append) = operation(@transactions, @look_up(append_phrase)) else panic("it's no append")
  expect seen.list == append.list
  List.filled_by(seen.values.size, i => i).filter(i => seen.values[i] == append.value)
}

// Checks that "A came before B, because …" is true, and returns A and B.
fn Reader.check_step(self, sentence: Str) -> (Place, Place) {
  (before, some(rest)) = sentence.cut_text(" came before ") else panic("it's no step")
  (after, some(reason)) = rest.cut_text(", because ") else panic("it has no reason")
  expect before != after
  if reason.strip_suffix(" has them in that order.") is some(seen) {
    expect @positions(seen, before)
      .any(first => @positions(seen, after).any(second => first < second))
  } else if reason == "the read has that value." {
    expect not @positions(after, before).is_empty()
  } else {
    expect reason == "the read lacks that value." and @positions(before, after).is_empty()
  }

  (@look_up(before), @look_up(after))
}

// Checks the sentences, and returns which kind of anomaly they describe.
fn Reader.check(self, lines: [Text]) -> Text {
  (facts, conclusion) = (lines[..lines.size - 1], lines[lines.size - 1])
  if conclusion.strip_suffix(" failed, so no serial order explains this.") is some(id) {
    (seen, some(append)) = facts[0].trim_suffix(".").cut_text(" saw ") else panic("it's no read")
    writer = @transactions[@look_up(append).transaction]
    expect not @positions(seen, append).is_empty() and writer.id == id and writer.outcome == :failed
    return "aborted read"
  }

  if conclusion == "That value was only appended once, so no serial order explains this." {
    (seen, some(append)) =
      facts[0].trim_suffix(" twice.").cut_text(" has ") else panic("it's no read")
    expect @positions(seen, append).size == 2
    return "repeat"
  }

  steps = facts.map(sentence => @check_step(sentence))
  for i, (_, after) in steps {
    expect after.transaction == steps[(i + 1) % steps.size].0.transaction
  }

  if conclusion == "That contradicts the transaction's own order of operations." {
    expect steps.size == 1 and steps[0].1.operation < steps[0].0.operation
    return "own order"
  }

  expect conclusion == "No transaction can come before itself, so no serial order explains this."
  expect steps.all(((before, after)) => before.transaction != after.transaction)
  "cycle"
}

test "each sentence says which operations it means, and is true of them" {
  var rng = random.new(1), kinds = Set<Text>()
  for _ in 0..3000 {
    for evidence in analysis.analyze(sloppy_history(edit rng), :serializable).evidence {
      reader = Reader { transactions: evidence.example.transactions }
      kinds.add(reader.check(sentences(evidence, :serializable)))
    }
  }

  expect kinds == Set.of(["aborted read", "repeat", "own order", "cycle"])
}
