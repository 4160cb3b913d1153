import ./analysis
import ./shorthand { parse }

fn explain(texts: [Str]) -> List<Text> {
  [evidence] = analysis.analyze(parse(texts)).evidence else panic("there's one anomaly")
  sentences(evidence)
}

test "a value that was read twice is explained as that" {
  expect explain(["x+1", "x=1,1"]) == [
    "T1's read of x has T0's append of 1 to x twice.",
    "That value was only appended once, so no serial order explains this.",
  ]
}

test "a transaction's two reads of a list are told apart" {
  expect explain(["x+1", "x= x=1"]) == [
    "T1's read of x (operation 0) came before T0's append of 1 to x, because the read lacks that value.",
    "T0's append of 1 to x came before T1's read of x (operation 1), because the read has that value.",
    "No transaction can come before itself, so no serial order explains this.",
  ]
}
