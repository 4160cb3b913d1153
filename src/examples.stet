// Picks which of a log's anomalies become its examples, and has the checker confirm each one.
import ./checker { Anomaly, Evidence, Example, Kind, is_violation }
import ./excerpts { is_excerpt }
import ./history { Transaction }
import ./levels { Isolation, forbids }
import ./shrinking { Shrinker }

// There's a limit for each kind of anomaly, so that a common one can't hide the others.
const examples_per_kind = 10

spec fn has_anomaly(transactions: [Transaction], isolation: Isolation) -> Bool {
  any anomaly: Anomaly { is_violation(transactions, anomaly, isolation) }
}

// Each is a true excerpt of a kind that the level forbids, and the whole log breaks the level too.
pub spec fn are_borne_out(
  kept: [Evidence],
  transactions: [Transaction],
  isolation: Isolation,
) -> Bool {
  (kept.is_empty() or has_anomaly(transactions, isolation)) and every evidence in kept {
    is_excerpt(evidence.example.transactions, transactions) and forbids(isolation, evidence.kind())
  }
}

pub spec fn has_no_repeat(evidence: [Evidence]) -> Bool {
  every later in 0..evidence.size {
    every earlier in 0..later { evidence[earlier].example != evidence[later].example }
  }
}

// Shrinks the first few of each kind. Anomalies that differ in the log may shrink to the same
// example, and such a repeat takes no place.
pub fn pick(
  transactions: [Transaction],
  anomalies: [Anomaly],
  isolation: Isolation,
) -> List<Evidence> {
  claim has_no_repeat(result) and are_borne_out(result, transactions, isolation)

  var counts = Map<Kind, Int>(), kept = List<Evidence>(), shrinker = Shrinker(transactions)
  for anomaly in anomalies {
    edit count = counts.get_or_insert(checker.kind_of(transactions, anomaly), 0)
    if count == examples_per_kind { continue }
    example = shrinker.shrink(anomaly)
    if kept.any(earlier => earlier.example == example) { continue }
    count += 1
    kept.push(confirm(transactions, anomaly, example, isolation))
  }

  kept
}

// An anomaly is checked against the whole log too, so that shrinking can't invent one.
fn confirm(
  transactions: [Transaction],
  anomaly: Anomaly,
  shrunk: Example,
  isolation: Isolation,
) -> Evidence {
  claim result.example == shrunk and forbids(isolation, result.kind())
  claim is_violation(transactions, anomaly, isolation)

  kind = checker.kind_of(transactions, anomaly)
  if checker.anomaly_flaw(transactions, anomaly) is not none or not forbids(isolation, kind) {
    panic("the search is wrong")
  }

  evidence = checker.verify(shrunk) catch _ { panic("shrinking lost the anomaly") }
  if evidence.kind() != kind { panic("shrinking changed the anomaly") }
  evidence
}
