// Turns a log into short pieces of evidence. The search only proposes, and the checker decides.
import ./checker { Anomaly, Cycle, Evidence, Example, Kind, is_violation }
import ./cycles
import ./excerpts { is_excerpt }
import ./history { Transaction }
import ./leads { Lead }
import ./levels { Isolation, forbids }
import ./shrinking { Shrinker }
import ./timelines

// There's a limit for each kind of anomaly, so that a common one can't hide the others.
const examples_per_kind = 10

pub data Analysis {
  evidence: List<Evidence>,  // cycles from the shortest up, and then aborted reads
  anomaly_count: Int,        // includes those that didn't become evidence
  stray_value_count: Int,
  leads: List<Lead>,
}

pub spec fn has_anomaly(transactions: [Transaction], isolation: Isolation) -> Bool {
  any anomaly: Anomaly { is_violation(transactions, anomaly, isolation) }
}

spec fn are_borne_out(kept: [Evidence], transactions: [Transaction], isolation: Isolation) -> Bool {
  (kept.is_empty() or has_anomaly(transactions, isolation)) and every evidence in kept {
    is_excerpt(evidence.example.transactions, transactions) and forbids(isolation, evidence.kind())
  }
}

pub spec fn has_no_repeat(evidence: [Evidence]) -> Bool {
  every later in 0..evidence.size {
    every earlier in 0..later { evidence[earlier].example != evidence[later].example }
  }
}

// Finds what the level forbids. The transactions mustn't repeat an id or an append.
pub fn analyze(transactions: [Transaction], isolation: Isolation = :serializable) -> Analysis {
  claim every evidence in result.evidence {
    is_excerpt(evidence.example.transactions, transactions) and forbids(isolation, evidence.kind())
  }

  claim has_no_repeat(result.evidence)
  claim if not result.evidence.is_empty() { has_anomaly(transactions, isolation) }

  survey = timelines.survey(transactions, isolation)
  tangles = cycles.tangles(survey.timelines, isolation)
  short = cycles.short_cycles(tangles)
  var found = short + survey.contradictions

  // The shortest cycle may be one that a weaker level allows, so each of those has its own search.
  if not tangles.is_empty() or not survey.contradictions.is_empty() {
    for weaker in reverse Isolation.all[..Int(isolation)] {
      found.append(hidden_cycles(transactions, weaker, found))
    }
  }

  // It takes time to work out the groups, and there's no need if each tangle gave a cycle.
  unexplained: List<List<Int>> = if short.size == tangles.size {
    []
  } else {
    cycles.groups_without(survey.timelines, tangles, found)
  }

  found.sort_by(cycle => cycle.steps.size)
  anomalies = found.map(cycle => Anomaly.cycle(cycle))
    + survey.aborted_reads.map(aborted => Anomaly.aborted_read(aborted))
  Analysis {
    evidence: first_of_each_kind(transactions, anomalies, isolation),
    anomaly_count: cycles.group_count(survey.timelines, tangles)
      + survey.contradictions.size
      + survey.aborted_reads.size,
    stray_value_count: survey.stray_value_count,
    leads: leads.earliest(transactions, unexplained, survey.strays),
  }
}

// Cycles that the level forbids, away from the transactions where one is already `known`.
fn hidden_cycles(transactions: [Transaction], isolation: Isolation, known: [Cycle]) -> List<Cycle> {
  var covered = Set<Int>()
  for cycle in known {
    if forbids(isolation, checker.kind_of(transactions, :cycle(cycle))) {
      for step in cycle.steps { covered.add(step.before.transaction) }
    }
  }

  survey = timelines.survey(transactions, isolation)
  var tangles = cycles.tangles(survey.timelines, isolation)
  tangles.retain(tangle => not tangle.has_any(covered))
  cycles.short_cycles(tangles) + survey.contradictions.filter(
    cycle => not cycle.steps.any(step => covered.has(step.before.transaction))
  )
}

// A repeat takes no place. Anomalies that differ in the log may shrink to the same example.
fn first_of_each_kind(
  transactions: [Transaction],
  anomalies: [Anomaly],
  isolation: Isolation,
) -> List<Evidence> {
  claim has_no_repeat(result) and are_borne_out(result, transactions, isolation)

  var counts = Map<Kind, Int>(), kept = List<Evidence>(), shrinker = Shrinker(transactions)
  for anomaly in anomalies {
    edit count = counts.get_or_insert(checker.kind_of(transactions, anomaly), 0)
    if count == examples_per_kind { continue }
    example = shrinker.shrink(anomaly)
    if kept.any(earlier => earlier.example == example) { continue }
    count += 1
    kept.push(confirm(transactions, anomaly, example, isolation))
  }

  kept
}

// An anomaly is checked against the whole log too, so that shrinking can't invent one.
fn confirm(
  transactions: [Transaction],
  anomaly: Anomaly,
  shrunk: Example,
  isolation: Isolation,
) -> Evidence {
  claim result.example == shrunk and forbids(isolation, result.kind())
  claim is_violation(transactions, anomaly, isolation)

  kind = checker.kind_of(transactions, anomaly)
  if checker.anomaly_flaw(transactions, anomaly) is not none or not forbids(isolation, kind) {
    panic("the search is wrong")
  }

  evidence = checker.verify(shrunk) catch _ { panic("shrinking lost the anomaly") }
  if evidence.kind() != kind { panic("shrinking changed the anomaly") }
  evidence
}
