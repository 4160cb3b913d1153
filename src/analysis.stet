// Runs the searches for anomalies in a log. They only propose, and the checker decides.
import ./checker { Anomaly, Cycle, Evidence }
import ./cycles
import ./examples { are_borne_out, has_no_repeat }
import ./groups
import ./history { Transaction }
import ./leads { Lead }
import ./levels { Isolation, forbids }
import ./timelines

pub data Analysis {
  evidence: List<Evidence>,  // cycles from the shortest up, and then aborted reads
  anomaly_count: Int,        // includes those that didn't become evidence
  stray_value_count: Int,
  leads: List<Lead>,
}

// Finds what the level forbids. The transactions mustn't repeat an id or an append.
pub fn analyze(transactions: [Transaction], isolation: Isolation) -> Analysis {
  claim are_borne_out(result.evidence, transactions, isolation) and has_no_repeat(result.evidence)

  survey = timelines.survey(transactions, isolation)
  tangles = cycles.tangles(survey.timelines, isolation)
  short = cycles.short_cycles(tangles)
  var found = short + survey.contradictions

  // The shortest cycle may be one that a weaker level allows, so each of those has its own search.
  if not tangles.is_empty() or not survey.contradictions.is_empty() {
    for weaker in reverse Isolation.all[..Int(isolation)] {
      found.append(hidden_cycles(transactions, weaker, found))
    }
  }

  tally = groups.tally(survey.timelines, tangles, short, found)
  found.sort_by(cycle => cycle.steps.size)
  anomalies = found.map(cycle => Anomaly.cycle(cycle))
    + survey.aborted_reads.map(aborted => Anomaly.aborted_read(aborted))
  Analysis {
    evidence: examples.pick(transactions, anomalies, isolation),
    anomaly_count: tally.count + survey.contradictions.size + survey.aborted_reads.size,
    stray_value_count: survey.stray_value_count,
    leads: leads.earliest(transactions, tally.unexplained, survey.strays),
  }
}

// Cycles that the level forbids, away from the transactions where one is already `known`.
fn hidden_cycles(transactions: [Transaction], isolation: Isolation, known: [Cycle]) -> List<Cycle> {
  var covered = Set<Int>()
  for cycle in known {
    if forbids(isolation, checker.kind_of(transactions, :cycle(cycle))) {
      for step in cycle.steps { covered.add(step.before.transaction) }
    }
  }

  survey = timelines.survey(transactions, isolation)
  var tangles = cycles.tangles(survey.timelines, isolation)
  tangles.retain(tangle => not tangle.has_any(covered))
  cycles.short_cycles(tangles) + survey.contradictions.filter(
    cycle => not cycle.steps.any(step => covered.has(step.before.transaction))
  )
}
