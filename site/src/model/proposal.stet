// The evidence for each step of a plan.
import ./cases { Case }
import ./rules { Rule }

// What retiring one more rule changes. `suspects` counts the fraud and unreviewed cases that it
// fires on, and `delayed` those of them that would be caught later than they are now.
pub data Proposal {
  key rule: Rule,
  false_alarms_gone: Int,
  minutes_saved: Int,
  suspects: Int,
  delayed: Int,
}

// Each step is measured with those before it already taken, so no saving is counted twice.
pub fn proposals_for(cases: [Case], off: [Rule], planned: [Rule]) -> List<Proposal> {
  claim result.map(proposal => proposal.rule) == planned

  List.filled_by(planned.size, step => proposal_for(cases, off + planned[..step], planned[step]))
}

fn proposal_for(cases: [Case], off: [Rule], rule: Rule) -> Proposal {
  after = off + [rule]
  fired = cases.filter(case => case.has_fired(rule))
  silenced = fired.filter(case => case.is_false_alarm() and case.outcome(after) == :dropped)
  Proposal {
    rule,
    false_alarms_gone: silenced.size,
    minutes_saved: silenced.sum(case => case.wasted_minutes()),
    suspects: fired.count(case => case.is_suspect()),
    delayed: fired.count(case => case.is_suspect() and case.delay(after) > case.delay(off)),
  }
}
