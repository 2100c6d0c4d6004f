// What would change if more rules were switched off.
import ./cases { Case }
import ./rules { Rule }

// `suspects` counts the fraud and unreviewed cases that the rules fire on, and `delayed` those of
// them that would still be caught, but later than they are now.
pub data Impact {
  suspects: Int = 0,
  missed: Int = 0,
  loss: Int = 0,
  unreviewed_dropped: Int = 0,
  delayed: Int = 0,
  false_alarms_gone: Int = 0,
  minutes_saved: Int = 0,
}

// A case that `off` has already dropped isn't counted again.
pub fn impact_of(cases: [Case], off: [Rule], extra: [Rule]) -> Impact {
  after = off + extra
  fired = cases.filter(case => case.has_fired_any(extra) and case.outcome(off) != :dropped)
  dropped = fired.filter(case => case.outcome(after) == :dropped)
  Impact {
    suspects: fired.count(case => case.is_suspect()),
    missed: dropped.count(case => case.is_fraud()),
    loss: dropped.sum(case => case.loss()),
    unreviewed_dropped: dropped.count(case => case.is_unreviewed()),
    delayed: fired.count(case => case.is_suspect() and case.delay(after) > case.delay(off)),
    false_alarms_gone: dropped.count(case => case.is_false_alarm()),
    minutes_saved: dropped.sum(case => case.wasted_minutes()),
  }
}

pub data Proposal { key rule: Rule, impact: Impact }

// Each step is measured with those before it already taken, so no saving is counted twice.
pub fn proposals_for(cases: [Case], off: [Rule], planned: [Rule]) -> List<Proposal> {
  claim result.map(proposal => proposal.rule) == planned

  List.filled_by(planned.size, step => Proposal {
    rule: planned[step],
    impact: impact_of(cases, off + planned[..step], [planned[step]]),
  })
}
