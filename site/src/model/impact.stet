// What would change if more rules were switched off.
import ./allowance { Allowance }
import ./caseload { has_no_repeat }
import ./cases { Case, Verdict }
import ./ledger { is_silenced }
import ./rules { Rule }
import ./safety

part proofs/impact

// `suspects` counts the fraud and unreviewed cases that the rules fire on, and `delayed` those of
// them that would still be caught, but later than they are now.
pub data Impact {
  suspects: Int = 0,
  missed: Int = 0,
  loss: Int = 0,
  unreviewed_dropped: Int = 0,
  delayed: Int = 0,
  false_alarms_gone: Int = 0,
  minutes_saved: Int = 0,
}

// A case that `off` has already dropped isn't counted again.
pub fn impact_of(cases: [Case], off: [Rule], extra: [Rule]) -> Impact {
  proved require has_no_repeat(cases)

  // Each figure counts cases, however many of the rules fired on them.
  claim result.suspects == cases.count(case => case.is_suspect() and is_at_stake(case, off, extra))
  claim result.missed == cases.count(case => case.is_fraud() and is_ended(case, off, extra))
  claim result.loss == cases.sum(case => if is_ended(case, off, extra) { case.loss() } else { 0 })
  claim result.unreviewed_dropped
    == cases.count(case => case.is_unreviewed() and is_ended(case, off, extra))
  claim result.delayed == cases.count(case => case.is_suspect() and is_put_off(case, off, extra))
  claim result.missed + result.unreviewed_dropped + result.delayed <= result.suspects

  // Work is only saved on a case that a reviewer cleared.
  claim result.false_alarms_gone
    == cases.count(case => case.is_false_alarm() and is_ended(case, off, extra))
  claim result.minutes_saved == cases.sum(case => minutes_ended(case, off, extra))

  after = off + extra
  var impact = Impact {}
  for case in cases {
    proof outcomes_agree(case, off, extra, after)
    if not is_at_stake(case, off, extra) { continue }
    if case.is_suspect() {
      impact.suspects += 1
      if case.delay(after) > case.delay(off) { impact.delayed += 1 }
    }

    if case.outcome(after) == :dropped { impact.add_dropped(case.verdict) }
  }

  impact
}

fn Impact.add_dropped(edit self, verdict: Verdict) {
  match verdict {
    :unreviewed => @unreviewed_dropped += 1
    :fraud(_, loss) => {
      @missed += 1
      @loss += loss
    }
    :false_alarm(minutes) => {
      @false_alarms_gone += 1
      @minutes_saved += minutes
    }
  }
}

fn is_at_stake(case: Case, off: [Rule], extra: [Rule]) -> Bool {
  claim result
    == (not is_silenced(case, off) and any alert in case.alerts { extra.has(alert.rule) })

  case.has_fired_any(extra) and case.outcome(off) != :dropped
}

// The case is raised now, and wouldn't be.
pub spec fn is_ended(case: Case, off: [Rule], extra: [Rule]) -> Bool {
  opaque
  not is_silenced(case, off)
    and every alert in case.alerts { off.has(alert.rule) or extra.has(alert.rule) }
}

pub spec fn minutes_ended(case: Case, off: [Rule], extra: [Rule]) -> Int {
  if case.verdict is :false_alarm(minutes) and is_ended(case, off, extra) { minutes } else { 0 }
}

// The case would still be raised, but every alert that's left comes after one that it has now.
pub spec fn is_put_off(case: Case, off: [Rule], extra: [Rule]) -> Bool {
  opaque
  not is_ended(case, off, extra) and any sooner in case.alerts {
    not off.has(sooner.rule) and every alert in case.alerts {
      off.has(alert.rule) or extra.has(alert.rule) or sooner.hour < alert.hour
    }
  }
}

pub data Proposal { key rule: Rule, impact: Impact }

// Each step is measured with those before it already taken, so no saving is counted twice.
pub fn proposals_for(cases: [Case], off: [Rule], planned: [Rule]) -> List<Proposal> {
  proved require has_no_repeat(cases)
  claim result.map(proposal => proposal.rule) == planned
  claim every step, proposal in result {
    if off.size + step <= Size.max_items() {
      proposal.impact == impact_of(cases, off + planned[..step], [proposal.rule])
    }
  }

  List.filled_by(planned.size, step => Proposal {
    rule: planned[step],
    impact: impact_of(cases, off + planned[..step], [planned[step]]),
  })
}
