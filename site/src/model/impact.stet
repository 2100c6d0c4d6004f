// What would change if more rules were switched off.
import ./caseload { has_no_repeat }
import ./cases { Case, Hours, Verdict }
import ./ledger { is_silenced }
import ./rules { Rule }
import ./safety

// `suspects` counts the fraud and unreviewed cases that the rules fire on, and `delayed` those of
// them that would still be caught, but later than they are now.
pub data Impact {
  suspects: Int = 0,
  missed: Int = 0,
  loss: Int = 0,
  unreviewed_dropped: Int = 0,
  delayed: Int = 0,
  false_alarms_gone: Int = 0,
  minutes_saved: Int = 0,
}

// A case that `off` has already dropped isn't counted again.
pub fn impact_of(cases: [Case], off: [Rule], extra: [Rule]) -> Impact {
  proved require has_no_repeat(cases)

  // Each figure counts cases, however many of the rules fired on them.
  claim result.suspects == cases.count(case => case.is_suspect() and is_at_stake(case, off, extra))
  claim result.missed == cases.count(case => case.is_fraud() and is_ended(case, off, extra))
  claim result.loss == cases.sum(case => if is_ended(case, off, extra) { case.loss() } else { 0 })
  claim result.unreviewed_dropped
    == cases.count(case => case.is_unreviewed() and is_ended(case, off, extra))
  claim result.delayed == cases.count(case => case.is_suspect() and is_put_off(case, off, extra))
  claim result.missed + result.unreviewed_dropped + result.delayed <= result.suspects

  // Work is only saved on a case that a reviewer cleared.
  claim result.false_alarms_gone
    == cases.count(case => case.is_false_alarm() and is_ended(case, off, extra))
  claim result.minutes_saved == cases.sum(case => minutes_ended(case, off, extra))

  after = off + extra
  var impact = Impact {}
  for case in cases {
    proof outcomes_agree(case, off, extra, after)
    if not is_at_stake(case, off, extra) { continue }
    if case.is_suspect() {
      impact.suspects += 1
      if case.delay(after) > case.delay(off) { impact.delayed += 1 }
    }

    if case.outcome(after) == :dropped { impact.add_dropped(case.verdict) }
  }

  impact
}

fn Impact.add_dropped(edit self, verdict: Verdict) {
  match verdict {
    :unreviewed => @unreviewed_dropped += 1
    :fraud(_, loss) => {
      @missed += 1
      @loss += loss
    }
    :false_alarm(minutes) => {
      @false_alarms_gone += 1
      @minutes_saved += minutes
    }
  }
}

fn is_at_stake(case: Case, off: [Rule], extra: [Rule]) -> Bool {
  claim result
    == (not is_silenced(case, off) and any alert in case.alerts { extra.has(alert.rule) })

  case.has_fired_any(extra) and case.outcome(off) != :dropped
}

// The case is raised now, and wouldn't be.
pub spec fn is_ended(case: Case, off: [Rule], extra: [Rule]) -> Bool {
  opaque
  not is_silenced(case, off)
    and every alert in case.alerts { off.has(alert.rule) or extra.has(alert.rule) }
}

pub spec fn minutes_ended(case: Case, off: [Rule], extra: [Rule]) -> Int {
  if case.verdict is :false_alarm(minutes) and is_ended(case, off, extra) { minutes } else { 0 }
}

// The case would still be raised, but every alert that's left comes after one that it has now.
pub spec fn is_put_off(case: Case, off: [Rule], extra: [Rule]) -> Bool {
  opaque
  not is_ended(case, off, extra) and any sooner in case.alerts {
    not off.has(sooner.rule) and every alert in case.alerts {
      off.has(alert.rule) or extra.has(alert.rule) or sooner.hour < alert.hour
    }
  }
}

proof fn outcomes_agree(case: Case, off: [Rule], extra: [Rule], after: [Rule]) {
  require every rule: Rule { after.has(rule) == (off.has(rule) or extra.has(rule)) }

  spec at_stake = is_at_stake(case, off, extra)
  claim is_ended(case, off, extra) == (at_stake and case.outcome(after) == :dropped)
  claim is_put_off(case, off, extra) == (at_stake and case.delay(after) > case.delay(off))
}

// Once the rules are switched off, the month's totals move by just what was foretold.
pub proof fn what_if_comes_true(cases: [Case], off: [Rule], extra: [Rule], off_after: [Rule]) {
  require has_no_repeat(cases)
  require every rule: Rule { off_after.has(rule) == (off.has(rule) or extra.has(rule)) }

  spec foretold = impact_of(cases, off, extra)
  spec before = ledger.ledger_of(cases, off)
  spec after = ledger.ledger_of(cases, off_after)
  claim after.fraud.dropped == before.fraud.dropped + foretold.missed
  claim after.loss.dropped == before.loss.dropped + foretold.loss
  claim after.unreviewed.dropped == before.unreviewed.dropped + foretold.unreviewed_dropped
  claim after.false_alarms.dropped == before.false_alarms.dropped + foretold.false_alarms_gone
  claim after.wasted_minutes.dropped == before.wasted_minutes.dropped + foretold.minutes_saved

  prove every case in cases {
    is_silenced(case, off_after) == (is_silenced(case, off) or is_ended(case, off, extra))
  }
}

// A what-if finds nothing missed or delayed exactly when it's safe with no delay allowed.
pub proof fn harmless_means_safe(cases: [Case], off: [Rule], extra: [Rule]) {
  require has_no_repeat(cases)

  spec foretold = impact_of(cases, off, extra)
  claim (foretold.missed == 0 and foretold.unreviewed_dropped == 0 and foretold.delayed == 0)
    == safety.is_safe(cases, off, extra, 0)

  prove every case in cases {
    safety.is_harmed(case, off, extra, 0)
      == (case.is_suspect() and (is_ended(case, off, extra) or is_put_off(case, off, extra)))
  }
}

pub data Proposal { key rule: Rule, impact: Impact }

// Each step is measured with those before it already taken, so no saving is counted twice.
pub fn proposals_for(cases: [Case], off: [Rule], planned: [Rule]) -> List<Proposal> {
  proved require has_no_repeat(cases)
  claim result.map(proposal => proposal.rule) == planned
  claim every step, proposal in result {
    if off.size + step <= Size.max_items() {
      proposal.impact == impact_of(cases, off + planned[..step], [proposal.rule])
    }
  }

  List.filled_by(planned.size, step => Proposal {
    rule: planned[step],
    impact: impact_of(cases, off + planned[..step], [planned[step]]),
  })
}

// However many of the proposals are taken, their savings add up to that of taking them all at once.
pub proof fn savings_add_up(cases: [Case], off: [Rule], planned: [Rule], taken: Int) {
  require has_no_repeat(cases)
  require 0 <= taken <= planned.size, off.size + planned.size <= Size.max_items()

  spec proposals = proposals_for(cases, off, planned)
  claim proposals[..taken].sum(proposal => proposal.impact.minutes_saved)
    == cases.sum(case => minutes_ended(case, off, planned[..taken]))

  if taken > 0 {
    step = taken - 1
    savings_add_up(cases, off, planned, step)
    prove every case in cases {
      minutes_ended(case, off, planned[..taken])
        == minutes_ended(case, off, planned[..step])
          + minutes_ended(case, off + planned[..step], [planned[step]])
    }
  }
}

// A proposal says that other rules catch all of its fraud and unreviewed cases, some of them up to
// the allowance later. That's so at every step of a safe plan.
pub proof fn proposals_lose_nothing(
  cases: [Case],
  off: [Rule],
  planned: [Rule],
  allowance: Hours,
  step: Int,
) {
  require has_no_repeat(cases), safety.is_safe(cases, off, planned, allowance)
  require 0 <= step < planned.size, off.size + planned.size <= Size.max_items()

  spec foretold = proposals_for(cases, off, planned)[step].impact
  spec (before, retired) = (off + planned[..step], [planned[step]])
  claim foretold.missed == 0 and foretold.unreviewed_dropped == 0
  claim if allowance == 0 { foretold.delayed == 0 }
  claim every case in cases {
    if case.is_suspect() and is_put_off(case, before, retired) {
      case.delay(before + retired) <= allowance
    }
  }

  prove every case in cases {
    if case.is_suspect() {
      not is_ended(case, before, retired)
        and if is_put_off(case, before, retired) { 0 < case.delay(before + retired) <= allowance }
    }
  } by {
    step_is_harmless(case, off, planned, before, retired, before + retired, allowance)
  }
}

proof fn step_is_harmless(
  case: Case,
  off: [Rule],
  planned: [Rule],
  before: [Rule],
  retired: [Rule],
  after: [Rule],
  allowance: Hours,
) {
  require case.is_suspect(), not safety.is_harmed(case, off, planned, allowance)
  require every rule: Rule { after.has(rule) == (before.has(rule) or retired.has(rule)) }
  require every rule in off { before.has(rule) }
  require every rule in after { off.has(rule) or planned.has(rule) }
  claim not is_ended(case, before, retired)
  claim if is_put_off(case, before, retired) { 0 < case.delay(after) <= allowance }
}
