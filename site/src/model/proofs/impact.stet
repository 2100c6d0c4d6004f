// How a what-if and the proposals agree with the totals, and with what's called safe.
part of impact

proof fn outcomes_agree(case: Case, off: [Rule], extra: [Rule], after: [Rule]) {
  require every rule: Rule { after.has(rule) == (off.has(rule) or extra.has(rule)) }

  spec at_stake = is_at_stake(case, off, extra)
  claim is_ended(case, off, extra) == (at_stake and case.outcome(after) == :dropped)
  claim is_put_off(case, off, extra) == (at_stake and case.delay(after) > case.delay(off))
}

// Once the rules are switched off, the month's totals move by just what was foretold.
pub proof fn what_if_comes_true(cases: [Case], off: [Rule], extra: [Rule], off_after: [Rule]) {
  require has_no_repeat(cases)
  require every rule: Rule { off_after.has(rule) == (off.has(rule) or extra.has(rule)) }

  spec foretold = impact_of(cases, off, extra)
  spec before = ledger.ledger_of(cases, off)
  spec after = ledger.ledger_of(cases, off_after)
  claim after.fraud.dropped == before.fraud.dropped + foretold.missed
  claim after.loss.dropped == before.loss.dropped + foretold.loss
  claim after.unreviewed.dropped == before.unreviewed.dropped + foretold.unreviewed_dropped
  claim after.false_alarms.dropped == before.false_alarms.dropped + foretold.false_alarms_gone
  claim after.wasted_minutes.dropped == before.wasted_minutes.dropped + foretold.minutes_saved

  prove every case in cases {
    is_silenced(case, off_after) == (is_silenced(case, off) or is_ended(case, off, extra))
  }

  prove every case in cases { not (is_silenced(case, off) and is_ended(case, off, extra)) }
}

// This pins down the test that every "safe" rests on, whatever is off already. It can be neither
// too lax, nor so strict that the plan stops early.
pub proof fn harm_is_a_loss_or_too_long_a_delay(
  case: Case,
  off: [Rule],
  extra: [Rule],
  off_after: [Rule],
  allowance: Allowance,
) {
  require every rule: Rule { off_after.has(rule) == (off.has(rule) or extra.has(rule)) }

  spec is_too_late =
    is_put_off(case, off, extra) and case.delay(off_after) > allowance.hours_for(case)
  claim safety.is_harmed(case, off, extra, allowance)
    == (not case.is_false_alarm() and (is_ended(case, off, extra) or is_too_late))
}

// A what-if finds nothing missed or delayed exactly when it's safe with no delay allowed.
pub proof fn harmless_means_safe(cases: [Case], off: [Rule], extra: [Rule]) {
  require has_no_repeat(cases)

  spec foretold = impact_of(cases, off, extra)
  claim (foretold.missed == 0 and foretold.unreviewed_dropped == 0 and foretold.delayed == 0)
    == safety.is_safe(cases, off, extra, Allowance {})

  prove every case in cases {
    safety.is_harmed(case, off, extra, Allowance {})
      == (case.is_suspect() and (is_ended(case, off, extra) or is_put_off(case, off, extra)))
  }
}

// However many of the proposals are taken, their savings add up to that of taking them all at once.
pub proof fn savings_add_up(cases: [Case], off: [Rule], planned: [Rule], taken: Int) {
  require has_no_repeat(cases)
  require 0 <= taken <= planned.size, off.size + planned.size <= Size.max_items()

  spec proposals = proposals_for(cases, off, planned)
  claim proposals[..taken].sum(proposal => proposal.impact.minutes_saved)
    == cases.sum(case => minutes_ended(case, off, planned[..taken]))

  if taken > 0 {
    step = taken - 1
    savings_add_up(cases, off, planned, step)
    prove every case in cases {
      minutes_ended(case, off, planned[..taken])
        == minutes_ended(case, off, planned[..step])
          + minutes_ended(case, off + planned[..step], [planned[step]])
    }
  }
}

// A proposal says that other rules catch all of its fraud and unreviewed cases, some of them up to
// the allowance later. That's so at every step of a safe plan.
pub proof fn proposals_lose_nothing(
  cases: [Case],
  off: [Rule],
  planned: [Rule],
  allowance: Allowance,
  step: Int,
) {
  require has_no_repeat(cases), safety.is_safe(cases, off, planned, allowance)
  require 0 <= step < planned.size, off.size + planned.size <= Size.max_items()

  spec foretold = proposals_for(cases, off, planned)[step].impact
  spec (before, retired) = (off + planned[..step], [planned[step]])
  claim foretold.missed == 0 and foretold.unreviewed_dropped == 0
  claim if allowance.hours == 0 { foretold.delayed == 0 }
  claim every case in cases {
    if case.is_suspect() and is_put_off(case, before, retired) {
      case.delay(before + retired) <= allowance.hours_for(case)
    }
  }

  prove every case in cases {
    if case.is_suspect() {
      not is_ended(case, before, retired)
        and if is_put_off(case, before, retired) {
          0 < case.delay(before + retired) <= allowance.hours_for(case)
        }
    }
  }
}
