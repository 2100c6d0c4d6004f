// What each rule adds to the others.
import ./caseload { has_no_repeat }
import ./cases { Case }
import ./rules { Rule }

// A rule catches a case alone, before any other rule, or no sooner than another does.
pub type Role = alone | first | backed_up

// Compares a rule with the other rules that are on, so one that's off gets the role that it would
// have if it were switched back on. Returns none if the rule didn't fire.
pub fn role_in(case: Case, rule: Rule, off: [Rule]) -> Role? {
  claim (result is none) == not case.has_fired(rule)
  claim if case.has_fired(rule) {
    (result == :alone) == every alert in case.alerts { alert.rule == rule or off.has(alert.rule) }
  }

  claim (result == :alone or result == :first) == any own in case.alerts {
    own.rule == rule and every alert in case.alerts {
      alert.rule == rule or off.has(alert.rule) or own.hour < alert.hour
    }
  }

  if not case.has_fired(rule) { return none }
  by_others = case.detected_at(off + [rule]) else return :alone
  is_first = case.alerts.any(alert => alert.rule == rule and alert.hour < by_others)
  if is_first { :first } else { :backed_up }
}

// Of the rules that are on, no two get the credit for catching a case alone or first.
pub proof fn credit_goes_to_one_rule(case: Case, one: Rule, other: Rule, off: [Rule]) {
  require one != other, not off.has(one), not off.has(other)
  require role_in(case, one, off) == :alone or role_in(case, one, off) == :first
  claim role_in(case, other, off) != :alone and role_in(case, other, off) != :first
}

// The first three figures count confirmed fraud, and no case is in two of the five counts.
pub data Credit {
  alone: Int = 0,
  first: Int = 0,
  backed_up: Int = 0,
  unreviewed: Int = 0,
  false_alarms: Int = 0,
  loss_alone: Int = 0,
}

pub fn Credit.total(self) -> Int { @alone + @first + @backed_up + @unreviewed + @false_alarms }

pub fn credit_for(cases: [Case], rule: Rule, off: [Rule]) -> Credit {
  proved require has_no_repeat(cases)
  claim result.total() == cases.count(case => case.has_fired(rule))
  claim result.alone == cases.count(case => case.is_fraud() and role_in(case, rule, off) == :alone)
  claim result.first == cases.count(case => case.is_fraud() and role_in(case, rule, off) == :first)
  claim result.loss_alone
    == cases.sum(case => if role_in(case, rule, off) == :alone { case.loss() } else { 0 })
  claim result.unreviewed == cases.count(case => case.is_unreviewed() and case.has_fired(rule))
  claim result.false_alarms == cases.count(case => case.is_false_alarm() and case.has_fired(rule))

  var credit = Credit {}
  for case in cases {
    if not case.has_fired(rule) { continue }
    match case.verdict {
      :unreviewed => credit.unreviewed += 1
      :false_alarm(_) => credit.false_alarms += 1
      :fraud(_, loss) => credit.add_fraud(role_in(case, rule, off) else panic("it fired"), loss)
    }
  }

  credit
}

fn Credit.add_fraud(edit self, role: Role, loss: Int) {
  match role {
    :alone => {
      @alone += 1
      @loss_alone += loss
    }
    :first => @first += 1
    :backed_up => @backed_up += 1
  }
}
