// What a set of switched-off rules loses and saves. Every figure counts cases, and never alerts.
import ./allowance { Allowance }
import ./caseload { has_no_repeat }
import ./cases { Case, Outcome }
import ./rules { Rule }

// An amount, split by what happens to the cases behind it.
pub data Split { unchanged: Int = 0, later: Int = 0, dropped: Int = 0 }

pub fn Split.total(self) -> Int { @unchanged + @later + @dropped }

pub fn Split.add(edit self, outcome: Outcome, amount: Int) {
  match outcome {
    :unchanged => @unchanged += amount
    :later => @later += amount
    :dropped => @dropped += amount
  }
}

pub data Ledger {
  fraud: Split,
  loss: Split,
  unreviewed: Split,
  false_alarms: Split,
  wasted_minutes: Split,
}

// Adds up `amount` over the cases, separately for each outcome.
pub fn split(cases: [Case], off: [Rule], amount: pure fn(Case) -> Int) -> Split {
  claim result.total() == cases.sum(amount)
  claim result.later
    == cases.sum(case => if case.outcome(off) == :later { amount(case) } else { 0 })
  claim result.dropped
    == cases.sum(case => if case.outcome(off) == :dropped { amount(case) } else { 0 })

  var totals = Split {}
  for case in cases { totals.add(case.outcome(off), amount(case)) }
  totals
}

pub fn ledger_of(cases: [Case], off: [Rule]) -> Ledger {
  proved require has_no_repeat(cases)

  // Each case is counted once, under its own verdict.
  claim result.fraud.total() == cases.count(case => case.is_fraud())
  claim result.unreviewed.total() == cases.count(case => case.is_unreviewed())
  claim result.false_alarms.total() == cases.count(case => case.is_false_alarm())
  claim result.fraud.total() + result.unreviewed.total() + result.false_alarms.total() == cases.size
  claim result.loss.total() == cases.sum(case => case.loss())
  claim result.wasted_minutes.total()
    == cases.sum(case => if case.verdict is :false_alarm(minutes) { minutes } else { 0 })

  // What's lost is the suspect cases that no rule catches any more, or that are caught later.
  claim result.fraud.dropped == cases.count(case => case.is_fraud() and is_silenced(case, off))
  claim result.unreviewed.dropped
    == cases.count(case => case.is_unreviewed() and is_silenced(case, off))
  claim result.loss.dropped
    == cases.sum(case => if is_silenced(case, off) { case.loss() } else { 0 })
  claim result.fraud.later == cases.count(case => case.is_fraud() and case.delay(off) > 0)
  claim result.unreviewed.later == cases.count(case => case.is_unreviewed() and case.delay(off) > 0)

  // Work is only saved on a case that a reviewer cleared, and that no rule raises any more.
  claim result.false_alarms.dropped
    == cases.count(case => case.is_false_alarm() and is_silenced(case, off))
  claim result.wasted_minutes.dropped == cases.sum(case => {
    if case.verdict is :false_alarm(minutes) and is_silenced(case, off) { minutes } else { 0 }
  })

  Ledger {
    fraud: split(cases, off, case => Int(case.is_fraud())),
    loss: split(cases, off, case => case.loss()),
    unreviewed: split(cases, off, case => Int(case.is_unreviewed())),
    false_alarms: split(cases, off, case => Int(case.is_false_alarm())),
    wasted_minutes: split(cases, off, case => case.wasted_minutes()),
  }
}

pub spec fn is_silenced(case: Case, off: [Rule]) -> Bool {
  every alert in case.alerts { off.has(alert.rule) }
}

// Returns the longest that any confirmed fraud now waits beyond its first alert.
pub fn longest_delay(cases: [Case], off: [Rule]) -> Int {
  claim every case in cases { not case.is_fraud() or case.delay(off) <= result }
  claim result == 0 or any case in cases { case.is_fraud() and case.delay(off) == result }

  cases.filter_map(case => if case.is_fraud() { case.delay(off) } else { none }).max() else 0
}

pub data LateUrgent { frauds: Int, unreviewed: Int }

// Counts the frauds that can't wait and are caught later, and the unreviewed cases that could be
// such frauds. One that's dropped is missed, and isn't counted here.
pub fn late_urgent(cases: [Case], off: [Rule], allowance: Allowance) -> LateUrgent {
  proved require has_no_repeat(cases)
  claim result.frauds == cases.count(case => {
    case.verdict is :fraud(kind, _) and allowance.urgent.has(kind) and case.delay(off) > 0
  })

  claim result.unreviewed == cases.count(case => {
    case.verdict == :unreviewed and allowance.urgent.size > 0 and case.delay(off) > 0
  })

  late = cases.filter(case => allowance.cannot_wait(case) and case.outcome(off) == :later)
  LateUrgent {
    frauds: late.count(case => case.is_fraud()),
    unreviewed: late.count(case => case.is_unreviewed()),
  }
}

// Counts the suspect cases that are dropped, though each would have survived the loss of any one
// rule. This is what's overlooked by judging the rules one by one.
pub fn lost_only_together(cases: [Case], off: [Rule]) -> Int {
  proved require has_no_repeat(cases)
  claim result == cases.count(case => {
    case.is_suspect()
      and is_silenced(case, off)
      and every rule: Rule { not is_silenced(case, [rule]) }
  })

  cases.count(case => {
    has_several_rules = case.alerts.any(alert => alert.rule != case.alerts[0].rule)
    case.is_suspect() and has_several_rules and case.outcome(off) == :dropped
  })
}
