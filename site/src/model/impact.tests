import ./choices { Choices }
import ./examples { Few, Sketch, a, b, c, false_alarm, fraud, numbered, unreviewed }
import ./ledger
import ./plan

test "an impact leaves out what was lost already" {
  cases = numbered([
    fraud(1, [(c, 0)]),
    fraud(20, [(a, 0), (b, 0), (c, 0)]),
    fraud(300, [(a, 0), (c, 0)]),
    unreviewed([(a, 0), (b, 5)]),
  ])
  expect impact_of(cases, [c], [a]) == Impact { suspects: 3, missed: 1, loss: 300, delayed: 1 }
  expect impact_of(cases, [c], [a, b, c])
    == Impact { suspects: 3, missed: 2, loss: 320, unreviewed_dropped: 1 }
}

test "a shared false alarm is saved by the last of its rules to go" {
  cases = numbered([
    false_alarm(10, [(a, 0)]),
    false_alarm(25, [(a, 0), (b, 0)]),
    fraud(100, [(a, 0), (b, 1), (c, 1)]),
    unreviewed([(b, 3), (c, 3)]),
  ])
  expect proposals_for(cases, [], [a, b]).map(proposal => proposal.impact) == [
    Impact { false_alarms_gone: 1, minutes_saved: 10, suspects: 1, delayed: 1 },
    Impact { false_alarms_gone: 1, minutes_saved: 25, suspects: 2, delayed: 0 },
  ]
}

test "the steps' savings add up to the ledger's" (
  sketches: List<Sketch>,
  numbers: List<Few>,
  allowance: Few,
) {
  cases = examples.cases_from(sketches)
  off = examples.rules_from(numbers.first_items(1))
  planned = plan.plan_for(cases, Choices(40, off: off, allowance: examples.within(allowance)))
  saved = proposals_for(cases, off, planned).sum(proposal => proposal.impact.minutes_saved)
  before = ledger.ledger_of(cases, off).wasted_minutes.dropped
  expect before + saved == ledger.ledger_of(cases, off + planned).wasted_minutes.dropped
}
