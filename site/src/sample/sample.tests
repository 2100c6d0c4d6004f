import ../model/rules { FraudType }

fn sample_with(hidden: Verdict) -> Sample {
  alerts: List<Alert> = [Alert { rule: Rule(0), hour: 3 }]
  var sample = Sample(100)
  sample.add(alerts, :false_alarm(9), is_reviewed: true)
  sample.add(alerts, hidden, is_reviewed: false)
  sample.add(alerts, :fraud(FraudType(0), 70), is_reviewed: false)
  sample
}

test "a verdict shows only once its own case is reviewed" {
  (guilty, innocent) = (sample_with(:fraud(FraudType(1), 500)), sample_with(:false_alarm(20)))
  expect guilty.cases_after([100, 102, 103]) == innocent.cases_after([100, 102, 103])
  expect guilty.cases_after([101, 101]).map(case => (case.id, case.verdict))
    == [(100, :false_alarm(9)), (101, :fraud(FraudType(1), 500)), (102, :unreviewed)]
}
