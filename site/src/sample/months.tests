import ../model/choices { Choices }
import ../model/plan
import ../model/rules { Rule }
import ../model/safety

test "no case is listed twice, and every rule fires" (month: Month) {
  cases = sample_for(month).cases_after([])
  expect Set.of(cases.map(case => case.id)).size == cases.size
  expect Rule.all.all(rule => cases.any(case => case.has_fired(rule)))
}

test "each month has duplicates that are safe apart and not together" (month: Month) {
  cases = sample_for(month).cases_after([])
  planned = plan.plan_for(cases, Choices(allowance: 24))
  for rule in Rule.all {
    twin = stories.duplicate_of(rule) else continue
    expect safety.is_safe(cases, [], [rule], 0) and safety.is_safe(cases, [], [twin], 0)
    expect planned.has(rule) != planned.has(twin)
  }
}

test "a review changes the verdict of that case alone" {
  sample = sample_for(:december)
  before = sample.cases_after([])
  waiting = before.first_where(case => case.is_unreviewed()) else panic("there's a backlog")
  for position, case in sample.cases_after([waiting.id]) {
    if case.id == waiting.id {
      expect not case.is_unreviewed() and case.alerts == waiting.alerts
    } else {
      expect case == before[position]
    }
  }
}

// The page keeps one list of the ids that have been reviewed, for all of the months.
test "no two months share an id, so a review in one reveals nothing in another" {
  ids = Month.all.flat_map(month => sample_for(month).cases_after([]).map(case => case.id))
  expect Set.of(ids).size == ids.size
}
