// A month's cases, with the verdicts that nobody has seen yet kept out of sight.
import ../model/allowance { Allowance }
import ../model/caseload { has_no_repeat }
import ../model/cases { Alert, Case, Verdict }
import ../model/rules { Rule }
import ../model/safety

// `findings` has what a reviewer would find in each unreviewed case. It's private, so that the
// only way to learn one is to review the case.
pub type Sample { first_id: Int, cases: List<Case> = [], findings: Map<Int, Verdict> = Map() }
  claim every position, case in @cases { case.id == @first_id + position }
  claim every case in @cases { @findings.has(case.id) == case.is_unreviewed() }
  claim every id, finding in @findings { id < @first_id + @cases.size and finding != :unreviewed }

pub fn Sample.new(first_id: Int) -> Sample { Sample { first_id } }

pub fn Sample.add(edit self, take alerts: List<Alert>, verdict: Verdict, is_reviewed: Bool) {
  proved require verdict != :unreviewed

  // A case that nobody has looked at is shown as unreviewed, and a review finds its own verdict.
  claim @cases.size == (old @cases).size + 1 and @cases[..@cases.size - 1] == old @cases
  claim @cases.last() is some(added)
    and added.alerts == old alerts
    and if is_reviewed {
      added.verdict == verdict
    } else {
      added.is_unreviewed() and @findings.get(added.id) == verdict
    }

  claim every earlier, finding in old @findings { @findings.get(earlier) == finding }

  id = @first_id + @cases.size
  @cases.push(Case { id, verdict: if is_reviewed { verdict } else { :unreviewed }, alerts })
  if not is_reviewed { @findings[id] = verdict }
}

// Returns the month's cases as they stand once those with the given ids have been reviewed.
pub fn Sample.cases_after(self, reviewed: [Int]) -> List<Case> {
  claim has_no_repeat(result) and result.size == @cases.size

  // A review settles the verdict of the unreviewed case that it names, and changes nothing else.
  claim every position, case in @cases {
    if case.is_unreviewed() and reviewed.has(case.id) {
      result[position] == Case { ..case, verdict: @findings[case.id] }
    } else {
      result[position] == case
    }
  }

  @cases.map(case => {
    if @findings.get(case.id) is some(verdict) and reviewed.has(case.id) {
      Case { ..case, verdict }
    } else {
      case
    }
  })
}

// Returns how many of the month's cases these reviews settle. An id may be listed more than once.
pub fn Sample.count_settled_by(self, reviewed: [Int]) -> Int {
  claim result == @cases.count(case => case.is_unreviewed() and reviewed.has(case.id))

  @cases.count(case => @findings.has(case.id) and reviewed.has(case.id))
}

// Two samples that differ only in what unreviewed cases would turn out to be give the same cases.
pub proof fn findings_stay_hidden(one: Sample, other: Sample, reviewed: [Int]) {
  require one.cases == other.cases
  require every id in reviewed { one.findings.get(id) == other.findings.get(id) }
  claim one.cases_after(reviewed) == other.cases_after(reviewed)
}

// Nor does a verdict show through the way that its case is added.
pub fn adding_hides_the_verdict(
  sample: Sample,
  alerts: List<Alert>,
  one: Verdict,
  other: Verdict,
  reviewed: [Int],
) -> Bool {
  claim result

  if one == :unreviewed or other == :unreviewed or alerts.is_empty() { return true }
  if reviewed.has(sample.first_id + sample.cases.size) { return true }
  var with_one = copy sample, with_other = copy sample
  with_one.add(alerts, one, is_reviewed: false)
  with_other.add(alerts, other, is_reviewed: false)
  with_one.cases_after(reviewed) == with_other.cases_after(reviewed)
}

// What's called safe before some reviews is still safe after them, whatever they find.
pub proof fn no_review_makes_it_unsafe(
  sample: Sample,
  reviewed: [Int],
  reviewed_later: [Int],
  off: [Rule],
  extra: [Rule],
  allowance: Allowance,
) {
  require every id in reviewed { reviewed_later.has(id) }
  require safety.is_safe(sample.cases_after(reviewed), off, extra, allowance)
  claim safety.is_safe(sample.cases_after(reviewed_later), off, extra, allowance)
}

// A confirmed fraud stays as it is through any reviews. So one that two rules alone catch is enough
// for plan.duplicates_never_go_together to hold of them, whatever is reviewed, kept or off.
pub proof fn confirmed_fraud_stays(sample: Sample, case: Case, reviewed: [Int]) {
  require sample.cases_after([]).has(case), case.is_fraud()
  claim sample.cases_after(reviewed).has(case)
}
