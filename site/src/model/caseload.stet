// A list that has no case twice. The functions that count cases require that of their callers, and
// this type carries the proof from the sample to the views.
import ./cases { Case }

pub spec fn has_no_repeat(cases: [Case]) -> Bool { cases.all_distinct(case => case.id) }

pub type Caseload { pub readonly list: List<Case> }
  claim has_no_repeat(@list)

pub fn Caseload.new(take list: List<Case>) -> Caseload {
  proved require has_no_repeat(list)
  claim result.list == list

  Caseload { list }
}
