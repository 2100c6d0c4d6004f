// Which rules fire on the same cases.
import ./cases { Case }
import ./rules { Rule }

// `lost` counts the suspect cases that the two share, and that no rule catches any more.
pub data Overlap { one: Rule, other: Rule, shared: Int, fraud: Int, lost: Int }

pub fn Overlap.involves(self, rule: Rule) -> Bool { @one == rule or @other == rule }

pub fn Overlap.partner_of(self, rule: Rule) -> Rule {
  if @one == rule { @other } else { @one }
}

// Returns each pair of rules that share a case, with those that share the most first.
pub fn overlaps_in(cases: [Case], off: [Rule]) -> List<Overlap> {
  var found = List<Overlap>()
  for position, one in Rule.all {
    caught = cases.filter(case => case.has_fired(one))
    for other in Rule.all[position + 1..] {
      shared = caught.filter(case => case.has_fired(other))
      if shared.is_empty() { continue }
      fraud = shared.count(case => case.is_fraud())
      lost = shared.count(case => case.is_suspect() and case.outcome(off) == :dropped)
      found.push(Overlap { one, other, shared: shared.size, fraud, lost })
    }
  }

  found.sorted_by(overlap => -overlap.shared)
}
