// Which rules fire on the same cases.
import ./caseload { has_no_repeat }
import ./cases { Case }
import ./ledger { is_silenced }
import ./list_facts
import ./rules { Rule, first_rules, max_rules }

// `lost` counts the suspect cases that the two share, and that no rule catches any more.
pub data Overlap { one: Rule, other: Rule, shared: Int, fraud: Int, lost: Int }

pub fn Overlap.involves(self, rule: Rule) -> Bool { @one == rule or @other == rule }

pub fn Overlap.partner_of(self, rule: Rule) -> Rule {
  if @one == rule { @other } else { @one }
}

// Returns each pair of rules that share a case, with those that share the most first.
pub fn overlaps_in(cases: [Case], off: [Rule]) -> List<Overlap> {
  proved require has_no_repeat(cases)
  claim every overlap in result { is_counted_right(overlap, cases, off) }
  claim every i in 1..result.size { result[i - 1].shared >= result[i].shared }

  // Two rules that share a case have just one cord, which starts at the earlier of them.
  claim every overlap in result { Int(overlap.one) < Int(overlap.other) }
  claim result.all_distinct(overlap => (overlap.one, overlap.other))
  claim every one: Rule, other: Rule {
    if Int(one) < Int(other) and cases_shared(cases, one, other).size > 0 {
      any overlap in result { overlap.one == one and overlap.other == other }
    }
  }

  var found = List<Overlap>()
  for position, one in first_rules(max_rules) {
    invariant every overlap in found {
      Int(overlap.one) < position and Int(overlap.one) < Int(overlap.other)
    }

    invariant every earlier: Rule, other: Rule {
      if Int(earlier) < position
          and Int(earlier) < Int(other)
          and cases_shared(cases, earlier, other).size > 0 {
        any overlap in found { overlap.one == earlier and overlap.other == other }
      }
    }

    found.append(overlaps_from(one, cases, off))
  }

  found.sorted_by(overlap => -overlap.shared)
}

// Returns a rule's overlaps with the rules that come after it.
fn overlaps_from(one: Rule, cases: [Case], off: [Rule]) -> List<Overlap> {
  claim every overlap in result { is_counted_right(overlap, cases, off) }
  claim every overlap in result { overlap.one == one and Int(one) < Int(overlap.other) }
  claim result.all_distinct(overlap => overlap.other)
  claim every other: Rule {
    if Int(one) < Int(other) and cases_shared(cases, one, other).size > 0 {
      any overlap in result { overlap.other == other }
    }
  }

  caught = cases.filter(case => case.has_fired(one))

  // A case may be on over a thousand cords, so its outcome isn't worked out for each of them.
  lost = caught.filter(case => case.is_suspect() and case.outcome(off) == :dropped)
  var found = List<Overlap>()
  for position in Int(one) + 1..max_rules {
    invariant every overlap in found {
      overlap.one == one and Int(one) < Int(overlap.other) < position
    }

    invariant every other: Rule {
      if Int(one) < Int(other) < position and cases_shared(cases, one, other).size > 0 {
        any overlap in found { overlap.other == other }
      }
    }

    other = Rule(position)
    shared = caught.filter(case => case.has_fired(other))
    proof list_facts.filter_twice(
      cases,
      case => case.has_fired(one),
      case => case.has_fired(other),
      case => case.has_fired(one) and case.has_fired(other),
    )
    prove identical(shared, cases_shared(cases, one, other))
    if shared.is_empty() { continue }
    proof list_facts.filters_swap(
      caught,
      case => case.is_suspect() and case.outcome(off) == :dropped,
      case => case.has_fired(other),
    )
    overlap = Overlap {
      one,
      other,
      shared: shared.size,
      fraud: shared.count(case => case.is_fraud()),
      lost: lost.count(case => case.has_fired(other)),
    }

    prove counts(overlap, shared, off)
    prove is_counted_right(overlap, cases, off)
    found.push(overlap)
  }

  found
}

pub spec fn cases_shared(cases: [Case], one: Rule, other: Rule) -> [Case] {
  opaque
  cases.filter(case => case.has_fired(one) and case.has_fired(other))
}

pub spec fn is_counted_right(overlap: Overlap, cases: [Case], off: [Rule]) -> Bool {
  overlap.shared > 0 and counts(overlap, cases_shared(cases, overlap.one, overlap.other), off)
}

// Each figure counts a case once, and an unreviewed case that's dropped counts as lost.
pub spec fn counts(overlap: Overlap, shared: [Case], off: [Rule]) -> Bool {
  overlap.shared == shared.size
    and overlap.fraud == shared.count(case => case.is_fraud())
    and overlap.lost == shared.count(case => not case.is_false_alarm() and is_silenced(case, off))
}

// The cases that either of two rules fires on, each in just one of the three counts.
pub data Sharing { only_one: Int, both: Int, only_other: Int }

pub fn Sharing.total(self) -> Int { @only_one + @both + @only_other }

pub fn Sharing.are_duplicates(self) -> Bool { @only_one == 0 and @only_other == 0 }

pub fn sharing_between(cases: [Case], one: Rule, other: Rule) -> Sharing {
  proved require has_no_repeat(cases)
  claim result.are_duplicates()
    == every case in cases { case.has_fired(one) == case.has_fired(other) }
  claim result.total() == cases.count(case => case.has_fired(one) or case.has_fired(other))
  claim result.only_one == cases.count(case => case.has_fired(one) and not case.has_fired(other))
  claim result.only_other == cases.count(case => case.has_fired(other) and not case.has_fired(one))

  both = cases.count(case => case.has_fired(one) and case.has_fired(other))
  Sharing {
    only_one: cases.count(case => case.has_fired(one)) - both,
    both,
    only_other: cases.count(case => case.has_fired(other)) - both,
  }
}
