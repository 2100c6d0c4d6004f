// The part of the month that someone is looking at. It narrows the charts and the tables, and is
// never given to the ledger or the plan, so no filter can make a rule look safe.
import ./buckets { Bucket, Facet }
import ./cases { Case }
import ./ledger { Split }
import ./rules { Rule }

// A case is in view if all of the rules fired on it, and it's in all of the buckets.
pub data Lens { rules: List<Rule> = [], buckets: List<Bucket> = [] }

pub fn Lens.shows(self, case: Case, off: [Rule]) -> Bool {
  @rules.all(rule => case.has_fired(rule)) and @buckets.all(bucket => bucket.holds(case, off))
}

// Picks a bucket in place of any other of its facet, or lets go of it if it's already picked.
pub fn Lens.toggle(edit self, bucket: Bucket) {
  was_picked = @buckets.has(bucket)
  @buckets.retain(other => other.facet() != bucket.facet())
  if not was_picked { @buckets.push(bucket) }
}

pub table Measure | label: Str {
  cases           | "Cases"
  dollars         | "Dollars"
}

fn Measure.amount(self, case: Case) -> Int {
  if self == :cases { 1 } else { case.loss() }
}

// `with_all_on` is how long the bar would be if no rule were off.
pub data Bar { bucket: Bucket, split: Split, with_all_on: Int }

// A chart follows every part of the lens except its own, so that its other bars can still be
// picked.
pub fn Lens.chart(self, facet: Facet, cases: [Case], off: [Rule], measure: Measure) -> List<Bar> {
  wider = Lens { ..self, buckets: @buckets.filter(bucket => bucket.facet() != facet) }
  shown = cases.filter(case => case.is_fraud() and wider.shows(case, off))

  // Switching rules off moves cases into and out of a picked hour, so these may be other cases.
  shown_with_all_on = cases.filter(case => case.is_fraud() and wider.shows(case, []))
  facet.buckets().map(bucket => Bar {
    bucket,
    split: ledger.split(shown, off, case => if bucket.holds(case, off) {
      measure.amount(case)
    } else {
      0
    }),
    with_all_on: shown_with_all_on.sum(case => if bucket.holds(case, []) {
      measure.amount(case)
    } else {
      0
    }),
  })
}
