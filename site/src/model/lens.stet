// The part of the cases that someone is looking at. It narrows the charts and the tables, and is
// never given to the ledger or the plan, so no filter can make a rule look safe.
import ./buckets { Bucket, Facet }
import ./caseload { Caseload, has_no_repeat }
import ./cases { Case }
import ./ledger { Split, is_silenced }
import ./rules { Rule, TypeCount }

// A case is in view if all of the rules fired on it, and all of the buckets show it.
pub data Lens { rules: List<Rule> = [], buckets: List<Bucket> = [] }

pub fn Lens.shows(self, case: Case, off: [Rule]) -> Bool {
  @rules.all(rule => case.has_fired(rule)) and @buckets.all(bucket => bucket.shows(case, off))
}

pub fn Lens.narrow(self, cases: Caseload, off: [Rule]) -> Caseload {
  claim result.list == cases.list.filter(case => {
    (every rule in @rules { case.has_fired(rule) })
      and every bucket in @buckets { bucket.shows(case, off) }
  })

  Caseload(cases.list.filter(case => @shows(case, off)))
}

// Whether a bar keeps that whole kind of case out of view, so that a count of 0 would mislead.
pub fn Lens.hides_unreviewed(self) -> Bool { @buckets.any(bucket => bucket.facet() != :speed) }

pub fn Lens.hides_false_alarms(self) -> Bool { not @buckets.is_empty() }

// Picks a bucket in place of any other of its facet, or lets go of it if it's already picked.
pub fn Lens.toggle(edit self, bucket: Bucket) {
  was_picked = @buckets.has(bucket)
  @buckets.retain(other => other.facet() != bucket.facet())
  if not was_picked { @buckets.push(bucket) }
}

pub table Measure | label: Str {
  cases           | "Cases"
  dollars         | "Dollars"
}

fn Measure.amount_in(self, bucket: Bucket, case: Case, off: [Rule]) -> Int {
  claim result == part_of(bucket, case, off, self)

  if not bucket.holds(case, off) { return 0 }
  if self == :cases { 1 } else { case.loss() }
}

// `with_all_on` is how long the bar would be if no rule were off.
pub data Bar { bucket: Bucket, split: Split, with_all_on: Int }

// A chart follows every part of the lens except its own, so that its other bars can still be
// picked.
pub fn Lens.chart(
  self,
  facet: Facet,
  type_count: TypeCount,
  cases: [Case],
  off: [Rule],
  measure: Measure,
) -> List<Bar> {
  proved require has_no_repeat(cases)
  claim result.map(bar => bar.bucket) == facet.buckets(type_count)
  claim every bar in result { is_bar_of(bar, @charted(facet, cases, off), off, measure) }
  claim every bar in result {
    bar.with_all_on == length_of(bar.bucket, @charted(facet, cases, []), [], measure)
  }

  shown = @charted(facet, cases, off)

  // Switching rules off moves cases into and out of a picked hour, so these may be other cases.
  shown_with_all_on = @charted(facet, cases, [])
  facet.buckets(type_count).map(bucket => bar_for(bucket, shown, shown_with_all_on, off, measure))
}

// Returns the confirmed fraud that's left by every pick except this facet's own.
fn Lens.charted(self, facet: Facet, cases: [Case], off: [Rule]) -> List<Case> {
  claim result == cases.filter(case => {
    case.is_fraud()
      and (every rule in @rules { case.has_fired(rule) })
      and every bucket in @buckets { bucket.facet() == facet or bucket.holds(case, off) }
  })

  wider = Lens { ..self, buckets: @buckets.filter(bucket => bucket.facet() != facet) }
  cases.filter(case => case.is_fraud() and wider.shows(case, off))
}

fn bar_for(
  bucket: Bucket,
  shown: [Case],
  shown_with_all_on: [Case],
  off: [Rule],
  measure: Measure,
) -> Bar {
  claim result.bucket == bucket and is_bar_of(result, shown, off, measure)
  claim result.with_all_on == length_of(bucket, shown_with_all_on, [], measure)

  Bar {
    bucket,
    split: ledger.split(shown, off, case => measure.amount_in(bucket, case, off)),
    with_all_on: shown_with_all_on.sum(case => measure.amount_in(bucket, case, [])),
  }
}

// What a case adds to a bar: 1 or its loss if it's in that bar, and otherwise nothing.
spec fn part_of(bucket: Bucket, case: Case, off: [Rule], measure: Measure) -> Int {
  if not bucket.holds(case, off) { 0 } else if measure == :cases { 1 } else { case.loss() }
}

spec fn length_of(bucket: Bucket, shown: [Case], off: [Rule], measure: Measure) -> Int {
  shown.sum(case => part_of(bucket, case, off, measure))
}

spec fn is_bar_of(bar: Bar, shown: [Case], off: [Rule], measure: Measure) -> Bool {
  bar.split.unchanged + bar.split.later + bar.split.dropped
      == length_of(bar.bucket, shown, off, measure)
    and bar.split.later == shown.sum(case => if case.delay(off) > 0 {
      part_of(bar.bucket, case, off, measure)
    } else {
      0
    })
    and bar.split.dropped == shown.sum(case => if is_silenced(case, off) {
      part_of(bar.bucket, case, off, measure)
    } else {
      0
    })
}

// However many rules caught it, a fraud is in just one bar of each chart. No other case is in any.
pub proof fn a_fraud_is_in_one_bar(facet: Facet, type_count: TypeCount, case: Case, off: [Rule]) {
  require if case.verdict is :fraud(kind, _) { Int(kind) < type_count }
  claim facet.buckets(type_count).count(bucket => bucket.holds(case, off)) == Int(case.is_fraud())
}

// Just one bar of hours shows an unreviewed case: the one that would count it if it were fraud.
pub proof fn an_unreviewed_case_shows_under_its_hours(
  type_count: TypeCount,
  case: Case,
  as_fraud: Case,
  off: [Rule],
) {
  require case.is_unreviewed(), as_fraud.is_fraud(), identical(as_fraud.alerts, case.alerts)
  claim Facet.speed.buckets(type_count).count(bucket => bucket.shows(case, off)) == 1
  claim every bucket in Facet.speed.buckets(type_count) {
    bucket.shows(case, off) == bucket.holds(as_fraud, off)
  }
}

// A kind of case that's said to be hidden is all out of view. Otherwise a case of that kind is only
// left out for its own rules or its own hour, so the count of those in view is a true one.
pub proof fn no_kind_is_hidden_unsaid(lens: Lens, case: Case, off: [Rule]) {
  spec has_its_rules = every rule in lens.rules { case.has_fired(rule) }
  spec has_its_hour = every bucket in lens.buckets { bucket == :speed(buckets.speed_of(case, off)) }
  claim if case.is_unreviewed() {
    if lens.hides_unreviewed() {
      not lens.shows(case, off)
    } else {
      (every bucket in lens.buckets { bucket is :speed(_) })
        and lens.shows(case, off) == (has_its_rules and has_its_hour)
    }
  }

  claim if case.is_false_alarm() {
    lens.shows(case, off) == (has_its_rules and not lens.hides_false_alarms())
  }
}
