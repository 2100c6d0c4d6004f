// The delay that the team accepts, and the types of fraud that it accepts none for.
import ./cases { Case, Hours }
import ./rules { FraudType }

// `urgent` has the types that are ticked under "Can't wait". A none stands for any that the book
// lacks, because no case has been confirmed as one.
pub data Allowance { hours: Hours = 0, urgent: List<FraudType?> = [] }

// An unreviewed case has no type yet, so it could be of any that's ticked.
pub fn Allowance.cannot_wait(self, case: Case) -> Bool {
  match case.verdict {
    :fraud(kind, _) => @urgent.has(kind)
    :unreviewed => not @urgent.is_empty()
    :false_alarm(_) => false
  }
}

pub fn Allowance.hours_for(self, case: Case) -> Hours {
  claim if case.verdict is :fraud(kind, _) {
    result == if @urgent.has(kind) { 0 } else { @hours }
  }

  claim if case.verdict == :unreviewed {
    result == if @urgent.is_empty() { @hours } else { 0 }
  }

  if @cannot_wait(case) { 0 } else { @hours }
}
