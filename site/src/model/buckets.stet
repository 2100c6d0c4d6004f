// The three ways to sort confirmed fraud: by its type, its loss and the hours until it's detected.
import ./cases { Case }
import ./ledger
import ./rules { FraudType, Rule, Rulebook, TypeCount }

pub table LossBand | label: Str {
  small            | "Under $500"
  medium           | "$500–999"
  large            | "$1,000–2,499"
  larger           | "$2,500–4,999"
  largest          | "$5,000 and up"
}

table loss_band(loss: Int) -> LossBand {
  0..=499     => :small
  500..=999   => :medium
  1000..=2499 => :large
  2500..=4999 => :larger
  else        => :largest
}

pub table Speed | label: Str {
  at_once       | "0–2 h"
  soon          | "3–5 h"
  half_day      | "6–11 h"
  day           | "12–23 h"
  days          | "24 h or more"
  missed        | "Never"
}

table speed_at(hour: Int) -> Speed {
  0..=2   => :at_once
  3..=5   => :soon
  6..=11  => :half_day
  12..=23 => :day
  else    => :days
}

pub fn speed_of(case: Case, off: [Rule]) -> Speed {
  case.detected_at(off).map(hour => speed_at(hour)) else :missed
}

pub table Facet | title: Str {
  kind          | "Fraud type"
  loss          | "Loss per case"
  speed         | "Hours until detection"
}

// A bucket is one bar of one facet's chart.
pub type Bucket = kind(FraudType) | loss(LossBand) | speed(Speed)

pub fn Facet.buckets(self, type_count: TypeCount) -> List<Bucket> {
  claim every bucket: Bucket {
    result.has(bucket)
      == (bucket.facet() == self and if bucket is :kind(kind) { Int(kind) < type_count })
  }

  claim result.all_distinct(bucket => bucket)

  match self {
    :kind => List.filled_by(type_count, position => Bucket.kind(FraudType(position)))
    :loss => LossBand.all.map(band => Bucket.loss(band))
    :speed => Speed.all.map(speed => Bucket.speed(speed))
  }
}

// Returns none unless the case is confirmed fraud.
pub fn Facet.bucket_for(self, case: Case, off: [Rule]) -> Bucket? {
  claim (result is none) == not case.is_fraud()
  claim if result is some(bucket) { bucket.facet() == self }
  claim (result == Bucket.speed(:missed))
    == (self == :speed and case.is_fraud() and ledger.is_silenced(case, off))

  :fraud(kind, loss) = case.verdict else return none
  match self {
    :kind => Bucket.kind(kind)
    :loss => Bucket.loss(loss_band(loss))
    :speed => Bucket.speed(speed_of(case, off))
  }
}

pub fn Bucket.facet(self) -> Facet {
  match self {
    :kind(_) => :kind
    :loss(_) => :loss
    :speed(_) => :speed
  }
}

pub fn Bucket.label(self, book: Rulebook) -> Text {
  match self {
    :kind(kind) => book.type_label(kind)
    :loss(band) => band.label
    :speed(speed) => speed.label
  }
}

pub fn Bucket.holds(self, case: Case, off: [Rule]) -> Bool {
  @facet().bucket_for(case, off) == self
}

// Whether picking this bar leaves a case in view. No bar counts an unreviewed case, but it has an
// hour of detection, so it's shown along with the fraud of those hours.
pub fn Bucket.shows(self, case: Case, off: [Rule]) -> Bool {
  claim if not case.is_unreviewed() { result == @holds(case, off) }
  claim if case.is_unreviewed() and @facet() != :speed { not result }
  claim if case.is_unreviewed() and self == :speed(:missed) {
    result == ledger.is_silenced(case, off)
  }

  if case.is_unreviewed() { self == :speed(speed_of(case, off)) } else { @holds(case, off) }
}

expect [0, 499, 500, 999, 1000, 2499, 2500, 4999, 5000].map(loss_band)
  == [:small, :small, :medium, :medium, :large, :large, :larger, :larger, :largest]

expect [0, 2, 3, 5, 6, 11, 12, 23, 24].map(speed_at)
  == [:at_once, :at_once, :soon, :soon, :half_day, :half_day, :day, :day, :days]
