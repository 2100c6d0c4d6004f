import ./examples { Few, Sketch, a, b, fraud, numbered, unreviewed }

fn example_cases() -> List<Case> {
  numbered([
    fraud(100, [(a, 1), (b, 7)]),
    fraud(700, [(a, 1)]),
    fraud(800, [(b, 8)]),
    unreviewed([(a, 0)]),
  ])
}

test "a case moves to a later bar, or to the last, when its first rule is off" {
  bars = Lens {}.chart(:speed, 7, example_cases(), [a], :cases)
  expect bars.map(bar => bar.with_all_on) == [2, 0, 1, 0, 0, 0]
  expect bars.map(bar => bar.split.total()) == [0, 0, 2, 0, 0, 1]
  expect bars[2].split == Split { unchanged: 1, later: 1 }
}

test "a chart follows the other charts' picks, and not its own" {
  lens = Lens { buckets: [:loss(:medium), :speed(:at_once)] }
  bars = lens.chart(:loss, 7, example_cases(), [], :dollars)
  expect bars.map(bar => bar.split.total()) == [100, 700, 0, 0, 0]
}

test "with an hour picked, a tick is where the bar would be with every rule on" {
  bars = Lens { buckets: [:speed(:at_once)] }.chart(:loss, 7, example_cases(), [a], :cases)
  expect bars.map(bar => bar.split.total()) == [0, 0, 0, 0, 0]
  expect bars.map(bar => bar.with_all_on) == [1, 1, 0, 0, 0]
}

test "a facet has one pick at a time" {
  var lens = Lens {}
  for bucket in [Bucket.loss(:small), :speed(:soon), :loss(:large), :speed(:soon)] {
    lens.toggle(bucket)
  }

  expect lens.buckets == [:loss(:large)]
}

test "each chart counts every fraud once" (facet: Facet, sketches: List<Sketch>, off: List<Few>) {
  cases = examples.cases_from(sketches)
  bars = Lens {}.chart(facet, 7, cases, examples.rules_from(off), :cases)
  expect bars.sum(bar => bar.split.total()) == cases.count(case => case.is_fraud())
}
