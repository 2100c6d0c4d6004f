import test_tabs { css, open_tab }
import ../model/cases { Case }
import ../sample/carrier { CarrierFraud, CarrierRule }
import ./reckoning { cost, december, fired, frauds, hour_of, hours_late, is_gone }
import ./steps { amounts, cord, cord_tip, flip, pick, switch_off, totals }

with test_tabs

fn of_kind(wanted: CarrierFraud) -> List<Case> {
  december().filter(case => case.verdict is :fraud(kind, _) and kind == wanted.in_book())
}

test "fraud is charted by type, in cases or in dollars" {
  tab = open_tab("/")
  expect amounts(tab, "kind") == CarrierFraud.all.map(kind => "{of_kind(kind).size}")
  tab.click(css("#charts button", text: "Dollars"))
  expect amounts(tab, "kind")
    == CarrierFraud.all.map(kind => "${cost(of_kind(kind)).with_commas()}")
}

test "picking a type narrows the other charts and the cords, but not the totals or the plan" {
  tab = open_tab("/")
  (before, queue) = (totals(tab), tab.texts(css(".queue li")))
  pick(tab, "SIM swap")
  bands = [(0, 500), (500, 1000), (1000, 2500), (2500, 5000), (5000, 1_000_000)]
  expect amounts(tab, "loss") == bands.map(((from, to)) => {
    "{of_kind(:sim_swap).count(case => from <= cost([case]) < to)}"
  })

  shared = of_kind(:sim_swap).count(case => fired(case, :port_out) and fired(case, :failed_pins))
  expect cord_tip(tab, :port_out, :failed_pins)
    == "Quick port-out + Failed PINs: {shared} cases, {shared} confirmed fraud"
  expect tab.count(css(cord(:text_burst, :bulk_sender))) == 0
  expect totals(tab) == before and tab.texts(css(".queue li")) == queue

  tab.click(css(".workbench .filter"))
  expect tab.count(css(cord(:text_burst, :bulk_sender))) == 1
}

test "switching rules off moves fraud to later bars, and splits each bar" {
  tab = open_tab("/")
  off = [CarrierRule.many_sims, :many_numbers, :never_moves]
  switch_off(tab, off)

  hours = frauds(december()).map(case => hour_of(case, off) else -1)
  bands = [(0, 3), (3, 6), (6, 12), (12, 24), (24, 1000), (-1, 0)]
  expect amounts(tab, "speed")
    == bands.map(((from, to)) => "{hours.count(hour => from <= hour < to)}")

  boxes = of_kind(:sim_box)
  (missed, later) =
    (boxes.count(case => is_gone(case, off)), boxes.count(case => hours_late(case, off) > 0))
  row = "[data-facet=kind] .chart-row:nth-of-type(4)"
  expect tab.attribute(css(row), "data-tip")
    == "On time: {boxes.size - missed - later} · Later: {later} · Missed: {missed}"
  longest = CarrierFraud.all.map(kind => of_kind(kind).size).max() else 0
  expect tab.attribute(css("{row} .tone-missed"), "style")
    == "width: {F64(missed * 1000 / longest) / 10.0}%;"
}

test "a pick that matches nothing leaves an empty board" {
  tab = open_tab("/")
  pick(tab, "Never")
  expect tab.count(css(".cord")) == 0 and amounts(tab, "kind").all(amount => amount == "0")
  expect tab.is_visible("No fraud matches these filters.")
}

test "a tick marks where a bar ended with every rule on" {
  tab = open_tab("/")
  expect tab.count(css(".tick")) == 0
  flip(tab, "Many SIMs, one box")
  before = frauds(december()).map(case => hour_of(case, []) else -1)
  now = frauds(december()).map(case => hour_of(case, [:many_sims]) else -1)
  longest = before.count(hour => hour < 3)
  for position, (from, to) in [(0, 3), (3, 6), (6, 12), (12, 24), (24, 1000), (-1, 0)] {
    tick = css("[data-facet=speed] .chart-row:nth-of-type({position + 1}) .tick")
    count = before.count(hour => from <= hour < to)
    if count == now.count(hour => from <= hour < to) {
      expect tab.count(tick) == 0
    } else {
      expect tab.attribute(tick, "style") == "left: {F64(count * 1000 / longest) / 10.0}%;"
    }
  }
}

test "with an hour picked, a tick still marks where a bar ended with every rule on" {
  tab = open_tab("/")
  pick(tab, "6–11 h")
  before =
    CarrierFraud.all.map(kind => of_kind(kind).count(case => 6 <= (hour_of(case, []) else -1) < 12))
  flip(tab, "Many SIMs, one box")
  expect tab.attribute(css("[data-facet=kind] .chart-row:nth-of-type(4) .tick"), "style")
    == "left: {F64(before[3] * 1000 / (before.max() else 0)) / 10.0}%;"
}
