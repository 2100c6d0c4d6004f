// The page has to look in order for any file, from one alert to the most, and for any names.
import test_tabs { BoundingBox, BrowserTab, css, open_tab, role }
import ../../file/fixtures { file_of, long }
import ../steps { flip, load, mark, open_in_chromium, open_with_file, ticked }

with test_tabs

fn holds(box: BoundingBox, x: F64, y: F64) -> Bool {
  box.x - 0.5 <= x <= box.x + box.width + 0.5 and box.y - 0.5 <= y <= box.y + box.height + 0.5
}

fn is_within(inner: BoundingBox, outer: BoundingBox) -> Bool {
  holds(outer, inner.x, inner.y) and holds(outer, inner.x + inner.width, inner.y + inner.height)
}

fn are_apart(one: BoundingBox, other: BoundingBox) -> Bool {
  one.x + one.width <= other.x
    or other.x + other.width <= one.x
    or one.y + one.height <= other.y
    or other.y + other.height <= one.y
}

fn expect_in_order(tab: BrowserTab) {
  for part in ["html", ".wall", ".scoreboard", "#adviser, #inspector", "#switchboard", "#charts"] {
    expect (part, tab.overflows_horizontally(css(part))) == (part, false)
  }

  expect tab.bounding_box(css(".wall")).height < 130.0
  jacks = tab.bounding_boxes(css(".jack"))
  for position, name in tab.bounding_boxes(css(".jack .name > :first-child")) {
    expect is_within(name, jacks[position]) and jacks[..position].all(jack => are_apart(jack, name))
  }

  for position in 1..=tab.count(css(".cord")) {
    expect_plugged_in(tab, ".cord:nth-child({position})")
  }
}

fn numbers_in(text: Text?) -> List<F64> {
  (text else "").words().list().filter_map(word => word.to_float())
}

fn expect_plugged_in(tab: BrowserTab, cord: Str) {
  (gap, units) =
    (tab.bounding_box(css(".gap svg")), numbers_in(tab.attribute(css(".gap svg"), "viewBox")))
  (pair, path) = (
    tab.attribute(css(cord), "data-pair") else "",
    numbers_in(tab.attribute(css("{cord} .core"), "d")),
  )
  for end, rule in pair.words().list() {
    (x, y) = (path[end * 6] / units[2], path[end * 6 + 1] / units[3])
    expect holds(
      tab.bounding_box(css("[data-rule={rule}] .socket")),
      gap.x + x * gap.width,
      gap.y + y * gap.height,
    )
  }
}

test "one alert, from a rule with the longest name, looks in order" {
  set_time_limit(120s)
  tab = open_with_file(file_of(["C1,{long("R")},0,,,,"]))
  expect tab.texts(css("#rules-on .figure, #missed .figure")) == ["1 of 1", "0 of 0"]
  expect mark(tab, long("R")) == "Awaits review"
  for width in [1440, 390] {
    tab.resize(width, 900)
    expect_in_order(tab)
  }
}

test "the largest file looks in order" {
  set_time_limit(240s)
  tab = open_in_chromium()
  load(tab, fixtures.largest())
  expect tab.count(css(".cord")) == 60
  for width in [1440, 390] {
    tab.resize(width, 900)
    expect_in_order(tab)
  }
}

test "the longest names and largest amounts fit in every panel and dialog" {
  set_time_limit(120s)
  tab = open_tab("/")
  width = each(1440, 700, 390)
  tab.resize(width, 900)
  load(tab, fixtures.longest_names(), name: "{long("F")}.csv")
  tab.click("Keep it")
  for rule in ["R1", "R2"] { flip(tab, long(rule)) }
  tab.click(css(".backlog .link"))
  tab.click(css("[data-facet=kind] .chart-row:last-child"))
  expect_in_order(tab)
  tab.click("See the cases")
  for opener in [css("tbody tr:first-of-type .link"), "Start over", "Remove file"] {
    tab.click(opener)
    expect not tab.overflows_horizontally(css("dialog"))
    tab.press("escape")
  }

  for opener in ["Inspect {long("R4")}", css(".partners button:first-of-type")] {
    tab.click(opener)
    expect_in_order(tab)
  }
}

test "twelve types with the longest names can be ticked by keyboard, and none covers another" {
  set_time_limit(120s)
  names = List.filled_by(12, n => long("T{n}"))
  tab = open_tab("/")
  tab.resize(each(1440, 390), 900)
  load(tab, file_of(List.filled_by(12, n => "C{n},Geo,0,fraud,{names[n]},1,")))
  tab.focus("24 h")
  for name in names {
    tab.press("tab")
    expect tab.is_focused(role(:checkbox, name))
    tab.press("space")
  }

  expect ticked(tab) == names
  rows = tab.bounding_boxes(css("#cant-wait label"))
  for position, name in tab.bounding_boxes(css("#cant-wait label span")) {
    expect is_within(name, rows[position]) and rows[..position].all(row => are_apart(row, name))
  }

  expect_in_order(tab)
  tab.click("Inspect Geo")
  expect names.all(name => tab.has_text(css("#ticked-types"), name))
  expect_in_order(tab)

  load(tab, fixtures.wait_csv())
  expect ticked(tab) == names and tab.count(css("#cant-wait .type .hint")) == 12
  expect_in_order(tab)
}
