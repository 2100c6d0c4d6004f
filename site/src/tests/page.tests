import test_tabs { css, open_tab, role }
import ../sample/carrier { CarrierRule }
import ../words
import ./reckoning { backlog, cleared, cost, december, frauds, hours_late, is_gone }
import ./steps { flip, open_with_saved, rules_on, safety, scores, show, start_over, switch_off }

with test_tabs

test "the page opens with every rule on and nothing lost" {
  tab = open_tab("/")
  expect tab.count(css("[role=switch]:checked")) == 40
  expect scores(tab) == ["40 of 40", "0 of 386", "0 of 386", "0 of 220", "0 of 1,242"]
  expect tab.is_disabled("Undo") and tab.is_disabled("Start over")
}

test "the totals follow the switches" {
  tab = open_tab("/")
  off = [CarrierRule.risky_prefix, :old_hotlist, :night_calls, :many_sims]
  switch_off(tab, off)

  cases = december()
  missed = frauds(cases).filter(case => is_gone(case, off))
  delays = frauds(cases).map(case => hours_late(case, off)).filter(hours => hours > 0)
  silenced = cleared(cases).filter(case => is_gone(case, off))
  expect scores(tab) == [
    "36 of 40",
    "{missed.size} of 386",
    "{delays.size} of 386",
    "{backlog(cases).count(case => is_gone(case, off))} of 220",
    "{silenced.size} of 1,242",
  ]
  expect tab.texts(css(".scoreboard .detail")) == [
    "4 off, and not safe",
    "${cost(missed).with_commas()} in losses",
    "Up to {delays.max() else 0} h later",
    "{backlog(cases).count(case => hours_late(case, off) > 0)} more seen later",
    "{words.work(cost(silenced))} of work saved",
  ]
}

test "either duplicate is safe to switch off, but not both" {
  tab = open_tab("/")
  flip(tab, "Text burst")
  expect safety(tab) == "1 off, and safe together"
  flip(tab, "Bulk sender")
  expect safety(tab) == "2 off, and not safe"
  flip(tab, "Text burst")
  expect safety(tab) == "1 off, and safe together"
}

test "changes can be undone and redone, and outlast a reload" {
  tab = open_tab("/")
  flip(tab, "Chargeback")
  start_over(tab)
  expect tab.is_checked(role(:switch, "Chargeback"))
  tab.click("Undo")
  expect not tab.is_checked(role(:switch, "Chargeback"))
  tab.click("Undo")
  expect tab.is_checked(role(:switch, "Chargeback")) and tab.is_disabled("Undo")
  tab.click("Redo")
  tab.reload()
  expect not tab.is_checked(role(:switch, "Chargeback"))
}

test "the same switches can be tried on another month" {
  tab = open_tab("/")
  flip(tab, "Thin credit file")
  show(tab, "October's cases")
  expect tab.texts(css("#rules-on .figure, #missed .figure")) == ["39 of 40", "0 of 358"]
}

test "two tabs share their switches, and one can't undo the other's work" {
  (first, second) = (open_tab("/"), open_tab("/"))
  flip(first, "Chargeback")
  flip(second, "Failed PINs")
  expect rules_on(first) == "38 of 40"
  expect first.is_disabled("Undo")
}

test "saved choices that can't be read are set aside" {
  tab = open_with_saved(`{"choices":{"off":["no_such_rule"]}}`)
  expect rules_on(tab) == "40 of 40"
}

test "a rule that's saved twice counts once, and one that's saved as off and kept is both" {
  saved = `{"month":"october","choices":{"off":["chargeback","chargeback"],`
    + `"kept":["chargeback","port_out","port_out"]}}`
  tab = open_with_saved(saved)
  expect tab.value("Month of cases") == "october"
  expect tab.texts(css("#rules-on dd")) == ["39 of 40", "1 off, and not safe"]
  expect tab.has_text(css(".unsafe"), "Bring back “Chargeback”, and it's safe again.")
  flip(tab, "Chargeback")
  expect tab.texts(css(".kept .rule-link")) == ["Quick port-out", "Chargeback"]
}

test "choices are saved in the form that the first release reads and writes" {
  saved = `{"month":"october","choices":{"off":["no_replies"],"kept":["port_out"],"allowance":6},`
    + `"reviewed":[10001]}`
  tab = open_with_saved(saved)
  tab.click("2 h")
  expect tab.stored(:local, "desk") == saved.replace(":6", ":2")
}

test "the page fits a phone, with the inspector open too" {
  tab = open_tab("/")
  tab.resize(360, 740)
  tab.hover(role(:switch, "Chargeback"))
  before = tab.bounding_box(role(:switch, "Chargeback"))
  flip(tab, "Chargeback")
  expect tab.bounding_box(role(:switch, "Chargeback")) == before
  expect not tab.overflows_horizontally(css("html"))
  tab.click("Inspect Spend tripled")
  panel = tab.bounding_box(css("#inspector"))
  expect panel.y >= 0.0 and panel.y + panel.height <= 741.0 and panel.width <= 360.0
}

test "clicking around at random breaks nothing" {
  set_time_limit(120s)
  open_tab("/").run_random_steps(60)
}
