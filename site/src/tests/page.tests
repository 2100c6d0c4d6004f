// The page as a whole, and its totals.
import test_tabs { css, open_tab }
import ../sample/carrier { CarrierRule }
import ../words
import ./reckoning { backlog, cleared, cost, december, frauds, hours_late, is_gone }
import ./steps { flip, safety, scores, show, switch_off }

with test_tabs

test "the page opens with every rule on and nothing lost" {
  tab = open_tab("/")
  expect tab.count(css("[role=switch]:checked")) == 40
  expect scores(tab) == ["40 of 40", "0 of 386", "0 of 386", "0 of 220", "0 of 1,242"]
  expect tab.is_disabled("Undo") and tab.is_disabled("Start over")
}

test "the totals follow the switches" {
  tab = open_tab("/")
  off = [CarrierRule.risky_prefix, :old_hotlist, :night_calls, :many_sims]
  switch_off(tab, off)

  cases = december()
  missed = frauds(cases).filter(case => is_gone(case, off))
  delays = frauds(cases).map(case => hours_late(case, off)).filter(hours => hours > 0)
  silenced = cleared(cases).filter(case => is_gone(case, off))
  expect scores(tab) == [
    "36 of 40",
    "{missed.size} of 386",
    "{delays.size} of 386",
    "{backlog(cases).count(case => is_gone(case, off))} of 220",
    "{silenced.size} of 1,242",
  ]
  expect tab.texts(css(".scoreboard .detail")) == [
    "4 off, and not safe",
    "${cost(missed).with_commas()} in losses",
    "Up to {delays.max() else 0} h later",
    "{backlog(cases).count(case => hours_late(case, off) > 0)} more seen later",
    "{words.work(cost(silenced))} of work saved",
  ]
}

test "either duplicate is safe to switch off, but not both" {
  tab = open_tab("/")
  flip(tab, "Text burst")
  expect safety(tab) == "1 off, and safe together"
  flip(tab, "Bulk sender")
  expect safety(tab) == "2 off, and not safe"
  flip(tab, "Text burst")
  expect safety(tab) == "1 off, and safe together"
}

test "the same switches can be tried on another month" {
  tab = open_tab("/")
  flip(tab, "Thin credit file")
  show(tab, "October's cases")
  expect tab.texts(css("#rules-on .figure, #missed .figure")) == ["39 of 40", "0 of 358"]
}

test "clicking around at random breaks nothing" {
  set_time_limit(120s)
  open_tab("/").run_random_steps(60)
}
