import test_tabs { BrowserTab, css, open_tab }
import ../model/cases { Case }
import ../model/examples
import ../sample/carrier { CarrierRule }
import ./reckoning { backlog, cleared, cost, december, fired, frauds, hour_of, hours_late, is_gone }
import ./steps { cells, flip, listed_cases, pick, search, switch_off }

with test_tabs

fn first_row(tab: BrowserTab) -> List<Text> { cells(tab).first_items(tab.count(css("thead th"))) }

fn costliest(cases: [Case]) -> Case {
  cases.max_by(case => cost([case])) else panic("there are none")
}

// Returns a case of each verdict that's on time, one that's late and one that's dropped.
fn one_of_each_kind(off: [CarrierRule]) -> List<Case> {
  examples = [frauds(december()), backlog(december()), cleared(december())].flat_map(cases => [
    cases.first_where(case => not is_gone(case, off) and hours_late(case, off) == 0),
    cases.first_where(case => hours_late(case, off) > 0),
    cases.first_where(case => is_gone(case, off)),
  ])
  examples.map(example => example else panic("December has a case of each kind"))
}

test "only the tables' section has the id that the page scrolls to" {
  tab = open_tab("/")
  expect tab.count(css("[id=records-panel]")) == 1 and tab.count(css("section#records-panel")) == 1
}

test "a rule's row has what it catches alone and first" {
  tab = open_tab("/")
  search(tab, "birth date")
  caught = december().filter(case => fired(case, :id_mismatch))
  alone = frauds(caught).filter(case => is_gone(case, [:id_mismatch]))
  first = frauds(caught).count(case => hours_late(case, [:id_mismatch]) > 0)
  expect first_row(tab)[1..] == [
    "Needed",
    "{alone.size}",
    "${cost(alone).with_commas()}",
    "{first}",
    "{frauds(caught).size - alone.size - first}",
    "{backlog(caught).size}",
    "{cleared(caught).size}",
  ]
}

test "the warning leads to the costliest fraud that's missed, whose dialog can catch it again" {
  tab = open_tab("/")
  off = [CarrierRule.risky_prefix, :old_hotlist]
  switch_off(tab, off)
  tab.click("Case by case")
  search(tab, "Chargeback")
  tab.click("See the cases")

  worst = costliest(frauds(december()).filter(case => is_gone(case, off)))
  (loss, hour) = ("${cost([worst]).with_commas()}", hour_of(worst, []) else -1)
  expect first_row(tab) == [
    "Case {worst.id}",
    "Premium calls",
    loss,
    "High-risk prefix · Old number hotlist",
    "{hour} h",
    "Never",
    "Missed",
  ]

  tab.click("Case {worst.id}")
  expect tab.texts(css("dialog hgroup p"))
    == ["It costs {loss} if nobody stops it. No rule that's on raises it."]
  expect tab.texts(css(".timeline .hour")) == ["{hour} h", "{hour} h"]
  tab.click(css(".timeline li:first-of-type input"))
  expect tab.has_text(css("dialog"), "It's raised after {hour} h.")
  tab.click("Close")
  expect tab.texts(css("#missed strong")) == ["0"]
}

test "the cases follow the picked rule and bar" {
  tab = open_tab("/")
  tab.click("Case by case")
  tab.click("Inspect Chargeback")
  worst = costliest(frauds(december()).filter(case => fired(case, :chargeback)))
  expect first_row(tab)[0] == "Case {worst.id}"
  pick(tab, "SIM box")
  expect tab.is_visible("No case matches what you've picked.")
  tab.click("Remove filter: Chargeback")
  expect first_row(tab)[1] == "SIM box"
}

test "an unreviewed case shows no loss until it's reviewed" {
  tab = open_tab("/")
  waiting = backlog(december())[0]
  tab.click("Case by case")
  search(tab, "{waiting.id}")
  expect first_row(tab)[1..3] == ["Unreviewed", "–"]
  tab.click("Case {waiting.id}")
  tab.click("Review this case")
  expect not tab.has_text(css("dialog h2"), "Unreviewed")
  expect tab.texts(css("#unreviewed .figure")) == ["0 of 219"]
}

test "a late case shows both of its hours, and the delay between them" {
  tab = open_tab("/")
  flip(tab, "Many SIMs, one box")
  tab.click("See the cases")
  late = costliest(frauds(december()).filter(case => hours_late(case, [:many_sims]) > 0))
  (before, now) = (hour_of(late, []) else -1, hour_of(late, [:many_sims]) else -1)
  search(tab, "{late.id}")
  expect first_row(tab)[4..] == ["{before} h", "{now} h", "Caught later"]
  tab.click("Case {late.id}")
  expect tab.has_text(css("dialog"), "It's raised after {now} h, which is {now - before} h late.")
}

test "an unreviewed case that's dropped isn't listed with the false alarms that are gone" {
  tab = open_tab("/")
  flip(tab, "Over credit limit")
  tab.click("See the cases")
  expect first_row(tab)[1] == "Unreviewed" and first_row(tab)[6] == "Dropped unreviewed"
  search(tab, "{cleared(december()).filter(case => is_gone(case, [:over_limit]))[0].id}")
  expect first_row(tab)[1] == "False alarm" and first_row(tab)[6] == "Gone"
}

test "an unreviewed case that's dropped isn't said to be protected" {
  tab = open_tab("/")
  flip(tab, "Over credit limit")
  tab.click("See the cases")
  tab.click(first_row(tab)[0])
  expect tab.has_text(css("dialog"), "No rule that's on raises it.")
  expect not tab.has_text(css("dialog"), "protected")
}

test "a case's dialog is right for every verdict, whether it's on time, late or dropped" {
  set_time_limit(120s)
  off = [CarrierRule.risky_prefix, :old_hotlist]
  tab = open_tab("/")
  switch_off(tab, off)
  tab.click("Case by case")
  for case in one_of_each_kind(off) {
    stakes = match case.verdict {
      :fraud(_, loss) => "It costs ${loss.with_commas()} if nobody stops it."
      :false_alarm(minutes) => "A reviewer spent {minutes} minutes clearing it."
      :unreviewed => "It could be fraud, so it's never safe to drop."
    }

    detection = match (hour_of(case, off), hours_late(case, off)) {
      (none, _) => "No rule that's on raises it."
      (some(hour), 0) => "It's raised after {hour} h."
      (some(hour), late) => "It's raised after {hour} h, which is {late} h late."
    }

    search(tab, "{case.id}")
    tab.click("Case {case.id}")
    expect tab.texts(css("dialog hgroup p")) == ["{stakes} {detection}"]
    tab.click("Close")
  }
}

test "a sum of money and a case's name are found just as they're shown" {
  tab = open_tab("/")
  search(tab, "$9,224")
  expect tab.texts(css("tbody .rule-link")) == ["First charge fails"]
  tab.click("Case by case")
  search(tab, "Case 30001")
  expect tab.count(css("tbody .link")) == 1 and first_row(tab)[..2] == ["Case 30001", "False alarm"]
  search(tab, "$13,194")
  expect listed_cases(tab) == ["Case 30745"]
}

test "a sum of money and a case are found by their bare numbers too" {
  tab = open_tab("/")
  for typed in ["9,224", "9224"] {
    search(tab, typed)
    expect tab.texts(css("tbody .rule-link")) == ["First charge fails"]
  }

  tab.click("Case by case")
  for typed in ["30745", "30,745", "13,194", "13194"] {
    search(tab, typed)
    expect listed_cases(tab) == ["Case 30745"]
  }
}

// A row has to have every word of a search, so this tries all of its cells at once.
fn is_found_as_shown(tab: BrowserTab, row: [Text]) -> Bool {
  search(tab, row.join(" "))
  cells(tab).chunks(row.size).any(found => found == row)
}

test "whatever a case's row shows finds it, for every verdict and every outcome" {
  set_time_limit(120s)
  off = [CarrierRule.risky_prefix, :old_hotlist]
  tab = open_tab("/")
  switch_off(tab, off)
  tab.click("Case by case")
  for case in one_of_each_kind(off) {
    search(tab, "{case.id}")
    row = first_row(tab)
    expect row[0] == "Case {case.id}" and is_found_as_shown(tab, row)
  }
}

test "whatever a rule's row shows finds it, with or without a bar picked" {
  set_time_limit(120s)
  tab = open_tab("/")
  flip(tab, "Chargeback")
  bar = each("", "0–2 h", "SIM swap")
  if not bar.is_empty() { pick(tab, bar) }
  shown = cells(tab)
  expect shown.size == 80
  for row in shown.chunks(8) { expect is_found_as_shown(tab, row) }
}
