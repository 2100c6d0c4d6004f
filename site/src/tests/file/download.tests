import test_tabs { css, open_tab }
import ../../file/fixtures
import ../reckoning { backlog, december }
import ../steps { answer, flip, load, mark, pick, proposed, scores, show, totals }

with test_tabs

test "December's cases load as a file, where a tie goes by the alphabet" {
  set_time_limit(120s)
  tab = open_tab("/")
  tab.click("Download these cases")
  file = tab.downloads()[0]
  text = file.text()
  lines = text.lines()
  expect file.name == "december-cases.csv"
    and lines[0] == fixtures.header
    and lines.size == 1 + 3316
  waiting = Set.of(backlog(december()).map(case => "{case.id}"))
  expect waiting.size == 220
    and lines.all(line => line.ends_with(",,,,") == waiting.has(line.cut(',').0))

  load(tab, text, name: file.name)
  expect scores(tab) == ["40 of 40", "0 of 386", "0 of 386", "0 of 220", "0 of 1,242"]
  expect proposed(tab) == "First call abroad" and tab.has_text(css(".evidence"), "saves 31.5 h")
  expect mark(tab, "Bulk sender") == "Safe to retire"
    and mark(tab, "Text burst") == "Needed as cover"
  expect not tab.is_visible("Download these cases")
  for _ in 0..10 { answer(tab, "Retire it") }

  expect tab.texts(css(".finished b")) == ["185.2 h less"]
}

test "a download has the month's reviews, and all its cases, whatever is picked or off" {
  set_time_limit(120s)
  tab = open_tab("/")
  show(tab, "October's cases")
  tab.click(css(".backlog li:first-child .link"))
  before = totals(tab)
  flip(tab, "Chargeback")
  pick(tab, "SIM box")
  tab.click("Download these cases")
  load(tab, tab.downloads()[0].body)
  expect totals(tab) == before
}
