import test_tabs { BrowserTab, css, open_tab, role }
import ./model/rules { Rule }
import ./reckoning { backlog, cleared, december, fired, frauds, hours_late, is_gone }

with test_tabs

// Returns the different squares that are drawn by those of a block's paths that match.
fn squares(tab: BrowserTab, block: Str, matching: Str = "") -> Set<Text> {
  var drawn = Set<Text>()
  for position in 1..=6 {
    path = css("[data-block={block}] path{matching}:nth-of-type({position})")
    if tab.count(path) == 0 { continue }
    for square in (tab.attribute(path, "d") else "").split('z') {
      if not square.is_empty() { drawn.add(square) }
    }
  }

  drawn
}

test "the wall has one square for each case, colored by what happens to it" {
  tab = open_tab("/")
  off = [Rule.risky_prefix, :old_hotlist, :night_calls]
  for rule in off { tab.click(role(:switch, rule.label)) }

  cases = december()
  expect squares(tab, "fraud").size == frauds(cases).size
  expect squares(tab, "unreviewed").size == backlog(cases).size
  expect squares(tab, "false_alarms").size == cleared(cases).size
  expect squares(tab, "fraud", ".tone-missed").size
    == frauds(cases).count(case => is_gone(case, off))
  expect squares(tab, "fraud", ".tone-later").size
    == frauds(cases).count(case => hours_late(case, off) > 0)
  expect squares(tab, "unreviewed", ".tone-missed").size
    == backlog(cases).count(case => is_gone(case, off))
  expect squares(tab, "unreviewed", ".tone-later").size
    == backlog(cases).count(case => hours_late(case, off) > 0)
  expect squares(tab, "false_alarms", ".tone-saved").size
    == cleared(cases).count(case => is_gone(case, off))
}

test "a picked rule's cases stand out" {
  tab = open_tab("/")
  tab.click("Inspect New handset")
  expect squares(tab, "false_alarms", ":not(.dim)").size
    == cleared(december()).count(case => fired(case, :new_handset))
}
