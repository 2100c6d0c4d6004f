// "Keep it" outlasts the rule's switch.
import test_tabs { BrowserTab, css, open_tab }
import ./steps { Planted, answer, flip, mark, open_with_choices, proposed }

with test_tabs

// Keeps "First call abroad", which is the first proposal, and switches it off.
fn tab_with_kept_rule_off() -> BrowserTab {
  tab = open_tab("/")
  answer(tab, "Keep it")
  flip(tab, "First call abroad")
  tab
}

test "a kept rule counts as off while it's off, and is still kept after a reload" {
  tab = tab_with_kept_rule_off()
  expect mark(tab, "First call abroad") == "Off"
  expect tab.texts(css("#rules-on .figure, #saved dd"))
    == ["39 of 40", "93 of 1,242", "31.5 h of work saved"]
  expect not tab.has_text(css("#adviser"), "Kept by you")

  tab.reload()
  flip(tab, "First call abroad")
  expect mark(tab, "First call abroad") == "Kept by you"
    and tab.has_text(css("#adviser"), "Kept by you")
  expect proposed(tab) == "New handset" and tab.has_text(css(".evidence"), "saves 30.8 h of review")
  tab.click("Reconsider First call abroad")
  expect proposed(tab) == "First call abroad"
}

test "making it safe brings back a rule that's saved as off and kept, and it's kept" {
  tab = open_with_choices(Planted { off: [:text_burst, :bulk_sender], kept: [:bulk_sender] })
  expect tab.texts(css("#rules-on .figure, #missed strong")) == ["38 of 40", "7"]
  tab.click("Make it safe")
  expect mark(tab, "Bulk sender") == "Kept by you" and mark(tab, "Text burst") == "Off"
}

test "a kept rule is kept again, whichever control brings it back" {
  tab = tab_with_kept_rule_off()
  match each("inspector", "case", "undo", "another tab") {
    "inspector" => {
      tab.click("Inspect First call abroad")
      tab.click("Switch it back on")
    }
    "case" => {
      tab.click("Inspect First call abroad")
      tab.click("Case by case")
      tab.click(css("tbody tr:first-of-type .link"))
      tab.click(css(".timeline .silent input"))
    }
    "undo" => tab.click("Undo")
    else => flip(open_tab("/"), "First call abroad")
  }

  expect mark(tab, "First call abroad") == "Kept by you"
}

test "undoing the keeping ends it" {
  tab = tab_with_kept_rule_off()
  for _ in 0..2 { tab.click("Undo") }
  expect proposed(tab) == "First call abroad"
}

test "\"Keep it\" counts even if a save that this tab missed has switched the rule off" {
  tab = open_tab("/")
  tab.store(:local, "desk", `{"choices":{"off":["first_overseas"]}}`, is_heard: false)
  tab.click("Keep it")
  expect mark(tab, "First call abroad") == "Off"
  flip(tab, "First call abroad")
  expect mark(tab, "First call abroad") == "Kept by you"
}
