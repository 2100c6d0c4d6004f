// Keeping, sharing and clearing the ticks. The numbered cases are the ticket's.
import test_tabs { BrowserTab, css, open_tab }
import ../file/fixtures { file_of, wait_csv, wait_rows }
import ./steps {
  flip, has_saved, load, open_with_file, open_with_saved, plan, proposed, show, tick, tickable,
  ticked,
}

with test_tabs

fn without_irsf() -> Text { file_of(wait_rows[3..]) }

fn open_with_irsf_ticked() -> BrowserTab {
  tab = open_with_file(wait_csv())
  tab.click("6 h")
  tick(tab, "IRSF")
  tab
}

test "case 4: a file's tick outlasts a reload and a file that lacks its type, but not removal" {
  tab = open_with_irsf_ticked()
  tab.reload()
  expect proposed(tab) == "Credit" and tab.screen().contains("IRSF")
  load(tab, without_irsf())
  expect proposed(tab) == "Velocity" and ticked(tab) == ["IRSF"]
  load(tab, wait_csv())
  expect proposed(tab) == "Credit" and ticked(tab) == ["IRSF"] and has_saved(tab, "IRSF")
  tab.click("Remove file")
  expect tab.has_text(css("dialog"), "ticks")
  tab.click("Yes, remove it")
  expect not has_saved(tab, "IRSF")
}

test "a tick for a type that the file lacks outlasts other changes, but not starting over" {
  tab = open_with_irsf_ticked()
  load(tab, without_irsf() + "U1,Credit,0\nU1,Spend,1\n")
  expect plan(tab) == ["Velocity", "Burst", "Callback"]
  tab.click("None")
  expect tab.is_enabled("Start over")
  tick(tab, "Wangiri")
  tab.click("Start over")
  expect tab.has_text(css("dialog"), "Any choices for rules or types that the file lacks go too")
  is_cleared = each(true, false)
  tab.click(if is_cleared { "Yes, start over" } else { "Cancel" })
  load(tab, wait_csv())
  expect ticked(tab) == if is_cleared { [] } else { ["IRSF", "Wangiri"] }
}

test "case 5: the months and tabs share a tick, a file doesn't, and starting over clears it" {
  set_time_limit(120s)
  tab = open_tab("/")
  before = plan(tab)
  tick(tab, "SIM swap")
  expect before.size == 10 and plan(tab) == before and tab.is_enabled("Start over")
  show(tab, "October's cases")
  expect ticked(tab) == ["SIM swap"] and ticked(open_tab("/")) == ["SIM swap"]
  load(tab, wait_csv() + "X1,Spend,0,fraud,SIM swap,1\nX2,Spend,0,fraud,sim_swap,1\n")
  expect ticked(tab).is_empty()

  show(tab, "December's cases")
  tab.click("Start over")
  expect tab.has_text(css("dialog"), "the ticks under “Can't wait”")
  tab.click("Yes, start over")
  expect ticked(tab).is_empty() and tab.is_disabled("Start over")
  tab.click("Undo")
  expect ticked(tab) == ["SIM swap"]
  tick(tab, "SIM swap")
  expect tab.is_disabled("Start over")
}

test "case 6: choices that were saved before there were ticks give the same plan" {
  tab = open_with_saved(
    `{"month":"december","choices":{"off":[],"kept":[],"allowance":6},"reviewed":[]}`
  )
  tab.resize(1440, 900)
  expect tab.count(css(".alert")) == 0 and ticked(tab).is_empty() and plan(tab).size == 14
  button = tab.bounding_box("Retire it")
  expect button.y > 0.0 and button.y + button.height <= 900.0
  for rule in plan(tab) { flip(tab, rule) }
  expect tab.texts(css("#saved .detail")) == ["244.6 h of work saved"]
}

test "so do a file's" {
  tab = open_with_file(wait_csv())
  tab.store(
    :local,
    "file.choices",
    `{"is_shown":true,"choices":{"off":["Burst"],"kept":["Credit"],"allowance":6}}`,
  )
  tab.reload()
  expect tab.count(css(".alert")) == 0 and ticked(tab).is_empty()
  expect plan(tab) == ["Velocity", "Callback"]
}

test "ticks from two tabs add up, even if one missed the other's save" {
  (first, second) = (open_tab("/"), open_tab("/"))
  tick(first, "SIM box")
  tick(second, "Scam texts")
  expect ticked(first) == ["SIM box", "Scam texts"] and first.is_disabled("Undo")
  first.store(:local, "desk", `{"choices":{"urgent":["sim_box","roaming"]}}`, is_heard: false)
  tick(first, "SIM box")
  expect ticked(first) == ["Roaming abuse"] and ticked(second) == ["Roaming abuse"]
}

test "in a tab that missed a newer file, a tick still means the type that it's labeled with" {
  tab = open_with_file(without_irsf())
  newer = tab.stored(:local, "file.alerts")
  load(tab, wait_csv())
  tab.store(:local, "file.alerts", newer, is_heard: false)
  tick(tab, "Subscription")
  expect tickable(tab) == ["Subscription", "Wangiri"]
  expect ticked(tab) == ["Subscription"]
}

test "taking back a tick that the file lacks keeps one that another tab has saved unheard" {
  tab = open_with_irsf_ticked()
  load(tab, without_irsf())
  saved = `{"is_shown":true,"choices":{"urgent":["IRSF","Roaming","Roaming","Wangiri"]}}`
  tab.store(:local, "file.choices", saved, is_heard: false)
  tick(tab, "IRSF")
  expect ticked(tab) == ["Roaming", "Wangiri"] and not has_saved(tab, `"IRSF"`)
}

test "a tab that missed the removal doesn't save a type's name again" {
  tab = open_with_file(wait_csv())
  if each(false, true) {
    for name in ["IRSF", "Wangiri"] { tick(tab, name) }
    load(tab, without_irsf())
  }

  for key in ["file.alerts", "file.choices"] { tab.store(:local, key, none, is_heard: false) }
  tick(tab, "IRSF")
  expect not has_saved(tab, "IRSF") and not has_saved(tab, "Wangiri") and ticked(tab).is_empty()
}
