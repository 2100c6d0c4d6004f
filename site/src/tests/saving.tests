// Saving, undoing and sharing the months' choices, even when a save is missed or the storage is
// full.
import test_tabs { BrowserTab, css, open_tab, role, wait }
import ../file/fixtures { wait_csv }
import ./steps {
  answer, flip, load, menu, open_with_file, open_with_saved, retired, rules_on, show, start_over,
}

with test_tabs

test "changes can be undone and redone, and outlast a reload" {
  tab = open_tab("/")
  flip(tab, "Chargeback")
  start_over(tab)
  expect tab.is_checked(role(:switch, "Chargeback"))
  tab.click("Undo")
  expect not tab.is_checked(role(:switch, "Chargeback"))
  tab.click("Undo")
  expect tab.is_checked(role(:switch, "Chargeback")) and tab.is_disabled("Undo")
  tab.click("Redo")
  tab.reload()
  expect not tab.is_checked(role(:switch, "Chargeback"))
}

test "one history covers the file, the months and turning from one to the other" {
  tab = open_with_file(wait_csv())
  flip(tab, "Burst")
  show(tab, "October's cases")
  flip(tab, "Chargeback")
  tab.click("Undo")
  expect tab.value(menu) == "october" and rules_on(tab) == "40 of 40"
  tab.click("Undo")
  expect tab.value(menu) == "file" and retired(tab) == ["Burst"]
  tab.click("Undo")
  expect tab.value(menu) == "file" and rules_on(tab) == "5 of 5" and tab.is_disabled("Undo")
  for _ in 0..3 { tab.click("Redo") }
  expect tab.value(menu) == "october" and retired(tab) == ["Chargeback"]
}

test "two tabs share their switches, and one can't undo the other's work" {
  (first, second) = (open_tab("/"), open_tab("/"))
  flip(first, "Chargeback")
  flip(second, "Failed PINs")
  expect rules_on(first) == "38 of 40"
  expect first.is_disabled("Undo")
}

test "a rule that's saved twice counts once, and one that's saved as off and kept is both" {
  saved = `{"month":"october","choices":{"off":["chargeback","chargeback"],`
    + `"kept":["chargeback","port_out","port_out"]}}`
  tab = open_with_saved(saved)
  expect tab.value("Month of cases") == "october"
  expect tab.texts(css("#rules-on dd")) == ["39 of 40", "1 off, and not safe"]
  expect tab.has_text(css(".unsafe"), "Bring back “Chargeback”, and it's safe again.")
  flip(tab, "Chargeback")
  expect tab.texts(css(".kept .rule-link")) == ["Quick port-out", "Chargeback"]
}

test "choices are saved in the form that the first release reads and writes" {
  saved = `{"month":"october","choices":{"off":["no_replies"],"kept":["port_out"],"allowance":6},`
    + `"reviewed":[10001]}`
  tab = open_with_saved(saved)
  tab.click("2 h")
  expect tab.stored(:local, "desk") == saved.replace(":6", ":2")
}

// A tab that's frozen, or in the back/forward cache, doesn't hear what another tab saves.
test "a tab that missed another's save doesn't erase it" {
  tab = open_tab("/")
  theirs = `{"month":"december","choices":{"off":["text_burst"],"kept":["port_out"],"allowance":0},`
    + `"reviewed":[30033]}`
  tab.store(:local, "desk", theirs, is_heard: false)
  tab.click("2 h")
  expect tab.stored(:local, "desk") == theirs.replace(`"allowance":0`, `"allowance":2`)
  expect tab.texts(css("#rules-on .figure, #unreviewed .figure")) == ["39 of 40", "0 of 219"]
}

// Leaves the tab with a rule kept, too much switched off, and a step to undo and one to redo.
fn tab_in_use(browser: Str) -> BrowserTab {
  tab = open_tab("/", browser: browser)
  answer(tab, "Keep it")
  flip(tab, "Chargeback")
  tab.click("6 h")
  tab.click("Undo")
  tab
}

test "each control saves the same, and undoes the same, whether or not a save was missed" {
  set_time_limit(120s)
  control = each(
    role(:switch, "Failed PINs"),
    role(:switch, "Chargeback"),
    "Retire it",
    "Keep it",
    "Reconsider First call abroad",
    "2 h",
    "Review 9 for Address change",
    "Make it safe",
    "Start over",
    "Undo",
    "Redo",
  )
  theirs = `{"month":"december","choices":{"off":["chargeback","text_burst"],`
    + `"kept":["first_overseas","port_out"],"allowance":0},"reviewed":[30033]}`

  (awake, asleep) = (tab_in_use("awake"), tab_in_use("asleep"))
  awake.store(:local, "desk", theirs)
  asleep.store(:local, "desk", theirs, is_heard: false)
  for pressed in [control, "Undo", "Undo"] {
    for tab in [awake, asleep] {
      if tab.is_enabled(pressed) { tab.click(pressed) }
      if pressed == "Start over" { tab.click("Yes, start over") }
    }

    wait(1s)
    expect asleep.stored(:local, "desk") == awake.stored(:local, "desk")
  }

  expect asleep.stored(:local, "desk") == theirs
}

test "when nothing can be saved, changes still add up on the page and can be undone" {
  tab = open_tab("/")
  flip(tab, "Text burst")
  tab.set_storage_full(true)
  for label in ["Chargeback", "Failed PINs", "No replies"] { flip(tab, label) }
  tab.click("Undo")
  expect retired(tab) == ["Text burst", "Failed PINs", "Chargeback"]
  expect tab.has_text(css("body"), "Your changes couldn't be saved on this device.")
}

test "a change to the months that couldn't be saved goes along with the next one to a file" {
  tab = open_tab("/")
  tab.set_storage_full(true)
  tab.click("6 h")
  load(tab, wait_csv())
  tab.set_storage_full(false)
  flip(tab, "Burst")
  expect (tab.stored(:local, "desk") else "").contains(`"allowance":6`)
}
