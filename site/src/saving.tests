// A tab that's frozen, or in the back/forward cache, doesn't hear what another tab saves.
import test_tabs { BrowserTab, css, open_tab, role, wait }

with test_tabs

test "a tab that missed another's save doesn't erase it" {
  tab = open_tab("/")
  theirs = `{"month":"december","choices":{"off":["text_burst"],"kept":["port_out"],"allowance":0},`
    + `"reviewed":[30033]}`
  tab.store(:local, "desk", theirs, is_heard: false)
  tab.click("2 h")
  expect tab.stored(:local, "desk") == theirs.replace(`"allowance":0`, `"allowance":2`)
  expect tab.texts(css("#rules-on .figure, #unreviewed .figure")) == ["39 of 40", "0 of 219"]
}

// Leaves the tab with a rule kept, too much switched off, and a step to undo and one to redo.
fn tab_in_use(browser: Str) -> BrowserTab {
  tab = open_tab("/", browser: browser)
  tab.click("Keep it")
  wait(1s)
  tab.click(role(:switch, "Chargeback"))
  tab.click("6 h")
  tab.click("Undo")
  tab
}

test "each control saves the same, and undoes the same, whether or not a save was missed" {
  set_time_limit(120s)
  control = each(
    role(:switch, "Failed PINs"),
    role(:switch, "Chargeback"),
    "Retire it",
    "Keep it",
    "Reconsider First call abroad",
    "2 h",
    "Review 9 for Address change",
    "Make it safe",
    "Start over",
    "Undo",
    "Redo",
  )
  theirs = `{"month":"december","choices":{"off":["chargeback","text_burst"],`
    + `"kept":["first_overseas","port_out"],"allowance":0},"reviewed":[30033]}`

  (awake, asleep) = (tab_in_use("awake"), tab_in_use("asleep"))
  awake.store(:local, "desk", theirs)
  asleep.store(:local, "desk", theirs, is_heard: false)
  for pressed in [control, "Undo", "Undo"] {
    for tab in [awake, asleep] {
      if tab.is_enabled(pressed) { tab.click(pressed) }
      if pressed == "Start over" { tab.click("Yes, start over") }
    }

    wait(1s)
    expect asleep.stored(:local, "desk") == awake.stored(:local, "desk")
  }

  expect asleep.stored(:local, "desk") == theirs
}

test "when nothing can be saved, changes still add up on the page and can be undone" {
  tab = open_tab("/")
  tab.click(role(:switch, "Text burst"))
  tab.set_storage_full(true)
  for label in ["Chargeback", "Failed PINs", "No replies"] { tab.click(role(:switch, label)) }
  tab.click("Undo")
  expect tab.texts(css(".jack.retired .name")) == ["Text burst", "Failed PINs", "Chargeback"]
  expect tab.has_text(css("body"), "Your changes couldn't be saved on this device.")
}
