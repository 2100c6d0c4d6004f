// Saving when things go wrong. A tab that's frozen, or in the back/forward cache, doesn't hear what
// another tab saves. The storage may be full, or hold text that can't be read.
import test_tabs { BrowserTab, css, open_tab, role, wait }
import ./steps { answer, flip, open_with_saved, retired, rules_on }

with test_tabs

test "a tab that missed another's save doesn't erase it" {
  tab = open_tab("/")
  theirs = `{"month":"december","choices":{"off":["text_burst"],"kept":["port_out"],"allowance":0},`
    + `"reviewed":[30033]}`
  tab.store(:local, "desk", theirs, is_heard: false)
  tab.click("2 h")
  expect tab.stored(:local, "desk") == theirs.replace(`"allowance":0`, `"allowance":2`)
  expect tab.texts(css("#rules-on .figure, #unreviewed .figure")) == ["39 of 40", "0 of 219"]
}

// Leaves the tab with a rule kept, too much switched off, and a step to undo and one to redo.
fn tab_in_use(browser: Str) -> BrowserTab {
  tab = open_tab("/", browser: browser)
  answer(tab, "Keep it")
  flip(tab, "Chargeback")
  tab.click("6 h")
  tab.click("Undo")
  tab
}

test "each control saves the same, and undoes the same, whether or not a save was missed" {
  set_time_limit(120s)
  control = each(
    role(:switch, "Failed PINs"),
    role(:switch, "Chargeback"),
    "Retire it",
    "Keep it",
    "Reconsider First call abroad",
    "2 h",
    "Review 9 for Address change",
    "Make it safe",
    "Start over",
    "Undo",
    "Redo",
  )
  theirs = `{"month":"december","choices":{"off":["chargeback","text_burst"],`
    + `"kept":["first_overseas","port_out"],"allowance":0},"reviewed":[30033]}`

  (awake, asleep) = (tab_in_use("awake"), tab_in_use("asleep"))
  awake.store(:local, "desk", theirs)
  asleep.store(:local, "desk", theirs, is_heard: false)
  for pressed in [control, "Undo", "Undo"] {
    for tab in [awake, asleep] {
      if tab.is_enabled(pressed) { tab.click(pressed) }
      if pressed == "Start over" { tab.click("Yes, start over") }
    }

    wait(1s)
    expect asleep.stored(:local, "desk") == awake.stored(:local, "desk")
  }

  expect asleep.stored(:local, "desk") == theirs
}

test "when nothing can be saved, changes still add up on the page and can be undone" {
  tab = open_tab("/")
  flip(tab, "Text burst")
  tab.set_storage_full(true)
  for label in ["Chargeback", "Failed PINs", "No replies"] { flip(tab, label) }
  tab.click("Undo")
  expect retired(tab) == ["Text burst", "Failed PINs", "Chargeback"]
  expect tab.has_text(css("body"), "Your changes couldn't be saved on this device.")
}

const notice = css("#unreadable")

test "text that can't be read gets a notice, until a change is saved and it's set aside" {
  saved = each("oops", "", `{"choices":{"off":["no_such_rule"]}}`)
  tab = open_with_saved(saved)
  expect rules_on(tab) == "40 of 40"
  expect tab.texts(css("#unreadable p")) == [
    "What was saved here couldn't be read, so the page has started afresh. "
      + "This browser still has the old text.",
  ]

  // Neither of these saves anything.
  tab.click("None")
  tab.click("Inspect Chargeback")
  wait(1h)
  expect tab.is_visible(notice) and tab.stored(:local, "desk") == saved

  flip(tab, "Text burst")
  expect not tab.is_visible(notice)
  tab.reload()
  expect not tab.is_visible(notice) and rules_on(tab) == "39 of 40"
  expect tab.stored(:local, "desk.unread") == saved
}

test "a first visit shows no notice, and nor does one whose choices can be read" {
  tab = open_tab("/")
  expect not tab.is_visible(notice)
  tab.click("2 h")
  tab.reload()
  expect not tab.is_visible(notice)
}

test "dismissing the notice saves nothing, so the next visit starts afresh and says so again" {
  tab = open_with_saved("oops")
  tab.click("Dismiss")
  tab.click("None")
  expect not tab.is_visible(notice) and tab.stored(:local, "desk") == "oops"
  tab.reload()
  expect tab.is_visible(notice)
}

test "the notice goes in every tab when one of them saves a change" {
  (first, second) = (open_with_saved("oops"), open_tab("/"))
  expect first.is_visible(notice) and second.is_visible(notice)
  second.click("2 h")
  expect not first.is_visible(notice) and not second.is_visible(notice)
}

test "the notice stays while changes can't be saved" {
  tab = open_with_saved("oops")
  tab.set_storage_full(true)
  tab.click("2 h")
  expect tab.has_text(notice, "started afresh") and tab.stored(:local, "desk") == "oops"
  tab.set_storage_full(false)
  tab.click("6 h")
  expect not tab.is_visible(notice) and tab.stored(:local, "desk.unread") == "oops"
}

test "a tab that already has choices goes on with them, and doesn't say that it started afresh" {
  tab = open_with_saved("oops")
  tab.click("Dismiss")
  flip(tab, "Chargeback")
  tab.store(:local, "desk", "oops again")
  expect rules_on(tab) == "39 of 40"
  expect tab.texts(css("#unreadable p")) == [
    "What was saved here couldn't be read, so this tab has gone on with its own choices. "
      + "This browser still has the old text.",
  ]
}
