// The notices of saved text that can't be read.
import test_tabs { BrowserTab, css, open_tab, wait }
import ../file/fixtures { quotes_csv, small }
import ./steps { flip, has_saved, load, open_small, open_with_saved, remove_file, rules_on, show }

with test_tabs

const notice = css("#unreadable")

test "saved choices that can't be read are set aside" {
  tab = open_with_saved(`{"choices":{"off":["no_such_rule"]}}`)
  expect rules_on(tab) == "40 of 40"
}

test "text that can't be read gets a notice, until a change is saved and it's set aside" {
  saved = each("oops", "", `{"choices":{"off":["no_such_rule"]}}`)
  tab = open_with_saved(saved)
  expect rules_on(tab) == "40 of 40"
  expect tab.texts(css("#unreadable p")) == [
    "What was saved here couldn't be read, so the page has started afresh. "
      + "This browser still has the old text.",
  ]

  // Neither of these saves anything.
  tab.click("None")
  tab.click("Inspect Chargeback")
  wait(1h)
  expect tab.is_visible(notice) and tab.stored(:local, "desk") == saved

  flip(tab, "Text burst")
  expect not tab.is_visible(notice)
  tab.reload()
  expect not tab.is_visible(notice) and rules_on(tab) == "39 of 40"
  expect tab.stored(:local, "desk.unread") == saved
}

test "a first visit shows no notice, and nor does one whose choices can be read" {
  tab = open_tab("/")
  expect not tab.is_visible(notice)
  tab.click("2 h")
  tab.reload()
  expect not tab.is_visible(notice)
}

test "dismissing the notice saves nothing, so the next visit starts afresh and says so again" {
  tab = open_with_saved("oops")
  tab.click("Dismiss")
  tab.click("None")
  expect not tab.is_visible(notice) and tab.stored(:local, "desk") == "oops"
  tab.reload()
  expect tab.is_visible(notice)
}

test "the notice goes in every tab when one of them saves a change" {
  (first, second) = (open_with_saved("oops"), open_tab("/"))
  expect first.is_visible(notice) and second.is_visible(notice)
  second.click("2 h")
  expect not first.is_visible(notice) and not second.is_visible(notice)
}

test "the notice stays while changes can't be saved" {
  tab = open_with_saved("oops")
  tab.set_storage_full(true)
  tab.click("2 h")
  expect tab.has_text(notice, "started afresh") and tab.stored(:local, "desk") == "oops"
  tab.set_storage_full(false)
  tab.click("6 h")
  expect not tab.is_visible(notice) and tab.stored(:local, "desk.unread") == "oops"
}

test "a tab that already has choices goes on with them, and doesn't say that it started afresh" {
  tab = open_with_saved("oops")
  tab.click("Dismiss")
  flip(tab, "Chargeback")
  tab.store(:local, "desk", "oops again")
  expect rules_on(tab) == "39 of 40"
  expect tab.texts(css("#unreadable p")) == [
    "What was saved here couldn't be read, so this tab has gone on with its own choices. "
      + "This browser still has the old text.",
  ]
}

test "a saved file or choices that can't be read get a notice, and removing erases the old text" {
  (key, shown) = each(("file.alerts", "The file that"), ("file.choices", "The choices that"))
  tab = open_small()
  tab.store(:local, key, "Velocity, damaged")
  tab.reload()
  expect rules_on(tab) == "40 of 40" and tab.has_text(css("#unreadable-file"), shown)
  if each(true, false) { load(tab, small()) }
  remove_file(tab)
  expect not has_saved(tab, "Velocity") and tab.count(css("#unreadable-file")) == 0
}

fn expect_notices(tab: BrowserTab, openings: [Str]) {
  said = tab.texts(css(".alert"))
  expect said.size == openings.size
  for position, opening in openings { expect said[position].starts_with(opening) }
}

test "each notice ends by itself, and a change to a file doesn't end that of unreadable text" {
  (unreadable, refusal, stray_quote) = ("What was saved here", "x.csv wasn't", "A stray quote")
  tab = open_with_saved("oops")
  load(tab, quotes_csv())
  load(tab, "x", name: "x.csv")
  expect_notices(tab, [unreadable, refusal, stray_quote])
  tab.click(css("#stray-quote button"))
  expect_notices(tab, [unreadable, refusal])
  load(tab, quotes_csv())
  expect_notices(tab, [unreadable, stray_quote])

  flip(tab, "Geo")
  expect_notices(tab, [unreadable, stray_quote])
  expect tab.stored(:local, "desk") == "oops"
  show(tab, "December's cases")
  flip(tab, "Chargeback")
  expect_notices(tab, [stray_quote])
  expect tab.stored(:local, "desk.unread") == "oops"
}
