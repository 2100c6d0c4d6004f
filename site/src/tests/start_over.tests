import test_tabs { BrowserTab, css, open_tab, wait }
import ../file/fixtures { twins_csv, wait_csv }
import ../sample/months { Month }
import ./reckoning { december, frauds, waiting_in }
import ./steps {
  Planted, answer, flip, load, open_with_choices, open_with_file, remove_file, reopen_with_file,
  rules_on, show, start_over,
}

with test_tabs

fn losses(tab: BrowserTab) -> List<Text> { tab.texts(css("#start-over-losses")) }

fn tab_with_work_to_lose() -> BrowserTab {
  tab = open_tab("/")
  tab.click("Keep it")
  flip(tab, "Chargeback")
  answer(tab, "Review 9 for Address change")
  show(tab, "October's cases")
  tab
}

test "starting over asks first, keeps the month, and can be undone" {
  tab = tab_with_work_to_lose()
  saved = tab.stored(:local, "desk")
  tab.click("Start over")
  expect losses(tab) == ["You have 1 rule off, 1 kept and 9 cases reviewed in all three months."]
  tab.click("Cancel")
  expect losses(tab).is_empty() and tab.stored(:local, "desk") == saved

  start_over(tab)
  expect rules_on(tab) == "40 of 40" and tab.value("Month of cases") == "october"
  expect losses(tab).is_empty() and tab.is_disabled("Start over")
  tab.click("Undo")
  expect tab.stored(:local, "desk") == saved and rules_on(tab) == "39 of 40"
}

test "Escape changes nothing, and leaves the inspector open" {
  tab = tab_with_work_to_lose()
  tab.click("Inspect Chargeback")
  saved = tab.stored(:local, "desk")
  tab.click("Start over")
  expect tab.is_focused("Cancel")
  tab.press("escape")
  expect losses(tab).is_empty() and tab.stored(:local, "desk") == saved
  expect tab.texts(css("#inspector-title")) == ["Chargeback"] and tab.is_focused("Start over")
}

test "the question counts a reviewed case once, and a kept rule that's off under both" {
  waiting = Month.all.map(month => waiting_in(month)[0])
  tab = open_with_choices(Planted {
    off: [:port_out, :chargeback],
    kept: [:port_out],
    reviewed: waiting + waiting + [frauds(december())[0].id, 7],
  })

  tab.click("Start over")
  expect losses(tab) == ["You have 2 rules off, 1 kept and 3 cases reviewed in all three months."]
}

test "the question counts another tab's work, whether it was missed or is done while it's open" {
  tab = open_tab("/")
  tab.click("2 h")
  tab.store(:local, "desk", `{"choices":{"kept":["port_out"]},"reviewed":[30033]}`, is_heard: false)
  tab.click("Start over")
  expect losses(tab) == ["You have 0 rules off, 1 kept and 1 case reviewed in all three months."]
  flip(open_tab("/"), "Chargeback")
  expect losses(tab) == ["You have 1 rule off, 1 kept and 1 case reviewed in all three months."]
}

test "the question says that loading or removing a file ends the undo, and a bad file doesn't" {
  tab = if each(false, true) { open_with_file(wait_csv()) } else { open_tab("/") }
  tab.click("Retire it")
  before = rules_on(tab)
  tab.click("Start over")
  expect tab.has_text(
    css("dialog"),
    "You can undo it until the page is reloaded or closed, another tab saves, "
      + "or a file is loaded or removed.",
  )
  tab.click("Yes, start over")
  load(tab, "no,header")
  expect tab.is_visible(css("#refused")) and rules_on(tab) != before
  tab.click("Undo")
  expect rules_on(tab) == before
}

// What someone might do after starting over, with the words that would name it in the question.
table Sequel       | words: Str {
  reload           | "reloaded"
  close            | "closed"
  save_elsewhere   | "another tab saves"
  load_elsewhere   | "another tab saves"
  load             | "file is loaded"
  remove           | "or removed"
  open_elsewhere   | "another tab is opened"
  load_bad         | "refused"
  cancel_removal   | "cancel"
  change_month     | "month"
  look_around      | "picked"
  wait_a_day       | "later"
  fill_storage     | "full"
  start_over_again | "again"
  work_on          | "more changes"
}

// Returns the tab that they're left with.
fn Sequel.follow(self, tab: BrowserTab) -> BrowserTab {
  match self {
    :reload => tab.reload()
    :close => {
      tab.close()
      return open_tab("/")
    }
    :save_elsewhere => open_tab("/").click("2 h")
    :load_elsewhere => load(open_tab("/"), twins_csv())
    :load => load(tab, twins_csv())
    :remove => remove_file(tab)
    :open_elsewhere => open_tab("/").click("Inspect Burst")
    :load_bad => load(tab, "no,header")
    :cancel_removal => for button in ["Remove file", "Cancel"] { tab.click(button) }
    :change_month => show(tab, "October's cases")
    :look_around => for button in ["Case by case", "Inspect Burst", "Case P1", "Close"] {
      tab.click(button)
    }
    :wait_a_day => wait(24h)
    :fill_storage => {
      tab.set_storage_full(true)
      tab.click("2 h")
    }
    :start_over_again => for button in ["2 h", "Start over", "Yes, start over"] {
      tab.click(button)
    }
    // That's more steps than a history keeps by default.
    :work_on => for n in 0..1001 {
      tab.click(if n % 2 == 0 { "2 h" } else { "6 h" })
    }
  }

  tab
}

test "the undo outlasts just what the question doesn't name" {
  set_time_limit(480s)
  sequel = each(Sequel.all)
  first = reopen_with_file(twins_csv())
  first.click("Keep it")
  first.click("Start over")
  (_, some(promise)) = first.texts(css("dialog .muted"))[0].cut_text("You can undo it until")
    else panic("it promises an undo")
  first.click("Yes, start over")

  tab = sequel.follow(first)
  while tab.count(css(".jack .socket.kept")) == 0 and tab.is_enabled("Undo") { tab.click("Undo") }
  expect (tab.count(css(".jack .socket.kept")) == 0) == promise.contains(sequel.words)
}
