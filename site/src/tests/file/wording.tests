import test_tabs { BrowserTab, css, wait }
import ../../file/fixtures { file_of }
import ../steps { flip, open_small, open_with_file, show }

with test_tabs

// Whether the page, or a label that a screen reader reads, has any word for the made-up cases.
fn speaks_of_months(tab: BrowserTab) -> Bool {
  shown = tab.screen().lower_ascii()
  ["month", "made up", "made-up", "forty", "carrier"].any(word => shown.contains(word))
    or tab.count(css("[aria-label*=month], [aria-label*=Month]")) > 0
}

test "nothing calls a file made up or a month" {
  tab = open_small()
  for control in [
    "Retire it", "Retire it", "Start over", "Cancel", "Remove file", "Cancel", "Inspect Geo",
    "List 1", "Case C1", "Close",
  ] {
    expect not speaks_of_months(tab)
    tab.click(control)
    wait(1s)
  }

  flip(tab, "Geo")
  expect not speaks_of_months(tab) and tab.has_text(css(".finished"), "That holds for small.csv")
  show(tab, "December's cases")
  expect speaks_of_months(tab)
}

test "a file's rules have no trigger" {
  tab = open_small()
  expect tab.count(css(".proposal .hint, tbody .hint")) == 0
  tab.click("Inspect Geo")
  expect tab.count(css("#inspector .hint")) == 0
}

test "a fraud whose type is named like another verdict is still shown as a fraud" {
  tab = open_with_file(file_of(["A,Geo,0,fraud,False alarm,2,", "B,Geo,0,fraud,unreviewed,1,"]))
  tab.click("Case by case")
  expect tab.texts(css("tbody td:nth-child(2)")) == ["Fraud (False alarm)", "Fraud (unreviewed)"]
}

test "a file with one false alarm has words for what it lacks, and for having just one" {
  tab = open_with_file(file_of(["A,Geo,0,false alarm,,,1"]))
  expect tab.has_text(css("hgroup"), "has 1 alert, 1 case and 1 rule.")
  expect tab.is_visible("1 false alarm") and tab.is_visible("There's no confirmed fraud.")
  for control in ["Inspect Geo", "Case by case"] { tab.click(control) }
  expect tab.is_visible("No other rule fires on its cases.")
  tab.click("Case A")
  expect tab.has_text(css("dialog"), "spent 1 minute clearing it")
}
