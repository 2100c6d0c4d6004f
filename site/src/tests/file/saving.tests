// Keeping, sharing and removing a team's file and its choices.
import test_tabs { css, open_tab }
import ../../file/fixtures { file_of, fresh_csv, small, twins_csv, wait_csv }
import ../steps {
  accepted, flip, has_saved, load, mark, menu, open_small, open_with_saved, proposed, remove_file,
  retired, rules_on, show, start_over, ticked,
}

with test_tabs

test "the file's choices are apart from the months', and go when it's removed" {
  tab = open_tab("/")
  flip(tab, "Chargeback")
  load(tab, small())
  expect tab.is_disabled("Undo") and tab.is_disabled("Start over")
  flip(tab, "Geo")
  tab.click("6 h")
  show(tab, "December's cases")
  expect rules_on(tab) == "39 of 40" and accepted(tab) == "None"

  show(tab, "October's cases")
  show(tab, "small.csv")
  expect rules_on(tab) == "4 of 5" and accepted(tab) == "6 h"
  start_over(tab)
  expect rules_on(tab) == "5 of 5" and accepted(tab) == "None"
  flip(tab, "Velocity")
  expect has_saved(tab, "Velocity") and has_saved(tab, "Wangiri")

  remove_file(tab)
  expect tab.value(menu) == "december" and rules_on(tab) == "39 of 40" and tab.is_disabled("Undo")
  expect not has_saved(tab, "Velocity") and not has_saved(tab, "Wangiri")
  expect tab.stored_keys(:local) == ["desk"] and not tab.is_visible("Remove file")
}

test "starting over on a month leaves the file and its choices" {
  tab = open_small()
  flip(tab, "Geo")
  show(tab, "December's cases")
  expect tab.is_disabled("Start over")
  flip(tab, "Chargeback")
  start_over(tab)
  tab.reload()
  expect rules_on(tab) == "40 of 40"
  show(tab, "small.csv")
  expect retired(tab) == ["Geo"]
}

test "starting over doesn't count the rules that a file lacks, but clears them, and can be undone" {
  tab = open_small()
  tab.click("Keep it")
  flip(tab, "Hotlist")
  load(tab, file_of(["C1,Geo,7"]))
  expect tab.is_disabled("Start over")
  flip(tab, "Geo")
  tab.click("Start over")
  expect tab.texts(css("#start-over-losses")) == ["You have 1 rule off and 0 kept in small.csv."]
  tab.click("Yes, start over")
  is_undone = each(false, true)
  if is_undone { tab.click("Undo") }
  load(tab, small())
  expect retired(tab) == if is_undone { ["Geo", "Hotlist"] } else { [] }
  expect (mark(tab, "Spend, daily") == "Kept by you") == is_undone
}

test "removing asks first, and Cancel or Escape changes nothing" {
  tab = open_small()
  flip(tab, "Geo")
  tab.click("Remove file")
  expect tab.is_visible("Remove small.csv?")
  if each(true, false) { tab.click("Cancel") } else { tab.press("escape") }
  expect tab.count(css("dialog")) == 0 and rules_on(tab) == "4 of 5" and tab.is_enabled("Undo")
}

test "the question follows another tab's loading, and Escape hands the focus back" {
  tab = open_tab("/")
  load(tab, wait_csv(), name: "wait.csv")
  tab.click("Remove file")
  expect tab.texts(css("dialog h2")) == ["Remove wait.csv?"] and tab.is_focused("Cancel")
  load(open_tab("/"), twins_csv(), name: "twins.csv")
  expect tab.texts(css("dialog h2")) == ["Remove twins.csv?"]
  tab.press("escape")
  expect tab.is_focused("Remove file") and tab.texts(css("hgroup b")) == ["twins.csv"]
}

test "columns that are ignored aren't saved" {
  tab = open_tab("/")
  load(tab, "{fixtures.header},phone\nC1,Geo,7,,,,,555-0100")
  expect has_saved(tab, "Geo") and not has_saved(tab, "555-0100")
}

test "a file's choices are saved in the form that they were read in, with the names that it lacks" {
  saved = `{"is_shown":true,"choices":{"off":["Gone","Burst"],"kept":["Credit"],"allowance":6,`
    + `"urgent":["IRSF","Wangiri"]}}`
  tab = open_with_saved(saved, key: "file.choices")
  load(tab, fresh_csv())
  expect rules_on(tab) == "4 of 5" and ticked(tab) == ["IRSF", "Wangiri"]
  expect proposed(tab) == "No more can safely go"
  tab.click("2 h")
  expect tab.stored(:local, "file.choices") == saved.replace(":6", ":2")
}

test "tabs share the file, its choices, its replacement and its removal" {
  (first, second) = (open_tab("/"), open_tab("/"))
  flip(second, "Chargeback")
  second.click("Inspect Spend tripled")
  load(first, small())
  expect rules_on(second) == "5 of 5" and second.is_disabled("Undo")
  flip(second, "Geo")
  flip(first, "Velocity")
  expect retired(first) == ["Geo", "Velocity"] and retired(second) == retired(first)

  second.click("Case by case")
  second.click("Case C1")
  load(first, file_of(["A,Velocity,0"]))
  expect rules_on(second) == "0 of 1" and second.count(css("dialog")) == 0
  remove_file(second)
  expect rules_on(first) == "39 of 40" and not first.is_visible("Remove file")
}

test "in a tab that missed a newer file, a switch still means the rule that it's labeled with" {
  tab = open_tab("/")
  load(tab, file_of(["A,Velocity,0", "A,Zone,0"]))
  newer = tab.stored(:local, "file.alerts")
  load(tab, small())
  tab.store(:local, "file.alerts", newer, is_heard: false)
  flip(tab, "Velocity")
  expect rules_on(tab) == "1 of 2" and retired(tab) == ["Velocity"]
}

test "a tab that missed the removal saves none of the file's names again" {
  tab = open_small()
  flip(tab, "Velocity")
  for key in ["file.alerts", "file.choices"] { tab.store(:local, key, none, is_heard: false) }
  tab.click(each("Retire it", "Keep it", "Undo"))
  expect rules_on(tab) == "40 of 40" and tab.stored_keys(:local) == ["desk"]
  expect tab.is_disabled("Undo")
}

test "a file that the browser won't store works until a reload, and the page says so" {
  had_one = each(false, true)
  tab = open_tab("/")
  if had_one { load(tab, file_of(["A,Zone,0"])) }
  expect not tab.is_visible(css("#unsaved"))
  tab.set_storage_full(true)
  load(tab, small())
  for rule in ["Geo", "Hotlist", "Velocity"] { flip(tab, rule) }
  tab.click("Undo")
  tab.set_storage_full(each(true, false))
  show(tab, "December's cases")
  show(tab, "small.csv")
  expect retired(tab) == ["Geo", "Hotlist"] and tab.has_text(css("#unsaved"), "wouldn't store")
  tab.reload()
  expect rules_on(tab) == if had_one { "1 of 1" } else { "40 of 40" }
  expect not tab.is_visible(css("#unsaved"))
}

test "a file that isn't stored lasts until a reload, even if another tab stores one" {
  tab = open_tab("/")
  tab.set_storage_full(true)
  load(tab, small())
  tab.set_storage_full(false)
  load(open_tab("/"), file_of(["A,Zone,0"]))
  expect rules_on(tab) == "5 of 5" and tab.is_visible(css("#unsaved"))
  tab.reload()
  expect rules_on(tab) == "1 of 1" and not tab.is_visible(css("#unsaved"))
}

test "a file can be removed while the storage is full, whether or not it was stored" {
  tab = open_tab("/")
  tab.set_storage_full(each(true, false))
  load(tab, small())
  flip(tab, "Velocity")
  tab.set_storage_full(true)
  remove_file(tab)
  expect rules_on(tab) == "40 of 40" and not has_saved(tab, "Velocity")
  expect not tab.is_visible("Remove file") and not tab.is_visible(css("#unsaved"))
  load(tab, small())
  expect rules_on(tab) == "5 of 5"
}
