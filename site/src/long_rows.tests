// The warning about rows that run over several lines.
import test_tabs { BrowserTab, css, open_tab }
import ./file/fixtures { header, quotes_csv }
import ./file_steps { flip, load, mark, menu, open_with, remove }

with test_tabs

fn warning(tab: BrowserTab) -> List<Text> { tab.texts(css("#long-rows p, #long-rows li")) }

const about_quotes: List<Text> = [
  "A stray quote may have hidden alerts in small.csv. It has 1 row that runs over several lines.",
  "Lines 2 to 4",
]

test "two stray quotes load as one row, and the page says where" {
  tab = open_with(quotes_csv())
  expect tab.has_text(css("hgroup"), "has 1 alert,") and warning(tab) == about_quotes
  load(tab, quotes_csv().replace(`"call`, "call"))
  expect tab.has_text(css("hgroup"), "has 3 alerts,") and mark(tab, "Geo") == "Needed"
  expect warning(tab).is_empty()
}

test "all such rows are counted, and the first ten are given, however the lines end" {
  rows = List.filled_by(12, n => "C{n},Geo,0,,,,,\"two\nlines\"\n")
  tab = open_with("{header},note\n{rows.join("")}".replace("\n", each("\n", "\r\n", "\r")))
  expect tab.has_text(css("hgroup"), "has 12 alerts,")
  expect warning(tab)
    == [
      "A stray quote may have hidden alerts in small.csv. "
        + "It has 12 rows that run over several lines. These are the first 10.",
    ] + List.filled_by(10, n => "Lines {2 + 2 * n} to {3 + 2 * n}")
}

test "the warning stays until it's dismissed, the file is replaced or removed, or there's a reload" {
  tab = open_with(quotes_csv())
  flip(tab, "Geo")
  tab.click("Undo")
  load(tab, "{header},\"a\nb\"", name: "bad.csv")
  tab.click(css("#refused button"))
  tab.type(menu, "December's cases")
  expect warning(tab) == about_quotes
  tab.type(menu, "small.csv")
  expect warning(tab) == about_quotes

  match each("dismiss", "reload", "replace elsewhere", "remove", "remove elsewhere") {
    "dismiss" => tab.click("Dismiss")
    "reload" => tab.reload()
    "replace elsewhere" => load(open_tab("/"), fixtures.small())
    "remove" => remove(tab)
    else => remove(open_tab("/"))
  }

  expect warning(tab).is_empty()
  load(tab, quotes_csv())
  expect warning(tab) == about_quotes
}
