// The warning about rows that run over several lines.
import test_tabs { BrowserTab, css, open_tab }
import ../../file/fixtures { header, quotes_csv }
import ../steps { cells, flip, load, mark, open_with_file, remove_file, reopen_with_file, show }

with test_tabs

fn quote_warning(tab: BrowserTab) -> List<Text> {
  tab.texts(css("#stray-quote p, #stray-quote li"))
}

const about_quotes: List<Text> = [
  "A stray quote may have hidden alerts in small.csv. It has 1 row that runs over several lines.",
  "Lines 2 to 4",
]

test "two stray quotes load as one row, and the page says where" {
  tab = open_with_file(quotes_csv())
  expect tab.has_text(css("hgroup"), "has 1 alert,") and quote_warning(tab) == about_quotes
  load(tab, quotes_csv().replace(`"call`, "call"))
  expect tab.has_text(css("hgroup"), "has 3 alerts,") and mark(tab, "Geo") == "Needed"
  expect quote_warning(tab).is_empty()
}

test "a quote in the header hides alerts too" {
  tab = open_with_file("{header},\"note\nA,Geo,0,,,,,10\"\nB,Geo,0")
  expect tab.has_text(css("hgroup"), "has 1 alert,") and quote_warning(tab)[1..] == ["Lines 1 to 2"]
}

test "all such rows are counted, and the first ten are given, however the lines end" {
  rows = List.filled_by(12, n => "C{n},Geo,0,,,,,\"two\nlines\"\n")
  tab = open_with_file("{header},note\n{rows.join("")}".replace("\n", each("\n", "\r\n", "\r")))
  expect tab.has_text(css("hgroup"), "has 12 alerts,")
  expect quote_warning(tab)
    == [
      "A stray quote may have hidden alerts in small.csv. "
        + "It has 12 rows that run over several lines. These are the first 10.",
    ] + List.filled_by(10, n => "Lines {2 + 2 * n} to {3 + 2 * n}")
}

test "the warning stays until it's dismissed, the file is replaced or removed, or there's a reload" {
  tab = open_with_file(quotes_csv())
  flip(tab, "Geo")
  tab.click("Undo")
  load(tab, "{header},\"a\nb\"", name: "bad.csv")
  tab.click(css("#refused button"))
  show(tab, "December's cases")
  expect quote_warning(tab) == about_quotes
  show(tab, "small.csv")
  expect quote_warning(tab) == about_quotes

  match each("dismiss", "reload", "replace elsewhere", "remove", "remove elsewhere") {
    "dismiss" => tab.click("Dismiss")
    "reload" => tab.reload()
    "replace elsewhere" => load(open_tab("/"), fixtures.small())
    "remove" => remove_file(tab)
    else => remove_file(open_tab("/"))
  }

  expect quote_warning(tab).is_empty()
  load(tab, quotes_csv())
  expect quote_warning(tab) == about_quotes
}

// What may stand before a row's note. A row with only a note is empty.
type Start = alert | nothing

// A quote that opens a note may be closed on its own line, or only after it has taken in more.
type Note = plain | quoted | bare_quote | taking_in(Start, List<Start>)
type Rows = List<(Start, Note)> where it.size <= 5

// A file that's being written, with the lines that should be warned of.
data Draft { lines: List<Text> = [], warned: List<Text> = [] }

fn Draft.cells(self, start: Start) -> Text {
  if start == :alert { "C{@lines.size},Geo,0,,,,," } else { ",,,,,,," }
}

fn Draft.add(edit self, cells: Str, note: Note) {
  match note {
    :plain => @lines.push("{cells}note")
    :quoted => @lines.push("{cells} \"a, \"\"b\"\"\" ")
    :bare_quote => @lines.push("{cells}tablet 10\"")
    :taking_in(last, between) => {
      @lines.push("{cells}\"call back")
      first_line = @lines.size
      for start in between.first_items(3) {
        @lines.push(if start == :alert { @cells(start) } else { "" })
      }

      @lines.push("{@cells(last)}tablet 10\"")
      @warned.push("Lines {first_line} to {@lines.size}")
    }
  }
}

type LineEnd = unix | windows | old_mac

test "each alert that's written is either loaded, or on lines that the page warns of" (
  heading: Note,
  rows: Rows,
  ending: LineEnd,
) {
  set_time_limit(120s)
  var draft = Draft {}
  draft.add("{header},", heading)
  draft.add("Sure,Geo,0,,,,,", :plain)
  for (start, note) in rows { draft.add(draft.cells(start), note) }

  tab = reopen_with_file(quotes_csv())
  load(tab, draft.lines.join(["\n", "\r\n", "\r"][Int(ending)]))
  expect tab.has_text(css("hgroup"), "has {1 + rows.count(row => row.0 == :alert)} alert")
  expect tab.texts(css("#stray-quote li")) == draft.warned
  expect tab.count(css("#stray-quote", showing: "It has {draft.warned.size} row"))
    == Int(not draft.warned.is_empty())
}
