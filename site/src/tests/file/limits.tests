// Files that are as large as they may be.
import test_tabs { css }
import ../../file/fixtures { file_of, largest }
import ../steps { flip, load, open_in_chromium, proposed, tick, totals, warning }

with test_tabs

test "20,000 alerts load and outlast a reload, and one more is refused" {
  set_time_limit(240s)
  tab = open_in_chromium()
  load(tab, largest())
  tab.reload()
  expect proposed(tab) == "No more can safely go"
  for rule in ["R0", "R1"] { flip(tab, rule) }
  expect totals(tab) == [
    "58 of 60: 2 off, and not safe",
    "20 of 1,200: $2,000 in losses",
    "20 of 1,200: Up to 1 h later",
    "0 of 0: Any could be fraud",
    "146 of 8,800: 14.6 h of work saved",
  ]

  load(tab, largest() + "10001,R1,0,,,,")
  expect tab.has_text(css("#refused"), "It has over 20,000 alerts.")
}

test "10 MB with the longest names for 20,000 cases is stored, and one more byte is refused" {
  set_time_limit(240s)
  tab = open_in_chromium()
  rows = file_of(List.filled_by(20_000, n => {
    "{"📞".repeat(55)}{n.zero_pad(5)},R{n % 60},10000000,fraud,T{n % 12},10000000,"
  }))

  text = rows + " ".repeat(10_000_000 - rows.size)
  load(tab, text)
  tab.reload()
  expect tab.has_text(css("hgroup"), "has 20,000 alerts, 20,000 cases and 60 rules.")
  load(tab, text + " ")
  expect tab.has_text(css("#refused"), "It's over 10 MB.")
}

test "20,000 alerts with long notes, in nearly 10 MB, are all counted in the warning" {
  set_time_limit(240s)
  tab = open_in_chromium()
  rows = List.filled_by(20_000, n => "{n},R{n % 60},0,,,,,\"{"more text\n".repeat(47)}\"\n")
  load(tab, "{fixtures.header},note\n{rows.join("")}")
  expect tab.has_text(css("hgroup"), "has 20,000 alerts")
  expect tab.has_text(css("#stray-quote"), "It has 20,000 rows that run over several lines.")
  expect tab.texts(css("#stray-quote li")).last() == "Lines 434 to 481"
}

test "when all 60 rules fire on every case, each pair has a cord and one rule has to stay" {
  set_time_limit(240s)
  tab = open_in_chromium()
  load(tab, file_of(List.filled_by(333 * 60, n => "{n / 60},R{n % 60},0,,,,")))
  expect tab.count(css(".cord")) == 1770
  expect tab.count(css(".jack .socket.safe")) == 59 and tab.count(css(".jack .socket.cover")) == 1
}

test "with 20,000 alerts, the warning counts every late fraud of the ticked types" {
  set_time_limit(240s)
  tab = open_in_chromium()
  load(tab, largest())
  tab.click("2 h")
  for rule in ["R0", "R13", "R26"] { flip(tab, rule) }
  expect totals(tab)[0] == "57 of 60: 3 off, and safe together"
  for kind in ["T0", "T1", "T11"] { tick(tab, kind) }
  expect warning(tab)
    == "40 frauds that can't wait are caught later. Bring back “R0” and “R13”, and it's safe again."
}
