import test_tabs { css, open_tab }
import ../../file/fixtures { file_of, small, small_with }
import ../steps {
  breakdown, flip, load, mark, menu, open_small, open_with_file, proposed, retired, rules_on,
  scores, search, show, totals,
}

with test_tabs

test "a good file is shown at once, however it's arranged" {
  tab = open_with_file(each(small(), fixtures.small_rearranged()))
  expect tab.has_text(css("hgroup"), "small.csv has 12 alerts, 7 cases and 5 rules.")
  expect tab.value(menu) == "file" and tab.count(css("option", text: "small.csv")) == 1
  expect scores(tab) == ["5 of 5", "0 of 3", "0 of 3", "0 of 1", "0 of 3"]
  expect tab.texts(css("[data-facet=kind] .label, [data-facet=kind] .amount"))
    == ["PBX hack", "2", "Wangiri", "1"]
  expect proposed(tab) == "Spend, daily" and tab.has_text(css(".evidence"), "saves 0.8 h of review")
  expect tab.texts(css(".queue .rule-link")) == ["Hotlist"]
  expect tab.texts(css(".board h3, .jack .name"))
    == ["Geo", "Hotlist", "Legacy list", "Spend, daily", "Velocity"]
  expect ["Legacy list", "Geo", "Velocity"].map(rule => mark(tab, rule))
    == ["Needed as cover", "Awaits review", "Needed"]
  tab.click("Inspect Velocity")
  expect breakdown(tab) == ["0", "1", "1", "0", "1"]
}

test "a file's two duplicates aren't safe together, and one of them makes it safe" {
  tab = open_small()
  for rule in ["Hotlist", "Legacy list"] { flip(tab, rule) }
  expect totals(tab)[..3]
    == ["3 of 5: 2 off, and not safe", "1 of 3: $5,000 in losses", "1 of 3: Up to 4 h later"]
  tab.click("Make it safe")
  expect retired(tab) == ["Hotlist"]
}

test "a bad file changes nothing, and the page says why" {
  three_bad = small_with([
    (3, "A1,Legacy list,1,fraud,Wangiri,950,"),
    (9, "B1,Velocity,0,closed,,,30"),
    (12, "C1,Geo,-7,,,,"),
  ])
  refusals: List<(Text, List<Text>)> = [
    (
      three_bad,
      [
        "It has 3 bad rows.",
        "Line 3: It disagrees with line 2 on the loss of case A1.",
        "Line 9: The verdict must be “fraud”, “false alarm”, “unreviewed” or blank, not “closed”.",
        "Line 12: The hour must be a whole number from 0 to 10,000,000, not “-7”.",
      ],
    ),
    (
      small() + "C1,Velocity,8,false alarm,,,10",
      ["It has 1 bad row.", "Line 14: It disagrees with line 12 on the verdict of case C1."],
    ),
    (
      small().lines().map(line => "{line.cut_last(',').0}").join("\n"),
      ["Its header lacks the column “minutes”."],
    ),
    (
      "case,rule,rule,verdict,type,loss",
      ["Its header lacks the columns “hour” and “minutes”, and repeats the column “rule”."],
    ),
    (file_of([]), ["It has no alerts, and needs at least 1."]),
    (file_of(List.filled_by(61, n => "A,{n},0")), ["It has over 60 rules."]),
    (file_of(List.filled_by(13, n => "{n},Geo,0,fraud,{n},1")), ["It has over 12 types of fraud."]),
  ]

  tab = open_small()
  flip(tab, "Geo")
  saved = tab.stored_keys(:local).map(key => tab.stored(:local, key))
  for (text, said) in refusals {
    load(tab, text, name: "bad.csv")
    expect tab.texts(css("#refused p"))
      == ["bad.csv wasn't loaded, and nothing has changed. {said[0]}"]
    expect tab.texts(css("#refused li")) == said[1..]
    expect tab.texts(css("hgroup b, .jack.retired .name, #unreviewed .figure"))
      == ["small.csv", "1 of 1", "Geo"]
    expect tab.stored_keys(:local).map(key => tab.stored(:local, key)) == saved
      and tab.is_enabled("Undo")
  }

  load(tab, small())
  expect tab.count(css("#refused")) == 0 and tab.is_disabled("Undo")
}

test "a file that isn't UTF-8 is refused, and so is one with many bad rows, of which ten are given" {
  tab = open_tab("/")
  load(tab, concat([small(), "D1,G", [0xe9], "o,0,,,,"]))
  expect tab.has_text(css("#refused"), "It couldn't be read as UTF-8 text.")
  load(tab, file_of(List.filled(11, "A,Geo,soon")))
  expect tab.has_text(css("#refused"), "It has 11 bad rows. These are the first 10.")
  expect tab.count(css("#refused li")) == 10
  tab.click("Dismiss")
  expect tab.count(css("#refused")) == 0 and rules_on(tab) == "40 of 40"
}

test "choices carry over to a newer file by name, and those that it lacks are remembered" {
  tab = open_small()
  tab.click("Keep it")
  flip(tab, "Hotlist")
  expect totals(tab)[0] == "4 of 5: 1 off, and safe together"

  load(tab, small_with([(5, ""), (8, ""), (10, ""), (12, "C1,Geo,7,false alarm,,,24")]))
  expect totals(tab)[..2] == ["3 of 4: 1 off, and not safe", "1 of 3: $5,000 in losses"]
  expect proposed(tab) == "Geo" and tab.has_text(css(".evidence"), "saves 0.7 h of review")
  expect not tab.screen().contains("Spend, daily")
  for _ in 0..2 { flip(tab, "Velocity") }

  tab.reload()
  expect rules_on(tab) == "3 of 4"
  load(tab, small())
  expect rules_on(tab) == "4 of 5" and mark(tab, "Spend, daily") == "Kept by you"
}

test "a file's cases go by their own names, in the table, its search and the dialog" {
  tab = open_with_file(file_of(List.filled_by(9, n => "{Char('R' + u8(n))}x,Geo,0")))
  tab.click("Case by case")
  for (typed, found) in [("7", 0), ("Case Zx", 1)] {
    search(tab, typed)
    expect tab.count(css("tbody .link", text: "Case Zx")) == found
    expect tab.count(css("tbody .badge")) == found
  }

  tab.click("Case Zx")
  expect tab.texts(css("dialog h2")) == ["Case Zx: Unreviewed"]
}

test "what's picked is let go when other rules are shown, and kept from one month to another" {
  tab = open_tab("/")
  for step in ["month", "load", "newer", "month", "undo"] {
    if tab.count(css("#inspector")) == 0 {
      tab.click(css(".right .jack:last-child .name"))
      tab.click(css("[data-facet=kind] .chart-row:last-child"))
    }

    stays = step == "month" and tab.value(menu) != "file"
    match step {
      "month" => show(tab, "October's cases")
      "load" => load(tab, small())
      "newer" => load(tab, file_of(["A,Geo,0,fraud,Wangiri,1,", "B,Hotlist,0"]))
      else => tab.click("Undo")
    }

    expect tab.count(css("#inspector, #switchboard .filter")) == if stays { 2 } else { 0 }
    expect stays or tab.count(css(".cord.dim")) == 0
  }
}
