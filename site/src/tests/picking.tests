// What becomes of the unreviewed cases when a bar is picked.
import test_tabs { BrowserTab, css, open_tab }
import ../sample/carrier { CarrierRule }
import ../words
import ./reckoning {
  backlog, cords_in, december, fired, frauds, is_detected_in, suspects, waiting_in,
}
import ./steps { Planted, amounts, cells, cord_tip, flip, mark, open_with_choices, pick, search }

with test_tabs

fn bar_reads(tab: BrowserTab) -> List<Text> {
  tab.texts(css(".chart-row[aria-pressed=true] .amount"))
}

// Returns what a rule's row has under each of the headings.
fn figures(tab: BrowserTab, rule: CarrierRule, headings: [Str]) -> List<Text> {
  tab.click("Rule by rule")
  search(tab, "{rule.label} {rule.trigger}")
  (columns, row) = (tab.texts(css("thead th")), cells(tab))
  headings.map(heading => {
    row[columns.find_where(column => column.starts_with(heading)) else panic("no such column")]
  })
}

// Returns how many rows the table of cases has for a search, on all of its pages.
fn case_rows(tab: BrowserTab, text: Str = "") -> Int {
  tab.click("Case by case")
  search(tab, text)
  (_, some(rest)) = tab.texts(css("#records-panel"))[0].cut_text(" of ") else return 0
  rest.cut(' ').0.replace(",", "").to_int() else panic("the footer has a count")
}

fn notices(tab: BrowserTab) -> List<Text> {
  tab.texts(css("#switchboard header .out-of-view, #records-panel .picks .out-of-view"))
}

fn tab_without_duplicates() -> BrowserTab {
  tab = open_tab("/")
  for label in ["Text burst", "Bulk sender"] { flip(tab, label) }
  tab
}

test "\"Never\" counts the fraud that's missed, and shows the unreviewed cases that are dropped too" {
  tab = tab_without_duplicates()
  pick(tab, "Never")
  expect bar_reads(tab) == ["7"]
  expect cord_tip(tab, :text_burst, :bulk_sender)
    == "Text burst + Bulk sender: 16 cases, 7 confirmed fraud"
  for rule in [CarrierRule.text_burst, :bulk_sender] {
    expect figures(tab, rule, ["Fraud alone", "Unreviewed", "False alarms"]) == ["7", "9", "–"]
  }

  expect ["", "Missed", "Dropped unreviewed"].map(text => case_rows(tab, text)) == [16, 7, 9]
  expect tab.count(css(".out-of-view")) == 0

  pick(tab, "Scam texts")
  expect case_rows(tab) == 7 and figures(tab, :text_burst, ["Unreviewed"]) == ["–"]
  expect notices(tab)
    == ["Confirmed fraud only. 220 unreviewed cases aren't shown, and any could be fraud."; 2]
}

test "with hours picked, the tables have unreviewed cases and the charts don't" {
  tab = open_tab("/")
  pick(tab, "0–2 h")
  expect bar_reads(tab) == ["146"]
  expect amounts(tab, "kind").sum(amount => amount.to_int() else -1) == 146
  expect case_rows(tab) == 209 and case_rows(tab, "Unreviewed") == 63
  expect figures(tab, :password_reset, ["Caught anyway", "Unreviewed"]) == ["17", "4"]
}

test "each bar of hours shows the fraud and unreviewed cases that are detected in them now" {
  set_time_limit(120s)
  hours = each("0–2 h", "3–5 h", "6–11 h", "12–23 h", "24 h or more", "Never")
  tab = tab_without_duplicates()
  pick(tab, hours)
  shown =
    suspects(december()).filter(case => is_detected_in(hours, case, [:text_burst, :bulk_sender]))
  expect bar_reads(tab) == ["{frauds(shown).size}"]
  expect case_rows(tab) == shown.size and case_rows(tab, "Unreviewed") == backlog(shown).size
  expect figures(tab, :link_texts, ["Unreviewed"])
    == ["{backlog(shown).count(case => fired(case, :link_texts))}"]

  expect tab.count(css(".cord")) == cords_in(shown).size
  for (one, other) in cords_in(shown) {
    shared = shown.filter(case => fired(case, one) and fired(case, other))
    expect cord_tip(tab, one, other)
      == "{one.label} + {other.label}: {words.cases(shared.size)}, {frauds(shared).size} confirmed fraud"
  }
}

test "under every bar, a kind of case that's out of view has a dash in each row, and a notice" {
  set_time_limit(120s)
  tab = open_tab("/")
  for facet in ["kind", "loss", "speed"] {
    for label in tab.texts(css("[data-facet={facet}] .label")) {
      pick(tab, label)
      rows = cells(tab).chunks(8).map(row => (row[6] == "–", row[7] == "–"))
      expect rows == [(facet != "speed", true); 10]
      expect notices(tab).size == if facet == "speed" { 0 } else { 2 }
      pick(tab, label)
    }
  }

  tab.click("Inspect Chargeback")
  expect not cells(tab).has("–") and notices(tab).is_empty()
}

test "the notice counts the cases that are still unreviewed in the month that's shown" {
  (left, expected) = each(
    (0, "Confirmed fraud only."),
    (1, "Confirmed fraud only. 1 unreviewed case isn't shown, and it could be fraud."),
    (2, "Confirmed fraud only. 2 unreviewed cases aren't shown, and any could be fraud."),
  )
  tab = open_with_choices(Planted { month: :october, reviewed: waiting_in(:october)[left..] })
  pick(tab, "Under $500")
  expect notices(tab) == [expected, expected]
}

// Returns the choices in one of the table's filters, each with its count.
fn choices_in(tab: BrowserTab, filter: Str) -> List<Text> {
  tab.click(css("#records-panel [aria-label^='Filter by {filter}']"))
  listed = tab.texts(css("#records-panel label:has(input[type=checkbox])"))
  tab.press("escape")
  listed
}

test "the filters of the table of cases never list 0 for unreviewed cases that are only hidden" {
  (filter, choice, count) =
    each(("Verdict", "Unreviewed", 220), ("Outcome", "Dropped unreviewed", 9))
  tab = tab_without_duplicates()
  tab.click("Case by case")
  if each(false, true) {
    tab.click("Filter by {filter}")
    tab.click(css("#records-panel label", text: "{choice} {count}"))
    tab.press("escape")
    expect case_rows(tab) == count
  }

  pick(tab, "Scam texts")
  listed = choices_in(tab, filter)
  expect not listed.is_empty() and not listed.any(line => line.lower_ascii().contains("unreviewed"))
  expect not listed.any(line => line.starts_with("dropped"))
  pick(tab, "Scam texts")
  expect choices_in(tab, filter).has("{choice} {count}")
}

test "both tables can still be paged and sorted while unreviewed cases are hidden" {
  tab = open_tab("/")
  pick(tab, "Scam texts")
  tab.click(css("thead button", text: "Unreviewed"))
  expect tab.count(css("tbody .rule-link")) == 10
  tab.click("Case by case")
  tab.click("Page 2")
  expect tab.has_text(css("#records-panel"), "11–20 of 49")
}

fn verdicts(tab: BrowserTab) -> List<Text> {
  marks = CarrierRule.all.map(rule => mark(tab, rule.label))
  tab.texts(css(".scoreboard, #adviser, figcaption")) + marks.map(mark => mark else "")
}

test "no bar changes the totals, the marks or the proposals" {
  set_time_limit(120s)
  tab = tab_without_duplicates()
  before = verdicts(tab)
  for label in tab.texts(css(".chart-row .label")) {
    pick(tab, label)
    expect verdicts(tab) == before
    pick(tab, label)
  }

  for label in ["Never", "Scam texts", "Under $500"] {
    pick(tab, label)
    expect verdicts(tab) == before
  }
}
