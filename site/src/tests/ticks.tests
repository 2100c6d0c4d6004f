// Ticking the types of fraud that can't wait.
import test_tabs { BrowserTab, css, open_tab, role }
import ../file/fixtures { file_of, fresh_csv, wait_csv, wait_rows }
import ../words
import ./steps {
  flip, has_saved, listed_cases, load, mark, open_with_file, open_with_saved, plan, proposed,
  reason, reopen_with_file, retired, show, start_over, tick, tickable, ticked, totals, warning,
}

with test_tabs

fn without_irsf() -> Text { file_of(wait_rows[3..]) }

// Opens wait.csv with any more rows, and accepts a delay that a tick can then refuse.
fn open_at_6_hours(more_rows: Str = "") -> BrowserTab {
  tab = open_with_file(wait_csv() + more_rows)
  tab.click("6 h")
  tab
}

fn tick_irsf_and_load(newer: Str) -> BrowserTab {
  tab = open_at_6_hours()
  tick(tab, "IRSF")
  load(tab, newer)
  tab
}

fn said_to_lack_fraud(tab: BrowserTab) -> List<Text> {
  note = " This file has no confirmed fraud of this type."
  tab.texts(css("#cant-wait .type")).filter_map(row => "{try row.strip_suffix(note)}")
}

fn charted(tab: BrowserTab) -> List<Text> { tab.texts(css("[data-facet=kind] .label")) }

// What a tick does to the plan, the marks and the warning.

test "each tick shortens the plan, and can be undone" {
  tab = open_at_6_hours()
  expect plan(tab) == ["Velocity", "Credit", "Burst", "Callback"]
  expect tab.has_text(css(".evidence"), "saves 2.0 h of review")
  expect tab.texts(css(".queue .muted")) == ["1.5 h", "1.0 h", "0.5 h"]
  tick(tab, "IRSF")
  expect plan(tab) == ["Credit", "Burst", "Callback"] and mark(tab, "Velocity") == "Needed"
  tick(tab, "Wangiri")
  expect plan(tab) == ["Credit", "Burst"] and mark(tab, "Callback") == "Needed as cover"
  expect ticked(tab) == ["IRSF", "Wangiri"]
  for _ in 0..2 { tab.click("Undo") }
  expect plan(tab) == ["Velocity", "Credit", "Burst", "Callback"] and ticked(tab).is_empty()
}

test "a tick makes the switches unsafe, but moves none and changes no figure" {
  tab = open_at_6_hours()
  for rule in ["Velocity", "Credit"] { flip(tab, rule) }
  figures: List<Text> = [
    "0 of 4: $0 in losses",
    "2 of 4: Up to 5 h later",
    "0 of 0: Any could be fraud",
    "2 of 4: 3.5 h of work saved",
  ]
  expect totals(tab) == ["3 of 5: 2 off, and safe together"] + figures
  tick(tab, "IRSF")
  expect totals(tab) == ["3 of 5: 2 off, and not safe"] + figures
  expect warning(tab)
    == "1 fraud that can't wait is caught later. Bring back “Velocity”, and it's safe again."
  tab.click("Make it safe")
  expect retired(tab) == ["Credit"] and tab.count(css(".unsafe")) == 0
}

test "the warning counts late frauds of ticked types, and unreviewed cases apart, if a delay is accepted" {
  tab = open_with_file(
    wait_csv() + "P3,Credit,0,fraud,IRSF,5\nU1,Velocity,0\nU1,Spend,1\nU2,Credit,0\n"
  )
  for rule in ["Velocity", "Credit"] { flip(tab, rule) }
  tick(tab, "IRSF")
  way_back = "Bring back “Velocity” and “Credit”, and it's safe again."
  expect warning(tab) == way_back

  // P3 and U2 are dropped, which isn't being late.
  tab.click("2 h")
  unreviewed = "1 unreviewed case is seen later, and could be of a ticked type."
  expect warning(tab) == "1 fraud that can't wait is caught later. {unreviewed} {way_back}"
  tick(tab, "Subscription")
  expect warning(tab) == "2 frauds that can't wait are caught later. {unreviewed} {way_back}"
  for name in ["Wangiri", "IRSF", "Subscription"] { tick(tab, name) }
  expect warning(tab) == "{unreviewed} {way_back}"
  tick(tab, "Wangiri")
  expect warning(tab) == way_back
}

fn marks(tab: BrowserTab) -> List<Text?> {
  ["Burst", "Callback", "Credit", "Spend", "Velocity"].map(rule => mark(tab, rule))
}

test "ticking every type is the same as accepting no delay, whatever is ticked then" {
  choices: List<(Text, List<Text>)> = [
    ("24 h", ["IRSF", "Subscription", "Wangiri"]),
    ("None", ["IRSF", "Subscription", "Wangiri"]),
    ("None", ["Subscription"]),
    ("None", []),
  ]
  (delay, types) = each(choices)
  tab = open_with_file(wait_csv())
  tab.click(delay)
  for name in types { tick(tab, name) }
  expect plan(tab) == ["Burst"] and ticked(tab) == types
  expect marks(tab) == ["Safe to retire", "Needed as cover", "Needed", "Needed", "Needed"]
}

test "while a type is ticked, an unreviewed case holds up the rule that sees it first" {
  tab = open_at_6_hours(more_rows: "U1,Credit,0\nU1,Spend,1\n")
  expect mark(tab, "Credit") == "Safe to retire"
  tick(tab, "IRSF")
  expect mark(tab, "Credit") == "Awaits review" and plan(tab) == ["Burst", "Callback"]
  tab.click("List 1 for Credit")
  expect listed_cases(tab) == ["Case U1"]
  tick(tab, "IRSF")
  expect mark(tab, "Credit") == "Safe to retire"
}

test "the ticked types stay in sight while a rule is inspected" {
  tab = open_with_file(wait_csv())
  tab.click("Inspect Velocity")
  expect not tab.is_visible(css("#ticked-types"))
  tab.click("Back to proposals")
  for name in ["Wangiri", "IRSF"] { tick(tab, name) }
  tab.click("6 h")
  tab.click("Inspect Velocity")
  expect tab.texts(css("#ticked-types")) == ["Can't wait: “IRSF” and “Wangiri”"]
  expect reason(tab).contains("It's needed to catch 1 case of fraud in time.")
}

test "a file with no confirmed fraud has nothing to tick, and says so" {
  tab = open_with_file(file_of(["C1,Geo,7"]))
  expect tab.count(css("#cant-wait input")) == 0 and tab.has_text(css("#cant-wait"), "none to tick")
}

// Ticks for types that the file has no confirmed fraud of.

test "a tick still protects unreviewed cases in a newer file, until it's taken back" {
  tab = tick_irsf_and_load(fresh_csv())
  tab.reload()
  expect plan(tab) == ["Credit", "Burst", "Callback"]
  expect tab.is_visible("“Spend” then has to stay, as its cover.")
  expect mark(tab, "Velocity") == "Awaits review" and mark(tab, "Spend") == "Awaits review"
  expect ticked(tab) == ["IRSF"] and said_to_lack_fraud(tab) == ["IRSF"]
  expect charted(tab) == ["Subscription", "Wangiri"]

  flip(tab, "Velocity")
  expect totals(tab)[0] == "4 of 5: 1 off, and not safe"
  expect warning(tab)
    == "1 unreviewed case is seen later, and could be of a ticked type. "
      + "Bring back “Velocity”, and it's safe again."

  flip(tab, "Velocity")
  tick(tab, "IRSF")
  expect tickable(tab) == ["Subscription", "Wangiri"] and ticked(tab).is_empty()
  expect proposed(tab) == "Velocity"
  tab.click("Undo")
  expect ticked(tab) == ["IRSF"] and proposed(tab) == "Credit"
}

test "a tick for a type that the file lacks outlasts other changes, but not starting over" {
  tab = tick_irsf_and_load(without_irsf() + "U1,Credit,0\nU1,Spend,1\n")
  expect plan(tab) == ["Velocity", "Burst", "Callback"]
  tab.click("None")
  expect tab.is_enabled("Start over")
  tick(tab, "Wangiri")
  tab.click("Start over")
  expect tab.has_text(css("dialog"), "Any choices for rules or types that the file lacks go too")
  is_cleared = each(true, false)
  tab.click(if is_cleared { "Yes, start over" } else { "Cancel" })
  load(tab, wait_csv())
  expect ticked(tab) == if is_cleared { [] } else { ["IRSF", "Wangiri"] }
}

test "a type that's spelled another way is listed beside the tick, and isn't ticked" {
  tab = tick_irsf_and_load(wait_csv().replace("IRSF", "Irsf"))
  expect tickable(tab) == ["IRSF", "Irsf", "Subscription", "Wangiri"]
  expect ticked(tab) == ["IRSF"] and said_to_lack_fraud(tab) == ["IRSF"]
  expect proposed(tab) == "Velocity"
  tick(tab, "Irsf")
  expect proposed(tab) == "Credit" and mark(tab, "Velocity") == "Needed"
}

fn file_with(types: [Text]) -> Text { file_of(types.map(name => "{name},Geo,0,fraud,{name},1,")) }

test "such ticks aren't among a file's 12 types, and starting over clears them" {
  (earlier, later) = (List.filled_by(12, n => "Early {n}"), List.filled_by(12, n => "Late {n}"))
  tab = open_with_file(file_with(earlier))
  for name in earlier { tick(tab, name) }
  load(tab, file_with(later))
  expect tickable(tab) == earlier + later and ticked(tab) == earlier and charted(tab) == later

  show(tab, "December's cases")
  expect not (earlier + later).any(name => tab.screen().contains(name)) and ticked(tab).is_empty()
  expect tab.is_disabled("Start over")

  show(tab, "small.csv")
  start_over(tab)
  expect tickable(tab) == later and ticked(tab).is_empty() and tab.is_disabled("Start over")
}

type Kind = a | b | c

// With so few types, a newer file often lacks one that's ticked, and a later one brings it back.
type Step = click(Kind) | load(has_a: Bool, has_b: Bool, has_c: Bool) | reload | start_over
type Steps = List<Step> where it.size <= 6

// "Early" sees an unreviewed case an hour before "Late" does, and has nothing else to its credit.
fn file_confirming(types: [Text]) -> Text {
  file_of(["U,Early,0", "U,Late,1"] + types.map(name => "{name},Late,0,fraud,{name},1,"))
}

test "whatever is loaded and clicked, each tick is in sight and counts until it's cleared" (
  first: Kind,
  steps: Steps,
) {
  set_time_limit(120s)
  all: List<Text> = ["a", "b", "c"]
  var confirmed = copy all, saved = List<Text>()
  tab = reopen_with_file(file_confirming(confirmed))
  for step in [Step.click(first)] + steps {
    match step {
      :click(kind) => if saved.has(kind.name) {
        tick(tab, kind.name)
        saved.retain(name => name != kind.name)
      } else if confirmed.has(kind.name) {
        tick(tab, kind.name)
        saved = (saved + [kind.name]).sorted()
      }
      :load(has_a, has_b, has_c) => {
        confirmed = Kind.all.filter(kind => [has_a, has_b, has_c][Int(kind)]).map(kind => kind.name)
        load(tab, file_confirming(confirmed))
      }
      :reload => tab.reload()
      :start_over => if not saved.is_empty() {
        start_over(tab)
        saved.clear()
      }
    }

    expect ticked(tab) == saved and tab.is_enabled("Start over") == not saved.is_empty()
    expect tickable(tab) == all.filter(name => confirmed.has(name) or saved.has(name))
    expect said_to_lack_fraud(tab) == saved.filter(name => not confirmed.has(name))
    expect tab.has_text(css("#cant-wait"), "none to tick") == tickable(tab).is_empty()
    expect charted(tab) == confirmed
  }

  tab.click("6 h")
  expect plan(tab).has("Early") == saved.is_empty()
  tab.click("Inspect Early")
  expect tab.texts(css("#ticked-types"))
    == if saved.is_empty() { [] } else { ["Can't wait: {words.names(saved)}"] }
}

// Saving, sharing and clearing the ticks.

test "a file's tick outlasts a reload and a file that lacks its type, but not removal" {
  tab = open_at_6_hours()
  tick(tab, "IRSF")
  tab.reload()
  expect proposed(tab) == "Credit" and tab.screen().contains("IRSF")
  load(tab, without_irsf())
  expect proposed(tab) == "Velocity" and ticked(tab) == ["IRSF"]
  load(tab, wait_csv())
  expect proposed(tab) == "Credit" and ticked(tab) == ["IRSF"] and has_saved(tab, "IRSF")
  tab.click("Remove file")
  expect tab.has_text(css("dialog"), "ticks")
  tab.click("Yes, remove it")
  expect not has_saved(tab, "IRSF")
}

test "the months and tabs share a tick, a file doesn't, and starting over clears it" {
  set_time_limit(120s)
  tab = open_tab("/")
  before = plan(tab)
  tick(tab, "SIM swap")
  expect before.size == 10 and plan(tab) == before and tab.is_enabled("Start over")
  show(tab, "October's cases")
  expect ticked(tab) == ["SIM swap"] and ticked(open_tab("/")) == ["SIM swap"]
  load(tab, wait_csv() + "X1,Spend,0,fraud,SIM swap,1\nX2,Spend,0,fraud,sim_swap,1\n")
  expect ticked(tab).is_empty()

  show(tab, "December's cases")
  tab.click("Start over")
  expect tab.has_text(css("dialog"), "the ticks under “Can't wait”")
  tab.click("Yes, start over")
  expect ticked(tab).is_empty() and tab.is_disabled("Start over")
  tab.click("Undo")
  expect ticked(tab) == ["SIM swap"]
  tick(tab, "SIM swap")
  expect tab.is_disabled("Start over")
}

test "choices that were saved before there were ticks give the same plan" {
  tab = open_with_saved(
    `{"month":"december","choices":{"off":[],"kept":[],"allowance":6},"reviewed":[]}`
  )
  tab.resize(1440, 900)
  expect tab.count(css(".alert")) == 0 and ticked(tab).is_empty() and plan(tab).size == 14
  button = tab.bounding_box("Retire it")
  expect button.y > 0.0 and button.y + button.height <= 900.0
  for rule in plan(tab) { flip(tab, rule) }
  expect tab.texts(css("#saved .detail")) == ["244.6 h of work saved"]
}

test "a file's choices that were saved before there were ticks load with none" {
  tab = open_with_file(wait_csv())
  tab.store(
    :local,
    "file.choices",
    `{"is_shown":true,"choices":{"off":["Burst"],"kept":["Credit"],"allowance":6}}`,
  )
  tab.reload()
  expect tab.count(css(".alert")) == 0 and ticked(tab).is_empty()
  expect plan(tab) == ["Velocity", "Callback"]
}

test "ticks from two tabs add up, even if one missed the other's save" {
  (first, second) = (open_tab("/"), open_tab("/"))
  tick(first, "SIM box")
  tick(second, "Scam texts")
  expect ticked(first) == ["SIM box", "Scam texts"] and first.is_disabled("Undo")
  first.store(:local, "desk", `{"choices":{"urgent":["sim_box","roaming"]}}`, is_heard: false)
  tick(first, "SIM box")
  expect ticked(first) == ["Roaming abuse"] and ticked(second) == ["Roaming abuse"]
}

test "a tick that the file lacks is taken back, undone and redone in every tab, as any other is" {
  first = open_at_6_hours()
  for name in ["Wangiri", "IRSF"] { tick(first, name) }
  load(first, fresh_csv())
  expect plan(first) == ["Credit", "Burst"]
  first.click("Inspect Spend")
  expect first.texts(css("#ticked-types")) == ["Can't wait: “IRSF” and “Wangiri”"]
  first.click("Back to proposals")

  second = open_tab("/")
  for (control, is_listed) in [(role(:checkbox, "IRSF"), false), ("Undo", true), ("Redo", false)] {
    first.click(control)
    for tab in [first, second] {
      expect tickable(tab).has("IRSF") == is_listed and plan(tab) == ["Credit", "Burst"]
    }
  }

  tick(first, "Wangiri")
  expect plan(first) == ["Velocity", "Credit", "Burst", "Callback"]
}

test "in a tab that missed a newer file, a tick still means the type that it's labeled with" {
  tab = open_with_file(without_irsf())
  newer = tab.stored(:local, "file.alerts")
  load(tab, wait_csv())
  tab.store(:local, "file.alerts", newer, is_heard: false)
  tick(tab, "Subscription")
  expect tickable(tab) == ["Subscription", "Wangiri"]
  expect ticked(tab) == ["Subscription"]
}

test "taking back a tick that the file lacks keeps one that another tab has saved unheard" {
  tab = tick_irsf_and_load(without_irsf())
  saved = `{"is_shown":true,"choices":{"urgent":["IRSF","Roaming","Roaming","Wangiri"]}}`
  tab.store(:local, "file.choices", saved, is_heard: false)
  tick(tab, "IRSF")
  expect ticked(tab) == ["Roaming", "Wangiri"] and not has_saved(tab, `"IRSF"`)
}

test "a tab that missed the removal doesn't save a type's name again" {
  tab = open_with_file(wait_csv())
  if each(false, true) {
    for name in ["IRSF", "Wangiri"] { tick(tab, name) }
    load(tab, without_irsf())
  }

  for key in ["file.alerts", "file.choices"] { tab.store(:local, key, none, is_heard: false) }
  tick(tab, "IRSF")
  expect not has_saved(tab, "IRSF") and not has_saved(tab, "Wangiri") and ticked(tab).is_empty()
}
