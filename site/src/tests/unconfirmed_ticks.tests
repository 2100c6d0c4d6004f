// Ticks for types that the file has no confirmed fraud of.
import test_tabs { BrowserTab, css }
import ../file/fixtures { file_of, fresh_csv, wait_csv }
import ../words
import ./steps {
  flip, load, mark, open_with_file, plan, proposed, reopen_with_file, show, start_over, tick,
  tickable, ticked, totals, warning,
}

with test_tabs

fn said_to_lack_fraud(tab: BrowserTab) -> List<Text> {
  note = " This file has no confirmed fraud of this type."
  tab.texts(css("#cant-wait .type")).filter_map(row => "{try row.strip_suffix(note)}")
}

fn charted(tab: BrowserTab) -> List<Text> { tab.texts(css("[data-facet=kind] .label")) }

fn tick_irsf_and_load(newer: Str) -> BrowserTab {
  tab = open_with_file(wait_csv())
  tab.click("6 h")
  tick(tab, "IRSF")
  load(tab, newer)
  tab
}

test "a tick still protects unreviewed cases in a newer file, until it's taken back" {
  tab = tick_irsf_and_load(fresh_csv())
  tab.reload()
  expect plan(tab) == ["Credit", "Burst", "Callback"]
  expect tab.is_visible("“Spend” then has to stay, as its cover.")
  expect mark(tab, "Velocity") == "Awaits review" and mark(tab, "Spend") == "Awaits review"
  expect ticked(tab) == ["IRSF"] and said_to_lack_fraud(tab) == ["IRSF"]
  expect charted(tab) == ["Subscription", "Wangiri"]

  flip(tab, "Velocity")
  expect totals(tab)[0] == "4 of 5: 1 off, and not safe"
  expect warning(tab)
    == "1 unreviewed case is seen later, and could be of a ticked type. "
      + "Bring back “Velocity”, and it's safe again."

  flip(tab, "Velocity")
  tick(tab, "IRSF")
  expect tickable(tab) == ["Subscription", "Wangiri"] and ticked(tab).is_empty()
  expect proposed(tab) == "Velocity"
  tab.click("Undo")
  expect ticked(tab) == ["IRSF"] and proposed(tab) == "Credit"
}

test "a type that's spelled another way is listed beside the tick, and isn't ticked" {
  tab = tick_irsf_and_load(wait_csv().replace("IRSF", "Irsf"))
  expect tickable(tab) == ["IRSF", "Irsf", "Subscription", "Wangiri"]
  expect ticked(tab) == ["IRSF"] and said_to_lack_fraud(tab) == ["IRSF"]
  expect proposed(tab) == "Velocity"
  tick(tab, "Irsf")
  expect proposed(tab) == "Credit" and mark(tab, "Velocity") == "Needed"
}

fn file_with(types: [Text]) -> Text { file_of(types.map(name => "{name},Geo,0,fraud,{name},1,")) }

test "such ticks aren't among a file's 12 types, and starting over clears them" {
  (earlier, later) = (List.filled_by(12, n => "Early {n}"), List.filled_by(12, n => "Late {n}"))
  tab = open_with_file(file_with(earlier))
  for name in earlier { tick(tab, name) }
  load(tab, file_with(later))
  expect tickable(tab) == earlier + later and ticked(tab) == earlier and charted(tab) == later

  show(tab, "December's cases")
  expect not (earlier + later).any(name => tab.screen().contains(name)) and ticked(tab).is_empty()
  expect tab.is_disabled("Start over")

  show(tab, "small.csv")
  start_over(tab)
  expect tickable(tab) == later and ticked(tab).is_empty() and tab.is_disabled("Start over")
}

type Kind = a | b | c

// With so few types, a newer file often lacks one that's ticked, and a later one brings it back.
type Step = click(Kind) | load(has_a: Bool, has_b: Bool, has_c: Bool) | reload | start_over
type Steps = List<Step> where it.size <= 6

// "Early" sees an unreviewed case an hour before "Late" does, and has nothing else to its credit.
fn file_confirming(types: [Text]) -> Text {
  file_of(["U,Early,0", "U,Late,1"] + types.map(name => "{name},Late,0,fraud,{name},1,"))
}

test "whatever is loaded and clicked, each tick is in sight and counts until it's cleared" (
  first: Kind,
  steps: Steps,
) {
  set_time_limit(120s)
  all: List<Text> = ["a", "b", "c"]
  var confirmed = copy all, saved = List<Text>()
  tab = reopen_with_file(file_confirming(confirmed))
  for step in [Step.click(first)] + steps {
    match step {
      :click(kind) => if saved.has(kind.name) {
        tick(tab, kind.name)
        saved.retain(name => name != kind.name)
      } else if confirmed.has(kind.name) {
        tick(tab, kind.name)
        saved = (saved + [kind.name]).sorted()
      }
      :load(has_a, has_b, has_c) => {
        confirmed = Kind.all.filter(kind => [has_a, has_b, has_c][Int(kind)]).map(kind => kind.name)
        load(tab, file_confirming(confirmed))
      }
      :reload => tab.reload()
      :start_over => if not saved.is_empty() {
        start_over(tab)
        saved.clear()
      }
    }

    expect ticked(tab) == saved and tab.is_enabled("Start over") == not saved.is_empty()
    expect tickable(tab) == all.filter(name => confirmed.has(name) or saved.has(name))
    expect said_to_lack_fraud(tab) == saved.filter(name => not confirmed.has(name))
    expect tab.has_text(css("#cant-wait"), "none to tick") == tickable(tab).is_empty()
    expect charted(tab) == confirmed
  }

  tab.click("6 h")
  expect plan(tab).has("Early") == saved.is_empty()
  tab.click("Inspect Early")
  expect tab.texts(css("#ticked-types"))
    == if saved.is_empty() { [] } else { ["Can't wait: {words.names(saved)}"] }
}
