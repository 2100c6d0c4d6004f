// The steps that the page tests share: opening the page, working it and reading from it.
import json
import test_tabs { BrowserTab, css, open_blank_tab, open_tab, role, wait }
import ../file/fixtures
import ../file/team_file
import ../sample/carrier { CarrierFraud, CarrierRule }
import ../sample/months { Month }
import ../saving { LoadedFile }

// Choices for the months, to plant in the browser's storage.
pub data Planted {
  month: Month = :december,
  off: List<CarrierRule> = [],
  kept: List<CarrierRule> = [],
  allowance: Int = 0,
  urgent: List<CarrierFraud> = [],
  reviewed: List<Int> = [],
}

// The text is written by hand, so that it can't follow a slip in what the page saves.
pub fn open_with_choices(planted: Planted) -> BrowserTab {
  open_with_saved(
    json.fill(
      `{"month": ?, "choices": {"off": ?, "kept": ?, "allowance": ?, "urgent": ?}, "reviewed": ?}`,
      planted.month.name,
      planted.off.map(rule => rule.name),
      planted.kept.map(rule => rule.name),
      planted.allowance,
      planted.urgent.map(kind => kind.name),
      planted.reviewed,
    )
  )
}

// December with a delay of 6 h, where only these rules may be proposed.
pub fn keeping_all_but(undecided: [CarrierRule], reviewed: [Int]) -> Planted {
  Planted { kept: CarrierRule.all.filter(rule => not undecided.has(rule)), allowance: 6, reviewed }
}

pub fn open_with_saved(text: Str, key: Str = "desk") -> BrowserTab {
  tab = open_blank_tab()
  tab.store(:local, key, text)
  tab.visit("/")
  tab
}

pub fn open_with_file(contents: Str) -> BrowserTab {
  tab = open_tab("/")
  load(tab, contents)
  tab
}

pub fn open_small() -> BrowserTab { open_with_file(fixtures.small()) }

// This skips drawing December, which is most of the time of a test that's run on many small files.
pub fn reopen_with_file(contents: Str) -> BrowserTab {
  content = team_file.read_file(contents).content
  file = LoadedFile { id: "saved", name: "small.csv", content }
  tab = open_blank_tab()
  tab.store(:local, "file.alerts", json.encode(file))
  tab.store(:local, "file.choices", `{"is_shown":true}`)
  tab.visit("/")
  tab
}

// Asking about layout moves a test to Chromium, whose speed and room for storage are the real ones.
pub fn open_in_chromium() -> BrowserTab {
  tab = open_tab("/")
  expect not tab.overflows_horizontally(css("html"))
  tab
}

pub const menu = css("main > header select")

pub fn cord(one: CarrierRule, other: CarrierRule) -> Text {
  "[data-pair='{one.name} {other.name}']"
}

// Picks a month's cases, or the file, from the menu.
pub fn show(tab: BrowserTab, source: Str) { tab.type(menu, source) }

pub fn load(tab: BrowserTab, contents: [u8], name: Str = "small.csv") {
  tab.add_file(name, "text/csv", contents)
  tab.type(css("input[type=file]"), name)
}

pub fn remove_file(tab: BrowserTab) {
  tab.click("Remove file")
  tab.click("Yes, remove it")
}

pub fn start_over(tab: BrowserTab) {
  tab.click("Start over")
  tab.click("Yes, start over")
}

// For a button that ignores a second press for a moment.
pub fn answer(tab: BrowserTab, button: Str) {
  tab.click(button)
  wait(1s)
}

pub fn flip(tab: BrowserTab, rule: Str) { tab.click(role(:switch, rule)) }

pub fn switch_off(tab: BrowserTab, rules: [CarrierRule]) {
  for rule in rules { flip(tab, rule.label) }
}

pub fn tick(tab: BrowserTab, kind: Str) { tab.click(role(:checkbox, kind)) }

pub fn pick(tab: BrowserTab, bar: Str) { tab.click(css(".chart-row .label", text: bar)) }

pub fn inspect_pair(tab: BrowserTab, one: CarrierRule, other: CarrierRule) {
  tab.fire_event(css(cord(one, other)), "click")
}

pub fn search(tab: BrowserTab, text: Str) {
  tab.type(css("#records-panel input[type=search]"), text)
  wait(1s)
}

fn only_text(tab: BrowserTab, selector: Str) -> Text {
  texts = tab.texts(css(selector))
  expect texts.size == 1
  texts[0]
}

pub fn rules_on(tab: BrowserTab) -> Text { only_text(tab, "#rules-on .figure") }

pub fn safety(tab: BrowserTab) -> Text { only_text(tab, "#rules-on .detail") }

pub fn scores(tab: BrowserTab) -> List<Text> { tab.texts(css(".scoreboard .figure")) }

pub fn totals(tab: BrowserTab) -> List<Text> {
  tab.texts(css(".scoreboard dd")).chunks(2).map(pair => pair.join(": "))
}

pub fn accepted(tab: BrowserTab) -> Text { only_text(tab, ".allowance [aria-pressed=true]") }

pub fn tickable(tab: BrowserTab) -> List<Text> { tab.texts(css("#cant-wait label")) }

pub fn ticked(tab: BrowserTab) -> List<Text> {
  tickable(tab).filter(kind => tab.is_checked(role(:checkbox, kind)))
}

pub fn warning(tab: BrowserTab) -> Text { only_text(tab, ".unsafe p") }

pub fn proposed(tab: BrowserTab) -> Text { only_text(tab, ".proposal h3") }

pub fn evidence(tab: BrowserTab) -> List<Text> { tab.texts(css(".evidence li")) }

pub fn plan(tab: BrowserTab) -> List<Text> {
  tab.texts(css(".proposal:not(.finished) h3, .queue .rule-link"))
}

pub fn mark(tab: BrowserTab, rule: Str) -> Text? {
  tab.attribute(css("[role=switch][aria-label='{rule}'] ~ .socket"), "data-tip")
}

pub fn retired(tab: BrowserTab) -> List<Text> { tab.texts(css(".jack.retired .name")) }

pub fn cord_tip(tab: BrowserTab, one: CarrierRule, other: CarrierRule) -> Text? {
  tab.attribute(css(cord(one, other)), "data-tip")
}

pub fn amounts(tab: BrowserTab, facet: Str) -> List<Text> {
  tab.texts(css("[data-facet={facet}] .amount"))
}

// The inspector's mark for a rule, and the sentence that explains it.
pub fn reason(tab: BrowserTab) -> Text { only_text(tab, ".reason") }

pub fn breakdown(tab: BrowserTab) -> List<Text> { tab.texts(css(".breakdown dd")) }

pub fn what_ifs(tab: BrowserTab) -> List<Text> { tab.texts(css(".what-if p, .without p")) }

pub fn cells(tab: BrowserTab) -> List<Text> { tab.texts(css("tbody td")) }

pub fn listed_cases(tab: BrowserTab) -> List<Text> { tab.texts(css("tbody .link")) }

pub fn has_saved(tab: BrowserTab, word: Str) -> Bool {
  tab.stored_keys(:local).any(key => (tab.stored(:local, key) else "").contains(word))
}
