// What the tests of a team's file do to the page, and read from it.
import json
import test_tabs { BrowserTab, css, open_blank_tab, open_tab, role }
import ../desk { LoadedFile }
import ../file/fixtures
import ../file/team_file

pub fn load(tab: BrowserTab, contents: [u8], name: Str = "small.csv") {
  tab.add_file(name, "text/csv", contents)
  tab.type(css("input[type=file]"), name)
}

pub fn open_with(contents: Str) -> BrowserTab {
  tab = open_tab("/")
  load(tab, contents)
  tab
}

// This skips drawing December, which is most of the time of a test that's run on many small files.
pub fn reopen_with(contents: Str) -> BrowserTab {
  content = team_file.read_file(contents).content
  file = LoadedFile { id: "saved", name: "small.csv", content }
  tab = open_blank_tab()
  tab.store(:local, "file.alerts", json.encode(file))
  tab.store(:local, "file.choices", `{"is_shown":true}`)
  tab.visit("/")
  tab
}

pub fn open_small() -> BrowserTab { open_with(fixtures.small()) }

// Asking about layout moves a test to Chromium, whose speed and room for storage are the real ones.
pub fn open_in_chromium() -> BrowserTab {
  tab = open_tab("/")
  expect not tab.overflows_horizontally(css("html"))
  tab
}

pub fn remove(tab: BrowserTab) {
  tab.click("Remove file")
  tab.click("Yes, remove it")
}

pub fn flip(tab: BrowserTab, rule: Str) { tab.click(role(:switch, rule)) }

pub fn tick(tab: BrowserTab, kind: Str) { tab.click(role(:checkbox, kind)) }

pub fn ticked(tab: BrowserTab) -> List<Text> {
  tab.texts(css("#cant-wait label")).filter(kind => tab.is_checked(role(:checkbox, kind)))
}

pub const menu = css("main > header select")

pub fn rules_on(tab: BrowserTab) -> Text { tab.texts(css("#rules-on .figure"))[0] }

pub fn totals(tab: BrowserTab) -> List<Text> {
  tab.texts(css(".scoreboard dd")).chunks(2).map(pair => pair.join(": "))
}

pub fn proposed(tab: BrowserTab) -> Text { tab.texts(css(".proposal h3"))[0] }

pub fn plan(tab: BrowserTab) -> List<Text> {
  tab.texts(css(".proposal:not(.finished) h3, .queue .rule-link"))
}

pub fn mark(tab: BrowserTab, rule: Str) -> Text? {
  tab.attribute(css("[data-rule='{rule}'] .socket"), "data-tip")
}

pub fn has_saved(tab: BrowserTab, word: Str) -> Bool {
  tab.stored_keys(:local).any(key => (tab.stored(:local, key) else "").contains(word))
}
