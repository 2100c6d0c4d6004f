// The inspector stays in sight as the page scrolls, and mustn't keep anything else out of reach.
import test_tabs { BrowserTab, css, open_blank_tab, open_tab, role, wait }
import ../file/fixtures
import ./steps { flip, load }

with test_tabs

const tables = css("#records-panel")
const page_margin = 40.0

fn open_at(width: Int, height: Int) -> BrowserTab {
  tab = open_blank_tab()
  tab.add_touch_screen()
  tab.resize(width, height)
  tab.visit("/")
  tab
}

fn bottom_of(tab: BrowserTab, target: Str) -> F64 {
  box = tab.bounding_box(target)
  box.y + box.height
}

// The totals stay at the top of the window, so the wheel can always be turned over them.
fn scroll(tab: BrowserTab, pixels: F64) {
  tab.scroll_by(css("#rules-on"), 0.0, pixels)
  wait(1s)
}

fn scroll_to_end(tab: BrowserTab) { scroll(tab, 100_000.0) }

test "the page fits a phone, with the inspector open too" {
  tab = open_tab("/")
  tab.resize(360, 740)
  tab.hover(role(:switch, "Chargeback"))
  before = tab.bounding_box(role(:switch, "Chargeback"))
  flip(tab, "Chargeback")
  expect tab.bounding_box(role(:switch, "Chargeback")) == before
  expect not tab.overflows_horizontally(css("html"))
  tab.click("Inspect Spend tripled")
  panel = tab.bounding_box(css("#inspector"))
  expect panel.y >= 0.0 and panel.y + panel.height <= 741.0 and panel.width <= 360.0
}

test "a rule's or a pair's cases can be paged to the end, above the inspector" {
  set_time_limit(120s)
  (width, height) = each((390, 800), (820, 1180))
  (partner, pages, last_page) = each((false, 15, "141–147 of 147"), (true, 4, "31–40 of 40"))
  tab = open_at(width, height)
  tab.tap("Inspect Spend tripled")
  if partner {
    tab.tap(css(".partners button", showing: "Over credit limit"))
  }

  tab.tap("Case by case")
  for target in [css("tbody tr:nth-of-type(10)"), role(:field, "Rows per page"), "Next page"] {
    scroll_to_end(tab)
    under_totals = bottom_of(tab, css(".scoreboard")) - tab.bounding_box(target).y
    if under_totals > 0.0 { scroll(tab, -under_totals - 1.0) }
    expect tab.bounding_box(target).y >= bottom_of(tab, css(".scoreboard"))
    expect bottom_of(tab, target) <= tab.bounding_box(css("#inspector")).y
  }

  for _ in 1..pages { tab.tap("Next page") }
  expect tab.is_visible(last_page) and tab.is_disabled("Next page")

  tab.tap("Back to proposals")
  scroll_to_end(tab)
  expect F64(height) - bottom_of(tab, tables) <= page_margin + 1.0
}

test "in any window, the page scrolls clear of the inspector, and has no gap without it" {
  set_time_limit(240s)
  tab = open_at(1280, 800)
  if each(false, true) { load(tab, fixtures.twins_csv()) }
  windows = [(320, 568), (390, 800), (800, 390), (820, 1180), (900, 700), (901, 700), (1440, 900)]
  for (width, height) in windows {
    tab.resize(width, height)
    for opener in [css(".right .jack:last-child .name"), css(".partners button:first-of-type")] {
      tab.fire_event(opener, "click")
      for listing in ["Rule by rule", "Case by case"] {
        tab.fire_event(listing, "click")
        scroll_to_end(tab)
        inspector = tab.bounding_box(css("#inspector"))
        for part in tab.bounding_boxes(css(".panel:not(#inspector)")) {
          expect (width, opener, part.overlaps(inspector)) == (width, opener, false)
        }

        expect bottom_of(tab, tables) > bottom_of(tab, css(".scoreboard")) + 44.0
      }
    }

    tab.click("Back to proposals")
    expect bottom_of(tab, css("main")) - bottom_of(tab, tables) <= page_margin + 1.0
  }
}
