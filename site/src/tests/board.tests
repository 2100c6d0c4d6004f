import test_tabs { css, open_tab }
import ../model/standing { Standing }
import ../sample/carrier { CarrierRule }
import ../sample/months { Month }
import ../words
import ./reckoning { cleared, december, fired, frauds }
import ./steps { cord, cord_tip, flip, show }

with test_tabs

test "a cord is as thick as the cases that its rules share" {
  tab = open_tab("/")
  cases = december()
  var shares = List<Int>()
  for position, one in CarrierRule.all {
    for other in CarrierRule.all[position + 1..] {
      shares.push(cases.count(case => fired(case, one) and fired(case, other)))
    }
  }

  expect tab.count(css(".cord")) == shares.count(share => share > 0)

  scale = 13.0 / F64(shares.max() else 0)
  both = cases.filter(case => fired(case, :risky_prefix) and fired(case, :night_calls))
  pair = cord(:risky_prefix, :night_calls)
  expect tab.attribute(css("{pair} .sheath"), "stroke-width")
    == (F64(both.size) * scale).to_fixed(1)
  expect tab.attribute(css("{pair} .core"), "stroke-width")
    == (F64(frauds(both).size) * scale).to_fixed(1)
}

test "a cord fades when one duplicate is off, and turns red when both are" {
  tab = open_tab("/")
  pair = cord(:text_burst, :bulk_sender)
  flip(tab, "Text burst")
  expect tab.count(css("{pair}.unplugged")) == 1 and tab.count(css(".cord.lost")) == 0
  flip(tab, "Bulk sender")
  expect tab.count(css("{pair}.lost")) == 1
}

test "a cord with no confirmed fraud turns red when its unreviewed cases are dropped" {
  tab = open_tab("/")
  pair = cord(:address_change, :strange_login)
  expect (cord_tip(tab, :address_change, :strange_login) else "").ends_with(", 0 confirmed fraud")
  for label in ["Address change", "Unfamiliar login"] { flip(tab, label) }
  expect tab.count(css("{pair}.lost")) == 1
}

test "a cord's ends are at its rules' sockets" {
  tab = open_tab("/")
  tab.resize(each(1280, 390), 800)
  core = tab.bounding_box(css("{cord(:night_calls, :spend_jump)} .core"))
  top = tab.bounding_box(css("[data-rule=night_calls] .socket"))
  bottom = tab.bounding_box(css("[data-rule=spend_jump] .socket"))
  expect top.y <= core.y <= top.y + top.height and top.x <= core.x <= top.x + top.width
  expect bottom.y <= core.y + core.height <= bottom.y + bottom.height
}

test "the rules' bars share one scale" {
  tab = open_tab("/")
  cases = december()
  busiest = CarrierRule.all.map(rule => cases.count(case => fired(case, rule))).max() else 0
  false_alarms = cleared(cases).count(case => fired(case, :long_calls))
  width = F64(false_alarms * 1000 / busiest) / 10.0
  expect tab.attribute(css("[data-rule=long_calls] .tone-false-alarm"), "style")
    == "width: {width}%;"
}

test "a keyboard can open a thin cord between two busy rules" {
  tab = open_tab("/")
  both = december().count(case => fired(case, :overseas_spike) and fired(case, :spend_jump))
  tab.press_in("Inspect Overseas spike", "enter")
  tab.press_in("Spend tripled {both} cases", "enter")
  expect tab.texts(css("#inspector-title")) == ["Overseas spike + Spend tripled"]
}

test "every cord is in both of its rules' lists of partners, with the most shared first" {
  set_time_limit(120s)
  month = each(Month.all)
  tab = open_tab("/")
  show(tab, "{month.label}'s cases")
  cases = months.sample_for(month).cases_after([])
  var ends = 0
  for rule in CarrierRule.all {
    caught = cases.filter(case => fired(case, rule))
    partners = CarrierRule.all
      .map(other => (other, caught.count(case => fired(case, other))))
      .filter(((other, shared)) => other != rule and shared > 0)
      .sorted_by(((_, shared)) => -shared)
    tab.press_in("Inspect {rule.label}", "enter")
    expect tab.texts(css(".partners button"))
      == partners.map(((other, shared)) => "{other.label} {words.cases(shared)}")
    ends += partners.size
  }

  expect ends == 2 * tab.count(css(".cord"))
}

test "the key tells a rule that you kept from one that's needed" {
  tab = open_tab("/")
  tab.click("Keep it")
  expect tab.count(css("[data-rule=first_overseas] .socket.kept")) == 1
  expect tab.texts(css(".sockets > :has(.kept)")) == ["Kept by you"]
}

// A test can't read a color from the page, so this goes by the style sheet.
const board_styles: Str = embed "../views/switchboard.css"

test "every mark that a rule can have is in the key, with a look of its own" {
  tab = open_tab("/")
  var looks = Set<Text>()
  for mark in Standing.all {
    expect tab.texts(css(".sockets > :has(.socket.{mark.name})")) == [mark.label]
    (_, rest) = board_styles.cut_text(".socket.{mark.name} \{")
    looks.add((rest else "").cut('}').0)
  }

  expect looks.size == Standing.all.size and not looks.has("")
}
