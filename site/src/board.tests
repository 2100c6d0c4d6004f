import test_tabs { css, open_tab, role }
import ./model/rules { Rule }
import ./reckoning { cleared, december, fired, frauds }

with test_tabs

test "a cord is as thick as the cases that its rules share" {
  tab = open_tab("/")
  cases = december()
  var shares = List<Int>()
  for position, one in Rule.all {
    for other in Rule.all[position + 1..] {
      shares.push(cases.count(case => fired(case, one) and fired(case, other)))
    }
  }

  expect tab.count(css(".cord")) == shares.count(share => share > 0)

  scale = 13.0 / F64(shares.max() else 0)
  both = cases.filter(case => fired(case, :risky_prefix) and fired(case, :night_calls))
  cord = "[data-pair='risky_prefix night_calls']"
  expect tab.attribute(css("{cord} .sheath"), "stroke-width")
    == (F64(both.size) * scale).to_fixed(1)
  expect tab.attribute(css("{cord} .core"), "stroke-width")
    == (F64(frauds(both).size) * scale).to_fixed(1)
}

test "a cord fades when one duplicate is off, and turns red when both are" {
  tab = open_tab("/")
  cord = "[data-pair='text_burst bulk_sender']"
  tab.click(role(:switch, "Text burst"))
  expect tab.count(css("{cord}.unplugged")) == 1 and tab.count(css(".cord.lost")) == 0
  tab.click(role(:switch, "Bulk sender"))
  expect tab.count(css("{cord}.lost")) == 1
}

test "a cord with no confirmed fraud turns red when its unreviewed cases are dropped" {
  tab = open_tab("/")
  cord = "[data-pair='address_change strange_login']"
  expect (tab.attribute(css(cord), "data-tip") else "").ends_with(", 0 confirmed fraud")
  for label in ["Address change", "Unfamiliar login"] { tab.click(role(:switch, label)) }
  expect tab.count(css("{cord}.lost")) == 1
}

test "a cord's ends are at its rules' sockets" {
  tab = open_tab("/")
  tab.resize(each(1280, 390), 800)
  cord = tab.bounding_box(css("[data-pair='night_calls spend_jump'] .core"))
  top = tab.bounding_box(css("[data-rule=night_calls] .socket"))
  bottom = tab.bounding_box(css("[data-rule=spend_jump] .socket"))
  expect top.y <= cord.y <= top.y + top.height and top.x <= cord.x <= top.x + top.width
  expect bottom.y <= cord.y + cord.height <= bottom.y + bottom.height
}

test "the rules' bars share one scale" {
  tab = open_tab("/")
  cases = december()
  busiest = Rule.all.map(rule => cases.count(case => fired(case, rule))).max() else 0
  false_alarms = cleared(cases).count(case => fired(case, :long_calls))
  width = F64(false_alarms * 1000 / busiest) / 10.0
  expect tab.attribute(css("[data-rule=long_calls] .tone-false-alarm"), "style")
    == "width: {width}%;"
}

test "a keyboard can open a thin cord between two busy rules" {
  tab = open_tab("/")
  both = december().count(case => fired(case, :overseas_spike) and fired(case, :spend_jump))
  tab.press_in("Inspect Overseas spike", "enter")
  tab.press_in("Spend tripled {both} cases", "enter")
  expect tab.texts(css("#inspector-title")) == ["Overseas spike + Spend tripled"]
}
