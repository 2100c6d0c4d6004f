import test_tabs { BrowserTab, css, open_tab }
import ../sample/carrier { CarrierRule }
import ../sample/months { Month }
import ./reckoning {
  backlog, cleared, december, fired, frauds, hours_late, is_detected_in, is_gone, waiting_in,
}
import ./steps { Planted, flip, open_with_choices, pick, switch_off }

with test_tabs

// Returns the different squares that are drawn by those of a block's paths that match.
fn squares(tab: BrowserTab, block: Str, matching: Str = "") -> Set<Text> {
  var drawn = Set<Text>()
  for position in 1..=6 {
    path = css("[data-block={block}] path{matching}:nth-of-type({position})")
    if tab.count(path) == 0 { continue }
    for square in (tab.attribute(path, "d") else "").split('z') {
      if not square.is_empty() { drawn.add(square) }
    }
  }

  drawn
}

test "the wall has one square for each case, colored by what happens to it" {
  tab = open_tab("/")
  off = [CarrierRule.risky_prefix, :old_hotlist, :night_calls]
  switch_off(tab, off)

  cases = december()
  expect squares(tab, "fraud").size == frauds(cases).size
  expect squares(tab, "unreviewed").size == backlog(cases).size
  expect squares(tab, "false_alarms").size == cleared(cases).size
  expect squares(tab, "fraud", ".tone-missed").size
    == frauds(cases).count(case => is_gone(case, off))
  expect squares(tab, "fraud", ".tone-later").size
    == frauds(cases).count(case => hours_late(case, off) > 0)
  expect squares(tab, "unreviewed", ".tone-missed").size
    == backlog(cases).count(case => is_gone(case, off))
  expect squares(tab, "unreviewed", ".tone-later").size
    == backlog(cases).count(case => hours_late(case, off) > 0)
  expect squares(tab, "false_alarms", ".tone-saved").size
    == cleared(cases).count(case => is_gone(case, off))
}

test "a picked rule's cases stand out" {
  tab = open_tab("/")
  tab.click("Inspect New handset")
  expect squares(tab, "false_alarms", ":not(.dim)").size
    == cleared(december()).count(case => fired(case, :new_handset))
}

test "a picked bar of hours lights its fraud and its unreviewed cases, and a type only its fraud" {
  tab = open_tab("/")
  flip(tab, "Many SIMs, one box")
  pick(tab, "6–11 h")
  shown = december().filter(case => is_detected_in("6–11 h", case, [:many_sims]))
  expect ["fraud", "unreviewed", "false_alarms"].map(
    block => squares(tab, block, ":not(.dim)").size
  ) == [frauds(shown).size, backlog(shown).size, 0]
  pick(tab, "SIM box")
  expect squares(tab, "unreviewed", ":not(.dim)").is_empty()
}

const captions = "figcaption > span:first-child"

test "with three cases left unreviewed, or none, the captions are three separate phrases" {
  set_time_limit(120s)
  left = each(3, 0)
  tab = open_with_choices(Planted { reviewed: waiting_in(:december)[left..] })
  expect tab.texts(css(captions))[1] == "{left} unreviewed"
  for width in [1440, 390] {
    tab.resize(width, 800)
    boxes = tab.bounding_boxes(css(captions))
    expect boxes[0].x + boxes[0].width < boxes[1].x and boxes[1].x + boxes[1].width < boxes[2].x
    expect boxes[1].height == boxes[2].height
  }
}

test "at any width and any backlog, a caption is one line under its own block, clear of the rest" {
  set_time_limit(120s)
  (month, left) =
    each((Month.december, 220), (:december, 1), (:november, 60), (:november, 0), (:october, 12))
  tab = open_with_choices(Planted { month, reviewed: waiting_in(month)[left..] })
  for width in [320, 390, 619, 660, 720, 1000, 1440, 1920] {
    tab.resize(width, 800)
    expect not tab.overflows_horizontally(css(".wall"))
    (boxes, counts) = (tab.bounding_boxes(css(captions)), tab.bounding_boxes(css("{captions} b")))
    for position, block in tab.bounding_boxes(css(".wall figure")) {
      caption = boxes[position]
      expect caption.height < 1.5 * counts[position].height and caption.y == boxes[0].y
      expect caption.x == block.x and caption.width <= block.width
      if position > 0 {
        expect caption.x - boxes[position - 1].x - boxes[position - 1].width >= 10.0
      }
    }

    // Making room for a caption mustn't make one block's cases look larger than another's.
    if left >= 20 {
      drawn = tab.bounding_boxes(css(".wall path:nth-of-type(5)"))
      expect drawn.size == 3 and drawn.all(path => (path.height - drawn[0].height).abs() < 0.5)
    }
  }
}
