// The page partway through the work, with rules off and kept, a delay allowed and cases reviewed.
// A view that gave the proved functions the wrong cases or rules could look right on a fresh page.
import test_tabs { BrowserTab, css, open_tab }
import ../model/cases { Case }
import ../model/impact { Impact }
import ../sample/carrier { CarrierFraud, CarrierRule }
import ../sample/months { Month }
import ../words
import ./reckoning {
  backlog, cleared, cords_in, cost, delayed_by, ended_by, fired, frauds, hours_late, hurt_by,
  is_gone, may_be, suspects, waiting_in,
}
import ./steps {
  Planted, accepted, cells, cord, cord_tip, evidence, inspect_pair, mark, open_with_choices, pick,
  plan, reason, retired, rules_on, search, tick, warning, what_ifs,
}

with test_tabs

fn a_third_reviewed(planted: Planted) -> Planted {
  Planted { ..planted, reviewed: waiting_in(planted.month).filter(id => id % 3 == 0) }
}

fn cases_midway(planted: Planted) -> List<Case> {
  months.sample_for(planted.month).cases_after(a_third_reviewed(planted).reviewed)
}

fn open_midway(planted: Planted) -> BrowserTab { open_with_choices(a_third_reviewed(planted)) }

const safe_so_far = Planted {
  month: :october,
  off: [:first_overseas, :new_handset, :bulk_sender],
  kept: [:thin_credit],
  allowance: 6,
}

const gone_too_far = Planted {
  month: :november,
  off: [
    :night_calls, :many_sims, :risky_prefix, :old_hotlist, :data_surge, :id_mismatch, :port_out,
  ],
  kept: [:first_overseas, :swap_then_code],
  allowance: 2,
}

fn rules_named(labels: [Text]) -> List<CarrierRule> {
  labels.map(
    label => CarrierRule.all.first_where(rule => rule.label == label) else panic("no such rule")
  )
}

fn plan_on(tab: BrowserTab) -> List<CarrierRule> { rules_named(plan(tab)) }

fn mark_for(rule: CarrierRule, desk: Planted, cases: [Case], planned: [CarrierRule]) -> Text {
  if desk.off.has(rule) { return "Off" }
  if desk.kept.has(rule) { return "Kept by you" }
  if planned.has(rule) { return "Safe to retire" }
  hurt = hurt_by(cases, desk.off, [rule], desk.allowance, urgent: desk.urgent)
  if hurt.is_empty() { return "Needed as cover" }
  if frauds(hurt).is_empty() { "Awaits review" } else { "Needed" }
}

test "whatever has been decided, the plan is safe and complete, and each mark is right" (
  month: Month,
  off: List<CarrierRule>,
  kept: List<CarrierRule>,
  allowance: u8,
) {
  set_time_limit(120s)
  expect_plan_and_marks(Planted { month, off, kept, allowance })
}

test "so they are with types ticked" {
  set_time_limit(120s)
  ticks: List<List<CarrierFraud>> = [
    [:premium_calls],
    [:one_ring],
    [:sim_swap, :false_identity],
    CarrierFraud.all,
  ]
  expect_plan_and_marks(Planted {
    ..each(safe_so_far, gone_too_far),
    allowance: 24,
    urgent: each(ticks),
  })
}

fn expect_plan_and_marks(desk: Planted) {
  (off, kept, allowance, urgent) = (desk.off, desk.kept, desk.allowance, desk.urgent)
  (tab, cases) = (open_midway(desk), cases_midway(desk))
  count_off = Set.of(off).size
  is_safe = hurt_by(cases, [], off, allowance, urgent: urgent).is_empty()
  expect rules_on(tab) == "{40 - count_off} of 40"
  expect tab.has_text(css("#rules-on"), "{count_off} off, and not safe") == not is_safe
  expect accepted(tab) == if allowance == 0 { "None" } else { "{allowance} h" }

  planned = plan_on(tab)
  expect hurt_by(cases, off, planned, allowance, urgent: urgent).is_empty()
  for rule in CarrierRule.all {
    expect mark(tab, rule.label) == mark_for(rule, desk, cases, planned)
    if not (off + kept + planned).has(rule) {
      expect not hurt_by(cases, off, planned + [rule], allowance, urgent: urgent).is_empty()
    }
  }
}

test "December's plan at 6 h delays 4 premium-call frauds, and none once they can't wait" {
  premium = frauds(reckoning.december()).filter(case => may_be(case, [:premium_calls]))
  tab = open_tab("/")
  tab.click("6 h")
  planned = plan_on(tab)
  late = premium.filter(case => hours_late(case, planned) > 0)
  expect late.size == 4 and cost(late) == 23_645

  // That goes for those that nobody has reviewed yet, too.
  tick(tab, "Premium calls")
  sample = months.sample_for(:december)
  revealed = sample.cases_after(waiting_in(:december))
  delayed = delayed_by(revealed, [], plan_on(tab))
  expect not delayed.is_empty() and not delayed.any(case => may_be(case, [:premium_calls]))
}

test "each proposal's figures count on the rules that are off, and on the proposals before it" {
  desk = each(safe_so_far, gone_too_far)
  (tab, cases) = (open_midway(desk), cases_midway(desk))
  planned = plan_on(tab)
  gone = List.filled_by(planned.size, step => {
    cleared(ended_by(cases, desk.off + planned[..step], [planned[step]]))
  })

  expect tab.texts(css(".queue .muted")) == gone[1..].map(ended => words.work(cost(ended)))
  caught = suspects(cases).count(case => fired(case, planned[0]))
  expect delayed_by(cases, desk.off, [planned[0]]).is_empty()
  expect evidence(tab)[..2] == [
    "Ends {gone[0].size} false alarms, and saves {words.work(cost(gone[0]))} of review.",
    "Other rules catch all {caught} of its fraud and unreviewed cases, just as soon.",
  ]
}

test "a rule that awaits review offers every unreviewed case that keeps it out of the plan" {
  desk = Planted { ..safe_so_far, month: each(Month.all) }
  (tab, cases) = (open_midway(desk), cases_midway(desk))
  (planned, waiting) = (plan_on(tab), rules_named(tab.texts(css(".backlog .rule-link"))))
  counts =
    waiting.map(rule => backlog(hurt_by(cases, desk.off, planned + [rule], desk.allowance)).size)
  expect tab.texts(css(".backlog .link")) == counts.map(count => "Review {count}")
  tab.click("Inspect {waiting[0].label}")
  expect reason(tab).contains("but {counts[0]} cases that nobody has reviewed might.")
}

test "with nothing left to propose, the work saved is set against all of the month's" {
  desk = Planted { ..gone_too_far, kept: CarrierRule.all }
  (tab, false_alarms) = (open_midway(desk), cleared(cases_midway(desk)))
  saved = cost(false_alarms.filter(case => is_gone(case, desk.off)))
  expect tab.texts(css(".finished p"))[0]
    == "With 7 rules off, reviewers spend {words.work(saved)} less on false alarms, "
      + "out of {words.work(cost(false_alarms))}."
}

test "making it safe brings back as many rules as it says, and none for nothing" {
  desk = gone_too_far
  (tab, cases) = (open_midway(desk), cases_midway(desk))
  said = warning(tab)
  tab.click("Make it safe")
  still_off = rules_named(retired(tab))
  brought_back = desk.off.filter(rule => not still_off.has(rule))
  expect said.ends_with("Bring back {brought_back.size} rules, and it's safe again.")
  expect hurt_by(cases, [], still_off, desk.allowance).is_empty()
  for rule in brought_back {
    expect not hurt_by(cases, [], still_off + [rule], desk.allowance).is_empty()
  }
}

fn what_if(cases: [Case], off: [CarrierRule], extra: [CarrierRule]) -> Text {
  ended = ended_by(cases, off, extra)
  expected = Impact {
    missed: frauds(ended).size,
    loss: cost(frauds(ended)),
    unreviewed_dropped: backlog(ended).size,
    delayed: delayed_by(cases, off, extra).size,
    false_alarms_gone: cleared(ended).size,
    minutes_saved: cost(cleared(ended)),
  }

  "{words.harm(expected)} {words.saving(expected)}"
}

test "what's lost without a rule or a pair counts on the other rules that are off" {
  (one, other) = each(
    (CarrierRule.no_replies, CarrierRule.never_moves),
    (:over_limit, :spend_jump),
    (:risky_prefix, :old_hotlist),
  )
  (tab, cases) = (open_midway(gone_too_far), cases_midway(gone_too_far))
  tab.click("Inspect {one.label}")
  expect what_ifs(tab) == [what_if(cases, gone_too_far.off.filter(rule => rule != one), [one])]

  inspect_pair(tab, one, other)
  off = gone_too_far.off.filter(rule => rule != one and rule != other)
  extras: List<List<CarrierRule>> = [[one], [other], [one, other]]
  expect what_ifs(tab) == extras.map(extra => what_if(cases, off, extra))
  expect tab.count(css(".what-if.loses"))
    == extras.count(extra => not suspects(ended_by(cases, off, extra)).is_empty())
}

test "with one of a pair off, its only what-if is for the other" {
  (tab, cases) = (open_midway(gone_too_far), cases_midway(gone_too_far))
  inspect_pair(tab, :many_numbers, :many_sims)
  expect tab.texts(css(".what-if h3")) == ["Without Many new numbers too"]
  expect what_ifs(tab) == [what_if(cases, gone_too_far.off, [:many_numbers])]
}

test "a what-if for a rule that's on says what switching off would do now" (
  others_off: List<CarrierRule>,
  cord: u8,
  is_one_off: Bool,
  is_other_off: Bool,
) {
  set_time_limit(120s)
  cases = cases_midway(gone_too_far)
  cords = cords_in(cases)
  (one, other) = cords[Int(cord) % cords.size]
  var off = others_off.filter(rule => rule != one and rule != other)
  if is_one_off { off.push(one) }
  if is_other_off { off.push(other) }

  tab = open_midway(Planted { ..gone_too_far, off })
  inspect_pair(tab, one, other)
  (titles, forecasts) = (tab.texts(css(".what-if h3")), what_ifs(tab))
  still_on = [one, other].filter(rule => not off.has(rule))
  var foretold = List<List<CarrierRule>>()
  for position, title in titles {
    named = still_on.filter(rule => title == "Without both" or title.contains(rule.label))
    if named.is_empty() { continue }
    expect forecasts[position] == what_if(cases, off, named)
    foretold.push(named)
  }

  for rule in still_on {
    expect foretold.has([rule]) and foretold.has(still_on)
    tab.click("Inspect {rule.label}")
    expect what_ifs(tab) == [what_if(cases, off, [rule])]
  }
}

test "every cord says what its rules share, and is red if a suspect case on it is lost" {
  (tab, cases) = (open_midway(gone_too_far), cases_midway(gone_too_far))
  for position, one in CarrierRule.all {
    caught = cases.filter(case => fired(case, one))
    for other in CarrierRule.all[position + 1..] {
      shared = caught.filter(case => fired(case, other))
      if shared.is_empty() { continue }
      expect cord_tip(tab, one, other)
        == "{one.label} + {other.label}: {words.cases(shared.size)}, {frauds(shared).size} confirmed fraud"
      expect tab.count(css("{cord(one, other)}.lost"))
        == Int(suspects(shared).any(case => is_gone(case, gone_too_far.off)))
    }
  }
}

test "a rule's row follows the switches and the picked bar" {
  tab = open_midway(gone_too_far)
  pick(tab, "$500–999")
  search(tab, "one mast")
  caught = frauds(cases_midway(gone_too_far))
    .filter(case => fired(case, :never_moves) and 500 <= cost([case]) < 1000)
  alone = ended_by(caught, gone_too_far.off, [:never_moves])
  first = delayed_by(caught, gone_too_far.off, [:never_moves])
  expect cells(tab)[2..] == [
    "{alone.size}",
    words.dollars(cost(alone)),
    "{first.size}",
    "{caught.size - alone.size - first.size}",
    "–",
    "–",
  ]
}
