// The cases that are shown, the choices that apply to them, and the figures that follow.
import ./model/caseload { Caseload }
import ./model/cover { Covered }
import ./model/ledger
import ./model/plan
import ./model/rules { Rule, Rulebook }
import ./model/safety
import ./model/standing { Standing }
import ./sample/carrier
import ./sample/months { Month }
import ./saving
import ./sides { Side }

pub live month = saving.both_sides.months.month
live reviewed = saving.both_sides.months.reviewed
live sample = months.sample_for(@month)

pub live shows_file = saving.both_sides.file.is_shown and saving.loaded is not none
pub live shown_file = if @shows_file { saving.loaded } else { none }

data Shown { source: Text, whole: Text, side: Side, book: Rulebook, cases: Caseload }

// The figures below, and the actions, all follow this one choice between the file and the months.
live shown = if @shown_file is some(file) {
  Shown {
    source: file.id,
    whole: "the file",
    side: :file(file.content.rule_names, file.content.type_names),
    book: file.content.rulebook(),
    cases: file.content.caseload(),
  }
} else {
  Shown {
    source: "made-up",
    whole: "the month",
    side: :months,
    book: carrier.rulebook(),
    cases: Caseload(@sample.cases_after(@reviewed)),
  }
}

// A rule, a type or a case's id means the same for as long as this does.
pub live source = @shown.source

// What the page calls all of the cases that it's showing.
pub live whole = @shown.whole

pub live side = @shown.side
pub live book = @shown.book
pub live cases = @shown.cases

live decided = saving.both_sides.decided_on(@side)

pub live choices = @decided.choices
pub live tickable = @decided.tickable
pub live is_untouched = @decided.is_untouched
pub live off = @choices.off

pub live totals = ledger.ledger_of(@cases.list, @off)
pub live is_safe = safety.is_safe(@cases.list, [], @off, @choices.allowance)
pub live planned = plan.plan_for(@cases.list, @choices)

live standings =
  @book.rules().map(rule => standing.standing_of(rule, @cases.list, @choices, @planned))

pub fn standing_of(rule: Rule) -> Standing { @standings[Int(rule)] }

pub fn rules_that_are(wanted: Standing) -> List<Rule> {
  @book.rules().filter(rule => standing_of(rule) == wanted)
}

pub fn covers_of(rule: Rule) -> List<Rule> {
  cover.covers_of(rule, @standings, @cases.list, @choices)
}

pub fn covered_by(rule: Rule) -> Covered {
  cover.covered_by(rule, standing_of(rule), @planned, @cases.list, @choices)
}

pub fn holding_up(rule: Rule) -> List<Int> {
  cover.holding_up(rule, @planned, @cases.list, @choices)
}

pub fn count_frauds_needing(rule: Rule) -> Int {
  cover.count_frauds_needing(rule, @cases.list, @choices)
}

pub fn name_of_case(id: Int) -> Text {
  if @shown_file is some(file) { "Case {file.content.case_names[id]}" } else { "Case {id}" }
}

// This makes up all three months, so only ask when it's to be shown.
pub fn count_reviewed() -> Int {
  Month.all.sum(each => months.sample_for(each).count_settled_by(@reviewed))
}
