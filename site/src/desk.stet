// What the team has decided, which is saved in the browser, and the figures that follow from it.
import json { Json }
import storage
import extra/undo
import ./model/caseload { Caseload }
import ./model/choices { Choices, SavedChoices }
import ./model/ledger
import ./model/plan
import ./model/rules { Rule }
import ./model/safety
import ./model/standing { Standing }
import ./sample/carrier { CarrierRule }
import ./sample/months { Month }

data Saved {
  month: Month = :december,
  choices: SavedChoices<CarrierRule> = SavedChoices {},
  reviewed: List<Int> = [],
}

Saved is Json

var history = undo.History<Saved>.new()

// Undo would erase another tab's work, so the history starts again when one saves.
live store = storage.slot("desk", Saved {}, on.outside_change: @history.clear())

pub live is_unreadable = @store.is_unreadable

// A tab that already has choices goes on with them if what's saved turns unreadable.
pub live has_started_afresh = @is_unreadable and @store.found is none

pub live month = @store.value.month
pub live book = carrier.rulebook()
pub live choices = @store.value.choices.among(CarrierRule.all)
pub live off = @choices.off
live reviewed = @store.value.reviewed

live sample = months.sample_for(@month)
pub live cases = Caseload(@sample.cases_after(@reviewed))
pub live totals = ledger.ledger_of(@cases.list, @off)
pub live is_safe = safety.is_safe(@cases.list, [], @off, @choices.allowance)

pub live planned = plan.plan_for(@cases.list, @choices)

live standings =
  @book.rules().map(rule => standing.standing_of(rule, @cases.list, @choices, @planned))

pub fn standing_of(rule: Rule) -> Standing { @standings[Int(rule)] }

pub fn rules_that_are(wanted: Standing) -> List<Rule> {
  @book.rules().filter(rule => standing_of(rule) == wanted)
}

// This makes up all three months, so only ask when it's to be shown.
pub fn count_reviewed() -> Int {
  Month.all.sum(each => months.sample_for(each).count_settled_by(@reviewed))
}

pub live can_undo = @history.can_undo()
pub live can_redo = @history.can_redo()
pub live is_untouched = @store.value == Saved { month: @month }

// A tab that was frozen may not have heard of another's save, and would write over it.
pub fn catch_up() { @store.read_again() }

fn save(update: fn(edit Saved)) {
  catch_up()
  var saved = copy @store.value
  update(edit saved)
  if saved != @store.value { @store.set(saved) }
}

fn change(make_change: fn(edit Saved)) { save(saved => @history.change(edit saved, make_change)) }

fn decide(make_change: fn(edit Choices)) {
  change(saved => {
    var decided = saved.choices.among(CarrierRule.all)
    make_change(edit decided)
    saved.choices.record(decided, CarrierRule.all)
  })
}

pub fn undo_change() { save(saved => @history.undo(edit saved)) }

pub fn redo_change() { save(saved => @history.redo(edit saved)) }

pub fn start_over() { change(saved => saved = Saved { month: saved.month }) }

pub fn show_month(chosen: Month) { change(saved => saved.month = chosen) }

pub fn switch_off(rules: [Rule]) { decide(it => it.switch_off(rules)) }

pub fn switch_on(rules: [Rule]) { decide(it => it.switch_on(rules)) }

pub fn set_switch(rule: Rule, is_on: Bool) {
  if is_on { switch_on([rule]) } else { switch_off([rule]) }
}

pub fn keep(rule: Rule) { decide(it => it.keep(rule)) }

pub fn reconsider(rule: Rule) { decide(it => it.reconsider(rule)) }

pub fn allow_delay(hours: Size) { decide(it => it.allowance = hours) }

pub fn review(ids: [Int]) { change(saved => saved.reviewed.extend(ids)) }
