// What the team has decided, which is saved in the browser, and the figures that follow from it.
import json { Json }
import page
import storage
import extra/undo
import ./file/team_file { TeamFile }
import ./model/caseload { Caseload }
import ./model/choices { Choices, SavedChoices }
import ./model/ledger
import ./model/plan
import ./model/rules { FraudType, Rule }
import ./model/safety
import ./model/standing { Standing }
import ./sample/carrier { CarrierFraud, CarrierRule }
import ./sample/months { Month }

// What's been decided about the made-up months.
data Saved {
  month: Month = :december,
  choices: SavedChoices<CarrierRule, CarrierFraud> = SavedChoices {},
  reviewed: List<Int> = [],
}

Saved is Json

// What's been decided about the team's file. The file is saved apart, so a switch doesn't write it.
data FileSide { is_shown: Bool = false, choices: SavedChoices<Text, Text> = SavedChoices {} }
FileSide is Json

// Each loading has an id of its own, since a newer file may have the same name.
pub data LoadedFile { id: Text, name: Text, content: TeamFile }
LoadedFile is Json

data Sides { months: Saved, file: FileSide }

// The question before "Start over" names all that ends an undo, so no step may be lost to its age.
var history = undo.History<Sides>.new(max_steps: Size.max_items())

// Undo would erase another tab's work, so the history starts again when one saves.
live store = storage.slot("desk", Saved {}, on.outside_change: @history.clear())
live side_store = storage.slot("file.choices", FileSide {}, on.outside_change: @history.clear())

live file_store = storage.slot<LoadedFile?>(
  "file.alerts",
  none,
  shows_notice: false,
  on.outside_change: @history.clear(),
)

pub live is_unreadable = @store.is_unreadable

// A tab that already has choices goes on with them if what's saved turns unreadable.
pub live has_started_afresh = @is_unreadable and @store.found is none

pub live is_file_unreadable = @file_store.is_unreadable
pub live are_file_choices_unreadable = @side_store.is_unreadable
pub live is_file_unsaved = @file_store.has_failed and @loaded is not none

pub live month = @store.value.month
pub live loaded = @file_store.value
pub live shows_file = @side_store.value.is_shown and @loaded is not none
pub live shown_file = if @shows_file { @loaded } else { none }

// A rule, a type or a case's id means the same for as long as this does.
pub live source = @shown_file?.id else "made-up"

// What the page calls all of the cases that it's showing.
pub live whole: Text = if @shows_file { "the file" } else { "the month" }

pub live book = @shown_file?.content.rulebook() else carrier.rulebook()

pub live choices = if @shown_file is some(file) {
  @side_store.value.choices.among(file.content.rule_names, file.content.type_names)
} else {
  @store.value.choices.among(CarrierRule.all, CarrierFraud.all)
}

// The ticked types that the file has no confirmed fraud of. The months have all of theirs.
pub live unconfirmed_ticks: List<Text> = if @shows_file {
  @side_store.value.choices.unconfirmed_ticks(@book.types)
} else {
  []
}

pub live off = @choices.off
live reviewed = @store.value.reviewed

live sample = months.sample_for(@month)
pub live cases = @shown_file?.content.caseload() else Caseload(@sample.cases_after(@reviewed))
pub live totals = ledger.ledger_of(@cases.list, @off)
pub live is_safe = safety.is_safe(@cases.list, [], @off, @choices.allowance)

pub live planned = plan.plan_for(@cases.list, @choices)

live standings =
  @book.rules().map(rule => standing.standing_of(rule, @cases.list, @choices, @planned))

pub fn name_of_case(id: Int) -> Text {
  if @shown_file is some(file) { "Case {file.content.case_names[id]}" } else { "Case {id}" }
}

pub fn standing_of(rule: Rule) -> Standing { @standings[Int(rule)] }

pub fn rules_that_are(wanted: Standing) -> List<Rule> {
  @book.rules().filter(rule => standing_of(rule) == wanted)
}

// This makes up all three months, so only ask when it's to be shown.
pub fn count_reviewed() -> Int {
  Month.all.sum(each => months.sample_for(each).count_settled_by(@reviewed))
}

pub live can_undo = @history.can_undo()
pub live can_redo = @history.can_redo()

pub live is_untouched = if @shows_file {
  @choices == Choices(@choices.rule_count)
} else {
  @store.value == Saved { month: @month }
}

// A tab that was frozen may not have heard of another's save, and would write over it.
pub fn catch_up() {
  @store.read_again()
  @side_store.read_again()
  @file_store.read_again()
}

fn save(update: fn(edit Sides)) {
  catch_up()
  before = Sides { months: @store.value, file: @side_store.value }
  var saved = copy before
  update(edit saved)
  if saved == before { return }

  // Even a change to the file sets this, which tries again if the months' last save failed. Only a
  // change to the months replaces text that can't be read, and so ends the notice of it.
  @store.set(saved.months)
  if saved.file != before.file { @side_store.set(saved.file) }
}

fn change(make_change: fn(edit Sides)) { save(saved => @history.change(edit saved, make_change)) }

// A decision is about the rules and types that were on screen, even if catching up shows others.
fn decide(make_change: fn(edit Choices)) {
  file_names = @shown_file.map(file => (file.content.rule_names, file.content.type_names))
  catch_up()

  // If another tab has removed the file, none of its names may be saved again.
  if file_names is not none and @loaded is none { return }
  change(saved => if file_names is some((rule_names, type_names)) {
    saved.file.choices.change(rule_names, type_names, make_change)
  } else {
    saved.months.choices.change(CarrierRule.all, CarrierFraud.all, make_change)
  })
}

pub fn undo_change() { save(saved => @history.undo(edit saved)) }

pub fn redo_change() { save(saved => @history.redo(edit saved)) }

pub fn start_over() {
  if @shows_file {
    change(saved => saved.file.choices = SavedChoices {})
  } else {
    change(saved => saved.months = Saved { month: saved.months.month })
  }
}

pub fn show_month(chosen: Month) {
  change(saved => (saved.months.month, saved.file.is_shown) = (chosen, false))
}

pub fn show_file() { change(saved => saved.file.is_shown = true) }

// Returns the id of this loading.
pub fn load_file(name: Str, take content: TeamFile) -> Text {
  id = page.uuid()
  @file_store.set(LoadedFile { id, name, content })
  show_file()
  @history.clear()
  id
}

pub fn remove_file() {
  show_month(:december)

  // A slot holds on to what it couldn't save, and may have set old text aside under a longer key.
  @file_store.set(none)
  @side_store.set(FileSide {})
  for key in Storage.keys(:local) {
    if key.starts_with("file.") { _ = Storage.set(:local, key, none) }
  }

  catch_up()
  @history.clear()
}

pub fn switch_off(rules: [Rule]) { decide(it => it.switch_off(rules)) }

pub fn switch_on(rules: [Rule]) { decide(it => it.switch_on(rules)) }

pub fn set_switch(rule: Rule, is_on: Bool) {
  if is_on { switch_on([rule]) } else { switch_off([rule]) }
}

pub fn keep(rule: Rule) { decide(it => it.keep(rule)) }

pub fn reconsider(rule: Rule) { decide(it => it.reconsider(rule)) }

pub fn allow_delay(hours: Size) { decide(it => it.allowance.hours = hours) }

pub fn set_urgent(kind: FraudType, is_urgent: Bool) { decide(it => it.set_urgent(kind, is_urgent)) }

pub fn untick_unconfirmed(name: Text) { change(saved => saved.file.choices.untick(name)) }

pub fn review(ids: [Int]) { change(saved => saved.months.reviewed.extend(ids)) }
