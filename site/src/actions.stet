// The changes that a view can make to what's saved.
import page
import ./desk
import ./file/team_file { TeamFile }
import ./model/choices { Choices }
import ./model/rules { Rule }
import ./sample/months { Month }
import ./saving { LoadedFile }
import ./sides { Side, Sides }

// A decision is about the rules and types that were on screen, even if catching up shows others.
fn decide_on_shown_side(make_change: fn(edit Sides, Side)) {
  side = desk.side
  saving.catch_up()

  // If another tab has removed the file, none of its names may be saved again.
  if side != :months and saving.loaded is none { return }
  saving.save_step(it => make_change(edit it, side))
}

fn change_choices(make_change: fn(edit Choices)) {
  decide_on_shown_side((it, side) => it.change_choices(side, make_change))
}

pub fn switch_off(rules: [Rule]) { change_choices(it => it.switch_off(rules)) }

pub fn switch_on(rules: [Rule]) { change_choices(it => it.switch_on(rules)) }

pub fn set_switch(rule: Rule, is_on: Bool) {
  if is_on { switch_on([rule]) } else { switch_off([rule]) }
}

pub fn keep(rule: Rule) { change_choices(it => it.keep(rule)) }

pub fn reconsider(rule: Rule) { change_choices(it => it.reconsider(rule)) }

pub fn allow_delay(hours: Size) { change_choices(it => it.allow_delay(hours)) }

pub fn set_tick(label: Text, is_ticked: Bool) {
  decide_on_shown_side((it, side) => it.set_tick(side, label, is_ticked))
}

pub fn review(ids: [Int]) { saving.save_step(it => it.months.reviewed.extend(ids)) }

pub fn start_over() {
  side = desk.side
  saving.save_step(it => it.start_over(side))
}

pub fn show_month(chosen: Month) {
  saving.save_step(it => (it.months.month, it.file.is_shown) = (chosen, false))
}

pub fn show_file() { saving.save_step(it => it.file.is_shown = true) }

// Returns the id of this loading.
pub fn load_file(name: Str, take content: TeamFile) -> Text {
  id = page.uuid()
  saving.replace_file(LoadedFile { id, name, content })
  id
}

pub fn remove_file() {
  show_month(:december)
  saving.erase_file()
}
