// Keeps the team's file and its decisions in the browser, the same in every tab, with an undo.
import json { Json }
import storage
import extra/undo
import ./file/team_file { TeamFile }
import ./sides { FileSide, MonthsSide, Sides }

// Each loading has an id of its own, since a newer file may have the same name.
pub data LoadedFile { id: Text, name: Text, content: TeamFile }
LoadedFile is Json

// The question before "Start over" names all that ends an undo, so no step may be lost to its age.
var history = undo.History<Sides>.new(max_steps: Size.max_items())

// Undo would erase another tab's work, so the history starts again when one saves.
live months_side = storage.slot("desk", MonthsSide {}, on.outside_change: @history.clear())
live file_side = storage.slot("file.choices", FileSide {}, on.outside_change: @history.clear())

// The file is saved apart from its choices, so that a switch doesn't write it.
live file_alerts = storage.slot<LoadedFile?>(
  "file.alerts",
  none,
  shows_notice: false,
  on.outside_change: @history.clear(),
)

pub live both_sides = Sides { months: @months_side.value, file: @file_side.value }
pub live loaded = @file_alerts.value

pub live are_month_choices_unreadable = @months_side.is_unreadable
pub live are_file_choices_unreadable = @file_side.is_unreadable
pub live is_file_unreadable = @file_alerts.is_unreadable
pub live is_file_unsaved = @file_alerts.has_failed and @loaded is not none

// A tab that already has choices goes on with them if what's saved turns unreadable.
pub live has_started_afresh = @are_month_choices_unreadable and @months_side.found is none

pub live can_undo = @history.can_undo()
pub live can_redo = @history.can_redo()

// A tab that was frozen may not have heard of another's save, and would write over it.
pub fn catch_up() {
  @months_side.read_again()
  @file_side.read_again()
  @file_alerts.read_again()
}

// Updates the latest that any tab has saved, and leaves the history to its caller.
fn rewrite_sides(update: fn(edit Sides)) {
  catch_up()
  before = @both_sides
  var after = copy before
  update(edit after)
  if after == before { return }

  // Even a change to the file sets this, which tries again if the months' last save failed. Only a
  // change to the months replaces text that can't be read, and so ends the notice of it.
  @months_side.set(after.months)
  if after.file != before.file { @file_side.set(after.file) }
}

// Saves a change as one step that can be undone.
pub fn save_step(make_change: fn(edit Sides)) {
  rewrite_sides(it => @history.change(edit it, make_change))
}

pub fn undo_step() { rewrite_sides(it => @history.undo(edit it)) }

pub fn redo_step() { rewrite_sides(it => @history.redo(edit it)) }

pub fn replace_file(take file: LoadedFile) {
  @file_alerts.set(file)
  rewrite_sides(it => it.file.is_shown = true)
  @history.clear()
}

pub fn erase_file() {
  // A slot holds on to what it couldn't save, and may have set old text aside under a longer key.
  @file_alerts.set(none)
  @file_side.set(FileSide {})
  for key in Storage.keys(:local) {
    if key.starts_with("file.") { _ = Storage.set(:local, key, none) }
  }

  catch_up()
  @history.clear()
}
