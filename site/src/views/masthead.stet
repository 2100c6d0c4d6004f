import icons { Icon }
import ../actions
import ../desk
import ../file/pattern
import ../sample/months { Month }
import ../saving
import ../words
import ./loading { LoadButton }
import ./remove_file { RemoveFile }
import ./start_over { StartOver }

pub view Masthead() {
  <header>
    <hgroup>
      <h1>"Which fraud rules matter?"</h1>
      <p>
        if desk.shown_file is some(file) {
          <b>{file.name}</b> " has {words.contents(file.content)}. "
        } else {
          "A made-up phone carrier has forty rules, and too many false alarms. "
        }
        "Switch some off and see what you lose."
      </p>
    </hgroup>
    <div class="row">
      <SourceMenu/>
      if not desk.shows_file { <DownloadButton/> }
      <LoadButton/>
      if saving.loaded is not none or saving.is_file_unreadable { <RemoveFile/> }
      <button
        class="ghost icon"
        aria-label="Undo"
        data-tip="Undo"
        disabled={not saving.can_undo}
        on.click={saving.undo_step()}
      >
        <Icon name={icons.undo_2}/>
      </button>
      <button
        class="ghost icon"
        aria-label="Redo"
        data-tip="Redo"
        disabled={not saving.can_redo}
        on.click={saving.redo_step()}
      >
        <Icon name={icons.redo_2}/>
      </button>
      <StartOver/>
    </div>
  </header>
}

view SourceMenu() {
  live chosen: Text = if desk.shows_file { "file" } else { desk.month.name }

  <select
    aria-label={if desk.shows_file { "Source of cases" } else { "Month of cases" }}
    value={@chosen}
    on.change={
      if Month.from_name(value) is some(month) {
        actions.show_month(month)
      } else {
        actions.show_file()
      }
    }
  >
    for month in Month.all {
      <option value={month.name}>"{month.label}'s cases"</option>
    }
    if saving.loaded is some(file) { <option value="file">{file.name}</option> }
  </select>
}

view DownloadButton() {
  fn download() {
    text = pattern.file_for(desk.cases.list, desk.book)
    Files.download(Files.from_bytes("{desk.month.name}-cases.csv", "text/csv", text))
  }

  <button class="ghost" on.click={download()}>
    <Icon name={icons.download}/>"Download these cases"
  </button>
}
