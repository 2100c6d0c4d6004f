// "Start over", which first says what would be lost.
import widgets/dialog
import ../actions
import ../desk
import ../saving
import ../words

pub view StartOver() {
  var is_asking = false

  fn ask() {
    saving.catch_up()
    @is_asking = true
  }

  fn answer(is_yes: Bool) {
    @is_asking = false
    if is_yes { actions.start_over() }
  }

  <button class="ghost" disabled={desk.is_untouched} on.click={ask()}>"Start over"</button>
  if @is_asking { <Question on.answer={answer(value)}/> }
}

// This isn't dialog.confirm, so that the counts follow another tab's saves while it's open.
view Question(on.answer: Bool) {
  <dialog.AlertDialog
    aria-labelledby="start-over-title"
    aria-describedby="start-over-losses"
    on.close={on.answer(false)}
  >
    <div class="stack">
      <h2 id="start-over-title">"Start over?"</h2>
      <p id="start-over-losses">
        "You have {desk.off.size.with_noun("rule", "rules")} off"
        if desk.shown_file is some(file) {
          " and {desk.choices.kept.size} kept in {file.name}."
        } else {
          ", {desk.choices.kept.size} kept "
          "and {words.cases(desk.count_reviewed())} reviewed in all three months."
        }
      </p>
      <p class="muted">
        "This clears all of that, any delay that you accept, and the ticks under “Can't wait”. "
        if desk.shows_file {
          "Any choices for rules or types that the file lacks go too, but the file stays. "
        }
        "You can undo it until the page is reloaded or closed, another tab saves, "
        "or a file is loaded or removed."
      </p>
      <div class="row">
        <button class="end" autofocus on.click={on.answer(false)}>"Cancel"</button>
        <button class="danger" on.click={on.answer(true)}>"Yes, start over"</button>
      </div>
    </div>
  </dialog.AlertDialog>
}
