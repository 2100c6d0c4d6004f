// "Remove file", which asks first.
import widgets/dialog
import ../actions
import ../saving

pub view RemoveFile() {
  var is_asking = false

  fn ask() {
    saving.catch_up()
    @is_asking = true
  }

  fn answer(is_yes: Bool) {
    @is_asking = false
    if is_yes { actions.remove_file() }
  }

  <button class="ghost" on.click={ask()}>"Remove file"</button>

  // This isn't dialog.confirm, so that the name follows another tab's loading while it's open.
  if @is_asking {
    <dialog.AlertDialog
      aria-labelledby="remove-title"
      aria-describedby="remove-losses"
      on.close={answer(false)}
    >
      <div class="stack">
        <h2 id="remove-title">"Remove {saving.loaded?.name else "the file"}?"</h2>
        <p id="remove-losses">
          "This erases it from this browser, with its switches, kept rules, accepted delay "
          "and ticks. It can't be undone."
        </p>
        <div class="row">
          <button class="end" autofocus on.click={answer(false)}>"Cancel"</button>
          <button class="danger" on.click={answer(true)}>"Yes, remove it"</button>
        </div>
      </div>
    </dialog.AlertDialog>
  }
}
