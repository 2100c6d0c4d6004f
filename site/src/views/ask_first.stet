// A button that asks before it throws work away.
import widgets/dialog
import ../saving

// `losses` says what would be lost, and `children` may say more. This isn't dialog.confirm, so
// that the words follow another tab's saves while it's open.
pub view AskFirst(
  id: HtmlName,
  label: Str,
  question: Str,
  yes: Str,
  is_disabled: Bool = false,
  on.confirm,
  losses: view(),
  children: view() = view() {},
) {
  var is_asking = false

  fn ask() {
    saving.catch_up()
    @is_asking = true
  }

  fn answer(is_yes: Bool) {
    @is_asking = false
    if is_yes { on.confirm() }
  }

  <button class="ghost" disabled={is_disabled} on.click={ask()}>{label}</button>
  if @is_asking {
    <dialog.AlertDialog
      aria-labelledby="{id}-title"
      aria-describedby="{id}-losses"
      on.close={answer(false)}
    >
      <div class="stack">
        <h2 id="{id}-title">{question}</h2>
        <p id="{id}-losses">losses()</p>
        children()
        <div class="row">
          <button class="end" autofocus on.click={answer(false)}>"Cancel"</button>
          <button class="danger" on.click={answer(true)}>{yes}</button>
        </div>
      </div>
    </dialog.AlertDialog>
  }
}
