// Says that what's saved can't be read. Dismissing it writes nothing, so the old text stays put.
import ../saving
import ./notice { Notice }

pub view UnreadableNotices() {
  if saving.are_month_choices_unreadable { <ChoicesNotice/> }
  if saving.is_file_unreadable {
    <OldTextNotice id="unreadable-file">
      "The file that was saved here couldn't be read, so load it again."
    </OldTextNotice>
  } else if saving.are_file_choices_unreadable {
    <OldTextNotice id="unreadable-file">
      "The choices that were saved for your file couldn't be read."
    </OldTextNotice>
  }
}

view ChoicesNotice() {
  // This is what happened as the notice came up, even if a change that fails to save follows it.
  var outcome = if saving.has_started_afresh {
    "the page has started afresh"
  } else {
    "this tab has gone on with its own choices"
  }

  <OldTextNotice id="unreadable">
    "What was saved here couldn't be read, so {@outcome}."
  </OldTextNotice>
}

view OldTextNotice(id: HtmlName, children: view()) {
  var is_dismissed = false

  if not @is_dismissed {
    <Notice id={id} tone="warning" on.dismiss={@is_dismissed = true}>
      children()
      " This browser still has the old text."
    </Notice>
  }
}
