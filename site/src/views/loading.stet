// "Load your file", and what the page says when a file is refused, is in doubt or can't be stored.
import icons { Icon }
import uploads
import ../actions
import ../file/excerpt { Excerpt }
import ../file/rows { Column }
import ../file/sheet { MultilineRow, Refusal, max_alerts, max_bytes }
import ../file/team_file { Reading }
import ../model/rules { max_rules, max_types }
import ../saving
import ../words
import ./notice { Notice }

data Refused { name: Text, why: Refusal }

var refused: Refused? = none

// This goes by the file's id, so that it also ends when another tab replaces or removes the file.
data Doubt { file_id: Text, multiline: Excerpt<MultilineRow> }

var doubt: Doubt? = none

action load(file: File) {
  queue if running

  @refused = none
  name = Files.name(file)
  Reading { content, multiline } = (await read(file)) catch why {
    @refused = Refused { name, why }
    return
  }

  file_id = actions.load_file(name, content)
  @doubt = if multiline.count > 0 { Doubt { file_id, multiline } } else { none }
}

fn read(file: File) -> Reading {
  if Files.size(file) > max_bytes { fail Refusal.too_large }
  text = await Files.read_text(file) else fail Refusal.not_text
  team_file.read_file(text)
}

pub view LoadButton() {
  <uploads.FileButton
    accept=".csv,text/csv"
    multiple={false}
    on.files={for file in value { load(file) }}
  >
    <Icon name={icons.upload}/>"Load your file"
  </uploads.FileButton>
}

pub view FileNotices() {
  if saving.is_file_unsaved {
    <p class="alert warning" id="unsaved" role="alert">
      "This browser wouldn't store your file. It works in this tab until the page is reloaded."
    </p>
  }
  if @refused is some(file) { <RefusalNotice name={file.name} why={file.why}/> }
  if @doubt is some(doubt) and saving.loaded is some(file) and file.id == doubt.file_id {
    <StrayQuoteNotice name={file.name} multiline={doubt.multiline}/>
  }
}

view RefusalNotice(name: Str, why: Refusal) {
  live lines: List<Text> = if why is :bad_rows(bad) {
    bad.first.map(row => "Line {row.line}: {row.reason}")
  } else {
    []
  }

  <Notice id="refused" tone="danger" lines={@lines} on.dismiss={@refused = none}>
    <b>"{name} wasn't loaded, and nothing has changed."</b>
    " {explain(why)}"
  </Notice>
}

view StrayQuoteNotice(name: Str, multiline: Excerpt<MultilineRow>) {
  live lines = multiline.first.map(row => "Lines {row.first_line} to {row.last_line}")

  <Notice id="stray-quote" tone="warning" lines={@lines} on.dismiss={@doubt = none}>
    <b>"A stray quote may have hidden alerts in {name}."</b>
    " It has {multiline.count.with_noun("row")} that "
    if multiline.count == 1 { "runs" } else { "run" }
    " over several lines.{only_the_first(multiline)}"
  </Notice>
}

fn only_the_first<T>(rows: Excerpt<T>) -> Text {
  if rows.count > rows.first.size { " These are the first {rows.first.size}." } else { "" }
}

fn explain(why: Refusal) -> Text {
  match why {
    :too_large => "It's over {max_bytes / 1_000_000} MB."
    :not_text => "It couldn't be read as UTF-8 text. In a spreadsheet, save it as “CSV UTF-8”."
    :no_alerts => "It has no alerts, and needs at least 1."
    :too_many_alerts => "It has over {max_alerts.with_commas()} alerts."
    :too_many_rules => "It has over {max_rules} rules."
    :too_many_types => "It has over {max_types} types of fraud."
    :columns(missing, repeated) => {
      faults =
        [fault_of("lacks", missing), fault_of("repeats", repeated)].filter_map(fault => fault)
      "Its header {faults.join(", and ")}."
    }
    :bad_rows(bad) => "It has {bad.count.with_noun("bad row")}.{only_the_first(bad)}"
  }
}

fn fault_of(verb: Str, columns: [Column]) -> Text? {
  if columns.is_empty() { return none }
  noun = if columns.size == 1 { "column" } else { "columns" }
  "{verb} the {noun} {words.names(columns.map(column => column.heading()))}"
}
