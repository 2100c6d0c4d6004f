// "Load your file", and what the page says when a file is refused or can't be stored.
import icons { Icon }
import uploads
import ../desk
import ../file/rows { Column }
import ../file/sheet { Refusal, max_alerts, max_bytes }
import ../file/team_file { TeamFile }
import ../model/rules { max_rules, max_types }
import ../words

data Refused { name: Text, why: Refusal }

var refused: Refused? = none

action load(file: File) {
  queue if running

  @refused = none
  name = Files.name(file)
  content = (await read(file)) catch why {
    @refused = Refused { name, why }
    return
  }

  desk.load_file(name, content)
}

fn read(file: File) -> TeamFile {
  if Files.size(file) > max_bytes { fail Refusal.too_large }
  text = await Files.read_text(file) else fail Refusal.not_text
  TeamFile.read(text)
}

pub view LoadButton() {
  <uploads.FileButton
    accept=".csv,text/csv"
    multiple={false}
    on.files={for file in value { load(file) }}
  >
    <Icon name={icons.upload}/>"Load your file"
  </uploads.FileButton>
}

pub view FileNotices() {
  if desk.is_file_unsaved {
    <p class="alert warning" id="unsaved" role="alert">
      "This browser wouldn't store your file. It works in this tab until the page is reloaded."
    </p>
  }
  if @refused is some(file) {
    <div class="alert danger" id="refused" role="alert">
      <div>
        <p><b>"{file.name} wasn't loaded, and nothing has changed."</b> " {explain(file.why)}"</p>
        if file.why is :bad_rows(_, first) {
          <ul>
            for bad in first { <li>"Line {bad.line}: {bad.reason}"</li> }
          </ul>
        }
      </div>
      <button class="small" on.click={@refused = none}>"Dismiss"</button>
    </div>
  }
}

fn explain(why: Refusal) -> Text {
  match why {
    :too_large => "It's over {max_bytes / 1_000_000} MB."
    :not_text => "It couldn't be read as UTF-8 text. In a spreadsheet, save it as “CSV UTF-8”."
    :no_alerts => "It has no alerts, and needs at least 1."
    :too_many_alerts => "It has over {max_alerts.with_commas()} alerts."
    :too_many_rules => "It has over {max_rules} rules."
    :too_many_types => "It has over {max_types} types of fraud."
    :columns(missing, repeated) => {
      faults =
        [fault_of("lacks", missing), fault_of("repeats", repeated)].filter_map(fault => fault)
      "Its header {faults.join(", and ")}."
    }
    :bad_rows(count, first) => {
      more = if count > first.size { " These are the first {first.size}." } else { "" }
      "It has {words.counted(count, "bad row")}.{more}"
    }
  }
}

fn fault_of(verb: Str, columns: [Column]) -> Text? {
  if columns.is_empty() { return none }
  noun = if columns.size == 1 { "column" } else { "columns" }
  "{verb} the {noun} {words.names(columns.map(column => column.heading()))}"
}
