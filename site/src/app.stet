// A dashboard that shows what each fraud rule catches, and what retiring some of them would lose.
import widgets/toasts
import widgets/tooltips
import ./desk
import ./focus
import ./views/adviser { Adviser }
import ./views/charts { Charts }
import ./views/inspector { Inspector }
import ./views/loading { FileNotices }
import ./views/masthead { Masthead }
import ./views/records { Records }
import ./views/scoreboard { Scoreboard }
import ./views/switchboard { Switchboard }
import ./views/unreadable { UnreadableNotices }
import ./views/wall { Wall }

view Page() {
  <main on.keydown.escape={if not event.in_text_field { inspector.close() }}>
    <Masthead/>
    <UnreadableNotices/>
    <FileNotices/>
    <Dashboard key={desk.source}/>
    <toasts.ToastList/>
    <tooltips.Tooltips/>
  </main>
}

view Dashboard() {
  <Scoreboard/>
  <Wall/>
  <div class="workbench">
    if focus.picked.rules.is_empty() {
      <Adviser/>
    } else {
      <div class="track"><Inspector rules={focus.picked.rules}/></div>
    }
    <Switchboard/>
    <Charts/>
  </div>
  <Records/>
}
