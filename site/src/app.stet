// A dashboard that shows what each fraud rule catches, and what retiring some of them would lose.
import widgets/tooltips
import ./views/adviser { Adviser }
import ./views/masthead { Masthead }
import ./views/scoreboard { Scoreboard }
import ./views/switchboard { Switchboard }

view Page() {
  <main>
    <Masthead/>
    <Scoreboard/>
    <div class="workbench">
      <Adviser/>
      <Switchboard/>
    </div>
    <tooltips.Tooltips/>
  </main>
}
