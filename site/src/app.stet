// A dashboard that shows what each fraud rule catches, and what retiring some of them would lose.
import widgets/tooltips
import ./views/adviser { Adviser }
import ./views/charts { Charts }
import ./views/masthead { Masthead }
import ./views/scoreboard { Scoreboard }
import ./views/switchboard { Switchboard }

view Page() {
  <main>
    <Masthead/>
    <Scoreboard/>
    <div class="workbench">
      <Adviser/>
      <Switchboard/>
      <Charts/>
    </div>
    <tooltips.Tooltips/>
  </main>
}
