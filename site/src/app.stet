// A dashboard that shows what each fraud rule catches, and what retiring some of them would lose.
import widgets/tooltips
import ./views/masthead { Masthead }
import ./views/scoreboard { Scoreboard }
import ./views/switchboard { Switchboard }

view Page() {
  <main>
    <Masthead/>
    <Scoreboard/>
    <Switchboard/>
    <tooltips.Tooltips/>
  </main>
}
