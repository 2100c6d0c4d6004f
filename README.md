# Which Fraud Rules Matter

This dashboard helps a fraud team decide which of its rules it can retire. It shows what each rule
catches alone or first, and what would be lost by retiring several together. It opens on a made-up
phone carrier with forty rules and three months of cases, and you can load your own alerts instead.
It has no server, and nothing leaves the browser.

It's written in Stet, whose pages are experimental, and it has only been tried in Chromium. With
Node 22.15 or later, this serves it at http://127.0.0.1:8080:

    stet run --watch

## From a file to a safe retirement

Save this as alerts.csv. Each row is one alert, in which a rule fired on a case some hours after the
case began. A fraud has a type and a loss, a false alarm has the minutes that it took to clear, and
nobody has reviewed U1 yet.

```csv
case,rule,hour,verdict,type,loss,minutes
P1,Velocity,1,fraud,IRSF,8000,
P1,Spend,4,fraud,IRSF,8000,
P2,Spend,2,fraud,IRSF,3000,
W1,Burst,0,fraud,Wangiri,400,
W1,Callback,0,fraud,Wangiri,400,
U1,Geo,7,,,,
F1,Velocity,0,false alarm,,,120
F2,Burst,0,false alarm,,,60
F3,Geo,0,false alarm,,,30
```

1. Press "Load your file", and choose it. The page says that it has "9 alerts, 7 cases and 5 rules".
2. The first proposal is "Burst", which "saves 1.0 h of review". Only Callback also catches W1, so
   it "then has to stay, as its cover". Press "Retire it", and the page says "No more can safely
   go".
3. Switch off "Callback" too. The totals show "$400 in losses", and the page warns "Too much is
   switched off". Press "Make it safe", and Callback comes back.
4. Geo has caught no confirmed fraud, but it's "Held up by unreviewed cases". Press "List 1" to see
   "Case U1", which could be fraud.
5. Press "6 h" to accept a delay. Velocity is now proposed, since Spend catches P1 three hours
   later. Tick "IRSF" under "Can't wait", and that proposal goes. Untick it, and press "Retire it".
6. The totals end at "2 off, and safe together", with "3.0 h of work saved".

On the switchboard, a cord joins each two rules that fire on the same cases. Pick a rule or a cord
to open it in the inspector, or pick a bar of a chart to see which rules catch that fraud. The
tables list every rule and every case, and their search finds whatever a row shows. In a made-up
month you can also review the cases that hold up a rule, and some turn out to be fraud.

## What the words mean

- A case is **suspect** if it's confirmed fraud or nobody has reviewed it.
- A rule catches a case **alone** if no other rule that's on fires, and **first** if it's strictly
  earlier than all that do. A tie is neither.
- A retirement is **safe** if every suspect case that's caught now is still caught, either just as
  soon or within the delay that you accept for it. That delay counts from the case's first alert
  with every rule on. This describes the cases shown, and isn't a forecast.
- The **plan** is the proposals in order, and its rules are the ones marked "Safe to retire".
- Two rules **only duplicate each other** if each is the other's only cover for some suspect case. A
  pair that raises only false alarms, or that a third rule covers in time, may both be proposed.
- A **what-if** says what would be lost without a rule or a pair. It starts from the switches as
  they are, or from having the rule or the whole pair back on if it's off already.
- **Work saved** is the time spent on false alarms that no rule raises any more.
- A fraud's **loss** is what it costs if it's never caught. A delay is shown in hours, and isn't
  priced.

## What must always hold, and what's proved

These hold for any cases and choices, made up or your own. They're proved, apart from what's said to
be only tested.

1. **A case counts once, however many rules caught it.** That holds for the totals, a rule's
   figures, a proposal, a what-if, a cord and a pair. A fraud is in one bar of each chart, and no
   two rules that are on both get the credit for catching a case alone or first.
2. **An unreviewed case is never assumed innocent.** Work is saved only on cases that a reviewer
   cleared, and an unreviewed case that's dropped counts as lost. The switches are called safe
   exactly when no suspect case is dropped or too late. In a made-up month, what's safe stays safe
   whatever later reviews find. A newer file is judged afresh.
3. **Two rules that only duplicate each other are never both called safe.** If just two rules catch
   a suspect case, the plan never has both, nor one once the other is off. Any choice of the rules
   that are marked safe is safe together.
4. **The plan is safe as a whole, and doesn't stop early.** It has no rule twice, and no other rule
   that's on and isn't kept could safely join it.
5. **"Make it safe" does, and brings back no rule for nothing.**
6. **A what-if comes true.** The fraud missed, its loss, the unreviewed cases dropped, the false
   alarms gone and the work saved move by just what it said, and the proposals' savings add up. That
   it starts from the right switches is only tested.
7. **Nothing that's called safe delays a fraud that can't wait,** nor any unreviewed case while a
   tick is saved. Every other suspect case gets the accepted delay. That each tick is in sight is
   only tested.
8. **A tick moves no switch, and never makes anything safe.** While no delay is accepted, it makes
   nothing unsafe either. That it changes no total is only tested.
9. **A rule that awaits review is found to be cover** exactly when a confirmed fraud would need it
   once the proposal, or the whole plan, had gone. So the page never says that no confirmed fraud
   needs such a rule, though its wording is only tested.
10. **A kept rule stays kept, whatever is switched off or on,** and is never in the plan. That it
    outlasts a reload and the other controls is only tested.
11. **A picked bar never hides unreviewed cases without saying so.** Each is shown by one bar of
    hours, and they're said to be hidden just under a bar of type or loss. That no bar changes the
    totals, the marks or the proposals is only tested.
12. **A made-up verdict stays hidden until its case is reviewed,** and a review changes only that
    case. That no two months share a case's id is only tested.
13. **The page uses all of a file or none of it, and gives each case the verdict of its rows.** Rows
    are used only if none was found bad, they're within the limits on alerts, rules and types, and
    each case's agree. Every "safe" also rests on reading the rows from the text and giving a case
    its rules and hours, which are only tested. So is the rule that the order of the rows changes
    nothing.
14. **Choices go by name.** A rule is off or kept, and a type is ticked, exactly when its name is
    saved as such, and a name that's saved twice counts once. A change forgets no name that the file
    lacks, apart from a tick that's taken back. That the change itself is saved, and to the right
    side, is only tested.

The marks, the longest delay, the warning's counts, the length of each bar, the count of cases
reviewed and whether two rules fire on exactly the same cases are proved too.

The proofs don't rule out a crash or a hang, and they stop at the views. That the page passes the
right cases and rules to the proved functions, and draws their answers rightly, is only tested,
mostly against slow answers that are worked out separately. So are the counts that a view makes
itself, such as the wall's squares, and the few short definitions that claims share with the code,
such as `Case.is_fraud`, `Choices.is_undecided` and which bar a value falls in. **Whatever the next
section adds is only tested.** The page checks as it runs that a case has an alert, that a rule
which is off is in the rulebook, and that a saved file's cases fit its names.

## The other rules

### Proposals and cover

- The plan and "Make it safe" are greedy, and take the most wasteful rule first.
- A kept rule is marked "Kept by you", unless it's off, when it's marked "Off" and counts as off.
  Only "Reconsider", "Start over" or Undo ends the keeping.
- A proposal names its cover. That's each rule marked "Needed as cover" that can't go along with it,
  and each marked "Awaits review" that a confirmed fraud would then need.
- The inspector of a cover that awaits review counts its unreviewed cases, and names each safe rule
  that it's the only cover for. It adds "and others marked safe" if it also covers several together,
  and says "those marked safe" if that's all that it covers.
- A file's cases can't be reviewed here, so "List" shows those that hold up a rule in the case
  table.

### Delays and ticks

- A saved delay that isn't one of the usual four is honored, and gets a button of its own.
- No type is ticked at first. An unreviewed case could be of any type, so one tick refuses them all
  a delay, and the page says so. A tick may therefore hold up more rules for review.
- The ticks stay in sight with "None" chosen. The inspector takes their place, so it names them.
- When a delay is accepted, "Too much is switched off" counts the frauds that can't wait and are
  caught later, and separately the unreviewed cases that are seen later.
- A tick counts until it's cleared, even on a newer file with no confirmed fraud of its type. It
  keeps its alphabetical place in the list, with a note, until it's unticked. It gets no bar, and
  isn't among the file's 12 types.

### Picking

- The charts count confirmed fraud alone. If only a bar of hours is picked, the wall of cases, the
  switchboard and the tables also show the unreviewed cases that are detected in those hours, or
  never.
- Under a bar of type or loss, the page counts the hidden unreviewed cases above the cords and the
  tables. The case table's filters then leave out their choices for those, and set aside any that's
  checked.
- The rule table shows "–" for a kind of case that's out of view, as false alarms are under any bar.
- A keyboard reaches every cord through the inspector's list of a rule's partners.
- What's picked or listed is let go when the page turns to or from a file.
- On a phone or an upright tablet, the inspector lies over the bottom of the window, and all of the
  page scrolls clear of it.

### What a file may hold

On a made-up month, "Download these cases" saves a pattern to follow.

- A file is UTF-8 CSV, with the quoting, line ends and byte-order mark that spreadsheets write. Its
  header names the seven columns above, in any order and letter case.
- Other columns, spaces around a value, and rows with nothing in the seven are ignored. Cells that
  are missing at a row's end are blank. A row with more cells than the header is bad, since that may
  be the only sign of a comma without quotes.
- Rows that name the same case are one case. Each must agree with the case's first good row on the
  verdict and the values that it needs. A rule that fires twice counts once, at its earliest hour.
- The verdict is "fraud", "false alarm" or "unreviewed", in any letter case, and blank means
  unreviewed. A fraud needs a type and a loss, and a false alarm needs minutes. A value that the
  verdict doesn't need is ignored.
- Hours, minutes and losses run from 0 to 10,000,000. Only a loss may have decimals, up to two, and
  it's rounded half up to dollars before it's judged. A "$" or a comma makes the row bad.
- Names have 1 to 60 characters, and match exactly. Rules and types are listed alphabetically, which
  also settles the plan's last tie. The alphabet ignores letter case and accents, puts "R2" before
  "R10", and orders names that still tie by their bytes.
- A file has 1 to 20,000 alerts, counting repeated ones, and at most 10,000,000 bytes. Its good rows
  have at most 60 rules and 12 types.

A bad file changes nothing. The page names the missing or repeated column, or the broken limit.
Otherwise it counts the bad rows, and gives the first ten with their lines and reasons.

Two stray quotes make one row of all the lines between them, which looks just like a long note. So
such a file loads, but if any row runs over several lines, even the header or an empty one, the page
warns that alerts may be hidden. It names the file, counts those rows, and gives the first and last
line of the first ten. Only the tab that loaded the file shows the warning. It lasts until it's
dismissed, the page is reloaded, or the file is replaced or removed, and neither a month nor a
refused file ends it.

### Saving and undo

- The three months share one set of switches, kept rules, delay and ticks. A file joins the month
  menu under its name, and has a set of its own. All of it outlasts a reload, and tabs share it.
  Each change is made to the latest that any tab has saved.
- A newer file replaces the last, and the choices carry over by name. Those for a rule that it lacks
  are remembered, but aren't shown or counted.
- Any number of changes can be undone, until the page is reloaded or closed, another tab saves, or a
  file is loaded or removed.
- "Start over" clears the choices of the side that's shown, with the months' reviews or the file's
  remembered choices, and keeps the file. Any tick enables it, but a remembered rule doesn't. It
  asks first, and says what it clears and what ends its undo. It counts the rules that are off,
  those that are kept even while off, and on a month the cases reviewed in all three.
- "Remove file" asks first, erases the file and its choices, and shows December. Cancel or Escape
  changes nothing in either question.
- If the browser won't store a file, the page says so, and works until it's reloaded. What's left
  then is any earlier file, and any choices that there was room for, which the next file takes up.
- If saved text can't be read, the page says so, and that the browser still has it. For the months'
  choices, it says that it has started afresh, or that a tab which already had choices has gone on
  with them. That notice lasts until a change to the months is saved, which sets the old text aside
  under "desk.unread". A change to a file doesn't end it. Dismissing it saves nothing, so the next
  visit shows it again.

## Known limits

- Delay is measured within one file, so it can add up over several. If three rules catch a fraud at
  hours 0, 6 and 12, and 6 h is accepted, the first may go. In a newer file that lacks it, so may
  the second.
- A newer file that respells a name loses its choice, so a tick for "IRSF" doesn't protect "Irsf".
  Loading doesn't say which choices no longer apply.
- A short row can't be told from one that's cut off, or from one whose unquoted loss spills into the
  minutes. `P1,Geo,1,fraud,IRSF,1,200` loads as a loss of $1, with no warning.
- "No more can safely go" may come at about half of the saving that another set of rules would give,
  and the page doesn't say so.
- "Make it safe" may bring back more rules than the fewest that would do. It may also leave a kept
  rule off, and bring back its twin.
- "List" shows the cases as they were when it was pressed, and doesn't follow later choices.
- "See the cases" doesn't single out those that are too late, since an accepted delay is also shown
  as "Caught later".
- Of two tabs that save within a few milliseconds, one may lose its change.
- In a tab that missed another's change of month, a review can say that it found no fraud when it
  did.
- "Remove file" erases every stored key that starts with "file.", even another page's on the same
  site.
- In high contrast, "Safe to retire" and "Needed" look alike on the switchboard, and the charts have
  figures but no bars. The rule table still has the marks in words.
- Escape in a table's filter menu also closes the inspector, and so lets go of its rule.
- Shift+Tab can put the focus on a switch that's hidden under the totals.
- A made-up case's alerts hint at its verdict, as real ones would, and someone who reads the page's
  code can work the verdict out.
- With 20,000 alerts, a switch redraws in about 0.1 to 0.2 s, and in under 0.6 s when all 60 rules
  fire on every case. That was measured by hand.

## The code

This proves the claims and runs the tests:

    stet prove --thorough && stet test --thorough --scripts

The code is in site/src.

- model/ has the rules and most of the claims. It knows a rule by its position in a rulebook.
- sample/ makes up the cases, and file/ reads a team's file.
- sides.stet holds what's been decided, actions.stet changes it, and saving.stet stores it.
- desk.stet works out the figures, focus.stet holds what's picked, and views/ draws them.
- tests/ has the page tests by subject, with their steps in steps.tests and the slow answers in
  reckoning.tests.

By package.stet, only desk.stet may ask a sample for its cases, and only actions.stet may save a
change. The browser keeps the months' choices under "desk", the file's under "file.choices", and its
cases under "file.alerts", without the ignored columns. Ticks are in the field "urgent", which is
left out while there are none.

The page uses Stet's look, data table, tabs, dialog, toasts, tooltips, icons, undo and file button.
The charts are drawn by hand, since the kit has no part for them. Four other parts were left out:

- The combobox's `MultiSelect` has no ticks, and its list would open over the proposal that a tick
  changes.
- The dialog's `Sheet` is modal, and on a phone the switches have to work while the inspector is
  open.
- extra/panes fills a parent of fixed size, and these columns stack and scroll with the page.
- widgets/shortcuts would have only Escape to handle.
