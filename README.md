# Which Fraud Rules Matter

A dashboard for a made-up phone carrier that has forty fraud rules and too many false alarms. It
shows what each rule catches alone or first, and what would be lost by retiring several together.
A team can also load its own alerts. It's written in Stet and runs in the browser, with no server.
Stet's pages are experimental, and this one has only been tried in Chromium.

    stet run --watch    # serves it at http://127.0.0.1:8080, and needs Node 22.15 or later

## Open questions

The tickets left these open. The page does what each answer says.

- **May an unreviewed case be delayed while a type is ticked?** No. It has no type yet, so it could
  be fraud that can't wait. Otherwise a review could show that something called safe had delayed such
  a fraud. The page says so beside the ticks. Any tick may then hold up more rules for review.
- **Does "always in sight" hold while a rule or a cord is inspected?** Yes. The inspector takes the
  place of the ticks, so it names the types that are ticked.
- **Who sees the warning of a stray quote?** Only the tab that loaded the file, since a reload ends
  the warning and so it isn't saved. It names the file, and stays while a month is shown. A file
  that's refused gets just its refusal, and leaves an earlier file's warning as it was.

## Using it

- **Switch rules off** on the switchboard, where a cord joins each two rules that fire on the same
  cases. The totals, the wall of cases and the charts redraw. Try "Text burst", then "Bulk sender".
- **Take the proposals** one at a time, or keep a rule and see what's proposed in its place.
  Accepting a few hours' delay lets more rules go, and "Can't wait" refuses it for a type of fraud.
- **Review the cases** that hold up a rule. Some turn out to be fraud.
- **Pick a rule or a cord** for a closer look, or **a bar** of fraud type, loss or hours until
  detection to see which rules catch it. The tables list every rule and every case, and their
  search finds whatever a row shows, such as "Case 30001" or "$9,224". On a phone or an upright
  tablet, the inspector lies over the bottom of the window, and all of the page scrolls clear of it.

There are three months of cases to try the same switches on. Your choices are saved in the browser,
and can be undone. Tabs share them, and each change is made to the latest that any tab has saved. If
what's saved lists a rule twice, it counts once. A saved delay that isn't one of the usual four is
honored, and gets a button of its own.

## Fraud that can't wait

Any of the types of fraud can be ticked under "Can't wait". None is at first.

- No delay is accepted for fraud of a ticked type, nor for an unreviewed case while any is ticked.
  Fraud of the other types keeps the delay that's chosen.
- Whether the switches are safe, the proposals, the marks and "Make it safe" all follow at once. A
  tick moves no switch, and changes no count of cases missed or caught later.
- When a delay is accepted, "Too much is switched off" counts the frauds that can't wait and are
  caught later. It counts apart the unreviewed cases that are seen later, and could be such frauds.
- The ticked types are always in sight, even with "None" chosen.
- A tick counts until it's cleared, even on a newer file that has no confirmed fraud of its type. It
  stays in the list, in its alphabetical place, and the list says that the file has none. It still
  refuses unreviewed cases any delay, and enables "Start over". Unticking takes it off the list. It
  gets no bar, and isn't among the file's 12 types. Names match exactly, so it doesn't tick "Irsf"
  for "IRSF".
- Ticks are saved, undone and shared between tabs as the accepted delay is. The three months share
  theirs, and a file has its own. "Start over" clears them, and its question says so.
- Choices and files that were saved before there were ticks load with nothing ticked.

These must always hold:

- Nothing that's called safe makes a fraud that can't wait any later.
- While any tick is saved for the file that's shown, it's in sight, and nothing that's called safe
  delays an unreviewed case.
- With no type ticked, every figure, mark and proposal is what the accepted delay alone gives.

## A rule's cover

A proposal names the rules that then have to stay, as its cover. Those are each rule marked "Needed
as cover" that can't go along with it, and each marked "Awaits review" without which retiring it
would lose a confirmed fraud, or catch one too late.

If a confirmed fraud would need a rule that awaits review once all those marked safe are gone, its
inspector says that it's their cover, and counts its unreviewed cases too. It names each that it's
the only cover for. If it also covers several others together, it adds "and others marked safe", and
if that's all that it covers, it says "those marked safe". None of this changes a mark or the plan.

This must always hold:

- The page never says that no confirmed fraud needs a rule, if one would once those marked safe are
  gone.

## Loading your own alerts

"Load your file" reads an export of your alerts, and the whole dashboard then works on that. Nothing
leaves the browser. On a made-up month, "Download these cases" saves a pattern to follow. This file
loads as 12 alerts, 7 cases and 5 rules:

```csv
case,rule,hour,verdict,type,loss,minutes
A1,Velocity,5,fraud,Wangiri,900,
A1,Legacy list,1,fraud,Wangiri,900,
A1,Hotlist,1,fraud,Wangiri,900,
A2,Legacy list,3,Fraud,PBX hack,4999.50,
A2,Hotlist,3,Fraud,PBX hack,4999.50,
A3,Velocity,9,fraud,PBX hack,1200,
A3,"Spend, daily",6,fraud,PBX hack,1200,
B1,Velocity,0,false alarm,,,30
B2,"Spend, daily",4,false alarm,,,48
B3,Geo,0,false alarm,,,18
C1,Geo,7,,,,
A3,Velocity,2,fraud,PBX hack,1200,
```

It's UTF-8 CSV, with the quoting, line ends and byte-order mark that spreadsheets write. The header
names those seven columns, in any order and letter case. Other columns, empty rows and spaces around
a value are ignored. A row with values only in ignored columns is empty. Cells that are missing at a
row's end are blank. A row that's longer than the header is bad, since that may be the only sign of
a comma without quotes.

1. A row is one alert. Rows that name the same case are one case, wherever they stand. A rule that
   fires twice on a case counts once, at its earliest hour.
2. The verdict is "fraud", "false alarm" or "unreviewed", in any letter case, and blank means
   unreviewed. A fraud needs a type and a loss, and a false alarm needs minutes. A value that the
   verdict doesn't need is ignored.
3. Hours and minutes are whole numbers. A loss may have cents, and is rounded half up to dollars.
   All run from 0 to 10,000,000. A loss is judged after it's rounded, so 899.50 agrees with 900, and
   10000000.49 is in range. A third decimal, a "$" or a comma makes it a bad row, though a comma
   without quotes can go unseen (see "Known limits").
4. A row must agree with its case's first good row on the verdict and the values that it needs.
5. Names of cases, rules and types have 1 to 60 characters, and match exactly. Rules and types are
   listed alphabetically, which also settles the plan's last tie. The alphabet ignores letter case
   and accents, and takes a run of digits as a number, so "R2" is before "R10". Names that still tie
   go by their bytes.
6. A file has 1 to 20,000 alerts, and at most 60 rules, 12 types and 10 MB, which is 10,000,000
   bytes. Every row that isn't empty is an alert, even a repeated one. Rules and types are counted in
   the good rows.

A bad file changes nothing. The page names the missing or repeated column, or the broken limit.
Otherwise it counts the bad rows, and gives the first ten with their line numbers and reasons.

Two stray quotes make one row of all the lines between them, and only the team can tell that from a
long note. So such a file loads, but if any row runs over several lines, even the header or an empty
one, the page warns that a stray quote may have hidden alerts. It counts those rows, and gives the
first and last line of each of the first ten. The warning stays until it's dismissed, the file is
replaced or removed, or the page is reloaded.

- A good file joins the month menu under its name. It has its own switches, kept rules, accepted
  delay and ticks. "Start over" clears only those of the side that's shown, and keeps the file.
- A newer file replaces it, and the choices carry over by the name of the rule or type. Those for
  a rule that it lacks are remembered, but not shown or counted. "Start over" clears them too, and
  its question says so, but they don't enable the button by themselves. A tick always shows and counts.
- Its cases can't be reviewed here. "List 9" shows those that hold up a rule in the case table.
- The file and its choices outlast a reload, and tabs share them. If the browser won't store the
  file, the page says so, and works until it's reloaded. What's left then is any earlier file that
  it did store, and any choices that it had room for, which the next file takes up by name.
- "Remove file" asks first, erases the file and its choices, and shows December. Loading or removing
  a file clears the undo history.

These must always hold:

- The page uses all of a file or none of it, and never gives a case a verdict that the file didn't.
- The order of a good file's rows changes no figure, mark or proposal.
- What the page promises about counting, unreviewed cases, duplicates, safety and kept rules holds
  for any file.

## What the owner has decided

- **Two rules "only duplicate each other"** if each is the other's only cover for some fraud or
  unreviewed case. A pair that raises only false alarms, or that a third rule covers in time, may
  both be proposed, since neither is called safe on the strength of the other.
- **"Keep it" outlasts the switch.** A kept rule is never proposed or marked safe. While it's off,
  it's marked "Off" and counts as off in every figure. However it comes back on, it's "Kept by you"
  again, also after a reload. Only "Reconsider", "Start over" or undoing the keeping ends that. A
  saved rule that's listed as both off and kept means just this.
- **"Make it safe" and the plan are greedy,** and take the most wasteful rule first. They don't
  search for the best set.
- **A picked bar never makes unreviewed cases look absent,** and never changes the totals, the marks
  or the proposals. The three charts count confirmed fraud alone.
  - If the only bar that's picked is one of hours, the wall, the switchboard and both tables also
    show the unreviewed cases that are now detected in those hours, or never.
  - An unreviewed case has no type or loss, so a bar of either keeps it out of view. The page says
    so above the cords and above the tables, with their count.
  - The rule table shows "–" for a kind of case that's out of view: false alarms under any bar, and
    unreviewed cases under a type or a loss. The case table's filters then leave out their choices
    for unreviewed cases, and set aside any that's checked, since they would list a count of 0.
- **The page warns before saved work is lost.**
  - "Start over" asks first, and says how many rules are off, how many are kept and how many cases
    have been reviewed in all three months. Cancel or Escape changes nothing, and it can be undone.
    A kept rule that's off counts under both, since both would be lost. The question names all that
    ends the undo: reloading or closing the page, another tab's save, and loading or removing a
    file. A file that's refused doesn't end it, and nor does any number of later changes.
  - If what's saved can't be read, the page says that it has started afresh, and that the browser
    still has the old text. The notice stays until it's dismissed or a change to the months is saved,
    which sets the old text aside under "desk.unread". A change to a file leaves both as they are.
    Dismissing saves nothing, so the next visit starts
    afresh and says so again. A tab that already has choices goes on with them, and says that instead.

## Known limits

The owner has decided that these stand.

- **Delay is measured within one file,** so it can add up once a retired rule has left the export. If
  three rules catch a fraud at hours 0, 6 and 12, and 6 h is accepted, the first may go. In a newer
  file that lacks it, so may the second.
- **A short row can't be told from one that's cut off,** or from one whose unquoted loss of 1,200
  spills into the minutes. `P1,Geo,1,fraud,IRSF,1,200` loads as a loss of $1, with no warning.
- **"Make it safe" doesn't prefer a kept rule.** It may leave one off, and bring back its twin.
- **"List" shows the cases as they were when it was pressed,** and doesn't follow later choices.

## What the words mean

- A case is **suspect** if it's confirmed fraud or nobody has reviewed it.
- A rule catches a case **alone** if no other rule that's on fires, and **first** if it's strictly
  earlier than all that do. A tie is neither.
- A retirement is **safe** if every suspect case that's caught now is still caught, either just as
  soon or within the delay you accept for it, which is none if it can't wait. That delay counts from
  the case's first alert with every rule on, so small delays can't add up within a month or a file.
  It's a statement about the cases shown, and not a forecast.
- A **what-if** for a rule that's on starts from the switches as they are. If the rule, or both of a
  pair, are off already, it's measured from having them back on.
- **Work saved** is the time spent on false alarms that no rule raises any more.
- A fraud's **loss** is what it costs if it's never caught. A delay is shown in hours, and isn't priced.

## The rules that it keeps

These are proved for any cases, rules and choices, made up or a team's own, unless a rule says
otherwise. The proofs don't rule out a crash or a hang, and their other limits follow the list. The
files in brackets are in site/src/model, apart from sample.stet and those under rule 11.

1. **A case counts once, however many rules caught it.** That holds for the totals, a rule's
   own figures, a proposal, a what-if, a cord and the cases between a pair. A fraud is in just one
   bar of each chart. No two rules that are on both get the credit for catching a case alone or
   first. (ledger, credit, impact, overlap, lens, caseload)
2. **An unreviewed case is never assumed innocent.** The totals, proposals and what-ifs count work
   as saved only on cases that a reviewer cleared. They and the cords count an unreviewed case
   that's dropped as lost, and the charts of fraud leave it out. The rules that are off are called
   safe exactly when no fraud or unreviewed case is dropped, or delayed by more than you accept
   for it. In a made-up month, what's safe stays safe whatever later reviews find, with any types
   ticked. That isn't proved of a newer file, which is judged afresh. (ledger, impact, overlap,
   safety, sample)
3. **Two rules that only duplicate each other are never both called safe.** If a suspect case is
   caught by two rules and no others, the plan never has both, nor one once the other is off, and
   having both off is never called safe. Any choice of the rules that are marked safe is safe
   together, so the second twin gets another mark, such as "Needed as cover". (plan, standing)
4. **The plan is safe as a whole, and doesn't stop early.** It never has a rule that's kept, or
   the same rule twice, and no other rule that's on and isn't kept could safely join it. No proposal
   in it drops a suspect case, or delays one by more than you accept for it. Another safe set of
   rules might save more work. (plan, impact)
5. **A what-if comes true.** Switch the rules off, and the fraud missed, its loss, the unreviewed
   cases dropped, the false alarms gone and the work saved move by just what it said. The proposals'
   savings add up to that of taking them all at once. That the page starts a what-if from the right
   switches is only tested. (impact)
6. **"Make it safe" does, and brings back no rule for nothing.** With any one of those rules left
   off, it wouldn't be safe. Another, smaller set might do as well. (plan)
7. **A made-up verdict stays hidden until its case is reviewed.** The cases that the page is given
   are the same whatever the unreviewed ones would turn out to be. A review changes only the verdict
   of the case that it names, to the one that the case was made with. By package.stet, only desk.stet
   may ask a sample for its cases. (sample)
8. **A rule that's off is listed once,** so the counts of rules on and off add up to all there
   are. (choices)
9. **A kept rule stays kept, whatever is switched off or on.** It's never in the plan, and its mark
   is "Off" while it's off and "Kept by you" otherwise. That it outlasts a reload, and that no other
   control ends it, is only tested. (choices, standing)
10. **A picked bar doesn't hide unreviewed cases unsaid.** Each is shown by just one bar of hours,
    the one that would count it if it were fraud, which is "Never" if it's dropped. A bar of type or
    loss hides them all, and only then are they said to be hidden. That no bar changes the totals, the
    marks or the proposals is only tested. (buckets, lens)
11. **A file's case has the verdict that its rows give it.** Rows are only used if none was found
    bad, if they're within the limits on alerts, rules and types, and if those of each case agree.
    Each name in them is then just one case, with their verdict, type, loss or minutes, and there are
    no other cases. Two things that every "safe" rests on are only tested: getting the rows from the
    text, with none skipped, misread or wrongly refused, and giving a case the right rules and hours.
    (file/sheet, file/team_file)
12. **Choices go by name.** A rule is off or kept, and a type is ticked, exactly when its name is
    saved as such, and saving a change forgets no name that the file lacks, apart from a tick that's
    taken back. That the change itself is saved, and to the right side, is only tested. (choices)
13. **Nothing that's called safe makes a fraud that can't wait any later.** Nor does it delay an
    unreviewed case while a type is ticked. Other fraud gets the accepted delay, as do all suspect
    cases when nothing is ticked. Any saved tick protects the unreviewed cases, even one for a type
    that the file has no confirmed fraud of. (allowance, safety, choices)
14. **A tick moves no switch, and never makes unsafe switches safe.** While "None" is chosen, it
    doesn't make safe ones unsafe either. It can change the plan, so a rule that was "Needed as cover"
    may become "Safe to retire". The warning counts just the ticked types' frauds, and the unreviewed
    cases, that are caught later. When it gives those counts, and that a tick changes no total, is
    only tested. (safety, choices, ledger)
15. **A confirmed fraud is found to need a rule as cover** exactly when that rule would be marked
    "Needed" once the proposal, or all those marked safe, had gone. That the proposal and the
    inspector ask this of the right rules, and say so, is only tested. (standing)

Also proved are the marks beside the rules, the longest delay, the count of cases lost only together,
whether two rules fire on exactly the same cases, each bar's length now and with every rule on, and a
month's count of cases reviewed.

A test finds each month's three pairs of rules that fire on exactly the same cases, and for each a
confirmed fraud that no third rule catches. Rule 3 then covers them whatever is reviewed, kept or off.

### Where the proofs stop

- **At the views.** That desk.stet and each view pass the right cases and rules to the proved
  functions, and draw and word the answers rightly, is only tested. So are the counts that a view
  makes itself: the wall's squares, and the cases that a review covers or finds. Page tests read the
  figures back, on a fresh page and partway through the work, and compare them with answers that are
  worked out separately in site/src/tests/reckoning.tests.
- **At the making up of cases.** A case's alerts and its hidden verdict come from one story, so the
  alerts hint at the verdict, as real ones would. And the verdicts are made in the browser, so rule 7
  doesn't hide them from someone who reads the page's code.
- **At a few short definitions** that the claims share with the code, such as `Case.is_fraud`,
  `Case.loss`, `Case.has_fired` and `Choices.is_undecided`, which says what the plan may take. Which
  bar a fraud's type, loss or hour puts it in is only tested.

**Also only tested:** that the proposal which saves the most comes first; that no two months share an
id; picking and letting go of filters; that a keyboard can reach every cord; the tables' search; that
the wall's captions stay apart; that the ticked types are in sight; that the page scrolls clear of the
inspector; the question before "Start over" and the notice of unreadable text; and saving and undo,
including in a tab that missed another's save.

**For a team's file, also only tested:** that the order of its rows changes nothing; the 10 MB limit;
the reasons and line numbers of a refusal; the warning of rows that run over several lines; storing,
sharing and removing it; "List"; the download; the wording; and the layout.

**Measured by hand:** with 20,000 alerts in Chromium, a switch redraws in about 0.1 s if each case
has two, and in under 0.6 s in the worst shape tried, where all 60 rules fire on every case.

**Checked at run time:** that a case has at least one alert, that a rule which is switched off is in
the rulebook, and that a saved file's cases fit its names.

The browser's storage has no lock, so of two tabs that save within a few milliseconds, one may lose
its change.

    stet prove --thorough && stet test --thorough --scripts

## The code

In site/src, model/ has the rules and their proofs, and sample/ makes up the cases and hides their
verdicts. file/ reads a team's file, and writes the pattern. The model knows a rule by its position
in a rulebook, which is the carrier's or the file's. desk.stet holds what's been decided, focus.stet
holds what's being looked at, and views/ draws them.

The browser keeps the months' choices under "desk", the file's under "file.choices", and its cases
under "file.alerts", without the columns that are ignored. If either of those two can't be read, the
page says so. Ticks are in the choices' field "urgent", which is left out while there are none.
What's picked or listed is let go when the page turns to another file or side.

It uses Stet's look, data table, tabs, dialog, toasts, tooltips, icons, undo and the file button from
uploads. The charts are drawn by hand, since this kit has no part for them. Four parts that might
have fit were left out:

- The combobox's `MultiSelect` has no ticks: it moves what's chosen out of its list, which opens over
  the proposal that a tick changes. "Can't wait" has few types, so it uses the look's checkboxes.
- The dialog's `Sheet` is modal, and on a phone the switches have to work while the inspector is open.
- extra/panes fills a parent of fixed size, and these columns stack and scroll with the page.
- widgets/shortcuts would have only Escape to handle.
