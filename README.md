# Which Fraud Rules Matter

A dashboard for a made-up phone carrier that has forty fraud rules and too many false alarms. It
shows what each rule catches alone or first, and what would be lost by retiring several together.
It's written in Stet and runs in the browser, with no server. Stet's pages are experimental, and
this one has only been tried in Chromium.

    stet run --watch    # serves it at http://127.0.0.1:8080, and needs Node 22.15 or later

## Using it

- **Switch rules off** on the switchboard, where a cord joins each two rules that fire on the same
  cases. The totals, the wall of cases and the charts redraw. Try "Text burst", then "Bulk sender".
- **Take the proposals** one at a time, or keep a rule and see what's proposed in its place.
  Accepting a few hours' delay lets more rules go.
- **Review the cases** that hold up a rule. Some turn out to be fraud.
- **Pick a rule or a cord** for a closer look, or **a bar** of fraud type, loss or hours until
  detection to see which rules catch it. The tables list every rule and every case.

There are three months of cases to try the same switches on. Your choices are saved in the browser,
and can be undone.

## What the words mean

- A case is **suspect** if it's confirmed fraud or nobody has reviewed it.
- A rule catches a case **alone** if no other rule that's on fires, and **first** if it's strictly
  earlier than all that do. A tie is neither.
- A retirement is **safe** if every suspect case that's caught now is still caught, either just as
  soon or within the delay you accept. That delay counts from the case's first alert with all forty
  on, so small delays can't add up. It's a statement about the month's cases, and not a forecast.
- **Work saved** is the time spent on false alarms that no rule raises any more.
- A fraud's **loss** is what it costs if it's never caught. A delay is shown in hours, and isn't priced.

## The rules that it keeps

These are proved for any list of cases, in site/src/model, for calls that return.

1. **A case counts once, however many rules caught it.** The month's totals put each case under one
   verdict and one outcome. A rule's own figures count each of its cases once, and no two rules that
   are on both get the credit for catching a case alone or first. (ledger.stet, credit.stet)
2. **An unreviewed case is never assumed innocent.** The totals count work as saved only on cases
   that a reviewer cleared. The rules that are off are called safe exactly when no fraud or
   unreviewed case is dropped, or delayed by more than you accept. (ledger.stet, safety.stet)
3. **Two rules that only duplicate each other are never both called safe.** If a suspect case is
   caught by two rules and no others, the plan never has both, nor one once the other is off. Any
   choice of the rules that are marked safe is safe together, so the second twin gets another mark,
   "Needed as cover". (plan.stet, standing.stet)
4. **The plan is safe as a whole, and doesn't stop early.** It never has a rule that you kept, and no
   other undecided rule could safely join it. (plan.stet)

The brief doesn't say what to do with duplicates that catch nothing but false alarms, or whose cases
a third rule catches in time. Nothing is lost with both gone, so both could be proposed. None of the
three pairs of duplicates in the made-up cases is like that, and a test checks it.

**Only tested:** that the proposal which saves the most comes first; the figures in a proposal and
in the inspector's what-ifs; which mark a rule gets when it isn't safe; the longest delay, and the
count of cases lost only together; the cords, the charts and their filters; the made-up cases; saving
and undo; and all that's drawn. Page tests read the figures back, and compare them with answers that
are worked out separately in site/src/reckoning.tests.

The plan is greedy, so another safe set of rules might save more work.

    stet prove --thorough && stet test --thorough --scripts

## The code

In site/src, model/ has the rules and their proofs, and sample/ makes up the cases. desk.stet holds
what's been decided, focus.stet holds what's being looked at, and views/ draws them.

It uses Stet's look, data table, tabs, dialog, toasts, tooltips, icons and undo. The charts are
drawn by hand, since this kit has no part for them. Three parts that might have fit were left out:

- The dialog's `Sheet` is modal, and on a phone the switches have to work while the inspector is open.
- extra/panes fills a parent of fixed size, and these columns stack and scroll with the page.
- widgets/shortcuts would have only Escape to handle.
