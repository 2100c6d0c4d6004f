# Reviews

## 2027-01-09, of b0affa7: two bugs, neither in a figure

I drove the built page in Chromium, and looked where the review below didn't.

- **The other figures.** The charts in cases and dollars, the cords, the wall, the inspector's counts
  and what-ifs, both tables and the verdict filter all agreed with a model written apart from the code.
  That was over 40 random files and 600 random steps, with bars, rules and pairs picked, and values at
  each bar's edge.
- **The tables.** Sorting, searching and paging, and the alphabet on accents, other scripts and long
  numbers. With 20,000 alerts and the case table open, sorted and searched, no step took a second.
- **The browser.** Storage that's blocked or cleared, a plain http address, a frozen tab, touch, double
  taps, the keyboard, dark mode, high contrast, and widths from 320 to 1440 pixels.

### Bugs

1. **"Start over" promises an undo that loading a file takes away, and the work is lost.**
   - *Input:* On a fresh page, press "Retire it", "Keep it" and "Review 8". Press "Start over", and
     confirm. Its question says "You can undo it until the page is reloaded or another tab saves."
     With no reload and no other tab, load the ticket's wait.csv.
   - *Right answer:* What the question says is true, since someone agrees to lose their work on the
     strength of it. README.md says that loading or removing a file clears the undo history, but the
     page gives no warning of that, in this question or when a file is loaded.
   - *What it did:* Undo is disabled, and the switch, the kept rule and the 8 reviews are gone for
     good. "Remove file" ends the undo too. So does starting over on a file and loading a newer one.
2. **On a phone or an upright tablet, the table of a rule's cases can't be paged.**
   - *Input:* On a fresh page at 390 by 800 or 820 by 1180, tap the name "Spend tripled", then
     "Case by case", and scroll to the very end.
   - *Right answer:* All 147 of the rule's cases can be reached, as on a wide screen.
   - *What it did:* The table has "1–10 of 147", but the inspector covers every page button and "Rows
     per page", and the page scrolls no further. Closing the inspector lets go of the rule, so the
     table has all 1,848 cases again.

### For the owner to decide

I saw each of these. The worst is first.

1. **One unreviewed case hides that a rule is the only cover for a proposal.** With just P1's rows,
   "Burst" is proposed with "“Callback” then has to stay, as its cover." Add U1, and that line goes.
   "Burst" is still safe, while "Callback" is "Awaits review: No confirmed fraud needs it".

       case,rule,hour,verdict,type,loss,minutes
       P1,Burst,0,fraud,IRSF,9000,
       P1,Callback,0,fraud,IRSF,9000,
       U1,Callback,0,,,,

   That's true until "Burst" is off, and the page then says "Needed". But a team that reads this screen,
   and clears U1 in its own system, could retire both and lose the $9,000. Should the cover be named?
2. **Delays add up from one file to the next.** A, B and C catch a fraud at hours 0, 6 and 12. Accept
   6 h, and retire A. If the team really retires it, the next export has only B and C, and B is
   proposed as "up to 6 h later". That's 12 h later than before. README.md says that a newer file is
   judged afresh, and also that small delays can't add up. Should the page say when a rule that's off
   has left the file?
3. **A tick lapses with no notice if a newer file respells its type.** Load wait.csv, accept 6 h and
   tick "IRSF". Load it with "Irsf", and "Velocity" is proposed, though it delays P1. Names match
   exactly, as README.md says. Should loading say which choices no longer apply?
4. **A review can say "found no fraud" when it found some,** in a tab that missed another's change of
   month. December's "Review 8" says that, in place of "found fraud in 4, worth $25,115". I saw it only
   by planting a save that the tab doesn't hear, as saving.tests does. A frozen tab caught up in time,
   and so did one that came back by the Back button.
5. **"See the cases" doesn't single out those that are too late.** In December, accept 24 h, take every
   proposal and tick "SIM box". The warning counts 4 frauds and 5 unreviewed cases, but none is on the
   table's first page, and a delay that's accepted has the same "Caught later". Should they come first?
6. **In high contrast, "Safe to retire" and "Needed" are the same ring** on the switchboard, and the
   charts have figures but no bars. The rule table still has the marks in words.
7. **Smaller things.** Escape in a table's filter menu closes the inspector, and so lets go of the rule
   whose cases were listed. Shift+Tab can put the focus on a switch that's hidden under the totals.
   "Remove file" erases every key that starts with "file.", even another page's on the same site.

## 2027-01-09, of 8efb475: no bug found

I read the Stet code, apart from the tests and the made-up stories, and drove the built page in
Chromium.

- **The proved rules, on the page.** Plans, marks, "safe", the counts of fraud missed and later, and
  the warning's count of frauds all agreed with a model written apart from the code. That was over 50
  random files and 500 random steps in two tabs, with ties, ticks, keeps, reloads and newer files.
- **The release before the ticks.** With nothing ticked, its proposals and marks are the same in all
  three months at all four delays. What it saved loads. A tab that's still on it doesn't erase a tick,
  and says that it can't save.
- **Files.** Stray quotes, byte-order marks, other encodings, odd numbers, two files joined, a file
  cut short, and names with markup, emoji, punctuation or line breaks, also in the search and filters.
  Fourteen shapes of up to 10 MB each loaded or were refused in about a second or less.
- **Saved work.** A full storage, the Back button, and replacing or removing a file while another tab
  has a rule, a bar and a case open.
- **Controls.** Double clicks on buttons that move, and 60-character names at 1440 and 390 pixels.

### For the owner to decide

I saw each of these. The page does what README.md or the ticket allows, but a user could be hurt.
The worst is first. Each file has the usual header, unless one is shown.

1. **Two stray quotes in an ignored column hide the rows between them, and a needed rule is then
   called safe.** This loads as "1 alert", and "Geo" is proposed: "It fires on no fraud, and on no
   unreviewed case." Without the first quote it's 3 alerts, and "Geo" is "Needed" for the $9,000.

       case,rule,hour,verdict,type,loss,minutes,note
       F1,Geo,0,false alarm,,,30,"call back
       P1,Geo,1,fraud,IRSF,9000,,
       F2,Geo,0,false alarm,,,20,tablet 10"

   That's valid CSV with a note of three lines, so it takes an export that doesn't escape its quotes.
   The count of alerts is the only sign. Should the page say when a cell spans lines?
2. **A tick stops counting while a file has no confirmed fraud of its type, though it has unreviewed
   cases.** Load the ticket's wait.csv, accept 6 h and tick "IRSF". Load it again with P1 and P2
   unreviewed. "Velocity" is proposed and is "safe together" once retired, though P1 is seen 3 h later.
   Load wait.csv again, as if they'd been reviewed: it's "not safe", with 1 fraud that can't wait
   caught later. The ticket says that such a tick isn't counted, but this is the harm that README.md's
   first open question guards against. Should a remembered tick still protect unreviewed cases?
3. **A wrong loss can load with no warning.** `P1,Geo,1,fraud,IRSF,1,200` loads as a loss of $1, if the
   export leaves off the blank minutes. README.md says that a comma in a loss makes a bad row, but
   this row isn't longer than the header, and a fraud's minutes are ignored. Likewise a file that's cut
   short at `P1,Geo,1,fraud,IRSF,90` loads as $90, and one cut at `B,Geo,1` has B as unreviewed.
   Should a short row, or a fraud with minutes, get a warning?
4. **"Make it safe" may leave a kept rule off, and bring back its twin.** In wait.csv with "None",
   keep "Burst", and switch off "Burst" and "Callback". It brings back "Callback". Should it prefer the
   rule that's kept?
5. **"No more can safely go" may come at about half of the saving that's possible.** Say A and B catch
   one fraud, A and C catch another, all at hour 0, and their own false alarms take 60, 54 and 54
   minutes. The plan retires A and ends at 1.0 h, while B and C are safe together and save 1.8 h. The
   owner chose a greedy plan, but only README.md says so. Should the page?
6. **"List" doesn't follow a tick.** Add `U1,Credit,0,,,,` and `U1,Spend,3,,,,` to wait.csv, accept
   6 h, tick "Wangiri", press "List 1" and untick. The table still shows U1 under "Holding up Credit",
   though "Credit" is back in the plan.

Two gaps that README.md names are as it says. Of two tabs that save at the same instant, one loses
its change, and at 20 ms apart neither did. After a newer file that couldn't be stored, a reload shows
the older one, under its own name.
