# Reviews

## 2027-01-09, of 8efb475: no bug found

I read the Stet code, apart from the tests and the made-up stories, and drove the built page in
Chromium.

- **The proved rules, on the page.** Plans, marks, "safe", the counts of fraud missed and later, and
  the warning's count of frauds all agreed with a model written apart from the code. That was over 50
  random files and 500 random steps in two tabs, with ties, ticks, keeps, reloads and newer files.
- **The release before the ticks.** With nothing ticked, its proposals and marks are the same in all
  three months at all four delays. What it saved loads. A tab that's still on it doesn't erase a tick,
  and says that it can't save.
- **Files.** Stray quotes, byte-order marks, other encodings, odd numbers, two files joined, a file
  cut short, and names with markup, emoji, punctuation or line breaks, also in the search and filters.
  Fourteen shapes of up to 10 MB each loaded or were refused in about a second or less.
- **Saved work.** A full storage, the Back button, and replacing or removing a file while another tab
  has a rule, a bar and a case open.
- **Controls.** Double clicks on buttons that move, and 60-character names at 1440 and 390 pixels.

### For the owner to decide

I saw each of these. The page does what README.md or the ticket allows, but a user could be hurt.
The worst is first. Each file has the usual header, unless one is shown.

1. **Two stray quotes in an ignored column hide the rows between them, and a needed rule is then
   called safe.** This loads as "1 alert", and "Geo" is proposed: "It fires on no fraud, and on no
   unreviewed case." Without the first quote it's 3 alerts, and "Geo" is "Needed" for the $9,000.

       case,rule,hour,verdict,type,loss,minutes,note
       F1,Geo,0,false alarm,,,30,"call back
       P1,Geo,1,fraud,IRSF,9000,,
       F2,Geo,0,false alarm,,,20,tablet 10"

   That's valid CSV with a note of three lines, so it takes an export that doesn't escape its quotes.
   The count of alerts is the only sign. Should the page say when a cell spans lines?
2. **A tick stops counting while a file has no confirmed fraud of its type, though it has unreviewed
   cases.** Load the ticket's wait.csv, accept 6 h and tick "IRSF". Load it again with P1 and P2
   unreviewed. "Velocity" is proposed and is "safe together" once retired, though P1 is seen 3 h later.
   Load wait.csv again, as if they'd been reviewed: it's "not safe", with 1 fraud that can't wait
   caught later. The ticket says that such a tick isn't counted, but this is the harm that README.md's
   first open question guards against. Should a remembered tick still protect unreviewed cases?
3. **A wrong loss can load with no warning.** `P1,Geo,1,fraud,IRSF,1,200` loads as a loss of $1, if the
   export leaves off the blank minutes. README.md says that a comma in a loss makes a bad row, but
   this row isn't longer than the header, and a fraud's minutes are ignored. Likewise a file that's cut
   short at `P1,Geo,1,fraud,IRSF,90` loads as $90, and one cut at `B,Geo,1` has B as unreviewed.
   Should a short row, or a fraud with minutes, get a warning?
4. **"Make it safe" may leave a kept rule off, and bring back its twin.** In wait.csv with "None",
   keep "Burst", and switch off "Burst" and "Callback". It brings back "Callback". Should it prefer the
   rule that's kept?
5. **"No more can safely go" may come at about half of the saving that's possible.** Say A and B catch
   one fraud, A and C catch another, all at hour 0, and their own false alarms take 60, 54 and 54
   minutes. The plan retires A and ends at 1.0 h, while B and C are safe together and save 1.8 h. The
   owner chose a greedy plan, but only README.md says so. Should the page?
6. **"List" doesn't follow a tick.** Add `U1,Credit,0,,,,` and `U1,Spend,3,,,,` to wait.csv, accept
   6 h, tick "Wangiri", press "List 1" and untick. The table still shows U1 under "Holding up Credit",
   though "Credit" is back in the plan.

Two gaps that README.md names are as it says. Of two tabs that save at the same instant, one loses
its change, and at 20 ms apart neither did. After a newer file that couldn't be stored, a reload shows
the older one, under its own name.
