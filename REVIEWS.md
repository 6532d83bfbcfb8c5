# Reviews

## January 9, 2027, of 18b92ff

I read all of the program, and tried the page in test tabs and as built, in Chromium: printing to
PDF, odd numbers and dates, changes and Undos on later days, two tabs, a full store, replacing a bus
and getting it back, a phone, and 100 jobs (a second or less for each step). I found nothing wrong
in the ladder, the yearly costs, a bill's sum or the cards' miles and hours.

Below, each case starts afresh on March 1, 2027, and a date with no year is in 2027. Bus 9 is the
tests' small bus: 100 miles and 10 hours a day, with Oil (9,000 mi or 800 h), Brakes (15,000 mi or
12 months) and Major (10 months).

### Bugs, worst first

**1. The Print button leaves visits off the paper, with no sign of it.**

- Input: give Bus 9 a base of 7 days, press **Set the dates**, and press the toolbar's **Print**.
- Right: all 53 visits, up to Feb 28, 2028. README.md: "Paper and the spreadsheet have all of them."
- Seen: the PDF has 25, and ends at Aug 16, before the C service. From the table's third page it has
  just the last 3. The screen then shows all 53, and a second press prints them all. Any plan with
  over 25 visits has more than one page.
- To see it: the browser's own printing (`Page.printToPDF`, or `set_printing` in a test) has all 53,
  so press the button itself. I used `chromium --ozone-platform=headless --kiosk-printing`, with
  Save as PDF as the printer. Plain `--headless` makes no PDF from the button.

**2. After Set the dates, heavier use is forgotten if there was no ladder meanwhile, and jobs are
listed past their limits.**

- Input: press **Set the dates** for Bus 9. On Mar 2, add a job of 150 miles and $5, and change Miles
  a day to 200. The page says that no ladder can keep up. On Apr 1, remove that job and go back to
  100.
- Right: no dates. At 200 miles a day, Oil could wait 45 days and Brakes 75, and README.md says that
  "until it's next done, a job keeps the shortest limit that it has had". The same steps from a
  service record do give Apr 15 and May 15.
- Seen: the old dates, with no warning. Oil is on May 15, at about 10,500 of its 9,000 miles, and
  Brakes on Jul 29, at about 18,000 of 15,000. That breaks rule 1.

**3. An Undo on a later day gives a bus the limits of a different bus.**

- Input: choose the Intercity coach example, press **Set the dates** and save it to a file. In a
  fresh browser, press **Set the dates** for Bus 9. On Mar 11, open the coach's file and choose
  **Replace it**. Leave the page open, and on Mar 12 press Undo.
- Right: Bus 9 as it was, with its next visit on May 15 (A, $300). None of its figures has changed,
  and it has missed no visit.
- Seen: "There are no dates, since this plan would leave Major for 300 days, and it can only wait
  23." Major can wait 303, and 23 is the coach's Safety inspection. It's still so after a reload.
  **Catch up** then blames "an earlier, shorter limit" for all three jobs, and lists the $1,400 C
  service for Mar 24, 23 days after the last one.

**4. After Set the dates, an Undo on a later day forgets a visit that was listed, and Catch up
charges for it again.**

- Input: press **Set the dates** for Bus 9. On Dec 26, the day of its C service, change its name.
  Leave the page open, and on Dec 27 press Undo.
- Right: the old name, with the next visit still on Mar 10, 2028. The plan never changed, and
  README.md says that "each listed visit is taken to have been made once its day is over".
- Seen: "There are no dates, since this plan would leave Major for 600 days". **Catch up**, which
  says that it goes by "the visits that were listed before", has Major last done on Mar 1, marks
  Brakes overdue and lists another $1,400 C service for Dec 27. The city example loses its dates in
  the same way, for a name that's changed on Apr 2 and undone on Apr 3.

### For the owner to decide

Each of these follows a rule in README.md, but could hurt a user. All were seen on the page.

1. **Should a mistaken Set the dates be undoable the next day?** The city example has Engine service
   on Feb 20, 2026, due Mar 27, and its other jobs on Feb 15. Press **Set the dates**, which asks
   nothing, and Undo on Mar 2. Every job now reads as done on Mar 1, in the form too, and Engine
   service isn't due until Apr 4, 2028.
2. **Should an overdue job count as done overnight?** Bus 9's Brakes, last done on Sep 1, 2026, is
   marked overdue and listed for today. On Mar 2 the mark is gone and it's due on Jul 29, though
   nobody said that the bus came in. A record that's entered in the evening would always do this.
3. **Should saving an unchanged record give back miles that were run?** Bus 9 had every job on Mar 1,
   and does 200 miles a day until Mar 31, and then 100. Oil is due on Apr 15. Open the record and
   save it untouched, and Oil is listed for May 15, at 10,500 of its 9,000 miles.
4. **Should a job use a larger job's readings from the same day?** Bus 9 is at 52,500 miles, and had
   Major on Jan 15 at 43,000. With Oil's line blank, Oil is overdue. With Jan 15 typed there and no
   reading, it's due on Apr 5, though it has done 9,500 of its 9,000 miles. This is also what
   trusting the daily use can cost.
5. **Should a limit that's tightened count the heavier use before it?** A bus's one job has a limit
   of 9,000 miles. Set the dates at 200 miles a day. On Mar 31, change to 100 a day and a limit of
   6,000, and press **Catch up**. The 6,000 have been run, but the job is listed for Apr 15, at 7,500.
6. **Should a working bus's cards say that they don't apply yet?** Bus 9's record has 14,000 miles on
   Brakes, so 1,000 are left. The cards still say 7,500 mi for A and 15,000 for B, and nothing on the
   page says that a busy bus can't go by them until it has had each job.
7. **Is the rounding down that README.md asks about worth its cost?** A bus does 10 hours a day, and
   its one job has a limit of 40. The card says "Due every 4 days, or 25 h". Going by that takes 146
   visits a year, where the page counts and prices 91.3.
8. **Should an added job count from the start?** Ten days after **Set the dates**, add Belts to Bus
   9, at 12 months. It's first listed for Dec 26, though the page has no idea how old the belts are.
9. **Should a working bus keep its own visits while another is open?** Bus 9 has a B service listed
   for Mar 14. Replace it with an example that day, and Undo on Mar 15. Brakes is overdue and the
   $600 visit is listed again, where a saved file counts the visits that have passed as made.

### What README.md called proved

I made four slips at once in a scratch copy, and `stet prove` still proved all 160 claims: a
catch-up's total was $0, the table and the spreadsheet left catch-ups out of their bills, every due
day reached the visits 30 days late, and a chosen first day was ignored. README.md now says that
those steps are only tested.
