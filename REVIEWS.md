# Reviews

## January 9, 2027, of 18b92ff

I read all of the program, and tried the page in test tabs and as built, in Chromium: printing to
PDF, odd numbers and dates, changes and Undos on later days, two tabs, a full store, replacing a bus
and getting it back, a phone, and 100 jobs (a second or less for each step). I found nothing wrong
in the ladder, the yearly costs, a bill's sum or the cards' miles and hours.

Below, each case starts afresh on March 1, 2027, and a date with no year is in 2027. Bus 9 is the
tests' small bus: 100 miles and 10 hours a day, with Oil (9,000 mi or 800 h), Brakes (15,000 mi or
12 months) and Major (10 months).

### Bugs, worst first

**1. The Print button leaves visits off the paper, with no sign of it.**

- Input: give Bus 9 a base of 7 days, press **Set the dates**, and press the toolbar's **Print**.
- Right: all 53 visits, up to Feb 28, 2028. README.md: "Paper and the spreadsheet have all of them."
- Seen: the PDF has 25, and ends at Aug 16, before the C service. From the table's third page it has
  just the last 3. The screen then shows all 53, and a second press prints them all. Any plan with
  over 25 visits has more than one page.
- To see it: the browser's own printing (`Page.printToPDF`, or `set_printing` in a test) has all 53,
  so press the button itself. I used `chromium --ozone-platform=headless --kiosk-printing`, with
  Save as PDF as the printer. Plain `--headless` makes no PDF from the button.

**2. After Set the dates, heavier use is forgotten if there was no ladder meanwhile, and jobs are
listed past their limits.**

- Input: press **Set the dates** for Bus 9. On Mar 2, add a job of 150 miles and $5, and change Miles
  a day to 200. The page says that no ladder can keep up. On Apr 1, remove that job and go back to
  100.
- Right: no dates. At 200 miles a day, Oil could wait 45 days and Brakes 75, and README.md says that
  "until it's next done, a job keeps the shortest limit that it has had". The same steps from a
  service record do give Apr 15 and May 15.
- Seen: the old dates, with no warning. Oil is on May 15, at about 10,500 of its 9,000 miles, and
  Brakes on Jul 29, at about 18,000 of 15,000. That breaks rule 1.

**3. An Undo on a later day gives a bus the limits of a different bus.**

- Input: choose the Intercity coach example, press **Set the dates** and save it to a file. In a
  fresh browser, press **Set the dates** for Bus 9. On Mar 11, open the coach's file and choose
  **Replace it**. Leave the page open, and on Mar 12 press Undo.
- Right: Bus 9 as it was, with its next visit on May 15 (A, $300). None of its figures has changed,
  and it has missed no visit.
- Seen: "There are no dates, since this plan would leave Major for 300 days, and it can only wait
  23." Major can wait 303, and 23 is the coach's Safety inspection. It's still so after a reload.
  **Catch up** then blames "an earlier, shorter limit" for all three jobs, and lists the $1,400 C
  service for Mar 24, 23 days after the last one.

**4. After Set the dates, an Undo on a later day forgets a visit that was listed, and Catch up
charges for it again.**

- Input: press **Set the dates** for Bus 9. On Dec 26, the day of its C service, change its name.
  Leave the page open, and on Dec 27 press Undo.
- Right: the old name, with the next visit still on Mar 10, 2028. The plan never changed, and
  README.md says that "each listed visit is taken to have been made once its day is over".
- Seen: "There are no dates, since this plan would leave Major for 600 days". **Catch up**, which
  says that it goes by "the visits that were listed before", has Major last done on Mar 1, marks
  Brakes overdue and lists another $1,400 C service for Dec 27. The city example loses its dates in
  the same way, for a name that's changed on Apr 2 and undone on Apr 3.

### For the owner to decide

Each of these follows a rule in README.md, but could hurt a user. All were seen on the page.

1. **Should a mistaken Set the dates be undoable the next day?** The city example has Engine service
   on Feb 20, 2026, due Mar 27, and its other jobs on Feb 15. Press **Set the dates**, which asks
   nothing, and Undo on Mar 2. Every job now reads as done on Mar 1, in the form too, and Engine
   service isn't due until Apr 4, 2028.
2. **Should an overdue job count as done overnight?** Bus 9's Brakes, last done on Sep 1, 2026, is
   marked overdue and listed for today. On Mar 2 the mark is gone and it's due on Jul 29, though
   nobody said that the bus came in. A record that's entered in the evening would always do this.
3. **Should saving an unchanged record give back miles that were run?** Bus 9 had every job on Mar 1,
   and does 200 miles a day until Mar 31, and then 100. Oil is due on Apr 15. Open the record and
   save it untouched, and Oil is listed for May 15, at 10,500 of its 9,000 miles.
4. **Should a job use a larger job's readings from the same day?** Bus 9 is at 52,500 miles, and had
   Major on Jan 15 at 43,000. With Oil's line blank, Oil is overdue. With Jan 15 typed there and no
   reading, it's due on Apr 5, though it has done 9,500 of its 9,000 miles. This is also what
   trusting the daily use can cost.
5. **Should a limit that's tightened count the heavier use before it?** A bus's one job has a limit
   of 9,000 miles. Set the dates at 200 miles a day. On Mar 31, change to 100 a day and a limit of
   6,000, and press **Catch up**. The 6,000 have been run, but the job is listed for Apr 15, at 7,500.
6. **Should a working bus's cards say that they don't apply yet?** Bus 9's record has 14,000 miles on
   Brakes, so 1,000 are left. The cards still say 7,500 mi for A and 15,000 for B, and nothing on the
   page says that a busy bus can't go by them until it has had each job.
7. **Is the rounding down that README.md asks about worth its cost?** A bus does 10 hours a day, and
   its one job has a limit of 40. The card says "Due every 4 days, or 25 h". Going by that takes 146
   visits a year, where the page counts and prices 91.3.
8. **Should an added job count from the start?** Ten days after **Set the dates**, add Belts to Bus
   9, at 12 months. It's first listed for Dec 26, though the page has no idea how old the belts are.
9. **Should a working bus keep its own visits while another is open?** Bus 9 has a B service listed
   for Mar 14. Replace it with an example that day, and Undo on Mar 15. Brakes is overdue and the
   $600 visit is listed again, where a saved file counts the visits that have passed as made.

### What README.md called proved

I made four slips at once in a scratch copy, and `stet prove` still proved all 160 claims: a
catch-up's total was $0, the table and the spreadsheet left catch-ups out of their bills, every due
day reached the visits 30 days late, and a chosen first day was ignored. README.md now says that
those steps are only tested.

## January 9, 2027, of 476878a

A second review of the same code, looking where the first didn't. I used the built page in Chromium,
with real keys and clicks. I tried changing **Included in** after a record, a form left open beside
another tab, a wrong clock and other time zones, Ctrl+Z, and leaving a base and going back to it.

I found nothing wrong with five-digit years, huge readings, odd job names in the spreadsheet, a saved
bus that's cut short, printing in dark mode or straight after typing a figure, or the due days on a
phone. None of 323 bus files, each with one value made odd, stopped the page. I didn't try the first
review's bugs again, or check what README.md calls proved.

Cases start as above. "The usual record" for Bus 9 has Major on Dec 1, 2026, Oil on Feb 1 and Brakes
on Oct 15, 2026, so Brakes is due on Mar 14.

### Bugs, worst first

**5. A job that's taken out of a larger one loses what was entered for it, and gets the larger
job's date and readings.**

- Input: give Bus 9 a record of 52,500 miles today, Major on Feb 15 at 51,100, Oil on Dec 1, 2026 at
  43,000, and Brakes on Feb 15. Then find that Major doesn't change the oil after all, and set Oil's
  **Included in** to "No larger job". Open **Already in service**, and save it.
- Right: the form has Dec 1, 2026 and 43,000 for Oil, as it did just before the change. README.md:
  "The form shows what was entered for a job, and not the record that it took from a larger one."
  Saving it makes Oil overdue and lists it today, as happens if Oil was never included.
- Seen: the form has Feb 15 and 51,100, which nobody entered for Oil, and saving stores those in
  place of the real ones. Oil has done 9,500 of its 9,000 miles, has no mark, and is listed for
  May 1, at about 15,600.

**6. A record's form that's left open is saved onto a different bus, or over a newer record.**

- Input: make a file for Bus 10, with Bus 9's jobs, and with Major on May 10, Oil on Dec 20 and
  Brakes on Oct 5, all in 2026. In a fresh browser, give Bus 9 the usual record, and open its form
  again. In a second tab, open Bus 10's file and choose **Replace it**. Go back to the first tab, and
  press **Save the record**.
- Right: a refusal, as the form already gives when a job has changed elsewhere. Bus 10 keeps its own
  record, with Major due on Mar 9 and done on Mar 4.
- Seen: it saves with no warning, and Bus 10 has Bus 9's dates. Its Major is listed for Aug 11, five
  months past its limit. The form doesn't name its bus, and a fleet's buses have the same jobs.
- With one bus, too: leave the form open, and in the second tab correct Brakes to Sep 1, 2026, which
  is overdue. Saving the first form puts Oct 15 back, and the overdue mark goes.

**7. One change while the computer's date is wrong wipes a working bus's record, and the page then
makes up another.**

- Input: give Bus 9 the usual record. Set the computer's clock back a year, reload, and change the
  bus's name. Put the clock right, and reload.
- Right: the usual record, with Brakes due on Mar 14. That's what comes back if nothing is changed
  meanwhile, and a name has nothing to do with it.
- Seen: every job was last done on Dec 26, 2026, in the form too, though there was no such visit.
  Brakes is listed for May 25, at about 22,200 of its 15,000 miles, with no warning. Pressing Undo
  straight after the change doesn't help.
- A clock that's ahead loses visits. On Mar 20, change the name with the year set to 2028, and put it
  right. The visit of Mar 14 is forgotten, Brakes is overdue, and the $600 is listed again.
- The clocks needn't be wrong. A record of Major and Brakes done on Mar 2, saved to a file in Sydney
  and opened an hour later in Los Angeles, has "no record" for every job, and a $1,400 visit that day.

### For the owner to decide

All were seen on the page.

10. **Should Ctrl+Z in a date change a figure that's off the screen?** In a window 900 pixels wide,
    enter 200 for Bus 9's Miles a day. Type Mar 5 in "Every job is done on", and press Ctrl+Z. The
    date stays, and the browser puts 100 back in Miles a day, out of sight. The plan doesn't change
    until the next click, on **Set the dates**, which saves the 100. Oil is then listed for May 19,
    at 15,000 of its 9,000 miles.
11. **Should looking at another base move a working bus's dates for good?** Give the city example
    the record of the last ticket's case 7. On May 10, enter a base of 37 and press **Use the
    cheapest**. The plan is as it was, but every date is a day later, with nothing to say so.
    Likewise, with the usual record and Mar 10 chosen for Bus 9's first visit, typing 1000 miles a
    day and then 100 moves that visit to Mar 14.
12. **Should it be possible to hold on to the base that's the cheapest today?** README.md says that
    "a chosen base is used for as long as every job can wait for it", but choosing the cheapest one
    lets go. For Bus 9, enter 56 and then 75, and press **Set the dates**. On Jun 1, an off-road cost
    of $5,000 moves the base to 80 and takes the dates away. **Keep visits on one weekday** also
    drops a chosen 56 for 70, though 56 is eight weeks. A test expects both, and README.md has neither.

## What came of these

Bugs 1, 2, 5, 6 and 7 are fixed. Bugs 3 and 4 are still there, and README.md says how to get the
dates back. On all twelve questions the owner kept what the page does, and README.md warns of those
that can leave a job late.
