# Fewer Visits to the Garage

This page plans a bus's maintenance. Oil, brakes and filters fall due in miles, engine hours and
months, so a bus can be in the garage every week. A lead mechanic enters the jobs, and the page
merges them into a few services that repeat. It gives their dates and bills, and weighs fewer visits
against parts that are changed early.

It runs in the browser, with no server. It's written in Stet, whose pages are experimental, and has
only been tried in Chromium.

    stet run --watch       # serves it at http://127.0.0.1:8080
    stet prove             # proves the claims
    stet test --scripts    # runs the tests, some of them in Chromium
    stet release           # writes the site to site/dist

## Its words

- The **base interval**, or base, is the number of days from one visit to the next.
- A **rung** is a number of days at which some jobs are done, such as every 150. The lowest rung is
  the base, and together they make the **ladder**.
- A **service** does the jobs on one rung and all those below it. A is the smallest, then B, and so
  on. One **turn** of the ladder runs from one largest service to the next.
- A **working bus** is one that's already in service, with its jobs at different ages. Its
  **record** says when each was last done.
- A **catch-up** is a job that's added to one of a working bus's first visits, because it can't wait
  for its own rung to come round.

## An example

1. Open the page, choose **New bus**, and then **Start with no jobs**.
2. Name it Bus 9. Enter a busy day's use, which here is 100 miles and 10 engine hours, 7 days a
   week. Enter 100 as the off-road cost, which is what it costs to do without the bus for a visit.
3. Use **Add a job** for each of these. The last column is what the form makes of the limits.

   | Job name | Miles  | Engine hours | Months | Price | Included in   | Can wait |
   |----------|--------|--------------|--------|-------|---------------|----------|
   | Major    |        |              | 10     | 1,000 | No larger job | 303 days |
   | Oil      | 9,000  | 800          |        | 200   | Major         | 80 days  |
   | Brakes   | 15,000 |              | 12     | 300   | No larger job | 150 days |

4. The page says "4.9 visits a year, instead of 7.2". It has picked the cheapest base, which is 75
   days. That costs $3,163 a year, of which $70 is useful life thrown away, and saves $215. Each
   service has a card.

   | Service | Due every | Or, if sooner        | Jobs                         | Bill   |
   |---------|-----------|----------------------|------------------------------|--------|
   | A       | 75 days   | 7,500 mi or 750 h    | Oil                          | $300   |
   | B       | 150 days  | 15,000 mi or 1,500 h | Brakes and Oil               | $600   |
   | C       | 300 days  | 30,000 mi or 3,000 h | Major, Brakes, and Oil, free | $1,400 |

5. Try a **Base interval** of 80. That takes 4.6 visits a year, and costs $791 more. Press **Use the
   cheapest** to go back.
6. Under **Every job is done on**, enter March 1, 2030, and press **Set the dates**. The visits are
   Mar 1 (C), May 15 (A), Jul 29 (B), Oct 12 (A) and Dec 26 (C), to print or download.

For a working bus, choose **Already in service** in the last step, and enter its record. The buses
under **New bus** are examples too, with made-up figures.

## The rules

### Limits

**No job is scheduled past whichever of its limits comes first.** Part days are dropped, days off
are taken to fall as badly as they can, and months are as short as the calendar makes them, so one
is 28 days. If a single day's use overruns a limit, the page says so and draws no ladder. A year is
365 days, a limit over twenty years away counts as twenty, and a bus has at most 100 jobs.

### The ladder

**Every job's interval is an exact multiple of the base interval.** The job with the soonest limit
is done at every visit, and each other job waits for the highest rung that it can.

Each rung is also a multiple of the one below, which gives a few services in a short pattern, and
costs money. On 200 generated buses of up to ten jobs, with no packages of jobs, free multiples of
the base saved 7% at the median and 15% at most. The examples lose only 1% or 2%. But jobs of $100,
$600 and $900, due at 30, 60 and 90 days with $100 visits, cost $11,558 a year here and $9,733 at
their limits.

The plan follows the cheapest base unless you choose another, so a change can move it. Choosing the
one that's the cheapest today doesn't hold it. Any other is used whenever it fits, and while it
doesn't, the page says so and uses the cheapest. **Keep visits on one weekday** allows only whole
weeks, unless a job can't wait a week. Switching that on or off drops any chosen base.

### Bills and costs

**A large service that includes a smaller one never charges for both.** A visit pays once for time
off the road and at most once for each job, and a job is free when one that includes it is done,
even in a catch-up. A job is included directly in at most one other, which has to cost more.

- A job that costs less than those in it is a discounted package, and may be cheaper done sooner.
  The page points it out and doesn't move it, and names a shorter limit only if that's sure to save.
- Life thrown away is a job's price times the share of its limit that was left. A larger job counts
  only what it adds to the jobs in it.
- The cost "with no ladder" does each job on the day that it's due, and jobs that meet share a
  visit. If those visits take over a century to repeat, the figure is an estimate from the first
  century.

### A card's miles and hours

These are round figures to call the bus in by, counted from the last visit that did that service or
a larger one. **Each service's are the same multiple of A's as its days are.** They follow the plan,
but not a record. They aren't saved, and they alter nothing else.

A's figure is the base interval, times the daily use, times the days it runs a week, divided by 7.
That's rounded to the nearest 500 miles or 25 hours, and a half goes up, but it's rounded down where
going up would put any job past its limit. Under 500 miles or 25 hours, it just loses its fraction.
A meter is left off every card if no job has a limit on it, or A's figure is 0.

Rounding down can mean more visits than the page prices. At 10 hours a day, a limit of 40 gives a
card of 4 days or 25 hours, and going by the hours takes 146 visits a year in place of 91.3.

### The dates

The dates run for a year or one turn of the ladder, whichever is longer. They begin at the start or
at a working bus's first visit, or today if that's later. Paper and the spreadsheet have them all,
though paper has only the part of a long ladder's drawing that's on the screen, of up to 72 visits.
The spreadsheet has four columns, and puts "(catch-up)" after each job that's caught up.

**A listed visit is taken to have been made once its day is over.**

**Until it's next done, a job keeps the shortest limit that has stood overnight,** since lighter use
doesn't give back the miles that have been run. That holds with or without a ladder, and through an
Undo, even for a job that the Undo brings back. The limit that a job had when a record was saved
counts too. A figure that's put right on the day it was typed leaves no limit behind.

After **Set the dates**, a change of plan, or a start that's already past, may make a job's next
visit too late. The page then names the job and holds the dates back. **Catch up** makes it a
working bus, from the visits and limits that the page knows of, and **It has kept to this plan**
overrules the page. A job that's added counts from the start, in **Catch up** and the record's form
too.

### A working bus's record

**Counting from its record, no job is left past its due day,** however the plan changes.

- The record has today's odometer and engine hours, and each job's last date with both readings
  then. Readings are whole numbers, and anything may be blank. A future date is refused, and so is a
  job's reading with no date, or one where today's is missing or lower.
- Given a meter's two readings, what's left of that limit is turned into days from today. Any other
  limit counts from the job's date. A job that has no record, such as a new one, is due today. So is
  one with nothing left of a limit, though it's only overdue once it's past that.
- As the form is saved, a job takes the record of any that includes it, at any depth, if that's
  later or it has none. Changing **Included in** afterward doesn't give it another, or take that one
  away, until the form is saved again.
- The form reopens with what was entered for each job, even a blank, or with its last listed visit
  since. It never shows a record that was taken from a larger job, so correcting that one corrects
  both. On a later day, today's readings are blank.
- Saving the form starts afresh from what it says, and **Set the dates** drops the record.
- The form is refused, and keeps what was typed, if the bus has changed in any way since it was
  opened. Passing days, and another tab that only looks, aren't a change.

### Joining the ladder

**A working bus's visits are exactly one base interval apart,** and from the first largest service
on they're the plain ladder.

- The first visit is from today to one base interval away, and no later than any due day. It may be
  any visit of the ladder's pattern. Each visit does its whole service, and catches up any job
  that's due before the next, with the jobs that it includes.
- The page picks the cheapest way in, from the first day that you choose, if you do. A way in costs
  its bills up to and including the first largest service, less the ladder's daily cost for each day
  until then. Ties go to the later first visit, and then to the later largest service.
- The bus joins again, from that day, if a change adds a job, alters the base or an interval, or
  leaves a job's listed visit after its due day. Passing days and other changes never move the
  dates. Trying another base or daily use and then going back can move them for good, unless it's by
  Undo.
- A chosen day stays for as long as it's allowed, or until the form is saved. Choosing one after
  visits have passed joins the ladder again.

### Changes, Undo and files

The bus is kept in the browser, and can be saved to a file. A file is refused if it has a field that
the page doesn't know, such as a misspelled limit. A job's unsaved form may be lost at a reload.

A figure takes effect at Enter, or when its field is left. If a click or a tap leaves it, the page
stays still until the release, and the control then acts as it would have after Enter, if the new
plan still has it. A drop-down list opens as it's pressed, so there the figure doesn't wait.

**New bus** and **Open** ask before they replace a bus, and offer to save it first, with any change
from another tab. They don't ask if it's exactly an example, the blank bus or the one coming in.

Undo takes back the last 100 changes, until the page is reloaded or another tab changes the bus. On
a later day, it can list and charge for a visit a second time.

- A working bus keeps the visits that were listed meanwhile, but not if another bus was open. It
  then has neither that bus's visits nor its own, which a saved file would have counted.
- After **Set the dates**, it forgets the visits that were listed since the change, and can take the
  limits of another bus that was open. If that wrongly holds the dates back, press **It has kept to
  this plan**, and not **Catch up**.

### A wrong clock

This covers only a bus with a record. **While today is earlier than the day of its last change,**
the page names both days and shows no due days or visits. The record and its past visits are kept,
whatever is changed, undone, saved to a file or opened, and the page carries on once that day comes.

- Only saving the record, or **Set the dates**, starts afresh from the earlier day. Undo and Redo
  carry no visits across such a start. Undo can still take back the saving of a record, and Redo
  returns it with its visits.
- If the plan is changed meanwhile, the bus is taken to have had the visits that were listed before.
  The change takes effect on the first day that the page is open with dates to show. Unless it was
  only to the bus's name, it's saved then, as that day's change.
- If that's after the day that was awaited, each job keeps the shorter of its old limit and its new
  one. A figure that's both entered and put back meanwhile leaves no limit.
- A clock that's ahead isn't noticed until it's put right. If the bus was changed meanwhile, its
  record then has to be entered again.

## What can leave a job late

The page gives no warning of these.

- **The page trusts the daily use.** If the bus does more, its jobs are really due sooner.
- **A listed visit counts as made,** even for an overdue job. If the bus didn't come in, enter its
  record again.
- **A mistaken Set the dates** has to be undone on the same day. After that, Undo brings the record
  back with every job done on the day that was set.
- **Earlier heavy use is forgotten** when the record is saved, even unchanged, and doesn't count
  against a limit that's tightened. Enter a record with readings.
- **A job that has a date but no readings goes by the daily use,** and not by a larger job's
  readings from the same day. Enter them on its line too.
- **A card's miles and hours don't apply to a working bus** until it has had each job. Until then,
  go by the due days.
- **A job that's added after Set the dates counts from the start,** however old the part is.
- **A job that's taken out of a larger one** still has that one's record. Save the form again.
- **A job's form that's left open can be saved onto another bus** that has that very job, as when
  another tab has opened one. Check the bus's name first.
- **Ctrl+Z in a date field** can put back an old daily figure that's off the screen, and the next
  click saves it. Use the toolbar's Undo.
- **After Set the dates, a change while the clock is behind** forgets the visits and limits from
  after that day. The bus is then taken to have kept to the plan that it has once the clock is
  right.

## What's proved

These hold for every bus and list of jobs, at the daily use that was entered.

- A job's limit in days is the longest wait, up to twenty years, that stays within its miles, hours
  and months. Months count from whichever one is worst, with no leap days (`limits`).
- No two jobs share an id, and each costs more than any that it includes. Adding or changing one
  changes no other, and is refused by the list only for a price that's out of order or a full list.
  Removing one keeps the rest, and those in it stay inside whatever included it (`jobs`).
- There's a ladder for the bus and jobs that were entered, unless there are no jobs or one can't
  last a day. Just the bases that every job can wait for can be chosen, and a chosen one is used.
  Keeping to one weekday makes those and every interval whole weeks, if every job can wait a week
  (`plan`).
- The ladder has every job, at a multiple of the base that's within its limits, so none is ever
  overdue if all were fresh at the start. Each is on the highest rung that it, and any job that
  includes it, can wait for (`ladder`).
- A bill lists just the jobs that are due. Those inside a larger one that's due are due too, at any
  depth, and are free. The total is the others' prices plus one off-road cost (`bill`). Each rung
  has a service, and a visit gets the largest that's due, whose bill is exactly the day's (`plan`).
- A card's miles and hours are worked out, rounded and left off as above, and are within the mile
  and hour limits of every job on its rung (`call_in`).
- After **Set the dates**, the list has all of the ladder's visits for a year or a turn, in order,
  each with its service (`diary`). Between its first date and its last, no job waits too long. It's
  given just when every job's next visit is in time, going by the page's notes of the past
  (`diary_from_start`, `logbook`).
- When a later day comes after **Set the dates**, those notes have a limit for every job that's no
  longer than the one that stood overnight. Bringing a record up to today never moves its day back,
  whatever the clock says (`passing_days`).
- The due day that's worked out from a job's last date and readings is the last on which it's sure
  to be inside its limits (`due`). The day that's given is never later than that, or than a sooner
  one that was noted, except that an overdue job is due today (`record`).
- A working bus's first visit is on a day that the rules allow, and on the chosen day if that's one
  (`timetable`). Each job's next visit is no later than its due day. Visits are one base interval
  apart, each does a whole service, and from the first largest on they do nothing else
  (`diary_from_record`). That the list begins by every due day is checked on every call.
- A visit with a catch-up has each job at most once. If it does a large job, it does those inside
  it, at any depth, and they're free (`catch_up_schedule`). Its sums are those of any bill.
- The spreadsheet has a heading, and a row for each visit that it's given, with the date, service,
  total and every job. Just the jobs outside that service are marked as catch-ups. Names read back
  unchanged, apart from a `'` that keeps one from running as a formula (`spreadsheet`).
- **New bus** and **Open** only replace a bus if the page found no work to lose, or the answer was
  **Replace it**, or it was **Save it first** and the download has been started (`app`).

The proofs begin at the bus as it's stored, and take the page's notes of the past as true. The page
doesn't know what was really done, or of changes from before it began to keep those notes. Nor do
the proofs cover a call that stops with an error. Some sums and ranges, as in the search and the
yearly costs, are checked as the page runs, and so is a saved bus as it's read.

## What's only tested

- **No proof says that a job stays inside its limits through a change of plan.** Nearly all of the
  page's memory of visits and shortest limits is only tested. Generated buses of three and five jobs
  are driven against their own odometers, through changes, Undos, days with no ladder and a clock
  that's behind. Those tests also check that a working bus joins again just when it has to.
- **A working bus's steps are proved one by one, but joining them up isn't.** That covers handing
  the due days and a chosen day to the list, and a catch-up's charges to the table and the
  spreadsheet. It's also only tested which record a job takes, that no due day is needlessly soon,
  which limit and mark are shown, and that the list goes on in the ladder's order for a year.
- **That anything is the cheapest is only tested,** on generated sets of four to six jobs. The
  ladder is compared with every other whose jobs wait for their highest rungs, and with every nested
  schedule unless a package is pointed out. Each visit has to have a job, and a shorter limit that's
  named has to save money. The way in, its ties and its catch-ups are compared with every other.
- **The yearly figures** are tried on generated jobs and against sums done by hand, and those with
  no ladder against a bus that's driven day by day. The life thrown away in a discounted package has
  only a sum done by hand. The proofs' worst cases are held against the real calendar and weekdays.
- **All that the page reads, saves, draws and prints is only tested.** That includes the forms,
  today's date, the services' letters, which job a warning names, and whether there's work to lose.
  The tests read back Bus 9, which was worked out by hand, and try mistakes, Undo, files, two tabs,
  clicks that leave a field, a page left open for days and narrow screens. test/print.mjs prints the
  built page in three ways, and readme.tests follows the example above.

## The code

It's all in site/src. A `Sheet` is all that's saved of a bus, and views/ draws it.

| Subject              | Modules                                                                    |
|----------------------|----------------------------------------------------------------------------|
| The plan             | `limits`, `jobs`, `workload`, `ladder`, `bill`, `costs`, `search`, `plan`  |
| Figures beside it    | `own_clocks`, `bargains`, `call_in`                                        |
| The bus's past       | `past`, which compares `logbook` and `record`, and `due`                   |
| Joining the ladder   | `way_in`, `timetable`, `catch_up_schedule`, `in_service`                   |
| The dates            | `diary`, `diary_from_start`, `diary_from_record`, `spreadsheet`            |
| A sheet through time | `starting`, `passing_days`, `wrong_clock`, `undoing`, `history`            |
| What's typed         | `typed_numbers`, `job_draft`, `record_draft`                               |
| The page's state     | `garage`, `record_form`, `calendar`, `printing`, `pointer`                 |

Today's date comes through `calendar`'s port, so that a test can put the clock back. A field that
changes the sheet as it's left has to wait for `pointer`, or a click can be lost. That module uses
the browser's `Navigation` port only to click a button that was disabled when it was tapped.

A module's tests are beside it, and the page's are in views/, by subject. Their helpers are in
`samples`, `small_bus`, `working_bus`, `page_steps` and `views/diary_steps`. The `slow_` models, the
`driven_` buses' odometers and the spec functions repeat the rules on purpose, so don't merge them
with the code that they check.

The tables are extra/data_table, and the dialog, menu, toasts, tooltips, shortcuts, file button,
icons and undo history are Stet's too. These parts were left out.

- data_table's grid isn't used for the jobs or the record, since their fields are checked together
  and saved as a whole. The list of jobs, the ladder and the bills have nothing to sort.
- dialog's `confirm` has two answers, and the question before a bus is replaced has three.
- widgets/tabs would hide sections that are meant to be read and printed together.
