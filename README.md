# Fewer Visits to the Garage

A maintenance calculator for a bus. Oil, brakes and filters fall due in miles, engine hours and
months, so the bus is always in the garage. This page merges them into one repeating ladder of A, B
and C services, and weighs fewer visits against parts that are changed early.

It runs in the browser, with no server. It's written in Stet, whose pages are experimental, and has
only been tried in Chromium.

    stet run --watch       # serves it at http://127.0.0.1:8080
    stet prove             # proves the claims
    stet test --scripts    # runs the tests, some of them in Chromium
    stet release           # writes the site to site/dist

## Using it

1. Change the example, or choose **New bus**. Enter a busy day's use, and what it costs to take the
   bus off the road. The examples' figures are made up.
2. Add each job with its limits and its price. If a larger job covers it, say so under **Included in**.
3. Read the ladder, each service's days, miles, hours and bill, and the useful life that each job
   throws away.
4. The cheapest base interval is picked for you. Choose another bar to trade money for fewer visits,
   or keep the visits to one weekday.
5. Give the date of a visit at which every job is done, and you get the dates of those that follow,
   to print or download. For a working bus, choose **Already in service** and enter its record.

The bus is kept in the browser, and can be saved to a file. Undo takes back the last 100 changes,
until the page is reloaded or another tab changes the bus. A file with an entry that the page
doesn't know, such as a misspelled limit, is refused.

A figure takes effect at Enter, or when its field is left. If a click or a tap leaves it, the page
stays still until the release. Then the figure takes effect, and then the control that was pressed
acts, as it would have after Enter. If the new plan hasn't got that control, nothing gets the click.
A drop-down list opens as it's pressed, so there the figure doesn't wait.

## The rules

1. **No job is scheduled past whichever of its limits comes first.** Part days are dropped, days off
   are taken to fall as badly as they can, and months are as short as the calendar makes them, so one
   is 28 days. If a single day's use overruns a limit, the page says so and draws no ladder.
2. **Every job's interval is an exact multiple of the base interval.** Each rung is also a multiple
   of the one below, so a large service always falls on a smaller one's day.
3. **A large service that includes a smaller one never charges for both.** A visit pays for each job
   at most once, and for time off the road once. A job is free when one that includes it is done.

The owner has settled these.

- **Each interval is a multiple of the one below,** to give a few lettered services in a short
  pattern. That costs money. On 200 drawn buses of up to ten jobs, with no packages, free multiples
  of the base saved 7% at the median and 15% at most. The examples flatter it, at 1% or 2%, and it
  can be worse: jobs of $100, $600 and $900, due at 30, 60 and 90 days with $100 visits, cost
  $11,558 a year here and $9,733 at their limits.
- **A discounted package is pointed out, and not moved.** If it costs less than the jobs in it, doing
  it sooner may be cheaper. The page names a shorter limit only where that's sure to save money.
- **New bus and Open ask before they replace a bus,** and offer to save it to a file first, with any
  change that another tab has made meanwhile. They don't ask if the bus is exactly an example, the
  blank bus or the one that's coming in. A job's form that isn't saved may be lost at a reload.
- **After Set the dates, a late change that would overrun a job gets no dates.** The page offers
  **Catch up**, which joins the ladder from the visits and limits that it knows of.
- **Paper has just the part of a long ladder's drawing that's on the screen,** of up to 72 visits,
  since the table has every date.
- **Choosing the base that's the cheapest today doesn't hold it.** The plan goes on following the
  cheapest, so a later change can move the base. Any other chosen base is used for as long as it
  fits. While it doesn't, the page says so and uses the cheapest. Switching **Keep visits on one
  weekday** on or off drops a chosen base, even one of whole weeks.

The brief left these open.

- The bus comes in at every base interval, so the job with the soonest limit is done at each visit.
- Each job waits for the highest rung that it can.
- **Keep visits on one weekday** allows whole weeks alone, unless a job can't wait a week.
- The dates run from today, or from the start if that's later, for a year or one turn of the ladder,
  whichever is longer. The spreadsheet has all of them, and so does paper, however printing is
  started.
- Each listed visit is taken to have been made once its day is over. After **Set the dates**, if the
  plan is then changed, or the start is already past, and a job's next visit would be too late, the
  page names the job and gives no dates. A job that's added counts from the start, and until it's
  next done, a job keeps the shortest limit that has stood overnight, with or without a ladder.
  **It has kept to this plan** overrules all that.
- After **Set the dates**, an Undo on a later day can wrongly hold the dates back. It forgets the
  visits that were listed since the change, and can take the limits of another bus that was open
  meanwhile. **It has kept to this plan** restores the dates.
- A job is included directly in at most one other, which has to cost more than it does.
- Life thrown away is a job's price times the share of its limit that was left. A larger job counts
  only what it adds to the jobs in it.
- "With no ladder" does each job on the day that it's due. Jobs that meet still share a visit. If
  the visits take over a century to repeat, they're averaged over the first, which is an estimate.
- A year is 365 days. A limit over twenty years away counts as twenty, and a bus has at most 100 jobs.

## A bus that's already in service

4. **Counting from its record, no job is left past its due day,** however the plan changes.
5. **No visit charges for a job twice,** or for both a job and one that includes it, even in a
   catch-up.
6. **Visits are exactly one base interval apart,** and from the first largest service on they're the
   plain ladder.

The owner has settled these.

- **The record** has today's odometer and engine hours, and each job's last date with both readings
  then. Readings are whole numbers, and anything may be blank. A future date is refused, and so is a
  job's reading with no date, or one where today's is missing or lower.
- **A job's due day.** Given a meter's two readings, what's left of that limit is turned into days
  and counted from today. Any other limit's days count from the job's date. **This trusts the daily
  use:** if the bus has done more than that since then, or goes on to, the job is really due sooner.
- A job takes the record of any that includes it, at any depth, if that's later or it has none. One
  that has no record, or is past a limit, is due today.
- **The first visit** is from today to one base interval away, and no later than any due day. It may
  be any visit of the ladder's pattern. Each visit does its whole service, and catches up any job
  that's due before the next visit, with the jobs that it includes.
- **The cheapest way in is picked,** from a chosen first day if there is one. Its cost is the bills
  up to and including the first largest service, less the ladder's daily cost for each day until
  then. Ties go to the later first visit, and then the later largest service.
- **A change that alters an interval, or would leave a job late, joins the ladder again** from that
  day. A new job has no record, and a chosen day stays if it's still allowed. Other changes, and
  passing days, never move the dates. Trying another base and going back, other than by Undo, can.
  Listed visits count as made, and a job keeps its shortest limit until it's next done.
- The form reopens with each job's latest record or visit. On a later day, today's readings are
  blank. Saving starts afresh from what it says, and **Set the dates** drops the record.
- A form isn't saved if the bus has changed in any way since it was opened, as in another tab. It
  says so, and keeps what was typed. Passing days, or a tab that only looks, aren't a change.
- Records are taken from larger jobs as the form is saved. A job that's added to a larger one later
  doesn't get its record, since it may not have been part of it then. Saving the form again says
  that it was.
- The form shows what was entered for a job, even a blank, or its last listed visit since. It never
  shows the record that a job took from a larger one, however **Included in** changes and even if the
  larger job is removed. So correcting the larger job's date corrects both.
- A job keeps the limit that it had when the record was saved, and any that has stood overnight. As
  after **Set the dates**, a figure that's put right on the day it was typed leaves no limit behind.
- A job is late if the visit that was listed for it would come after its new due day. Removing a job
  moves no date, unless that alters the base or another job's interval.
- A job with nothing left of a limit is due today, but isn't overdue.
- Saving the form drops a chosen day. Once visits have passed, choosing a day joins the ladder
  again.
- The dates run from the first visit, or from today if that's later. The spreadsheet keeps its four
  columns, and has "(catch-up)" after each job that's caught up.
- After **Set the dates**, a job that was added counts from the start, in **Catch up** and in the
  record's form too.
- An Undo on a later day that brings back a record keeps the visits that were listed meanwhile,
  unless they were another bus's. A job that it brings back keeps the limit that it would have had
  from any use that stood overnight, as it does after **Set the dates**.
- **While today is earlier than the day on which a working bus was last changed,** the page names
  both days and shows no due days or visits. The record and its past visits are kept, whatever is
  changed, undone, saved to a file or opened, and the page carries on once that day is reached. Only
  saving the record, or **Set the dates**, starts afresh from the earlier day.
- **A clock that's ahead isn't noticed until it's put right.** If the bus was changed meanwhile, its
  record then has to be entered again.

The page can't tell on which day a change was really made while the clock was behind, which left
these open.

- The bus is taken to have kept to the visits that were listed before, since no others were shown.
  The change takes effect on the first day that the page is open with dates to show. It's saved then,
  so that becomes the day of the last change, unless it was only to the bus's name.
- If that's after the day that was awaited, each job keeps the shorter of its old limit and its new
  one. A figure that's both entered and put back while the clock is behind leaves no limit.
- Undo can still take back the saving of a record, and Redo returns it with its visits. Undo carries
  no visits across a fresh start from an earlier day.

## Miles and engine hours

Under its days, each service's card has round figures to call the bus in by, such as "or 5,000 mi or
425 h, whichever comes first". They count from the last visit that did that service or a larger one.

7. **Each service's miles and hours are the same multiple of A's as its days are.**

The owner has settled these.

- **A's figure** is the base interval, times the daily use, times the days it runs a week, divided by
  7. That's rounded to the nearest 500 miles or 25 hours, and a half goes up. If it's under 500 miles
  or 25 hours before rounding, it just loses its fraction.
- A meter is left off every card if no job has a limit on it, or A's figure is 0. With both left off,
  there's no line.
- The figures follow each change of plan. A service record doesn't alter them, and they aren't saved.
  They don't alter the ladder, the costs, the bills, the dates or the spreadsheet.
- **A's figure is rounded down where going up would put any job past its limit** on that meter, and
  the larger services follow it. At 85 miles a day on a base of 50 days, A's 4,250 miles would become
  4,500, which is too late for a job with a limit of 4,300, so it's 4,000.

## What can leave a job late

The page gives no warning of these.

- **A listed visit counts as made overnight,** even for an overdue job. If the bus didn't come in,
  enter its record again.
- **A mistaken Set the dates** has to be undone on the same day. After that, an Undo brings the
  record back with every job done on the day that was set.
- **Saving the record forgets heavier use,** even if nothing in the form was changed. Enter the
  readings, so that the miles and hours that were run still count.
- **A job that has a date but no readings goes by the daily use.** It doesn't take the readings of a
  larger job from the same day, so enter them on its line too.
- **A limit that's tightened doesn't count heavier use from before.** Enter a record with readings.
- **A card's miles and hours don't apply to a working bus** until it has had each job. Until then, go
  by the due days.
- **A job that's added after Set the dates counts from the start,** however old the part is.
- **A job that's taken out of a larger one** goes by the record that it took from it, until the
  record's form is saved again.
- **A job's form that's left open** can be saved onto another bus that has that very job, as when
  another tab has opened one. Check the bus's name before saving it.
- **Ctrl+Z in a date field** can put back an old daily figure that's off the screen, and the next
  click saves it. Use the toolbar's Undo.
- **After Set the dates, a change while the clock is behind** forgets the visits and limits that were
  noted after that day. Once the clock is right, the bus is taken to have kept to the plan that it
  then has. Only a bus with a record gets the warning.

## What's proved

For every bus and list of jobs, at the daily use that was entered:

- A job's limit in days is the longest wait, up to twenty years, that stays within its miles, hours
  and months. Months are counted from whichever one is worst, with no leap days (`limits.stet`).
- Every ladder has every job, at an interval that's within its limits and is a multiple of the base.
  On no day is a job overdue, given that all were fresh on day 0. Each job is on the highest rung
  that it, and any job that includes it, can wait for (`ladder.stet`).
- A visit's bill lists just the jobs that are due. When a large job is due, those that it includes
  are too, at any depth, and they're free. Other jobs cost their price, and the total is those prices
  plus one off-road cost (`bill.stet`).
- No two jobs have the same id, and each costs more than any that it includes. Adding or changing a job
  changes no other, and the list refuses it only if a price is out of order or the list is full.
  Removing one keeps the others, and those that it included stay inside whatever included it
  (`jobs.stet`).
- The ladder is for the bus and the jobs that were entered. There's always one, unless there are no
  jobs or a job can't last a day (`plan.stet`).
- Any base that every job can wait for can be chosen, and no other, and a chosen one is used. Keeping
  to one weekday narrows that to whole weeks, and so makes every job's interval whole weeks, if every
  job can wait a week (`plan.stet`).
- Each rung has a service. A visit gets the largest service that's due, and that service's bill is
  exactly the day's bill (`plan.stet`).
- A's miles and hours are worked out and rounded as above, and are rounded down just where going up
  would pass a job's limit. Each service's are the same multiple of A's as its days are, and are
  within the mile and hour limits of every job on its rung. A meter is left off just if no job has a
  limit on it, or A's figure is 0 (`call_in.stet`).
- After **Set the dates**, the list has all of the ladder's visits for a year or one turn of the
  ladder, in order, each with its service. Between its first date and its last, no job waits longer
  than its limits allow (`diary.stet`).
- Those dates are given just when every job's next visit is in time, going by the page's notes of
  when the job was last done and of its shortest limit since (`logbook.stet`, `diary.stet`).
- After **Set the dates**, when the page goes on to a later day, its notes have a limit for every job
  that's no longer than the one that stood overnight, with or without a ladder (`passing_days.stet`). That
  it then lasts until the job is next done, and through an Undo, is only tested.
- The spreadsheet has a heading and a row for each visit that it's given, with the date, the
  service, the total and every job's name. Just the jobs that aren't part of that service are marked
  as catch-ups. Names read back unchanged, apart from a `'` that keeps one from running as a formula
  (`diary.stet`).
- New bus and Open only replace a bus if the page found no work to lose, or the answer was
  **Replace it**, or it was **Save it first** and the download has been started (`app.stet`).
  Deciding whether there's work to lose, the question's buttons and what's in the file are only
  tested.

For a bus that's already in service:

- The due day that's worked out from a job's last date and readings is the last on which it's sure
  to be inside all of its limits (`due.stet`). The page never shows a later one, except that an
  overdue job is due today. Nor does it go past a sooner day that it has noted for the job
  (`record.stet`). That it shows no sooner day than it has to is only tested. So are which record a
  job takes, the limit that's named, and the "overdue" and "no record" marks.
- Each job's next listed visit is no later than its due day. Visits are one base interval apart,
  each does the whole of a service, and from the first largest service on they do nothing else
  (`diary.stet`). That the list goes on in the ladder's order, for a year or more, is only tested.
  That its first visit isn't after any due day is checked on every call.
- A visit with a catch-up has each job at most once. If it does a large job, it does those inside it
  too, at any depth, and they're free (`route.stet`). Its other charges and its total come from the
  same sums as any bill (`bill.stet`). That nothing is caught up needlessly is only tested.
- A first visit is from today to one base interval away, and no later than any due day. A chosen day
  is used if it's such a day (`way.stet`).
- Bringing a record up to today never moves the day of its last change back, whatever the clock says
  (`passing_days.stet`). That its entries and visits are kept, and what Undo does, are only tested.

## Where the proofs stop

- **Nearly all of the page's memory of the past is only tested.** That's its notes of each job's last
  visit and shortest limit, as days pass, the plan changes and Undo is used. The proofs take those
  notes as true, so no proof says that a job stays inside its limits through a change of plan.
- **A working bus's steps are proved one by one, and joining them up is only tested.** That covers
  handing the due days and a chosen first day to the list of visits, and getting a catch-up's
  charges and total into the table and the spreadsheet.
- The proofs begin at the bus and jobs as they're stored. Reading the forms, saving, finding today's
  date and all that's drawn or printed are only tested.
- They take it that every job was done on the starting date, or as its record says, and at each
  visit that was listed. The page doesn't know what was really done, or of changes to a plan that
  were made before it began to keep those notes.
- They say nothing about a call that stops with an error. Some sums and ranges, such as those in the
  search and the yearly costs, are checked as the page runs. So is a saved or opened bus, as it's
  read.
- A card's miles and hours are for the plain ladder. They don't know what a working bus's jobs had
  used before it joined, so until a job is next done, its own limits count from its record.

## What's only tested

- That the ladder is the cheapest on which each job waits for its highest rung, and that each visit
  has a job. It's compared with every other such ladder, on generated sets of five jobs, with and
  without discounted packages.
- That no nested schedule at all is cheaper unless the page points out a package, on generated sets
  of four jobs, and that a shorter limit which it names saves money, on sets of six.
- That no listed visit finds a job past its limit as the plan changes. A bus with three jobs is
  driven through its dates, with generated starts, waits, bases, daily miles and Undos, and on a
  route that leaves it no ladder.
- That the way in is the cheapest, with its ties, and has just the catch-ups that it needs. It's
  compared with every other way in, each taken one visit at a time, on generated sets of five jobs.
- That a working bus never runs past a limit as its plan changes, and that it joins the ladder again
  just when it has to. A bus with five jobs is driven from generated records, through changes of
  base, miles, jobs and first day, and Undos. The tickets' cases are tried on the page.
- That no visit is lost or made up while the clock is behind. That bus goes through generated changes,
  Undos and files on earlier days, and is then driven on.
- That the record's form has what was entered or a job's last visit, through generated changes of
  what includes what. That it's refused just if the bus has changed is tried beside thirteen things
  that another tab can do.
- The cost and the visits with no ladder. They're compared with a bus that's driven day by day, on
  generated sets of five jobs, and have to equal the ladder's where the limits already make one.
- The yearly costs, the life thrown away, the chart's bars and each service's count of visits, on
  generated jobs and against sums done by hand. The life thrown away in a discounted package has
  only a sum done by hand.
- That the proofs' worst cases match the real calendar and any pattern of weekdays.
- The services' letters, the spreadsheet's headings, and which job is named when there's no ladder
  or there are no dates.
- That New bus and Open ask just when there's work to lose, and that each answer does what it says,
  on generated choices of a bus, an edit, what comes in and the answer.
- That a click or a tap which leaves a figure does just what it would after Enter. Each kind of
  control is tried in Chromium, while the figures and the wide and narrow windows take turns.
- The page itself. Its tests read back the figures, drawings, bills, dates and spreadsheet of a small
  bus that was worked out by hand, and try mistakes in the forms, Undo, files, printing, two tabs at
  once, a page that's left open for days and narrow screens. They read each card's miles and hours,
  on paper too, and check that all of a visit can be read at 360 pixels without scrolling sideways.
- That paper has every visit, and the screen is then as it was. test/print.mjs prints the built page
  by its button, the browser's own printing and a script, from each page of the table.

## The code

It's all in site/src. The rules go from `limits` and `jobs`, through `workload`, `ladder` and `bill`,
to `costs`, `search` and `plan`, and then `diary`, `bargains` and `call_in`. `logbook` has when each
job was last done, and `logging` keeps it up. For a working bus, `due` and `record` give the due days,
`way_in` finds the cheapest way in, `route` has its catch-ups, and `way` and `in_service` keep it on
the calendar. `garage`, `calendar` and `printing` have the state, and views/ draws it. Today's date
comes through `calendar`'s port, so that a test can put the clock back.
A field that changes the sheet as it's left has to wait for `pointer`, or a click can be lost. That
module uses the browser's `Navigation` port for one thing, which is to click a button that was
disabled when it was tapped.

The tables are extra/data_table, and the dialog, menu, toasts, tooltips, shortcuts, file button, icons
and undo history are Stet's too. These parts were left out:

- data_table's grid, for editing jobs in place. A job's fields are checked together and converted to
  days as they're typed, which suits a form. So does the service record, which is saved as a whole.
- data_table, for the list of jobs, the ladder and the bills. They're a list of buttons, a drawing
  and receipts, with nothing to sort.
- dialog's `confirm`, for the question before a bus is replaced. It has two answers and this has
  three, so it's drawn in dialog's `AlertDialog`.
- widgets/tabs, since the sections are meant to be read and printed together.
