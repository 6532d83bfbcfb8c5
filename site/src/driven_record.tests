// Drives a working bus from its record while its plan keeps changing. It watches the odometer, and
// holds the dates against README.md's rules for joining the ladder, which slow_joining.tests has.
import json
import time { Date }
import ./diary { Booking }
import ./diary_from_record { joined_visits }
import ./due { Readings, days_after }
import ./history { History }
import ./jobs { Job }
import ./ladder { Ladder }
import ./limits { Amount, Limits }
import ./passing_days { known_record, up_to_date }
import ./record { Record }
import ./samples { on, planned }
import ./sheet { Sheet }
import ./slow_joining { SlowVisit, slow_cheapest, slow_visits }
import ./small_bus { sheet_of }
import ./starting { join_on, start_from_record }

const first_day = on("2027-03-01")

const all_jobs: List<Job> = [
  Job { id: 0, name: "Wash", limits: Limits { miles: 900 }, price: 20 },
  Job { id: 1, name: "Oil", limits: Limits { miles: 1500 }, price: 50, included_in: 2 },
  Job { id: 2, name: "Minor", limits: Limits { miles: 3300 }, price: 400, included_in: 3 },
  Job { id: 3, name: "Major", limits: Limits { miles: 7000 }, price: 2000 },
  Job { id: 4, name: "Brakes", limits: Limits { miles: 4100 }, price: 600 },
]

fn miles_of(job: Job) -> Int { job.limits.miles else panic("these jobs have miles") }

// What the page shows on one day. `dues` is in days from then.
data Shown { ladder: Ladder, dues: List<Int>, bookings: List<Booking>, visits: List<SlowVisit> }

fn shown(sheet: Sheet, today: Date) -> Shown {
  plan = planned(sheet)
  in_service = up_to_date(sheet, today).in_service else panic("there's no record")
  bookings = joined_visits(plan, in_service)
  Shown {
    dues: in_service.dues(plan.ladder).map(due => time.days_between(today, due)),
    visits: bookings.map(booking => SlowVisit {
      day: time.days_between(today, booking.date),
      jobs: booking.bill().lines.map(line => line.item.job.id),
      total: booking.bill().total,
    }),
    ladder: plan.ladder,
    bookings,
  }
}

// The days until the first visit and the first largest service.
fn Shown.way_in(self) -> (Int, Int) {
  largest = @bookings.find_where(booking => booking.service.interval == @ladder.cycle())
  (@visits[0].day, @visits[largest else panic("it's within a turn")].day)
}

fn Shown.expect_the_rules(self) {
  (first, largest) = @way_in()
  place = (@ladder.cycle() - (largest - first)) / @ladder.base()
  expect 0 <= first <= @ladder.base()
  expect @visits == slow_visits(@ladder, @dues, first, place, @visits.size)
}

// Whether a change from `before` has to join the ladder again.
fn Shown.must_join(self, before: Shown) -> Bool {
  for i, item in @ladder.placed {
    id = item.job.id
    was = before.ladder.placed.first_where(other => other.job.id == id) else return true
    next = before.visits.first_where(visit => visit.jobs.has(id)) else panic("it's within a turn")
    if was.interval != item.interval or next.day > @dues[i] { return true }
  }

  @ladder.base() != before.ladder.base()
}

// `miles_since` is by id. It's none for a job that has to be done before the bus goes out.
data Driven { date: Date, miles_since: List<Int?> }

// Makes just the visits that are listed, each before that day's driving.
fn Driven.drive(edit self, days: Int, page: Shown) {
  workload = page.ladder.workload
  for day in 0..days {
    done = page.visits.first_where(visit => visit.day == day)?.jobs else []
    for job in all_jobs {
      if done.has(job.id) { @miles_since[job.id] = 0 }
      @miles_since[job.id] =
        @miles_since[job.id].map(miles => miles + workload.bus.usage.miles_a_day.units / 100)
      if workload.jobs.get(job.id) is none { continue }
      expect @miles_since[job.id] is some(miles) and miles <= miles_of(job)
    }
  }

  @date = days_after(@date, days)
}

type Age = Int where 0 <= it <= 40
type Pick = Int where 0 <= it <= 4
type Stretch = Int where 0 <= it <= 20

// With readings, the bus has done `pace` times 50 miles a day since, whatever its daily use says.
data Past { days_ago: Age, pace: Pick? }

fn start(pasts: [Past?]) -> (Sheet, Driven) {
  var sheet = sheet_of(all_jobs)
  miles_since = pasts.map(past => past.map(it => it.days_ago * (it.pace else 2) * 50))
  entered = List.filled_by(pasts.size, i => pasts[i].map(past => Readings {
    date: days_after(first_day, -past.days_ago),
    miles: past.pace.map(pace => 50_000 - past.days_ago * pace * 50),
  }))

  now = Readings { date: first_day, miles: 50_000 }
  start_from_record(edit sheet, Record(now, entered, sheet.jobs, sheet.bus.usage))

  // Minor was done with Major, and Oil with Minor.
  var bus = Driven { date: first_day, miles_since }, latest = pasts[3]
  for id in [2, 1] {
    if latest is some(large) and large.days_ago < (pasts[id]?.days_ago else 99) {
      bus.miles_since[id] = bus.miles_since[id + 1]
    } else {
      latest = pasts[id]
    }
  }

  (up_to_date(sheet, first_day), bus)
}

type Change =
  | base(Pick)
  | miles(Pick)
  | price
  | add_or_remove(Pick)
  | move_brakes
  | first_day(Pick)
  | undo
  | redo

data Step { days_before: Stretch, change: Change }

// Returns the sheet that the page would save, if any. It fails if the page would refuse the change.
fn carry_out(change: Change, edit history: History, sheet: Sheet, today: Date) -> Sheet? {
  match change {
    :undo => history.undo(sheet, today)
    :redo => history.redo(sheet, today)
    else => history.change(sheet, today, it => make(change, edit it, today))
  }
}

fn make(change: Change, edit sheet: Sheet, today: Date) {
  match change {
    :base(pick) => sheet.base = 4 + pick
    :miles(pick) => sheet.bus.usage.miles_a_day = Amount.units([50, 95, 100, 110, 200][pick] * 100)
    :price => sheet.bus.visit_cost += 30
    :add_or_remove(id) if sheet.jobs.get(id) is none => sheet.jobs.put(all_jobs[id])
    :add_or_remove(id) => if sheet.jobs.all.size > 1 { sheet.jobs.remove(id) }
    :move_brakes => if sheet.jobs.get(4) is some(job) {
      sheet.jobs.put(Job { ..job, included_in: if job.included_in is none { 3 } else { none } })
    }
    :first_day(pick) => join_on(edit sheet, days_after(today, pick))
    :undo | :redo => {}
  }
}

test "whatever is changed, and whenever, a working bus keeps inside its limits and to the rules" (
  pasts: [Past?; 5],
  steps: [Step; 8],
) {
  set_time_limit(120s)
  started = start(pasts)
  var sheet = started.0, bus = started.1, history = History(), chosen: Date? = none

  for step in steps {
    listed = shown(sheet, bus.date)
    listed.expect_the_rules()
    var ahead = copy bus
    ahead.drive(150, listed)

    bus.drive(step.days_before, listed)
    before = shown(sheet, bus.date)
    to_come = listed.bookings.filter(booking => booking.date >= bus.date)
    expect before.bookings[..to_come.size] == to_come

    next = carry_out(step.change, edit history, sheet, bus.date) catch _ { continue }
    sheet = next else sheet
    if step.change is :undo | :redo {
      chosen = if sheet.in_service?.timetable is some(timetable) and timetable.is_chosen {
        timetable.first
      } else {
        none
      }

      continue
    }

    after = shown(sheet, bus.date)
    if step.change is :first_day(pick) { chosen = days_after(bus.date, pick) }
    if step.change is not :first_day(_) and not after.must_join(before) {
      expect after.bookings[..3].map(it => it.date) == before.bookings[..3].map(it => it.date)
      continue
    }

    allowed = List.filled_by(min(after.ladder.base(), after.dues.min() else 0) + 1, day => Int(day))
    if chosen is some(date) and not allowed.has(time.days_between(bus.date, date)) { chosen = none }
    firsts = if chosen is some(date) { [time.days_between(bus.date, date)].list() } else { allowed }
    expect after.way_in() == slow_cheapest(after.ladder, after.dues, firsts)
  }

  bus.drive(150, shown(sheet, bus.date))
}

data Garage { sheet: Sheet, history: History = History() }

// Makes the change on the day that the computer says it is, and then goes through a file.
fn Garage.change_on(edit self, date: Date, change: Change) {
  next = (carry_out(change, edit @history, @sheet, date) catch _ { none }) else return
  @sheet = json.decode_strict<Sheet>(json.encode(next)) catch _ { panic("it's the page's own") }
}

// When the page says that each of these jobs was last done.
fn last_done(jobs: [Job], sheet: Sheet, date: Date) -> List<Readings?> {
  record = known_record(up_to_date(sheet, date), date) else panic("there's no record")
  jobs.map(job => record.entry_for(job).last())
}

type Behind = Int where 1 <= it <= 400

test "whatever is changed while the clock is behind, no visit is lost and none is made up" (
  pasts: [Past?; 5],
  earlier: [(Change, Stretch); 3],
  meanwhile: [(Change, Behind); 4],
) {
  set_time_limit(120s)
  started = start(pasts)
  var garage = Garage { sheet: started.0 }, bus = started.1
  for (change, days) in earlier {
    garage.change_on(bus.date, change)
    bus.drive(days, shown(garage.sheet, bus.date))
  }

  // A job that's removed loses its record, whatever the clock says.
  untouched = copy garage.sheet
  last_changed = untouched.in_service?.record.day else panic("there's no record")
  var kept = copy untouched.jobs.all
  for (change, behind) in meanwhile {
    date = days_after(last_changed, -behind)
    garage.change_on(date, change)
    kept.retain(job => garage.sheet.jobs.get(job.id) is not none)
    expect last_done(kept, garage.sheet, date) == last_done(kept, untouched, last_changed)
  }

  expect last_done(kept, garage.sheet, bus.date) == last_done(kept, untouched, bus.date)
  listed = shown(garage.sheet, bus.date)
  listed.expect_the_rules()
  bus.drive(150, listed)
}
