// Puts the ladder's visits on the calendar.
import csv
import time { Date }
import ./bill { Bill, Line, bill_for }
import ./costs { Service, days_a_year }
import ./in_service { InService }
import ./jobs { Job }
import ./ladder { Placed }
import ./limits { is_within }
import ./logbook { Logbook, Overrun, are_all_in_time }
import ./plan { Plan }
import ./route { Route, first_largest, next_visit_is_in_time, no_largest_is_sooner }
import ./words

// A visit that catches a job up has a bill of its own, which has its service's jobs too.
pub data Booking { date: Date, service: Service, own_bill: Bill? = none }

pub fn Booking.bill(self) -> Bill { @own_bill else @service.bill }

// Whether the job is on this visit's bill, though it isn't part of its service.
pub fn Booking.catches_up(self, line: Line) -> Bool { line.item.interval > @service.interval }

pub type Dates = listed(List<Booking>) | held_back(Overrun)

pub fn dates_for(plan: Plan, start: Date, logbook: Logbook, today: Date) -> Dates {
  // There are dates just if they come to every job in time, given when it was last done.
  claim (result is :listed(_)) == are_all_in_time(logbook, plan.ladder)
  claim if result is :listed(bookings) { bookings == coming_visits(plan, start, today) }

  if logbook.overrun(plan.ladder) is some(overrun) { return :held_back(overrun) }
  :listed(coming_visits(plan, start, today))
}

// The visits of a working bus, whose record has been brought up to today.
pub fn joined_visits(plan: Plan, in_service: InService) -> List<Booking> {
  // Each job is on the bill of a visit that's no later than its due day.
  claim every i, due in in_service.dues(plan.ladder) {
    any booking in result {
      time.days_between(booking.date, due) >= 0 and does(booking, plan.ladder.placed[i])
    }
  }

  // Visits are one base interval apart, and each does the whole of a service from the cards.
  claim every i in 1..result.size {
    time.days_between(result[i - 1].date, result[i].date) == plan.ladder.base()
  }

  claim every booking in result { does_its_service(booking, plan) }
  claim are_plain_from_largest(result, plan)

  (way, today) = (in_service.way else panic("it has joined this ladder"), in_service.record.day)
  dues = in_service.dues(plan.ladder)
  route = way.route(plan.ladder, dues, today)
  prove every i, due in dues { way.start.plus_days(route.stops[i].due) == some(due) } by {
    time.epoch_day_round_trip(due)
  }

  visits_on(route, plan, way.start, way.opening(today))
}

spec fn does(booking: Booking, item: Placed) -> Bool {
  opaque

  any line in (booking.own_bill else booking.service.bill).lines { line.item == item }
}

spec fn does_its_service(booking: Booking, plan: Plan) -> Bool {
  opaque

  plan.services.has(booking.service)
    and every line in booking.service.bill.lines { does(booking, line.item) }
}

// Whether each visit from the first largest service on has just its service's bill.
spec fn are_plain_from_largest(bookings: [Booking], plan: Plan) -> Bool {
  opaque

  every later in 0..bookings.size {
    every earlier in 0..=later {
      bookings[earlier].service.interval != plan.ladder.cycle() or bookings[later].own_bill is none
    }
  }
}

// The ladder's own visits from `opening` on, with the route's catch-ups.
fn visits_on(route: Route, plan: Plan, start: Date, opening: Date) -> List<Booking> {
  proved require route.ladder == plan.ladder and time.days_between(start, opening) >= 0
  proved require route.from
    == time.days_between(start, opening).ceil_div(plan.ladder.base()) * plan.ladder.base()
  claim every stop in route.stops {
    if start.plus_days(stop.due) is not none { is_done_by(stop.due, stop.item, result, start) }
  }

  claim every i in 1..result.size {
    time.days_between(result[i - 1].date, result[i].date) == plan.ladder.base()
  }

  claim every booking in result { does_its_service(booking, plan) }
  claim are_plain_from_largest(result, plan)

  base = plan.ladder.base()
  plain = coming_visits(plan, start, opening)
  prove every i, booking in plain {
    time.days_between(start, booking.date) == route.from + i * base
  }

  bookings = with_catch_ups(plain, route, plan)

  // The visit to look at is the job's next one.
  prove every stop in route.stops {
    if start.plus_days(stop.due) is not none { is_done_by(stop.due, stop.item, bookings, start) }
  } by {
    spec day = stop.next_visit(route.from)
    next_visit_is_in_time(route, stop)
    if start.plus_days(day) is some(date) {
      prove time.days_between(start, date) == day
      prove is_covered(date, plan, start, opening)
      if plain.find_where(booking => booking.date == date) is some(i) {
        prove does(bookings[i], stop.item) and bookings[i].date == date
      }
    }
  }

  bookings
}

spec fn is_done_by(day: Int, item: Placed, bookings: [Booking], start: Date) -> Bool {
  any booking in bookings {
    time.days_between(start, booking.date) <= day and does(booking, item)
  }
}

// `plain` has the ladder's visits from the route's next one on.
fn with_catch_ups(plain: [Booking], route: Route, plan: Plan) -> List<Booking> {
  spec base = plan.ladder.base()
  proved require route.ladder == plan.ladder
  proved require every i, booking in plain {
    is_service_on(booking.service, plan, route.from + i * base)
  }

  claim result.size == plain.size and every i, booking in result { booking.date == plain[i].date }
  claim every i, booking in result {
    every stop in route.stops {
      does(booking, stop.item) == stop.is_done_on(route.from + i * base)
    }
  }

  claim every booking in result { does_its_service(booking, plan) }
  claim are_plain_from_largest(result, plan)

  bookings = List.filled_by(
    plain.size,
    i => on_route(plain[i], route, plan, route.from + i * plan.ladder.base()),
  )

  bookings
}

fn on_route(booking: Booking, route: Route, plan: Plan, day: Size) -> Booking {
  proved require route.ladder == plan.ladder and day >= route.from
  proved require is_service_on(booking.service, plan, day)
  claim result.date == booking.date and does_its_service(result, plan)
  claim every stop in route.stops { does(result, stop.item) == stop.is_done_on(day) }

  spec largest = first_largest(plan.ladder, route.from)
  claim if result.service.interval == plan.ladder.cycle() { day >= largest }
  claim if day >= largest { result.own_bill is none }

  proof no_largest_is_sooner(plan.ladder, route.from, day)
  prove every line in booking.service.bill.lines {
    plan.ladder.placed.has(line.item) and line.item.is_done_on(day)
  }

  prove every line in booking.service.bill.lines {
    any stop in route.stops { stop.item == line.item and stop.is_done_on(day) }
  }

  prove every stop in route.stops { day < largest or not stop.catch_ups.has(day) }
  Booking { ..booking, own_bill: route.bill_with_catch_ups(day) }
}

// Whether the diary speaks for this date. It opens today or on `start`, whichever is later, and
// runs for a year or one turn of the ladder, whichever is longer.
spec fn is_covered(date: Date, plan: Plan, start: Date, today: Date) -> Bool {
  days_in = min(time.days_between(start, date), time.days_between(today, date))
  0 <= days_in <= max(plan.ladder.cycle(), 365)
}

// The visits from today on, for a year or one turn of the ladder, whichever is longer. The visit on
// `start` is the largest service, since the ladder counts on every job being fresh then.
fn coming_visits(plan: Plan, start: Date, today: Date) -> List<Booking> {
  // No visit is left out.
  claim every date: Date {
    if is_covered(date, plan, start, today)
        and time.days_between(start, date) % plan.ladder.base() == 0 {
      any booking in result { booking.date == date }
    }
  }

  // Each is on the ladder, and has a service from the cards, with that day's bill.
  claim every booking in result {
    is_right(booking, plan, start) and is_covered(booking.date, plan, start, today)
  }

  // They're in order, and none is listed twice.
  claim every i in 1..result.size {
    time.days_between(result[i - 1].date, result[i].date) == plan.ladder.base()
  }

  claim every i, booking in result {
    first = max(0, time.days_between(start, today)).ceil_div(plan.ladder.base())
    time.days_between(start, booking.date) == (first + i) * plan.ladder.base()
  }

  base = plan.ladder.base()
  elapsed = max(0, time.days_between(start, today))
  last_day = elapsed + max(plan.ladder.cycle(), days_a_year)

  var bookings = List<Booking>()
  first = elapsed.ceil_div(base)
  for visit in first..last_day / base + 1 {
    invariant bookings.size == visit - first
    invariant every i, booking in bookings {
      time.days_between(start, booking.date) == (first + i) * base
    }

    invariant every booking in bookings {
      is_right(booking, plan, start) and is_covered(booking.date, plan, start, today)
    }

    date = start.plus_days(visit * base) else break
    bookings.push(Booking { date, service: plan.service_on(visit * base) })
  }

  // A visit's number says where it is in the list.
  prove every date: Date {
    day = time.days_between(start, date)
    if is_covered(date, plan, start, today) and day % base == 0 {
      0 <= day / base - first < bookings.size and bookings[day / base - first].date == date
    }
  } by {
    spec day = time.days_between(start, date)
    time.epoch_day_round_trip(date)
    prove first <= day / base <= last_day / base
  }

  bookings
}

// Take any stretch of the diary's dates that a job couldn't wait out, even if it were done the day
// before. A visit in that stretch has it. A wait that began before today is left to `dates_for`.
pub proof fn no_job_runs_out(plan: Plan, start: Date, today: Date, job: Job, from: Date, to: Date) {
  require plan.ladder.workload.jobs.all.has(job)
  require is_covered(from, plan, start, today) and is_covered(to, plan, start, today)
  require time.days_between(from, to) >= 0
  require not is_within(job.limits, plan.ladder.workload.bus.usage, time.days_between(from, to) + 2)

  claim if coming_visits(plan, start, today) returns bookings {
    any booking in bookings {
      time.days_between(from, booking.date) >= 0
        and time.days_between(booking.date, to) >= 0
        and any line in booking.service.bill.lines { line.item.job == job }
    }
  }

  // The visit to look at is the last one, up to `to`, at which the job is due.
  if plan.ladder.placed.first_where(item => item.job == job) is some(item) {
    spec last = time.days_between(start, to)
    spec day = last - last % item.interval
    prove item.interval <= time.days_between(from, to) + 1
    prove day % item.interval == 0 and day % plan.ladder.base() == 0
    prove any line in bill_for(plan.ladder, day).lines { line.item == item }
    if start.plus_days(day) is some(date) {
      prove time.days_between(start, date) == day
      prove is_covered(date, plan, start, today)
    }
  }
}

// Whether the booking is on a visit's day, and has that day's service and bill.
spec fn is_right(booking: Booking, plan: Plan, start: Date) -> Bool {
  day = time.days_between(start, booking.date)
  day >= 0 and day % plan.ladder.base() == 0 and is_service_on(booking.service, plan, day)
}

spec fn is_service_on(service: Service, plan: Plan, day: Int) -> Bool {
  Size.of(day) is not none
    and plan.services.has(service)
    and service.bill == bill_for(plan.ladder, day)
    and day % service.interval == 0
}

// Whether the row has the visit's date, its service's letter, its total and all of its jobs.
spec fn is_row_for(row: [Text], booking: Booking) -> Bool {
  bill = booking.bill()
  row.size == 4
    and row[0] == "{booking.date}"
    and row[1] == words.letter(booking.service.rung)
    and row[2] == bill.total.text()
    and row[3] == bill.lines.map(line => marked_name(line, booking)).join("; ")
}

fn marked_name(line: Line, booking: Booking) -> Text {
  claim result.starts_with(line.item.job.name)
  claim (result == line.item.job.name) == (line.item.interval <= booking.service.interval)

  if booking.catches_up(line) { "{line.item.job.name} (catch-up)" } else { line.item.job.name }
}

// A heading, and then a row for each visit.
fn spreadsheet_rows(bookings: [Booking]) -> List<List<Text>> {
  claim result.size == bookings.size + 1 and result[0].size == 4
  claim every i, booking in bookings { is_row_for(result[i + 1], booking) }

  var rows: List<List<Text>> = [["Date", "Service", "Bill", "Jobs"]]
  for booking in bookings {
    bill = booking.bill()
    jobs = bill.lines.map(line => marked_name(line, booking)).join("; ")
    rows.push(["{booking.date}", words.letter(booking.service.rung), bill.total.text(), jobs])
  }

  rows
}

// Excel needs this mark to read accents.
const byte_order_mark = "\u{feff}"

pub fn as_spreadsheet(bookings: [Booking]) -> Text {
  // After the mark, it's CSV that reads back as just those rows, whatever the jobs are called.
  claim result.starts_with(byte_order_mark)
  claim csv.is_written_table(
    result.bytes[byte_order_mark.size..],
    spreadsheet_rows(bookings),
    ',',
    true,
  )

  rows = spreadsheet_rows(bookings)
  var sheet = csv.Writer.for_people(',', [:general, :words, :general, :words])
  for at, row in rows {
    // What has been written so far reads back as the rows so far.
    invariant csv.is_written_table(sheet.pending_text(), rows[..at], ',', true)

    spec before = sheet.pending_text()
    sheet.write_row(row)
    proof csv.written_table_grows(sheet.pending_text(), before, rows, at, sheet)
  }

  "{byte_order_mark}{sheet.take_text()}"
}
