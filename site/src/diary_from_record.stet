// The dates of a working bus, which are the ladder's own with its catch-ups added.
import time { Date }
import ./catch_up_schedule {
  CatchUpSchedule, first_largest, next_visit_is_in_time, no_largest_is_sooner,
}
import ./diary { Booking, coming_visits, is_covered, is_service_on }
import ./in_service { InService }
import ./ladder { Placed }
import ./plan { Plan }

// The visits of a working bus, whose record has been brought up to today.
pub fn joined_visits(plan: Plan, in_service: InService) -> List<Booking> {
  // Each job is on the bill of a visit that's no later than its due day.
  claim every i, due in in_service.dues(plan.ladder) {
    any booking in result {
      time.days_between(booking.date, due) >= 0 and does(booking, plan.ladder.placed[i])
    }
  }

  // Visits are one base interval apart, and each does the whole of a service from the cards.
  claim every i in 1..result.size {
    time.days_between(result[i - 1].date, result[i].date) == plan.ladder.base()
  }

  claim every booking in result { does_its_service(booking, plan) }
  claim are_plain_from_largest(result, plan)

  timetable = in_service.timetable else panic("it has joined this ladder")
  (today, dues) = (in_service.record.day, in_service.dues(plan.ladder))
  schedule = timetable.catch_up_schedule(plan.ladder, dues, today)
  prove every i, due in dues { timetable.start.plus_days(schedule.jobs[i].due) == some(due) } by {
    time.epoch_day_round_trip(due)
  }

  visits_on(schedule, plan, timetable.start, timetable.opening(today))
}

// The ladder's own visits from `opening` on, with the schedule's catch-ups.
fn visits_on(schedule: CatchUpSchedule, plan: Plan, start: Date, opening: Date) -> List<Booking> {
  proved require schedule.ladder == plan.ladder and time.days_between(start, opening) >= 0
  proved require schedule.from
    == time.days_between(start, opening).ceil_div(plan.ladder.base()) * plan.ladder.base()
  claim every scheduled in schedule.jobs {
    if start.plus_days(scheduled.due) is not none {
      is_done_by(scheduled.due, scheduled.item, result, start)
    }
  }

  claim every i in 1..result.size {
    time.days_between(result[i - 1].date, result[i].date) == plan.ladder.base()
  }

  claim every booking in result { does_its_service(booking, plan) }
  claim are_plain_from_largest(result, plan)

  base = plan.ladder.base()
  plain = coming_visits(plan, start, opening)
  prove every i, booking in plain {
    time.days_between(start, booking.date) == schedule.from + i * base
  }

  bookings = with_catch_ups(plain, schedule, plan)

  // The visit to look at is the job's next one.
  prove every scheduled in schedule.jobs {
    if start.plus_days(scheduled.due) is not none {
      is_done_by(scheduled.due, scheduled.item, bookings, start)
    }
  } by {
    spec day = scheduled.next_visit(schedule.from)
    next_visit_is_in_time(schedule, scheduled)
    if start.plus_days(day) is some(date) {
      prove time.days_between(start, date) == day
      prove is_covered(date, plan, start, opening)
      if plain.find_where(booking => booking.date == date) is some(i) {
        prove does(bookings[i], scheduled.item) and bookings[i].date == date
      }
    }
  }

  bookings
}

// `plain` has the ladder's visits from the schedule's next one on.
fn with_catch_ups(plain: [Booking], schedule: CatchUpSchedule, plan: Plan) -> List<Booking> {
  spec base = plan.ladder.base()
  proved require schedule.ladder == plan.ladder
  proved require every i, booking in plain {
    is_service_on(booking.service, plan, schedule.from + i * base)
  }

  claim result.size == plain.size and every i, booking in result { booking.date == plain[i].date }
  claim every i, booking in result {
    every scheduled in schedule.jobs {
      does(booking, scheduled.item) == scheduled.is_done_on(schedule.from + i * base)
    }
  }

  claim every booking in result { does_its_service(booking, plan) }
  claim are_plain_from_largest(result, plan)

  bookings = List.filled_by(
    plain.size,
    i => on_schedule(plain[i], schedule, plan, schedule.from + i * plan.ladder.base()),
  )

  bookings
}

fn on_schedule(booking: Booking, schedule: CatchUpSchedule, plan: Plan, day: Size) -> Booking {
  proved require schedule.ladder == plan.ladder and day >= schedule.from
  proved require is_service_on(booking.service, plan, day)
  claim result.date == booking.date and does_its_service(result, plan)
  claim every scheduled in schedule.jobs {
    does(result, scheduled.item) == scheduled.is_done_on(day)
  }

  spec largest = first_largest(plan.ladder, schedule.from)
  claim if result.service.interval == plan.ladder.cycle() { day >= largest }
  claim if day >= largest { result.own_bill is none }

  proof no_largest_is_sooner(plan.ladder, schedule.from, day)
  prove every line in booking.service.bill.lines {
    plan.ladder.placed.has(line.item) and line.item.is_done_on(day)
  }

  prove every line in booking.service.bill.lines {
    any scheduled in schedule.jobs { scheduled.item == line.item and scheduled.is_done_on(day) }
  }

  prove every scheduled in schedule.jobs { day < largest or not scheduled.catch_ups.has(day) }
  Booking { ..booking, own_bill: schedule.bill_with_catch_ups(day) }
}

spec fn does(booking: Booking, item: Placed) -> Bool {
  opaque

  any line in (booking.own_bill else booking.service.bill).lines { line.item == item }
}

spec fn does_its_service(booking: Booking, plan: Plan) -> Bool {
  opaque

  plan.services.has(booking.service)
    and every line in booking.service.bill.lines { does(booking, line.item) }
}

spec fn is_done_by(day: Int, item: Placed, bookings: [Booking], start: Date) -> Bool {
  any booking in bookings {
    time.days_between(start, booking.date) <= day and does(booking, item)
  }
}

// Whether each visit from the first largest service on has just its service's bill.
spec fn are_plain_from_largest(bookings: [Booking], plan: Plan) -> Bool {
  opaque

  every later in 0..bookings.size {
    every earlier in 0..=later {
      bookings[earlier].service.interval != plan.ladder.cycle() or bookings[later].own_bill is none
    }
  }
}
