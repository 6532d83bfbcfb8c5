// Puts the ladder's visits on the calendar. Both lists of dates are made from `coming_visits`: that
// after Set the dates in diary_from_start.stet, and a working bus's in diary_from_record.stet.
import time { Date }
import ./bill { Bill, Line, bill_for }
import ./costs { Service, days_a_year }
import ./plan { Plan }

// A visit that catches a job up has a bill of its own, which has its service's jobs too.
pub data Booking { date: Date, service: Service, own_bill: Bill? = none }

pub fn Booking.bill(self) -> Bill { @own_bill else @service.bill }

// Whether the job is on this visit's bill, though it isn't part of its service.
pub fn Booking.catches_up(self, line: Line) -> Bool { line.item.interval > @service.interval }

// The visits from today on, for a year or one turn of the ladder, whichever is longer. The visit on
// `start` is the largest service, since the ladder counts on every job being fresh then.
pub fn coming_visits(plan: Plan, start: Date, today: Date) -> List<Booking> {
  // No visit is left out.
  claim every date: Date {
    if is_covered(date, plan, start, today)
        and time.days_between(start, date) % plan.ladder.base() == 0 {
      any booking in result { booking.date == date }
    }
  }

  // Each is on the ladder, and has a service from the cards, with that day's bill.
  claim every booking in result {
    is_right(booking, plan, start) and is_covered(booking.date, plan, start, today)
  }

  // They're in order, and none is listed twice.
  claim every i in 1..result.size {
    time.days_between(result[i - 1].date, result[i].date) == plan.ladder.base()
  }

  claim every i, booking in result {
    first = max(0, time.days_between(start, today)).ceil_div(plan.ladder.base())
    time.days_between(start, booking.date) == (first + i) * plan.ladder.base()
  }

  base = plan.ladder.base()
  elapsed = max(0, time.days_between(start, today))
  last_day = elapsed + max(plan.ladder.cycle(), days_a_year)

  var bookings = List<Booking>()
  first = elapsed.ceil_div(base)
  for visit in first..last_day / base + 1 {
    invariant bookings.size == visit - first
    invariant every i, booking in bookings {
      time.days_between(start, booking.date) == (first + i) * base
    }

    invariant every booking in bookings {
      is_right(booking, plan, start) and is_covered(booking.date, plan, start, today)
    }

    date = start.plus_days(visit * base) else break
    bookings.push(Booking { date, service: plan.service_on(visit * base) })
  }

  // A visit's number says where it is in the list.
  prove every date: Date {
    day = time.days_between(start, date)
    if is_covered(date, plan, start, today) and day % base == 0 {
      0 <= day / base - first < bookings.size and bookings[day / base - first].date == date
    }
  } by {
    spec day = time.days_between(start, date)
    time.epoch_day_round_trip(date)
    prove first <= day / base <= last_day / base
  }

  bookings
}

// Whether the diary speaks for this date. It opens today or on `start`, whichever is later, and
// runs for a year or one turn of the ladder, whichever is longer.
pub spec fn is_covered(date: Date, plan: Plan, start: Date, today: Date) -> Bool {
  days_in = min(time.days_between(start, date), time.days_between(today, date))
  0 <= days_in <= max(plan.ladder.cycle(), 365)
}

// Whether the booking is on a visit's day, and has that day's service and bill.
spec fn is_right(booking: Booking, plan: Plan, start: Date) -> Bool {
  day = time.days_between(start, booking.date)
  day >= 0 and day % plan.ladder.base() == 0 and is_service_on(booking.service, plan, day)
}

pub spec fn is_service_on(service: Service, plan: Plan, day: Int) -> Bool {
  Size.of(day) is not none
    and plan.services.has(service)
    and service.bill == bill_for(plan.ladder, day)
    and day % service.interval == 0
}
