// Puts the ladder's visits on the calendar.
import csv
import time { Date }
import ./costs { Service, days_a_year }
import ./plan { Plan }
import ./words

pub data Booking { date: Date, service: Service }

// The visits from today on, for a year or one turn of the ladder, whichever is longer. The visit on
// `start` is the largest service, since the ladder counts on every job being fresh then.
pub fn coming_visits(plan: Plan, start: Date, today: Date) -> List<Booking> {
  base = plan.ladder.base()
  elapsed = max(0, time.days_between(start, today))
  last_day = elapsed + max(plan.ladder.cycle(), days_a_year)

  var bookings = List<Booking>()
  for visit in elapsed.ceil_div(base)..=last_day / base {
    date = start.plus_days(visit * base) else break
    bookings.push(Booking { date, service: plan.service_on(visit * base) })
  }

  bookings
}

pub fn as_spreadsheet(bookings: [Booking]) -> Text {
  var sheet = csv.Writer.for_people(',', [:general, :words, :general, :words])
  sheet.write_row(["Date", "Service", "Bill", "Jobs"])
  for booking in bookings {
    bill = booking.service.bill
    jobs = bill.lines.map(line => line.item.job.name).join("; ")
    sheet.write_row(["{booking.date}", words.letter(booking.service.rung), bill.total.text(), jobs])
  }

  // Excel needs this mark to read accents.
  "\u{feff}{sheet.take_text()}"
}
