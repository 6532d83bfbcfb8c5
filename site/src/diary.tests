import ./examples { Example }
import ./samples { on, planned }
import ./sheet { Sheet }
import ./small_bus { small_sheet }
import ./words

fn visits(sheet: Sheet, start: Str, today: Str) -> List<Booking> {
  coming_visits(planned(sheet), on(start), on(today))
}

fn listed(start: Str, today: Str) -> List<Text> {
  visits(small_sheet(), start, today).map(it => "{it.date} {words.letter(it.service.rung)}")
}

test "the diary opens with a full service, even if that's still to come" {
  expect listed("2027-03-01", today: each("2027-03-01", "2020-01-01"))
    == ["2027-03-01 C", "2027-05-15 A", "2027-07-29 B", "2027-10-12 A", "2027-12-26 C"]
}

test "visits that have passed drop off, and today's doesn't" {
  expect listed("2027-03-01", today: "2027-07-29")[0] == "2027-07-29 B"
  expect listed("2027-03-01", today: "2027-07-30")[0] == "2027-10-12 A"
}

test "the diary stops where the calendar does" {
  expect listed("9999-10-01", today: "2027-03-01") == ["9999-10-01 C", "9999-12-15 A"]
}

test "on the real calendar, no job's months run out between two of its visits" (offset: u16) {
  sheet = each(Example.city, Example.school, Example.coach).sheet()
  start = "{on("2027-01-01").plus_days(offset) else panic("that's a date")}"
  bookings = visits(sheet, start, start)
  for job in sheet.jobs.all {
    months = job.limits.months else continue
    dates = bookings.filter(it => it.service.bill.line_for(job) is not none).map(it => it.date)
    expect dates.size >= 2
    for i in 1..dates.size {
      expect dates[i] <= (dates[i - 1].plus_months(months) else panic("that's a date"))
    }
  }
}
