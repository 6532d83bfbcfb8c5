import ./diary { dates_for, joined_visits }
import ./due { Readings }
import ./examples { Example }
import ./jobs { Job }
import ./limits { Limits }
import ./logging { brought_back, caught_up, day_awaited, start_from, start_over }
import ./record { JobRecord }
import ./samples { on, planned }
import ./sheet { Listed, Sheet }
import ./small_bus { small_sheet }
import ./words

const today = on("2027-03-01")

// A date that's blank is no record.
fn with_record(take sheet: Sheet, dates: [Text]) -> Sheet {
  entered = dates.map(text => Date.parse(text).map(date => Readings { date }))
  start_from(edit sheet, Record(Readings { date: today }, entered, sheet.jobs, sheet.bus.usage))
  caught_up(sheet, today)
}

// Major, Oil and Brakes are due on Sep 30, Apr 22 and Mar 14.
fn bus_9() -> Sheet {
  with_record(small_sheet(), ["2026-12-01", "2027-02-01", "2026-10-15"])
}

fn visits(sheet: Sheet, date: Date = today) -> List<Text> {
  in_service = caught_up(sheet, date).in_service else panic("there's no record")
  joined_visits(planned(sheet), in_service).map(booking => {
    "{booking.date} {words.letter(booking.service.rung)} {words.price(booking.bill().total)}"
  })
}

fn changed(sheet: Sheet, date: Date, make_change: fn(edit Sheet)) -> Sheet {
  var next = caught_up(sheet, date)
  make_change(edit next)
  caught_up(next, date)
}

fn put(edit sheet: Sheet, job: Job) {
  sheet.jobs.put(job) catch _ { panic("it's refused") }
}

test "a bus joins the ladder at any of its visits" {
  expect visits(bus_9()) == [
    "2027-03-14 B $600",
    "2027-05-28 A $300",
    "2027-08-11 C $1,400",
    "2027-10-25 A $300",
    "2028-01-08 B $600",
  ]
}

test "a first visit that's a whole base away has none before it" {
  listed = visits(with_record(Example.city.sheet(), List.filled(9, "2027-03-01")))
  expect listed[..2] == ["2027-04-02 A $545", "2027-05-04 B $1,155"]
}

test "passing days never move the dates, however often the sheet is saved" {
  sheet = each(bus_9(), with_record(Example.city.sheet(), List.filled(7, "2027-02-15") + ["", ""]))
  (first, last) = (days_after(today, each(1, 13, 14, 90)), days_after(today, each(90, 200, 4000)))
  expect caught_up(caught_up(sheet, first), last) == caught_up(sheet, last)
  to_come = visits(sheet).filter(visit => on(visit.first_bytes(10)) >= last)
  expect visits(sheet, last)[..to_come.size] == to_come
}

test "a change that alters no interval, and leaves no job late, moves no date" {
  date = on("2027-03-20")
  sheet = changed(bus_9(), date, it => match each(0..4) {
    0 => it.bus.name = "Old Yellow"
    1 => it.bus.visit_cost = 110
    2 => it.bus.usage.hours_a_day = 10.5
    else => it.jobs.remove(1)
  })

  expect visits(sheet, date)[..3].map(visit => on(visit.first_bytes(10)))
    == [on("2027-05-28"), on("2027-08-11"), on("2027-10-25")]
}

test "a change that would leave a job late joins again, though it alters no interval" {
  // Brakes can wait 152 days and not 160, but both put it on the rung of 150.
  var sheet = small_sheet()
  put(edit sheet, Job { id: 3, name: "Brakes", limits: Limits { miles: 16_000 }, price: 300 })
  sheet = with_record(sheet, ["2026-12-01", "2027-02-01", "2026-10-15"])
  expect visits(sheet)[0] == "2027-03-24 B $600"
  sheet = changed(sheet, today, it => {
    put(edit it, Job { id: 3, name: "Brakes", limits: Limits { miles: 15_200 }, price: 300 })
  })

  expect visits(sheet)[..2] == ["2027-03-16 B $600", "2027-05-30 A $300"]
}

test "a new job has no record, even with a removed job's id or inside a larger job" {
  date = on("2027-03-20")
  belts = Job { id: 3, name: "Belts", limits: Limits { miles: 15_000 }, price: 300 }
  sheet = changed(changed(bus_9(), date, it => it.jobs.remove(3)), date, it => {
    put(edit it, Job { ..belts, included_in: each(none, some(Size(1))) })
  })

  expect sheet.in_service?.record.standing(belts, sheet.bus.usage).status == some(:no_record)
  expect visits(sheet, date)[0].starts_with("2027-03-20")
}

test "no visit is made while there's no ladder, and a slip that's put right moves nothing" {
  wash = Job { id: 4, name: "Wash", limits: Limits { miles: 50 }, price: 5 }
  blocked = changed(bus_9(), today, it => put(edit it, wash))
  expect visits(changed(blocked, today, it => it.jobs.remove(4))) == visits(bus_9())

  date = on("2027-03-20")
  expect visits(changed(blocked, date, it => it.jobs.remove(4)), date)[0].starts_with("2027-03-20")
}

test "a limit is kept once it has stood overnight, and not before" {
  heavy = changed(bus_9(), today, it => it.bus.usage.hours_a_day = 10.5)
  (date, due) = each(("2027-03-01", "2027-04-22"), ("2027-03-02", "2027-04-18"))
  sheet = changed(heavy, on(date), it => it.bus.usage.hours_a_day = 10)
  expect sheet.in_service?.record.due_dates(sheet.jobs, sheet.bus.usage)[1] == on(due)
}

test "a clock that's put back takes back no visit" {
  later = on("2028-03-01")
  ahead = caught_up(bus_9(), later)
  expect caught_up(ahead, today).in_service == ahead.in_service
  expect caught_up(caught_up(ahead, today), later) == ahead
}

test "a job that's renamed while the clock is behind keeps its visits, and a new one gets none" {
  (behind, date) = (on("2026-03-01"), on("2027-03-20"))
  belts = Job { id: 3, name: "Belts", limits: Limits { miles: 15_000 }, price: 300 }
  is_new = each(false, true)
  var sheet = bus_9()
  if is_new { sheet = changed(sheet, behind, it => it.jobs.remove(3)) }
  sheet = caught_up(changed(sheet, behind, it => put(edit it, belts)), date)
  expect sheet.in_service?.record.entry_for(belts).last()?.date
    == if is_new { none } else { on("2027-03-14") }
}

test "a ladder that's unblocked while the clock is behind hasn't had its visits" {
  wash = Job { id: 4, name: "Wash", limits: Limits { miles: 50 }, price: 5 }
  blocked = changed(bus_9(), today, it => put(edit it, wash))
  sheet = changed(blocked, on("2026-03-01"), it => it.jobs.remove(4))
  expect visits(sheet, on("2027-03-20"))[0].starts_with("2027-03-20")
}

test "an Undo on a later day keeps the visits that were listed meanwhile" {
  date = on("2027-03-20")
  renamed = changed(bus_9(), today, it => it.bus.name = "Old Yellow")
  expect brought_back(bus_9(), renamed, date) == caught_up(bus_9(), date)

  // Brakes was overdue on this route, so it was done on Mar 1 and is due 100 days later.
  heavy = changed(bus_9(), today, it => it.bus.usage.miles_a_day = 150)
  sheet = brought_back(bus_9(), heavy, date)
  expect sheet.in_service?.record.due_dates(sheet.jobs, sheet.bus.usage)[2] == on("2027-06-09")
}

test "an Undo on a later day brings back the dates that there were, if none has passed" {
  other = changed(bus_9(), today, it => it.base = 50)
  date = on("2027-03-02")
  expect visits(brought_back(bus_9(), other, date), date) == visits(bus_9())
}

test "a heavier route isn't forgotten by Undos that go back to the other way of starting" {
  var dated = small_sheet()
  start_over(edit dated, today, today)
  fresh = with_record(small_sheet(), List.filled(3, "2027-03-01"))
  (first, second) = each((dated, fresh), (fresh, dated))
  heavy = changed(second, today, it => it.bus.usage.hours_a_day = 20)

  date = on("2027-03-11")
  sheet = brought_back(first, brought_back(second, heavy, date), date)
  plan = planned(sheet)
  match sheet.in_service {
    some(in_service) => expect in_service.dues(plan.ladder)[1] == on("2027-04-10")
    none => expect dates_for(plan, today, sheet.logbook, date) is :held_back(_)
  }
}

test "whatever a file says of its record and its dates, no job is left past its due day" (
  saved: InService,
  way: Way?,
  listed: InService?,
) {
  // A record from after today gets no dates, until its day.
  var sheet = Sheet { ..bus_9(), in_service: saved }
  expect day_awaited(caught_up(sheet, today), today) == day_awaited(sheet, today)
  sheet.in_service = each(
    InService { ..saved, record: Record { ..saved.record, day: min(saved.record.day, today) } },
    InService { ..bus_9().in_service else panic("it has a record"), way },
  )

  sheet.as_listed = Listed.of(Sheet { ..sheet, in_service: listed })
  plan = planned(sheet)
  in_service = caught_up(sheet, today).in_service else panic("it has a record")
  bookings = joined_visits(plan, in_service)
  for i, due in in_service.dues(plan.ladder) {
    job = sheet.jobs.all[i]
    expect bookings.any(it => today <= it.date <= due and it.bill().line_for(job) is not none)
  }
}

test "a file's record from after its own day is no record" {
  entry = JobRecord { id: 1, taken: Readings { date: on("9999-03-04") } }
  record = Record {
    now: Readings { date: on("2027-01-01") },
    day: on("2027-01-01"),
    entries: [entry],
  }

  expect visits(Sheet { ..small_sheet(), in_service: InService { record } })[0]
    == "2027-03-01 C $1,400"
}
