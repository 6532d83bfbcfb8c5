import ./diary_from_record { joined_visits }
import ./due { Readings }
import ./examples { Example }
import ./jobs { Job }
import ./limits { Limits }
import ./passing_days { up_to_date }
import ./record { RecordEntry }
import ./samples { on, planned }
import ./sheet { Listed, Sheet }
import ./small_bus { small_sheet }
import ./working_bus { bus_9, changed, put, today, visits, with_record }
import ./wrong_clock { day_awaited }

test "a bus joins the ladder at any of its visits" {
  expect visits(bus_9()) == [
    "2027-03-14 B $600",
    "2027-05-28 A $300",
    "2027-08-11 C $1,400",
    "2027-10-25 A $300",
    "2028-01-08 B $600",
  ]
}

test "a first visit that's a whole base away has none before it" {
  listed = visits(with_record(Example.city.sheet(), List.filled(9, "2027-03-01")))
  expect listed[..2] == ["2027-04-02 A $545", "2027-05-04 B $1,155"]
}

test "passing days never move the dates, however often the sheet is saved" {
  sheet = each(bus_9(), with_record(Example.city.sheet(), List.filled(7, "2027-02-15") + ["", ""]))
  (first, last) = (days_after(today, each(1, 13, 14, 90)), days_after(today, each(90, 200, 4000)))
  expect up_to_date(up_to_date(sheet, first), last) == up_to_date(sheet, last)
  to_come = visits(sheet).filter(visit => on(visit.first_bytes(10)) >= last)
  expect visits(sheet, last)[..to_come.size] == to_come
}

test "a change that alters no interval, and leaves no job late, moves no date" {
  date = on("2027-03-20")
  sheet = changed(bus_9(), date, it => match each(0..4) {
    0 => it.bus.name = "Old Yellow"
    1 => it.bus.visit_cost = 110
    2 => it.bus.usage.hours_a_day = 10.5
    else => it.jobs.remove(1)
  })

  expect visits(sheet, date)[..3].map(visit => on(visit.first_bytes(10)))
    == [on("2027-05-28"), on("2027-08-11"), on("2027-10-25")]
}

test "a change that would leave a job late joins again, though it alters no interval" {
  // Brakes can wait 152 days and not 160, but both put it on the rung of 150.
  var sheet = small_sheet()
  put(edit sheet, Job { id: 3, name: "Brakes", limits: Limits { miles: 16_000 }, price: 300 })
  sheet = with_record(sheet, ["2026-12-01", "2027-02-01", "2026-10-15"])
  expect visits(sheet)[0] == "2027-03-24 B $600"
  sheet = changed(sheet, today, it => {
    put(edit it, Job { id: 3, name: "Brakes", limits: Limits { miles: 15_200 }, price: 300 })
  })

  expect visits(sheet)[..2] == ["2027-03-16 B $600", "2027-05-30 A $300"]
}

test "a new job has no record, even with a removed job's id or inside a larger job" {
  date = on("2027-03-20")
  belts = Job { id: 3, name: "Belts", limits: Limits { miles: 15_000 }, price: 300 }
  sheet = changed(changed(bus_9(), date, it => it.jobs.remove(3)), date, it => {
    put(edit it, Job { ..belts, included_in: each(none, some(Size(1))) })
  })

  expect sheet.in_service?.record.standing(belts, sheet.bus.usage).status == some(:no_record)
  expect visits(sheet, date)[0].starts_with("2027-03-20")
}

test "no visit is made while there's no ladder, and a slip that's put right moves nothing" {
  wash = Job { id: 4, name: "Wash", limits: Limits { miles: 50 }, price: 5 }
  blocked = changed(bus_9(), today, it => put(edit it, wash))
  expect visits(changed(blocked, today, it => it.jobs.remove(4))) == visits(bus_9())

  date = on("2027-03-20")
  expect visits(changed(blocked, date, it => it.jobs.remove(4)), date)[0].starts_with("2027-03-20")
}

test "a limit is kept once it has stood overnight, and not before" {
  heavy = changed(bus_9(), today, it => it.bus.usage.hours_a_day = 10.5)
  (date, due) = each(("2027-03-01", "2027-04-22"), ("2027-03-02", "2027-04-18"))
  sheet = changed(heavy, on(date), it => it.bus.usage.hours_a_day = 10)
  expect sheet.in_service?.record.due_dates(sheet.jobs, sheet.bus.usage)[1] == on(due)
}

test "whatever a file says of its record and its dates, no job is left past its due day" (
  saved: InService,
  timetable: Timetable?,
  listed: InService?,
) {
  // A record from after today gets no dates, until its day.
  var sheet = Sheet { ..bus_9(), in_service: saved }
  expect day_awaited(up_to_date(sheet, today), today) == day_awaited(sheet, today)
  sheet.in_service = each(
    InService { ..saved, record: Record { ..saved.record, day: min(saved.record.day, today) } },
    InService { ..bus_9().in_service else panic("it has a record"), timetable },
  )

  sheet.as_listed = Listed.of(Sheet { ..sheet, in_service: listed })
  plan = planned(sheet)
  in_service = up_to_date(sheet, today).in_service else panic("it has a record")
  bookings = joined_visits(plan, in_service)
  for i, due in in_service.dues(plan.ladder) {
    job = sheet.jobs.all[i]
    expect bookings.any(it => today <= it.date <= due and it.bill().line_for(job) is not none)
  }
}

test "a file's record from after its own day is no record" {
  entry = RecordEntry { id: 1, taken: Readings { date: on("9999-03-04") } }
  record = Record {
    now: Readings { date: on("2027-01-01") },
    day: on("2027-01-01"),
    entries: [entry],
  }

  expect visits(Sheet { ..small_sheet(), in_service: InService { record } })[0]
    == "2027-03-01 C $1,400"
}
