import ./diary_from_start { dates_for }
import ./samples { on, planned }
import ./small_bus { small_sheet }
import ./starting { start_from_date }
import ./working_bus { bus_9, changed, today, visits, with_record }

// With no spells, all that's known of the days in between comes from the `replaced` sheet.
fn undone(sheet: Sheet, replaced: Sheet, date: Date) -> Sheet {
  brought_back(sheet, replaced, date, shares_past: true, spells: [])
}

test "an Undo on a later day keeps the visits that were listed meanwhile" {
  date = on("2027-03-20")
  renamed = changed(bus_9(), today, it => it.bus.name = "Old Yellow")
  expect undone(bus_9(), renamed, date) == up_to_date(bus_9(), date)

  // Brakes was overdue on this route, so it was done on Mar 1 and is due 100 days later.
  heavy = changed(bus_9(), today, it => it.bus.usage.miles_a_day = 150)
  sheet = undone(bus_9(), heavy, date)
  expect sheet.in_service?.record.due_dates(sheet.jobs, sheet.bus.usage)[2] == on("2027-06-09")
}

test "an Undo on a later day brings back the dates that there were, if none has passed" {
  other = changed(bus_9(), today, it => it.base = 50)
  date = on("2027-03-02")
  expect visits(undone(bus_9(), other, date), date) == visits(bus_9())
}

test "a heavier route isn't forgotten by Undos that go back to the other way of starting" {
  var dated = small_sheet()
  start_from_date(edit dated, today, today)
  fresh = with_record(small_sheet(), List.filled(3, "2027-03-01"))
  (first, second) = each((dated, fresh), (fresh, dated))
  heavy = changed(second, today, it => it.bus.usage.hours_a_day = 20)

  date = on("2027-03-11")
  sheet = undone(first, undone(second, heavy, date), date)
  plan = planned(sheet)
  match sheet.in_service {
    some(in_service) => expect in_service.dues(plan.ladder)[1] == on("2027-04-10")
    none => expect dates_for(plan, today, sheet.logbook, date) is :held_back(_)
  }
}
