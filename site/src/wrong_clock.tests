import ./limits { Limits }
import ./passing_days { up_to_date }
import ./samples { on }
import ./working_bus { bus_9, changed, put, today, visits }

test "a clock that's put back takes back no visit" {
  later = on("2028-03-01")
  ahead = up_to_date(bus_9(), later)
  expect up_to_date(ahead, today).in_service == ahead.in_service
  expect up_to_date(up_to_date(ahead, today), later) == ahead
}

test "a job that's renamed while the clock is behind keeps its visits, and a new one gets none" {
  (behind, date) = (on("2026-03-01"), on("2027-03-20"))
  belts = Job { id: 3, name: "Belts", limits: Limits { miles: 15_000 }, price: 300 }
  is_new = each(false, true)
  var sheet = bus_9()
  if is_new { sheet = changed(sheet, behind, it => it.jobs.remove(3)) }
  sheet = up_to_date(changed(sheet, behind, it => put(edit it, belts)), date)
  expect sheet.in_service?.record.entry_for(belts).last()?.date
    == if is_new { none } else { on("2027-03-14") }
}

test "a ladder that's unblocked while the clock is behind hasn't had its visits" {
  wash = Job { id: 4, name: "Wash", limits: Limits { miles: 50 }, price: 5 }
  blocked = changed(bus_9(), today, it => put(edit it, wash))
  sheet = changed(blocked, on("2026-03-01"), it => it.jobs.remove(4))
  expect visits(sheet, on("2027-03-20"))[0].starts_with("2027-03-20")
}
