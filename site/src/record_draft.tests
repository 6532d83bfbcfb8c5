import ./diary_from_record { joined_visits }
import ./due { days_after }
import ./passing_days { known_record, up_to_date }
import ./samples { job, on, planned }
import ./small_bus { sheet_of }
import ./starting { start_from_record }

type Id = Int where 0 <= it <= 3
type Age = Int where 0 <= it <= 30
type Stretch = Int where 0 <= it <= 12

data Past { days_ago: Age, has_reading: Bool }
type Change = include(small: Id, large: Id?) | remove(Id) | wait(Stretch)

test "the form has what was entered for each job, or its last listed visit, whatever includes it" (
  pasts: [Past?; 4],
  changes: [Change; 5],
) {
  var today = on("2027-03-01")
  var sheet = sheet_of([
    job(0, 1500, 10, included_in: 1),
    job(1, 3300, 50, included_in: 2),
    job(2, 7000, 400, included_in: 3),
    job(3, 9000, 900),
  ])

  // It's by id.
  var expected = pasts.map(past => past.map(it => Readings {
    date: days_after(today, -it.days_ago),
    miles: if it.has_reading { 50_000 - it.days_ago * 100 } else { none },
  }))

  now = Readings { date: today, miles: 50_000 }
  start_from_record(edit sheet, Record(now, expected, sheet.jobs, sheet.bus.usage))
  sheet = up_to_date(sheet, today)

  for change in changes {
    match change {
      :include(small, large) => if sheet.jobs.get(small) is some(moved) {
        sheet.jobs.put(Job { ..moved, included_in: large }) catch _ { continue }
      }
      :remove(id) => if sheet.jobs.all.size > 1 { sheet.jobs.remove(id) }
      :wait(days) => {
        today = days_after(today, days)
        in_service = sheet.in_service else panic("there's no record")
        for booking in joined_visits(planned(sheet), in_service) {
          if booking.date >= today { break }
          for line in booking.bill().lines {
            expected[line.item.job.id] = Readings { date: booking.date }
          }
        }
      }
    }

    sheet = up_to_date(sheet, today)
    expect RecordDraft.of(known_record(sheet, today), sheet.jobs, today).rows
      == sheet.jobs.all.map(it => row_of(it, expected[it.id]))
  }
}
