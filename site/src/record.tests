import json
import ./limits { Limits }
import ./samples { bus, job, on, workload_of }

const today = on("2027-03-01")
const a_mile = bus(100).usage

// Each includes the one before it, and they can wait 20, 40 and 80 days.
fn nested() -> Jobs {
  workload_of([job(1, 20, 10, 2), job(2, 40, 50, 3), job(3, 80, 400)]).jobs
}

fn record_of(days_ago: [Int?]) -> Record {
  entered = days_ago.map(ago => ago.map(days => Readings { date: days_after(today, -days) }))
  Record(Readings { date: today }, entered, nested(), a_mile)
}

fn days_left(record: Record, usage: Usage = a_mile) -> List<Int> {
  record.due_dates(nested(), usage).map(date => time.days_between(record.day, date))
}

test "a job takes a later record from any that includes it, or any if it has none" {
  expect days_left(record_of([1, 5, 10])) == [19, 35, 70]
  expect days_left(record_of([15, 30, 10])) == [10, 30, 70]
  expect days_left(record_of([none, none, 10])) == [10, 30, 70]
  expect days_left(record_of([15, 5, 10])) == [15, 35, 70]
}

test "it takes the readings too, but keeps its own record of the same day" {
  now = Readings { date: today, miles: 100 }
  large = Readings { date: on("2027-02-20"), miles: 98 }
  (own_date, left) = each(("2027-02-19", 18), ("2027-02-20", 5))
  own = Readings { date: on(own_date), miles: 85 }
  expect days_left(Record(now, [own, none, large], nested(), a_mile)) == [left, 38, 78]
}

test "a job that has no record, or is past a limit, is due today" {
  record = record_of([20, 41, none])
  expect nested().all.map(it => record.standing(it, a_mile)) == [
    Standing { due: today, status: :in_time(:limit(:miles)) },
    Standing { due: today, status: :overdue(:limit(:miles)) },
    Standing { due: today, status: :no_record },
  ]
}

test "a job keeps its shortest limit until it's next done" {
  var record = record_of([1, 5, 10])
  (light, heavy) = (Usage { ..a_mile, miles_a_day: 0.5 }, Usage { ..a_mile, miles_a_day: 2 })
  expect days_left(record, light) == [19, 35, 70] and days_left(record, heavy) == [9, 15, 30]
  record.keep_limits(nested(), heavy)
  expect days_left(record) == [9, 15, 30]
  record.note_visit(nested().all[0], today)
  expect days_left(record) == [20, 15, 30]
}

test "a job that's gone, or a day that's after the record's own, is forgotten" {
  var record = record_of([1, 5, 10])
  record.note_visit(nested().all[1], on("2027-03-05"))
  record.day = on("2027-02-27")
  record.forget_impossible(workload_of([job(1, 20, 10), job(2, 40, 50)]).jobs)
  expect record.entries.map(entry => entry.last()?.date) == [none, on("2027-02-24")]
  expect record.now.date == on("2027-02-27")
}

test "a saved record whose meter has run backward can't be read" {
  then = Readings { date: today, hours: 70 }
  good = json.encode(Record(Readings { ..then, hours: 71 }, [then, none, none], nested(), a_mile))
  expect json.try_decode<Record>(good) is not none
  expect json.try_decode<Record>(good.replace(`"hours":71`, each(`"hours":69`, `"miles":71`)))
    is none
}
