// Drives a bus through the page's dates while its plan keeps changing, and watches the odometer.
import csv
import test_tabs { BrowserTab, open_tab, wait }
import time { Date }
import ./jobs { Job }
import ./limits { Limits }
import ./small_bus { enter, open_with, sheet_of }

with test_tabs

const three_jobs: List<Job> = [
  Job { id: 1, name: "Oil", limits: Limits { miles: 1500 }, price: 50 },
  Job { id: 2, name: "Brakes", limits: Limits { miles: 3300 }, price: 400 },
  Job { id: 3, name: "Major", limits: Limits { miles: 7000 }, price: 2000 },
]

// `miles_since` has a figure for each job.
data Driven { date: Date, miles_a_day: Int = 100, miles_since: List<Int> = [0, 0, 0] }

// The spreadsheet's rows, of which there are none if the page gives no dates.
fn listed_visits(tab: BrowserTab) -> List<List<Text>> {
  if not tab.is_visible("Download as a spreadsheet") { return [] }
  tab.click("Download as a spreadsheet")
  csv.rows((tab.downloads().last() else panic("there's no file")).text(), ',')
}

// Makes just the visits that are listed, each before that day's driving.
fn Driven.drive(edit self, days: Int, visits: [List<Text>]) {
  for _ in 0..days {
    visit = visits.first_where(row => row[0] == "{@date}")
    for i, job in three_jobs {
      if visit is some(row) and row[3].contains(job.name) {
        expect @miles_since[i] <= (job.limits.miles else panic("these jobs have miles"))
        @miles_since[i] = 0
      }

      @miles_since[i] += @miles_a_day
    }

    @date = @date.plus_days(1) else panic("that's a date")
  }
}

type Stretch = Int where 0 <= it <= 60
type Base = Int where 5 <= it <= 15

table Route | miles: Int {
  light     | 50
  usual     | 100
  heavy     | 200
}

type Change = base(Base) | route(Route) | weekday | rename | undo
data Step { days_before: Stretch, changes: [Change; 2] }

fn make(change: Change, tab: BrowserTab) {
  match change {
    :base(days) => enter(tab, "Base interval", "{days}")
    :route(route) => enter(tab, "Miles a day", "{route.miles}")
    :weekday => tab.click("Keep visits on one weekday")
    :rename => enter(tab, "Bus name", "{tab.value("Bus name")}a")
    :undo => if tab.is_enabled("Undo") { tab.click("Undo") }
  }
}

test "whatever is changed, and whenever, no listed visit finds a job past its limit" (
  started_ago: Stretch,
  steps: [Step; 3],
) {
  set_time_limit(120s)
  today = Date { year: 2027, month: 3, day: 1 }
  var bus = Driven { date: today.plus_days(-started_ago) else panic("that's a date") }
  var tab = open_with(sheet_of(three_jobs))
  tab.type("Every job is done on", "{bus.date}")
  tab.click("Set the dates")
  bus.drive(started_ago, [])

  for step in steps {
    visits = listed_visits(tab)
    bus.drive(step.days_before, visits)
    tab.close()
    wait(24h * step.days_before)
    tab = open_tab("/")

    // Time alone, or a new name, never takes the dates away.
    make(:rename, tab)
    expect listed_visits(tab).is_empty() == visits.is_empty()

    for change in step.changes { make(change, tab) }
    bus.miles_a_day = tab.value("Miles a day").to_int() else panic("that's a number")
    var ahead = copy bus
    ahead.drive(150, listed_visits(tab))
  }
}
