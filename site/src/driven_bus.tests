// Drives a bus through its dates while its plan keeps changing, and watches the odometer.
import csv
import random
import test_tabs { BrowserTab, open_tab, wait }
import time { Date }
import ./diary_from_start { dates_for }
import ./history { History }
import ./jobs { Job }
import ./limits { Amount, Limits }
import ./page_steps { enter, open_with }
import ./passing_days { up_to_date }
import ./plan { plan_for }
import ./samples { on }
import ./sheet { Sheet }
import ./small_bus { sheet_of }
import ./spreadsheet { as_spreadsheet }
import ./starting { start_from_date }

const three_jobs: List<Job> = [
  Job { id: 1, name: "Oil", limits: Limits { miles: 1500 }, price: 50 },
  Job { id: 2, name: "Brakes", limits: Limits { miles: 3300 }, price: 400 },
  Job { id: 3, name: "Major", limits: Limits { miles: 7000 }, price: 2000 },
]

// `miles_since` has a figure for each job.
data Driven { date: Date, miles_a_day: Int = 100, miles_since: List<Int> = [0, 0, 0] }

// The spreadsheet's rows, of which there are none if the page gives no dates.
fn listed_visits(tab: BrowserTab) -> List<List<Text>> {
  if not tab.is_visible("Download as a spreadsheet") { return [] }
  tab.click("Download as a spreadsheet")
  csv.rows((tab.downloads().last() else panic("there's no file")).text(), ',')
}

// Makes just the visits that are listed, each before that day's driving.
fn Driven.drive(edit self, days: Int, visits: [List<Text>]) {
  for _ in 0..days {
    visit = visits.first_where(row => row[0] == "{@date}")
    for i, job in three_jobs {
      if visit is some(row) and row[3].contains(job.name) {
        expect @miles_since[i] <= (job.limits.miles else panic("these jobs have miles"))
        @miles_since[i] = 0
      }

      @miles_since[i] += @miles_a_day
    }

    @date = @date.plus_days(1) else panic("that's a date")
  }
}

type Stretch = Int where 0 <= it <= 60
type Base = Int where 5 <= it <= 15

// The heaviest takes Oil past its limit in a day, so there's no ladder.
table DailyMiles | miles: Int {
  light          | 50
  usual          | 100
  heavy          | 200
  heaviest       | 1600
}

type Change = base(Base) | miles(DailyMiles) | weekday | rename | undo
data Step { days_before: Stretch, change: Change }

const first_day = on("2027-03-01")

fn rows_for(sheet: Sheet, today: Date) -> List<List<Text>> {
  :planned(plan) = plan_for(sheet) else return []
  match dates_for(plan, sheet.start else panic("there's no start"), sheet.logbook, today) {
    :listed(bookings) => csv.rows(as_spreadsheet(bookings), ',')
    :held_back(_) => []
  }
}

test "whatever is changed, and whenever, no listed visit finds a job past its limit" (
  started_ago: Stretch,
  steps: [Step; 6],
) {
  // The history's spells would hide a limit that the logbook has lost. It notes none if the days
  // have passed before it's given the sheet.
  has_spells = each(true, false)
  var bus = Driven { date: first_day.plus_days(-started_ago) else panic("that's a date") }
  var sheet = sheet_of(three_jobs), history = History()
  start_from_date(edit sheet, bus.date, first_day)
  bus.drive(started_ago, [])

  for step in steps {
    visits = rows_for(sheet, bus.date)
    bus.drive(step.days_before, visits)

    // Time alone never takes the dates away.
    newest = up_to_date(sheet, bus.date)
    expect rows_for(newest, bus.date).is_empty() == visits.is_empty()
    if not has_spells { sheet = newest }

    next = if step.change == :undo {
      history.undo(sheet, bus.date)
    } else {
      history.change(sheet, bus.date, it => match step.change {
        :base(days) => it.base = days
        :miles(daily) => it.bus.usage.miles_a_day = Amount.units(daily.miles * 100)
        :weekday => it.prefers_weeks = not it.prefers_weeks
        :rename => it.bus.name += "a"
        :undo => {}
      })
    }

    sheet = next else sheet
    bus.miles_a_day = sheet.bus.usage.miles_a_day.units / 100
    var ahead = copy bus
    ahead.drive(150, rows_for(sheet, bus.date))
  }
}

fn make(change: Change, tab: BrowserTab) {
  match change {
    :base(days) => enter(tab, "Base interval", "{days}")
    :miles(daily) => enter(tab, "Miles a day", "{daily.miles}")
    :weekday => tab.click("Keep visits on one weekday")
    :rename => enter(tab, "Bus name", "{tab.value("Bus name")}a")
    :undo => if tab.is_enabled("Undo") { tab.click("Undo") }
  }
}

test "nor does one that the page lists" with test_tabs {
  set_time_limit(120s)
  var dice = random.new(each(0..10))
  started_ago = dice.below(15)
  var bus = Driven { date: first_day.plus_days(-started_ago) else panic("that's a date") }
  var tab = open_with(sheet_of(three_jobs))
  tab.type("Every job is done on", "{bus.date}")
  tab.click("Set the dates")
  bus.drive(started_ago, [])

  for _ in 0..3 {
    visits = listed_visits(tab)
    days = dice.below(61)
    bus.drive(days, visits)
    tab.close()
    wait(24h * days)
    tab = open_tab("/")

    // Time alone, or a new name, never takes the dates away.
    make(:rename, tab)
    expect listed_visits(tab).is_empty() == visits.is_empty()

    for _ in 0..2 {
      changes = [
        Change.base(5 + dice.below(11)),
        :miles(DailyMiles.all[dice.below(3)]),
        :weekday,
        :undo,
      ]
      make(changes[dice.below(changes.size)], tab)
    }

    bus.miles_a_day = tab.value("Miles a day").to_int() else panic("that's a number")
    var ahead = copy bus
    ahead.drive(150, listed_visits(tab))
  }
}
