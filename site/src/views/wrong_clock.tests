// A working bus, on a computer whose date goes back.
import test_tabs { BrowserTab, css, open_tab, wait }
import time { Date }
import ../calendar { Calendar }
import ../samples { on }
import ../small_bus { choose_file, choose_new_bus, enter, open_with, small_sheet }
import ./record_steps { dues, open_bus_9, save_record, visits }

with test_tabs, Calendar = SetCalendar {}

shared type SetCalendar { date: Date = on("2027-03-01") }

SetCalendar is Calendar {
  fn today(self) -> Date { @date }
}

// A page that's open takes up to a minute to notice.
fn set_clock(date: Str) {
  Calendar.date = on(date)
  wait(61s)
}

fn expect_warning(tab: BrowserTab, today: Str, last_changed: Str) {
  expect tab.has_text(
    css(".clock-behind"),
    "today is {today}, but this bus was last changed on {last_changed}.",
  )
  expect dues(tab) == [] and visits(tab) == []
}

fn last_done(tab: BrowserTab) -> List<Text> { tab.texts(css(".last-done")) }

test "a change while the clock is behind keeps the record" {
  tab = open_bus_9()
  set_clock("2026-03-01")
  tab.reload()
  enter(tab, "Bus name", "Old Yellow")

  set_clock("2027-03-01")
  tab.reload()
  expect tab.value("Bus name") == "Old Yellow" and tab.count(css(".clock-behind")) == 0
  expect last_done(tab) == ["Dec 1, 2026", "Feb 1, 2027", "Oct 15, 2026"]
  expect dues(tab)[2] == "Mar 14, 2027 miles" and visits(tab)[0] == "Mar 14, 2027 B $600"
}

test "a file from a time zone that's a day ahead waits for that day" {
  set_clock("2027-03-02")
  sydney = open_with(small_sheet())
  save_record(sydney, [("Major's last date", "2027-03-02"), ("Brakes' last date", "2027-03-02")])
  sydney.click("Save this bus to a file")

  set_clock("2027-03-01")
  tab = open_tab("/", browser: "Los Angeles")
  choose_file(tab, "bus-9.json", sydney.downloads()[0].text())
  expect_warning(tab, "Mar 1, 2027", "Mar 2, 2027")

  set_clock("2027-03-02")
  expect dues(tab) == ["Dec 30, 2027 months", "May 21, 2027 hours", "Jul 30, 2027 miles"]
  expect visits(tab)[0] == "May 16, 2027 A $300"
}

test "after a change while the clock was ahead, saving the record starts afresh" {
  tab = open_bus_9()
  set_clock("2028-03-20")
  enter(tab, "Bus name", "Old Yellow")
  set_clock("2027-03-20")
  expect_warning(tab, "Mar 20, 2027", "Mar 20, 2028")

  save_record(tab, [
    ("Major's last date", "2026-12-01"),
    ("Oil's last date", "2027-03-14"),
    ("Brakes' last date", "2027-03-14"),
  ])

  expect tab.count(css(".clock-behind")) == 0
  expect visits(tab)[..2] == ["May 28, 2027 A $300", "Aug 11, 2027 C $1,400"]
}
