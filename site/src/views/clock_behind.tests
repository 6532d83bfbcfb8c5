// A working bus, on a computer whose date goes back.
import test_tabs { BrowserTab, css, open_tab, wait }
import time { Date }
import ../calendar { Calendar }
import ../page_steps { choose_file, choose_new_bus, enter, open_with, store_text, stored_text }
import ../samples { on }
import ../small_bus { small_sheet }
import ./diary_steps { dues, last_done, open_bus_9, save_record, visits }

with test_tabs, Calendar = SetCalendar {}

shared type SetCalendar { date: Date = on("2027-03-01") }

SetCalendar is Calendar {
  fn today(self) -> Date { @date }
}

// A page that's open takes up to a minute to notice.
fn set_clock(date: Str) {
  Calendar.date = on(date)
  wait(61s)
}

fn expect_warning(tab: BrowserTab, today: Str, last_changed: Str) {
  expect tab.has_text(
    css(".clock-behind"),
    "today is {today}, but this bus was last changed on {last_changed}.",
  )
  expect dues(tab) == [] and visits(tab) == []
}

test "a change while the clock is behind keeps the record" {
  tab = open_bus_9()
  set_clock("2026-03-01")
  tab.reload()
  expect_warning(tab, "Mar 1, 2026", "Mar 1, 2027")
  enter(tab, "Bus name", "Old Yellow")

  set_clock("2027-03-01")
  tab.reload()
  expect tab.value("Bus name") == "Old Yellow" and tab.count(css(".clock-behind")) == 0
  expect last_done(tab) == ["Dec 1, 2026", "Feb 1, 2027", "Oct 15, 2026"]
  expect dues(tab)[2] == "Mar 14, 2027 miles" and visits(tab)[0] == "Mar 14, 2027 B $600"
}

test "a file from a time zone that's a day ahead waits for that day" {
  set_clock("2027-03-02")
  sydney = open_with(small_sheet())
  save_record(sydney, [("Major's last date", "2027-03-02"), ("Brakes' last date", "2027-03-02")])
  sydney.click("Save this bus to a file")

  set_clock("2027-03-01")
  tab = open_tab("/", browser: "Los Angeles")
  choose_file(tab, "bus-9.json", sydney.downloads()[0].text())
  expect_warning(tab, "Mar 1, 2027", "Mar 2, 2027")

  set_clock("2027-03-02")
  expect dues(tab) == ["Dec 30, 2027 months", "May 21, 2027 hours", "Jul 30, 2027 miles"]
  expect visits(tab)[0] == "May 16, 2027 A $300"
}

test "after a change while the clock was ahead, saving the record starts afresh" {
  tab = open_bus_9()
  set_clock("2028-03-20")
  enter(tab, "Bus name", "Old Yellow")
  set_clock("2027-03-20")
  expect_warning(tab, "Mar 20, 2027", "Mar 20, 2028")

  save_record(tab, [
    ("Major's last date", "2026-12-01"),
    ("Oil's last date", "2027-03-14"),
    ("Brakes' last date", "2027-03-14"),
  ])

  expect tab.count(css(".clock-behind")) == 0
  expect visits(tab)[..2] == ["May 28, 2027 A $300", "Aug 11, 2027 C $1,400"]
}

test "a clock that's ahead costs nothing if the page only looks" {
  tab = open_bus_9()
  set_clock("2026-03-01")
  enter(tab, "Bus name", "Old Yellow")
  set_clock("2028-03-01")
  set_clock("2027-03-01")
  expect visits(tab)[0] == "Mar 14, 2027 B $600"
}

// It was last changed on Mar 20, after the visit of Mar 14, and the clock now says Mar 10.
fn open_behind() -> BrowserTab {
  tab = open_bus_9()
  enter(tab, "Bus name", "Old Yellow")
  set_clock("2027-03-20")
  enter(tab, "Off-road cost a visit", "101")
  set_clock("2027-03-10")
  tab
}

const since_march_14: List<Text> = ["Dec 1, 2026", "Mar 14, 2027", "Mar 14, 2027"]

test "the past visits outlast an Undo, a file, another bus, and a fresh start that's undone" {
  var tab = open_behind()
  match each(0..5) {
    0 => for button in ["Undo", "Undo"] { tab.click(button) }
    1 => for button in ["Undo", "Undo", "Undo", "Redo"] { tab.click(button) }
    2 => {
      enter(tab, "Bus name", "Bus 9")
      tab.click("Save this bus to a file")
      file = tab.downloads()[0]
      tab = open_tab("/", browser: "office")
      choose_file(tab, file.name, file.text())
    }
    3 => {
      choose_new_bus(tab, "Example: City bus")
      for button in ["Replace it", "Undo"] { tab.click(button) }
    }
    else => for button in ["Set the dates", "Undo"] { tab.click(button) }
  }

  expect_warning(tab, "Mar 10, 2027", "Mar 20, 2027")
  set_clock("2027-03-20")
  expect last_done(tab) == since_march_14 and visits(tab)[0].starts_with("May 28, 2027 A")
}

test "a fresh start from the earlier day has none of the later visits, even by Redo" {
  tab = open_behind()
  is_from_record = each(true, false)
  if is_from_record {
    save_record(tab, [("Oil's last date", "2027-02-01"), ("Brakes' last date", "2026-10-15")])
  } else {
    tab.click("Set the dates")
  }

  tab.click("Undo")
  expect_warning(tab, "Mar 10, 2027", "Mar 20, 2027")
  tab.click("Redo")
  expect tab.count(css(".clock-behind")) == 0
  expect visits(tab)[0]
    == if is_from_record { "Mar 14, 2027 B $601" } else { "Mar 10, 2027 C $1,401" }
}

test "the form has the record, but not another day's readings as today's" {
  tab = open_bus_9()
  save_record(tab, [("Today's odometer", "52,500"), ("Oil's odometer", "50,000")])
  set_clock("2027-02-28")
  tab.click("Already in service")
  expect tab.value("Oil's odometer") == "50,000" and tab.value("Today's odometer") == ""
}

test "the warning is there with no ladder too" {
  tab = open_behind()
  tab.click("Change Oil")
  enter(tab, "Miles", "50")
  expect tab.is_visible("No ladder can keep up")
  expect_warning(tab, "Mar 10, 2027", "Mar 20, 2027")
}

test "a plan that's changed meanwhile starts when its dates are shown, and they then stay put" {
  tab = open_bus_9()
  set_clock("2026-03-01")
  enter(tab, "Base interval", "7")
  set_clock("2027-03-20")
  expect last_done(tab) == since_march_14
  listed = visits(tab)
  expect listed[..2].map(visit => visit.first_bytes(6).text()) == ["Mar 27", "Apr 3,"]

  set_clock("2027-03-28")
  tab.reload()
  expect visits(tab)[..24] == listed[1..] and last_done(tab)[1] == "Mar 27, 2027"
}

test "that isn't a change that another tab's form is refused for" {
  tab = open_bus_9()
  set_clock("2026-03-01")
  enter(tab, "Base interval", "7")
  tab.click("Already in service")
  before = stored_text(tab)
  Calendar.date = on("2027-03-20")
  if each(true, false) { _ = open_tab("/") }
  wait(61s)
  expect stored_text(tab) != before
  tab.click("Save the record")
  expect tab.count(css("dialog")) == 0
}

test "a heavier route that's entered meanwhile shortens each limit, on the page and in its file" {
  tab = open_bus_9()
  set_clock("2026-03-01")
  enter(tab, "Miles a day", "200")
  tab.click("Save this bus to a file")
  expect tab.downloads()[0].text() == old_file()
  set_clock("2027-03-20")
  expect_heavier_route(tab)

  office = open_tab("/", browser: "office")
  choose_file(office, "bus-9.json", tab.downloads()[0].text())
  expect_heavier_route(office)
}

test "so it does for a bus that an earlier version of the page stored or saved to a file" {
  set_clock("2027-03-20")
  tab = open_tab("/")
  if each(true, false) {
    choose_file(tab, "bus-9.json", old_file())
  } else {
    store_text(tab, old_file())
    tab.reload()
  }

  expect_heavier_route(tab)
}

fn expect_heavier_route(tab: BrowserTab) {
  expect last_done(tab) == since_march_14
  expect dues(tab)[1..] == ["Apr 28, 2027 miles", "May 28, 2027 miles"]
  expect visits(tab)[..2] == ["Apr 26, 2027 B $600", "Jun 2, 2027 A $300"]
}

// What the page wrote in January 2027, for Bus 9 at 200 miles a day with its clock behind.
fn old_file() -> Text {
  bus = `"bus":{"name":"Bus 9","usage":{"miles_a_day":100.00,"hours_a_day":10.00,"days_a_week":7},`
    + `"visit_cost":100.00}`
  jobs = `"jobs":{"all":[{"id":1,"name":"Major","limits":{"months":10},"price":1000.00},{"id":2,`
    + `"name":"Oil","limits":{"miles":9000,"hours":800},"price":200.00,"included_in":1},{"id":3,`
    + `"name":"Brakes","limits":{"miles":15000,"months":12},"price":300.00}]},"prefers_weeks":false`
  in_service = `"in_service":{"record":{"now":{"date":"2027-03-01"},"day":"2027-03-01","entries":[`
    + `{"id":1,"entered":{"date":"2026-12-01"},"taken":{"date":"2026-12-01"},`
    + `"kept":{"due":{"date":"2027-09-30","cause":{"limit":"months"}},"limit":303}},`
    + `{"id":2,"entered":{"date":"2027-02-01"},"taken":{"date":"2027-02-01"},`
    + `"kept":{"due":{"date":"2027-04-22","cause":{"limit":"hours"}},"limit":80}},`
    + `{"id":3,"entered":{"date":"2026-10-15"},"taken":{"date":"2026-10-15"},`
    + `"kept":{"due":{"date":"2027-03-14","cause":{"limit":"miles"}},"limit":150}}]},`
    + `"way":{"start":"2026-10-15","first":"2027-03-14","is_chosen":false,"base":75,"slots":[`
    + `{"id":1,"interval":300,"date":"2027-08-11"},{"id":2,"interval":75,"date":"2027-03-14"},`
    + `{"id":3,"interval":150,"date":"2027-03-14"}]}}`

  heavier = bus.replace(`"miles_a_day":100`, `"miles_a_day":200`)
  "\{{heavier},{jobs},\"logbook\":\{\"day\":0,\"entries\":[]},{in_service},"
    + "\"as_listed\":\{{bus},{jobs},{in_service}}}"
}

test "a figure that's put back meanwhile, or a lighter one, moves no due day" {
  tab = open_bus_9()
  set_clock("2026-03-01")
  if each(true, false) {
    for miles in ["200", "100"] { enter(tab, "Miles a day", miles) }
  } else {
    enter(tab, "Engine hours a day", "9")
  }

  set_clock("2027-03-20")
  expect dues(tab)[1..] == ["Jun 2, 2027 hours", "Aug 11, 2027 miles"]
  expect visits(tab)[0] == "May 28, 2027 A $300"
}
