import csv
import json
import test_tabs { BrowserTab, css, open_blank_tab, open_tab, wait }
import ../examples { Example }
import ../jobs { Job }
import ../limits { Limits }
import ../page_steps { choose_file, enter, open_with, store_sheet }
import ../samples { on }
import ../sheet { Sheet }
import ../small_bus { sheet_of, small_sheet }
import ./record_steps { dues, open_city, save_record, visits, visits_fit }

with test_tabs

test "there are no dates until a start is set, and then they're kept" {
  tab = open_with(small_sheet())
  expect tab.value("Every job is done on") == "2027-03-01" and tab.count(css(".date")) == 0
  tab.type("Every job is done on", "2027-01-04")
  tab.click("Set the dates")
  tab.reload()

  expect tab.texts(css(".date")) == [
    "Sat, Mar 20, 2027", "Thu, Jun 3, 2027", "Tue, Aug 17, 2027", "Sun, Oct 31, 2027",
    "Fri, Jan 14, 2028",
  ]
  expect tab.texts(css(".diary .letter")) == ["A", "B", "A", "C", "A"]
  expect tab.texts(css(".diary .jobs"))
    == ["Oil", "Brakes and 1 more", "Oil", "Major and 2 more", "Oil"]
  expect tab.texts(css(".diary .bill")) == ["$300", "$600", "$300", "$1,400", "$300"]
}

test "whole weeks keep every visit on the starting weekday" {
  tab = open_with(small_sheet())
  tab.click("Set the dates")
  tab.click("Keep visits on one weekday")
  expect tab.texts(css(".date")).map(date => date.first_bytes(3).text()) == List.filled(6, "Mon")
}

test "Undo takes a start back, in its field too" {
  tab = open_with(small_sheet())
  tab.type("Every job is done on", "2027-06-01")
  tab.click("Set the dates")
  tab.click("Undo")
  expect tab.value("Every job is done on") == "2027-03-01" and tab.count(css(".date")) == 0
}

test "the spreadsheet has each visit's date, bill and jobs" {
  tab = open_with(small_sheet())
  tab.click("Set the dates")
  tab.click("Download as a spreadsheet")
  file = tab.downloads()[0]
  expect file.name == "bus-9-visits.csv"
  expect csv.rows(file.text(), ',') == [
    ["Date", "Service", "Bill", "Jobs"],
    ["2027-03-01", "C", "1400.00", "Major; Oil; Brakes"],
    ["2027-05-15", "A", "300.00", "Oil"],
    ["2027-07-29", "B", "600.00", "Oil; Brakes"],
    ["2027-10-12", "A", "300.00", "Oil"],
    ["2027-12-26", "C", "1400.00", "Major; Oil; Brakes"],
  ]
}

// There are 53 visits, on the Mondays from March 1, 2027.
fn open_weekly() -> BrowserTab {
  tab = open_with(Sheet { ..small_sheet(), base: 7 })
  tab.click("Set the dates")
  tab
}

test "a long list of visits is shown in pages, and downloaded whole" {
  tab = open_weekly()
  var dates = tab.texts(css(".date"))
  for page in ["2", "3"] {
    tab.click(css(".diary button", text: page))
    dates += tab.texts(css(".date"))
  }

  expect dates.size == 53 and Set.of(dates).size == 53
  expect dates[25] == "Mon, Aug 23, 2027" and dates[52] == "Mon, Feb 28, 2028"
  tab.click("Download as a spreadsheet")
  expect csv.rows(tab.downloads()[0].text(), ',').size == 1 + 53
}

test "paper has all of the visits, and not just the page that's on the screen" {
  tab = open_weekly()
  tab.click(css(".diary button", text: "3"))
  tab.set_printing(true)
  expect tab.count(css(".date")) == 53
  tab.set_printing(false)
  expect tab.texts(css(".date")) == ["Mon, Feb 14, 2028", "Mon, Feb 21, 2028", "Mon, Feb 28, 2028"]
}

// What's on the paper is read by test/print.mjs.
test "after the Print button, the screen is as it was" {
  tab = open_weekly()
  (page, count) = each(("1", 25), ("3", 3))
  tab.click(css(".diary button", text: page))
  before = tab.texts(css("main"))
  tab.click("Print")
  expect tab.count(css(".date")) == count and tab.texts(css("main")) == before
}

test "on a phone, all of a visit can be read without scrolling sideways" {
  tab = open_city("2026-02-20", "2027-02-15")
  tab.resize(each(320, 360), 800)
  expect visits(tab)[0] == "Mar 23, 2027 A $1,995"
  expect tab.texts(css(".diary .jobs"))[0] == "Safety inspection, Chassis lube"
  expect tab.texts(css(".catch-up"))
    == ["Catch-up Engine service, with Oil and filter, Fuel filters free"]
  expect visits_fit(tab)
}

test "on a phone, the visits can still be sorted and paged through" {
  tab = open_weekly()
  tab.resize(360, 800)
  tab.type(css(".visits select"), "-date")
  expect tab.texts(css(".date"))[0] == "Mon, Feb 28, 2028"
  tab.click("Next page")
  expect tab.texts(css(".date"))[0] == "Mon, Sep 6, 2027" and visits_fit(tab)
}

test "a page that's left open overnight offers the new day as the start" {
  tab = open_with(small_sheet())
  wait(24h)
  expect tab.value("Every job is done on") == "2027-03-02"
}

test "however long it's been open, and wherever, the page shows what a fresh one would" {
  tab = open_blank_tab()
  tab.set_time_zone(each("UTC", "America/Los_Angeles", "Pacific/Auckland"))
  tab.visit("/")
  store_sheet(tab, Sheet { ..small_sheet(), base: 1 })
  tab.click("Set the dates")
  wait(1h * each(2, 16, 24, 60) + 5m)

  left_open = tab.texts(css("main"))
  tab.reload()
  expect left_open == tab.texts(css("main"))
}

// The small bus, so many days after its dates were set.
fn open_after(days: Int) -> BrowserTab {
  tab = open_with(small_sheet())
  tab.click("Set the dates")
  tab.close()
  wait(24h * days)
  open_tab("/")
}

test "a base that's chosen late can't put a job past its limit" {
  // Major is due by day 303. On this base it's done on days 240 and 480, and it's now day 250.
  tab = open_after(250)
  expect tab.texts(css(".date"))[0] == "Sun, Dec 26, 2027"
  enter(tab, "Base interval", "80")
  expect tab.count(css(".date")) == 0
  expect tab.has_text(css(".held-back"), "leave Major for 480 days, and it can only wait 303.")

  // Neither a reload nor the same start again gets round it.
  tab.reload()
  tab.click("Set the dates")
  expect tab.count(css(".date")) == 0
}

test "the dates come back with the plan that was kept to, or with a new start" {
  tab = open_after(250)
  enter(tab, "Base interval", "80")
  tab.click(each("Undo", "Use the cheapest"))
  expect tab.texts(css(".date"))[0] == "Sun, Dec 26, 2027"

  enter(tab, "Base interval", "80")
  tab.type("Every job is done on", "2027-11-08")
  tab.click("Set the dates")
  expect tab.texts(css(".date"))[..2] == ["Mon, Nov 8, 2027", "Thu, Jan 27, 2028"]
}

test "a change that leaves no job too long keeps its dates" {
  tab = open_after(76)
  enter(tab, "Base interval", "70")
  expect tab.texts(css(".date"))[0] == "Mon, Jul 19, 2027"
}

test "a job that's added late isn't taken to have had the visits of one that was removed" {
  tab = open_after(160)
  tab.click("Change Brakes")
  tab.click("Remove job")
  tab.click("Undo")
  expect tab.texts(css(".date"))[0] == "Tue, Oct 12, 2027"

  tab.click("Redo")
  tab.click("Add a job")
  tab.type("Job name", "Belts")
  tab.type("Miles", "15,000")
  enter(tab, "Price", "300")
  expect tab.has_text(css(".held-back"), "leave Belts for 300 days, and it can only wait 150.")
}

test "an Undo on a later day doesn't count the visits of the plan that it brings back" {
  tab = open_with(sheet_of([Job { id: 1, name: "Wash", limits: Limits { miles: 200 }, price: 5 }]))
  tab.click("Set the dates")
  enter(tab, "Miles a day", "50")
  wait(72h)
  tab.click("Undo")
  expect tab.has_text(css(".held-back"), "leave Wash for 4 days, and it can only wait 2.")
}

test "an Undo on a later day doesn't give back the miles of a heavier route" {
  // Two days at 200 miles, and five at 100, would be 900.
  tab = open_with(sheet_of([Job { id: 1, name: "Wash", limits: Limits { miles: 700 }, price: 5 }]))
  tab.type("Every job is done on", each("2027-02-28", "2027-03-01"))
  tab.click("Set the dates")
  enter(tab, "Miles a day", "200")
  wait(48h)
  tab.click("Undo")
  expect tab.has_text(css(".held-back"), "leave Wash for 7 days, and it can only wait 3.")
}

test "the days since a start that's past count at the use that was entered then" {
  tab = open_with(small_sheet())
  tab.type("Every job is done on", "2027-01-04")
  tab.click("Set the dates")
  enter(tab, "Miles a day", "50")
  enter(tab, "Engine hours a day", "5")
  expect tab.has_text(css(".held-back"), "leave Oil for 150 days, and it can only wait 80.")
}

test "a file keeps its dates as time passes, and keeps them held back too" {
  tab = open_after(250)
  base = each("75", "80")
  enter(tab, "Base interval", base)
  tab.click("Save this bus to a file")
  file = tab.downloads()[0]
  tab.close()
  wait(24h * 100)

  other = open_tab("/", browser: "office")
  other.add_file(file.name, "application/json", file.body)
  other.type(css("input[type=file]"), file.name)
  other.click("Undo")
  other.click("Redo")
  expect other.count(css(".date")) == if base == "75" { 5 } else { 0 }
}

test "a lighter day's use doesn't give back the hours that have been run" {
  // The oil has had 700 of its 800 hours. The new ladder would leave it for 400 more.
  tab = open_after(70)
  enter(tab, "Miles a day", "50")
  enter(tab, "Engine hours a day", "5")
  expect tab.count(css(".date")) == 0
}

test "a start that's long past isn't taken to mean that visits have been made since" {
  // The brakes can wait 150 days, and the next visit that has them is on day 300.
  tab = open_with(small_sheet())
  tab.type("Every job is done on", "2026-08-01")
  tab.click("Set the dates")
  expect tab.count(css(".date")) == 0

  tab.click("It has kept to this plan")
  tab.click("Undo")
  tab.click("Redo")
  tab.reload()
  expect tab.texts(css(".date"))[0] == "Sun, Mar 14, 2027"
}

test "Catch up joins the ladder from the visits that were listed, as one step" {
  tab = open_after(141)
  expect not tab.is_visible("Catch up")
  enter(tab, "Base interval", "45")
  expect tab.count(css(".date")) == 0 and tab.is_visible("It has kept to this plan")
  tab.click("Catch up")
  expect dues(tab) == ["Dec 29, 2027 months", "Aug 3, 2027 hours", "Jul 29, 2027 miles"]
  expect visits(tab)[..4] == [
    "Jul 29, 2027 B $600",
    "Sep 12, 2027 A $300",
    "Oct 27, 2027 A $300",
    "Dec 11, 2027 C $1,400",
  ]

  tab.click("Undo")
  expect tab.count(css(".held-back")) == 1 and tab.value("Base interval") == "45"
}

test "catching up doesn't give back the hours that have been run" {
  tab = open_after(70)
  enter(tab, "Miles a day", "50")
  enter(tab, "Engine hours a day", "5")
  tab.click("Catch up")
  expect dues(tab)[1] == "May 20, 2027 an earlier, shorter limit"
}

test "the record's form opens with the visits that have passed since the dates were set" {
  tab = open_after(141)
  tab.click("Already in service")
  expect ["Major's", "Oil's", "Brakes'"].map(job => tab.value("{job} last date"))
    == ["2027-03-01", "2027-05-15", "2027-03-01"]
}

test "heavier use isn't forgotten because there was no ladder meanwhile" {
  var tab = open_after(1)
  tab.click("Add a job")
  tab.type("Job name", "Wash")
  tab.type("Miles", "150")
  enter(tab, "Price", "5")
  enter(tab, "Miles a day", "200")
  expect tab.is_visible("No ladder can keep up")
  tab.close()

  wait(24h * 30)
  tab = open_tab("/")
  tab.click("Change Wash")
  tab.click("Remove job")
  enter(tab, "Miles a day", "100")
  expect visits(tab) == []
  tab.click("Catch up")
  expect dues(tab)[1..]
    == ["Apr 15, 2027 an earlier, shorter limit", "May 15, 2027 an earlier, shorter limit"]
  expect visits(tab)[..2] == ["Apr 15, 2027 A $600", "Jun 29, 2027 B $600"]
  expect tab.texts(css(".catch-up")) == ["Catch-up Brakes"]
}

test "a job that Undo brings back has run on the heavier route too" {
  // Two days at 200 miles leave Wash 1,000, which is less than its 14 days at 100.
  tab = open_with(sheet_of([
    Job { id: 1, name: "Wash", limits: Limits { miles: 1400 }, price: 5 },
    Job { id: 2, name: "Wax", limits: Limits { months: 12 }, price: 5 },
  ]))

  is_working = each(true, false)
  if is_working {
    save_record(tab, [("Wash's last date", "2027-03-01"), ("Wax's last date", "2027-03-01")])
  } else {
    tab.click("Set the dates")
  }

  tab.click("Change Wash")
  tab.click("Remove job")
  enter(tab, "Miles a day", "200")
  wait(48h)
  for _ in 0..2 { tab.click("Undo") }
  if is_working {
    expect dues(tab)[0] == "Mar 8, 2027 miles"
  } else {
    expect tab.has_text(css(".held-back"), "leave Wash for 14 days, and it can only wait 7.")
  }
}

test "if an Undo on a later day wrongly holds the dates back, saying so restores them" {
  is_another_bus = each(false, true)
  tab = open_after(if is_another_bus { 10 } else { 300 })
  if is_another_bus {
    coach = Sheet { ..Example.coach.sheet(), start: on("2027-03-01") }
    choose_file(tab, "coach.json", json.encode(coach))
    tab.click("Replace it")
  } else {
    enter(tab, "Bus name", "Old Yellow")
  }

  wait(16h)
  tab.click("Undo")
  tab.click("It has kept to this plan")
  expect visits(tab)[0]
    == if is_another_bus { "May 15, 2027 A $300" } else { "Mar 10, 2028 A $300" }
}
