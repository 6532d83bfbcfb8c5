import csv
import test_tabs { BrowserTab, css, open_blank_tab, wait }
import ../page_steps { open_with, store_sheet }
import ../sheet { Sheet }
import ../small_bus { small_sheet }
import ./diary_steps { open_city, visits, visits_fit }

with test_tabs

test "there are no dates until a start is set, and then they're kept" {
  tab = open_with(small_sheet())
  expect tab.value("Every job is done on") == "2027-03-01" and tab.count(css(".date")) == 0
  tab.type("Every job is done on", "2027-01-04")
  tab.click("Set the dates")
  tab.reload()

  expect tab.texts(css(".date")) == [
    "Sat, Mar 20, 2027", "Thu, Jun 3, 2027", "Tue, Aug 17, 2027", "Sun, Oct 31, 2027",
    "Fri, Jan 14, 2028",
  ]
  expect tab.texts(css(".diary .letter")) == ["A", "B", "A", "C", "A"]
  expect tab.texts(css(".diary .jobs"))
    == ["Oil", "Brakes and 1 more", "Oil", "Major and 2 more", "Oil"]
  expect tab.texts(css(".diary .bill")) == ["$300", "$600", "$300", "$1,400", "$300"]
}

test "whole weeks keep every visit on the starting weekday" {
  tab = open_with(small_sheet())
  tab.click("Set the dates")
  tab.click("Keep visits on one weekday")
  expect tab.texts(css(".date")).map(date => date.first_bytes(3).text()) == List.filled(6, "Mon")
}

test "Undo takes a start back, in its field too" {
  tab = open_with(small_sheet())
  tab.type("Every job is done on", "2027-06-01")
  tab.click("Set the dates")
  tab.click("Undo")
  expect tab.value("Every job is done on") == "2027-03-01" and tab.count(css(".date")) == 0
}

test "the spreadsheet has each visit's date, bill and jobs" {
  tab = open_with(small_sheet())
  tab.click("Set the dates")
  tab.click("Download as a spreadsheet")
  file = tab.downloads()[0]
  expect file.name == "bus-9-visits.csv"
  expect csv.rows(file.text(), ',') == [
    ["Date", "Service", "Bill", "Jobs"],
    ["2027-03-01", "C", "1400.00", "Major; Oil; Brakes"],
    ["2027-05-15", "A", "300.00", "Oil"],
    ["2027-07-29", "B", "600.00", "Oil; Brakes"],
    ["2027-10-12", "A", "300.00", "Oil"],
    ["2027-12-26", "C", "1400.00", "Major; Oil; Brakes"],
  ]
}

// There are 53 visits, on the Mondays from March 1, 2027.
fn open_weekly() -> BrowserTab {
  tab = open_with(Sheet { ..small_sheet(), base: 7 })
  tab.click("Set the dates")
  tab
}

test "a long list of visits is shown in pages, and downloaded whole" {
  tab = open_weekly()
  var dates = tab.texts(css(".date"))
  for page in ["2", "3"] {
    tab.click(css(".diary button", text: page))
    dates += tab.texts(css(".date"))
  }

  expect dates.size == 53 and Set.of(dates).size == 53
  expect dates[25] == "Mon, Aug 23, 2027" and dates[52] == "Mon, Feb 28, 2028"
  tab.click("Download as a spreadsheet")
  expect csv.rows(tab.downloads()[0].text(), ',').size == 1 + 53
}

test "paper has all of the visits, and not just the page that's on the screen" {
  tab = open_weekly()
  tab.click(css(".diary button", text: "3"))
  tab.set_printing(true)
  expect tab.count(css(".date")) == 53
  tab.set_printing(false)
  expect tab.texts(css(".date")) == ["Mon, Feb 14, 2028", "Mon, Feb 21, 2028", "Mon, Feb 28, 2028"]
}

// What's on the paper is read by test/print.mjs.
test "after the Print button, the screen is as it was" {
  tab = open_weekly()
  (page, count) = each(("1", 25), ("3", 3))
  tab.click(css(".diary button", text: page))
  before = tab.texts(css("main"))
  tab.click("Print")
  expect tab.count(css(".date")) == count and tab.texts(css("main")) == before
}

test "on a phone, all of a visit can be read without scrolling sideways" {
  tab = open_city("2026-02-20", "2027-02-15")
  tab.resize(each(320, 360), 800)
  expect visits(tab)[0] == "Mar 23, 2027 A $1,995"
  expect tab.texts(css(".diary .jobs"))[0] == "Safety inspection, Chassis lube"
  expect tab.texts(css(".catch-up"))
    == ["Catch-up Engine service, with Oil and filter, Fuel filters free"]
  expect visits_fit(tab)
}

test "on a phone, the visits can still be sorted and paged through" {
  tab = open_weekly()
  tab.resize(360, 800)
  tab.type(css(".visits select"), "-date")
  expect tab.texts(css(".date"))[0] == "Mon, Feb 28, 2028"
  tab.click("Next page")
  expect tab.texts(css(".date"))[0] == "Mon, Sep 6, 2027" and visits_fit(tab)
}

test "a page that's left open overnight offers the new day as the start" {
  tab = open_with(small_sheet())
  wait(24h)
  expect tab.value("Every job is done on") == "2027-03-02"
}

test "however long it's been open, and wherever, the page shows what a fresh one would" {
  tab = open_blank_tab()
  tab.set_time_zone(each("UTC", "America/Los_Angeles", "Pacific/Auckland"))
  tab.visit("/")
  store_sheet(tab, Sheet { ..small_sheet(), base: 1 })
  tab.click("Set the dates")
  wait(1h * each(2, 16, 24, 60) + 5m)

  left_open = tab.texts(css("main"))
  tab.reload()
  expect left_open == tab.texts(css("main"))
}
