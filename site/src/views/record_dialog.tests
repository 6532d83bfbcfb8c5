import csv
import json
import test_tabs { BrowserTab, css, open_tab, wait }
import ../page_steps { choose_file, enter, figures, open_with, store_text, stored_text }
import ../small_bus { small_sheet }
import ./diary_steps { dues, last_done, open_after, open_bus_9, open_city, save_record, visits }

with test_tabs

fn expect_bus_9(tab: BrowserTab) {
  expect dues(tab) == ["Sep 30, 2027 months", "Apr 22, 2027 hours", "Mar 14, 2027 miles"]
  expect visits(tab) == [
    "Mar 14, 2027 B $600",
    "May 28, 2027 A $300",
    "Aug 11, 2027 C $1,400",
    "Oct 25, 2027 A $300",
    "Jan 8, 2028 B $600",
  ]
  expect figures(tab)[1] == "$3,163" and tab.count(css(".catch-up")) == 0
}

test "a record gives each job's due day and the visits, as one step that's kept in the file" {
  tab = open_bus_9()
  expect_bus_9(tab)
  tab.click("Undo")
  expect dues(tab) == [] and visits(tab) == [] and tab.is_disabled("Undo")
  tab.click("Redo")
  expect_bus_9(tab)

  tab.click("Save this bus to a file")
  other = open_tab("/", browser: "office")
  choose_file(other, "bus-9.json", tab.downloads()[0].text())
  other.reload()
  expect_bus_9(other)
}

fn open_with_readings() -> BrowserTab {
  tab = open_bus_9()
  save_record(tab, [
    ("Today's odometer", "52,500"),
    ("Today's engine hours", "4400"),
    ("Oil's odometer", "50,000"),
    ("Oil's engine hours", "4,000"),
    ("Brakes' odometer", "41,000"),
  ])

  tab
}

test "readings say what's left of a limit" {
  tab = open_with_readings()
  expect dues(tab) == ["Sep 30, 2027 months", "Apr 10, 2027 hours", "Apr 5, 2027 miles"]
  expect visits(tab)[..3] == ["Apr 5, 2027 B $600", "Jun 19, 2027 A $300", "Sep 2, 2027 C $1,400"]
}

test "a mistake is refused by its field's name, and changes nothing" {
  (field, text, fault) = each(
    ("Oil's odometer", "52,501", "can't be more than today's, which is 52,500."),
    ("Oil's last date", "2027-03-02", "can't be in the future."),
    ("Brakes' last date", "", "is needed, since the job has a reading."),
    ("Today's engine hours", "", "can't be blank, since Oil's engine hours isn't."),
    ("Today's odometer", "52,500.5", "has to be a whole number, 0 or more."),
    ("Oil's engine hours", "-1", "has to be a whole number, 0 or more."),
    ("Major's odometer", "lots", "has to be a whole number, 0 or more."),
  )

  tab = open_with_readings()
  before = stored_text(tab)
  save_record(tab, [(field, text)])
  expect tab.texts(css("dialog .alert")) == ["{field} {fault}"] and tab.is_focused(field)
  expect stored_text(tab) == before
}

test "a job that's overdue, or has no record, is caught up today" {
  (date, mark) = each(("2026-09-01", "overdue miles"), ("", "no record"))
  tab = open_with(small_sheet())
  save_record(tab, [
    ("Major's last date", "2027-02-01"),
    ("Oil's last date", "2026-11-01"),
    ("Brakes' last date", date),
  ])

  expect dues(tab)[1..] == ["Apr 22, 2027 hours", "Mar 1, 2027 {mark}"]
  expect last_done(tab)[1] == "Feb 1, 2027"
  expect visits(tab)[..4]
    == ["Mar 1, 2027 A $600", "May 15, 2027 B $600", "Jul 29, 2027 A $300", "Oct 12, 2027 C $1,400"]
  expect tab.texts(css(".catch-up")) == ["Catch-up Brakes"]

  // Oil had only taken Major's record, so it doesn't keep one that turns out to be wrong.
  save_record(tab, [("Major's last date", "2027-01-01")])
  expect dues(tab)[1] == "Mar 22, 2027 hours"
}

// Oil takes Major's record, which is later than its own.
fn open_with_oil_in_major() -> BrowserTab {
  tab = open_with(small_sheet())
  save_record(tab, [
    ("Today's odometer", "52,500"),
    ("Major's last date", "2027-02-15"),
    ("Major's odometer", "51,100"),
    ("Oil's last date", "2026-12-01"),
    ("Oil's odometer", "43,000"),
    ("Brakes' last date", "2027-02-15"),
  ])

  tab
}

fn take_oil_out_of_major(tab: BrowserTab) {
  tab.click("Change Oil")
  tab.type("Included in", "No larger job")
  tab.click("Save job")
}

test "a job that's taken out of a larger one goes by that one's record until the form is saved" {
  tab = open_with_oil_in_major()
  take_oil_out_of_major(tab)
  tab.reload()
  expect last_done(tab)[1] == "Feb 15, 2027" and dues(tab)[1] == "May 6, 2027 hours"
  expect visits(tab)[0] == "May 1, 2027 A $300"
}

test "a job that's taken out of a larger one still has what was entered for it" {
  tab = open_with_oil_in_major()
  is_major_removed = each(false, true)
  if is_major_removed {
    tab.click("Change Major")
    tab.click("Remove job")
  } else {
    take_oil_out_of_major(tab)
  }

  tab.click("Already in service")
  expect tab.value("Oil's last date") == "2026-12-01" and tab.value("Oil's odometer") == "43,000"
  if is_major_removed { return }

  tab.click("Save the record")
  expect dues(tab)[1] == "Mar 1, 2027 overdue hours"
  expect visits(tab)[..4]
    == ["Mar 1, 2027 A $300", "May 15, 2027 B $600", "Jul 29, 2027 A $300", "Oct 12, 2027 C $1,600"]
}

fn first_d(tab: BrowserTab) -> Text? { visits(tab).first_where(visit => visit.contains(" D ")) }

test "a bus that had every job today goes straight onto the ladder" {
  tab = open_city("2027-03-01", "2027-03-01")
  expect visits(tab)[..2] == ["Apr 2, 2027 A $545", "May 4, 2027 B $1,155"]
  expect first_d(tab) == "Mar 19, 2028 D $4,745" and tab.count(css(".catch-up")) == 0
}

test "a catch-up is marked and billed in the table, on paper and in the spreadsheet" {
  tab = open_city("2026-02-20", "2027-02-15")
  expect dues(tab)[7] == "Mar 27, 2027 hours" and first_d(tab) == "Mar 9, 2028 D $4,745"
  tab.click("Download as a spreadsheet")
  expect csv.rows(tab.downloads()[0].text(), ',')[1] == [
    "2027-03-23",
    "A",
    "1995.00",
    "Safety inspection; Chassis lube; Oil and filter (catch-up); Fuel filters (catch-up); Engine service (catch-up)",
  ]

  tab.set_printing(each(false, true))
  expect visits(tab)[..4] == [
    "Mar 23, 2027 A $1,995",
    "Apr 24, 2027 B $1,155",
    "May 26, 2027 A $545",
    "Jun 27, 2027 C $1,655",
  ]
  expect tab.texts(css(".catch-up"))
    == ["Catch-up Engine service, with Oil and filter, Fuel filters free"]
  expect tab.is_visible(css(".catch-up"))
}

test "later, the form has the visits that have passed, and a heavier route joins again" {
  open_bus_9().close()
  wait(24h * 19)
  tab = open_tab("/")
  expect visits(tab)[0] == "May 28, 2027 A $300"
  tab.click("Already in service")
  expect ["Major's", "Oil's", "Brakes'"].map(job => tab.value("{job} last date"))
    == ["2026-12-01", "2027-03-14", "2027-03-14"]
  tab.click("Cancel")

  enter(tab, "Miles a day", "150")
  expect figures(tab)[0] == "50 days"
  expect dues(tab)[1..] == ["May 13, 2027 miles", "Jun 22, 2027 miles"]
  expect visits(tab)[..4]
    == ["May 3, 2027 A $300", "Jun 22, 2027 B $600", "Aug 11, 2027 A $300", "Sep 30, 2027 C $1,400"]
}

test "on a later day today's readings are blank, even in a form that was left open" {
  tab = open_with_readings()
  is_left_open = each(true, false)
  tab.click("Already in service")
  expect tab.value("Today's odometer") == "52,500"
  if not is_left_open { tab.click("Cancel") }
  wait(24h)
  if not is_left_open { tab.click("Already in service") }
  expect tab.value("Today's odometer") == "" and tab.value("Today's engine hours") == ""
  expect tab.value("Oil's odometer") == "50,000" and dues(tab)[1] == "Apr 10, 2027 hours"
}

test "saving starts afresh, without a shorter limit that a job had kept" {
  tab = open_bus_9()
  enter(tab, "Engine hours a day", "9")
  expect dues(tab)[1] == "Apr 22, 2027 hours"
  save_record(tab, [])
  expect dues(tab)[1] == "Apr 30, 2027 hours"
}

test "Set the dates drops the record" {
  tab = open_bus_9()
  tab.click("Set the dates")
  expect dues(tab) == [] and visits(tab)[0] == "Mar 1, 2027 C $1,400"
  tab.click("Already in service")
  expect tab.value("Oil's last date") == ""
}

test "a job's record doesn't go to one that another tab has put in its place" {
  tab = open_bus_9()
  tab.click("Already in service")
  other = json.encode(small_sheet()).replace("Brakes", "Belts")
  store_text(tab, other, is_heard: each(true, false))
  tab.click("Save the record")
  expect tab.has_text(css("dialog .alert"), "This bus has changed elsewhere")
  expect stored_text(tab) == other
}

test "the record's form opens with the visits that have passed since the dates were set" {
  tab = open_after(141)
  tab.click("Already in service")
  expect ["Major's", "Oil's", "Brakes'"].map(job => tab.value("{job} last date"))
    == ["2027-03-01", "2027-05-15", "2027-03-01"]
}
