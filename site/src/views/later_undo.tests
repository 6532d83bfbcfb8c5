// An Undo on a later day, when the bus has gone by another plan meanwhile.
import json
import test_tabs { css, wait }
import ../examples { Example }
import ../jobs { Job }
import ../limits { Limits }
import ../page_steps { choose_file, enter, open_with, stored_text }
import ../samples { on }
import ../sheet { Sheet }
import ../small_bus { sheet_of, small_sheet }
import ./diary_steps { dues, last_done, open_after, open_bus_9, save_record, visits }

with test_tabs

test "an Undo on a later day doesn't count the visits of the plan that it brings back" {
  tab = open_with(sheet_of([Job { id: 1, name: "Wash", limits: Limits { miles: 200 }, price: 5 }]))
  tab.click("Set the dates")
  enter(tab, "Miles a day", "50")
  wait(72h)
  tab.click("Undo")
  expect tab.has_text(css(".held-back"), "leave Wash for 4 days, and it can only wait 2.")
}

test "an Undo on a later day doesn't give back the miles of a heavier route" {
  // Two days at 200 miles, and five at 100, would be 900.
  tab = open_with(sheet_of([Job { id: 1, name: "Wash", limits: Limits { miles: 700 }, price: 5 }]))
  tab.type("Every job is done on", each("2027-02-28", "2027-03-01"))
  tab.click("Set the dates")
  enter(tab, "Miles a day", "200")
  wait(48h)
  tab.click("Undo")
  expect tab.has_text(css(".held-back"), "leave Wash for 7 days, and it can only wait 3.")
}

test "a job that Undo brings back has run on the heavier route too" {
  // Two days at 200 miles leave Wash 1,000, which is less than its 14 days at 100.
  tab = open_with(sheet_of([
    Job { id: 1, name: "Wash", limits: Limits { miles: 1400 }, price: 5 },
    Job { id: 2, name: "Wax", limits: Limits { months: 12 }, price: 5 },
  ]))

  is_working = each(true, false)
  if is_working {
    save_record(tab, [("Wash's last date", "2027-03-01"), ("Wax's last date", "2027-03-01")])
  } else {
    tab.click("Set the dates")
  }

  tab.click("Change Wash")
  tab.click("Remove job")
  enter(tab, "Miles a day", "200")
  wait(48h)
  for _ in 0..2 { tab.click("Undo") }
  if is_working {
    expect dues(tab)[0] == "Mar 8, 2027 miles"
  } else {
    expect tab.has_text(css(".held-back"), "leave Wash for 14 days, and it can only wait 7.")
  }
}

test "if an Undo on a later day wrongly holds the dates back, saying so restores them" {
  is_another_bus = each(false, true)
  tab = open_after(if is_another_bus { 10 } else { 300 })
  if is_another_bus {
    coach = Sheet { ..Example.coach.sheet(), start: on("2027-03-01") }
    choose_file(tab, "coach.json", json.encode(coach))
    tab.click("Replace it")
  } else {
    enter(tab, "Bus name", "Old Yellow")
  }

  wait(16h)
  tab.click("Undo")
  tab.click("It has kept to this plan")
  expect visits(tab)[0]
    == if is_another_bus { "May 15, 2027 A $300" } else { "Mar 10, 2028 A $300" }
}

test "an Undo on a later day counts this bus's visits, and not those of one that was opened since" {
  tab = open_with(sheet_of([Job { id: 1, name: "Wash", limits: Limits { miles: 500 }, price: 5 }]))
  save_record(tab, [])
  is_another_bus = each(false, true)
  if is_another_bus {
    choose_file(tab, "bus-10.json", stored_text(tab).replace("Bus 9", "Bus 10"))
    tab.click("Replace it")
  } else {
    enter(tab, "Bus name", "Bus 10")
  }

  wait(24h)
  expect dues(tab) == ["Mar 6, 2027 miles"]
  tab.click("Undo")
  expect tab.value("Bus name") == "Bus 9"
  expect dues(tab) == [if is_another_bus { "Mar 2, 2027 no record" } else { "Mar 6, 2027 miles" }]
}

test "a Set the dates that's undone on a later day leaves every job done on the day that was set" {
  tab = open_bus_9()
  tab.click("Set the dates")
  wait(24h)
  tab.click("Undo")
  expect last_done(tab) == List.filled(3, "Mar 1, 2027")
  expect dues(tab) == ["Dec 29, 2027 months", "May 20, 2027 hours", "Jul 29, 2027 miles"]
  expect visits(tab)[0] == "May 15, 2027 A $300"
}

test "an Undo on a later day keeps the due days of a heavier route, with or without readings" {
  tab = open_with(small_sheet())
  save_record(tab, [
    ("Today's odometer", "52,500"),
    ("Major's last date", "2026-12-01"),
    ("Oil's last date", "2027-02-01"),
    ("Oil's odometer", "50,000"),
    ("Brakes' last date", "2027-02-01"),
  ])

  enter(tab, "Miles a day", "200")
  wait(24h)
  tab.click("Undo")
  expect dues(tab)[1..] == ["Apr 2, 2027 miles", "Apr 17, 2027 miles"]
  expect visits(tab)[..3] == ["Apr 2, 2027 B $600", "Jun 16, 2027 A $300", "Aug 30, 2027 C $1,400"]
}
