// After Set the dates, a change that would leave a job late gets no dates, until it's caught up.
import test_tabs { css, open_tab, wait }
import ../page_steps { enter, open_with }
import ../small_bus { small_sheet }
import ./diary_steps { dues, open_after, visits }

with test_tabs

test "a base that's chosen late can't put a job past its limit" {
  // Major is due by day 303. On this base it's done on days 240 and 480, and it's now day 250.
  tab = open_after(250)
  expect tab.texts(css(".date"))[0] == "Sun, Dec 26, 2027"
  enter(tab, "Base interval", "80")
  expect tab.count(css(".date")) == 0
  expect tab.has_text(css(".held-back"), "leave Major for 480 days, and it can only wait 303.")

  // Neither a reload nor the same start again gets round it.
  tab.reload()
  tab.click("Set the dates")
  expect tab.count(css(".date")) == 0
}

test "the dates come back with the plan that was kept to, or with a new start" {
  tab = open_after(250)
  enter(tab, "Base interval", "80")
  tab.click(each("Undo", "Use the cheapest"))
  expect tab.texts(css(".date"))[0] == "Sun, Dec 26, 2027"

  enter(tab, "Base interval", "80")
  tab.type("Every job is done on", "2027-11-08")
  tab.click("Set the dates")
  expect tab.texts(css(".date"))[..2] == ["Mon, Nov 8, 2027", "Thu, Jan 27, 2028"]
}

test "a change that leaves no job too long keeps its dates" {
  tab = open_after(76)
  enter(tab, "Base interval", "70")
  expect tab.texts(css(".date"))[0] == "Mon, Jul 19, 2027"
}

test "a job that's added after the start counts from the start" {
  tab = open_after(10)
  tab.click("Add a job")
  tab.type("Job name", "Belts")
  tab.type("Months", "12")
  enter(tab, "Price", "50")
  expect visits(tab) == [
    "May 15, 2027 A $300",
    "Jul 29, 2027 B $600",
    "Oct 12, 2027 A $300",
    "Dec 26, 2027 C $1,450",
    "Mar 10, 2028 A $300",
  ]

  tab.click("Already in service")
  expect tab.value("Belts' last date") == "2027-03-01"
}

test "a job that's added late isn't taken to have had the visits of one that was removed" {
  tab = open_after(160)
  tab.click("Change Brakes")
  tab.click("Remove job")
  tab.click("Undo")
  expect tab.texts(css(".date"))[0] == "Tue, Oct 12, 2027"

  tab.click("Redo")
  tab.click("Add a job")
  tab.type("Job name", "Belts")
  tab.type("Miles", "15,000")
  enter(tab, "Price", "300")
  expect tab.has_text(css(".held-back"), "leave Belts for 300 days, and it can only wait 150.")
}

test "the days since a start that's past count at the use that was entered then" {
  tab = open_with(small_sheet())
  tab.type("Every job is done on", "2027-01-04")
  tab.click("Set the dates")
  enter(tab, "Miles a day", "50")
  enter(tab, "Engine hours a day", "5")
  expect tab.has_text(css(".held-back"), "leave Oil for 150 days, and it can only wait 80.")
}

test "a file keeps its dates as time passes, and keeps them held back too" {
  tab = open_after(250)
  base = each("75", "80")
  enter(tab, "Base interval", base)
  tab.click("Save this bus to a file")
  file = tab.downloads()[0]
  tab.close()
  wait(24h * 100)

  other = open_tab("/", browser: "office")
  other.add_file(file.name, "application/json", file.body)
  other.type(css("input[type=file]"), file.name)
  other.click("Undo")
  other.click("Redo")
  expect other.count(css(".date")) == if base == "75" { 5 } else { 0 }
}

test "a lighter day's use doesn't give back the hours that have been run" {
  // The oil has had 700 of its 800 hours. The new ladder would leave it for 400 more.
  tab = open_after(70)
  enter(tab, "Miles a day", "50")
  enter(tab, "Engine hours a day", "5")
  expect tab.count(css(".date")) == 0
}

test "a start that's long past isn't taken to mean that visits have been made since" {
  // The brakes can wait 150 days, and the next visit that has them is on day 300.
  tab = open_with(small_sheet())
  tab.type("Every job is done on", "2026-08-01")
  tab.click("Set the dates")
  expect tab.count(css(".date")) == 0

  tab.click("It has kept to this plan")
  tab.click("Undo")
  tab.click("Redo")
  tab.reload()
  expect tab.texts(css(".date"))[0] == "Sun, Mar 14, 2027"
}

test "Catch up joins the ladder from the visits that were listed, as one step" {
  tab = open_after(141)
  expect not tab.is_visible("Catch up")
  enter(tab, "Base interval", "45")
  expect tab.count(css(".date")) == 0 and tab.is_visible("It has kept to this plan")
  tab.click("Catch up")
  expect dues(tab) == ["Dec 29, 2027 months", "Aug 3, 2027 hours", "Jul 29, 2027 miles"]
  expect visits(tab)[..4] == [
    "Jul 29, 2027 B $600",
    "Sep 12, 2027 A $300",
    "Oct 27, 2027 A $300",
    "Dec 11, 2027 C $1,400",
  ]

  tab.click("Undo")
  expect tab.count(css(".held-back")) == 1 and tab.value("Base interval") == "45"
}

test "catching up doesn't give back the hours that have been run" {
  tab = open_after(70)
  enter(tab, "Miles a day", "50")
  enter(tab, "Engine hours a day", "5")
  tab.click("Catch up")
  expect dues(tab)[1] == "May 20, 2027 an earlier, shorter limit"
}

test "heavier use isn't forgotten because there was no ladder meanwhile" {
  var tab = open_after(1)
  tab.click("Add a job")
  tab.type("Job name", "Wash")
  tab.type("Miles", "150")
  enter(tab, "Price", "5")
  enter(tab, "Miles a day", "200")
  expect tab.is_visible("No ladder can keep up")
  tab.close()

  wait(24h * 30)
  tab = open_tab("/")
  tab.click("Change Wash")
  tab.click("Remove job")
  enter(tab, "Miles a day", "100")
  expect visits(tab) == []
  tab.click("Catch up")
  expect dues(tab)[1..]
    == ["Apr 15, 2027 an earlier, shorter limit", "May 15, 2027 an earlier, shorter limit"]
  expect visits(tab)[..2] == ["Apr 15, 2027 A $600", "Jun 29, 2027 B $600"]
  expect tab.texts(css(".catch-up")) == ["Catch-up Brakes"]
}
