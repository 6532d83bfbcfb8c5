// README.md's example, step by step. If a figure here changes, change it there too.
import test_tabs { BrowserTab, css, open_tab }
import ./page_steps { choose_new_bus, enter, figures }
import ./views/diary_steps { visits }

with test_tabs

fn add_job(tab: BrowserTab, typed: [(Str, Str)]) {
  tab.click("Add a job")
  for (field, text) in typed { tab.type(field, text) }
  tab.click("Save job")
}

test "the example runs as shown, from a new bus to its dates" {
  tab = open_tab("/")
  choose_new_bus(tab, "Start with no jobs")
  enter(tab, "Bus name", "Bus 9")
  enter(tab, "Miles a day", "100")
  enter(tab, "Engine hours a day", "10")
  enter(tab, "Days it runs a week", "7")
  enter(tab, "Off-road cost a visit", "100")

  add_job(tab, [("Job name", "Major"), ("Months", "10"), ("Price", "1,000")])
  add_job(tab, [
    ("Job name", "Oil"),
    ("Miles", "9,000"),
    ("Engine hours", "800"),
    ("Price", "200"),
    ("Included in", "Major"),
  ])
  add_job(tab, [("Job name", "Brakes"), ("Miles", "15,000"), ("Months", "12"), ("Price", "300")])
  for (job, limit) in [("Major", "303"), ("Oil", "80"), ("Brakes", "150")] {
    tab.click("Change {job}")
    expect tab.texts(css(".in-days strong")) == ["{limit} days, first"]
    tab.click("Cancel")
  }

  expect tab.texts(css(".summary h2")) == ["4.9 visits a year, instead of 7.2"]
  expect figures(tab) == ["75 days", "$3,163", "$70", "$215"]
  expect tab.texts(css(".service h3 + p"))
    == ["Due every 75 days", "Due every 150 days", "Due every 300 days"]
  expect tab.texts(css(".call-in")) == [
    "or 7,500 mi or 750 h, whichever comes first",
    "or 15,000 mi or 1,500 h, whichever comes first",
    "or 30,000 mi or 3,000 h, whichever comes first",
  ]
  expect tab.texts(css(".service .total dd")) == ["$300", "$600", "$1,400"]

  enter(tab, "Base interval", "80")
  expect tab.texts(css(".verdict"))
    == ["A base of 80 days costs $791 a year more than 75 days, with 4.6 visits instead of 4.9."]
  tab.click("Use the cheapest")

  tab.type("Every job is done on", "2030-03-01")
  tab.click("Set the dates")
  expect visits(tab) == [
    "Mar 1, 2030 C $1,400",
    "May 15, 2030 A $300",
    "Jul 29, 2030 B $600",
    "Oct 12, 2030 A $300",
    "Dec 26, 2030 C $1,400",
  ]
}
