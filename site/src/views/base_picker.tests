import test_tabs { BrowserTab, css }
import ../page_steps { enter, figures, open_with }
import ../small_bus { small_sheet }

with test_tabs

// On a base of 80 days, oil and brakes are done at every visit and the major service at every
// third. That's $600 + $900 + $800 for jobs and $300 for visits, in 240 days.
const eighty = "80 days: $3,954 a year, with 4.6 visits and $892 thrown away"

fn height(tab: BrowserTab, part: Str) -> Text {
  tab.attribute(css(".chosen .{part}"), "style") else ""
}

test "the cheapest base is marked, and its bar is drawn to scale" {
  tab = open_with(small_sheet())
  expect tab.texts(css(".cheapest .base")) == ["75"] and tab.texts(css(".chosen .base")) == ["75"]
  expect tab.is_visible(
    "A base of 75 days is the cheapest. It can't be over 80 days, because of Oil."
  )
  expect tab.has_text(css(".floor"), "$2,605")

  // The tallest bar is for 28 days, at $1,304 + $1,826. This one is $487 and $70.
  expect tab.texts(css(".scale span")) == ["$3,200", "$2,400", "$1,600", "$800", "$0"]
  expect height(tab, "off-road").contains("15.2188%") and height(tab, "wasted").contains("2.1875%")

  // Rounding leaves at most a dollar or two of used life above the floor.
  expect height(tab, "used").starts_with("height: 0")
}

test "picking a bar replans, and says what the choice costs" {
  tab = open_with(small_sheet())
  tab.click(eighty)
  expect figures(tab) == ["80 days", "$3,954", "$892", "$576"]
  expect tab.is_visible("your choice") and tab.is_visible("Extra cost")
  expect tab.texts(css(".verdict"))
    == ["A base of 80 days costs $791 a year more than 75 days, with 4.6 visits instead of 4.9."]

  tab.reload()
  expect tab.is_checked(eighty)
  tab.click("Use the cheapest")
  expect figures(tab)[0] == "75 days"
    and not tab.is_checked(eighty)
    and tab.is_disabled("Use the cheapest")
}

test "any base up to the first limit can be typed, but none past it" {
  tab = open_with(small_sheet())
  enter(tab, "Base interval", "81")
  expect tab.is_visible("Enter whole days, from 1 to 80. The plan still uses 75.")
  enter(tab, "Base interval", "15")
  expect figures(tab)[0] == "15 days" and tab.texts(css(".chosen .base")) == ["15"]
}

test "a chosen base gives way when it would overrun a limit" {
  tab = open_with(small_sheet())
  tab.click(eighty)
  enter(tab, "Engine hours a day", "10.5")
  expect figures(tab)[0] == "75 days"
  expect tab.is_visible("Your base of 80 days no longer fits, so the cheapest is used.")
}

test "a chosen base that gave way is used again once it fits, even after a reload" {
  tab = open_with(small_sheet())
  enter(tab, "Base interval", "80")
  enter(tab, "Engine hours a day", "10.5")
  expect figures(tab)[0] == "75 days" and tab.count(css(".alert")) == 1

  tab.reload()
  enter(tab, "Engine hours a day", "10")
  expect figures(tab)[..2] == ["80 days", "$3,954"] and tab.count(css(".alert")) == 0
}

test "visits can be kept to one weekday, unless a job can't wait a week" {
  tab = open_with(small_sheet())
  tab.click("Keep visits on one weekday")
  expect figures(tab)[0] == "70 days"
  expect tab.texts(css(".base")) == ["28", "35", "42", "49", "56", "63", "70", "77"]
  enter(tab, "Base interval", "75")
  expect tab.is_visible("Enter a multiple of 7, up to 77. The plan still uses 70.")

  enter(tab, "Miles a day", "2000")
  expect tab.is_visible("A job falls due in under a week, so visits can't keep to one weekday.")
}

test "going back to the cheapest bar, or to whole weeks, lets go of a chosen base" {
  tab = open_with(small_sheet())
  tab.click(eighty)
  tab.click(each(css(".cheapest input"), "Keep visits on one weekday"))
  expect tab.is_disabled("Use the cheapest") and tab.count(css(".alert")) == 0
}
