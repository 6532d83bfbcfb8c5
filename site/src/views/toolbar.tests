import json
import test_tabs { css, open_tab }
import ../page_steps { choose_file, choose_new_bus, enter, figures, open_with, store_text }
import ../small_bus { small_sheet }

with test_tabs

test "a new bus replaces the old one, which can be brought back" {
  tab = open_with(small_sheet())
  choose_new_bus(tab, "Example: School bus")
  tab.click("Replace it")
  expect figures(tab)[0] == "45 days"
  choose_new_bus(tab, "Start with no jobs")
  choose_new_bus(tab, "Start with no jobs")
  expect tab.is_visible("No jobs yet")

  tab.click("Undo that")
  expect tab.value("Bus name") == "Example school bus"
  tab.press("ctrl+z")
  expect tab.value("Bus name") == "Bus 9"
  tab.press("ctrl+shift+z")
  expect tab.value("Bus name") == "Example school bus"
}

test "Undo takes back the last 100 changes, and no more" {
  set_time_limit(120s)
  tab = open_with(small_sheet())
  for cost in 101..=201 { enter(tab, "Off-road cost a visit", "{cost}") }
  for _ in 0..100 { tab.click("Undo") }
  expect tab.is_disabled("Undo") and tab.value("Off-road cost a visit") == "101"
}

test "a saved file opens as the same plan in another browser" {
  tab = open_with(small_sheet())
  enter(tab, "Base interval", "80")
  tab.click("Save this bus to a file")
  file = tab.downloads()[0]

  other = open_tab("/", browser: "office")
  choose_file(other, file.name, file.text())
  expect other.is_visible("Opened bus-9.json.")
  expect figures(other) == ["80 days", "$3,954", "$892", "$576"]
}

test "a file that's damaged, or breaks a rule, changes nothing" {
  tab = open_with(small_sheet())
  good = json.encode(small_sheet())
  choose_file(
    tab,
    "odd.json",
    each(
      "",
      "[1]",
      good.replace("1000.00", "1.00"),
      good.replace(`"days_a_week":7`, `"days_a_week":0`),
    ),
  )
  expect tab.is_visible("odd.json isn't a bus file from this page, so nothing has changed.")
  expect figures(tab)[1] == "$3,163" and tab.is_disabled("Undo")
}

test "a saved bus that can't be read is owned up to" {
  tab = open_tab("/")
  expect tab.count(css(".alert")) == 0
  store_text(tab, "nonsense")
  tab.reload()
  expect tab.is_visible("The bus that was saved here can't be read, so this is an example.")
}

test "a file with a misspelled limit or link is refused, and not opened without it" {
  tab = open_with(small_sheet())
  name = each("hours", "included_in")
  choose_file(tab, "odd.json", json.encode(small_sheet()).replace("\"{name}\"", "\"{name}s\""))
  expect tab.is_visible("odd.json isn't a bus file from this page, so nothing has changed.")
  expect figures(tab)[1] == "$3,163"
}

test "a file from before there was a logbook still opens, with its dates" {
  tab = open_tab("/")
  text = `{"bus":{"name":"Old","usage":{"miles_a_day":100.00,"hours_a_day":10.00,"days_a_week":7},`
    + `"visit_cost":100.00},"jobs":{"all":[{"id":1,"name":"Oil","limits":{"miles":7300},`
    + `"price":200.00}]},"prefers_weeks":false,"start":"2026-03-01"}`
  choose_file(tab, "old.json", each("", "\u{feff}") + text)
  expect tab.texts(css(".date"))[..2] == ["Mon, Mar 1, 2027", "Thu, May 13, 2027"]
}
