import json
import test_tabs { css, open_tab }
import ../examples { Example }
import ../page_steps { choose_file, choose_new_bus, enter, figures, open_with, store_text }
import ../small_bus { small_sheet }

with test_tabs

test "a new bus replaces the old one, which can be brought back" {
  tab = open_with(small_sheet())
  choose_new_bus(tab, "Example: School bus")
  tab.click("Replace it")
  expect figures(tab)[0] == "45 days"
  choose_new_bus(tab, "Start with no jobs")
  choose_new_bus(tab, "Start with no jobs")
  expect tab.is_visible("No jobs yet")

  tab.click("Undo that")
  expect tab.value("Bus name") == "Example school bus"
  tab.press("ctrl+z")
  expect tab.value("Bus name") == "Bus 9"
  tab.press("ctrl+shift+z")
  expect tab.value("Bus name") == "Example school bus"
}

test "a saved file opens as the same plan in another browser" {
  tab = open_with(small_sheet())
  enter(tab, "Base interval", "80")
  tab.click("Save this bus to a file")
  file = tab.downloads()[0]

  other = open_tab("/", browser: "office")
  choose_file(other, file.name, file.text())
  expect other.is_visible("Opened bus-9.json.")
  expect figures(other) == ["80 days", "$3,954", "$892", "$576"]
}

test "a file that's damaged, or breaks a rule, changes nothing" {
  tab = open_with(small_sheet())
  good = json.encode(small_sheet())
  choose_file(
    tab,
    "odd.json",
    each(
      "",
      "[1]",
      good.replace("1000.00", "1.00"),
      good.replace(`"days_a_week":7`, `"days_a_week":0`),
    ),
  )
  expect tab.is_visible("odd.json isn't a bus file from this page, so nothing has changed.")
  expect figures(tab)[1] == "$3,163" and tab.is_disabled("Undo")
}

test "a saved bus that can't be read is owned up to" {
  tab = open_tab("/")
  expect tab.count(css(".alert")) == 0
  store_text(tab, "nonsense")
  tab.reload()
  expect tab.is_visible("The bus that was saved here can't be read, so this is an example.")
}

test "a file with a misspelled limit or link is refused, and not opened without it" {
  tab = open_with(small_sheet())
  name = each("hours", "included_in")
  choose_file(tab, "odd.json", json.encode(small_sheet()).replace("\"{name}\"", "\"{name}s\""))
  expect tab.is_visible("odd.json isn't a bus file from this page, so nothing has changed.")
  expect figures(tab)[1] == "$3,163"
}

test "a file from before there was a logbook still opens, with its dates" {
  tab = open_tab("/")
  text = `{"bus":{"name":"Old","usage":{"miles_a_day":100.00,"hours_a_day":10.00,"days_a_week":7},`
    + `"visit_cost":100.00},"jobs":{"all":[{"id":1,"name":"Oil","limits":{"miles":7300},`
    + `"price":200.00}]},"prefers_weeks":false,"start":"2026-03-01"}`
  choose_file(tab, "old.json", each("", "\u{feff}") + text)
  expect tab.texts(css(".date"))[..2] == ["Mon, Mar 1, 2027", "Thu, May 13, 2027"]
}

test "New bus asks first, and Cancel keeps the bus" {
  tab = open_with(small_sheet())
  choose_new_bus(tab, "Start with no jobs")
  expect tab.texts(css("dialog h2")) == ["Replace Bus 9?"] and tab.is_focused("Cancel")
  tab.click("Cancel")
  expect tab.count(css("dialog")) == 0 and tab.is_disabled("Undo")

  tab.reload()
  expect tab.value("Bus name") == "Bus 9" and figures(tab)[..2] == ["75 days", "$3,163"]
}

test "Save it first downloads a file that brings the bus back" {
  tab = open_with(small_sheet())
  tab.click("Save this bus to a file")
  choose_new_bus(tab, "Start with no jobs")
  tab.click("Save it first")
  file = tab.downloads()[1]
  expect file.name == "bus-9.json" and file == tab.downloads()[0] and tab.is_visible("No jobs yet")

  tab.reload()
  choose_file(tab, file.name, file.text())
  expect tab.count(css("dialog")) == 0
  expect tab.value("Bus name") == "Bus 9" and figures(tab)[..2] == ["75 days", "$3,163"]
}

test "an example is replaced with no question, until it has dates" {
  tab = open_tab("/")
  choose_new_bus(tab, "Example: School bus")
  expect tab.count(css("dialog")) == 0 and figures(tab)[0] == "45 days"
  tab.click("Set the dates")
  dates = tab.texts(css(".date"))

  choose_new_bus(tab, "Example: City bus")
  tab.click("Replace it")
  expect figures(tab)[0] == "32 days" and tab.is_visible("Undo that")
  tab.click("Undo")
  expect tab.value("Bus name") == "Example school bus"
  expect tab.texts(css(".date")) == dates and dates[1] == "Thu, Apr 15, 2027"
}

test "a refused file asks nothing, and one that was canceled can be opened again" {
  tab = open_with(small_sheet())
  choose_file(tab, "odd.json", "[1]")
  expect tab.is_visible("odd.json isn't a bus file from this page, so nothing has changed.")
  expect tab.count(css("dialog")) == 0

  for _ in 0..2 {
    choose_file(tab, "coach.json", json.encode(Example.coach.sheet()))
    expect tab.is_visible("Replace Bus 9?") and tab.is_focused("Cancel")
    tab.press("escape")
    expect tab.value("Bus name") == "Bus 9" and figures(tab)[..2] == ["75 days", "$3,163"]
    expect tab.count(css("dialog")) == 0 and tab.is_disabled("Undo")
  }
}
