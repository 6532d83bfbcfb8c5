import test_tabs { css, open_tab }
import ../jobs { Job }
import ../limits { Limits }
import ../page_steps { enter, figures, open_with, store_sheet }
import ../small_bus { sheet_of, small_sheet }
import ../typed_numbers { BusField }

with test_tabs

test "each of the bus's figures changes the plan, and is kept" {
  tab = open_with(sheet_of([
    Job { id: 1, name: "Oil", limits: Limits { miles: 7300, hours: 1000 }, price: 200 },
  ]))
  expect figures(tab) == ["73 days", "$1,500", "$0", "$0"]
  enter(tab, "Off-road cost a visit", "$1,000.40")
  expect figures(tab) == ["73 days", "$6,002", "$0", "$0"]
  enter(tab, "Miles a day", "50")
  expect figures(tab)[0] == "100 days"
  enter(tab, "Engine hours a day", "12.5")
  expect figures(tab)[0] == "80 days"
  enter(tab, "Days it runs a week", "5")
  enter(tab, "Bus name", " Old Yellow ")

  tab.reload()
  expect figures(tab)[0] == "112 days"
  expect tab.value("Bus name") == "Old Yellow" and tab.value("Off-road cost a visit") == "1,000.40"
}

test "a figure that can't be right is explained, and leaves the plan alone" {
  tab = open_with(small_sheet())
  typed = each("25", "0", "", "7,5")
  enter(tab, "Engine hours a day", typed)
  expect tab.has_text(css("small"), "The plan still uses 10.")
  expect tab.value("Engine hours a day") == typed
  expect figures(tab)[0] == "75 days" and tab.is_disabled("Undo")

  enter(tab, "Engine hours a day", "10.0")
  expect tab.count(css("small.danger")) == 0 and tab.value("Engine hours a day") == "10"
}

test "a job that one day's use overruns stops the plan" {
  tab = open_with(sheet_of([Job { id: 1, name: "Wash", limits: Limits { miles: 150 }, price: 5 }]))
  expect figures(tab)[0] == "1 day"
  enter(tab, "Miles a day", "151")
  expect tab.has_text(css(".no-ladder"), "Wash is due every 150 mi, and the bus goes past that")
  expect figures(tab) == []
}

test "Undo and Redo step through the changes, and clear a refused figure" {
  tab = open_with(small_sheet())
  enter(tab, "Miles a day", "200")
  enter(tab, "Miles a day", "lots")
  tab.click("Undo")
  expect tab.value("Miles a day") == "100" and figures(tab)[0] == "75 days"
  expect tab.is_disabled("Undo")
  tab.click("Redo")
  expect tab.value("Miles a day") == "200" and tab.is_disabled("Redo")
}

test "two tabs keep each other's changes, and Undo can't erase them" {
  first = open_with(small_sheet())
  second = open_tab("/")
  enter(first, "Miles a day", "120")
  enter(second, "Engine hours a day", "8")
  expect first.value("Engine hours a day") == "8" and second.value("Miles a day") == "120"
  expect first.is_disabled("Undo")
}

test "Undo can't erase another tab's change that hasn't been announced yet" {
  tab = open_with(small_sheet())
  enter(tab, "Miles a day", "120")
  store_sheet(tab, sheet_of([]), is_heard: false)
  tab.click("Undo")
  expect tab.is_visible("No jobs yet")
}

test "a figure that has been typed but not entered isn't printed beside the old plan" {
  tab = open_with(small_sheet())
  tab.type("Miles a day", "987")
  expect tab.screen().contains("987")
  tab.set_printing(true)
  expect tab.screen().contains("987") == (figures(tab)[0] != "75 days")
}

test "paper has the figures that the plan uses, whatever is half typed" {
  tab = open_with(small_sheet())
  tab.type(BusField.all[each(0..4)].label, each("5", ""))
  tab.set_printing(true)
  on_paper = tab.screen()
  tab.reload()
  expect tab.screen() == on_paper
}

test "a click that leaves a refused figure still lands" {
  tab = open_with(small_sheet())
  tab.type("Miles a day", "0")
  tab.point_at("Add a job", 5.0, 5.0)
  tab.pointer_down()
  tab.pointer_up()
  expect tab.is_visible("Save job")
}

test "advice neither comes nor goes as a field is left, so nothing moves under the mouse" {
  tab = open_with(small_sheet())
  field = each("Miles a day", "Off-road cost a visit", "Base interval")
  before = tab.value(field)
  for (typed, advice) in [("lots", 1), (before, 0), ("", 1)] {
    tab.type(field, typed)
    expect tab.count(css("small.danger")) == advice
    tab.focus("Bus name")
    expect tab.count(css("small.danger")) == advice and tab.value(field) == typed
  }
}

test "a figure that's typed key by key is kept whole, through text that would be refused" {
  tab = open_with(small_sheet())
  tab.type("Miles a day", "")
  for key in ["1", ",", "2", "0", "0"] { tab.press(key) }
  expect tab.value("Miles a day") == "1,200" and figures(tab)[0] == "75 days"
  tab.press("enter")
  expect tab.value("Miles a day") == "1200" and figures(tab)[0] == "6 days"
}
