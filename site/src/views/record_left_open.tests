// The record's form is left open while the bus is changed behind it.
import json
import test_tabs { BrowserTab, css, open_tab, wait }
import ../small_bus { choose_file, choose_new_bus, enter, small_sheet }
import ./record_steps { dues, open_bus_9, save_record, visits }

with test_tabs

const refusal = "This bus has changed since the form was opened, so nothing has been saved. "
  + "Cancel, and look again."

fn stored(tab: BrowserTab) -> Text { tab.stored(:local, "garage-sheet") else panic("it's saved") }

fn expect_refusal(tab: BrowserTab) {
  before = stored(tab)
  tab.click("Save the record")
  expect tab.texts(css("dialog .alert")) == [refusal] and stored(tab) == before
}

test "one bus's form isn't saved onto another that has the same jobs" {
  office = open_tab("/", browser: "office")
  choose_file(office, "bus.json", json.encode(small_sheet()).replace("Bus 9", "Bus 10"))
  save_record(office, [
    ("Major's last date", "2026-05-10"),
    ("Oil's last date", "2026-12-20"),
    ("Brakes' last date", "2026-10-05"),
  ])

  first = open_bus_9()
  first.click("Already in service")
  second = open_tab("/")
  choose_file(second, "bus-10.json", stored(office))
  second.click("Replace it")
  expect_refusal(first)
  expect dues(second)[0] == "Mar 9, 2027 months" and visits(second)[0] == "Mar 4, 2027 C $1,400"
}

test "a form isn't saved over a newer record, until it's opened again" {
  first = open_bus_9()
  first.click("Already in service")
  second = open_tab("/")
  save_record(second, [("Brakes' last date", "2026-09-01")])
  expect_refusal(first)
  expect dues(second)[2] == "Mar 1, 2027 overdue miles"

  first.click("Cancel")
  first.click("Already in service")
  expect first.value("Brakes' last date") == "2026-09-01"
  first.click("Save the record")
  expect first.count(css("dialog")) == 0
}
