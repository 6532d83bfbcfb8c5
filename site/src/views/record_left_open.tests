// The record's form is left open while the bus is changed behind it.
import json
import test_tabs { BrowserTab, css, open_tab, wait }
import ../page_steps { choose_file, choose_new_bus, enter, store_text, stored_text }
import ../small_bus { small_sheet }
import ./diary_steps { dues, open_bus_9, save_record, visits }

with test_tabs

const refusal =
  "This bus has changed elsewhere, such as in another tab, since the form was opened. "
    + "Nothing has been saved. Cancel, and look again."

fn expect_refusal(tab: BrowserTab) {
  before = stored_text(tab)
  tab.click("Save the record")
  expect tab.texts(css("dialog .alert")) == [refusal] and stored_text(tab) == before
}

test "one bus's form isn't saved onto another that has the same jobs" {
  office = open_tab("/", browser: "office")
  choose_file(office, "bus.json", json.encode(small_sheet()).replace("Bus 9", "Bus 10"))
  save_record(office, [
    ("Major's last date", "2026-05-10"),
    ("Oil's last date", "2026-12-20"),
    ("Brakes' last date", "2026-10-05"),
  ])

  first = open_bus_9()
  first.click("Already in service")
  second = open_tab("/")
  choose_file(second, "bus-10.json", stored_text(office))
  second.click("Replace it")
  expect_refusal(first)
  expect dues(second)[0] == "Mar 9, 2027 months" and visits(second)[0] == "Mar 4, 2027 C $1,400"
}

test "a form isn't saved over a newer record, until it's opened again" {
  first = open_bus_9()
  first.click("Already in service")
  second = open_tab("/")
  save_record(second, [("Brakes' last date", "2026-09-01")])
  expect_refusal(first)
  expect dues(second)[2] == "Mar 1, 2027 overdue miles"

  first.click("Cancel")
  first.click("Already in service")
  expect first.value("Brakes' last date") == "2026-09-01"
  first.click("Save the record")
  expect first.count(css("dialog")) == 0
}

// All that can be done in another tab. Those before `look` change the bus.
type Deed =
  | rename
  | rename_and_undo
  | visit_cost
  | block_the_ladder
  | base
  | reprice
  | record
  | first_day
  | set_the_dates
  | new_bus
  | look
  | save_job_as_it_is
  | open_its_own_file

fn carry_out(deed: Deed, tab: BrowserTab) {
  match deed {
    :rename => enter(tab, "Bus name", "Old Yellow")
    :rename_and_undo => {
      enter(tab, "Bus name", "Old Yellow")
      tab.click("Undo")
    }
    :visit_cost => enter(tab, "Off-road cost a visit", "101")
    :block_the_ladder => change_oil(tab, "Miles", "50")
    :base => enter(tab, "Base interval", "50")
    :reprice => change_oil(tab, "Price", "201")
    :record => save_record(tab, [("Major's last date", "2026-12-02")])
    :first_day => {
      tab.type("First visit on", "2027-03-10")
      tab.click("Choose this day")
    }
    :set_the_dates => tab.click("Set the dates")
    :new_bus => {
      choose_new_bus(tab, "Start with no jobs")
      tab.click("Replace it")
    }
    :look => for button in ["Save this bus to a file", "Already in service", "Cancel"] {
      tab.click(button)
    }
    :save_job_as_it_is => change_oil(tab, "Price", "200")
    :open_its_own_file => choose_file(tab, "bus-9.json", stored_text(tab))
  }
}

fn change_oil(tab: BrowserTab, field: Str, text: Str) {
  tab.click("Change Oil")
  enter(tab, field, text)
}

test "a form is refused just if another tab has changed the bus, and it keeps what was typed" {
  set_time_limit(120s)
  (deed, is_overnight) = (Deed.all[each(0..13)], each(false, true))
  first = open_bus_9()
  first.click("Already in service")
  first.type("Oil's last date", "2027-02-02")
  if is_overnight { wait(16h) }
  carry_out(deed, open_tab("/"))

  if Int(deed) < Int(Deed.look) {
    expect_refusal(first)
    expect first.value("Oil's last date") == "2027-02-02"
  } else {
    first.click("Save the record")
    expect first.count(css("dialog")) == 0 and dues(first)[1] == "Apr 23, 2027 hours"
  }
}

test "so is one whose bus is taken away by the Undo that's offered above it" {
  tab = open_bus_9()
  choose_file(tab, "bus-10.json", stored_text(tab).replace("Bus 9", "Bus 10"))
  tab.click("Replace it")
  tab.click("Already in service")
  tab.click("Undo that")
  expect_refusal(tab)
}

test "so is one whose tab hasn't heard of the change" {
  tab = open_bus_9()
  tab.click("Already in service")
  store_text(tab, stored_text(tab).replace("Bus 9", "Bus 10"), is_heard: false)
  expect_refusal(tab)
}

test "a change that's first heard of as the form opens is no reason to refuse" {
  tab = open_bus_9()
  store_text(tab, stored_text(tab).replace("Bus 9", "Bus 10"), is_heard: false)
  save_record(tab, [("Oil's last date", "2027-02-02")])
  expect tab.count(css("dialog")) == 0 and dues(tab)[1] == "Apr 23, 2027 hours"
}
