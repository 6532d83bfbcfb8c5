import json
import test_tabs { BrowserTab, css, open_tab, wait }
import time { Date }
import ../examples { Example, blank_sheet }
import ../jobs { Job }
import ../limits { Limits }
import ../page_steps {
  choose_file, choose_new_bus, enter, figures, open_with, store_sheet, stored_sheet,
}
import ../sheet { Sheet }
import ../small_bus { small_sheet }

with test_tabs

test "New bus asks first, and Cancel keeps the bus" {
  tab = open_with(small_sheet())
  choose_new_bus(tab, "Start with no jobs")
  expect tab.texts(css("dialog h2")) == ["Replace Bus 9?"] and tab.is_focused("Cancel")
  tab.click("Cancel")
  expect tab.count(css("dialog")) == 0 and tab.is_disabled("Undo")

  tab.reload()
  expect tab.value("Bus name") == "Bus 9" and figures(tab)[..2] == ["75 days", "$3,163"]
}

test "Save it first downloads a file that brings the bus back" {
  tab = open_with(small_sheet())
  tab.click("Save this bus to a file")
  choose_new_bus(tab, "Start with no jobs")
  tab.click("Save it first")
  file = tab.downloads()[1]
  expect file.name == "bus-9.json" and file == tab.downloads()[0] and tab.is_visible("No jobs yet")

  tab.reload()
  choose_file(tab, file.name, file.text())
  expect tab.count(css("dialog")) == 0
  expect tab.value("Bus name") == "Bus 9" and figures(tab)[..2] == ["75 days", "$3,163"]
}

test "an example is replaced with no question, until it has dates" {
  tab = open_tab("/")
  choose_new_bus(tab, "Example: School bus")
  expect tab.count(css("dialog")) == 0 and figures(tab)[0] == "45 days"
  tab.click("Set the dates")
  dates = tab.texts(css(".date"))

  choose_new_bus(tab, "Example: City bus")
  tab.click("Replace it")
  expect figures(tab)[0] == "32 days" and tab.is_visible("Undo that")
  tab.click("Undo")
  expect tab.value("Bus name") == "Example school bus"
  expect tab.texts(css(".date")) == dates and dates[1] == "Thu, Apr 15, 2027"
}

test "a refused file asks nothing, and one that was canceled can be opened again" {
  tab = open_with(small_sheet())
  choose_file(tab, "odd.json", "[1]")
  expect tab.is_visible("odd.json isn't a bus file from this page, so nothing has changed.")
  expect tab.count(css("dialog")) == 0

  for _ in 0..2 {
    choose_file(tab, "coach.json", json.encode(Example.coach.sheet()))
    expect tab.is_visible("Replace Bus 9?") and tab.is_focused("Cancel")
    tab.press("escape")
    expect tab.value("Bus name") == "Bus 9" and figures(tab)[..2] == ["75 days", "$3,163"]
    expect tab.count(css("dialog")) == 0 and tab.is_disabled("Undo")
  }
}

// Every way that a bus can come in.
type Source = blank | example(Example) | file

fn Source.sheet(self) -> Sheet {
  match self {
    :blank => blank_sheet()
    :example(example) => example.sheet()
    :file => small_sheet()
  }
}

fn bring_in(tab: BrowserTab, source: Source) {
  match source {
    :blank => choose_new_bus(tab, "Start with no jobs")
    :example(example) => choose_new_bus(tab, "Example: {example.label}")
    :file => choose_file(tab, "bus-9.json", json.encode(small_sheet()))
  }
}

// Everything that a mechanic can enter.
type Edit = name | miles | hours | days | visit_cost | job | weeks | base | start

fn edited(take sheet: Sheet, change: Edit) -> Sheet {
  match change {
    :name => sheet.bus.name = "Old Yellow"
    :miles => sheet.bus.usage.miles_a_day += 0.01
    :hours => sheet.bus.usage.hours_a_day += 0.01
    :days => sheet.bus.usage.days_a_week = 3
    :visit_cost => sheet.bus.visit_cost += 0.01
    :job => sheet.jobs.put(Job {
      id: 1,
      name: "Wipers",
      limits: Limits { months: 6 },
      price: 999,
    }) catch _ {
      panic("it costs more than any job inside job 1")
    }
    :weeks => sheet.prefers_weeks = true
    :base => sheet.base = 14
    :start => sheet.start = Date.parse("2027-03-01")
  }

  sheet
}

table Choice | label: Str {
  save_first | "Save it first"
  replace    | "Replace it"
  cancel     | "Cancel"
  escape     | "escape"
  reload     | "reload"
}

fn choose(tab: BrowserTab, choice: Choice) {
  match choice {
    :escape => tab.press("escape")
    :reload => tab.reload()
    else => tab.click(choice.label)
  }
}

fn try_replacing(first: Source, change: Edit?, next: Source, choice: Choice) {
  mine = if change is some(made) { edited(first.sheet(), made) } else { first.sheet() }
  tab = open_with(mine)
  bring_in(tab, next)

  has_work_to_lose = change is not none or (first == :file and next != :file)
  if has_work_to_lose {
    expect stored_sheet(tab) == mine and tab.texts(css("dialog h2")) == ["Replace {mine.bus.name}?"]
    choose(tab, choice)
  }

  is_replaced = not has_work_to_lose or choice is :save_first | :replace
  expect tab.count(css("dialog")) == 0
  expect stored_sheet(tab) == if is_replaced { next.sheet() } else { mine }
  expect tab.downloads().map(file => file.text())
    == if has_work_to_lose and choice == :save_first { [json.encode(mine)] } else { [] }

  // Only a real replacement is a step of Undo.
  expect tab.is_enabled("Undo") == (stored_sheet(tab) != mine)
  tab.press("ctrl+z")
  expect stored_sheet(tab) == mine
}

test "a bus is only lost by an answer, and there's only a question if there's work to lose" (
  first: Source,
  change: Edit?,
  next: Source,
  choice: Choice,
) {
  try_replacing(first, change, next, choice)
}

test "any one difference from an example, or from the bus that's coming in, is asked about" {
  source = each(Source.example(:city), Source.file)
  try_replacing(source, Edit.all[each(0..9)], source, :cancel)
}

test "Save it first saves what another tab has changed since the question was asked" {
  tab = open_with(small_sheet())
  bring_in(tab, :blank)
  changed = edited(small_sheet(), :name)
  store_sheet(tab, changed, is_heard: each(true, false))
  tab.click("Save it first")
  file = tab.downloads()[0]
  expect file.name == "old-yellow.json" and file.text() == json.encode(changed)
  expect stored_sheet(tab) == blank_sheet()
}

test "the question follows the name that another tab gives the bus" {
  first = open_with(small_sheet())
  bring_in(first, :blank)
  enter(open_tab("/"), "Bus name", "")
  expect first.texts(css("dialog h2")) == ["Replace this bus?"]
}

test "another tab's work on an example is asked about, even before it has been announced" {
  tab = open_tab("/")
  changed = edited(Example.city.sheet(), :name)
  store_sheet(tab, changed, is_heard: false)
  bring_in(tab, :blank)
  expect tab.texts(css("dialog h2")) == ["Replace Old Yellow?"] and stored_sheet(tab) == changed
}

test "a bus's own file opens with no question, however many visits have passed" {
  mine = edited(small_sheet(), :start)
  open_with(mine).close()
  wait(24h * 100)

  // This change and its Undo bring the stored logbook up to today.
  tab = open_tab("/")
  enter(tab, "Bus name", "Old Yellow")
  tab.click("Undo")
  expect stored_sheet(tab) != mine
  choose_file(tab, "bus-9.json", json.encode(mine))
  expect tab.count(css("dialog")) == 0 and tab.is_disabled("Undo")
}

test "the question fits a phone, with the longest name" {
  var sheet = small_sheet()
  sheet.bus.name = "W".repeat(60)
  tab = open_with(sheet)
  tab.resize(320, 600)
  bring_in(tab, :blank)
  expect not tab.overflows_horizontally(css("dialog"))
}
