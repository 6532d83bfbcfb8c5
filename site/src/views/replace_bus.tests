import json
import test_tabs { BrowserTab, css }
import time { Date }
import ../examples { Example, blank_sheet }
import ../jobs { Job }
import ../limits { Limits }
import ../sheet { Sheet }
import ../small_bus { choose_file, choose_new_bus, open_with, small_sheet }

with test_tabs

// Every way that a bus can come in.
type Source = blank | example(Example) | file

fn Source.sheet(self) -> Sheet {
  match self {
    :blank => blank_sheet()
    :example(example) => example.sheet()
    :file => small_sheet()
  }
}

fn bring_in(tab: BrowserTab, source: Source) {
  match source {
    :blank => choose_new_bus(tab, "Start with no jobs")
    :example(example) => choose_new_bus(tab, "Example: {example.label}")
    :file => choose_file(tab, "bus-9.json", json.encode(small_sheet()))
  }
}

// Everything that a mechanic can enter.
type Edit = name | miles | hours | days | visit_cost | job | weeks | base | start

fn edited(take sheet: Sheet, change: Edit) -> Sheet {
  match change {
    :name => sheet.bus.name = "Old Yellow"
    :miles => sheet.bus.usage.miles_a_day += 0.01
    :hours => sheet.bus.usage.hours_a_day += 0.01
    :days => sheet.bus.usage.days_a_week = 3
    :visit_cost => sheet.bus.visit_cost += 0.01
    :job => sheet.jobs.put(Job {
      id: 1,
      name: "Wipers",
      limits: Limits { months: 6 },
      price: 999,
    }) catch _ {
      panic("it costs more than any job inside job 1")
    }
    :weeks => sheet.prefers_weeks = true
    :base => sheet.base = 14
    :start => sheet.start = Date.parse("2027-03-01")
  }

  sheet
}

table Choice | label: Str {
  save_first | "Save it first"
  replace    | "Replace it"
  cancel     | "Cancel"
  escape     | "escape"
  reload     | "reload"
}

fn choose(tab: BrowserTab, choice: Choice) {
  match choice {
    :escape => tab.press("escape")
    :reload => tab.reload()
    else => tab.click(choice.label)
  }
}

fn kept(tab: BrowserTab) -> Sheet? {
  json.try_decode<Sheet>(try tab.stored(:local, "garage-sheet"))
}

fn try_replacing(first: Source, change: Edit?, next: Source, choice: Choice) {
  mine = if change is some(made) { edited(first.sheet(), made) } else { first.sheet() }
  tab = open_with(mine)
  bring_in(tab, next)

  has_work_to_lose = change is not none or (first == :file and next != :file)
  if has_work_to_lose {
    expect kept(tab) == mine and tab.texts(css("dialog h2")) == ["Replace {mine.bus.name}?"]
    choose(tab, choice)
  }

  is_replaced = not has_work_to_lose or choice is :save_first | :replace
  expect tab.count(css("dialog")) == 0
  expect kept(tab) == if is_replaced { next.sheet() } else { mine }
  expect tab.downloads().map(file => file.text())
    == if has_work_to_lose and choice == :save_first { [json.encode(mine)] } else { [] }

  // Only a real replacement is a step of Undo.
  expect tab.is_enabled("Undo") == (kept(tab) != mine)
  tab.press("ctrl+z")
  expect kept(tab) == mine
}

test "a bus is only lost by an answer, and there's only a question if there's work to lose" (
  first: Source,
  change: Edit?,
  next: Source,
  choice: Choice,
) {
  try_replacing(first, change, next, choice)
}

test "any one difference from an example, or from the bus that's coming in, is asked about" {
  source = each(Source.example(:city), Source.file)
  try_replacing(source, Edit.all[each(0..9)], source, :cancel)
}
