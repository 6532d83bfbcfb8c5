import json
import test_tabs { BrowserTab, css, open_blank_tab, open_tab }
import time { Date }
import ../examples { Example }
import ../sheet { Sheet }
import ../small_bus { figures }

with test_tabs

type Pointer = mouse | finger

table Screen | width: Int | height: Int {
  wide       | 1280       | 800
  narrow     | 390        | 844
}

// There, all that a new plan changes above the control is on the screen, and so pushes it about.
fn scroll_to_bottom(tab: BrowserTab, control: Str, screen: Screen) {
  tab.hover(control)
  box = tab.bounding_box(control)
  tab.scroll_by(control, 0.0, box.y + box.height + 4.0 - F64(screen.height))
}

fn press_and_release(tab: BrowserTab, target: Str, pointer: Pointer, x: F64 = 5.0, y: F64 = 5.0) {
  match pointer {
    :mouse => {
      tab.point_at(target, x, y)
      tab.pointer_down()
      tab.pointer_up()
    }
    :finger => {
      tab.finger_down(target, x, y)
      tab.finger_up()
    }
  }
}

fn click_at_bottom(
  tab: BrowserTab,
  control: Str,
  screen: Screen = :wide,
  pointer: Pointer = :mouse,
) {
  scroll_to_bottom(tab, control, screen)
  press_and_release(tab, control, pointer)
}

test "one click enters a typed figure, and then sets the dates" {
  tab = open_tab("/")
  tab.type("Miles a day", "200")
  click_at_bottom(tab, "Set the dates")
  expect figures(tab)[..2] == ["26 days", "$17,302"]
  expect tab.texts(css(".date")).get(1) == "Sat, Mar 27, 2027"
}

test "the figure and the click that leaves it are a step of Undo each, in that order" {
  tab = open_tab("/")
  tab.type("Miles a day", "50")
  click_at_bottom(tab, "Keep visits on one weekday")
  expect tab.is_checked("Keep visits on one weekday")
  expect figures(tab)[..2] == ["63 days", "$10,494"]
  tab.click("Undo")
  expect figures(tab)[..2] == ["60 days", "$9,911"]
  tab.click("Undo")
  expect figures(tab)[..2] == ["32 days", "$14,058"] and tab.is_disabled("Undo")
}

test "one click enters a typed figure, and then opens a job's form on a phone" {
  tab = open_tab("/")
  tab.resize(390, 844)
  tab.type("Miles a day", "120")
  click_at_bottom(tab, "Add a job", screen: :narrow)
  expect tab.is_visible("Save job") and figures(tab)[..2] == ["44 days", "$12,827"]
}

// Its base is so short that the drawing and the dates have several pages.
fn busy_sheet() -> Sheet {
  Sheet { ..Example.city.sheet(), base: 2, start: Date.parse("2027-03-01") }
}

fn open_on(screen: Screen, sheet: Sheet, browser: Str = "tab") -> BrowserTab {
  tab = open_blank_tab(browser: browser)
  tab.resize(screen.width, screen.height)
  tab.store(:local, "garage-sheet", json.encode(sheet))
  tab.visit("/")
  tab
}

table Figure | field: Str              | typed: Str {
  miles      | "Miles a day"           | "900"
  hours      | "Engine hours a day"    | "24"
  days       | "Days it runs a week"   | "2"
  cost       | "Off-road cost a visit" | "5"
  base       | "Base interval"         | "5"
}

// Pressing Enter first is the model: the plan is then at rest before anything is pressed.
fn expect_as_after_enter(figure: Figure, control: Str, screen: Screen, pointer: Pointer) {
  model = open_on(screen, busy_sheet(), browser: "model")
  model.type(figure.field, figure.typed)
  model.press("enter")
  is_still_there = model.count(control) > 0 and model.is_enabled(control)
  if is_still_there { press_and_release(model, control, pointer) }

  tab = open_on(screen, busy_sheet())
  tab.type(figure.field, figure.typed)
  click_at_bottom(tab, control, screen: screen, pointer: pointer)

  expect tab.stored(:local, "garage-sheet") == model.stored(:local, "garage-sheet")
  expect tab.screen() == model.screen() and tab.downloads() == model.downloads()
  expect tab.texts(css("[aria-current]")) == model.texts(css("[aria-current]"))
  expect tab.count(css("details[open]")) == model.count(css("details[open]"))
  if is_still_there { expect tab.is_focused(control) == model.is_focused(control) }
}

// One control of each kind.
fn controls() -> List<Text> {
  [
    "Save this bus to a file",
    "New bus",
    css(".days summary"),
    "Bus name",
    "Add a job",
    "Change Brake reline",
    css("[aria-label='Parts of the ladder'] [aria-label='Next page']"),
    css("[aria-label='Parts of the ladder'] [aria-label='Page 3']"),
    css(".bar [aria-label^='20 days']"),
    css(".bar [aria-label^='37 days']"),
    css(".controls > label"),
    "Use the cheapest",
    "Every job is done on",
    css(".diary th:last-child button"),
    css(".diary [aria-label='Page 4']"),
    css(".diary [aria-label='Page 8']"),
    "Download as a spreadsheet",
    css(".method summary"),
  ]
}

// Every pairing would take too long, so the figures and the screens take turns.
fn try_every_control(pointer: Pointer, turn: Size) {
  figure = Figure.all[(turn + Int(pointer)) % Figure.all.size]
  screen = Screen.all[(turn + Int(pointer)) % Screen.all.size]
  expect_as_after_enter(figure, controls()[turn], screen, pointer)
}

test "a click that leaves a figure does just what it would after Enter" {
  try_every_control(:mouse, each(0..controls().size))
}

test "a tap that leaves a figure does just what it would after Enter" {
  try_every_control(:finger, each(0..controls().size))
}
