// A click or a tap that leaves a figure's field, which has to do just what it would after Enter.
import json
import test_tabs { BrowserTab, css, open_blank_tab, open_tab }
import time { Date }
import ./examples { Example }
import ./jobs { Job }
import ./limits { Limits }
import ./page_steps { choose_file, choose_new_bus, enter, figures, store_sheet, stored_text }
import ./sheet { Sheet }

with test_tabs

type Pointer = mouse | finger

table Screen | width: Int | height: Int {
  wide       | 1280       | 800
  narrow     | 390        | 844
}

// There, all that a new plan changes above the control is on the screen, and so pushes it about.
fn scroll_to_bottom(tab: BrowserTab, control: Str, screen: Screen) {
  tab.hover(control)
  box = tab.bounding_box(control)
  tab.scroll_by(control, 0.0, box.y + box.height + 4.0 - F64(screen.height))
}

fn press_and_release(tab: BrowserTab, target: Str, pointer: Pointer, x: F64 = 5.0, y: F64 = 5.0) {
  match pointer {
    :mouse => {
      tab.point_at(target, x, y)
      tab.pointer_down()
      tab.pointer_up()
    }
    :finger => {
      tab.finger_down(target, x, y)
      tab.finger_up()
    }
  }
}

fn click_at_bottom(
  tab: BrowserTab,
  control: Str,
  screen: Screen = :wide,
  pointer: Pointer = :mouse,
) {
  scroll_to_bottom(tab, control, screen)
  press_and_release(tab, control, pointer)
}

test "one click enters a typed figure, and then sets the dates" {
  tab = open_tab("/")
  tab.type("Miles a day", "200")
  click_at_bottom(tab, "Set the dates")
  expect figures(tab)[..2] == ["26 days", "$17,302"]
  expect tab.texts(css(".date")).get(1) == "Sat, Mar 27, 2027"
}

test "the figure and the click that leaves it are a step of Undo each, in that order" {
  tab = open_tab("/")
  tab.type("Miles a day", "50")
  click_at_bottom(tab, "Keep visits on one weekday")
  expect tab.is_checked("Keep visits on one weekday")
  expect figures(tab)[..2] == ["63 days", "$10,494"]
  tab.click("Undo")
  expect figures(tab)[..2] == ["60 days", "$9,911"]
  tab.click("Undo")
  expect figures(tab)[..2] == ["32 days", "$14,058"] and tab.is_disabled("Undo")
}

test "one click enters a typed figure, and then opens a job's form on a phone" {
  tab = open_tab("/")
  tab.resize(390, 844)
  tab.type("Miles a day", "120")
  click_at_bottom(tab, "Add a job", screen: :narrow)
  expect tab.is_visible("Save job") and figures(tab)[..2] == ["44 days", "$12,827"]
}

// Its base is so short that the drawing and the dates have several pages.
fn busy_sheet() -> Sheet {
  Sheet { ..Example.city.sheet(), base: 2, start: Date.parse("2027-03-01") }
}

fn open_on(screen: Screen, sheet: Sheet, browser: Str = "tab") -> BrowserTab {
  tab = open_blank_tab(browser: browser)
  tab.resize(screen.width, screen.height)
  store_sheet(tab, sheet)
  tab.visit("/")
  tab
}

table Figure | field: Str              | typed: Str {
  miles      | "Miles a day"           | "900"
  hours      | "Engine hours a day"    | "24"
  days       | "Days it runs a week"   | "2"
  cost       | "Off-road cost a visit" | "5"
  base       | "Base interval"         | "5"
}

// Pressing Enter first is the model: the plan is then at rest before anything is pressed.
fn expect_as_after_enter(figure: Figure, control: Str, screen: Screen, pointer: Pointer) {
  model = open_on(screen, busy_sheet(), browser: "model")
  model.type(figure.field, figure.typed)
  model.press("enter")
  is_still_there = model.count(control) > 0 and model.is_enabled(control)
  if is_still_there { press_and_release(model, control, pointer) }

  tab = open_on(screen, busy_sheet())
  tab.type(figure.field, figure.typed)
  click_at_bottom(tab, control, screen: screen, pointer: pointer)

  expect stored_text(tab) == stored_text(model)
  expect tab.screen() == model.screen() and tab.downloads() == model.downloads()
  expect tab.texts(css("[aria-current]")) == model.texts(css("[aria-current]"))
  expect tab.count(css("details[open]")) == model.count(css("details[open]"))
  if is_still_there { expect tab.is_focused(control) == model.is_focused(control) }
}

// Only a wide screen has it. A narrow one sorts by a select, which has a test of its own.
fn column_header() -> Text { css(".diary th:last-child button") }

// One control of each kind.
fn controls() -> List<Text> {
  [
    "Save this bus to a file",
    "New bus",
    css(".days summary"),
    "Bus name",
    "Add a job",
    "Change Brake reline",
    css("[aria-label='Parts of the ladder'] [aria-label='Next page']"),
    css("[aria-label='Parts of the ladder'] [aria-label='Page 3']"),
    css(".bar:has([aria-label^='20 days'])"),
    css(".bar:has([aria-label^='37 days'])"),
    css(".controls > label"),
    "Use the cheapest",
    "Every job is done on",
    column_header(),
    css(".diary [aria-label='Page 4']"),
    css(".diary [aria-label='Page 8']"),
    "Download as a spreadsheet",
    css(".method summary"),
  ]
}

// Every pairing would take too long, so the figures and the screens take turns.
fn try_every_control(pointer: Pointer, turn: Size) {
  figure = Figure.all[(turn + Int(pointer)) % Figure.all.size]
  screen = Screen.all[(turn + Int(pointer)) % Screen.all.size]
  control = controls()[turn]
  expect_as_after_enter(
    figure,
    control,
    if control == column_header() { :wide } else { screen },
    pointer,
  )
}

test "a click that leaves a figure does just what it would after Enter" {
  try_every_control(:mouse, each(0..controls().size))
}

test "a tap that leaves a figure does just what it would after Enter" {
  try_every_control(:finger, each(0..controls().size))
}

// The test's pointer won't go to a disabled button, so it goes to that point of what's around it.
fn press_disabled(tab: BrowserTab, button: Str, around: Str, pointer: Pointer) {
  expect tab.is_disabled(button)
  (inner, outer) = (tab.bounding_box(button), tab.bounding_box(around))
  press_and_release(tab, around, pointer, x: inner.x - outer.x + 9.0, y: inner.y - outer.y + 9.0)
}

test "a button that the figure enables acts on it, and one that stays disabled doesn't" {
  pointer = each(Pointer.mouse, Pointer.finger)
  tab = open_tab("/")
  tab.type("Miles a day", "200")
  press_disabled(tab, "Undo", css(".toolbar"), pointer)
  expect figures(tab)[0] == "32 days" and tab.is_disabled("Undo") and tab.is_enabled("Redo")

  tab.type("Base interval", "2")
  scroll_to_bottom(tab, "Base interval", :wide)
  press_disabled(tab, "Use the cheapest", css(".controls"), pointer)
  expect figures(tab)[0] == "32 days"
  tab.click("Undo")
  expect figures(tab)[0] == "2 days"

  tab.click("Redo")
  tab.type("Miles a day", "200")
  press_disabled(tab, "Redo", css(".toolbar"), pointer)
  expect figures(tab)[0] == "26 days"
}

test "a page's button that the new plan hasn't got doesn't turn to another page" {
  tab = open_on(:wide, busy_sheet())
  tab.type("Base interval", "1")
  click_at_bottom(
    tab,
    css(".diary [aria-label='Page 8']"),
    pointer: each(Pointer.mouse, Pointer.finger),
  )
  expect figures(tab)[0] == "1 day" and tab.texts(css(".diary [aria-current]")) == ["1"]
}

test "nothing gets the click if the figure leaves no plan" {
  var sheet = Example.city.sheet()
  sheet.jobs.put(Job { id: 10, name: "Wash", limits: Limits { miles: 1000 }, price: 5 })
  tab = open_on(:narrow, sheet)
  tab.type("Miles a day", "1001")
  control = each("Set the dates", "Keep visits on one weekday")
  click_at_bottom(tab, control, screen: :narrow, pointer: each(Pointer.mouse, Pointer.finger))
  sheet.bus.usage.miles_a_day = 1001
  expect tab.is_visible("No ladder can keep up")
  expect stored_text(tab) == json.encode(sheet)
}

test "an offer of Undo that the figure withdraws doesn't get the click" {
  tab = open_tab("/")
  choose_new_bus(tab, "Example: School bus")
  tab.type("Miles a day", "200")
  press_and_release(tab, "Undo that", each(Pointer.mouse, Pointer.finger))
  expect tab.value("Bus name") == "Example school bus" and figures(tab)[0] == "21 days"
}

test "a new name doesn't move a notice out from under a click, as it withdraws another" {
  tab = open_tab("/")
  is_offer_first = each(true, false)
  if is_offer_first { choose_new_bus(tab, "Example: School bus") }
  choose_file(tab, "odd.json", "[1]")
  if not is_offer_first { choose_new_bus(tab, "Example: School bus") }
  tab.type("Bus name", "Old Yellow")
  press_and_release(tab, css(".toast[data-kind=error] button"), each(Pointer.mouse, Pointer.finger))
  expect tab.count(css(".toast")) == 0
  tab.reload()
  expect tab.value("Bus name") == "Old Yellow"
}

test "a press that's dragged away enters what was typed, and clicks nothing" {
  tab = open_tab("/")
  field = each("Miles a day", "Bus name")
  tab.type(field, "200")
  scroll_to_bottom(tab, "Set the dates", :wide)
  tab.point_at("Set the dates", 5.0, 5.0)
  tab.pointer_down()
  expect tab.value(field) == "200"
  tab.point_at("Set the dates", 5.0, -100.0)
  tab.pointer_up()
  tab.reload()
  expect tab.value(field) == "200" and tab.count(css(".date")) == 0
}

test "a finger that scrolls from a disabled button neither enters the figure nor clicks" {
  tab = open_on(:narrow, Example.city.sheet())
  tab.type("Miles a day", "200")
  tab.finger_down(css(".toolbar"), 9.0, 15.0)
  tab.finger_move(css(".toolbar"), 9.0, each(-40.0, 80.0))
  tab.finger_up()
  expect tab.is_focused("Miles a day") and tab.value("Miles a day") == "200"
  expect figures(tab)[0] == "32 days"
}

test "a figure doesn't wait for a release that may never come" {
  tab = open_on(:wide, busy_sheet())
  tab.type("Base interval", "3")
  tab.right_click("Set the dates")
  expect figures(tab)[0] == "3 days"

  tab.type("Base interval", "4")
  tab.hover("Rows per page")
  tab.pointer_down()
  expect figures(tab)[0] == "4 days"
}

test "keys that are pressed during a click act after the figure" {
  tab = open_tab("/")
  tab.type("Miles a day", "200")
  tab.hover("Add a job")
  tab.pointer_down()
  tab.press("ctrl+z")
  tab.pointer_up()
  expect figures(tab)[0] == "32 days" and tab.is_enabled("Redo")
}

test "a figure that waits for its click keeps what another tab changes meanwhile" {
  first = open_tab("/")
  second = open_tab("/")
  first.type("Miles a day", "200")
  first.hover("Set the dates")
  first.pointer_down()
  enter(second, "Bus name", "Old Yellow")
  first.pointer_up()
  expect first.value("Bus name") == "Old Yellow" and second.value("Miles a day") == "200"
}

test "a figure that's only been typed is work that New bus asks about" {
  tab = open_tab("/")
  tab.type("Miles a day", "200")
  choose_new_bus(tab, "Start with no jobs")
  expect tab.is_visible("Replace Example city bus?") and figures(tab)[0] == "26 days"
}

test "a select opens on the new plan, with nothing picked" {
  tab = open_on(:narrow, busy_sheet())
  tab.type("Miles a day", "900")
  select = each(css(".panel:has(.life-used) select"), css(".visits select"), "Rows per page")
  before = tab.value(select)
  click_at_bottom(tab, select, screen: :narrow, pointer: each(Pointer.mouse, Pointer.finger))
  expect tab.count(css("select:open")) == 1 and tab.value(select) == before
  expect tab.is_enabled("Undo")
}
