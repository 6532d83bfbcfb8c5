import test_tabs { BrowserTab, css, open_tab }
import ../small_bus { figures }

with test_tabs

const window_height = 800

// There, all that a new plan changes above the control is on the screen, and so pushes it about.
fn scroll_to_bottom(tab: BrowserTab, control: Str, height: Int = window_height) {
  tab.hover(control)
  box = tab.bounding_box(control)
  tab.scroll_by(control, 0.0, box.y + box.height + 4.0 - F64(height))
}

fn click_at_bottom(tab: BrowserTab, control: Str, height: Int = window_height) {
  scroll_to_bottom(tab, control, height: height)
  tab.point_at(control, 5.0, 5.0)
  tab.pointer_down()
  tab.pointer_up()
}

test "one click enters a typed figure, and then sets the dates" {
  tab = open_tab("/")
  tab.type("Miles a day", "200")
  click_at_bottom(tab, "Set the dates")
  expect figures(tab)[..2] == ["26 days", "$17,302"]
  expect tab.texts(css(".date")).get(1) == "Sat, Mar 27, 2027"
}

test "the figure and the click that leaves it are a step of Undo each, in that order" {
  tab = open_tab("/")
  tab.type("Miles a day", "50")
  click_at_bottom(tab, "Keep visits on one weekday")
  expect tab.is_checked("Keep visits on one weekday")
  expect figures(tab)[..2] == ["63 days", "$10,494"]
  tab.click("Undo")
  expect figures(tab)[..2] == ["60 days", "$9,911"]
  tab.click("Undo")
  expect figures(tab)[..2] == ["32 days", "$14,058"] and tab.is_disabled("Undo")
}

test "one click enters a typed figure, and then opens a job's form on a phone" {
  tab = open_tab("/")
  tab.resize(390, 844)
  tab.type("Miles a day", "120")
  click_at_bottom(tab, "Add a job", height: 844)
  expect tab.is_visible("Save job") and figures(tab)[..2] == ["44 days", "$12,827"]
}
