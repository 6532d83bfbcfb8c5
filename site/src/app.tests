import test_tabs { css, open_tab }
import ./jobs { Job, Money }
import ./limits { Limits }
import ./page_steps { figures, open_with }
import ./sheet { Sheet }
import ./small_bus { sheet_of }
import ./views/diary_steps { open_bus_9, visits_fit }

with test_tabs

test "a first visit shows an example's plan" {
  expect open_tab("/").texts(css(".summary h2")) == ["11.4 visits a year, instead of 35.2"]
}

// As many jobs as there can be, due from every day to every twenty years, with long names and
// high prices. Each of the last fifty is included in the next.
fn largest_sheet() -> Sheet {
  sheet_of(List.filled_by(100, id => Job {
    id,
    name: "{"W".repeat(57)}{id}",
    limits: Limits { miles: 100 + id * id * 75 },
    price: Money.units((id + 1) * 9_999_999),
    included_in: if 50 <= id < 99 { id + 1 } else { none },
  }))
}

test "the largest bus there can be is planned, and fits a phone" {
  set_time_limit(120s)
  tab = open_with(largest_sheet())
  tab.click("Set the dates")
  expect figures(tab)[0] == "1 day"
  tab.resize(360, 800)
  expect not tab.overflows_horizontally(css("html")) and visits_fit(tab)
}

test "the largest bus there can be joins the ladder, and its record fits a phone" {
  set_time_limit(120s)
  tab = open_with(largest_sheet())
  tab.resize(360, 800)
  tab.click("Already in service")
  expect not tab.overflows_horizontally(css("dialog"))
  tab.click("Save the record")
  expect tab.count(css(".due-day")) == 100 and tab.texts(css(".date"))[0] == "Mon, Mar 1, 2027"
  expect not tab.overflows_horizontally(css("html")) and visits_fit(tab)
}

test "the example fits every screen" {
  tab = open_tab("/")
  tab.click("Set the dates")
  tab.resize(each(320, 768, 800, 1160), 800)
  expect not tab.overflows_horizontally(css("html")) and visits_fit(tab)
}

test "clicking and typing at random breaks nothing" {
  set_time_limit(120s)
  open_tab("/").run_random_steps(80)
}

test "nor does it for a bus that's already in service" {
  set_time_limit(120s)
  open_bus_9().run_random_steps(80)
}
