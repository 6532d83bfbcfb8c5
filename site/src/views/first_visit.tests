import test_tabs { BrowserTab, css, open_tab, wait }
import ../page_steps { enter, store_text, stored_text }
import ./diary_steps { open_bus_9, save_record, visits }

with test_tabs

fn choose(tab: BrowserTab, date: Str) {
  tab.type("First visit on", date)
  tab.click("Choose this day")
}

test "a day that isn't allowed is refused, with the last that is" {
  tab = open_bus_9()
  before = stored_text(tab)
  choose(tab, each("2027-03-15", "2027-02-28", "9999-12-31"))
  expect tab.texts(css(".diary .alert"))
    == ["The first visit can't be before today, and the last day for it is Mar 14, 2027."]
  expect stored_text(tab) == before
}

test "a chosen day gets the cheapest way in from it, until it's taken back" {
  tab = open_bus_9()
  choose(tab, "2027-03-15")
  choose(tab, "2027-03-10")
  expect visits(tab)[..3] == ["Mar 10, 2027 B $600", "May 24, 2027 A $300", "Aug 7, 2027 C $1,400"]
  expect tab.count(css(".diary .alert")) == 0

  way_back = each("Undo", "Use the cheapest day", "save")
  if way_back == "save" { save_record(tab, []) } else { tab.click(way_back) }
  expect visits(tab)[0] == "Mar 14, 2027 B $600" and tab.value("First visit on") == "2027-03-14"
  expect tab.is_disabled("Use the cheapest day")
}

test "a chosen day stays through a change, for as long as it's allowed" {
  tab = open_bus_9()
  choose(tab, "2027-03-10")
  enter(tab, "Base interval", "50")
  expect visits(tab)[..2].map(visit => visit.first_bytes(6).text()) == ["Mar 10", "Apr 29"]

  // Brakes is then due on Mar 6.
  enter(tab, "Miles a day", "105")
  expect visits(tab)[0].starts_with("Mar 6, 2027") and tab.is_disabled("Use the cheapest day")
}

test "once visits have passed, a day is chosen from today" {
  open_bus_9().close()
  wait(24h * 19)
  tab = open_tab("/")
  choose(tab, "2027-06-03")
  expect tab.has_text(css(".diary .alert"), "the last day for it is Jun 2, 2027.")
  choose(tab, "2027-06-02")
  expect visits(tab)[..2] == ["Jun 2, 2027 A $600", "Aug 16, 2027 C $1,400"]
  expect tab.texts(css(".catch-up")) == ["Catch-up Brakes"]
}

test "a day that another tab's change rules out is refused" {
  tab = open_bus_9()
  store_text(tab, stored_text(tab).replace(`"miles":15000`, `"miles":14000`), is_heard: false)
  choose(tab, "2027-03-10")
  expect visits(tab)[0].starts_with("Mar 4, 2027")
}
