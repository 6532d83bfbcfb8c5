import json
import test_tabs { css, open_tab, role }
import ../jobs { Job }
import ../limits { Limits }
import ../page_steps { choose_file, enter, figures, open_with, store_sheet, stored_sheet }
import ../sheet { Sheet }
import ../small_bus { sheet_of, small_sheet }

with test_tabs

test "the list shows each job as it was entered" {
  tab = open_with(small_sheet())
  expect tab.texts(css(".job .name")) == ["Major", "Oil", "Brakes"]
  expect tab.texts(css(".job .price")) == ["$1,000", "$200", "$300"]
  expect tab.texts(css(".job small"))
    == ["10 mo", "9,000 mi or 800 h · in Major", "15,000 mi or 12 mo"]
}

test "a first job is converted to days as it's typed, and then planned" {
  tab = open_with(sheet_of([]))
  expect tab.is_visible("No jobs yet")
  tab.click("Add a job")
  tab.type("Job name", "Oil")
  tab.type("Miles", "99")
  expect tab.texts(css(".in-days")) == ["Under a day", "", ""]
  tab.type("Miles", "9,000")
  tab.type("Months", "3")
  expect tab.texts(css(".in-days")) == ["90 days", "", "89 days, first"]
  tab.type("Engine hours", "735")
  expect tab.texts(css(".in-days")) == ["90 days", "73 days, first", "89 days"]
  enter(tab, "Price", "200")
  expect tab.count(role(:dialog)) == 0
  expect figures(tab) == ["73 days", "$1,500", "$0", "$0"]
}

test "a half-filled form says what's missing, and Cancel leaves no trace" {
  tab = open_with(small_sheet())
  tab.click("Add a job")
  expect tab.count(css("[aria-invalid=true]")) == 0
  enter(tab, "Job name", "Wipers")
  expect tab.name_of(css("[aria-invalid=true]")) == "Miles"
  expect tab.is_visible("Enter at least one limit.") and tab.is_focused("Miles")
  tab.type("Miles", "5000")
  expect not tab.is_visible("Enter at least one limit.")
  enter(tab, "Months", "1.5")
  expect tab.is_visible("A limit is a whole number, from 1 to 9,999,999.")
    and tab.is_focused("Months")

  tab.click("Cancel")
  expect tab.count(css(".job")) == 3 and tab.is_disabled("Undo")
  tab.click("Add a job")
  expect tab.value("Job name") == ""
}

test "including a job in a larger one stops it being charged twice" {
  tab = open_with(small_sheet())
  tab.click("Change Brakes")
  tab.type("Included in", "Major")
  tab.click("Save job")

  // One $300 charge goes from every 300 days.
  expect figures(tab)[1] == "$2,798"
  tab.click("Change Major")
  expect tab.is_visible("This price also covers: Oil, Brakes.")
}

test "a new job can be included in one that's there" {
  tab = open_with(small_sheet())
  tab.click("Add a job")
  tab.type("Job name", "Pads")
  tab.type("Months", "6")
  tab.type("Included in", "Brakes")
  enter(tab, "Price", "30")
  expect tab.texts(css(".job small"))[3] == "6 mo · in Brakes"
}

test "a job can't be included in a cheaper one" {
  tab = open_with(small_sheet())
  tab.click("Change Major")
  tab.type("Included in", "Oil")
  tab.click("Save job")
  expect tab.is_visible("Oil ($200) has to cost more than Major ($1,000), which it includes.")
}

test "a removed job can be put back, until something else is changed" {
  tab = open_with(small_sheet())
  tab.click("Change Major")
  tab.click("Remove job")
  expect tab.texts(css(".job small")) == ["9,000 mi or 800 h", "15,000 mi or 12 mo"]
  tab.click("Undo that")
  expect figures(tab)[1] == "$3,163"

  tab.click("Change Oil")
  tab.click("Remove job")
  expect tab.is_visible("Removed Oil.")
  enter(tab, "Miles a day", "90")
  expect not tab.is_visible("Removed Oil.")
}

test "a large service still covers what a removed job included" {
  tab = open_with(sheet_of([
    Job { id: 1, name: "Major", limits: Limits { months: 6 }, price: 1000 },
    Job { id: 2, name: "Minor", limits: Limits { months: 6 }, price: 400, included_in: 1 },
    Job { id: 3, name: "Oil", limits: Limits { months: 6 }, price: 200, included_in: 2 },
  ]))

  tab.click("Change Minor")
  tab.click("Remove job")
  expect tab.texts(css(".job small")) == ["6 mo", "6 mo · in Major"]
  expect tab.texts(css(".service dd")) == ["$1,000", "included", "$100", "$1,100"]
}

test "two tabs can each add a job at the same time" {
  first = open_with(small_sheet())
  second = open_tab("/")
  for (tab, name) in [(first, "Wipers"), (second, "Belts")] {
    tab.click("Add a job")
    tab.type("Job name", name)
    tab.type("Months", "6")
    tab.type("Price", "30")
  }

  first.click("Save job")
  second.click("Save job")
  expect first.texts(css(".job .name")) == ["Major", "Oil", "Brakes", "Wipers", "Belts"]
}

test "a form that was left open can't overwrite a job that has changed since" {
  first = open_with(small_sheet())
  first.click("Change Brakes")
  expect first.is_visible("Remove job")
  second = open_tab("/")
  second.click("New bus")
  second.click("Example: School bus")
  second.click("Replace it")

  first.click("Save job")
  expect first.is_visible("This job has changed elsewhere. Cancel, and look again.")
  expect not first.is_visible("Remove job")
  expect second.texts(css(".job .name"))[2] == "Oil and filter"
}

test "a form that was left open is saved onto another bus that has that very job" {
  first = open_with(small_sheet())
  first.click("Change Brakes")
  second = open_tab("/")
  choose_file(second, "bus-10.json", json.encode(small_sheet()).replace("Bus 9", "Bus 10"))
  second.click("Replace it")

  enter(first, "Price", "350")
  expect second.value("Bus name") == "Bus 10" and second.texts(css(".job .price"))[2] == "$350"
}

// Another tab has removed Brakes, and added a job that took its id.
fn with_paint_for_brakes() -> Sheet {
  paint = Job { id: 3, name: "Paint", limits: Limits { months: 6 }, price: 300 }
  sheet_of(small_sheet().jobs.all[..2].list() + [paint])
}

test "a form that was left open can't put a job inside one that took its choice's id" {
  tab = open_with(small_sheet())
  tab.click("Change Oil")
  tab.type("Included in", "Brakes")
  store_sheet(tab, with_paint_for_brakes())
  tab.click("Save job")
  expect tab.texts(css(".job small"))[1] == "9,000 mi or 800 h · in Major"
  expect tab.is_visible("That job has been removed or renamed. Choose again.")
}

test "Remove job can't take a job that has the same id, before the page has heard of it" {
  tab = open_with(small_sheet())
  tab.click("Change Brakes")
  store_sheet(tab, with_paint_for_brakes(), is_heard: false)
  tab.click("Remove job")
  expect tab.texts(css(".job .name")) == ["Major", "Oil", "Paint"]
}

// The name of the job that this one is included in, in the saved sheet.
fn larger_name(sheet: Sheet, name: Str) -> Text? {
  job = try sheet.jobs.all.first_where(it => it.name == name)
  sheet.jobs.around(job)?.name
}

test "whatever another tab has done, a form only acts on the jobs that it showed" {
  tab = open_with(small_sheet())
  tab.click("Change Oil")
  tab.type("Included in", "Brakes")

  // One job is repriced, or gives its id to another, or is removed.
  id = each(1, 2, 3)
  var elsewhere = small_sheet()
  job = elsewhere.jobs.get(id) else panic("there's such a job")
  match each("reprice", "replace", "remove") {
    "reprice" => elsewhere.jobs.put(Job { ..job, price: job.price + 1 })
    "replace" => elsewhere.jobs.put(Job { ..job, name: "Paint" })
    else => elsewhere.jobs.remove(id)
  }

  store_sheet(tab, elsewhere, is_heard: each(true, false))
  button = each("Save job", "Remove job")
  if tab.is_visible(button) { tab.click(button) }

  // It goes through if Oil is as it was, and Brakes is still there to be saved into.
  saved = stored_sheet(tab)
  is_oil_as_shown = elsewhere.jobs.get(2) == small_sheet().jobs.get(2)
  if is_oil_as_shown and button == "Remove job" {
    expect saved.jobs.all == elsewhere.jobs.all.filter(it => it.name != "Oil")
  } else if is_oil_as_shown and elsewhere.jobs.all.any(it => it.name == "Brakes") {
    expect larger_name(saved, "Oil") == "Brakes"
  } else {
    expect saved == elsewhere and tab.count(role(:dialog)) == 1
  }
}
