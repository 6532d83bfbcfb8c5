// Starts a bus's dates, from a day or from its service record, and reads back what's listed.
import test_tabs { BrowserTab, css, open_tab, wait }
import ../examples { Example }
import ../page_steps { open_with }
import ../small_bus { small_sheet }
import ../words

// Each pair is a field's label and what's typed there.
pub fn save_record(tab: BrowserTab, typed: [(Str, Str)]) {
  tab.click("Already in service")
  for (field, text) in typed { tab.type(field, text) }
  tab.click("Save the record")
}

pub fn open_bus_9() -> BrowserTab {
  tab = open_with(small_sheet())
  save_record(tab, [
    ("Major's last date", "2026-12-01"),
    ("Oil's last date", "2027-02-01"),
    ("Brakes' last date", "2026-10-15"),
  ])

  tab
}

// The city example, with one last date for Engine service and another for the other jobs.
pub fn open_city(engine_service: Str, others: Str) -> BrowserTab {
  tab = open_tab("/")
  tab.click("Already in service")
  for job in Example.city.sheet().jobs.all {
    tab.type(
      "{words.possessive(job.name)} last date",
      if job.name == "Engine service" { engine_service } else { others },
    )
  }

  tab.click("Save the record")
  tab
}

pub fn last_done(tab: BrowserTab) -> List<Text> { tab.texts(css(".last-done")) }

// For example, "Apr 22, 2027 hours" for each job.
pub fn dues(tab: BrowserTab) -> List<Text> {
  (days, reasons) = (tab.texts(css(".due-day")), tab.texts(css(".dues .reason")))
  List.filled_by(days.size, i => "{days[i]} {reasons[i]}")
}

// For example, "Mar 14, 2027 B $600" for each visit.
pub fn visits(tab: BrowserTab) -> List<Text> {
  (dates, bills) = (tab.texts(css(".date")), tab.texts(css(".diary .bill")))
  letters = tab.texts(css(".diary .letter"))
  List.filled_by(dates.size, i => "{dates[i].cut_text(", ").1 else ""} {letters[i]} {bills[i]}")
}

// Whether all that's said of each visit is inside the table's box, with nothing cut off or to
// scroll to.
pub fn visits_fit(tab: BrowserTab) -> Bool {
  box = tab.bounding_box(css(".visits"))
  parts = tab.bounding_boxes(css(".visits :is(.date, .letter, .jobs, .catch-up, .bill)"))
  not tab.overflows_horizontally(css("html, .visits, .visits td"))
    and parts.all(part => box.x <= part.x and part.x + part.width <= box.x + box.width)
}

// The small bus, so many days after its dates were set.
pub fn open_after(days: Int) -> BrowserTab {
  tab = open_with(small_sheet())
  tab.click("Set the dates")
  tab.close()
  wait(24h * days)
  open_tab("/")
}
