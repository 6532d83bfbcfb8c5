import test_tabs { css }
import ../jobs { Job }
import ../limits { Limits }
import ../page_steps { open_with }
import ../small_bus { sheet_of, small_sheet }

with test_tabs

test "each job's lost life is priced, the dearest first" {
  tab = open_with(small_sheet())
  expect tab.texts(css(".life .name")) == ["Oil", "Major", "Brakes"]
  expect tab.texts(css(".life .limit"))
    == ["800 h → 80 days", "10 mo → 303 days", "15,000 mi → 150 days"]
  expect tab.texts(css(".life .done")) == ["75 days A", "300 days C", "150 days B"]
  expect tab.texts(css(".life .percent")) == ["93%", "99%", "100%"]
  expect tab.count(css(".gauge i[style*='93%']")) == 1

  // The oil loses 5/80 of $200 every 75 days, and the major service 3/303 of its own $800.
  expect tab.texts(css(".life .waste")) == ["$61", "$10", "$0"]

  tab.click(css(".life th button", text: "Done every"))
  expect tab.texts(css(".life .name")) == ["Oil", "Brakes", "Major"]
}

test "a limit that's over twenty years away is shown as capped" {
  tab = open_with(sheet_of([
    Job { id: 1, name: "Frame", limits: Limits { months: 600 }, price: 5 },
  ]))
  expect tab.texts(css(".life .limit")) == ["20-year cap → 7,300 days"]
}

test "a full list of jobs is shown whole, even after sorting" {
  jobs =
    List.filled_by(100, id => Job { id, name: "Job {id}", limits: Limits { months: 6 }, price: 5 })
  tab = open_with(sheet_of(jobs))
  tab.click(css(".life th button", text: "Job"))
  expect tab.count(css(".life .name")) == 100
}
