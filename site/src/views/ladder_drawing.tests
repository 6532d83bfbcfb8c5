import test_tabs { BrowserTab, css }
import ../jobs { Job }
import ../limits { Limits }
import ../page_steps { enter, open_with }
import ../small_bus { sheet_of, small_sheet }

with test_tabs

// One job's row, with # where it's charged, o where it's included and a dot where it isn't done.
fn row(tab: BrowserTab, rung: Int, visits: Int) -> Text {
  List
    .filled_by(visits, i => {
      block = ".ladder .rung.rung-{rung} .track > :nth-child({i + 1}) .block"
      if tab.count(css(block)) == 0 {
        "."
      } else if tab.count(css("{block}.included")) == 0 {
        "#"
      } else {
        "o"
      }
    })
    .join("")
}

test "the drawing has each job at each visit that does it" {
  tab = open_with(small_sheet())
  expect tab.has_text(css(".cycle"), "4 visits in 300 days")
  expect tab.texts(css(".job-name")) == ["Major", "Brakes", "Oil"]
  expect tab.texts(css(".interval strong")) == ["300 days", "150 days", "75 days"]
  expect tab.texts(css(".interval small")) == ["4 × base", "2 × base", "1 × base"]
  expect [row(tab, 2, 4), row(tab, 1, 4), row(tab, 0, 4)] == ["...#", ".#.#", "###o"]
  expect tab.attribute(css(".ladder .included"), "data-tip") == "Oil, day 300: included"
  expect tab.attribute(css(".rung.rung-2 .block"), "data-tip") == "Major, day 300: $1,000"

  expect tab.texts(css(".visit .letter")) == ["A", "B", "A", "C"]
  expect tab.texts(css(".visit-day")) == ["75", "150", "225", "300"]
  expect tab.texts(css(".visit .visit-bill")) == ["$300", "$600", "$300", "$1,400"]
}

test "a long ladder is drawn in parts, and comes back to its start when it shortens" {
  tab = open_with(sheet_of([
    Job { id: 1, name: "Wash", limits: Limits { miles: 1000 }, price: 5 },
    Job { id: 2, name: "Belts", limits: Limits { hours: 7500 }, price: 5000 },
  ]))

  expect tab.has_text(css(".cycle"), "75 visits in 750 days")
  expect tab.count(css(".ladder .block")) == 72
  expect tab.is_visible("This part runs from day 10 to day 720.")
  tab.click(css("nav[aria-label='Parts of the ladder'] button", text: "2"))
  expect tab.texts(css(".visit-day")) == ["730", "740", "750"]
  expect row(tab, 1, 3) == "..#"

  enter(tab, "Miles a day", "4")
  expect tab.texts(css(".visit-day")) == ["250", "500", "750"]
}
