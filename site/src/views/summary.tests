import test_tabs { css }
import ../examples { Example }
import ../page_steps { figures, open_with }
import ../sheet { Sheet }
import ../small_bus { small_sheet }
import ../workload { Bus }

with test_tabs

test "the summary has the figures that were worked out by hand" {
  tab = open_with(small_sheet())

  // Without a ladder there are 299 visits in 15,150 days, and the jobs cost $2,657 a year.
  expect tab.texts(css(".summary h2")) == ["4.9 visits a year, instead of 7.2"]
  expect figures(tab) == ["75 days", "$3,163", "$70", "$215"]
  expect tab.texts(css(".summary dt")).last() == "Saving"
  expect tab.texts(css(".summary .note")) == [
    "the cheapest one tried",
    "$487 of it is time off the road",
    "a year, on jobs done early",
    "a year, against $3,378 with no ladder",
  ]
}

test "the roads have a stop for each visit of the first year" {
  tab = open_with(small_sheet())
  expect tab.count(css(".stop")) == 10
  expect tab.is_visible("6 visits in the first year")
    and tab.is_visible("4 visits in the first year")
  for day in [80, 150, 160, 240, 300, 303] {
    expect tab.count(css(".stop[data-tip='Day {day}']")) == 1
  }

  expect tab.texts(css(".stop b")) == ["A", "B", "A", "C"]
  expect (tab.attribute(css(".stop.rung-1"), "style") else "").contains("left: 41.09")
  expect (tab.attribute(css(".stop[data-tip='Day 80']"), "style") else "").contains("left: 21.91")
}

test "a ladder that costs more than it saves says so" {
  tab = open_with(Sheet { ..small_sheet(), bus: Bus { ..small_sheet().bus, visit_cost: 0 } })
  expect tab.texts(css(".summary dt")).last() == "Extra cost"
  expect figures(tab) == ["75 days", "$2,677", "$70", "$20"]
}

test "the days of the visits with no ladder can be read without a mouse" {
  tab = open_with(small_sheet())
  tab.press_in(css(".summary summary"), "enter")
  expect tab.texts(css(".days dd"))[0] == "80, 150, 160, 240, 300, 303"
}

test "whatever a stop's tooltip says, the keyboard can find out too" {
  tab = open_with(each(Example.school.sheet(), Sheet { ..small_sheet(), base: 12 }))
  tab.press_in(css(".summary summary"), "enter")
  lists = tab.texts(css(".days dd"))
  for road in 0..2 {
    stops = ".roads figure:nth-of-type({road + 1}) .stop"
    tips = List.filled_by(tab.count(css(stops)), i => {
      tab.attribute(css("{stops}:nth-of-type({i + 1})"), "data-tip") else panic("it has a tooltip")
    })

    brief = tips.map(tip => tip.replace("Day ", "").replace(":", "").replace(" service", ""))
    expect lists.get(road) == brief.join(", ")
  }
}
