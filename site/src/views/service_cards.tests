import test_tabs { BrowserTab, css, open_tab }
import ../jobs { Job }
import ../limits { Limits }
import ../page_steps { enter, figures, open_with }
import ../small_bus { sheet_of, small_sheet }
import ./diary_steps { open_city }

with test_tabs

test "each service has its bill, and the largest doesn't charge for the oil that it includes" {
  tab = open_with(small_sheet())
  expect tab.texts(css(".service h3")) == ["A service", "B service", "C service"]
  expect tab.texts(css(".service header p")) == [
    "Due every 75 days",
    "or 7,500 mi or 750 h, whichever comes first",
    "2 of 4 visits",
    "Due every 150 days",
    "or 15,000 mi or 1,500 h, whichever comes first",
    "1 of 4 visits",
    "Due every 300 days",
    "or 30,000 mi or 3,000 h, whichever comes first",
    "1 of 4 visits",
  ]

  expect tab.count(css(".bargain")) == 0
  expect tab.texts(css(".service .own dt")) == ["Oil", "Brakes", "Major"]
  expect tab.texts(css(".service.rung-0 dd")) == ["$200", "$100", "$300"]
  expect tab.texts(css(".service.rung-1 dd")) == ["$300", "$200", "$100", "$600"]
  expect tab.texts(css(".service.rung-2 dt"))
    == ["Major", "Brakes", "Oil", "Time off the road", "Total"]
  expect tab.texts(css(".service.rung-2 dd")) == ["$1,000", "$300", "included", "$100", "$1,400"]
}

test "a package that's cheaper than the jobs in it is pointed out" {
  tab = open_with(sheet_of([
    Job { id: 1, name: "Package", limits: Limits { months: 12 }, price: 400 },
    Job { id: 2, name: "Oil", limits: Limits { miles: 7300 }, price: 300, included_in: 1 },
    Job { id: 3, name: "Filter", limits: Limits { miles: 7300 }, price: 200, included_in: 1 },
    Job { id: 4, name: "Brakes", limits: Limits { months: 12 }, price: 2000 },
  ]))

  expect tab.texts(css(".bargain")) == [
    "Package costs $400, but the A service pays $500 for jobs that it includes. Shorten its limit "
      + "to 73 days to have it done in their place.",
  ]
}

test "a package is pointed out even when it's already done at every visit" {
  tab = open_with(sheet_of([
    Job { id: 1, name: "Package", limits: Limits { months: 12 }, price: 310 },
    Job { id: 2, name: "Oil", limits: Limits { miles: 7300 }, price: 300, included_in: 1 },
    Job { id: 3, name: "Filter", limits: Limits { miles: 7300 }, price: 200, included_in: 1 },
    Job { id: 4, name: "Brakes", limits: Limits { months: 12 }, price: 150 },
  ]))

  expect tab.texts(css(".service h3")) == ["A service"]
  expect tab.texts(css(".bargain")) == [
    "Package costs $310, but it includes $500 of jobs that fall due sooner. Shortening its limit "
      + "may give a cheaper ladder.",
  ]
}

// For example, "Due every 32 days" for each card.
fn days(tab: BrowserTab) -> List<Text> { tab.texts(css(".service h3 + p")) }

fn call_ins(tab: BrowserTab) -> List<Text> { tab.texts(css(".call-in")) }

const city_call_ins: List<Text> = [
  "or 5,000 mi or 425 h, whichever comes first",
  "or 10,000 mi or 850 h, whichever comes first",
  "or 20,000 mi or 1,700 h, whichever comes first",
  "or 60,000 mi or 5,100 h, whichever comes first",
]

test "each card has its miles and hours, on the screen and on paper" {
  tab = open_tab("/")
  tab.set_printing(each(false, true))
  expect days(tab)[0] == "Due every 32 days" and call_ins(tab) == city_call_ins
  expect figures(tab)[1] == "$14,058"
}

test "the miles and hours follow a change of base, and its Undo" {
  tab = open_tab("/")
  enter(tab, "Base interval", "30")
  expect call_ins(tab)[0] == "or 5,000 mi or 400 h, whichever comes first"
  expect call_ins(tab)[3] == "or 60,000 mi or 4,800 h, whichever comes first"
  tab.click("Undo")
  expect call_ins(tab) == city_call_ins
}

test "days off add no miles or hours" {
  tab = open_with(small_sheet())
  enter(tab, "Days it runs a week", "5")
  expect days(tab)[..2] == ["Due every 105 days", "Due every 210 days"]
  expect call_ins(tab)[..2] == [
    "or 7,500 mi or 750 h, whichever comes first",
    "or 15,000 mi or 1,500 h, whichever comes first",
  ]
}

test "A's figure is rounded first, and the larger services are multiples of it" {
  tab = open_with(small_sheet())
  enter(tab, "Miles a day", "85")
  enter(tab, "Base interval", "50")
  expect call_ins(tab) == [
    "or 4,500 mi or 500 h, whichever comes first",
    "or 13,500 mi or 1,500 h, whichever comes first",
    "or 27,000 mi or 3,000 h, whichever comes first",
  ]
}

test "a short base's figures aren't rounded" {
  tab = open_with(small_sheet())
  enter(tab, "Base interval", "2")
  expect call_ins(tab) == [
    "or 200 mi or 20 h, whichever comes first",
    "or 15,000 mi or 1,500 h, whichever comes first",
    "or 30,000 mi or 3,000 h, whichever comes first",
  ]
}

test "a meter that no job has a limit on is left off, and with neither there's no line" {
  tab = open_with(small_sheet())
  tab.click("Change Oil")
  tab.click("Remove job")
  expect days(tab)[0] == "Due every 150 days"
  expect call_ins(tab)
    == ["or 15,000 mi, whichever comes first", "or 30,000 mi, whichever comes first"]

  tab.click("Change Brakes")
  tab.click("Remove job")
  expect tab.texts(css(".service header p")) == ["Due every 303 days", "1 of 1 visit"]
}

test "a service record doesn't alter the miles and hours" {
  expect call_ins(open_city("2026-02-20", "2027-02-15")) == city_call_ins
}

test "a card doesn't call the bus in after a job's limit" {
  // The nearest round figure to 79 days' use is 800 hours.
  tab = open_with(sheet_of([Job { id: 1, name: "Oil", limits: Limits { hours: 790 }, price: 200 }]))
  expect days(tab) == ["Due every 79 days"] and call_ins(tab) == ["or 775 h, whichever comes first"]
}

test "the page explains the miles and hours" {
  tab = open_tab("/")
  tab.click("How this is worked out")
  expect tab.has_text(css(".method"), "rounded to the nearest 500 miles or 25 hours")
}
