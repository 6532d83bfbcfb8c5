import test_tabs { css }
import ../jobs { Job }
import ../limits { Limits }
import ../small_bus { open_with, sheet_of, small_sheet }

with test_tabs

test "each service has its bill, and the largest doesn't charge for the oil that it includes" {
  tab = open_with(small_sheet())
  expect tab.texts(css(".service h3")) == ["A service", "B service", "C service"]
  expect tab.texts(css(".service header p")) == [
    "Due every 75 days", "2 of 4 visits",
    "Due every 150 days", "1 of 4 visits",
    "Due every 300 days", "1 of 4 visits",
  ]

  expect tab.count(css(".bargain")) == 0
  expect tab.texts(css(".service .own dt")) == ["Oil", "Brakes", "Major"]
  expect tab.texts(css(".service.rung-0 dd")) == ["$200", "$100", "$300"]
  expect tab.texts(css(".service.rung-1 dd")) == ["$300", "$200", "$100", "$600"]
  expect tab.texts(css(".service.rung-2 dt"))
    == ["Major", "Brakes", "Oil", "Time off the road", "Total"]
  expect tab.texts(css(".service.rung-2 dd")) == ["$1,000", "$300", "included", "$100", "$1,400"]
}

test "a package that's cheaper than the jobs in it is pointed out" {
  tab = open_with(sheet_of([
    Job { id: 1, name: "Package", limits: Limits { months: 12 }, price: 400 },
    Job { id: 2, name: "Oil", limits: Limits { miles: 7300 }, price: 300, included_in: 1 },
    Job { id: 3, name: "Filter", limits: Limits { miles: 7300 }, price: 200, included_in: 1 },
    Job { id: 4, name: "Brakes", limits: Limits { months: 12 }, price: 2000 },
  ]))

  expect tab.texts(css(".bargain")) == [
    "Package costs $400, but the A service pays $500 for jobs that it includes. Shorten its limit "
      + "to 73 days to have it done in their place.",
  ]
}

test "a package is pointed out even when it's already done at every visit" {
  tab = open_with(sheet_of([
    Job { id: 1, name: "Package", limits: Limits { months: 12 }, price: 310 },
    Job { id: 2, name: "Oil", limits: Limits { miles: 7300 }, price: 300, included_in: 1 },
    Job { id: 3, name: "Filter", limits: Limits { miles: 7300 }, price: 200, included_in: 1 },
    Job { id: 4, name: "Brakes", limits: Limits { months: 12 }, price: 150 },
  ]))

  expect tab.texts(css(".service h3")) == ["A service"]
  expect tab.texts(css(".bargain")) == [
    "Package costs $310, but it includes $500 of jobs that fall due sooner. Shortening its limit "
      + "may give a cheaper ladder.",
  ]
}
