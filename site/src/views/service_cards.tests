import test_tabs { css }
import ../small_bus { open_with, small_sheet }

with test_tabs

test "each service has its bill, and the largest doesn't charge for the oil that it includes" {
  tab = open_with(small_sheet())
  expect tab.texts(css(".service h3")) == ["A service", "B service", "C service"]
  expect tab.texts(css(".service header p")) == [
    "Due every 75 days · 2 of 4 visits",
    "Due every 150 days · 1 of 4 visits",
    "Due every 300 days · 1 of 4 visits",
  ]

  expect tab.texts(css(".service .own dt")) == ["Oil", "Brakes", "Major"]
  expect tab.texts(css(".service.rung-0 dd")) == ["$200", "$100", "$300"]
  expect tab.texts(css(".service.rung-1 dd")) == ["$300", "$200", "$100", "$600"]
  expect tab.texts(css(".service.rung-2 dt"))
    == ["Major", "Brakes", "Oil", "Time off the road", "Total"]
  expect tab.texts(css(".service.rung-2 dd")) == ["$1,000", "$300", "included", "$100", "$1,400"]
}
