import test_tabs { css, open_tab }

with test_tabs

test "a first visit shows an example's plan" {
  expect open_tab("/").texts(css(".summary h2")) == ["11.4 visits a year, instead of 35.2"]
}
