test "numbers are read as people write them" {
  expect read_whole(" 12,500 ") == 12_500
  expect read_whole("1,200,000.0") == 1_200_000
  expect read_price("$1,250.5") == Price.of(1250.50)
  expect read_price("0") == Price.of(0)
}

test "text that might mean something else is refused" {
  expect read_price(each("", "$", "7,5", "0,500", "1,2345", ",500", "1.234", "1.2.3", "-5", "ten"))
    is none
  expect read_whole("1.5") is none
}

test "a price reads back from its field" (price: Price) {
  expect read_price(write_price(price)) == price
}

test "a bus's figures read back from their fields" (bus: Bus, field: BusField) {
  expect field.entered(bus, field.text(bus)) == bus
}
