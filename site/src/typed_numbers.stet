// Reads the numbers that a mechanic types.
import ./jobs { Money, Price }
import ./limits { Amount, DaysAWeek, HoursADay, MilesADay }
import ./workload { Bus }

// Commas are taken only between thousands, so that "7,5" is refused and not read as 75.
fn read_amount(typed: Str) -> Amount? {
  (whole, fraction) = typed.trim().cut('.')
  groups = whole.split(',').list()
  is_grouped = 1 <= groups[0].size <= 3 and groups[1..].all(group => group.size == 3)
  if groups.size > 1 and (not is_grouped or whole.starts_with("0")) { return none }

  Amount.read(groups.join("") + (fraction.map(digits => ".{digits}") else ""))
}

pub fn read_whole(typed: Str) -> Int? {
  amount = try read_amount(typed)
  if amount.units % 100 == 0 { amount.units / 100 } else { none }
}

pub fn read_price(typed: Str) -> Price? {
  amount = try read_amount(typed.trim().strip_prefix("$") else typed)
  Price.of(Money.units(amount.units))
}

// A price as it's shown in a field.
pub fn write_price(price: Price) -> Text { price.text().with_commas().replace(".00", "") }

pub const price_advice = "Enter dollars, from 0 to 9,999,999."

pub table BusField | label: Str              | unit: Str | advice: Str {
  miles_a_day      | "Miles a day"           | "mi"      | "Enter miles, from 0.01 to 2,400."
  hours_a_day      | "Engine hours a day"    | "h"       | "Enter hours, from 0.01 to 24."
  days_a_week      | "Days it runs a week"   | "days"    | "Enter whole days, from 1 to 7."
  visit_cost       | "Off-road cost a visit" | "$"       | price_advice
}

pub fn BusField.text(self, bus: Bus) -> Text {
  match self {
    :miles_a_day => bus.usage.miles_a_day.text().without_trailing_zeros()
    :hours_a_day => bus.usage.hours_a_day.text().without_trailing_zeros()
    :days_a_week => "{bus.usage.days_a_week}"
    :visit_cost => write_price(bus.visit_cost)
  }
}

// The bus with this field changed, or none if what was typed won't do.
pub fn BusField.entered(self, take bus: Bus, typed: Str) -> Bus? {
  match self {
    :miles_a_day => bus.usage.miles_a_day = try MilesADay.of(try read_amount(typed))
    :hours_a_day => bus.usage.hours_a_day = try HoursADay.of(try read_amount(typed))
    :days_a_week => bus.usage.days_a_week = try DaysAWeek.of(try read_whole(typed))
    :visit_cost => bus.visit_cost = try read_price(typed)
  }

  bus
}
