// How figures are written on the page.
import ./jobs { Money }
import ./limits { Limits, Meter }

pub fn dollars(whole: Int) -> Text { "${whole.with_commas()}" }

// The cents are left out when there are none.
pub fn price(money: Money) -> Text {
  if money.units % 100 == 0 { dollars(money.units / 100) } else { "${money.text().with_commas()}" }
}

pub fn days(count: Int) -> Text { count.with_noun("day", "days") }

pub fn every_so_often(interval: Int) -> Text {
  if interval == 1 { "every day" } else { "every {days(interval)}" }
}

// A rare visit gets a second decimal, so that it doesn't read as none at all.
pub fn visit_count(count: F64) -> Text {
  count.to_fixed(if count < 1.0 { 2 } else { 1 }).without_trailing_zeros()
}

pub fn visits(count: F64) -> Text {
  if visit_count(count) == "1" { "1 visit" } else { "{visit_count(count)} visits" }
}

// Services are lettered from the smallest. Each is twice as long or more, so there are at most 13.
pub fn letter(rung: Size) -> Text { "{Char(u8('A' + rung))}" }

pub fn limit(amount: Int, meter: Meter) -> Text { "{amount.with_commas()} {meter.unit}" }

// For example, "6,000 mi or 3 mo".
pub fn all_limits(limits: Limits) -> Text {
  Meter.all.filter_map(meter => limits.on(meter).map(amount => limit(amount, meter))).join(" or ")
}

pub fn possessive(name: Str) -> Text {
  if name.ends_with("s") { "{name}'" } else { "{name}'s" }
}

// A bus's name as the start of a file's name.
pub fn file_stem(name: Str) -> Text {
  var plain = ""
  for byte in name.lower_ascii().bytes {
    plain.push(if byte is 'a'..='z' | '0'..='9' { byte } else { ' ' })
  }

  if plain.is_blank() { "bus" } else { plain.words().list().join("-") }
}

expect file_stem(" No. 7/B ") == "no-7-b" and file_stem("") == "bus"
expect price(1234) == "$1,234" and price(1234.5) == "$1,234.50"

expect [10.0, 1.04, 11.46, 0.05].map(visits)
  == ["10 visits", "1 visit", "11.5 visits", "0.05 visits"]

expect all_limits(Limits { miles: 6000, months: 3 }) == "6,000 mi or 3 mo"
