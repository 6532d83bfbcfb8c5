import ./diary { coming_visits }
import ./jobs { Job }
import ./limits { Limits }
import ./samples { on, planned }
import ./small_bus { sheet_of }

test "the spreadsheet reads back whole, whatever the jobs are called" {
  name = each("Oil, \"5W\"\nand filter", "=1+1", "007", "Öl")
  sheet = sheet_of([Job { id: 1, name, limits: Limits { months: 6 }, price: 1234.50 }])
  today = on("2027-03-01")
  text = as_spreadsheet(coming_visits(planned(sheet), today, today))
  rows = csv.rows(text, ',')
  expect rows.all(row => not row[3].starts_with("="))
  expect rows.map(row => row.map(cell => csv.unescape_formula(cell))) == [
    ["Date", "Service", "Bill", "Jobs"],
    ["2027-03-01", "A", "1334.50", name],
    ["2027-08-29", "A", "1334.50", name],
    ["2028-02-26", "A", "1334.50", name],
  ]
}
