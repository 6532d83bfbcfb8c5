// A small bus for the page tests, with figures that can be worked out by hand.
//
// It does 100 miles and 10 hours a day, and a visit costs $100.
//
//   Job       Limit            Price                 On the cheapest ladder
//   Oil       80 days (hours)  $200, part of Major   every 75 days, an A service
//   Brakes    150 days (miles) $300                  every 150 days, a B service
//   Major     303 days (10 mo) $1,000                every 300 days, a C service
//
// So in 300 days there are four visits, whose bills are $300, $600, $300 and $1,400.
import ./jobs { Job, Jobs }
import ./limits { Limits, Usage }
import ./sheet { Sheet }
import ./workload { Bus }

pub fn sheet_of(list: [Job]) -> Sheet {
  var jobs = Jobs()
  for job in list {
    jobs.put(job) catch _ { panic("the prices are out of order") }
  }

  usage = Usage { miles_a_day: 100, hours_a_day: 10, days_a_week: 7 }
  Sheet { bus: Bus { name: "Bus 9", usage, visit_cost: 100 }, jobs }
}

pub fn small_sheet() -> Sheet {
  sheet_of([
    Job { id: 1, name: "Major", limits: Limits { months: 10 }, price: 1000 },
    Job {
      id: 2,
      name: "Oil",
      limits: Limits { miles: 9000, hours: 800 },
      price: 200,
      included_in: 1,
    },
    Job { id: 3, name: "Brakes", limits: Limits { miles: 15_000, months: 12 }, price: 300 },
  ])
}
