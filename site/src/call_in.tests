import ./jobs { Job }
import ./limits { DaysAWeek, HoursADay, Limit, Limits, MilesADay }
import ./samples { ladder_of }
import ./small_bus { sheet_of }
import ./workload { Bus, Workload }

// `steps` says how many times as long each rung is as the one below.
fn ladder_for(usage: Usage, all_limits: [Limits], base: Interval, steps: [Int]) -> Ladder {
  sheet = sheet_of(List.filled_by(all_limits.size, id => Job {
    id,
    name: "Job {id}",
    limits: all_limits[id],
    price: 100,
  }))

  work = Workload(Bus { ..sheet.bus, usage }, sheet.jobs) catch _ { panic("there's no ladder") }
  ladder_of(work, base, steps)
}

fn daily(miles: MilesADay, hours: HoursADay, days_a_week: DaysAWeek = 7) -> Usage {
  Usage { miles_a_day: miles, hours_a_day: hours, days_a_week }
}

// Each service's figure, from A up. It's empty if the gauge is left off.
fn figures(ladder: Ladder, gauge: Gauge) -> List<Int> {
  ladder.rungs.days.filter_map(interval => call_in_at(ladder, interval, gauge))
}

// A's miles and hours, where no limit is near.
fn unhindered(usage: Usage, base: Interval) -> (Int?, Int?) {
  ladder = ladder_for(usage, [Limits { miles: 9_999_999, hours: 9_999_999 }], base, [])
  (call_in_at(ladder, base, :miles), call_in_at(ladder, base, :hours))
}

test "A's figure is the nearest 500 miles or 25 hours, and a half goes up" {
  expect unhindered(daily(85, 1.25), 50) == (some(4500), some(75))
  expect unhindered(daily(84.99, 1.24), 50) == (some(4000), some(50))
  expect unhindered(daily(100, 10, days_a_week: 5), 10) == (some(500), some(75))
}

test "under 500 miles or 25 hours it only loses its fraction, and at 0 it's left off" {
  expect unhindered(daily(499.99, 12.49), 1) == (some(499), some(12))
  expect unhindered(daily(250, 12.49), 2) == (some(500), some(24))
  expect unhindered(daily(1, 0.99), 1) == (some(1), none)
  expect unhindered(daily(6.99, 7, days_a_week: 1), 1) == (none, some(1))
}

test "a figure of 0 is left off the larger services too" {
  ladder = ladder_for(daily(100, 0.5), [Limits { miles: 100 }, Limits { hours: 50 }], 1, [100])
  expect figures(ladder, :miles) == [100, 10_000] and figures(ladder, :hours).is_empty()
}

test "a figure is rounded up as far as a job's limit, and never past it" {
  (limit, expected) = each((4250, 4000), (4499, 4000), (4500, 4500))
  ladder = ladder_for(daily(85, 9.9), [Limits { miles: Limit(limit), hours: 500 }], 50, [])
  expect figures(ladder, :miles) == [expected] and figures(ladder, :hours) == [500]
}

test "a larger service's limit brings every figure down, on that meter alone" {
  // At 500 hours for A, the second job would wait for 1,500.
  all_limits = [Limits { miles: 4500 }, Limits { hours: 1499 }]
  ladder = ladder_for(daily(85, 9.9), all_limits, 50, [3])
  expect figures(ladder, :miles) == [4500, 13_500] and figures(ladder, :hours) == [475, 1425]
}

test "the heaviest use, for the longest base, has its figures" {
  expect unhindered(daily(1369, 24), 7300) == (some(9_993_500), some(175_200))
  expect unhindered(daily(2400, 0.01), 4166) == (some(9_998_500), some(50))
}
