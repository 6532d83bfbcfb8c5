// The round figures, in miles and engine hours, by which a bus is called in for a service.
import ./ladder { Interval, Ladder }
import ./limits { Amount, DaysAWeek, Meter, Usage, most_running_days }

// The meters that count use. Months need no figure, since a service has its days.
pub table Gauge | meter: Meter | step: Int {
  miles         | :miles       | 500
  hours         | :hours       | 25
}

fn Gauge.each_day(self, usage: Usage) -> Amount {
  match self {
    :miles => usage.miles_a_day
    :hours => usage.hours_a_day
  }
}

// Use is entered in hundredths and averaged over a week, so it's exact in these parts of a unit.
const parts = 700

// The figure for the service that's due every `interval` days, or none if the gauge is left off.
pub fn call_in_at(ladder: Ladder, interval: Interval, gauge: Gauge) -> Int? {
  spec is_limited = any item in ladder.placed { item.job.limits.on(gauge.meter) is not none }
  claim (result is none) == (not is_limited or base_figure(ladder, gauge) == 0)

  // It's the same multiple of A's figure as its days are of A's.
  claim if result is some(figure) and ladder.rungs.days.has(interval) {
    figure * ladder.base() == base_figure(ladder, gauge) * interval
  }

  // However busy the bus is, a job that's done by its service's figure isn't past its limit.
  claim every item in ladder.placed {
    if item.interval == interval and result is some(figure) {
      match gauge {
        :miles => if item.job.limits.miles is some(miles) { figure <= miles }
        :hours => if item.job.limits.hours is some(hours) { figure <= hours }
      }
    }
  }

  if ladder.placed.all(item => item.job.limits.on(gauge.meter) is none) { return none }
  figure = base_figure(ladder, gauge)
  if figure == 0 { none } else { figure * (interval / ladder.base()) }
}

// The A service's figure. It's rounded down where rounding up would take a job past its limit.
fn base_figure(ladder: Ladder, gauge: Gauge) -> Int {
  spec daily = ladder.workload.bus.usage
  spec each_day = if gauge == :miles { daily.miles_a_day.units } else { daily.hours_a_day.units }
  spec round = if gauge == :miles { 500 } else { 25 }
  spec used = ladder.base() * each_day * daily.days_a_week
  spec below = used / 700 / round * round
  spec goes_up =
    used - below * 700 >= round * 350 and is_inside_limits(ladder, gauge, below + round)
  claim result == if below == 0 { used / 700 } else if goes_up { below + round } else { below }
  claim is_inside_limits(ladder, gauge, result)

  usage = ladder.workload.bus.usage
  exact = ladder.base() * gauge.each_day(usage).units * usage.days_a_week
  step = gauge.step * parts
  proof rounding_down_is_safe(ladder, gauge, exact / parts)
  if exact < step { return exact / parts }

  nearest = (exact + step / 2) / step * gauge.step
  overruns = ladder.placed.any(item => {
    item.job.limits.on(gauge.meter) is some(limit)
      and nearest * (item.interval / ladder.base()) > limit
  })

  proof rounding_down_is_safe(ladder, gauge, exact / step * gauge.step)
  if overruns { exact / step * gauge.step } else { nearest }
}

// Whether every job is inside its limit on this gauge, if each base interval has so much use.
spec fn is_inside_limits(ladder: Ladder, gauge: Gauge, figure: Int) -> Bool {
  every item in ladder.placed {
    if item.job.limits.on(gauge.meter) is some(limit) {
      figure * (item.interval / ladder.base()) <= limit
    }
  }
}

// The days were worked out for the worst run of weekdays, which has at least the average use.
proof fn rounding_down_is_safe(ladder: Ladder, gauge: Gauge, figure: Int) {
  spec usage = ladder.workload.bus.usage

  require figure * parts <= ladder.base() * gauge.each_day(usage).units * usage.days_a_week

  claim is_inside_limits(ladder, gauge, figure)

  prove every item in ladder.placed {
    figure * (item.interval / ladder.base()) * 100
      <= most_running_days(item.interval, usage.days_a_week) * gauge.each_day(usage).units
  } by {
    average_is_within_worst(
      figure,
      ladder.base(),
      item.interval,
      gauge.each_day(usage).units,
      usage.days_a_week,
    )
  }
}

proof fn average_is_within_worst(
  figure: Int,
  base: Interval,
  days: Interval,
  each_day: Size,
  days_a_week: DaysAWeek,
) {
  require days % base == 0 and figure * parts <= base * each_day * days_a_week
  claim figure * (days / base) * 100 <= most_running_days(days, days_a_week) * each_day

  prove days * days_a_week <= most_running_days(days, days_a_week) * 7
  prove base * each_day * days_a_week * (days / base) == days * days_a_week * each_day
}
