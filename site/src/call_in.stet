// The round figures, in miles and engine hours, by which a bus is called in for a service.
import ./ladder { Interval, Ladder }
import ./limits { Amount, Meter, Usage }

// The meters that count use. Months need no figure, since a service has its days.
pub table Gauge | meter: Meter | step: Int {
  miles         | :miles       | 500
  hours         | :hours       | 25
}

fn Gauge.each_day(self, usage: Usage) -> Amount {
  match self {
    :miles => usage.miles_a_day
    :hours => usage.hours_a_day
  }
}

// Use is entered in hundredths and averaged over a week, so it's exact in these parts of a unit.
const parts = 700

// The figure for the service that's due every `interval` days, or none if the gauge is left off.
pub fn call_in_at(ladder: Ladder, interval: Interval, gauge: Gauge) -> Int? {
  if ladder.placed.all(item => item.job.limits.on(gauge.meter) is none) { return none }
  figure = base_figure(ladder, gauge)
  if figure == 0 { none } else { figure * (interval / ladder.base()) }
}

// The A service's figure. It's rounded down where rounding up would take a job past its limit.
fn base_figure(ladder: Ladder, gauge: Gauge) -> Int {
  usage = ladder.workload.bus.usage
  exact = ladder.base() * gauge.each_day(usage).units * usage.days_a_week
  step = gauge.step * parts
  if exact < step { return exact / parts }

  nearest = (exact + step / 2) / step * gauge.step
  overruns = ladder.placed.any(item => {
    item.job.limits.on(gauge.meter) is some(limit)
      and nearest * (item.interval / ladder.base()) > limit
  })

  if overruns { exact / step * gauge.step } else { nearest }
}
