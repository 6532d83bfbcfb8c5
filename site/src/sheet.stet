// Everything that the mechanic has entered. All else is worked out from this.
import json { Json }
import time { Date }
import ./in_service { InService }
import ./jobs { Jobs }
import ./ladder { Interval }
import ./logbook { Logbook }
import ./workload { Bus }

// `base` is a base interval that was chosen in place of the cheapest, and `start` is the date of
// the ladder's day 0. The `logbook` has what was done from then until the last change. A bus that's
// `in_service` has no start, and gets its dates from its record. While the clock is behind, no
// visits are listed for its changes, so `as_listed` has the bus from before them.
pub data Sheet {
  bus: Bus,
  jobs: Jobs,
  prefers_weeks: Bool = false,
  base: Interval? = none,
  start: Date? = none,
  logbook: Logbook = Logbook {},
  in_service: InService? = none,
  as_listed: Listed? = none,
}

pub Sheet is Json

// It's 0 until the start has passed.
pub fn Sheet.days_since_start(self, today: Date) -> Size {
  start = @start else return 0
  max(0, time.days_between(start, today))
}

// All that a working bus's visits are listed from.
pub data Listed {
  bus: Bus,
  jobs: Jobs,
  prefers_weeks: Bool,
  base: Interval?,
  in_service: InService,
}

pub Listed is Json

pub fn Listed.of(sheet: Sheet) -> Listed? {
  Sheet { bus, jobs, prefers_weeks, base, in_service, .. } = sheet
  Listed { bus, jobs, prefers_weeks, base, in_service: try in_service }
}

pub fn Listed.sheet(self) -> Sheet {
  Listed { bus, jobs, prefers_weeks, base, in_service } = self
  Sheet { bus, jobs, prefers_weeks, base, in_service }
}
