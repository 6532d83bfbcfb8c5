// Everything that the mechanic has entered. All else is worked out from this.
import json { Json }
import time { Date }
import ./in_service { InService }
import ./jobs { Jobs }
import ./ladder { Interval }
import ./logbook { Logbook }
import ./workload { Bus }

// `base` is a base interval that was chosen in place of the cheapest, and `start` is the date of
// the ladder's day 0. The `logbook` has what was done from then until the last change. A bus that's
// `in_service` has no start, and gets its dates from its record.
pub data Sheet {
  bus: Bus,
  jobs: Jobs,
  prefers_weeks: Bool = false,
  base: Interval? = none,
  start: Date? = none,
  logbook: Logbook = Logbook {},
  in_service: InService? = none,
}

pub Sheet is Json
