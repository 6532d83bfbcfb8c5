// Everything that the mechanic has entered. All else is worked out from this.
import json { Json }
import ./jobs { Jobs }
import ./ladder { Interval }
import ./workload { Bus }

// `base` is a base interval that was chosen in place of the cheapest.
pub data Sheet { bus: Bus, jobs: Jobs, prefers_weeks: Bool = false, base: Interval? = none }
pub Sheet is Json
