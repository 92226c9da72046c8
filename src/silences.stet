// Finds a stretch with no scans that's long enough to suggest a mistyped date.
import ./clock { minutes_between }
import ./scans { Scan }

const max_quiet_minutes = 30 * 24 * 60

// From one scan to the next in the whole log.
pub data Silence { start: Moment, end: Moment }

// Returns the longest, or the first of equals, if it's more than 30 days.
pub fn longest(log: [Scan]) -> Silence? {
  times = log.map(scan => scan.time).sorted()
  var found: Silence? = none, most = max_quiet_minutes
  for i in 1..times.size {
    minutes = minutes_between(times[i - 1], times[i])
    if minutes > most {
      found = Silence { start: times[i - 1], end: times[i] }
      most = minutes
    }
  }

  found
}
