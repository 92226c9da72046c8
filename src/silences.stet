// Finds a stretch with no scans that's long enough to suggest a mistyped date.
part proofs/silences

import ./clock { minute_of, minutes_between }
import ./scans { Scan }

const max_quiet_minutes = 30 * 24 * 60

// From one scan to the next in the whole log.
pub data Silence { start: Moment, end: Moment }

// Returns the longest, or the first of equals, if it's more than 30 days.
pub fn longest(log: [Scan]) -> Silence? {
  // It runs from one scan to the next, and lasts more than 30 days.
  claim if result is some(silence) {
    is_silent(silence.start, silence.end, log) and length(silence.start, silence.end) > 43_200
  }

  // No such stretch goes unreported, unless a longer one is reported, or an earlier one that's
  // equal.
  claim every one in log {
    every next in log {
      minutes = length(one.time, next.time)
      if is_silent(one.time, next.time, log) and minutes > 43_200 {
        result is some(silence) and silence.outranks(one.time, minutes)
      }
    }
  }

  times = log.map(scan => scan.time).sorted()
  var found: Silence? = none, most = max_quiet_minutes
  for i in 1..times.size {
    invariant if found is some(silence) {
      is_silent(silence.start, silence.end, log)
        and most == length(silence.start, silence.end)
        and most > 43_200
        and silence.start <= times[i - 1]
    } else {
      most == 43_200
    }

    invariant every j in 1..min(i, times.size) {
      gap = length(times[j - 1], times[j])
      if gap > 43_200 {
        found is some(silence) and silence.outranks(times[j - 1], gap)
      }
    }

    minutes = minutes_between(times[i - 1], times[i])
    if minutes > most {
      found = Silence { start: times[i - 1], end: times[i] }
      most = minutes
    }
  }

  // Two scans with none between them are neighbors in `times`, so the loop has tried them.
  prove every one in log {
    every next in log {
      if one.time < next.time and is_silent(one.time, next.time, log) {
        any j in 1..times.size { times[j - 1] == one.time and times[j] == next.time }
      }
    }
  } by {
    are_neighbors(one.time, next.time, times)
  }

  found
}

spec fn length(start: Moment, end: Moment) -> Int { minute_of(end) - minute_of(start) }

// Whether there's a scan at each end, and none between.
spec fn is_silent(start: Moment, end: Moment, log: [Scan]) -> Bool {
  (any scan in log { scan.time == start })
    and (any scan in log { scan.time == end })
    and every scan in log { scan.time <= start or end <= scan.time }
}

spec fn Silence.outranks(self, start: Moment, minutes: Int) -> Bool {
  length(@start, @end) > minutes or (length(@start, @end) == minutes and @start <= start)
}
