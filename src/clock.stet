// Reads and shows times, and counts the minutes between them.
import zone { Zone }

pub type Minutes = Int where it >= 0, "can't be negative"

pub table BadTime | message: Str {
  unreadable      | "isn't a date and time such as 2027-01-04 09:30"
  skipped         | "doesn't exist, because the clocks went forward"
  repeated        | "came twice as the clocks went back, so it needs an offset such as +01:00"
}

// A time that has no offset of its own is read as the clocks in `local` show it.
pub fn parse(text: Str, local: Zone) -> Moment {
  // ISO 8601 would take a date by itself for midnight.
  if not text.has(':') and not text.has('T') { fail BadTime.unreadable }
  parsed = zone.parse_iso8601(text) else fail BadTime.unreadable
  match parsed.moment_in(local) {
    :unique(moment) => moment
    :ambiguous(_, _) => fail BadTime.repeated
    :skipped(_, _) => fail BadTime.skipped
  }
}

pub fn show(time: Moment, local: Zone) -> Text { local.format("%Y-%m-%d %H:%M", time) }

// Seconds are dropped from each end, and not from the difference. Otherwise each part of a wait
// would be rounded by itself, and the parts wouldn't add up.
pub fn minutes_between(start: Moment, end: Moment) -> Int {
  claim if start <= end { result >= 0 }
  claim (result * 60_000 - (end.ms() - start.ms())).abs() < 60_000
  claim result == minute_of(end) - minute_of(start)

  end.ms().floor_div(60_000) - start.ms().floor_div(60_000)
}

// Which minute a clock shows, counting from 1970.
pub spec fn minute_of(time: Moment) -> Int { time.micros().floor_div(60_000_000) }
