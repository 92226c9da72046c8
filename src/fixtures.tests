// Short ways to write times, scans and visits in tests. A time is a number of minutes.
import ./desks { Desk }
import ./journeys { Visit }
import ./scans { Event, Scan, Urgency }

pub fn at(minute: Int) -> Moment { Moment.from_ms(minute * 60_000) }

pub fn entry(minute: Int, folder: Str, desk: Str, urgency: Urgency? = none) -> Scan {
  Scan { time: at(minute), folder, desk, event: :entry, urgency }
}

pub fn stamp(minute: Int, folder: Str, desk: Str) -> Scan {
  Scan { ..entry(minute, folder, desk), event: :stamp }
}

pub fn out(minute: Int, folder: Str, desk: Str) -> Scan {
  Scan { ..entry(minute, folder, desk), event: :out }
}

// A visit that ends in a stamp.
pub fn stay(arrived: Int, stamped: Int, urgency: Urgency = :normal, desk: Str = "A") -> Visit {
  Visit { folder: "F", desk, urgency, arrived: at(arrived), until: at(stamped), ending: :stamped }
}

pub fn taken_out(visit: Visit) -> Visit { Visit { ..visit, ending: :taken_out } }
pub fn still_in_tray(visit: Visit) -> Visit { Visit { ..visit, ending: :still_in_tray } }

// It's later than any scan in a test.
pub const log_end = at(999_999)

pub fn desk_with(visits: [Visit]) -> Desk {
  Desk(
    "A",
    visits,
    visits.filter(visit => visit.is_stamped()).map(visit => visit.until),
    30,
    log_end,
  )
}

// There are few names and minutes, so that drawn scans often share them.
pub type Name = a | b | c
pub type Minute = Int where 0 <= it <= 9

// One scan of a drawn log, which needn't make any sense.
pub data Row {
  minute: Minute,
  is_half_past: Bool,
  folder: Name,
  desk: Name,
  event: Event,
  urgency: Urgency?,
}
