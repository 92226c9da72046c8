// Short ways to write times, scans and visits in tests. A time is a number of minutes.
import ./desks { Desk }
import ./journeys { Visit }
import ./scans { Scan, Urgency }

pub fn at(minute: Int) -> Moment { Moment.from_ms(minute * 60_000) }

pub fn entry(minute: Int, folder: Str, desk: Str, urgency: Urgency? = none) -> Scan {
  Scan { time: at(minute), folder, desk, event: :entry, urgency }
}

pub fn stamp(minute: Int, folder: Str, desk: Str) -> Scan {
  Scan { ..entry(minute, folder, desk), event: :stamp }
}

pub fn out(minute: Int, folder: Str, desk: Str) -> Scan {
  Scan { ..entry(minute, folder, desk), event: :out }
}

// A visit that ends in a stamp.
pub fn stay(arrived: Int, stamped: Int, urgency: Urgency = :normal, desk: Str = "A") -> Visit {
  Visit { folder: "F", desk, urgency, arrived: at(arrived), until: at(stamped), ending: :stamped }
}

pub fn taken_out(visit: Visit) -> Visit { Visit { ..visit, ending: :taken_out } }

// It's later than any scan in a test.
pub const log_end = at(999_999)

pub fn desk_with(visits: [Visit]) -> Desk {
  Desk(
    "A",
    visits,
    visits.filter(visit => visit.is_stamped()).map(visit => visit.until),
    30,
    log_end,
  )
}
