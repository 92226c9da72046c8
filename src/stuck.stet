// Finds the folders that may have left their trays with no scan to say so.
import ./clock { minutes_between }
import ./desks { Desk }
import ./journeys { Visit }
import ./waits { Leg }

pub type MinSittings = Int where it >= 1, "must be at least 1"

// `sittings` counts those in which a later arrival was stamped.
pub data Stuck { visit: Visit, sittings: Int }

// Returns the stuck visits in the order of their legs. A folder with a missed scan has no legs.
pub fn find(legs: [Leg], all_desks: Map<Text, Desk>, min_sittings: MinSittings) -> List<Stuck> {
  var newest = Map<Text, List<Moment>>()
  for name, desk in all_desks { newest[name] = newest_stamped(desk) }

  var found = List<Stuck>()
  for leg in legs {
    visit = leg.visit
    if not visit.is_open() { continue }

    ahead = count_later(newest[visit.desk], visit.arrived)
    if ahead >= min_sittings { found.push(Stuck { visit, sittings: ahead }) }
  }

  found
}

// Returns the latest arrival among the folders that each sitting stamped, sorted by time. A sitting
// has none if every one of those entries was missed.
fn newest_stamped(desk: Desk) -> List<Moment> {
  var newest = List<Moment?>.filled(desk.sittings.size, none)
  for visit in desk.visits {
    if not visit.is_stamped() { continue }

    // The visits are in the order of their arrival, so the last one to be put here is the newest.
    newest[desk.sittings.partition_point(sitting => sitting.last < visit.until)] = visit.arrived
  }

  newest.filter_map(arrived => arrived).sorted()
}

// Counts the times, which are in order, that are in a later minute than `arrived`.
fn count_later(times: [Moment], arrived: Moment) -> Int {
  times.size - times.partition_point(time => minutes_between(arrived, time) <= 0)
}
