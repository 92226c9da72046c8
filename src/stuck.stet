// Finds the folders that may have left their trays with no scan to say so.
part proofs/stuck

import ./clock { minute_of, minutes_between }
import ./desks { Desk }
import ./journeys { Visit }
import ./sittings { Sitting }
import ./waits { Leg }

pub type MinSittings = Int where it >= 1, "must be at least 1"

// `sittings` counts those in which a later arrival was stamped.
pub data Stuck { visit: Visit, sittings: Int }

// How many of a desk's sittings each stamped a folder that came in a later minute than `arrived`.
spec fn sittings_ahead_of(arrived: Moment, desk: Desk) -> Int {
  desk.sittings.count(sitting => any other in desk.visits {
    is_stamped_in(other, sitting) and minute_of(other.arrived) > minute_of(arrived)
  })
}

spec fn is_stamped_in(visit: Visit, sitting: Sitting) -> Bool {
  visit.ending is :stamped and sitting.first <= visit.until <= sitting.last
}

spec fn is_stuck(visit: Visit, all_desks: Map<Text, Desk>, min_sittings: Int) -> Bool {
  visit.ending is :still_in_tray
    and all_desks.get(visit.desk) is some(desk)
    and sittings_ahead_of(visit.arrived, desk) >= min_sittings
}

// Whether `found` has just the stuck visits of these legs, each with the right count.
pub spec fn are_all_in(
  found: [Stuck],
  legs: [Leg],
  all_desks: Map<Text, Desk>,
  min_sittings: Int,
) -> Bool {
  found.map(one => one.visit)
      == legs.map(leg => leg.visit).filter(visit => is_stuck(visit, all_desks, min_sittings))
    and every one in found {
      all_desks.get(one.visit.desk) is some(desk)
        and one.sittings == sittings_ahead_of(one.visit.arrived, desk)
    }
}

// Returns the stuck visits in the order of their legs. A folder with a missed scan has no legs.
pub fn find(legs: [Leg], all_desks: Map<Text, Desk>, min_sittings: MinSittings) -> List<Stuck> {
  proved require every _, desk in all_desks { desk.has_its_stamps() }
  claim are_all_in(result, legs, all_desks, min_sittings)

  // A plain backlog is never stuck: some folder came later, and yet was stamped.
  claim every one in result {
    all_desks.get(one.visit.desk) is some(desk) and any other in desk.visits {
      other.ending is :stamped and other.arrived > one.visit.arrived
    }
  }

  var newest = Map<Text, List<Moment>>()
  for name, desk in all_desks {
    invariant every known, times in newest {
      all_desks.get(known) is some(own) and are_newest_of(times, own)
    }

    newest[name] = newest_stamped(desk)
  }

  var found = List<Stuck>()
  for leg in legs {
    visit = leg.visit
    if not visit.is_open() { continue }

    ahead = count_later(newest[visit.desk], visit.arrived)
    prove ahead == sittings_ahead_of(visit.arrived, all_desks[visit.desk])
    if ahead >= min_sittings { found.push(Stuck { visit, sittings: ahead }) }
  }

  found
}

// Returns the latest arrival among the folders that each sitting stamped, sorted by time. A sitting
// has none if every one of those entries was missed.
fn newest_stamped(desk: Desk) -> List<Moment> {
  proved require desk.has_its_stamps()
  claim are_newest_of(result, desk)

  var newest = List<Moment?>.filled(desk.sittings.size, none)
  for index, visit in desk.visits {
    // Each sitting has the latest arrival that it stamped, among the visits so far.
    invariant are_newest_by_sitting(newest, desk.sittings, desk.visits[..index])

    if not visit.is_stamped() { continue }

    // The visits are in the order of their arrival, so the last one to be put here is the newest.
    prove every earlier in desk.visits[..index] { earlier.arrived <= visit.arrived }
    newest[desk.sitting_of(visit.until)] = visit.arrived
  }

  in_order = newest.filter_map(arrived => arrived).sorted()
  prove every arrived: Moment {
    later_than(arrived, in_order) == sittings_ahead_of(arrived, desk)
  } by {
    counts_sittings(newest, desk.sittings, desk.visits, arrived)
  }

  in_order
}

// Counts the times, which are in order, that are in a later minute than `arrived`.
fn count_later(times: [Moment], arrived: Moment) -> Int {
  proved require times.is_sorted()
  claim result == later_than(arrived, times)

  start = times.partition_point(time => minutes_between(arrived, time) <= 0)
  proof waits.count_of_run(times, start, times.size, time => minute_of(time) > minute_of(arrived))
  times.size - start
}
