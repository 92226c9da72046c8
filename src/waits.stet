// Divides each folder's wait into courier time, waiting for a sitting and being passed over.
import ./clock { Minutes, minutes_between }
import ./desks { Desk }
import ./journeys { Journey, Visit }

// Each part is in minutes.
pub data Wait { courier: Int, for_sitting: Int, passed_over: Int }

pub fn Wait.whole(self) -> Int {
  claim result == minutes_of(self)

  @courier + @for_sitting + @passed_over
}

// A visit, and the trip that led to it. `times_passed` counts the stamps that others got meanwhile.
// `missed_by` is in minutes, and is none unless the folder just missed a sitting.
pub data Leg { visit: Visit, wait: Wait, times_passed: Int, missed_by: Int? }

// These minutes are among those spent waiting for a sitting, and aren't a fourth part.
pub fn after_just_missing(legs: [Leg]) -> Int {
  legs.sum(leg => if leg.missed_by is none { 0 } else { leg.wait.for_sitting })
}

pub fn total(legs: [Leg]) -> Wait {
  claim minutes_of(result) == legs.sum(leg => minutes_of(leg.wait))

  Wait {
    courier: legs.sum(leg => leg.wait.courier),
    for_sitting: legs.sum(leg => leg.wait.for_sitting),
    passed_over: legs.sum(leg => leg.wait.passed_over),
  }
}

spec fn minutes_of(wait: Wait) -> Int { wait.courier + wait.for_sitting + wait.passed_over }

pub fn divide(journey: Journey, all_desks: Map<Text, Desk>, miss_window: Minutes) -> List<Leg> {
  require journey.is_complete() and journey.visits.size > 0

  // The parts add up to the whole wait, and none is negative.
  claim result.sum(leg => minutes_of(leg.wait))
    == minutes_between(journey.visits[0].arrived, journey.visits[journey.visits.size - 1].until)
  claim every leg in result {
    leg.wait.courier >= 0 and leg.wait.for_sitting >= 0 and leg.wait.passed_over >= 0
  }

  // No scan shows the trip to the first tray, so that one takes no time.
  start = journey.visits[0].arrived
  var legs = List<Leg>(), sent = start
  for index, visit in journey.visits {
    invariant sent == if index == 0 { start } else { journey.visits[index - 1].until }
    invariant legs.sum(leg => minutes_of(leg.wait)) == minutes_between(start, sent)

    legs.push(divide_leg(sent, visit, all_desks[visit.desk], miss_window))
    sent = visit.until
  }

  legs
}

// A folder waits for a sitting until the desk next stamps anything. From then until its own stamp,
// it's being passed over.
fn divide_leg(sent: Moment, visit: Visit, desk: Desk, miss_window: Minutes) -> Leg {
  claim result.wait.courier == minutes_between(sent, visit.arrived)
  claim result.wait.for_sitting + result.wait.passed_over
    == minutes_between(visit.arrived, visit.until)
  claim result.wait.for_sitting >= 0 and result.wait.passed_over >= 0

  // It's passed over only if it was already in the tray at a stamp, and only from that stamp on.
  claim if result.wait.passed_over > 0 or result.times_passed > 0 {
    any stamp in desk.stamps {
      visit.arrived < stamp <= visit.until
        and result.wait.passed_over == minutes_between(stamp, visit.until)
    }
  }

  // No time after such a stamp is put down to waiting for a sitting.
  claim every stamp in desk.stamps {
    if visit.arrived < stamp {
      result.wait.for_sitting <= minutes_between(visit.arrived, stamp)
    }
  }

  later = desk.stamps[desk.stamps.partition_point(stamp => stamp <= visit.arrived)..]
  times_passed = later.partition_point(stamp => visit.is_left_at(stamp))
  first_chance = if times_passed > 0 { later[0] } else { visit.until }
  wait = Wait {
    courier: minutes_between(sent, visit.arrived),
    for_sitting: minutes_between(visit.arrived, first_chance),
    passed_over: minutes_between(first_chance, visit.until),
  }

  missed_by = desk.just_missed_by(visit.arrived, wait.for_sitting, miss_window)
  Leg { visit, wait, times_passed, missed_by }
}
