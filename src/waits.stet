// Divides each folder's wait into courier time, waiting for a sitting, being passed over and being
// on hold.
part proofs/waits

import ./clock { Minutes, minutes_between }
import ./desks { Desk }
import ./journeys { Journey, Visit }

// Each part is in minutes.
pub data Wait { courier: Int, for_sitting: Int, passed_over: Int, on_hold: Int }

pub fn Wait.whole(self) -> Int {
  claim result == minutes_of(self)

  @courier + @for_sitting + @passed_over + @on_hold
}

// A visit, with the trip that led to it and any hold that followed it.
// `times_passed` counts the stamps that others got while it was in the tray.
// `missed_by` is in minutes, and is none unless the folder just missed a sitting.
pub data Leg { visit: Visit, wait: Wait, times_passed: Int, missed_by: Int? }

// Whether a leg keeps every rule, given the stamps of the desk where it waited.
pub spec fn Leg.is_right_for(self, desk: Desk, miss_window: Minutes) -> Bool {
  @has_sound_parts() and @is_passed_by(desk.stamps) and @has_near_miss_of(desk, miss_window)
}

spec fn Leg.has_sound_parts(self) -> Bool {
  @wait.courier >= 0
    and @wait.for_sitting >= 0
    and @wait.passed_over >= 0
    and @wait.on_hold >= 0
    and (@wait.on_hold == 0 or @visit.ending is :taken_out)
    and @wait.for_sitting + @wait.passed_over == minutes_between(@visit.arrived, @visit.until)
}

// It's passed over once for each stamp that it sat through, and from the first of them on. No time
// after such a stamp is put down to waiting for a sitting.
spec fn Leg.is_passed_by(self, stamps: [Moment]) -> Bool {
  @times_passed == stamps.count(stamp => sits_through(@visit, stamp))
    and (if @wait.passed_over > 0 or @times_passed > 0 {
      any stamp in stamps {
        sits_through(@visit, stamp) and @wait.passed_over == minutes_between(stamp, @visit.until)
      }
    })
    and every stamp in stamps {
      if @visit.arrived < stamp { @wait.for_sitting <= minutes_between(@visit.arrived, stamp) }
    }
}

// Whether the folder was in the tray before a stamp, and still there after it. Its own stamp isn't
// one of these.
pub spec fn sits_through(visit: Visit, stamp: Moment) -> Bool {
  visit.arrived < stamp
    and if visit.ending is :still_in_tray { stamp <= visit.until } else { stamp < visit.until }
}

spec fn Leg.has_near_miss_of(self, desk: Desk, window: Minutes) -> Bool {
  desk.is_missed_by(@missed_by, @visit.arrived, @wait.for_sitting, window)
}

// These minutes are among those spent waiting for a sitting, and aren't a part of their own.
pub fn after_just_missing(legs: [Leg]) -> Int {
  legs.sum(leg => if leg.missed_by is none { 0 } else { leg.wait.for_sitting })
}

pub fn total(legs: [Leg]) -> Wait {
  claim minutes_of(result) == legs.sum(leg => minutes_of(leg.wait))

  // No minute moves to another cause.
  claim result.courier == legs.sum(leg => leg.wait.courier)
    and result.passed_over == legs.sum(leg => leg.wait.passed_over)
    and result.on_hold == legs.sum(leg => leg.wait.on_hold)

  Wait {
    courier: legs.sum(leg => leg.wait.courier),
    for_sitting: legs.sum(leg => leg.wait.for_sitting),
    passed_over: legs.sum(leg => leg.wait.passed_over),
    on_hold: legs.sum(leg => leg.wait.on_hold),
  }
}

pub spec fn minutes_of(wait: Wait) -> Int {
  wait.courier + wait.for_sitting + wait.passed_over + wait.on_hold
}

// Courier time runs from the stamp before, and there's none after an `out`. A folder is on hold
// from an `out` until its next entry, and at no other time.
pub spec fn are_linked(own: [Leg]) -> Bool {
  every i, leg in own {
    (leg.wait.courier
        == if i == 0 or own[i - 1].visit.ending is :taken_out {
          0
        } else {
          minutes_between(own[i - 1].visit.until, leg.visit.arrived)
        })
      and leg.wait.on_hold
        == if leg.visit.ending is :taken_out and i + 1 < own.size {
          minutes_between(leg.visit.until, own[i + 1].visit.arrived)
        } else {
          0
        }
  }
}

pub fn divide(journey: Journey, all_desks: Map<Text, Desk>, miss_window: Minutes) -> List<Leg> {
  require journey.is_complete() and journey.visits.size > 0

  // The parts add up to the whole wait, and none is negative.
  claim result.sum(leg => minutes_of(leg.wait))
    == minutes_between(journey.visits[0].arrived, journey.visits[journey.visits.size - 1].until)
  claim every leg in result {
    leg.wait.courier >= 0
      and leg.wait.for_sitting >= 0
      and leg.wait.passed_over >= 0
      and leg.wait.on_hold >= 0
  }

  // Each visit has a leg, which is judged by the stamps of that visit's own desk.
  claim result.map(leg => leg.visit) == journey.visits
  claim every leg in result {
    all_desks.get(leg.visit.desk) is some(desk) and leg.is_right_for(desk, miss_window)
  }

  claim are_linked(result)

  // No scan shows the trip to the first tray, so that one takes no time.
  start = journey.visits[0].arrived
  var legs = List<Leg>(), sent = start
  for index, visit in journey.visits {
    invariant sent == if index == 0 { start } else { released_at(journey.visits, index - 1) }
    invariant legs.sum(leg => minutes_of(leg.wait)) == minutes_between(start, sent)
    invariant every i, leg in legs {
      leg.wait.on_hold == minutes_between(leg.visit.until, released_at(journey.visits, i))
        and leg.wait.courier == minutes_between(
          if i == 0 { start } else { released_at(journey.visits, i - 1) },
          leg.visit.arrived,
        )
    }

    released = released_at(journey.visits, index)
    legs.push(divide_leg(sent, visit, released, all_desks[visit.desk], miss_window))
    sent = released
  }

  legs
}

// Returns the end of the hold that follows a visit, or the visit's own end if none does.
fn released_at(visits: [Visit], index: Int) -> Moment {
  visit = visits[index]
  if visit.ending is :taken_out and visits.get(index + 1) is some(next) {
    next.arrived
  } else {
    visit.until
  }
}

// A folder waits for a sitting until the desk next stamps anything. From then until it leaves the
// tray, it's being passed over.
fn divide_leg(
  sent: Moment,
  visit: Visit,
  released: Moment,
  desk: Desk,
  miss_window: Minutes,
) -> Leg {
  proved require sent <= visit.arrived, visit.until <= released
  proved require released == visit.until or visit.ending is :taken_out
  claim result.visit == visit and result.wait.courier == minutes_between(sent, visit.arrived)
  claim result.wait.on_hold == minutes_between(visit.until, released)
  claim result.is_right_for(desk, miss_window)

  start = desk.stamps.partition_point(stamp => stamp <= visit.arrived)
  later = desk.stamps[start..]
  times_passed = later.partition_point(stamp => visit.is_left_at(stamp))
  prove every i, stamp in desk.stamps { (visit.arrived < stamp) == (start <= i) }
  proof count_of_run(desk.stamps, start, start + times_passed, stamp => sits_through(visit, stamp))
  first_chance = if times_passed > 0 { later[0] } else { visit.until }

  wait = Wait {
    courier: minutes_between(sent, visit.arrived),
    for_sitting: minutes_between(visit.arrived, first_chance),
    passed_over: minutes_between(first_chance, visit.until),
    on_hold: minutes_between(visit.until, released),
  }

  missed_by = desk.just_missed_by(visit.arrived, wait.for_sitting, miss_window)
  Leg { visit, wait, times_passed, missed_by }
}
