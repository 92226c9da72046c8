// Finds the folders that are set aside from the evidence for a desk's habit.
//
// The scans can't say whether a folder that lies in a tray was held, withdrawn or just left. If it
// counted at every choice, one such folder could make a habit or hide one. If they were all dropped
// together, a desk that only gets to its urgent folders would seem to take the oldest first. So a
// choice that overtakes any folders sets aside just one.
import ./clock { minute_of, minutes_between }
import ./desks { Desk }
import ./journeys { Visit }
import ./scans { Urgency }

// Returns, for each of the desk's visits, the time of the choice that set it aside, if any did.
pub fn set_aside_times(desk: Desk) -> List<Moment?> {
  claim result.size == desk.visits.size

  // A choice sets aside only a folder that it overtook, and at most one.
  claim every i, time in result {
    if time is some(choice) {
      any j, taken in desk.visits {
        taken.until == choice and overtakes(j, i, desk.visits, result)
      }
    }
  }

  claim every i, time in result {
    every j, other in result {
      if time is not none and time == other { i == j }
    }
  }

  // If it overtook any, it does set one aside, and none of them should have gone before that one.
  claim every j, taken in desk.visits {
    every i, left in desk.visits {
      if overtakes(j, i, desk.visits, result) {
        any k, chosen in desk.visits { result[k] == taken.until and not goes_before(left, chosen) }
      }
    }
  }

  visits = desk.visits
  var times = List<Moment?>.filled(visits.size, none), last_choice: Moment? = none

  // For each urgency, every visit before this position has left the tray or been set aside.
  var fronts = List.filled(Urgency.all.size, 0)
  order = in_stamp_order(visits)
  for done, index in order {
    // The last choice divides the stamps that are done from those to come.
    invariant if last_choice is some(last) {
      every n in done..order.size { last <= visits[order[n]].until }
    }

    invariant every n in 0..done {
      times[order[n]] is not none or (last_choice is some(last) and visits[order[n]].until <= last)
    }

    // The fronts have passed every folder that's set aside, and none that's still evidence.
    invariant every front in fronts { 0 <= front <= visits.size }
    invariant every i, time in times {
      if time is some(choice) {
        last_choice is some(last) and choice <= last and i < fronts[Int(visits[i].urgency)]
      }
    }

    invariant every i, visit in visits {
      if i < fronts[Int(visit.urgency)] {
        times[i] is not none or (last_choice is some(last) and visit.is_over_by(last))
      }
    }

    // Each choice so far has set aside the right folder.
    invariant every j, taken in visits {
      every i, left in visits {
        if last_choice is some(last) and taken.until <= last and overtakes(j, i, visits, times) {
          any k, chosen in visits { times[k] == taken.until and not goes_before(left, chosen) }
        }
      }
    }

    taken = visits[index]
    if times[index] is not none or last_choice == taken.until { continue }

    last_choice = taken.until
    for urgency in reverse Urgency.all {
      edit front = fronts[Int(urgency)]
      front = first_waiting(visits, front, urgency, taken.until)
      if visits.get(front) is some(left) and minutes_between(left.arrived, taken.arrived) > 0 {
        times[front] = taken.until
        front += 1
        break
      }
    }
  }

  times
}

// Whether the stamp on visit `taken` is a choice, and overtakes visit `left`. A folder that's set
// aside still counts in the choice that does so.
spec fn overtakes(taken: Int, left: Int, visits: [Visit], times: [Moment?]) -> Bool {
  now = visits[taken].until
  visits[taken].is_stamped()
    and visits[taken].arrived < now
    and times[taken] is none
    and minute_of(visits[left].arrived) < minute_of(visits[taken].arrived)
    and (visits[left].ending is :still_in_tray or now < visits[left].until)
    and not (times[left] is some(earlier) and earlier < now)
}

// The most urgent goes first, then the first to arrive, then the first by name.
spec fn goes_before(one: Visit, other: Visit) -> Bool {
  if one.urgency != other.urgency { return Int(one.urgency) > Int(other.urgency) }
  if one.arrived != other.arrived { one.arrived < other.arrived } else { one.folder < other.folder }
}

// Returns the positions of the visits that were picked from the pile. Of those that were stamped
// together, the last to arrive comes first, since it overtakes every folder that the others do.
fn in_stamp_order(visits: [Visit]) -> List<Int> {
  claim every index in result {
    0 <= index < visits.size and visits[index].is_picked_from_pile()
  }

  claim every index, visit in visits {
    if visit.is_picked_from_pile() { result.has(index) }
  }

  claim every i in 0..result.size {
    every j in i..result.size {
      visits[result[i]].until < visits[result[j]].until
        or (visits[result[i]].until == visits[result[j]].until and result[i] >= result[j])
    }
  }

  positions = List.filled_by(visits.size, index => index)
  picked = positions.filter(index => visits[index].is_picked_from_pile())
  picked.sorted_by(index => (visits[index].until, -index))
}

// Returns the first position from `start` on whose visit has this urgency and isn't over by
// `now`, or else the end of the list.
fn first_waiting(visits: [Visit], start: Int, urgency: Urgency, now: Moment) -> Int {
  for index in start..visits.size {
    visit = visits[index]
    if visit.urgency == urgency and not visit.is_over_by(now) { return index }
  }

  visits.size
}
