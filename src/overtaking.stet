// Finds the folders that are set aside from the evidence for a desk's habit.
//
// The scans can't say whether a folder that lies in a tray was held, withdrawn or just left. If it
// counted at every choice, one such folder could make a habit or hide one. If they were all dropped
// together, a desk that only gets to its urgent folders would seem to take the oldest first. So a
// choice that overtakes any folders sets aside just one.
import ./clock { minutes_between }
import ./desks { Desk }
import ./journeys { Visit }
import ./scans { Urgency }

// Returns, for each of the desk's visits, the time of the choice that set it aside, if any did.
pub fn set_aside_times(desk: Desk) -> List<Moment?> {
  visits = desk.visits
  var times = List<Moment?>.filled(visits.size, none), last_choice: Moment? = none

  // For each urgency, every visit before this position has been stamped or set aside.
  var fronts = List.filled(Urgency.all.size, 0)
  for index in in_stamp_order(visits) {
    taken = visits[index]
    if times[index] is not none or last_choice == taken.until { continue }

    last_choice = taken.until
    for urgency in reverse Urgency.all {
      edit front = fronts[Int(urgency)]
      front = first_waiting(visits, front, urgency, taken.until)
      if visits.get(front) is some(left) and minutes_between(left.arrived, taken.arrived) > 0 {
        times[front] = taken.until
        front += 1
        break
      }
    }
  }

  times
}

// Returns the positions of the stamped visits. Of those that were stamped together, the last to
// arrive comes first, since it overtakes every folder that the others do.
fn in_stamp_order(visits: [Visit]) -> List<Int> {
  var order = List<Int>()
  for index, visit in reverse visits {
    if visit.is_stamped { order.push(index) }
  }

  order.sort_by(index => visits[index].until)
  order
}

// Returns the first position from `start` on whose visit has this urgency and isn't stamped by
// `now`, or else the end of the list.
fn first_waiting(visits: [Visit], start: Int, urgency: Urgency, now: Moment) -> Int {
  for index in start..visits.size {
    visit = visits[index]
    if visit.urgency == urgency and not (visit.is_stamped and visit.until <= now) { return index }
  }

  visits.size
}
