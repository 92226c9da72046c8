// Gathers what happened at each desk, and rebuilds its pile at any moment.
import ./journeys { Journey, Visit }

// `stamps` also has those on folders whose entry was missed, since they show the official at work.
pub data Desk { name: Text, visits: List<Visit>, stamps: List<Moment> }
  where every i in 1..visits.size { visits[i - 1].arrived <= visits[i].arrived },
    every i in 1..stamps.size { stamps[i - 1] <= stamps[i] }

// Returns every desk that a scan names, in the order of their names.
pub fn gather(all: [Journey]) -> Map<Text, Desk> {
  var visits = Map<Text, List<Visit>>(), stamps = Map<Text, List<Moment>>()
  for journey in all {
    for visit in journey.visits {
      visits.get_or_insert(visit.desk, []).push(visit)
      if visit.is_stamped { stamps.get_or_insert(visit.desk, []).push(visit.until) }
    }

    for scan in journey.unpaired {
      _ = visits.get_or_insert(scan.desk, [])
      if scan.event is :stamp { stamps.get_or_insert(scan.desk, []).push(scan.time) }
    }
  }

  var desks = Map<Text, Desk>()
  for name in visits.keys().sorted() {
    desks[name] = Desk {
      name,
      visits: visits[name].sorted_by(visit => visit.arrived),
      stamps: stamps.get_or_insert(name, []).sorted(),
    }
  }

  desks
}

// Returns the folders in the tray once every scan up to `time` was made, oldest first.
pub fn Desk.pile_at(self, time: Moment) -> List<Visit> {
  @visits.filter(visit => visit.arrived <= time and not (visit.is_stamped and visit.until <= time))
}
