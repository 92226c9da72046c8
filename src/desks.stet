// Gathers what happened at each desk, and rebuilds its pile at any moment.
import ./clock { Minutes }
import ./journeys { Journey, Visit }
import ./sittings { Sitting }

// `stamps` also has those on folders whose entry was missed, since they show the official at work.
pub data Desk {
  name: Text,
  visits: List<Visit>,
  stamps: List<Moment>,
  max_pause: Minutes,
  sittings: List<Sitting>,
}
  where every i in 1..visits.size { visits[i - 1].arrived <= visits[i].arrived },
    every i in 1..stamps.size { stamps[i - 1] <= stamps[i] }

// Returns every desk that a scan names, in the order of their names.
pub fn gather(all: [Journey], max_pause: Minutes) -> Map<Text, Desk> {
  var visits = Map<Text, List<Visit>>(), stamps = Map<Text, List<Moment>>()
  for journey in all {
    for visit in journey.visits {
      visits.get_or_insert(visit.desk, []).push(visit)
      if visit.is_stamped { stamps.get_or_insert(visit.desk, []).push(visit.until) }
    }

    for scan in journey.unpaired {
      _ = visits.get_or_insert(scan.desk, [])
      if scan.event is :stamp { stamps.get_or_insert(scan.desk, []).push(scan.time) }
    }
  }

  var desks = Map<Text, Desk>()
  for name in visits.keys().sorted() {
    in_order = stamps.get_or_insert(name, []).sorted()
    desks[name] = Desk {
      name,
      visits: visits[name].sorted_by(visit => visit.arrived),
      max_pause,
      sittings: sittings.find(in_order, max_pause),
      stamps: in_order,
    }
  }

  desks
}

// Returns the folders in the tray once every scan up to `time` was made, oldest first.
pub fn Desk.pile_at(self, time: Moment) -> List<Visit> {
  @visits.filter(visit => visit.arrived <= time and not (visit.is_stamped and visit.until <= time))
}

// How many folders lay in the tray before a sitting's first stamp, and after its last.
pub data PileSizes { before: Int, after: Int }

// Returns the sizes for each sitting. It counts, since rebuilding each pile would be quadratic.
pub fn Desk.pile_sizes(self) -> List<PileSizes> {
  departures = @visits.filter(visit => visit.is_stamped).map(visit => visit.until).sorted()
  @sittings.map(sitting => PileSizes {
    before: @visits.partition_point(visit => visit.arrived < sitting.first)
      - departures.partition_point(time => time < sitting.first),
    after: @visits.partition_point(visit => visit.arrived <= sitting.last)
      - departures.partition_point(time => time <= sitting.last),
  })
}
