// Follows each folder from tray to tray, pairing its entries with its stamps.
import ./scans { Event, Scan, Urgency }

// One stay of a folder in a desk's tray. `until` is when it was stamped, or if it wasn't, when the
// log ends.
pub data Visit {
  folder: Text,
  desk: Text,
  urgency: Urgency,
  arrived: Moment,
  until: Moment,
  is_stamped: Bool,
} where arrived <= until

// Whether the folder was already in the tray at a stamp, and stayed there. Scans that have the same
// time don't say which came first, so a stamp at its arrival, or with its own, doesn't leave it.
pub fn Visit.is_left_at(self, stamp: Moment) -> Bool {
  @arrived < stamp and (stamp < @until or (stamp == @until and not @is_stamped))
}

// A scan whose other half was missed: a stamp with no entry before it, or an entry with no stamp
// before the folder turned up elsewhere.
pub data Unpaired { time: Moment, desk: Text, event: Event }

fn Unpaired.new(scan: Scan) -> Unpaired {
  Unpaired { time: scan.time, desk: scan.desk, event: scan.event }
}

pub data Journey { folder: Text, visits: List<Visit>, unpaired: List<Unpaired> }
  where every i in 1..visits.size { visits[i - 1].until <= visits[i].arrived }

pub fn Journey.is_complete(self) -> Bool { @unpaired.is_empty() }

// Returns a journey for each folder, in the order of their names.
pub fn rebuild(log: [Scan]) -> List<Journey> {
  latest = log.max_by(scan => scan.time) else return []
  var journeys =
    log.group_by(scan => scan.folder).map((folder, own) => follow(folder, own, latest.time))
  journeys.sort_by(journey => journey.folder[..])
  journeys
}

fn follow(folder: Str, own: [Scan], log_end: Moment) -> Journey {
  var trail = Trail {}
  by_time = own.sorted_by(scan => scan.time)
  for together in by_time.chunks_by(scan => scan.time) { trail.add_simultaneous(together) }
  if trail.open_visit(log_end, is_stamped: false) is some(visit) { trail.visits.push(visit) }
  Journey { folder, visits: trail.visits, unpaired: trail.unpaired }
}

type Place = unseen | in_tray(entry: Scan, urgency: Urgency) | stamped(Scan)

// What's known of one folder, partway through its scans.
type Trail {
  place: Place = :unseen,
  urgency: Urgency = :normal,
  visits: List<Visit> = [],
  unpaired: List<Unpaired> = [],
}

// Scans that have the same time are taken in the order that makes a journey of them, and not in the
// file's: the folder leaves its tray, passes any desks that stamp it on the spot, and enters a
// tray.
fn Trail.add_simultaneous(edit self, together: [Scan]) {
  marks = together.filter_map(scan => scan.urgency)
  if marks.max_by(mark => Int(mark)) is some(highest) { @urgency = highest }

  seen = Set.of(together.map(scan => (scan.desk, scan.event)))
  in_order = together.sorted_by(scan => {
    is_on_the_spot =
      not @is_in_tray(scan.desk) and Event.all.all(event => seen.has((scan.desk, event)))
    stage = if is_on_the_spot { 1 } else if scan.event is :stamp { 0 } else { 2 }
    (stage, scan.desk[..], Int(scan.event))
  })

  for scan in in_order {
    match scan.event {
      :entry => @enter(scan)
      :stamp => @stamp(scan)
    }
  }
}

fn Trail.enter(edit self, scan: Scan) {
  if @is_in_tray(scan.desk) { return }  // It was scanned twice.

  if @place is :in_tray(entry, _) { @unpaired.push(Unpaired(entry)) }
  @place = :in_tray(scan, @urgency)
}

fn Trail.stamp(edit self, scan: Scan) {
  if @place is :stamped(earlier) and is_double_scan(earlier, scan) { return }

  if @open_visit(scan.time, is_stamped: true) is some(visit) and visit.desk == scan.desk {
    @visits.push(visit)
  } else {
    if @place is :in_tray(entry, _) { @unpaired.push(Unpaired(entry)) }
    @unpaired.push(Unpaired(scan))
  }

  @place = :stamped(scan)
}

// A stamp that comes later than this is from another visit, whose entry was missed.
fn is_double_scan(earlier: Scan, later: Scan) -> Bool {
  later.desk == earlier.desk and later.time - earlier.time <= 5m
}

fn Trail.is_in_tray(self, desk: Str) -> Bool { @place is :in_tray(entry, _) and entry.desk == desk }

// Returns none if the folder isn't in a tray.
fn Trail.open_visit(self, until: Moment, is_stamped: Bool) -> Visit? {
  :in_tray(entry, urgency) = @place else return none
  Visit { folder: entry.folder, desk: entry.desk, urgency, arrived: entry.time, until, is_stamped }
}
