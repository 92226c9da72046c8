// Follows each folder from tray to tray, pairing each entry with its exit: a stamp or an `out`.
part proofs/journeys

import ./scans { Event, Scan, Urgency }

// A desk's second exit that comes within this time of its first is a double scan.
const double_exit_window = 5m

pub type Ending = stamped | taken_out | still_in_tray

// One stay of a folder in a desk's tray. `until` is when it left, or if it's still there, when the
// log ends.
pub data Visit {
  folder: Text,
  desk: Text,
  urgency: Urgency,
  arrived: Moment,
  until: Moment,
  ending: Ending,
} where arrived <= until

pub fn Visit.is_stamped(self) -> Bool { @ending is :stamped }
pub fn Visit.is_open(self) -> Bool { @ending is :still_in_tray }

// Whether it can be evidence for a habit. If it left at the instant of its arrival, the scans don't
// say whether it was there to choose when the official took anything else.
pub fn Visit.joins_pile(self) -> Bool { @arrived < @until }

// Whether its stamp can show a habit.
pub fn Visit.is_picked_from_pile(self) -> Bool { @is_stamped() and @joins_pile() }

// Whether the folder is gone from the tray once every scan up to `time` was made.
pub fn Visit.is_over_by(self, time: Moment) -> Bool { not @is_open() and @until <= time }

// Whether the folder was already in the tray at a stamp, and stayed there. Scans that have the same
// time don't say which came first, so a stamp at its arrival or its exit doesn't leave it.
pub fn Visit.is_left_at(self, stamp: Moment) -> Bool {
  @arrived < stamp and (stamp < @until or (stamp == @until and @is_open()))
}

// A scan whose other half was missed: an exit with no entry before it, or an entry with no exit
// before the folder turned up elsewhere.
pub data Unpaired { time: Moment, desk: Text, event: Event }

fn Unpaired.new(scan: Scan) -> Unpaired {
  Unpaired { time: scan.time, desk: scan.desk, event: scan.event }
}

// With `may_be_back`, the folder counts as finished, but an entry that was taken for a double scan
// may have been a return to the tray that it had just left.
pub data Journey {
  folder: Text,
  visits: List<Visit>,
  unpaired: List<Unpaired>,
  may_be_back: Bool = false,
} where every i in 1..visits.size { visits[i - 1].until <= visits[i].arrived }

pub fn Journey.is_complete(self) -> Bool { @unpaired.is_empty() }

// Whether a journey has nothing in it but its own folder's scans, and has something.
pub spec fn Journey.is_true_to(self, log: [Scan]) -> Bool {
  @visits.size + @unpaired.size > 0
    and (every visit in @visits { visit.folder == @folder and visit.is_scanned_in(log) })
    and (every i in 0..@visits.size - 1 { not @visits[i].is_open() })
    and every half in @unpaired { is_scanned(log, @folder, half.desk, half.event, half.time) }
}

pub spec fn Visit.is_scanned_in(self, log: [Scan]) -> Bool {
  is_scanned(log, @folder, @desk, :entry, @arrived) and match @ending {
    :stamped => is_scanned(log, @folder, @desk, :stamp, @until)
    :taken_out => is_scanned(log, @folder, @desk, :out, @until)
    :still_in_tray => ends_at(log, @until)
  }
}

pub spec fn is_scanned(log: [Scan], folder: Text, desk: Text, event: Event, time: Moment) -> Bool {
  any scan in log {
    scan.folder == folder and scan.desk == desk and scan.event == event and scan.time == time
  }
}

pub spec fn ends_at(log: [Scan], end: Moment) -> Bool {
  (any scan in log { scan.time == end }) and every scan in log { scan.time <= end }
}

// Whether a scan is part of this visit, or repeats a scan that is.
pub spec fn Visit.explains(self, scan: Scan) -> Bool {
  @desk == scan.desk and match scan.event {
    :entry => @arrived <= scan.time <= @until
    :stamp => @is_stamped() and @until <= scan.time and scan.time - @until <= 5m
    :out => not @is_open() and @until <= scan.time and scan.time - @until <= 5m
  }
}

// Whether a scan is this one, or repeats it.
pub spec fn Unpaired.explains(self, scan: Scan) -> Bool {
  @desk == scan.desk
    and (@event == scan.event or (@event is :stamp and scan.event is :out))
    and @time <= scan.time
    and (@event is :entry or scan.time - @time <= 5m)
}

pub spec fn Journey.explains(self, scan: Scan) -> Bool {
  @folder == scan.folder and is_explained(scan, @visits, @unpaired)
}

pub spec fn Journey.is_stamped_at(self, desk: Text, time: Moment) -> Bool {
  has_stamp(@visits, @unpaired, desk, time)
}

// Returns a journey for each folder, in the order of their names.
pub fn rebuild(log: [Scan]) -> List<Journey> {
  // No scan is lost, none is invented, and no folder has two journeys.
  claim every scan in log {
    any journey in result { journey.explains(scan) }
  }

  claim every journey in result { journey.is_true_to(log) }
  claim result.all_distinct(journey => journey.folder)

  latest = log.max_by(scan => scan.time) else return []
  groups = log.group_by(scan => scan.folder)
  var journeys = groups.map((folder, own) => follow(folder, own, latest.time))
  spec entries = groups.entry_list()

  prove every i, journey in journeys { journey.is_true_to(log) } by {
    is_true_to_whole_log(journey, entries[i].value, log, latest.time)
  }

  prove journeys.all_distinct(journey => journey.folder)
  prove every scan in log {
    any journey in journeys { journey.explains(scan) }
  }

  journeys.sort_by(journey => journey.folder[..])
  journeys
}

fn follow(folder: Str, own: [Scan], log_end: Moment) -> Journey {
  proved require own.size > 0, every scan in own { scan.folder == folder and scan.time <= log_end }
  claim result.folder == folder and result.is_made_of(own, log_end)
  claim every scan in own { result.explains(scan) }

  var trail = Trail {}, ends_with_second_entry = false
  by_time = own.sorted_by(scan => scan.time)
  instants = by_time.chunks_by(scan => scan.time)
  proof chunks_are_instants(by_time)
  for index, together in instants {
    invariant every scan in trail.seen { own.has(scan) }
    invariant every i in 0..index {
      every scan in instants[i] { trail.seen.has(scan) }
    }

    invariant every scan in trail.seen { index > 0 and scan.time <= instants[index - 1][0].time }

    // Only the folder's last instant leaves a doubt, since any later scan shows where it went.
    if index == instants.size - 1 {
      ends_with_second_entry = together.any(scan => trail.repeats_entry(scan))
    }

    trail.add_simultaneous(together, instants.get(index + 1) else [])
  }

  prove every scan in own { trail.seen.has(scan) }
  still_open = trail.open_visit(log_end, ending: :still_in_tray)
  may_be_back = ends_with_second_entry and still_open is none and trail.unpaired.is_empty()
  var visits = take trail.visits
  if still_open is some(visit) { visits.push(visit) }
  Journey { folder, visits, unpaired: trail.unpaired, may_be_back }
}

type Place = unseen | in_tray(entry: Scan, urgency: Urgency) | left(exit: Scan)

// What's known of one folder, partway through its scans. `seen` has those taken so far.
type Trail {
  place: Place = :unseen,
  urgency: Urgency = :normal,
  visits: List<Visit> = [],
  unpaired: List<Unpaired> = [],
  seen: ProofOnly<List<Scan>> = proof_only([]),
}
  claim every visit in @visits { not visit.is_open() and visit.is_scanned_in(@seen) }
  claim every half in @unpaired { is_half_of(half, @seen) }
  claim @place.agrees_with(@seen, @visits, @unpaired)
  claim every scan in @seen { is_explained(scan, @visits, @unpaired) or @place.holds(scan) }

// `next` has the folder's scans at the next instant that has any.
fn Trail.add_simultaneous(edit self, together: [Scan], next: [Scan]) {
  proved require every scan in together { comes_next(scan, @seen) and comes_next(scan, together) }
  claim every scan in @seen { (old @seen).has(scan) or together.has(scan) }
  claim (every scan in old @seen { @seen.has(scan) }) and every scan in together { @seen.has(scan) }

  marks = together.filter_map(scan => scan.urgency)
  if marks.max_by(mark => Int(mark)) is some(highest) { @urgency = highest }

  in_order = @in_journey_order(together, next)
  for index, scan in in_order {
    invariant identical(@seen, old @seen + in_order[..index])

    match scan.event {
      :entry => @enter(scan)
      :stamp | :out => @leave(scan)
    }
  }
}

// The steps that a folder can take in one instant, in order.
type Stage = leaving | passing_through | entering

// Scans that have the same time are taken in the order that makes a journey of them, and not in the
// file's. The folder ends up at the desk that it leaves next, if it can. Names only settle a tie.
// A desk's `out` goes just after its stamp, and so is ignored as a repeat of it.
fn Trail.in_journey_order(self, together: [Scan], next: [Scan]) -> List<Scan> {
  claim is_permutation(result, together)

  entered = desks_with([:entry], together)
  left = desks_with([:stamp, :out], together)
  left_next = desks_with([:stamp, :out], next)
  is_moving_on =
    left_next.any(desk => not @is_in_tray(desk) and entered.has(desk) and not left.has(desk))
  together.sorted_by(scan => {
    is_due = left_next.has(scan.desk)
    stage: Stage = if @is_in_tray(scan.desk) {
      // Another entry here is a double scan, unless a later exit shows that the folder came back.
      if scan.event is :entry and is_due and not is_moving_on { :entering } else { :leaving }
    } else if not entered.has(scan.desk) and @repeats_exit(scan) {
      :leaving
    } else if left.has(scan.desk) {
      :passing_through
    } else {
      :entering
    }

    (Int(stage), is_due, scan.desk[..], Int(scan.event))
  })
}

fn desks_with(events: [Event], scans: [Scan]) -> Set<Text> {
  Set.of(scans.filter_map(scan => if events.has(scan.event) { scan.desk } else { none }))
}

fn Trail.enter(edit self, scan: Scan) {
  proved require scan.event is :entry, comes_next(scan, @seen)
  claim identical(@seen, old @seen + [scan])

  is_repeat = @repeats_entry(scan)
  @seen = proof_only(@seen + [scan])
  if is_repeat { return }  // It was scanned twice.

  if @place is :in_tray(entry, _) { @unpaired.push(Unpaired(entry)) }
  @place = :in_tray(scan, @urgency)
}

fn Trail.leave(edit self, scan: Scan) {
  proved require scan.event is not :entry, comes_next(scan, @seen)
  claim identical(@seen, old @seen + [scan])

  closed = @open_visit(scan.time, if scan.event is :stamp { :stamped } else { :taken_out })
  is_repeat = @repeats_exit(scan)
  @seen = proof_only(@seen + [scan])
  if is_repeat { return }

  if closed is some(visit) and visit.desk == scan.desk {
    @visits.push(visit)
  } else {
    if @place is :in_tray(entry, _) { @unpaired.push(Unpaired(entry)) }
    @unpaired.push(Unpaired(scan))
  }

  @place = :left(scan)
}

fn Trail.repeats_entry(self, scan: Scan) -> Bool { scan.event is :entry and @is_in_tray(scan.desk) }

// An exit that comes after `double_exit_window` is from another visit, whose entry was missed. So
// is a stamp that follows an `out`, however soon.
fn Trail.repeats_exit(self, scan: Scan) -> Bool {
  @place is :left(earlier)
    and scan.desk == earlier.desk
    and scan.time - earlier.time <= double_exit_window
    and not (earlier.event is :out and scan.event is :stamp)
}

fn Trail.is_in_tray(self, desk: Str) -> Bool { @place is :in_tray(entry, _) and entry.desk == desk }

// Returns none if the folder isn't in a tray.
fn Trail.open_visit(self, until: Moment, ending: Ending) -> Visit? {
  :in_tray(entry, urgency) = @place else return none
  Visit { folder: entry.folder, desk: entry.desk, urgency, arrived: entry.time, until, ending }
}
