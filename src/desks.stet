// Gathers what happened at each desk, and rebuilds its pile at any moment.
part proofs/desks

import ./clock { Minutes, minutes_between }
import ./journeys { Journey, Unpaired, Visit }
import ./sittings { Sitting }

// `visits` are in the order of their arrival, and then of their folders' names.
// `stamps` also has those on folders whose entry was missed, since they show the official at work.
// `log_end` is the time of the last scan at any desk.
pub type Desk {
  pub readonly name: Text,
  pub readonly visits: List<Visit>,
  pub readonly stamps: List<Moment>,
  pub readonly max_pause: Minutes,
  pub readonly sittings: List<Sitting>,
  pub readonly log_end: Moment,
}
  where every i in 1..visits.size { visits[i - 1].arrived <= visits[i].arrived },
    every i in 1..stamps.size { stamps[i - 1] <= stamps[i] }
  claim sittings.are_sittings_of(@sittings, @stamps, @max_pause)
  claim every j in 0..@visits.size {
    every i in 0..j {
      (@visits[i].arrived, @visits[i].folder[..]) <= (@visits[j].arrived, @visits[j].folder[..])
    }
  }

pub fn Desk.new(
  name: Str,
  visits: [Visit],
  stamps: [Moment],
  max_pause: Minutes,
  log_end: Moment,
) -> Desk {
  claim result.name == name and result.max_pause == max_pause and result.log_end == log_end
  claim is_permutation(result.visits, visits) and is_permutation(result.stamps, stamps)

  in_order = stamps.sorted()
  Desk {
    name,
    visits: visits.sorted_by(visit => (visit.arrived, visit.folder[..])),
    max_pause,
    sittings: sittings.find(in_order, max_pause),
    stamps: in_order,
    log_end,
  }
}

// The times of all the stamps that a desk made, with a repeat for each that shares an instant.
pub spec fn stamps_at(desk: Text, all: [Journey]) -> [Moment] {
  all.flat_map(journey => paired_stamps(desk, journey.visits) + lone_stamps(desk, journey.unpaired))
}

spec fn paired_stamps(desk: Text, visits: [Visit]) -> [Moment] {
  visits.filter(visit => visit.desk == desk and visit.is_stamped()).map(visit => visit.until)
}

spec fn lone_stamps(desk: Text, unpaired: [Unpaired]) -> [Moment] {
  unpaired.filter(scan => scan.desk == desk and scan.event is :stamp).map(scan => scan.time)
}

pub spec fn visits_at(desk: Text, all: [Journey]) -> [Visit] {
  all.flat_map(journey => journey.visits.filter(visit => visit.desk == desk))
}

// Returns every desk that a scan names, in the order of their names.
pub fn gather(all: [Journey], max_pause: Minutes, log_end: Moment) -> Map<Text, Desk> {
  claim every journey in all {
    (every visit in journey.visits { result.has(visit.desk) })
      and every scan in journey.unpaired { result.has(scan.desk) }
  }

  // Each desk has all of its own visits and stamps, once each, and no others.
  claim every name, desk in result {
    desk.name == name
      and desk.max_pause == max_pause
      and desk.log_end == log_end
      and is_permutation(desk.visits, visits_at(name, all))
      and is_permutation(desk.stamps, stamps_at(name, all))
  }

  var visits = Map<Text, List<Visit>>(), stamps = Map<Text, List<Moment>>()
  for index, journey in all {
    invariant every name: Text {
      identical(listed(visits, name), visits_at(name, all[..index]))
    }

    invariant every name: Text {
      identical(listed(stamps, name), stamps_at(name, all[..index]))
    }

    invariant every done in all[..index] {
      (every visit in done.visits { visits.has(visit.desk) })
        and every scan in done.unpaired { visits.has(scan.desk) }
    }

    add_journey(journey, edit visits, edit stamps)
  }

  var desks = Map<Text, Desk>()
  for name in visits.keys().sorted() {
    desks[name] = Desk(name, visits[name], stamps.get(name) else [], max_pause, log_end)
  }

  desks
}

fn add_journey(
  journey: Journey,
  edit visits: Map<Text, List<Visit>>,
  edit stamps: Map<Text, List<Moment>>,
) {
  claim every name: Text {
    identical(
      listed(visits, name),
      listed(old visits, name) + journey.visits.filter(visit => visit.desk == name),
    )
  }

  claim every name: Text {
    identical(
      listed(stamps, name),
      listed(old stamps, name)
        + paired_stamps(name, journey.visits)
        + lone_stamps(name, journey.unpaired),
    )
  }

  claim (every name, _ in old visits { visits.has(name) })
    and (every visit in journey.visits { visits.has(visit.desk) })
    and every scan in journey.unpaired { visits.has(scan.desk) }

  for index, visit in journey.visits {
    invariant every name: Text {
      identical(
        listed(visits, name),
        listed(old visits, name) + journey.visits[..index].filter(done => done.desk == name),
      )
    }

    invariant every name: Text {
      identical(
        listed(stamps, name),
        listed(old stamps, name) + paired_stamps(name, journey.visits[..index]),
      )
    }

    visits.get_or_insert(visit.desk, []).push(visit)
    if visit.is_stamped() { stamps.get_or_insert(visit.desk, []).push(visit.until) }
  }

  spec paired = visits
  for index, scan in journey.unpaired {
    invariant every name: Text { identical(listed(visits, name), listed(paired, name)) }
    invariant every name: Text {
      identical(
        listed(stamps, name),
        listed(old stamps, name)
          + paired_stamps(name, journey.visits)
          + lone_stamps(name, journey.unpaired[..index]),
      )
    }

    _ = visits.get_or_insert(scan.desk, [])
    if scan.event is :stamp { stamps.get_or_insert(scan.desk, []).push(scan.time) }
  }
}

// Whether a folder that waited this long for a sitting had just missed one that ended at `stamp`.
// It goes by the stamps alone: that one was the last before the folder came, a long pause followed,
// and the folder came within `window` of it and then waited longer than it was late.
spec fn Desk.is_near_miss(
  self,
  stamp: Moment,
  arrived: Moment,
  waited: Int,
  window: Minutes,
) -> Bool {
  late = minutes_between(stamp, arrived)
  sittings.is_last_before_pause(stamp, arrived, @stamps, @max_pause)
    and late <= window
    and late < waited
    and minutes_between(stamp, @log_end) > @max_pause
}

// Whether `missed_by` reports only a near miss, and reports it if there was one.
pub spec fn Desk.is_missed_by(
  self,
  missed_by: Int?,
  arrived: Moment,
  waited: Int,
  window: Minutes,
) -> Bool {
  (if missed_by is some(late) {
    late >= 0 and any sitting in @sittings {
      @is_near_miss(sitting.last, arrived, waited, window)
        and late == minutes_between(sitting.last, arrived)
    }
  })
    and every stamp in @stamps {
      if @is_near_miss(stamp, arrived, waited, window) {
        missed_by == minutes_between(stamp, arrived)
      }
    }
}

// Returns the minutes by which a folder just missed a sitting, or none if it didn't.
pub fn Desk.just_missed_by(self, arrived: Moment, waited: Int, window: Minutes) -> Int? {
  claim @is_missed_by(result, arrived, waited, window)

  begun = @sittings.partition_point(sitting => sitting.first <= arrived)
  latest = try @sittings[..begun].last()
  late = minutes_between(latest.last, arrived)
  proof sittings.latest_ends_before_pause(@sittings, begun - 1, arrived, @stamps, @max_pause)

  // If the log stops before the pause is a long one, the official may still be at work.
  has_ended = latest.last <= arrived and minutes_between(latest.last, @log_end) > @max_pause
  if has_ended and late <= window and late < waited { late } else { none }
}

// Returns the position of the sitting that a stamp was made in.
pub fn Desk.sitting_of(self, stamp: Moment) -> Int {
  proved require @stamps.has(stamp)
  claim 0 <= result < @sittings.size
  claim every i, sitting in @sittings { (sitting.first <= stamp <= sitting.last) == (i == result) }

  proof sittings.are_in_order(@sittings, @stamps, @max_pause)
  @sittings.partition_point(sitting => sitting.last < stamp)
}

// Returns the folders in the tray once every scan up to `time` was made, oldest first.
pub fn Desk.pile_at(self, time: Moment) -> List<Visit> {
  @visits.filter(visit => visit.arrived <= time and not visit.is_over_by(time))
}

// How many folders lay in the tray before a sitting's first stamp, and after its last.
pub data PileSizes { before: Int, after: Int }

// Returns the sizes for each sitting. It counts, since rebuilding each pile would be quadratic.
pub fn Desk.pile_sizes(self) -> List<PileSizes> {
  departures = @visits.filter(visit => not visit.is_open()).map(visit => visit.until).sorted()
  @sittings.map(sitting => PileSizes {
    before: @visits.partition_point(visit => visit.arrived < sitting.first)
      - departures.partition_point(time => time < sitting.first),
    after: @visits.partition_point(visit => visit.arrived <= sitting.last)
      - departures.partition_point(time => time <= sitting.last),
  })
}
