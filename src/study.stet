// Puts together all that's inferred from one log.
part proofs/study

import ./clock { Minutes, minutes_between }
import ./desks { Desk }
import ./habits { MinChoices }
import ./journeys { Journey }
import ./scans { Log, Scan }
import ./silences { Silence }
import ./stuck { MinSittings, Stuck }
import ./waits { Leg, minutes_of, sits_through }

// What the user chose on the command line.
pub data Settings {
  max_pause: Minutes,
  miss_window: Minutes,
  min_choices: MinChoices,
  with_leanings: Bool = false,
  stuck_after: MinSittings,
}

// From the first scan to the last.
pub data Period { start: Moment, end: Moment }

// What looks like a mistake in the log. A slip is warned of, and changes no figure.
pub data Slips {
  ignored_urgencies: Int?,  // The column that holds them, counting from 1.
  silence: Silence?,
  may_be_back: List<Text>,  // Finished folders that may be back in a tray, in order of name.
}

// A folder with a missed scan is in `incomplete`. Each of the others has a run of `legs`, unless
// it's in `stuck` and the study `skips_stuck`.
pub type Study {
  pub readonly settings: Settings,
  pub readonly period: Period?,
  pub readonly desks: Map<Text, Desk>,
  pub readonly legs: List<Leg>,
  pub readonly incomplete: List<Journey>,
  pub readonly stuck: List<Stuck>,
  pub readonly skips_stuck: Bool = false,
  pub readonly slips: Slips,
}
  claim every name, desk in @desks {
    desk.name == name and desk.max_pause == @settings.max_pause and @period?.end == desk.log_end
  }
  claim every journey in @incomplete { journey.unpaired.size > 0 }
  claim are_grouped(@legs)
  // Every leg keeps the rules for its own desk.
  claim every leg in @legs {
    @desks.get(leg.visit.desk) is some(desk) and leg.is_right_for(desk, @settings.miss_window)
  }

pub fn Study.new(log: Log, settings: Settings) -> Study {
  claim result.settings == settings
  claim if result.period is some(period) {
    journeys.ends_at(log.scans, period.end)
  } else {
    log.scans.size == 0
  }

  // Each visit was really scanned, and only a stamp on another folder passes it over.
  claim every leg in result.legs {
    leg.visit.is_scanned_in(log.scans) and is_passed_by_another(leg, log.scans)
  }

  // No folder is dropped, and only those with a missed scan are left out.
  claim every scan in log.scans { is_accounted_for(scan, result.legs, result.incomplete) }
  claim result.incomplete
    == journeys.rebuild(log.scans).filter(journey => journey.unpaired.size > 0)

  // Each of the others has a leg for every visit, and its parts add up.
  claim every journey in journeys.rebuild(log.scans) {
    are_legs_of(legs_of(journey.folder, result.legs), journey)
  }

  // Each desk that's scanned is there, with its own stamps for sittings and visits for piles.
  claim every scan in log.scans { result.desks.has(scan.desk) }
  claim every name, desk in result.desks {
    is_permutation(desk.stamps, desks.stamps_at(name, journeys.rebuild(log.scans)))
      and is_permutation(desk.visits, desks.visits_at(name, journeys.rebuild(log.scans)))
  }

  // The stuck folders are found, and none is left out yet.
  claim stuck.are_all_in(result.stuck, result.legs, result.desks, settings.stuck_after)
  claim not result.skips_stuck

  claim result.slips.ignored_urgencies == log.ignored_urgencies
  claim result.slips.silence == silences.longest(log.scans)

  period = period_of(log.scans)
  silence = silences.longest(log.scans)
  all = journeys.rebuild(log.scans)
  may_be_back = all.filter(journey => journey.may_be_back).map(journey => copy journey.folder)
  all_desks = desks_of(all, period, settings.max_pause)
  spec rebuilt = all
  (legs, incomplete) = divide_complete(all, all_desks, settings.miss_window)
  proof are_true_to_log(legs, incomplete, rebuilt, all_desks, log.scans, settings.miss_window)
  lying = stuck.find(legs, all_desks, settings.stuck_after)

  Study {
    settings,
    period,
    desks: all_desks,
    legs,
    incomplete,
    stuck: lying,
    slips: Slips { ignored_urgencies: log.ignored_urgencies, silence, may_be_back },
  }
}

// A log with no scans has no period, and no desks.
fn desks_of(all: [Journey], period: Period?, max_pause: Minutes) -> Map<Text, Desk> {
  log_end = period?.end else return Map()
  desks.gather(all, max_pause, log_end)
}

// Returns the legs of the complete journeys, and the journeys that have a missed scan.
fn divide_complete(
  take all: List<Journey>,
  all_desks: Map<Text, Desk>,
  miss_window: Minutes,
) -> (List<Leg>, List<Journey>) {
  proved require all.all_distinct(journey => journey.folder)
  proved require every journey in all {
    every visit in journey.visits { visit.folder == journey.folder }
  }

  claim identical(result.1, all.filter(journey => journey.unpaired.size > 0))
  claim are_divided(result.0, all, all_desks, miss_window) and are_grouped(result.0)

  spec given = all
  var legs = List<Leg>(), incomplete = List<Journey>()
  for index, journey in take all {
    // Each journey that's done has its legs, and those to come have none yet.
    invariant every i in 0..index { are_legs_of(legs_of(given[i].folder, legs), given[i]) }
    invariant every i in index..given.size { legs_of(given[i].folder, legs).size == 0 }

    if journey.is_complete() {
      own = waits.divide(journey, all_desks, miss_window)
      proof join_their_own_folder(own, index, legs, given)
      legs.append(own)
    } else {
      incomplete.push(journey)
    }
  }

  (legs, incomplete)
}

// Whether a scan belongs to a visit that's counted, or its folder is listed as left out.
spec fn is_accounted_for(scan: Scan, legs: [Leg], incomplete: [Journey]) -> Bool {
  (any leg in legs { leg.visit.folder == scan.folder and leg.visit.explains(scan) })
    or any journey in incomplete { journey.folder == scan.folder }
}

spec fn legs_of(folder: Text, legs: [Leg]) -> [Leg] {
  legs.filter(leg => leg.visit.folder == folder)
}

// A folder with a missed scan has no legs. Any other has one for each visit, and their parts add up
// to its whole wait, with each minute between two visits put down to the right cause.
spec fn are_legs_of(own: [Leg], journey: Journey) -> Bool {
  if journey.unpaired.size > 0 { return own.size == 0 }

  own.size > 0
    and own.map(leg => leg.visit) == journey.visits
    and waits.are_linked(own)
    and own.sum(leg => minutes_of(leg.wait))
      == minutes_between(own[0].visit.arrived, own[own.size - 1].visit.until)
}

// A folder is passed over only if it was already in the tray when that desk stamped another, and
// only from then on.
spec fn is_passed_by_another(leg: Leg, log: [Scan]) -> Bool {
  if leg.wait.passed_over > 0 or leg.times_passed > 0 {
    any scan in log {
      scan.event is :stamp
        and scan.desk == leg.visit.desk
        and scan.folder != leg.visit.folder
        and sits_through(leg.visit, scan.time)
        and leg.wait.passed_over == minutes_between(scan.time, leg.visit.until)
    }
  }
}

fn period_of(log: [Scan]) -> Period? {
  times = log.map(scan => scan.time)
  Period { start: try times.min(), end: try times.max() }
}

pub fn Study.stuck_folders(self) -> Set<Text> {
  claim every folder: Text {
    result.has(folder) == any one in @stuck { one.visit.folder == folder }
  }

  Set.of(@stuck.map(one => one.visit.folder))
}

// The stuck folders that are in the waits.
pub fn Study.counted_stuck(self) -> [Stuck] {
  if @skips_stuck { [] } else { @stuck }
}

// The stuck folders that are left out of the waits.
pub fn Study.skipped_stuck(self) -> [Stuck] {
  if @skips_stuck { @stuck } else { [] }
}

// Leaves the stuck folders out of the waits.
pub fn Study.skip_stuck(edit self) {
  claim @legs == (old @legs).filter(leg => not (old self).stuck_folders().has(leg.visit.folder))
  claim identical(self, Study { ..old self, legs: @legs, skips_stuck: true })

  folders = @stuck_folders()
  proof stay_grouped(@legs, folders)
  @legs.retain(leg => not folders.has(leg.visit.folder))
  @skips_stuck = true
}

// Every desk has an entry, even if all of its folders were left out.
pub fn Study.legs_by_desk(self) -> Map<Text, List<Leg>> {
  claim every name, _ in @desks { result.has(name) }
  claim every name, own in result { own == @legs.filter(leg => leg.visit.desk == name) }

  var groups = Map.of(@desks.keys(), name => (name, List<Leg>()))
  for index, leg in @legs {
    invariant every name, own in groups {
      identical(own, @legs[..index].filter(done => done.visit.desk == name))
    }

    groups[leg.visit.desk].push(leg)
  }

  groups
}

pub fn Study.legs_by_folder(self) -> List<[Leg]> {
  // No leg is dropped or repeated, and no folder's wait is split between two groups.
  claim result.flat_map(own => own) == @legs
  claim every own in result {
    own.size > 0 and identical(own, legs_of(own[0].visit.folder, @legs))
  }

  proof runs_are_folders(@legs)
  @legs.chunks_by(folder_of)
}

fn folder_of(leg: Leg) -> Str { leg.visit.folder }

// Whether each folder's legs are next to one another.
spec fn are_grouped(legs: [Leg]) -> Bool {
  every j in 1..legs.size {
    every i in 0..j {
      if legs[i].visit.folder == legs[j].visit.folder {
        legs[j - 1].visit.folder == legs[j].visit.folder
      }
    }
  }
}
