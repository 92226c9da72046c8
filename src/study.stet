// Puts together all that's inferred from one log.
part proofs/study

import ./clock { Minutes, minutes_between }
import ./desks { Desk }
import ./habits { MinChoices }
import ./journeys { Journey }
import ./scans { Scan }
import ./waits { Leg, sits_through }

pub data Thresholds { max_pause: Minutes, miss_window: Minutes, min_choices: MinChoices }

// From the first scan to the last.
pub data Period { start: Moment, end: Moment }

// A folder with a missed scan is in `incomplete`. Each of the others has a run of `legs`.
pub type Study {
  pub readonly thresholds: Thresholds,
  pub readonly period: Period?,
  pub readonly desks: Map<Text, Desk>,
  pub readonly legs: List<Leg>,
  pub readonly incomplete: List<Journey>,
}
  claim every name, desk in @desks {
    desk.name == name and desk.max_pause == @thresholds.max_pause
  }
  // Every leg keeps the rules for its own desk.
  claim every leg in @legs {
    @desks.get(leg.visit.desk) is some(desk) and leg.is_right_for(desk, @thresholds.miss_window)
  }

pub fn Study.new(log: [Scan], thresholds: Thresholds) -> Study {
  claim result.thresholds == thresholds
  claim every leg in result.legs {
    leg.visit.is_scanned_in(log) and is_passed_by_another(leg, log)
  }

  all = journeys.rebuild(log)
  spec rebuilt = all
  all_desks = desks.gather(all, thresholds.max_pause)
  var legs = List<Leg>(), incomplete = List<Journey>()
  for journey in take all {
    invariant every leg in legs {
      all_desks.get(leg.visit.desk) is some(desk) and leg.is_right_for(desk, thresholds.miss_window)
    }

    invariant every leg in legs {
      leg.visit.is_scanned_in(log) and is_passed_by_another(leg, log)
    }

    if journey.is_complete() {
      own = waits.divide(journey, all_desks, thresholds.miss_window)
      prove every leg in own {
        leg.visit.is_scanned_in(log) and is_passed_by_another(leg, log)
      } by {
        prove journey.visits.has(leg.visit)
        passed_only_by_another(
          leg,
          journey,
          rebuilt,
          all_desks[leg.visit.desk],
          log,
          thresholds.miss_window,
        )
      }

      legs.append(own)
    } else {
      incomplete.push(journey)
    }
  }

  Study { thresholds, period: period_of(log), desks: all_desks, legs, incomplete }
}

// A folder is passed over only if it was already in the tray when that desk stamped another, and
// only from then on.
spec fn is_passed_by_another(leg: Leg, log: [Scan]) -> Bool {
  if leg.wait.passed_over > 0 or leg.times_passed > 0 {
    any scan in log {
      scan.event is :stamp
        and scan.desk == leg.visit.desk
        and scan.folder != leg.visit.folder
        and sits_through(leg.visit, scan.time)
        and leg.wait.passed_over == minutes_between(scan.time, leg.visit.until)
    }
  }
}

fn period_of(log: [Scan]) -> Period? {
  times = log.map(scan => scan.time)
  Period { start: try times.min(), end: try times.max() }
}

// Every desk has an entry, even if all of its folders were left out.
pub fn Study.legs_by_desk(self) -> Map<Text, List<Leg>> {
  var groups = Map.of(@desks.keys(), name => (name, List<Leg>()))
  for leg in @legs { groups[leg.visit.desk].push(leg) }
  groups
}

pub fn Study.legs_by_folder(self) -> List<[Leg]> { @legs.chunks_by(leg => leg.visit.folder[..]) }
