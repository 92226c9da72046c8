// Puts together all that's inferred from one log.
import ./clock { Minutes }
import ./desks { Desk }
import ./habits { MinChoices }
import ./journeys { Journey }
import ./scans { Scan }
import ./waits { Leg }

pub data Thresholds { max_pause: Minutes, miss_window: Minutes, min_choices: MinChoices }

// A folder with a missed scan is in `incomplete`. Each of the others has a run of `legs`.
pub data Study {
  thresholds: Thresholds,
  desks: Map<Text, Desk>,
  legs: List<Leg>,
  incomplete: List<Journey>,
}

pub fn Study.new(log: [Scan], thresholds: Thresholds) -> Study {
  all = journeys.rebuild(log)
  var found = Study {
    thresholds,
    desks: desks.gather(all, thresholds.max_pause),
    legs: [],
    incomplete: [],
  }

  for journey in take all {
    if journey.is_complete() {
      found.legs.append(waits.divide(journey, found.desks, thresholds.miss_window))
    } else {
      found.incomplete.push(journey)
    }
  }

  found
}

pub fn Study.legs_by_folder(self) -> List<[Leg]> { @legs.chunks_by(leg => leg.visit.folder[..]) }
