// Puts together all that's inferred from one log.
import ./clock { Minutes }
import ./desks { Desk }
import ./habits { MinChoices }
import ./journeys { Journey }
import ./scans { Scan }
import ./waits { Leg }

pub data Thresholds { max_pause: Minutes, miss_window: Minutes, min_choices: MinChoices }

// From the first scan to the last.
pub data Period { start: Moment, end: Moment }

// A folder with a missed scan is in `incomplete`. Each of the others has a run of `legs`.
pub data Study {
  thresholds: Thresholds,
  period: Period?,
  desks: Map<Text, Desk>,
  legs: List<Leg>,
  incomplete: List<Journey>,
}

pub fn Study.new(log: [Scan], thresholds: Thresholds) -> Study {
  all = journeys.rebuild(log)
  var found = Study {
    thresholds,
    period: period_of(log),
    desks: desks.gather(all, thresholds.max_pause),
    legs: [],
    incomplete: [],
  }

  for journey in take all {
    if journey.is_complete() {
      found.legs.append(waits.divide(journey, found.desks, thresholds.miss_window))
    } else {
      found.incomplete.push(journey)
    }
  }

  found
}

fn period_of(log: [Scan]) -> Period? {
  times = log.map(scan => scan.time)
  Period { start: try times.min(), end: try times.max() }
}

// Every desk has an entry, even if all of its folders were left out.
pub fn Study.legs_by_desk(self) -> Map<Text, List<Leg>> {
  var groups = Map.of(@desks.keys(), name => (name, List<Leg>()))
  for leg in @legs { groups[leg.visit.desk].push(leg) }
  groups
}

pub fn Study.legs_by_folder(self) -> List<[Leg]> { @legs.chunks_by(leg => leg.visit.folder[..]) }
