// Puts together all that's inferred from one log.
import ./clock { Minutes }
import ./desks { Desk }
import ./journeys { Journey }
import ./scans { Scan }

pub data Thresholds { max_pause: Minutes }

pub data Study { journeys: List<Journey>, desks: Map<Text, Desk> }

pub fn Study.new(log: [Scan], thresholds: Thresholds) -> Study {
  all = journeys.rebuild(log)
  Study { desks: desks.gather(all, thresholds.max_pause), journeys: all }
}
