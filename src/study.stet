// Puts together all that's inferred from one log.
import ./desks { Desk }
import ./journeys { Journey }
import ./scans { Scan }

pub data Study { journeys: List<Journey>, desks: Map<Text, Desk> }

pub fn Study.new(log: [Scan]) -> Study {
  all = journeys.rebuild(log)
  Study { desks: desks.gather(all), journeys: all }
}
