import ./fixtures { at, entry, out, stamp }
import ./scans { Log, Scan }
import ./study { Settings, Study }

// Each stuck folder, with the sittings that count.
fn stuck_in(log: [Scan], stuck_after: MinSittings = 1) -> Text {
  settings = Settings { max_pause: 30, miss_window: 30, min_choices: 10, stuck_after }
  found = Study(Log { scans: log }, settings)
  found.stuck.map(one => "{one.visit.folder} {one.sittings}").join(", ")
}

fn passing(folder: Str, arrived: Int, stamped: Int) -> List<Scan> {
  [entry(arrived, folder, "A"), stamp(stamped, folder, "A")]
}

test "a sitting counts once, however many later arrivals it stamps" {
  log = passing("F", 1, 100) + passing("G", 2, 101) + passing("H", 3, 200) + [entry(0, "L", "A")]
  expect stuck_in(log, 2) == "L 2"
  expect stuck_in(log, 3) == ""
}

test "only a folder that came in a later minute counts" {
  lying = Scan { ..entry(0, "L", "A"), time: at(1) - 1s }
  expect stuck_in(passing("F", 1, 100) + [lying]) == "L 1"
  expect stuck_in([entry(0, "F", "A"), Scan { ..lying, folder: "G" }, stamp(9, "G", "A")]) == ""
}

test "an out, a stamp with no entry and a stamp at another desk don't count" {
  others: List<Scan> = [
    entry(1, "F", "A"),
    out(100, "F", "A"),
    stamp(200, "G", "A"),
    entry(2, "H", "B"),
    stamp(300, "H", "B"),
  ]
  expect stuck_in(others + [entry(0, "L", "A")]) == ""
}

test "a folder with a missed scan isn't stuck, but its paired stamps count against others" {
  log = passing("F", 5, 100) + [entry(0, "L", "A")]
  expect stuck_in(log + [stamp(-9, "L", "B")]) == ""
  expect stuck_in(log + [stamp(-9, "F", "B")]) == "L 1"
}

test "a folder that has left isn't stuck, and one that came back is judged from its return" {
  log = passing("F", 5, 100) + passing("G", 150, 200) + [entry(0, "L", "A")]
  expect stuck_in(log + [each(stamp(300, "L", "A"), out(300, "L", "A"))]) == ""
  expect stuck_in(log + [out(110, "L", "A"), entry(120, "L", "A")]) == "L 1"
}

type Pause = Int where 0 <= it <= 60

// A folder has the time since the one before it arrived, and since that one was stamped.
test "a desk that takes the oldest first has no stuck folder, whatever its backlog" (
  folders: List<(Pause, Pause)>,
  done: u8,
) {
  var log = List<Scan>(), arrived = 0, stamped = 0
  for i, (after_arrival, after_stamp) in folders {
    arrived += after_arrival
    stamped = max(arrived, stamped + after_stamp)
    log.push(entry(arrived, "F{i}", "A"))
    if i < Int(done) % folders.size { log.push(stamp(stamped, "F{i}", "A")) }
  }

  expect stuck_in(log) == ""
}
