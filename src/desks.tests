import ./fixtures { at, entry, log_end, out, stamp }
import ./scans { Scan }

fn desks_in(log: [Scan]) -> Map<Text, Desk> { gather(journeys.rebuild(log), 30, log_end) }

test "a pile holds the folders that are in and not yet stamped, oldest first" {
  desks = desks_in([entry(0, "G", "A"), entry(5, "F", "A"), stamp(9, "G", "A")])
  piles = [-1, 0, 5, 9, 99].map(
    minute => desks["A"].pile_at(at(minute)).map(visit => visit.folder).join(" ")
  )
  expect piles == ["", "G", "G F", "F", "F"]
}

test "a desk keeps a stamp whose entry was missed, but no folder whose stamp was" {
  desks = desks_in([entry(0, "F", "B"), stamp(5, "F", "A")])
  lone = Sitting { first: at(5), last: at(5), stamps: 1 }
  expect desks.values() == [
    Desk { name: "A", visits: [], stamps: [at(5)], max_pause: 30, sittings: [lone], log_end },
    Desk { name: "B", visits: [], stamps: [], max_pause: 30, sittings: [], log_end },
  ]
}

test "a pile is measured before and after each sitting" {
  log = [
    entry(0, "F", "A"),
    entry(1, "G", "A"),
    stamp(10, "F", "A"),
    entry(11, "H", "A"),
    stamp(12, "never in", "A"),
    stamp(13, "H", "A"),
    stamp(99, "G", "A"),
  ]
  expect desks_in(log)["A"].pile_sizes()
    == [PileSizes { before: 2, after: 1 }, PileSizes { before: 1, after: 0 }]
}

test "a folder that's taken out leaves the pile, and makes no sitting" {
  log = [entry(0, "F", "A"), entry(1, "G", "A"), out(9, "F", "A"), out(50, "never in", "A")]
  desk = desks_in(log)["A"]
  expect [8, 9].map(minute => desk.pile_at(at(minute)).size) == [2, 1]
  expect desk.sittings == []
}

fn stamping_at(minutes: [Int]) -> Desk { Desk("A", [], minutes.map(at), 30, log_end) }

test "a sitting is just missed only in the window after its last stamp" {
  desk = stamping_at([100, 120, 900])
  missed =
    [99, 110, 120, 121, 150, 151, 905].map(minute => desk.just_missed_by(at(minute), 500, 30))
  expect missed == [none, none, 0, 1, 30, none, 5]
  expect stamping_at([]).just_missed_by(at(0), 500, 30) is none
}

test "a folder that's nearer the next sitting didn't just miss the last" {
  desk = stamping_at([100, 140])
  expect desk.just_missed_by(at(119), 21, 30) == 19
  expect desk.just_missed_by(at(120), 20, 30) is none
  expect desk.just_missed_by(at(100), 0, 30) is none
}
