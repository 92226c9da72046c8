import ./fixtures { at, entry, out, stamp }
import ./scans { Scan }

// Returns the legs of folder F.
fn legs_in(log: [Scan]) -> List<Leg> {
  all = journeys.rebuild(log)
  log_end = log.map(scan => scan.time).max() else panic("F is scanned")
  divide(all[0], desks.gather(all, 30, log_end), 30)
}

fn wait(courier: Int, for_sitting: Int, passed_over: Int, on_hold: Int = 0) -> Wait {
  Wait { courier, for_sitting, passed_over, on_hold }
}

test "a wait is divided at the arrival, and at the desk's next stamp" {
  legs = legs_in([
    entry(0, "F", "A"),
    stamp(7, "F", "A"),
    entry(20, "F", "B"),
    stamp(500, "F", "B"),
    entry(30, "G", "B"),
    stamp(100, "G", "B"),
  ])
  expect legs.map(leg => (leg.wait, leg.times_passed))
    == [(wait(0, 7, 0), 0), (wait(13, 80, 400), 1)]
  expect total(legs) == wait(13, 87, 400)
}

test "a stamp at the instant that a folder arrives or is stamped doesn't pass it over" {
  other = each(9, 10, 50, 51)
  legs =
    legs_in([entry(10, "F", "A"), stamp(50, "F", "A"), entry(0, "G", "A"), stamp(other, "G", "A")])
  expect (legs[0].wait, legs[0].times_passed) == (wait(0, 40, 0), 0)
}

test "a stamp at another desk doesn't pass a folder over" {
  expect total(legs_in([entry(10, "F", "A"), stamp(50, "F", "A"), stamp(20, "G", "B")]))
    == wait(0, 40, 0)
}

test "an unstamped folder waits until the log ends" {
  legs = legs_in([entry(0, "F", "A"), stamp(10, "G", "A"), stamp(25, "H", "A")])
  expect (legs[0].wait, legs[0].times_passed) == (wait(0, 10, 15), 2)
}

test "a folder is on hold from an out until its next entry, if it has one" {
  legs = legs_in([
    entry(0, "F", "A"),
    out(7, "F", "A"),
    entry(20, "F", "B"),
    stamp(25, "F", "B"),
    entry(28, "F", "A"),
    out(30, "F", "A"),
    entry(99, "G", "A"),
  ])
  expect legs.map(leg => leg.wait) == [wait(0, 7, 0, on_hold: 13), wait(0, 5, 0), wait(3, 2, 0)]
}

test "seconds lose no minute" {
  log = [
    entry(0, "F", "A"),
    stamp(1, "F", "A"),
    entry(2, "F", "B"),
    stamp(3, "G", "B"),
    stamp(4, "F", "B"),
  ]
  forty_seconds_apart = log.map(scan => Scan { ..scan, time: at(0) + (scan.time - at(0)) * 2 / 3 })
  expect total(legs_in(forty_seconds_apart)) == wait(1, 1, 0)
}

test "just missing a sitting costs the wait for the next, and no more" {
  legs =
    legs_in([stamp(10, "G", "A"), entry(14, "F", "A"), stamp(100, "H", "A"), stamp(900, "F", "A")])
  expect legs[0].missed_by == 4
  expect after_just_missing(legs) == 86
}

test "a sitting isn't missed until the log shows that it's over" {
  log = [entry(0, "G", "A"), stamp(60, "G", "A"), entry(62, "F", "A")]
  expect legs_in(log + [entry(90, "H", "B")])[0].missed_by is none
  expect legs_in(log + [entry(91, "H", "B")])[0].missed_by == 2
}

test "a folder that's soon taken out has still just missed a sitting that's over" {
  log = [entry(0, "G", "A"), stamp(60, "G", "A"), entry(65, "F", "A")]
  expect legs_in(log + [out(71, "F", "A"), entry(91, "H", "B")])[0].missed_by == 5
  expect legs_in(log + [out(71, "F", "A"), entry(90, "H", "B")])[0].missed_by is none
  expect legs_in(log + [out(70, "F", "A"), entry(91, "H", "B")])[0].missed_by is none
}
