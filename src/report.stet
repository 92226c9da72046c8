// The summary that's printed when no command is given.
import zone { Zone }
import ./clock
import ./listings
import ./study { Study }
import ./tables { Table, numbers, words }
import ./waits { Leg }

const delays_shown = 3

pub fn summary(found: Study, local: Zone) -> Text {
  period = found.period else return "There are no scans.\n"
  folders = found.legs_by_folder().size.with_noun("folder")
  whole = waits.total(found.legs).whole()

  var opening = "From {clock.show(period.start, local)} to {clock.show(period.end, local)}, "
    + "{folders} waited {whole.with_noun("minute")} in all.\n"
  waiting = found.legs.count(leg => leg.visit.is_open())
  if waiting > 0 {
    opening.add("That includes {waiting} still in a tray, counted up to the last scan.\n")
  }

  counted = found.counted_stuck().size
  if counted > 0 {
    of_all = share(stuck_minutes(found), whole)
    opening.add("Of those, {counted} may be stuck, with {of_all} of all the minutes: see stuck.\n")
  }

  if not found.incomplete.is_empty() {
    opening.add("It leaves out {found.incomplete.size} with a missed scan.\n")
  }

  skipped = found.skipped_stuck().size
  if skipped > 0 { opening.add("It leaves out {skipped} that may be stuck.\n") }

  var sections: List<Text> = [opening]
  if whole > 0 {
    sections += [causes(found.legs), largest_delays(found, whole)]
  }

  sections.push(listings.desks(found).to_text())
  sections.join("\n")
}

// The whole waits of the stuck folders, at every desk.
fn stuck_minutes(found: Study) -> Int {
  folders = found.stuck_folders()
  waits.total(found.legs.filter(leg => folders.has(leg.visit.folder))).whole()
}

fn causes(legs: [Leg]) -> Text {
  wait = waits.total(legs)
  rows = [
    ("with the courier", wait.courier),
    ("waiting for a sitting", wait.for_sitting),
    ("  of that, after just missing one", waits.after_just_missing(legs)),
    ("passed over", wait.passed_over),
    ("on hold", wait.on_hold),
  ]

  var listing = Table([words("Where the time went"), numbers("minutes"), numbers("share")])
  for (cause, minutes) in rows {
    listing.add([cause, minutes.with_commas(), share(minutes, wait.whole())])
  }

  listing.to_text()
}

fn largest_delays(found: Study, whole: Int) -> Text {
  var delays = List<(Text, Int)>()
  for desk, legs in found.legs_by_desk() {
    wait = waits.total(legs)
    delays.push(("with the courier to {desk}", wait.courier))
    delays.push(("waiting for a sitting at {desk}", wait.for_sitting))
    delays.push(("passed over at {desk}", wait.passed_over))
    delays.push(("on hold from {desk}", wait.on_hold))
  }

  delays.retain(((_, minutes)) => minutes > 0)
  delays.sort_by_int(((_, minutes)) => -minutes)
  var listing = Table([words("The largest delays"), numbers("minutes"), numbers("share")])
  for (delay, minutes) in delays.first_items(delays_shown) {
    listing.add([delay, minutes.with_commas(), share(minutes, whole)])
  }

  listing.to_text()
}

fn share(minutes: Int, whole: Int) -> Text { "{(100.0 * F64(minutes) / F64(whole)).to_fixed(0)}%" }
