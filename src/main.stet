// The command line. This is the only module that reads or prints anything.
import cli
import io
import system
import tzdata
import zone { Zone }
import ./clock { Minutes }
import ./habits { MinChoices }
import ./listings
import ./report
import ./scans
import ./stuck { MinSittings }
import ./study { Settings, Study }
import ./tables { Table }
import ./waits { Leg }
import ./warnings { Warning }

// Finds what slows folders, from scans of them entering trays and being stamped.
// SCANS is a CSV file, or - for standard input. Its columns are time, folder, desk,
// event (in, stamp or out) and, if you have it, urgency (low, normal, high or urgent).
// With no command, it prints a summary.
data Options {
  file: cli.FileOrDash,
  zone: Text = "UTC",            // the scanners' time zone, such as Europe/Berlin
  pause: Minutes = 30,           // the longest pause within one sitting
  missed_within: Minutes = 30,   // how soon after a sitting counts as just missing it
  min_choices: MinChoices = 10,  // the fewest real choices for a habit or a leaning
  leanings: Bool,                // show the habit that a desk with no clear one leans toward
  stuck_after: MinSittings = 3,  // the fewest sittings that leave a stuck folder for later ones
  skip_stuck: Bool,              // leave the folders that may be stuck out of the waits
  csv: Bool,                     // print the command's table as CSV
  command: Command?,
} where not csv or command is not none, "--csv needs a command, such as desks"

type Command =
  | desks                  // divide the waits at each desk, and name its habit
  | folders                // divide each folder's wait, the longest first
  | visits(folder: Text?)  // divide the wait at each desk, for every folder or for one
  | habits                 // show the evidence for how each desk orders its pile
  | sittings(desk: Text?)  // list the sittings of every desk, or of one
  | trays(time: Text)      // list every pile as it stood at a time
  | gaps                   // list the scans whose other half was missed
  | stuck                  // list the folders that may be stuck in a tray

Options is cli.Cli {
  file as "SCANS",
  zone as "--zone NAME",
  pause as "--pause MINUTES",
  missed_within as "--missed-within MINUTES",
  min_choices as "--min-choices N",
  stuck_after as "--stuck-after N",
  command as "COMMAND"
}

// Only `present` prints findings, so none can get around its claims about warnings. The `cli` calls
// are let off so that they can print the help.
claim never uses Stdout except [present, cli.read, cli.report]

// The claim above lets `present` print in any way. This one holds it to `io.write_stdout`, the call
// that its claims are about. Other ways end the run at a closed pipe, before any warning.
claim never uses Stdout except [io.write_stdout, cli.read, cli.report]

const closed_pipe_exit_code: u8 = 141  // A shell gives this for a command that SIGPIPE ended.

// Why the run ends early.
data Stop { exit_code: u8, message: Text }

fn bad_scans(message: Str) -> Stop { Stop { exit_code: 1, message } }
fn bad_request(message: Str) -> Stop { Stop { exit_code: 2, message } }

fn read_log(file: cli.FileOrDash, local: Zone) -> scans.Log {
  input = io.reader_or_stdin(file.path()).read_all() catch e { fail bad_request("{e}") }
  text = input.utf8() else fail bad_scans("the scans aren't UTF-8 text")
  scans.parse(text, local) catch e { fail bad_scans("line {e.line}: {e.reason}") }
}

fn read_time(text: Str, local: Zone) -> Moment {
  clock.parse(text, local) catch e { fail bad_request("\"{text}\" {e.message}") }
}

fn legs_of(folder: Str, found: Study) -> List<Leg> {
  if found.incomplete.any(journey => journey.folder == folder) {
    fail bad_scans("the wait of \"{folder}\" can't be divided, since a scan was missed: see gaps")
  }

  if found.skipped_stuck().any(one => one.visit.folder == folder) {
    fail bad_scans("the wait of \"{folder}\" is left out, since it may be stuck: see stuck")
  }

  legs = found.legs.filter(leg => leg.visit.folder == folder)
  if legs.is_empty() { fail bad_request("no folder is called \"{folder}\"") }
  legs
}

fn table_for(command: Command, found: Study, local: Zone) -> Table {
  match command {
    :desks => listings.desks(found)
    :folders => listings.folders(found, local)
    :visits(none) => listings.visits(found.legs, local)
    :visits(some(folder)) => listings.visits(legs_of(folder, found), local)
    :habits => listings.habit_evidence(found)
    :sittings(desk) => {
      if desk is some(name) and not found.desks.has(name) {
        fail bad_request("no desk is called \"{name}\"")
      }

      listings.sittings(found, desk, local)
    }
    :trays(text) => listings.trays(found, read_time(text, local), local)
    :gaps => listings.gaps(found, local)
    :stuck => listings.stuck(found, local)
  }
}

fn output_for(options: Options, found: Study, local: Zone) -> Text {
  command = options.command else return report.summary(found, local)
  listing = table_for(command, found, local)
  if options.csv { listing.to_csv() } else { listing.to_text() }
}

// Returns the exit code. A reader that goes away, as `head` does, has seen some of the figures, so
// the run has to go on to its warning. `io.with_stdout` would end it here.
fn print_output(output: Str) -> u8 {
  io.write_stdout(output) catch e {
    if e.reason is :closed { return closed_pipe_exit_code }
    return io.report(3, "piles: the output is incomplete: {e}")
  }

  0
}

// Returns every warning that's due, in the order that they're printed.
fn warnings_for(command: Command?, found: Study, local: Zone) -> List<Warning> {
  // Folders that are left out are warned of, except by the command that lists them.
  claim if succeeds and found.incomplete.size > 0 and command is not some(:gaps) {
    result.has(:missed_scans(found.incomplete.size))
  }

  claim if succeeds and found.skips_stuck and found.stuck.size > 0 and command is not some(:stuck) {
    result.has(:skipped_as_stuck(found.stuck.size))
  }

  // The end of the scans is warned of exactly when the piles are asked for after it.
  claim if succeeds {
    result.any(warning => warning is :scans_ended(_))
      == (command is some(:trays(text))
        and found.period is some(period)
        and period.end < clock.parse(text, local))
  }

  // Every command warns of each slip that was found in the log.
  claim if succeeds and found.slips.ignored_urgencies is some(column) {
    result.has(:ignored_urgencies(column))
  }

  claim if succeeds and found.slips.silence is some(silence) { result.has(:long_silence(silence)) }
  claim if succeeds and found.slips.may_be_back.first() is some(folder) {
    result.has(:may_be_back(found.slips.may_be_back.size, folder))
  }

  var due = List<Warning>()
  if not found.incomplete.is_empty() and command is not some(:gaps) {
    due.push(:missed_scans(found.incomplete.size))
  }

  if not found.skipped_stuck().is_empty() and command is not some(:stuck) {
    due.push(:skipped_as_stuck(found.skipped_stuck().size))
  }

  if command is some(:trays(text)) and found.period is some(period) {
    if period.end < read_time(text, local) { due.push(:scans_ended(period.end)) }
  }

  slips = found.slips
  if slips.ignored_urgencies is some(column) { due.push(:ignored_urgencies(column)) }
  if slips.silence is some(silence) { due.push(:long_silence(silence)) }
  if slips.may_be_back.first() is some(folder) {
    due.push(:may_be_back(slips.may_be_back.size, folder))
  }

  due
}

fn present(options: Options, found: Study, local: Zone) -> u8 {
  claim if succeeds { io.write_stdout called }

  // Once any figure may have been printed, every warning follows, however the printing went.
  claim if succeeds {
    every warning in warnings_for(options.command, found, local) {
      after io.write_stdout(_) returned _ { io.print_error(warning.line(local)) called }
        and after io.write_stdout(_) failed _ { io.print_error(warning.line(local)) called }
    }
  }

  // A command that's refused prints no figure.
  claim if fails { io.write_stdout never called }

  // No warning changes the exit code.
  claim if succeeds { print_output returned result }

  due = warnings_for(options.command, found, local)
  exit_code = print_output(output_for(options, found, local))
  for warning in due { io.print_error(warning.line(local)) }
  exit_code
}

// The scans are freed before a table is built.
fn study_log(options: Options, local: Zone) -> Study {
  settings = Settings {
    max_pause: options.pause,
    miss_window: options.missed_within,
    min_choices: options.min_choices,
    with_leanings: options.leanings,
    stuck_after: options.stuck_after,
  }

  var found = Study(read_log(options.file, local), settings)
  if options.skip_stuck { found.skip_stuck() }
  found
}

fn run(options: Options) -> u8 {
  claim if not options.skip_stuck { Study.skip_stuck never called }

  local =
    tzdata.load(options.zone) else fail bad_request("no time zone is called \"{options.zone}\"")
  present(options, study_log(options, local), local)
}

fn main() -> u8 {
  options = cli.read<Options>("piles") catch e { return cli.report(e) }
  run(options) catch stop {
    io.report(stop.exit_code, "piles: {system.unquoted_line(stop.message)}")
  }
}
