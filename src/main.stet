// The command line. This is the only module that reads or prints anything.
import cli
import io
import printf
import system
import tzdata
import zone { Zone }
import ./clock { Minutes }
import ./habits { MinChoices }
import ./listings
import ./report
import ./scans
import ./silences { Silence }
import ./stuck { MinSittings }
import ./study { Study, Thresholds }
import ./tables { Table }
import ./waits { Leg }

// Finds what slows folders, from scans of them entering trays and being stamped.
// SCANS is a CSV file, or - for standard input. Its columns are time, folder, desk,
// event (in, stamp or out) and, if you have it, urgency (low, normal, high or urgent).
// With no command, it prints a summary.
data Options {
  file: cli.FileOrDash,
  zone: Text = "UTC",            // the scanners' time zone, such as Europe/Berlin
  pause: Minutes = 30,           // the longest pause within one sitting
  missed_within: Minutes = 30,   // how soon after a sitting counts as just missing it
  min_choices: MinChoices = 10,  // the fewest real choices for a habit or a leaning
  leanings: Bool,                // show the habit that a desk with no clear one leans toward
  stuck_after: MinSittings = 3,  // the fewest sittings that leave a stuck folder for later ones
  skip_stuck: Bool,              // leave the folders that may be stuck out of the waits
  csv: Bool,                     // print the command's table as CSV
  command: Command?,
} where not csv or command is not none, "--csv needs a command, such as desks"

type Command =
  | desks                  // divide the waits at each desk, and name its habit
  | folders                // divide each folder's wait, the longest first
  | visits(folder: Text?)  // divide the wait at each desk, for every folder or for one
  | habits                 // show the evidence for how each desk orders its pile
  | sittings(desk: Text?)  // list the sittings of every desk, or of one
  | trays(time: Text)      // list every pile as it stood at a time
  | gaps                   // list the scans whose other half was missed
  | stuck                  // list the folders that may be stuck in a tray

Options is cli.Cli {
  file as "SCANS",
  zone as "--zone NAME",
  pause as "--pause MINUTES",
  missed_within as "--missed-within MINUTES",
  min_choices as "--min-choices N",
  stuck_after as "--stuck-after N",
  command as "COMMAND"
}

// Findings are printed in just one way, which can't end the run before its warning.
claim never uses Stdout except [present, cli.read, cli.report]
claim never uses Stdout except [io.write_stdout, cli.read, cli.report]

const closed_pipe_exit_code: u8 = 141  // A shell gives this for a command that SIGPIPE ended.

// Why the run ends early.
data Stop { exit_code: u8, message: Text }

fn bad_scans(message: Str) -> Stop { Stop { exit_code: 1, message } }
fn bad_request(message: Str) -> Stop { Stop { exit_code: 2, message } }

fn read_log(file: cli.FileOrDash, local: Zone) -> scans.Log {
  input = io.reader_or_stdin(file.path()).read_all() catch e { fail bad_request("{e}") }
  text = input.utf8() else fail bad_scans("the scans aren't UTF-8 text")
  scans.parse(text, local) catch e { fail bad_scans("line {e.line}: {e.reason}") }
}

fn read_time(text: Str, local: Zone) -> Moment {
  clock.parse(text, local) catch e { fail bad_request("\"{text}\" {e.message}") }
}

fn legs_of(folder: Str, found: Study) -> List<Leg> {
  if found.incomplete.any(journey => journey.folder == folder) {
    fail bad_scans("the wait of \"{folder}\" can't be divided, since a scan was missed: see gaps")
  }

  if found.skipped.has(folder) {
    fail bad_scans("the wait of \"{folder}\" is left out, since it may be stuck: see stuck")
  }

  legs = found.legs.filter(leg => leg.visit.folder == folder)
  if legs.is_empty() { fail bad_request("no folder is called \"{folder}\"") }
  legs
}

fn table_for(command: Command, found: Study, with_leanings: Bool, local: Zone) -> Table {
  match command {
    :desks => listings.desks(found, with_leanings)
    :folders => listings.folders(found, local)
    :visits(none) => listings.visits(found.legs, local)
    :visits(some(folder)) => listings.visits(legs_of(folder, found), local)
    :habits => listings.habit_evidence(found, with_leanings)
    :sittings(desk) => {
      if desk is some(name) and not found.desks.has(name) {
        fail bad_request("no desk is called \"{name}\"")
      }

      listings.sittings(found, desk, local)
    }
    :trays(text) => listings.trays(found, read_time(text, local), local)
    :gaps => listings.gaps(found, local)
    :stuck => listings.stuck(found, local)
  }
}

fn output_for(options: Options, found: Study, local: Zone) -> Text {
  command = options.command else return report.summary(found, options.leanings, local)
  listing = table_for(command, found, options.leanings, local)
  if options.csv { listing.to_csv() } else { listing.to_text() }
}

// Returns the exit code. A reader that goes away, as `head` does, has seen some of the figures, so
// the run has to go on to its warning. `io.with_stdout` would end it here.
fn print_output(output: Str) -> u8 {
  io.write_stdout(output) catch e {
    if e.reason is :closed { return closed_pipe_exit_code }
    return io.report(3, "piles: the output is incomplete: {e}")
  }

  0
}

fn warn_of_gaps(found: Study) {
  if not found.incomplete.is_empty() { io.print_error(gap_warning(found.incomplete.size)) }
}

fn gap_warning(left_out: Int) -> Text {
  folders = left_out.with_noun("folder", "folders")
  "piles: the waits leave out {folders} with a missed scan: see gaps"
}

fn warn_of_skipped(found: Study) {
  if not found.skipped.is_empty() { io.print_error(stuck_warning(found.skipped.size)) }
}

fn stuck_warning(left_out: Int) -> Text {
  folders = left_out.with_noun("folder", "folders")
  "piles: the waits leave out {folders} that may be stuck: see stuck"
}

// Returns a warning if the piles are asked for at a time after the last scan.
fn end_warning(options: Options, found: Study, local: Zone) -> Text? {
  claim if succeeds {
    (result is not none)
      == (options.command is some(:trays(text))
        and found.period is some(period)
        and period.end < clock.parse(text, local))
  }

  some(:trays(text)) = options.command else return none
  end = try found.period?.end
  if read_time(text, local) <= end { return none }

  "piles: the scans end at {clock.show(end, local)}, so later changes to the piles aren't shown"
}

fn urgency_warning(column: Int) -> Text {
  "piles: column {column} holds urgencies, but is ignored: head it urgency"
}

fn silence_warning(silence: Silence, local: Zone) -> Text {
  start = clock.show(silence.start, local)
  "piles: no scans from {start} to {clock.show(silence.end, local)}: check those dates"
}

// The name comes from the scans, so it's kept from breaking the line, as it is in a table.
fn return_warning(count: Int, first: Str) -> Text {
  folders = count.with_noun("finished folder", "finished folders")
  "piles: {folders} may be back in a tray, such as {printf.replace_control_chars(first)}"
}

fn present(options: Options, found: Study, local: Zone) -> u8 {
  claim if succeeds { io.write_stdout called }

  // Once any figure may have been printed, the folders that it leaves out are warned of, however
  // the printing went. Only `gaps`, which lists them, has no warning.
  claim if found.incomplete.size > 0 and options.command is not some(:gaps) {
    after io.write_stdout(_) returned _ {
      io.print_error(gap_warning(found.incomplete.size)) called
    }
      and after io.write_stdout(_) failed _ {
        io.print_error(gap_warning(found.incomplete.size)) called
      }
  }

  // So are the stuck folders that were skipped, by every command but `stuck`.
  claim if found.skipped.size > 0 and options.command is not some(:stuck) {
    after io.write_stdout(_) returned _ { io.print_error(stuck_warning(found.skipped.size)) called }
      and after io.write_stdout(_) failed _ {
        io.print_error(stuck_warning(found.skipped.size)) called
      }
  }

  // So is the end of the scans, if the piles were asked for after it.
  claim if succeeds and end_warning(options, found, local) is some(warning) {
    io.print_error(warning) called
  }

  // Every command warns of each slip that was found in the log.
  claim if succeeds and found.slips.ignored_urgencies is some(column) {
    io.print_error(urgency_warning(column)) called
  }

  claim if succeeds and found.slips.silence is some(silence) {
    io.print_error(silence_warning(silence, local)) called
  }

  claim if succeeds and found.slips.may_be_back.first() is some(folder) {
    io.print_error(return_warning(found.slips.may_be_back.size, folder)) called
  }

  // No warning changes the exit code.
  claim if succeeds { print_output returned result }

  of_end = end_warning(options, found, local)
  exit_code = print_output(output_for(options, found, local))
  if options.command is not some(:gaps) { warn_of_gaps(found) }
  if options.command is not some(:stuck) { warn_of_skipped(found) }
  if of_end is some(warning) { io.print_error(warning) }
  if found.slips.ignored_urgencies is some(column) { io.print_error(urgency_warning(column)) }
  if found.slips.silence is some(silence) { io.print_error(silence_warning(silence, local)) }
  if found.slips.may_be_back.first() is some(folder) {
    io.print_error(return_warning(found.slips.may_be_back.size, folder))
  }

  exit_code
}

// The scans are freed before a table is built.
fn study_log(options: Options, local: Zone) -> Study {
  thresholds = Thresholds {
    max_pause: options.pause,
    miss_window: options.missed_within,
    min_choices: options.min_choices,
    stuck_after: options.stuck_after,
  }

  var found = Study(read_log(options.file, local), thresholds)
  if options.skip_stuck { found.skip_stuck() }
  found
}

fn run(options: Options) -> u8 {
  claim if not options.skip_stuck { Study.skip_stuck never called }

  local =
    tzdata.load(options.zone) else fail bad_request("no time zone is called \"{options.zone}\"")
  present(options, study_log(options, local), local)
}

fn main() -> u8 {
  options = cli.read<Options>("piles") catch e { return cli.report(e) }
  run(options) catch stop {
    io.report(stop.exit_code, "piles: {system.unquoted_line(stop.message)}")
  }
}
