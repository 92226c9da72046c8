// The warnings that can follow a command's output, and their words.
import printf
import zone { Zone }
import ./clock
import ./silences { Silence }

pub type Warning =
  | missed_scans(folders: Int)
  | skipped_as_stuck(folders: Int)
  | scans_ended(last_scan: Moment)
  | ignored_urgencies(column: Int)
  | long_silence(Silence)
  | may_be_back(folders: Int, first: Text)

pub fn Warning.line(self, local: Zone) -> Text {
  message = match self {
    :missed_scans(folders) =>
      "the waits leave out {folders.with_noun("folder")} with a missed scan: see gaps"
    :skipped_as_stuck(folders) =>
      "the waits leave out {folders.with_noun("folder")} that may be stuck: see stuck"
    :scans_ended(last_scan) =>
      "the scans end at {clock.show(last_scan, local)}, so later changes to the piles aren't shown"
    :ignored_urgencies(column) => "column {column} holds urgencies, but is ignored: head it urgency"
    :long_silence(silence) => {
      start = clock.show(silence.start, local)
      "no scans from {start} to {clock.show(silence.end, local)}: check those dates"
    }
    :may_be_back(folders, first) => {
      // The name comes from the scans, so it's kept from breaking the line, as it is in a table.
      name = printf.replace_control_chars(first)
      "{folders.with_noun("finished folder")} may be back in a tray, such as {name}"
    }
  }

  "piles: {message}"
}
