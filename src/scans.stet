// Reads the scanners' log, a CSV file with a row for each scan.
import csv
import unicode
import zone { Zone }
import ./clock

// With `out`, the folder left the tray without a stamp. Keep the cases in this order, since
// `Trail.in_journey_order` sorts a folder's scans at one desk and one instant by it.
pub type Event = entry | stamp | out

// From the least urgent to the most.
pub type Urgency = low | normal | high | urgent

pub data Scan { time: Moment, folder: Text, desk: Text, event: Event, urgency: Urgency? }

// If no column is headed urgency, `ignored_urgencies` is the first that holds any, counting from 1.
pub data Log { scans: List<Scan>, ignored_urgencies: Int? = none }

pub data BadLine { line: Int, reason: Text }

const required_columns: List<Text> = ["time", "folder", "desk", "event"]

const stray_quote = "a quote mark opens a cell that has other scans inside it"

pub fn parse(text: Str, local: Zone) -> Log {
  read_rows(text, local) catch csv.ParseError(e) {
    fail BadLine { line: e.line, reason: "{e.kind.message()}" }
  }
}

fn read_rows(text: Str, local: Zone) -> Log {
  separator = csv.guess_separator(text)
  var reader = csv.named_reader(text, separator)
  event_column = reader.names.find_where(name => column_called(name) == "event")
  if scans_within(reader.names, separator, event_column) > 0 { fail bad_line(reader, stray_quote) }
  reader.rename_columns(column_called)
  for column in required_columns {
    if not reader.names.has(column) { fail bad_line(reader, "there's no column called {column}") }
  }

  suspects = suspect_columns(reader.names)
  var scans = List<Scan>(), leftmost: Int? = none
  while reader.next() {
    if scans_within(reader.row, separator, event_column) > 1 { fail bad_line(reader, stray_quote) }

    // A spreadsheet saves an empty row as a line of separators.
    if not reader.row.all(value => value.is_blank()) { scans.push(read_scan(reader, local)) }
    if suspects.first_where(at => holds_urgency(reader.row[at])) is some(at) {
      leftmost = min(at, leftmost else at)
    }
  }

  Log { scans, ignored_urgencies: leftmost.map(at => at + 1) }
}

// The positions of the columns that may be urgencies under another heading.
fn suspect_columns(names: [Text]) -> List<Int> {
  if names.has("urgency") { return [] }
  List.filled_by(names.size, at => at).filter(at => not required_columns.has(names[at]))
}

fn holds_urgency(value: Str) -> Bool { urgency_called(unicode.trim(value)) is not none }

fn column_called(heading: Str) -> Text { unicode.trim(heading).lower_ascii() }

// Two stray quotes, such as ditto marks, make one valid row of all the lines from one to the other.
// This counts the lines that look like scans in a row that has several. A real note adds none.
fn scans_within(row: [Text], separator: csv.Separator, event_column: Int?) -> Int {
  if not row.any(value => value.has('\n')) { return 0 }

  row.join("{Char(separator)}").lines().count(line => {
    looks_like_scan(line.split(separator).map(value => unicode.trim(value)), row.size, event_column)
  })
}

// Any two signs will do, since the line may have a mistake of its own. Logs from before "out" was
// an event may have that word in a note, so it's a sign only in the event's column.
fn looks_like_scan(values: [Str], columns: Int, event_column: Int?) -> Bool {
  is_out = event_column is some(at) and values.get(at) is some(word) and event_called(word) == :out
  signs = [
    values.size >= columns,
    values.any(value => zone.parse_iso8601(value) is not none),
    is_out or values.any(value => event_called(value) is some(:entry | :stamp)),
  ]
  signs.count(is_shown => is_shown) >= 2
}

fn read_scan(reader: csv.Reader, local: Zone) -> Scan {
  Scan {
    time: read_time(reader, local),
    folder: required_cell(reader, "folder"),
    desk: required_cell(reader, "desk"),
    event: read_event(reader),
    urgency: read_urgency(reader),
  }
}

fn read_time(reader: csv.Reader, local: Zone) -> Moment {
  text = required_cell(reader, "time")
  clock.parse(text, local) catch e { fail bad_line(reader, "\"{text}\" {e.message}") }
}

fn read_event(reader: csv.Reader) -> Event {
  word = required_cell(reader, "event")
  event_called(word) else fail bad_line(reader, "the event \"{word}\" isn't in, stamp or out")
}

fn event_called(word: Str) -> Event? {
  match word.lower_ascii() {
    "in" => :entry
    "stamp" => :stamp
    "out" => :out
    else => none
  }
}

fn read_urgency(reader: csv.Reader) -> Urgency? {
  word = try cell(reader, "urgency")
  urgency = urgency_called(word)
    else fail bad_line(reader, "the urgency \"{word}\" isn't low, normal, high or urgent")
  urgency
}

fn urgency_called(word: Str) -> Urgency? { Urgency.from_name(word.lower_ascii()) }

// Returns none if the cell is blank, or its column is missing.
fn cell(reader: csv.Reader, column: Str) -> Str? {
  text = unicode.trim(try reader.get(column))
  if text.is_empty() { none } else { text }
}

fn required_cell(reader: csv.Reader, column: Str) -> Str {
  cell(reader, column) else fail bad_line(reader, "the {column} is blank")
}

fn bad_line(reader: csv.Reader, reason: Str) -> BadLine { BadLine { line: reader.line, reason } }
