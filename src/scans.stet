// Reads the scanners' log, a CSV file with a row for each scan.
import csv
import unicode
import zone { Zone }
import ./clock

pub type Event = entry | stamp

// From the least urgent to the most.
pub type Urgency = low | normal | high | urgent

pub data Scan { time: Moment, folder: Text, desk: Text, event: Event, urgency: Urgency? }

pub data BadLine { line: Int, reason: Text }

const required_columns: List<Text> = ["time", "folder", "desk", "event"]

pub fn parse(text: Str, local: Zone) -> List<Scan> {
  read_rows(text, local) catch csv.ParseError(e) {
    fail BadLine { line: e.line, reason: "{e.kind.message()}" }
  }
}

fn read_rows(text: Str, local: Zone) -> List<Scan> {
  var reader = csv.named_reader(text, csv.guess_separator(text))
  reader.rename_columns(name => name.trim().lower_ascii())
  for column in required_columns {
    if not reader.names.has(column) { fail bad_line(reader, "there's no column called {column}") }
  }

  var scans = List<Scan>()
  while reader.next() {
    // A spreadsheet saves an empty row as a line of separators.
    if not reader.row.all(value => value.is_blank()) { scans.push(read_scan(reader, local)) }
  }

  scans
}

fn read_scan(reader: csv.Reader, local: Zone) -> Scan {
  Scan {
    time: read_time(reader, local),
    folder: required_cell(reader, "folder"),
    desk: required_cell(reader, "desk"),
    event: read_event(reader),
    urgency: read_urgency(reader),
  }
}

fn read_time(reader: csv.Reader, local: Zone) -> Moment {
  text = required_cell(reader, "time")
  clock.parse(text, local) catch e { fail bad_line(reader, "\"{text}\" {e.message}") }
}

fn read_event(reader: csv.Reader) -> Event {
  word = required_cell(reader, "event")
  match word.lower_ascii() {
    "in" => :entry
    "stamp" => :stamp
    else => fail bad_line(reader, "the event \"{word}\" isn't in or stamp")
  }
}

fn read_urgency(reader: csv.Reader) -> Urgency? {
  word = try cell(reader, "urgency")
  urgency = Urgency.from_name(word.lower_ascii())
    else fail bad_line(reader, "the urgency \"{word}\" isn't low, normal, high or urgent")
  urgency
}

// Returns none if the cell is blank, or its column is missing.
fn cell(reader: csv.Reader, column: Str) -> Str? {
  text = unicode.trim(try reader.get(column))
  if text.is_empty() { none } else { text }
}

fn required_cell(reader: csv.Reader, column: Str) -> Str {
  cell(reader, column) else fail bad_line(reader, "the {column} is blank")
}

fn bad_line(reader: csv.Reader, reason: Str) -> BadLine { BadLine { line: reader.line, reason } }
