fn parse_utc(text: Str) -> List<Scan> { parse(text, Zone.new_utc()).scans }

fn refusal(row: Str) -> Text {
  _ = parse_utc("time,folder,desk,event,urgency\n{row}\n") catch e { return "{e.line}: {e.reason}" }
  "accepted"
}

test "columns are found by name, however a spreadsheet saved them" {
  text = "\u{feff}Desk; Event;Clerk;Folder;Time;Urgency\r\n;;;;;\r\n"
    + "\"Parks; Roads\";IN;Ann; F1 ;1970-01-01 00:01;High\r\n"
  time = Moment.from_ms(60_000)
  expect parse_utc(text)
    == [Scan { time, folder: "F1", desk: "Parks; Roads", event: :entry, urgency: :high }]
}

test "a heading may have any kind of space around it" {
  text = "time,folder,desk,event,urgency\u{a0}\n2027-01-04 09:00,F1,A,in,urgent\u{a0}\n"
  expect parse_utc(text)[0].urgency == :urgent
}

test "urgency may be left out" {
  expect parse_utc("time,folder,desk,event\n2027-01-04 09:00,F1,A,stamp")[0].urgency is none
  expect refusal("2027-01-04 09:00,F1,A,in,") == "accepted"
}

fn ignored_urgencies(lines: [Text]) -> Int? {
  parse(lines.join("\n"), Zone.new_utc()).ignored_urgencies
}

test "urgencies are noticed in an ignored column, just as they would be read" {
  word = each("low", "Normal", " HIGH ", "urgent\u{a0}", "\"high\"")
  heading = each("priority", "")
  expect ignored_urgencies(["time,folder,{heading},desk,event", "2027-01-04 09:00,F,{word},A,in"])
    == 3
}

test "blanks, other words, headings and the names of folders and desks are no urgencies" {
  word = each("", " ", "medium", "very high", "1")
  expect ignored_urgencies(["time,folder,desk,event,urgent", "2027-01-04 09:00,low,High,in,{word}"])
    is none
}

test "no column is suspected if one is headed urgency, even a blank one" {
  expect ignored_urgencies([
    "time,folder,desk,event,risk, Urgency",
    "2027-01-04 09:00,F,A,in,high,",
  ]) is none
}

table Remark | word: Str {
  blank      | ""
  other      | "x"
  urgency    | "low"
}

test "the first column that holds an urgency is named, whichever row has it" (
  rows: List<[Remark; 3]>,
) {
  var lines: List<Text> = ["a,time,folder,b,desk,event,c"]
  for row in rows {
    lines.push("{row[0].word},2027-01-04 09:00,F,{row[1].word},A,in,{row[2].word}")
  }

  first = [0, 1, 2].find_where(at => rows.any(row => row[at] is :urgency))
  expect ignored_urgencies(lines) == first.map(at => [1, 4, 7][at])
}

test "a bad row is refused with its line and the reason" {
  expect refusal("noon,F1,A,in,") == `2: "noon" isn't a date and time such as 2027-01-04 09:30`
  expect refusal("2027-01-04 09:00, ,A,in,") == "2: the folder is blank"
  expect refusal("2027-01-04 09:00,F1,,in,") == "2: the desk is blank"
  expect refusal("2027-01-04 09:00,F1,A,lost,") == `2: the event "lost" isn't in, stamp or out`
  expect refusal("2027-01-04 09:00,F1,A,in,1")
    == `2: the urgency "1" isn't low, normal, high or urgent`
  expect refusal("2027-01-04 09:00,F1").starts_with("2: ")
}

test "a missing column is refused" {
  expect parse_utc("time,folder,event\n") fails BadLine {
    line: 1,
    reason: "there's no column called desk",
  }

  expect parse_utc("") fails BadLine { line: 1, reason: "there's no column called time" }
}

test "a damaged file is read or refused, and never crashes" (position: u16, new_byte: u8?) {
  var input =
    copy "time,folder,desk,event,urgency\n2027-01-04T09:00:05+01:00,F1,\"A\",in,low\n".bytes
  index = Int(position) % input.size
  if new_byte is some(byte) { input[index] = byte } else { input.truncate(index) }
  scans = parse_utc(input.utf8_lossy()) catch e {
    expect 1 <= e.line <= 3
    return
  }

  expect scans.size <= 1
}

const awkward_names: List<Text> = [
  "F1", "#2", "Parks, Roads", "a;b;c;d;e;f", "a|b", "a\tb", "12\" box", "two\nlines", "Büro",
]

data Written { second: u16, folder: u8, desk: u8, event: Event, urgency: Urgency? }

// The separator is guessed from the first rows, so what's in those mustn't change how any is read.
test "every row is read back, whatever its separator and its names" (
  rows: List<Written>,
  pick: u8,
) {
  written = rows.map(row => Scan {
    time: Moment.from_seconds(row.second),
    folder: awkward_names[Int(row.folder) % awkward_names.size],
    desk: awkward_names[Int(row.desk) % awkward_names.size],
    event: row.event,
    urgency: row.urgency,
  })

  separators: List<csv.Separator> = [',', ';', '\t', '|']
  var writer = csv.Writer.for_programs(separators[Int(pick) % separators.size])
  writer.write_row(["folder", "desk", "time", "event", "urgency"])
  for scan in written {
    event = if scan.event is :entry { "in" } else { scan.event.name }
    writer.write_row([scan.folder, scan.desk, "{scan.time}", event, scan.urgency?.name else ""])
  }

  expect parse_utc(writer.take_text()) == written
}

const typed_marks: List<Text> = ["\"", "\"see above", "12\"", "\"\"", ""]

// A mark is typed over one column of some lines, where line 0 has the headings.
data Scribble { column: u8, marks: List<(u8, u8)> }

test "whatever is typed into a file, it's refused or each of its lines is a scan" (
  scribbles: List<Scribble>,
  pick: u8,
) {
  var lines: List<List<Text>> = [["clerk", "time", "folder", "note", "desk", "event", "remark"]]
  for i in 1..=4 {
    lines.push(["Ann", "2027-01-04 09:0{i}", "F{i}", "", "A", "in", "permit"])
  }

  for scribble in scribbles.first_items(2) {
    for (line, mark) in scribble.marks.first_items(3) {
      lines[Int(line) % 5][Int(scribble.column) % 7] = typed_marks[Int(mark) % typed_marks.size]
    }
  }

  separator = [",", ";", "\t", "|"][Int(pick) % 4]
  text = lines.map(cells => cells.join(separator)).join(each("\n", "\r\n"))
  scans = parse_utc(text) catch _ { return }
  expect scans.size == 4
}

test "a note may run over several lines, and mention times and stamps" {
  note = each(
    "lacks:\nplan, deed, photo, fee, map\nstamp, seal",
    "rang at\n2027-01-04 10:00, no answer\nin",
    "\n\n",
  )
  text = "time,folder,desk,event,\"clerk's\nnote\"\n2027-01-04 09:00,F1,A,in,\"{note}\"\n"
  expect parse_utc(text).map(scan => scan.folder) == ["F1"]
}

test "a note may say that someone was out" {
  note = each("rang at\n2027-01-04 10:00, out", "asked:\nAnn, out, Bob, away, Cy, ill")
  text = "time,folder,desk,event,note\n2027-01-04 09:00,F1,A,in,\"{note}\"\n"
  expect parse_utc(text).map(scan => scan.folder) == ["F1"]
}

test "stray quotes can't hide an out, even if its row has a mistake" {
  row = each("2027-01-04 10:00,F1,A,OUT,\"", "noon,F1,A,out,\"", "2027-01-04 10:00,F1,A,out\"")
  above = each("time,folder,desk,Event,note\n2027-01-04 09:00,F1,A,in", "time,folder,desk,Event")
  expect parse_utc("{above},\"\n{row}\n") fails BadLine { reason: stray_quote, .. }
}
