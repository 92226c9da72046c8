// A table that prints for a terminal or for a spreadsheet.
import csv
import unicode { Align }

pub data Column { heading: Text, align: Align }

pub fn words(heading: Str) -> Column { Column { heading, align: :left } }
pub fn numbers(heading: Str) -> Column { Column { heading, align: :right } }

pub type Table { alignments: List<Align>, pub readonly rows: List<List<Text>> }

pub fn Table.new(columns: [Column]) -> Table {
  Table {
    alignments: columns.map(column => column.align),
    rows: [columns.map(column => column.heading)],
  }
}

pub fn Table.add(edit self, take row: List<Text>) {
  require row.size == @alignments.size

  @rows.push(row)
}

pub fn Table.to_text(self) -> Text { unicode.format_table(@rows, @alignments) }

pub fn Table.to_csv(self) -> Text {
  var writer = csv.Writer.for_people(',', line_ending: :lf)
  for row in @rows { writer.write_row(row) }
  writer.take_text()
}

test "a name can't control a terminal, or run in a spreadsheet" {
  var listing = Table([words("desk"), numbers("stamps")])
  listing.add(["=A1,B1", "7"])
  expect listing.to_csv() == "desk,stamps\n\"'=A1,B1\",\"7\"\n"
  listing.add(["\u{1b}[2J", "12"])
  expect listing.to_text() == "desk    stamps\n=A1,B1       7\n\u{fffd}[2J        12\n"
}
