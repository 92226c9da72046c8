// What has to hold of any log, however muddled.
import zone { Zone }
import server/scenarios { run_command }
import ../clock
import ../fixtures { Row }
import ../main { cells_of, with_tool }
import ./samples { column_five_ignored, pairs_at, scans_end_at, straight_back, visit_rows }

// A drawn log lasts only ten minutes, so it takes this to give a desk several sittings.
const short_pause = "--pause 1"

fn log_of(rows: [Row]) -> Text {
  var log = "time,folder,desk,event,urgency\n"
  for row in rows {
    event = if row.event is :entry { "in" } else { row.event.name }
    urgency = row.urgency?.name else ""
    seconds = if row.is_half_past { ":30" } else { "" }
    log.add(
      "2027-01-04 09:0{row.minute}{seconds},{row.folder.name},{row.desk.name},{event},{urgency}\n"
    )
  }

  log
}

test "every command copes with a muddled log, in either order" (rows: List<Row>, pick: u8)
    with scenarios {
  commands = [
    "",
    "desks",
    "folders",
    "visits",
    "habits",
    "sittings",
    "gaps",
    "trays 2027-01-04T09:05",
    "stuck --stuck-after 1",
  ]
  arguments = "- {short_pause} {commands[Int(pick) % commands.size]}"
  with_tool(() => {
    forward = run_command(arguments, input: log_of(rows))
    expect forward.exit_code == 0
    expect run_command(arguments, input: log_of(rows.reversed())) == forward
  })
}

// The minutes, courier, for sitting, (just missed), passed over and on hold, added up over some
// rows.
fn wait_in(listed: [List<Text>]) -> List<Int> {
  List.filled_by(
    6,
    i => listed.sum(row => row[row.size - 6 + i].to_int() else panic("it's a number")),
  )
}

test "each folder of a muddled log is printed with its whole wait, or as a gap" (rows: List<Row>)
    with scenarios {
  with_tool(() => {
    folders = cells_of("folders {short_pause}", log_of(rows))
    left_out = Set.of(cells_of("gaps {short_pause}", log_of(rows)).map(row => row[0]))
    expect (folders.map(row => row[0]) + left_out.keys()).sorted()
      == Set.of(rows.map(row => "{row.folder.name}")).keys().sorted()
    expect run_command("-", input: log_of(rows)).stderr.contains("leave out {left_out.size} folder")
      == (left_out.size > 0)

    for listed in folders {
      own = rows.filter(row => row.folder.name == listed[0])
      first = own.map(row => row.minute).min() else panic("it was scanned")
      log_end = rows.map(row => row.minute).max() else panic("it was scanned")
      last = if listed[2] == "not yet" {
        log_end
      } else {
        listed[2].last_bytes(2).to_int() else panic("it's a time")
      }

      [whole, courier, for_sitting, just_missed, passed_over, on_hold] =
        wait_in([listed]) else panic("it has six")
      expect whole == last - first and courier + for_sitting + passed_over + on_hold == whole
      expect 0 <= just_missed <= for_sitting
    }

    expect wait_in(cells_of("desks {short_pause}", log_of(rows))) == wait_in(folders)
    expect wait_in(cells_of("visits {short_pause}", log_of(rows))) == wait_in(folders)
  })
}

// L comes before every drawn row, and desk a then stamps a later arrival, so L is always stuck.
const one_lying = """
  2027-01-04 08:00,L,a,in,
  2027-01-04 08:01,K,a,in,
  2027-01-04 08:02,K,a,stamp,

  """

test "skipping takes just the stuck folders from the waits, and changes nothing else" (
  rows: List<Row>,
) with scenarios {
  log = log_of(rows) + one_lying
  with_tool(() => {
    skipped = cells_of("stuck --stuck-after 1 {short_pause}", log).map(row => row[0])
    expect skipped.has("L")
    for command in ["folders", "visits"] {
      expect cells_of("{command} --stuck-after 1 --skip-stuck {short_pause}", log)
        == cells_of("{command} {short_pause}", log).filter(row => not skipped.has(row[0]))
    }

    for command in ["sittings", "habits", "gaps", "stuck", "trays 2027-01-04T09:05"] {
      expect cells_of("{command} --stuck-after 1 --skip-stuck {short_pause}", log)
        == cells_of("{command} --stuck-after 1 {short_pause}", log)
    }
  })
}

test "a leaning repeats the numbers that habits shows, and changes no other cell" (rows: List<Row>)
    with scenarios {
  log = log_of(rows) + pairs_at("A", "o o n")
  with_tool(() => {
    evidence = cells_of("habits --min-choices 2 {short_pause}", log)
    for (command, column) in [("desks", 1), ("habits", 5)] {
      plain = cells_of("{command} --min-choices 2 {short_pause}", log)
      var shown = cells_of("{command} --min-choices 2 --leanings {short_pause}", log)
      expect shown[0][column] == "leans oldest first (2 of 3)"
      for edit row in shown {
        if evidence.any(seen => {
          seen[0] == row[0] and row[column] == "leans {seen[1]} ({seen[3]} of {seen[2]})"
        }) {
          row[column] = "no clear habit"
        }
      }

      expect shown == plain
    }
  })
}

test "trays warns exactly when its time is after the last scan of any kind" (rows: List<Row>)
    with scenarios {
  log = log_of(rows)
  nine_in_berlin = clock.parse("2027-01-04T08:00Z", Zone.new_utc())
  last_scan = rows.map(row => 60 * row.minute + if row.is_half_past { 30 } else { 0 }).max()
  with_tool(() => {
    others = run_command("- desks", input: log).stderr.lines().map(line => "{line}\n")
    of_gaps = others.filter(line => line.contains("missed scan")).join("")
    of_slips = others.filter(line => not line.contains("missed scan")).join("")
    for offset in [-1, 0, 1, 3000] {
      time = nine_in_berlin + 1s * ((last_scan else 0) + offset)
      of_end = if last_scan is some(second) and offset > 0 {
        scans_end_at("2027-01-04 09:0{second / 60}")
      } else {
        ""
      }

      ran = run_command("- trays {time} --zone Europe/Berlin", input: log)
      expect (ran.exit_code, ran.stderr) == (0, of_gaps + of_end + of_slips)
    }
  })
}

test "an ignored urgency and a doubtful return change nothing but the warnings" (rows: List<Row>)
    with scenarios {
  plain =
    log_of(rows.map(row => Row { ..row, urgency: none })) + visit_rows("F", "04 09:00", "04 10:00")
  slipped = log_of(rows).replace(",urgency\n", ",priority\n") + straight_back("F")
  with_tool(() => {
    for command in ["", "visits", "habits", "gaps", "trays 2027-01-04T10:00"] {
      ran = run_command("- {command}", input: slipped)
      expect (ran.exit_code, ran.stdout) == (0, run_command("- {command}", input: plain).stdout)
      expect ran.stderr.contains(column_five_ignored) == rows.any(row => row.urgency is not none)
      expect ran.stderr.ends_with(" may be back in a tray, such as F\n")
    }
  })
}
