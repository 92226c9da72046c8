// What follows the figures on standard error, and in what order.
import server/scenarios { CommandResult, run_command, start_command, write_file }
import ../main { printed, refused, with_tool }
import ./samples {
  column_five_ignored, headings, lying, morning, one_left_out, one_skipped, scans_end_at,
  straight_back, stray_stamp,
}

// Expects each command to succeed on a log, with just these warnings in this order. `gaps` and
// `stuck` don't warn of the folders that they list. `visits` is also tried on `folder`.
fn expect_from_every_command(
  log: Str,
  folder: Str,
  options: Str = "",
  of_gaps: Str = "",
  of_stuck: Str = "",
  of_slips: Str = "",
) {
  commands: List<Text> = [
    "",
    "desks",
    "folders --csv",
    "visits",
    "visits {folder}",
    "habits",
    "sittings",
    "sittings Mayor",
    "trays 2027-01-04T10:00",
    "gaps",
    "stuck",
  ]
  for command in commands {
    left_out = match command {
      "gaps" => "{of_stuck}"
      "stuck" => "{of_gaps}"
      else => of_gaps + of_stuck
    }

    ran = run_command("- {command} {options}", input: log)
    expect (ran.exit_code, ran.stderr) == (0, left_out + of_slips)
  }
}

test "gaps lists the missed scans, and other commands warn of them" with scenarios {
  log = morning + stray_stamp
  expected = """
    folder,desk,time,problem
    F9,Mayor,2027-01-04 11:40,"stamped, but never scanned in"
    """
  with_tool(() => {
    expect run_command("- gaps --csv", input: log) == printed(expected)
    expect_from_every_command(log, "F1", of_gaps: one_left_out)
  })
}

test "every command but stuck warns of skipped folders, between its other warnings" with scenarios {
  log = lying + stray_stamp
  with_tool(() => {
    expect_from_every_command(log, "M", "--skip-stuck", one_left_out, one_skipped)
    expect run_command("- trays 2027-02-01T00:00 --skip-stuck", input: log).stderr
      == one_left_out + one_skipped + scans_end_at("2027-01-06 16:00")
  })
}

test "trays warns that the scans ended before the time that was asked for" with scenarios {
  log = """
    time,folder,desk,event,urgency
    2027-01-04 08:00,F1,A,in,
    2027-01-04 08:10,F2,A,in,
    2027-01-04 09:00,F1,A,stamp,

    """
  with_tool(() => {
    expect run_command("- trays 2027-03-04T09:00 --csv", input: log) == CommandResult {
      stdout: "desk,folder,urgency,arrived,minutes\nA,F2,normal,2027-01-04 08:10,85010\n",
      stderr: scans_end_at("2027-01-04 09:00"),
    }
  })
}

test "urgencies under another heading are warned of, and still ignored" with scenarios {
  log = """
    time,folder,desk,event,priority
    2027-01-04 08:00,P,A,in,Medium
    2027-01-04 08:10,Q,A,in,High
    2027-01-04 10:00,Q,A,stamp,
    2027-01-04 10:02,P,A,stamp,
    """
  expected = """
    desk  habit              real choices  followed  by chance  desk's verdict
    A     oldest first                  1         0        0.5  too few choices
    A     newest first                  1         1        0.5  too few choices
    A     most urgent first             0         0        0.0  too few choices
    """
  with_tool(() => {
    expect run_command("- habits", input: log)
      == CommandResult { ..printed(expected), stderr: column_five_ignored }
  })
}

fn no_scans_from(start: Str, end: Str) -> Text {
  "piles: no scans from {start} to {end}: check those dates\n"
}

test "a mistyped year is warned of, and still counted" with scenarios {
  log = """
    2027-01-04 08:00,F,A,in,
    2027-01-04 08:30,G,A,in,
    2027-01-04 09:00,F,A,stamp,
    2028-01-05 09:00,H,A,in,
    """
  expected = """
    folder  last desk  stamped           minutes  courier  for sitting  (just missed)  passed over  on hold
    G       A          not yet            527070        0           30              0       527040        0
    F       A          2027-01-04 09:00       60        0           60              0            0        0
    H       A          not yet                 0        0            0              0            0        0
    """
  with_tool(() => {
    expect run_command("- folders", input: headings + log) == CommandResult {
      ..printed(expected),
      stderr: no_scans_from("2027-01-04 09:00", "2028-01-05 09:00"),
    }
  })
}

test "of two equal stretches with no scans, the first is warned of" with scenarios {
  log = """
    2027-01-04 09:00,F,A,in,
    2027-02-03 09:01,F,A,stamp,
    2027-03-05 09:02,G,A,in,
    """
  with_tool(() => {
    expect run_command("- gaps", input: headings + log) == CommandResult {
      ..printed("folder  desk  time  problem"),
      stderr: no_scans_from("2027-01-04 09:00", "2027-02-03 09:01"),
    }
  })
}

test "double and unpaired scans count toward a stretch, which is shown in the zone" with scenarios {
  log = """
    2027-01-04 09:00Z,F,A,in,
    2027-01-24 09:00:30Z,F,A,in,
    2027-06-01 09:00Z,G,B,out,
    2027-06-02 09:00Z,F,A,stamp,
    """
  with_tool(() => {
    expect run_command("- gaps --zone Europe/Berlin", input: headings + log).stderr
      == no_scans_from("2027-01-24 10:00", "2027-06-01 11:00")
  })
}

test "folders that may have come straight back are warned of, and count as finished"
    with scenarios {
  log = """
    2027-01-04 09:00,F,A,in,
    2027-01-04 09:10,E,A,in,
    2027-01-04 09:20,C,A,in,
    2027-01-04 10:00,F,A,stamp,
    2027-01-04 10:00,F,A,in,
    2027-01-04 10:05,E,A,out,
    2027-01-04 10:05,E,A,in,
    2027-01-04 10:10,D,A,in,
    2027-01-04 10:10,D,A,stamp,
    2027-01-04 10:15,C,A,stamp,
    2027-01-04 10:15,C,A,in,
    2027-01-08 10:00,C,A,stamp,
    """
  expected = """
    folder  last desk  stamped               minutes  courier  for sitting  (just missed)  passed over  on hold
    C       A          2027-01-08 10:00         5800        0         5785           5745           15        0
    F       A          2027-01-04 10:00           60        0           60              0            0        0
    E       A          out 2027-01-04 10:05       55        0           50              0            5        0
    D       A          2027-01-04 10:10            0        0            0              0            0        0
    """
  with_tool(() => {
    expect run_command("- folders", input: headings + log) == CommandResult {
      ..printed(expected),
      stderr: "piles: 2 finished folders may be back in a tray, such as E\n",
    }
  })
}

fn one_may_be_back(folder: Str) -> Text {
  "piles: 1 finished folder may be back in a tray, such as {folder}\n"
}

test "a folder's name can't add a line to its warning, or control a terminal" with scenarios {
  log = headings + straight_back("\"F\n\u{1b}[8m\"")
  with_tool(() => {
    expect run_command("- gaps", input: log).stderr == one_may_be_back("F\u{fffd}\u{fffd}[8m")
  })
}

// It has all three slips, as well as a stuck folder and a missed scan.
fn slipshod() -> Text {
  late = "2062-11-13 09:00,Z,Intake,in,high\n"
  lying.replace(",urgency\n", ",priority\n") + stray_stamp + straight_back("F") + late
}

fn of_all_slips() -> Text {
  column_five_ignored + no_scans_from("2027-01-06 16:00", "2062-11-13 09:00") + one_may_be_back("F")
}

test "every command that succeeds warns of the slips, in order, after its other warnings"
    with scenarios {
  log = slipshod()
  with_tool(() => {
    expect_from_every_command(log, "M", "--skip-stuck", one_left_out, one_skipped, of_all_slips())

    ran = run_command("- trays 2063-01-01T00:00 --skip-stuck", input: log)
    expect (ran.exit_code, ran.stderr)
      == (0, one_left_out + one_skipped + scans_end_at("2062-11-13 09:00") + of_all_slips())
    expect run_command("- visits X", input: log) == refused(2, `no folder is called "X"`)
  })
}

test "a reader that goes away ends the tool with 141, and is still warned" with scenarios {
  cases: List<(Text, Text, Text)> = [
    (morning, "gaps", ""),
    (morning + stray_stamp, "folders", one_left_out),
    (lying, "folders --skip-stuck", one_skipped),
    (morning, "trays 2027-01-05T12:00", scans_end_at("2027-01-04 12:00")),
    (slipshod(), "gaps", of_all_slips()),
  ]
  with_tool(() => {
    for (log, command, expected) in cases {
      write_file("scans.csv", log)
      process = start_command("scans.csv {command}")
      process.close_output()
      expect process.wait_for_exit(1m) == 141
      expect process.stderr() == expected
    }
  })
}
