// Runs the real main on a simulated machine. The tests here are about its input and its refusals.
// Those of its answers are in end_to_end/, by subject, and use the helpers below.
import server/scenarios { CommandResult, run_command, write_file }
import ./end_to_end/samples { morning }

pub fn with_tool(scene: fn()) {
  scenarios.run(main, autostart: false, files: [("morning.csv", morning)], scene)
}

pub fn printed(lines: Str) -> CommandResult { CommandResult { stdout: "{lines}\n" } }

pub fn refused(exit_code: u8, message: Str) -> CommandResult {
  CommandResult { exit_code, stderr: "piles: {message}\n" }
}

// The cells of a command's table, without its headings. No name in the log may need quotes.
pub fn cells_of(command: Str, log: Str) -> List<List<Text>> {
  lines = run_command("- {command} --csv", input: log).stdout.lines().map(line => "{line}")
  lines[1..].map(line => line.split(',').map(cell => "{cell}"))
}

test "bad scans exit with 1, and bad requests with 2" with scenarios {
  with_tool(() => {
    expect run_command("- gaps", input: morning + ",F4,Mayor,in,")
      == refused(1, "line 11: the time is blank")
    expect run_command("- gaps", input: [255]) == refused(1, "the scans aren't UTF-8 text")
    expect run_command("x gaps") == refused(2, `"x": no such file or folder`)
    expect run_command("morning.csv gaps --zone Mars")
      == refused(2, `no time zone is called "Mars"`)
    expect run_command("morning.csv trays noon")
      == refused(2, `"noon" isn't a date and time such as 2027-01-04 09:30`)
  })
}

test "ditto marks can't make a folder vanish" with scenarios {
  log = """
    time,folder,desk,event,note
    2027-01-04 08:00,F1,A,in,permit
    2027-01-04 08:01,F2,A,in,"
    2027-01-04 08:02,F3,A,in,"

    """
  with_tool(() => {
    expect run_command("- folders", input: log)
      == refused(1, "line 3: a quote mark opens a cell that has other scans inside it")
  })
}

test "a file is read however a spreadsheet saved it" with scenarios {
  log = """
    Desk;Event;Clerk;Folder;Time;Urgency
    Mayor;Stamp;;F1;2027-01-04 11:00;
    ;;;;;
    Mayor;IN;desk 2; F1 ;2027-01-04 09:45:50;
    Intake;in;desk 1;F2;2027-01-04 08:30;Low
    Intake;stamp;;F1;2027-01-04 09:00;
    Intake;in;desk 1;F1;2027-01-04 08:00;URGENT

    """
  expected = """
    desk    folder  urgency  arrived           minutes
    Intake  F2      low      2027-01-04 08:30       90
    Mayor   F1      urgent   2027-01-04 09:45       15
    """
  with_tool(() => {
    write_file("scans.csv", log.replace("\n", "\r\n"))
    expect run_command("scans.csv trays 2027-01-04T10:00") == printed(expected)
  })
}

test "a local time that came twice is refused" with scenarios {
  log = """
    time,folder,desk,event
    2027-10-30 16:00,F,A,in
    2027-10-31 02:30,F,A,stamp
    """
  reason = "came twice as the clocks went back, so it needs an offset such as +01:00"
  with_tool(() => {
    expect run_command("- folders --zone Europe/Berlin", input: log)
      == refused(1, "line 3: \"2027-10-31 02:30\" {reason}")
  })
}
