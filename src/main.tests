// Runs the real main on a simulated machine. The tests here are about its input and its refusals.
// Those of its answers are in end_to_end/, by subject, and use the helpers below.
import server/scenarios { CommandResult, run_command }
import ./end_to_end/samples {
  headings, lying, morning, one_left_out, one_skipped, stray_stamp, visit_rows,
}

pub fn with_tool(scene: fn()) {
  scenarios.run(main, autostart: false, files: [("morning.csv", morning)], scene)
}

pub fn printed(lines: Str) -> CommandResult { CommandResult { stdout: "{lines}\n" } }

pub fn refused(exit_code: u8, message: Str) -> CommandResult {
  CommandResult { exit_code, stderr: "piles: {message}\n" }
}

// The cells of a command's table, without its headings. No name in the log may need quotes.
pub fn cells_of(command: Str, log: Str) -> List<List<Text>> {
  lines = run_command("- {command} --csv", input: log).stdout.lines().map(line => "{line}")
  lines[1..].map(line => line.split(',').map(cell => "{cell}"))
}

test "the summary says where the time went" with scenarios {
  expected = """
    From 2027-01-04 08:00 to 2027-01-04 12:00, 3 folders waited 560 minutes in all.
    That includes 1 still in a tray, counted up to the last scan.

    Where the time went                minutes  share
    with the courier                        70    13%
    waiting for a sitting                  365    65%
      of that, after just missing one      110    20%
    passed over                            125    22%
    on hold                                  0     0%

    The largest delays               minutes  share
    waiting for a sitting at Intake      200    36%
    waiting for a sitting at Mayor       165    29%
    passed over at Intake                125    22%

    desk    habit            sittings  visits  minutes  courier  for sitting  (just missed)  passed over  on hold
    Intake  too few choices         2       3      325        0          200            110          125        0
    Mayor   too few choices         1       2      235       70          165              0            0        0
    """
  with_tool(() => {
    expect run_command("morning.csv") == printed(expected)
    expect run_command("morning.csv desks") == printed(expected.lines().last_items(3).join("\n"))
    expect run_command("morning.csv --csv").exit_code == 2
  })
}

test "the summary copes with a log that has no waits" with scenarios {
  expected = """
    From 2027-01-04 11:40 to 2027-01-04 11:40, 0 folders waited 0 minutes in all.
    It leaves out 1 with a missed scan.

    desk   habit            sittings  visits  minutes  courier  for sitting  (just missed)  passed over  on hold
    Mayor  too few choices         1       0        0        0            0              0            0        0

    """
  with_tool(() => {
    expect run_command("-", input: headings) == printed("There are no scans.")
    expect run_command("-", input: headings + stray_stamp).stdout == expected
  })
}

// F2 waits longer than F1, and mostly for the courier. F3 and F4 each had a scan missed.
const slow_courier = """
  time,folder,desk,event
  2027-01-04 08:00,F1,A,in
  2027-01-04 08:00,F1,A,stamp
  2027-01-04 08:00,F2,A,in
  2027-01-04 08:10,F2,A,stamp
  2027-01-04 09:40,F2,B,in
  2027-01-04 09:40,F2,B,stamp
  2027-01-04 09:00,F3,C,in
  2027-01-04 09:30,F3,A,in
  2027-01-04 09:00,F4,C,stamp

  """

test "the longest waits come first, and a delay of no minutes isn't listed" with scenarios {
  delays = """
    The largest delays          minutes  share
    with the courier to B            90    90%
    waiting for a sitting at A       10    10%
    """
  with_tool(() => {
    expect run_command("-", input: slow_courier).stdout.contains("\n\n{delays}\n\n")
    expect cells_of("folders", slow_courier).map(row => row[0]) == ["F2", "F1"]
  })
}

test "both kinds of missed scan are counted and explained" with scenarios {
  expected = """
    folder  desk  time              problem
    F3      C     2027-01-04 09:00  scanned in, but left without a stamp
    F4      C     2027-01-04 09:00  stamped, but never scanned in
    """
  with_tool(() => {
    expect run_command("- gaps", input: slow_courier) == printed(expected)
    expect run_command("-", input: slow_courier).stdout
      .contains("\nIt leaves out 2 with a missed scan.\n")
  })
}

// H is held and comes back. T is taken out as K is stamped, and W is withdrawn later.
const held = """
  time,folder,desk,event,urgency
  2027-01-04 08:00,H,Planning,in,
  2027-01-04 08:10,W,Planning,in,
  2027-01-04 08:20,K,Planning,in,
  2027-01-04 08:30,T,Planning,in,
  2027-01-04 10:00,K,Planning,stamp,
  2027-01-04 10:00,T,Planning,out,
  2027-01-04 10:05,H,Planning,out,
  2027-01-04 11:00,K,Mayor,in,
  2027-01-04 12:00,W,Planning,out,
  2027-01-04 16:00,K,Mayor,stamp,
  2027-01-06 09:05,H,Mayor,in,
  2027-01-06 16:00,H,Mayor,stamp,

  """

test "a visit that ends with an out shows it, and any hold that follows" with scenarios {
  expected = """
    folder  desk      arrived           stamped               missed by  times passed  minutes  courier  for sitting  (just missed)  passed over  on hold
    H       Planning  2027-01-04 08:00  out 2027-01-04 10:05                        1     2945        0          120              0            5     2820
    H       Mayor     2027-01-06 09:05  2027-01-06 16:00                            0      415        0          415              0            0        0
    K       Planning  2027-01-04 08:20  2027-01-04 10:00                            0      100        0          100              0            0        0
    K       Mayor     2027-01-04 11:00  2027-01-04 16:00                            0      360       60          300              0            0        0
    T       Planning  2027-01-04 08:30  out 2027-01-04 10:00                        0       90        0           90              0            0        0
    W       Planning  2027-01-04 08:10  out 2027-01-04 12:00                        1      230        0          110              0          120        0
    """
  with_tool(() => {
    expect run_command("- visits", input: held) == printed(expected)
    expect cells_of("folders", held).map(row => row[2])
      == ["2027-01-06 16:00", "2027-01-04 16:00", "out 2027-01-04 12:00", "out 2027-01-04 10:00"]
  })
}

test "the summary counts time on hold, and no folder that's out as still in a tray" with scenarios {
  expected = """
    From 2027-01-04 08:00 to 2027-01-06 16:00, 4 folders waited 4,140 minutes in all.

    Where the time went                minutes  share
    with the courier                        60     1%
    waiting for a sitting                1,135    27%
      of that, after just missing one        0     0%
    passed over                            125     3%
    on hold                              2,820    68%

    The largest delays                 minutes  share
    on hold from Planning                2,820    68%
    waiting for a sitting at Mayor         715    17%
    waiting for a sitting at Planning      420    10%

    desk      habit            sittings  visits  minutes  courier  for sitting  (just missed)  passed over  on hold
    Mayor     too few choices         2       2      775       60          715              0            0        0
    Planning  too few choices         1       4     3365        0          420              0          125     2820
    """
  with_tool(() => { expect run_command("-", input: held) == printed(expected) })
}

test "in a tie, a hold follows its desk's other delays, and comes before the next desk's"
    with scenarios {
  log = """
    2027-01-04 08:00,F,A,in,
    2027-01-04 08:00,G,A,stamp,
    2027-01-04 08:01,H,A,stamp,
    2027-01-04 08:11,F,A,out,
    2027-01-04 08:21,F,B,in,
    2027-01-04 08:31,F,B,stamp,
    """
  delays = """
    passed over at A                 10    32%
    on hold from A                   10    32%
    waiting for a sitting at B       10    32%
    """
  with_tool(() => {
    expect run_command("-", input: headings + log).stdout.contains("share\n{delays}\n\n")
  })
}

test "outs are paired, doubled and missed as stamps are" with scenarios {
  log = """
    2027-01-04 08:00,D1,A,in,
    2027-01-04 09:00,D1,A,out,
    2027-01-04 09:05,D1,A,out,
    2027-01-04 08:00,D2,A,in,
    2027-01-04 09:10,D2,A,stamp,
    2027-01-04 09:10,D2,A,out,
    2027-01-04 08:00,D3,A,in,
    2027-01-04 09:20,D3,A,stamp,
    2027-01-04 09:22,D3,A,out,
    2027-01-04 09:30,G1,A,out,
    2027-01-04 08:00,G2,A,in,
    2027-01-04 09:40,G2,A,out,
    2027-01-04 09:42,G2,A,stamp,
    2027-01-04 08:00,G3,A,in,
    2027-01-04 09:50,G3,B,out,
    2027-01-04 08:00,G4,A,in,
    2027-01-04 10:00,G4,A,out,
    2027-01-04 10:06,G4,A,out,
    """
  expected = """
    folder  desk  time              problem
    G1      A     2027-01-04 09:30  taken out, but never scanned in
    G2      A     2027-01-04 09:42  stamped, but never scanned in
    G3      A     2027-01-04 08:00  scanned in, but left without a stamp
    G3      B     2027-01-04 09:50  taken out, but never scanned in
    G4      A     2027-01-04 10:06  taken out, but never scanned in
    """
  with_tool(() => {
    expect run_command("- gaps", input: headings + log) == printed(expected)
  })
}

test "an out neither makes a sitting nor joins two" with scenarios {
  log = """
    2027-01-04 08:00,P,A,in,
    2027-01-04 08:10,Q,A,in,
    2027-01-04 08:20,R,A,in,
    2027-01-04 08:30,S,A,in,
    2027-01-04 08:40,U,A,in,
    2027-01-04 10:00,P,A,stamp,
    2027-01-04 10:25,Q,A,out,
    2027-01-04 10:50,R,A,stamp,
    2027-01-04 10:52,S,A,out,
    2027-01-04 10:55,U,A,stamp,
    2027-01-04 13:00,Q,A,in,
    2027-01-04 15:00,Q,A,out,
    """
  expected = """
    desk  first stamp       last stamp        pile before  stamps  pile after
    A     2027-01-04 10:00  2027-01-04 10:00            5       1           4
    A     2027-01-04 10:50  2027-01-04 10:55            3       2           0
    """
  with_tool(() => {
    expect run_command("- sittings", input: headings + log) == printed(expected)
  })
}

test "trays shows the piles at a time" with scenarios {
  expected = """
    desk    folder  urgency  arrived           minutes
    Intake  F2      urgent   2027-01-04 08:30       90
    Intake  F3      normal   2027-01-04 09:10       50
    Mayor   F1      normal   2027-01-04 09:45       15
    """
  with_tool(() => {
    expect run_command("morning.csv trays '2027-01-04 10:00'") == printed(expected)
    expect run_command("- trays 2027-01-04T09:00Z --zone Europe/Berlin", input: morning)
      == printed(expected)
  })
}

test "sittings lists each sitting with its pile" with scenarios {
  expected = """
    desk    first stamp       last stamp        pile before  stamps  pile after
    Intake  2027-01-04 09:00  2027-01-04 09:00            2       1           1
    Intake  2027-01-04 11:00  2027-01-04 11:05            2       2           0
    Mayor   2027-01-04 12:00  2027-01-04 12:00            2       1           1
    """
  joined = """
    desk,first stamp,last stamp,pile before,stamps,pile after
    Intake,2027-01-04 09:00,2027-01-04 11:05,2,3,0
    """
  with_tool(() => {
    expect run_command("morning.csv sittings") == printed(expected)
    expect run_command("morning.csv sittings Intake --pause 120 --csv") == printed(joined)
    expect run_command("morning.csv sittings Attic") == refused(2, `no desk is called "Attic"`)
    expect run_command("morning.csv sittings --pause=-1").exit_code == 2
  })
}

test "folders divides each whole wait" with scenarios {
  expected = """
    folder  last desk  stamped           minutes  courier  for sitting  (just missed)  passed over  on hold
    F1      Mayor      2027-01-04 12:00      240       45          195              0            0        0
    F2      Mayor      not yet               210       25           60              0          125        0
    F3      Intake     2027-01-04 11:00      110        0          110            110            0        0
    """
  with_tool(() => {
    expect run_command("morning.csv folders") == printed(expected)
  })
}

test "visits follows a folder from desk to desk" with scenarios {
  expected = """
    "folder","desk","arrived","stamped","missed by","times passed","minutes","courier","for sitting","(just missed)","passed over","on hold"
    F2,Intake,2027-01-04 08:30,2027-01-04 11:05,,2,155,0,30,0,125,0
    F2,Mayor,2027-01-04 11:30,not yet,,1,55,25,30,0,0,0
    """
  with_tool(() => {
    expect run_command("morning.csv visits F2 --csv") == printed(expected)
    expect run_command("morning.csv visits F9") == refused(2, `no folder is called "F9"`)
    expect run_command("- visits F9", input: morning + stray_stamp)
      == refused(1, `the wait of "F9" can't be divided, since a scan was missed: see gaps`)
  })
}

test "the window for just missing a sitting can be set" with scenarios {
  with_tool(() => {
    expect run_command("morning.csv visits F3 --csv --missed-within 10").stdout
      .ends_with("11:00,10,0,110,0,110,110,0,0\n")
    expect run_command("morning.csv visits F3 --csv --missed-within 9").stdout
      .ends_with("11:00,,0,110,0,110,0,0,0\n")
  })
}

test "stuck lists the folders that enough sittings left for later arrivals" with scenarios {
  expected = """
    folder  desk   arrived           sittings  minutes
    L       Mayor  2027-01-04 08:00         3     3360
    M       Mayor  2027-01-05 08:00         2     1920
    """
  with_tool(() => {
    expect run_command("- stuck --stuck-after 2", input: lying) == printed(expected)
    expect run_command("- stuck --stuck-after 4", input: lying)
      == printed("folder  desk  arrived  sittings  minutes")
    expect run_command("- stuck --stuck-after 0", input: lying).exit_code == 2

    with_offsets = lying.replace(",L,", "Z,L,")
    expect run_command("- stuck --csv --zone Europe/Berlin", input: with_offsets)
      == printed("folder,desk,arrived,sittings,minutes\nL,Mayor,2027-01-04 09:00,3,3300")
  })
}

test "the folder that has lain longest comes first, and ties go by name" with scenarios {
  rows = visit_rows("A", "04 08:01", none)
    + visit_rows("B", "04 08:00:59", none)
    + visit_rows("C", "04 08:00:01", none)
    + visit_rows("F", "04 09:00", "04 10:00")
  with_tool(() => {
    expect cells_of("stuck --stuck-after 1", headings + rows).map(row => row[0]) == ["B", "C", "A"]
  })
}

test "the summary says how much of the time is that of stuck folders" with scenarios {
  expected = """
    From 2027-01-04 05:00 to 2027-01-06 16:00, 10 folders waited 15,345 minutes in all.
    That includes 3 still in a tray, counted up to the last scan.
    Of those, 1 may be stuck, with 23% of all the minutes: see stuck.

    Where the time went                minutes  share
    with the courier                        30     0%
    waiting for a sitting                3,490    23%
      of that, after just missing one        0     0%
    passed over                         11,825    77%
    on hold                                  0     0%

    The largest delays              minutes  share
    passed over at Planning           7,500    49%
    passed over at Mayor              4,325    28%
    waiting for a sitting at Mayor    2,630    17%

    desk      habit            sittings  visits  minutes  courier  for sitting  (just missed)  passed over  on hold
    Intake    too few choices         1       1      150        0          150              0            0        0
    Mayor     too few choices         3       6     6985       30         2630              0         4325        0
    Planning  too few choices         3       4     8210        0          710              0         7500        0
    """
  opening_end = """
    Of those, 2 may be stuck, with 36% of all the minutes: see stuck.
    It leaves out 1 with a missed scan.
    """
  with_tool(() => {
    expect run_command("-", input: lying) == printed(expected)
    expect run_command("- --stuck-after 2", input: lying + stray_stamp).stdout
      .contains("last scan.\n{opening_end}\n\n")
  })
}

test "stuck folders can be left out of the waits" with scenarios {
  expected = """
    From 2027-01-04 05:00 to 2027-01-06 16:00, 9 folders waited 11,805 minutes in all.
    That includes 2 still in a tray, counted up to the last scan.
    It leaves out 1 that may be stuck.

    Where the time went                minutes  share
    with the courier                         0     0%
    waiting for a sitting                2,860    24%
      of that, after just missing one        0     0%
    passed over                          8,945    76%
    on hold                                  0     0%

    The largest delays              minutes  share
    passed over at Planning           7,500    64%
    waiting for a sitting at Mayor    2,150    18%
    passed over at Mayor              1,445    12%

    desk      habit            sittings  visits  minutes  courier  for sitting  (just missed)  passed over  on hold
    Intake    too few choices         1       0        0        0            0              0            0        0
    Mayor     too few choices         3       5     3595        0         2150              0         1445        0
    Planning  too few choices         3       4     8210        0          710              0         7500        0
    """
  opening_end = """
    That includes 1 still in a tray, counted up to the last scan.
    It leaves out 1 with a missed scan.
    It leaves out 2 that may be stuck.
    """
  with_tool(() => {
    expect run_command("- --skip-stuck", input: lying)
      == CommandResult { ..printed(expected), stderr: one_skipped }

    ran = run_command("- --skip-stuck --stuck-after 2", input: lying + stray_stamp)
    expect ran.stdout.contains("in all.\n{opening_end}\n\n")
    expect ran.stderr == one_left_out + one_skipped.replace("1 folder", "2 folders")
    expect run_command("morning.csv --skip-stuck") == run_command("morning.csv")
  })
}

test "a skipped folder has no visits to show" with scenarios {
  with_tool(() => {
    expect run_command("- visits L --skip-stuck", input: lying)
      == refused(1, `the wait of "L" is left out, since it may be stuck: see stuck`)
    expect run_command("- visits L", input: lying).exit_code == 0
  })
}

test "bad scans exit with 1, and bad requests with 2" with scenarios {
  with_tool(() => {
    expect run_command("- gaps", input: morning + ",F4,Mayor,in,")
      == refused(1, "line 11: the time is blank")
    expect run_command("- gaps", input: [255]) == refused(1, "the scans aren't UTF-8 text")
    expect run_command("x gaps") == refused(2, `"x": no such file or folder`)
    expect run_command("morning.csv gaps --zone Mars")
      == refused(2, `no time zone is called "Mars"`)
    expect run_command("morning.csv trays noon")
      == refused(2, `"noon" isn't a date and time such as 2027-01-04 09:30`)
  })
}

test "ditto marks can't make a folder vanish" with scenarios {
  log = """
    time,folder,desk,event,note
    2027-01-04 08:00,F1,A,in,permit
    2027-01-04 08:01,F2,A,in,"
    2027-01-04 08:02,F3,A,in,"

    """
  with_tool(() => {
    expect run_command("- folders", input: log)
      == refused(1, "line 3: a quote mark opens a cell that has other scans inside it")
  })
}
