// The summary, and the tables of waits and of the folders that they leave out.
import server/scenarios { run_command }
import ../main { cells_of, printed, refused, with_tool }
import ./samples { headings, morning, stray_stamp }

test "the summary says where the time went" with scenarios {
  expected = """
    From 2027-01-04 08:00 to 2027-01-04 12:00, 3 folders waited 560 minutes in all.
    That includes 1 still in a tray, counted up to the last scan.

    Where the time went                minutes  share
    with the courier                        70    13%
    waiting for a sitting                  365    65%
      of that, after just missing one      110    20%
    passed over                            125    22%
    on hold                                  0     0%

    The largest delays               minutes  share
    waiting for a sitting at Intake      200    36%
    waiting for a sitting at Mayor       165    29%
    passed over at Intake                125    22%

    desk    habit            sittings  visits  minutes  courier  for sitting  (just missed)  passed over  on hold
    Intake  too few choices         2       3      325        0          200            110          125        0
    Mayor   too few choices         1       2      235       70          165              0            0        0
    """
  with_tool(() => {
    expect run_command("morning.csv") == printed(expected)
    expect run_command("morning.csv desks") == printed(expected.lines().last_items(3).join("\n"))
    expect run_command("morning.csv --csv").exit_code == 2
  })
}

test "the summary copes with a log that has no waits" with scenarios {
  expected = """
    From 2027-01-04 11:40 to 2027-01-04 11:40, 0 folders waited 0 minutes in all.
    It leaves out 1 with a missed scan.

    desk   habit            sittings  visits  minutes  courier  for sitting  (just missed)  passed over  on hold
    Mayor  too few choices         1       0        0        0            0              0            0        0

    """
  with_tool(() => {
    expect run_command("-", input: headings) == printed("There are no scans.")
    expect run_command("-", input: "time,folder,desk,event\n") == printed("There are no scans.")
    expect run_command("-", input: headings + stray_stamp).stdout == expected
  })
}

test "folders divides each whole wait" with scenarios {
  expected = """
    folder  last desk  stamped           minutes  courier  for sitting  (just missed)  passed over  on hold
    F1      Mayor      2027-01-04 12:00      240       45          195              0            0        0
    F2      Mayor      not yet               210       25           60              0          125        0
    F3      Intake     2027-01-04 11:00      110        0          110            110            0        0
    """
  with_tool(() => {
    expect run_command("morning.csv folders") == printed(expected)
  })
}

test "visits follows a folder from desk to desk" with scenarios {
  expected = """
    "folder","desk","arrived","stamped","missed by","times passed","minutes","courier","for sitting","(just missed)","passed over","on hold"
    F2,Intake,2027-01-04 08:30,2027-01-04 11:05,,2,155,0,30,0,125,0
    F2,Mayor,2027-01-04 11:30,not yet,,1,55,25,30,0,0,0
    """
  with_tool(() => {
    expect run_command("morning.csv visits F2 --csv") == printed(expected)
    expect run_command("morning.csv visits F9") == refused(2, `no folder is called "F9"`)
    expect run_command("- visits F9", input: morning + stray_stamp)
      == refused(1, `the wait of "F9" can't be divided, since a scan was missed: see gaps`)
  })
}

test "the window for just missing a sitting can be set" with scenarios {
  with_tool(() => {
    expect run_command("morning.csv visits F3 --csv --missed-within 10").stdout
      .ends_with("11:00,10,0,110,0,110,110,0,0\n")
    expect run_command("morning.csv visits F3 --csv --missed-within 9").stdout
      .ends_with("11:00,,0,110,0,110,0,0,0\n")
  })
}

// F2 waits longer than F1, and mostly for the courier. F3 and F4 each had a scan missed.
const slow_courier = """
  time,folder,desk,event
  2027-01-04 08:00,F1,A,in
  2027-01-04 08:00,F1,A,stamp
  2027-01-04 08:00,F2,A,in
  2027-01-04 08:10,F2,A,stamp
  2027-01-04 09:40,F2,B,in
  2027-01-04 09:40,F2,B,stamp
  2027-01-04 09:00,F3,C,in
  2027-01-04 09:30,F3,A,in
  2027-01-04 09:00,F4,C,stamp

  """

test "the longest waits come first, and a delay of no minutes isn't listed" with scenarios {
  delays = """
    The largest delays          minutes  share
    with the courier to B            90    90%
    waiting for a sitting at A       10    10%
    """
  with_tool(() => {
    expect run_command("-", input: slow_courier).stdout.contains("\n\n{delays}\n\n")
    expect cells_of("folders", slow_courier).map(row => row[0]) == ["F2", "F1"]
  })
}

test "both kinds of missed scan are counted and explained" with scenarios {
  expected = """
    folder  desk  time              problem
    F3      C     2027-01-04 09:00  scanned in, but left without a stamp
    F4      C     2027-01-04 09:00  stamped, but never scanned in
    """
  with_tool(() => {
    expect run_command("- gaps", input: slow_courier) == printed(expected)
    expect run_command("-", input: slow_courier).stdout
      .contains("\nIt leaves out 2 with a missed scan.\n")
  })
}

test "a wait across a change of the clocks has its real length, shown in the zone" with scenarios {
  log = """
    time,folder,desk,event
    2027-03-27 12:00,F,A,in
    2027-03-28 12:00,F,A,stamp
    2027-03-28T10:30Z,F,B,in
    2027-03-28T14:00+01:00,F,B,stamp
    """
  expected = """
    folder  desk  arrived           stamped           missed by  times passed  minutes  courier  for sitting  (just missed)  passed over  on hold
    F       A     2027-03-27 12:00  2027-03-28 12:00                        0     1380        0         1380              0            0        0
    F       B     2027-03-28 12:30  2027-03-28 15:00                        0      180       30          150              0            0        0
    """
  with_tool(() => {
    expect run_command("- visits --zone Europe/Berlin", input: log) == printed(expected)
  })
}

test "a folder that comes a minute after the window has not just missed a sitting" with scenarios {
  log = """
    time,folder,desk,event,urgency
    2027-01-04 08:00:00,P,A,in,
    2027-01-04 09:00:00,P,A,stamp,
    2027-01-04 09:10:00,Q,A,in,
    2027-01-04 09:11:00,R,A,in,
    2027-01-04 15:00:00,Q,A,stamp,
    2027-01-04 15:04:00,R,A,stamp,
    """
  expected = """
    folder  desk  arrived           stamped           missed by  times passed  minutes  courier  for sitting  (just missed)  passed over  on hold
    P       A     2027-01-04 08:00  2027-01-04 09:00                        0       60        0           60              0            0        0
    Q       A     2027-01-04 09:10  2027-01-04 15:00         10             0      350        0          350            350            0        0
    R       A     2027-01-04 09:11  2027-01-04 15:04                        1      353        0          349              0            4        0
    """
  with_tool(() => {
    expect run_command("- visits --missed-within 10", input: log) == printed(expected)
  })
}

// The desk takes F and G in order, on a Friday and a Monday. F then spends two days at a desk that
// scans nothing. README.md warns of all three results.
test "a backlog is passed over, a weekend counts, and unscanned time is the courier's"
    with scenarios {
  log = """
    2027-01-08 08:00,F,A,in,
    2027-01-08 08:30,G,A,in,
    2027-01-08 09:00,F,A,stamp,
    2027-01-10 09:00,F,C,in,
    2027-01-10 09:00,F,C,stamp,
    2027-01-11 09:00,G,A,stamp,
    """
  expected = """
    folder  last desk  stamped           minutes  courier  for sitting  (just missed)  passed over  on hold
    G       A          2027-01-11 09:00     4350        0           30              0         4320        0
    F       C          2027-01-10 09:00     2940     2880           60              0            0        0
    """
  with_tool(() => {
    expect run_command("- folders", input: headings + log) == printed(expected)
  })
}
