// How stuck folders are listed, summed up and skipped.
import server/scenarios { CommandResult, run_command }
import ../main { cells_of, printed, refused, with_tool }
import ./samples { headings, lying, one_left_out, one_skipped, stray_stamp, visit_rows }

test "stuck lists the folders that enough sittings left for later arrivals" with scenarios {
  expected = """
    folder  desk   arrived           sittings  minutes
    L       Mayor  2027-01-04 08:00         3     3360
    M       Mayor  2027-01-05 08:00         2     1920
    """
  with_tool(() => {
    expect run_command("- stuck --stuck-after 2", input: lying) == printed(expected)
    expect run_command("- stuck --stuck-after 4", input: lying)
      == printed("folder  desk  arrived  sittings  minutes")
    expect run_command("- stuck --stuck-after 0", input: lying).exit_code == 2

    with_offsets = lying.replace(",L,", "Z,L,")
    expect run_command("- stuck --csv --zone Europe/Berlin", input: with_offsets)
      == printed("folder,desk,arrived,sittings,minutes\nL,Mayor,2027-01-04 09:00,3,3300")
  })
}

test "the folder that has lain longest comes first, and ties go by name" with scenarios {
  rows = visit_rows("A", "04 08:01", none)
    + visit_rows("B", "04 08:00:59", none)
    + visit_rows("C", "04 08:00:01", none)
    + visit_rows("F", "04 09:00", "04 10:00")
  with_tool(() => {
    expect cells_of("stuck --stuck-after 1", headings + rows).map(row => row[0]) == ["B", "C", "A"]
  })
}

test "the summary says how much of the time is that of stuck folders" with scenarios {
  expected = """
    From 2027-01-04 05:00 to 2027-01-06 16:00, 10 folders waited 15,345 minutes in all.
    That includes 3 still in a tray, counted up to the last scan.
    Of those, 1 may be stuck, with 23% of all the minutes: see stuck.

    Where the time went                minutes  share
    with the courier                        30     0%
    waiting for a sitting                3,490    23%
      of that, after just missing one        0     0%
    passed over                         11,825    77%
    on hold                                  0     0%

    The largest delays              minutes  share
    passed over at Planning           7,500    49%
    passed over at Mayor              4,325    28%
    waiting for a sitting at Mayor    2,630    17%

    desk      habit            sittings  visits  minutes  courier  for sitting  (just missed)  passed over  on hold
    Intake    too few choices         1       1      150        0          150              0            0        0
    Mayor     too few choices         3       6     6985       30         2630              0         4325        0
    Planning  too few choices         3       4     8210        0          710              0         7500        0
    """
  opening_end = """
    Of those, 2 may be stuck, with 36% of all the minutes: see stuck.
    It leaves out 1 with a missed scan.
    """
  with_tool(() => {
    expect run_command("-", input: lying) == printed(expected)
    expect run_command("- --stuck-after 2", input: lying + stray_stamp).stdout
      .contains("last scan.\n{opening_end}\n\n")
  })
}

test "stuck folders can be left out of the waits" with scenarios {
  expected = """
    From 2027-01-04 05:00 to 2027-01-06 16:00, 9 folders waited 11,805 minutes in all.
    That includes 2 still in a tray, counted up to the last scan.
    It leaves out 1 that may be stuck.

    Where the time went                minutes  share
    with the courier                         0     0%
    waiting for a sitting                2,860    24%
      of that, after just missing one        0     0%
    passed over                          8,945    76%
    on hold                                  0     0%

    The largest delays              minutes  share
    passed over at Planning           7,500    64%
    waiting for a sitting at Mayor    2,150    18%
    passed over at Mayor              1,445    12%

    desk      habit            sittings  visits  minutes  courier  for sitting  (just missed)  passed over  on hold
    Intake    too few choices         1       0        0        0            0              0            0        0
    Mayor     too few choices         3       5     3595        0         2150              0         1445        0
    Planning  too few choices         3       4     8210        0          710              0         7500        0
    """
  opening_end = """
    That includes 1 still in a tray, counted up to the last scan.
    It leaves out 1 with a missed scan.
    It leaves out 2 that may be stuck.
    """
  with_tool(() => {
    expect run_command("- --skip-stuck", input: lying)
      == CommandResult { ..printed(expected), stderr: one_skipped }

    ran = run_command("- --skip-stuck --stuck-after 2", input: lying + stray_stamp)
    expect ran.stdout.contains("in all.\n{opening_end}\n\n")
    expect ran.stderr == one_left_out + one_skipped.replace("1 folder", "2 folders")
    expect run_command("morning.csv --skip-stuck") == run_command("morning.csv")
  })
}

test "a skipped folder has no visits to show" with scenarios {
  with_tool(() => {
    expect run_command("- visits L --skip-stuck", input: lying)
      == refused(1, `the wait of "L" is left out, since it may be stuck: see stuck`)
    expect run_command("- visits L", input: lying).exit_code == 0
  })
}
