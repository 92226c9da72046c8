// The piles that `trays` and `sittings` show.
import server/scenarios { run_command }
import ../main { printed, refused, with_tool }
import ./samples { morning }

test "trays shows the piles at a time" with scenarios {
  expected = """
    desk    folder  urgency  arrived           minutes
    Intake  F2      urgent   2027-01-04 08:30       90
    Intake  F3      normal   2027-01-04 09:10       50
    Mayor   F1      normal   2027-01-04 09:45       15
    """
  with_tool(() => {
    expect run_command("morning.csv trays '2027-01-04 10:00'") == printed(expected)
    expect run_command("- trays 2027-01-04T09:00Z --zone Europe/Berlin", input: morning)
      == printed(expected)
  })
}

test "sittings lists each sitting with its pile" with scenarios {
  expected = """
    desk    first stamp       last stamp        pile before  stamps  pile after
    Intake  2027-01-04 09:00  2027-01-04 09:00            2       1           1
    Intake  2027-01-04 11:00  2027-01-04 11:05            2       2           0
    Mayor   2027-01-04 12:00  2027-01-04 12:00            2       1           1
    """
  joined = """
    desk,first stamp,last stamp,pile before,stamps,pile after
    Intake,2027-01-04 09:00,2027-01-04 11:05,2,3,0
    """
  with_tool(() => {
    expect run_command("morning.csv sittings") == printed(expected)
    expect run_command("morning.csv sittings Intake --pause 120 --csv") == printed(joined)
    expect run_command("morning.csv sittings Attic") == refused(2, `no desk is called "Attic"`)
    expect run_command("morning.csv sittings --pause=-1").exit_code == 2
  })
}

test "a pause is counted without seconds, and only at its own desk" with scenarios {
  log = """
    time,folder,desk,event,urgency
    2027-01-04 08:00:00,P,A,in,
    2027-01-04 08:10:00,Q,A,in,
    2027-01-04 08:20:00,R,A,in,
    2027-01-04 08:00:00,X,B,in,
    2027-01-04 09:00:00,X,B,stamp,
    2027-01-04 10:00:00,P,A,stamp,
    2027-01-04 10:10:59,Q,A,stamp,
    2027-01-04 10:15:00,S,A,in,
    2027-01-04 10:21:00,R,A,stamp,
    """
  expected = """
    desk  first stamp       last stamp        pile before  stamps  pile after
    A     2027-01-04 10:00  2027-01-04 10:10            3       2           1
    A     2027-01-04 10:21  2027-01-04 10:21            2       1           1
    """
  with_tool(() => {
    expect run_command("- sittings A --pause 10", input: log) == printed(expected)
  })
}

test "a desk's name has to match in case too" with scenarios {
  log = """
    time,folder,desk,event
    2027-01-04 09:00,F,Mayor,in
    2027-01-04 10:00,F,Mayor,stamp
    """
  with_tool(() => {
    expect run_command("- sittings mayor", input: log) == refused(2, `no desk is called "mayor"`)
  })
}
