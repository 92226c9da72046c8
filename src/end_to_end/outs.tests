// What an `out` does to waits, gaps and sittings.
import server/scenarios { run_command }
import ../main { cells_of, printed, with_tool }
import ./samples { headings }

// H is held and comes back. T is taken out as K is stamped, and W is withdrawn later.
const held = """
  time,folder,desk,event,urgency
  2027-01-04 08:00,H,Planning,in,
  2027-01-04 08:10,W,Planning,in,
  2027-01-04 08:20,K,Planning,in,
  2027-01-04 08:30,T,Planning,in,
  2027-01-04 10:00,K,Planning,stamp,
  2027-01-04 10:00,T,Planning,out,
  2027-01-04 10:05,H,Planning,out,
  2027-01-04 11:00,K,Mayor,in,
  2027-01-04 12:00,W,Planning,out,
  2027-01-04 16:00,K,Mayor,stamp,
  2027-01-06 09:05,H,Mayor,in,
  2027-01-06 16:00,H,Mayor,stamp,

  """

test "a visit that ends with an out shows it, and any hold that follows" with scenarios {
  expected = """
    folder  desk      arrived           stamped               missed by  times passed  minutes  courier  for sitting  (just missed)  passed over  on hold
    H       Planning  2027-01-04 08:00  out 2027-01-04 10:05                        1     2945        0          120              0            5     2820
    H       Mayor     2027-01-06 09:05  2027-01-06 16:00                            0      415        0          415              0            0        0
    K       Planning  2027-01-04 08:20  2027-01-04 10:00                            0      100        0          100              0            0        0
    K       Mayor     2027-01-04 11:00  2027-01-04 16:00                            0      360       60          300              0            0        0
    T       Planning  2027-01-04 08:30  out 2027-01-04 10:00                        0       90        0           90              0            0        0
    W       Planning  2027-01-04 08:10  out 2027-01-04 12:00                        1      230        0          110              0          120        0
    """
  with_tool(() => {
    expect run_command("- visits", input: held) == printed(expected)
    expect cells_of("folders", held).map(row => row[2])
      == ["2027-01-06 16:00", "2027-01-04 16:00", "out 2027-01-04 12:00", "out 2027-01-04 10:00"]
  })
}

test "the summary counts time on hold, and no folder that's out as still in a tray" with scenarios {
  expected = """
    From 2027-01-04 08:00 to 2027-01-06 16:00, 4 folders waited 4,140 minutes in all.

    Where the time went                minutes  share
    with the courier                        60     1%
    waiting for a sitting                1,135    27%
      of that, after just missing one        0     0%
    passed over                            125     3%
    on hold                              2,820    68%

    The largest delays                 minutes  share
    on hold from Planning                2,820    68%
    waiting for a sitting at Mayor         715    17%
    waiting for a sitting at Planning      420    10%

    desk      habit            sittings  visits  minutes  courier  for sitting  (just missed)  passed over  on hold
    Mayor     too few choices         2       2      775       60          715              0            0        0
    Planning  too few choices         1       4     3365        0          420              0          125     2820
    """
  with_tool(() => { expect run_command("-", input: held) == printed(expected) })
}

test "in a tie, a hold follows its desk's other delays, and comes before the next desk's"
    with scenarios {
  log = """
    2027-01-04 08:00,F,A,in,
    2027-01-04 08:00,G,A,stamp,
    2027-01-04 08:01,H,A,stamp,
    2027-01-04 08:11,F,A,out,
    2027-01-04 08:21,F,B,in,
    2027-01-04 08:31,F,B,stamp,
    """
  delays = """
    passed over at A                 10    32%
    on hold from A                   10    32%
    waiting for a sitting at B       10    32%
    """
  with_tool(() => {
    expect run_command("-", input: headings + log).stdout.contains("share\n{delays}\n\n")
  })
}

test "outs are paired, doubled and missed as stamps are" with scenarios {
  log = """
    2027-01-04 08:00,D1,A,in,
    2027-01-04 09:00,D1,A,out,
    2027-01-04 09:05,D1,A,out,
    2027-01-04 08:00,D2,A,in,
    2027-01-04 09:10,D2,A,stamp,
    2027-01-04 09:10,D2,A,out,
    2027-01-04 08:00,D3,A,in,
    2027-01-04 09:20,D3,A,stamp,
    2027-01-04 09:22,D3,A,out,
    2027-01-04 09:30,G1,A,out,
    2027-01-04 08:00,G2,A,in,
    2027-01-04 09:40,G2,A,out,
    2027-01-04 09:42,G2,A,stamp,
    2027-01-04 08:00,G3,A,in,
    2027-01-04 09:50,G3,B,out,
    2027-01-04 08:00,G4,A,in,
    2027-01-04 10:00,G4,A,out,
    2027-01-04 10:06,G4,A,out,
    """
  expected = """
    folder  desk  time              problem
    G1      A     2027-01-04 09:30  taken out, but never scanned in
    G2      A     2027-01-04 09:42  stamped, but never scanned in
    G3      A     2027-01-04 08:00  scanned in, but left without a stamp
    G3      B     2027-01-04 09:50  taken out, but never scanned in
    G4      A     2027-01-04 10:06  taken out, but never scanned in
    """
  with_tool(() => {
    expect run_command("- gaps", input: headings + log) == printed(expected)
  })
}

test "an out neither makes a sitting nor joins two" with scenarios {
  log = """
    2027-01-04 08:00,P,A,in,
    2027-01-04 08:10,Q,A,in,
    2027-01-04 08:20,R,A,in,
    2027-01-04 08:30,S,A,in,
    2027-01-04 08:40,U,A,in,
    2027-01-04 10:00,P,A,stamp,
    2027-01-04 10:25,Q,A,out,
    2027-01-04 10:50,R,A,stamp,
    2027-01-04 10:52,S,A,out,
    2027-01-04 10:55,U,A,stamp,
    2027-01-04 13:00,Q,A,in,
    2027-01-04 15:00,Q,A,out,
    """
  expected = """
    desk  first stamp       last stamp        pile before  stamps  pile after
    A     2027-01-04 10:00  2027-01-04 10:00            5       1           4
    A     2027-01-04 10:50  2027-01-04 10:55            3       2           0
    """
  with_tool(() => {
    expect run_command("- sittings", input: headings + log) == printed(expected)
  })
}
