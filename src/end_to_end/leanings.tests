// What --leanings shows, and what it leaves alone.
import server/scenarios { run_command }
import ../main { printed, with_tool }
import ./samples { headings, pairs_at }

const two_in_three = headings + pairs_at("A", "o o n ".repeat(4))

test "a desk with no clear habit shows its leaning, but only if that's asked for" with scenarios {
  leaning = """
    desk  habit                         sittings  visits  minutes  courier  for sitting  (just missed)  passed over  on hold
    A     leans oldest first (8 of 12)        12      24     1140        0         1080              0           60        0
    """
  plain = """
    desk  habit           sittings  visits  minutes  courier  for sitting  (just missed)  passed over  on hold
    A     no clear habit        12      24     1140        0         1080              0           60        0
    """
  with_tool(() => {
    expect run_command("- desks --leanings", input: two_in_three) == printed(leaning)
    expect run_command("- desks", input: two_in_three) == printed(plain)
    expect run_command("- desks --leanings --csv", input: two_in_three).stdout
      .ends_with("\nA,leans oldest first (8 of 12),12,24,1140,0,1080,0,60,0\n")
    expect run_command("--help").stdout.contains("--leanings")
  })
}

test "the summary shows a leaning, and none for less than two thirds" with scenarios {
  log = headings + pairs_at("A", "n n n o ".repeat(3)) + pairs_at("B", "o o o o o o o n n n n")
  expected = """
    From 2027-01-04 09:00 to 2027-01-15 10:05, 46 folders waited 2,185 minutes in all.

    Where the time went                minutes  share
    with the courier                         0     0%
    waiting for a sitting                2,070    95%
      of that, after just missing one        0     0%
    passed over                            115     5%
    on hold                                  0     0%

    The largest delays          minutes  share
    waiting for a sitting at A    1,080    49%
    waiting for a sitting at B      990    45%
    passed over at A                 60     3%

    desk  habit                         sittings  visits  minutes  courier  for sitting  (just missed)  passed over  on hold
    A     leans newest first (9 of 12)        12      24     1140        0         1080              0           60        0
    B     no clear habit                      11      22     1045        0          990              0           55        0
    """
  with_tool(() => {
    expect run_command("- --leanings", input: log) == printed(expected)
  })
}

test "habits shows the leaning with the largest share, or the first in a tie" with scenarios {
  ahead = headings + pairs_at("A", "o+ o+ o+ o+ o+ o+ n+ n+ n+ o- o- n- o o n")
  to_urgent = """
    desk  habit              real choices  followed  by chance  desk's verdict
    A     oldest first                 15        10        7.5  leans most urgent first (9 of 12)
    A     newest first                 15         5        7.5  leans most urgent first (9 of 12)
    A     most urgent first            12         9        6.0  leans most urgent first (9 of 12)
    """
  tied = headings + pairs_at("A", "n+ n+ n+ n+ n+ o+ o+ o+ n- n- n- o- n n o")
  to_newest = """
    desk  habit              real choices  followed  by chance  desk's verdict
    A     oldest first                 15         5        7.5  leans newest first (10 of 15)
    A     newest first                 15        10        7.5  leans newest first (10 of 15)
    A     most urgent first            12         8        6.0  leans newest first (10 of 15)
    """
  with_tool(() => {
    expect run_command("- habits --leanings", input: ahead) == printed(to_urgent)
    expect run_command("- habits --leanings", input: tied) == printed(to_newest)
  })
}

test "a habit and a can't tell stay, and what luck might explain is a leaning" with scenarios {
  strict = headings + pairs_at("A", "o ".repeat(10)) + pairs_at("B", "o ".repeat(9) + "n")
  one_named = """
    desk  habit                         sittings  visits  minutes  courier  for sitting  (just missed)  passed over  on hold
    A     oldest first                        10      20      950        0          900              0           50        0
    B     leans oldest first (9 of 10)        10      20      950        0          900              0           50        0
    """
  both_fit = headings + pairs_at("A", "o+ ".repeat(10))
  undecided = """
    desk  habit                          sittings  visits  minutes  courier  for sitting  (just missed)  passed over  on hold
    A     can't tell oldest from urgent        10      20      950        0          900              0           50        0
    """
  with_tool(() => {
    expect run_command("- desks --leanings", input: strict) == printed(one_named)
    expect run_command("- desks --leanings", input: both_fit) == printed(undecided)
  })
}

test "a desk with too few choices has no leaning" with scenarios {
  with_tool(() => {
    for command in ["", "desks", "habits"] {
      expect run_command("- {command} --leanings --min-choices 12", input: two_in_three).stdout
        .contains("  leans oldest first (8 of 12)")
      expect run_command("- {command} --leanings --min-choices 13", input: two_in_three)
        == run_command("- {command} --min-choices 13", input: two_in_three)
    }
  })
}

test "seven of nine choices are too few for a leaning" with scenarios {
  log = headings + pairs_at("A", "o o o o o o o n n")
  expected = """
    desk  habit              real choices  followed  by chance  desk's verdict
    A     oldest first                  9         7        4.5  too few choices
    A     newest first                  9         2        4.5  too few choices
    A     most urgent first             0         0        0.0  too few choices
    """
  with_tool(() => {
    expect run_command("- habits --leanings", input: log) == printed(expected)
  })
}

// Each day from 4 January, one folder reaches the desk, and later a bundle of three. The desk
// starts on the bundle on the first `bundle_days` of twelve, and on the old folder on the rest.
fn bundles_at(desk: Str, bundle_days: Int) -> Text {
  var rows = ""
  for index in 0..12 {
    day = "2027-01-{(4 + index).zero_pad(2)}"
    order = if index < bundle_days { "x y z o" } else { "o x y z" }
    for turn, letter in order.words().list() {
      folder = "{desk}{index}{letter}"
      rows.add("{day} {if letter == "o" { "09:00" } else { "09:30" }},{folder},{desk},in,\n")
      rows.add("{day} 10:0{2 * turn},{folder},{desk},stamp,\n")
    }
  }

  rows
}

test "a desk that does just what blind picking would has no leaning" with scenarios {
  log = headings + bundles_at("A", 9) + bundles_at("B", 10)
  expected = """
    desk  habit              real choices  followed  by chance  desk's verdict
    A     oldest first                 12         3        3.0  no clear habit
    A     newest first                 12         9        9.0  no clear habit
    A     most urgent first             0         0        0.0  no clear habit
    B     oldest first                 12         2        3.0  leans newest first (10 of 12)
    B     newest first                 12        10        9.0  leans newest first (10 of 12)
    B     most urgent first             0         0        0.0  leans newest first (10 of 12)
    """
  with_tool(() => {
    expect run_command("- habits --leanings", input: log) == printed(expected)
  })
}

test "every other command accepts --leanings, and prints the same" with scenarios {
  sittings = """
    desk  first stamp       last stamp        pile before  stamps  pile after
    A     2027-01-04 10:00  2027-01-04 10:05            2       2           0
    A     2027-01-05 10:00  2027-01-05 10:05            2       2           0
    A     2027-01-06 10:00  2027-01-06 10:05            2       2           0
    A     2027-01-07 10:00  2027-01-07 10:05            2       2           0
    A     2027-01-08 10:00  2027-01-08 10:05            2       2           0
    A     2027-01-09 10:00  2027-01-09 10:05            2       2           0
    A     2027-01-10 10:00  2027-01-10 10:05            2       2           0
    A     2027-01-11 10:00  2027-01-11 10:05            2       2           0
    A     2027-01-12 10:00  2027-01-12 10:05            2       2           0
    A     2027-01-13 10:00  2027-01-13 10:05            2       2           0
    A     2027-01-14 10:00  2027-01-14 10:05            2       2           0
    A     2027-01-15 10:00  2027-01-15 10:05            2       2           0
    """
  with_tool(() => {
    expect run_command("- sittings --leanings", input: two_in_three) == printed(sittings)
    for command in ["folders", "visits", "trays 2027-01-04T09:45", "gaps", "stuck"] {
      expect run_command("- {command} --leanings", input: two_in_three)
        == run_command("- {command}", input: two_in_three)
    }
  })
}
