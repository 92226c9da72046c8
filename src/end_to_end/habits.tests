// The evidence that `habits` shows, and the habit that it names.
import server/scenarios { run_command }
import ../main { printed, with_tool }
import ./samples { headings, visit_rows }

test "habits names a habit only on enough choices" with scenarios {
  var stack = "time,folder,desk,event\n"
  for i in 10..=30 {
    stack.add("2027-01-04 08:{i},F{i},A,in\n2027-01-04 09:{40 - i},F{i},A,stamp\n")
  }

  expected = """
    desk  habit              real choices  followed  by chance  desk's verdict
    A     oldest first                 10         0        1.2  newest first
    A     newest first                 10        10        1.2  newest first
    A     most urgent first             0         0        0.0  newest first
    """
  too_few = expected
    .replace("1.2  newest first", "1.2  too few choices")
    .replace("0.0  newest first", "0.0  too few choices")
  with_tool(() => {
    expect run_command("- habits", input: stack) == printed(expected)
    expect run_command("- habits --min-choices 11", input: stack) == printed(too_few)
    for command in ["", "desks"] {
      expect run_command("- {command}", input: stack).stdout.contains("\nA     newest first  ")
      expect run_command("- {command} --min-choices 11", input: stack).stdout
        .contains("\nA     too few choices  ")
    }

    expect run_command("- habits --min-choices 0", input: stack).exit_code == 2
  })
}

// Each habit has its real choices, how many followed it, and how many would by chance.
fn expect_habits(rows: Str, verdict: Str, oldest: Str, newest: Str, urgent: Str) {
  expected = """
    desk,habit,real choices,followed,by chance,desk's verdict
    A,oldest first,{oldest},{verdict}
    A,newest first,{newest},{verdict}
    A,most urgent first,{urgent},{verdict}
    """
  expect run_command("- habits --csv", input: headings + rows) == printed(expected)
}

test "a desk that leaves its old folders for urgent ones isn't called oldest first" with scenarios {
  var rows = ""
  for i in 0..30 { rows.add(visit_rows("N{i}", "04 07:{i.zero_pad(2)}", none)) }
  for i in 4..24 {
    day = i.zero_pad(2)
    rows.add(visit_rows("U{day}a", "{day} 09:00", "{day} 10:00", "urgent"))
    rows.add(visit_rows("U{day}b", "{day} 09:10", "{day} 10:02", "urgent"))
  }

  with_tool(() => expect_habits(rows, "most urgent first", "35,5,5.3", "35,15,5.3", "30,30,4.0"))
}

test "one held folder gives a quiet desk no habit, and keeps its whole wait" with scenarios {
  var rows = visit_rows("H", "04 08:00", "16 10:00")
  for i in 4..16 {
    day = i.zero_pad(2)
    rows.add(visit_rows("F{day}", "{day} 09:00", "{day} 10:00"))
  }

  with_tool(() => {
    expect run_command("- visits H --csv", input: headings + rows).stdout
      .ends_with("\nH,A,2027-01-04 08:00,2027-01-16 10:00,,12,17400,0,120,0,17280,0\n")
    expect_habits(rows, "too few choices", "1,0,0.5", "1,1,0.5", "0,0,0.0")
  })
}

test "one held folder doesn't hide an oldest-first habit" with scenarios {
  var rows = visit_rows("H", "04 08:00", "09 10:00")
  for day in 4..9 {
    for i in 0..4 {
      rows.add(visit_rows("F{day}{i}", "0{day} 09:{i}0", "0{day} 10:0{2 * i}"))
    }
  }

  with_tool(() => expect_habits(rows, "oldest first", "15,14,5.4", "15,0,5.4", "0,0,0.0"))
}

test "the most urgent of the overtaken folders is set aside" with scenarios {
  rows = visit_rows("P", "04 08:00", "04 10:02")
    + visit_rows("Q", "04 08:10", "04 10:08", "urgent")
    + visit_rows("R", "04 08:20", "04 10:04")
    + visit_rows("S", "04 08:25", "04 10:06")
    + visit_rows("T", "04 08:30", "04 10:00")
  with_tool(() => expect_habits(rows, "too few choices", "3,2,1.0", "3,1,1.0", "1,0,0.2"))
}

test "a folder that's stamped with one that was set aside is judged without it" with scenarios {
  rows = visit_rows("P", "04 08:00", "04 10:02")
    + visit_rows("Q", "04 08:10", "04 10:06")
    + visit_rows("R", "04 08:20", "04 10:04")
    + visit_rows("S", "04 08:25", "04 10:02")
    + visit_rows("T", "04 08:30", "04 10:00")
  with_tool(() => expect_habits(rows, "too few choices", "2,0,0.5", "2,2,0.5", "0,0,0.0"))
}

test "a desk that starts stamping in the minute of a delivery is given no habit" with scenarios {
  var rows = ""
  for i in 0..40 {
    day = if i < 28 { "2027-01-{(4 + i).zero_pad(2)}" } else { "2027-02-{(i - 27).zero_pad(2)}" }
    (first, second) = if i % 10 < 7 { ("O{i}", "N{i}") } else { ("N{i}", "O{i}") }
    rows.add("{day} 09:00,O{i},A,in,\n{day} 14:00,N{i},A,in,\n")
    rows.add("{day} 14:00,{first},A,stamp,\n{day} 14:02,{second},A,stamp,\n")
  }

  expected = """
    desk  habit              real choices  followed  by chance  desk's verdict
    A     oldest first                  0         0        0.0  too few choices
    A     newest first                  0         0        0.0  too few choices
    A     most urgent first             0         0        0.0  too few choices
    """
  with_tool(() => {
    expect run_command("- habits --leanings", input: headings + rows) == printed(expected)
  })
}

// At A, Q is judged without N. At B, M sets nothing aside. At C, V lay in the tray for a second.
test "a stamp at its folder's arrival is no choice, but one a second later is" with scenarios {
  log = """
    2027-01-04 08:00,P,A,in,
    2027-01-04 08:00,R,B,in,
    2027-01-04 08:00,U,C,in,
    2027-01-04 08:10,Q,A,in,
    2027-01-04 08:10,S,B,in,
    2027-01-04 10:00,N,A,in,urgent
    2027-01-04 10:00,N,A,stamp,
    2027-01-04 10:00,Q,A,stamp,
    2027-01-04 10:00,M,B,in,
    2027-01-04 10:00,M,B,stamp,
    2027-01-04 10:00,V,C,in,
    2027-01-04 10:00:01,V,C,stamp,
    2027-01-04 10:02,P,A,stamp,
    2027-01-04 10:02,R,B,stamp,
    2027-01-04 10:02,U,C,stamp,
    2027-01-04 10:04,S,B,stamp,
    """
  expected = """
    desk  habit              real choices  followed  by chance  desk's verdict
    A     oldest first                  1         0        0.5  too few choices
    A     newest first                  1         1        0.5  too few choices
    A     most urgent first             0         0        0.0  too few choices
    B     oldest first                  1         1        0.5  too few choices
    B     newest first                  1         0        0.5  too few choices
    B     most urgent first             0         0        0.0  too few choices
    C     oldest first                  1         0        0.5  too few choices
    C     newest first                  1         1        0.5  too few choices
    C     most urgent first             0         0        0.0  too few choices
    """
  with_tool(() => {
    expect run_command("- habits", input: headings + log) == printed(expected)
  })
}

test "folders that are taken out at the instant of a choice are no part of it" with scenarios {
  log = """
    time,folder,desk,event,urgency
    2027-01-04 08:00:00,P,A,in,
    2027-01-04 08:10:00,Q,A,in,urgent
    2027-01-04 08:20:00,R,A,in,
    2027-01-04 08:30:00,S,A,in,
    2027-01-04 08:40:00,T,A,in,
    2027-01-04 08:50:00,U,A,in,
    2027-01-04 10:00:00,Q,A,out,
    2027-01-04 10:00:00,Z,A,in,
    2027-01-04 10:00:00,Z,A,out,
    2027-01-04 10:00:00,R,A,stamp,
    2027-01-04 10:02:00,S,A,stamp,
    2027-01-04 10:04:00,P,A,stamp,
    2027-01-04 10:06:00,T,A,stamp,
    2027-01-04 10:08:00,U,A,stamp,
    """
  expected = """
    desk  habit              real choices  followed  by chance  desk's verdict
    A     oldest first                  3         2        1.0  no clear habit
    A     newest first                  3         0        1.0  no clear habit
    A     most urgent first             0         0        0.0  no clear habit
    """
  with_tool(() => {
    expect run_command("- habits --min-choices 3", input: log) == printed(expected)
  })
}
