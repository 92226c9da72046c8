// The logs and warnings that several files of tests share.

pub const headings = "time,folder,desk,event,urgency\n"

// F2 is left behind by Intake's first sitting, F3 just misses it, and F2 ends in the Mayor's tray.
pub const morning = """
  time,folder,desk,event,urgency
  2027-01-04 08:00,F1,Intake,in,
  2027-01-04 08:30,F2,Intake,in,urgent
  2027-01-04 09:00,F1,Intake,stamp,
  2027-01-04 09:10,F3,Intake,in,
  2027-01-04 09:45,F1,Mayor,in,
  2027-01-04 11:00,F3,Intake,stamp,
  2027-01-04 11:05,F2,Intake,stamp,
  2027-01-04 11:30,F2,Mayor,in,
  2027-01-04 12:00,F1,Mayor,stamp,

  """

pub const stray_stamp = "2027-01-04 11:40,F9,Mayor,stamp,\n"

// The Mayor stamps later arrivals ahead of L and M. Planning just has a backlog.
pub const lying = """
  time,folder,desk,event,urgency
  2027-01-04 05:00,L,Intake,in,
  2027-01-04 07:30,L,Intake,stamp,
  2027-01-04 08:00,L,Mayor,in,
  2027-01-04 09:00,F1,Mayor,in,
  2027-01-04 09:10,F2,Mayor,in,
  2027-01-04 16:00,F1,Mayor,stamp,
  2027-01-04 16:05,F2,Mayor,stamp,
  2027-01-05 08:00,M,Mayor,in,
  2027-01-05 09:00,F3,Mayor,in,
  2027-01-05 16:00,F3,Mayor,stamp,
  2027-01-06 09:00,F4,Mayor,in,
  2027-01-06 16:00,F4,Mayor,stamp,
  2027-01-04 08:01,B1,Planning,in,
  2027-01-04 08:02,B2,Planning,in,
  2027-01-04 08:03,B3,Planning,in,
  2027-01-04 08:04,B4,Planning,in,
  2027-01-04 11:00,B1,Planning,stamp,
  2027-01-05 11:00,B2,Planning,stamp,
  2027-01-06 11:00,B3,Planning,stamp,

  """

// The scans of one visit to desk A. Its times are in January 2027, as in "04 08:30".
pub fn visit_rows(folder: Str, arrived: Str, stamped: Text?, urgency: Str = "") -> Text {
  entry = "2027-01-{arrived},{folder},A,in,{urgency}\n"
  if stamped is some(time) { entry + "2027-01-{time},{folder},A,stamp,\n" } else { entry }
}

// Each day from 4 January, two folders reach the desk, and both are stamped. `days` has a word for
// each: "o" if the older is taken first or "n" if the newer is, and then "+" if that one is urgent
// or "-" if the other is.
pub fn pairs_at(desk: Str, days: Str) -> Text {
  var rows = ""
  for index, word in days.words().list() {
    day = "2027-01-{(4 + index).zero_pad(2)}"
    older = "{desk}{2 * index + 1}"
    newer = "{desk}{2 * index + 2}"
    (first, second) = if word.starts_with("o") { (older, newer) } else { (newer, older) }
    urgent = if word.ends_with("+") { first } else if word.ends_with("-") { second } else { "" }
    for (time, folder) in [("09:00", older), ("09:30", newer)] {
      rows.add("{day} {time},{folder},{desk},in,{if folder == urgent { "urgent" } else { "" }}\n")
    }

    rows.add("{day} 10:00,{first},{desk},stamp,\n{day} 10:05,{second},{desk},stamp,\n")
  }

  rows
}

// A folder that's scanned in again at the instant of its stamp, and so may be back in the tray.
pub fn straight_back(folder: Str) -> Text {
  visit_rows(folder, "04 09:00", "04 10:00") + visit_rows(folder, "04 10:00", none)
}

pub const one_left_out = "piles: the waits leave out 1 folder with a missed scan: see gaps\n"

pub const one_skipped = "piles: the waits leave out 1 folder that may be stuck: see stuck\n"

pub const column_five_ignored = "piles: column 5 holds urgencies, but is ignored: head it urgency\n"

pub fn scans_end_at(time: Str) -> Text {
  "piles: the scans end at {time}, so later changes to the piles aren't shown\n"
}
