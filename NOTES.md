# Notes

## Rules that must always hold
1. A folder's four parts add up to its whole wait in minutes, and none is negative. It's on hold
   only from an `out` until its next entry.
2. A folder is passed over only if it was already in the tray when another was stamped.
3. A desk's habit is named only when its piles offered enough real choices, even as a leaning. A
   leaning's two numbers are those that `habits` shows for that desk and habit. The first is at
   least two thirds of the second, and is more than chance would give.
4. A leaning is shown only with `--leanings`, which changes no figure, and never replaces a habit
   that was found or a "can't tell".
5. Every stamp belongs to exactly one sitting, and only a long pause ends a sitting.
6. A wait is blamed on just missing a sitting only if that sitting had just ended.
7. The order of the rows in the file never changes a finding.
8. No folder is left out of the figures without the user being told.
9. A choice sets aside at most one folder, and only one that it overtook. On that visit, the folder
   is never again evidence for or against a habit. Setting it aside changes no minute of any wait,
   no sitting and no pile that `trays` or `sittings` shows.
10. A stamp at the instant of its folder's arrival is never evidence for or against a habit.
11. A folder is stuck only if later arrivals were stamped ahead of it in enough sittings. Being
    stuck changes no figure, unless the user asks for `--skip-stuck`.
12. No warning changes a figure or the exit status.

## Other rules
- A folder's whole wait runs from its first entry to its last stamp or `out`, or to the log's last
  scan if it's still in a tray.
- Nights and weekends count, since the applicant waits through them.
- A folder with no stamp goes on waiting, and can be passed over, until it's scanned `out`.
- A held folder that's never overtaken isn't set aside, so it can give a desk a habit until it's
  scanned `out`.
- Any stamp on another folder passes one over once it's in the tray, even if the other is older.
- The thresholds for naming a habit and for just missing a sitting are the ones in README.md.
- A habit that has too few real choices of its own, or isn't far enough above chance, is left out
  before leanings are compared, so it doesn't hide a leaning toward another.
- A folder can't just miss a sitting whose last stamp is within `--pause` of the log's last scan,
  since the official may still be at work. One that's taken out can just miss a sitting like any
  other, however soon the `out` comes, if it waited longer than it was late.
- Courier time is listed under the desk that the folder was going to.
- Seconds decide the order of scans, but are dropped from each time before minutes are counted.
- A stamp at the instant that a folder arrives, is itself stamped or is taken out doesn't pass it
  over.
- A folder that's taken out at the instant of a stamp is no part of that choice, and isn't overtaken
  by it. If that stamp begins a sitting, the folder still counts in the pile before.
- Folders that are stamped at the same instant are one choice, and those that arrive in the same
  minute are equally old.
- A folder that's scanned into the tray that it's already in keeps its first arrival.
- A stamp is at its folder's arrival only if the visit that it ends began at that instant. A double
  scan or a return at the instant of the stamp doesn't stop it from being a choice.
- A folder's scans at one instant are taken as a journey: it leaves its tray, passes any desks that
  stamp it on the spot, and ends up at the desk that stamps it next. Where that leaves the order of
  desks open, they go by name.
- A folder that's scanned in at the instant of its stamp at the same desk has come back only if that
  desk's stamp is its next scan. Otherwise it's a double scan, so a real return isn't counted while
  it's still waiting, but is warned of.
- For that warning, a folder was already in a tray only if it entered at an earlier instant. So one
  that's scanned in twice and stamped, all at one instant, isn't warned of.
- A second stamp by the same desk within five minutes, with no entry between, is a double scan, and
  is ignored.
- Scans are paired as if an `out` were a stamp, so one that comes within five minutes of that desk's
  stamp or `out` is a double scan. But a stamp is never a double of an `out`, and an `out` is
  ignored if that desk stamps the folder at that instant.
- A folder with a missed scan is left out of the waits. Its stamps still count toward sittings and
  pass others over, and its paired visits are still in the piles.
- A folder is of normal urgency until a scan says otherwise. In a tray, it keeps the urgency that it
  entered with. If scans at one instant disagree, the most urgent wins. A scan that's ignored in the
  pairing still gives its urgency.
- A sitting counts toward a stuck folder only by a stamp that's paired with an entry, since
  otherwise the scans don't say when the stamped folder came. That folder may have a missed scan on
  another visit.
- If no folder is stuck, `--skip-stuck` changes nothing, and gives no warning.
- For a time after the log's last scan, even by a second, `trays` shows the piles as the log left
  them, with minutes counted up to that time, and exits with 0. It then says on standard error when
  the scans end, after any warnings of folders that are left out. A log with no scans gets no such
  warning.
- Names of folders and desks are matched exactly, apart from spaces around them. Headings, events
  and urgencies may be in any case, and other columns are ignored. No two columns may have the same
  heading, even ignored ones.
- Cells may be separated by commas, semicolons, tabs or bars. One bad row refuses the whole file.
- A quoted cell may run over several lines. It's refused if that joins two lines that look like
  scans, as a pair of ditto marks does, or joins one to the headings. A line looks like a scan if it
  has any two of these: a time, an event, and a cell for every column. The word "out" counts only in
  the event's own column, so that older logs' notes are still read.
- A local time that a change of the clocks skips or repeats is refused.
- A heading isn't one of its column's cells, so the heading "urgent" doesn't bring the warning of
  ignored urgencies. A column with a blank heading is an ignored one, and counts in the numbering.
- A stretch with no scans is measured in minutes as a wait is, with the seconds dropped from each
  end. That decides both whether it's more than 30 days and which stretches are equal.
- The warnings of slips in the log are also given if output was lost or its reader stopped early,
  since some figures may have been seen. A command that's refused gives none.
