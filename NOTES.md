# Notes

## Rules that must always hold
1. A folder's four parts add up to its whole wait in minutes, and none is negative. It's on hold
   only from an `out` until its next entry.
2. A folder is passed over only if it was already in the tray when another was stamped.
3. A desk's habit is named only when its piles offered enough real choices, even as a leaning. A
   leaning's two numbers are those that `habits` shows for that desk and habit. The first is at
   least two thirds of the second, and is more than chance would give.
4. A leaning is shown only with `--leanings`, which changes no figure, and never replaces a habit
   that was found or a "can't tell".
5. Every stamp belongs to exactly one sitting, and only a long pause ends a sitting.
6. A wait is blamed on just missing a sitting only if that sitting had just ended.
7. The order of the rows in the file never changes a finding.
8. No folder is left out of the figures without the user being told.
9. A choice sets aside at most one folder, and only one that it overtook. On that visit, the folder
   is never again evidence for or against a habit. Setting it aside changes no minute of any wait,
   no sitting and no pile that `trays` or `sittings` shows.
10. A stamp at the instant of its folder's arrival is never evidence for or against a habit.
11. A folder is stuck only if later arrivals were stamped ahead of it in enough sittings. Being
    stuck changes no figure, unless the user asks for `--skip-stuck`.
12. No warning changes a figure or the exit status.

## Other rules
These are the rules that neither SPEC.md nor README.md gives.

### Reading the file
- Names of folders and desks are matched exactly, apart from spaces around them. Headings, events
  and urgencies may be in any case, and other columns are ignored. No two columns may have the same
  heading, even ignored ones.
- Cells may be separated by commas, semicolons, tabs or bars. One bad row refuses the whole file.
- A quoted cell may run over several lines. It's refused if that joins two lines that look like
  scans, as a pair of ditto marks does, or joins one to the headings. A line looks like a scan if it
  has any two of these: a time, an event, and a cell for every column. The word "out" counts only in
  the event's own column, since a note may have it too.
- A local time that a change of the clocks skips or repeats is refused.
- Seconds decide the order of scans, but are dropped from each time before minutes are counted. That
  goes for waits, pauses and stretches with no scans.

### Pairing the scans
- A folder that's scanned into the tray that it's already in keeps its first arrival.
- A second stamp or `out` by the same desk within five minutes, with no entry between, is a double
  scan, and is ignored. Seconds count here. But a stamp is never a double of an `out`, and an `out`
  is ignored if that desk stamps the folder at that instant. Otherwise outs are paired as stamps
  are.
- A folder's scans at one instant are taken as a journey: it leaves its tray, passes any desks that
  stamp it on the spot, and ends up at the desk that stamps it next. Where that leaves the order of
  desks open, they go by name.
- A folder that's scanned in at the instant that it leaves the same desk has come back only if its
  next scan is that desk's stamp or `out`. Otherwise it's a double scan, so a real return is in
  neither `trays` nor `gaps` while it's still waiting.
- A folder with a missed scan has no waits, but its stamps still count toward sittings and pass
  others over, and its paired visits are still in the piles.
- A folder is of normal urgency until a scan says otherwise. In a tray, it keeps the urgency that it
  entered with. If scans at one instant disagree, the most urgent wins. A scan that's ignored in the
  pairing still gives its urgency.

### Waits and piles
- A folder's whole wait runs from its first entry to its last stamp or `out`, or to the log's last
  scan if it's still in a tray.
- Courier time is listed under the desk that the folder was going to. Time on hold belongs to the
  visit that the `out` ended.
- An `out` makes no sitting and no choice, and passes nobody over.
- A stamp at the instant that a folder arrives, is itself stamped or is taken out doesn't pass it
  over.
- A folder can't just miss a sitting whose last stamp is within `--pause` of the log's last scan,
  since the official may still be at work. One that's taken out can just miss a sitting like any
  other, however soon the `out` comes, if it waited longer than it was late.
- For a time after the log's last scan, even by a second, `trays` shows the piles as the log left
  them, with minutes counted up to that time.

### Choices, habits and leanings
- Folders that are stamped at the same instant are one choice, and those that arrive in the same
  minute are equally old.
- A stamp at the instant of its folder's arrival overtakes nothing, and other stamps at that instant
  are judged without that folder. It still counts for waits, sittings, piles and stuck folders. This
  applies only if the visit that it ends began at that instant, so a double scan or a return at the
  instant of a stamp doesn't stop it from being a choice.
- A folder that's taken out at the instant of a stamp is no part of that choice, and isn't overtaken
  by it. If that stamp begins a sitting, the folder still counts in the pile before.
- A folder is overtaken if it's older than any folder that the choice stamps. Among equally urgent
  ones, the first to arrive is set aside (seconds count), and then the first by name.
- A folder counts in the choice that sets it aside. Its own stamp is then no choice and overtakes
  nothing, and others that are stamped at the same instant are judged without it.
- The chance that blind picking would do as well as a habit is an estimate that errs toward luck.
- A leaning goes by "by chance" as `habits` prints it, so with 9.0 of 12 by chance, it takes 10.
- A habit that falls short of a leaning is left out before the shares are compared, so it hides no
  other. Shares aren't rounded, and a tie goes to oldest first, then newest first, then most urgent
  first.
- A leaning shows in the summary, `desks` and `habits`, and never replaces "too few choices".

### Stuck folders
- A sitting counts toward a stuck folder only by a stamp that's paired with an entry, since
  otherwise the scans don't say when the stamped folder came. That folder may have a missed scan on
  another visit.
- The summary's share for stuck folders is that of their whole waits, at every desk.
- If no folder is stuck, `--skip-stuck` changes nothing, and gives no warning.

### Warnings
- Warnings are also given if output was lost or its reader stopped early, since some figures may
  have been seen. A command that's refused gives none.
- `trays` doesn't warn that the scans have ended if the log has none.
- The warning of ignored urgencies names the first such column, counting from 1. A heading isn't one
  of its column's cells, and a column with a blank heading is an ignored one. A column that's headed
  urgency stops the warning, even if it's empty.
- A stretch with no scans runs from one scan to the next in the whole log, and has to be more than
  43,200 minutes. Of equal stretches, the first is named.
- A folder may be back if, at the instant of its last scan, it leaves a tray that it entered earlier
  and is scanned in there again. It has to have no missed scan and end up in no other tray, though
  it may pass other desks in that instant. The warning counts such folders, and gives the first by
  name.
