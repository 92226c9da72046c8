# The Piles on the Desk

`piles` finds out what slows a town hall's forms. From scans of folders entering trays and being
stamped, it rebuilds every pile, finds the sittings in which it was worked through, tests how each
desk orders its pile, and divides each folder's wait by its cause.

Build it with `stet release -o out/piles`, and try it on two weeks of an invented town hall:

    $ out/piles examples/town-hall.csv
    From 2026-11-02 08:14 to 2026-11-14 08:16, 80 folders waited 297,388 minutes in all.
    That includes 17 still in a tray, counted up to the last scan.
    Of those, 6 may be stuck, with 24% of all the minutes: see stuck.

    Where the time went                minutes  share
    with the courier                    58,484    20%
    waiting for a sitting              174,390    59%
      of that, after just missing one   56,762    19%
    passed over                         64,514    22%
    on hold                                  0     0%

    The largest delays                 minutes  share
    waiting for a sitting at Mayor      77,560    26%
    waiting for a sitting at Planning   66,654    22%
    passed over at Planning             61,502    21%

    desk      habit              sittings  visits  minutes  courier  for sitting  (just missed)  passed over  on hold
    Intake    oldest first             20      80    23632        0        23160          16292          472        0
    Mayor     most urgent first         4      63    83103     3654        77560              0         1889        0
    Planning  newest first              9      79   181149    52993        66654          40470        61502        0
    Treasury  no clear habit            9      63     9504     1837         7016              0          651        0

## The scans
They're a CSV file with a row for each scan, in any order. Use `-` for standard input.

    time,folder,desk,event,urgency
    2027-01-04 08:30,F2,Intake,in,urgent
    2027-01-04 11:05,F2,Intake,stamp,

An event is `in`, `stamp` or `out`. An `out` says that the folder left that desk's tray without a
stamp, as when it's held or withdrawn. Urgency is optional, and is `low`, `normal`, `high` or
`urgent`. A time may have seconds, and an offset such as `+01:00`.

## Commands
A command follows the file, as in `out/piles examples/town-hall.csv visits F012`.

| Command | What it lists |
|-|-|
| `desks` | each desk's habit, and the waits there |
| `folders` | each folder's wait and its parts, the longest first |
| `visits [FOLDER]` | the same at each desk, with the minutes by which a sitting was just missed |
| `habits` | the evidence for each habit at each desk |
| `sittings [DESK]` | each sitting, with the size of the pile before and after it |
| `trays TIME` | every pile as it stood at a time, such as `2026-11-05T12:00`, with a warning if the scans end before it |
| `gaps` | scans whose other half was missed. The waits leave out their folders, with a warning |
| `stuck` | folders that may be stuck, with the sittings that count and the minutes in that tray, the most minutes first |

| Option | Default | What it sets |
|-|-|-|
| `--zone NAME` | UTC | the zone in which times are read and shown. Set it so that clock changes are allowed for |
| `--pause MINUTES` | 30 | the longest pause within one sitting |
| `--missed-within MINUTES` | 30 | how soon after a sitting counts as just missing it |
| `--min-choices N` | 10 | the fewest real choices on which a habit is named, even as a leaning |
| `--leanings` | | shows the habit that a desk with no clear one leans toward, in the summary, `desks` and `habits`. It changes no figure |
| `--stuck-after N` | 3 | the fewest sittings after which a folder is stuck. It's at least 1 |
| `--skip-stuck` | | leaves stuck folders out of the waits, with a warning. Sittings, piles, habits and `stuck` stay the same |
| `--csv` | | prints a command's table as CSV |

It exits with 1 for bad scans or for `visits` of a folder that's left out, with 2 for a bad command
line or a file that can't be read, with 3 if output was lost, and with 141 if its reader stopped
early, as `head` does.

## Slips in a log
Every command that succeeds warns of these on standard error, in this order, after any other
warnings. They change no figure and no exit status.

**Urgencies under another heading.** If no column is headed urgency, the first ignored column that
has `low`, `normal`, `high` or `urgent` in any cell is named, counting from 1.

    piles: column 5 holds urgencies, but is ignored: head it urgency

It knows only those four words, so a column of 1, 2 and 3 goes unnoticed, and a note that just says
"low" is enough to set it off. If any column is headed urgency, even a blank one, there's no
warning.

**A mistyped date** can swamp the figures, since every folder in a tray waits until the last scan.
If more than 30 days (43,200 minutes) pass between one scan and the next in the whole log, the
longest such stretch is named, or the first of equals.

    piles: no scans from 2026-11-14 08:16 to 2062-11-13 09:00: check those dates

A wrong date within 30 days of the other scans goes unnoticed, and a real closure is warned of too.
Only one stretch is named, so run it again once you've mended that one.

**A folder that may have come straight back.** If a folder leaves a tray, by a stamp or an `out`,
and is scanned in there at the same instant, the scans can't tell a return from a double scan. If
that's the instant of its last scan, and it has no missed scan and ends up in no other tray, it
counts as finished, and is in neither `trays` nor `gaps`. It may have passed other desks in that
instant. One line gives the number of such folders, and the first by name.

    piles: 1 finished folder may be back in a tray, such as F

Only a look in the tray can say whether it's there. If it is, give that entry a time one second
later. There's no warning for a folder that only reached the tray at that instant, or that has any
later scan.

## What the words mean
- **Courier** time runs from one desk's stamp until the folder enters the next tray.
- It's then **waiting for a sitting** until that desk next stamps anything.
- If that stamp is on another folder, it's **passed over** from then until its own stamp or `out`.
- It's **on hold** from an `out` until it's next scanned in, at any desk. Those minutes belong to
  the visit that the `out` ended, and the next visit has no courier time. If it never returns, its
  wait ends at the `out`. An `out` makes no sitting and no choice, and passes nobody over.
- It **just missed** a sitting if it arrived soon after the last stamp, and then waited longer for
  the next sitting than it was late. Those minutes are among the ones spent waiting for a sitting.
- A stamp was a **real choice** for a habit if something stayed in the pile, and the habit doesn't
  rank the whole pile alike. Folders that have been set aside, as below, don't count.
- A stamp at the instant of its folder's arrival is no choice and overtakes nothing, since the scans
  can't show whether that folder was there to choose. Other stamps at that instant are judged
  without it. So a log without seconds offers fewer choices, where work begins in the minute of a
  delivery. Such a stamp still counts for waits, sittings, piles and stuck folders.
- A **habit** is named if it had enough real choices, at least four in five followed it, and blind
  picking would do as well at most one time in 100, by an estimate that errs toward luck. If two
  fit, one has to be five choices ahead where they disagree.

## Leanings
With `--leanings`, a desk that has "no clear habit" shows the one that it comes closest to, as in
`leans oldest first (8 of 12)`. Those are the choices that followed the habit and its real choices,
as `habits` counts them.
- A habit counts if it had at least `--min-choices` real choices of its own, and at least two thirds
  of them followed it. "Followed" also has to be above "by chance", as `habits` prints it, by at
  least a third of the way from there to "real choices". So with 9.0 of 12 by chance, it takes 10.
  If no habit counts, the cell stays as it was.
- The largest share followed wins, with no rounding. A tie goes to oldest first, then newest first,
  then most urgent first.
- A named habit, "can't tell" and "too few choices" are never replaced.

**A leaning may still be luck, above all in a short log,** since it needn't pass the test that a
habit does. A desk that picks blindly from twelve piles of two leans one way or the other about two
times in five. Compare "followed" with "by chance" in `habits` before you act on one.

## Stuck folders
A folder is **stuck** if it has no missed scan, is in a tray when the log ends, and at least
`--stuck-after` of that desk's sittings each stamped a folder that entered the tray in a later
minute than it. So a plain backlog isn't stuck. The summary says what share of all the minutes is in
their whole waits.

The rule has limits:
- Scans can't show whether a stuck folder is really there, and at a newest-first desk with a backlog
  it often is. The example's six are all really in Planning's tray.
- A folder that's scanned `out` is no longer stuck, but its minutes in the tray count up to that
  scan. For one that left long ago, give the `out` the time when it really left.

## Folders that lie in a tray
Without an `out`, the scans can't say whether a folder was held, withdrawn or just left, so one rule
covers them all.
- A choice **overtakes** each folder that it leaves in the pile and that arrived in an earlier
  minute than a folder that it stamps.
- After each choice that overtakes any, exactly one of those is **set aside**: the most urgent, then
  the first to arrive (seconds count), then the first by name.
- That folder counted in the choice just made. For the rest of that visit it's no part of the pile
  on which any habit is judged, whether or not it's stamped in the end. Its own stamp is no choice,
  and overtakes nothing. Others that are stamped at the same instant are judged without it.
- Every other folder is evidence until it's stamped or taken out, or the log ends.

Only the evidence for habits is affected. The folder goes on waiting, and stays in the piles that
`trays` and `sittings` show.

The rule has limits:
- A desk that often overtakes needs a longer log. One that takes the newest first gives about half
  as many real choices as it makes stamps.
- Many held folders can still look like a habit, since each is overtaken until it's set aside. Ten
  of them can make a desk that gets its other folders one at a time look "newest first".
- A few folders that are left on purpose soon stop counting. A desk that leaves three old ones, and
  for weeks stamps only urgent ones in order, is called "oldest first".
- A held folder counts for as long as nothing overtakes it, as while older ones are stamped,
  unless it's scanned `out`.

## What's proved, and what's tested
The proofs are about how the figures are worked out. Reading the file and the options, and filling
in and printing the tables, are only tested.

Proved for any scans, before `--skip-stuck` leaves any folder out:
- Every scan is part of a visit that's counted, or repeats a scan that is, or its folder is listed
  as having a missed scan. Every visit that's counted starts at a real entry, and ends at a real
  stamp, a real `out` or the log's last scan.
- A folder's four parts add up to its whole wait in minutes, and none is negative. Grouping the
  visits by folder or by desk loses none, and puts none in the wrong group. Adding them up moves no
  minute to another cause.
- A folder is on hold from an `out` until its next visit, and at no other time. That visit has no
  courier time.
- A folder is passed over only if the log has a stamp at that desk, on another folder, made while
  this one was already in the tray.

Which scans are paired into a visit, and which count as double or missed, is only tested. The rules
below are proved for the visits and stamps that result, with double scans left out:
- Each desk has all of its own visits and stamps, and no others.
- A folder is passed over from the first stamp that it sat through at its desk, and "times passed"
  is the number of those stamps.
- Every stamp is in exactly one sitting. Every long pause ends a sitting, and only a long pause
  separates two.
- A folder just missed a sitting exactly when it came within `--missed-within` of the desk's latest
  stamp, the log shows a long pause after that stamp, and it waited longer for a sitting than it was
  late.
- A choice that overtakes any folders sets aside exactly one of them, the one that the rule names,
  and no other folder is set aside. That it's then left out of the evidence is only tested.
- A stamp at the instant of its folder's arrival sets nothing aside, and is never judged as a
  choice. That other stamps are judged without that folder is only tested.
- The stuck folders are exactly those that the rule names, each with the right number of sittings.
  None is stuck unless its desk stamped a folder that came later.
- Skipping stuck folders takes all of their visits from the waits and no others, and changes no
  desk's sittings or piles. It isn't done without `--skip-stuck`.

For habits, judging which choices were real, and which of those followed a habit, is only tested.
Given those judgments, it's proved that:
- A habit is named only on enough real choices, of which at least four in five followed it. The test
  against luck, choosing between two that fit, and that a true habit is found are only tested.
- A desk leans toward the habit that the rule names, whenever there is one. The two numbers are that
  habit's own, there are enough real choices, and at least two thirds followed it. That's more than
  "by chance", by at least a third of the way. Working out "by chance" and reading it to one
  decimal, and the order for ties, are only tested.
- A leaning is given only if it's asked for, and replaces only "no clear habit". That `--leanings`
  changes no other cell is only tested.

These warnings are proved to be given. What they say, including their numbers, is only tested.
- If a folder is left out for a missed scan, every command but `gaps` warns after its figures, even
  if printing them fails. `gaps` is proved to have a row for each such folder.
- If a folder is skipped as stuck, every command but `stuck` warns likewise. That `stuck` lists each
  one is only tested.
- `trays` warns if its time is after the log's last scan. That it gives this warning at no other
  time is only tested.
- Every command that succeeds warns of each slip that was found in the log, and no warning changes
  its exit status. The stretch with no scans is found exactly as the rule says. Finding the other
  two slips, the order of the warnings and that they change no figure are only tested.

It's checked at run time that a folder's visits are in order and never overlap. The proofs rely on
that, and don't say that the program never crashes.

The rest is only tested: urgencies, the piles in `trays` and `sittings`, the minutes shown as "(just
missed)", the summary's shares and largest delays, and that the order of the rows changes nothing.

In the tests, waits, near misses, sittings, piles, choices, leanings, gaps, stuck folders and
folders that may be back are compared with a slow model, on logs that have seconds, outs, missed
scans and double scans. Those logs leave out scans that could be paired in two ways. For scans at
one instant, drawn routes are recovered with any one scan doubled or missed, and outs are paired
just as stamps are. Files with stray quotes are refused, or lose no scan. Habits are recovered from
simulated officials. Blind ones are given none and seldom lean in a long log, even where folders
come in bundles. Each held folder costs a strict oldest-first one a choice at most. Once a folder is
set aside, stamping it later or never changes no choice.

A million scans take about two seconds and up to 500 MB.
