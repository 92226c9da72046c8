# The Piles on the Desk

`piles` tells a town hall what slows its paper forms. It reads scans of folders entering trays and
being stamped, and divides each folder's wait by its cause. It also tests whether each desk takes
the oldest, the newest or the most urgent folder first.

## Finding where the time went
The scans are a CSV file with a row for each scan, in any order.

    time,folder,desk,event,urgency
    2027-01-04 08:30,F2,Intake,in,urgent
    2027-01-04 11:05,F2,Intake,stamp,

The event is `in` when a folder enters a desk's tray, `stamp` when it's stamped, and `out` when it
leaves with no stamp, as when it's held or withdrawn. Urgency is optional, and is `low`, `normal`,
`high` or `urgent`. A time may have seconds, and an offset such as `+01:00`.

Build the program with `stet release -o out/piles`, and try it on an invented town hall:

    $ out/piles examples/town-hall.csv
    From 2026-11-02 08:14 to 2026-11-14 08:16, 80 folders waited 297,388 minutes in all.
    That includes 17 still in a tray, counted up to the last scan.
    Of those, 6 may be stuck, with 24% of all the minutes: see stuck.

    Where the time went                minutes  share
    with the courier                    58,484    20%
    waiting for a sitting              174,390    59%
      of that, after just missing one   56,762    19%
    passed over                         64,514    22%
    on hold                                  0     0%

    The largest delays                 minutes  share
    waiting for a sitting at Mayor      77,560    26%
    waiting for a sitting at Planning   66,654    22%
    passed over at Planning             61,502    21%

    desk      habit              sittings  visits  minutes  courier  for sitting  (just missed)  passed over  on hold
    Intake    oldest first             20      80    23632        0        23160          16292          472        0
    Mayor     most urgent first         4      63    83103     3654        77560              0         1889        0
    Planning  newest first              9      79   181149    52993        66654          40470        61502        0
    Treasury  no clear habit            9      63     9504     1837         7016              0          651        0

### How to read the summary
A **visit** is one stay of a folder in a tray. A **sitting** is a run of stamps at one desk, with no
pause of more than 30 minutes. Each minute of a folder's wait has one of four causes.

- A folder is **with the courier** from one desk's stamp until it enters the next tray.
- It's then **waiting for a sitting** until that desk next stamps anything. The indented line shows
  how much of this came after **just missing** one. That means that the folder came within 30
  minutes of a sitting's end, and then waited longer for the next than it was late.
- If that next stamp is on another folder, it's **passed over** from then until it leaves the tray.
- It's **on hold** from an `out` until it's next scanned in, at any desk. If it never returns, its
  wait ends at the `out`.

A desk's **habit** is the order in which it takes its pile. A folder may be **stuck** if it's still
in a tray after several sittings have stamped later arrivals.

In the example, 59% of the time went on waiting for a sitting. The largest delay is at the Mayor,
who sat only four times. Nearly all the passing over is at Planning, which takes the newest first.

### Before you act on it
- **A backlog counts as passed over,** even at a desk that strictly takes the oldest first. The cure
  may be more sittings and not a fairer order, so look at the desk's habit too.
- **Nights and weekends count,** since the applicant waits through them.
- **Time at a desk that scans nothing counts as courier time.** So does any other time between a
  stamp and the next entry, as when a folder's number is used again.

## Commands
A command follows the file, as in `out/piles examples/town-hall.csv visits F012`. Give `-` as the
file to read standard input.

| Command | What it does |
|-|-|
| `desks` | It shows each desk's habit, and the waits there. |
| `folders` | It divides each folder's wait, with the longest first. |
| `visits [FOLDER]` | It divides the wait of each visit, and says by how many minutes a sitting was just missed. |
| `habits` | It shows the evidence for each habit at each desk. |
| `sittings [DESK]` | It lists each sitting, with the size of the pile before and after it. |
| `trays TIME` | It lists every pile as it stood at a time, such as `2026-11-05T12:00`. |
| `gaps` | It lists the scans whose other half was missed. The waits leave out those folders. |
| `stuck` | It lists the folders that may be stuck, with the longest in its tray first. |

| Option | Default | What it does |
|-|-|-|
| `--zone NAME` | UTC | It sets the zone for reading and showing times. Set it to allow for clock changes. |
| `--pause MINUTES` | 30 | It sets the longest pause within one sitting. |
| `--missed-within MINUTES` | 30 | It sets how soon after a sitting counts as just missing it. |
| `--min-choices N` | 10 | It sets the fewest choices on which any habit is shown. |
| `--leanings` | | It shows the nearest habit of a desk that has no clear one. |
| `--stuck-after N` | 3 | It sets the fewest sittings after which a folder is stuck, which is at least 1. |
| `--skip-stuck` | | It leaves stuck folders out of the waits. Sittings, piles, habits and `stuck` stay the same. |
| `--csv` | | It prints a command's table as CSV. |

The program exits with 1 for bad scans, or for `visits` of a folder that's left out. It exits with 2
for a bad command line or a file that can't be read, with 3 if output was lost, and with 141 if its
reader stopped early, as `head` does.

A million scans take about two seconds and 500 MB, or nearly 1 GB to list a million visits.

## The rules and their limits
[NOTES.md](NOTES.md) has the finer rules, such as those for ties and double scans.

### Habits
A stamp is a **real choice** for a habit if something stayed in the pile, and the habit doesn't rank
the whole pile alike. A stamp at the instant of its folder's arrival is never one, since the scans
can't show whether that folder was there to choose.

A habit is named if it had at least `--min-choices` real choices, at least four in five followed it,
and blind picking would do as well at most one time in 100. If two habits fit, one has to be five
choices ahead where they disagree, or the verdict is "can't tell". If none fits, the verdict is "no
clear habit", or "too few choices" if none had enough.

A choice **overtakes** the older folders that it leaves in the pile. The scans can't say whether
those were held or just left, so each such choice **sets aside** one of them, the most urgent. That
folder goes on waiting, but is no longer evidence for any habit.

These rules have limits.
- A desk that takes the newest first needs a longer log, since only about half of its stamps are
  real choices. So does one that starts work in the minute of a delivery, if the log has no seconds.
- Ten held folders can make a quiet desk look "newest first". A held folder counts until it's set
  aside or scanned `out`.
- Folders that are left on purpose soon stop counting. A desk that leaves three old ones, and for
  weeks stamps only urgent ones in order, is called "oldest first".
- A desk that takes urgent folders first may be named for how it orders the rest, if few are urgent.

### Leanings
With `--leanings`, a desk that has "no clear habit" may show `leans oldest first (8 of 12)`, which
means that 8 of its 12 real choices followed that habit. A leaning needs `--min-choices` real
choices, and at least two thirds have to follow it. In the table of `habits`, "followed" also has to
be above "by chance", by at least a third of the way to "real choices". The largest share wins.

A leaning may still be luck, so compare those columns before you act on one. A desk that picks
blindly from twelve piles of two leans about two times in five.

### Stuck folders
A folder is stuck if it has no missed scan, is in a tray when the log ends, and at least
`--stuck-after` of that desk's sittings each stamped a folder that came in a later minute. So a
plain backlog isn't stuck.

The scans can't show whether a stuck folder is really there. The example's six are all in Planning's
tray. If one left long ago, add an `out` with the time when it really left.

### Warnings
Warnings follow the output on standard error, in this order. They change no figure or exit status.

1. The waits leave out folders with a missed scan. `gaps` lists them in place of this warning.
2. The waits leave out stuck folders, with `--skip-stuck`. `stuck` lists them in place of this one.
3. The scans end before the time that was given to `trays`.
4. No column is headed urgency, but an ignored one holds `low`, `normal`, `high` or `urgent`. A
   column of numbers goes unnoticed, and a note that just says "low" sets it off.
5. More than 30 days pass with no scan. That may be a real closure, or a mistyped date, which swamps
   the figures because every folder in a tray waits until the last scan. Only the longest stretch is
   named, so run it again once that's mended. A date that's wrong by less goes unnoticed.
6. A folder that counts as finished may be back in a tray, since it was scanned in there just as it
   left. Look in the tray, and if it's there, give that entry a time one second later.

## What is proved
The compiler proves these for any log, before `--skip-stuck` leaves any folder out.
- Every scan is part of a visit that's counted, or repeats a scan that is, or its folder is listed
  by `gaps`. Every visit that's counted starts at a real entry, and ends at a real stamp, a real
  `out` or the log's last scan.
- A folder's four parts add up to its whole wait, and none is negative. Grouping the visits by
  folder or desk and adding them up loses no minute, and moves none to another group or cause.
- A folder is on hold only from an `out` until its next visit, which has no courier time.
- A folder is passed over only if its desk stamped another while it was already in the tray.

It proves these for the visits and stamps that result from pairing the scans.
- Each desk has all of its own visits and stamps, and no others.
- A folder is passed over from the first stamp that it sat through, and "times passed" counts them.
- Every stamp is in exactly one sitting. Every long pause ends a sitting, and nothing else does.
- Just the folders that the rules name count as just missing a sitting, are set aside, or are stuck.
- A stamp at the instant of its folder's arrival is never judged as a choice.
- Stuck folders are skipped only with `--skip-stuck`. That takes all of their visits from the waits
  and no others, and changes no sitting or pile.

It proves these once each choice has been judged, and "by chance" has been worked out.
- A habit is named only on enough real choices, of which at least four in five followed it.
- A desk leans toward the habit that the rule names, with that habit's own numbers. A leaning is
  given only if it's asked for, and replaces only "no clear habit".

It proves these of the warnings.
- Unless a command is refused, each warning whose cause was found follows the figures, even if
  printing them fails. No warning changes the exit status.
- The stretch with no scans is found exactly as the rule says.

The proofs don't say that the program never crashes. They rely on a check at run time that a
folder's visits are in order and never overlap.

## What is only tested
- Reading the file and the options is only tested, as is filling in and printing the tables. That
  includes urgencies, the piles in `trays` and `sittings`, the "(just missed)" minutes, the rows of
  `stuck`, and the summary's shares and largest delays.
- So is deciding which scans pair into a visit and which are double or missed, and that the order of
  the rows changes nothing.
- So is judging which choices were real and which followed a habit, including leaving out the
  folders that were set aside or have only just arrived.
- So are the test against luck, "by chance", the choice between two habits that fit, the order of
  tied leanings, and that `--leanings` changes no other cell.
- So are finding the causes of warnings 4 and 6, the words, numbers and order of all the warnings,
  and that none is given without cause or changes a figure.

The tests compare the program with a slow model of a town hall, on drawn logs that have outs, missed
scans and double scans, but no scans that could be paired in two ways. They also recover the habits
of simulated officials, and name none for those who pick blindly. Run them with
`stet test --scripts`, and the proofs with `stet prove`.
