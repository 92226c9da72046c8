# The Piles on the Desk

`piles` finds out what slows a town hall's forms. From scans of folders entering trays and being
stamped, it rebuilds every pile, finds the sittings in which it was worked through, tests how each
desk orders its pile, and divides each folder's wait by its cause.

Build it with `stet release -o out/piles`, and try it on two weeks of an invented town hall:

    $ out/piles examples/town-hall.csv
    From 2026-11-02 08:14 to 2026-11-14 08:16, 80 folders waited 297,388 minutes in all.
    That includes 17 still in a tray, counted up to the last scan.

    Where the time went                minutes  share
    with the courier                    58,484    20%
    waiting for a sitting              174,390    59%
      of that, after just missing one   56,762    19%
    passed over                         64,514    22%

    The largest delays                 minutes  share
    waiting for a sitting at Mayor      77,560    26%
    waiting for a sitting at Planning   66,654    22%
    passed over at Planning             61,502    21%

    desk      habit              sittings  visits  minutes  courier  for sitting  (just missed)  passed over
    Intake    oldest first             20      80    23632        0        23160          16292          472
    Mayor     most urgent first         4      63    83103     3654        77560              0         1889
    Planning  newest first              9      79   181149    52993        66654          40470        61502
    Treasury  no clear habit            9      63     9504     1837         7016              0          651

## The scans
They're a CSV file with a row for each scan, in any order. Use `-` for standard input.

    time,folder,desk,event,urgency
    2027-01-04 08:30,F2,Intake,in,urgent
    2027-01-04 11:05,F2,Intake,stamp,

An event is `in` or `stamp`. Urgency is optional, and is `low`, `normal`, `high` or `urgent`. A time
may have seconds, and an offset such as `+01:00`.

## Commands
A command follows the file, as in `out/piles examples/town-hall.csv visits F012`.

| Command | What it lists |
|-|-|
| `desks` | each desk's habit, and the waits there |
| `folders` | each folder's wait and its parts, the longest first |
| `visits [FOLDER]` | the same at each desk, with the minutes by which a sitting was just missed |
| `habits` | the evidence for each habit at each desk |
| `sittings [DESK]` | each sitting, with the size of the pile before and after it |
| `trays TIME` | every pile as it stood at a time, such as `2026-11-05T12:00` |
| `gaps` | scans whose other half was missed. The waits leave out their folders, with a warning |

| Option | Default | What it sets |
|-|-|-|
| `--zone NAME` | UTC | the zone in which times are read and shown. Set it so that clock changes are allowed for |
| `--pause MINUTES` | 30 | the longest pause within one sitting |
| `--missed-within MINUTES` | 30 | how soon after a sitting counts as just missing it |
| `--min-choices N` | 10 | the fewest real choices on which a habit is named |
| `--csv` | | prints a command's table as CSV |

It exits with 1 for bad scans, with 2 for a bad command line or a file that can't be read, and with
3 if output was lost.

## What the words mean
- **Courier** time runs from one desk's stamp until the folder enters the next tray.
- It's then **waiting for a sitting** until that desk next stamps anything.
- If that stamp is on another folder, it's **passed over** from then until its own stamp.
- It **just missed** a sitting if it arrived soon after the last stamp, and then waited longer than
  it was late. Those minutes are among the ones spent waiting for a sitting.
- A stamp was a **real choice** for a habit if something stayed in the pile, and the habit doesn't
  rank the whole pile alike.
- A **habit** is named if it had enough real choices, at least four in five followed it, and blind
  picking would do as well at most one time in 100. If two fit, one has to be five choices ahead
  where they disagree.

## What's proved, and what's tested
Proved, given each folder's visits and each desk's stamps and choices:
- A folder's three parts add up to its whole wait in minutes, and none is negative.
- Time passed over starts at the desk's first stamp after the folder was already in the tray.
- A habit is named only on enough real choices, of which four in five followed it.
- Every stamp falls in a sitting, sittings don't overlap, and a long pause lies between them.
- A folder is said to have just missed a sitting only if one ended within the window before it came.

It's checked at run time that a folder's visits are in order and never overlap.

The rest is only tested: reading the scans, pairing them into visits, gathering each desk's stamps,
judging which choices were real, the test against luck, and the printing. So is the fact that every
long pause, near miss and true habit is found. Waits, piles and choices are compared with a
minute-by-minute model, and habits are recovered from simulated officials.

A million scans take about two seconds and up to 500 MB.
