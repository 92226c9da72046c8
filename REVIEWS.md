# Reviews

## 2027-01-08, at e8fbe5a: no bug found

### What was tried
- 4,000 drawn logs, against a model written afresh from README.md and NOTES.md. They had seconds,
  ties, outs, returns, repeated rows and several thresholds. `visits`, `folders`, `desks`, `habits`,
  `sittings`, `trays`, `stuck` and `gaps` all matched, with `--leanings` and `--skip-stuck`.
- 4,000 muddled logs, each again with its rows doubled and shuffled. No finding changed.
- 1,800 simulated officials. No blind one was given a habit, and no strict oldest-first or
  newest-first one was given a wrong one. For those who go by urgency, see 4 below.
- Odd times, zones, separators, names and quotes; an empty file, one cut short and two joined; a
  link, a pipe, a full disk, and the program's own output. Each was read rightly, or refused.
- A million scans in seven shapes, such as one folder, one instant and half a million desks. None
  took over 3.3 s. A plausible log stayed within README.md's 500 MB. `visits` of a million folders
  that are never stamped took 890 MB.

### For the owner to decide
These follow README.md or NOTES.md, but could mislead a user. The worst is first.
1. **A folder that comes back in the same minute vanishes, with no warning.** F has `in` at A at
   09:00, then `stamp` (or `out`) and `in` at A at 10:00, and the log runs four more days. The second
   `in` is taken for a double scan, so F waited 60 minutes, and is in neither `trays` nor `gaps`.
   That holds even if desk B took it in and stamped it at 10:00 too. Should this be warned of?
2. **A backlog counts as being passed over.** G enters at 08:00 and F at 08:30. G is stamped at
   09:00, and F at the next sitting, a week later. F was "passed over" for 10,080 minutes and waited
   30 for a sitting, though nobody jumped the queue. So the summary can blame the order of a pile
   where more sittings are the cure.
3. **One mistyped year swamps the figures.** Add an entry dated 2062-11-13 to the example, and its
   297,388 minutes become 322,161,176, since every folder in a tray waits until the last scan. The
   only sign is the date in the summary's first line, which the other commands don't print.
4. **A desk can be given a habit that isn't its first rule.** Of 600 simulated desks that always
   take urgent folders first, and then go by age, 131 were called "oldest first" or "newest first".
   In all but two, urgency had too few real choices. README.md's two examples also hold: ten held
   folders make a desk "newest first", and three that are left on purpose make one "oldest first".
5. **Urgency that's raised in the tray is ignored there.** F enters as `low`, and is scanned in again
   as `urgent`. It stays `low` for that visit, so taking it first would count against "most urgent
   first".
6. **A second entry at the same desk hides a missed exit.** With `in` on the 4th, `in` on the 20th
   and a stamp an hour later, F waited 23,100 minutes for a sitting, and there's no warning.
7. **Seven of nine choices show no leaning.** With `--leanings` the cell reads "too few choices",
   where the ticket alone would give "leans oldest first (7 of 9)". This is NOTES.md's open question.
8. **Two sound folders are left out, with a warning.** One has `in`, `stamp` and `in` at a desk in
   one minute, and its next stamp there 30 minutes later. The other is stamped at 10:00:00 and again
   at 10:05:30: the five minutes for a double scan count seconds, unlike every other limit.

## 2027-01-08, at 8a10264: one bug found

### Bug: a desk that starts stamping in the minute of a delivery is wrongly called "newest first"
**Input.** Each day for 40 days, an old folder enters at 09:00 and a new one at 14:00. The official
stamps one at 14:00 and the other at 14:02, and takes the old one first on seven days in ten.

    python3 - > scans.csv <<'END'
    from datetime import date, timedelta
    print("time,folder,desk,event")
    for i in range(40):
        day = date(2026, 11, 2) + timedelta(i)
        first, second = "ON" if i % 10 < 7 else "NO"
        print(f"{day} 09:00,O{i},A,in\n{day} 14:00,N{i},A,in")
        print(f"{day} 14:00,{first}{i},A,stamp\n{day} 14:02,{second}{i},A,stamp")
    END
    tmp/main scans.csv habits --leanings

**The right answer** names no habit, since the desk took the newest on only 12 of 40 like days.
If those days were real choices, it's "no clear habit", or "leans oldest first (28 of 40)", which is
what the program says when the first stamp is at 14:00:30 or 14:01. If the scans can't show that
they were, it's "too few choices". README.md names a habit only if blind picking would do as well at
most one time in 100. And the owner's ticket at c7d9378 says that a wrong habit is worse than none.

**What the program did.** It names the opposite habit, with no warning, and `desks` does too. The 12
days on which the new folder went first are counted, and the 28 on which the old one did are not.

    desk  habit              real choices  followed  by chance  desk's verdict
    A     oldest first                 12         0        6.0  newest first
    A     newest first                 12        12        6.0  newest first
    A     most urgent first             0         0        0.0  newest first

**How far it goes.** It takes only a log without seconds, like the example's, and an official who
sits down when the courier comes.
- Of 1,000 desks that tossed a coin on those 40 days, all 1,000 were called "newest first". With the
  first stamp at 14:00:30, one was.
- 100 blind officials each had 120 days with one or two morning folders and an afternoon bundle of
  up to ten, and began 5 to 15 seconds after it was scanned in. With times to the minute, 42 were
  called "newest first". With the same scans to the second, none was. Beginning after 10 to 30
  seconds, it was 20 and none.

### What else was tried
- 1,600 simulated officials who stamp several folders a minute, with backlogs and outs, and half of
  them with 2% of their scans lost. None was given a wrong habit.
- The summary of 1,500 drawn logs, across a change of the clocks, with and without `--skip-stuck`.
  Its counts, shares and largest delays all agreed with the tables.
- Week dates, 24:00, leap seconds, zone tags, the years 0000 and 9999 in three zones, a half-hour
  change of the clocks, CR line endings, `sep=;`, blank headings, and the least and greatest values
  of options. None panicked. Only a time at the very edge of those years was shown wrongly.
- A million scans as one deep pile stamped at random, with two-line notes and `--zone`; a million of
  one folder at two instants; and 16,384 columns. None took over 2 s or 500 MB.

### For the owner to decide
These follow README.md or NOTES.md, but could mislead a user. They're in addition to the eight above.
1. **Blind desks lean in long logs too, where folders come in bundles.** Of 100 blind officials with
   the bundles above, who began a minute or more later, 76 were shown as "leans newest first" after
   120 days. A bundle's folders are equally new, so most blind picks follow that habit. README.md
   stresses small piles, but this is no luck that a longer log would cure.
2. **An urgency column under another heading is ignored, with no warning.** Head the example's last
   column `priority`, and the Mayor goes from "most urgent first" to "leans oldest first (36 of
   47)".
3. **Any time that no scan explains is blamed on the courier.** If a folder's number is used again
   five months later, the summary has "with the courier to B" for 217,440 minutes. A desk that scans
   a folder neither in nor out looks the same, and neither is warned of.
4. **An `out` just after a stamp records no hold.** F is stamped at 10:00, scanned `out` at 10:03,
   and enters the next tray ten days later. That's 14,400 minutes with the courier, and none on
   hold.
5. **"Mayor" and "mayor" are two desks.** If each folder keeps to one spelling, there's no warning,
   and a stamp under one passes nobody over under the other.
6. **Two ditto marks can still hide a scan, if a lone CR is all that parts their rows.** In a file
   whose other lines end in LF, the second row is read as part of the first one's note. I know of no
   program that writes such a file, and one with CR throughout is refused.
