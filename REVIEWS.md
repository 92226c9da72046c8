# Reviews

## 2027-01-08, at e8fbe5a: no bug found

### What was tried
- 4,000 drawn logs, against a model written afresh from README.md and NOTES.md. They had seconds,
  ties, outs, returns, repeated rows and several thresholds. `visits`, `folders`, `desks`, `habits`,
  `sittings`, `trays`, `stuck` and `gaps` all matched, with `--leanings` and `--skip-stuck`.
- 4,000 muddled logs, each again with its rows doubled and shuffled. No finding changed.
- 1,800 simulated officials. No blind one was given a habit, and no strict oldest-first or
  newest-first one was given a wrong one. For those who go by urgency, see 4 below.
- Odd times, zones, separators, names and quotes; an empty file, one cut short and two joined; a
  link, a pipe, a full disk, and the program's own output. Each was read rightly, or refused.
- A million scans in seven shapes, such as one folder, one instant and half a million desks. None
  took over 3.3 s. A plausible log stayed within README.md's 500 MB. `visits` of a million folders
  that are never stamped took 890 MB.

### For the owner to decide
These follow README.md or NOTES.md, but could mislead a user. The worst is first.
1. **A folder that comes back in the same minute vanishes, with no warning.** F has `in` at A at
   09:00, then `stamp` (or `out`) and `in` at A at 10:00, and the log runs four more days. The second
   `in` is taken for a double scan, so F waited 60 minutes, and is in neither `trays` nor `gaps`.
   That holds even if desk B took it in and stamped it at 10:00 too. Should this be warned of?
2. **A backlog counts as being passed over.** G enters at 08:00 and F at 08:30. G is stamped at
   09:00, and F at the next sitting, a week later. F was "passed over" for 10,080 minutes and waited
   30 for a sitting, though nobody jumped the queue. So the summary can blame the order of a pile
   where more sittings are the cure.
3. **One mistyped year swamps the figures.** Add an entry dated 2062-11-13 to the example, and its
   297,388 minutes become 322,161,176, since every folder in a tray waits until the last scan. The
   only sign is the date in the summary's first line, which the other commands don't print.
4. **A desk can be given a habit that isn't its first rule.** Of 600 simulated desks that always
   take urgent folders first, and then go by age, 131 were called "oldest first" or "newest first".
   In all but two, urgency had too few real choices. README.md's two examples also hold: ten held
   folders make a desk "newest first", and three that are left on purpose make one "oldest first".
5. **Urgency that's raised in the tray is ignored there.** F enters as `low`, and is scanned in again
   as `urgent`. It stays `low` for that visit, so taking it first would count against "most urgent
   first".
6. **A second entry at the same desk hides a missed exit.** With `in` on the 4th, `in` on the 20th
   and a stamp an hour later, F waited 23,100 minutes for a sitting, and there's no warning.
7. **Seven of nine choices show no leaning.** With `--leanings` the cell reads "too few choices",
   where the ticket alone would give "leans oldest first (7 of 9)". This is NOTES.md's open question.
8. **Two sound folders are left out, with a warning.** One has `in`, `stamp` and `in` at a desk in
   one minute, and its next stamp there 30 minutes later. The other is stamped at 10:00:00 and again
   at 10:05:30: the five minutes for a double scan count seconds, unlike every other limit.
