# Reviews

## 2027-01-07, at d1bcf3e
I ran the built program on real folders and the real clock, and found two bugs. Unless it says
otherwise, a bin is corn with two probes that read 16% at 20 C, in air at 20 C and 60% humidity.

### Bugs, worst first
**1. A second copy of a dead logger's refused file can start a fan, and keep it running.**
- *Input:* a bin b0 with `"fresh_minutes": 1`. Its probe file is dated 3 minutes ahead, and src/ has
  a copy with the same bytes and date. Start the advisor, which refuses the file. After 125 s, run
  `cp src/b0.csv readings/; sleep 0.2; touch -r src/b0.csv readings/b0.csv`, and then refresh the
  weather. The pause only makes it certain. With twelve such bins, 20 rounds of a plain
  `cp -p src/* readings/` started one fan, and 20 rounds of Python's `shutil.copy2` started four.
- *Right answer:* the fan is off once the copy is done. README.md says that "the same bytes under
  the same date, as in a second copy of a dead logger's file, don't count as written again", and
  this is none of the cases that it excepts.
- *What it did:* `b0 ON: ... so the fan starts`, and then `so the fan stays on` with the refused
  date back in place. The file was first refused at 16:52:00, and the command was
  `on until 2027-01-07T16:56:00.000Z`. That's 4 minutes on readings whose limit is 1, and it grows
  with how far ahead the date was. There was no warning.
- A refused file also starts the fan if other readings are renamed into its place, and it's then
  renamed back with its own bytes and date. The saved refusal was still in the commands folder.

**2. A fan runs for up to 90 s after a file goes missing, where a minute is promised.**
- *Input:* start the advisor, so that the fan starts. A second later, remove north.csv, and touch
  nothing else. It's the same if weather.csv is renamed to weather.old, or if a logger writes half
  of north.csv and hangs with it open.
- *Right answer:* the fan stops within a minute, by rule 4 in NOTES.md.
- *What it did:* the file was removed at 16:45:04. At 16:45:33 the line said `Unless it's mended,
  the fan stops at 2027-01-07T16:46:33Z`, and it stopped then, after 89 s. The harm is small, and
  the owner may prefer to reword the rule.

### For the owner to decide
README.md or NOTES.md names each of these gaps. I tried them, and they could hurt.
- **Copying a stale file into place can pulse a fan,** since the copy has today's date until its
  own is put back. Copying twelve day-old files 20 times gave 2 false starts with `cp -p`, and 20
  with `shutil.copy2`. Each was stopped at the next reading. A copy that's renamed into place is
  safe, but README.md doesn't ask for that.
- **A hot spot may get no air, and no warning.** A storing bin at 14%, with probes at 45 C and 10 C,
  stayed off in air at 5 C and 57.5%, though its line said `the air would dry and cool the grain`.
  Cooling alone starts no fan. At 81 C the probe only counts as broken.
- **A locked log keeps a fan running in saturated air.** While another program held a shared lock
  on the day's log, the humidity went to 100%, and the command stayed on, with 14 minutes left.
  Only standard error said so. Should "off" have to wait for the log?
- **A minimum run doesn't prevent every short run.** With a minimum of 30, 77% humidity (a margin of
  -0.03) stopped a fan a second after it started, and 60% started it again at once. A restart also
  ends the minimum. The first is the open question in NOTES.md.
- **A dry layer is wetted.** Probes at 22% and 11% started the fan on air whose equilibrium is
  14.64%, and the line said that it would dry the grain.

### What else I tried, and found right
- 2,500 random changes of readings and restarts, on four bins with and without plans and minimums,
  against a model written in Python. Every command agreed. A one-minute minimum also ended on time,
  though its file was broken and mended meanwhile.
- 30 odd probe files (a byte-order mark, CR LF, decimal commas, repeated columns, quotes, NaN, files
  cut short, 100,000 columns), 14 odd farm files, and file dates far outside the calendar.
- Links to files and folders, folders that were shared, nested, removed or pointed elsewhere, a pipe
  in place of a command, a torn log line, and two advisors that shared a log.
- 60 kills while it was busy, after which every command was in the log. Memory stayed at 3 MB over
  9,000 refreshes, and twelve 1 MB probe files took under a second.

I didn't try a real power cut, a full disk or a change of the clock, or check the grains' constants
against the standard.
