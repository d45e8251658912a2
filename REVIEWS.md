# Reviews

## 2027-01-07, at d1bcf3e
I ran the built program on real folders and the real clock, and found two bugs. Unless it says
otherwise, a bin is corn with two probes that read 16% at 20 C, in air at 20 C and 60% humidity.

### Bugs, worst first
**1. A second copy of a dead logger's refused file can start a fan, and keep it running.**
- *Input:* a bin b0 with `"fresh_minutes": 1`. Its probe file is dated 3 minutes ahead, and src/ has
  a copy with the same bytes and date. Start the advisor, which refuses the file. After 125 s, run
  `cp src/b0.csv readings/; sleep 0.2; touch -r src/b0.csv readings/b0.csv`, and then refresh the
  weather. The pause only makes it certain. With twelve such bins, 20 rounds of a plain
  `cp -p src/* readings/` started one fan, and 20 rounds of Python's `shutil.copy2` started four.
- *Right answer:* the fan is off once the copy is done. README.md says that "the same bytes under
  the same date, as in a second copy of a dead logger's file, don't count as written again", and
  this is none of the cases that it excepts.
- *What it did:* `b0 ON: ... so the fan starts`, and then `so the fan stays on` with the refused
  date back in place. The file was first refused at 16:52:00, and the command was
  `on until 2027-01-07T16:56:00.000Z`. That's 4 minutes on readings whose limit is 1, and it grows
  with how far ahead the date was. There was no warning.
- A refused file also starts the fan if other readings are renamed into its place, and it's then
  renamed back with its own bytes and date. The saved refusal was still in the commands folder.

**2. A fan runs for up to 90 s after a file goes missing, where a minute is promised.**
- *Input:* start the advisor, so that the fan starts. A second later, remove north.csv, and touch
  nothing else. It's the same if weather.csv is renamed to weather.old, or if a logger writes half
  of north.csv and hangs with it open.
- *Right answer:* the fan stops within a minute, by rule 4 in NOTES.md.
- *What it did:* the file was removed at 16:45:04. At 16:45:33 the line said `Unless it's mended,
  the fan stops at 2027-01-07T16:46:33Z`, and it stopped then, after 89 s. The harm is small, and
  the owner may prefer to reword the rule.

### For the owner to decide
README.md or NOTES.md names each of these gaps. I tried them, and they could hurt.
- **Copying a stale file into place can pulse a fan,** since the copy has today's date until its
  own is put back. Copying twelve day-old files 20 times gave 2 false starts with `cp -p`, and 20
  with `shutil.copy2`. Each was stopped at the next reading. A copy that's renamed into place is
  safe, but README.md doesn't ask for that.
- **A hot spot may get no air, and no warning.** A storing bin at 14%, with probes at 45 C and 10 C,
  stayed off in air at 5 C and 57.5%, though its line said `the air would dry and cool the grain`.
  Cooling alone starts no fan. At 81 C the probe only counts as broken.
- **A locked log keeps a fan running in saturated air.** While another program held a shared lock
  on the day's log, the humidity went to 100%, and the command stayed on, with 14 minutes left.
  Only standard error said so. Should "off" have to wait for the log?
- **A minimum run doesn't prevent every short run.** With a minimum of 30, 77% humidity (a margin of
  -0.03) stopped a fan a second after it started, and 60% started it again at once. A restart also
  ends the minimum. The first is the open question in NOTES.md.
- **A dry layer is wetted.** Probes at 22% and 11% started the fan on air whose equilibrium is
  14.64%, and the line said that it would dry the grain.

### What else I tried, and found right
- 2,500 random changes of readings and restarts, on four bins with and without plans and minimums,
  against a model written in Python. Every command agreed. A one-minute minimum also ended on time,
  though its file was broken and mended meanwhile.
- 30 odd probe files (a byte-order mark, CR LF, decimal commas, repeated columns, quotes, NaN, files
  cut short, 100,000 columns), 14 odd farm files, and file dates far outside the calendar.
- Links to files and folders, folders that were shared, nested, removed or pointed elsewhere, a pipe
  in place of a command, a torn log line, and two advisors that shared a log.
- 60 kills while it was busy, after which every command was in the log. Memory stayed at 3 MB over
  9,000 refreshes, and twelve 1 MB probe files took under a second.

I didn't try a real power cut, a full disk or a change of the clock, or check the grains' constants
against the standard.

## 2027-01-07, at 82930ee
A second review of the same code, so the two bugs above are still open. I looked where the first
didn't, and found two more. The bin and the air are as above. To change the clock, I ran the built
program under a tracer that shifted its wall clock alone, and dated new files by that clock.

### Bugs, worst first
**3. Putting the clock back lets a file that was already called stale start a fan.**
- *Input:* north's logger has died, and north.csv is an hour old. Start the advisor, which says
  `north OFF: the probe file is stale`. Put the clock back an hour, and refresh only the weather.
- *Right answer:* the fan stays off. By SPEC.md and rule 4 in NOTES.md, a stale file never turns a
  fan on, and this advisor had just found this one stale. Neither README.md nor NOTES.md excepts a
  change of the clock.
- *What it did:* `north ON: ... so the fan starts`, with a command to run for 15 minutes on readings
  that were an hour old. There was no warning.
- It's the same for a file that the advisor saw fresh. With `"fresh_minutes": 1`, the fan started,
  and stopped a minute later as the file went stale. At 3 minutes I put the clock back 3 minutes,
  and it started again. README.md says that a file never runs a fan past its limit and a minute from
  when it was first seen. The clock has to land where the file's date looks fresh, so this is rare.

**4. A fan stops, and loses its minimum run, though its files were mended well within the minute.**
- *Input:* a bin with `"min_run_minutes": 30`. Start the advisor, so that the fan starts, and make
  the humidity 74%, so that it's kept on. Run `mv readings r2; sleep 35; mv r2 readings`, and then
  refresh both files.
- *Right answer:* the fan stays on. Its line had said `Unless it's mended, the fan stops at
  2027-01-07T17:18:58Z`, and both files were good from 17:18:33. NOTES.md says that "a file that's
  mended within rule 4's minute doesn't end the count or begin another".
- *What it did:* the command ran out, a minute into the 30. At 17:18:58 the line was `north OFF: the
  air would dry the grain, and the margin of 0.59 isn't above 1.50, so the fan stays off`. No line
  or log entry says that the fan stopped, or why.
- With no minimum, at 70% (a margin of 1.36), it stops inside the dead band and stays off, against
  rule 2. That also happened with the folder left in place, when north.csv was put back after 35 s
  by `ln -s`, or was finished after 35 s by a logger that keeps it open. The fan did stay on when
  the folder was away for only 25 s, and when a good file was renamed into place after 50 s.
- A file that's never broken or stale can do it too. With `"fresh_minutes": 1`, I rewrote north.csv
  every 40 s, once through a file that stayed open, and once with north.csv as a link to n.dat. Both
  times the fan stopped at 60 s on a margin of 1.36, with readings that were 20 s old.

### For the owner to decide
- **A failed humidity sensor that reads 0 starts a fan in any weather.** Going from 100% to 0% gave
  `the margin of 16.00 is above 1.50, so the fan starts`. So did 0.98, as a station that writes
  fractions would give for 98%. README.md says that air at 0% is never held back. Should a humidity
  that low count as a broken sensor?
- **A command's time isn't written as in README.md's example.** That has three decimals, but on a
  real disk it has six, as in `on until 2027-01-07T17:30:02.218481Z`. A controller that copies the
  example's form would take that as "anything else", and never run the fan.
- **One file that's slow to open holds up every bin, with no warning.** A program held a write lease
  on north.csv and didn't give it up, as a hung file server might. The humidity went to 100%, and
  south's fan ran on for 45 s, until the system broke the lease.
- **Without a plan, no air is too cold.** Soybeans at 16% and 20 C started on air at -35 C, where
  README.md says that the equation is extrapolated.

### What else I tried, and found right
- 270 runs with failures injected into writes, syncs, renames, locks, opens, reads and the watch,
  such as no space and I/O errors. It either refused to start and said why, or recovered, and every
  command was in the log. A log entry that was cut short by a file size limit was taken back.
- 5,760 decisions against a model in Python, for all eight grains, seven probes, air from across the
  range and four pairs of thresholds, from 0.02 and 0.01 to 30 and 0.01. Every command agreed.
- The clock put forward a day and back again, a start in 1970, and a minimum run across midnight and
  across a clock put back 40 s. A refusal of a date with nanoseconds outlasted a restart and a chmod.
- Signals, closed or full standard output, and a terminal that was paused and then closed.
- 14 more odd probe files (a million digits, 340,000 empty columns, a line break and an escape in a
  column's name), a file name that isn't UTF-8, absolute links, and the largest freshness limits.

I didn't try a real power cut or a network folder, or check the grains' constants against the
standard.
