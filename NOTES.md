# Notes

## Open questions
There are none.

## Rules that must always hold
1. **The air does the grain good.** A fan is only started or kept going for air that would dry the
   grain, or cool it without wetting it. That goes by the probes' average moisture, so a dry layer
   may be wetted. Condensation is wetting too: on good readings, no fan is told to run on air whose
   dew point is above any of its bin's probes.
2. **Nothing cycles inside a band,** even across a restart. That goes for a fan in the margin's dead
   band, the dew point's or any of a plan's, and for a stage in its own. A running fan stays on
   until the margin falls below the off threshold, except that it stops, whatever the margin, when
   the dew point is above the coldest probe or its bin's plan holds it back. A stopped one stays off
   until the margin exceeds the on threshold and the dew point is more than 1.0 C below the coldest
   probe.
3. **At a fixed temperature, equilibrium moisture rises as humidity rises.**
4. **Bad readings never start a fan, lengthen its run or change a stage.** They're bad if the probe
   file or the weather file is stale, refused for its date, missing or broken, and a humidity below
   2% counts as broken.
   - A running fan stops at once for a file that's stale or refused. Such a file runs no fan until
     it's really written again, whatever has stood in its place since, and wherever the clock is
     set. A refusal outlasts a restart too. README.md gives the limits.
   - A running fan stops within a minute of a file's being found missing or broken. That minute lets
     a logger rewrite its file without cycling the fan. The file is found so within 5 s, on a farm
     of a dozen bins with a working disk, though output that nobody reads may add 5 s more.
5. **The log comes first.** A command, even "off", is written only after the readings that it rests
   on have been logged, and so is a change of stage. So while the log can't be written, a running
   fan goes on in any air until its command ends.
6. **No command keeps a fan running after its readings have gone stale.** Each "on" has an end time,
   which is all that stops a fan if the advisor dies or can't write its log.
7. **No fan stops for want of a reading that was there 10 s before its command ended,** however it
   got there, while the disk works.
8. **A plan only holds a fan back.** It never runs one that would be off without it, given the same
   readings and previous command. On good readings, a storing bin's fan runs only to cool grain
   that's above its goal, and no fan runs on air below its bin's limit.
9. **A minimum run never starts a fan,** and changes no decision that's made once its minutes have
   passed.

## Other rules
**When bins are decided**
- The bins are decided when a logger closes a file or renames one into place, within about a second
  of a file's changing in any other way or going stale, and at least every 30 s. Each of those is a
  *reading*. So a logger that's slow to write its file may get a line that says it can't be used,
  until it has finished.
- A decision is logged and shown only if the bin's readings, command, stage or kind of reason has
  changed, or its command file has. Every bin is logged at the start.
- Stopping the advisor leaves each command to run out, so that a restart cycles no fan.

**The farm's file**
- A bin's name is made of a-z, 0-9, - and _, and can't be "weather". The off threshold is above 0
  and below the on threshold.
- A plan of `null` is a bad farm file. A plan's figure may be in quotes, as a threshold may.
- `min_run_minutes` is written in plain digits, as `probes` is, so 30.0 and "30" are refused.

**The loggers' files**
- A file doesn't parse if it's over 1 MB (1,048,576 bytes), isn't UTF-8 or has two columns of the
  same name, even ones that aren't used.
- A file may be a link, but one that leads out of the readings folder can't be read.
- Moisture is rounded to 0.01, and temperature and humidity to 0.1. The dew point goes by the
  rounded readings.
- A clock that's put forward and back again leaves the files stale until they're refreshed.
- A saved refusal is kept up until another replaces it, even after good files.

**Plans and minimum runs**
- No plan cuts short the minute that rule 4 gives a running fan.
- A bin whose plan is taken away keeps its record, and goes on from it if it's given a plan again.
- A file that's mended within rule 4's minute doesn't end a minimum run's count or begin another.
- Putting the clock forward shortens a minimum run.

**When something fails**

Each failure in the first four lines goes to standard error, and is tried again at each reading.
- If the log can't be written, or a command file can't be read or written, that bin keeps its last
  command, even where the new one was "off". The same goes if something else has the log's lock for
  2 s, or if a run ends before the command that renews it can be written. After a wait for the lock,
  the next reading is a second later. While the log can't be written, a stage doesn't change, even
  in memory.
- If a stage can't be recorded, the command is still written and the advisor goes on with the new
  stage. A record that's lost or damaged while the advisor runs is put right at the next reading.
- If a stage's record can't be read at the start, then until it's read or good readings settle the
  stage, the bin's lines and log entries have no stage, and its fan is held back as in storing.
- If a refusal can't be saved, the fan is still told to stop.
- If a saved refusal can't be read at the start, its file counts as unreadable. A damaged one counts
  as missing.
- A command file that's missing or damaged counts as "off", and is written again. The commands
  folder and the log's are made again if they go missing.
- After a start or a failed write, the day's log is replaced by a copy of itself before it's added
  to. With no room for the copy, no command changes until there is, or until midnight UTC. A reader
  has to follow the log by name, as `tail -F` does.
- Output that nobody reads is dropped, after holding the advisor up for 5 s a minute at most. A
  closed pipe doesn't stop it either. The log still has each decision.
- It exits with 2 for a bad option or farm file. It exits with 1 if, at the start, the readings
  folder is missing or the other folders can't be made. It does so too whenever another advisor has
  the commands folder. If the readings folder goes missing later, it waits for it to come back.
