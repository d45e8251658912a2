# Notes

## Open questions
- **Should rule 4's 5 s hold even while nobody reads the output?** Blocked output can hold the
  advisor up for 5 s a minute, which the ticket leaves as it is. A missing file can then take about
  6 s to find. Waiting less would drop lines sooner for a reader who's only slow.

## Rules that must always hold
1. A fan is only started or kept going for air that would dry my grain, or cool it without wetting
   it. That goes by the probes' average moisture, so a dry layer may be wetted. Condensation is
   wetting too: with fresh readings, no fan is told to run on air whose dew point is above any of
   its bin's probes.
2. No fan cycles inside either dead band, the margin's or the dew point's, even across a restart. A
   running fan stays on until the margin falls below the off threshold, except that it stops,
   whatever the margin, when the dew point is above the coldest probe or its bin's plan holds it
   back. A stopped one stays off until the margin exceeds the on threshold and the dew point is more
   than 1.0 C below the coldest probe.
3. At a fixed temperature, equilibrium moisture rises as humidity rises.
4. A probe or weather file that's stale, missing or doesn't parse never turns a fan on. A running
   fan stops: at once if a file is stale, and within a minute of one's being found missing or
   broken. It's found so within 5 s, on a farm of a dozen bins with a working disk, and the minute
   counts from then. That minute lets a logger rewrite its file without cycling the fan.
5. A fan command is written only after the readings that it rests on have been logged, even "off".
   So while the log can't be written, a running fan goes on in any air until its command ends.
6. No command keeps a fan running after the readings that it rests on have gone stale. Each "on"
   has an end time, which is all that stops a fan if the advisor dies or can't write its log.
7. A file that was refused or found stale runs no fan until it's really written again, whatever has
   stood in its place since, and wherever the clock is set. A refusal outlasts a restart too.
   README.md gives the limits.
8. On good readings, a storing bin's fan runs only to cool grain that's above its goal, and no fan
   runs on air below its bin's limit.
9. A plan never runs a fan that would be off without it, given the same readings and previous
   command.
10. No fan or stage cycles inside any of a plan's bands, even across a restart.
11. Bad readings never change a stage, and a change of stage is recorded only after its readings
    have been logged.
12. A minimum run never starts a fan.
13. A minimum run changes no decision that's made once its minutes have passed.
14. A humidity below 2% never starts a fan or lengthens its run.
15. While the disk works, no fan stops for want of a reading that was there 10 s before its command
    ended, however it got there.

## Other rules
- A started fan is kept on for its bin's `min_run_minutes`, though the margin is below the off
  threshold. Every other reason to stop comes first, a storing bin's 2.0 C among them. Where the
  plan stops a fan that only the minimum would have kept on, the reason is the plan's.
- Each start begins a new count, even if its command's write is reported as failed but took effect.
  A file that's mended within rule 4's minute doesn't end the count or begin another.
- Putting the clock back doesn't lengthen a minimum run. Putting it forward shortens one.
- Cooling alone starts no fan, even in a storing bin, since the margin's dead band has to stay.
- Readings are good only if both the probe file and the weather file are. So a stage doesn't change
  while the weather is stale, and no plan cuts short the minute that rule 4 gives a running fan.
- While the log can't be written, a stage doesn't change, even in memory.
- If a stage can't be recorded, the command is still written and the advisor goes on with the new
  stage. The error goes to standard error, and it's tried again at each reading. A record that's
  lost or damaged while the advisor runs is put right at the next reading.
- If a stage's record can't be read at the start, the error goes to standard error, and it's tried
  again at each reading. Until it's read or good readings settle the stage, the bin's lines and log
  entries have no stage, and its fan is held back as in storing.
- A bin whose plan is taken away keeps its record, and goes on from it if it's given a plan again.
- A plan of `null` is a bad farm file. A plan's figure may be in quotes, as a threshold may.
- `min_run_minutes` is written in plain digits, as `probes` is, so 30.0 and "30" are refused.
- A file doesn't parse if any reading is outside its range, so one broken probe stops its bin's
  fans. Nor does a file that's over 1 MB, isn't UTF-8 or has two columns of the same name, even ones
  that aren't used.
- A logger's file may be a link, but one that leads out of the readings folder can't be read.
- Moisture is rounded to 0.01, and temperature and humidity to 0.1. The dew point goes by the
  rounded readings.
- A file that's dated more than a minute in the future counts as stale, even once the clock has
  caught up. Its saved refusal is kept up until another replaces it, even after good files.
- If a refusal can't be saved, the fan is still told to stop. The error goes to standard error, and
  it's tried again at each reading. If a saved one can't be read at the start, its file counts as
  unreadable. A damaged one counts as missing.
- A command file that's missing, damaged or over 1 MB (1,048,576 bytes) counts as "off", and is
  written again. A larger one takes no more memory than a 1 MB one. The commands folder and the
  log's are made again if they go missing.
- The bins are decided when a logger closes a file or renames one into place, within about a second
  of a file's changing in any other way or going stale, and at least every 30 s. Each of those is a
  *reading*. So a logger that's slow to write its file may get a line that says it can't be used,
  until it has finished.
- A clock that's put forward and back again leaves the files stale until they're refreshed.
- A decision is logged and shown only if the bin's readings, command, stage or kind of reason has
  changed, or its command file has. Every bin is logged at the start.
- If the log can't be written, or a command file can't be read or written, that bin keeps its last
  command, even where the new one was "off". The error goes to standard error, and it's tried again
  at the next reading. The same goes if something else has the log's lock for 2 s, or if a run ends
  before the command that renews it can be written. After a wait for the lock, the next reading is a
  second later.
- After a start or a failed write, the day's log is replaced by a copy of itself before it's added
  to. With no room for the copy, no command changes until there is, or until midnight UTC. A reader
  has to follow the log by name, as `tail -F` does.
- Output that nobody reads is dropped, after holding the advisor up for 5 s a minute at most. A
  closed pipe doesn't stop it either. The log still has each decision.
- Stopping the advisor leaves each command to run out, so that a restart cycles no fan.
- A bin's name is made of a-z, 0-9, - and _, and can't be "weather". The off threshold is above 0
  and below the on threshold.
- It exits with 2 for a bad option or farm file. It exits with 1 if, at the start, the readings
  folder is missing or the other folders can't be made. It does so too whenever another advisor has
  the commands folder. If the readings folder goes missing later, it waits for it to come back.
