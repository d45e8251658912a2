# Notes

## Open questions
- **Should drying stop at a target moisture?** The spec has none, so a long dry spell can dry grain
  below its market moisture.
- **Should cooling alone start a fan?** With the default thresholds it can't: the air also has to
  dry by over half a point. So a 45 C hot spot in 14.5% corn gets no air at 10 C and 62% humidity,
  though that would cool it without wetting it. The spec allows a fan then, but doesn't require one.

## Rules that must always hold
1. A fan is only started or kept going for air that would dry my grain, or cool it without wetting
   it. That goes by the probes' average moisture, so a dry layer may be wetted. Condensation is
   wetting too: with fresh readings, no fan is told to run on air whose dew point is above any of
   its bin's probes.
2. No fan cycles inside either dead band, the margin's or the dew point's, even across a restart. A
   running fan stays on until the margin falls below the off threshold, except that it stops,
   whatever the margin, when the dew point is above the coldest probe. A stopped one stays off until
   the margin exceeds the on threshold and the dew point is more than 1.0 C below the coldest probe.
3. At a fixed temperature, equilibrium moisture rises as humidity rises.
4. A probe or weather file that's stale, missing or doesn't parse never turns a fan on. A running
   fan stops: at once if a file is stale, and within a minute if one is missing or doesn't parse.
   That minute lets a logger rewrite its file without cycling the fan.
5. A fan command is written only after the readings that it rests on have been logged, even "off".
   So while the log can't be written, a running fan goes on in any air until its command ends.
6. No command keeps a fan running after the readings that it rests on have gone stale. Each "on"
   has an end time, which is all that stops a fan if the advisor dies or can't write its log.
7. A restart never turns a refused file into one that starts a fan. README.md gives the limits.

## Other rules
- A file doesn't parse if any reading is outside its range: 1 to 50% moisture, -45 to 80 C, or 0 to
  100% humidity. So one broken probe stops its bin's fans. Nor does a file that's over 1 MB, isn't
  UTF-8 or has two columns of the same name, even ones that aren't used.
- A logger's file may be a link, but one that leads out of the readings folder can't be read.
- Moisture is rounded to 0.01, and temperature and humidity to 0.1. The dew point goes by the
  rounded readings.
- A file that's dated more than a minute in the future counts as stale. It stays so until its date
  or its contents change, even once the clock has caught up, and across a restart.
- If a refusal can't be saved, the fan is still told to stop. The error goes to standard error, and
  it's tried again at each reading. If a saved one can't be read at the start, its file counts as
  unreadable. A damaged one counts as missing.
- A command file that's missing, damaged or over 1 MB (1,048,576 bytes) counts as "off", and is
  written again. A larger one takes no more memory than a 1 MB one. The commands folder and the
  log's are made again if they go missing.
- The files are read when a logger closes one or renames one into place, and at least every 30 s. If
  the folder's path comes to lead elsewhere, the new one is watched after the next quiet 30 s.
- A decision is logged and shown only if the bin's readings, command or kind of reason has changed,
  or its command file has. Every bin is logged at the start.
- If the log can't be written, or a command file can't be read or written, that bin keeps its last
  command, even where the new one was "off". The error goes to standard error, and it's tried again
  at the next reading. The same goes if something else has the log's lock for 2 s, or if a run ends
  before the command that renews it can be written.
- After a start or a failed write, the day's log is replaced by a copy of itself before it's added
  to. With no room for the copy, no command changes until there is, or until midnight UTC. A reader
  has to follow the log by name, as `tail -F` does.
- Output that nobody reads is dropped, after holding the advisor up for 5 s a minute at most. A
  closed pipe doesn't stop it either. The log still has each decision.
- Stopping the advisor leaves each command to run out, so that a restart cycles no fan.
- A bin's name is made of a-z, 0-9, - and _, and can't be "weather". The off threshold is above 0
  and below the on threshold.
- It exits with 2 for a bad option or farm file. It exits with 1 if, at the start, the readings
  folder is missing or the other folders can't be made. It does so too whenever another advisor has
  the commands folder. If the readings folder goes missing later, it waits for it to come back.
