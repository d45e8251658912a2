# Notes

## Open questions
- **What happens to a running fan when its readings go bad?** The spec only says that they never turn
  one on. Here it stops: at once if a file is stale, and within a minute if one is missing or doesn't
  parse. That minute lets a logger rewrite its file without cycling the fan.
- **What do the loggers write, and what does the controller read?** The spec gives no formats, so
  they're made up here. An "on" command has an end time, and the controller has to obey it. That's all
  that stops a fan if the advisor dies, or can't write its log.
- **Should drying stop at a target moisture?** The spec has none, so a long dry spell can dry grain
  below its market moisture.
- **Should warm air be kept off very cold grain?** Water can condense on grain that's below the air's
  dew point. The spec judges wetting by equilibrium moisture alone, and so does the program.

## Rules that must always hold
1. A fan is only told to run on air that would dry my grain, or cool it without wetting it.
2. No fan cycles inside the dead band. A running fan stays on until the margin falls below the off
   threshold, and a stopped one stays off until it exceeds the on threshold, even across a restart.
3. At a fixed temperature, equilibrium moisture rises as humidity rises.
4. A probe or weather file that's stale, missing or doesn't parse never turns a fan on.
5. A fan command is written only after the readings that it rests on have been logged.
6. No command keeps a fan running after the readings that it rests on have gone stale.
