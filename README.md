# Grain bin aeration advisor
This program decides when to run the aeration fans on a farm's grain bins, so that they run only
when the outside air would dry the grain, or cool it without wetting it. It watches the files that
each bin's probe logger and the weather station write. For each bin, it logs its decision, writes a
command for the fan controller, and shows the reason.

**Check the grains' constants before real fans depend on them.** They're from ASAE D245, but were
written from memory, and checked only against a second equation, also from memory. They're
extrapolated below freezing, and only a bin's plan keeps its fan off just because the air is cold.

**A hot spot raises no alarm, and may get no air.** Cooling alone starts no fan, even in a bin whose
grain is already dry. A bin at 14%, with one probe at 45 C and another at 12 C, stays off in air at
2 C and 60%, since that air would wet the grain. The log has each probe's temperature, and you have
to watch those yourself.

## Trying it
Run these commands in the project's folder, on Linux. They build the program, and start it on one
bin of corn that has two probes.

    stet build
    mkdir -p data/readings && cd data
    echo '{"bins": [{"name": "north", "grain": "corn", "probes": 2}]}' > farm.json
    printf 'moisture_pct,temp_c\n15.5,15\n16.5,14\n' > readings/north.csv
    printf 'temp_c,humidity_pct\n15,60\n' > readings/weather.csv
    ../tmp/main --farm farm.json --readings readings --commands commands --log log

It prints a line like this, and keeps watching until you stop it with Ctrl-C:

    2027-01-07T12:00:00Z north ON: the air would dry the grain, and the margin of 2.65 is above 1.50, so the fan starts (grain 16.00% at 15.0 C, equilibrium 13.35% at 15.0 C)

The file commands/north.fan now tells the fan to run for 15 minutes. To see it stop, make the air
damp from another terminal, in the same data folder:

    printf 'temp_c,humidity_pct\n15,75\n' > readings/weather.csv

## Everyday use
The advisor needs all four options. You write the farm's file, the loggers write to the readings
folder, and the advisor makes the folders for its commands and its log.

### The commands
Each bin's command is one line in NAME.fan, in the commands folder. It takes one of these forms:

    off
    on until 2027-01-07T12:15:00.000Z
    on until 2027-01-07T12:15:00.218400Z

The time is in UTC. **It has three decimals or six, and a controller has to take both.** It's when
the readings go stale, and fresh ones put it off.

**The controller has to stop the fan at that time,** or if the file is missing or has anything else
in it. It should leave the files in place, since they're how the advisor knows which fans are
running. It also has to leave alone the hidden files that the advisor keeps in that folder.

### The farm's file
The farm's file is read at the start. This one has every setting, with the defaults for those that
the first example leaves out:

    {
      "bins": [{"name": "north", "grain": "corn", "probes": 2, "fresh_minutes": 15,
                "min_run_minutes": 0,
                "plan": {"moisture_pct": 15.0, "cool_to_c": 5.0, "min_air_c": -5.0}}],
      "weather_fresh_minutes": 15,
      "thresholds": {"on": 1.5, "off": 1.0}
    }

The grains are barley, corn, durum_wheat, hard_wheat, rough_rice, soft_wheat, sorghum and soybeans.

A bin's `fresh_minutes` is how old its probe file may get before it's *stale*, and
`weather_fresh_minutes` is the same for the weather file. A stale file runs no fan.

`min_run_minutes` is a whole number from 0 to 120.

A bin has no plan unless it's given one, and a plan has to have `moisture_pct`. That's from 1 to 50,
with two decimals at most. Its temperatures are from -45 to 80, with one decimal at most, and
`min_air_c` has to be below `cool_to_c`.

### The readings
The readings are CSV files with the columns shown under "Trying it", and any others are ignored.
NAME.csv has a row for each of that bin's probes, and weather.csv has one row. Each has to end in a
line break. Moisture is wet basis. A file's age is the time since it was last modified.

A file can't be used if any reading, before rounding, is outside its range: 1 to 50% moisture, -45
to 80 C, or 2 to 100% humidity. So a humidity sensor that has died and reads 0 starts no fan. **A
sensor that sticks inside its range can't be noticed.**

### The log
The log has a file for each day in UTC, with a line of JSON for each decision. Old ones can be
removed at any time.

## How it decides
The *equilibrium moisture* is what the grain would settle at in the outside air, by the modified
Henderson equation. The *margin* is the probes' average moisture minus that, in percentage points.
Each degree that the air is cooler than the warmest probe adds 0.2 to it, but never more than the
off threshold in all, so cooling can't make up for wetting.

Water condenses on grain that's colder than the air's *dew point*. In C, that's
243.04 g / (17.625 - g), rounded up to 0.1, where g = ln(humidity / 100) + 17.625 T / (243.04 + T)
for air at T C.

A stopped fan starts when the margin exceeds the on threshold and the dew point is more than 1.0 C
below the coldest probe. A running fan stops when the margin falls below the off threshold, or the
dew point is above the coldest probe. A minimum run can put off the first of those.

Whenever water would condense, that's the reason that's given, unless the readings are bad. The
1.0 C is the reason only when the margin would have started the fan. Both come before a plan's.

## A minimum run
A bin may have `min_run_minutes`. Until that long after the decision that started its fan, a margin
below the off threshold doesn't stop the fan. Where only that keeps it on, the line is like this:

    2027-01-07T12:04:00Z north ON: the fan hasn't had its minimum run, so it stays on (started 2027-01-07T12:00:00Z, minimum 30 min)

Once the minutes have passed, it's decided as any running fan is. Every bin is decided at least
every 30 s.

**A fan can still stop before its minimum,** since the grain comes first. It stops if:
- the air would wet the grain, or would neither dry nor cool it
- water would condense on the grain
- its bin's plan holds it back
- a file is stale or dated in the future, or can't be used for a minute

The count isn't saved. **A fan that's already running when the advisor starts has had its minimum.**

## A bin's plan
A bin may have a plan: dry the grain to a target, `moisture_pct`, and then only cool it, down to
`cool_to_c`. Such a bin is either *drying* or *storing*. Its lines show which, as in
`north OFF (storing): ...`, and its log entries have it as `stage`.

Good readings update the stage before the fan is decided:
- It becomes storing when the probes' average is at or below the target, and no probe is more than
  1.0 point above the target.
- It becomes drying when the average is more than 0.5 above the target, or any probe is more than
  1.5 above it.
- Otherwise it stays as it was, even across a restart or an edit of the plan's figures.

The stage is recorded in a hidden file in the commands folder, such as .north.stage. With no record,
or a damaged one, the bin was drying. So a restart forgets a change of stage that couldn't be
recorded.

A plan never runs a fan. Where "How it decides" or a minimum run would run one on good readings, the
first of these that applies holds it back, whatever the margin, and is the reason:

| Stage | A running fan stops if | A stopped one needs |
|-|-|-|
| either | the air is below `min_air_c` | air more than 1.0 C above that |
| storing | the warmest probe is at or below `cool_to_c` | that probe more than 3.0 C above it |
| storing | the air isn't at least 2.0 C below the warmest probe | air more than 5.0 C below it |

## When something goes wrong
**A file that goes missing or breaks** is found so within 5 s, on a farm of a dozen bins with a
working disk. (Output that nobody reads can hold that up for 5 s.) A running fan then has a minute
at most, and its line says when it will stop.

**Mend or refresh the files at least 10 s before a fan's command ends,** and it's decided as a
running fan, with its minimum's count kept. They may be written in place, left open, linked, or in a
folder that has come back.

**A file that's slow to open holds up every bin,** as one on a hung file server may. The bins are
decided one after another, so no command changes meanwhile, and there's no warning. A running fan
goes on in any air until the file opens or its command ends.

**While the log or a command can't be written,** a running fan likewise goes on in any air until its
last command ends. The error goes to standard error.

## Odd dates and clocks
**A file that has been found stale** stays so until its date or its contents change, even if the
clock is put back. The advisor remembers the last such bytes and date for each file, but not across
a restart. Otherwise, **a clock that's put back makes a file look younger by that much.**

**A file that's dated over a minute ahead** is refused until it's written again or its date changes.
The same bytes under the same date, as in a second copy of a dead logger's file, don't count as
written again. The bytes and date that were last refused for each file stay refused, whatever has
stood in their place since. To keep them across a restart, the advisor saves a hidden file in the
commands folder, such as .north.csv.refused.

**Make a copy under another name, and then rename it into place.** A copy has today's date until its
own is put back, as by `cp -p`, and meanwhile it can't be told from a refresh. So a copy that's made
in place may start a fan, which is told to stop within 5 s of the date's return.

At the start it also refuses a file that's dated over a minute after the disk last changed it (its
ctime), which covers one that was written while the advisor was stopped. So if a file server's clock
is that far behind the loggers' dates, a restart stops the fans until the next refresh.

The advisor can't know that a date was ever ahead in these cases, and then goes by the date, so a
fan can run on readings that are older than their limit by as much as the date was ahead:
- It first reads the file when the clock is already within a minute of that date, or past it, and
  either it was already running, or the ctime is no help. That's so if the file has since been
  copied, renamed or given a new mode, or if the disk's own clock was ahead too.
- It had refused the file, but the ctime is no help and the saved refusal is gone: it couldn't be
  written, or was removed or damaged and hadn't been saved again by the restart.
- It had refused the file, but has since refused other bytes or another date under the same name.

## What's proved
`stet prove` checks these rules for every possible input. The proofs judge a command at the moment
that it's decided, on the readings that were last read, so they don't cover a fan whose next command
is held up. Readings are *good* if both files parse, and neither is stale or refused for its date.

**The figures**
- At a fixed temperature, equilibrium moisture rises as humidity rises. Rounded to 0.01 for use, it
  may stay level for a step, but never falls. The proof starts from tables of the equation's two
  factors, which are worked out and checked when the program is built.
- The margin comes from the equilibrium moisture, the probes' average (rounded down to 0.01) and the
  warmest probe, just as "How it decides" says.

**The decision**
- On good readings, a fan is told to run only if the equilibrium moisture is below the probes'
  average, or is equal to it and the air is cooler than some probe.
- On good readings, no fan is told to run on air whose dew point is above any of its bin's probes.
  Working out the dew point is only tested.
- On good readings, a fan starts and stops exactly when "How it decides", "A minimum run" and
  "A bin's plan" say, and the dew point, the minimum or the plan is its reason exactly when they
  say. The run ends when either file would go stale.
- Bad readings never start a fan or lengthen its run, and a running fan stops within a minute of
  their being read. Noticing them, which can take 5 s more, is only tested.
- Whatever date a file has, it never runs a fan past its freshness limit and a minute, counted from
  when the advisor remembers first seeing it. That's by the clock, so putting it back adds that
  much. Remembering is only tested.
- Whatever the clock says, the command is "off" if either file is one that the advisor remembers
  finding stale. Remembering is only tested.
- A decision's reason has the figures that were judged, or a fault that was really found in that
  file. It's right about whether the air would wet, dry or cool the grain.

**A minimum run**
- All of the above holds for a fan that's in its minimum too.
- A minimum never starts a fan or changes a stage. Once its minutes have passed, or if it's 0, the
  command and the reason are those that there'd be without it. Remembering when the fan started, and
  timing it from then, is only tested.
- A minimum is begun only by a decision that starts the fan, once that's been logged.

**A plan**
- On good readings, no fan is told to run on air below `min_air_c`, and a storing bin's fan is told
  to run only if some probe is warmer than both `cool_to_c` and the air.
- A plan never runs a fan that would be off without it, given the same readings, previous command
  and time since the fan started. Unless it holds the fan back, it changes neither the command nor
  the reason.
- A decision's stage follows from the one before just as "A bin's plan" says, and bad readings never
  change it. Remembering the one before is only tested.
- Deciding again at once, on the same readings, changes neither the command nor the stage.
- The advisor takes up a new stage only after its decision has been added to the log, and before
  that decision's command is written.

**The files**
- A logger's file is dated once it's open, and before its contents are read.
- A fan counts as running only if its command file says "on until" and a valid time. A command's
  text reads back as the same command, if it ends by the year 9999.
- Each read of a command, a logger's file, a saved refusal or a stage's record is given a limit of
  1 MB or less.
- A decision goes by the latest reading of the clock, the weather, and that bin's probes and
  command. Its command is then written, unless the file already says that or an error stops it.
- A command is written only after the decision that it comes from has been added to the log, and
  the latest check of the lock on the commands folder has passed. That the entry holds the readings,
  and goes in that day's file, is only tested.

## What's only tested
`stet test --scripts` tries these on many cases, but they aren't proved.
- The equilibrium moisture is the Henderson equation's for every grain, temperature and humidity
  that's accepted, and is within a point of a second equation's in ordinary weather.
- The dew point is the formula's, rounded up, for every temperature and humidity that's accepted.
- The loggers' files are found and parsed, and their readings are handed on with their dates.
- Every bin is decided, with the farm's own settings.
- A reason is put together as a sentence, and shown.
- A command's time has three decimals, or six if it needs them.
- A log entry outlasts a kill, a power cut or a failing disk.
- A command that comes too late to renew a run doesn't start the fan again.
- A file that was dated in the future is still refused after a restart or a power cut, and after
  other files have stood in its place.
- A file that was found stale stays so when the clock is put back.
- A stage is recorded, and outlasts a restart, a power cut or the loss of the commands folder while
  the advisor runs. Tests also cover a record that's damaged, or can't be read or written.
- Each start begins its own bin's count, even if the disk fails. A restart forgets the count, and
  putting the clock back doesn't lengthen it.
- A command file over 1 MB counts as off, and is written again.
- The lock keeps a second advisor out, even after the commands folder has been replaced.
- The fans are still controlled when nobody reads the output.
- A broken file is found in 5 s, and a file that's mended 10 s before a command ends keeps the fan
  running. Those times are tested on a simulated machine.
- The readings folder is watched, even after it has gone missing or been replaced, and with a dozen
  real loggers writing at once.
- The whole program agrees with a plain model of one fan, through refreshes, broken files and
  crashes. It also agrees with models of a bin with a plan, and of two bins with minimum runs.

## What's checked as it runs
The farm's settings and each reading's range are checked whenever they're read. Nothing here can
check that the controller obeys a command's end, or that a file's date is when it was measured.

## Finding your way in the code
Start with src/advisor.stet, which reads, decides, logs and commands for each bin in turn. The
reasons for a decision are in src/decision.stet, and src/refreshes.stet says when to decide again.
A module's own tests are beside it. Tests of the whole program are in src/scenes, with a file for
each subject, and the scripts in test/ run the built program. NOTES.md has the rules that must
always hold, and the smaller ones that this page leaves out.
