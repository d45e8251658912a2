#!/bin/sh
# Runs the built program, $PROGRAM, on real files. It starts in an empty folder.
set -eu

mkdir readings
echo '{"bins": [{"name": "north", "grain": "corn", "probes": 1}]}' > farm.json
printf 'moisture_pct,temp_c\n16,15\n' > readings/north.csv
printf 'temp_c,humidity_pct\n15,60\n' > readings/weather.csv

"$PROGRAM" --farm farm.json --readings readings --commands commands --log log > shown
grep -q 'north ON' shown
grep -q '16.00% at 15.0 C' log/*.jsonl
grep -q '^on until ' commands/north.fan
