#!/bin/sh
# Runs the built program, $PROGRAM, on real files. It starts in an empty folder.
set -eu
. "$(dirname "$0")/await.sh"

weather() { printf 'temp_c,humidity_pct\n15,%s\n' "$1"; }

mkdir readings
echo '{"bins": [{"name": "north", "grain": "corn", "probes": 1}]}' > farm.json
printf 'moisture_pct,temp_c\n16,15\n' > readings/north.csv
weather 60 > readings/weather.csv

# A huge command file is damaged, and is replaced. This one takes no room on the disk.
mkdir commands
truncate -s 1G commands/north.fan

timeout 100 "$PROGRAM" --farm farm.json --readings readings --commands commands --log log > shown &
advisor=$!
trap 'kill $advisor' EXIT

await shown 'north ON'
await commands/north.fan 'on until '
grep -q '16.00% at 15.0 C' log/*.jsonl

# One logger rewrites its file in place, and another renames a new one over it.
weather 68 > readings/weather.csv
await shown 'so the fan stays on'
weather 70 > readings/weather.new
mv readings/weather.new readings/weather.csv
await commands/north.fan off

# Dry air starts nothing while the probe file is old, or is a pipe that nobody writes to.
touch -d '1 hour ago' readings/north.csv
weather 60 > readings/weather.csv
await shown 'north OFF: the probe file is stale'
mkfifo readings/pipe
mv readings/pipe readings/north.csv
await shown "north OFF: the probe file can't be used"
[ "$(cat commands/north.fan)" = off ]
[ "$(grep -c 'so the fan starts' shown)" = 1 ]
